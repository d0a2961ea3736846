// Takes one sample of a server that may be changing.
import ./channels
import ./descriptors
import ./looks
import ./process { Exited, Process, Reader }
import ./registrations
import ./sample { Sample }
import ./socket_tables

// Returns the inodes of the sockets that no table showed, if it matters what they are: a finding
// may describe them, or they may be taken for standard streams.
fn sockets_to_find(sample: Sample, loops: [Int], named: Set<Int>) -> List<u64> {
  missing = sample.descriptors.values().filter(descriptor => {
    descriptor.kind is :socket and sample.socket_of(descriptor) is none
  })

  if missing.is_empty() { return [] }
  var described = channels.unheard_identities(sample, loops, named)
  for suspect in registrations.suspects(sample) {
    described.add(suspect.registration.identity)
    if suspect.fault is :stale(:reused(holder)) { described.add(holder.identity) }
  }

  wanted = missing.filter(socket => socket.number <= 2 or described.has(socket.identity))
  wanted.map(socket => socket.identity.inode)
}

fn read(reader: Reader, loops: [Int], named: Set<Int>) -> Sample {
  mounts = descriptors.read_mounts(reader)
  var tables = socket_tables.read(reader)
  first = descriptors.read_all(reader, mounts)
  var sample = Sample {
    descriptors: first.descriptors,
    entries: first.entries,
    sockets: tables.sockets,
    mounted: Set.of(mounts.values()),
  }

  looks.look_again(edit sample, reader, mounts, loops, named)
  tables.look_for(reader, sockets_to_find(sample, loops, named))
  sample.sockets = tables.sockets
  sample
}

// Returns none once the process has exited.
pub fn take_sample(server: Process, loops: [Int], named: Set<Int>) -> Sample? {
  {
    sample = read(server.reader(), loops, named)
    _ = server.reader()  // A later process may have taken its id meanwhile.
    sample
  } catch Exited(_) {
    none
  }
}
