// Takes one sample of a server that may be changing. /proc shows one list or descriptor at a time,
// so a first reading can show a fault that never existed at any one moment. A real one is still
// there at each further look.
import ./channels
import ./descriptors
import ./process { Exited, Process, Reader }
import ./registrations { is_for_input, is_stale, is_twin, owner, slot_of }
import ./sample { Entry, Identity, Registration, Sample }
import ./socket_tables

// Returns how many further looks a sample may take, if it has this many descriptors or entries.
// Each is slow on a large server. It goes by size and not by time, so that a loaded host gets as
// many.
fn most_looks(size: Int) -> Int { (50_000 / max(size, 1)).clamp(2, 10) }

expect [0, 5_000, 10_000, 19_000, 1_000_000].map(size => most_looks(size)) == [10, 10, 5, 2, 2]

// Whether the entry could lead a loop to one of the `unheard` channels.
fn may_hear(look: Sample, unheard: Set<Identity>, entry: Entry) -> Bool {
  is_for_input(look, entry)
    and (unheard.has(entry.registration.identity) or owner(look, entry.registration)?.kind == :list)
}

// Adds the lists that a further look has found, and the entries that may hear those channels. Each
// takes the place of any with its list, number and identity, or the two would pass for twins.
fn add_listeners(edit sample: Sample, look: Sample, unheard: Set<Identity>) {
  var listening = Set<registrations.Slot>(), found = Set<registrations.Slot>()
  for entry in sample.entries {
    if may_hear(sample, unheard, entry) { listening.add(slot_of(entry.registration)) }
  }

  for entry in look.entries {
    slot = slot_of(entry.registration)
    is_new_list = sample.descriptors.get(slot.list)?.kind != :list
    if is_new_list or (may_hear(look, unheard, entry) and not listening.has(slot)) {
      found.add(slot)
    }
  }

  sample.entries.retain(entry => not found.has(slot_of(entry.registration)))
  sample.entries.append(look.entries.filter(entry => found.has(slot_of(entry.registration))))
  for number in look.lists() { sample.descriptors[number] = look.descriptors[number] }
}

spec fn shows_stale(sample: Sample, registration: Registration) -> Bool {
  is_stale(sample, registration)
    and any entry in sample.entries { entry.registration == registration }
}

fn stale_registrations(sample: Sample) -> Set<Registration> {
  claim every registration: Registration {
    result.has(registration) == shows_stale(sample, registration)
  }

  Set.of(registrations.stale_entries(sample).map(entry => entry.registration))
}

// Takes each stale entry to be passing, unless it was stale `before` and is so `again`.
fn mark_passing(edit sample: Sample, before: Set<Registration>, again: Set<Registration>) {
  claim identical(sample, Sample { ..old sample, passing: sample.passing })
  claim every registration: Registration {
    shows_stale(sample, registration)
      == (shows_stale(old sample, registration)
        and (is_twin(sample, registration)
          or (before.has(registration) and again.has(registration))))
  }

  sample.passing.add_all(stale_registrations(sample).difference(before.intersection(again)))
}

// Corrects the sample by a further look.
fn settle(edit sample: Sample, look: Sample, unheard: Set<Identity>) {
  // Twins apart, nothing stays stale that the look doesn't bear out, and nothing new becomes so.
  claim every registration: Registration {
    if shows_stale(sample, registration) and not is_twin(sample, registration) {
      shows_stale(old sample, registration) and shows_stale(look, registration)
    }
  }

  before = stale_registrations(sample)
  add_listeners(edit sample, look, unheard)
  mark_passing(edit sample, before, stale_registrations(look))
}

fn unheard_identities(sample: Sample, loops: [Int], named: Set<Int>) -> Set<Identity> {
  Set.of(channels.suspects(sample, loops, named).map(suspect => suspect.descriptor.identity))
}

// Returns the inodes of the sockets that no table showed, if it matters what they are: a finding
// may describe them, or they may be taken for standard streams.
fn sockets_to_find(sample: Sample, loops: [Int], named: Set<Int>) -> List<u64> {
  missing = sample.descriptors.values().filter(descriptor => {
    descriptor.kind is :socket and sample.socket_of(descriptor) is none
  })

  if missing.is_empty() { return [] }
  var described = unheard_identities(sample, loops, named)
  for suspect in registrations.suspects(sample) {
    described.add(suspect.registration.identity)
    if suspect.fault is :stale(:reused(holder)) { described.add(holder.identity) }
  }

  wanted = missing.filter(socket => socket.number <= 2 or described.has(socket.identity))
  wanted.map(socket => socket.identity.inode)
}

fn read(reader: Reader, loops: [Int], named: Set<Int>) -> Sample {
  mounts = descriptors.read_mounts(reader)
  var tables = socket_tables.read(reader)
  var sample = descriptors.read(reader, mounts, tables.sockets)
  for turn in 0..most_looks(max(sample.descriptors.size, sample.entries.size)) {
    unheard = unheard_identities(sample, loops, named)
    if unheard.is_empty() and stale_registrations(sample).is_empty() { break }

    // A server that hands a connection to and fro could keep in step with any one order.
    lists = if turn % 2 == 0 { sample.lists().reversed() } else { sample.lists() }
    look = descriptors.look_again(reader, mounts, sample, lists)
    settle(edit sample, look, unheard)
  }

  tables.look_for(reader, sockets_to_find(sample, loops, named))
  sample.sockets = tables.sockets
  sample
}

// Returns none once the process has exited.
pub fn take_sample(server: Process, loops: [Int], named: Set<Int>) -> Sample? {
  {
    sample = read(server.reader(), loops, named)
    _ = server.reader()  // A later process may have taken its id meanwhile.
    sample
  } catch Exited(_) {
    none
  }
}
