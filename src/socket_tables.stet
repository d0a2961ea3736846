// Reads the tables in /proc/PID/net, which say who is at the other end of each socket.
import addr { Endpoint }
import ./process { Reader }
import ./procfs { SocketTable }
import ./sample { InternetSocket, Protocol, Socket, SocketState }

// Reads an address such as `0100007F:1B58`. Each group of eight digits is a word in the machine's
// own byte order, which is little-endian on all of Stet's targets.
fn parse_endpoint(text: Str) -> Endpoint? {
  (address, digits) = text.cut(':')
  if address.size is not 8 | 32 { return none }
  var bytes = List<u8>()
  for word in address.bytes.chunks(8) { bytes.put_le32(try u32.of(try word.parse_digits(16))) }
  Endpoint {
    address: (try addr.from_bytes(bytes)).unmapped(),
    port: try u16.of(try (try digits).parse_digits(16)),
  }
}

// The codes are from the kernel's tcp_states.h.
table state_of(code: Int) -> SocketState {
  1            => :connected
  2            => :connecting
  7            => :unconnected
  8 or 9 or 11 => :peer_closed
  10           => :listening
  else         => :closing
}

fn parse_internet(protocol: Protocol, line: Str) -> (u64, Socket)? {
  [_, local, peer, state, queues, _, _, _, _, inode, ..] = line.words().list() else return none
  socket = InternetSocket {
    protocol,
    state: state_of(try state.parse_digits(16)),
    local: try parse_endpoint(local),
    peer: try parse_endpoint(peer),
    waiting: try (try queues.cut(':').1).parse_digits(16),
  }

  (try inode.to_u64(), :internet(socket))
}

fn parse_unix(line: Str) -> (u64, Socket)? {
  words = line.words().list()
  inode = try (try words.get(6)).to_u64()
  (inode, :unix(words[7..].join(" ")))
}

fn parse_row(source: SocketTable, line: Str) -> (u64, Socket)? {
  match source {
    :tcp | :tcp6 => parse_internet(:tcp, line)
    :udp | :udp6 => parse_internet(:udp, line)
    :unix => parse_unix(line)
  }
}

// The kernel gives a table a page at a time, and finds its place again by counting rows. So it
// skips some if an earlier socket has closed meanwhile, and repeats some if one has opened.
// - `sockets`: those in the process's network namespace, by inode, from any reading.
// - `unsure`: the inodes that each table last listed, while it may have skipped some.
pub type Tables {
  pub readonly sockets: Map<u64, Socket> = Map(),
  unsure: Map<SocketTable, List<u64>> = Map(),
}

// Adds the table's sockets, and returns their inodes. A table is missing if the kernel lacks its
// protocol. Lines that aren't rows are the heading, or the rest of a Unix socket's name that has a
// line break in it. A row with the inode 0 is for a connection that no process has.
fn Tables.add(edit self, reader: Reader, source: SocketTable) -> List<u64> {
  var inodes = List<u64>()
  text = reader.read(:sockets(source)) else return inodes
  for line in text.lines() {
    (inode, socket) = parse_row(source, line) else continue
    if inode == 0 { continue }
    inodes.push(inode)
    if not @sockets.has(inode) { @sockets[inode] = socket }
  }

  inodes
}

pub fn read(reader: Reader) -> Tables {
  var tables = Tables {}
  for source in SocketTable.all {
    inodes = tables.add(reader, source)
    tables.unsure[source] = inodes
  }

  tables
}

const most_readings = 10

// Reads the tables again until they've shown each wanted socket. Some sockets are in none, so it
// leaves off a table that has held still: two readings agree, and repeat no row.
pub fn Tables.look_for(edit self, reader: Reader, wanted: [u64]) {
  for _ in 0..most_readings {
    for source in @unsure.keys() {
      if wanted.all(inode => @sockets.has(inode)) { return }
      inodes = @add(reader, source)
      if inodes == @unsure[source] and Set.of(inodes).size == inodes.size {
        @unsure.retain((other, _) => other != source)
      } else {
        @unsure[source] = inodes
      }
    }
  }
}
