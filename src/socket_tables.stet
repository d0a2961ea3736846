// Reads the tables in /proc/PID/net, which say who is at the other end of each socket.
import addr { Endpoint }
import ./procfs { Pid, SocketTable }
import ./sample { InternetSocket, Protocol, Socket, SocketState }

// Reads an address such as `0100007F:1B58`. Each group of eight digits is a word in the machine's
// own byte order, which is little-endian on all of Stet's targets.
fn parse_endpoint(text: Str) -> Endpoint? {
  (address, digits) = text.cut(':')
  if address.size is not 8 | 32 { return none }
  var bytes = List<u8>()
  for word in address.bytes.chunks(8) { bytes.put_le32(try u32.of(try word.parse_digits(16))) }
  Endpoint {
    address: (try addr.from_bytes(bytes)).unmapped(),
    port: try u16.of(try (try digits).parse_digits(16)),
  }
}

// The codes are from the kernel's tcp_states.h.
table state_of(code: Int) -> SocketState {
  1            => :connected
  2            => :connecting
  7            => :unconnected
  8 or 9 or 11 => :peer_closed
  10           => :listening
  else         => :closing
}

fn parse_internet(protocol: Protocol, line: Str) -> (u64, Socket)? {
  [_, local, peer, state, queues, _, _, _, _, inode, ..] = line.words().list() else return none
  socket = InternetSocket {
    protocol,
    state: state_of(try state.parse_digits(16)),
    local: try parse_endpoint(local),
    peer: try parse_endpoint(peer),
    waiting: try (try queues.cut(':').1).parse_digits(16),
  }

  (try inode.to_u64(), :internet(socket))
}

fn parse_unix(line: Str) -> (u64, Socket)? {
  words = line.words().list()
  inode = try (try words.get(6)).to_u64()
  (inode, :unix(words[7..].join(" ")))
}

fn parse_row(source: SocketTable, line: Str) -> (u64, Socket)? {
  match source {
    :tcp | :tcp6 => parse_internet(:tcp, line)
    :udp | :udp6 => parse_internet(:udp, line)
    :unix => parse_unix(line)
  }
}

// Returns the sockets in the process's network namespace, by inode. A table is missing if the
// kernel lacks its protocol. Lines that aren't rows are the heading, or the rest of a Unix socket's
// name that has a line break in it.
pub fn read(pid: Pid) -> Map<u64, Socket> {
  var sockets = Map<u64, Socket>()
  for source in SocketTable.all {
    text = procfs.read(pid, :sockets(source)) else continue
    for line in text.lines() {
      (inode, socket) = parse_row(source, line) else continue
      if not sockets.has(inode) { sockets[inode] = socket }
    }
  }

  sockets
}
