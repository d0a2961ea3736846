// What /proc shows of a process: its open descriptors, and the entries in its epoll lists.
import addr { Endpoint }

// A file system's device number, split as the kernel prints it.
pub data Device { major: Int, minor: Int }

// All that an epoll list says about which object an entry is for.
pub data Identity { device: Device, inode: u64 }

// - `is_channel`: input arrives on it, so somebody ought to listen.
// - `is_distinct`: its identity is its own while it's open. All lists and notifiers share a single
//   inode, and so do all that open one device, while a pseudo-terminal's goes straight to the next.
// - `is_traceable`: it's followed by its identity from sample to sample. A folder isn't, or a named
//   one's samples could add up with those of a named pipe that has its inode.
// An object that `refused_stat` may really be of any kind.
pub table Kind    | label: Str        | is_channel: Bool | is_distinct: Bool | is_traceable: Bool {
  socket          | "socket"          | true             | true              | true
  pipe            | "pipe"            | true             | true              | true
  serial_line     | "serial line"     | true             | true              | true
  pseudo_terminal | "pseudo-terminal" | true             | false             | false
  eventfd         | "eventfd"         | true             | false             | false
  timerfd         | "timerfd"         | true             | false             | false
  signalfd        | "signalfd"        | true             | false             | false
  file_watch      | "file watch"      | true             | false             | false
  list            | "epoll list"      | false            | false             | false
  file            | "ordinary file"   | false            | true              | true
  folder          | "folder"          | false            | true              | false
  device          | "device"          | false            | false             | false
  other           | "other object"    | false            | false             | false
  refused_stat    | "other object"    | false            | false             | false
}

// Every claim about doubt, or about what lasts, rests on these columns.
claim every kind: Kind {
  kind.is_distinct == (kind is :socket | :pipe | :serial_line | :file | :folder)
    and kind.is_traceable == (kind.is_distinct and kind is not :folder)
}

// `serial` is an eventfd's id or a pseudo-terminal's index. It tells apart such objects that are
// open together, but it's soon reused, and a list's entries don't give it. `is_network` is set for
// a socket that fdinfo shows not to be a Unix one.
pub data Descriptor {
  number: Int,
  identity: Identity,
  kind: Kind,
  can_read: Bool = true,
  serial: Int? = none,
  is_network: Bool = false,
}

// What a program asked of the list whose descriptor is `list`. `number` is the descriptor that the
// object had then, and `token` is the value that the kernel hands back with each event.
pub data Registration { list: Int, number: Int, identity: Identity, token: u64 }

pub data Entry { registration: Registration, events: u32 }

const input_event: u32 = 0x1          // EPOLLIN
const normal_input_event: u32 = 0x40  // EPOLLRDNORM
const one_shot_flag: u32 = 1 << 30
const all_flags: u32 = 0xf000_0000  // EPOLLET, EPOLLONESHOT, EPOLLWAKEUP and EPOLLEXCLUSIVE

// When a one-time entry fires, the kernel clears its events and keeps its flags. An armed entry
// always has some events, since the kernel adds EPOLLERR and EPOLLHUP to what's asked for.
pub fn Entry.is_disarmed(self) -> Bool {
  // EPOLLONESHOT is bit 30, and the events are in the 28 bits below the flags.
  claim result == (@events / 0x4000_0000 % 2 == 1 and @events % 0x1000_0000 == 0)
  claim every kind: Kind { not (result and @wants_input(kind)) }

  (@events & one_shot_flag) != 0 and (@events & ~all_flags) == 0
}

// Whether input wakes the entry's list, if the entry is for this kind of object. Most kinds
// announce their input with both events, but four use EPOLLIN alone. If the kind isn't known,
// either event counts.
pub fn Entry.wants_input(self, kind: Kind?) -> Bool {
  claim result
    == (@events % 2 == 1
      or (@events / 0x40 % 2 == 1 and kind is not some(:list | :eventfd | :timerfd | :signalfd)))

  signaled = match kind {
    some(:list | :eventfd | :timerfd | :signalfd) => input_event
    else => input_event | normal_input_event
  }

  (@events & signaled) != 0
}

pub type Protocol = tcp | udp
pub type SocketState = listening | connecting | connected | peer_closed | closing | unconnected

// `waiting` counts a listener's unaccepted connections, or else unread bytes. For UDP, those
// include the kernel's overhead.
pub data InternetSocket {
  protocol: Protocol,
  state: SocketState,
  local: Endpoint,
  peer: Endpoint,
  waiting: Int,
}

// Returns how much input waits. TCP counts the peer's close as one more byte, until it has been
// read.
pub fn InternetSocket.input(self) -> Int {
  if @state is :peer_closed and @waiting > 0 { @waiting - 1 } else { @waiting }
}

pub type Socket = internet(InternetSocket) | unix(name: Text)

pub type Descriptors = Map<Int, Descriptor>

// One reading of the descriptors and the lists, which the server may have changed partway through.
pub data Look { descriptors: Descriptors = Map(), entries: List<Entry> = [] }

// A first look, as any further ones have corrected it.
// - `mounted`: the file systems that the process can name files on.
// - `passing`: the entries that only seem to have lost their numbers, since the server changed them
//   while it was being read.
pub data Sample {
  descriptors: Descriptors,
  entries: List<Entry>,
  sockets: Map<u64, Socket>,
  mounted: Set<Device>,
  passing: Set<Registration> = Set(),
}

// Whether the next object may be given this identity once its own has gone, as a named pipe's or a
// pseudo-terminal's is. Sockets and unnamed pipes always get a new one. Their file systems are
// never mounted, and have no disk, which is what a major number other than 0 shows even under
// chroot.
pub fn Sample.may_reuse(self, identity: Identity) -> Bool {
  identity.device.major != 0 or @mounted.has(identity.device)
}

// Returns none for a socket that's in no table, such as one that has been reset.
pub fn Sample.socket_of(self, descriptor: Descriptor) -> read Socket? {
  if descriptor.kind is not :socket { return none }
  socket = try @sockets.get(descriptor.identity.inode)

  // Any process can forge a row in the Unix table, by putting a line break in a socket's name.
  if descriptor.is_network and socket is :unix(_) { none } else { socket }
}

// Returns the numbers of the descriptors that are epoll lists.
pub fn Sample.lists(self) -> List<Int> {
  claim every number: Int {
    result.has(number) == (@descriptors.get(number)?.kind == :list)
  }

  @descriptors.filter_map((number, descriptor) => if descriptor.kind is :list {
    number
  } else {
    none
  })
}
