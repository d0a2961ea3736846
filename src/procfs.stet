// The program's only way to the server: a few listings and files in /proc/PID.
import file_details
import io
import system { FileKind }
import ./sample { Device, Identity }

pub type Pid = Int where 1 <= it <= 0x7fff_ffff

pub type Folder = descriptors | threads
pub type SocketTable = tcp | tcp6 | udp | udp6 | unix
pub type File = status | mounts | descriptor(Int) | sockets(SocketTable)

// What stat says of the object behind a descriptor. `driver` and `unit` are a device file's major
// and minor numbers.
pub data Stat { kind: FileKind, identity: Identity, driver: Int = 0, unit: Int = 0 }

pub port Proc {
  list(pid: Pid, folder: Folder) within forever -> ok(List<Text>) | failed(io.Error)
  read(pid: Pid, file: File) within forever -> ok(Text) | failed(io.Error)

  // Returns none if the descriptor is closed.
  stat(pid: Pid, number: Int) -> Stat? fails io.Error
}

pub type Linux {}

default Proc = Linux {}

// Splits an st_dev as the C library's `major` and `minor` do.
fn split_device(packed: Int) -> Device {
  Device { major: (packed >> 8) & 0xfff, minor: (packed & 0xff) | ((packed >> 12) & 0xf_ff00) }
}

expect split_device(65024) == Device { major: 254, minor: 0 }
expect split_device(0x1231_0345) == Device { major: 0x103, minor: 0x12345 }

Linux is Proc {
  fn list(self, pid: Pid, folder: Folder) -> Proc.list {
    claim never uses files except [io.list_names]

    path: Path = match folder {
      :descriptors => "/proc/{pid}/fd"
      :threads => "/proc/{pid}/task"
    }

    :ok(io.list_names(path) catch e { return :failed(e) })
  }

  fn read(self, pid: Pid, file: File) -> Proc.read {
    claim never uses files except [io.read]

    path: Path = match file {
      :status => "/proc/{pid}/stat"
      :mounts => "/proc/{pid}/mountinfo"
      :descriptor(number) => "/proc/{pid}/fdinfo/{number}"
      :sockets(source) => "/proc/{pid}/net/{source.name}"
    }

    bytes = io.read(path) catch e { return :failed(e) }
    :ok(bytes.utf8_lossy())
  }

  // This link leads to the server's own socket or pipe. It must never be opened, since that alone
  // can wake a pipe's other end or reset a serial line.
  fn stat(self, pid: Pid, number: Int) -> Stat? {
    claim never uses files except [file_details.metadata]

    link: Path = "/proc/{pid}/fd/{number}"
    found = try file_details.metadata(link.any_links(), follow: true)
    identity = Identity { device: split_device(found.device), inode: u64.wrap(found.inode) }
    Stat { kind: found.kind, identity, driver: found.major, unit: found.minor }
  }
}

// Returns the numbers that name a folder's entries, in order.
pub fn list(pid: Pid, folder: Folder) -> List<Int> {
  match Proc.list(pid, folder) {
    :ok(names) => names.filter_map(name => name.parse_digits(10)).sorted()
    :failed(e) => fail e
    :timed_out | :canceled | :malformed => fail NoAnswer {}
  }
}

// Returns none if the file is missing.
pub fn read(pid: Pid, file: File) -> Text? {
  match Proc.read(pid, file) {
    :ok(text) => text
    :failed(e) => if e.reason is :missing { none } else { fail e }
    :timed_out | :canceled | :malformed => fail NoAnswer {}
  }
}

// A file in /proc doesn't say what Linux should.
pub data Unexpected { pid: Pid, file: File }

Unexpected is Shown {
  fn text(self) -> Text {
    name = match @file {
      :status => "stat"
      :mounts => "mountinfo"
      :descriptor(number) => "fdinfo/{number}"
      :sockets(source) => "net/{source.name}"
    }

    "can't make sense of /proc/{@pid}/{name} (this needs Linux 4.13 or later)"
  }
}
