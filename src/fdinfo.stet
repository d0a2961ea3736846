// Reads /proc/PID/fdinfo/N, where the kernel describes one descriptor.
import ./sample { Device, Entry, Identity, Kind, Registration }

pub type Access = read_only | write_only | read_write | path_only

// `kind` is set if the file has lines that only one kind of object prints. Linux before 5.14 gives
// no `inode`.
pub data Info {
  access: Access,
  mount: Int,
  inode: u64? = none,
  kind: Kind? = none,
  serial: Int? = none,
  entries: List<Entry> = [],
  is_unix_socket: Bool = false,
  has_other_lines: Bool = false,
}

const path_only_flag = 0o10000000  // O_PATH

fn access_of(flags: Int) -> Access {
  if (flags & path_only_flag) != 0 { return :path_only }
  match flags & 3 {
    0 => :read_only
    1 => :write_only
    2 => :read_write
    else => :path_only  // Mode 3 allows ioctl alone.
  }
}

// Returns the word after `label`, which the kernel may or may not pad with spaces.
fn field(line: Str, label: Str) -> Str? {
  (_, rest) = line.cut_text(label)
  (try rest).words().first()
}

// Reads a line such as `tfd: 4 events: 19 data: 4  pos:0 ino:1c87 sdev:c`. The device is in the
// kernel's own form, with 20 bits for the minor number, which isn't the form that stat uses.
fn parse_entry(list: Int, line: Str) -> Entry? {
  number = try (try field(line, "tfd:")).parse_digits(10)
  events = try u32.of(try (try field(line, "events:")).parse_digits(16))
  token = try (try field(line, "data:")).parse_digits_u64(16)
  inode = try (try field(line, "ino:")).parse_digits_u64(16)
  device = try (try field(line, "sdev:")).parse_digits(16)
  identity = Identity { device: Device { major: device >> 20, minor: device & 0xf_ffff }, inode }
  Entry { registration: Registration { list, number, identity, token }, events }
}

// Returns none if a line that we rely on is missing or damaged.
pub fn parse(number: Int, text: Str) -> Info? {
  flags = try (try field(text, "\nflags:")).parse_digits(8)
  mount = try (try field(text, "\nmnt_id:")).parse_digits(10)
  var info = Info { access: access_of(flags), mount }
  for line in text.lines() {
    (name, rest) = line.cut(':')
    value = (rest else "").trim()
    match name {
      "pos" | "flags" | "mnt_id" => {}
      "ino" => info.inode = try value.to_u64()
      "tfd" => {
        info.kind = :list
        info.entries.push(try parse_entry(number, line))
      }
      "eventfd-count" => info.kind = :eventfd
      "eventfd-id" | "tty-index" => info.serial = try value.parse_digits(10)
      "clockid" => info.kind = :timerfd
      "sigmask" => info.kind = :signalfd
      "inotify wd" | "fanotify flags" => info.kind = :file_watch
      "scm_fds" => info.is_unix_socket = true
      else => info.has_other_lines = true
    }
  }

  info
}
