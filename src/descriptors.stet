// Reads a process's descriptors and the entries in its lists.
import io
import ./fdinfo
import ./process { Reader }
import ./procfs { Stat, Unexpected }
import ./sample { Descriptor, Device, Entry, Identity, Kind, Look }

// Reads a line of mountinfo, such as `32 2 254:0 / / rw - ext4 /dev/vda rw`.
fn parse_mount(line: Str) -> (Int, Device)? {
  [id, _, device, ..] = line.words().list() else return none
  (major, minor) = device.cut(':')
  (
    try id.parse_digits(10),
    Device { major: try major.parse_digits(10), minor: try (try minor).parse_digits(10) },
  )
}

// Each mount's device, by its id.
pub type Mounts = Map<Int, Device>

pub fn read_mounts(reader: Reader) -> Mounts {
  text = reader.read(:mounts) else fail Unexpected { pid: reader.thread, file: :mounts }
  var mounts = Map<Int, Device>()
  for line in text.lines() {
    (id, device) = parse_mount(line) else fail Unexpected { pid: reader.thread, file: :mounts }
    mounts[id] = device
  }

  mounts
}

// The majors are from the kernel's devices.txt.
table device_kind(driver: Int) -> Kind {
  4 or 166 or 188 or 204 => :serial_line
  5 or 136..=143         => :pseudo_terminal
  else                   => :device
}

fn kind_of(stat: Stat, info: fdinfo.Info) -> Kind {
  // Only a list's or a notifier's own lines in fdinfo can overrule stat.
  claim if info.kind is none { (result is :file) == (stat.kind is :file) }

  if info.kind is some(kind) { return kind }
  match stat.kind {
    :file => :file
    :folder => :folder
    :socket => if info.access is :path_only { :other } else { :socket }
    :pipe => :pipe
    :char_device => device_kind(stat.driver)
    :block_device => :device
    :link => :other
    // It has no file type. An empty list prints nothing of its own in fdinfo. Nor does an idle file
    // watch, but that's read-only.
    :unknown => if info.access is :read_write and not info.has_other_lines { :list } else { :other }
  }
}

// Only a pseudo-terminal's master prints its index. At the other end, it's the minor number.
fn serial_of(stat: Stat, info: fdinfo.Info) -> Int? {
  if stat.kind is :char_device and stat.driver is 136..=143 { stat.unit } else { info.serial }
}

// Unix sockets have said what they are since Linux 5.6, so on any kernel that gives an inode.
fn is_network(stat: Stat, info: fdinfo.Info) -> Bool {
  stat.kind is :socket and info.inode is not none and not info.is_unix_socket
}

// A list names an object by its file system's own numbers, as fdinfo and mountinfo do. Stat gives
// other ones on Btrfs and overlayfs, so it only fills in what those two lack.
fn identity_of(stat: Stat?, info: fdinfo.Info, mounts: Mounts) -> Identity? {
  Identity {
    device: try (mounts.get(info.mount) else stat?.identity.device),
    inode: try (info.inode else stat?.identity.inode),
  }
}

// Returns none if the descriptor was closed, or replaced, while we were reading it.
fn read_one(reader: Reader, number: Int, mounts: Mounts) -> (Descriptor, List<Entry>)? {
  stat = reader.stat(number) catch io.Error(refusal) {
    return read_refused(reader, number, mounts, refusal)
  }

  first = try stat
  info = try read_info(reader, number)
  identity = identity_of(first, info, mounts) else panic("stat gives both numbers")
  is_same = info.inode is not none and identity == first.identity
  if not is_same and reader.stat(number) != first { return none }

  descriptor = Descriptor {
    number,
    identity,
    kind: kind_of(first, info),
    can_read: info.access is :read_only | :read_write,
    serial: serial_of(first, info),
    is_network: is_network(first, info),
  }

  (descriptor, info.entries)
}

// A file on FUSE or on a stale NFS mount can refuse stat, which shouldn't end the inspection.
fn read_refused(
  reader: Reader,
  number: Int,
  mounts: Mounts,
  take refusal: io.Error,
) -> (Descriptor, List<Entry>)? {
  info = try read_info(reader, number)
  identity = identity_of(none, info, mounts) else fail refusal
  (Descriptor { number, identity, kind: :refused_stat }, [])
}

fn read_info(reader: Reader, number: Int) -> fdinfo.Info? {
  file: procfs.File = :descriptor(number)
  fdinfo.parse(number, try reader.read(file)) else fail Unexpected { pid: reader.thread, file }
}

// Puts what the number means now into the look, with its entries if it's a list.
pub fn read_into(edit look: Look, reader: Reader, number: Int, mounts: Mounts) {
  (descriptor, entries) = read_one(reader, number, mounts) else {
    _ = look.descriptors.swap_remove(number)
    return
  }

  look.descriptors[number] = descriptor
  look.entries.append(entries)
}

pub fn read_all(reader: Reader, mounts: Mounts) -> Look {
  var look = Look {}
  for number in reader.numbers() { read_into(edit look, reader, number, mounts) }
  look
}
