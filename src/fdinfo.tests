const header = "pos:\t0\nflags:\t02000002\nmnt_id:\t21\nino:\t2057\n"

test "a list's entries are read, with the kernel's form of a device number" {
  text = header
    + "tfd:       11 events:       19 data: ffffffffffffffff  pos:0 ino:98404f sdev:fe00103\n"
    + "tfd:123456789 events: 40000000 data:                4  pos:-1 ino:1c87 sdev:c\n"
  info = parse(3, text) else panic("it parses")
  fifo = Identity { device: Device { major: 254, minor: 259 }, inode: 9977935 }
  socket = Identity { device: Device { major: 0, minor: 12 }, inode: 7303 }
  expect info.kind == :list and info.mount == 21 and info.inode == 2057
  expect info.entries.map(entry => entry.events) == [0x19, 0x4000_0000]
  expect info.entries.map(entry => entry.registration) == [
    Registration { list: 3, number: 11, identity: fifo, token: u64.max_value() },
    Registration { list: 3, number: 123456789, identity: socket, token: 4 },
  ]
}

test "a notifier is known by its lines" {
  expect parse(3, header + "eventfd-count:  0\neventfd-id: 7\n")?.kind == :eventfd
  expect parse(3, header + "eventfd-count:  0\neventfd-id: 7\n")?.serial == 7
  expect parse(3, header + "clockid: 1\nticks: 0\n")?.kind == :timerfd
  expect parse(3, header + "sigmask:\t0000000000000200\n")?.kind == :signalfd
  expect parse(3, header + "inotify wd:1 ino:2 sdev:3 mask:100\n")?.kind == :file_watch
  expect parse(3, header + "inotify wd:1 ino:2 sdev:3 mask:100\n")?.inode == 2057
  expect parse(3, header + "Pid:\t9\n")?.has_other_lines == true
}

test "the flags say which way a descriptor was opened" {
  expect parse(3, "pos:\t0\nflags:\t02004000\nmnt_id:\t1\n")?.access == :read_only
  expect parse(3, "pos:\t0\nflags:\t01\nmnt_id:\t1\n")?.access == :write_only
  expect parse(3, "pos:\t0\nflags:\t012000000\nmnt_id:\t1\n")?.access == :path_only
}

test "an entry with no identity, as from a kernel before 4.13, isn't guessed at" {
  expect parse(3, header + "tfd:        5 events:       19 data:                5\n") is none
  expect parse(3, "") is none
}

test "damaged text never panics" (position: u8, junk: Text) {
  text = header + "tfd: 4 events: 19 data: 4  pos:0 ino:1c87 sdev:c\n"
  at = Int(position) % text.size
  _ = parse(3, "{text[..at]}{junk}{text[at..]}")
}
