// A model of a server's descriptors and epoll lists, and a /proc that shows it. The model knows
// which open file each entry is really for, which /proc hides.
import addr
import io
import system
import ./procfs { File, Folder, Pid, Proc, SocketTable, Stat }
import ./sample { Device, Identity }

// A `socket` is a Unix one. A `ruleset` is Landlock's, which /proc shows as it does an empty list.
// An `idle_watch` is an inotify descriptor that watches nothing, and a `fuse_file` refuses stat.
pub type Sort =
  | socket
  | tcp_socket
  | pipe_reader
  | pipe_writer
  | named_pipe
  | eventfd
  | timerfd
  | signalfd
  | file_watch
  | idle_watch
  | list
  | ruleset
  | pidfd
  | file
  | fuse_file
  | folder
  | device(Int)
  | device_writer

pub data OpenFile { sort: Sort, inode: u64 }

// `list` and `target` are positions in `Server.files`.
pub data Item { list: Size, target: Size, number: Int, events: u32, token: u64 }

pub const input: u32 = 0x19
pub const normal_input: u32 = 0x58  // EPOLLRDNORM, without EPOLLIN
pub const output: u32 = 0x1c
pub const disarmed: u32 = 0x4000_0000

// No file is ever freed, as if a child process held them all, so closing one leaves its entries.
// `rows` has what /proc/net says of each socket, by inode.
pub data Server {
  files: List<OpenFile> = [],
  numbers: Map<Int, Size> = Map(),
  items: List<Item> = [],
  rows: Map<u64, (SocketTable, Text)> = Map(),
  next_inode: u64 = 100,
}

pub fn Server.open(edit self, number: Int, sort: Sort) {
  inode: u64 = match sort {
    :eventfd | :timerfd | :signalfd | :file_watch | :idle_watch | :list | :ruleset | :pidfd => 57
    :device(driver) => u64(driver)
    else => @next_inode
  }

  @next_inode += 1
  @numbers[number] = @files.size
  @files.push(OpenFile { sort, inode })
}

pub fn Server.open_pipe(edit self, reader: Int, writer: Int) {
  @open(reader, :pipe_reader)
  inode = @inode(reader)
  @open(writer, :pipe_writer)
  @set_inode(writer, inode)
}

pub fn Server.inode(self, number: Int) -> u64 { @files[@numbers[number]].inode }

pub fn Server.set_inode(edit self, number: Int, inode: u64) {
  @files[@numbers[number]].inode = inode
}

pub fn Server.close(edit self, number: Int) { _ = @numbers.swap_remove(number) }
pub fn Server.duplicate(edit self, from: Int, to: Int) { @numbers[to] = @numbers[from] }

pub fn Server.unregister(edit self, list: Int, number: Int) {
  key = (@numbers[list], @numbers[number], number)
  @items.retain(item => (item.list, item.target, item.number) != key)
}

// Adds an entry, or changes the one that's there.
pub fn Server.register(edit self, list: Int, number: Int, events: u32 = input, token: u64 = 0) {
  @unregister(list, number)
  @items.push(Item { list: @numbers[list], target: @numbers[number], number, events, token })
}

pub table State | code: Int {
  established   | 1
  closed        | 7
  close_wait    | 8
  listen        | 10
}

pub data Row {
  source: SocketTable = :tcp,
  local: Text = "127.0.0.1:7000",
  peer: Text = "127.0.0.1:5432",
  state: State = :established,
  waiting: Int = 0,
}

fn in_kernel_order(text: Str) -> Text {
  end = addr.parse_endpoint(text) else panic("a test has a bad address")
  var digits = ""
  for word in end.address.bytes().chunks(4) {
    for byte in reverse word { digits.add(byte.hex(2)) }
  }

  "{digits}:{end.port.hex(4)}"
}

// Sets what /proc/net says of a TCP or UDP socket.
pub fn Server.show(edit self, number: Int, row: Row) {
  inode = @inode(number)
  ends = "{in_kernel_order(row.local)} {in_kernel_order(row.peer)}"
  text = "0: {ends} {row.state.code.hex(2)} 0:{row.waiting.hex(8)} 00:0 0 0 0 {inode}"
  @rows[inode] = (row.source, text)
}

// Puts a socket in /proc/net/unix, with no name.
pub fn Server.show_unix(edit self, number: Int) {
  inode = @inode(number)
  @rows[inode] = (:unix, "0: 3 0 0 0001 03 {inode}")
}

pub fn Server.connect(edit self, number: Int, row: Row = Row {}) {
  @open(number, :tcp_socket)
  @show(number, row)
}

fn Server.socket_table(self, source: SocketTable) -> Text? {
  lines = @rows.values().filter(row => row.0 == source).map(row => row.1)
  if lines.is_empty() { none } else { lines.join("\n") }
}

// A server with a list at 3, which hears a socket at 4.
pub fn healthy() -> Server {
  var server = Server {}
  server.open(3, :list)
  server.open(4, :socket)
  server.register(3, 4)
  server
}

// A healthy server with a crane's TCP connection at 7. That has 14 bytes unread, and an entry in
// the loop's list if `events` are given.
pub fn with_a_crane(events: u32? = none, token: u64 = 7) -> Server {
  var server = healthy()
  server.connect(7, Row { waiting: 14 })
  if events is some(asked) { server.register(3, 7, asked, token) }
  server
}

// Opens an object anew at each of the numbers.
pub fn Server.with_open(self, sort: Sort, numbers: [Int]) -> Server {
  var server = self
  for number in numbers { server.open(number, sort) }
  server
}

pub type Fault = unregistered | muted | fired | closed | reused

// Opens an object at the number, and gives it the fault.
pub fn Server.with_fault(self, sort: Sort, number: Int, fault: Fault) -> Server {
  var server = @with_open(sort, [number])
  match fault {
    :unregistered => {}
    :muted => server.register(3, number, output)
    :fired => server.register(3, number, disarmed)
    :closed | :reused => server.register(3, number)
  }

  if fault is :closed { server.close(number) }
  if fault is :reused { server.open(number, :file) }
  server
}

// Each sort of object is on a file system of its own, whose mount has the device's minor number.
fn OpenFile.stat(self) -> Stat {
  on = match @sort {
    :socket | :tcp_socket => 12
    :pipe_reader | :pipe_writer => 18
    :eventfd | :timerfd | :signalfd | :file_watch | :idle_watch | :list | :ruleset | :pidfd => 19
    :named_pipe | :file | :fuse_file | :folder => 32
    :device(_) | :device_writer => 9
  }

  identity = Identity { device: Device { major: 0, minor: on }, inode: @inode }
  match @sort {
    :socket | :tcp_socket => Stat { kind: :socket, identity }
    :pipe_reader | :pipe_writer | :named_pipe => Stat { kind: :pipe, identity }
    :eventfd | :timerfd | :signalfd | :file_watch | :idle_watch | :list | :ruleset
      | :pidfd => Stat { kind: :unknown, identity }
    :file | :fuse_file => Stat { kind: :file, identity }
    :folder => Stat { kind: :folder, identity }
    :device(driver) => Stat { kind: :char_device, identity, driver }
    :device_writer => Stat { kind: :char_device, identity, driver: 1 }
  }
}

fn Server.fdinfo(self, number: Int) -> Text? {
  at = try @numbers.get(number)
  file = @files[at]
  flags = match file.sort {
    :pipe_reader | :file_watch | :idle_watch | :folder => "00"
    :pipe_writer | :device_writer => "01"
    else => "02"
  }

  var text = "pos:\t0\nflags:\t{flags}\nmnt_id:\t{file.stat().identity.device.minor}\n"
  text.add("ino:\t{file.inode}\n")
  if file.sort is :socket { text.add("scm_fds: 0\n") }
  if file.sort is :eventfd { text.add("eventfd-count:  0\neventfd-id: {at}\n") }
  if file.sort is :timerfd { text.add("clockid: 1\nticks: 0\n") }
  if file.sort is :signalfd { text.add("sigmask:\t0000000000000200\n") }
  if file.sort is :file_watch { text.add("inotify wd:1 ino:2 sdev:3 mask:100\n") }
  if file.sort is :pidfd { text.add("Pid:\t43\n") }
  for item in @items.filter(item => item.list == at) {
    target = @files[item.target].stat().identity
    text.add("tfd: {item.number} events: {item.events.hex(1)} data: {item.token.hex(1)}")
    text.add("  pos:0 ino:{target.inode.hex(1)} sdev:{target.device.minor.hex(1)}\n")
  }

  text
}

pub fn failure(reason: system.FsError) -> io.Error { io.Error { path: "/proc/42", reason } }

fn Server.listing(self, folder: Folder) -> List<Text> {
  if folder is :threads { ["42"] } else { @numbers.map((number, _) => "{number}") }
}

fn Server.answer(self, file: File) -> Proc.read {
  text: Text? = match file {
    :status => "42 (dispatch) S 1 42 42 0 -1 4194304 0 0 0 0 3 2 3 0 20 0 1 0 22837 0\n"
    :mounts => "32 2 0:32 / / rw - btrfs /dev/vda rw\n9 32 0:9 / /dev rw - devtmpfs dev rw\n"
    :sockets(source) => @socket_table(source)
    :descriptor(number) => @fdinfo(number)
  }

  :ok(text else return :failed(failure(:missing)))
}

fn Server.stat(self, number: Int) -> Stat? {
  file = @files[try @numbers.get(number)]
  if file.sort is :fuse_file { fail failure(:denied) }
  file.stat()
}

// Shows process 42. A sample begins by reading the mounts, which moves on to the next of `moments`.
// After the last of them the process has exited.
pub shared type FakeProc { moments: List<Server>, begun: Size = 0, pub refuses_stat: Bool = false }

pub fn FakeProc.new(take moments: List<Server>) -> FakeProc { FakeProc { moments } }

fn FakeProc.server(self) -> Server { @moments.get(@begun - 1) else Server {} }

pub FakeProc is Proc {
  fn list(self, _pid: Pid, folder: Folder) -> Proc.list { :ok(@server().listing(folder)) }

  fn read(edit self, pid: Pid, file: File) -> Proc.read {
    if file is :mounts { @begun += 1 }
    if pid != 42 or @begun > @moments.size { return :failed(failure(:missing)) }
    @server().answer(file)
  }

  fn stat(self, _pid: Pid, number: Int) -> Stat? {
    if @refuses_stat { fail failure(:denied) }
    @server().stat(number)
  }
}

// The server stays as it is for so many calls to /proc.
pub data Spell { server: Server, calls: Int }

// Shows a server that changes while it's read. It goes through `spells`, and stays in the last.
pub shared type BusyProc { spells: List<Spell>, calls: Int = 0 }

pub fn BusyProc.new(take spells: List<Spell>) -> BusyProc { BusyProc { spells } }

fn BusyProc.next(edit self) -> Server {
  @calls += 1
  var elapsed = 0
  for spell in @spells {
    elapsed += spell.calls
    if @calls <= elapsed { return spell.server }
  }

  @spells[@spells.size - 1].server
}

pub BusyProc is Proc {
  fn list(edit self, _pid: Pid, folder: Folder) -> Proc.list { :ok(@next().listing(folder)) }
  fn read(edit self, _pid: Pid, file: File) -> Proc.read { @next().answer(file) }
  fn stat(edit self, _pid: Pid, number: Int) -> Stat? fails io.Error { @next().stat(number) }
}
