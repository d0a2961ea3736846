import system { FileKind }
import ./fake_kernel { FakeProc, Server, Sort, failure, healthy }
import ./procfs { Pid, Proc }
import ./sampling { take_sample }

fn fake_process() -> process.Process { process.find(42) else panic("the fake has process 42") }

fn first_look() -> Look {
  server = fake_process()
  reader = server.reader()
  read_all(reader, read_mounts(reader))
}

fn identity(minor: Int, inode: u64) -> Identity {
  Identity { device: Device { major: 0, minor }, inode }
}

test "a look has each descriptor and each entry" with Proc = FakeProc([healthy()]) {
  look = first_look()
  expect look.descriptors.values() == [
    Descriptor { number: 3, identity: identity(19, 57), kind: :list },
    Descriptor { number: 4, identity: identity(12, 101), kind: :socket },
  ]
  expect look.entries.map(entry => entry.registration.identity) == [identity(12, 101)]
}

test "inodes may be reused on a mounted file system, or on any disk" with Proc = with_a_file() {
  sample = take_sample(fake_process(), [], Set()) else panic("the server is running")
  expect sample.may_reuse(identity(32, 100)) and not sample.may_reuse(identity(12, 100))
  expect sample.may_reuse(Identity { device: Device { major: 254, minor: 0 }, inode: 100 })
}

test "each sort of object gets its kind" {
  cases: List<(Sort, Kind)> = [
    (:pipe_reader, :pipe),
    (:eventfd, :eventfd),
    (:list, :list),
    (:file, :file),
    (:device(1), :device),
    (:device(188), :serial_line),
    (:device(136), :pseudo_terminal),
  ]
  for (sort, kind) in cases {
    with Proc = FakeProc([healthy().with_open(sort, [5])]) {
      expect first_look().descriptors[5].kind == kind
    }
  }
}

fn kind_by(kind: FileKind, access: fdinfo.Access, has_other_lines: Bool) -> Kind {
  kind_of(
    Stat { kind, identity: identity(9, 9) },
    fdinfo.Info { access, mount: 9, has_other_lines },
  )
}

test kind_by {
  :file, :read_write, true          => :file
  :folder, :read_only, false        => :folder
  :socket, :read_write, true        => :socket
  :socket, :path_only, false        => :other
  :block_device, :read_write, false => :device
  :link, :path_only, false          => :other
  :unknown, :read_write, false      => :list
  :unknown, :read_write, true       => :other
  :unknown, :read_only, false       => :other
}

test "an old kernel's silence doesn't make a socket a network one" {
  stat = Stat { kind: :socket, identity: identity(12, 9) }
  expect is_network(stat, fdinfo.Info { access: :read_write, mount: 12, inode: 9 })
  expect not is_network(stat, fdinfo.Info { access: :read_write, mount: 12 })
}

// A server whose only descriptor is an ordinary file, with inode 100 on device 0:32.
fn with_a_file() -> FakeProc {
  var server = Server {}
  server.open(5, :file)
  FakeProc([server])
}

test "the mount's numbers are used where stat gives others" with Proc = with_a_file() {
  for _ in 0..2 {
    Proc.stat.answer_next(Stat { kind: :file, identity: identity(77, 9) })
  }

  expect first_look().descriptors[5].identity == identity(32, 100)
}

test "a descriptor that's replaced as it's read is left out" with Proc = with_a_file() {
  Proc.stat.answer_next(Stat { kind: :socket, identity: identity(12, 9) })
  expect first_look().descriptors.is_empty()
}

test "so is a socket that gives way to a file with its inode number" with Proc = with_a_file() {
  Proc.stat.answer_next(Stat { kind: :socket, identity: identity(12, 100) })
  expect first_look().descriptors.is_empty()
}

test "a descriptor that's closed after the listing is left out" with Proc = with_a_file() {
  for _ in 0..2 { Proc.stat.answer_next(none) }
  expect first_look().descriptors.is_empty()
}

test "a file that refuses stat keeps its identity" with Proc = with_a_file() {
  Proc.refuses_stat = true
  expect first_look().descriptors[5]
    == Descriptor { number: 5, identity: identity(32, 100), kind: :refused_stat }
}

test "a refused read is a failure, and not an empty sample" with Proc = with_a_file() {
  for _ in 0..3 { Proc.list.answer_next(:failed(failure(:denied))) }
  expect first_look() fails io.Error { reason: :denied, .. }
}

// Gives one answer for one file, and passes all else on.
type Faulty { file: procfs.File, answer: Text? }

Faulty is Proc {
  forward list, stat

  fn read(self, pid: Pid, file: procfs.File) -> Proc.read {
    if file != @file { return Proc.read(pid, file) }
    :ok(@answer else return :failed(failure(:denied)))
  }
}

fn read_with(file: procfs.File, answer: Text?) -> Look {
  with Proc = FakeProc([healthy()]) {
    with Proc = (Faulty { file, answer }) { first_look() }
  }
}

// If the list at 3 were left out of the sample, its connections would look forgotten.
test "a file that's refused or makes no sense fails the whole sample" {
  file: procfs.File = each(:descriptor(3), :descriptor(4), :mounts)
  expect read_with(file, none) fails io.Error { reason: :denied, .. }
  expect read_with(file, "garbled") fails Unexpected { pid: 42, .. }
}

test "so does a list that refuses stat" with Proc = FakeProc([healthy()]) {
  Proc.refuses_stat = true
  expect first_look() fails io.Error { reason: :denied, .. }
}
