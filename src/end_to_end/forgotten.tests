// Which channels are forgotten, and how certainly.
import ../fake_kernel { Server, Sort, healthy, input, output }
import ../main { run_steady }
import ./helpers { look_alike, one_certain, one_uncertain, run_twice }

test "a connection that's in no list is forgotten" {
  var server = healthy()
  server.open(5, :socket)
  server.duplicate(5, 6)
  expect run_steady(server).findings
    == ["forgotten: descriptor 5: no list has it (socket, inode 102)"]
}

test "so is one that's only registered for output" {
  var server = healthy()
  server.register(3, 4, output)
  expect run_steady(server).findings
    == ["forgotten: descriptor 4: it's registered, but not for input (socket, inode 101)"]
}

test "a connection isn't heard through an old entry with its number" {
  var server = healthy()
  server.open(4, :socket)
  expect run_steady(server).findings.map(line => copy line.cut(':').0) == ["forgotten", "stale"]
}

test "files, other devices, copies of heard sockets and standard streams aren't forgotten" {
  var server = healthy()
  server.open(5, :file)
  server.open(6, :device(1))
  server.duplicate(4, 7)
  server.open(0, :device(136))
  server.open(1, :socket)
  server.duplicate(0, 8)
  expect run_steady(server).findings.is_empty()
}

test "the pipe that a server captures its own output from isn't a standard stream" {
  var server = healthy()
  server.open_pipe(5, 1)
  expect run_steady(server).findings
    == ["forgotten: descriptor 5: no list has it (pipe, inode 102)"]
}

test "a network connection is named by its peer, even as a standard stream" {
  var server = healthy()
  server.open(0, :socket)
  server.rows[server.inode(0)] =
    (:tcp, "0: 0100000A:1B58 0700000A:C350 01 00000000:0000002A 00:00000000 00000000 0 0 102")
  expect run_steady(server).findings == [
    "forgotten: descriptor 0: no list has it (TCP 10.0.0.1:7000 with 10.0.0.7:50000, 42 bytes unread)",
  ]
}

test "a network connection that's in no table isn't a standard stream" {
  var server = healthy()
  number = each(0..3)
  server.open(number, :tcp_socket)
  expect run_steady(server).findings
    == ["forgotten: descriptor {number}: no list has it (socket, inode 102)"]
}

test "only a pipe's reading end can be forgotten, and the other end's entry doesn't hear it" {
  var server = healthy()
  server.open_pipe(5, 6)
  line = "forgotten: descriptor 5: no list has it (pipe, inode 102)"
  expect run_steady(server).findings == [line]
  server.register(3, 6, input)
  expect run_steady(server).findings == ["{line} {look_alike}"]
  server.register(3, 5, input)
  expect run_steady(server).findings.is_empty()
}

test "a forgotten notifier is uncertain" {
  var server = healthy()
  server.open(5, :eventfd)
  expect run_steady(server).findings
    == ["forgotten: descriptor 5: no list has it (eventfd) {look_alike}"]
}

test "an eventfd's copies are one channel" {
  var server = healthy()
  server.open(5, :eventfd)
  server.duplicate(5, 6)
  expect run_steady(server).findings
    == ["forgotten: descriptor 5: no list has it (eventfd) {look_alike}"]
  server.register(3, each(5, 6))
  expect run_steady(server).findings.is_empty()
  server.open(7, :eventfd)
  expect run_steady(server).findings
    == ["forgotten: descriptor 7: no list has it (eventfd) {look_alike}"]
}

const unlisted = "forgotten: descriptor 5: no list has it (socket, inode 101)"

const no_entries =
  "[uncertain: no list has an entry, so the process may not use epoll; name its loops with --loop]"

// A process with a network socket at 5, and no entry in what it has at 3.
fn without_entries(sort: Sort) -> Server {
  var server = Server {}
  server.open(3, sort)
  server.open(5, :tcp_socket)
  server
}

test "a process that has no entry may not use epoll" {
  expect run_twice(without_entries(each(:ruleset, :list))).answer()
    == one_uncertain(unlisted, no_entries)
}

test "it does if its loop is named, or once its list has an entry" {
  var server = without_entries(:list)
  expect run_twice(server, "--loop 3").answer() == one_certain(unlisted)
  server.open(6, :socket)
  server.register(3, 6)
  expect run_twice(server).answer() == one_certain(unlisted)
}

test "a finding that has another doubt keeps it, where there's no entry" {
  var server = without_entries(:list)
  server.open(5, :eventfd)
  server.open(6, :named_pipe)
  expect run_steady(server).findings == [
    "forgotten: descriptor 5: no list has it (eventfd) {look_alike}",
    "forgotten: descriptor 6: no list has it (pipe, inode 103) [uncertain: different objects may have had this inode in turn]",
  ]
}
