// Lists inside other lists, with and without --loop.
import ../fake_kernel { Server, Sort, disarmed, healthy, input, normal_input, output }
import ../main { Answer, Outcome, heading, refused, run, run_steady }
import ./helpers { look_alike, nested, no_findings, one_certain, one_uncertain, run_twice }

test "a connection is heard through nested lists" {
  expect run_steady(nested()) == Outcome {
    heading,
    lists: "Lists: 3 with 2 entries; 5 inside 3 with 1 entry; 6 inside 5 with 1 entry",
    matches: "5, 6",
    total: "No findings.",
  }

  expect run("42 -n 1 --loop 3", [nested()]).code == 0
}

test "a list is heard if any of the lists that it's inside has it for input" {
  var server = nested()
  server.register(3, 6, output)
  outcome = run_twice(server, "--loop 3")
  expect outcome.lists
    == "Lists: 3 with 3 entries; 5 inside 3 with 1 entry; 6 inside 3, 5 with 1 entry"
  expect outcome.answer() == no_findings.with_matches("5, 6")
}

const cut_off =
  "forgotten: descriptor 7: it's only in a list that the loop doesn't hear (socket, inode 104)"

test "a disarmed list cuts off all that's below it" {
  var server = nested()
  server.register(3, 5, disarmed)
  expect run_steady(server).findings == [
    "{cut_off} [uncertain: the server may wait on that list itself; name its loops with --loop]",
    "disarmed: entry 5 in list 3 (data 0x0): it fired once and hasn't been rearmed (epoll list) {look_alike}",
  ]
}

test "a list that's in no other is a loop of its own, unless the loops are named" {
  var server = nested()
  server.unregister(3, 5)
  expect run("42 -n 1", [server]).code == 0
  expect run("42 -n 1 --loop 3 --loop 5", [server]).code == 0
  expect run("42 -n 1 --loop 3", [server]).findings.has(cut_off)
  expect run("42 -n 1 --loop 4", [server])
    == refused("process 42: --loop names a descriptor that isn't an epoll list")
}

test "a list isn't taken to be inside itself" {
  var server = healthy()
  server.duplicate(3, 5)
  server.open(3, :eventfd)
  server.register(5, 3)
  server.duplicate(5, 3)
  server.close(5)
  expect run_steady(server).findings.map(line => copy line.cut(':').0) == ["stale"]
}

// The list at 3 has the one at 4 for `events`, and that has a socket at 5.
fn with_a_list_for(events: u32) -> Server {
  var server = Server {}
  server.open(3, :list)
  server.open(4, :list)
  server.open(5, :socket)
  server.register(3, 4, events)
  server.register(4, 5)
  server
}

test "a nested list isn't heard through EPOLLRDNORM alone" {
  server = with_a_list_for(normal_input)
  line =
    "forgotten: descriptor 5: it's only in a list that the loop doesn't hear (socket, inode 102)"
  doubt = "[uncertain: the server may wait on that list itself; name its loops with --loop]"
  expect run_twice(server, "--loop 3").answer() == one_certain(line).with_matches("4")
  expect run_twice(server).answer() == one_uncertain(line, doubt).with_matches("4")
  expect run_twice(with_a_list_for(normal_input | input), each("", "--loop 3")).answer()
    == no_findings.with_matches("4")
}

test "nor is an eventfd, a timer or a signalfd, though other channels are" {
  var server = Server {}
  server.open(3, :list)
  sorts: List<Sort> = [:eventfd, :timerfd, :signalfd, :socket, :pipe_reader, :file_watch]
  for at, sort in sorts {
    server.open(4 + at, sort)
    server.register(3, 4 + at, normal_input)
  }

  why = "it's registered, but not for input"
  expect run_twice(server).answer() == Answer {
    code: 3,
    matches: "4, 5, 6, 9",
    findings: [
      "forgotten: descriptor 4: {why} (eventfd) {look_alike}",
      "forgotten: descriptor 5: {why} (timerfd) {look_alike}",
      "forgotten: descriptor 6: {why} (signalfd) {look_alike}",
    ],
    total: "3 findings, 3 uncertain.",
  }
}

test "a nested list that has lost its descriptor may still hear a connection" {
  var server = nested()
  server.close(6)
  expect run_steady(server).findings[0]
    == "forgotten: descriptor 7: no list has it (socket, inode 104) [uncertain: a stale entry may be for a nested list that has it]"
}

// The list at 3 has the one that was at 4 and is now at 6, which has a socket at 5.
fn with_a_moved_list(newcomer: Sort) -> Server {
  var server = Server {}
  server.open(3, :list)
  server.open(4, :list)
  server.open(5, :socket)
  server.register(3, 4)
  server.register(4, 5)
  server.duplicate(4, 6)
  server.open(4, newcomer)
  server
}

test "a nested list that lost its number to a look-alike may still be heard" {
  server = with_a_moved_list(each(:eventfd, :timerfd, :list))
  outcome = run("42 -n 1 --loop 3", [server])
  expect outcome.code == 3
  expect outcome.findings == [
    "forgotten: descriptor 5: it's only in a list that the loop doesn't hear (socket, inode 102) "
      + "[uncertain: an entry that's matched by number alone may be for that list]",
  ]
  expect run("42 -n 1", [server]).code == 0
}

test "so may a list inside that one, which has no descriptor" {
  var server = with_a_moved_list(:eventfd)
  server.open(7, :list)
  server.register(6, 7)
  server.register(7, 5)
  server.unregister(6, 5)
  server.close(7)
  expect run("42 -n 1 --loop 3", [server]).code == 3
}

test "a look-alike in the loop casts no doubt on a connection that's in no list" {
  var server = with_a_moved_list(:eventfd)
  server.unregister(6, 5)
  expect run("42 -n 1 {each("", "--loop 3")}", [server]).code == 1
}
