// These tests run the real main against a model of a server.
import system { FakeDisk, FakeEnv, FakeLog, FakeStdout, Stdout }
import ./fake_kernel {
  FakeProc, Fault, Row, Server, Sort, disarmed, healthy, input, normal_input, output, with_a_crane,
}
import ./procfs { Proc }

// What a run printed, part by part. `matches` has the numbers on the line of uncertain matches, and
// `events` has what a watch printed after its first report, without the times.
data Outcome {
  code: u8 = 0,
  heading: Text = "",
  lists: Text = "",
  matches: Text? = none,
  findings: List<Text> = [],
  total: Text = "",
  events: List<Text> = [],
  errors: List<Text> = [],
}

// This is the one place that cuts up the output. A line that's out of place fails the test.
fn parse_output(printed: Str) -> Outcome {
  lines = printed.lines()
  if lines.is_empty() { return Outcome {} }
  expect lines[0].starts_with("Process ") and lines[1].starts_with("Lists: ")
  matches = lines[2].strip_prefix("Uncertain matches, by number alone: ")
  rest = lines[if matches is none { 2 } else { 3 }..]
  total_at = rest.find_where(line => line.cut(':').0 is not "forgotten" | "disarmed" | "stale")
    else panic("the report has no total")
  events = rest[total_at + 1..].map(line => {
    copy (line.cut_text("Z ").1 else panic("a line after the report has no time"))
  })

  Outcome {
    heading: lines[0],
    lists: lines[1],
    matches,
    findings: rest[..total_at].map(line => copy line),
    total: rest[total_at],
    events,
  }
}

// The parts of an outcome that most tests are about.
data Answer { code: u8 = 0, matches: Text? = none, findings: List<Text> = [], total: Text }

fn Outcome.answer(self) -> Answer {
  Answer { code: @code, matches: @matches, findings: @findings, total: @total }
}

fn Answer.with_matches(self, numbers: Str) -> Answer { Answer { ..self, matches: numbers } }

const no_findings = Answer { total: "No findings." }

fn all_expected(count: Int) -> Answer { Answer { total: "No findings. {count} expected." } }

fn one_certain(line: Str) -> Answer {
  Answer { code: 1, findings: [line], total: "1 finding, 0 uncertain." }
}

fn one_uncertain(line: Str, doubt: Str = look_alike) -> Answer {
  Answer { code: 3, findings: ["{line} {doubt}"], total: "1 finding, 1 uncertain." }
}

// The server looks like each of `moments` in turn, and then exits. `rules` is what rules.txt holds.
fn run(arguments: Str, moments: List<Server>, rules: [u8] = []) -> Outcome {
  var disk = FakeDisk.new()
  disk.write_file("rules.txt", rules)
  var env = FakeEnv { arguments: arguments.words().map(word => copy word) }
  var stdout = FakeStdout.new(), log = FakeLog.new()
  code = with Proc = FakeProc(moments),
      Fs, Disk, FileInfo, FileControl = take disk,
      Env = edit env,
      Console, Stdout = edit stdout,
      Log = edit log {
    main()
  }

  outcome = Outcome { ..parse_output(stdout.out.utf8_lossy()), code, errors: log.lines }
  expect outcome.events.is_empty() or arguments.contains("--watch")
  outcome
}

// Runs with the default options, on a server that stays as it is.
fn run_steady(server: Server) -> Outcome { run("42", List.filled(5, server)) }

const heading = "Process 42 (dispatch): 5 samples in a row, 1s apart"

fn refused(message: Str) -> Outcome { Outcome { code: 2, errors: ["loopcheck: {message}"] } }

test "a server's lists are shown" {
  expect run_steady(healthy())
    == Outcome { heading, lists: "Lists: 3 with 1 entry", total: "No findings." }
}

test "what can't be inspected is refused" {
  expect run("7", [healthy()]) == refused("process 7: there's no such process")
  expect run("42", []) == refused("process 42: it exited before the samples were complete")
  expect run("42", List.filled(4, healthy())).code == 2
  expect run("42", [Server {}]) == refused("process 42: it has no epoll list open")
  expect run(each("", "0", "dispatch", "42 -n 0", "42 -i soon"), [healthy()]).code == 2
}

const look_alike = "[uncertain: /proc can't tell this object from others like it]"

test "an entry that outlived its descriptor is stale" {
  var server = healthy()
  server.close(4)
  expect run_steady(server) == Outcome {
    code: 1,
    heading,
    lists: "Lists: 3 with 1 entry",
    findings: [
      "stale: entry 4 in list 3 (data 0x0): descriptor 4 is closed; its object is inode 101 on device 0:12",
    ],
    total: "1 finding, 0 uncertain.",
  }
}

test "an entry whose number now means something else is stale" {
  var server = healthy()
  server.duplicate(4, 9)
  server.open(4, :file)
  expect run_steady(server).findings == [
    "stale: entry 4 in list 3 (data 0x0): descriptor 4 now means something else (ordinary file, inode 102); "
      + "its object is open as descriptor 9 (socket, inode 101)",
  ]
}

test "an equal inode on another device is another object" {
  var server = healthy()
  server.open(4, :file)
  server.set_inode(4, healthy().inode(4))
  expect run_steady(server).findings.size == 1
}

test "a match between look-alikes is shown as uncertain, and isn't a finding" {
  var server = healthy()
  server.open(5, :eventfd)
  server.register(3, 5)
  outcome = run_steady(server)
  expect outcome.code == 0 and outcome.matches == "5"
}

test "of two entries for look-alikes with one number, either may be the stale one" {
  var server = healthy()
  for token in 1..=2 {
    server.open(5, :timerfd)
    server.register(3, 5, token: u64(token))
  }

  why = "another entry has this number too, and at most one of them is current {look_alike}"
  expect run_steady(server).findings
    == ["stale: entry 5 in list 3 (data 0x1): {why}", "stale: entry 5 in list 3 (data 0x2): {why}"]
  expect run_steady(server).code == 3
}

test "an entry that's just like a stale one still has to last for itself" {
  var before = healthy()
  before.open(5, :eventfd)
  before.register(3, 5)
  before.close(5)
  var after = copy before
  after.open(5, :eventfd)
  after.register(3, 5)
  expect run("42 -n 2", [before, after]).total == "1 finding, 1 uncertain."
  expect run("42 -n 2", [after, after]).total == "2 findings, 2 uncertain."
}

test "a problem has to be there in every sample" {
  var broken = healthy()
  broken.close(4)
  var moments = List.filled(5, broken)
  moments[each(0..5)] = healthy()
  expect run("42", moments).code == 0
}

test "problems with different objects at one number don't add up" {
  moments = List.filled_by(3, at => {
    var server = healthy()
    server.set_inode(4, u64(200 + at))
    server.close(4)
    server
  })

  expect run("42 -n 3", moments).code == 0
}

test "an entry stays stale while other objects come and go at its number" {
  var closed = healthy()
  closed.close(4)
  var reused = copy closed
  reused.open(4, :file)
  expect run("42 -n 3", [closed, reused, closed]).code == 1
}

test "a stale entry with new data was registered anew in between" {
  var first = healthy(), second = healthy()
  first.close(4)
  second.register(3, 4, token: 1)
  second.close(4)
  expect run("42 -n 2", [first, second]).code == 0
}

test "samples are an interval apart" {
  start = Clock.monotonic()
  expect run("42 -n 3 -i 1m", List.filled(3, healthy())).code == 0
  expect 2m <= Clock.monotonic() - start < 2m + 1s
}

test "a one-time entry that isn't rearmed is reported" {
  var server = healthy()
  server.register(3, 4, disarmed, token: 0xc4)
  expect run_steady(server).findings == [
    "disarmed: entry 4 in list 3 (data 0xc4): it fired once and hasn't been rearmed (socket, inode 101)",
  ]
}

test "a one-time entry that's seen armed, or with new data, has been rearmed" {
  var fired = healthy()
  fired.register(3, 4, disarmed)
  var armed = healthy(), fired_again = healthy()
  armed.register(3, 4, disarmed | input)
  fired_again.register(3, 4, disarmed, token: 1)
  expect run("42 -n 3", [fired, armed, fired]).code == 0
  expect run("42 -n 3", [fired, fired, fired_again]).code == 0
}

test "a connection that's in no list is forgotten" {
  var server = healthy()
  server.open(5, :socket)
  server.duplicate(5, 6)
  expect run_steady(server).findings
    == ["forgotten: descriptor 5: no list has it (socket, inode 102)"]
}

test "so is one that's only registered for output" {
  var server = healthy()
  server.register(3, 4, output)
  expect run_steady(server).findings
    == ["forgotten: descriptor 4: it's registered, but not for input (socket, inode 101)"]
}

test "a connection isn't heard through an old entry with its number" {
  var server = healthy()
  server.open(4, :socket)
  expect run_steady(server).findings.map(line => copy line.cut(':').0) == ["forgotten", "stale"]
}

test "files, other devices, copies of heard sockets and standard streams aren't forgotten" {
  var server = healthy()
  server.open(5, :file)
  server.open(6, :device(1))
  server.duplicate(4, 7)
  server.open(0, :device(136))
  server.open(1, :socket)
  server.duplicate(0, 8)
  expect run_steady(server).findings.is_empty()
}

test "the pipe that a server captures its own output from isn't a standard stream" {
  var server = healthy()
  server.open_pipe(5, 1)
  expect run_steady(server).findings
    == ["forgotten: descriptor 5: no list has it (pipe, inode 102)"]
}

test "only a pipe's reading end can be forgotten, and the other end's entry doesn't hear it" {
  var server = healthy()
  server.open_pipe(5, 6)
  line = "forgotten: descriptor 5: no list has it (pipe, inode 102)"
  expect run_steady(server).findings == [line]
  server.register(3, 6, input)
  expect run_steady(server).findings == ["{line} {look_alike}"]
  server.register(3, 5, input)
  expect run_steady(server).findings.is_empty()
}

test "a forgotten notifier is uncertain" {
  var server = healthy()
  server.open(5, :eventfd)
  expect run_steady(server).findings
    == ["forgotten: descriptor 5: no list has it (eventfd) {look_alike}"]
}

test "an eventfd's copies are one channel" {
  var server = healthy()
  server.open(5, :eventfd)
  server.duplicate(5, 6)
  expect run_steady(server).findings
    == ["forgotten: descriptor 5: no list has it (eventfd) {look_alike}"]
  server.register(3, each(5, 6))
  expect run_steady(server).findings.is_empty()
  server.open(7, :eventfd)
  expect run_steady(server).findings
    == ["forgotten: descriptor 7: no list has it (eventfd) {look_alike}"]
}

test "new connections or eventfds at one number don't add up" {
  var server = healthy(), moments = List<Server>()
  for _ in 0..3 {
    server.open(5, :socket)
    server.open(6, :eventfd)
    moments.push(server)
  }

  expect run("42 -n 3", moments).code == 0
}

// The kernel only counts up the inodes of sockets and unnamed pipes. Any other object may get the
// inode of the one before it.
test "objects that follow one another never add up to a certain finding" {
  sort: Sort = each(
    :socket,
    :tcp_socket,
    :pipe_reader,
    :pipe_writer,
    :named_pipe,
    :eventfd,
    :timerfd,
    :list,
    :file,
    :device(5),
    :device(10),
    :device(136),
  )
  fault = each(Fault.all)
  is_counted = sort is :socket | :tcp_socket | :pipe_reader | :pipe_writer
  moments = List.filled_by(3, at => {
    var server = healthy()
    if is_counted { server.next_inode += u64(10 * at) }
    server.with_fault(sort, 5, fault)
  })

  code = run("42 -n 3", moments).code
  expect code == 0 or (code == 3 and not is_counted)
}

test "a socket, an unnamed pipe or an open serial line that stays wrong is a certain finding" {
  expect run_steady(
    healthy().with_fault(each(:socket, :tcp_socket, :pipe_reader), 5, each(Fault.all))
  ).code == 1
  expect run_steady(healthy().with_fault(:device(188), 5, each(:unregistered, :muted, :fired))).code
    == 1
}

test "a named pipe or a pseudo-terminal that stays wrong is an uncertain finding" {
  expect run_steady(healthy().with_fault(each(:named_pipe, :device(136)), 5, each(Fault.all))).code
    == 3
}

test "a connection stays forgotten if it moves to another number" {
  var before = healthy()
  before.open(5, :socket)
  var after = copy before
  after.duplicate(5, 6)
  after.close(5)
  expect run("42 -n 2", [before, after]).code == 1
}

// The list at 3 has the one at 5, which has the one at 6, which has a socket at 7.
fn nested() -> Server {
  var server = healthy()
  server.open(5, :list)
  server.open(6, :list)
  server.open(7, :socket)
  server.register(3, 5)
  server.register(5, 6)
  server.register(6, 7)
  server
}

const cut_off =
  "forgotten: descriptor 7: it's only in a list that the loop doesn't hear (socket, inode 104)"

test "a connection is heard through nested lists" {
  expect run_steady(nested()) == Outcome {
    heading,
    lists: "Lists: 3 with 2 entries; 5 inside 3 with 1 entry; 6 inside 5 with 1 entry",
    matches: "5, 6",
    total: "No findings.",
  }

  expect run("42 -n 1 --loop 3", [nested()]).code == 0
}

test "a disarmed list cuts off all that's below it" {
  var server = nested()
  server.register(3, 5, disarmed)
  expect run_steady(server).findings == [
    "{cut_off} [uncertain: the server may wait on that list itself; name its loops with --loop]",
    "disarmed: entry 5 in list 3 (data 0x0): it fired once and hasn't been rearmed (epoll list) {look_alike}",
  ]
}

test "a list that's in no other is a loop of its own, unless the loops are named" {
  var server = nested()
  server.unregister(3, 5)
  expect run("42 -n 1", [server]).code == 0
  expect run("42 -n 1 --loop 3 --loop 5", [server]).code == 0
  expect run("42 -n 1 --loop 3", [server]).findings.has(cut_off)
  expect run("42 -n 1 --loop 4", [server])
    == refused("process 42: --loop names a descriptor that isn't an epoll list")
}

test "a nested list that has lost its descriptor may still hear a connection" {
  var server = nested()
  server.close(6)
  expect run_steady(server).findings[0]
    == "forgotten: descriptor 7: no list has it (socket, inode 104) [uncertain: a stale entry may be for a nested list that has it]"
}

// The list at 3 has the one that was at 4 and is now at 6, which has a socket at 5.
fn with_a_moved_list(newcomer: Sort) -> Server {
  var server = Server {}
  server.open(3, :list)
  server.open(4, :list)
  server.open(5, :socket)
  server.register(3, 4)
  server.register(4, 5)
  server.duplicate(4, 6)
  server.open(4, newcomer)
  server
}

test "a nested list that lost its number to a look-alike may still be heard" {
  server = with_a_moved_list(each(:eventfd, :timerfd, :list))
  outcome = run("42 -n 1 --loop 3", [server])
  expect outcome.code == 3
  expect outcome.findings == [
    "forgotten: descriptor 5: it's only in a list that the loop doesn't hear (socket, inode 102) "
      + "[uncertain: an entry that's matched by number alone may be for that list]",
  ]
  expect run("42 -n 1", [server]).code == 0
}

test "so may a list inside that one, which has no descriptor" {
  var server = with_a_moved_list(:eventfd)
  server.open(7, :list)
  server.register(6, 7)
  server.register(7, 5)
  server.unregister(6, 5)
  server.close(7)
  expect run("42 -n 1 --loop 3", [server]).code == 3
}

test "a look-alike in the loop casts no doubt on a connection that's in no list" {
  var server = with_a_moved_list(:eventfd)
  server.unregister(6, 5)
  expect run("42 -n 1 {each("", "--loop 3")}", [server]).code == 1
}

// The list at 3 has the one at 4 for `events`, and that has a socket at 5.
fn with_a_list_for(events: u32) -> Server {
  var server = Server {}
  server.open(3, :list)
  server.open(4, :list)
  server.open(5, :socket)
  server.register(3, 4, events)
  server.register(4, 5)
  server
}

// Takes two samples of a server that stays as it is.
fn run_twice(server: Server, options: Str = "") -> Outcome {
  run("42 -n 2 {options}", [server, server])
}

test "a nested list isn't heard through EPOLLRDNORM alone" {
  server = with_a_list_for(normal_input)
  line =
    "forgotten: descriptor 5: it's only in a list that the loop doesn't hear (socket, inode 102)"
  doubt = "[uncertain: the server may wait on that list itself; name its loops with --loop]"
  expect run_twice(server, "--loop 3").answer() == one_certain(line).with_matches("4")
  expect run_twice(server).answer() == one_uncertain(line, doubt).with_matches("4")
  expect run_twice(with_a_list_for(normal_input | input), each("", "--loop 3")).answer()
    == no_findings.with_matches("4")
}

test "nor is an eventfd, a timer or a signalfd, though other channels are" {
  var server = Server {}
  server.open(3, :list)
  sorts: List<Sort> = [:eventfd, :timerfd, :signalfd, :socket, :pipe_reader, :file_watch]
  for at, sort in sorts {
    server.open(4 + at, sort)
    server.register(3, 4 + at, normal_input)
  }

  why = "it's registered, but not for input"
  expect run_twice(server).answer() == Answer {
    code: 3,
    matches: "4, 5, 6, 9",
    findings: [
      "forgotten: descriptor 4: {why} (eventfd) {look_alike}",
      "forgotten: descriptor 5: {why} (timerfd) {look_alike}",
      "forgotten: descriptor 6: {why} (signalfd) {look_alike}",
    ],
    total: "3 findings, 3 uncertain.",
  }
}

const unlisted = "forgotten: descriptor 5: no list has it (socket, inode 101)"

const no_entries =
  "[uncertain: no list has an entry, so the process may not use epoll; name its loops with --loop]"

// A process with a network socket at 5, and no entry in what it has at 3.
fn without_entries(sort: Sort) -> Server {
  var server = Server {}
  server.open(3, sort)
  server.open(5, :tcp_socket)
  server
}

test "a process that has no entry may not use epoll" {
  expect run_twice(without_entries(each(:ruleset, :list))).answer()
    == one_uncertain(unlisted, no_entries)
}

test "it does if its loop is named, or once its list has an entry" {
  var server = without_entries(:list)
  expect run_twice(server, "--loop 3").answer() == one_certain(unlisted)
  server.open(6, :socket)
  server.register(3, 6)
  expect run_twice(server).answer() == one_certain(unlisted)
}

test "a finding that has another doubt keeps it, where there's no entry" {
  var server = without_entries(:list)
  server.open(5, :eventfd)
  server.open(6, :named_pipe)
  expect run_steady(server).findings == [
    "forgotten: descriptor 5: no list has it (eventfd) {look_alike}",
    "forgotten: descriptor 6: no list has it (pipe, inode 103) [uncertain: different objects may have had this inode in turn]",
  ]
}

test "a list isn't taken to be inside itself" {
  var server = healthy()
  server.duplicate(3, 5)
  server.open(3, :eventfd)
  server.register(5, 3)
  server.duplicate(5, 3)
  server.close(5)
  expect run_steady(server).findings.map(line => copy line.cut(':').0) == ["stale"]
}

test "a network connection is named by its peer, even as a standard stream" {
  var server = healthy()
  server.open(0, :socket)
  server.rows[server.inode(0)] =
    (:tcp, "0: 0100000A:1B58 0700000A:C350 01 00000000:0000002A 00:00000000 00000000 0 0 102")
  expect run_steady(server).findings == [
    "forgotten: descriptor 0: no list has it (TCP 10.0.0.1:7000 with 10.0.0.7:50000, 42 bytes unread)",
  ]
}

test "a network connection that's in no table isn't a standard stream" {
  var server = healthy()
  number = each(0..3)
  server.open(number, :tcp_socket)
  expect run_steady(server).findings
    == ["forgotten: descriptor {number}: no list has it (socket, inode 102)"]
}

test "a watch prints a finding once when it's confirmed, and once when it ends" {
  var broken = healthy()
  broken.unregister(3, 4)
  moments: List<Server> = [healthy(), broken, healthy(), broken, broken, broken, healthy()]
  outcome = run("42 -n 2 --loop 3 --watch", moments)
  line = "forgotten: descriptor 4: no list has it (socket, inode 101)"
  expect outcome.events == [line, "cleared {line}", "the process has exited"]
  expect outcome.code == 1
}

test "a watch prints a finding again when it becomes certain" {
  var hidden = nested()
  hidden.close(6)
  var plain = nested()
  plain.unregister(6, 7)
  outcome = run("42 -n 2 --watch", [hidden, hidden, plain, plain, plain])
  expect outcome.events.filter(line => line.contains("forgotten"))
    == ["forgotten: descriptor 7: no list has it (socket, inode 104)"]
}

test "a watch of a healthy server ends cleanly when it exits" {
  outcome = run("42 --watch", List.filled(9, healthy()))
  expect outcome.code == 0 and outcome.events == ["the process has exited"]
}

test "an entry whose number has gone to the pipe's other end is an uncertain match" {
  var server = healthy()
  server.open_pipe(5, 6)
  server.register(3, 5)
  expect run_steady(server).matches is none
  server.duplicate(6, 5)
  expect run_steady(server).matches == "5"
}

test "a watch ends cleanly if the server closes its loop first" {
  var closing = healthy()
  closing.close(3)
  outcome = run("42 -n 1 --watch {each("", "--loop 3")}", [healthy(), closing])
  expect outcome.code == 0 and outcome.events == ["the process has closed its loop"]
}

// What a sample shows of the socket at 7. It's `doubtful` if it's in a list that the loop doesn't
// hear, while the loop has an entry for an eventfd.
type Crane = heard | forgotten | doubtful
type Few = Int where 1 <= it <= 3

fn server_with(crane: Crane) -> Server {
  var server = healthy()
  server.open(5, :list)
  server.open(6, :eventfd)
  server.open(7, :socket)
  server.register(3, 6)
  if crane is :heard { server.register(3, 7) }
  if crane is :doubtful { server.register(5, 7) }
  server
}

fn crane_in(line: Str) -> Crane {
  if line.starts_with("cleared forgotten: descriptor 7: ") { return :heard }
  expect line.starts_with("forgotten: descriptor 7: ")
  if line.contains(" [uncertain: ") { :doubtful } else { :forgotten }
}

test "a watch prints each change once, and exits by the worst" (later: List<Crane>, required: Few) {
  cranes = List.filled(required, each(Crane.all)) + later
  confirmed = List.filled_by(later.size + 1, at => {
    window = cranes[at..at + required]
    if window.has(:heard) { return Crane.heard }
    if window.has(:doubtful) { :doubtful } else { :forgotten }
  })

  var expected: List<Crane> = [Crane.heard] + confirmed
  expected.dedup()
  outcome = run("42 -n {required} --loop 3 --watch", cranes.map(crane => server_with(crane)))
  printed = outcome.findings + outcome.events
  expect printed.last() == "the process has exited"
  expect printed[..printed.size - 1].map(line => crane_in(line)) == expected[1..]
  expect outcome.code
    == if confirmed.has(:forgotten) { 1 } else if confirmed.has(:doubtful) { 3 } else { 0 }
}

const moved_crane = "descriptor 7 is closed; its object is open as descriptor 8 ({crane_socket})"

test "a stale entry in a list with two descriptors is one finding" {
  var single = with_a_crane(input)
  single.duplicate(7, 8)
  single.close(7)
  var copied = copy single
  copied.duplicate(3, 9)
  why = "(data 0x7): {moved_crane}"
  expect run_twice(copied).lists == "Lists: 3 with 2 entries; 9 with 2 entries"
  expect run_twice(copied).answer() == one_certain("stale: entry 7 in lists 3, 9 {why}")
  expect run("42 -n 2", [single, copied]).answer() == one_certain("stale: entry 7 in list 3 {why}")
}

test "entries in two lists are two findings if their data differs" {
  var server = with_a_crane(input)
  server.open(5, :list)
  server.register(5, 7, token: 6)
  server.duplicate(7, 8)
  server.close(7)
  expect run_twice(server).answer() == Answer {
    code: 1,
    findings: [
      "stale: entry 7 in list 3 (data 0x7): {moved_crane}",
      "stale: entry 7 in list 5 (data 0x6): {moved_crane}",
    ],
    total: "2 findings, 0 uncertain.",
  }
}

test "a watch doesn't clear a finding when its list's spare descriptor closes" {
  var armed = with_a_crane(input)
  armed.duplicate(3, 9)
  var fired = copy armed
  fired.register(3, 7, disarmed, token: 7)
  var single = copy fired
  single.close(9)
  moments: List<Server> = [armed, armed, fired, fired, single, single]
  line = "disarmed: entry 7 in lists 3, 9 (data 0x7): it fired once and hasn't been rearmed ({crane_socket})"
  expect run("42 -n 2 --watch", moments).events == [line, "the process has exited"]
  expect run("42 -n 2 --watch", moments + [with_a_crane(input)]).events
    == [line, "cleared {line}", "the process has exited"]
}

test "two equal entries in a list with two descriptors are two findings" {
  var server = Server {}
  server.open(3, :list)
  server.open(4, :eventfd)
  server.register(3, 4, token: 4)
  server.duplicate(4, 6)
  server.open(4, :eventfd)
  server.register(3, 4, token: 4)
  server.duplicate(3, 7)
  twin = "stale: entry 4 in lists 3, 7 (data 0x4): another entry has this number too, and at most one of them is current {look_alike}"
  expect run_twice(server).answer() == Answer {
    code: 3,
    matches: "4",
    findings: ["{in_no_list(6, "eventfd")} {look_alike}", twin, twin],
    total: "3 findings, 3 uncertain.",
  }
}

// How many entries a list has for one pipe, and how many of those have fired. They all have the
// same data and the number 20, which is closed.
table Held   | stale: Size | fired: Size {
  nothing    | 0           | 0
  one        | 1           | 0
  one_fired  | 1           | 1
  two        | 2           | 0
  one_of_two | 2           | 1
  two_fired  | 2           | 2
}

fn Server.hold(edit self, list: Int, held: Held) {
  for at in 0..held.stale {
    @open(20, :pipe_reader)
    @set_inode(20, 99)
    @register(list, 20, if at < held.fired { disarmed } else { input })
    @close(20)
  }
}

test "of entries that look the same, as many are reported as were wrong throughout" {
  window = [each(Held.all), each(Held.all), each(Held.all)]
  moments = window.map(held => {
    var server = healthy()
    server.hold(3, held)
    server
  })

  lines = run("42 -n 3", moments).findings
  expect lines.count(line => line.starts_with("stale")) == window.map(held => held.stale).min()
  expect lines.count(line => line.starts_with("disarmed")) == window.map(held => held.fired).min()
}

const three_lists = [3, 7, 10]

// Returns how each finding of one sort should begin, and whether it's certain, given what each of
// the three lists held in each of the required samples.
fn due_after(window: [[Held; 3]], sort: Str) -> List<(Text, Bool)> {
  var due = List<(Text, Bool)>()
  for count in 1..=2 {
    named = [0, 1, 2].filter(at => window.all(held => {
      (if sort == "stale" { held[at].stale } else { held[at].fired }) >= count
    }))

    if named.is_empty() { break }
    noun = if named.size == 1 { "list" } else { "lists" }
    numbers = named.map(at => "{three_lists[at]}").join(", ")
    is_certain = named.any(at => window.all(held => held[at].stale == 1))
    due.push(("{sort}: entry 20 in {noun} {numbers}", is_certain))
  }

  due
}

test "whatever several lists hold, each fault is printed and counted once" (
  first: [Held; 3],
  later: List<[Held; 3]>,
  required: Few,
) {
  samples = List.filled(required, first) + later
  outcome = run("42 -n {required} --watch", samples.map(held => {
    var server = Server {}
    for at, list in three_lists {
      server.open(list, :list)
      server.hold(list, held[at])
    }

    server
  }))

  opening = due_after([first], "stale") + due_after([first], "disarmed")
  total =
    "{opening.size.with_noun("finding", "findings")}, {opening.count(due => not due.1)} uncertain."
  expect outcome.total == if opening.is_empty() { "No findings." } else { total }

  sort = each("stale", "disarmed")
  var expected = List<(Text, Bool)>(), standing = List<(Text, Bool)>()
  for at in 0..=later.size {
    due = due_after(samples[at..at + required], sort)
    for (head, is_certain) in standing[min(due.size, standing.size)..] {
      expected.push(("cleared {head}", is_certain))
    }

    standing.truncate(due.size)
    for place, finding in due {
      if standing.get(place)?.1 == finding.1 { continue }
      expected.push(finding)
      if place < standing.size { standing[place] = finding } else { standing.push(finding) }
    }
  }

  printed = (outcome.findings + outcome.events).filter(line => line.contains("{sort}: "))
  expect printed.map(line => (copy line.cut_text(" (data").0, not line.contains("[uncertain: ")))
    == expected
}

test "entries in two lists are one finding only if their number, identity and data all agree" {
  var server = Server {}
  server.open(3, :list)
  server.open(7, :list)
  server.open(20, :socket)
  server.register(3, 20)
  (number, is_same_socket, token) = (each(20, 21), each(true, false), u64(each(0, 1)))
  if is_same_socket { server.duplicate(20, number) } else { server.open(number, :socket) }
  server.register(7, number, token: token)
  for open in [20, 21] { server.close(open) }
  is_one = number == 20 and is_same_socket and token == 0
  expect run_twice(server).total
    == if is_one { "1 finding, 0 uncertain." } else { "2 findings, 0 uncertain." }
}

// The server has no moments, so a sample would end in another error.
test "a bad rule is refused before any sample" {
  kinds = "tcp, udp, unix, socket, pipe, serial, terminal, eventfd, timerfd, signalfd, watch"
  cases: List<(Text, Text)> = [
    ("0 forgotten pipe", `a count (a whole number from 1, or any), but found "0"`),
    ("2 forgotten", "a kind ({kinds}), but the line ends"),
    ("1 lost pipe", `a sort (forgotten, disarmed, stale), but found "lost"`),
    ("1 forgotten file", "a kind ({kinds}), but found \"file\""),
    ("1 forgotten pipe peer *:80", `nothing after pipe, but found "peer"`),
    (
      "1 forgotten tcp peer database:5432",
      `a numeric address (IPv6 in brackets) or *, but found "database"`,
    ),
    ("1 forgotten tcp peer *:65536", `a port from 0 to 65535 or *, but found "65536"`),
    (
      "1 forgotten tcp peer *:1 local *:2",
      `at most local ADDRESS:PORT and then peer ADDRESS:PORT, but found "local"`,
    ),
  ]
  for (line, complaint) in cases {
    expect run("42 --expect rules.txt", [], "# A comment\n\n{line}\n")
      == refused("rules.txt: line 3: expected {complaint}")
  }
}

test "so is a rule file that can't be read" {
  expect run("42 --expect lost.txt", []) == refused("lost.txt: no such file or folder")
}

test "an empty file, an unused rule and a comment that isn't UTF-8 are fine" {
  rules = each(List<u8>(), concat(["3 stale udp"]), concat(["# caf", [0xe9]]))
  expect run("42 -n 1 --expect rules.txt", [healthy()], rules).code == 0
}

// Takes two samples, of `server` and then of `later`, which is the same unless it's given.
fn run_expecting(rules: Str, server: Server, later: Server? = none) -> Outcome {
  run("42 -n 2 --expect rules.txt", [server, later else server], rules)
}

fn in_no_list(number: Int, object: Str) -> Text {
  "forgotten: descriptor {number}: no list has it ({object})"
}

const own_rules = """
  # The server's own
  2 forgotten pipe
  1 forgotten eventfd
  any forgotten tcp peer *:5432  # the database
  """

fn with_its_own() -> Server {
  var server = healthy()
  server.open(5, :pipe_reader)
  server.open(6, :pipe_reader)
  server.open(7, :eventfd)
  server.connect(8)
  server
}

test "expected findings are only counted" {
  server = with_its_own()
  plain = run_twice(server)
  expect plain.code == 1 and plain.total == "4 findings, 1 uncertain."
  expect run_expecting(own_rules, server).answer() == all_expected(4)
  expect run_expecting(own_rules.replace("1 forgotten eventfd\n", ""), server).answer() == Answer {
    code: 3,
    findings: ["{in_no_list(7, "eventfd")} {look_alike}"],
    total: "1 finding, 1 uncertain. 3 expected.",
  }

  expect run_expecting("", healthy()).answer() == all_expected(0)
}

test "if a rule has too many findings that have lasted, all are reported" {
  var server = with_its_own()
  server.open(9, :pipe_reader)
  pipes = [5, 6, 9].map(number => {
    "{in_no_list(number, "pipe, inode {97 + number}")} [not expected: line 2 allows 2, found 3]"
  })

  expect run_expecting(own_rules, server).answer()
    == Answer { code: 1, findings: pipes, total: "3 findings, 0 uncertain. 2 expected." }
  expect run_expecting(own_rules, with_its_own(), server).answer() == all_expected(4)
}

const not_read = "[not expected: its input isn't being read]"
const to_database = "TCP 127.0.0.1:7000 with 127.0.0.1:5432"

// The connection at 5 is idle, and the one at 6 is as `row` says.
fn with_two_connections(row: Row) -> Server {
  var server = healthy()
  server.connect(5)
  server.connect(6, row)
  server
}

fn with_unread(waiting: Int) -> Server { with_two_connections(Row { waiting }) }

test "a finding whose input isn't being read is reported, and doesn't count against its rule" {
  later = each(14, 28)
  line = "{in_no_list(6, "{to_database}, {later} bytes unread")} {not_read}"
  expect run_expecting("{each("1", "any")} forgotten tcp", with_unread(14), with_unread(later))
      .answer()
    == Answer { code: 1, findings: [line], total: "1 finding, 0 uncertain. 1 expected." }
}

test "input that falls or has just come is no sign of that, and nor is a peer's close" {
  closed = with_two_connections(Row { state: :close_wait, waiting: 1 })
  (first, second) =
    each((with_unread(14), with_unread(7)), (with_unread(0), with_unread(14)), (closed, closed))
  expect run_expecting("any forgotten tcp", first, second).answer() == all_expected(2)
}

test "a finding belongs only to the first rule that matches it" {
  var server = with_two_connections(Row {})
  server.connect(7, Row { peer: "0.0.0.0:0", state: :listen })
  both = [5, 6].map(
    number => "{in_no_list(number, to_database)} [not expected: line 1 allows 1, found 2]"
  )
  expect run_expecting("1 forgotten tcp peer *:5432\nany forgotten tcp", server).answer()
    == Answer { code: 1, findings: both, total: "2 findings, 0 uncertain. 1 expected." }
  expect run_expecting("any forgotten tcp peer *:*", server).answer() == Answer {
    code: 1,
    findings: [in_no_list(7, "TCP 127.0.0.1:7000, listening")],
    total: "1 finding, 0 uncertain. 2 expected.",
  }
}

test "a joined finding counts once, and goes by its own object" {
  var server = healthy()
  server.connect(5)
  server.register(3, 5)
  server.duplicate(5, 6)
  server.open(5, :pipe_writer)
  server.duplicate(3, 7)
  expect run_expecting("1 stale tcp", server).answer() == all_expected(1)
  expect run_expecting("any stale pipe\nany forgotten tcp", server).answer() == Answer {
    code: 1,
    findings: run_steady(server).findings,
    total: "1 finding, 0 uncertain. 0 expected.",
  }
}

test "addresses are compared by value" {
  (ipv6, mapped) = ("[::1]:5432", "[::ffff:127.0.0.1]:50000")
  (peer, rule, code) = each(
    (ipv6, "tcp peer [0:0:0:0:0:0:0:1]:5432", 0),
    (ipv6, "tcp peer 127.0.0.1:*", 1),
    (ipv6, "socket", 1),
    (mapped, "tcp peer 127.0.0.1:*", 0),
    (mapped, "tcp peer [::ffff:127.0.0.1]:*", 0),
  )
  var server = healthy()
  server.connect(5, Row { source: :tcp6, peer })
  expect run_expecting("1 forgotten {rule}", server).code == code
}

fn watch_expecting(rules: Str, moments: List<Server>) -> Outcome {
  run("42 -n 2 --watch --expect rules.txt", moments, rules)
}

test "a watch prints a finding while it isn't expected" {
  (one, two) = (healthy().with_open(:pipe_reader, [5]), healthy().with_open(:pipe_reader, [5, 6]))
  note = "[not expected: line 1 allows 1, found 2]"
  first = "{in_no_list(5, "pipe, inode 102")} {note}"
  second = "{in_no_list(6, "pipe, inode 103")} {note}"
  steps: List<(Server, List<Text>)> = [
    (one, []),
    (two, []),
    (two, [first, second]),
    (one, ["cleared {second}", "expected {first}"]),
    (healthy(), []),
  ]

  var moments: List<Server> = [one], printed = List<Text>()
  for (server, lines) in steps {
    moments.push(server)
    printed.extend(lines)
    outcome = watch_expecting("1 forgotten pipe", moments)
    expect outcome.matches is none and outcome.findings.is_empty()
    expect outcome.total == "No findings. 1 expected."
    expect outcome.events == printed + ["the process has exited"]
    expect outcome.code == if printed.is_empty() { 0 } else { 1 }
  }
}

test "an expected finding begins and ends silently" {
  one = healthy().with_open(:pipe_reader, [5])
  outcome = watch_expecting("1 forgotten pipe", [one, one, healthy(), one, one, healthy()])
  expect outcome.code == 0 and outcome.events == ["the process has exited"]
}

// What a sample shows of one of three TCP connections. Each is at 5 plus its position, and has that
// position for its peer's port.
table Link | sort: Str   | waiting: Int {
  heard    | ""          | 1
  idle     | "forgotten" | 0
  behind   | "forgotten" | 1
  swamped  | "forgotten" | 2
  fired    | "disarmed"  | 0
  stuck    | "disarmed"  | 2
}

type Position = Int where 0 <= it <= 2
data Wish { count: Few?, is_for_disarmed: Bool, port: Position? }

fn Wish.sort(self) -> Str {
  if @is_for_disarmed { "disarmed" } else { "forgotten" }
}

fn Wish.rule(self) -> Text {
  "{@count.map(count => "{count}") else "any"} {@sort()} tcp peer *:{@port.map(port => "{port}") else "*"}"
}

fn with_links(links: [Link; 3]) -> Server {
  var server = healthy()
  for at, link in links {
    server.connect(5 + at, Row { peer: "127.0.0.1:{at}", waiting: link.waiting })
    if link is :heard { server.register(3, 5 + at) }
    if link.sort == "disarmed" { server.register(3, 5 + at, disarmed) }
  }

  server
}

type Due = nothing | expected | reported(note: Text)

// A connection that was forgotten in any of the required samples is reported as that, with the
// input that it has now.
fn telling_link(window: [[Link; 3]], at: Int) -> Link {
  latest = window[window.size - 1][at]
  if window.all(links => links[at].sort != "forgotten") { return latest }
  match latest {
    :fired => :idle
    :stuck => :swamped
    else => latest
  }
}

// Follows the ticket's words, given the connections in each of the required samples.
fn due_under(wishes: [Wish], window: [[Link; 3]]) -> List<Due> {
  sorts = [0, 1, 2].map(at => telling_link(window, at).sort)
  lasted = [0, 1, 2].filter(at => window.all(links => links[at] is not :heard))
  firsts = [0, 1, 2].map(
    at => wishes.find_where(wish => wish.sort() == sorts[at] and (wish.port else at) == at)
  )
  unread = lasted.filter(at => {
    amounts = window.map(links => links[at].waiting)
    not amounts.has(0) and amounts.is_sorted()
  })

  List.filled_by(3, at => {
    if not lasted.has(at) { return Due.nothing }
    first = firsts[at] else return :reported("")
    if unread.has(at) { return :reported(" {not_read}") }
    allowed = wishes[first].count else return :expected
    found = lasted.count(other => firsts[other] == first and not unread.has(other))
    if found <= allowed { return :expected }
    :reported(" [not expected: line {first + 1} allows {allowed}, found {found}]")
  })
}

// Returns the line that a connection's finding has without --expect.
fn plain_line(links: [Link; 3], at: Int) -> Text {
  run("42 -n 1", [with_links(links)]).findings
      .first_where(line => line.contains("with 127.0.0.1:{at}"))
    else panic("the connection is a finding")
}

test "whatever the rules and the history, a watch prints just what's due" (
  wishes: List<Wish>,
  first: [Link; 3],
  changes: List<(Position, Link)>,
  required: Few,
) {
  var samples = List.filled(required, first), links = first
  for (at, link) in changes {
    links[at] = link
    samples.push(links)
  }

  var opening = List<Text>(), later = List<Text>(), standing = Map<Int, Text>(), code: u8 = 0
  for step in 0..=changes.size {
    window = samples[step..step + required]
    due = due_under(wishes, window)
    latest = [telling_link(window, 0), telling_link(window, 1), telling_link(window, 2)]
    var cleared = List<Text>(), excused = List<Text>(), begun = List<Text>()
    standing.retain((at, line) => {
      has_ended = due[at] is :nothing or not line.starts_with(latest[at].sort)
      if has_ended { cleared.push("cleared {line}") }
      if not has_ended and due[at] is :expected { excused.push("expected {line}") }
      not has_ended and due[at] is :reported(_)
    })

    for at in [0, 1, 2].sorted_by(at => latest[at].sort != "forgotten") {
      if due[at] is :reported(note) and not standing.has(at) {
        standing[at] = plain_line(latest, at) + note
        begun.push(standing[at])
        code = 1
      }
    }

    if step > 0 {
      later += cleared + excused + begun
    } else {
      total: Text = if begun.is_empty() {
        "No findings"
      } else {
        "{begun.size.with_noun("finding")}, 0 uncertain"
      }

      opening = begun + ["{total}. {due.count(one => one is :expected)} expected."]
    }
  }

  rules = wishes.map(wish => wish.rule()).join("\n")
  moments = samples.map(sample => with_links(sample))
  outcome = run("42 -n {required} --watch --expect rules.txt", moments, rules)
  expect outcome.matches is none and outcome.findings + [outcome.total] == opening
  expect outcome.events == later + ["the process has exited"]
  expect outcome.code == code
}

test "each kind matches just what the report calls by that name" {
  var server = healthy()
  server.connect(5)
  server.connect(6, Row { source: :udp })
  sorts: List<Sort> = [
    :socket,
    :socket,
    :pipe_reader,
    :device(188),
    :device(136),
    :eventfd,
    :timerfd,
    :signalfd,
    :file_watch,
  ]
  for at, sort in sorts { server.open(7 + at, sort) }
  server.show_unix(7)
  problem = each("forgotten", "disarmed")
  if problem == "disarmed" {
    for number in 5..16 { server.register(3, number, disarmed) }
  }

  kinds = "tcp udp unix socket pipe serial terminal eventfd timerfd signalfd watch"
  for at, kind in kinds.words().list() {
    var others = run_steady(server).findings
    _ = others.remove(at)
    outcome = run_expecting("1 {problem} {kind}", server)
    expect others.size == 10
      and outcome.findings == others
      and outcome.total.ends_with(" 1 expected.")
  }
}

test "no rule matches a finding whose line doesn't give its kind" {
  var twins = healthy()
  twins.hold(3, :two)
  twins.open(20, :pipe_reader)
  twins.set_inode(20, 99)
  var replaced = healthy().with_fault(:tcp_socket, 5, :fired)
  replaced.show(5, Row {})
  replaced.open(5, :pipe_writer)
  rules = ["tcp", "socket", "pipe", "eventfd"].map(kind => "any stale {kind}\nany disarmed {kind}")
  server = each(twins, replaced, healthy().with_fault(:eventfd, 5, :closed))
  outcome = run_expecting(rules.join("\n"), server)
  expect outcome.findings == run_steady(server).findings
  expect outcome.total.ends_with(" 0 expected.")
}

test "a listener's, a UDP socket's and a stale entry's input can go unread too" {
  var server = healthy()
  server.connect(5, Row { state: :listen, waiting: 1 })
  server.connect(6, Row { source: :udp, state: :closed, waiting: 768 })
  server.connect(7, Row { state: :close_wait, waiting: 2 })
  server.register(3, 7)
  server.duplicate(7, 8)
  server.close(7)
  expect run_expecting("any forgotten tcp\nany forgotten udp\nany stale tcp", server).answer()
    == Answer {
      code: 1,
      findings: run_steady(server).findings.map(line => "{line} {not_read}"),
      total: "3 findings, 0 uncertain. 0 expected.",
    }
}

test "a pipe isn't taken for an unread socket with its inode" {
  var server = healthy().with_open(:pipe_reader, [5])
  server.show(5, Row { waiting: 14 })
  expect run_expecting("1 forgotten pipe", server).code == 0
}

test "a note follows the doubt, and a change in it alone prints nothing" {
  var two = healthy()
  for number in [5, 6] { two.open(number, :eventfd) }
  var three = copy two
  three.open(7, :eventfd)
  outcome = watch_expecting("1 forgotten eventfd", [two, three, three])
  expect outcome.code == 3
  expect outcome.events == [
    "{in_no_list(7, "eventfd")} {look_alike} [not expected: line 1 allows 1, found 3]",
    "the process has exited",
  ]
}

const random_device: Sort = :device(1)

// Descriptors 0 to 2 are /dev/null.
fn daemon() -> Server {
  var server = healthy()
  server.open(0, :device(1))
  server.set_inode(0, 3)
  for number in [1, 2] { server.duplicate(0, number) }
  server
}

fn options_for(named: [Int]) -> Text { named.map(number => "--connection {number}").join(" ") }

fn naming(named: [Int], server: Server) -> Answer { run_twice(server, options_for(named)).answer() }

test "a device is a connection if it's named, however often" {
  server = daemon().with_open(random_device, [5])
  expect naming([], server) == no_findings
  expect naming([5], server) == one_uncertain("forgotten: descriptor 5: no list has it (device)")
  expect naming([5, 5], server) == naming([5], server)
}

test "a named device is heard only through an entry under its own number" {
  var server = daemon().with_open(random_device, [5, 6])
  if each(false, true) { server.duplicate(5, 6) }
  server.register(3, 5)
  expect naming([5, 6], server) == one_uncertain(in_no_list(6, "device")).with_matches("5")
  expect naming([5], server) == no_findings.with_matches("5")
  server.register(3, 6, output)
  muted = "forgotten: descriptor 6: it's registered, but not for input (device)"
  expect naming([5, 6], server) == one_uncertain(muted).with_matches("5, 6")
  server.register(3, 6, each(input, normal_input))
  expect naming([5, 6], server) == no_findings.with_matches("5, 6")
}

test "so each named copy of /dev/null is a finding" {
  lines = [0, 2].map(number => "{in_no_list(number, "device")} {look_alike}")
  expect naming([2, 0], daemon())
    == Answer { code: 3, findings: lines, total: "2 findings, 2 uncertain." }
}

fn with_unix_input() -> Server {
  var server = daemon().with_open(:socket, [0])
  server.show_unix(0)
  server
}

test "a standard stream is a connection if it's named" {
  server = with_unix_input()
  expect naming([], server) == no_findings
  expect naming([0], server) == one_certain(in_no_list(0, "Unix socket, inode 103"))
  expect run("42 -n 2 --connection 0 --expect rules.txt", [server, server], "1 forgotten unix")
      .answer()
    == all_expected(1)
}

test "it's reported under its lowest named number, and is heard if a copy is" {
  var server = with_unix_input()
  server.duplicate(0, 5)
  expect naming([5], server) == one_certain(in_no_list(5, "Unix socket, inode 103"))
  expect naming([5, 0], server) == one_certain(in_no_list(0, "Unix socket, inode 103"))
  server.register(3, 5)
  expect naming([0], server) == no_findings
}

test "it's judged as the same object would be at any other number" {
  sort: Sort = each(:socket, :tcp_socket, :pipe_reader, :named_pipe, :device(188), :device(136))
  fault: Fault = each(:unregistered, :muted)
  usual = naming([], daemon().with_fault(sort, 5, fault))
  expect usual.code != 0
  number = each(0, 1, 2, 5)
  expect naming([number], daemon().with_fault(sort, number, fault)) == Answer {
    ..usual,
    matches: usual.matches.map(matches => matches.replace("5", "{number}")),
    findings: usual.findings.map(line => line.replace("descriptor 5", "descriptor {number}")),
  }
}

test "a name for what's closed, can't be read or is a list adds nothing" {
  var server = daemon().with_open(:device_writer, [6])
  server.open(1, :pipe_writer)
  server.open(7, :list)
  expect naming([1, 3, 5, 6, 7], server) == no_findings
}

test "nor does one for an ordinary file, or for what refuses stat and so may be one" {
  expect naming([0, 5], daemon().with_open(:file, [0, 5])) == no_findings
  expect naming([5], daemon().with_open(:fuse_file, [5])) == no_findings
}

const reused_inode = "[uncertain: different objects may have had this inode in turn]"

test "anything else that can be read counts, and is uncertain" {
  expect naming([5], daemon().with_open(:idle_watch, [5]))
    == one_uncertain(in_no_list(5, "other object"))
  expect naming([5], daemon().with_open(:folder, [5]))
    == one_uncertain(in_no_list(5, "folder, inode 103"), reused_inode)
  expect naming([], daemon().with_open(each(:idle_watch, :folder), [5])) == no_findings
}

test "a named device's disarmed entry is reported just as that" {
  var server = daemon().with_open(random_device, [5])
  server.register(3, 5, disarmed)
  line = "disarmed: entry 5 in list 3 (data 0x0): it fired once and hasn't been rearmed (device)"
  due = one_uncertain(line).with_matches("5")
  expect naming([], server) == due and naming([5], server) == due
}

test "no rule matches a named device" {
  server = daemon().with_open(random_device, [5])
  rules = rules.ObjectKind.all.map(kind => "any forgotten {kind.name}").join("\n")
  expect run("42 -n 2 --connection 5 --expect rules.txt", [server, server], rules).answer()
    == Answer {
      code: 3,
      findings: ["{in_no_list(5, "device")} {look_alike}"],
      total: "1 finding, 1 uncertain. 0 expected.",
    }
}

test "a watch follows a named number" {
  opened = daemon().with_open(random_device, [5])
  var heard = copy opened
  heard.register(3, 5)
  moments: List<Server> = [daemon(), daemon(), opened, opened, heard]
  line = "{in_no_list(5, "device")} {look_alike}"
  printed: List<Text> = [line, "cleared {line}"]
  taken = each(3..=5)
  outcome = run("42 -n 2 --watch --connection 5", copy moments[..taken])
  expect outcome.matches is none and outcome.findings.is_empty() and outcome.total == "No findings."
  expect outcome.events == printed[..taken - 3] + ["the process has exited"]
  expect outcome.code == if taken == 3 { 0 } else { 3 }
}

test "different devices at a named number don't add up" {
  moments: List<Server> = [
    daemon().with_open(random_device, [5]),
    daemon().with_open(:device(10), [5]),
  ]
  expect run("42 -n 2 --connection 5", moments).code == 0
}

// The server has no moments, so a sample would end in another error.
test "an FD has to be a whole number from 0, of any size" {
  expect run("42 --connection={each("x", "-1", "", "1.5", "5,6", "+5")}", [])
    == refused("--connection must be a whole number from 0 (see --help)")
  expect run("42 --connection {each("x", "-1")}", [])
    == refused("--connection must be a whole number from 0 (see --help)")
  server = daemon().with_open(random_device, [5])
  expect run_twice(server, "--connection 18446744073709551621").code == 0
  expect run_twice(server, "--connection 05").code == 3
}

test "naming a copy that comes or goes doesn't hide a terminal or a folder" {
  (sort, object, doubt): (Sort, Str, Str) = each(
    (:device(136), "pseudo-terminal", look_alike),
    (:folder, "folder, inode 103", reused_inode),
  )
  alone = daemon().with_open(sort, [1])
  var copied = copy alone
  copied.duplicate(1, 0)
  var before = copy alone
  before.close(0)
  for (moments, lowest) in [([before, copied], 0), ([copied, before], 1), ([copied, copied], 0)] {
    expect run("42 -n 2 --connection 1", copy moments[..]).answer()
      == one_uncertain(in_no_list(1, object), doubt)
    expect run("42 -n 2 --connection 0 --connection 1", copy moments[..]).answer()
      == one_uncertain(in_no_list(lowest, object), doubt)
  }
}

// A disk gives a deleted folder's inode to the next file, and Btrfs has each in every subvolume.
test "a named folder neither hides a named pipe with its inode, nor brings it early" {
  folder = daemon().with_open(:folder, [5])
  var both = copy folder
  both.open(6, :named_pipe)
  both.set_inode(6, both.inode(5))
  var pipe = copy both
  pipe.close(5)
  expect run("42 -n 2 --connection 5", [folder, pipe]).code == 0
  expect naming([5], both) == Answer {
    code: 3,
    findings: [
      "{in_no_list(5, "folder, inode 103")} {reused_inode}",
      "{in_no_list(6, "pipe, inode 103")} {reused_inode}",
    ],
    total: "2 findings, 2 uncertain.",
  }
}

const once: u32 = disarmed  // EPOLLONESHOT, which is all that's left of an entry that has fired
const crane_socket = "{to_database}, 14 bytes unread"
const muted_crane = "forgotten: descriptor 7: it's registered, but not for input ({crane_socket})"

test "a one-time entry for output doesn't hide a connection by firing" {
  (armed, fired) = (with_a_crane(output | once), with_a_crane(disarmed))
  moments: List<Server> = each([armed, fired], [fired, armed])
  expect run("42 -n 2", moments).answer() == one_certain(muted_crane)
  expect run("42 -n 3", [armed, with_a_crane(input | once), fired]).answer() == no_findings
  expect run("42 -n 2", [fired, with_a_crane(disarmed, 8)]).answer() == no_findings
}

test "a watch calls it disarmed once it has been so in all the required samples" {
  (armed, fired) = (with_a_crane(output | once), with_a_crane(disarmed))
  line =
    "disarmed: entry 7 in list 3 (data 0x7): it fired once and hasn't been rearmed ({crane_socket})"
  steps: List<(Server, List<Text>)> = [
    (fired, []),
    (fired, ["cleared {muted_crane}", line]),
    (with_a_crane(input | once), ["cleared {line}"]),
  ]

  var moments: List<Server> = [armed, armed], printed = List<Text>()
  for (server, lines) in steps {
    moments.push(server)
    printed.extend(lines)
    outcome = run("42 -n 2 --watch", moments)
    expect outcome.answer() == one_certain(muted_crane)
    expect outcome.events == printed + ["the process has exited"]
  }
}

// What a sample shows of a pipe at 7. The list at 5 is one that the loop doesn't hear, and with a
// `fired_twin` an earlier opening of the pipe has left an entry under the same number.
table Plight    | cause: Str                           | is_certain: Bool {
  heard         | ""                                   | true
  unlisted      | "no list has it"                     | true
  muted         | "it's registered, but not for input" | true
  cut_off       | "it's only in a list that the loop doesn't hear" | false
  fired         | ""                                   | true
  fired_anew    | ""                                   | true
  fired_twin    | ""                                   | false
  fired_cut_off | ""                                   | false
}

fn with_plight(plight: Plight) -> Server {
  var server = healthy()
  server.open(5, :list)
  server.open(6, :eventfd)
  server.register(3, 6)
  server.open(7, :pipe_reader)
  if plight is :cut_off | :fired_cut_off { server.register(5, 7) }
  match plight {
    :unlisted | :cut_off => {}
    :heard => server.register(3, 7)
    :muted => server.register(3, 7, output | once)
    :fired | :fired_twin | :fired_cut_off => server.register(3, 7, disarmed)
    :fired_anew => server.register(3, 7, disarmed, token: 1)
  }

  if plight is :fired_twin {
    inode = server.inode(7)
    server.open(7, :pipe_reader)
    server.set_inode(7, inode)
    server.register(3, 7, output)
  }

  server
}

test "a connection that stays unheard is reported, however its entries change" (
  first: Plight,
  later: List<Plight>,
  required: Few,
) {
  plights = List.filled(required, first) + later
  with Proc = FakeProc(plights.map(plight => with_plight(plight))) {
    var inspector = Inspector(42, [3], Set(), required)
    for _ in 1..required { _ = inspector.next() }
    for at in 0..=later.size {
      window = plights[at..at + required]
      findings = inspector.next().findings
      forgotten = findings.filter_map(finding => {
        :forgotten(_, cause) = finding.problem else return none
        (copy cause.reason, finding.doubt is none)
      })

      if not window.has(:heard) and window.last_where(plight => plight.cause != "") is some(last) {
        expect forgotten == [(copy last.cause, window.all(plight => plight.is_certain))]
        expect not findings.any(finding => finding.problem is :disarmed(_))
      } else {
        expect forgotten.is_empty()
      }
    }
  }
}

test "each number in the total has commas" {
  var server = healthy()
  for at in 0..1_200 {
    server.connect(5 + at, Row { source: :udp, state: :closed })
    server.open(2_000 + at, :eventfd)
  }

  outcome = run("42 -n 1 --expect rules.txt", [server], "any forgotten udp")
  expect outcome.total == "1,200 findings, 1,200 uncertain. 1,200 expected."
  expect outcome.code == 3
}

// Opens an unbound Unix socket at 7.
fn with_unix_socket() -> Server {
  var server = healthy()
  server.open(7, :socket)
  server.show_unix(7)
  server
}

test "a channel that's forgotten and then disarmed keeps its count and its cause as it moves" {
  unlisted_socket = with_unix_socket()
  var fired = copy unlisted_socket
  fired.register(3, 7, disarmed, token: 7)
  var moved = copy fired
  moved.duplicate(7, 8)
  moved.close(7)
  expect run("42 -n 3", [unlisted_socket, fired, moved]).answer()
    == one_certain(in_no_list(8, "Unix socket, inode 102"))
}

test "a channel that's forgotten and then disarmed matches only a rule for what's forgotten" {
  var before = healthy()
  before.open(7, :eventfd)
  var fired = copy before
  fired.register(3, 7, disarmed, token: 7)
  line = "{in_no_list(7, "eventfd")} {look_alike}"
  expect run("42 -n 2", [before, fired]).answer()
    == Answer { code: 3, matches: "7", findings: [line], total: "1 finding, 1 uncertain." }
  expect run_expecting("1 forgotten eventfd", before, fired).answer()
    == all_expected(1).with_matches("7")
  expect run_expecting("1 disarmed eventfd", before, fired).answer() == Answer {
    code: 3,
    matches: "7",
    findings: [line],
    total: "1 finding, 1 uncertain. 0 expected.",
  }
}

test "an entry that's both disarmed and stale is two findings, and a rule expects just its own" {
  var server = with_unix_socket()
  server.register(3, 7, disarmed, token: 7)
  server.duplicate(7, 8)
  server.close(7)
  server.duplicate(3, 9)
  (entry, object) = ("entry 7 in lists 3, 9 (data 0x7)", "(Unix socket, inode 102)")
  fired = "disarmed: {entry}: it fired once and hasn't been rearmed {object}"
  stale = "stale: {entry}: descriptor 7 is closed; its object is open as descriptor 8 {object}"
  expect run_twice(server).answer()
    == Answer { code: 1, findings: [fired, stale], total: "2 findings, 0 uncertain." }
  expect run_expecting("1 disarmed unix", server).answer()
    == Answer { code: 1, findings: [stale], total: "1 finding, 0 uncertain. 1 expected." }
}

test "a named pidfd is forgotten, unless there's an entry under its number" {
  var server = healthy()
  server.open(5, :pidfd)
  expect run_twice(server, "--connection 5").answer()
    == one_uncertain(in_no_list(5, "other object"))
  server.register(3, 5)
  expect run_twice(server, "--connection 5").answer() == no_findings.with_matches("5")
}

test "a named folder has to last at one number, and is reported under its lowest" {
  var at_6 = healthy(), at_5 = healthy()
  at_6.open(6, :folder)
  at_5.open(5, :folder)
  arguments = "42 -n 2 {options_for([5, 6, 7])}"
  expect run(arguments, [at_6, at_5]).answer() == no_findings
  at_6.duplicate(6, 7)
  at_5.duplicate(5, 7)
  expect run(arguments, [at_6, at_5]).answer()
    == one_uncertain(in_no_list(5, "folder, inode 102"), reused_inode)
}

test "a list is heard if any of the lists that it's inside has it for input" {
  var server = nested()
  server.register(3, 6, output)
  outcome = run_twice(server, "--loop 3")
  expect outcome.lists
    == "Lists: 3 with 3 entries; 5 inside 3 with 1 entry; 6 inside 3, 5 with 1 entry"
  expect outcome.answer() == no_findings.with_matches("5, 6")
}
