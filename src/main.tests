// Runs the real main against a model of a server. Most tests that do so are in end_to_end/.
import system { FakeDisk, FakeEnv, FakeLog, FakeStdout, Stdout }
import ./fake_kernel { FakeProc, Row, Server, healthy }
import ./procfs { Proc }

// What a run printed, part by part. `matches` has the numbers on the line of uncertain matches, and
// `events` has what a watch printed after its first report, without the times.
pub data Outcome {
  code: u8 = 0,
  heading: Text = "",
  lists: Text = "",
  matches: Text? = none,
  findings: List<Text> = [],
  total: Text = "",
  events: List<Text> = [],
  errors: List<Text> = [],
}

// The parts of an outcome that most tests are about.
pub data Answer { code: u8 = 0, matches: Text? = none, findings: List<Text> = [], total: Text }

pub fn Outcome.answer(self) -> Answer {
  Answer { code: @code, matches: @matches, findings: @findings, total: @total }
}

pub fn Answer.with_matches(self, numbers: Str) -> Answer { Answer { ..self, matches: numbers } }

// This is the one place that cuts up the output. A line that's out of place fails the test.
fn parse_output(printed: Str) -> Outcome {
  lines = printed.lines()
  if lines.is_empty() { return Outcome {} }
  expect lines[0].starts_with("Process ") and lines[1].starts_with("Lists: ")
  matches = lines[2].strip_prefix("Uncertain matches, by number alone: ")
  rest = lines[if matches is none { 2 } else { 3 }..]
  total_at = rest.find_where(line => line.cut(':').0 is not "forgotten" | "disarmed" | "stale")
    else panic("the report has no total")
  events = rest[total_at + 1..].map(line => {
    copy (line.cut_text("Z ").1 else panic("a line after the report has no time"))
  })

  Outcome {
    heading: lines[0],
    lists: lines[1],
    matches,
    findings: rest[..total_at].map(line => copy line),
    total: rest[total_at],
    events,
  }
}

// The server looks like each of `moments` in turn, and then exits. `rules` is what rules.txt holds.
pub fn run(arguments: Str, moments: List<Server>, rules: [u8] = []) -> Outcome {
  var disk = FakeDisk.new()
  disk.write_file("rules.txt", rules)
  var env = FakeEnv { arguments: arguments.words().map(word => copy word) }
  var stdout = FakeStdout.new(), log = FakeLog.new()
  code = with Proc = FakeProc(moments),
      Fs, Disk, FileInfo, FileControl = take disk,
      Env = edit env,
      Console, Stdout = edit stdout,
      Log = edit log {
    main()
  }

  outcome = Outcome { ..parse_output(stdout.out.utf8_lossy()), code, errors: log.lines }
  expect outcome.events.is_empty() or arguments.contains("--watch")
  outcome
}

// Runs with the default options, on a server that stays as it is.
pub fn run_steady(server: Server) -> Outcome { run("42", List.filled(5, server)) }

pub fn refused(message: Str) -> Outcome { Outcome { code: 2, errors: ["loopcheck: {message}"] } }

pub const heading = "Process 42 (dispatch): 5 samples in a row, 1s apart"

test "a server's lists are shown" {
  expect run_steady(healthy())
    == Outcome { heading, lists: "Lists: 3 with 1 entry", total: "No findings." }
}

test "what can't be inspected is refused" {
  expect run("7", [healthy()]) == refused("process 7: there's no such process")
  expect run("42", []) == refused("process 42: it exited before the samples were complete")
  expect run("42", List.filled(4, healthy())).code == 2
  expect run("42", [Server {}]) == refused("process 42: it has no epoll list open")
  expect run(each("", "0", "dispatch", "42 -n 0", "42 -i soon"), [healthy()]).code == 2
}

test "samples are an interval apart" {
  start = Clock.monotonic()
  expect run("42 -n 3 -i 1m", List.filled(3, healthy())).code == 0
  expect 2m <= Clock.monotonic() - start < 2m + 1s
}

test "each number in the total has commas" {
  var server = healthy()
  for at in 0..1_200 {
    server.connect(5 + at, Row { source: :udp, state: :closed })
    server.open(2_000 + at, :eventfd)
  }

  outcome = run("42 -n 1 --expect rules.txt", [server], "any forgotten udp")
  expect outcome.total == "1,200 findings, 1,200 uncertain. 1,200 expected."
  expect outcome.code == 3
}
