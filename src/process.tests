import ./fake_kernel { FakeProc, Row, Server, failure, healthy }
import ./procfs { File, Folder, Proc, Stat }
import ./sample { Sample }
import ./sampling { take_sample }

fn status_line(name: Str, flags: Int, started: Int, threads: Int = 1) -> Text {
  "42 ({name}) S 1 42 42 0 -1 {flags} 0 0 0 0 3 2 3 0 20 0 {threads} 0 {started} 0\n"
}

fn server() -> Process { find(42) else panic("the fake has process 42") }

test "a name can hold parentheses, spaces and line breaks" {
  expect parse_status(status_line("a) Z\n(b", 4, 77))
    == Status { name: "a) Z\n(b", started: 77, is_exiting: true, threads: 1 }
}

test "a process that exits during a sample gives none" with Proc = FakeProc([healthy()]) {
  process = server()
  expect take_sample(process, [], Set())?.descriptors.size == 2
  expect take_sample(process, [], Set()) is none
  expect find(42) is none
}

test "a later process with the same id isn't sampled" with Proc = FakeProc([healthy()]) {
  Proc.read.answer_next(:ok(status_line("earlier", 0, 5)))
  expect take_sample(server(), [], Set()) is none
}

test "a running process that can't be read is a failure" with Proc = FakeProc([healthy()]) {
  for _ in 0..3 { Proc.list.answer_next(:failed(failure(:denied))) }
  expect take_sample(server(), [], Set()) fails io.Error { reason: :denied, .. }
}

// A thread is `exiting` from when it's told to, and `spent` once it has let go of its descriptors.
type Thread = running | exiting | spent | gone

// The threads 42, 43 and 44 are like this for so many calls to /proc.
data Stage { threads: [Thread; 3], calls: Int = 0 }

// Shows the server through its threads, which go through `stages` and stay in the last.
type Threaded { stages: List<Stage> }

fn Threaded.next(edit self) -> [Thread; 3] {
  while @stages.size > 1 and @stages[0].calls == 0 { _ = @stages.remove(0) }
  @stages[0].calls -= 1
  @stages[0].threads
}

Threaded is Proc {
  fn list(edit self, pid: Pid, folder: Folder) -> Proc.list {
    threads = @next()
    if threads[pid - 42] is :gone { return :failed(failure(:missing)) }
    if folder is :threads {
      return :ok([0, 1, 2].filter(at => threads[at] is not :gone).map(at => "{42 + at}"))
    }

    if threads[pid - 42] is :spent { :ok([]) } else { Proc.list(42, folder) }
  }

  fn read(edit self, pid: Pid, file: File) -> Proc.read {
    threads = @next()
    thread = threads[pid - 42]
    if file is :status and thread is not :gone {
      flags = if thread is :running { 0 } else { exiting_flag }
      return :ok(status_line("dispatch", flags, 5, threads.count(other => other is not :gone)))
    }

    if thread is :spent | :gone { :failed(failure(:missing)) } else { Proc.read(42, file) }
  }

  fn stat(edit self, pid: Pid, number: Int) -> Stat? {
    match @next()[pid - 42] {
      :spent => none
      :gone => fail failure(:denied)
      else => Proc.stat(42, number)
    }
  }
}

// It has a lost crane and a stale entry, so that a sample takes further looks.
fn faulty() -> Server {
  var server = healthy()
  server.connect(5, Row { waiting: 14 })
  server.close(4)
  server
}

fn sample_during(stages: List<Stage>) -> Sample? {
  with Proc = FakeProc(List.filled(9, faulty())), Proc = (Threaded { stages }) {
    take_sample(try find(42), [], Set())
  }
}

fn steady_sample() -> Sample {
  sample_during([Stage { threads: [:running; 3] }]) else panic("the server is running")
}

test "an exec by another thread is no exit, and loses no descriptor" {
  stages: List<Stage> = [
    Stage { threads: [:running, :gone, :running], calls: each(1..20) },
    Stage { threads: [:spent, :gone, :running], calls: each(1..4) },
    Stage { threads: [:running, :gone, :gone] },
  ]
  expect sample_during(stages) == steady_sample()
}

type Calls = Int where 0 <= it <= 12
type Start = Int where 0 <= it <= 80

fn stages_of(steps: [[Thread; 3]], start: Start, lengths: [Calls; 6]) -> List<Stage> {
  later = List.filled_by(steps.size, at => Stage { threads: steps[at], calls: lengths[at] })
  [Stage { threads: [:running; 3], calls: start }] + later
}

test "whenever its threads end or exec, a process that runs on gives the same sample" (
  start: Start,
  lengths: [Calls; 6],
) {
  // 44 calls exec. It waits for the others to end, and then swaps ids with the main thread.
  with_exec: List<[Thread; 3]> = [
    [:exiting, :running, :running],
    [:spent, :running, :running],
    [:spent, :spent, :running],
    [:spent, :gone, :running],
    [:running, :gone, :spent],
    [:running, :gone, :gone],
  ]
  expect sample_during(stages_of(with_exec[..each(1..=6)], start, lengths)) == steady_sample()
}

test "a process that exits gives a whole sample or none" (start: Start, lengths: [Calls; 6]) {
  ending: List<[Thread; 3]> = [
    [:spent, :running, :running],
    [:spent, :exiting, :running],
    [:spent, :gone, :exiting],
    [:spent, :gone, :spent],
    [:spent, :gone, :gone],
    [:gone, :gone, :gone],
  ]
  steps = ending[..each(3..=6)]
  sample = sample_during(stages_of(steps, start, lengths))
  expect sample is none or sample == steady_sample()
  expect sample_during([Stage { threads: steps[steps.size - 1] }]) is none
}
