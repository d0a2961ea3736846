import ./fake_kernel { FakeProc, failure, healthy }
import ./procfs { Proc }

fn status_line(name: Str, flags: Int, started: Int) -> Text {
  "42 ({name}) S 1 42 42 0 -1 {flags} 0 0 0 0 3 2 3 0 20 0 1 0 {started} 0\n"
}

fn server() -> Process { find(42) else panic("the fake has process 42") }

test "a name can hold parentheses, spaces and line breaks" {
  expect parse_status(status_line("a) Z\n(b", 4, 77))
    == Status { name: "a) Z\n(b", started: 77, is_exiting: true }
}

test "a process that exits during a sample gives none" with Proc = FakeProc([healthy()]) {
  process = server()
  expect process.take_sample([], Set())?.descriptors.size == 2
  expect process.take_sample([], Set()) is none
  expect find(42) is none
}

test "a later process with the same id isn't sampled" with Proc = FakeProc([healthy()]) {
  Proc.read.answer_next(:ok(status_line("earlier", 0, 5)))
  expect server().take_sample([], Set()) is none
}

test "a running process that can't be read is a failure" with Proc = FakeProc([healthy()]) {
  Proc.list.answer_next(:failed(failure(:denied)))
  expect server().take_sample([], Set()) fails io.Error { reason: :denied, .. }
}
