// These tests run the real main against a model of a server.
import system { FakeEnv, FakeLog, FakeStdout, Stdout }
import ./fake_kernel { FakeProc, Server, healthy }
import ./procfs { Proc }

data Outcome { code: u8 = 0, lines: List<Text> = [], errors: List<Text> = [] }

// The server looks like each of `moments` in turn, and then exits.
fn run(arguments: Str, moments: List<Server>) -> Outcome {
  var env = FakeEnv { arguments: arguments.words().map(word => copy word) }
  var output = FakeStdout.new(), log = FakeLog.new()
  code = with Proc = FakeProc(moments),
      Env = edit env,
      Console, Stdout = edit output,
      Log = edit log {
    main()
  }

  Outcome { code, lines: output.out.utf8_lossy().lines().map(line => copy line), errors: log.lines }
}

fn refused(message: Str) -> Outcome { Outcome { code: 2, errors: ["loopcheck: {message}"] } }

test "a server's lists are shown" {
  expect run("42", [healthy()])
    == Outcome { lines: ["Process 42 (dispatch)", "Lists: 3 with 1 entry"] }
}

test "what can't be inspected is refused" {
  expect run("7", [healthy()]) == refused("process 7: there's no such process")
  expect run("42", []) == refused("process 42: it exited before the samples were complete")
  expect run("42", [Server {}]) == refused("process 42: it has no epoll list open")
  expect run(each("", "0", "dispatch"), [healthy()]).code == 2
}
