import cli
import io
import system
import tasks
import ./channels
import ./finding { Finding }
import ./history { History }
import ./nesting
import ./process { Process }
import ./procfs { Pid }
import ./registrations
import ./report
import ./sample { Sample }
import ./streaks { Required }

// Compares a server's open descriptors with its epoll lists.
data Options {
  pid: Pid,
  samples: Required = 5,    // report what's wrong in N samples in a row
  interval: Duration = 1s,  // the pause between samples
  loops: List<Int>,         // a list that the server waits on (by default, each outermost one)
}

Options is cli.Cli {
  pid as "PID", samples as "-n --samples", interval as "-i --interval", loops as "--loop FD"
}

table Refusal | message: Str {
  no_process  | "there's no such process"
  exited      | "it exited before the samples were complete"
  no_list     | "it has no epoll list open"
  wrong_loop  | "--loop names a descriptor that isn't an epoll list"
}

// Without a list, every connection would look forgotten.
fn next_sample(server: Process, loops: [Int]) -> Sample {
  sample = server.take_sample() else fail Refusal.exited
  lists = sample.lists()
  if lists.is_empty() { fail Refusal.no_list }
  if not loops.all(number => lists.has(number)) { fail Refusal.wrong_loop }
  sample
}

fn suspects(sample: Sample, loops: [Int]) -> List<Finding> {
  channels.suspects(sample, nesting.reach(sample, loops)) + registrations.suspects(sample)
}

fn exit_code(findings: [Finding]) -> u8 {
  if findings.is_empty() { return 0 }
  if findings.any(finding => finding.doubt is none) { 1 } else { 3 }
}

fn pause(interval: Duration) {
  if tasks.sleep(interval) is not :woke { fail NoAnswer {} }
}

fn inspect(options: Options) -> u8 {
  server = process.find(options.pid) else fail Refusal.no_process
  var history = History(options.samples)
  for _ in 1..options.samples {
    _ = history.add(suspects(next_sample(server, options.loops), options.loops))
    pause(options.interval)
  }

  sample = next_sample(server, options.loops)
  findings = history.add(suspects(sample, options.loops))
  Console.print(report.heading(server, options.samples, options.interval))
  Console.print(report.lists(sample))
  if report.uncertain_matches(sample) is some(line) { Console.print(line) }
  narrator = report.Narrator(sample)
  for finding in findings { Console.print(narrator.line(finding)) }
  Console.print(report.total(findings))
  exit_code(findings)
}

fn main() -> u8 {
  options = cli.read<Options>("loopcheck") catch e { return cli.report(e) }
  inspect(options) catch e {
    message: Text = match e {
      Refusal(refusal) => "process {options.pid}: {refusal.message}"
      io.Error(error) if error.reason is :denied =>
        "{error.unquoted()} (run this as the server's user, or as root)"
      io.Error(error) => error.unquoted()
      procfs.Unexpected(unexpected) => unexpected.text()
      NoAnswer(_) => "/proc gave no answer"
    }

    io.report(2, "loopcheck: {system.unquoted_line(message)}")
  }
}
