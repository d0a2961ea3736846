import cli
import io
import system
import ./finding { Finding }
import ./process { Process }
import ./procfs { Pid }
import ./registrations
import ./report
import ./sample { Sample }

// Compares a server's open descriptors with its epoll lists.
data Options { pid: Pid }

Options is cli.Cli { pid as "PID" }

table Refusal | message: Str {
  no_process  | "there's no such process"
  exited      | "it exited before the samples were complete"
  no_list     | "it has no epoll list open"
}

// Without a list, every connection would look forgotten.
fn next_sample(server: Process) -> Sample {
  sample = server.take_sample() else fail Refusal.exited
  if sample.lists().is_empty() { fail Refusal.no_list }
  sample
}

fn exit_code(findings: [Finding]) -> u8 {
  if findings.is_empty() { return 0 }
  if findings.any(finding => finding.doubt is none) { 1 } else { 3 }
}

fn inspect(options: Options) -> u8 {
  server = process.find(options.pid) else fail Refusal.no_process
  sample = next_sample(server)
  Console.print(report.heading(server))
  Console.print(report.lists(sample))
  if report.uncertain_matches(sample) is some(line) { Console.print(line) }
  findings = registrations.suspects(sample)
  narrator = report.Narrator(sample)
  for finding in findings { Console.print(narrator.line(finding)) }
  Console.print(report.total(findings))
  exit_code(findings)
}

fn main() -> u8 {
  options = cli.read<Options>("loopcheck") catch e { return cli.report(e) }
  inspect(options) catch e {
    message: Text = match e {
      Refusal(refusal) => "process {options.pid}: {refusal.message}"
      io.Error(error) if error.reason is :denied =>
        "{error.unquoted()} (run this as the server's user, or as root)"
      io.Error(error) => error.unquoted()
      procfs.Unexpected(unexpected) => unexpected.text()
      NoAnswer(_) => "/proc gave no answer"
    }

    io.report(2, "loopcheck: {system.unquoted_line(message)}")
  }
}
