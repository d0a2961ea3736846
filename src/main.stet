import cli
import io
import system
import tasks
import ./changes { Announced }
import ./inspector { Inspector, Refusal, Round }
import ./judging { Judged, judge }
import ./procfs { Pid }
import ./report
import ./rule_file
import ./rules { Rule }
import ./sample { Sample }
import ./streaks { Required }

// A descriptor's number. No process has one so large that the clamp could matter.
data Fd { number: Size }

Fd is Shown {
  fn text(self) -> Text { "{@number}" }
}

Fd is FromText {
  misfit = "must be a whole number from 0"

  fn read(text: Str) -> Fd? { Fd { number: try text.parse_size_clamped() } }
}

// Finds the connections that a server's epoll loop forgot, and its entries that have gone stale.
data Options {
  pid: Pid,
  samples: Required = 5,    // report what's wrong in N samples in a row
  interval: Duration = 1s,  // the pause between samples
  loops: List<Int>,         // a list that the server waits on (by default, each outermost one)
  connections: List<Fd>,    // count what's open for reading at this number as a connection
  watch: Bool,              // keep sampling, and print each finding as it begins and ends
  rule_file: cli.File?,     // leave out the findings that this file's rules expect
}

Options is cli.Cli {
  pid as "PID"
  samples as "-n --samples"
  interval as "-i --interval"
  loops as "--loop FD"
  connections as "--connection FD"
  watch as "-w --watch"
  rule_file as "--expect FILE"
}

// From the best to the worst.
table Verdict | exit_code: u8 {
  clean       | 0
  uncertain   | 3
  certain     | 1
}

fn verdict_on(findings: [Judged]) -> Verdict {
  spec has_any = any judged in findings { judged.ruling is not :expected }
  spec has_certain = any judged in findings {
    judged.ruling is not :expected and judged.joined.finding.doubt is none
  }

  claim (result.exit_code == 0) == not has_any
  claim (result.exit_code == 1) == has_certain
  claim (result.exit_code == 3) == (has_any and not has_certain)

  reported = findings.filter(judged => judged.is_reported())
  if reported.is_empty() { return :clean }
  if reported.any(judged => judged.joined.finding.doubt is none) { :certain } else { :uncertain }
}

pub proof fn without_rules_every_finding_counts(round: Round) {
  claim if judge([], round) returns findings {
    code = verdict_on(findings).exit_code
    (code == 0) == round.findings.is_empty()
      and (code == 1) == any finding in round.findings { finding.doubt is none }
  }
}

fn next_after_pause(edit inspector: Inspector, interval: Duration) -> Round {
  if tasks.sleep(interval) is not :woke { fail NoAnswer {} }
  inspector.next()
}

fn print_report(sample: Sample, findings: [Judged], counts_expected: Bool) {
  Console.print(report.lists(sample))
  if report.uncertain_matches(sample) is some(line) { Console.print(line) }
  narrator = report.Narrator(sample)
  for judged in findings {
    if judged.is_reported() { Console.print(narrator.line(judged)) }
  }

  Console.print(report.total(findings, counts_expected))
}

// Goes on from the first report until the server stops, and returns the worst verdict of all.
fn watch(
  edit inspector: Inspector,
  rules: [Rule],
  sample: Sample,
  first: [Judged],
  interval: Duration,
) -> Verdict {
  var announced = Announced(), worst = verdict_on(first)
  _ = announced.update(sample, first)
  loop {
    round = next_after_pause(edit inspector, interval) catch Refusal(refusal) {
      // A server that shuts down in good order closes its lists some time before it exits.
      ending = if refusal is :exited { "has exited" } else { "has closed its loop" }
      Console.print("{Clock.now()} the process {ending}")
      return worst
    }

    findings = judge(rules, round)
    for line in announced.update(round.sample, findings) { Console.print("{Clock.now()} {line}") }

    verdict = verdict_on(findings)
    if Int(verdict) > Int(worst) { worst = verdict }
  }
}

fn inspect(options: Options) -> Verdict {
  claim before Inspector.new(pid, loops, named, required) {
    pid == options.pid
      and loops == options.loops
      and required == options.samples
      and every number: Int {
        named.has(number) == any fd in options.connections { fd.number == number }
      }
  }

  // The report is of the round that completes the required samples, and so is the verdict.
  claim before print_report(_, shown, _) {
    Inspector.next.calls.size == options.samples
      and last Inspector.next returned latest
      and last judge(_, given) returned rulings
      and identical(given, latest)
      and rulings == shown
  }

  // The rules are those that the file had at the start, and there are none without it.
  claim rule_file.read.calls.size <= 1
  claim if rule_file.read failed _ { fails and Inspector.next never called }
  claim before judge(given, _) {
    if options.rule_file is none {
      given.is_empty()
    } else {
      last rule_file.read returned listed and given == listed
    }
  }

  claim if succeeds { print_report called }
  claim if succeeds and not options.watch {
    last print_report(_, shown, _) returned _ and result == verdict_on(shown)
  }

  rules: List<Rule> = if options.rule_file is some(file) { rule_file.read(file) } else { [] }
  named = Set.of(options.connections.map(fd => Int(fd.number)))
  var inspector = Inspector(options.pid, options.loops, named, options.samples)
  var round = inspector.next()
  for taken in 1..options.samples {
    invariant Inspector.next.calls.size == taken
    invariant last Inspector.next returned latest and identical(latest, round)

    round = next_after_pause(edit inspector, options.interval)
  }

  Console.print(report.heading(inspector.server, options.samples, options.interval))
  findings = judge(rules, round)
  print_report(round.sample, findings, counts_expected: options.rule_file is not none)
  if options.watch {
    watch(edit inspector, rules, round.sample, findings, options.interval)
  } else {
    verdict_on(findings)
  }
}

fn main() -> u8 {
  claim inspect called or cli.read failed _
  claim before inspect(given) {
    any cli.read<Options>(_, _, _, _, _) returned asked { given == asked }
  }

  claim every inspect returned verdict { result == verdict.exit_code }
  claim if inspect failed _ { result == 2 }

  options = cli.read<Options>("loopcheck") catch e { return cli.report(e) }
  verdict = inspect(options) catch e {
    message: Text = match e {
      Refusal(refusal) => "process {options.pid}: {refusal.message}"
      io.Error(error) if error.reason is :denied =>
        "{error.unquoted()} (run this as the server's user, or as root)"
      io.Error(error) => error.unquoted()
      procfs.Unexpected(unexpected) => unexpected.text()
      rule_file.Unusable(unusable) => unusable.message
      NoAnswer(_) => "/proc gave no answer"
    }

    return io.report(2, "loopcheck: {system.unquoted_line(message)}")
  }

  verdict.exit_code
}
