// Servers that change while a sample is being taken.
import ./fake_kernel { BusyProc, Server, Spell, healthy }
import ./inspector { Inspector, Round }
import ./procfs { Proc }

// With one required sample, nothing that a sample gets wrong is made up for by the next.
fn inspect(spells: List<Spell>, loops: List<Int> = []) -> Round {
  with Proc = BusyProc(spells) {
    var inspector = Inspector(42, loops, Set(), 1)
    inspector.next()
  }
}

// Returns each finding's sort and number, with a question mark if it's uncertain.
fn Round.summary(self) -> List<Text> {
  @findings.map(finding => {
    mark = if finding.doubt is none { "" } else { "?" }
    match finding.problem {
      :forgotten(channel, cause) => "{cause.name} {channel.number}{mark}"
      :disarmed(entry) => "disarmed {entry.number}{mark}"
      :stale(entry, _) => "stale {entry.number}{mark}"
    }
  })
}

// The server changes once, at each point of the sample in turn.
fn changing(before: Server, after: Server) -> List<Spell> {
  [Spell { server: before, calls: each(0..40) }, Spell { server: after, calls: 0 }]
}

fn with_a_lost_crane() -> Server {
  var server = healthy()
  server.connect(7)
  server
}

test "a timer that comes or goes isn't stale, and casts no doubt" {
  without = with_a_lost_crane()
  var timed = copy without
  timed.open(8, :timerfd)
  timed.register(3, 8)
  (before, after) = each((timed, without), (without, timed))
  expect inspect(changing(before, after)).summary() == ["unregistered 7"]
}
