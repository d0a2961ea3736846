// Decides which of a round's findings are expected.
import ./finding { Finding }
import ./inspector { Round }
import ./joining { Joined }
import ./objects { Objects }
import ./rules { Count, Rule, traits_of }

// A finding is expected, or this says why it isn't.
pub type Ruling = expected | unmatched | unread | too_many(line: Int, allowed: Count, found: Int)

pub data Judged { joined: Joined, ruling: Ruling }

pub fn Judged.is_reported(self) -> Bool { @ruling is not :expected }

// What can be said of a finding without the others. If it counts against a rule, this has that
// rule's position.
type Place = unmatched | unread | counted(Int)

fn place_of(rules: [Rule], round: Round, objects: Objects, finding: Finding) -> Place {
  own = objects.behind(finding) else return :unmatched
  traits = traits_of(round.sample, finding.problem, own) else return :unmatched
  first = rules.find_where(rule => rule.matches(traits)) else return :unmatched
  is_unread = own.kind is :socket and round.unread.has(own.identity.inode)
  if is_unread { :unread } else { :counted(first) }
}

fn ruling_on(rules: [Rule], place: Place, found: Int) -> Ruling {
  match place {
    :unmatched => :unmatched
    :unread => :unread
    :counted(at) => if rules[at].count is some(allowed) and found > allowed {
      :too_many(rules[at].line, allowed, found)
    } else {
      :expected
    }
  }
}

// Joins the round's findings, and gives each its ruling.
pub fn judge(rules: [Rule], round: Round) -> List<Judged> {
  findings = joining.join(round.findings).values()
  objects = Objects(round.sample)
  places = findings.map(joined => place_of(rules, round, objects, joined.finding))
  var counts = Map<Place, Int>()
  for place in places { counts.increment(place) }
  List.filled_by(findings.size, at => {
    Judged { joined: findings[at], ruling: ruling_on(rules, places[at], counts[places[at]]) }
  })
}
