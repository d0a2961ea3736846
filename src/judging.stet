// Decides which of a round's findings are expected.
import ./finding { Finding }
import ./holders { Holders, own_object }
import ./inspector { Round }
import ./joining { Joined, topic_of }
import ./rules { Count, Rule, traits_of }
import ./sample { Sample }

// A finding is expected, or this says why it isn't.
pub type Ruling = expected | unmatched | unread | too_many(line: Int, allowed: Count, found: Int)

pub data Judged { joined: Joined, ruling: Ruling }

pub fn Judged.is_reported(self) -> Bool { @ruling is not :expected }

// What can be said of a finding without the others. If it counts against a rule, this has that
// rule's position.
type Place = unmatched | unread | counted(Int)

// Returns the position of the first rule that matches the finding.
spec fn rule_for(rules: [Rule], sample: Sample, finding: Finding) -> Int? {
  traits = try traits_of(sample, finding.problem, try own_object(sample, finding))
  rules.find_where(rule => rule.matches(traits))
}

spec fn goes_unread(round: Round, finding: Finding) -> Bool {
  own_object(round.sample, finding)?.kind == :socket and round.unread.has(finding.identity().inode)
}

spec fn counts_against(rules: [Rule], at: Int, round: Round, finding: Finding) -> Bool {
  rule_for(rules, round.sample, finding) == at and not goes_unread(round, finding)
}

spec fn is_hidden_by(rules: [Rule], at: Int, sample: Sample, judged: Judged) -> Bool {
  not judged.is_reported() and rule_for(rules, sample, judged.joined.finding) == at
}

fn place_of(rules: [Rule], round: Round, holders: Holders, finding: Finding) -> Place {
  proved require identical(holders.sample, round.sample)
  claim match rule_for(rules, round.sample, finding) {
    none => result is :unmatched
    some(at) => if goes_unread(round, finding) {
      result is :unread
    } else {
      result is :counted(rule) and rule == at
    }
  }

  own = holders.behind(finding) else return :unmatched
  traits = traits_of(round.sample, finding.problem, own) else return :unmatched
  first = rules.find_where(rule => rule.matches(traits)) else return :unmatched
  is_unread = own.kind is :socket and round.unread.has(own.identity.inode)
  if is_unread { :unread } else { :counted(first) }
}

fn ruling_on(rules: [Rule], place: Place, found: Int) -> Ruling {
  claim if result is :too_many(_, _, shown) { shown == found }

  match place {
    :unmatched => :unmatched
    :unread => :unread
    :counted(at) => if rules[at].count is some(allowed) and found > allowed {
      :too_many(rules[at].line, allowed, found)
    } else {
      :expected
    }
  }
}

// Joins the round's findings, and gives each its ruling.
pub fn judge(rules: [Rule], round: Round) -> List<Judged> {
  // Each finding gets one ruling, and nothing else about it changes.
  claim result.map(judged => judged.joined) == joining.join(round.findings).values()
  claim every finding in round.findings {
    any judged in result {
      topic_of(judged.joined.finding) == topic_of(finding)
        and (finding.doubt is not none or judged.joined.finding.doubt is none)
    }
  }

  claim every judged in result { round.findings.has(judged.joined.finding) }

  // No rule hides a finding whose input isn't being read, or more findings than its count.
  claim every judged in result {
    judged.is_reported() or not goes_unread(round, judged.joined.finding)
  }

  claim every at, rule in rules {
    if rule.count is some(allowed) {
      result.count(judged => is_hidden_by(rules, at, round.sample, judged)) <= allowed
    }
  }

  // Each ruling is the one that's due.
  claim every judged in result {
    finding = judged.joined.finding
    match rule_for(rules, round.sample, finding) {
      none => judged.ruling is :unmatched
      some(_) if goes_unread(round, finding) => judged.ruling is :unread
      some(at) => {
        count = result.count(other => counts_against(rules, at, round, other.joined.finding))
        if rules[at].count is some(limit) and count > limit {
          judged.ruling is :too_many(line, allowed, found)
            and line == rules[at].line
            and allowed == limit
            and found == count
        } else {
          judged.ruling is :expected
        }
      }
    }
  }

  findings = joining.join(round.findings).values()
  holders = Holders(round.sample)
  places = findings.map(joined => place_of(rules, round, holders, joined.finding))
  var counts = Map<Place, Int>()
  for at, place in places {
    invariant every other: Place {
      (counts.get(other) else 0) == places[..at].count(earlier => earlier == other)
    }

    counts.increment(place)
  }

  rulings = List.filled_by(findings.size, at => {
    Judged { joined: findings[at], ruling: ruling_on(rules, places[at], counts[places[at]]) }
  })

  prove every at in 0..rules.size {
    places.count(place => place == :counted(at))
      == rulings.count(judged => counts_against(rules, at, round, judged.joined.finding))
  } by {
    counts_agree(
      places,
      rulings,
      place => place == :counted(at),
      judged => counts_against(rules, at, round, judged.joined.finding),
    )
  }

  prove every at in 0..rules.size {
    rulings.count(judged => is_hidden_by(rules, at, round.sample, judged))
      <= rulings.count(judged => counts_against(rules, at, round, judged.joined.finding))
  }

  rulings
}

proof fn counts_agree<A: Exact, B: Exact>(xs: [A], ys: [B], f: fn(A) -> Bool, g: fn(B) -> Bool) {
  require xs.size == ys.size, every at, x in xs { f(x) == g(ys[at]) }
  claim xs.count(f) == ys.count(g)

  if xs.size > 0 { counts_agree(xs[..xs.size - 1], ys[..ys.size - 1], f, g) }
}
