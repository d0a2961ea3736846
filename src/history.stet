// Turns each sample's suspects into the findings that have lasted long enough to report.
import ./causes { Causes, latest_cause }
import ./finding { Finding, Subject }
import ./streaks { Required, Streaks }

// `found` has the suspects of each sample so far. It's only there for the claims.
pub type History {
  pub readonly required: Required,
  seen: Streaks,
  certain: Streaks,
  causes: Causes,
  pub readonly found: ProofOnly<List<List<Finding>>> = proof_only([]),
}
  claim @seen.required == @required and @certain.required == @required
  claim @causes.required == @required and @causes.samples == @found
  claim @seen.samples.size == @found.size and @certain.samples.size == @found.size
  claim every at, suspects in @found {
    every subject: Subject {
      @seen.samples[at].has(subject) == has_suspect(suspects, subject)
        and @certain.samples[at].has(subject) == has_certain_suspect(suspects, subject)
    }
  }

pub spec fn has_suspect(suspects: [Finding], subject: Subject) -> Bool {
  any suspect in suspects { suspect.subject() == subject }
}

pub spec fn has_certain_suspect(suspects: [Finding], subject: Subject) -> Bool {
  any suspect in suspects { suspect.subject() == subject and suspect.doubt is none }
}

// Whether there have been the required samples, and the subject was a suspect in each of the last.
pub spec fn History.has_lasted(self, subject: Subject) -> Bool {
  @required <= @found.size
    and every at in @found.size - @required..@found.size { has_suspect(@found[at], subject) }
}

pub spec fn History.has_been_certain(self, subject: Subject) -> Bool {
  @required <= @found.size and every at in @found.size - @required..@found.size {
    has_certain_suspect(@found[at], subject)
  }
}

// Whether the findings are just those of the last sample's suspects that have lasted, each with the
// doubt that it has now, or else with one if it had any earlier. A channel that's disarmed now has
// the latest cause that it had in those samples, and without one is left to its entry's finding.
pub spec fn History.confirms(self, findings: [Finding]) -> Bool {
  suspects = @found.last() else return false
  findings == suspects.filter_map(suspect => @as_confirmed(suspect))
}

spec fn History.as_confirmed(self, suspect: Finding) -> Finding? {
  if not @has_lasted(suspect.subject()) { return none }
  had_doubt = suspect.doubt is none and not @has_been_certain(suspect.subject())
  finding = if had_doubt { Finding { ..suspect, doubt: :earlier } } else { suspect }
  :forgotten(channel, :disarmed) = suspect.problem else return finding
  cause = try latest_cause(@found, @required, suspect.subject())
  Finding { ..finding, problem: :forgotten(channel, cause) }
}

pub fn History.new(required: Required) -> History {
  claim result.required == required and result.found.is_empty()

  History {
    required,
    seen: Streaks(required),
    certain: Streaks(required),
    causes: Causes(required),
  }
}

// A finding is only certain if it was certain in every sample that it rests on.
fn History.confirm(self, suspect: Finding) -> Finding? {
  claim result == @as_confirmed(suspect)

  subject = suspect.subject()
  if not @seen.has_lasted(subject) { return none }
  var finding = suspect
  if suspect.problem is :forgotten(channel, :disarmed) {
    finding.problem = :forgotten(channel, try @causes.latest(subject))
  }

  if suspect.doubt is none and not @certain.has_lasted(subject) { finding.doubt = :earlier }
  finding
}

// Adds a sample's suspects, and returns those that are confirmed.
pub fn History.add(edit self, suspects: [Finding]) -> List<Finding> {
  claim @required == old @required and @found == old @found + [suspects] and @confirms(result)

  // Only what has lasted is reported, and it's only certain if it was certain throughout.
  claim every finding in result {
    @has_lasted(finding.subject())
      and (finding.doubt is not none or @has_been_certain(finding.subject()))
  }

  // No problem is made up, and no doubt is dropped.
  claim every finding in result {
    any suspect in suspects {
      (finding.problem == suspect.problem
          or (suspect.problem is :forgotten(channel, :disarmed)
            and finding.problem is :forgotten(same, _)
            and same == channel))
        and (suspect.doubt is none or finding.doubt == suspect.doubt)
    }
  }

  // A channel is only reported for a cause that one of the required samples showed.
  claim every finding in result {
    if finding.problem is :forgotten(_, cause) {
      any at in @found.size - @required..@found.size {
        any suspect in @found[at] {
          suspect.subject() == finding.subject() and suspect.cause() == cause
        }
      }
    }
  }

  // All that has lasted is reported, but for a channel that was disarmed throughout.
  claim every suspect in suspects {
    if @has_lasted(suspect.subject()) {
      suspect.problem is :forgotten(_, :disarmed)
        or any finding in result { finding.problem == suspect.problem }
    }
  }

  claim every at in max(@found.size - @required, 0)..@found.size {
    every suspect in @found[at] {
      if suspect.cause() is not none and @has_lasted(suspect.subject()) {
        any finding in result { finding.subject() == suspect.subject() }
      }
    }
  }

  @seen.observe(suspects.map(suspect => suspect.subject()))
  certain = suspects.filter(suspect => suspect.doubt is none)
  @certain.observe(certain.map(suspect => suspect.subject()))
  @causes.observe(suspects)
  @found = proof_only(@found + [suspects])
  suspects.filter_map(suspect => @confirm(suspect))
}
