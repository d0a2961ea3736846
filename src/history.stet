// Turns each sample's suspects into the findings that have lasted long enough to report.
import ./causes { Causes, latest_cause }
import ./finding { Cause, Finding }
import ./streaks { Required, Streaks }
import ./suspect { Subject, Suspect }

// `found` has the suspects of each sample so far. It's only there for the claims.
pub type History {
  pub readonly required: Required,
  seen: Streaks,
  certain: Streaks,
  causes: Causes,
  pub readonly found: ProofOnly<List<List<Suspect>>> = proof_only([]),
}
  claim @seen.required == @required and @certain.required == @required
  claim @causes.required == @required and @causes.samples == @found
  claim @seen.samples.size == @found.size and @certain.samples.size == @found.size
  claim every at, suspects in @found {
    every subject: Subject {
      @seen.samples[at].has(subject) == has_suspect(suspects, subject)
        and @certain.samples[at].has(subject) == has_certain_suspect(suspects, subject)
    }
  }

pub spec fn has_suspect(suspects: [Suspect], subject: Subject) -> Bool {
  any suspect in suspects { suspect.subject() == subject }
}

pub spec fn has_certain_suspect(suspects: [Suspect], subject: Subject) -> Bool {
  any suspect in suspects { suspect.subject() == subject and suspect.doubt() is none }
}

// Whether there have been the required samples, and the subject was a suspect in each of the last.
pub spec fn History.has_lasted(self, subject: Subject) -> Bool {
  @required <= @found.size
    and every at in @found.size - @required..@found.size { has_suspect(@found[at], subject) }
}

pub spec fn History.has_been_certain(self, subject: Subject) -> Bool {
  @required <= @found.size and every at in @found.size - @required..@found.size {
    has_certain_suspect(@found[at], subject)
  }
}

// Whether the subject was forgotten for this cause in one of the required last samples.
spec fn History.has_shown(self, subject: Subject, cause: Cause) -> Bool {
  any at in max(@found.size - @required, 0)..@found.size {
    any suspect in @found[at] { suspect.subject() == subject and suspect.cause() == cause }
  }
}

// Whether the findings are just those that are due for the last sample's suspects.
pub spec fn History.confirms(self, findings: [Finding]) -> Bool {
  suspects = @found.last() else return false
  findings == suspects.filter_map(suspect => @as_confirmed(suspect))
}

// A suspect that has lasted keeps the doubt that it has now, or else gets one if it had any
// earlier. A channel needs a cause, which is the latest in the required samples.
spec fn History.as_confirmed(self, suspect: Suspect) -> Finding? {
  subject = suspect.subject()
  if not @has_lasted(subject) { return none }
  finding = match suspect {
    :entry(entry) => entry.finding()
    :channel(channel) => {
      cause = try (channel.cause else latest_cause(@found, @required, subject))
      Finding { problem: :forgotten(channel.lowest_copy, cause), doubt: channel.doubt }
    }
  }

  had_doubt = finding.doubt is none and not @has_been_certain(subject)
  if had_doubt { Finding { ..finding, doubt: :earlier } } else { finding }
}

// Whether the finding says all that the suspect does, and is about the same channel or entry.
pub spec fn is_made_from(finding: Finding, suspect: Suspect) -> Bool {
  (suspect.doubt() is none or finding.doubt == suspect.doubt())
    and match (finding.problem, suspect) {
      (:forgotten(descriptor, cause), :channel(channel)) =>
        descriptor == channel.lowest_copy and (channel.cause is none or channel.cause == cause)
      (:disarmed(registration), :entry(entry)) => registration == entry.registration
        and finding.rank == entry.rank
        and entry.fault is :disarmed
      (:stale(registration, fate), :entry(entry)) => registration == entry.registration
        and finding.rank == entry.rank
        and entry.fault == :stale(fate)
      else => false
    }
}

pub fn History.new(required: Required) -> History {
  claim result.required == required and result.found.is_empty()

  History {
    required,
    seen: Streaks(required),
    certain: Streaks(required),
    causes: Causes(required),
  }
}

// A finding is only certain if it was certain in every sample that it rests on.
fn History.confirm(self, suspect: Suspect) -> Finding? {
  claim result == @as_confirmed(suspect)

  subject = suspect.subject()
  if not @seen.has_lasted(subject) { return none }
  var finding = match suspect {
    :entry(entry) => entry.finding()
    :channel(channel) => channel.finding(try (channel.cause else @causes.latest(subject)))
  }

  if finding.doubt is none and not @certain.has_lasted(subject) { finding.doubt = :earlier }
  finding
}

// Adds a sample's suspects, and returns those that are confirmed.
pub fn History.add(edit self, suspects: [Suspect]) -> List<Finding> {
  claim @required == old @required and @found == old @found + [suspects] and @confirms(result)

  // Only what has lasted is reported, and it's only certain if it was certain throughout. A
  // channel's cause is one that those samples showed.
  claim every finding in result {
    any suspect in suspects {
      is_made_from(finding, suspect)
        and @has_lasted(suspect.subject())
        and (finding.doubt is not none or @has_been_certain(suspect.subject()))
        and if finding.problem is :forgotten(_, cause) { @has_shown(suspect.subject(), cause) }
    }
  }

  // Each entry that has lasted is reported. So is each such channel, if it was forgotten in any of
  // those samples.
  claim every suspect in suspects {
    if @has_lasted(suspect.subject())
        and (suspect is :entry(_) or any cause: Cause { @has_shown(suspect.subject(), cause) }) {
      any finding in result { is_made_from(finding, suspect) }
    }
  }

  @seen.observe(suspects.map(suspect => suspect.subject()))
  certain = suspects.filter(suspect => suspect.doubt() is none)
  @certain.observe(certain.map(suspect => suspect.subject()))
  @causes.observe(suspects)
  @found = proof_only(@found + [suspects])
  suspects.filter_map(suspect => @confirm(suspect))
}
