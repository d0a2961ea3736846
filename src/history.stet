// Turns each sample's suspects into the findings that have lasted long enough to report.
import ./finding { Finding }
import ./streaks { Required, Streaks, is_in_last }

pub type History { pub readonly seen: Streaks, pub readonly certain: Streaks }

pub fn History.new(required: Required) -> History {
  claim result.seen.required == required and result.seen.samples.is_empty()
  claim result.certain.required == required and result.certain.samples.is_empty()

  History { seen: Streaks(required), certain: Streaks(required) }
}

// A finding is only certain if it was certain in every sample that it rests on.
fn History.confirm(self, suspect: Finding) -> Finding? {
  if not @seen.has_lasted(suspect.subject()) { return none }
  if suspect.doubt is not none or @certain.has_lasted(suspect.subject()) { return suspect }
  Finding { ..suspect, doubt: :earlier }
}

// Adds a sample's suspects, and returns those that are confirmed.
pub fn History.add(edit self, suspects: [Finding]) -> List<Finding> {
  claim @seen.required == old @seen.required and @certain.required == old @certain.required
  claim @seen.samples == old @seen.samples + [suspects.map(suspect => suspect.subject())]
  claim @certain.samples
    == old @certain.samples
      + [suspects.filter(suspect => suspect.doubt is none).map(suspect => suspect.subject())]

  // Only what has lasted is reported, and it's only certain if it was certain throughout.
  claim every finding in result {
    is_in_last(@seen.samples, @seen.required, finding.subject())
      and (finding.doubt is not none
        or is_in_last(@certain.samples, @certain.required, finding.subject()))
  }

  // No problem is made up, and no doubt is dropped.
  claim every finding in result {
    any suspect in suspects {
      finding.problem == suspect.problem
        and (suspect.doubt is none or finding.doubt == suspect.doubt)
    }
  }

  // All that has lasted is reported.
  claim every suspect in suspects {
    if is_in_last(@seen.samples, @seen.required, suspect.subject()) {
      any finding in result { finding.problem == suspect.problem }
    }
  }

  @seen.observe(suspects.map(suspect => suspect.subject()))
  certain = suspects.filter(suspect => suspect.doubt is none)
  @certain.observe(certain.map(suspect => suspect.subject()))
  suspects.filter_map(suspect => @confirm(suspect))
}
