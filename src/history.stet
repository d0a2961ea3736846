// Turns each sample's suspects into the findings that have lasted long enough to report.
import ./finding { Finding }
import ./streaks { Required, Streaks }

pub type History { seen: Streaks, certain: Streaks }

pub fn History.new(required: Required) -> History {
  History { seen: Streaks(required), certain: Streaks(required) }
}

// A finding is only certain if it was certain in every sample that it rests on.
fn History.confirm(self, suspect: Finding) -> Finding? {
  if not @seen.has_lasted(suspect.subject()) { return none }
  if suspect.doubt is not none or @certain.has_lasted(suspect.subject()) { return suspect }
  Finding { ..suspect, doubt: :earlier }
}

// Adds a sample's suspects, and returns those that are confirmed.
pub fn History.add(edit self, suspects: [Finding]) -> List<Finding> {
  @seen.observe(suspects.map(suspect => suspect.subject()))
  certain = suspects.filter(suspect => suspect.doubt is none)
  @certain.observe(certain.map(suspect => suspect.subject()))
  suspects.filter_map(suspect => @confirm(suspect))
}
