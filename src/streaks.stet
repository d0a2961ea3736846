// Counts for how many samples in a row each subject has been seen.
import ./finding { Subject }

pub type Required = Int where it >= 1

pub type Streaks { pub readonly required: Required, lengths: Map<Subject, Int> = Map() }

pub fn Streaks.new(required: Required) -> Streaks { Streaks { required } }

// Adds a sample, which ends the streak of every subject that isn't in it.
pub fn Streaks.observe(edit self, subjects: [Subject]) {
  var lengths = Map<Subject, Int>()
  for subject in subjects { lengths[subject] = min(@length(subject), @required - 1) + 1 }
  @lengths = lengths
}

fn Streaks.length(self, subject: Subject) -> Int { @lengths.get(subject) else 0 }

pub fn Streaks.has_lasted(self, subject: Subject) -> Bool { @length(subject) >= @required }
