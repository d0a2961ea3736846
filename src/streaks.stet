// Counts for how many samples in a row each subject has been seen.
import ./suspect { Subject }

pub type Required = Int where it >= 1

// `samples` is all that has been observed. It's only there for the claims.
pub type Streaks {
  pub readonly required: Required,
  pub readonly samples: ProofOnly<List<List<Subject>>> = proof_only([]),
  lengths: Map<Subject, Int> = Map(),
}
  claim every subject: Subject {
    (@lengths.get(subject) else 0) == min(streak(@samples, subject), @required)
  }

spec fn streak(samples: [List<Subject>], subject: Subject) -> Int {
  claim 0 <= result <= samples.size
  claim every at in samples.size - result..samples.size { samples[at].has(subject) }
  claim result == samples.size or not samples[samples.size - result - 1].has(subject)

  last = samples.last() else return 0
  if last.has(subject) { streak(samples[..samples.size - 1], subject) + 1 } else { 0 }
}

// Whether there have been at least `count` samples, and each of the last `count` had the subject.
pub spec fn is_in_last(samples: [List<Subject>], count: Int, subject: Subject) -> Bool {
  0 <= count <= samples.size
    and every at in samples.size - count..samples.size { samples[at].has(subject) }
}

pub fn Streaks.new(required: Required) -> Streaks {
  claim result.required == required and result.samples.is_empty()

  Streaks { required }
}

// Adds a sample, which ends the streak of every subject that isn't in it.
pub fn Streaks.observe(edit self, subjects: List<Subject>) {
  claim @samples == old @samples + [subjects] and @required == old @required

  var lengths = Map<Subject, Int>()
  for at, subject in subjects {
    invariant every other: Subject {
      (lengths.get(other) else 0)
        == if subjects[..at].has(other) { min(streak(@samples, other) + 1, @required) } else { 0 }
    }

    lengths[subject] = min(@length(subject), @required - 1) + 1
  }

  @lengths = lengths
  @samples = proof_only(@samples + [subjects])
}

fn Streaks.length(self, subject: Subject) -> Int { @lengths.get(subject) else 0 }

pub fn Streaks.has_lasted(self, subject: Subject) -> Bool {
  claim result == is_in_last(@samples, @required, subject)

  @length(subject) >= @required
}
