// Remembers why each channel was last forgotten, for as long as that's in the required samples.
import ./finding { Cause }
import ./streaks { Required }
import ./suspect { Subject, Suspect }

// The channel was forgotten for this cause, and `age` samples have been taken since.
data Lapse { cause: Cause, age: Int }

// `samples` is all that has been observed. It's only there for the claims.
pub type Causes {
  pub readonly required: Required,
  pub readonly samples: ProofOnly<List<List<Suspect>>> = proof_only([]),
  lapses: Map<Subject, Lapse> = Map(),
}
  claim every subject: Subject {
    age = samples_since(@samples, subject)
    match @lapses.get(subject) {
      some(lapse) => lapse.age == age
        and age < min(@required, @samples.size)
        and lapse.cause == cause_in(@samples[@samples.size - 1 - age], subject)
      none => age >= min(@required, @samples.size)
    }
  }

// Returns none unless these suspects show the subject to be forgotten.
pub spec fn cause_in(suspects: [Suspect], subject: Subject) -> Cause? {
  claim match result {
    some(cause) => any suspect in suspects {
      suspect.subject() == subject and suspect.cause() == cause
    }
    none => every suspect in suspects { suspect.subject() != subject or suspect.cause() is none }
  }

  last = suspects.last() else return none
  if last.subject() == subject and last.cause() is some(cause) { return cause }
  cause_in(suspects[..suspects.size - 1], subject)
}

// Counts the samples after the last in which the subject was forgotten.
spec fn samples_since(samples: [List<Suspect>], subject: Subject) -> Int {
  claim 0 <= result <= samples.size
  claim every at in samples.size - result..samples.size { cause_in(samples[at], subject) is none }
  claim result == samples.size or cause_in(samples[samples.size - 1 - result], subject) is not none

  last = samples.last() else return 0
  if cause_in(last, subject) is not none { return 0 }
  samples_since(samples[..samples.size - 1], subject) + 1
}

pub fn Causes.new(required: Required) -> Causes {
  claim result.required == required and result.samples.is_empty()

  Causes { required }
}

pub fn Causes.observe(edit self, suspects: [Suspect]) {
  claim @samples == old @samples + [suspects] and @required == old @required

  var lapses = Map<Subject, Lapse>()
  for subject, lapse in @lapses {
    invariant every other: Subject {
      lapses.get(other)
        == if @lapses.get(other) is some(last)
            and not _rest.has(other)
            and last.age < @required - 1 {
              Lapse { ..last, age: last.age + 1 }
            } else {
              none
            }
    }

    if lapse.age < @required - 1 { lapses[subject] = Lapse { ..lapse, age: lapse.age + 1 } }
  }

  spec older = lapses
  for at, suspect in suspects {
    invariant every subject: Subject {
      lapses.get(subject) == match cause_in(suspects[..at], subject) {
        some(cause) => Lapse { cause, age: 0 }
        none => older.get(subject)
      }
    }

    if suspect.cause() is some(cause) { lapses[suspect.subject()] = Lapse { cause, age: 0 } }
  }

  spec samples = @samples + [suspects]
  prove samples[..samples.size - 1] == @samples

  @lapses = lapses
  @samples = proof_only(@samples + [suspects])
}

// Returns none if the subject wasn't forgotten in any of the required samples.
pub fn Causes.latest(self, subject: Subject) -> Cause? {
  claim result == latest_cause(@samples, @required, subject)

  @lapses.get(subject)?.cause
}

// Returns the cause in the latest of the last `count` samples that has one.
pub spec fn latest_cause(samples: [List<Suspect>], count: Int, subject: Subject) -> Cause? {
  age = samples_since(samples, subject)
  if age < min(count, samples.size) {
    cause_in(samples[samples.size - 1 - age], subject)
  } else {
    none
  }
}
