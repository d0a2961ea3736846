// What can be wrong with an event loop.
import ./sample { Descriptor, Registration }

// What a registration's number means now. It's `shared` if another entry in the list has the same
// number and identity: those are for different open files, and the number can mean only one.
pub type Fate = closed | reused(Descriptor) | shared

pub type Problem = disarmed(Registration) | stale(Registration, Fate)

pub table Doubt | reason: Str {
  look_alike    | "/proc can't tell this object from others like it"
  earlier       | "it was uncertain in an earlier sample"
}

// It's certain if it has no doubt.
pub data Finding { problem: Problem, doubt: Doubt? = none }

// What has to stay the same from sample to sample. It leaves out how the problem shows, since a
// stale entry's number is closed and reused as other connections come and go.
pub type Subject = disarmed(Registration) | stale(Registration)

pub fn Finding.subject(self) -> Subject {
  match @problem {
    :disarmed(registration) => :disarmed(registration)
    :stale(registration, _) => :stale(registration)
  }
}
