// What a report can say is wrong with an event loop.
import ./sample { Descriptor, Identity, Registration }

// What a registration's number means now. It's `shared` if another entry in the list has the same
// number and identity: those are for different open files, and the number can mean only one.
pub type Fate = closed | reused(Descriptor) | shared

// Why a channel is forgotten.
pub table Cause | reason: Str {
  unregistered  | "no list has it"
  muted         | "it's registered, but not for input"
  cut_off       | "it's only in a list that the loop doesn't hear"
}

pub type Problem = forgotten(Descriptor, Cause) | disarmed(Registration) | stale(Registration, Fate)

pub table Doubt | reason: Str {
  look_alike    | "/proc can't tell this object from others like it"
  reused_inode  | "different objects may have had this inode in turn"
  hidden_list   | "a stale entry may be for a nested list that has it"
  moved_list    | "an entry that's matched by number alone may be for that list"
  unknown_loop  | "the server may wait on that list itself; name its loops with --loop"
  no_entries    | "no list has an entry, so the process may not use epoll; name its loops with --loop"
  earlier       | "it was uncertain in an earlier sample"
}

// It's certain if it has no doubt. `rank` tells apart the entries of one list that /proc shows as
// the same.
pub data Finding { problem: Problem, doubt: Doubt? = none, rank: Int = 0 }

pub fn Finding.identity(self) -> Identity {
  match @problem {
    :forgotten(descriptor, _) => descriptor.identity
    :disarmed(registration) | :stale(registration, _) => registration.identity
  }
}
