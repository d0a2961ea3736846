// What can be wrong with an event loop.
import ./sample { Descriptor, Identity, Registration }

// What a registration's number means now. It's `shared` if another entry in the list has the same
// number and identity: those are for different open files, and the number can mean only one.
pub type Fate = closed | reused(Descriptor) | shared

// Why a channel isn't heard. `disarmed` is only ever a suspect's cause. It keeps the channel's
// count going, and what's reported is its entry, or else the cause that it had in another sample.
pub table Cause | reason: Str {
  unregistered  | "no list has it"
  muted         | "it's registered, but not for input"
  cut_off       | "it's only in a list that the loop doesn't hear"
  disarmed      | "its entry fired once and hasn't been rearmed"
}

pub type Problem = forgotten(Descriptor, Cause) | disarmed(Registration) | stale(Registration, Fate)

pub table Doubt | reason: Str {
  look_alike    | "/proc can't tell this object from others like it"
  reused_inode  | "different objects may have had this inode in turn"
  hidden_list   | "a stale entry may be for a nested list that has it"
  moved_list    | "an entry that's matched by number alone may be for that list"
  unknown_loop  | "the server may wait on that list itself; name its loops with --loop"
  no_entries    | "no list has an entry, so the process may not use epoll; name its loops with --loop"
  earlier       | "it was uncertain in an earlier sample"
}

// It's certain if it has no doubt. A list can have several entries that /proc shows as the same, so
// `rank` counts the findings before it in its sample that have the same problem. If it's about
// a named copy of a forgotten channel, `copy_of` is the lower number that it's reported under.
pub data Finding { problem: Problem, doubt: Doubt? = none, rank: Int = 0, copy_of: Int? = none }

// A channel, as well as it can be told from others. One that has an identity of its own stays the
// same if it moves to another number. For the rest, all that's known of the descriptor has to do.
// That goes for a named folder too, or its samples could add up with those of a named pipe.
pub type Object = distinct(Identity) | look_alike(Descriptor)

pub fn object_of(descriptor: Descriptor) -> Object {
  if descriptor.kind is :folder { return :look_alike(descriptor) }
  if descriptor.kind.is_distinct { :distinct(descriptor.identity) } else { :look_alike(descriptor) }
}

// What has to stay the same from sample to sample. It leaves out how the problem shows, since a
// stale entry's number is closed and reused as other connections come and go.
pub type Subject =
  | forgotten(Object)
  | disarmed(Registration, rank: Int)
  | stale(Registration, rank: Int)

pub fn Finding.subject(self) -> Subject {
  match @problem {
    :forgotten(descriptor, _) => :forgotten(object_of(descriptor))
    :disarmed(registration) => :disarmed(registration, @rank)
    :stale(registration, _) => :stale(registration, @rank)
  }
}

// Returns none unless it's about a channel that's forgotten, and not just disarmed.
pub fn Finding.cause(self) -> Cause? {
  if @problem is :forgotten(_, cause) and cause is not :disarmed { cause } else { none }
}

pub fn Finding.identity(self) -> Identity {
  match @problem {
    :forgotten(descriptor, _) => descriptor.identity
    :disarmed(registration) | :stale(registration, _) => registration.identity
  }
}

// Problems with objects of different identities never add up to a finding.
pub proof fn one_subject_has_one_identity(a: Finding, b: Finding) {
  claim if a.subject() == b.subject() { a.identity() == b.identity() }
}

// Two problems add up just if they're of one sort and for one object, however each of them shows.
pub proof fn one_object_has_one_subject(a: Finding, b: Finding) {
  claim match (a.problem, b.problem) {
    (:forgotten(x, _), :forgotten(y, _)) => (a.subject() == b.subject())
      == (x == y
        or (x.identity == y.identity
          and x.kind is :socket | :pipe | :serial_line | :file
          and y.kind is :socket | :pipe | :serial_line | :file))
    (:disarmed(x), :disarmed(y)) | (:stale(x, _), :stale(y, _)) =>
      (a.subject() == b.subject()) == (x == y and a.rank == b.rank)
    else => a.subject() != b.subject()
  }
}
