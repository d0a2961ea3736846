// What seems wrong in one sample. Only `history` makes a finding of it, once it has lasted.
import ./finding { Cause, Doubt, Fate, Finding, Problem }
import ./sameness { ChannelKey, key_over_time }
import ./sample { Descriptor, Identity, Registration }

// A channel that no loop hears. It has no `cause` while it has a disarmed entry, which is a suspect
// of its own. Its samples are counted for `descriptor`, and it's reported under `lowest_copy`.
pub data UnheardChannel {
  descriptor: Descriptor,
  lowest_copy: Descriptor,
  cause: Cause?,
  doubt: Doubt?,
}

pub type Fault = disarmed | stale(Fate)

// A list can have several entries that /proc shows as the same, so `rank` counts those before it in
// its sample that have the same registration and fault.
pub data FaultyEntry { registration: Registration, fault: Fault, doubt: Doubt?, rank: Int = 0 }

pub type Suspect = channel(UnheardChannel) | entry(FaultyEntry)

// What has to stay the same from sample to sample. It leaves out how the problem shows, since a
// stale entry's number is closed and reused as other connections come and go.
pub type Subject =
  | unheard(ChannelKey)
  | disarmed(Registration, rank: Int)
  | stale(Registration, rank: Int)

pub fn UnheardChannel.finding(self, cause: Cause) -> Finding {
  Finding { problem: :forgotten(@lowest_copy, cause), doubt: @doubt }
}

pub fn FaultyEntry.subject(self) -> Subject {
  match @fault {
    :disarmed => :disarmed(@registration, @rank)
    :stale(_) => :stale(@registration, @rank)
  }
}

pub fn FaultyEntry.finding(self) -> Finding {
  claim result.doubt == @doubt

  problem: Problem = match @fault {
    :disarmed => :disarmed(@registration)
    :stale(fate) => :stale(@registration, fate)
  }

  Finding { problem, doubt: @doubt, rank: @rank }
}

pub fn Suspect.subject(self) -> Subject {
  match self {
    :channel(channel) => :unheard(key_over_time(channel.descriptor))
    :entry(entry) => entry.subject()
  }
}

pub fn Suspect.doubt(self) -> Doubt? {
  match self {
    :channel(channel) => channel.doubt
    :entry(entry) => entry.doubt
  }
}

pub fn Suspect.cause(self) -> Cause? {
  match self {
    :channel(channel) => channel.cause
    :entry(_) => none
  }
}

spec fn Suspect.identity(self) -> Identity {
  match self {
    :channel(channel) => channel.descriptor.identity
    :entry(entry) => entry.registration.identity
  }
}

// Suspects with different identities never add up to a finding.
pub proof fn one_subject_has_one_identity(a: Suspect, b: Suspect) {
  claim if a.subject() == b.subject() { a.identity() == b.identity() }
}

// Two suspects add up just if they're of one sort and for one object, however each of them shows.
pub proof fn one_object_has_one_subject(a: Suspect, b: Suspect) {
  claim (a.subject() == b.subject()) == match (a, b) {
    (:channel(x), :channel(y)) => x.descriptor == y.descriptor
      or (x.descriptor.identity == y.descriptor.identity
        and x.descriptor.kind.is_traceable
        and y.descriptor.kind.is_traceable)
    (:entry(x), :entry(y)) => x.registration == y.registration
      and x.rank == y.rank
      and (x.fault is :disarmed) == (y.fault is :disarmed)
    else => false
  }
}
