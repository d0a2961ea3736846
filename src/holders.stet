// Finds the descriptor that holds a finding's object open, which shows what that object is.
import ./finding { Finding }
import ./registrations
import ./sample { Descriptor, Identity, Sample }

// `lowest` has the lowest descriptor of each object that has an identity of its own.
pub type Holders { pub readonly sample: read Sample, lowest: Map<Identity, Descriptor> }
  claim every identity: Identity {
    @lowest.get(identity) == holder_among(@sample.descriptors.values(), identity)
  }

spec fn holder_among(descriptors: [Descriptor], identity: Identity) -> Descriptor? {
  descriptors.first_where(
    descriptor => descriptor.kind.is_distinct and descriptor.identity == identity
  )
}

pub spec fn own_object(sample: Sample, finding: Finding) -> Descriptor? {
  // It's never another object that has taken an entry's number, as far as /proc can tell.
  claim if result is some(own) { own.identity == finding.identity() }

  match finding.problem {
    :forgotten(descriptor, _) => descriptor
    :disarmed(entry) if not registrations.has_lost_number(sample.descriptors, entry) =>
      sample.descriptors.get(entry.number)
    :stale(_, :shared) => none
    else => holder_among(sample.descriptors.values(), finding.identity())
  }
}

pub fn Holders.new(sample: Sample) -> Holders {
  claim identical(result.sample, sample)

  descriptors = sample.descriptors.values()
  var lowest = Map<Identity, Descriptor>()
  for at, descriptor in descriptors {
    invariant every identity: Identity {
      lowest.get(identity) == holder_among(descriptors[..at], identity)
    }

    if descriptor.kind.is_distinct and not lowest.has(descriptor.identity) {
      lowest[descriptor.identity] = descriptor
    }
  }

  Holders { sample, lowest }
}

// Returns a descriptor for the finding's own object, and not for what has taken its entry's number.
// Returns none if the sample doesn't show one.
pub fn Holders.behind(self, finding: Finding) -> Descriptor? {
  claim result == own_object(@sample, finding)

  match finding.problem {
    :forgotten(descriptor, _) => descriptor
    :disarmed(registration) =>
      registrations.owner(@sample.descriptors, registration) else @lowest.get(registration.identity)
    :stale(_, :shared) => none
    :stale(registration, _) => @lowest.get(registration.identity)
  }
}
