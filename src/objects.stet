// Finds the descriptor that shows what a finding is about.
import ./finding { Finding }
import ./registrations
import ./sample { Descriptor, Identity, Sample }

// `holders` has the lowest descriptor of each object that has an identity of its own.
pub type Objects { sample: read Sample, holders: Map<Identity, Descriptor> }

pub fn Objects.new(sample: Sample) -> Objects {
  var holders = Map<Identity, Descriptor>()
  for _, descriptor in sample.descriptors {
    if descriptor.kind.is_distinct and not holders.has(descriptor.identity) {
      holders[descriptor.identity] = descriptor
    }
  }

  Objects { sample, holders }
}

// Returns a descriptor for the finding's own object, and not for what has taken its entry's number.
// Returns none if the sample doesn't show one.
pub fn Objects.behind(self, finding: Finding) -> Descriptor? {
  match finding.problem {
    :forgotten(descriptor, _) => descriptor
    :disarmed(registration) =>
      registrations.owner(@sample, registration) else @holders.get(registration.identity)
    :stale(_, :shared) => none
    :stale(registration, _) => @holders.get(registration.identity)
  }
}
