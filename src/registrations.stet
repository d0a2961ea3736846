// Matches the entries in a sample's lists with its descriptors.
import ./finding { Doubt, Fate, Finding }
import ./sample { Descriptor, Entry, Identity, Registration, Sample }

// Returns the descriptor that a registration is for, as far as /proc shows. A list can't hold
// itself, so an entry with the list's own number is for something that had that number earlier.
pub fn owner(sample: Sample, registration: Registration) -> Descriptor? {
  holder = try sample.descriptors.get(registration.number)
  is_same = holder.identity == registration.identity and registration.number != registration.list
  if is_same { holder } else { none }
}

// Returns the identities that may stand for more than one object.
fn look_alikes(sample: Sample) -> Set<Identity> {
  claim every _, descriptor in sample.descriptors {
    descriptor.kind.is_distinct or result.has(descriptor.identity)
  }

  var identities = Set<Identity>()
  for _, descriptor in sample.descriptors {
    if not descriptor.kind.is_distinct { identities.add(descriptor.identity) }
  }

  identities
}

data Slot { list: Int, number: Int, identity: Identity }

fn slot_of(registration: Registration) -> Slot {
  Slot { list: registration.list, number: registration.number, identity: registration.identity }
}

// Returns none if the registration's number still means its object.
fn fate_of(sample: Sample, registration: Registration, has_twin: Bool) -> Fate? {
  holder = sample.descriptors.get(registration.number) else return :closed
  if owner(sample, registration) is none { return :reused(holder) }
  if has_twin { :shared } else { none }
}

// Returns the slots that more than one entry has.
fn twin_slots(sample: Sample) -> Set<Slot> {
  var seen = Set<Slot>(), twins = Set<Slot>()
  for entry in sample.entries {
    slot = slot_of(entry.registration)
    if not seen.add(slot) { twins.add(slot) }
  }

  twins
}

pub fn stale_entries(sample: Sample) -> List<Entry> {
  twins = twin_slots(sample)
  sample.entries.filter(entry => {
    fate_of(sample, entry.registration, twins.has(slot_of(entry.registration))) is not none
  })
}

// Returns what's wrong with the entries in this one sample.
pub fn suspects(sample: Sample) -> List<Finding> {
  claim every finding in result { finding.problem is not :forgotten(_, _) }

  // An entry is stale if its number is closed, or has another identity.
  claim every entry in sample.entries {
    if sample.descriptors.get(entry.registration.number)?.identity != entry.registration.identity {
      any finding in result {
        finding.problem is :stale(found, _) and found == entry.registration
      }
    }
  }

  // No other entry is certainly stale, unless it has its own list's number.
  claim every finding in result {
    if finding.problem is :stale(found, _) and finding.doubt is none {
      sample.descriptors.get(found.number)?.identity != found.identity or found.number == found.list
    }
  }

  // A finding is uncertain if the process has a look-alike with its identity.
  claim every finding in result {
    every _, descriptor in sample.descriptors {
      if not descriptor.kind.is_distinct and descriptor.identity == finding.identity() {
        finding.doubt is not none
      }
    }
  }

  unclear = look_alikes(sample)
  twins = twin_slots(sample)
  var found = List<Finding>()
  for entry in sample.entries {
    registration = entry.registration
    has_twin = twins.has(slot_of(registration))
    doubt: Doubt? = if has_twin or unclear.has(registration.identity) { :look_alike } else { none }
    if entry.is_disarmed() {
      found.push(Finding { problem: :disarmed(registration), doubt })
    }

    if fate_of(sample, registration, has_twin) is some(fate) {
      found.push(Finding { problem: :stale(registration, fate), doubt })
    }
  }

  found
}

// A pipe's two ends have one identity, so an entry that asks for what its descriptor can't do may
// be for the other end.
fn is_uncertain_match(entry: Entry, descriptor: Descriptor) -> Bool {
  if descriptor.kind is :pipe {
    entry.wants_input() != descriptor.can_read and not entry.is_disarmed()
  } else {
    not descriptor.kind.is_distinct
  }
}

// Returns the registrations that seem right, but whose number alone ties them to a descriptor.
pub fn uncertain_matches(sample: Sample) -> List<Registration> {
  sample.entries.filter_map(entry => {
    descriptor = try owner(sample, entry.registration)
    if is_uncertain_match(entry, descriptor) { entry.registration } else { none }
  })
}
