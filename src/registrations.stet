// Matches the entries in a sample's lists with its descriptors.
import ./finding { Doubt, Fate }
import ./sample { Descriptor, Descriptors, Entry, Identity, Look, Registration, Sample }
import ./suspect { Fault, FaultyEntry }

// Returns the descriptor that a registration is for, as far as /proc shows. A list can't hold
// itself, so an entry with the list's own number is for something that had that number earlier.
pub fn owner(descriptors: Descriptors, registration: Registration) -> Descriptor? {
  holder = try descriptors.get(registration.number)
  is_same = holder.identity == registration.identity and registration.number != registration.list
  if is_same { holder } else { none }
}

// Whether input on the entry's object wakes its list. One that has lost its number doesn't show
// that object's kind.
pub fn is_for_input(descriptors: Descriptors, entry: Entry) -> Bool {
  entry.wants_input(owner(descriptors, entry.registration)?.kind)
}

// Whether the registration's number is closed, or is plainly another object's.
pub spec fn has_lost_number(descriptors: Descriptors, registration: Registration) -> Bool {
  descriptors.get(registration.number)?.identity != registration.identity
    or registration.number == registration.list
}

// Whether two of its list's entries have its number and identity.
pub spec fn is_twin(entries: [Entry], registration: Registration) -> Bool {
  count_in(entries, slot_of(registration)) >= 2
}

pub spec fn is_stale(sample: Sample, registration: Registration) -> Bool {
  is_twin(sample.entries, registration)
    or (has_lost_number(sample.descriptors, registration) and not sample.passing.has(registration))
}

pub spec fn has_look_alike(sample: Sample, identity: Identity) -> Bool {
  any _, descriptor in sample.descriptors {
    not descriptor.kind.is_distinct and descriptor.identity == identity
  }
}

// Returns the identities that may stand for more than one object.
fn look_alikes(sample: Sample) -> Set<Identity> {
  claim every _, descriptor in sample.descriptors {
    descriptor.kind.is_distinct or result.has(descriptor.identity)
  }

  claim every identity in result { has_look_alike(sample, identity) }

  var identities = Set<Identity>()
  for _, descriptor in sample.descriptors {
    if not descriptor.kind.is_distinct { identities.add(descriptor.identity) }
  }

  identities
}

spec fn has_serial_line(sample: Sample, identity: Identity) -> Bool {
  any _, descriptor in sample.descriptors {
    descriptor.kind is :serial_line and descriptor.identity == identity
  }
}

// Whether the identity may have been another object's a sample ago. A serial line is the same line
// however often it's opened.
pub spec fn may_have_changed_hands(sample: Sample, identity: Identity) -> Bool {
  sample.may_reuse(identity) and not has_serial_line(sample, identity)
}

fn serial_lines(sample: Sample) -> Set<Identity> {
  claim every identity: Identity { result.has(identity) == has_serial_line(sample, identity) }

  var identities = Set<Identity>()
  for _, descriptor in sample.descriptors {
    if descriptor.kind is :serial_line { identities.add(descriptor.identity) }
  }

  identities
}

// A list has one entry for each of these, unless it has twins.
pub data Slot { list: Int, number: Int, identity: Identity }

pub fn slot_of(registration: Registration) -> Slot {
  claim result.list == registration.list and result.number == registration.number
  claim result.identity == registration.identity

  Slot { list: registration.list, number: registration.number, identity: registration.identity }
}

// Returns none unless the registration is stale. Twins show in one reading of one list, which the
// server can't change meanwhile, so they're never just passing.
fn fate_of(sample: Sample, registration: Registration, has_twin: Bool) -> Fate? {
  if not has_twin and sample.passing.has(registration) { return none }
  holder = sample.descriptors.get(registration.number) else return :closed
  if owner(sample.descriptors, registration) is none { return :reused(holder) }
  if has_twin { :shared } else { none }
}

spec fn count_in(entries: [Entry], slot: Slot) -> Int {
  entries.count(entry => slot_of(entry.registration) == slot)
}

// Returns the slots that more than one entry has.
fn twin_slots(entries: [Entry]) -> Set<Slot> {
  claim every registration: Registration {
    result.has(slot_of(registration)) == is_twin(entries, registration)
  }

  var seen = Set<Slot>(), twins = Set<Slot>()
  for at, entry in entries {
    invariant every slot: Slot {
      seen.has(slot) == (count_in(entries[..at], slot) >= 1)
        and twins.has(slot) == (count_in(entries[..at], slot) >= 2)
    }

    slot = slot_of(entry.registration)
    if not seen.add(slot) { twins.add(slot) }
  }

  twins
}

pub fn stale_entries(sample: Sample) -> List<Entry> {
  claim result == sample.entries.filter(entry => is_stale(sample, entry.registration))

  twins = twin_slots(sample.entries)
  sample.entries.filter(entry => {
    fate_of(sample, entry.registration, twins.has(slot_of(entry.registration))) is not none
  })
}

// Whether the look has the entry, and shows it stale. One look can't tell if it's just passing.
pub spec fn seems_stale(look: Look, registration: Registration) -> Bool {
  (is_twin(look.entries, registration) or has_lost_number(look.descriptors, registration))
    and any entry in look.entries { entry.registration == registration }
}

pub fn seemingly_stale(look: Look) -> Set<Registration> {
  claim every registration: Registration {
    result.has(registration) == seems_stale(look, registration)
  }

  twins = twin_slots(look.entries)
  stale = look.entries.filter(entry => {
    twins.has(slot_of(entry.registration)) or owner(look.descriptors, entry.registration) is none
  })

  Set.of(stale.map(entry => entry.registration))
}

// Whether /proc can't tell the entry from another, or its object from another.
pub spec fn is_unclear(sample: Sample, registration: Registration) -> Bool {
  is_twin(sample.entries, registration) or has_look_alike(sample, registration.identity)
}

// What casts doubt on a sample's entries.
pub type Doubts {
  pub readonly sample: read Sample,
  twins: Set<Slot>,
  look_alikes: Set<Identity>,
  serial_lines: Set<Identity>,
}
  claim every registration: Registration {
    @twins.has(slot_of(registration)) == is_twin(@sample.entries, registration)
  }
  claim every identity: Identity {
    @look_alikes.has(identity) == has_look_alike(@sample, identity)
  }
  claim every identity: Identity {
    @serial_lines.has(identity) == has_serial_line(@sample, identity)
  }

pub fn Doubts.new(sample: Sample) -> Doubts {
  claim identical(result.sample, sample)

  Doubts {
    sample,
    twins: twin_slots(sample.entries),
    look_alikes: look_alikes(sample),
    serial_lines: serial_lines(sample),
  }
}

// Returns the doubt that a finding about the entry would have.
pub fn Doubts.about(self, registration: Registration) -> Doubt? {
  claim (result == :look_alike) == is_unclear(@sample, registration)
  claim (result is not none)
    == (is_unclear(@sample, registration) or may_have_changed_hands(@sample, registration.identity))

  identity = registration.identity
  if @twins.has(slot_of(registration)) or @look_alikes.has(identity) { return :look_alike }
  if @sample.may_reuse(identity) and not @serial_lines.has(identity) { :reused_inode } else { none }
}

spec fn has_fate(sample: Sample, registration: Registration, fate: Fate) -> Bool {
  holder = sample.descriptors.get(registration.number)
  match fate {
    :closed => holder is none
    :reused(newcomer) => holder == newcomer and has_lost_number(sample.descriptors, registration)
    :shared => is_twin(sample.entries, registration)
      and not has_lost_number(sample.descriptors, registration)
  }
}

pub spec fn is_true_of(sample: Sample, entry: Entry, suspect: FaultyEntry) -> Bool {
  registration = entry.registration
  has_doubt =
    is_unclear(sample, registration) or may_have_changed_hands(sample, registration.identity)
  suspect.registration == registration
    and (suspect.doubt is not none) == has_doubt
    and match suspect.fault {
      :disarmed => entry.is_disarmed()
      :stale(fate) => is_stale(sample, registration) and has_fate(sample, registration, fate)
    }
}

// All that /proc shows of a faulty entry.
data Appearance { registration: Registration, fault: Fault }

fn appearance_of(suspect: FaultyEntry) -> Appearance {
  Appearance { registration: suspect.registration, fault: suspect.fault }
}

// Gives each suspect its rank, so that equal ones each have a streak of their own.
fn ranked(unranked: [FaultyEntry]) -> List<FaultyEntry> {
  claim result.size == unranked.size
  claim every at, suspect in unranked {
    appearance_of(result[at]) == appearance_of(suspect)
      and result[at].doubt == suspect.doubt
      and result[at].rank
        == unranked[..at].count(earlier => appearance_of(earlier) == appearance_of(suspect))
  }

  claim every suspect in unranked {
    any kept in result { appearance_of(kept) == appearance_of(suspect) }
  }

  claim every kept in result {
    any suspect in unranked {
      appearance_of(kept) == appearance_of(suspect) and kept.doubt == suspect.doubt
    }
  }

  claim every at, suspect in result {
    every earlier in result[..at] {
      appearance_of(earlier) != appearance_of(suspect) or earlier.rank < suspect.rank
    }
  }

  var counts = Map<Appearance, Int>(), found = List<FaultyEntry>()
  for at, suspect in unranked {
    invariant every appearance: Appearance {
      (counts.get(appearance) else 0)
        == unranked[..at].count(earlier => appearance_of(earlier) == appearance)
    }

    invariant every earlier in found { earlier.rank < (counts.get(appearance_of(earlier)) else 0) }

    found.push(FaultyEntry { ..suspect, rank: counts.get(appearance_of(suspect)) else 0 })
    counts.increment(appearance_of(suspect))
  }

  found
}

// Returns what's wrong with the entries in this one sample.
pub fn suspects(sample: Sample) -> List<FaultyEntry> {
  // Each entry that's disarmed or stale is found.
  claim every entry in sample.entries {
    if entry.is_disarmed() {
      any suspect in result {
        suspect.registration == entry.registration and suspect.fault is :disarmed
      }
    }
  }

  claim every entry in sample.entries {
    if is_stale(sample, entry.registration) {
      any suspect in result {
        suspect.registration == entry.registration and suspect.fault is :stale(_)
      }
    }
  }

  // No other is, and a suspect is certain unless there's a twin, a look-alike or a reused inode.
  claim every suspect in result {
    any entry in sample.entries { is_true_of(sample, entry, suspect) }
  }

  // No two of them are ever taken for one.
  claim every at, suspect in result {
    every earlier in result[..at] { earlier.subject() != suspect.subject() }
  }

  doubts = Doubts(sample)
  var found = List<FaultyEntry>()
  for at, entry in sample.entries {
    invariant every suspect in found {
      any done in sample.entries { is_true_of(sample, done, suspect) }
    }

    invariant every done in sample.entries[..at] {
      if is_stale(sample, done.registration) {
        any suspect in found {
          suspect.registration == done.registration and suspect.fault is :stale(_)
        }
      }
    }

    registration = entry.registration
    has_twin = doubts.twins.has(slot_of(registration))
    doubt = doubts.about(registration)
    if entry.is_disarmed() {
      found.push(FaultyEntry { registration, fault: :disarmed, doubt })
    }

    if fate_of(sample, registration, has_twin) is some(fate) {
      found.push(FaultyEntry { registration, fault: :stale(fate), doubt })
    }
  }

  ranked(found)
}

// A pipe's two ends have one identity, so an entry that asks for what its descriptor can't do may
// be for the other end.
fn is_uncertain_match(entry: Entry, descriptor: Descriptor) -> Bool {
  if descriptor.kind is :pipe {
    entry.wants_input(:pipe) != descriptor.can_read and not entry.is_disarmed()
  } else {
    not descriptor.kind.is_distinct
  }
}

// Returns the registrations that seem right, but whose number alone ties them to a descriptor.
pub fn uncertain_matches(sample: Sample) -> List<Registration> {
  // No entry is silently taken for a look-alike's.
  claim every entry in sample.entries {
    if sample.descriptors.get(entry.registration.number) is some(holder)
        and holder.kind is not :socket | :pipe | :serial_line | :file | :folder {
      has_lost_number(sample.descriptors, entry.registration) or result.has(entry.registration)
    }
  }

  sample.entries.filter_map(entry => {
    descriptor = try owner(sample.descriptors, entry.registration)
    if is_uncertain_match(entry, descriptor) { entry.registration } else { none }
  })
}
