// Takes a sample's further looks. /proc shows one list or descriptor at a time, so a first look can
// show a fault that never existed at any one moment. A real one is still there at each further
// look.
import ./channels
import ./descriptors { Mounts, read_into }
import ./process { Reader }
import ./registrations { Slot, is_for_input, is_stale, is_twin, owner, seems_stale, slot_of }
import ./sample { Descriptors, Entry, Identity, Look, Registration, Sample }

// Returns how many further looks a sample may take, if it has this many descriptors or entries.
// Each is slow on a large server. It goes by size and not by time, so that a loaded host gets as
// many.
fn most_looks(size: Int) -> Int { (50_000 / max(size, 1)).clamp(2, 10) }

expect [0, 5_000, 10_000, 19_000, 1_000_000].map(size => most_looks(size)) == [10, 10, 5, 2, 2]

// Reads the descriptor if a stat, which is much quicker, shows something new at its number. A list
// is left alone, or it would have each entry twice.
fn refresh(edit look: Look, reader: Reader, number: Int, mounts: Mounts) {
  known = look.descriptors.get(number)
  if known?.kind == :list { return }

  // Thousands of stale entries may have closed numbers, and making sure of each at every look would
  // be slow. One that wrongly seems closed just stays as the sample has it.
  is_new = (reader.stat_once(number) is some(stat) and stat.identity != known?.identity) catch _ {
    true
  }

  if is_new { read_into(edit look, reader, number, mounts) }
}

// Reads any descriptors that aren't `known`, and then `lists` in order. A `stale` entry's number is
// tried just before those and just after, so that only a very brief entry can be seen without its
// descriptor. The other descriptors are taken to be as they were.
fn take_look(
  reader: Reader,
  mounts: Mounts,
  known: Descriptors,
  stale: [Entry],
  lists: [Int],
) -> Look {
  var look = Look { descriptors: known }
  for number in reader.numbers() {
    if not known.has(number) { read_into(edit look, reader, number, mounts) }
  }

  for entry in stale {
    refresh(edit look, reader, entry.registration.number, mounts)
  }

  for number in lists { read_into(edit look, reader, number, mounts) }

  // One of these numbers may be a new list, which brings more entries.
  var at = 0
  while at < look.entries.size {
    registration = look.entries[at].registration
    if owner(look.descriptors, registration) is none {
      refresh(edit look, reader, registration.number, mounts)
    }

    at += 1
  }

  look
}

// Whether the entry could lead a loop to one of the `unheard` channels.
fn may_hear(open: Descriptors, unheard: Set<Identity>, entry: Entry) -> Bool {
  is_for_input(open, entry)
    and (unheard.has(entry.registration.identity) or owner(open, entry.registration)?.kind == :list)
}

// Adds the lists that a further look has found, and the entries that may hear those channels. Each
// takes the place of any with its list, number and identity, or the two would pass for twins.
fn add_listeners(edit sample: Sample, look: Look, unheard: Set<Identity>) {
  var listening = Set<Slot>(), found = Set<Slot>()
  for entry in sample.entries {
    if may_hear(sample.descriptors, unheard, entry) { listening.add(slot_of(entry.registration)) }
  }

  for entry in look.entries {
    slot = slot_of(entry.registration)
    is_new_list = sample.descriptors.get(slot.list)?.kind != :list
    if is_new_list or (may_hear(look.descriptors, unheard, entry) and not listening.has(slot)) {
      found.add(slot)
    }
  }

  sample.entries.retain(entry => not found.has(slot_of(entry.registration)))
  sample.entries.append(look.entries.filter(entry => found.has(slot_of(entry.registration))))
  for number, descriptor in look.descriptors {
    if descriptor.kind is :list { sample.descriptors[number] = descriptor }
  }
}

spec fn shows_stale(sample: Sample, registration: Registration) -> Bool {
  is_stale(sample, registration)
    and any entry in sample.entries { entry.registration == registration }
}

fn stale_registrations(sample: Sample) -> Set<Registration> {
  claim every registration: Registration {
    result.has(registration) == shows_stale(sample, registration)
  }

  Set.of(registrations.stale_entries(sample).map(entry => entry.registration))
}

// Takes each stale entry to be passing, unless it was stale `before` and is so `again`.
fn mark_passing(edit sample: Sample, before: Set<Registration>, again: Set<Registration>) {
  claim identical(sample, Sample { ..old sample, passing: sample.passing })
  claim every registration: Registration {
    shows_stale(sample, registration)
      == (shows_stale(old sample, registration)
        and (is_twin(sample.entries, registration)
          or (before.has(registration) and again.has(registration))))
  }

  sample.passing.add_all(stale_registrations(sample).difference(before.intersection(again)))
}

// Corrects the sample by a further look.
fn settle(edit sample: Sample, look: Look, unheard: Set<Identity>) {
  // Twins apart, nothing stays stale that the look doesn't bear out, and nothing new becomes so.
  claim every registration: Registration {
    if shows_stale(sample, registration) and not is_twin(sample.entries, registration) {
      shows_stale(old sample, registration) and seems_stale(look, registration)
    }
  }

  before = stale_registrations(sample)
  add_listeners(edit sample, look, unheard)
  mark_passing(edit sample, before, registrations.seemingly_stale(look))
}

// Corrects the sample by further looks, until nothing seems unheard or stale, or it has had the
// most.
pub fn look_again(
  edit sample: Sample,
  reader: Reader,
  mounts: Mounts,
  loops: [Int],
  named: Set<Int>,
) {
  for turn in 0..most_looks(max(sample.descriptors.size, sample.entries.size)) {
    unheard = channels.unheard_identities(sample, loops, named)
    stale = registrations.stale_entries(sample)
    if unheard.is_empty() and stale.is_empty() { return }

    // A server that hands a connection to and fro could keep in step with any one order.
    lists = if turn % 2 == 0 { sample.lists().reversed() } else { sample.lists() }
    look = take_look(reader, mounts, sample.descriptors, stale, lists)
    settle(edit sample, look, unheard)
  }
}
