// Finds the channels that nobody listens to.
import ./finding { Cause, Doubt, Finding, Object, object_of }
import ./registrations
import ./sample { Descriptor, Entry, Identity, Sample }

// What an entry does for its object, from the least to the most.
type Hearing = muted | disarmed | heard

fn hearing_of(entry: Entry) -> Hearing {
  if entry.is_disarmed() { return :disarmed }
  if entry.wants_input() { :heard } else { :muted }
}

// An entry hears its object through whichever descriptor has it now, even if the entry is stale.
// Returns none for an entry on a pipe's writing end, which has the same identity as the other end.
fn object_heard_by(sample: Sample, entry: Entry) -> Object? {
  owner = registrations.owner(sample, entry.registration)
    else return :distinct(entry.registration.identity)
  if owner.can_read { object_of(owner) } else { none }
}

// `writing_ends` has the pipes whose entries we've taken to be for their writing end.
data Listeners { best: Map<Object, Hearing> = Map(), writing_ends: Set<Identity> = Set() }

fn listeners_in(sample: Sample) -> Listeners {
  var listeners = Listeners {}
  for entry in sample.entries {
    hearing = hearing_of(entry)
    if object_heard_by(sample, entry) is some(object) {
      edit best = listeners.best.get_or_insert(object, hearing)
      if Int(hearing) > Int(best) { best = hearing }
    } else {
      listeners.writing_ends.add(entry.registration.identity)
    }
  }

  listeners
}

// A server inherits these from a shell or a service manager, and seldom reads them.
fn is_standard_stream(sample: Sample, descriptor: Descriptor) -> Bool {
  descriptor.kind is :socket | :pipe | :serial_line | :pseudo_terminal
    and [0, 1, 2].any(number => sample.descriptors.get(number)?.identity == descriptor.identity)
}

// Returns none if the channel is heard, or if its entry is reported as disarmed.
table cause_of(best: Hearing?) -> Cause? {
  none                            => :unregistered
  some(:muted)                    => :muted
  some(:disarmed) or some(:heard) => none
}

fn check(sample: Sample, listeners: Listeners, descriptor: Descriptor) -> Finding? {
  if not descriptor.kind.is_channel or not descriptor.can_read { return none }
  if is_standard_stream(sample, descriptor) { return none }
  cause = try cause_of(listeners.best.get(object_of(descriptor)))
  is_unclear = not descriptor.kind.is_distinct or listeners.writing_ends.has(descriptor.identity)
  Finding {
    problem: :forgotten(descriptor, cause),
    doubt: if is_unclear { :look_alike } else { none },
  }
}

// Returns the channels that are unheard in this one sample, each under its first descriptor.
pub fn suspects(sample: Sample) -> List<Finding> {
  listeners = listeners_in(sample)
  var found = List<Finding>(), done = Set<Object>()
  for _, descriptor in sample.descriptors {
    finding = check(sample, listeners, descriptor) else continue
    if done.add(object_of(descriptor)) { found.push(finding) }
  }

  found
}
