// Finds the channels that nobody listens to.
import ./finding { Cause, Doubt, Finding }
import ./nesting { Reach }
import ./registrations
import ./sample { Descriptor, Entry, Identity, Sample }

// A channel, as well as one sample can tell it from others. A serial shows which descriptors are
// copies, but it's reused too soon to follow a channel to the next sample, as `finding.Object`
// does.
type Channel = distinct(Identity) | numbered(Identity, serial: Int) | look_alike(Descriptor)

fn channel_of(descriptor: Descriptor) -> Channel {
  if descriptor.kind.is_distinct { return :distinct(descriptor.identity) }
  serial = descriptor.serial else return :look_alike(descriptor)
  :numbered(descriptor.identity, serial)
}

// What an entry does for its object, from the least to the most.
type Hearing = muted | cut_off | disarmed | heard

fn hearing_of(entry: Entry, reach: Reach) -> Hearing {
  if entry.is_disarmed() { return :disarmed }
  if not entry.wants_input() { return :muted }
  if reach.lists.has(entry.registration.list) { :heard } else { :cut_off }
}

// An entry hears its object through whichever descriptor has it now, even if the entry is stale.
// Returns none for an entry on a pipe's writing end, which has the same identity as the other end.
fn channel_heard_by(sample: Sample, entry: Entry) -> Channel? {
  owner = registrations.owner(sample, entry.registration)
    else return :distinct(entry.registration.identity)
  if owner.can_read { channel_of(owner) } else { none }
}

// `writing_ends` has the pipes whose entries we've taken to be for their writing end.
data Listeners { best: Map<Channel, Hearing> = Map(), writing_ends: Set<Identity> = Set() }

fn listeners_in(sample: Sample, reach: Reach) -> Listeners {
  claim every entry in sample.entries {
    if channel_heard_by(sample, entry) is some(channel) {
      result.best.get(channel) is some(best) and Int(best) >= Int(hearing_of(entry, reach))
    }
  }

  claim every channel, _ in result.best {
    any entry in sample.entries { channel_heard_by(sample, entry) == channel }
  }

  var listeners = Listeners {}
  for entry in sample.entries {
    hearing = hearing_of(entry, reach)
    if channel_heard_by(sample, entry) is some(channel) {
      edit best = listeners.best.get_or_insert(channel, hearing)
      if Int(hearing) > Int(best) { best = hearing }
    } else {
      listeners.writing_ends.add(entry.registration.identity)
    }
  }

  listeners
}

// A server inherits these from a shell or a service manager, and seldom reads them. But a daemon
// that has closed them gets those numbers back for its connections.
fn is_standard_stream(sample: Sample, descriptor: Descriptor) -> Bool {
  if sample.socket_of(descriptor) is some(:internet(_)) { return false }
  descriptor.kind is :socket | :pipe | :serial_line | :pseudo_terminal
    and [0, 1, 2].any(number => sample.descriptors.get(number)?.identity == descriptor.identity)
}

// Returns none if the channel is heard, or if its entry is reported as disarmed.
table cause_of(best: Hearing?) -> Cause? {
  none                            => :unregistered
  some(:muted)                    => :muted
  some(:cut_off)                  => :cut_off
  some(:disarmed) or some(:heard) => none
}

fn doubt_about(descriptor: Descriptor, cause: Cause, reach: Reach, listeners: Listeners) -> Doubt? {
  if not descriptor.kind.is_distinct or listeners.writing_ends.has(descriptor.identity) {
    return :look_alike
  }

  if reach.may_miss_a_list { return :hidden_list }
  if cause is not :cut_off { return none }
  if reach.is_guessed { return :unknown_loop }
  if reach.may_hear_others { :moved_list } else { none }
}

fn check(sample: Sample, reach: Reach, listeners: Listeners, descriptor: Descriptor) -> Finding? {
  if not descriptor.kind.is_channel or not descriptor.can_read { return none }
  if is_standard_stream(sample, descriptor) { return none }
  cause = try cause_of(listeners.best.get(channel_of(descriptor)))
  doubt = doubt_about(descriptor, cause, reach, listeners)
  Finding { problem: :forgotten(descriptor, cause), doubt }
}

// Returns the channels that are unheard in this one sample, each under its first descriptor.
pub fn suspects(sample: Sample, reach: Reach) -> List<Finding> {
  // An ordinary file is never forgotten, and only what has an identity of its own certainly is.
  claim every finding in result {
    finding.problem is :forgotten(descriptor, _)
      and descriptor.kind is not :file
      and (descriptor.kind is :socket | :pipe | :serial_line or finding.doubt is not none)
  }

  // Nor is a socket that has an entry for input under its number, in a list that the loop hears.
  claim every finding in result {
    every entry in sample.entries {
      if finding.problem is :forgotten(descriptor, _)
          and descriptor.kind is :socket
          and sample.descriptors.get(entry.registration.number) == descriptor {
        entry.registration.identity != descriptor.identity
          or not entry.wants_input()
          or not reach.lists.has(entry.registration.list)
      }
    }
  }

  // A socket that's in no list is reported, unless it's a standard stream.
  claim every _, socket in sample.descriptors {
    if socket.kind is :socket
        and socket.can_read
        and not is_standard_stream(sample, socket)
        and sample.entries.all(entry => entry.registration.identity != socket.identity) {
      any finding in result { finding.identity() == socket.identity }
    }
  }

  listeners = listeners_in(sample, reach)
  var found = List<Finding>(), done = Set<Channel>()
  for _, descriptor in sample.descriptors {
    invariant every channel in done {
      if channel is :distinct(identity) {
        any finding in found { finding.identity() == identity }
      }
    }

    invariant every number, other in sample.descriptors {
      _rest.has(number)
        or check(sample, reach, listeners, other) is none
        or done.has(channel_of(other))
    }

    finding = check(sample, reach, listeners, descriptor) else continue
    if done.add(channel_of(descriptor)) { found.push(finding) }
  }

  found
}
