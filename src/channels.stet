// Finds the channels that nobody listens to.
part proofs/channels

import ./finding { Cause, Doubt }
import ./nesting { Reach, is_heard, may_be_heard, may_have_lost_a_list, surely_uses_epoll }
import ./registrations
import ./sameness { ChannelKey, key_in_sample }
import ./sample { Descriptor, Entry, Identity, Kind, Sample }
import ./suspect { UnheardChannel }

// What an entry does for its object, from the least to the most.
type Hearing = muted | cut_off | heard

fn hearing_of(sample: Sample, entry: Entry, reach: Reach) -> Hearing {
  if not registrations.is_for_input(sample.descriptors, entry) { return :muted }
  if reach.lists.has(entry.registration.list) { :heard } else { :cut_off }
}

// An entry hears its object through whichever descriptor has it now, even if the entry is stale.
// Returns none for an entry on a pipe's writing end, which has the same identity as the other end.
fn channel_heard_by(sample: Sample, entry: Entry) -> ChannelKey? {
  owner = registrations.owner(sample.descriptors, entry.registration)
    else return :identity(entry.registration.identity)
  if owner.can_read { key_in_sample(owner) } else { none }
}

// `unclear` has the identities with an entry that we've taken to be for something else, such as a
// pipe's writing end, or with a disarmed one that /proc can't tell from others.
data Listeners {
  best: Map<ChannelKey, Hearing> = Map(),
  disarmed: Set<ChannelKey> = Set(),
  unclear: Set<Identity> = Set(),
}

fn listeners_in(sample: Sample, reach: Reach) -> Listeners {
  claim every entry in sample.entries {
    if channel_heard_by(sample, entry) is some(channel) {
      result.best.get(channel) is some(best) and Int(best) >= Int(hearing_of(sample, entry, reach))
    }
  }

  claim every channel, best in result.best {
    any entry in sample.entries {
      channel_heard_by(sample, entry) == channel and hearing_of(sample, entry, reach) == best
    }
  }

  claim every channel: ChannelKey {
    result.disarmed.has(channel) == any entry in sample.entries {
      channel_heard_by(sample, entry) == channel and entry.is_disarmed()
    }
  }

  claim every identity: Identity {
    result.unclear.has(identity) == any entry in sample.entries {
      entry.registration.identity == identity
        and (channel_heard_by(sample, entry) != :identity(identity)
          or is_unclearly_disarmed(sample, entry))
    }
  }

  doubts = registrations.Doubts(sample)
  var listeners = Listeners {}
  for entry in sample.entries {
    hearing = hearing_of(sample, entry, reach)
    identity = entry.registration.identity
    heard = channel_heard_by(sample, entry)
    is_doubtful = entry.is_disarmed() and doubts.about(entry.registration) == :look_alike
    if heard != :identity(identity) or is_doubtful { listeners.unclear.add(identity) }
    channel = heard else continue
    if entry.is_disarmed() { listeners.disarmed.add(channel) }
    edit best = listeners.best.get_or_insert(channel, hearing)
    if Int(hearing) > Int(best) { best = hearing }
  }

  listeners
}

// A server inherits these from a shell or a service manager, and seldom reads them. But a daemon
// that has closed them gets those numbers back for its connections.
fn is_standard_stream(sample: Sample, descriptor: Descriptor) -> Bool {
  // Nothing is let off that the sample can tell from those three, other than by its number.
  claim if result {
    any number in 0..3 {
      sample.descriptors.get(number) is some(stream)
        and descriptor == Descriptor { ..stream, number: descriptor.number }
    }
  }

  if descriptor.is_network or sample.socket_of(descriptor) is some(:internet(_)) { return false }
  descriptor.kind is :socket | :pipe | :serial_line | :pseudo_terminal
    and [0, 1, 2].any(
      number => sample.descriptors.get(number) == Descriptor { ..descriptor, number }
    )
}

// Whether the descriptor is a connection even if the user doesn't name it.
fn counts_unnamed(sample: Sample, descriptor: Descriptor) -> Bool {
  descriptor.kind.is_channel and not is_standard_stream(sample, descriptor)
}

// No name makes a connection of a list, or of what may be an ordinary file.
fn counts_by_name(named: Set<Int>, descriptor: Descriptor) -> Bool {
  named.has(descriptor.number) and descriptor.kind is not :list | :file | :refused_stat
}

// Returns none if the channel is heard.
table cause_of(best: Hearing?) -> Cause? {
  some(:heard)   => none
  some(:cut_off) => :cut_off
  some(:muted)   => :muted
  none           => :unregistered
}

fn doubt_about(
  sample: Sample,
  descriptor: Descriptor,
  reach: Reach,
  listeners: Listeners,
) -> Doubt? {
  if not descriptor.kind.is_distinct or listeners.unclear.has(descriptor.identity) {
    return :look_alike
  }

  // A folder is in a file system, even if that's no longer mounted.
  if descriptor.kind is :folder { return :reused_inode }
  if descriptor.kind is not :serial_line and sample.may_reuse(descriptor.identity) {
    return :reused_inode
  }

  if reach.may_miss_a_list { return :hidden_list }
  if reach.is_guessed and sample.entries.is_empty() { return :no_entries }
  if listeners.best.get(key_in_sample(descriptor)) != :cut_off { return none }
  if reach.is_guessed { return :unknown_loop }
  if reach.may_hear_others { :moved_list } else { none }
}

fn check(
  sample: Sample,
  named: Set<Int>,
  reach: Reach,
  listeners: Listeners,
  descriptor: Descriptor,
) -> UnheardChannel? {
  if not descriptor.can_read { return none }
  if not counts_unnamed(sample, descriptor) and not counts_by_name(named, descriptor) {
    return none
  }

  channel = key_in_sample(descriptor)
  cause = try cause_of(listeners.best.get(channel))
  UnheardChannel {
    descriptor,
    lowest_copy: descriptor,
    cause: if listeners.disarmed.has(channel) { none } else { cause },
    doubt: doubt_about(sample, descriptor, reach, listeners),
  }
}

// Whether the sample shows that two descriptors are for one channel.
pub spec fn is_same_channel(a: Descriptor, b: Descriptor) -> Bool {
  a.identity == b.identity
    and a.kind.is_distinct == b.kind.is_distinct
    and (a.kind.is_distinct
      or a == b
      or (a.kind == b.kind and a.serial is not none and a.serial == b.serial))
}

// Whether the entry is for the channel, under this descriptor, a copy, or a number that it once
// had.
pub spec fn is_for(sample: Sample, entry: Entry, channel: Descriptor) -> Bool {
  if registrations.has_lost_number(sample.descriptors, entry.registration) {
    return channel.kind.is_distinct and channel.identity == entry.registration.identity
  }

  sample.descriptors.get(entry.registration.number) is some(holder)
    and holder.can_read
    and is_same_channel(holder, channel)
}

pub spec fn is_connection(sample: Sample, named: Set<Int>, descriptor: Descriptor) -> Bool {
  if not descriptor.can_read or descriptor.kind is :list | :file | :refused_stat { return false }
  named.has(descriptor.number)
    or (descriptor.kind is not :folder | :device | :other
      and not is_standard_stream(sample, descriptor))
}

// Whether it's a connection that no loop hears.
pub spec fn is_unheard(sample: Sample, loops: [Int], named: Set<Int>, channel: Descriptor) -> Bool {
  is_connection(sample, named, channel) and every entry in sample.entries {
    not (is_for(sample, entry, channel)
      and entry.wants_input(channel.kind)
      and is_heard(sample, loops, entry.registration.list))
  }
}

spec fn is_disarmed(sample: Sample, channel: Descriptor) -> Bool {
  any entry in sample.entries { is_for(sample, entry, channel) and entry.is_disarmed() }
}

// Returns why an unheard channel is forgotten, or none if it's disarmed instead.
spec fn cause_for(sample: Sample, channel: Descriptor) -> Cause? {
  if is_disarmed(sample, channel) { return none }
  if every entry in sample.entries { not is_for(sample, entry, channel) } { return :unregistered }
  has_input_entry = any entry in sample.entries {
    is_for(sample, entry, channel) and entry.wants_input(channel.kind)
  }

  if has_input_entry { :cut_off } else { :muted }
}

// Whether anything could be hearing the channel, whatever the entries' numbers once meant.
pub spec fn may_be_listened_to(sample: Sample, loops: [Int], channel: Descriptor) -> Bool {
  may_have_lost_a_list(sample, loops) or any entry in sample.entries {
    entry.registration.identity == channel.identity
      and entry.wants_input(channel.kind)
      and may_be_heard(sample, loops, entry.registration.list)
  }
}

// Whether a channel with this identity in another sample is sure to be this one.
pub spec fn is_unmistakable(sample: Sample, channel: Descriptor) -> Bool {
  channel.kind is :serial_line
    or (channel.kind is :socket | :pipe and not sample.may_reuse(channel.identity))
}

// Whether the sample allows the channel to be called certainly forgotten.
spec fn may_be_certain(sample: Sample, loops: [Int], channel: Descriptor) -> Bool {
  surely_uses_epoll(sample, loops)
    and is_unmistakable(sample, channel)
    and not may_be_listened_to(sample, loops, channel)
}

spec fn is_unclearly_disarmed(sample: Sample, entry: Entry) -> Bool {
  entry.is_disarmed() and registrations.is_unclear(sample, entry.registration)
}

// Whether an entry has the channel's identity, but isn't plainly for it.
spec fn has_unclear_entry(sample: Sample, channel: Descriptor) -> Bool {
  any entry in sample.entries {
    entry.registration.identity == channel.identity
      and (not is_for(sample, entry, channel) or is_unclearly_disarmed(sample, entry))
  }
}

// Whether the sample shows the channel unheard for that cause, and beyond doubt if it has none.
pub spec fn is_true_of(
  sample: Sample,
  loops: [Int],
  named: Set<Int>,
  suspect: UnheardChannel,
) -> Bool {
  channel = suspect.descriptor
  sample.descriptors.values().has(channel)
    and is_unheard(sample, loops, named, channel)
    and suspect.cause == cause_for(sample, channel)
    and (suspect.doubt is not none or may_be_certain(sample, loops, channel))
}

// The descriptors that are reported as one. Those that count only by name are kept apart, so that
// they never take another's place. They go by kind too, since a folder can have a pipe's identity.
type Copies = unnamed(ChannelKey) | named(Kind, ChannelKey)

fn copies_of(sample: Sample, descriptor: Descriptor) -> Copies {
  key = key_in_sample(descriptor)
  if counts_unnamed(sample, descriptor) { :unnamed(key) } else { :named(descriptor.kind, key) }
}

// Whether a copy that comes before it would be reported in its place, with no name given.
spec fn has_earlier_copy(sample: Sample, earlier: [Descriptor], descriptor: Descriptor) -> Bool {
  counts_unnamed(sample, descriptor) and any other in earlier {
    other.can_read and copies_of(sample, other) == copies_of(sample, descriptor)
  }
}

// Whether it's reported under its own descriptor, or else under a named copy.
spec fn has_true_copy(sample: Sample, named: Set<Int>, suspect: UnheardChannel) -> Bool {
  (own, lowest) = (suspect.descriptor, suspect.lowest_copy)
  lowest == own
    or (sample.descriptors.values().has(lowest)
      and named.has(lowest.number)
      and lowest.kind == own.kind
      and is_same_channel(lowest, own))
}

spec fn says_the_same(a: UnheardChannel, b: UnheardChannel) -> Bool {
  a.descriptor == b.descriptor and a.cause == b.cause and a.doubt == b.doubt
}

// Returns the suspects, each with its lowest copy.
fn check_all(
  sample: Sample,
  named: Set<Int>,
  reach: Reach,
  listeners: Listeners,
) -> List<UnheardChannel> {
  spec all = sample.descriptors.values()

  // It has just what `check` finds, but for an unnamed channel's later copies.
  claim every at, descriptor in all {
    if check(sample, named, reach, listeners, descriptor) is some(due)
        and not has_earlier_copy(sample, all[..at], descriptor) {
      any suspect in result { says_the_same(suspect, due) }
    }
  }

  claim every suspect in result {
    any at, descriptor in all {
      check(sample, named, reach, listeners, descriptor) is some(due)
        and not has_earlier_copy(sample, all[..at], descriptor)
        and says_the_same(suspect, due)
    }
  }

  // Leaving those out loses no channel.
  claim every descriptor in all {
    check(sample, named, reach, listeners, descriptor) is none or any suspect in result {
      key_in_sample(suspect.descriptor) == key_in_sample(descriptor)
    }
  }

  claim every suspect in result { has_true_copy(sample, named, suspect) }

  descriptors = sample.descriptors.values()
  var found = List<UnheardChannel>(), lowest = Map<Copies, Descriptor>()
  for at, descriptor in descriptors {
    invariant every copies, first in lowest {
      descriptors[..at].has(first)
        and copies_of(sample, first) == copies
        and check(sample, named, reach, listeners, first) is not none
        and any suspect in found { suspect.descriptor == first }
    }

    invariant every other in descriptors[..at] {
      check(sample, named, reach, listeners, other) is none or lowest.has(copies_of(sample, other))
    }

    suspect = check(sample, named, reach, listeners, descriptor) else continue
    copies = copies_of(sample, descriptor)

    // Each named copy keeps a count of its own, or else naming one that comes and goes could keep
    // the channel from lasting.
    if copies is :named(_, _) or not lowest.has(copies) {
      found.push(UnheardChannel {
        ..suspect,
        lowest_copy: lowest.get_or_insert(copies, descriptor),
      })
    }
  }

  found
}

// Returns the channels that are unheard in this one sample.
pub fn suspects(sample: Sample, loops: [Int], named: Set<Int>) -> List<UnheardChannel> {
  // An ordinary file is never forgotten.
  claim every suspect in result { suspect.lowest_copy.kind is not :file | :refused_stat }

  // Just the unheard channels are found, and none that could be heard or mistaken is certain.
  claim every suspect in result { is_true_of(sample, loops, named, suspect) }
  claim every _, channel in sample.descriptors {
    if is_unheard(sample, loops, named, channel) {
      any suspect in result { is_same_channel(suspect.descriptor, channel) }
    }
  }

  // Any other is certain, if all its entries are plainly for it.
  claim every suspect in result {
    if may_be_certain(sample, loops, suspect.descriptor) {
      suspect.doubt is none or has_unclear_entry(sample, suspect.descriptor)
    }
  }

  // One is only reported under another number if that's a named copy's.
  claim every suspect in result { has_true_copy(sample, named, suspect) }

  reach = nesting.reach(sample, loops)
  listeners = listeners_in(sample, reach)
  proof each_check_is_right(sample, loops, named)
  check_all(sample, named, reach, listeners)
}

pub fn unheard_identities(sample: Sample, loops: [Int], named: Set<Int>) -> Set<Identity> {
  Set.of(suspects(sample, loops, named).map(suspect => suspect.descriptor.identity))
}

// Naming more numbers loses no suspect, and changes no cause or doubt.
pub proof fn naming_hides_nothing(sample: Sample, loops: [Int], fewer: Set<Int>, more: Set<Int>) {
  require every number in fewer { more.has(number) }
  claim if suspects(sample, loops, fewer) returns before
      and suspects(sample, loops, more) returns after {
    every suspect in before {
      any kept in after { says_the_same(kept, suspect) }
    }
  }

  // A name changes only whether a descriptor is checked.
  reach = nesting.reach(sample, loops)
  listeners = listeners_in(sample, reach)
  prove every descriptor: Descriptor {
    if check(sample, fewer, reach, listeners, descriptor) is some(due) {
      check(sample, more, reach, listeners, descriptor) == due
    }
  }
}

// All that it adds is about descriptors that weren't connections before.
pub proof fn naming_changes_nothing_else(
  sample: Sample,
  loops: [Int],
  fewer: Set<Int>,
  more: Set<Int>,
) {
  claim if suspects(sample, loops, fewer) returns before
      and suspects(sample, loops, more) returns after {
    every suspect in after {
      if is_connection(sample, fewer, suspect.descriptor) {
        any earlier in before { says_the_same(earlier, suspect) }
      }
    }
  }
}
