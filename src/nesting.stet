// Works out which lists the event loop hears, through the lists that they're nested in.
part proofs/nesting

import ./registrations
import ./sample { Entry, Sample }

// An entry in the list `outer` for the list `inner`. Events pass through it only if it's live.
pub data Link { outer: Int, inner: Int, is_live: Bool }

fn is_live(entry: Entry) -> Bool { entry.wants_input(:list) and not entry.is_disarmed() }

// Whether the entry's number is that of another list, with the entry's identity.
pub spec fn is_nesting(sample: Sample, entry: Entry) -> Bool {
  not registrations.has_lost_number(sample.descriptors, entry.registration)
    and sample.descriptors.get(entry.registration.number)?.kind == :list
}

// Whether the entry is for input, from something that /proc shows just as it shows a list.
pub spec fn may_be_nesting(sample: Sample, entry: Entry) -> Bool {
  entry.wants_input(:list)
    and sample.descriptors.get(entry.registration.list) is some(outer)
    and outer.identity == entry.registration.identity
}

// Whether the user named the list, or else named none and it's inside no other.
pub spec fn is_loop(sample: Sample, loops: [Int], list: Int) -> Bool {
  if not loops.is_empty() { return loops.has(list) }
  sample.descriptors.get(list)?.kind == :list and every entry in sample.entries {
    not (entry.registration.number == list and is_nesting(sample, entry))
  }
}

// Whether the user or an entry vouches for a list. Other objects can pass for an empty one.
pub spec fn surely_uses_epoll(sample: Sample, loops: [Int]) -> Bool {
  loops.size > 0 or sample.entries.size > 0
}

pub spec data Depth { levels: Int }

// Whether the list is a loop, or at most `levels` entries for input lead down to it from one.
pub spec fn is_heard_within(sample: Sample, loops: [Int], list: Int, levels: Int) -> Bool {
  decreases levels

  is_loop(sample, loops, list)
    or (levels > 0 and any entry in sample.entries {
      entry.registration.number == list
        and entry.wants_input(:list)
        and is_nesting(sample, entry)
        and is_heard_within(sample, loops, entry.registration.list, levels - 1)
    })
}

// Whether a loop hears the list, going by the entries' numbers.
pub spec fn is_heard(sample: Sample, loops: [Int], list: Int) -> Bool {
  any depth: Depth { is_heard_within(sample, loops, list, depth.levels) }
}

// Whether the server could be hearing the list, whatever the entries' numbers once meant. It may
// wait on any list if none was named, and a loop's entry for a look-alike may lead to any.
pub spec fn may_be_heard(sample: Sample, loops: [Int], list: Int) -> Bool {
  loops.is_empty() or loops.has(list) or any entry in sample.entries {
    loops.has(entry.registration.list) and may_be_nesting(sample, entry)
  }
}

// Whether the server could be hearing a list that has visibly lost its number.
pub spec fn may_have_lost_a_list(sample: Sample, loops: [Int]) -> Bool {
  any entry in sample.entries {
    may_be_nesting(sample, entry)
      and registrations.is_stale(sample, entry.registration)
      and may_be_heard(sample, loops, entry.registration.list)
  }
}

spec fn link_of(entry: Entry) -> Link {
  Link {
    outer: entry.registration.list,
    inner: entry.registration.number,
    is_live: entry.wants_input(:list),
  }
}

pub fn links(sample: Sample) -> List<Link> {
  claim every entry in sample.entries {
    if is_nesting(sample, entry) { result.has(link_of(entry)) }
  }

  claim every link in result {
    any entry in sample.entries { is_nesting(sample, entry) and link == link_of(entry) }
  }

  sample.entries.filter_map(entry => {
    registration = entry.registration
    owner = try registrations.owner(sample.descriptors, registration)
    if owner.kind is not :list { return none }
    Link { outer: registration.list, inner: registration.number, is_live: is_live(entry) }
  })
}

// Every list has the same identity, so the outer one shows what an inner one's would be. Such an
// entry may be for any list at all, whatever its number means now.
fn may_hear_a_list(sample: Sample, entry: Entry) -> Bool {
  claim result == may_be_nesting(sample, entry)

  registration = entry.registration
  is_live(entry) and sample.descriptors.get(registration.list)?.identity == registration.identity
}

// - `lists`: the lists whose events get to a loop, going by the entries' numbers.
// - `is_guessed`: the user didn't say which lists the server waits on.
// - `may_hear_others`: a named loop has a live entry that may really be for some other list,
//   which has lost that number to a look-alike.
// - `may_miss_a_list`: a list that may be heard has a live entry that's stale, and may be for a
//   list. Such a list still works, but we can't read it or can't tell which it is.
pub data Reach { lists: Set<Int>, is_guessed: Bool, may_hear_others: Bool, may_miss_a_list: Bool }

// `loops` are the lists that the server waits on. If it's empty, we take those to be the lists that
// aren't inside another.
fn loops_in(sample: Sample, loops: [Int]) -> List<Int> {
  claim every list: Int { result.has(list) == is_loop(sample, loops, list) }

  if not loops.is_empty() { return copy loops }
  nested = Set.of(links(sample).map(link => link.inner))
  sample.lists().filter(list => not nested.has(list))
}

spec fn leads_to(sample: Sample, outer: Int, inner: Int) -> Bool {
  any entry in sample.entries {
    entry.registration.list == outer
      and entry.registration.number == inner
      and entry.wants_input(:list)
      and is_nesting(sample, entry)
  }
}

spec fn holds(inner_lists: Map<Int, List<Int>>, outer: Int, inner: Int) -> Bool {
  inner_lists.get(outer) is some(inside) and inside.has(inner)
}

// Returns the lists that each list has a live entry for.
fn inner_lists_in(sample: Sample) -> Map<Int, List<Int>> {
  claim every outer: Int {
    every inner: Int {
      holds(result, outer, inner) == leads_to(sample, outer, inner)
    }
  }

  all_links = links(sample)
  var inner_lists = Map<Int, List<Int>>()
  for at, link in all_links {
    invariant every outer: Int {
      every inner: Int {
        holds(inner_lists, outer, inner)
          == all_links[..at].has(Link { outer, inner, is_live: true })
      }
    }

    if link.is_live { inner_lists.get_or_insert(link.outer, []).push(link.inner) }
  }

  inner_lists
}

fn heard_lists(sample: Sample, loops: [Int]) -> Set<Int> {
  claim every list: Int { result.has(list) == is_heard(sample, loops, list) }

  inner_lists = inner_lists_in(sample)
  var pending = loops_in(sample, loops), lists = Set<Int>()
  prove every list in pending { is_heard(sample, loops, list) } by {
    is_heard_at(sample, loops, list, Depth { levels: 0 })
  }

  while pending.pop() is some(list) {
    invariant every other in pending { is_heard(sample, loops, other) }
    invariant every other in lists { is_heard(sample, loops, other) }
    invariant is_closed(sample, loops, lists, pending)

    prove every inner: Int {
      if leads_to(sample, list, inner) { is_heard(sample, loops, inner) }
    } by {
      hearing_passes_down(sample, loops, list, inner)
    }

    if lists.add(list) and inner_lists.get(list) is some(inner) {
      prove every other in inner { holds(inner_lists, list, other) }
      pending.extend(inner)
    }
  }

  prove pending.is_empty()
  prove is_closed(sample, loops, lists, [])
  prove every list: Int {
    every depth: Depth {
      if is_heard_within(sample, loops, list, depth.levels) { lists.has(list) }
    }
  } by {
    has_all_heard(sample, loops, lists, list, depth)
  }

  lists
}

pub fn reach(sample: Sample, loops: [Int]) -> Reach {
  claim every list: Int { result.lists.has(list) == is_heard(sample, loops, list) }
  claim result.is_guessed == loops.is_empty()
  claim result.may_miss_a_list == may_have_lost_a_list(sample, loops)
  claim every list: Int {
    if not result.lists.has(list) {
      may_be_heard(sample, loops, list) == (result.is_guessed or result.may_hear_others)
    }
  }

  lists = heard_lists(sample, loops)
  is_guessed = loops.is_empty()
  may_hear_others = sample.entries.any(entry => {
    loops.has(entry.registration.list) and may_hear_a_list(sample, entry)
  })

  may_miss_a_list = (is_guessed or may_hear_others)
    and registrations.stale_entries(sample).any(entry => may_hear_a_list(sample, entry))
  Reach { lists, is_guessed, may_hear_others, may_miss_a_list }
}
