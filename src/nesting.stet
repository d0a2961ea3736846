// Works out which lists the event loop hears, through the lists that they're nested in.
import ./registrations
import ./sample { Entry, Sample }

// An entry in the list `outer` for the list `inner`. Events pass through it only if it's live.
pub data Link { outer: Int, inner: Int, is_live: Bool }

fn is_live(entry: Entry) -> Bool { entry.wants_input() and not entry.is_disarmed() }

pub fn links(sample: Sample) -> List<Link> {
  sample.entries.filter_map(entry => {
    owner = try registrations.owner(sample, entry.registration)
    if owner.kind is not :list { return none }
    Link { outer: entry.registration.list, inner: owner.number, is_live: is_live(entry) }
  })
}

// - `lists`: the lists whose events get to a loop.
// - `is_guessed`: the user didn't say which lists the server waits on.
// - `may_miss_a_list`: one of `lists` has a live entry that may be for a list with no descriptor at
//   that number any more. Such a list still works, but we can't read it or can't tell which it is.
pub data Reach { lists: Set<Int>, is_guessed: Bool, may_miss_a_list: Bool }

// `loops` are the lists that the server waits on. If it's empty, we take those to be the lists that
// aren't inside another.
pub fn reach(sample: Sample, loops: [Int]) -> Reach {
  all_links = links(sample)
  nested = Set.of(all_links.map(link => link.inner))
  var pending = if loops.is_empty() {
    sample.lists().filter(list => not nested.has(list))
  } else {
    copy loops
  }

  var inner_lists = Map<Int, List<Int>>()
  for link in all_links {
    if link.is_live { inner_lists.get_or_insert(link.outer, []).push(link.inner) }
  }

  var lists = Set<Int>()
  while pending.pop() is some(list) {
    if lists.add(list) and inner_lists.get(list) is some(inner) { pending.extend(inner) }
  }

  // Every list has the same identity, so the outer one shows what an inner one's would be.
  may_miss_a_list = registrations.stale_entries(sample).any(entry => {
    registration = entry.registration
    is_live(entry)
      and lists.has(registration.list)
      and sample.descriptors.get(registration.list)?.identity == registration.identity
  })

  Reach { lists, is_guessed: loops.is_empty(), may_miss_a_list }
}
