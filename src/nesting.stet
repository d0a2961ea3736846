// Works out which lists the event loop hears, through the lists that they're nested in.
import ./registrations
import ./sample { Entry, Sample }

// An entry in the list `outer` for the list `inner`. Events pass through it only if it's live.
pub data Link { outer: Int, inner: Int, is_live: Bool }

fn is_live(entry: Entry) -> Bool { entry.wants_input() and not entry.is_disarmed() }

pub fn links(sample: Sample) -> List<Link> {
  sample.entries.filter_map(entry => {
    owner = try registrations.owner(sample, entry.registration)
    if owner.kind is not :list { return none }
    Link { outer: entry.registration.list, inner: owner.number, is_live: is_live(entry) }
  })
}

// Every list has the same identity, so the outer one shows what an inner one's would be. Such an
// entry may be for any list at all, whatever its number means now.
fn may_hear_a_list(sample: Sample, entry: Entry) -> Bool {
  registration = entry.registration
  is_live(entry) and sample.descriptors.get(registration.list)?.identity == registration.identity
}

// - `lists`: the lists whose events get to a loop, going by the entries' numbers.
// - `is_guessed`: the user didn't say which lists the server waits on.
// - `may_hear_others`: one of `lists` has a live entry that may really be for some other list,
//   which has lost that number to a look-alike.
// - `may_miss_a_list`: a list that may be heard has a live entry that's stale, and may be for a
//   list. Such a list still works, but we can't read it or can't tell which it is.
pub data Reach { lists: Set<Int>, is_guessed: Bool, may_hear_others: Bool, may_miss_a_list: Bool }

// `loops` are the lists that the server waits on. If it's empty, we take those to be the lists that
// aren't inside another.
pub fn reach(sample: Sample, loops: [Int]) -> Reach {
  all_links = links(sample)
  nested = Set.of(all_links.map(link => link.inner))
  var pending = if loops.is_empty() {
    sample.lists().filter(list => not nested.has(list))
  } else {
    copy loops
  }

  var inner_lists = Map<Int, List<Int>>()
  for link in all_links {
    if link.is_live { inner_lists.get_or_insert(link.outer, []).push(link.inner) }
  }

  var lists = Set<Int>()
  while pending.pop() is some(list) {
    if lists.add(list) and inner_lists.get(list) is some(inner) { pending.extend(inner) }
  }

  is_guessed = loops.is_empty()
  may_hear_others = sample.entries.any(entry => {
    lists.has(entry.registration.list) and may_hear_a_list(sample, entry)
  })

  may_miss_a_list = (is_guessed or may_hear_others)
    and registrations.stale_entries(sample).any(entry => may_hear_a_list(sample, entry))
  Reach { lists, is_guessed, may_hear_others, may_miss_a_list }
}
