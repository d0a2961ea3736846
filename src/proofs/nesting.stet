// Why the search in `heard_lists` finds all the lists that a loop hears, and no others.
part of nesting

// Whether each loop, and each list that one of `lists` leads to, is in `lists` or is `pending`.
spec fn is_closed(sample: Sample, loops: [Int], lists: Set<Int>, pending: [Int]) -> Bool {
  every list: Int {
    if is_loop(sample, loops, list) or any outer in lists { leads_to(sample, outer, list) } {
      lists.has(list) or pending.has(list)
    }
  }
}

proof fn is_heard_at(sample: Sample, loops: [Int], list: Int, depth: Depth) {
  require is_heard_within(sample, loops, list, depth.levels)
  claim is_heard(sample, loops, list)
}

proof fn hearing_passes_down(sample: Sample, loops: [Int], outer: Int, inner: Int) {
  require is_heard(sample, loops, outer), leads_to(sample, outer, inner)
  claim is_heard(sample, loops, inner)

  prove every depth: Depth {
    if is_heard_within(sample, loops, outer, depth.levels) { is_heard(sample, loops, inner) }
  } by {
    is_heard_at(sample, loops, inner, Depth { levels: max(depth.levels, 0) + 1 })
  }
}

proof fn has_all_heard(sample: Sample, loops: [Int], lists: Set<Int>, list: Int, depth: Depth) {
  require is_closed(sample, loops, lists, [])
  claim if is_heard_within(sample, loops, list, depth.levels) { lists.has(list) }
  decreases depth.levels

  if depth.levels > 0 {
    prove every entry in sample.entries {
      if is_heard_within(sample, loops, entry.registration.list, depth.levels - 1) {
        lists.has(entry.registration.list)
      }
    } by {
      has_all_heard(sample, loops, lists, entry.registration.list, Depth {
        levels: depth.levels - 1,
      })
    }
  }
}
