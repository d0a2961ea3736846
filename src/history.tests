import ./finding { Doubt }
import ./sample { Device, Identity, Registration }
import ./suspect { FaultyEntry }

type Seen = absent | uncertain | certain
type Few = Int where 1 <= it <= 4

fn registration(inode: Size) -> Registration {
  identity = Identity { device: Device { major: 0, minor: 12 }, inode: u64(inode) }
  Registration { list: 3, number: 4, identity, token: 0 }
}

test "a finding rests on exactly the last samples" (required: Few, samples: List<[Seen; 2]>) {
  var history = History(required)
  for at, sample in samples {
    var suspects = List<Suspect>(), expected = List<Finding>()
    for index, seen in sample {
      if seen is :absent { continue }
      doubt: Doubt? = if seen is :uncertain { :look_alike } else { none }
      suspects.push(:entry(FaultyEntry {
        registration: registration(index),
        fault: :stale(:closed),
        doubt,
      }))

      window = samples[..at + 1].last_items(required).map(earlier => earlier[index])
      if window.size < required or window.has(:absent) { continue }
      earlier_doubt: Doubt? = if window.has(:uncertain) { :earlier } else { none }
      expected.push(Finding {
        problem: :stale(registration(index), :closed),
        doubt: doubt else earlier_doubt,
      })
    }

    expect history.add(suspects) == expected
  }
}
