import ./finding { Doubt }
import ./sample { Device, Identity, Registration }

type Seen = absent | uncertain | certain
type Few = Int where 1 <= it <= 4

fn suspect(inode: u64, doubt: Doubt?) -> Finding {
  identity = Identity { device: Device { major: 0, minor: 12 }, inode }
  registration = Registration { list: 3, number: 4, identity, token: 0 }
  Finding { problem: :stale(registration, :closed), doubt }
}

test "a finding rests on exactly the last samples" (required: Few, samples: List<[Seen; 2]>) {
  var history = History(required)
  for at, sample in samples {
    var suspects = List<Finding>(), expected = List<Finding>()
    for index, seen in sample {
      if seen is :absent { continue }
      doubt: Doubt? = if seen is :uncertain { :look_alike } else { none }
      suspects.push(suspect(u64(index), doubt))

      window = samples[..at + 1].last_items(required).map(earlier => earlier[index])
      if window.size < required or window.has(:absent) { continue }
      earlier_doubt: Doubt? = if window.has(:uncertain) { :earlier } else { none }
      expected.push(suspect(u64(index), doubt else earlier_doubt))
    }

    expect history.add(suspects) == expected
  }
}
