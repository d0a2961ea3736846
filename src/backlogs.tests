import addr { Endpoint }
import ./sample { InternetSocket, Socket, SocketState }

type Few = Int where 1 <= it <= 4
type Amount = Int where 0 <= it <= 3

// Each socket's inode is its position, and one with no amount is in no table.
fn sample_with(amounts: [Amount?], state: SocketState = :connected) -> Sample {
  end = Endpoint { address: :v4(1), port: 1 }
  var sockets = Map<u64, Socket>()
  for at, amount in amounts {
    waiting = amount else continue
    sockets[u64(at)] =
      :internet(InternetSocket { protocol: :tcp, state, local: end, peer: end, waiting })
  }

  Sample { descriptors: Map(), entries: [], sockets, mounted: Set() }
}

test "input is unread if it waited in each of the last samples, and never fell" (
  required: Few,
  samples: List<[Amount?; 2]>,
) {
  var backlogs = Backlogs(required)
  for at, amounts in samples {
    backlogs.observe(sample_with(amounts))
    for index in 0..2 {
      window = samples[..at + 1].last_items(required).map(earlier => earlier[index] else 0)
      expect backlogs.unread().has(u64(index))
        == (window.size == required and not window.has(0) and window.is_sorted())
    }
  }
}

test "a peer's close is neither input nor a cover for a byte that was read" {
  (before, after, is_unread) = each((2, 3, true), (2, 2, false), (1, 1, false))
  var backlogs = Backlogs(2)
  backlogs.observe(sample_with([before]))
  backlogs.observe(sample_with([after], :peer_closed))
  expect backlogs.unread().has(0) == is_unread
}
