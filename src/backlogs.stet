// Follows the input that waits on each TCP or UDP socket, to tell which of them aren't being read.
import ./sample { Sample }
import ./streaks { Required }

// A socket has had input for `length` samples in a row, and it never fell on its way to `amount`.
data Backlog { amount: Int, length: Int }

// `samples` is all that has been observed. It's only there for the claims.
pub type Backlogs {
  pub readonly required: Required,
  pub readonly samples: ProofOnly<List<Sample>> = proof_only([]),
  by_inode: Map<u64, Backlog> = Map(),
}
  claim every inode: u64 {
    (@by_inode.get(inode)?.length else 0) == min(samples_unread(@samples, inode), @required)
  }

  claim every inode, backlog in @by_inode {
    @samples.last() is some(last) and backlog.amount == input_in(last, inode)
  }

spec fn input_in(sample: Sample, inode: u64) -> Int {
  if sample.sockets.get(inode) is some(:internet(socket)) { socket.input() } else { 0 }
}

// Whether a TCP or UDP socket had input in each of the last `count` samples, and it never fell.
pub spec fn is_unread(samples: [Sample], count: Int, inode: u64) -> Bool {
  0 <= count <= samples.size
    and every at in samples.size - count..samples.size { input_in(samples[at], inode) > 0 }
    and every at in samples.size - count + 1..samples.size {
      input_in(samples[at - 1], inode) <= input_in(samples[at], inode)
    }
}

spec fn samples_unread(samples: [Sample], inode: u64) -> Int {
  claim 0 <= result <= samples.size
  claim is_unread(samples, result, inode)
  claim not is_unread(samples, result + 1, inode)

  last = samples.last() else return 0
  if input_in(last, inode) <= 0 { return 0 }
  earlier = samples[..samples.size - 1]
  has_fallen = earlier.last() is some(before) and input_in(before, inode) > input_in(last, inode)
  if has_fallen { 1 } else { samples_unread(earlier, inode) + 1 }
}

pub fn Backlogs.new(required: Required) -> Backlogs {
  claim result.required == required and result.samples.is_empty()

  Backlogs { required }
}

fn Backlogs.continued(self, inode: u64, amount: Int) -> Backlog {
  earlier = if @by_inode.get(inode) is some(last) and last.amount <= amount {
    last.length
  } else {
    0
  }

  Backlog { amount, length: min(earlier, @required - 1) + 1 }
}

pub fn Backlogs.observe(edit self, sample: Sample) {
  claim identical(@samples, old @samples + [sample]) and @required == old @required

  var by_inode = Map<u64, Backlog>()
  for inode, socket in sample.sockets {
    invariant every other: u64 {
      by_inode.has(other) == (not _rest.has(other) and input_in(sample, other) > 0)
    }

    invariant every other, backlog in by_inode {
      backlog == @continued(other, input_in(sample, other))
    }

    if socket is :internet(internet) and internet.input() > 0 {
      by_inode[inode] = @continued(inode, internet.input())
    }
  }

  @by_inode = by_inode
  @samples = proof_only(@samples + [sample])
}

// Returns the inodes of the sockets whose input isn't being read.
pub fn Backlogs.unread(self) -> Set<u64> {
  claim every inode: u64 { result.has(inode) == is_unread(@samples, @required, inode) }

  var inodes = Set<u64>()
  for inode, backlog in @by_inode {
    if backlog.length >= @required { inodes.add(inode) }
  }

  inodes
}
