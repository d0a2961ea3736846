// Follows the input that waits on each TCP or UDP socket, to tell which of them aren't being read.
import ./sample { Sample }
import ./streaks { Required }

// A socket has had input for `length` samples in a row, and it never fell on its way to `amount`.
data Backlog { amount: Int, length: Int }

pub type Backlogs { pub readonly required: Required, by_inode: Map<u64, Backlog> = Map() }

pub fn Backlogs.new(required: Required) -> Backlogs { Backlogs { required } }

fn Backlogs.continued(self, inode: u64, amount: Int) -> Backlog {
  earlier = if @by_inode.get(inode) is some(last) and last.amount <= amount {
    last.length
  } else {
    0
  }

  Backlog { amount, length: min(earlier, @required - 1) + 1 }
}

pub fn Backlogs.observe(edit self, sample: Sample) {
  var by_inode = Map<u64, Backlog>()
  for inode, socket in sample.sockets {
    if socket is :internet(internet) and internet.input() > 0 {
      by_inode[inode] = @continued(inode, internet.input())
    }
  }

  @by_inode = by_inode
}

// Returns the inodes of the sockets whose input isn't being read.
pub fn Backlogs.unread(self) -> Set<u64> {
  var inodes = Set<u64>()
  for inode, backlog in @by_inode {
    if backlog.length >= @required { inodes.add(inode) }
  }

  inodes
}
