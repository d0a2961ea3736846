// What the user can say is expected, and which findings each rule matches.
import addr { Addr, Endpoint }
import ./finding { Problem }
import ./sample { Descriptor, Kind, Sample }

pub type Count = Int where it >= 1
pub type Sort = forgotten | disarmed | stale

// A `socket` is one that's in none of the tables for the first three.
pub type ObjectKind =
  | tcp
  | udp
  | unix
  | socket
  | pipe
  | serial
  | terminal
  | eventfd
  | timerfd
  | signalfd
  | watch

// One end of a socket. A part is none if it was given as `*`.
pub data Pattern { address: Addr? = none, port: u16? = none }

// `count` is none if it was given as `any`.
pub data Rule {
  line: Int,
  count: Count?,
  sort: Sort,
  kind: ObjectKind,
  local: Pattern? = none,
  peer: Pattern? = none,
}

// What a rule can ask about a finding.
pub data Traits { sort: Sort, kind: ObjectKind, local: Endpoint? = none, peer: Endpoint? = none }

fn sort_of(problem: Problem) -> Sort {
  match problem {
    :forgotten(_, _) => :forgotten
    :disarmed(_) => :disarmed
    :stale(_, _) => :stale
  }
}

table kind_of(kind: Kind) -> ObjectKind? {
  :socket          => :socket
  :pipe            => :pipe
  :serial_line     => :serial
  :pseudo_terminal => :terminal
  :eventfd         => :eventfd
  :timerfd         => :timerfd
  :signalfd        => :signalfd
  :file_watch      => :watch
  :list or :file or :folder or :device or :other or :refused_stat => none
}

// `own` is for the problem's own object. Returns none if no rule can name its kind.
pub fn traits_of(sample: Sample, problem: Problem, own: Descriptor) -> Traits? {
  sort = sort_of(problem)
  match sample.socket_of(own) {
    some(:internet(socket)) => Traits {
      sort,
      kind: match socket.protocol {
        :tcp => :tcp
        :udp => :udp
      },
      local: socket.local,
      peer: if socket.state is :listening | :unconnected { none } else { socket.peer },
    }
    some(:unix(_)) => Traits { sort, kind: :unix }
    none => Traits { sort, kind: try kind_of(own.kind) }
  }
}

fn fits(end: Endpoint?, wanted: Pattern?) -> Bool {
  pattern = wanted else return true
  endpoint = end else return false
  (pattern.address is none or pattern.address == endpoint.address)
    and (pattern.port is none or pattern.port == endpoint.port)
}

pub fn Rule.matches(self, traits: Traits) -> Bool {
  @sort == traits.sort
    and @kind == traits.kind
    and fits(traits.local, @local)
    and fits(traits.peer, @peer)
}
