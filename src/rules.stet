// What the user can say is expected.
import addr { Addr }

pub type Count = Int where it >= 1
pub type Sort = forgotten | disarmed | stale

// A `socket` is one that's in none of the tables for the first three.
pub type ObjectKind =
  | tcp
  | udp
  | unix
  | socket
  | pipe
  | serial
  | terminal
  | eventfd
  | timerfd
  | signalfd
  | watch

// One end of a socket. A part is none if it was given as `*`.
pub data Pattern { address: Addr? = none, port: u16? = none }

// `count` is none if it was given as `any`.
pub data Rule {
  line: Int,
  count: Count?,
  sort: Sort,
  kind: ObjectKind,
  local: Pattern? = none,
  peer: Pattern? = none,
}
