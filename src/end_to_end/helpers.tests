// What several of this folder's files share.
import ../fake_kernel { Server, Sort, disarmed, healthy, input }
import ../main { Answer, Outcome, run }

// Takes two samples of a server that stays as it is.
pub fn run_twice(server: Server, options: Str = "") -> Outcome {
  run("42 -n 2 {options}", [server, server])
}

pub const no_findings = Answer { total: "No findings." }

pub fn all_expected(count: Int) -> Answer { Answer { total: "No findings. {count} expected." } }

pub fn one_certain(line: Str) -> Answer {
  Answer { code: 1, findings: [line], total: "1 finding, 0 uncertain." }
}

pub fn one_uncertain(line: Str, doubt: Str = look_alike) -> Answer {
  Answer { code: 3, findings: ["{line} {doubt}"], total: "1 finding, 1 uncertain." }
}

pub const look_alike = "[uncertain: /proc can't tell this object from others like it]"

// The list at 3 has the one at 5, which has the one at 6, which has a socket at 7.
pub fn nested() -> Server {
  var server = healthy()
  server.open(5, :list)
  server.open(6, :list)
  server.open(7, :socket)
  server.register(3, 5)
  server.register(5, 6)
  server.register(6, 7)
  server
}

pub type Few = Int where 1 <= it <= 3

// How many entries a list has for one pipe, and how many of those have fired. They all have the
// same data and the number 20, which is closed.
pub table Held | stale: Size | fired: Size {
  nothing      | 0           | 0
  one          | 1           | 0
  one_fired    | 1           | 1
  two          | 2           | 0
  one_of_two   | 2           | 1
  two_fired    | 2           | 2
}

pub fn hold(edit server: Server, list: Int, held: Held) {
  for at in 0..held.stale {
    server.open(20, :pipe_reader)
    server.set_inode(20, 99)
    server.register(list, 20, if at < held.fired { disarmed } else { input })
    server.close(20)
  }
}

pub fn in_no_list(number: Int, object: Str) -> Text {
  "forgotten: descriptor {number}: no list has it ({object})"
}

pub const not_read = "[not expected: its input isn't being read]"

pub const to_database = "TCP 127.0.0.1:7000 with 127.0.0.1:5432"

pub const random_device: Sort = :device(1)

// Descriptors 0 to 2 are /dev/null.
pub fn daemon() -> Server {
  var server = healthy()
  server.open(0, :device(1))
  server.set_inode(0, 3)
  for number in [1, 2] { server.duplicate(0, number) }
  server
}

pub const once: u32 = disarmed  // EPOLLONESHOT, which is all that's left of an entry that has fired

pub const crane_socket = "{to_database}, 14 bytes unread"

pub const muted_crane =
  "forgotten: descriptor 7: it's registered, but not for input ({crane_socket})"

// Opens an unbound Unix socket at 7.
pub fn with_unix_socket() -> Server {
  var server = healthy()
  server.open(7, :socket)
  server.show_unix(7)
  server
}
