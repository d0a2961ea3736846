// The rules of --expect. Those in a watch are in watch.tests.
import ../fake_kernel { Row, Server, Sort, disarmed, healthy }
import ../main { Answer, Outcome, refused, run, run_steady }
import ./helpers {
  all_expected, hold, in_no_list, look_alike, not_read, run_twice, to_database, with_unix_socket,
}

// The server has no moments, so a sample would end in another error.
test "a bad rule is refused before any sample" {
  kinds = "tcp, udp, unix, socket, pipe, serial, terminal, eventfd, timerfd, signalfd, watch"
  cases: List<(Text, Text)> = [
    ("0 forgotten pipe", `a count (a whole number from 1, or any), but found "0"`),
    ("2 forgotten", "a kind ({kinds}), but the line ends"),
    ("1 lost pipe", `a sort (forgotten, disarmed, stale), but found "lost"`),
    ("1 forgotten file", "a kind ({kinds}), but found \"file\""),
    ("1 forgotten pipe peer *:80", `nothing after pipe, but found "peer"`),
    (
      "1 forgotten tcp peer database:5432",
      `a numeric address (IPv6 in brackets) or *, but found "database"`,
    ),
    ("1 forgotten tcp peer *:65536", `a port from 0 to 65535 or *, but found "65536"`),
    (
      "1 forgotten tcp peer *:1 local *:2",
      `at most local ADDRESS:PORT and then peer ADDRESS:PORT, but found "local"`,
    ),
  ]
  for (line, complaint) in cases {
    expect run("42 --expect rules.txt", [], "# A comment\n\n{line}\n")
      == refused("rules.txt: line 3: expected {complaint}")
  }
}

test "so is a rule file that can't be read" {
  expect run("42 --expect lost.txt", []) == refused("lost.txt: no such file or folder")
}

test "an empty file, an unused rule and a comment that isn't UTF-8 are fine" {
  rules = each(List<u8>(), concat(["3 stale udp"]), concat(["# caf", [0xe9]]))
  expect run("42 -n 1 --expect rules.txt", [healthy()], rules).code == 0
}

// Takes two samples, of `server` and then of `later`, which is the same unless it's given.
fn run_expecting(rules: Str, server: Server, later: Server? = none) -> Outcome {
  run("42 -n 2 --expect rules.txt", [server, later else server], rules)
}

const own_rules = """
  # The server's own
  2 forgotten pipe
  1 forgotten eventfd
  any forgotten tcp peer *:5432  # the database
  """

fn with_its_own() -> Server {
  var server = healthy()
  server.open(5, :pipe_reader)
  server.open(6, :pipe_reader)
  server.open(7, :eventfd)
  server.connect(8)
  server
}

test "expected findings are only counted" {
  server = with_its_own()
  plain = run_twice(server)
  expect plain.code == 1 and plain.total == "4 findings, 1 uncertain."
  expect run_expecting(own_rules, server).answer() == all_expected(4)
  expect run_expecting(own_rules.replace("1 forgotten eventfd\n", ""), server).answer() == Answer {
    code: 3,
    findings: ["{in_no_list(7, "eventfd")} {look_alike}"],
    total: "1 finding, 1 uncertain. 3 expected.",
  }

  expect run_expecting("", healthy()).answer() == all_expected(0)
}

test "if a rule has too many findings that have lasted, all are reported" {
  var server = with_its_own()
  server.open(9, :pipe_reader)
  pipes = [5, 6, 9].map(number => {
    "{in_no_list(number, "pipe, inode {97 + number}")} [not expected: line 2 allows 2, found 3]"
  })

  expect run_expecting(own_rules, server).answer()
    == Answer { code: 1, findings: pipes, total: "3 findings, 0 uncertain. 2 expected." }
  expect run_expecting(own_rules, with_its_own(), server).answer() == all_expected(4)
}

// The connection at 5 is idle, and the one at 6 is as `row` says.
fn with_two_connections(row: Row) -> Server {
  var server = healthy()
  server.connect(5)
  server.connect(6, row)
  server
}

test "a finding belongs only to the first rule that matches it" {
  var server = with_two_connections(Row {})
  server.connect(7, Row { peer: "0.0.0.0:0", state: :listen })
  both = [5, 6].map(
    number => "{in_no_list(number, to_database)} [not expected: line 1 allows 1, found 2]"
  )
  expect run_expecting("1 forgotten tcp peer *:5432\nany forgotten tcp", server).answer()
    == Answer { code: 1, findings: both, total: "2 findings, 0 uncertain. 1 expected." }
  expect run_expecting("any forgotten tcp peer *:*", server).answer() == Answer {
    code: 1,
    findings: [in_no_list(7, "TCP 127.0.0.1:7000, listening")],
    total: "1 finding, 0 uncertain. 2 expected.",
  }
}

test "each kind matches just what the report calls by that name" {
  var server = healthy()
  server.connect(5)
  server.connect(6, Row { source: :udp })
  sorts: List<Sort> = [
    :socket,
    :socket,
    :pipe_reader,
    :device(188),
    :device(136),
    :eventfd,
    :timerfd,
    :signalfd,
    :file_watch,
  ]
  for at, sort in sorts { server.open(7 + at, sort) }
  server.show_unix(7)
  problem = each("forgotten", "disarmed")
  if problem == "disarmed" {
    for number in 5..16 { server.register(3, number, disarmed) }
  }

  kinds = "tcp udp unix socket pipe serial terminal eventfd timerfd signalfd watch"
  for at, kind in kinds.words().list() {
    var others = run_steady(server).findings
    _ = others.remove(at)
    outcome = run_expecting("1 {problem} {kind}", server)
    expect others.size == 10
      and outcome.findings == others
      and outcome.total.ends_with(" 1 expected.")
  }
}

test "no rule matches a finding whose line doesn't give its kind" {
  var twins = healthy()
  hold(edit twins, 3, :two)
  twins.open(20, :pipe_reader)
  twins.set_inode(20, 99)
  var replaced = healthy().with_fault(:tcp_socket, 5, :fired)
  replaced.show(5, Row {})
  replaced.open(5, :pipe_writer)
  rules = ["tcp", "socket", "pipe", "eventfd"].map(kind => "any stale {kind}\nany disarmed {kind}")
  server = each(twins, replaced, healthy().with_fault(:eventfd, 5, :closed))
  outcome = run_expecting(rules.join("\n"), server)
  expect outcome.findings == run_steady(server).findings
  expect outcome.total.ends_with(" 0 expected.")
}

test "addresses are compared by value" {
  (ipv6, mapped) = ("[::1]:5432", "[::ffff:127.0.0.1]:50000")
  (peer, rule, code) = each(
    (ipv6, "tcp peer [0:0:0:0:0:0:0:1]:5432", 0),
    (ipv6, "tcp peer 127.0.0.1:*", 1),
    (ipv6, "socket", 1),
    (mapped, "tcp peer 127.0.0.1:*", 0),
    (mapped, "tcp peer [::ffff:127.0.0.1]:*", 0),
  )
  var server = healthy()
  server.connect(5, Row { source: :tcp6, peer })
  expect run_expecting("1 forgotten {rule}", server).code == code
}

test "a joined finding counts once, and goes by its own object" {
  var server = healthy()
  server.connect(5)
  server.register(3, 5)
  server.duplicate(5, 6)
  server.open(5, :pipe_writer)
  server.duplicate(3, 7)
  expect run_expecting("1 stale tcp", server).answer() == all_expected(1)
  expect run_expecting("any stale pipe\nany forgotten tcp", server).answer() == Answer {
    code: 1,
    findings: run_steady(server).findings,
    total: "1 finding, 0 uncertain. 0 expected.",
  }
}

test "a channel that's forgotten and then disarmed matches only a rule for what's forgotten" {
  var before = healthy()
  before.open(7, :eventfd)
  var fired = copy before
  fired.register(3, 7, disarmed, token: 7)
  line = "{in_no_list(7, "eventfd")} {look_alike}"
  expect run("42 -n 2", [before, fired]).answer()
    == Answer { code: 3, matches: "7", findings: [line], total: "1 finding, 1 uncertain." }
  expect run_expecting("1 forgotten eventfd", before, fired).answer()
    == all_expected(1).with_matches("7")
  expect run_expecting("1 disarmed eventfd", before, fired).answer() == Answer {
    code: 3,
    matches: "7",
    findings: [line],
    total: "1 finding, 1 uncertain. 0 expected.",
  }
}

test "an entry that's both disarmed and stale is two findings, and a rule expects just its own" {
  var server = with_unix_socket()
  server.register(3, 7, disarmed, token: 7)
  server.duplicate(7, 8)
  server.close(7)
  server.duplicate(3, 9)
  (entry, object) = ("entry 7 in lists 3, 9 (data 0x7)", "(Unix socket, inode 102)")
  fired = "disarmed: {entry}: it fired once and hasn't been rearmed {object}"
  stale = "stale: {entry}: descriptor 7 is closed; its object is open as descriptor 8 {object}"
  expect run_twice(server).answer()
    == Answer { code: 1, findings: [fired, stale], total: "2 findings, 0 uncertain." }
  expect run_expecting("1 disarmed unix", server).answer()
    == Answer { code: 1, findings: [stale], total: "1 finding, 0 uncertain. 1 expected." }
}

fn with_unread(waiting: Int) -> Server { with_two_connections(Row { waiting }) }

test "a finding whose input isn't being read is reported, and doesn't count against its rule" {
  later = each(14, 28)
  line = "{in_no_list(6, "{to_database}, {later} bytes unread")} {not_read}"
  expect run_expecting("{each("1", "any")} forgotten tcp", with_unread(14), with_unread(later))
      .answer()
    == Answer { code: 1, findings: [line], total: "1 finding, 0 uncertain. 1 expected." }
}

test "input that falls or has just come is no sign of that, and nor is a peer's close" {
  closed = with_two_connections(Row { state: :close_wait, waiting: 1 })
  (first, second) =
    each((with_unread(14), with_unread(7)), (with_unread(0), with_unread(14)), (closed, closed))
  expect run_expecting("any forgotten tcp", first, second).answer() == all_expected(2)
}

test "a listener's, a UDP socket's and a stale entry's input can go unread too" {
  var server = healthy()
  server.connect(5, Row { state: :listen, waiting: 1 })
  server.connect(6, Row { source: :udp, state: :closed, waiting: 768 })
  server.connect(7, Row { state: :close_wait, waiting: 2 })
  server.register(3, 7)
  server.duplicate(7, 8)
  server.close(7)
  expect run_expecting("any forgotten tcp\nany forgotten udp\nany stale tcp", server).answer()
    == Answer {
      code: 1,
      findings: run_steady(server).findings.map(line => "{line} {not_read}"),
      total: "3 findings, 0 uncertain. 0 expected.",
    }
}

test "a pipe isn't taken for an unread socket with its inode" {
  var server = healthy().with_open(:pipe_reader, [5])
  server.show(5, Row { waiting: 14 })
  expect run_expecting("1 forgotten pipe", server).code == 0
}
