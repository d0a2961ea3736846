test "rules keep their line numbers, past comments and blank lines" {
  text = "# The server's own\n2 forgotten pipe\n \t\n\tany  stale\ttcp peer *:5432# the database"
  expect parse(each(text, "{text}\n", "\u{feff}{text.replace("\n", "\r\n")}")) == [
    Rule { line: 2, count: 2, sort: :forgotten, kind: :pipe },
    Rule { line: 4, count: none, sort: :stale, kind: :tcp, peer: Pattern { port: 5432 } },
  ]
  expect parse(each("", "\n", "# nothing")).is_empty()
}

test "a rule may give both ends" {
  expect parse("1 disarmed udp local [::FFFF:10.0.0.1]:0 peer [0:0::1]:*") == [
    Rule {
      line: 1,
      count: 1,
      sort: :disarmed,
      kind: :udp,
      local: Pattern { address: :v4(0x0a00_0001), port: 0 },
      peer: Pattern { address: :v6(0, 1) },
    },
  ]
}

test "a count can be of any size" {
  expect parse_count("9".repeat(30)) is some(count) and count >= 1 << 56
}

fn complaint_about(line: Str) -> Text? {
  _ = parse_rule(1, line) catch mistake { return mistake.complaint() }
  none
}

test "a complaint names the word that's wrong" {
  (line, word) = each(
    ("-1 stale tcp", "-1"),
    ("+1 stale tcp", "+1"),
    ("1.0 stale tcp", "1.0"),
    ("stale tcp", "stale"),
    ("1 stale TCP", "TCP"),
    ("1 stale unix local *:*", "local"),
    ("1 stale tcp *:80", "*:80"),
    ("1 stale tcp local *:1 local *:2", "local"),
    ("1 stale tcp local *:1 peer *:2 too", "too"),
    ("1 stale tcp peer *", "*"),
    ("1 stale tcp peer [::1]", "[::1]"),
    ("1 stale tcp peer ::1:80", "::1"),
    ("1 stale tcp peer [::1:80", "[::1"),
    ("1 stale tcp peer [10.0.0.1]:80", "[10.0.0.1]"),
    ("1 stale tcp peer [*]:80", "[*]"),
    ("1 stale tcp peer 10.0.*.*:80", "10.0.*.*"),
    ("1 stale tcp peer :80", ""),
    ("1 stale tcp peer *:", ""),
    ("1 stale tcp peer *:http", "http"),
  )
  expect complaint_about(line)?.ends_with(", but found \"{word}\"") == true
}

test "a rule that's cut short is refused" {
  line = each("1", "1 stale", "1 stale tcp local", "1 stale udp local *:* peer # *:*")
  expect complaint_about(line)?.ends_with(", but the line ends") == true
}

test "no line panics" (tail: Text) {
  _ = complaint_about("{each("", "1 ", "1 stale tcp ", "1 stale tcp peer ")}{tail}")
}
