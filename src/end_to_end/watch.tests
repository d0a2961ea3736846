// What --watch prints after its first report, and how it ends.
import ../fake_kernel { Row, Server, disarmed, healthy, input, output, with_a_crane }
import ../main { Outcome, run }
import ./helpers {
  Few, Held, crane_socket, daemon, hold, in_no_list, look_alike, muted_crane, nested, not_read,
  once, one_certain, random_device,
}

test "a watch of a healthy server ends cleanly when it exits" {
  outcome = run("42 --watch", List.filled(9, healthy()))
  expect outcome.code == 0 and outcome.events == ["the process has exited"]
}

test "a watch ends cleanly if the server closes its loop first" {
  var closing = healthy()
  closing.close(3)
  outcome = run("42 -n 1 --watch {each("", "--loop 3")}", [healthy(), closing])
  expect outcome.code == 0 and outcome.events == ["the process has closed its loop"]
}

test "a watch prints a finding once when it's confirmed, and once when it ends" {
  var broken = healthy()
  broken.unregister(3, 4)
  moments: List<Server> = [healthy(), broken, healthy(), broken, broken, broken, healthy()]
  outcome = run("42 -n 2 --loop 3 --watch", moments)
  line = "forgotten: descriptor 4: no list has it (socket, inode 101)"
  expect outcome.events == [line, "cleared {line}", "the process has exited"]
  expect outcome.code == 1
}

test "a watch prints a finding again when it becomes certain" {
  var hidden = nested()
  hidden.close(6)
  var plain = nested()
  plain.unregister(6, 7)
  outcome = run("42 -n 2 --watch", [hidden, hidden, plain, plain, plain])
  expect outcome.events.filter(line => line.contains("forgotten"))
    == ["forgotten: descriptor 7: no list has it (socket, inode 104)"]
}

test "a watch calls a connection disarmed once it has been so in all the required samples" {
  (armed, fired) = (with_a_crane(output | once), with_a_crane(disarmed))
  line =
    "disarmed: entry 7 in list 3 (data 0x7): it fired once and hasn't been rearmed ({crane_socket})"
  steps: List<(Server, List<Text>)> = [
    (fired, []),
    (fired, ["cleared {muted_crane}", line]),
    (with_a_crane(input | once), ["cleared {line}"]),
  ]

  var moments: List<Server> = [armed, armed], printed = List<Text>()
  for (server, lines) in steps {
    moments.push(server)
    printed.extend(lines)
    outcome = run("42 -n 2 --watch", moments)
    expect outcome.answer() == one_certain(muted_crane)
    expect outcome.events == printed + ["the process has exited"]
  }
}

test "a watch doesn't clear a finding when its list's spare descriptor closes" {
  var armed = with_a_crane(input)
  armed.duplicate(3, 9)
  var fired = copy armed
  fired.register(3, 7, disarmed, token: 7)
  var single = copy fired
  single.close(9)
  moments: List<Server> = [armed, armed, fired, fired, single, single]
  line = "disarmed: entry 7 in lists 3, 9 (data 0x7): it fired once and hasn't been rearmed ({crane_socket})"
  expect run("42 -n 2 --watch", moments).events == [line, "the process has exited"]
  expect run("42 -n 2 --watch", moments + [with_a_crane(input)]).events
    == [line, "cleared {line}", "the process has exited"]
}

test "a watch follows a named number" {
  opened = daemon().with_open(random_device, [5])
  var heard = copy opened
  heard.register(3, 5)
  moments: List<Server> = [daemon(), daemon(), opened, opened, heard]
  line = "{in_no_list(5, "device")} {look_alike}"
  printed: List<Text> = [line, "cleared {line}"]
  taken = each(3..=5)
  outcome = run("42 -n 2 --watch --connection 5", copy moments[..taken])
  expect outcome.matches is none and outcome.findings.is_empty() and outcome.total == "No findings."
  expect outcome.events == printed[..taken - 3] + ["the process has exited"]
  expect outcome.code == if taken == 3 { 0 } else { 3 }
}

fn watch_expecting(rules: Str, moments: List<Server>) -> Outcome {
  run("42 -n 2 --watch --expect rules.txt", moments, rules)
}

test "a watch prints a finding while it isn't expected" {
  (one, two) = (healthy().with_open(:pipe_reader, [5]), healthy().with_open(:pipe_reader, [5, 6]))
  note = "[not expected: line 1 allows 1, found 2]"
  first = "{in_no_list(5, "pipe, inode 102")} {note}"
  second = "{in_no_list(6, "pipe, inode 103")} {note}"
  steps: List<(Server, List<Text>)> = [
    (one, []),
    (two, []),
    (two, [first, second]),
    (one, ["cleared {second}", "expected {first}"]),
    (healthy(), []),
  ]

  var moments: List<Server> = [one], printed = List<Text>()
  for (server, lines) in steps {
    moments.push(server)
    printed.extend(lines)
    outcome = watch_expecting("1 forgotten pipe", moments)
    expect outcome.matches is none and outcome.findings.is_empty()
    expect outcome.total == "No findings. 1 expected."
    expect outcome.events == printed + ["the process has exited"]
    expect outcome.code == if printed.is_empty() { 0 } else { 1 }
  }
}

test "an expected finding begins and ends silently" {
  one = healthy().with_open(:pipe_reader, [5])
  outcome = watch_expecting("1 forgotten pipe", [one, one, healthy(), one, one, healthy()])
  expect outcome.code == 0 and outcome.events == ["the process has exited"]
}

test "a note follows the doubt, and a change in it alone prints nothing" {
  var two = healthy()
  for number in [5, 6] { two.open(number, :eventfd) }
  var three = copy two
  three.open(7, :eventfd)
  outcome = watch_expecting("1 forgotten eventfd", [two, three, three])
  expect outcome.code == 3
  expect outcome.events == [
    "{in_no_list(7, "eventfd")} {look_alike} [not expected: line 1 allows 1, found 3]",
    "the process has exited",
  ]
}

// What a sample shows of the socket at 7. It's `doubtful` if it's in a list that the loop doesn't
// hear, while the loop has an entry for an eventfd.
type Crane = heard | forgotten | doubtful

fn server_with(crane: Crane) -> Server {
  var server = healthy()
  server.open(5, :list)
  server.open(6, :eventfd)
  server.open(7, :socket)
  server.register(3, 6)
  if crane is :heard { server.register(3, 7) }
  if crane is :doubtful { server.register(5, 7) }
  server
}

fn crane_in(line: Str) -> Crane {
  if line.starts_with("cleared forgotten: descriptor 7: ") { return :heard }
  expect line.starts_with("forgotten: descriptor 7: ")
  if line.contains(" [uncertain: ") { :doubtful } else { :forgotten }
}

test "a watch prints each change once, and exits by the worst" (later: List<Crane>, required: Few) {
  cranes = List.filled(required, each(Crane.all)) + later
  confirmed = List.filled_by(later.size + 1, at => {
    window = cranes[at..at + required]
    if window.has(:heard) { return Crane.heard }
    if window.has(:doubtful) { :doubtful } else { :forgotten }
  })

  var expected: List<Crane> = [Crane.heard] + confirmed
  expected.dedup()
  outcome = run("42 -n {required} --loop 3 --watch", cranes.map(crane => server_with(crane)))
  printed = outcome.findings + outcome.events
  expect printed.last() == "the process has exited"
  expect printed[..printed.size - 1].map(line => crane_in(line)) == expected[1..]
  expect outcome.code
    == if confirmed.has(:forgotten) { 1 } else if confirmed.has(:doubtful) { 3 } else { 0 }
}

const three_lists = [3, 7, 10]

// Returns how each finding of one sort should begin, and whether it's certain, given what each of
// the three lists held in each of the required samples.
fn due_after(window: [[Held; 3]], sort: Str) -> List<(Text, Bool)> {
  var due = List<(Text, Bool)>()
  for count in 1..=2 {
    named = [0, 1, 2].filter(at => window.all(held => {
      (if sort == "stale" { held[at].stale } else { held[at].fired }) >= count
    }))

    if named.is_empty() { break }
    noun = if named.size == 1 { "list" } else { "lists" }
    numbers = named.map(at => "{three_lists[at]}").join(", ")
    is_certain = named.any(at => window.all(held => held[at].stale == 1))
    due.push(("{sort}: entry 20 in {noun} {numbers}", is_certain))
  }

  due
}

test "whatever several lists hold, each fault is printed and counted once" (
  first: [Held; 3],
  later: List<[Held; 3]>,
  required: Few,
) {
  samples = List.filled(required, first) + later
  outcome = run("42 -n {required} --watch", samples.map(held => {
    var server = Server {}
    for at, list in three_lists {
      server.open(list, :list)
      hold(edit server, list, held[at])
    }

    server
  }))

  opening = due_after([first], "stale") + due_after([first], "disarmed")
  total =
    "{opening.size.with_noun("finding", "findings")}, {opening.count(due => not due.1)} uncertain."
  expect outcome.total == if opening.is_empty() { "No findings." } else { total }

  sort = each("stale", "disarmed")
  var expected = List<(Text, Bool)>(), standing = List<(Text, Bool)>()
  for at in 0..=later.size {
    due = due_after(samples[at..at + required], sort)
    for (head, is_certain) in standing[min(due.size, standing.size)..] {
      expected.push(("cleared {head}", is_certain))
    }

    standing.truncate(due.size)
    for place, finding in due {
      if standing.get(place)?.1 == finding.1 { continue }
      expected.push(finding)
      if place < standing.size { standing[place] = finding } else { standing.push(finding) }
    }
  }

  printed = (outcome.findings + outcome.events).filter(line => line.contains("{sort}: "))
  expect printed.map(line => (copy line.cut_text(" (data").0, not line.contains("[uncertain: ")))
    == expected
}

// What a sample shows of one of three TCP connections. Each is at 5 plus its position, and has that
// position for its peer's port.
table Link | sort: Str   | waiting: Int {
  heard    | ""          | 1
  idle     | "forgotten" | 0
  behind   | "forgotten" | 1
  swamped  | "forgotten" | 2
  fired    | "disarmed"  | 0
  stuck    | "disarmed"  | 2
}

type Position = Int where 0 <= it <= 2

data Wish { count: Few?, is_for_disarmed: Bool, port: Position? }

fn Wish.sort(self) -> Str {
  if @is_for_disarmed { "disarmed" } else { "forgotten" }
}

fn Wish.rule(self) -> Text {
  "{@count.map(count => "{count}") else "any"} {@sort()} tcp peer *:{@port.map(port => "{port}") else "*"}"
}

fn with_links(links: [Link; 3]) -> Server {
  var server = healthy()
  for at, link in links {
    server.connect(5 + at, Row { peer: "127.0.0.1:{at}", waiting: link.waiting })
    if link is :heard { server.register(3, 5 + at) }
    if link.sort == "disarmed" { server.register(3, 5 + at, disarmed) }
  }

  server
}

type Due = nothing | expected | reported(note: Text)

// A connection that was forgotten in any of the required samples is reported as that, with the
// input that it has now.
fn telling_link(window: [[Link; 3]], at: Int) -> Link {
  latest = window[window.size - 1][at]
  if window.all(links => links[at].sort != "forgotten") { return latest }
  match latest {
    :fired => :idle
    :stuck => :swamped
    else => latest
  }
}

// Follows "Saying what's expected" in README.md, given the connections in each required sample.
fn due_under(wishes: [Wish], window: [[Link; 3]]) -> List<Due> {
  sorts = [0, 1, 2].map(at => telling_link(window, at).sort)
  lasted = [0, 1, 2].filter(at => window.all(links => links[at] is not :heard))
  firsts = [0, 1, 2].map(
    at => wishes.find_where(wish => wish.sort() == sorts[at] and (wish.port else at) == at)
  )
  unread = lasted.filter(at => {
    amounts = window.map(links => links[at].waiting)
    not amounts.has(0) and amounts.is_sorted()
  })

  List.filled_by(3, at => {
    if not lasted.has(at) { return Due.nothing }
    first = firsts[at] else return :reported("")
    if unread.has(at) { return :reported(" {not_read}") }
    allowed = wishes[first].count else return :expected
    found = lasted.count(other => firsts[other] == first and not unread.has(other))
    if found <= allowed { return :expected }
    :reported(" [not expected: line {first + 1} allows {allowed}, found {found}]")
  })
}

// Returns the line that a connection's finding has without --expect.
fn plain_line(links: [Link; 3], at: Int) -> Text {
  run("42 -n 1", [with_links(links)]).findings
      .first_where(line => line.contains("with 127.0.0.1:{at}"))
    else panic("the connection is a finding")
}

test "whatever the rules and the history, a watch prints just what's due" (
  wishes: List<Wish>,
  first: [Link; 3],
  changes: List<(Position, Link)>,
  required: Few,
) {
  var samples = List.filled(required, first), links = first
  for (at, link) in changes {
    links[at] = link
    samples.push(links)
  }

  var opening = List<Text>(), later = List<Text>(), standing = Map<Int, Text>(), code: u8 = 0
  for step in 0..=changes.size {
    window = samples[step..step + required]
    due = due_under(wishes, window)
    latest = [telling_link(window, 0), telling_link(window, 1), telling_link(window, 2)]
    var cleared = List<Text>(), excused = List<Text>(), begun = List<Text>()
    standing.retain((at, line) => {
      has_ended = due[at] is :nothing or not line.starts_with(latest[at].sort)
      if has_ended { cleared.push("cleared {line}") }
      if not has_ended and due[at] is :expected { excused.push("expected {line}") }
      not has_ended and due[at] is :reported(_)
    })

    for at in [0, 1, 2].sorted_by(at => latest[at].sort != "forgotten") {
      if due[at] is :reported(note) and not standing.has(at) {
        standing[at] = plain_line(latest, at) + note
        begun.push(standing[at])
        code = 1
      }
    }

    if step > 0 {
      later += cleared + excused + begun
    } else {
      total: Text = if begun.is_empty() {
        "No findings"
      } else {
        "{begun.size.with_noun("finding")}, 0 uncertain"
      }

      opening = begun + ["{total}. {due.count(one => one is :expected)} expected."]
    }
  }

  rules = wishes.map(wish => wish.rule()).join("\n")
  moments = samples.map(sample => with_links(sample))
  outcome = run("42 -n {required} --watch --expect rules.txt", moments, rules)
  expect outcome.matches is none and outcome.findings + [outcome.total] == opening
  expect outcome.events == later + ["the process has exited"]
  expect outcome.code == code
}
