// Puts samples and findings into words.
import printf
import ./finding { Fate }
import ./holders { Holders }
import ./joining { Joined }
import ./judging { Judged }
import ./nesting
import ./process { Process }
import ./registrations
import ./sample { Descriptor, InternetSocket, Registration, Sample }

pub fn heading(process: Process, samples: Int, interval: Duration) -> Text {
  name = printf.replace_control_chars(process.name)
  count = samples.with_noun("sample", "samples")
  "Process {process.pid} ({name}): {count} in a row, {interval} apart"
}

fn in_order(numbers: [Int]) -> Text {
  Set.of(numbers).keys().sorted().map(number => "{number}").join(", ")
}

pub fn lists(sample: Sample) -> Text {
  var sizes = Map<Int, Int>()
  for entry in sample.entries { sizes.increment(entry.registration.list) }
  var outer_lists = Map<Int, List<Int>>()
  for link in nesting.links(sample) { outer_lists.get_or_insert(link.inner, []).push(link.outer) }
  parts = sample.lists().sorted().map(list => {
    place = if outer_lists.get(list) is some(outer) { " inside {in_order(outer)}" } else { "" }
    "{list}{place} with {(sizes.get(list) else 0).with_noun("entry", "entries")}"
  })

  "Lists: {parts.join("; ")}"
}

pub fn uncertain_matches(sample: Sample) -> Text? {
  numbers = registrations.uncertain_matches(sample).map(found => found.number)
  if numbers.is_empty() { return none }
  "Uncertain matches, by number alone: {in_order(numbers)}"
}

// Describes findings by what their sample shows.
pub type Narrator { sample: read Sample, holders: Holders }

pub fn Narrator.new(sample: Sample) -> Narrator { Narrator { sample, holders: Holders(sample) } }

fn addresses(socket: InternetSocket) -> Text {
  local = "{socket.protocol.name.upper_ascii()} {socket.local}"
  match socket.state {
    :listening => "{local}, listening"
    :unconnected => local
    :connecting => "{local}, connecting to {socket.peer}"
    :connected => "{local} with {socket.peer}"
    :peer_closed => "{local} with {socket.peer}, closed by the peer"
    :closing => "{local} with {socket.peer}, closing"
  }
}

fn backlog(socket: InternetSocket) -> Text? {
  waiting = socket.input()
  if waiting <= 0 { return none }
  if socket.protocol is :udp { return "input waiting" }
  if socket.state is :listening {
    return "{waiting.with_noun("connection", "connections")} waiting"
  }

  "{waiting.with_noun("byte", "bytes")} unread"
}

fn Narrator.object(self, descriptor: Descriptor) -> Text {
  if not descriptor.kind.is_distinct { return descriptor.kind.label }
  inode = "inode {descriptor.identity.inode}"
  match @sample.socket_of(descriptor) {
    some(:internet(socket)) => if backlog(socket) is some(waiting) {
      "{addresses(socket)}, {waiting}"
    } else {
      addresses(socket)
    }
    some(:unix("")) => "Unix socket, {inode}"
    some(:unix(name)) => "Unix socket {printf.replace_control_chars(name)}, {inode}"
    none => "{descriptor.kind.label}, {inode}"
  }
}

fn entry_name(registration: Registration, numbers: [Int]) -> Text {
  noun = if numbers.size == 1 { "list" } else { "lists" }
  "entry {registration.number} in {noun} {in_order(numbers)} (data 0x{registration.token.hex(1)})"
}

fn Narrator.disarmed(self, own: Descriptor?) -> Text {
  words = "it fired once and hasn't been rearmed"
  if own is some(descriptor) { "{words} ({@object(descriptor)})" } else { words }
}

fn Narrator.stale(self, registration: Registration, fate: Fate, own: Descriptor?) -> Text {
  number = registration.number
  meaning = match fate {
    :closed => "descriptor {number} is closed"
    :reused(holder) => "descriptor {number} now means something else ({@object(holder)})"
    :shared => return "another entry has this number too, and at most one of them is current"
  }

  if own is some(holder) {
    return "{meaning}; its object is open as descriptor {holder.number} ({@object(holder)})"
  }

  identity = registration.identity
  device = identity.device
  "{meaning}; its object is inode {identity.inode} on device {device.major}:{device.minor}"
}

fn Narrator.finding(self, joined: Joined) -> Text {
  finding = joined.finding
  own = @holders.behind(finding)
  words = match finding.problem {
    :forgotten(descriptor, cause) =>
      "forgotten: descriptor {descriptor.number}: {cause.reason} ({@object(descriptor)})"
    :disarmed(registration) =>
      "disarmed: {entry_name(registration, joined.lists)}: {@disarmed(own)}"
    :stale(registration, fate) =>
      "stale: {entry_name(registration, joined.lists)}: {@stale(registration, fate, own)}"
  }

  if finding.doubt is some(doubt) { "{words} [uncertain: {doubt.reason}]" } else { words }
}

pub fn Narrator.line(self, judged: Judged) -> Text {
  words = @finding(judged.joined)
  match judged.ruling {
    :expected | :unmatched => words
    :unread => "{words} [not expected: its input isn't being read]"
    :too_many(line, allowed, found) =>
      "{words} [not expected: line {line} allows {allowed}, found {found}]"
  }
}

pub fn total(findings: [Judged], counts_expected: Bool) -> Text {
  reported = findings.filter(judged => judged.is_reported())
  uncertain = reported.count(judged => judged.joined.finding.doubt is not none)
  words: Text = if reported.is_empty() {
    "No findings."
  } else {
    "{reported.size.with_noun("finding", "findings")}, {uncertain.with_commas()} uncertain."
  }

  expected = findings.size - reported.size
  if counts_expected { "{words} {expected.with_commas()} expected." } else { words }
}
