// Reads the file that --expect names.
import addr { Addr }
import cli
import io
import ./rules { Count, ObjectKind, Pattern, Rule, Sort }

// `found` is none if the line ended first.
data Mistake { wanted: Text, found: Text? }
data BadLine { number: Int, mistake: Mistake }

// The file can't be read, or has a bad line.
pub data Unusable { message: Text }

const blanks = ascii_set(" \t")

fn Mistake.complaint(self) -> Text {
  instead = if @found is some(word) { "found \"{word}\"" } else { "the line ends" }
  "expected {@wanted}, but {instead}"
}

fn parse_count(word: Str) -> Count? {
  if word == "any" { return none }

  // No process has so many findings that the clamp could matter.
  if word.parse_size_clamped() is some(count) and count >= 1 { return count }
  fail Mistake { wanted: "a count (a whole number from 1, or any)", found: word }
}

fn parse_sort(word: Str?) -> Sort {
  if word is some(name) and Sort.from_name(name) is some(sort) { return sort }
  fail Mistake { wanted: "a sort ({Sort.all.map(sort => sort.name).join(", ")})", found: word }
}

fn parse_kind(word: Str?) -> ObjectKind {
  if word is some(name) and ObjectKind.from_name(name) is some(kind) { return kind }
  names = ObjectKind.all.map(kind => kind.name).join(", ")
  fail Mistake { wanted: "a kind ({names})", found: word }
}

// A mapped address is returned as IPv4, as it is in a sample.
fn parse_address(text: Str) -> Addr? {
  bracketed = text.strip_prefix("[")?.strip_suffix("]")
  address = try addr.parse(bracketed else text)
  if (address is :v6(_, _)) == (bracketed is not none) { address.unmapped() } else { none }
}

fn parse_port(text: Str) -> u16? { u16.of(try text.parse_digits(10)) }

fn parse_pattern(word: Str?) -> Pattern {
  text = word else fail Mistake { wanted: "ADDRESS:PORT", found: none }
  (address, rest) = text.cut_last(':')
  port = rest else fail Mistake { wanted: "ADDRESS:PORT", found: text }
  if port.ends_with("]") { fail Mistake { wanted: "ADDRESS:PORT", found: text } }

  var pattern = Pattern {}
  if address != "*" {
    pattern.address = parse_address(address)
      else fail Mistake { wanted: "a numeric address (IPv6 in brackets) or *", found: address }
  }

  if port != "*" {
    pattern.port = parse_port(port)
      else fail Mistake { wanted: "a port from 0 to 65535 or *", found: port }
  }

  pattern
}

// Returns none for a line that's blank, or only a comment.
fn parse_rule(line: Int, text: Str) -> Rule? {
  words = text.cut('#').0.split_in(blanks).filter(word => not word.is_empty())
  count = parse_count(try words.first())
  var rule = Rule { line, count, sort: parse_sort(words.get(1)), kind: parse_kind(words.get(2)) }
  has_addresses = rule.kind is :tcp | :udp
  var at = 3
  if has_addresses and words.get(at) == "local" {
    rule.local = parse_pattern(words.get(at + 1))
    at += 2
  }

  if has_addresses and words.get(at) == "peer" {
    rule.peer = parse_pattern(words.get(at + 1))
    at += 2
  }

  extra = words.get(at) else return rule
  wanted: Text = if has_addresses {
    "at most local ADDRESS:PORT and then peer ADDRESS:PORT"
  } else {
    "nothing after {rule.kind.name}"
  }

  fail Mistake { wanted, found: extra }
}

fn parse(text: Str) -> List<Rule> {
  var found = List<Rule>()
  for index, line in text.lines() {
    number = index + 1
    rule = parse_rule(number, line) catch mistake { fail BadLine { number, mistake } }
    found.push(rule else continue)
  }

  found
}

pub fn read(file: cli.File) -> List<Rule> {
  claim never uses files except [io.read]

  bytes = io.read(file.path()) catch e { fail Unusable { message: e.unquoted() } }
  parse(bytes.utf8_lossy()) catch bad {
    fail Unusable { message: "{file.text()}: line {bad.number}: {bad.mistake.complaint()}" }
  }
}
