// Servers that change while a sample is being taken.
import ./fake_kernel {
  BusyProc, FakeProc, Row, Server, Spell, disarmed, healthy, output, with_a_crane,
}
import ./inspector { Inspector, Round }
import ./procfs { File, Pid, Proc }
import ./report

// With one required sample, nothing that a sample gets wrong is made up for by the next.
fn inspect(spells: List<Spell>, loops: List<Int> = []) -> Round {
  with Proc = BusyProc(spells) {
    var inspector = Inspector(42, loops, Set(), 1)
    inspector.next()
  }
}

// Returns each finding's sort and number, with a question mark if it's uncertain.
fn Round.summary(self) -> List<Text> {
  @findings.map(finding => {
    mark = if finding.doubt is none { "" } else { "?" }
    match finding.problem {
      :forgotten(channel, cause) => "{cause.name} {channel.number}{mark}"
      :disarmed(entry) => "disarmed {entry.number}{mark}"
      :stale(entry, _) => "stale {entry.number}{mark}"
    }
  })
}

// The server changes once, at each point of the sample in turn.
fn changing(before: Server, after: Server) -> List<Spell> {
  [Spell { server: before, calls: each(0..40) }, Spell { server: after, calls: 0 }]
}

test "a timer that comes or goes isn't stale, and casts no doubt" {
  without = with_a_crane()
  var timed = copy without
  timed.open(8, :timerfd)
  timed.register(3, 8)
  (before, after) = each((timed, without), (without, timed))
  expect inspect(changing(before, after)).summary() == ["unregistered 7"]
}

// What a careful server does. It deletes each entry before it closes that descriptor.
type Passing = timer | socket | copy_of_heard | list
type Chore = add(Spare, Passing) | remove(Spare)

table Spare | number: Int {
  low       | 2
  leaked    | 6
  high      | 8
}

fn Server.remove(edit self, number: Int) {
  if @numbers.has(number) { @unregister(3, number) }
  @close(number)
}

fn Server.apply(edit self, chore: Chore) {
  match chore {
    :remove(spare) => @remove(spare.number)
    :add(spare, passing) => {
      @remove(spare.number)
      match passing {
        :timer => @open(spare.number, :timerfd)
        :socket => @open(spare.number, :tcp_socket)
        :copy_of_heard => @duplicate(4, spare.number)
        :list => @open(spare.number, :list)
      }

      @register(3, spare.number)
    }
  }
}

// A sample looks again up to ten times, so one of those looks sees none of nine changes.
type Gap = Int where 0 <= it <= 20
type Bursts = List<(Gap, List<Chore>)> where it.size <= 9

test "whatever comes and goes during a sample, just what's really stale is found" (
  start: List<Chore>,
  bursts: Bursts,
  has_leak: Bool,
) {
  var server = with_a_crane(), spells = List<Spell>()
  if has_leak {
    server.open(6, :socket)
    server.register(3, 6)
    server.close(6)
  }

  for chore in start { server.apply(chore) }
  for (calls, chores) in bursts {
    spells.push(Spell { server, calls })
    for chore in chores { server.apply(chore) }
  }

  spells.push(Spell { server, calls: 0 })
  found = inspect(spells, each([], [3])).summary()
  expect found.has("unregistered 7")
  expect found.filter(line => line.starts_with("stale")) == if has_leak { ["stale 6"] } else { [] }
}

// The socket at 6 is in one of the loops at 3 and 5.
fn with_two_loops(holder: Int) -> Server {
  var server = healthy()
  server.open(5, :list)
  server.connect(6)
  server.register(holder, 6)
  server
}

test "a connection that's handed from one loop to another isn't forgotten" {
  (from, to) = each((3, 5), (5, 3))
  spells = changing(with_two_loops(from), with_two_loops(to))
  expect inspect(spells, each([], [3, 5])).summary().is_empty()
}

// Where a server may keep the entry for its connection at 6. The list at 5 is a second loop.
type Home =
  | first_loop
  | second_loop
  | copy_in(Loop)
  | nested_in(Loop)
  | new_list_in(Loop, Number)
  | rearmed_in(Loop)

type Number = Int where 10 <= it <= 11

table Loop | number: Int {
  first    | 3
  second   | 5
}

// The crane at 7 is lost, and the list at 9 is inside one of the loops.
fn with_one_heard(home: Home) -> Server {
  var server = with_a_crane()
  for list in [5, 9] { server.open(list, :list) }
  server.connect(6)
  server.register(if home is :nested_in(outer) { outer.number } else { 3 }, 9)
  match home {
    :first_loop => server.register(3, 6)
    :second_loop => server.register(5, 6)
    :copy_in(list) => {
      server.duplicate(6, 8)
      server.register(list.number, 8)
    }
    :nested_in(_) => server.register(9, 6)
    :new_list_in(outer, number) => {
      server.open(number, :list)
      server.register(number, 6)
      server.register(outer.number, number)
    }
    :rearmed_in(list) => {
      server.register(3, 6, output)
      server.register(5, 6, disarmed)
      server.register(list.number, 6)
    }
  }

  server
}

type Moves = List<(Gap, Home)> where it.size <= 9

test "however it moves during a sample, a heard connection isn't forgotten, and a lost one is" (
  moves: Moves,
  last: Home,
) {
  spells =
    (moves + [(0, last)]).map(((calls, home)) => Spell { server: with_one_heard(home), calls })
  found = inspect(spells, each([], [3, 5])).summary()
  expect found.filter(line => not line.starts_with("disarmed")) == ["unregistered 7"]
}

const unread_datagram = Row { source: :udp, state: :closed, waiting: 768 }

// The kernel lists sockets a page at a time, and finds its place again by counting. So it skips a
// row if another socket closes meanwhile.
test "a socket that a table skips is still found" {
  var server = healthy()
  server.connect(5, unread_datagram)
  var skipping = copy server
  skipping.rows.clear()
  skipping.show(4, Row { source: :udp })
  round = inspect([Spell { server: skipping, calls: 8 }, Spell { server, calls: 0 }])
  expect round.summary() == ["unregistered 5"] and round.unread.has(102)
}

test "another socket's name can't make a network socket pass for a Unix one" {
  var server = healthy()
  server.open(5, :tcp_socket)
  server.rows[900] = (:unix, "0: 3 0 0 0001 03 900 @x\na b c d e f 102 /run/log")
  sample = inspect([Spell { server, calls: 0 }]).sample
  expect sample.socket_of(sample.descriptors[5]) is none
}

// Between two pages of a table, another process may open a socket or close one, at this place.
type Place = Int where 0 <= it <= 5
type Churn = nothing | open(Place) | close(Place)

// Gives /proc/net/udp as the kernel does, though with two rows to a page, and passes all else on.
// `rows` has each socket's inode, and the other process's are from 1,000.
type Crowded { server: Server, rows: List<u64>, churn: List<Churn>, opened: u64 = 0 }

fn Crowded.turn_page(edit self) {
  match @churn.pop() else :nothing {
    :nothing => {}
    :open(place) => {
      @opened += 1
      @rows.insert(min(place, @rows.size), 2_000 + @opened)
    }
    :close(place) => if (@rows.get(place) else 0) >= 1_000 { _ = @rows.remove(place) }
  }
}

Crowded is Proc {
  forward list, stat

  fn read(edit self, pid: Pid, file: File) -> Proc.read {
    if file != :sockets(:udp) { return Proc.read(pid, file) }
    var lines = List<Text>()
    while lines.size < @rows.size {
      for inode in copy @rows[lines.size..].first_items(2) {
        lines.push(
          @server.rows.get(inode)?.1 else "0: 0100007F:1 0100007F:2 07 0:0 0 0 0 0 {inode}"
        )
      }

      @turn_page()
    }

    :ok(lines.join("\n"))
  }
}

type Neglect = unlisted | fired | closed | displacing
type Churning = List<Churn> where it.size <= 10

test "whatever other sockets do, one that a finding describes keeps its name and its input" (
  place: Place,
  churn: Churning,
  neglect: Neglect,
) {
  var server = healthy()
  server.connect(5, unread_datagram)
  match neglect {
    :unlisted => {}
    :fired => server.register(3, 5, disarmed)
    :closed => {
      server.duplicate(5, 6)
      server.register(3, 6)
      server.close(6)
    }
    :displacing => {
      server.duplicate(4, 6)
      server.register(3, 6)
      server.duplicate(5, 6)
      server.register(3, 5)
    }
  }

  var rows = List.filled_by(5, at => u64(1_000 + at))
  rows.insert(place, 102)
  round = with Proc = FakeProc([server]), Proc = (Crowded { server, rows, churn }) {
    var inspector = Inspector(42, [], Set(), 1)
    inspector.next()
  }

  expect round.findings.size == 1 and round.unread.has(102)
  expect round.sample.socket_of(round.sample.descriptors[5]) is some(:internet(_))
}

test "a list that only a further look finds is shown in its place" {
  var before = with_a_crane()
  before.open(9, :list)
  var after = copy before
  after.open(5, :list)
  sample = inspect(changing(before, after)).sample
  expect report.lists(sample) == "Lists: 3 with 1 entry; 5 with 0 entries; 9 with 0 entries"
}
