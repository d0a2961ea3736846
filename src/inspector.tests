// Random servers are inspected through /proc, and the findings are compared with what the model
// knows to be so.
import ./fake_kernel { FakeProc, Item, Server, Sort, disarmed, input, normal_input, output }
import ./procfs { Proc }
import ./sample { Registration }

// The loop is always the list at 3. With few other numbers, they're often reused.
type Number = Int where 4 <= it <= 8
type Events = read | read_normal | write | fired
type Opened = socket | eventfd | list | file

type Step =
  | open(Number, Opened)
  | open_pipe(Number, Number)
  | close(Number)
  | duplicate(from: Number, to: Number)
  | register(list: Number?, Number, Events)
  | unregister(list: Number?, Number)

fn Server.sort_at(self, number: Int) -> Sort? { @files[try @numbers.get(number)].sort }

// The kernel refuses ordinary files and cycles. Nesting only newer lists is a way to avoid those.
fn Server.may_register(self, list: Int, number: Int) -> Bool {
  if @sort_at(list) != :list { return false }
  match @sort_at(number) {
    none | some(:file) => false
    some(:list) => @numbers[number] > @numbers[list]
    else => true
  }
}

fn Server.apply(edit self, step: Step) {
  match step {
    :open(number, opened) => @open(number, match opened {
      :socket => :socket
      :eventfd => :eventfd
      :list => :list
      :file => :file
    })
    :open_pipe(reader, writer) => @open_pipe(reader, writer)
    :close(number) => @close(number)
    :duplicate(from, to) => if @numbers.has(from) { @duplicate(from, to) }
    :register(list, number, events) => if @may_register(list else 3, number) {
      bits = match events {
        :read => input
        :read_normal => normal_input
        :write => output
        :fired => disarmed
      }

      @register(list else 3, number, bits, token: u64(@numbers[number]))
    }
    :unregister(list, number) => if @may_register(list else 3, number) {
      @unregister(list else 3, number)
    }
  }
}

// It starts with a socket in the loop's list, and another two lists down.
fn server_after(steps: [Step]) -> Server {
  var server = fake_kernel.healthy()
  start: List<Step> = [
    :open(5, :list),
    :open(6, :list),
    :open(7, :socket),
    :register(none, 5, :read),
    :register(5, 6, :read),
    :register(6, 7, :read),
  ]
  for step in start + steps { server.apply(step) }
  server
}

// Whether input on the entry's object wakes its list. A list or an eventfd only signals EPOLLIN.
fn Server.is_live(self, item: Item) -> Bool {
  item.events == input
    or (item.events == normal_input and @files[item.target].sort is not :list | :eventfd)
}

fn Server.wakes_the_loop(self, file: Size) -> Bool {
  file == @numbers[3]
    or @items.any(item => item.target == file and @is_live(item) and @wakes_the_loop(item.list))
}

fn Server.is_open(self, file: Size) -> Bool { @numbers.values().has(file) }

// The server can only learn that a connection is ready from a list that it has a descriptor for.
fn Server.hears(self, file: Size) -> Bool {
  @items.any(item => {
    item.target == file and @is_live(item) and @is_open(item.list) and @wakes_the_loop(item.list)
  })
}

// Whether the entry is live, and /proc would show the same if it were for a list.
fn Server.looks_nested(self, item: Item) -> Bool {
  @is_live(item) and @files[item.target].sort is :list | :eventfd
}

// The lists that would be the loops, if no entry's number had gone to a look-alike.
fn Server.seeming_loops(self, is_named: Bool) -> Set<Size> {
  if is_named { return Set.of([@numbers[3]]) }
  Set.of(@numbers.filter_map((number, file) => {
    is_inside = @items.any(item => item.number == number and @seems_nested(item))
    if @sort_at(number) == :list and not is_inside { file } else { none }
  }))
}

fn Server.seems_nested(self, item: Item) -> Bool {
  @files[item.target].sort is :list | :eventfd
    and @sort_at(item.number) == :list
    and @numbers.any((number, file) => file == item.list and number != item.number)
}

// Whether the loop would hear the file, if no entry's number had gone to a look-alike.
fn Server.seems_to_hear(self, file: Size, is_named: Bool) -> Bool {
  var lists = @seeming_loops(is_named)
  for _ in 0..@numbers.size {
    for item in @items {
      if lists.has(item.list) and @is_live(item) and @seems_nested(item) {
        lists.add(@numbers[item.number])
      }
    }
  }

  @items.any(item => item.target == file and @is_live(item) and lists.has(item.list))
}

fn Server.is_stale(self, item: Item) -> Bool { @numbers.get(item.number) != item.target }

// Whether the entry's number has gone to another open file with the same inode.
fn Server.is_disguised(self, item: Item) -> Bool {
  @is_stale(item)
    and @numbers.get(item.number) is some(file)
    and @files[file].inode == @files[item.target].inode
}

// The entries that /proc shows, each with a descriptor of its list.
fn Server.entries(self) -> List<(Int, Item)> {
  @numbers.entry_list().flat_map(list => {
    @items.filter(item => item.list == list.value).map(item => (list.key, item))
  })
}

// Returns the entry that the list at `list` has for the same file, number and data as `like`.
fn Server.entry_like(self, list: Int, like: Item) -> Item? {
  key = (try @numbers.get(list), like.target, like.number, like.token)
  @items.first_where(item => (item.list, item.target, item.number, item.token) == key)
}

// Whether the same list has another entry that /proc shows with the same number and inode.
fn Server.has_twin(self, item: Item) -> Bool {
  @items.any(other => {
    (other.list, other.number) == (item.list, item.number)
      and other.target != item.target
      and @files[other.target].inode == @files[item.target].inode
  })
}

// A list that has lost its number may have no descriptor left, and hold any connection.
fn Server.shows_a_lost_list(self) -> Bool {
  @items.any(item => {
    @looks_nested(item)
      and @is_stale(item)
      and not @is_disguised(item)
      and @is_open(item.list)
      and @wakes_the_loop(item.list)
  })
}

// Whether nothing that /proc shows could be hearing the socket, and the server plainly uses epoll.
fn Server.has_plainly_forgotten(self, socket: Size, is_named: Bool) -> Bool {
  if not is_named and @entries().is_empty() { return false }
  if is_named and not @items.any(item => item.list == @numbers[3] and @looks_nested(item)) {
    return true
  }

  @entries().all(((list, item)) => {
    is_suspect = @is_stale(item) or @has_twin(item) or item.number == list
    not (item.target == socket and @is_live(item)) and not (@looks_nested(item) and is_suspect)
  })
}

fn is_for(registration: Registration, list: Int, item: Item) -> Bool {
  (registration.list, registration.number, registration.token) == (list, item.number, item.token)
}

// Whether the entry was there in each of `window`, and passed the test in each.
fn was_always(window: [Server], list: Int, like: Item, holds: fn(Server, Item) -> Bool) -> Bool {
  window.all(server => server.entry_like(list, like) is some(item) and holds(server, item))
}

// `window` has the server as it was at each of the required samples, and `round` is the last one's.
fn check_entries(window: [Server], round: Round) {
  now = window[window.size - 1]
  unsure = registrations.uncertain_matches(round.sample)
  var count = 0
  for (list, like) in now.entries() {
    stale = round.findings.filter(finding => {
      finding.problem is :stale(entry, _) and is_for(entry, list, like)
    })

    fired = round.findings.filter(finding => {
      finding.problem is :disarmed(entry) and is_for(entry, list, like)
    })

    count += stale.size + fired.size
    expect fired.size == Int(was_always(window, list, like, (_, item) => item.events == disarmed))

    // A list can't hold itself, and of two twins at most one is current.
    looks_stale = was_always(window, list, like, (server, item) => {
      (server.is_stale(item) and not server.is_disguised(item))
        or item.number == list
        or server.has_twin(item)
    })

    expect stale.size == Int(looks_stale)
    if stale.any(finding => finding.doubt is none) {
      expect was_always(window, list, like, (server, item) => server.is_stale(item))
    }

    match now.files[like.target].sort {
      :socket => expect (stale + fired).all(finding => finding.doubt is none)
      :list | :eventfd => {
        expect (stale + fired).all(finding => finding.doubt is not none)
        if now.is_disguised(like) and like.number != list {
          expect unsure.any(entry => is_for(entry, list, like))
        }
      }
      else => {}  // Either end of a pipe is that pipe.
    }
  }

  expect round.findings.count(finding => finding.problem is not :forgotten(_, _)) == count
}

fn check_channels(window: [Server], is_named: Bool, round: Round) {
  now = window[window.size - 1]
  for _, file in now.numbers {
    forgotten = round.findings.filter(finding => {
      finding.problem is :forgotten(descriptor, _) and now.numbers[descriptor.number] == file
    })

    is_certain = forgotten.any(finding => finding.doubt is none)
    match now.files[file].sort {
      :socket | :pipe_reader => expect forgotten.size <= 1
      :eventfd => expect not is_certain
      else => expect forgotten.is_empty()
    }

    for server in window {
      if not server.is_open(file) { expect forgotten.is_empty() }
      if server.hears(file) or server.shows_a_lost_list() { expect not is_certain }

      // If the loops aren't named, the server may wait on any of its lists.
      if not is_named and is_certain {
        expect not server.entries().any(((_, item)) => item.target == file and server.is_live(item))
      }
    }

    if now.files[file].sort is not :socket { continue }
    seems_unheard =
      window.all(server => server.is_open(file) and not server.seems_to_hear(file, is_named))
    is_always_disarmed = window.all(server => {
      server.entries().any(((_, item)) => item.target == file and item.events == disarmed)
    })

    seems_forgotten = seems_unheard and not is_always_disarmed
    expect forgotten.size == Int(seems_forgotten)
    if seems_forgotten and window.all(server => server.has_plainly_forgotten(file, is_named)) {
      expect is_certain
    }
  }
}

// Samples the server once at each of `moments`.
fn check_inspection(moments: List<Server>, is_named: Bool, required: Required) {
  with Proc = FakeProc(moments) {
    var inspector = Inspector(42, if is_named { [3] } else { [] }, Set(), required)
    for taken in 1..=moments.size {
      round = inspector.next()
      if taken < required {
        expect round.findings.is_empty()
      } else {
        check_entries(moments[taken - required..taken], round)
        check_channels(moments[taken - required..taken], is_named, round)
      }
    }
  }
}

test "the findings agree with what the kernel knows, after each step" (steps: List<Step>) {
  moments = List.filled_by(steps.size + 1, done => server_after(steps[..done]))
  check_inspection(moments, each(true, false), 1)
}

type Several = Int where 2 <= it <= 5

// The server takes any number of steps between two samples.
test "over several samples, the findings are what stayed wrong" (
  pauses: List<List<Step>>,
  required: Several,
) {
  var moments = List<Server>(), server = server_after([])
  for steps in pauses {
    for step in steps { server.apply(step) }
    moments.push(server)
  }

  // It then stays as it is, for long enough that all that's wrong is confirmed.
  moments.grow_by(required, server)
  check_inspection(moments, each(true, false), required)
}
