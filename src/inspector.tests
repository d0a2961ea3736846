// Random servers are inspected through /proc, and the findings are compared with what the model
// knows to be so.
import ./fake_kernel { FakeProc, Item, Server, Sort, disarmed, input, output }
import ./procfs { Proc }

// The loop is always the list at 3. With few other numbers, they're often reused.
type Number = Int where 4 <= it <= 8
type Events = read | write | fired
type Opened = socket | eventfd | list | file

type Step =
  | open(Number, Opened)
  | open_pipe(Number, Number)
  | close(Number)
  | duplicate(from: Number, to: Number)
  | register(list: Number?, Number, Events)
  | unregister(list: Number?, Number)

fn Server.sort_at(self, number: Int) -> Sort? { @files[try @numbers.get(number)].sort }

// The kernel refuses ordinary files and cycles. Nesting only newer lists is a way to avoid those.
fn Server.may_register(self, list: Int, number: Int) -> Bool {
  if @sort_at(list) != :list { return false }
  match @sort_at(number) {
    none | some(:file) => false
    some(:list) => @numbers[number] > @numbers[list]
    else => true
  }
}

fn Server.apply(edit self, step: Step) {
  match step {
    :open(number, opened) => @open(number, match opened {
      :socket => :socket
      :eventfd => :eventfd
      :list => :list
      :file => :file
    })
    :open_pipe(reader, writer) => @open_pipe(reader, writer)
    :close(number) => @close(number)
    :duplicate(from, to) => if @numbers.has(from) { @duplicate(from, to) }
    :register(list, number, events) => if @may_register(list else 3, number) {
      bits = match events {
        :read => input
        :write => output
        :fired => disarmed
      }

      @register(list else 3, number, bits, token: u64(@numbers[number]))
    }
    :unregister(list, number) => if @may_register(list else 3, number) {
      @unregister(list else 3, number)
    }
  }
}

// It starts with a socket in the loop's list, and another two lists down.
fn server_after(steps: [Step]) -> Server {
  var server = fake_kernel.healthy()
  start: List<Step> = [
    :open(5, :list),
    :open(6, :list),
    :open(7, :socket),
    :register(none, 5, :read),
    :register(5, 6, :read),
    :register(6, 7, :read),
  ]
  for step in start + steps { server.apply(step) }
  server
}

fn Server.wakes_the_loop(self, file: Size) -> Bool {
  file == @numbers[3]
    or @items.any(
      item => item.target == file and item.events == input and @wakes_the_loop(item.list)
    )
}

fn Server.is_open(self, file: Size) -> Bool { @numbers.values().has(file) }

// The server can only learn that a connection is ready from a list that it has a descriptor for.
fn Server.hears(self, file: Size) -> Bool {
  @items.any(item => {
    item.target == file
      and item.events == input
      and @is_open(item.list)
      and @wakes_the_loop(item.list)
  })
}

// Whether the entry is live, and /proc would show the same if it were for a list.
fn Server.looks_nested(self, item: Item) -> Bool {
  item.events == input and @files[item.target].sort is :list | :eventfd
}

// Whether the loop would hear the file, if no entry's number had gone to a look-alike.
fn Server.seems_to_hear(self, file: Size) -> Bool {
  var lists = Set.of([@numbers[3]])
  for _ in 0..@numbers.size {
    for item in @items {
      if lists.has(item.list) and @looks_nested(item) and @sort_at(item.number) == :list {
        lists.add(@numbers[item.number])
      }
    }
  }

  @items.any(item => item.target == file and item.events == input and lists.has(item.list))
}

fn Server.is_stale(self, item: Item) -> Bool { @numbers.get(item.number) != item.target }

// Whether the entry's number has gone to another open file with the same inode.
fn Server.is_disguised(self, item: Item) -> Bool {
  @is_stale(item)
    and @numbers.get(item.number) is some(file)
    and @files[file].inode == @files[item.target].inode
}

fn inspect(server: Server) -> Round {
  with Proc = FakeProc([server]) {
    var inspector = Inspector(42, [3], 1)
    inspector.next()
  }
}

fn check_entries(server: Server, round: Round) {
  unsure = registrations.uncertain_matches(round.sample)
  var stale_count = 0, disarmed_count = 0
  for list, file in server.numbers {
    for item in server.items.filter(item => item.list == file) {
      key = (list, item.number, item.token)
      stale = round.findings.first_where(finding => {
        finding.problem is :stale(entry, _) and (entry.list, entry.number, entry.token) == key
      })

      if stale is some(finding) {
        stale_count += 1
        expect server.is_stale(item) or finding.doubt is not none
      } else if server.is_stale(item) {
        // Either end of a pipe is that pipe.
        is_pipe = server.files[item.target].sort is :pipe_reader | :pipe_writer
        expect server.is_disguised(item)
        expect is_pipe or unsure.any(entry => (entry.list, entry.number, entry.token) == key)
      }

      is_disarmed = round.findings.any(finding => {
        finding.problem is :disarmed(entry) and (entry.list, entry.number, entry.token) == key
      })

      expect is_disarmed == (item.events == disarmed)
      if is_disarmed { disarmed_count += 1 }
    }
  }

  expect round.findings.count(finding => finding.problem is :stale(_, _)) == stale_count
  expect round.findings.count(finding => finding.problem is :disarmed(_)) == disarmed_count
}

fn check_channels(server: Server, round: Round) {
  // A list that has lost its number may have no descriptor left, and hold any connection.
  shows_a_lost_list = server.items.any(item => {
    server.looks_nested(item)
      and server.is_stale(item)
      and not server.is_disguised(item)
      and server.is_open(item.list)
      and server.wakes_the_loop(item.list)
  })

  for number, file in server.numbers {
    forgotten = round.findings.filter(finding => {
      finding.problem is :forgotten(descriptor, _) and server.numbers[descriptor.number] == file
    })

    match server.files[file].sort {
      :socket | :pipe_reader => expect forgotten.size <= 1
      :eventfd => expect forgotten.all(finding => finding.doubt is not none)
      else => expect forgotten.is_empty()
    }

    if server.hears(file) or shows_a_lost_list {
      expect forgotten.all(finding => finding.doubt is not none)
    }

    if server.sort_at(number) != :socket { continue }
    if server.seems_to_hear(file) {
      expect forgotten.is_empty()
    } else {
      is_disarmed = round.findings.any(finding => {
        finding.problem is :disarmed(entry) and entry.token == u64(file)
      })

      expect is_disarmed or not forgotten.is_empty()
    }
  }
}

test "the findings agree with what the kernel knows, after each step" (steps: List<Step>) {
  for done in 0..=steps.size {
    server = server_after(steps[..done])
    round = inspect(server)
    check_entries(server, round)
    check_channels(server, round)
  }
}
