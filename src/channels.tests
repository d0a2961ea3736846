// Random servers are inspected with more and fewer numbers named, and the findings are compared
// with each other and with what the model knows.
import ./fake_kernel { FakeProc, Server, Sort, disarmed, input, output }
import ./finding { Finding }
import ./inspector { Inspector }
import ./joining
import ./procfs { Proc }

// The loop is the list at 3, which hears a socket at 4. Only these other numbers are used.
table Slot | number: Int {
  stdin    | 0
  stdout   | 1
  low      | 5
  high     | 6
}

table Opened | sort: Sort {
  unix       | :socket
  tcp        | :tcp_socket
  pipe       | :pipe_reader
  writer     | :pipe_writer
  serial     | :device(188)
  terminal   | :device(136)
  tunnel     | :device(10)
  eventfd    | :eventfd
  folder     | :folder
  file       | :file
}

table Events | bits: u32 {
  read       | input
  write      | output
  fired      | disarmed
}

type Step = open(Slot, Opened) | close(Slot) | duplicate(Slot, Slot) | register(Slot, Events)

fn Server.apply(edit self, step: Step) {
  match step {
    :open(slot, opened) => @open(slot.number, opened.sort)
    :close(slot) => @close(slot.number)
    :duplicate(from, to) => if @numbers.has(from.number) { @duplicate(from.number, to.number) }
    :register(slot, events) => if @object_at(slot.number) is some(object)
        and object.sort is not :file | :folder {
      @register(3, slot.number, events.bits)
    }
  }
}

// All eventfds have one inode, so `id` tells them apart.
data Object { sort: Sort, id: Int }

fn Server.object_at(self, number: Int) -> Object? {
  file = try @numbers.get(number)
  sort = @files[file].sort
  Object { sort, id: if sort is :eventfd { file } else { Int(@files[file].inode) } }
}

// Returns the joined findings of the last of `moments`, which are all required.
fn findings_after(moments: [Server], named: [Slot]) -> List<Finding> {
  with Proc = FakeProc(copy moments) {
    numbers = Set.of(named.map(slot => slot.number))
    var inspector = Inspector(42, [], numbers, moments.size)
    for _ in 1..moments.size { expect inspector.next().findings.is_empty() }
    joining.join(inspector.next().findings).values().map(joined => joined.finding)
  }
}

fn about_entries(findings: [Finding]) -> List<Finding> {
  findings.filter(finding => finding.problem is not :forgotten(_, _))
}

// Whether the two say the same of one object. Only a device has to keep its number.
fn says_the_same(a: Finding, b: Finding) -> Bool {
  (:forgotten(x, cause), :forgotten(y, other_cause)) = (a.problem, b.problem) else return a == b
  (cause, a.doubt) == (other_cause, b.doubt)
    and (x == y or (x.kind is not :device and x == Descriptor { ..y, number: x.number }))
}

// Whether the server had the object open and unheard, at a number that could count.
fn Server.neglects(self, channel: Descriptor, object: Object, named: [Slot]) -> Bool {
  is_alone = channel.kind is :device | :folder
  if is_alone and not named.any(slot => slot.number == channel.number) { return false }
  own = @numbers.keys().filter(number => {
    @object_at(number) == object and (number == channel.number or not is_alone)
  })

  not own.is_empty() and not @items.any(item => {
    item.events == input and own.has(item.number) and @numbers[item.number] == item.target
  })
}

// Whether the number is for a connection that no entry could be for, going by what /proc shows.
fn Server.plainly_neglects(self, number: Int, object: Object) -> Bool {
  @object_at(number) == object
    and object.sort is not :file | :pipe_writer
    and not @items.any(
      item => item.events != output and @files[item.target] == @files[@numbers[number]]
    )
}

type Pauses = List<List<Step>> where it.size <= 2

test "naming hides nothing, and adds just what has gone unheard" (
  start: [Opened; 4],
  steps: List<Step>,
  pauses: Pauses,
  fewer: List<Slot>,
  extra: List<Slot>,
) {
  var server = fake_kernel.healthy(), moments = List<Server>()
  for at, slot in Slot.all { server.open(slot.number, start[at].sort) }
  for pause in [steps] + pauses {
    for step in pause { server.apply(step) }
    moments.push(server)
  }

  named = fewer + extra
  findings = findings_after(moments, named)
  for earlier in findings_after(moments, []) + findings_after(moments, fewer) {
    expect findings.count(finding => says_the_same(earlier, finding)) >= 1
  }

  expect about_entries(findings) == about_entries(findings_after(moments, []))

  var reported = List<(Int, Object)>()
  for finding in findings {
    :forgotten(channel, _) = finding.problem else continue
    object = server.object_at(channel.number) else panic("a finding is of an open descriptor")
    expect object.sort is not :file | :pipe_writer
    expect server.neglects(channel, object, named)

    // A folder is reported under its lowest named number, though another may be the one that
    // lasted.
    numbers = if channel.kind is :folder {
      named.map(slot => slot.number)
    } else {
      [channel.number]
    }

    expect numbers.any(number => {
      moments.all(moment => moment.neglects(Descriptor { ..channel, number }, object, named))
    })

    expect finding.doubt is not none or channel.kind is :socket | :pipe | :serial_line
    reported.push((channel.number, object))
  }

  for slot in named {
    object = server.object_at(slot.number) else continue

    // Their counts start again if a lower copy comes or goes, named or not.
    may_restart = object.sort is :eventfd | :device(136) and moments.size > 1
    if may_restart or not moments.all(moment => moment.plainly_neglects(slot.number, object)) {
      continue
    }

    expect reported.count(((number, other)) => {
      other == object and (number == slot.number or object.sort is not :device(10))
    }) == 1
  }
}
