// What has to stay the same from sample to sample.
import ../fake_kernel {
  FakeProc, Fault, Server, Sort, disarmed, healthy, input, output, with_a_crane,
}
import ../inspector { Inspector }
import ../main { run, run_steady }
import ../procfs { Proc }
import ./helpers {
  Few, Held, hold, in_no_list, muted_crane, no_findings, once, one_certain, with_unix_socket,
}

test "a problem has to be there in every sample" {
  var broken = healthy()
  broken.close(4)
  var moments = List.filled(5, broken)
  moments[each(0..5)] = healthy()
  expect run("42", moments).code == 0
}

test "problems with different objects at one number don't add up" {
  moments = List.filled_by(3, at => {
    var server = healthy()
    server.set_inode(4, u64(200 + at))
    server.close(4)
    server
  })

  expect run("42 -n 3", moments).code == 0
}

test "an entry stays stale while other objects come and go at its number" {
  var closed = healthy()
  closed.close(4)
  var reused = copy closed
  reused.open(4, :file)
  expect run("42 -n 3", [closed, reused, closed]).code == 1
}

test "a stale entry with new data was registered anew in between" {
  var first = healthy(), second = healthy()
  first.close(4)
  second.register(3, 4, token: 1)
  second.close(4)
  expect run("42 -n 2", [first, second]).code == 0
}

test "a one-time entry that's seen armed, or with new data, has been rearmed" {
  var fired = healthy()
  fired.register(3, 4, disarmed)
  var armed = healthy(), fired_again = healthy()
  armed.register(3, 4, disarmed | input)
  fired_again.register(3, 4, disarmed, token: 1)
  expect run("42 -n 3", [fired, armed, fired]).code == 0
  expect run("42 -n 3", [fired, fired, fired_again]).code == 0
}

test "an entry that's just like a stale one still has to last for itself" {
  var before = healthy()
  before.open(5, :eventfd)
  before.register(3, 5)
  before.close(5)
  var after = copy before
  after.open(5, :eventfd)
  after.register(3, 5)
  expect run("42 -n 2", [before, after]).total == "1 finding, 1 uncertain."
  expect run("42 -n 2", [after, after]).total == "2 findings, 2 uncertain."
}

test "of entries that look the same, as many are reported as were wrong throughout" {
  window = [each(Held.all), each(Held.all), each(Held.all)]
  moments = window.map(held => {
    var server = healthy()
    hold(edit server, 3, held)
    server
  })

  lines = run("42 -n 3", moments).findings
  expect lines.count(line => line.starts_with("stale")) == window.map(held => held.stale).min()
  expect lines.count(line => line.starts_with("disarmed")) == window.map(held => held.fired).min()
}

test "new connections or eventfds at one number don't add up" {
  var server = healthy(), moments = List<Server>()
  for _ in 0..3 {
    server.open(5, :socket)
    server.open(6, :eventfd)
    moments.push(server)
  }

  expect run("42 -n 3", moments).code == 0
}

test "a connection stays forgotten if it moves to another number" {
  var before = healthy()
  before.open(5, :socket)
  var after = copy before
  after.duplicate(5, 6)
  after.close(5)
  expect run("42 -n 2", [before, after]).code == 1
}

// The kernel only counts up the inodes of sockets and unnamed pipes. Any other object may get the
// inode of the one before it.
test "objects that follow one another never add up to a certain finding" {
  sort: Sort = each(
    :socket,
    :tcp_socket,
    :pipe_reader,
    :pipe_writer,
    :named_pipe,
    :eventfd,
    :timerfd,
    :list,
    :file,
    :device(5),
    :device(10),
    :device(136),
  )
  fault = each(Fault.all)
  is_counted = sort is :socket | :tcp_socket | :pipe_reader | :pipe_writer
  moments = List.filled_by(3, at => {
    var server = healthy()
    if is_counted { server.next_inode += u64(10 * at) }
    server.with_fault(sort, 5, fault)
  })

  code = run("42 -n 3", moments).code
  expect code == 0 or (code == 3 and not is_counted)
}

test "a socket, an unnamed pipe or an open serial line that stays wrong is a certain finding" {
  expect run_steady(
    healthy().with_fault(each(:socket, :tcp_socket, :pipe_reader), 5, each(Fault.all))
  ).code == 1
  expect run_steady(healthy().with_fault(:device(188), 5, each(:unregistered, :muted, :fired))).code
    == 1
}

test "a named pipe or a pseudo-terminal that stays wrong is an uncertain finding" {
  expect run_steady(healthy().with_fault(each(:named_pipe, :device(136)), 5, each(Fault.all))).code
    == 3
}

test "a one-time entry for output doesn't hide a connection by firing" {
  (armed, fired) = (with_a_crane(output | once), with_a_crane(disarmed))
  moments: List<Server> = each([armed, fired], [fired, armed])
  expect run("42 -n 2", moments).answer() == one_certain(muted_crane)
  expect run("42 -n 3", [armed, with_a_crane(input | once), fired]).answer() == no_findings
  expect run("42 -n 2", [fired, with_a_crane(disarmed, 8)]).answer() == no_findings
}

test "a channel that's forgotten and then disarmed keeps its count and its cause as it moves" {
  unlisted_socket = with_unix_socket()
  var fired = copy unlisted_socket
  fired.register(3, 7, disarmed, token: 7)
  var moved = copy fired
  moved.duplicate(7, 8)
  moved.close(7)
  expect run("42 -n 3", [unlisted_socket, fired, moved]).answer()
    == one_certain(in_no_list(8, "Unix socket, inode 102"))
}

// What a sample shows of a pipe at 7. The list at 5 is one that the loop doesn't hear, and with a
// `fired_twin` an earlier opening of the pipe has left an entry under the same number.
table Plight    | cause: Str                           | is_certain: Bool {
  heard         | ""                                   | true
  unlisted      | "no list has it"                     | true
  muted         | "it's registered, but not for input" | true
  cut_off       | "it's only in a list that the loop doesn't hear" | false
  fired         | ""                                   | true
  fired_anew    | ""                                   | true
  fired_twin    | ""                                   | false
  fired_cut_off | ""                                   | false
}

fn with_plight(plight: Plight) -> Server {
  var server = healthy()
  server.open(5, :list)
  server.open(6, :eventfd)
  server.register(3, 6)
  server.open(7, :pipe_reader)
  if plight is :cut_off | :fired_cut_off { server.register(5, 7) }
  match plight {
    :unlisted | :cut_off => {}
    :heard => server.register(3, 7)
    :muted => server.register(3, 7, output | once)
    :fired | :fired_twin | :fired_cut_off => server.register(3, 7, disarmed)
    :fired_anew => server.register(3, 7, disarmed, token: 1)
  }

  if plight is :fired_twin {
    inode = server.inode(7)
    server.open(7, :pipe_reader)
    server.set_inode(7, inode)
    server.register(3, 7, output)
  }

  server
}

test "a connection that stays unheard is reported, however its entries change" (
  first: Plight,
  later: List<Plight>,
  required: Few,
) {
  plights = List.filled(required, first) + later
  with Proc = FakeProc(plights.map(plight => with_plight(plight))) {
    var inspector = Inspector(42, [3], Set(), required)
    for _ in 1..required { _ = inspector.next() }
    for at in 0..=later.size {
      window = plights[at..at + required]
      findings = inspector.next().findings
      forgotten = findings.filter_map(finding => {
        :forgotten(_, cause) = finding.problem else return none
        (copy cause.reason, finding.doubt is none)
      })

      if not window.has(:heard) and window.last_where(plight => plight.cause != "") is some(last) {
        expect forgotten == [(copy last.cause, window.all(plight => plight.is_certain))]
        expect not findings.any(finding => finding.problem is :disarmed(_))
      } else {
        expect forgotten.is_empty()
      }
    }
  }
}
