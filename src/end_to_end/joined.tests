// Findings that several lists show.
import ../fake_kernel { Server, input, with_a_crane }
import ../main { Answer, run }
import ./helpers { crane_socket, in_no_list, look_alike, one_certain, run_twice }

const moved_crane = "descriptor 7 is closed; its object is open as descriptor 8 ({crane_socket})"

test "a stale entry in a list with two descriptors is one finding" {
  var single = with_a_crane(input)
  single.duplicate(7, 8)
  single.close(7)
  var copied = copy single
  copied.duplicate(3, 9)
  why = "(data 0x7): {moved_crane}"
  expect run_twice(copied).lists == "Lists: 3 with 2 entries; 9 with 2 entries"
  expect run_twice(copied).answer() == one_certain("stale: entry 7 in lists 3, 9 {why}")
  expect run("42 -n 2", [single, copied]).answer() == one_certain("stale: entry 7 in list 3 {why}")
}

test "entries in two lists are two findings if their data differs" {
  var server = with_a_crane(input)
  server.open(5, :list)
  server.register(5, 7, token: 6)
  server.duplicate(7, 8)
  server.close(7)
  expect run_twice(server).answer() == Answer {
    code: 1,
    findings: [
      "stale: entry 7 in list 3 (data 0x7): {moved_crane}",
      "stale: entry 7 in list 5 (data 0x6): {moved_crane}",
    ],
    total: "2 findings, 0 uncertain.",
  }
}

test "two equal entries in a list with two descriptors are two findings" {
  var server = Server {}
  server.open(3, :list)
  server.open(4, :eventfd)
  server.register(3, 4, token: 4)
  server.duplicate(4, 6)
  server.open(4, :eventfd)
  server.register(3, 4, token: 4)
  server.duplicate(3, 7)
  twin = "stale: entry 4 in lists 3, 7 (data 0x4): another entry has this number too, and at most one of them is current {look_alike}"
  expect run_twice(server).answer() == Answer {
    code: 3,
    matches: "4",
    findings: ["{in_no_list(6, "eventfd")} {look_alike}", twin, twin],
    total: "3 findings, 3 uncertain.",
  }
}

test "entries in two lists are one finding only if their number, identity and data all agree" {
  var server = Server {}
  server.open(3, :list)
  server.open(7, :list)
  server.open(20, :socket)
  server.register(3, 20)
  (number, is_same_socket, token) = (each(20, 21), each(true, false), u64(each(0, 1)))
  if is_same_socket { server.duplicate(20, number) } else { server.open(number, :socket) }
  server.register(7, number, token: token)
  for open in [20, 21] { server.close(open) }
  is_one = number == 20 and is_same_socket and token == 0
  expect run_twice(server).total
    == if is_one { "1 finding, 0 uncertain." } else { "2 findings, 0 uncertain." }
}
