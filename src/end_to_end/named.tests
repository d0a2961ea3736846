// Connections that are named by --connection.
import ../fake_kernel { Fault, Server, Sort, disarmed, healthy, input, normal_input, output }
import ../main { Answer, refused, run }
import ../rules { ObjectKind }
import ./helpers {
  all_expected, daemon, in_no_list, look_alike, no_findings, one_certain, one_uncertain,
  random_device, run_twice,
}

// The server has no moments, so a sample would end in another error.
test "an FD has to be a whole number from 0, of any size" {
  expect run("42 --connection={each("x", "-1", "", "1.5", "5,6", "+5")}", [])
    == refused("--connection must be a whole number from 0 (see --help)")
  expect run("42 --connection {each("x", "-1")}", [])
    == refused("--connection must be a whole number from 0 (see --help)")
  server = daemon().with_open(random_device, [5])
  expect run_twice(server, "--connection 18446744073709551621").code == 0
  expect run_twice(server, "--connection 05").code == 3
}

fn options_for(named: [Int]) -> Text { named.map(number => "--connection {number}").join(" ") }

fn naming(named: [Int], server: Server) -> Answer { run_twice(server, options_for(named)).answer() }

test "a device is a connection if it's named, however often" {
  server = daemon().with_open(random_device, [5])
  expect naming([], server) == no_findings
  expect naming([5], server) == one_uncertain("forgotten: descriptor 5: no list has it (device)")
  expect naming([5, 5], server) == naming([5], server)
}

test "a named device is heard only through an entry under its own number" {
  var server = daemon().with_open(random_device, [5, 6])
  if each(false, true) { server.duplicate(5, 6) }
  server.register(3, 5)
  expect naming([5, 6], server) == one_uncertain(in_no_list(6, "device")).with_matches("5")
  expect naming([5], server) == no_findings.with_matches("5")
  server.register(3, 6, output)
  muted = "forgotten: descriptor 6: it's registered, but not for input (device)"
  expect naming([5, 6], server) == one_uncertain(muted).with_matches("5, 6")
  server.register(3, 6, each(input, normal_input))
  expect naming([5, 6], server) == no_findings.with_matches("5, 6")
}

test "so each named copy of /dev/null is a finding" {
  lines = [0, 2].map(number => "{in_no_list(number, "device")} {look_alike}")
  expect naming([2, 0], daemon())
    == Answer { code: 3, findings: lines, total: "2 findings, 2 uncertain." }
}

test "a named device's disarmed entry is reported just as that" {
  var server = daemon().with_open(random_device, [5])
  server.register(3, 5, disarmed)
  line = "disarmed: entry 5 in list 3 (data 0x0): it fired once and hasn't been rearmed (device)"
  due = one_uncertain(line).with_matches("5")
  expect naming([], server) == due and naming([5], server) == due
}

test "no rule matches a named device" {
  server = daemon().with_open(random_device, [5])
  rules = ObjectKind.all.map(kind => "any forgotten {kind.name}").join("\n")
  expect run("42 -n 2 --connection 5 --expect rules.txt", [server, server], rules).answer()
    == Answer {
      code: 3,
      findings: ["{in_no_list(5, "device")} {look_alike}"],
      total: "1 finding, 1 uncertain. 0 expected.",
    }
}

test "different devices at a named number don't add up" {
  moments: List<Server> = [
    daemon().with_open(random_device, [5]),
    daemon().with_open(:device(10), [5]),
  ]
  expect run("42 -n 2 --connection 5", moments).code == 0
}

fn with_unix_input() -> Server {
  var server = daemon().with_open(:socket, [0])
  server.show_unix(0)
  server
}

test "a standard stream is a connection if it's named" {
  server = with_unix_input()
  expect naming([], server) == no_findings
  expect naming([0], server) == one_certain(in_no_list(0, "Unix socket, inode 103"))
  expect run("42 -n 2 --connection 0 --expect rules.txt", [server, server], "1 forgotten unix")
      .answer()
    == all_expected(1)
}

test "it's reported under its lowest named number, and is heard if a copy is" {
  var server = with_unix_input()
  server.duplicate(0, 5)
  expect naming([5], server) == one_certain(in_no_list(5, "Unix socket, inode 103"))
  expect naming([5, 0], server) == one_certain(in_no_list(0, "Unix socket, inode 103"))
  server.register(3, 5)
  expect naming([0], server) == no_findings
}

test "it's judged as the same object would be at any other number" {
  sort: Sort = each(:socket, :tcp_socket, :pipe_reader, :named_pipe, :device(188), :device(136))
  fault: Fault = each(:unregistered, :muted)
  usual = naming([], daemon().with_fault(sort, 5, fault))
  expect usual.code != 0
  number = each(0, 1, 2, 5)
  expect naming([number], daemon().with_fault(sort, number, fault)) == Answer {
    ..usual,
    matches: usual.matches.map(matches => matches.replace("5", "{number}")),
    findings: usual.findings.map(line => line.replace("descriptor 5", "descriptor {number}")),
  }
}

test "a name for what's closed, can't be read or is a list adds nothing" {
  var server = daemon().with_open(:device_writer, [6])
  server.open(1, :pipe_writer)
  server.open(7, :list)
  expect naming([1, 3, 5, 6, 7], server) == no_findings
}

test "nor does one for an ordinary file, or for what refuses stat and so may be one" {
  expect naming([0, 5], daemon().with_open(:file, [0, 5])) == no_findings
  expect naming([5], daemon().with_open(:fuse_file, [5])) == no_findings
}

const reused_inode = "[uncertain: different objects may have had this inode in turn]"

test "anything else that can be read counts, and is uncertain" {
  expect naming([5], daemon().with_open(:idle_watch, [5]))
    == one_uncertain(in_no_list(5, "other object"))
  expect naming([5], daemon().with_open(:folder, [5]))
    == one_uncertain(in_no_list(5, "folder, inode 103"), reused_inode)
  expect naming([], daemon().with_open(each(:idle_watch, :folder), [5])) == no_findings
}

test "a named pidfd is forgotten, unless there's an entry under its number" {
  var server = healthy()
  server.open(5, :pidfd)
  expect run_twice(server, "--connection 5").answer()
    == one_uncertain(in_no_list(5, "other object"))
  server.register(3, 5)
  expect run_twice(server, "--connection 5").answer() == no_findings.with_matches("5")
}

test "naming a copy that comes or goes doesn't hide a terminal or a folder" {
  (sort, object, doubt): (Sort, Str, Str) = each(
    (:device(136), "pseudo-terminal", look_alike),
    (:folder, "folder, inode 103", reused_inode),
  )
  alone = daemon().with_open(sort, [1])
  var copied = copy alone
  copied.duplicate(1, 0)
  var before = copy alone
  before.close(0)
  for (moments, lowest) in [([before, copied], 0), ([copied, before], 1), ([copied, copied], 0)] {
    expect run("42 -n 2 --connection 1", copy moments[..]).answer()
      == one_uncertain(in_no_list(1, object), doubt)
    expect run("42 -n 2 --connection 0 --connection 1", copy moments[..]).answer()
      == one_uncertain(in_no_list(lowest, object), doubt)
  }
}

test "a named folder has to last at one number, and is reported under its lowest" {
  var at_6 = healthy(), at_5 = healthy()
  at_6.open(6, :folder)
  at_5.open(5, :folder)
  arguments = "42 -n 2 {options_for([5, 6, 7])}"
  expect run(arguments, [at_6, at_5]).answer() == no_findings
  at_6.duplicate(6, 7)
  at_5.duplicate(5, 7)
  expect run(arguments, [at_6, at_5]).answer()
    == one_uncertain(in_no_list(5, "folder, inode 102"), reused_inode)
}

// A disk gives a deleted folder's inode to the next file, and Btrfs has each in every subvolume.
test "a named folder neither hides a named pipe with its inode, nor brings it early" {
  folder = daemon().with_open(:folder, [5])
  var both = copy folder
  both.open(6, :named_pipe)
  both.set_inode(6, both.inode(5))
  var pipe = copy both
  pipe.close(5)
  expect run("42 -n 2 --connection 5", [folder, pipe]).code == 0
  expect naming([5], both) == Answer {
    code: 3,
    findings: [
      "{in_no_list(5, "folder, inode 103")} {reused_inode}",
      "{in_no_list(6, "pipe, inode 103")} {reused_inode}",
    ],
    total: "2 findings, 2 uncertain.",
  }
}
