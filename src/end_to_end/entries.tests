// Stale and disarmed entries, and those that are matched by number alone.
import ../fake_kernel { disarmed, healthy }
import ../main { Outcome, heading, run_steady }
import ./helpers { look_alike }

test "an entry that outlived its descriptor is stale" {
  var server = healthy()
  server.close(4)
  expect run_steady(server) == Outcome {
    code: 1,
    heading,
    lists: "Lists: 3 with 1 entry",
    findings: [
      "stale: entry 4 in list 3 (data 0x0): descriptor 4 is closed; its object is inode 101 on device 0:12",
    ],
    total: "1 finding, 0 uncertain.",
  }
}

test "an entry whose number now means something else is stale" {
  var server = healthy()
  server.duplicate(4, 9)
  server.open(4, :file)
  expect run_steady(server).findings == [
    "stale: entry 4 in list 3 (data 0x0): descriptor 4 now means something else (ordinary file, inode 102); "
      + "its object is open as descriptor 9 (socket, inode 101)",
  ]
}

test "an equal inode on another device is another object" {
  var server = healthy()
  server.open(4, :file)
  server.set_inode(4, healthy().inode(4))
  expect run_steady(server).findings.size == 1
}

test "a one-time entry that isn't rearmed is reported" {
  var server = healthy()
  server.register(3, 4, disarmed, token: 0xc4)
  expect run_steady(server).findings == [
    "disarmed: entry 4 in list 3 (data 0xc4): it fired once and hasn't been rearmed (socket, inode 101)",
  ]
}

test "a match between look-alikes is shown as uncertain, and isn't a finding" {
  var server = healthy()
  server.open(5, :eventfd)
  server.register(3, 5)
  outcome = run_steady(server)
  expect outcome.code == 0 and outcome.matches == "5"
}

test "an entry whose number has gone to the pipe's other end is an uncertain match" {
  var server = healthy()
  server.open_pipe(5, 6)
  server.register(3, 5)
  expect run_steady(server).matches is none
  server.duplicate(6, 5)
  expect run_steady(server).matches == "5"
}

test "of two entries for look-alikes with one number, either may be the stale one" {
  var server = healthy()
  for token in 1..=2 {
    server.open(5, :timerfd)
    server.register(3, 5, token: u64(token))
  }

  why = "another entry has this number too, and at most one of them is current {look_alike}"
  expect run_steady(server).findings
    == ["stale: entry 5 in list 3 (data 0x1): {why}", "stale: entry 5 in list 3 (data 0x2): {why}"]
  expect run_steady(server).code == 3
}
