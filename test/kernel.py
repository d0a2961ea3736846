#!/usr/bin/env python3
"""Runs the built program, $PROGRAM, against real epoll lists, which this process holds."""
import contextlib
import ctypes
import fcntl
import itertools
import os
import resource
import select
import signal
import socket
import struct
import subprocess
import sys
import time
import unittest

from servers import ServerCase

IDLE_SERVER = "import select; loop = select.epoll(); print(flush=True); loop.poll(60)"
LIBC = ctypes.CDLL(None)
LOOK_ALIKE = r" \[uncertain: /proc can't tell this object from others like it\]$"
NOT_READ = r"\) \[not expected: its input isn't being read\]$"


def inspect(*options, pid=os.getpid()):
    command = [os.environ["PROGRAM"], str(pid), "--interval", "20ms", *map(str, options)]
    # The output goes to a file, since a pipe would be one more channel that's in no list.
    with open("output", "w+") as output:
        result = subprocess.run(command, stdout=output, stderr=output, timeout=60)
        output.seek(0)
        result.stdout = output.read()
    return result


def findings(*options, pid=os.getpid()):
    result = inspect(*options, pid=pid)
    lines = result.stdout.splitlines()
    found = [line for line in lines if line.startswith(("forgotten:", "disarmed:", "stale:"))]
    code = 1 if any("[uncertain: " not in line for line in found) else 3 if found else 0
    assert result.returncode == code, result
    return found


def expecting(*rules):
    """Writes the rules to a file, and returns the options that name it."""
    with open("rules", "w") as file:
        file.write("\n".join(rules))
    return ["--samples", 2, "--expect", "rules"]


def naming(*numbers):
    return ["--samples", 2, *[f"--connection={number}" for number in numbers]]


def open_each_kind(stack, loop):
    """Opens a channel of each kind. For each, returns the number to register, the number that's
    forgotten if that entry does nothing, and a function that makes input arrive."""

    def own(number):
        stack.callback(os.close, number)
        return number

    def socket_pair():
        end, peer = [own(end.detach()) for end in socket.socketpair()]
        loop.register(peer, select.EPOLLIN)
        return end, peer

    (end, peer), (inner_end, inner_peer) = socket_pair(), socket_pair()
    inner = stack.enter_context(select.epoll())
    inner.register(inner_end, select.EPOLLIN)
    reader, writer = map(own, os.pipe())
    master, terminal = map(own, os.openpty())
    loop.register(master, select.EPOLLIN)
    counter = own(os.eventfd(0))
    timer = own(LIBC.timerfd_create(time.CLOCK_MONOTONIC, 0))
    at_once = struct.pack("4l", 0, 0, 0, 1)
    signal.pthread_sigmask(signal.SIG_BLOCK, [signal.SIGUSR2])
    stack.callback(signal.pthread_sigmask, signal.SIG_UNBLOCK, [signal.SIGUSR2])
    stack.callback(signal.sigtimedwait, [signal.SIGUSR2], 0)
    signals = own(LIBC.signalfd(-1, struct.pack("Q120x", 1 << (signal.SIGUSR2 - 1)), 0))
    watch, watched = own(LIBC.inotify_init1(0)), own(os.open("watched", os.O_WRONLY | os.O_CREAT))
    in_modify = 0x2
    LIBC.inotify_add_watch(watch, b"watched", in_modify)
    return {
        "socket": (end, end, lambda: os.write(peer, b"lift")),
        "list": (inner.fileno(), inner_end, lambda: os.write(inner_peer, b"lift")),
        "pipe": (reader, reader, lambda: os.write(writer, b"lift")),
        "terminal": (terminal, terminal, lambda: os.write(master, b"lift\n")),
        "eventfd": (counter, counter, lambda: os.eventfd_write(counter, 1)),
        "timer": (timer, timer, lambda: LIBC.timerfd_settime(timer, 0, at_once, None)),
        "signalfd": (signals, signals, lambda: signal.raise_signal(signal.SIGUSR2)),
        "file watch": (watch, watch, lambda: os.write(watched, b"lift")),
    }


def raise_descriptor_limit():
    limit = min(resource.getrlimit(resource.RLIMIT_NOFILE)[1], 20_000)
    resource.setrlimit(resource.RLIMIT_NOFILE, (limit, limit))
    return limit


class Case(ServerCase):
    def setUp(self):
        self.loop = self.keep(select.epoll())

    def keep(self, opened):
        self.addCleanup(opened.close)
        return opened

    def heard_pair(self):
        ends = [self.keep(end) for end in socket.socketpair()]
        for end in ends:
            self.loop.register(end, select.EPOLLIN)
        return ends

    def tcp_pair(self, host="127.0.0.1", **listening):
        """Returns an accepted connection that's in no list, and its peer, which is heard."""
        with socket.create_server((host, 0), **listening) as listener:
            address = host.removeprefix("::ffff:"), listener.getsockname()[1]
            peer = self.keep(socket.create_connection(address))
            self.loop.register(peer, select.EPOLLIN)
            return self.keep(listener.accept()[0]), peer

    def expect(self, *patterns, options=(), pid=os.getpid()):
        found = findings(*options, pid=pid)
        self.assertEqual(len(found), len(patterns), found)
        for line, pattern in zip(found, patterns):
            self.assertRegex(line, pattern)

    def test_a_list_is_read(self):
        self.heard_pair()
        self.assertIn(f"Lists: {self.loop.fileno()} with 2 entries\n", inspect().stdout)

    def test_a_server_whose_main_thread_ended_is_still_read(self):
        server = self.start(
            "import ctypes, select, threading\n"
            "loop = select.epoll()\n"
            "threading.Thread(target=loop.poll, args=[60]).start()\n"
            "print(flush=True)\n"
            "ctypes.CDLL(None).pthread_exit(None)\n"
        )
        while os.listdir(f"/proc/{server.pid}/fd"):
            time.sleep(0.01)
        self.assertIn("Lists: 3 with 0 entries\n", inspect(pid=server.pid).stdout)

    def test_a_process_that_has_exited_is_refused(self):
        server = self.start("print()")
        os.waitid(os.P_PID, server.pid, os.WEXITED | os.WNOWAIT)
        result = inspect(pid=server.pid)
        self.assertEqual(result.returncode, 2)
        self.assertIn("it exited", result.stdout)

    def test_a_landlock_ruleset_is_no_sign_that_a_process_uses_epoll(self):
        self.loop.close()
        create_ruleset, may_execute = 444, struct.pack("Q", 1)
        ruleset = LIBC.syscall(create_ruleset, may_execute, len(may_execute), 0)
        if ruleset < 0:
            self.skipTest("this kernel has no Landlock")
        self.addCleanup(os.close, ruleset)
        number = self.keep(socket.socket(type=socket.SOCK_DGRAM)).fileno()
        self.expect(f"^forgotten: descriptor {number}: .*uncertain: no list has an entry")

    def test_every_sort_of_entry_matches_its_descriptor(self):
        os.mkfifo("fifo")
        numbers = [os.open("fifo", os.O_RDWR), os.eventfd(0), *os.pipe(), *os.openpty()]
        numbers.append(os.open("/proc/self/mounts", os.O_RDONLY))
        os.unlink("fifo")
        for number in numbers:
            self.addCleanup(os.close, number)
            self.loop.register(number, select.EPOLLIN)
        self.heard_pair()
        self.expect()

    def test_an_entry_outlives_its_descriptor(self):
        end, _ = self.heard_pair()
        number, copy = end.fileno(), self.keep(end.dup())
        end.close()
        self.expect(f"^stale: entry {number} .* open as descriptor {copy.fileno()} ")

    def test_a_stale_entry_in_a_list_with_two_descriptors_is_one_finding(self):
        end, _ = self.heard_pair()
        number, spare = end.fileno(), os.dup(self.loop.fileno())
        self.addCleanup(os.close, spare)
        self.keep(end.dup())
        end.close()
        self.expect(f"^stale: entry {number} in lists {self.loop.fileno()}, {spare} ")

    def test_a_number_comes_to_mean_a_file(self):
        end, _ = self.heard_pair()
        self.keep(end.dup())
        os.dup2(self.keep(open(__file__)).fileno(), end.fileno())
        self.expect(f"^stale: entry {end.fileno()} .* something else .ordinary file")

    def test_a_one_time_entry_is_reported_until_it_is_rearmed(self):
        end, peer = self.heard_pair()
        once = select.EPOLLIN | select.EPOLLONESHOT | select.EPOLLET
        self.loop.modify(end, once)
        self.expect()
        peer.send(b"lift")
        self.loop.poll(1)
        self.expect(f"^disarmed: entry {end.fileno()} ")
        self.loop.modify(end, once)
        self.expect()

    def test_a_connection_is_forgotten_and_keeps_its_input(self):
        end, peer = self.heard_pair()
        self.keep(open(__file__))
        self.loop.unregister(end)
        peer.send(b"lift")
        self.expect(f"^forgotten: descriptor {end.fileno()}: no list has it [^[]*$")
        self.assertEqual(end.recv(9), b"lift")

    def test_inspecting_opens_no_channel_and_takes_no_input_or_event(self):
        os.mkfifo("orders")
        fifo, counter, (reader, writer) = os.open("orders", os.O_RDWR), os.eventfd(7), os.pipe()
        watch = LIBC.inotify_init1(os.O_NONBLOCK)
        for number in fifo, counter, reader, writer, watch:
            self.addCleanup(os.close, number)
            os.set_blocking(number, False)
        for number in fifo, writer:
            os.write(number, b"lift")
        for number in fifo, counter, reader:
            self.loop.register(number, select.EPOLLIN | select.EPOLLONESHOT | select.EPOLLET)
        self.loop.register(watch, select.EPOLLIN)
        all_events = 0xFFF
        self.assertGreater(LIBC.inotify_add_watch(watch, b"orders", all_events), 0)

        self.expect()
        self.assertRaises(BlockingIOError, os.read, watch, 4096)
        self.assertCountEqual(dict(self.loop.poll(0)), [fifo, counter, reader])
        self.assertEqual([os.read(fifo, 9), os.read(reader, 9)], [b"lift", b"lift"])
        self.assertEqual(os.eventfd_read(counter), 7)

    def test_no_sort_of_file_is_forgotten(self):
        locked = self.keep(open("clockid: 1", "w+"))
        fcntl.flock(locked, fcntl.LOCK_EX)
        fcntl.lockf(locked, fcntl.LOCK_EX)
        os.unlink(locked.name)
        with socket.socket(socket.AF_UNIX) as bound:
            bound.bind("socket")
        os.mkfifo("unopened")
        numbers = [os.open(name, os.O_PATH) for name in ["socket", "unopened", __file__]]
        numbers += [os.open(name, os.O_RDONLY) for name in [".", "/dev/zero", "/proc/self/mounts"]]
        for number in *numbers, os.memfd_create("cargo"):
            self.addCleanup(os.close, number)
        self.expect()

    def test_a_forgotten_eventfd_is_uncertain(self):
        number = os.eventfd(0)
        self.addCleanup(os.close, number)
        self.heard_pair()
        self.expect(f"^forgotten: descriptor {number}: .*eventfd.*uncertain")

    def test_a_stale_entry_for_the_last_terminal_is_uncertain(self):
        ends = os.openpty()
        holder = subprocess.Popen(["sleep", "60"], pass_fds=ends)
        self.addCleanup(holder.wait)
        self.addCleanup(holder.kill)
        for number in ends:
            self.loop.register(number, select.EPOLLIN)
            os.close(number)
        self.expect("^stale: .*uncertain", "^stale: .*uncertain")

    def test_named_pipes_that_each_last_a_moment_are_no_certain_finding(self):
        server = self.start(
            "import os, select, time\n"
            "loop, deadline = select.epoll(), time.monotonic() + 60\n"
            "print(flush=True)\n"
            "while time.monotonic() < deadline:\n"
            "    name = f'reply-{time.monotonic_ns()}'\n"
            "    os.mkfifo(name)\n"
            "    with open(name, 'rb+', buffering=0):\n"
            "        os.unlink(name)\n"
            "        time.sleep(0.015)\n"
        )
        # Whether they're seen at all depends on whether the disk gives each the same inode.
        for line in findings("--loop", 3, pid=server.pid):
            self.assertIn("[uncertain: ", line)

    def test_a_copy_of_a_heard_eventfd_or_terminal_is_not_forgotten(self):
        for number in os.eventfd(0), *os.openpty():
            self.addCleanup(os.close, number)
            self.addCleanup(os.close, os.dup(number))
            self.loop.register(number, select.EPOLLIN)
        self.expect()

    def test_a_terminal_at_a_standard_number_does_not_excuse_the_others(self):
        server = self.start(
            "import os, select\n"
            "loop = select.epoll()\n"
            "os.close(0)\n"
            "heard, forgotten = [os.open('/dev/ptmx', os.O_RDWR) for _ in range(2)]\n"
            "loop.register(heard, select.EPOLLIN)\n"
            "print(flush=True)\n"
            "loop.poll(60)\n"
        )
        self.expect("^forgotten: descriptor 4: .*pseudo-terminal", pid=server.pid)

    def test_a_connection_at_a_standard_number_is_still_forgotten_once_it_is_reset(self):
        listener = self.keep(socket.create_server(("127.0.0.1", 0)))
        crane = socket.create_connection(listener.getsockname())
        server = self.start(IDLE_SERVER, stdin=self.keep(listener.accept()[0]))
        self.expect("^forgotten: descriptor 0: ", pid=server.pid)
        crane.setsockopt(socket.SOL_SOCKET, socket.SO_LINGER, struct.pack("ii", 1, 0))
        crane.close()
        self.expect("^forgotten: descriptor 0: ", pid=server.pid)

    def test_a_socket_is_a_standard_stream_just_if_it_is_a_unix_one(self):
        families = {socket.AF_INET: ("127.0.0.1", 0), socket.AF_UNIX: "", socket.AF_NETLINK: (0, 0)}
        sorts, stages = [socket.SOCK_STREAM, socket.SOCK_DGRAM], ["new", "bound", "listening"]
        for family, sort, stage in itertools.product(families, sorts, stages):
            if (family, sort) == (socket.AF_NETLINK, socket.SOCK_STREAM):
                continue
            if (sort, stage) == (socket.SOCK_DGRAM, "listening"):
                continue
            with self.subTest(family=family, sort=sort, stage=stage):
                stdin = self.keep(socket.socket(family, sort))
                if stage != "new":
                    stdin.bind(families[family])
                if stage == "listening":
                    stdin.listen()
                expected = [] if family == socket.AF_UNIX else ["^forgotten: descriptor 0: "]
                self.expect(*expected, pid=self.start(IDLE_SERVER, stdin).pid)

    def test_a_connection_is_heard_through_a_nested_list(self):
        end, _ = self.heard_pair()
        inner = self.keep(select.epoll())
        self.loop.unregister(end)
        inner.register(end, select.EPOLLIN)
        self.loop.register(inner, select.EPOLLIN)
        options = ["--loop", self.loop.fileno()]
        self.expect(options=options)
        self.loop.unregister(inner)
        self.expect(f"^forgotten: descriptor {end.fileno()}: it's only in a list", options=options)

    def test_a_channel_is_forgotten_just_if_its_input_does_not_wake_the_loop(self):
        asks = [select.EPOLLIN, select.EPOLLRDNORM, select.EPOLLRDHUP | select.EPOLLRDBAND]
        for choice in itertools.product(*[(0, events) for events in asks]):
            with self.subTest(events=hex(sum(choice))), contextlib.ExitStack() as stack:
                kinds = open_each_kind(stack, self.loop)
                for number, _, _ in kinds.values():
                    self.loop.register(number, sum(choice))
                lines = "\n".join(findings("--loop", self.loop.fileno()))
                for _, _, send in kinds.values():
                    send()
                time.sleep(0.2)  # A terminal and a timer deliver theirs a moment later.
                woken = dict(self.loop.poll(0))
                self.assertEqual(
                    [kind for kind in kinds if f"descriptor {kinds[kind][1]}: " in lines],
                    [kind for kind in kinds if kinds[kind][0] not in woken],
                )

    def test_a_nested_list_that_lost_its_number_may_still_be_heard(self):
        end, peer = self.heard_pair()
        inner = self.keep(select.epoll())
        self.loop.unregister(end)
        inner.register(end, select.EPOLLIN)
        self.loop.register(inner, select.EPOLLIN)
        self.addCleanup(os.close, os.dup(inner.fileno()))
        peer.send(b"lift")
        options = ["--loop", self.loop.fileno()]
        for make in lambda: os.eventfd(0), lambda: os.dup(self.keep(select.epoll()).fileno()):
            newcomer = make()
            os.dup2(newcomer, inner.fileno())
            os.close(newcomer)
            self.assertEqual(self.loop.poll(1), [(inner.fileno(), select.EPOLLIN)])
            self.expect(f"^forgotten: descriptor {end.fileno()}: .*uncertain", options=options)
            self.assertEqual(inspect(*options).returncode, 3)

    def test_tcp_sockets_are_named_by_their_addresses(self):
        listener = self.keep(socket.create_server(("127.0.0.1", 0)))
        address = listener.getsockname()
        crane, other = [self.keep(socket.create_connection(address)) for _ in range(2)]
        self.loop.register(other, select.EPOLLIN)
        self.loop.register(crane, select.EPOLLIN)
        self.keep(listener.accept()[0])
        crane.send(b"lift")
        waiting = f"TCP 127.0.0.1:{address[1]}, listening, 1 connection waiting"
        ends = f"TCP 127.0.0.1:{address[1]} with 127.0.0.1:{crane.getsockname()[1]}"
        self.expect(waiting, f"{ends}, 4 bytes unread")
        crane.shutdown(socket.SHUT_WR)
        self.expect(waiting, f"{ends}, closed by the peer, 4 bytes unread")

    def test_udp_and_unix_sockets_are_named(self):
        udp = self.keep(socket.socket(type=socket.SOCK_DGRAM))
        udp.bind(("127.0.0.1", 0))
        udp.sendto(b"lift", udp.getsockname())
        self.keep(socket.socket(socket.AF_UNIX)).bind(f"\0crane\x1b{os.getpid()}\nrest")
        self.expect("UDP 127.0.0.1:[0-9]+, input waiting", "Unix socket @crane\ufffd[0-9]+, inode")

    def test_a_servers_own_channels_are_expected(self):
        _, database = self.tcp_pair()
        for number in *os.pipe(), *os.pipe(), os.eventfd(0):
            self.addCleanup(os.close, number)
        to_database = f"any forgotten tcp peer *:{database.getsockname()[1]}"
        result = inspect(*expecting("2 forgotten pipe", "1 forgotten eventfd", to_database))
        self.assertEqual(result.stdout.splitlines()[2:], ["No findings. 4 expected."])
        self.assertEqual(result.returncode, 0)

    def test_no_rule_hides_unread_input_and_a_close_is_not_input(self):
        self.heard_pair()
        end, crane = self.tcp_pair()
        options = expecting("any forgotten tcp")
        crane.send(b"lifted box 17\n")
        self.expect("14 bytes unread" + NOT_READ, options=options)
        crane.close()
        self.expect("closed by the peer, 14 bytes unread" + NOT_READ, options=options)
        for _ in "the input", "the close":
            end.recv(14)
            self.expect(options=options)
        self.tcp_pair()[1].close()
        self.expect(options=options)

    def test_no_rule_hides_a_waiting_connection_or_datagram(self):
        self.heard_pair()
        listener = self.keep(socket.create_server(("127.0.0.1", 0)))
        udp = self.keep(socket.socket(type=socket.SOCK_DGRAM))
        udp.bind(("127.0.0.1", 0))
        with_peers = expecting("any forgotten tcp peer *:*", "any forgotten udp peer *:*")
        self.expect(r"listening\)$", r"UDP [0-9.:]+\)$", options=with_peers)
        options = expecting("any forgotten tcp", "any forgotten udp")
        self.expect(options=options)
        crane = self.keep(socket.create_connection(listener.getsockname()))
        self.loop.register(crane, select.EPOLLIN)
        udp.sendto(b"lift", udp.getsockname())
        self.expect("1 connection waiting" + NOT_READ, "input waiting" + NOT_READ, options=options)

    def test_a_rule_names_an_ipv6_or_a_mapped_peer_by_value(self):
        try:
            self.tcp_pair("::1", family=socket.AF_INET6)
        except OSError:
            self.skipTest("this machine has no IPv6")
        self.tcp_pair("::ffff:127.0.0.1", family=socket.AF_INET6, dualstack_ipv6=True)
        for ipv4 in "127.0.0.1", "[::ffff:127.0.0.1]":
            rule = f"1 forgotten tcp peer {ipv4}:*"
            self.expect(r"with \[::1\]:[0-9]+\)$", options=expecting(rule, "1 forgotten socket"))
            self.expect(options=expecting(rule, "1 forgotten tcp peer [0:0:0:0:0:0:0:1]:*"))

    def test_a_named_device_is_heard_only_under_its_own_number(self):
        first, second = [self.keep(open("/dev/random", "rb")).fileno() for _ in range(2)]
        self.expect()
        self.loop.register(first, select.EPOLLIN)
        self.expect(options=naming(first))
        both, line = naming(first, second, second), f"^forgotten: descriptor {second}: "
        self.expect(line + r"no list has it \(device\)" + LOOK_ALIKE, options=both)
        self.loop.register(second, select.EPOLLOUT)
        self.expect(line + r"it's registered, but not for input \(device\)", options=both)
        self.loop.modify(second, select.EPOLLIN | select.EPOLLONESHOT)
        self.expect(options=both)
        self.loop.poll(1)
        self.expect(f"^disarmed: entry {second} .*" + LOOK_ALIKE, options=both)

    def test_a_named_standard_stream_is_forgotten_unless_a_copy_is_heard(self):
        end, _ = map(self.keep, socket.socketpair())
        line = r"^forgotten: descriptor {}: no list has it \(Unix socket, inode [0-9]+\)$"
        pid = self.start_with_loop("os.dup(0)", end).pid
        self.expect(pid=pid)
        for named in [0], [5], [5, 0]:
            self.expect(line.format(min(named)), options=naming(*named), pid=pid)
        self.expect(options=naming(0, 5) + expecting("1 forgotten unix"), pid=pid)
        pid = self.start_with_loop("loop.register(os.dup(0), select.EPOLLIN)", end).pid
        self.expect(options=naming(0), pid=pid)

    def test_a_named_terminal_is_reported_once(self):
        _, terminal = [self.keep(open(number, "rb")) for number in os.openpty()]
        pid = self.start_with_loop("os.dup(0)", terminal).pid
        self.expect("^forgotten: descriptor 0: .*pseudo-terminal", options=naming(0, 5), pid=pid)

    def test_no_name_makes_a_connection_of_a_file_or_of_what_cannot_be_read(self):
        self.heard_pair()
        numbers = [os.open("/dev/random", mode) for mode in [os.O_WRONLY, os.O_PATH]]
        numbers += [os.open(name, os.O_RDONLY) for name in [__file__, "/proc/self/mounts"]]
        numbers.append(os.memfd_create("cargo"))
        for number in numbers:
            self.addCleanup(os.close, number)
        self.expect(options=naming(self.loop.fileno(), 999, *numbers))

    def test_any_other_named_object_is_uncertain(self):
        self.heard_pair()
        numbers = [os.open(".", os.O_RDONLY), LIBC.inotify_init1(0)]
        for number in numbers:
            self.addCleanup(os.close, number)
        self.expect("folder.*uncertain", "other object.*uncertain", options=naming(*numbers))

    def test_thousands_of_devices_can_be_named(self):
        count = raise_descriptor_limit() - 40
        numbers = [os.open("/dev/random", os.O_RDONLY) for _ in range(count)]
        for number in numbers:
            self.addCleanup(os.close, number)
        for number in numbers[:100]:
            self.loop.register(number, select.EPOLLIN)
        self.assertEqual(len(findings(*naming(*numbers))), count - 100)

    def test_a_watch_prints_as_it_goes_and_ends_with_the_server(self):
        server = self.start(
            "import select, signal, socket\n"
            "loop, ends = select.epoll(), socket.socketpair()\n"
            "for end in ends: loop.register(end, select.EPOLLIN)\n"
            "signal.signal(signal.SIGUSR1, lambda *_: loop.unregister(ends[0]))\n"
            "print(flush=True)\n"
            "loop.poll(60)\n"
        )
        command = [os.environ["PROGRAM"], str(server.pid), "--watch", "-i", "20ms"]
        with subprocess.Popen(command, stdout=subprocess.PIPE, text=True) as watch:
            self.assertEqual([watch.stdout.readline() for _ in range(3)][2], "No findings.\n")
            server.send_signal(signal.SIGUSR1)
            self.assertIn(" forgotten: descriptor 4: ", watch.stdout.readline())
            server.kill()
            self.assertRegex(watch.stdout.read(), "^[^ ]+ the process has exited\n$")
        self.assertEqual(watch.returncode, 1)

    def test_one_forgotten_connection_is_found_among_thousands(self):
        limit = raise_descriptor_limit()
        ends = [end for _ in range(limit // 2 - 20) for end in self.heard_pair()]
        self.loop.unregister(ends[-7])
        self.expect(f"^forgotten: descriptor {ends[-7].fileno()}: ")

    def test_a_rule_counts_thousands_of_findings_exactly(self):
        count = raise_descriptor_limit() - 40
        for _ in range(count):
            self.addCleanup(os.close, os.eventfd(0))
        self.expect(options=expecting(f"{count} forgotten eventfd"))
        self.assertEqual(len(findings(*expecting(f"{count - 1} forgotten eventfd"))), count)

    def test_connections_that_come_and_go_are_not_findings(self):
        server = self.start(
            "import select, socket, threading, time\n"
            "loop, deadline = select.epoll(), time.monotonic() + 60\n"
            "def churn():\n"
            "    while time.monotonic() < deadline:\n"
            "        ends = [end for _ in range(20) for end in socket.socketpair()]\n"
            "        for end in ends: loop.register(end, select.EPOLLIN)\n"
            "        for end in ends: end.close()\n"
            "        open('/proc/self/stat').close()\n"
            "for _ in range(3): threading.Thread(target=churn).start()\n"
            "print(flush=True)\n"
        )
        for _ in range(3):
            result = inspect("--interval", "200ms", pid=server.pid)
            self.assertEqual(result.returncode, 0, result.stdout)


# Whatever this process inherited would count as forgotten.
os.closerange(3, 1024)
unittest.main()
