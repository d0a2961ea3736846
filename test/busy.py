#!/usr/bin/env python3
"""Runs the built program, $PROGRAM, on real servers that change while they're inspected.

With FULL=1, as in slow/busy.sh, each is run as often and as slowly as its ticket says."""
import os
import resource
import socket
import subprocess
import sys
import time
import unittest

IS_FULL = os.environ.get("FULL") == "1"

# The list at 3 hears a socket at 4. A script calls `running` for as long as it should keep busy.
PRELUDE = """
import ctypes, os, random, resource, select, socket, sys, time
limit = resource.getrlimit(resource.RLIMIT_NOFILE)[1]
resource.setrlimit(resource.RLIMIT_NOFILE, (min(limit, 20_000), limit))
deadline = None

def running():
    global deadline
    if deadline is None:
        deadline = time.monotonic() + 300
        print(flush=True)
    return time.monotonic() < deadline

def udp(*loops):
    end = socket.socket(type=socket.SOCK_DGRAM)
    end.bind(("127.0.0.1", 0))
    for each in loops:
        each.register(end, select.EPOLLIN)
    return end.detach()

def crane():
    return socket.create_connection(("127.0.0.1", int(sys.argv[1]))).detach()

loop = select.epoll()
udp(loop)
"""

CRANE = r"forgotten: descriptor \d+: no list has it \(TCP \S+ with \S+, 14 bytes unread\)"


class Case(unittest.TestCase):
    def start(self, script):
        """Starts a server, and returns it once it's running and any crane has sent its input."""
        with socket.create_server(("127.0.0.1", 0)) as listener:
            command = [sys.executable, "-c", PRELUDE + script, str(listener.getsockname()[1])]
            server = subprocess.Popen(command, stdin=subprocess.DEVNULL, stdout=subprocess.PIPE)
            self.addCleanup(server.communicate)
            self.addCleanup(server.kill)
            self.assertEqual(server.stdout.readline(), b"\n")
            if "crane()" in script:
                peer = listener.accept()[0]
                self.addCleanup(peer.close)
                peer.sendall(b"lifted box 17\n")
        return server

    def expect(self, server, options, runs, code, *lines):
        """Expects each run to give the code, and just these lines for its findings and total."""
        command = [os.environ["PROGRAM"], str(server.pid), *options.split()]
        if not IS_FULL:
            command, runs = [*command, "-i", "1ms"], runs // 5
        for _ in range(runs):
            result = subprocess.run(command, capture_output=True, text=True, timeout=60)
            shown = result.stdout.splitlines()[2:]
            shown = [line for line in shown if not line.startswith("Uncertain matches")]
            self.assertRegex("\n".join(shown), "^" + "\n".join(lines) + "$", result.stderr)
            self.assertEqual(result.returncode, code)

    def with_a_passing_timer(self, script=""):
        return self.start(f"""
crane()
sockets = [udp(loop) for _ in range(2000)]
{script}
while running():
    timer = ctypes.CDLL(None).timerfd_create(time.CLOCK_MONOTONIC, 0)
    loop.register(timer, select.EPOLLIN)
    time.sleep(0.01)
    loop.unregister(timer)
    os.close(timer)
    time.sleep(0.01)
""")

    def test_a_passing_timer_casts_no_doubt(self):
        self.expect(self.with_a_passing_timer(), "-i 200ms", 20, 1, CRANE, "1 finding, 0 uncertain.")

    def test_a_passing_timer_hides_no_stale_entry(self):
        server = self.with_a_passing_timer("os.dup(sockets[-1]); os.close(sockets[-1])")
        stale = r"stale: entry 2005 in list 3 [^[\n]*"
        self.expect(server, "-i 200ms", 20, 1, CRANE, stale, "2 findings, 0 uncertain.")

    def test_passing_copies_are_not_stale(self):
        server = self.start("""
sockets = [udp(loop) for _ in range(2000)]
while running():
    copies = [os.dup(number) for number in sockets[:random.randint(1, 200)]]
    for number in copies:
        loop.register(number, select.EPOLLIN)
    time.sleep(0.01)
    for number in copies:
        loop.unregister(number)
        os.close(number)
""")
        self.expect(server, "-n 3 -i 50ms", 90, 0, "No findings.")

    def with_handovers(self, script=""):
        return self.start(f"""
sockets = [udp(loop) for _ in range(5000)]
loops, places = [loop, select.epoll()], dict.fromkeys(sockets, 0)
{script}
while running():
    for number in random.sample(sockets[:1000], 100):
        loops[1 - places[number]].register(number, select.EPOLLIN)
        loops[places[number]].unregister(number)
        places[number] ^= 1
    time.sleep(0.002)
""")

    def test_a_socket_that_is_handed_between_loops_is_not_forgotten(self):
        server = self.with_handovers()
        for options in "", "--loop 3 --loop 5005", "-n 2":
            self.expect(server, options, 20, 0, "No findings.")

    def test_handovers_hide_no_lost_crane(self):
        server = self.with_handovers("crane()")
        for options in "", "--loop 3 --loop 5005":
            self.expect(server, options, 20, 1, CRANE, "1 finding, 0 uncertain.")

    def start_other_sockets(self, pause):
        self.start(f"""
newest = []
while running():
    newest.append(udp())
    if len(newest) > 200:
        os.close(newest.pop(0))
    {pause}
""")
        with open("rules", "w") as rules:
            rules.write("any forgotten udp")

    def test_other_sockets_hide_no_unread_input(self):
        server = self.start("""
unread = socket.socket(fileno=udp())
unread.sendto(b"lift", unread.getsockname())
sockets = [udp(loop) for _ in range(200)]
while running():
    time.sleep(1)
""")
        self.start_other_sockets("")
        line = r"forgotten: descriptor 5: .* \[not expected: its input isn't being read\]"
        total = "1 finding, 0 uncertain. 0 expected."
        self.expect(server, "-i 1ms --expect rules", 300, 1, line, total)

    def test_other_sockets_rename_none(self):
        server = self.start("""
sockets = [udp() for _ in range(200)]
while running():
    time.sleep(1)
""")
        self.start_other_sockets("time.sleep(0.001)")
        self.expect(server, "-i 10ms --expect rules", 100, 0, "No findings. 200 expected.")

    def with_execs(self, *extra):
        """Starts a server that execs itself from a thread, and keeps these descriptors open too."""
        with open("again.py", "w") as again:
            again.write("""
import os, sys, threading, time
def restart():
    time.sleep(0.02)
    if time.monotonic() > float(sys.argv[1]):
        os._exit(0)
    os.execv(sys.executable, [sys.executable, "-S", *sys.argv])
for _ in range(8):
    threading.Thread(target=time.sleep, args=[60]).start()
threading.Thread(target=restart).start()
time.sleep(60)
""")
        return self.start(f"""
for number in 3, 4, {", ".join(extra)}:
    os.set_inheritable(number, True)
running()
os.execv(sys.executable, [sys.executable, "again.py", str(deadline)])
""")

    def test_an_exec_ends_no_run(self):
        self.expect(self.with_execs(), "-n 50 -i 0s", 200, 0, "No findings.")

    def test_an_exec_hides_no_lost_crane(self):
        self.expect(self.with_execs("crane()"), "-n 50 -i 0s", 50, 1, CRANE, "1 finding, 0 uncertain.")

    def test_a_watch_outlasts_execs_and_ends_with_the_server(self):
        server = self.with_execs()
        command = [os.environ["PROGRAM"], str(server.pid), "--watch", "-n", "2", "-i", "1ms"]
        with subprocess.Popen(command, stdout=subprocess.PIPE, text=True) as watch:
            try:
                self.assertRaises(subprocess.TimeoutExpired, watch.wait, 5)
            finally:
                server.kill()
            output = watch.communicate(timeout=60)[0]
        self.assertRegex(output, r"\nNo findings.\n\S+ the process has exited\n$")
        self.assertEqual(watch.returncode, 0)

    def test_lists_that_replace_each_other_keep_a_connection_heard(self):
        server = self.start("""
heard, inner = udp(), select.epoll()
sockets = [udp(loop) for _ in range(2000)]
crane()
inner.register(heard, select.EPOLLIN)
loop.register(inner, select.EPOLLIN)
while running():
    old, inner = inner, select.epoll()
    inner.register(heard, select.EPOLLIN)
    loop.register(inner, select.EPOLLIN)
    loop.unregister(old)
    old.close()
    time.sleep(0.005)
""")
        for options in "-n 2 -i 50ms", "-n 2 -i 50ms --loop 3":
            self.expect(server, options, 20, 1, CRANE, "1 finding, 0 uncertain.")

    @unittest.skipIf(resource.getrlimit(resource.RLIMIT_NOFILE)[1] < 20_000, "too few descriptors")
    def test_further_looks_at_thousands_of_findings_are_quick(self):
        copies = "numbers = [os.dup(4) for _ in range(19_000)]\n"
        copies += "for number in numbers: loop.register(number, select.EPOLLIN)\n"
        for script in (
            "for _ in range(19_000): socket.socket(type=socket.SOCK_DGRAM).detach()",
            copies + "for number in numbers: os.close(number)",
            copies + "for number in numbers: os.dup2(0, number)",
        ):
            server = self.start(script + "\nwhile running(): time.sleep(1)")
            command = [os.environ["PROGRAM"], str(server.pid), "-n", "2", "-i", "0s"]
            start = time.monotonic()
            result = subprocess.run(command, capture_output=True, text=True, timeout=60)
            self.assertEqual(result.stdout.splitlines()[-1], "19,000 findings, 0 uncertain.")
            if IS_FULL:  # The gate shares its machine with other scripts.
                self.assertLess(time.monotonic() - start, 2)


unittest.main()
