#!/usr/bin/env python3
"""Runs the built program, $PROGRAM, on real servers that change while they're inspected.

To be quick, it makes a fifth of each test's runs, with samples 1 ms apart. With FULL=1, as in
slow/busy.sh, it makes them all, at the test's own interval."""
import os
import resource
import socket
import subprocess
import time
import unittest

from servers import ServerCase

IS_FULL = os.environ.get("FULL") == "1"
CRANE = r"forgotten: descriptor \d+: no list has it \(TCP \S+ with \S+, 14 bytes unread\)"
JUST_THE_CRANE = CRANE, "1 finding, 0 uncertain."


# Execs itself from a thread, again and again, until the time that it's given.
AGAIN = """
import os, sys, threading, time
def restart():
    time.sleep(0.02)
    if time.monotonic() > float(sys.argv[1]):
        os._exit(0)
    os.execv(sys.executable, [sys.executable, "-S", *sys.argv])
for _ in range(8):
    threading.Thread(target=time.sleep, args=[60]).start()
threading.Thread(target=restart).start()
time.sleep(60)
"""


def passing_timer(setup=""):
    """Returns a script that loses a crane, and then keeps adding and removing a timer."""
    return f"""
crane()
sockets = [udp(loop) for _ in range(2000)]
{setup}
while running():
    timer = ctypes.CDLL(None).timerfd_create(time.CLOCK_MONOTONIC, 0)
    loop.register(timer, select.EPOLLIN)
    time.sleep(0.01)
    loop.unregister(timer)
    os.close(timer)
    time.sleep(0.01)
"""


def handovers(setup=""):
    """Returns a script that keeps handing sockets between two loops."""
    return f"""
sockets = [udp(loop) for _ in range(5000)]
loops, places = [loop, select.epoll()], dict.fromkeys(sockets, 0)
{setup}
while running():
    for number in random.sample(sockets[:1000], 100):
        loops[1 - places[number]].register(number, select.EPOLLIN)
        loops[places[number]].unregister(number)
        places[number] ^= 1
    time.sleep(0.002)
"""


def execs(*extra):
    """Returns a script that keeps calling exec, with its loop and these descriptors left open."""
    return f"""
for number in 3, 4, {", ".join(extra)}:
    os.set_inheritable(number, True)
with open("again.py", "w") as again:
    again.write({AGAIN!r})
running()
os.execv(sys.executable, [sys.executable, "again.py", str(deadline)])
"""


class Case(ServerCase):
    def start_with_crane(self, script):
        """Starts a server whose script calls `crane` once, and sends that connection some input."""
        with socket.create_server(("127.0.0.1", 0)) as listener:
            connect = f"socket.create_connection({listener.getsockname()}).detach()"
            server = self.start_with_loop(f"def crane(): return {connect}\n{script}")
            peer = listener.accept()[0]
        self.addCleanup(peer.close)
        peer.sendall(b"lifted box 17\n")
        return server

    def expect(self, server, *lines, code, runs, options="", interval="1s"):
        """Expects each run to give the code, and just these lines for its findings and total."""
        if not IS_FULL:
            runs, interval = runs // 5, "1ms"
        command = [os.environ["PROGRAM"], str(server.pid), "-i", interval, *options.split()]
        for _ in range(runs):
            result = subprocess.run(command, capture_output=True, text=True, timeout=60)
            shown = result.stdout.splitlines()[2:]
            shown = [line for line in shown if not line.startswith("Uncertain matches")]
            self.assertRegex("\n".join(shown), "^" + "\n".join(lines) + "$", result.stderr)
            self.assertEqual(result.returncode, code)

    def test_a_passing_timer_casts_no_doubt(self):
        server = self.start_with_crane(passing_timer())
        self.expect(server, *JUST_THE_CRANE, code=1, runs=20, interval="200ms")

    def test_a_passing_timer_hides_no_stale_entry(self):
        server = self.start_with_crane(passing_timer("os.dup(sockets[-1]); os.close(sockets[-1])"))
        stale = r"stale: entry 2005 in list 3 [^[\n]*"
        total = "2 findings, 0 uncertain."
        self.expect(server, CRANE, stale, total, code=1, runs=20, interval="200ms")

    def test_passing_copies_are_not_stale(self):
        server = self.start_with_loop("""
sockets = [udp(loop) for _ in range(2000)]
while running():
    copies = [os.dup(number) for number in sockets[:random.randint(1, 200)]]
    for number in copies:
        loop.register(number, select.EPOLLIN)
    time.sleep(0.01)
    for number in copies:
        loop.unregister(number)
        os.close(number)
""")
        self.expect(server, "No findings.", code=0, runs=90, options="-n 3", interval="50ms")

    def test_a_socket_that_is_handed_between_loops_is_not_forgotten(self):
        server = self.start_with_loop(handovers())
        for options in "", "--loop 3 --loop 5005", "-n 2":
            self.expect(server, "No findings.", code=0, runs=20, options=options)

    def test_handovers_hide_no_lost_crane(self):
        server = self.start_with_crane(handovers("crane()"))
        for options in "", "--loop 3 --loop 5005":
            self.expect(server, *JUST_THE_CRANE, code=1, runs=20, options=options)

    def start_other_sockets(self, pause):
        self.start_with_loop(f"""
newest = []
while running():
    newest.append(udp())
    if len(newest) > 200:
        os.close(newest.pop(0))
    {pause}
""")
        with open("rules", "w") as rules:
            rules.write("any forgotten udp")

    def test_other_sockets_hide_no_unread_input(self):
        server = self.start_with_loop("""
unread = socket.socket(fileno=udp())
unread.sendto(b"lift", unread.getsockname())
sockets = [udp(loop) for _ in range(200)]
""")
        self.start_other_sockets("")
        line = r"forgotten: descriptor 5: .* \[not expected: its input isn't being read\]"
        total = "1 finding, 0 uncertain. 0 expected."
        self.expect(server, line, total, code=1, runs=300, options="--expect rules", interval="1ms")

    def test_other_sockets_rename_none(self):
        server = self.start_with_loop("""
sockets = [udp() for _ in range(200)]
""")
        self.start_other_sockets("time.sleep(0.001)")
        total = "No findings. 200 expected."
        self.expect(server, total, code=0, runs=100, options="--expect rules", interval="10ms")

    def test_an_exec_ends_no_run(self):
        server = self.start_with_loop(execs())
        self.expect(server, "No findings.", code=0, runs=200, options="-n 50", interval="0s")

    def test_an_exec_hides_no_lost_crane(self):
        server = self.start_with_crane(execs("crane()"))
        self.expect(server, *JUST_THE_CRANE, code=1, runs=50, options="-n 50", interval="0s")

    def test_a_watch_outlasts_execs_and_ends_with_the_server(self):
        server = self.start_with_loop(execs())
        command = [os.environ["PROGRAM"], str(server.pid), "--watch", "-n", "2", "-i", "1ms"]
        with subprocess.Popen(command, stdout=subprocess.PIPE, text=True) as watch:
            try:
                self.assertRaises(subprocess.TimeoutExpired, watch.wait, 5)
            finally:
                server.kill()
            output = watch.communicate(timeout=60)[0]
        self.assertRegex(output, r"\nNo findings.\n\S+ the process has exited\n$")
        self.assertEqual(watch.returncode, 0)

    def test_lists_that_replace_each_other_keep_a_connection_heard(self):
        server = self.start_with_crane("""
heard, inner = udp(), select.epoll()
sockets = [udp(loop) for _ in range(2000)]
crane()
inner.register(heard, select.EPOLLIN)
loop.register(inner, select.EPOLLIN)
while running():
    old, inner = inner, select.epoll()
    inner.register(heard, select.EPOLLIN)
    loop.register(inner, select.EPOLLIN)
    loop.unregister(old)
    old.close()
    time.sleep(0.005)
""")
        for options in "-n 2", "-n 2 --loop 3":
            self.expect(server, *JUST_THE_CRANE, code=1, runs=20, options=options, interval="50ms")

    @unittest.skipIf(resource.getrlimit(resource.RLIMIT_NOFILE)[1] < 20_000, "too few descriptors")
    def test_further_looks_at_thousands_of_findings_are_quick(self):
        copies = "numbers = [os.dup(4) for _ in range(19_000)]\n"
        copies += "for number in numbers: loop.register(number, select.EPOLLIN)\n"
        for script in (
            "for _ in range(19_000): socket.socket(type=socket.SOCK_DGRAM).detach()",
            copies + "for number in numbers: os.close(number)",
            copies + "for number in numbers: os.dup2(0, number)",
        ):
            server = self.start_with_loop(script)
            command = [os.environ["PROGRAM"], str(server.pid), "-n", "2", "-i", "0s"]
            start = time.monotonic()
            result = subprocess.run(command, capture_output=True, text=True, timeout=60)
            self.assertEqual(result.stdout.splitlines()[-1], "19,000 findings, 0 uncertain.")
            if IS_FULL:  # The gate shares its machine with other scripts.
                self.assertLess(time.monotonic() - start, 2)


unittest.main()
