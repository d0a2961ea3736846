"""Starts the real servers that kernel.py and busy.py inspect."""
import subprocess
import sys
import unittest

# The list at 3 hears a socket at 4. A script calls `running` for as long as it should keep busy,
# and the first call says that it's ready.
HEALTHY = """
import ctypes, os, random, resource, select, socket, sys, time
limit = resource.getrlimit(resource.RLIMIT_NOFILE)[1]
resource.setrlimit(resource.RLIMIT_NOFILE, (min(limit, 20_000), limit))
deadline = None

def running():
    global deadline
    if deadline is None:
        deadline = time.monotonic() + 300
        print(flush=True)
    return time.monotonic() < deadline

def udp(*loops):
    end = socket.socket(type=socket.SOCK_DGRAM)
    end.bind(("127.0.0.1", 0))
    for each in loops:
        each.register(end, select.EPOLLIN)
    return end.detach()

loop = select.epoll()
udp(loop)
"""


class ServerCase(unittest.TestCase):
    def start(self, script, stdin=subprocess.DEVNULL):
        """Runs the script until the test ends. Returns its process once it prints an empty line."""
        command = [sys.executable, "-c", script]
        server = subprocess.Popen(command, stdin=stdin, stdout=subprocess.PIPE)
        self.addCleanup(server.communicate)
        self.addCleanup(server.kill)
        self.assertEqual(server.stdout.readline(), b"\n")
        return server

    def start_with_loop(self, script, stdin=subprocess.DEVNULL):
        """Starts a server that begins as HEALTHY, runs the script and then idles."""
        return self.start(f"{HEALTHY}{script}\nwhile running(): time.sleep(1)", stdin)
