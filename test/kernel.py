#!/usr/bin/env python3
"""Runs the built program, $PROGRAM, against real epoll lists, which this process holds."""
import os
import select
import socket
import subprocess
import sys
import time
import unittest


def inspect(*options, pid=os.getpid()):
    command = [os.environ["PROGRAM"], str(pid), *map(str, options)]
    return subprocess.run(command, capture_output=True, text=True, timeout=60)


class Case(unittest.TestCase):
    def setUp(self):
        self.loop = self.keep(select.epoll())

    def keep(self, resource):
        self.addCleanup(resource.close)
        return resource

    def start(self, script):
        """Starts a server in a process of its own, and waits for its first line."""
        server = subprocess.Popen([sys.executable, "-c", script], stdout=subprocess.PIPE)
        self.addCleanup(server.communicate)
        self.addCleanup(server.kill)
        server.stdout.readline()
        return server

    def test_a_list_is_read(self):
        for end in socket.socketpair():
            self.loop.register(self.keep(end), select.EPOLLIN)
        self.assertIn(f"Lists: {self.loop.fileno()} with 2 entries\n", inspect().stdout)

    def test_a_server_whose_main_thread_ended_is_still_read(self):
        server = self.start(
            "import ctypes, select, threading\n"
            "loop = select.epoll()\n"
            "threading.Thread(target=loop.poll, args=[60]).start()\n"
            "print(flush=True)\n"
            "ctypes.CDLL(None).pthread_exit(None)\n"
        )
        while os.listdir(f"/proc/{server.pid}/fd"):
            time.sleep(0.01)
        self.assertIn("Lists: 3 with 0 entries\n", inspect(pid=server.pid).stdout)

    def test_a_process_that_has_exited_is_refused(self):
        server = self.start("print()")
        os.waitid(os.P_PID, server.pid, os.WEXITED | os.WNOWAIT)
        result = inspect(pid=server.pid)
        self.assertEqual(result.returncode, 2)
        self.assertIn("it exited", result.stderr)


unittest.main()
