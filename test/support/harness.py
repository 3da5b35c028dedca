"""Starts the built server and talks to it.

The test runner starts each script in an empty folder, and sets PROGRAM and PORT.
"""
import os
import socket
import subprocess
import time
from datetime import datetime, timezone

PORT = int(os.environ["PORT"])
OFFICE_TOKEN = os.urandom(16).hex()


class Client:
    def __init__(self, token):
        self.socket = socket.create_connection(("127.0.0.1", PORT), timeout=60)
        self.file = self.socket.makefile("r", encoding="utf-8")
        self.ok(f"AUTH {token}")

    def read(self):
        return self.file.readline().rstrip("\n")

    def send(self, line):
        self.socket.sendall(f"{line}\n".encode())
        return self.read()

    def ok(self, line):
        """Sends a line that has to be accepted, and returns what follows the OK."""
        reply = self.send(line)
        assert reply.startswith("OK"), f"{line[:60]} got {reply!r}"
        return reply[3:]

    def listing(self, line):
        return [self.read() for _ in range(int(self.ok(line)))]

    def delivery(self):
        """Waits for a pushed ticket, and returns its number."""
        word, number, _ = self.read().split(" ", 2)
        assert word == "DELIVER"
        return number


class Server:
    def __init__(self, data, *flags, **settings):
        self.settings = {**os.environ, "OFFICE_TOKEN": OFFICE_TOKEN, **settings}
        self.command = [os.environ["PROGRAM"], "--listen", f"127.0.0.1:{PORT}", "--data", data, *flags]

    def __enter__(self):
        self.process = subprocess.Popen(self.command, env=self.settings, stdout=subprocess.PIPE)
        assert self.process.stdout.readline().startswith(b"listening"), "it didn't start"
        return self

    def __exit__(self, *_):
        self.process.kill()
        self.process.wait()

    def restart(self, memory):
        self.__exit__()
        self.settings["STET_MEMORY"] = memory
        self.__enter__()


def wait_until(seconds, is_done):
    deadline = time.monotonic() + seconds
    while not is_done():
        assert time.monotonic() < deadline, f"not within {seconds} s"
        time.sleep(0.1)


def sleep_until(moment):
    time.sleep(max((moment - datetime.now(timezone.utc)).total_seconds(), 0))
