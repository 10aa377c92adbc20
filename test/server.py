"""Starts the built server for a script, and connects to it."""
import contextlib
import os
import re
import socket
import subprocess


@contextlib.contextmanager
def running_server(*options):
    """Runs the server for the length of a `with` block, and checks that it then stops cleanly."""
    command = [os.environ["PROGRAM"], "--listen", f"127.0.0.1:{os.environ['PORT']}", *options]
    with subprocess.Popen(command, stdout=subprocess.PIPE) as server:
        try:
            assert server.stdout.readline().startswith(b"listening")
            yield
        finally:
            server.terminate()
    assert server.returncode == 0


class Client:
    def __init__(self):
        self.socket = socket.create_connection(("127.0.0.1", int(os.environ["PORT"])), timeout=30)
        self.lines = self.socket.makefile()

    def send(self, line):
        self.socket.sendall(f"{line}\r\n".encode())

    def until(self, pattern):
        text = ""
        for line in self.lines:
            text += line
            if re.search(pattern, line):
                return text
        raise AssertionError(f"closed before {pattern!r}:\n{text}")
