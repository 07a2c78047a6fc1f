#!/usr/bin/env python3
"""Tries the built relay on real sockets."""
import os
import socket
import subprocess

PORT = int(os.environ["PORT"])
NAMES = ["conveyor", "robot"]
PALLETIZER = os.path.join(os.path.dirname(__file__), "..", "charts", "palletizer.chart")


class Client:
    def __init__(self, name):
        self.socket = socket.create_connection(("127.0.0.1", PORT), timeout=60)
        self.lines = self.socket.makefile(encoding="utf-8")
        self.send(f"hello {name}-token-for-tests")
        self.expect(f"hello {name}")

    def send(self, line):
        self.socket.sendall(f"{line}\n".encode())

    def read(self):
        line = self.lines.readline()
        assert line, "the relay closed the connection"
        return line.rstrip("\n")

    def expect(self, expected):
        line = self.read()
        assert line == expected, f"expected {expected!r}, got {line!r}"


def main():
    tokens = ",".join(f"{name}:{name}-token-for-tests" for name in NAMES)
    relay = subprocess.Popen(
        [os.environ["PROGRAM"], "--listen", f"127.0.0.1:{PORT}", PALLETIZER],
        env={**os.environ, "TOKENS": tokens},
        stdout=subprocess.PIPE,
    )
    try:
        assert relay.stdout.readline().startswith(b"listening")
        Client("robot")
        relay.terminate()
        assert relay.wait(10) == 0
    finally:
        relay.kill()


main()
