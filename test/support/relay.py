"""Starts the built relay, and plays its clients."""
import contextlib
import os
import signal
import socket
import subprocess
import time
from pathlib import Path

from support.charts import PALLETIZER

PROGRAM = os.path.abspath(os.environ["PROGRAM"])
PORT = int(os.environ["PORT"])
NAMES = ["conveyor", "robot", "engineer"]


@contextlib.contextmanager
def running_relay(*charts, **settings):
    """The relay has the supplied chart, and these texts. It logs to relay.log."""
    files = {f"{number}.chart": text for number, text in enumerate([PALLETIZER, *charts])}
    for name, text in files.items():
        Path(name).write_text(text)
    tokens = ",".join(f"{name}:{name}-token-for-tests" for name in NAMES)
    relay = subprocess.Popen(
        [PROGRAM, "--listen", f"127.0.0.1:{PORT}", *files],
        env={**os.environ, "TOKENS": tokens, **settings},
        stdout=subprocess.PIPE,
        stderr=open("relay.log", "w"),
    )
    try:
        assert relay.stdout.readline().startswith(b"listening")
        yield relay
    finally:
        relay.kill()
        relay.wait()


@contextlib.contextmanager
def paused(relay):
    relay.send_signal(signal.SIGSTOP)
    os.waitpid(relay.pid, os.WUNTRACED)
    yield
    relay.send_signal(signal.SIGCONT)


class RelayFull(Exception):
    pass


class Client:
    def __init__(self, name, receive_buffer=None):
        self.socket = socket.socket()
        self.socket.settimeout(60)
        if receive_buffer:
            self.socket.setsockopt(socket.SOL_SOCKET, socket.SO_RCVBUF, receive_buffer)
        self.socket.connect(("127.0.0.1", PORT))
        self.lines = self.socket.makefile(encoding="utf-8")
        self.send(f"hello {name}-token-for-tests")
        self.expect(f"hello {name}")

    def send(self, line):
        self.socket.sendall(f"{line}\n".encode())

    def read(self):
        line = self.lines.readline()
        assert line, "the relay closed the connection"
        if line == "error the relay is full\n":
            raise RelayFull
        return line.rstrip("\n")

    def expect(self, expected):
        line = self.read()
        assert line == expected, f"expected {expected!r}, got {line!r}"

    def skip_to(self, *starts):
        """Returns the next line that begins in one of these ways."""
        return next(line for line in iter(self.read, None) if line.startswith(starts))

    def listing(self):
        return list(iter(self.read, "end"))

    def close(self):
        self.lines.close()
        self.socket.close()

    def send_and_hang_up(self, line, relay):
        """Pauses the relay, so that it can't answer before the socket has closed."""
        with paused(relay):
            self.send(line)
            self.close()


def pair_up(name, chart="palletizer", robot_buffer=None):
    conveyor, robot = Client("conveyor"), Client("robot", robot_buffer)
    conveyor.send(f"join {name} {chart}")
    conveyor.expect("waiting")
    robot.send(f"join {name} {chart}")
    start = robot.read()
    assert start.startswith("start "), start
    conveyor.expect(start)
    return conveyor, robot


def resume(side, name, count):
    machine = Client(side)
    machine.send(f"resume {name} {count}")
    return machine


def go_away(machine, name, side):
    """Returns once the relay has noticed."""
    machine.close()
    with contextlib.closing(Client("engineer")) as engineer:
        for _ in range(1000):
            engineer.send("pairs")
            lines = engineer.listing()
            if any(f" {name} " in line and f" away {side}" in line for line in lines):
                return
            time.sleep(0.01)
    raise AssertionError(f"{side} isn't away from {name}")


def expect_refusal(sender, other, line, verdict):
    *report, quote = sender.listing()
    assert report[0] == f"stop {verdict}" and other.listing() == report
    assert quote.startswith("refused ") and quote.endswith(f": {line}")
