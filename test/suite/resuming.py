"""Machines resume behind the largest backlog, and many at once."""
import contextlib
import socket
from concurrent.futures import ThreadPoolExecutor

from support.backlog import LARGEST_BACKLOG, expect_backlog, fill_backlog, longest_status
from support.charts import resumable
from support.relay import Client, expect_refusal, go_away, pair_up, resume, running_relay


def largest_backlog_while_away():
    """READ confirms nothing, so the robot can have it all twice, and there's no room for more."""
    conveyor, robot = pair_up("away", "resumable")
    go_away(robot, "away", "robot")
    due = fill_backlog(conveyor, LARGEST_BACKLOG)
    for _ in range(2):
        robot = resume("robot", "away", 0)
        robot.expect("resumed 0")
        expect_backlog(robot, due)
        go_away(robot, "away", "robot")
    line = longest_status(LARGEST_BACKLOG + 1)
    conveyor.send(line)
    conveyor.socket.recv(1, socket.MSG_PEEK)
    expect_refusal(conveyor, resume("robot", "away", 0), line, "backlog")


def takeovers_of_dead_connections():
    """None of them reads. A copy of the backlog for each would be more than the relay has."""
    conveyor, robot = pair_up("takeovers", "resumable")
    due = fill_backlog(conveyor, LARGEST_BACKLOG)
    dead = [Client("robot") for _ in range(100)]
    for machine in dead:
        machine.send("resume takeovers 0")
    for machine in dead:
        with contextlib.suppress(ConnectionResetError):
            machine.expect("resumed 0")
    dead.append(robot)
    robot = resume("robot", "takeovers", 0)
    robot.expect("resumed 0")
    expect_backlog(robot, due)
    for machine in dead:
        with contextlib.suppress(ConnectionResetError):
            machine.lines.read()
    robot.send("say 10000 status")
    robot.expect("ok 1")


def blink(relay):
    """Every connection drops, and half of the pairs come back. A shutdown stops them all."""
    names = [f"blink-{number}" for number in range(200)]
    for conveyor, robot in [pair_up(name, "resumable") for name in names]:
        conveyor.send("say 0 status")
        conveyor.expect("ok 1")
        conveyor.close()
        robot.close()

    def carry_on(name):
        conveyor, robot = resume("conveyor", name, 0), resume("robot", name, 0)
        conveyor.expect("resumed 1")
        robot.expect("resumed 0")
        robot.expect("msg 1 0 status")
        robot.send("say 1 status")
        conveyor.expect("msg 1 1 status")

    with ThreadPoolExecutor(100) as pool:
        list(pool.map(carry_on, names[::2]))
    relay.terminate()
    assert relay.wait(10) == 0
    with open("relay.log") as log:
        assert log.read().count("stop interrupted") == len(names)


def run():
    with running_relay(resumable(), STET_MEMORY="256M"):
        largest_backlog_while_away()
        takeovers_of_dead_connections()
    with running_relay(resumable(), STET_MEMORY="456M") as relay:
        blink(relay)
