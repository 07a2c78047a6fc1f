"""Robots that stall at a stop, and speak before they read."""
import itertools
import socket
import time

from support.backlog import fill_backlog
from support.relay import Client, pair_up


def sleep_until(moment):
    time.sleep(max(0, moment - time.monotonic()))


def say_a_line(robot, wakes_at):
    sleep_until(wakes_at)
    robot.send("say 0 status")


def say_megabytes(robot, wakes_at):
    sleep_until(wakes_at)
    robot.socket.sendall(b"x" * 20_000_000)


def keep_beating(robot, wakes_at):
    while time.monotonic() < wakes_at:
        robot.send("say 0 status")
        time.sleep(0.1)


def close_own_half(robot, wakes_at):
    robot.send("say 0 status")
    robot.socket.shutdown(socket.SHUT_WR)
    sleep_until(wakes_at)


def speak_after_a_stop(name, unread, stopper, speak, stall, stall_before=0):
    """The robot reads nothing until `stall` seconds after the stop, and then gets everything."""
    conveyor, robot = pair_up(name, "resumable", robot_buffer=4096)
    expected = fill_backlog(conveyor, unread)
    time.sleep(stall_before)
    (robot if stopper == "robot" else conveyor).send("x" * 2000)
    report = conveyor.listing()
    assert report[0].startswith("stop garbled"), report
    wakes_at = time.monotonic() + stall
    if stopper == "conveyor, and the robot resumes":
        robot, expected = Client("robot", 4096), []
        robot.send(f"resume {name} 0")
    for machine in pair_up(name):
        machine.close()
    speak(robot, wakes_at)
    assert robot.listing() == expected + report
    robot.socket.settimeout(1)
    assert robot.lines.read() == ""


def each_way_of_speaking(pool, **stalls):
    """The larger backlog is more than the system buffers, so the relay is still writing it."""
    ways = itertools.product(
        [20, 6000],
        ["robot", "conveyor", "conveyor, and the robot resumes"],
        [say_a_line, say_megabytes, keep_beating, close_own_half],
    )
    return [
        pool.submit(speak_after_a_stop, f"way-{number}", *way, **stalls)
        for number, way in enumerate(ways)
    ]
