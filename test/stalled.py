#!/usr/bin/env python3
"""Has robots stall, and speak before they read. The simulated network doesn't show the resets."""
import itertools
import socket
import time
from concurrent.futures import ThreadPoolExecutor

from run import LONGEST_STATUS, Client, pair_up, running_relay, write_resumable_chart


def sleep_until(moment):
    time.sleep(max(0, moment - time.monotonic()))


def late_pick(name, buffer, count, size, wakes_at):
    conveyor, robot = pair_up(name, robot_buffer=buffer)
    began = time.monotonic()
    conveyor.send("say 0 offer")
    conveyor.expect("ok 1")
    robot.expect("msg 1 0 offer")
    for number in range(count):
        sleep_until(began + 9 * number / count)
        conveyor.send(f"say 0 status {'x' * size}")
        conveyor.expect(f"ok {number + 2}")
    report = conveyor.listing()
    assert report[0] == "stop timeout blame robot", report
    sleep_until(began + wakes_at)
    robot.send("say 1 picked")
    messages = [f"msg {number + 2} 0 status {'x' * size}" for number in range(count)]
    assert robot.listing() == messages + report


def say_a_line(robot, wakes_at):
    sleep_until(wakes_at)
    robot.send("say 0 status")


def say_megabytes(robot, wakes_at):
    sleep_until(wakes_at)
    robot.socket.sendall(b"x" * 20_000_000)


def keep_beating(robot, wakes_at):
    while time.monotonic() < wakes_at:
        robot.send("say 0 status")
        time.sleep(0.1)


def close_own_half(robot, wakes_at):
    robot.send("say 0 status")
    robot.socket.shutdown(socket.SHUT_WR)
    sleep_until(wakes_at)


def speak_after_a_stop(name, unread, stopper, speak, stall, stall_before=0):
    """The robot reads nothing until `stall` seconds after the stop, and then gets everything."""
    conveyor, robot = pair_up(name, "resumable", robot_buffer=4096)
    for number in range(1, unread + 1):
        conveyor.send(LONGEST_STATUS)
        conveyor.expect(f"ok {number}")
    expected = [f"msg {number} {LONGEST_STATUS[4:]}" for number in range(1, unread + 1)]
    time.sleep(stall_before)
    (robot if stopper == "robot" else conveyor).send("x" * 2000)
    report = conveyor.listing()
    assert report[0].startswith("stop garbled"), report
    wakes_at = time.monotonic() + stall
    if stopper == "conveyor, and the robot resumes":
        robot, expected = Client("robot", 4096), []
        robot.send(f"resume {name} 0")
    for machine in pair_up(name):
        machine.close()
    speak(robot, wakes_at)
    assert robot.listing() == expected + report
    robot.socket.settimeout(1)
    assert robot.lines.read() == ""


def each_way_of_speaking(pool, **stalls):
    """The larger backlog is more than the system buffers, so the relay is still writing it."""
    ways = itertools.product(
        [20, 6000],
        ["robot", "conveyor", "conveyor, and the robot resumes"],
        [say_a_line, say_megabytes, keep_beating, close_own_half],
    )
    return [
        pool.submit(speak_after_a_stop, f"way-{number}", *way, **stalls)
        for number, way in enumerate(ways)
    ]


def main():
    write_resumable_chart("resumable.chart")
    with running_relay("resumable.chart"), ThreadPoolExecutor(100) as pool:
        checks = [
            pool.submit(late_pick, "line-1", 4096, 95, 100, 13),
            pool.submit(late_pick, "line-2", 4096, 95, 100, 40),
            pool.submit(late_pick, "line-3", None, 285, 1000, 13),
            *each_way_of_speaking(pool, stall=10),
        ]
        for check in checks:
            check.result()


if __name__ == "__main__":
    main()
