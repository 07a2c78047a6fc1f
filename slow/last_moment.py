#!/usr/bin/env python3
"""Has robots stall before a stop, and wake around a minute after it. This takes 90 s.

    PROGRAM=tmp/main PORT=7400 slow/last_moment.py
"""
import os
import sys
import tempfile
import time
from concurrent.futures import ThreadPoolExecutor

sys.path.append(os.path.join(os.path.dirname(os.path.abspath(__file__)), "..", "test"))
from support.backlog import fill_backlog
from support.charts import resumable
from support.relay import pair_up, running_relay
from support.stalls import each_way_of_speaking


def stop_behind_a_backlog(name):
    conveyor, robot = pair_up(name, robot_buffer=4096)
    due = fill_backlog(conveyor, 6000)
    conveyor.send("garbled")
    conveyor.listing()
    return robot, due


def read_slowly():
    """It starts within the minute, and keeps its connection while it reads and speaks."""
    robot, due = stop_behind_a_backlog("slow")
    time.sleep(55)
    for number, line in enumerate(due, 1):
        robot.expect(line)
        robot.send(f"seen {number}")
        time.sleep(0.003)
    robot.expect("stop garbled blame conveyor")


def wake_too_late():
    robot, _ = stop_behind_a_backlog("late")
    time.sleep(70)
    try:
        robot.listing()
    except ConnectionResetError:
        return
    raise AssertionError("the connection was kept")


with tempfile.TemporaryDirectory() as folder:
    os.chdir(folder)
    with running_relay(resumable()), ThreadPoolExecutor(100) as pool:
        checks = [pool.submit(read_slowly), pool.submit(wake_too_late)]
        for check in checks + each_way_of_speaking(pool, stall=58, stall_before=20):
            check.result()
