#!/usr/bin/env python3
"""Has robots stall, and speak before they read. The simulated network doesn't show the resets."""
import time
from concurrent.futures import ThreadPoolExecutor

from support.charts import resumable
from support.relay import pair_up, running_relay
from support.stalls import each_way_of_speaking, sleep_until


def late_pick(name, buffer, count, size, wakes_at):
    conveyor, robot = pair_up(name, robot_buffer=buffer)
    began = time.monotonic()
    conveyor.send("say 0 offer")
    conveyor.expect("ok 1")
    robot.expect("msg 1 0 offer")
    for number in range(count):
        sleep_until(began + 9 * number / count)
        conveyor.send(f"say 0 status {'x' * size}")
        conveyor.expect(f"ok {number + 2}")
    report = conveyor.listing()
    assert report[0] == "stop timeout blame robot", report
    sleep_until(began + wakes_at)
    robot.send("say 1 picked")
    messages = [f"msg {number + 2} 0 status {'x' * size}" for number in range(count)]
    assert robot.listing() == messages + report


def main():
    with running_relay(resumable()), ThreadPoolExecutor(100) as pool:
        checks = [
            pool.submit(late_pick, "line-1", 4096, 95, 100, 13),
            pool.submit(late_pick, "line-2", 4096, 95, 100, 40),
            pool.submit(late_pick, "line-3", None, 285, 1000, 13),
            *each_way_of_speaking(pool, stall=10),
        ]
        for check in checks:
            check.result()


if __name__ == "__main__":
    main()
