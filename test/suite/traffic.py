"""One relay takes the largest inputs, and then a pause, hang-ups and a shutdown."""
import contextlib
import itertools
import socket
import string
import time
from concurrent.futures import ThreadPoolExecutor

from support.backlog import LARGEST_BACKLOG, expect_backlog, fill_backlog, longest_status
from support.relay import Client, expect_refusal, pair_up, paused, running_relay

WIDE_COUNTERS = [a + b for a in string.ascii_letters for b in string.ascii_letters]


def stack_cases(number):
    """Both sides send without waiting, so that every status crosses an offer."""
    conveyor, robot = pair_up(f"line-{number}")
    for case in range(12):
        conveyor.send(f"say {2 * case} offer {number}")
        robot.send(f"say {case} status")
        assert f"msg {case + 1} {2 * case} offer {number}" in [robot.read(), robot.read()]
        robot.send(f"say {case + 1} picked")
        robot.expect(f"ok {2 * case + 2}")
        assert f"msg {2 * case + 1} {case} status" in [conveyor.read(), conveyor.read()]
        conveyor.expect(f"msg {2 * case + 2} {case + 1} picked")
    conveyor.send("say 24 offer")
    expect_refusal(conveyor, robot, "say 24 offer", "illegal blame conveyor")


def many_pairs_at_once():
    with ThreadPoolExecutor(200) as pool:
        list(pool.map(stack_cases, range(1001)))
    engineer = Client("engineer")
    engineer.send("reports\nreport 1\nreport 1001")
    assert [int(line.split()[1]) for line in engineer.listing()] == list(range(2, 1002))
    engineer.expect("error no such report")
    engineer.expect("stop illegal blame conveyor")


def largest_backlog():
    """The robot reads nothing until it has crossed 10,000 of the longest messages."""
    conveyor, robot = pair_up("backlog")
    due = fill_backlog(conveyor, LARGEST_BACKLOG)
    robot.send("say 0 status")
    expect_backlog(robot, due)
    robot.expect("ok 1 crossed 10000")
    conveyor.expect("msg 1 0 status")
    line = longest_status(LARGEST_BACKLOG + 1)
    conveyor.send(line)
    expect_refusal(conveyor, robot, line, "backlog")


def wide_chart():
    counters = "".join(f"counter {name} from -1000000000 to 1000000000\n" for name in WIDE_COUNTERS)
    return f"chart wide\nsides conveyor robot\n{counters}state idle\nrobot says status\n"


def longest_joins():
    """Each machine fills its line with values, for counters that the other leaves out."""
    conveyor, robot = Client("conveyor"), Client("robot")
    for machine, names in [(conveyor, WIDE_COUNTERS[:202]), (robot, WIDE_COUNTERS[202:404])]:
        line = "join long wide " + " ".join(f"{name}=7" for name in reversed(names))
        assert len(line) == 1024
        machine.send(line)
        if machine is conveyor:
            machine.expect("waiting")
    values = [7] * 404 + [-1_000_000_000] * (len(WIDE_COUNTERS) - 404)
    position = "idle " + " ".join(f"{name}={value}" for name, value in zip(WIDE_COUNTERS, values))
    conveyor.expect(f"start {position}")
    robot.expect(f"start {position}")
    robot.close()
    assert conveyor.listing()[3:] == [f"from {position}"]

    for digit, reply in [("9", "error cases runs from 0 to 12"), ("0", "waiting")]:
        with contextlib.closing(Client("robot")) as robot:
            robot.send("join long palletizer cases=".ljust(1024, digit))
            robot.expect(reply)


def ring_chart(states=5000):
    lines = ["chart ring", "sides conveyor robot", "counter n from 0 to 9"]
    for state in range(states):
        lines += [f"state s{state}", "robot owes within 300ms"]
        lines += [f"robot says next if n == {n} -> s{(state + n) % states}" for n in range(10)]
    return "\n".join(lines)


def timeout():
    began = time.monotonic()
    conveyor, robot = pair_up("slow", "ring")
    conveyor.expect("stop timeout blame robot")
    assert time.monotonic() - began >= 0.3
    robot.expect("stop timeout blame robot")


def deadlines_in_a_pause(relay):
    """Half of the conveyors answer, so their lines race the timers as the relay resumes."""
    pairs = [pair_up(f"paused-{number}") for number in range(100)]
    for conveyor, robot in pairs:
        robot.send("say 0 fault")
        robot.expect("ok 1")
        conveyor.expect("msg 1 0 fault")
    with paused(relay):
        for conveyor, _ in pairs[::2]:
            conveyor.send("say 1 stopped")
        time.sleep(2.05)
    for conveyor, robot in pairs:
        report = robot.listing()
        assert report[0] == "stop interrupted" and "the relay was paused" in report[2], report
        assert conveyor.listing() == report


def last_words(relay):
    """However a machine hangs up, all that had arrived from it is judged first."""
    for count, has_unread, (last, ending) in itertools.product(
        [0, 1, 2, 10, 500],
        [False, True],  # Closing with a line unread resets the connection.
        [
            ("say 0 bye", "stop finished"),
            ("say 0 picked", "stop illegal blame conveyor"),
            ("seen 0", "stop disconnected blame conveyor"),
        ],
    ):
        conveyor, robot = pair_up("last-words")
        if has_unread:
            robot.send("say 0 status")
            robot.expect("ok 1")
            conveyor.socket.recv(1, socket.MSG_PEEK)
        conveyor.send_and_hang_up("say 0 status\n" * count + last, relay)
        for number in range(1, count + 1):
            robot.expect(f"msg {number} 0 status")
        if ending == "stop finished":
            robot.expect(f"msg {count + 1} 0 bye")
            robot.send(f"seen {count + 1}")
        robot.expect(ending)


def goodbye_and_hang_up(relay):
    """The relay's receipts meet a closed socket, which the simulated network doesn't show."""
    conveyor, robot = pair_up("goodbye")
    conveyor.send_and_hang_up("say 0 status\nsay 0 status\nsay 0 bye", relay)
    lines = robot.listing()[:4]
    assert lines == ["msg 1 0 status", "msg 2 0 status", "msg 3 0 bye", "stop finished"], lines


def faults_after_a_hang_up():
    """The relay's writes to the conveyor fail, and it still waits out the second."""
    conveyor, robot = pair_up("crossing")
    began = time.monotonic()
    conveyor.send("say 0 bye")
    conveyor.socket.recv(1, socket.MSG_PEEK)
    conveyor.close()
    robot.expect("msg 1 0 bye")
    for number, word in enumerate(["status", "fault", "status"], 1):
        time.sleep(0.02)
        robot.send(f"say 0 {word}")
        robot.expect(f"ok {number} crossed 1")
    report = robot.listing()
    assert report[0] == "stop finished" and len(report) == 7, report
    assert time.monotonic() - began >= 1


def shutdown_interrupts_a_pair(relay):
    machines = pair_up("last")
    relay.terminate()
    assert [machine.listing()[0] for machine in machines] == ["stop interrupted"] * 2
    assert relay.wait(10) == 0


def run():
    with running_relay(ring_chart(), wide_chart(), STET_MEMORY="456M") as relay:
        many_pairs_at_once()
        largest_backlog()
        longest_joins()
        timeout()
        deadlines_in_a_pause(relay)
        last_words(relay)
        goodbye_and_hang_up(relay)
        faults_after_a_hang_up()
        shutdown_interrupts_a_pair(relay)
