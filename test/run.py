#!/usr/bin/env python3
"""Tries the built relay on real sockets, with a real clock and its largest sizes."""
import contextlib
import itertools
import random
import resource
import socket
import string
import time
from concurrent.futures import ThreadPoolExecutor

from support.backlog import LARGEST_BACKLOG, expect_backlog, fill_backlog, longest_status
from support.charts import resumable
from support.relay import (
    PORT, Client, RelayFull, expect_refusal, go_away, pair_up, paused, resume, running_relay,
)

WIDE_COUNTERS = [a + b for a in string.ascii_letters for b in string.ascii_letters]


def stack_cases(number):
    """Both sides send without waiting, so that every status crosses an offer."""
    conveyor, robot = pair_up(f"line-{number}")
    for case in range(12):
        conveyor.send(f"say {2 * case} offer {number}")
        robot.send(f"say {case} status")
        assert f"msg {case + 1} {2 * case} offer {number}" in [robot.read(), robot.read()]
        robot.send(f"say {case + 1} picked")
        robot.expect(f"ok {2 * case + 2}")
        assert f"msg {2 * case + 1} {case} status" in [conveyor.read(), conveyor.read()]
        conveyor.expect(f"msg {2 * case + 2} {case + 1} picked")
    conveyor.send("say 24 offer")
    expect_refusal(conveyor, robot, "say 24 offer", "illegal blame conveyor")


def many_pairs_at_once():
    with ThreadPoolExecutor(200) as pool:
        list(pool.map(stack_cases, range(1001)))
    engineer = Client("engineer")
    engineer.send("reports\nreport 1\nreport 1001")
    assert [int(line.split()[1]) for line in engineer.listing()] == list(range(2, 1002))
    engineer.expect("error no such report")
    engineer.expect("stop illegal blame conveyor")


def largest_backlog():
    """The robot reads nothing until it has crossed 10,000 of the longest messages."""
    conveyor, robot = pair_up("backlog")
    due = fill_backlog(conveyor, LARGEST_BACKLOG)
    robot.send("say 0 status")
    expect_backlog(robot, due)
    robot.expect("ok 1 crossed 10000")
    conveyor.expect("msg 1 0 status")
    line = longest_status(LARGEST_BACKLOG + 1)
    conveyor.send(line)
    expect_refusal(conveyor, robot, line, "backlog")


def largest_backlog_while_away():
    """READ confirms nothing, so the robot can have it all twice, and there's no room for more."""
    conveyor, robot = pair_up("away", "resumable")
    go_away(robot, "away", "robot")
    due = fill_backlog(conveyor, LARGEST_BACKLOG)
    for _ in range(2):
        robot = resume("robot", "away", 0)
        robot.expect("resumed 0")
        expect_backlog(robot, due)
        go_away(robot, "away", "robot")
    line = longest_status(LARGEST_BACKLOG + 1)
    conveyor.send(line)
    conveyor.socket.recv(1, socket.MSG_PEEK)
    expect_refusal(conveyor, resume("robot", "away", 0), line, "backlog")


def takeovers_of_dead_connections():
    """None of them reads. A copy of the backlog for each would be more than the relay has."""
    conveyor, robot = pair_up("takeovers", "resumable")
    due = fill_backlog(conveyor, LARGEST_BACKLOG)
    dead = [Client("robot") for _ in range(100)]
    for machine in dead:
        machine.send("resume takeovers 0")
    for machine in dead:
        with contextlib.suppress(ConnectionResetError):
            machine.expect("resumed 0")
    dead.append(robot)
    robot = resume("robot", "takeovers", 0)
    robot.expect("resumed 0")
    expect_backlog(robot, due)
    for machine in dead:
        with contextlib.suppress(ConnectionResetError):
            machine.lines.read()
    robot.send("say 10000 status")
    robot.expect("ok 1")


def blink(relay):
    """Every connection drops, and half of the pairs come back. A shutdown stops them all."""
    names = [f"blink-{number}" for number in range(200)]
    for conveyor, robot in [pair_up(name, "resumable") for name in names]:
        conveyor.send("say 0 status")
        conveyor.expect("ok 1")
        conveyor.close()
        robot.close()

    def carry_on(name):
        conveyor, robot = resume("conveyor", name, 0), resume("robot", name, 0)
        conveyor.expect("resumed 1")
        robot.expect("resumed 0")
        robot.expect("msg 1 0 status")
        robot.send("say 1 status")
        conveyor.expect("msg 1 1 status")

    with ThreadPoolExecutor(100) as pool:
        list(pool.map(carry_on, names[::2]))
    relay.terminate()
    assert relay.wait(10) == 0
    with open("relay.log") as log:
        assert log.read().count("stop interrupted") == len(names)


def statuses(count):
    return "\n".join(["say 0 status"] * count)


def answer_after_an_outage(pairs, missed, resent):
    """Each conveyor resends heartbeats that cross its robot's. Returns the reply to one's answer."""
    names = [f"line-{number}" for number in range(pairs)]
    robots = []
    for name in names:
        conveyor, robot = pair_up(name, "resumable")
        conveyor.close()
        robots.append(robot)
    if missed:
        for robot in robots:
            robot.send(statuses(missed))
        for robot in robots:
            robot.skip_to(f"ok {missed}")
    conveyors = [resume("conveyor", name, 0) for name in names]
    for conveyor in conveyors:
        conveyor.skip_to(f"msg {missed} 0 status" if missed else "resumed 0")
    for conveyor in conveyors:
        conveyor.send(statuses(resent))
    robots[-1].send("say 0 fault")
    conveyors[-1].skip_to(f"msg {missed + 1} 0 fault")
    conveyors[-1].send(f"say {missed + 1} stopped")
    return conveyors[-1].skip_to(f"ok {resent + 1}", "stop ")


def prompt_answers_after_outages():
    for pairs, missed, resent, replies in [
        (20, 2000, 2000, ["ok 2001"]),
        (1, 9000, 9000, ["ok 9001"]),
        (200, 600, 600, ["ok 601", "stop interrupted"]),
        (200, 0, 600, ["ok 601", "stop interrupted"]),
    ]:
        with running_relay(resumable(), STET_MEMORY="1G"):
            reply = answer_after_an_outage(pairs, missed, resent)
            assert reply in replies, (pairs, missed, reply)


def send_heartbeats(conveyor, robot, rate):
    """The conveyor sends `rate` a second, and never its answer. Returns the verdict."""
    with ThreadPoolExecutor(1) as pool:
        verdict = pool.submit(robot.skip_to, "stop ")
        while not verdict.done():
            conveyor.send("say 1 status")
            time.sleep(1 / rate)
    assert conveyor.skip_to("stop ") == verdict.result()
    return verdict.result()


def pairs_at_a_fault(count):
    """Returns pairs whose conveyors owe an answer, and the earliest that one can be due."""
    pairs = [pair_up(f"line-{number}") for number in range(count)]
    earliest_deadline = time.monotonic() + 2
    for _, robot in pairs:
        robot.send("say 0 fault")
    for conveyor, _ in pairs:
        conveyor.expect("msg 1 0 fault")
    return pairs, earliest_deadline


def answer_behind_floods(pairs, floods, deadline):
    for (conveyor, _), flood in zip(pairs, floods):
        conveyor.send(f"{statuses(flood)}\nsay 1 stopped")
    assert time.monotonic() < deadline - 0.5, "the test itself was too slow"


def expect_no_blame(pairs, floods, *excuses):
    for (conveyor, _), flood in zip(pairs, floods):
        reply = conveyor.skip_to(f"ok {flood + 1}", "stop ")
        if reply != f"ok {flood + 1}":
            assert reply == "stop interrupted", reply
            why = conveyor.listing()[1]
            assert any(excuse in why for excuse in excuses), why


def stalls_beside_floods(relay, floods):
    """Each flood is ahead of an answer. Only the two conveyors that never answer are blamed."""
    (*busy, silent, beating), deadline = pairs_at_a_fault(len(floods) + 2)
    with paused(relay):
        answer_behind_floods(busy, floods, deadline)
    # Beside hundreds of floods, a slow computer really is behind with 100 lines a second.
    rate = 100 if len(floods) < 100 else 10
    assert send_heartbeats(*beating, rate) == "stop timeout blame conveyor"
    silent[0].expect("stop timeout blame conveyor")
    expect_no_blame(busy, floods, "too far behind with conveyor")


def floods_behind_a_pause(relay, floods):
    """A pause that ends just before the deadlines leaves the relay behind."""
    busy, deadline = pairs_at_a_fault(len(floods))
    with paused(relay):
        answer_behind_floods(busy, floods, deadline)
        time.sleep(deadline - 0.03 - time.monotonic())
    expect_no_blame(busy, floods, "too far behind with conveyor", "was paused")


def returns_under_load(relay):
    """Each robot but the first dials in again in time, with its heartbeats behind its `resume`."""
    busy = [pair_up(f"busy-{number}") for number in range(40)]
    absent, *returning = [pair_up(f"line-{number}", "resumable") for number in range(601)]
    with paused(relay):
        for machine in itertools.chain(*busy):
            machine.send(statuses(5000))
    absent[1].close()
    time.sleep(1.2)
    earliest_deadline = time.monotonic() + 2
    for _, robot in returning:
        robot.close()
    absent[0].expect("stop disconnected blame robot")
    time.sleep(max(0, earliest_deadline - 0.8 - time.monotonic()))
    robots = [socket.create_connection(("127.0.0.1", PORT), timeout=60) for _ in returning]
    for number, robot in enumerate(robots, 1):
        request = f"hello robot-token-for-tests\nresume line-{number} 0\n{statuses(600)}\n"
        robot.sendall(request.encode())
    assert time.monotonic() < earliest_deadline - 0.5, "the test itself was too slow"
    for robot in robots:
        _, reply = itertools.islice(robot.makefile(), 2)
        assert reply in ["resumed 0\n", "stop interrupted\n"], reply


def blame_under_drawn_loads():
    draw = random.Random(1)
    for check, pairs, longest in [
        (stalls_beside_floods, 40, 4000),
        (stalls_beside_floods, 400, 1000),
        (floods_behind_a_pause, 200, 20),
    ]:
        with running_relay(STET_MEMORY="1G") as relay:
            check(relay, [draw.randint(1, longest) for _ in range(pairs)])
    with running_relay(resumable("2s"), STET_MEMORY="2G") as relay:
        returns_under_load(relay)


LAMPS = """chart lamps
sides conveyor robot
counter belt from 0 to 1
counter arm from 0 to 1
resume within 10m
state running
  conveyor says on -> running with belt = 1
  conveyor says off -> running with belt = 0
  robot says on -> running with arm = 1
  robot says off -> running with arm = 0
  conveyor says status
  robot says status
  robot says temp
  robot says load
"""


def time_to_judge(crossed, words):
    """The robot says `crossed`, and the conveyor then says `words` without confirming any."""
    conveyor, robot = pair_up("timed", "lamps")
    for machine, said in [(robot, crossed), (conveyor, words)]:
        began = time.monotonic()
        machine.send("\n".join(["seen 0"] + [f"say 0 {word}" for word in said]))
        if said:
            machine.skip_to(f"ok {len(said)}")
    took = time.monotonic() - began
    robot.send("garbled")
    robot.listing()
    return took


def crossing_costs_little():
    """Whatever the heartbeats and the lines are. Each time is the best of three."""
    draw = random.Random(1)
    mixed = draw.choices(["status", "temp", "load"], k=9000)
    with_transitions = list(mixed)
    for word in ["on", "off", "on"]:
        with_transitions.insert(draw.randrange(9000), word)
    for words in [["status"] * 2000, ["on", "off"] * 1000]:
        for crossed in [["status"] * 9000, mixed, with_transitions]:
            rounds = [(time_to_judge([], words), time_to_judge(crossed, words)) for _ in range(3)]
            plain, crossing = map(min, zip(*rounds))
            assert crossing < 4 * plain, (words[:2], crossed[:5], plain, crossing)


def timeout():
    began = time.monotonic()
    conveyor, robot = pair_up("slow", "ring")
    conveyor.expect("stop timeout blame robot")
    assert time.monotonic() - began >= 0.3
    robot.expect("stop timeout blame robot")


def deadlines_in_a_pause(relay):
    """Half of the conveyors answer, so their lines race the timers as the relay resumes."""
    pairs = [pair_up(f"paused-{number}") for number in range(100)]
    for conveyor, robot in pairs:
        robot.send("say 0 fault")
        robot.expect("ok 1")
        conveyor.expect("msg 1 0 fault")
    with paused(relay):
        for conveyor, _ in pairs[::2]:
            conveyor.send("say 1 stopped")
        time.sleep(2.05)
    for conveyor, robot in pairs:
        report = robot.listing()
        assert report[0] == "stop interrupted" and "the relay was paused" in report[2], report
        assert conveyor.listing() == report


def goodbye_and_hang_up(relay):
    """The relay's receipts meet a closed socket, which the simulated network doesn't show."""
    conveyor, robot = pair_up("goodbye")
    conveyor.send_and_hang_up("say 0 status\nsay 0 status\nsay 0 bye", relay)
    lines = robot.listing()[:4]
    assert lines == ["msg 1 0 status", "msg 2 0 status", "msg 3 0 bye", "stop finished"], lines


def faults_after_a_hang_up():
    """The relay's writes to the conveyor fail, and it still waits out the second."""
    conveyor, robot = pair_up("crossing")
    began = time.monotonic()
    conveyor.send("say 0 bye")
    conveyor.socket.recv(1, socket.MSG_PEEK)
    conveyor.close()
    robot.expect("msg 1 0 bye")
    for number, word in enumerate(["status", "fault", "status"], 1):
        time.sleep(0.02)
        robot.send(f"say 0 {word}")
        robot.expect(f"ok {number} crossed 1")
    report = robot.listing()
    assert report[0] == "stop finished" and len(report) == 7, report
    assert time.monotonic() - began >= 1


def last_words(relay):
    """However a machine hangs up, all that had arrived from it is judged first."""
    for count, has_unread, (last, ending) in itertools.product(
        [0, 1, 2, 10, 500],
        [False, True],  # Closing with a line unread resets the connection.
        [
            ("say 0 bye", "stop finished"),
            ("say 0 picked", "stop illegal blame conveyor"),
            ("seen 0", "stop disconnected blame conveyor"),
        ],
    ):
        conveyor, robot = pair_up("last-words")
        if has_unread:
            robot.send("say 0 status")
            robot.expect("ok 1")
            conveyor.socket.recv(1, socket.MSG_PEEK)
        conveyor.send_and_hang_up("say 0 status\n" * count + last, relay)
        for number in range(1, count + 1):
            robot.expect(f"msg {number} 0 status")
        if ending == "stop finished":
            robot.expect(f"msg {count + 1} 0 bye")
            robot.send(f"seen {count + 1}")
        robot.expect(ending)


def ring_chart(states=5000):
    lines = ["chart ring", "sides conveyor robot", "counter n from 0 to 9"]
    for state in range(states):
        lines += [f"state s{state}", "robot owes within 300ms"]
        lines += [f"robot says next if n == {n} -> s{(state + n) % states}" for n in range(10)]
    return "\n".join(lines)


def wide_chart():
    counters = "".join(f"counter {name} from -1000000000 to 1000000000\n" for name in WIDE_COUNTERS)
    return f"chart wide\nsides conveyor robot\n{counters}state idle\nrobot says status\n"


def longest_joins():
    """Each machine fills its line with values, for counters that the other leaves out."""
    conveyor, robot = Client("conveyor"), Client("robot")
    for machine, names in [(conveyor, WIDE_COUNTERS[:202]), (robot, WIDE_COUNTERS[202:404])]:
        line = "join long wide " + " ".join(f"{name}=7" for name in reversed(names))
        assert len(line) == 1024
        machine.send(line)
        if machine is conveyor:
            machine.expect("waiting")
    values = [7] * 404 + [-1_000_000_000] * (len(WIDE_COUNTERS) - 404)
    position = "idle " + " ".join(f"{name}={value}" for name, value in zip(WIDE_COUNTERS, values))
    conveyor.expect(f"start {position}")
    robot.expect(f"start {position}")
    robot.close()
    assert conveyor.listing()[3:] == [f"from {position}"]

    for digit, reply in [("9", "error cases runs from 0 to 12"), ("0", "waiting")]:
        with contextlib.closing(Client("robot")) as robot:
            robot.send("join long palletizer cases=".ljust(1024, digit))
            robot.expect(reply)


def flood_until_interrupted(conveyor):
    """Returns the report."""
    for number in itertools.count(1):
        conveyor.send(longest_status(number))
        reply = conveyor.read()
        if reply != f"ok {number}":
            assert reply == "stop interrupted", reply
            return [reply] + conveyor.listing()


def full_memory():
    """Robots that read nothing would need several times the relay's memory."""
    bystanders = pair_up("bystanders")
    floods = [pair_up(f"flood-{number}") for number in range(8)]
    for conveyor, _ in floods:
        flood_until_interrupted(conveyor)
    offer(*bystanders)


def full_memory_while_away():
    """What's kept for robots that are away would need several times the relay's memory."""
    bystanders = pair_up("bystanders", "resumable")
    for name in [f"flood-{number}" for number in range(8)]:
        conveyor, robot = pair_up(name, "resumable")
        go_away(robot, name, "robot")
        report = flood_until_interrupted(conveyor)
        assert resume("robot", name, 0).listing() == report
    offer(*bystanders)


def all_stop_with_full_memory(relay):
    """As many pairs as the relay takes fill their records, and then stop at the same time."""
    pairs = []
    with contextlib.suppress(RelayFull):
        while True:
            pairs.append(pair_up(f"line-{len(pairs)}"))
    assert len(pairs) >= 15, len(pairs)
    for conveyor, robot in pairs:
        expect_backlog(robot, fill_backlog(conveyor, 50))
    relay.terminate()
    for conveyor, robot in pairs:
        report = robot.listing()
        assert report[0] == "stop interrupted" and conveyor.listing() == report


def full_connections():
    """One supplier takes every connection that its address can get."""
    bystanders, waiters = pair_up("bystanders"), []
    with contextlib.suppress(RelayFull):
        while True:
            waiters.append(Client("robot"))
            waiters[-1].send(f"join line-{len(waiters)} palletizer")
            waiters[-1].expect("waiting")
    assert len(waiters) >= 300, len(waiters)
    offer(*bystanders)


def offer(conveyor, robot):
    conveyor.send("say 0 offer")
    conveyor.expect("ok 1")
    robot.expect("msg 1 0 offer")


def main():
    _, most_files = resource.getrlimit(resource.RLIMIT_NOFILE)
    resource.setrlimit(resource.RLIMIT_NOFILE, (most_files, most_files))
    with running_relay(ring_chart(), wide_chart(), STET_MEMORY="456M") as relay:
        for check in [many_pairs_at_once, largest_backlog, longest_joins, timeout]:
            began = time.monotonic()
            check()
            print(f"{check.__name__}: {time.monotonic() - began:.2f} s")
        deadlines_in_a_pause(relay)
        last_words(relay)
        goodbye_and_hang_up(relay)
        faults_after_a_hang_up()
        machines = pair_up("last")
        relay.terminate()
        assert [machine.listing()[0] for machine in machines] == ["stop interrupted"] * 2
        assert relay.wait(10) == 0

    with running_relay(LAMPS):
        crossing_costs_little()
    prompt_answers_after_outages()
    blame_under_drawn_loads()
    with running_relay(resumable(), STET_MEMORY="256M"):
        largest_backlog_while_away()
        takeovers_of_dead_connections()
    with running_relay(resumable(), STET_MEMORY="456M") as relay:
        blink(relay)
    with running_relay(resumable(), STET_MEMORY="16M"):
        full_memory_while_away()
    with running_relay(STET_MEMORY="16M"):
        full_memory()
    with running_relay(STET_MEMORY="16M"):
        full_connections()
    with running_relay(STET_MEMORY="16M") as relay:
        all_stop_with_full_memory(relay)


if __name__ == "__main__":
    main()
