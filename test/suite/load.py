"""However far behind the relay is, it doesn't blame a machine that was in time."""
import itertools
import random
import socket
import time
from concurrent.futures import ThreadPoolExecutor

from support.charts import resumable
from support.relay import PORT, pair_up, paused, resume, running_relay


def statuses(count):
    return "\n".join(["say 0 status"] * count)


def answer_after_an_outage(pairs, missed, resent):
    """Each conveyor resends heartbeats that cross its robot's. Returns the reply to one's answer."""
    names = [f"line-{number}" for number in range(pairs)]
    robots = []
    for name in names:
        conveyor, robot = pair_up(name, "resumable")
        conveyor.close()
        robots.append(robot)
    if missed:
        for robot in robots:
            robot.send(statuses(missed))
        for robot in robots:
            robot.skip_to(f"ok {missed}")
    conveyors = [resume("conveyor", name, 0) for name in names]
    for conveyor in conveyors:
        conveyor.skip_to(f"msg {missed} 0 status" if missed else "resumed 0")
    for conveyor in conveyors:
        conveyor.send(statuses(resent))
    robots[-1].send("say 0 fault")
    conveyors[-1].skip_to(f"msg {missed + 1} 0 fault")
    conveyors[-1].send(f"say {missed + 1} stopped")
    return conveyors[-1].skip_to(f"ok {resent + 1}", "stop ")


def prompt_answers_after_outages():
    for pairs, missed, resent, replies in [
        (20, 2000, 2000, ["ok 2001"]),
        (1, 9000, 9000, ["ok 9001"]),
        (200, 600, 600, ["ok 601", "stop interrupted"]),
        (200, 0, 600, ["ok 601", "stop interrupted"]),
    ]:
        with running_relay(resumable(), STET_MEMORY="1G"):
            reply = answer_after_an_outage(pairs, missed, resent)
            assert reply in replies, (pairs, missed, reply)


def pairs_at_a_fault(count):
    """Returns pairs whose conveyors owe an answer, and the earliest that one can be due."""
    pairs = [pair_up(f"line-{number}") for number in range(count)]
    earliest_deadline = time.monotonic() + 2
    for _, robot in pairs:
        robot.send("say 0 fault")
    for conveyor, _ in pairs:
        conveyor.expect("msg 1 0 fault")
    return pairs, earliest_deadline


def answer_behind_floods(pairs, floods, deadline):
    for (conveyor, _), flood in zip(pairs, floods):
        conveyor.send(f"{statuses(flood)}\nsay 1 stopped")
    assert time.monotonic() < deadline - 0.5, "the test itself was too slow"


def expect_no_blame(pairs, floods, *excuses):
    for (conveyor, _), flood in zip(pairs, floods):
        reply = conveyor.skip_to(f"ok {flood + 1}", "stop ")
        if reply != f"ok {flood + 1}":
            assert reply == "stop interrupted", reply
            why = conveyor.listing()[1]
            assert any(excuse in why for excuse in excuses), why


def send_heartbeats(conveyor, robot, rate):
    """The conveyor sends `rate` a second, and never its answer. Returns the verdict."""
    with ThreadPoolExecutor(1) as pool:
        verdict = pool.submit(robot.skip_to, "stop ")
        while not verdict.done():
            conveyor.send("say 1 status")
            time.sleep(1 / rate)
    assert conveyor.skip_to("stop ") == verdict.result()
    return verdict.result()


def stalls_beside_floods(relay, floods):
    """Each flood is ahead of an answer. Only the two conveyors that never answer are blamed."""
    (*busy, silent, beating), deadline = pairs_at_a_fault(len(floods) + 2)
    with paused(relay):
        answer_behind_floods(busy, floods, deadline)
    # Beside hundreds of floods, a slow computer really is behind with 100 lines a second.
    rate = 100 if len(floods) < 100 else 10
    assert send_heartbeats(*beating, rate) == "stop timeout blame conveyor"
    silent[0].expect("stop timeout blame conveyor")
    expect_no_blame(busy, floods, "too far behind with conveyor")


def floods_behind_a_pause(relay, floods):
    """A pause that ends just before the deadlines leaves the relay behind."""
    busy, deadline = pairs_at_a_fault(len(floods))
    with paused(relay):
        answer_behind_floods(busy, floods, deadline)
        time.sleep(deadline - 0.03 - time.monotonic())
    expect_no_blame(busy, floods, "too far behind with conveyor", "was paused")


def returns_under_load(relay):
    """Each robot but the first dials in again in time, with its heartbeats behind its `resume`."""
    busy = [pair_up(f"busy-{number}") for number in range(40)]
    absent, *returning = [pair_up(f"line-{number}", "resumable") for number in range(601)]
    with paused(relay):
        for machine in itertools.chain(*busy):
            machine.send(statuses(5000))
    absent[1].close()
    time.sleep(1.2)
    earliest_deadline = time.monotonic() + 2
    for _, robot in returning:
        robot.close()
    absent[0].expect("stop disconnected blame robot")
    time.sleep(max(0, earliest_deadline - 0.8 - time.monotonic()))
    robots = [socket.create_connection(("127.0.0.1", PORT), timeout=60) for _ in returning]
    for number, robot in enumerate(robots, 1):
        request = f"hello robot-token-for-tests\nresume line-{number} 0\n{statuses(600)}\n"
        robot.sendall(request.encode())
    assert time.monotonic() < earliest_deadline - 0.5, "the test itself was too slow"
    for robot in robots:
        _, reply = itertools.islice(robot.makefile(), 2)
        assert reply in ["resumed 0\n", "stop interrupted\n"], reply


def run():
    prompt_answers_after_outages()
    draw = random.Random(1)
    for check, pairs, longest in [
        (stalls_beside_floods, 40, 4000),
        (stalls_beside_floods, 400, 1000),
        (floods_behind_a_pause, 200, 20),
    ]:
        with running_relay(STET_MEMORY="1G") as relay:
            check(relay, [draw.randint(1, longest) for _ in range(pairs)])
    with running_relay(resumable("2s"), STET_MEMORY="2G") as relay:
        returns_under_load(relay)
