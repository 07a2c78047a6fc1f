"""The relay runs out of memory or of connections."""
import contextlib
import itertools

from support.backlog import expect_backlog, fill_backlog, longest_status
from support.charts import resumable
from support.relay import Client, RelayFull, go_away, pair_up, resume, running_relay


def offer(conveyor, robot):
    conveyor.send("say 0 offer")
    conveyor.expect("ok 1")
    robot.expect("msg 1 0 offer")


def flood_until_interrupted(conveyor):
    """Returns the report."""
    for number in itertools.count(1):
        conveyor.send(longest_status(number))
        reply = conveyor.read()
        if reply != f"ok {number}":
            assert reply == "stop interrupted", reply
            return [reply] + conveyor.listing()


def full_memory():
    """Robots that read nothing would need several times the relay's memory."""
    bystanders = pair_up("bystanders")
    floods = [pair_up(f"flood-{number}") for number in range(8)]
    for conveyor, _ in floods:
        flood_until_interrupted(conveyor)
    offer(*bystanders)


def full_memory_while_away():
    """What's kept for robots that are away would need several times the relay's memory."""
    bystanders = pair_up("bystanders", "resumable")
    for name in [f"flood-{number}" for number in range(8)]:
        conveyor, robot = pair_up(name, "resumable")
        go_away(robot, name, "robot")
        report = flood_until_interrupted(conveyor)
        assert resume("robot", name, 0).listing() == report
    offer(*bystanders)


def full_connections():
    """One supplier takes every connection that its address can get."""
    bystanders, waiters = pair_up("bystanders"), []
    with contextlib.suppress(RelayFull):
        while True:
            waiters.append(Client("robot"))
            waiters[-1].send(f"join line-{len(waiters)} palletizer")
            waiters[-1].expect("waiting")
    assert len(waiters) >= 300, len(waiters)
    offer(*bystanders)


def all_stop_with_full_memory(relay):
    """As many pairs as the relay takes fill their records, and then stop at the same time."""
    pairs = []
    with contextlib.suppress(RelayFull):
        while True:
            pairs.append(pair_up(f"line-{len(pairs)}"))
    assert len(pairs) >= 15, len(pairs)
    for conveyor, robot in pairs:
        expect_backlog(robot, fill_backlog(conveyor, 50))
    relay.terminate()
    for conveyor, robot in pairs:
        report = robot.listing()
        assert report[0] == "stop interrupted" and conveyor.listing() == report


def run():
    with running_relay(STET_MEMORY="16M"):
        full_memory()
    with running_relay(resumable(), STET_MEMORY="16M"):
        full_memory_while_away()
    with running_relay(STET_MEMORY="16M"):
        full_connections()
    with running_relay(STET_MEMORY="16M") as relay:
        all_stop_with_full_memory(relay)
