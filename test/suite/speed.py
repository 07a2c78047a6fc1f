"""A line that crossed thousands of others is judged nearly as fast as any."""
import random
import time

from support.relay import pair_up, running_relay

LAMPS = """chart lamps
sides conveyor robot
counter belt from 0 to 1
counter arm from 0 to 1
resume within 10m
state running
  conveyor says on -> running with belt = 1
  conveyor says off -> running with belt = 0
  robot says on -> running with arm = 1
  robot says off -> running with arm = 0
  conveyor says status
  robot says status
  robot says temp
  robot says load
"""


def time_to_judge(crossed, words):
    """The robot says `crossed`, and the conveyor then says `words` without confirming any."""
    conveyor, robot = pair_up("timed", "lamps")
    for machine, said in [(robot, crossed), (conveyor, words)]:
        began = time.monotonic()
        machine.send("\n".join(["seen 0"] + [f"say 0 {word}" for word in said]))
        if said:
            machine.skip_to(f"ok {len(said)}")
    took = time.monotonic() - began
    robot.send("garbled")
    robot.listing()
    return took


def crossing_costs_little():
    """Whatever the heartbeats and the lines are. Each time is the best of three."""
    draw = random.Random(1)
    mixed = draw.choices(["status", "temp", "load"], k=9000)
    with_transitions = list(mixed)
    for word in ["on", "off", "on"]:
        with_transitions.insert(draw.randrange(9000), word)
    for words in [["status"] * 2000, ["on", "off"] * 1000]:
        for crossed in [["status"] * 9000, mixed, with_transitions]:
            rounds = [(time_to_judge([], words), time_to_judge(crossed, words)) for _ in range(3)]
            plain, crossing = map(min, zip(*rounds))
            assert crossing < 4 * plain, (words[:2], crossed[:5], plain, crossing)


def run():
    with running_relay(LAMPS):
        crossing_costs_little()
