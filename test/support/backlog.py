"""Backlogs of the longest messages, from a conveyor to a robot that isn't reading."""

LARGEST_BACKLOG = 10_000


def longest_status(number):
    return f"say 0 status {number} ".ljust(1024, "x")


def fill_backlog(conveyor, count):
    """Returns the lines that the robot is due."""
    due = []
    for number in range(1, count + 1):
        line = longest_status(number)
        conveyor.send(line)
        conveyor.expect(f"ok {number}")
        due.append(f"msg {number} {line[4:]}")
    return due


def expect_backlog(robot, due):
    for line in due:
        robot.expect(line)
