// The values that machines give as they join, and where a pair's start is shown.
import tasks
import server/scenarios { checkpoint, close, wait }
import ../main { palletizer, with_relay }
import ./helpers {
  Outline, ask, expect_stop, hang_up, join, outline, receive, report_at, request_in_vain, resumable,
  resume, send,
}

// Joins line-1 with these starting values, on the connection that's named after the side.
fn join_with(side: Str, values: Str) -> Text {
  join(side, side, "line-1 palletizer {values}".trim())
}

fn join_in_vain(side: Str, values: Str) -> Text {
  request_in_vain(side, "join line-1 palletizer {values}")
}

// Pairs machines that give these values, and returns the `start` line that both get.
fn start_with(conveyor: Str, robot: Str) -> Text {
  expect join_with("conveyor", conveyor) == "waiting\n"
  start = join_with("robot", robot)
  expect receive("conveyor") == start
  start
}

test "a part-filled pallet is full after the rest of its cases, whoever gave the count"
    with scenarios {
  (first, second) = each(("conveyor", "robot"), ("robot", "conveyor"))
  values = each(("", "cases=7"), ("cases=7", ""), ("cases=7", "cases=7"))
  with_relay(() => {
    expect join_with(first, values.0) == "waiting\n"
    expect join_with(second, values.1) == "start idle cases=7\n"
    expect receive(first) == "start idle cases=7\n"
    for case in 1..=5 {
      expect send("conveyor", "say {case - 1} offer\n") == "ok {case}\n"
      expect send("robot", "say {case} picked\n") == "msg {case} {case - 1} offer\nok {case}\n"
      expect receive("conveyor") == "msg {case} {case} picked\n"
    }

    expect send("robot", "say 5 full\n") == "ok 6\n"
    expect ask("pairs") == "running line-1 in swapping cases=12 owed by conveyor\nend\n"
  })
}

test "a join with a bad field changes nothing, and is refused before its place is checked"
    with scenarios {
  out_of_range = "error cases runs from 0 to 12\n"
  with_relay(() => {
    expect join_with("conveyor", "") == "waiting\n"
    for values in ["cases=13", "cases=-1", "cases=99999999999999999999999", "cases=13 layers=1"] {
      expect join_in_vain("robot", values) == out_of_range
    }

    expect join_in_vain("robot", "layers=1 cases=13")
      == "error palletizer has no counter named layers\n"
    for values in ["cases=7 cases=7", "cases=7 cases=13"] {
      expect join_in_vain("robot", values) == "error cases is given twice\n"
    }

    for values in ["cases", "cases=", "=7", "cases=+7", "cases = 7", "layers=1 cases=x"] {
      expect join_in_vain("robot", values) == "error expected: join PAIR CHART\n"
    }

    expect join_with("robot", "cases=7") == "start idle cases=7\n"
    expect receive("conveyor") == "start idle cases=7\n"
    expect join_in_vain("robot", "cases=13") == out_of_range
    expect join_in_vain("robot", "cases=7") == "error that side of line-1 is taken\n"
  })
}

test "a field's form is checked before the name, the chart and the side, and its value after"
    with scenarios {
  (side, request, error) = each(
    ("robot", "join line:1 palletizer", "a name has only letters, digits, _ and -"),
    ("robot", "join line-1 other", "no such chart"),
    ("capper", "join line-1 palletizer", "palletizer has no side named capper"),
  )
  with_relay(() => {
    expect request_in_vain(side, "{request} cases=x") == "error expected: join PAIR CHART\n"
    expect request_in_vain(side, "{request} cases=13") == "error {error}\n"
  })
}

const tilting: Text = palletizer.replace(" 0 to 12\n", " 0 to 12\ncounter tilt from -3 to 3\n")

test "a counter that a machine leaves out has its partner's value, or else the lowest"
    with scenarios {
  (conveyor, robot, values) = each(
    ("tilt=-1", "cases=7", "cases=7 tilt=-1"),
    ("", "tilt=2 cases=07", "cases=7 tilt=2"),
    ("", "cases=7", "cases=7 tilt=-3"),
    ("tilt=0", "", "cases=0 tilt=0"),
  )
  with_relay(tilting, () => {
    expect start_with(conveyor, robot) == "start idle {values}\n"
  })
}

test "a waiting machine's values are forgotten when it leaves" with scenarios {
  with_relay(() => {
    expect join_with("robot", "cases=7") == "waiting\n"
    expect ask("pairs") == "waiting line-1 for conveyor\nend\n"
    close("robot")
    expect start_with("", "") == "start idle cases=0\n"
  })
}

test "a machine whose value disagrees with its partner's is refused, and changes nothing"
    with scenarios {
  (given, other) = each(("cases=7", "cases=5"), ("cases=7", "cases=0"), ("cases=0", "cases=12"))
  with_relay(() => {
    expect join_with("conveyor", given) == "waiting\n"
    expect join_in_vain("robot", other) == "error line-1 is waiting with {given}\n"
    expect join_in_vain("conveyor", other) == "error that side of line-1 is taken\n"
    expect ask("pairs\nreports") == "waiting line-1 for robot\nend\nend\n"
    expect join_with("robot", "") == "start idle {given}\n"
    expect receive("conveyor") == "start idle {given}\n"
  })
}

test "of two machines that join at once and disagree, one waits and the other is refused"
    with scenarios {
  joins = [("conveyor", "cases=5"), ("robot", "cases=7")]
  with_relay(() => {
    replies =
      simulate(only: [], () => tasks.map(joins, ((side, values)) => join_with(side, values)))
    expect replies == ["waiting\n", "error line-1 is waiting with cases=5\n"]
      or replies == ["error line-1 is waiting with cases=7\n", "waiting\n"]
  })
}

test "a limit on a full pallet runs from the start, which every copy of the report shows"
    with scenarios {
  with_relay(() => {
    since = checkpoint()
    expect join_with("robot", "cases=12") == "waiting\n"
    wait(3s)
    started_at = Clock.monotonic()
    expect join_with("conveyor", "") == "start idle cases=12\n"
    expect receive("robot") == "start idle cases=12\n"
    report = report_at(started_at + 5s, "conveyor")
    expect report == Outline {
      verdict: "timeout blame robot",
      why: "robot owed a move in idle cases=12, within 5s of T",
      details: ["from idle cases=12"],
    }

    expect outline(receive("robot")) == report and outline(ask("report 1")) == report
    expect since.was_logged("from idle cases=12")
  })
}

test "the next pair doesn't inherit a start, and the lowest values get no `from` line"
    with scenarios {
  values = each("", "cases=0")
  with_relay(() => {
    expect start_with("cases=12", "cases=12") == "start idle cases=12\n"
    expect expect_stop("conveyor", "say 0 offer\n", "illegal blame conveyor").details
      == ["from idle cases=12", "refused T say 0 offer"]
    for side in ["conveyor", "robot"] { close(side) }

    expect start_with(values, values) == "start idle cases=0\n"
    expect expect_stop("robot", "say 0 full\n", "illegal blame robot").details
      == ["refused T say 0 full"]
  })
}

test "a `from` line has every counter as it started, if any was above its lowest" with scenarios {
  (given, values) = each(("cases=7", "cases=7 tilt=-3"), ("tilt=0", "cases=0 tilt=0"))
  with_relay(tilting, () => {
    _ = start_with("", given)
    expect send("conveyor", "say 0 offer\n") == "ok 1\n"
    expect send("robot", "say 1 picked\n") == "msg 1 0 offer\nok 1\n"
    close("conveyor")
    expect outline(receive("robot")).details[0] == "from idle {values}"
  })
}

test "a `from` line is never omitted, even for a machine that comes back too late" with scenarios {
  with_relay(resumable(), () => {
    _ = start_with("", "cases=7")
    expect send("conveyor", "say 0 status\n".repeat(60)).ends_with("ok 60\n")
    report = report_at(hang_up("robot") + 3s, "conveyor")
    expect report.verdict == "disconnected blame robot"
    expect report.details[..2] == ["from idle cases=7", "omitted 11"]
    expect outline(request_in_vain("robot", "resume line-1 0")) == report
  })
}

test "a machine that resumes is still judged from its pair's start" with scenarios {
  with_relay(resumable(), () => {
    _ = start_with("cases=12", "")
    close("robot")
    expect resume("robot", "robot", 0) == "resumed 0 from idle cases=12\n"
    expect send("robot", "say 0 full\n") == "ok 1\n"
  })
}

test "a machine that missed `start` is told where its pair started, each time that it resumes"
    with scenarios {
  with_relay(resumable(), () => {
    expect join_with("conveyor", "") == "waiting\n"
    expect join_with("robot", "cases=12") == "start idle cases=12\n"
    close("conveyor")
    expect resume("conveyor", "conveyor", 0) == "resumed 0 from idle cases=12\n"
    expect send("robot", "say 0 full\n") == "ok 1\n"
    expect send("conveyor", "say 1 swapped\n") == "msg 1 0 full\nok 1\n"
    close("robot")
    expect resume("robot", "robot", 0) == "resumed 1 from idle cases=12\nmsg 1 1 swapped\n"
  })
}

type Cases = Int where 0 <= it <= 2
type Tilt = Int where -3 <= it <= 3

test "`resumed` alone tells a machine all that `start` did" (cases: Cases?, tilt: Tilt?)
    with scenarios {
  side = each("conveyor", "robot")
  with_relay(resumable(tilting), () => {
    start = start_with(cases.map(n => "cases={n}") else "", tilt.map(n => "tilt={n}") else "")
    expect send("conveyor", "say 0 offer\n") == "ok 1\n"
    expect send("robot", "say 1 picked\n").ends_with("ok 1\n")
    close(side)
    (count, from) = resume(side, side, 1).trim_end().cut_text(" from ")
    expect count == "resumed 1" and start == "start {from else "idle cases=0 tilt=-3"}\n"

    report = outline(send(side, "garbled\n"))
    expect report.details.first_where(line => line.starts_with("from "))
      == from.map(text => "from {text}")
  })
}

test "a bare `resumed` means the lowest values" with scenarios {
  values = each("", "cases=0")
  with_relay(resumable(), () => {
    _ = start_with("", values)
    close("conveyor")
    expect resume("conveyor", "conveyor", 0) == "resumed 0\n"
  })
}
