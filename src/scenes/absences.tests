// Sides that are away, on a chart that lets them resume.
import server/scenarios { checkpoint, close, wait }
import ./helpers {
  Outline, ask, expect_stop, hang_up, join, outline, report_at, request_in_vain, resumable, resume,
  send, wait_until, with_pair,
}

test "a side that's away is still taken, and is blamed once its time is up" with scenarios {
  with_pair(resumable(), () => {
    left_at = hang_up("robot")
    expect send("conveyor", "say 0 offer\n") == "ok 1\n"
    expect ask("pairs") == "running line-1 in offered cases=0 owed by robot away robot\nend\n"
    expect join("a", "robot") == "error that side of line-1 is taken\n"
    expect report_at(left_at + 3s, "conveyor") == Outline {
      verdict: "disconnected blame robot",
      why: "the connection to robot was lost, and it hadn't resumed within 3s, in offered cases=0",
      details: ["away T robot", "passed T conveyor 1 seen 0 -> offered cases=0: offer"],
    }
  })
}

test "if both sides are away, the one that left first is blamed on time" with scenarios {
  (first, second) = each(("conveyor", "robot"), ("robot", "conveyor"))
  with_pair(resumable(), () => {
    left_at = hang_up(first)
    wait(1s)
    hang_up(second)
    wait(1s)
    expect ask("pairs") == "running line-1 in idle cases=0 away conveyor away robot\nend\n"
    since = checkpoint()
    wait_until(left_at + 2995ms)
    expect not since.was_logged("stop ")
    wait(10ms)
    expect since.was_logged("stop disconnected blame {first}")
    expect outline(ask("report 1")).details == ["away T {first}", "away T {second}"]
  })
}

test "each absence gets the whole time, and a refusal doesn't end one" with scenarios {
  with_pair(resumable(), () => {
    wait_until(hang_up("robot") + 2900ms)
    expect resume("robot", "robot", 0) == "resumed 0\n"
    left_at = hang_up("robot")
    wait(1s)
    expect request_in_vain("robot", "resume line-1 1") == "error impossible count\n"
    report = report_at(left_at + 3s, "conveyor")
    expect report.verdict == "disconnected blame robot"
    expect report.details == ["away T robot", "back T robot", "away T robot"]
  })
}

test "an absence with a limit far in the future doesn't run out" with scenarios {
  with_pair(resumable(time: "320255973h"), () => {
    wait(1h)
    close("robot")
    wait(1h)
    expect send("conveyor", "say 0 status\n") == "ok 1\n"
  })
}

test "neither leaving nor returning restarts the chart's clock" with scenarios {
  returns = each(false, true)
  with_pair(resumable(), () => {
    began = Clock.monotonic()
    expect send("robot", "say 0 fault\n") == "ok 1\n"
    wait_until(began + 500ms)
    close("conveyor")
    wait_until(began + 1.5s)
    var expected = Outline {
      verdict: "timeout blame conveyor",
      why: "conveyor owed a move in halting cases=0, within 2s of T",
      details: ["passed T robot 1 seen 0 -> halting cases=0: fault", "away T conveyor"],
    }

    if returns {
      expect resume("conveyor", "conveyor", 0) == "resumed 0\nmsg 1 0 fault\n"
      expected.details.push("back T conveyor")
    }

    expect report_at(began + 2s, "robot") == expected
  })
}

test "the wait at an end replaces the time that an absent side has left" with scenarios {
  away_for = each(100ms, 2900ms)
  with_pair(resumable(), () => {
    wait_until(hang_up("robot") + away_for)
    ended_at = Clock.monotonic()
    expect send("conveyor", "say 0 bye\n") == "ok 1\n"
    expect report_at(ended_at + 1s, "conveyor").verdict == "finished"
  })
}

test "an overlong line still stops a pair that could be resumed" with scenarios {
  with_pair(resumable(), () => expect_stop("robot", "x".repeat(2000), "garbled blame robot"))
}

test "absences and returns count toward a report's 50 remarks" with scenarios {
  with_pair(resumable(), () => {
    expect send("conveyor", "say 0 offer\nsay 0 status\n") == "ok 1\nok 2\n"
    for _ in 0..26 {
      close("robot")
      wait(10ms)
      expect resume("robot", "robot", 2) == "resumed 0\n"
    }

    report = expect_stop("robot", "say 2 ready\n", "illegal blame robot")
    expect report.details.size == 53
    expect report.details[..3]
      == ["omitted 3", "passed T conveyor 1 seen 0 -> offered cases=0: offer", "away T robot"]
  })
}
