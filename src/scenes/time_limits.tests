// The chart's time limits, and who is blamed when one runs out.
import server/scenarios { move_clock, wait, write_bytes }
import ../main { with_relay }
import ./helpers {
  ask, chart_of, expect_stop, join, outline, receive, report_at, send, wait_until, with_pair,
}

test "the timer fires at the deadline, to the millisecond" with scenarios {
  with_pair(chart_of("state s\nrobot owes within 1050ms\nrobot says up -> s\n"), () => {
    wait(5s)
    expect receive("conveyor").lines()[2]
      == "why 1.050s robot owed a move in s, within 1.05s of 0.000s"
  })
}

test "a pair's clock starts when its second machine joins" with scenarios {
  with_relay(() => {
    expect join("robot", "robot", "line-1 gate") == "waiting\n"
    wait(8h)
    expect join("conveyor", "conveyor", "line-1 gate") == "start free\n"
    expect receive("robot") == "start free\n"
    lines = send("robot", "say 0 done\n").lines().map(line => copy line)
    expect lines[2].starts_with("why 0.")
  })
}

test "a shorter limit on the other side takes over" with scenarios {
  with_pair(() => {
    expect send("conveyor", "say 0 offer\n") == "ok 1\n"
    expect send("robot", "say 1 fault\n") == "msg 1 0 offer\nok 1\n"
    expect send("conveyor", "say 1 stopp") == "msg 1 1 fault\n"
    wait(2s)
    expect_stop("conveyor", "ed\n", "timeout blame conveyor")
  })
}

test "an offer after a fault is forwarded, and doesn't restart the clock" with scenarios {
  with_pair(() => {
    began = Clock.monotonic()
    expect send("robot", "say 0 fault\n") == "ok 1\n" and receive("conveyor") == "msg 1 0 fault\n"
    wait_until(began + 1s)
    expect send("conveyor", "say 1 offer\n") == "ok 1\n" and receive("robot") == "msg 1 1 offer\n"
    report = report_at(began + 2s, "robot")
    expect report.verdict == "timeout blame conveyor" and outline(receive("conveyor")) == report
  })
}

test "a pair may be silent for as long as nobody owes anything" with scenarios {
  with_pair(() => {
    wait(8h)
    expect send("conveyor", "say 0 offer\n") == "ok 1\n"
  })
}

test "a limit far in the future doesn't run out" with scenarios {
  hours = each(100_000, 1_000_000, 2_000_000, 320_255_973)  // A chart can't give more.
  with_pair(chart_of("state s\nrobot owes within {hours}h\nrobot says up -> s\n"), () => {
    wait(8h)
    expect send("robot", "say 0 up\n") == "ok 1\n"
    wait(8h)
    expect send("robot", "say 0 up\n") == "ok 2\n"
  })
}

test "a robot that sends only heartbeats is blamed when its time is up" with scenarios {
  with_pair(() => {
    expect send("conveyor", "say 0 offer\n") == "ok 1\n"
    move_clock(1h)
    wait(9.5s)
    expect send("robot", "say 1 status\n") == "msg 1 0 offer\nok 1\n"
    expect receive("conveyor") == "msg 1 1 status\n"
    wait(400ms)
    expect_stop("robot", "", "timeout blame robot")
  })
}

test "a hundred heartbeats a second don't hide a stall, or put off its verdict" with scenarios {
  with_pair(() => {
    deadline = Clock.monotonic() + 2s
    expect send("robot", "say 0 fault\n") == "ok 1\n"
    while Clock.monotonic() < deadline {
      _ = write_bytes("conveyor", "say 1 status\n", 0s)
      wait(10ms)
    }

    for side in ["conveyor", "robot"] {
      expect receive(side).contains("\nstop timeout blame conveyor\npair line-1 ")
    }

    expect ask("report 1").lines()[2]
      == "why 2.209s conveyor owed a move in halting cases=0, within 2s of 0.209s"
  })
}
