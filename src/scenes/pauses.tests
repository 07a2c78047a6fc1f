// Deadlines of every kind that pass while the relay itself is paused.
import server/scenarios { close, main_host, wait, write_bytes }
import ../main { with_relay }
import ./helpers {
  Ticks, chart_of, expect_stop, fill_backlog, hang_up, outline, pause_until, reach_the_end, receive,
  resumable, send, wait_until, with_pair,
}

test "a conveyor isn't blamed for a deadline that passed while the relay was paused"
    with scenarios {
  (pause_ends_at, answer) = each((3s, "say 1 stopped\n"), (2050ms, "say 1 stopped\n"), (3s, ""))
  with_pair(() => {
    began = Clock.monotonic()
    expect send("robot", "say 0 fault\n") == "ok 1\n"
    expect receive("conveyor") == "msg 1 0 fault\n"
    pause_until(began + pause_ends_at)
    expect send("conveyor", answer) == ""
    wait_until(began + pause_ends_at)
    report = expect_stop("robot", "", "interrupted")
    expect report.why == "the relay was paused when time ran out in halting cases=0"
    expect report.details == ["passed T robot 1 seen 0 -> halting cases=0: fault"]
  })
}

test "a pause that's over before the deadline changes nothing" with scenarios {
  answers = each(false, true)
  with_pair(() => {
    began = Clock.monotonic()
    expect send("conveyor", "say 0 offer\n") == "ok 1\n"
    expect receive("robot") == "msg 1 0 offer\n"
    wait_until(began + 1s)
    pause_until(began + 2s)
    wait_until(began + 1.5s)
    if answers { expect send("robot", "say 1 picked\n") == "" }
    wait_until(began + 9.8s)
    expect receive("robot") == if answers { "ok 1\n" } else { "" }
    wait_until(began + 10s)
    if answers {
      expect send("conveyor", "say 1 offer\n") == "msg 1 1 picked\nok 2\n"
    } else {
      expect_stop("robot", "", "timeout blame robot")
    }
  })
}

test "whatever waits for a paused relay, a deadline in a long pause blames nobody" (
  first: Ticks,
  between: Ticks,
  second: Ticks,
) with scenarios {
  // The robot sends this during the pause that takes in its deadline. With `none`, it hangs up.
  line: Text? = each("", "seen 0\n", "say 0 up\n", "say 0 down\n", "x".repeat(2000), none)
  with_pair(chart_of("state s\nrobot owes within 1505ms\nrobot says up -> s\n"), () => {
    began = Clock.monotonic()
    expect send("robot", "say 0 up\n") == "ok 1\n" and receive("conveyor") == "msg 1 0 up\n"
    deadline = began + 1505ms
    var from = began + 500ms, verdicts: List<Text> = ["stop timeout blame robot"]
    for length in [10ms * first, 10ms * second] {
      wait_until(from)
      pause_until(from + length)
      if from < deadline < from + length {
        if line is some(text) { _ = write_bytes("robot", text, 0s) } else { close("robot") }
        if length >= 500ms { verdicts.clear() }  // A shorter pause may count against the robot.
        verdicts.push("stop interrupted")
      }

      from += length + 10ms * between
    }

    wait_until(max(from, deadline))
    report = receive("conveyor")
    expect verdicts.has(report.lines()[0])
    if line is not none { expect receive("robot") == report }
  })
}

test "half a second is a pause, however narrowly it takes in the deadline" with scenarios {
  (from, verdict) = each(
    (498ms, "timeout blame robot"),
    (502ms, "interrupted"),
    (998ms, "interrupted"),
    (1002ms, "timeout blame robot"),
  )
  with_pair(chart_of("state s\nrobot owes within 1s\nrobot says up -> s\n"), () => {
    began = Clock.monotonic()
    expect send("robot", "say 0 up\n") == "ok 1\n" and receive("conveyor") == "msg 1 0 up\n"
    wait_until(began + from)
    pause_until(began + from + 500ms)
    wait(1s)
    expect_stop("robot", "", verdict)
  })
}

test "a machine isn't blamed if its minute to take a line runs out in a pause" with scenarios {
  with_pair(() => {
    fill_backlog(300)
    wait(55s)
    main_host().pause(20s)
    wait(25s)
    expect receive("conveyor").lines()[0] == "stop interrupted"
  })
}

test "the wait at an end is a deadline under the rule for pauses" with scenarios {
  (pause_ends_at, reply) =
    each((900ms, "ok 1 crossed 1\nstop finished\n"), (1100ms, "stop interrupted\n"))
  with_relay(() => {
    pause_until(reach_the_end() + pause_ends_at)
    expect send("robot", "say 0 fault\n") == ""
    wait(1s)
    expect receive("robot").starts_with(reply)
  })
}

test "nobody is blamed if an absence runs out in a pause" with scenarios {
  (pause_ends_at, verdict) = each((3500ms, "interrupted"), (2990ms, "disconnected blame robot"))
  with_pair(resumable(), () => {
    left_at = hang_up("robot")
    wait_until(left_at + pause_ends_at - 1s)
    pause_until(left_at + pause_ends_at)
    wait(2s)
    expect outline(receive("conveyor")).verdict == verdict
  })
}

test "a machine isn't blamed for a `resume` that waited out a pause" with scenarios {
  with_pair(resumable(), () => {
    left_at = hang_up("robot")
    expect send("robot", "hello robot-token-for-tests\n") == "hello robot\n"
    wait_until(left_at + 2.5s)
    pause_until(left_at + 3.5s)
    expect send("robot", "resume line-1 0\n") == ""
    wait(1s)
    expect_stop("robot", "", "interrupted")
  })
}
