// The wait at an end, for messages that crossed the last one.
import server/scenarios { close, wait, write_bytes }
import ../main { palletizer, with_relay }
import ./helpers {
  ask, chart_of, expect_stop, join, reach_the_end, receive, send, two_goodbyes, wait_until,
  with_pair,
}

test "a fault that crosses the goodbye is forwarded and recorded" with scenarios {
  with_pair(() => {
    expect send("conveyor", "say 0 bye\n") == "ok 1\n"
    expect send("robot", "say 0 fault gripper\n") == "msg 1 0 bye\nok 1 crossed 1\n"
    expect receive("conveyor") == "msg 1 0 fault gripper\n"
    report = expect_stop("robot", "seen 1\n", "finished")
    expect report.why == "the conversation ended in closed cases=0"
    expect report.details == [
      "passed T conveyor 1 seen 0 -> closed cases=0: bye",
      "passed T robot 1 seen 0 crossed 1 -> closed cases=0: fault gripper",
    ]
  })
}

test "an illegal message that crosses the goodbye is blamed" with scenarios {
  with_pair(() => {
    _ = send("conveyor", "say 0 bye\n")
    expect send("robot", "say 0 picked\n").starts_with("msg 1 0 bye\nstop illegal blame robot\n")
    report = receive("conveyor")
    expect report.starts_with("stop illegal blame robot\n") and not report.contains("picked")
  })
}

test "a fault that the end doesn't allow collides with the goodbye, whichever arrives first"
    with scenarios {
  var lines: List<(Text, Text)> = [("conveyor", "say 0 bye\n"), ("robot", "say 0 fault\n")]
  if each(false, true) { lines.reverse() }

  body = palletizer.lines()[3..].join("\n").replace("robot says fault  #", "#")
  with_pair(chart_of(body), () => {
    expect send(lines[0].0, lines[0].1) == "ok 1\n"
    _ = receive(lines[1].0)
    expect_stop(lines[1].0, lines[1].1, "collision")
  })
}

test "a fault is recorded though the conveyor has hung up, and doesn't extend the wait"
    with scenarios {
  with_relay(() => {
    ended_at = reach_the_end()
    close("conveyor")
    wait_until(ended_at + 500ms)
    expect send("robot", "say 0 fault\n") == "ok 1 crossed 1\n"
    wait_until(ended_at + 990ms)
    expect write_bytes("robot", "", 5ms).bytes() == ""
    report = write_bytes("robot", "", 10ms).bytes().utf8_lossy()
    expect report.starts_with("stop finished\n") and report.count("\npassed ") == 2
    expect ask("report 1") == report
  })
}

test "nothing that a machine sends once it knows of the end is judged" with scenarios {
  line = each("say 0 offer", "say 9 status", "seen 9", "garbled", "x".repeat(2000))
  last = each("say 1 status", "say 1 picked")
  with_relay(() => {
    reach_the_end()
    expect send("conveyor", "{line}\n") == ""
    expect expect_stop("robot", "{last}\n", "finished").details
      == ["passed T conveyor 1 seen 0 -> closed cases=0: bye"]
  })
}

test "a machine that isn't done gets the usual verdicts" with scenarios {
  (line, kind) = each(
    ("say 2 status", "miscount"),
    ("seen 2", "miscount"),
    ("say 1", "garbled"),
    ("x".repeat(2000), "garbled"),
  )
  with_relay(() => {
    reach_the_end()
    expect_stop("robot", "{line}\n", "{kind} blame robot")
  })
}

test "hanging up on a goodbye finishes the pair at once" with scenarios {
  with_relay(() => {
    reach_the_end()
    close("robot")
    expect receive("conveyor").starts_with("stop finished\n")
  })
}

test "a pair that waits at an end holds its name, and is listed as running" with scenarios {
  with_relay(() => {
    reach_the_end()
    close("conveyor")
    expect join("a", "conveyor") == "error that side of line-1 is taken\n"
    expect ask("pairs") == "running line-1 in closed cases=0\nend\n"
    wait(1s)
    expect join("b", "conveyor") == "waiting\n"
  })
}

test "if a crossing reaches the end, the pair waits for both sides" with scenarios {
  hangs_up = each(false, true)
  with_pair(chart_of(two_goodbyes), () => {
    expect send("conveyor", "say 0 bye\n") == "ok 1\n"
    expect send("robot", "say 0 bye\n") == "msg 1 0 bye\nok 1 crossed 1\n"
    expect send("robot", "say 0 status\n") == "ok 2 crossed 1\n"
    if hangs_up { close("conveyor") } else { _ = send("conveyor", "seen 1\n") }
    wait(10ms)
    expect send("robot", "say 0 status\n") == "ok 3 crossed 1\n"
    expect send("robot", "seen 1\n").starts_with("stop finished\n")
  })
}

test "a write that times out during the wait at an end doesn't cut it short" with scenarios {
  with_relay(() => {
    reach_the_end()
    Net.write_counted.answer_next(:timed_out)
    expect send("robot", "say 0 fault\n") == "ok 1 crossed 1\n"
    expect write_bytes("conveyor", "", 10ms).bytes() == ""
    expect send("robot", "say 0 status\n") == "ok 2 crossed 1\n"
    expect send("robot", "seen 1\n").starts_with("stop finished\n")
  })
}
