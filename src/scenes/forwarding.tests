// What reaches the other machine: legal messages and harmless crossings, and no violation.
import tasks
import server/scenarios { close, wait }
import ../main { with_relay }
import ./helpers {
  ask, expect_stop, join, outline, pair_up, receive, send, with_pair, without_times,
}

test "README.md's example runs as shown, however slowly it's typed" with scenarios {
  with_pair(() => {
    wait(2m)
    expect send("conveyor", "say 0 status belt on\n") == "ok 1\n"
    wait(2m)
    expect send("robot", "say 0 status arm home\n") == "msg 1 0 status belt on\nok 1 crossed 1\n"
    expect receive("conveyor") == "msg 1 0 status arm home\n"
    wait(2m)
    report = expect_stop("robot", "say 1 picked\n", "illegal blame robot")
    expect report.why
      == "by what it had seen, robot was in idle cases=0, where it may say fault or status"
    expect report.details == [
      "passed T conveyor 1 seen 0 -> idle cases=0: status belt on",
      "passed T robot 1 seen 0 crossed 1 -> idle cases=0: status arm home",
      "refused T say 1 picked",
    ]
  })
}

test "legal messages are forwarded with their data, up to the end" with scenarios {
  with_pair(() => {
    expect send("conveyor", "say 0 offer lot  7\n") == "ok 1\n"
    expect receive("robot") == "msg 1 0 offer lot  7\n"
    expect send("robot", "seen 1\nsay 1 picked\n") == "ok 1\n"
    expect receive("conveyor") == "msg 1 1 picked\n"
    expect send("conveyor", "say 1 bye\n") == "ok 2\n"
    expect receive("robot") == "msg 2 1 bye\n"
    expect_stop("robot", "seen 2\n", "finished")
  })
}

// Sends both lines at the same time, and returns what the conveyor and the robot then get.
fn send_together(conveyor: Str, robot: Str) -> List<Text> {
  lines = [("conveyor", conveyor), ("robot", robot)]
  simulate(only: [], () => tasks.map(lines, ((side, line)) => send(side, line)))
}

test "a harmless crossing is forwarded both ways" with scenarios {
  with_pair(() => {
    replies = send_together("say 0 offer\n", "say 0 fault\n")
    expect replies == ["ok 1\nmsg 1 0 fault\n", "msg 1 0 offer\nok 1 crossed 1\n"]
      or replies == ["msg 1 0 fault\nok 1 crossed 1\n", "ok 1\nmsg 1 0 offer\n"]
    expect send("conveyor", "say 1 stopped\n") == "ok 2\n"
  })
}

test "a collision blames nobody, and only its first message is forwarded" with scenarios {
  with_relay(() => {
    pair_up("gate")
    replies = send_together("say 0 mine\n", "say 0 mine\n").sorted()
    expect replies[0].starts_with("msg 1 0 mine\nstop collision\n")
    expect replies[1].starts_with("ok 1\nstop collision\n")
  })
}

test "neither a violation nor what follows it reaches the other machine" with scenarios {
  (line, kind) = each(
    ("say 0 picked", "illegal"),
    ("say 0 offer", "illegal"),
    ("say 1 status", "miscount"),
    ("seen 1", "miscount"),
    ("status", "garbled"),
  )
  with_pair(() => {
    expect_stop("robot", "{line}\nsay 0 status\n", "{kind} blame robot")
  })
}

test "an illegal message doesn't reach the other machine inside the report" with scenarios {
  with_pair(() => {
    expect send("robot", "say 0 picked lot 7\n").contains("picked lot 7")
    report = receive("conveyor")
    expect report.starts_with("stop illegal blame robot\n")
    expect not report.contains("picked") and not report.contains("lot 7")
  })
}

test "the other machine learns only the kind of a refused line" (marks: [u32; 2]) with scenarios {
  (start, verdict) = each(
    ("say 0 x", "illegal blame robot"),
    ("say 1 mine ", "illegal blame robot"),
    ("say 0 mine ", "collision"),
    ("say 2 mine ", "miscount blame robot"),
    ("seen 2", "miscount blame robot"),
    ("say 0 mine \t", "garbled blame robot"),
    ("", "garbled blame robot"),
  )
  with_relay(() => {
    reports = marks.map(mark => {
      pair_up("gate")
      expect send("conveyor", "say 0 mine\n") == "ok 1\n"
      expect send("robot", "{start}{mark}\n").ends_with("{mark}\nend\n")
      report = receive("conveyor").lines().map(line => without_times(line))
      for side in ["conveyor", "robot"] { close(side) }
      report
    })

    expect reports[0][0] == "stop {verdict}" and reports[0] == reports[1]
  })
}

test "a lost connection or an overlong line stops the pair, which can dial in again"
    with scenarios {
  with_pair(() => {
    close("robot")
    expect receive("conveyor").starts_with("stop disconnected blame robot\n")
    close("conveyor")

    pair_up()
    expect_stop("conveyor", "say 0 offer {"x".repeat(1013)}\n", "garbled blame conveyor")
  })
}

test "the longest line is forwarded whole, and a longer one isn't even quoted" with scenarios {
  data = "x".repeat(1011)
  with_pair(() => {
    expect send("robot", "say 0 status {data}\r\n") == "ok 1\n"
    expect receive("conveyor") == "msg 1 0 status {data}\n"

    report = send("robot", "say 0 status {data}x\n")
    expect receive("conveyor") == report and ask("report 1") == report
    expect outline(report).verdict == "garbled blame robot"
    expect outline(report).details == ["passed T robot 1 seen 0 -> idle cases=0: status {data}"]
  })
}

test "the supplied chart blames a fault during a pallet swap" with scenarios {
  with_relay(() => {
    expect join("conveyor", "conveyor", "line-1 palletizer cases=12") == "waiting\n"
    expect join("robot", "robot") == "start idle cases=12\n"
    expect send("robot", "say 0 full\n") == "ok 1\n"
    expect receive("conveyor") == "start idle cases=12\nmsg 1 0 full\n"
    expect expect_stop("robot", "say 0 fault\n", "illegal blame robot").why
      == "by what it had seen, robot was in swapping cases=12, where it may say status"
  })
}
