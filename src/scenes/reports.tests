// What a report says, and what the log and the engineer are shown.
import server/scenarios { checkpoint, wait }
import ../main { with_relay }
import ./helpers {
  ask, chart_of, expect_stop, join, pair_up, receive, request, send, with_pair, without_times,
}

test "a report shows the exchange, and the view in which the sender was judged" with scenarios {
  with_pair(() => {
    _ = send("conveyor", "say 0 offer lot 7\n")
    _ = send("robot", "say 0 status\n")
    _ = receive("conveyor")
    report = expect_stop("robot", "say 0 picked\n", "illegal blame robot")
    expect report.why
      == "by what it had seen, robot was in idle cases=0, where it may say fault or status"
    expect report.details == [
      "passed T conveyor 1 seen 0 -> offered cases=0: offer lot 7",
      "passed T robot 1 seen 0 crossed 1 -> offered cases=0: status",
      "refused T say 0 picked",
    ]
  })
}

test "a collision's report shows where each order of the messages led" with scenarios {
  with_relay(() => {
    pair_up("gate")
    _ = send("conveyor", "say 0 mine\n")
    _ = receive("robot")
    expect expect_stop("robot", "say 0 mine\n", "collision").why
      == "robot spoke legally in free, but crossed 1 that led to taken, "
        + "and the chart doesn't reconcile the two orders"
  })
}

test "a miscount's report gives the counts that were possible" with scenarios {
  with_pair(() => {
    _ = send("conveyor", "say 0 status\n".repeat(2))
    _ = send("robot", "seen 1\n")
    expect expect_stop("robot", "say 0 status\n", "miscount blame robot").why
      == "robot gave an impossible count, since it had confirmed 1 and been sent 2"
  })
}

const one_shot = """
  counter n from 0 to 1
  state s
    robot owes within 1s
    robot says up -> s with n += 1
  """

test "a report blames nobody when the chart left the side that owed no move" with scenarios {
  with_pair(chart_of(one_shot), () => {
    expect send("robot", "say 0 up\n") == "ok 1\n"
    _ = receive("conveyor")
    wait(1s)
    expect expect_stop("robot", "", "stuck").why
      == "robot owed a move in s n=1, where the chart gives it none"
  })
}

test "a report says so when the sender could have said nothing" with scenarios {
  with_pair(chart_of(one_shot), () => {
    expect expect_stop("conveyor", "say 0 up\n", "illegal blame conveyor").why
      == "by what it had seen, conveyor was in s n=0, where it may say nothing"
  })
}

test "a garbled line can't forge a line of its report" with scenarios {
  with_pair(() => {
    report = expect_stop("robot", "say 0 status \rmsg 1 0 picked\n", "garbled blame robot")
    expect report.details == ["refused T say 0 status <0d>msg 1 0 picked"]
  })
}

test "heartbeats don't push the cause of a timeout out of its report" with scenarios {
  with_pair(() => {
    _ = send("conveyor", "say 0 offer\n" + "say 0 status\n".repeat(60))
    _ = receive("robot")
    wait(10s)
    report = expect_stop("robot", "", "timeout blame robot")
    expect report.why == "robot owed a move in offered cases=0, within 10s of T"
    expect report.details.size == 52
    expect report.details[..3] == [
      "omitted 10",
      "passed T conveyor 1 seen 0 -> offered cases=0: offer",
      "passed T conveyor 12 seen 0 -> offered cases=0: status",
    ]
  })
}

test "a long run's report has its last 50 transitions, and keeps an early remark" with scenarios {
  with_pair(() => {
    _ = send("robot", "say 0 status early\n")
    for round in 0..20 {
      _ = send("robot", "say {round} fault\n")
      _ = send("conveyor", "say {2 * round + 2} stopped\n")
      _ = send("robot", "say {round + 1} ready\n")
    }

    _ = receive("conveyor")
    report = expect_stop("robot", "say 20 picked\n", "illegal blame robot")
    expect report.details.size == 53
    expect report.details[..3] == [
      "omitted 10",
      "passed T robot 1 seen 0 -> idle cases=0: status early",
      "passed T conveyor 4 seen 8 -> halted cases=0: stopped",
    ]
    expect report.details[51] == "passed T robot 41 seen 20 -> idle cases=0: ready"
  })
}

test "a stop is logged, line for line" with scenarios {
  with_pair(() => {
    since = checkpoint()
    report = send("robot", "say 0 picked\n")
    expect report.lines().size == 5
    for line in report.lines()[..4] { expect since.was_logged(line) }
  })
}

test "an engineer can see each pair, and read a report once its machines have gone" with scenarios {
  with_pair(() => {
    _ = join("a", "conveyor", "line-2 palletizer")
    _ = join("b", "robot", "line-2 palletizer")
    _ = join("c", "robot", "line-3 gate")
    _ = send("a", "say 0 offer\n")
    report = send("robot", "say 0 picked\n")

    expect send("eve", "hello engineer-token-for-tests\n") == "hello engineer\n"
    expect send("eve", "pairs\n")
      == "running line-2 in offered cases=0 owed by robot\nwaiting line-3 for conveyor\nend\n"
    expect without_times(send("eve", "reports\n")) == "report 1 T line-1 illegal blame robot\nend\n"
    expect send("eve", "report 1\n") == report
    expect send("eve", "report 0\nreport 2\n") == "error no such report\n".repeat(2)
    expect send("eve", "join line-3 gate\n") == "error expected: pairs, reports or report NUMBER\n"
    expect request("d", "capper", "report 1") == "error expected: join PAIR CHART\n"
  })
}

test "running pairs are listed before waiting ones, each in the order of their bytes"
    with scenarios {
  with_relay(() => {
    for name in ["line-2", "line-10"] {
      for side in ["conveyor", "robot"] { _ = join("{name} {side}", side, "{name} palletizer") }
    }

    expect join("a", "robot", "line-1 palletizer") == "waiting\n"
    expect join("b", "conveyor", "Line-1 palletizer") == "waiting\n"
    expect ask("pairs").lines() == [
      "running line-10 in idle cases=0",
      "running line-2 in idle cases=0",
      "waiting Line-1 for robot",
      "waiting line-1 for conveyor",
      "end",
    ]
  })
}
