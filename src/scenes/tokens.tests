// A machine's token never reaches the other machine, a report or the log.
import server/scenarios { checkpoint, close, write_bytes }
import ../main { with_relay }
import ./helpers {
  ask, expect_stop, pair_up, reach_the_end, receive, request_in_vain, resumable, resume, send,
  with_pair, without_quote,
}

test "a machine that signs in again doesn't give its token away in the report" with scenarios {
  greeting = each("hello ", " hello  ", "hello\t")
  with_relay(() => {
    since = checkpoint()
    pair_up()
    report = expect_stop("robot", "{greeting}robot-token-for-tests\n", "garbled blame robot")
    expect report.details == ["refused T hello <hidden>"]
    expect not ask("report 1").contains("token-for-tests")
    expect not since.was_logged("token-for-tests")
  })
}

test "a controller that restarts in the middle of a line doesn't give its token away"
    with scenarios {
  half = each("say 0 status temp", "say 0 sta")
  with_relay(() => {
    since = checkpoint()
    pair_up()
    expect send("robot", half) == ""
    report = expect_stop("robot", "hello robot-token-for-tests\n", "garbled blame robot")
    expect report.details == ["refused T {half}hello <hidden>"]
    expect not ask("report 1").contains("token-for-tests")
    expect not since.was_logged("token-for-tests")
  })
}

test "data that doesn't hold its sender's token is forwarded unchanged" with scenarios {
  data = each("hello gripper-2", "hello robot-token-for-test", "conveyor-token-for-tests")
  with_pair(() => {
    expect send("robot", "say 0 status {data}\n") == "ok 1\n"
    expect receive("conveyor") == "msg 1 0 status {data}\n"
  })
}

type Noise = List<u8> where it.size <= 100

test "no refused line shows its sender's token" (before: Noise, after: Noise) with scenarios {
  start = each("", "HELLO ", "say 0 x", "say 9 status ", "seen ")
  token = "robot-token-for-tests"
  line = concat([start, before, token, after]).replace("\n", "\r")
  with_relay(() => {
    since = checkpoint()
    pair_up()
    report = write_bytes("robot", concat([line, line, "\n"]), 100ms).bytes().utf8_lossy()
    expect report.contains("<hidden>") and not report.contains(token)
    expect receive("conveyor") == without_quote(report)
    expect ask("report 1") == report
    expect not since.was_logged(token)
  })
}

test "a line that holds its sender's token is garbled, wherever that is" (at: u8) with scenarios {
  line = each("say 0 fault arm 2", "say 9 status", "say 0 picked", "say 0 status ", "seen 0")
  cut = Int(at) % (line.size + 1)
  has_resumed = each(false, true)
  with_pair(resumable(), () => {
    since = checkpoint()
    if has_resumed {
      close("robot")
      expect resume("robot", "robot", 0) == "resumed 0\n"
    }

    text = "{line[..cut]}robot-token-for-tests{line[cut..]}\n"
    report = expect_stop("robot", text, "garbled blame robot")
    expect report.details.last() == "refused T {line[..cut]}<hidden>{line[cut..]}"
    expect not ask("report 1").contains("token-for-tests")
    expect not since.was_logged("token-for-tests")
  })
}

test "a token is dropped from a side that's done, and garbled from one that isn't yet"
    with scenarios {
  with_relay(() => {
    reach_the_end()
    expect send("conveyor", "say 0 status conveyor-token-for-tests\n") == ""
    expect_stop("robot", "say 1 status robot-token-for-tests\n", "garbled blame robot")
  })
}

test "a machine can't put its token in its pair's name" with scenarios {
  name = each("robot-token-for-tests", "line-robot-token-for-tests-1")
  with_relay(() => {
    expect request_in_vain("robot", "join {name} palletizer") == "error expected: join PAIR CHART\n"
    expect ask("pairs") == "end\n"
  })
}
