// Machines that don't take what the relay writes to them. test/stalled.py tries real sockets.
import server/scenarios { wait, write_bytes }
import ./helpers {
  ask, fill_backlog, long_status, receive, resumable, resume, send, with_pair, without_quote,
}

test "a robot that answers in time isn't blamed, however much it has yet to read" with scenarios {
  with_pair(() => {
    _ = send("conveyor", "say 0 offer\n")
    _ = receive("robot")
    fill_backlog(300)
    _ = write_bytes("robot", "say 1 picked\n", 0s)
    wait(11s)
    expect receive("conveyor") == "msg 1 1 picked\n"
  })
}

test "a machine that takes nothing for a minute is disconnected, and blamed" with scenarios {
  with_pair(() => {
    fill_backlog(300)
    wait(55s)
    expect receive("conveyor") == ""
    wait(10s)
    expect receive("conveyor").starts_with("stop disconnected blame robot\n")
  })
}

test "a machine that takes nothing for a minute is away, and loses its connection" with scenarios {
  with_pair(resumable(time: "1h"), () => {
    fill_backlog(300)
    wait(65s)
    expect ask("pairs") == "running line-1 in idle cases=0 away robot\nend\n"
    expect write_bytes("robot", "say 0 fault\n", 100ms).is_closed() and receive("conveyor") == ""
  })
}

test "a replaced connection that takes nothing is closed, and holds nothing up" with scenarios {
  with_pair(resumable(), () => {
    fill_backlog(300)
    expect resume("new", "robot", 299) == "resumed 0\nmsg 300 {long_status}"
    wait(10ms)
    reply = write_bytes("robot", "", 100ms)
    expect reply.is_closed() and not reply.bytes().contains("msg 300 ")

    wait(2m)
    expect send("new", "say 300 status\n") == "ok 1\n"
    expect ask("pairs") == "running line-1 in idle cases=0\nend\n"
  })
}

type Seconds = Int where 0 <= it <= 59

test "a machine has a minute from the stop to read, however long it had stalled" (
  before: Seconds,
  after: Seconds,
) with scenarios {
  said = each("", "say 0 status\n")
  with_pair(() => {
    fill_backlog(100)
    wait(1s * before)
    report = without_quote(send("conveyor", "garbled\n"))
    wait(1s * after)
    reply = write_bytes("robot", said, 100ms)
    expect reply.bytes() == List.filled_by(100, i => "msg {i + 1} {long_status}").join("") + report
    expect reply.is_closed()
  })
}

test "a machine that's stopped for taking nothing has one more minute, and no more" with scenarios {
  (wakes_after, gets_report) = each((115s, true), (130s, false))
  with_pair(() => {
    fill_backlog(100)
    wait(wakes_after)
    reply = write_bytes("robot", "", 100ms)
    expect reply.bytes().contains("\nstop disconnected blame robot\n") == gets_report
    expect reply.is_closed()
  })
}
