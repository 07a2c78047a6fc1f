// What SIGTERM does to each kind of connection and pair.
import tasks
import server/scenarios { checkpoint, close, send_sigterm, wait }
import ../main { with_relay }
import ./helpers {
  Role, Ticks, expect_stop, fill_backlog, hang_up, hello, join, outline, reach_the_end, receive,
  resumable, send, wait_until, with_pair,
}

test "a shutdown doesn't wait for an idle client" with scenarios {
  with_relay(() => {
    expect receive("a") == ""
    since = checkpoint()
    send_sigterm()
    expect since.exit_codes() == [0]
    expect checkpoint().at - since.at < 1000
    expect receive("a") == "error the relay is shutting down\n"
  })
}

test "a shutdown doesn't wait for a machine that has its report to hang up" with scenarios {
  with_pair(() => {
    expect_stop("robot", "garbled\n", "garbled blame robot")
    since = checkpoint()
    send_sigterm()
    expect since.exit_codes() == [0] and checkpoint().at - since.at < 1000
  })
}

test "a waiting machine is told of a shutdown" with scenarios {
  with_relay(() => {
    expect join("robot", "robot") == "waiting\n"
    send_sigterm()
    expect receive("robot") == "error the relay is shutting down\n"
  })
}

test "a shutdown blames neither machine" with scenarios {
  with_pair(() => {
    send_sigterm()
    expect_stop("robot", "", "interrupted")
  })
}

test "a shutdown interrupts the wait at an end" with scenarios {
  with_relay(() => {
    reach_the_end()
    send_sigterm()
    expect_stop("robot", "", "interrupted")
  })
}

test "a shutdown stops a pair whose sides are both away" with scenarios {
  with_pair(resumable(), () => {
    for side in ["conveyor", "robot"] { close(side) }
    wait(1s)
    since = checkpoint()
    send_sigterm()
    expect since.was_logged("stop interrupted") and since.exit_codes() == [0]
  })
}

test "an engineer's half line doesn't get a machine blamed after a shutdown" with scenarios {
  (has_fault, signal_after, verdict) = each(
    (false, 1.5s, "interrupted"),
    (true, 1.5s, "interrupted"),
    (false, 3.5s, "disconnected blame robot"),
  )
  with_pair(resumable(), () => {
    expect send("eve", "{hello("engineer")}pai") == "hello engineer\n"
    since = checkpoint()
    began = Clock.monotonic()
    if has_fault { expect send("robot", "say 0 fault\n") == "ok 1\n" }
    close("robot")
    wait(10ms)
    close("conveyor")
    wait_until(began + signal_after)
    send_sigterm()
    expect since.was_logged("stop {verdict}") and since.was_logged("blame") == (signal_after > 3s)
  })
}

test "an engineer's half line doesn't delay the stop at a shutdown" with scenarios {
  have_hung_up = each(false, true)
  with_relay(resumable(), () => {
    expect send("eve", "{hello("engineer")}pai") == "hello engineer\n"
    expect join("conveyor", "conveyor") == "waiting\n"
    started_at = Clock.monotonic()
    expect join("robot", "robot") == "start idle cases=0\n"
    expect receive("conveyor") == "start idle cases=0\n"
    if have_hung_up {
      for side in ["conveyor", "robot"] { close(side) }
    }

    wait_until(started_at + 500ms)
    since = checkpoint()

    // send_sigterm returns only once the relay has exited.
    (_, was_prompt) = tasks.all(send_sigterm, () => {
      wait(100ms)
      since.was_logged("stop interrupted")
    })

    expect was_prompt
    why = since.log_lines().join("\n").cut_text("why ").1 else panic("no reason was logged")
    expect why.cut('s').0.to_float() is some(seconds) and seconds < 0.6
    if not have_hung_up {
      report = receive("conveyor")
      expect outline(report).verdict == "interrupted" and receive("robot") == report
    }
  })
}

type Pose = idle | in_mid_line | away
type Bystander = absent | signing_in | joining | asking | not_reading

fn Bystander.act(self) {
  match self {
    :absent => {}
    :signing_in => _ = send("a", "hello rob")
    :joining => _ = send("a", "{hello("robot")}join line-2 pall")
    :asking => _ = send("a", "{hello("engineer")}pai")
    :not_reading => {
      for side in ["conveyor", "robot"] { _ = join("other {side}", side, "line-2 palletizer") }
      fill_backlog(120, "other conveyor")
    }
  }
}

test "a shutdown interrupts a running pair, whatever any connection is doing" (
  poses: [Pose; 2],
  bystander: Bystander,
  has_fault: Bool,
  ticks: Ticks,
) with scenarios {
  with_pair(resumable(), () => {
    bystander.act()
    since = checkpoint()
    var deadlines = List<(MonotonicTime, Text)>()
    if has_fault {
      deadlines.push((Clock.monotonic() + 2s, "timeout blame conveyor"))
      expect send("robot", "say 0 fault\n") == "ok 1\n"
    }

    for role in Role.all {
      match poses[Int(role)] {
        :idle => {}
        :in_mid_line => _ = send(role.name, "say 0 sta")
        :away => deadlines.push((hang_up(role.name) + 3s, "disconnected blame {role.name}"))
      }
    }

    wait(15ms + 30ms * ticks)
    deadlines.push((Clock.monotonic(), "interrupted"))
    (_, verdict) = deadlines.min_by(deadline => deadline.0) else panic("there's the signal")
    send_sigterm()
    expect since.was_logged("stop {verdict}") and since.exit_codes() == [0]
    expect since.was_logged("blame") == (verdict != "interrupted")
    for role in Role.all {
      if poses[Int(role)] is not :away { expect receive(role.name).contains("stop {verdict}\n") }
    }
  })
}
