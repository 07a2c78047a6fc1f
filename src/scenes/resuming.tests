// What a `resume` gets, and what becomes of the connection that it replaces.
import tasks
import server/scenarios { close, wait, write_bytes }
import ./helpers {
  Outline, Role, ask, chart_of, expect_stop, hang_up, hello, join, outline, pair_up, receive,
  request_in_vain, resumable, resume, send, two_goodbyes, wait_until, with_pair, without_quote,
}

test "a robot that resumes carries on with the cases that are on the pallet" with scenarios {
  with_pair(resumable(), () => {
    for case in 1..=7 {
      expect send("conveyor", "say {case - 1} offer\n") == "ok {case}\n"
      expect send("robot", "say {case} picked\n") == "msg {case} {case - 1} offer\nok {case}\n"
      expect receive("conveyor") == "msg {case} {case} picked\n"
    }

    close("robot")
    expect receive("conveyor") == ""
    expect ask("pairs") == "running line-1 in idle cases=7 away robot\nend\n"
    expect send("conveyor", "say 7 offer lot 8\n") == "ok 8\n"
    expect resume("robot", "robot", 7) == "resumed 7\nmsg 8 7 offer lot 8\n"
    expect send("robot", "say 8 picked\n") == "ok 8\n"
    expect receive("conveyor") == "msg 8 8 picked\n"
    expect ask("pairs") == "running line-1 in idle cases=8\nend\n"
  })
}

test "a message that's sent again is judged by its own count, and not by READ" with scenarios {
  (count, missed) = each((1, ""), (0, "msg 1 0 offer\n"))
  with_pair(resumable(), () => {
    expect send("conveyor", "say 0 offer\n") == "ok 1\n" and receive("robot") == "msg 1 0 offer\n"
    expect send("robot", "say 0 fault grip") == ""
    close("robot")
    expect resume("robot", "robot", count) == "resumed 0\n{missed}"
    expect send("robot", "say 0 fault gripper\n") == "ok 1 crossed 1\n"
    expect receive("conveyor") == "msg 1 0 fault gripper\n"
  })
}

test "a possible count takes over a side that's still connected" with scenarios {
  with_pair(resumable(), () => {
    expect send("conveyor", "say 0 offer\n") == "ok 1\n"
    expect send("robot", "say 1 picked\n") == "msg 1 0 offer\nok 1\n"
    for count in [0, 2] {
      expect request_in_vain("robot", "resume line-1 {count}") == "error impossible count\n"
    }

    expect receive("robot") == ""
    expect resume("new", "robot", 1) == "resumed 1\n"
    reply = write_bytes("robot", "say 1 fault\n", 100ms)
    expect reply.bytes() == "error replaced\n" and reply.is_closed()
    close("robot")
    wait(4s)
    expect ask("pairs") == "running line-1 in idle cases=1\nend\n"
    expect receive("conveyor") == "msg 1 1 picked\n"
    expect outline(send("new", "say 1 picked\n")).details == [
      "passed T conveyor 1 seen 0 -> offered cases=0: offer",
      "passed T robot 1 seen 1 -> idle cases=1: picked",
      "back T robot",
      "refused T say 1 picked",
    ]
  })
}

test "of several connections that resume a side at once, only one speaks for it" with scenarios {
  names: List<Text> = ["a", "b", "c"]
  with_pair(resumable(), () => {
    if each(false, true) { close("robot") }
    replies = simulate(only: [], () => tasks.map(names, name => resume(name, "robot", 0)))
    winner = replies.find("resumed 0\n") else panic("none is left")
    expect replies.count(reply => reply == "resumed 0\nerror replaced\n") == 2
    expect send(names[winner], "say 0 status\n") == "ok 1\n"
    expect receive("conveyor") == "msg 1 0 status\n"
  })
}

test "a machine can resume during the wait at an end, and cross the goodbye" with scenarios {
  with_pair(resumable(), () => {
    close("robot")
    wait(10ms)
    expect send("conveyor", "say 0 bye\n") == "ok 1\n"
    wait(200ms)
    expect resume("robot", "robot", 0) == "resumed 0\nmsg 1 0 bye\n"
    expect send("robot", "say 0 fault\n") == "ok 1 crossed 1\n"
    expect receive("conveyor") == "msg 1 0 fault\n"
    expect_stop("robot", "seen 1\n", "finished")
  })
}

test "a side that's lost during the wait at an end stays done, even if it resumes" with scenarios {
  with_pair(resumable(chart_of(two_goodbyes)), () => {
    expect send("conveyor", "say 0 bye\n") == "ok 1\n"
    expect send("robot", "say 0 bye\n") == "msg 1 0 bye\nok 1 crossed 1\n"
    close("robot")
    wait(10ms)
    expect ask("pairs") == "running line-1 in closed\nend\n"
    expect resume("robot", "robot", 0) == "resumed 1\nmsg 1 0 bye\n"
    expect send("robot", "say 0 status\n") == "" and receive("conveyor") == "msg 1 0 bye\n"
    expect expect_stop("conveyor", "seen 1\n", "finished").details[2..] == ["back T robot"]
  })
}

test "a `resume` that's malformed, or that names nothing, changes nothing" with scenarios {
  with_pair(resumable(), () => {
    for what in [
      "",
      "line-1",
      "line-1 0 0",
      "line-1 -1",
      "line-1 x",
      "line:1 0",
      "line-1 {"9".repeat(20)}",
    ] {
      expect request_in_vain("robot", "resume {what}") == "error expected: resume PAIR READ\n"
    }

    expect join("a", "robot", "line-3 palletizer") == "waiting\n"
    for (side, what) in [("robot", "line-2 0"), ("robot", "line-3 0"), ("capper", "line-1 0")] {
      expect request_in_vain(side, "resume {what}") == "error nothing to resume\n"
    }

    expect receive("a") == ""
    expect expect_stop("robot", "say 0 picked\n", "illegal blame robot").details.size == 1
  })
}

test "a pair whose chart has no `resume` line can't be resumed" with scenarios {
  with_pair(() => {
    expect request_in_vain("robot", "resume line-1 0") == "error nothing to resume\n"
    expect send("robot", "say 0 status\n") == "ok 1\n" and receive("conveyor") == "msg 1 0 status\n"
    close("robot")
    expect outline(receive("conveyor")) == Outline {
      verdict: "disconnected blame robot",
      why: "the connection to robot was lost in idle cases=0",
      details: ["passed T robot 1 seen 0 -> idle cases=0: status"],
    }

    expect request_in_vain("robot", "resume line-1 0") == "error nothing to resume\n"
  })
}

test "a machine that comes back too late gets the report, and disturbs nobody" with scenarios {
  with_pair(resumable(), () => {
    wait_until(hang_up("robot") + 3s)
    report = receive("conveyor")
    expect outline(report).verdict == "disconnected blame robot"
    expect outline(report).details == ["away T robot"]
    close("conveyor")
    expect join("conveyor", "conveyor") == "waiting\n"
    for count in [0, 99] {
      expect request_in_vain("robot", "resume line-1 {count}") == report
    }

    expect request_in_vain("robot", "resume line-2 0") == "error nothing to resume\n"
    expect request_in_vain("capper", "resume line-1 0") == "error nothing to resume\n"
    expect receive("conveyor") == "" and join("robot", "robot") == "start idle cases=0\n"
  })
}

test "a report that's asked for later shows the refused line only to its sender" with scenarios {
  (sender, other) = each(("conveyor", "robot"), ("robot", "conveyor"))
  with_pair(resumable(), () => {
    close(other)
    expect send(sender, "say 0 status\n") == "ok 1\n"
    report = send(sender, "say 0 picked lot 7\n")
    expect report.ends_with(": say 0 picked lot 7\nend\n")
    expect request_in_vain(sender, "resume line-1 0") == report
    expect request_in_vain(other, "resume line-1 0") == without_quote(report)
  })
}

test "a `resume` gets the last report, and leaves its side waiting with its values" with scenarios {
  with_pair(resumable(), () => {
    report = send("robot", "say 0 picked\n")
    expect outline(report).details == ["refused T say 0 picked"]
    expect join("a", "robot", "line-1 palletizer cases=7") == "waiting\n"
    expect request_in_vain("robot", "resume line-1 0") == report
    expect join("b", "conveyor") == "start idle cases=7\n"
      and receive("a") == "start idle cases=7\n"
  })
}

test "only the latest pair with a name counts, and only if its chart can resume" with scenarios {
  (chart_name, stops) = each(("palletizer", true), ("gate", true), ("gate", false))
  with_pair(resumable(), () => {
    expect_stop("robot", "say 0 picked\n", "illegal blame robot")
    for side in ["conveyor", "robot"] { close(side) }
    pair_up(chart_name)
    report = if stops { send("robot", "garbled\n") } else { "" }
    expect request_in_vain("robot", "resume line-1 0")
      == if chart_name == "gate" { "error nothing to resume\n" } else { report }
  })
}

// A machine that follows PROTOCOL.md's steps for resuming. It knows nothing of its partner.
data Dialer {
  role: Role,
  dials: Int = 0,
  said: List<Text> = [],  // what follows `say` in each of its lines
  read: List<Text> = [],  // its `msg` lines
  unread: Text = "",      // This has arrived, and is lost if the connection is.
}

fn Dialer.connection(self) -> Text { @role.name + "+".repeat(@dials) }

fn Dialer.write(edit self, text: Str, timeout: Duration = 0s) {
  @unread.add(write_bytes(@connection(), text, timeout).bytes().utf8_lossy())
}

fn Dialer.next_say(edit self) -> Text {
  body = "{@read.size} status {@role.name}  é {@said.size}"
  @said.push(body)
  "say {body}\n"
}

fn Dialer.read_line(edit self) -> Text? {
  (first, rest) = @unread.cut('\n')
  line = copy first
  @unread = copy (try rest)
  if line.starts_with("msg ") { @read.push(line) }
  line
}

// What becomes of the last line on a connection that's given up.
type Fate = arrives | cut_short | races_the_resume | comes_after_resumed

fn Dialer.redial(edit self, fate: Fate) {
  dead = @connection()
  line = @next_say()
  if fate is :arrives | :cut_short {
    @write(if fate is :arrives { line } else { line.trim_suffix("\n") })
    close(dead)
  }

  @dials += 1
  @unread = ""
  @write("{hello(@role.name)}resume line-1 {@read.size}\n")
  if fate is :races_the_resume { _ = write_bytes(dead, line, 0s) }
  @write("", 100ms)
  expect @read_line() == "hello {@role.name}"
  sent = @read_line()?.trim_prefix("resumed ").to_int() else panic("it wasn't resumed")
  if fate is :comes_after_resumed { _ = write_bytes(dead, line, 0s) }
  @write(@said[sent..].map(body => "say {body}\n").join(""))
}

type Deed = speaks | reads | confirms | redials(Fate)
type Deeds = List<Deed> where it.size <= 15

test "however two machines drop and resume at once, each reads every message once and in order" (
  deeds: [Deeds; 2],
) with scenarios {
  with_pair(resumable(), () => {
    var dialers = simulate(only: [], () => tasks.map(Role.all, role => {
      var dialer = Dialer { role }
      for deed in deeds[Int(role)] {
        match deed {
          :speaks => dialer.write(dialer.next_say())
          :reads => _ = dialer.read_line()
          :confirms => dialer.write("seen {dialer.read.size}\n", 50ms)
          :redials(fate) => dialer.redial(fate)
        }
      }

      dialer
    }))

    wait(5s)
    for role in Role.all {
      said = copy dialers[1 - Int(role)].said
      edit reader = dialers[Int(role)]
      reader.write("", 100ms)
      while reader.read_line() is some(line) { expect line.cut(' ').0 is "msg" | "ok" }
      expect reader.read == List.filled_by(said.size, index => "msg {index + 1} {said[index]}")
    }

    expect ask("pairs") == "running line-1 in idle cases=0\nend\n"
  })
}
