import ./chart_text

const palletizer: [u8] = embed "../charts/palletizer.chart"
const token = "token-for-tests"

// The pulse of a relay that has never been paused.
fn steady() -> Pulse { Pulse(Clock.monotonic()) }

// Returns the conveyor's seat and the robot's, with nothing in their outboxes.
fn Hub.pair_up(edit self, edit tx: Tx, text: [u8] = palletizer) -> (Seat, Seat) {
  opening = Opening(Frozen.of(chart_text.parse(text.utf8_lossy())))
  conveyor = @join(edit tx, "line-1", opening, :first)
  robot = @join(edit tx, "line-1", opening, :second)
  for seat in [conveyor, robot] { _ = @take_output(seat) }
  (conveyor, robot)
}

// This is what the connections' tasks do as a deadline nears, if nothing is waiting to be read.
fn Hub.catch_up_with_both(edit self) {
  seats = copy @pairings.at("line-1").seats
  for side in Side.all { @catch_up(seats.of(side), Clock.monotonic()) }
}

test "a side is blamed only if the relay caught up with it in the last half second" {
  (caught_up_after, is_blamed) = each((0s, false), (2499ms, false), (2500ms, true), (3s, true))
  (is_away, kind) = each((false, "timeout"), (true, "disconnected"))
  var hub = Hub {}, tx = Tx.for_test()
  (conveyor, robot) = hub.pair_up_resumable(edit tx)
  began = Clock.monotonic()
  if is_away {
    hub.withdraw(edit tx, conveyor, :disconnected(:first), steady())
  }

  _ = tasks.sleep(if is_away { 0s } else { 1s })
  if not is_away { hub.hear(edit tx, robot, "say 0 fault", token, steady()) }

  _ = tasks.sleep(5s)
  hub.catch_up(copy hub.pairings.at("line-1").seats.first, began + caught_up_after)
  hub.catch_up(robot, Clock.monotonic())
  hub.check_clock(edit tx, robot, steady())
  lines = hub.report(1) else panic("it didn't stop")
  expect lines[0] == if is_blamed { "stop {kind} blame conveyor" } else { "stop interrupted" }
  expect lines[2].contains("the relay was too far behind with conveyor ") == not is_blamed
}

test "a passed deadline comes before a late answer or a lost connection, even with no timer" {
  var hub = Hub {}, tx = Tx.for_test()
  (conveyor, robot) = hub.pair_up(edit tx)
  hub.hear(edit tx, conveyor, "say 0 offer", token, steady())
  _ = tasks.sleep(10s)
  hub.catch_up_with_both()
  if each(false, true) {
    hub.hear(edit tx, robot, "say 1 picked", token, steady())
  } else {
    hub.withdraw(edit tx, conveyor, :disconnected(:first), steady())
  }

  expect hub.take_output(conveyor).text.starts_with("ok 1\nstop timeout blame robot\n")
}

test "a stopped pair's connections can't touch the next pair with its name" {
  var hub = Hub {}, tx = Tx.for_test()
  (old_conveyor, old_robot) = hub.pair_up(edit tx)
  hub.leave(edit tx, old_robot, steady())
  (conveyor, robot) = hub.pair_up(edit tx)
  hub.hear(edit tx, old_conveyor, "say 0 offer", token, steady())
  hub.leave(edit tx, old_conveyor, steady())
  expect not hub.has_output(conveyor) and not hub.has_output(robot)
}

test "a stopped pair's connections can't unseat a machine that waits with its name" {
  var hub = Hub {}, tx = Tx.for_test()
  (old_conveyor, old_robot) = hub.pair_up(edit tx)
  hub.leave(edit tx, old_robot, steady())
  opening = Opening(Frozen.of(chart_text.parse(palletizer.utf8_lossy())))
  conveyor = hub.join(edit tx, "line-1", opening, :first)
  hub.hear(edit tx, old_conveyor, "say 0 offer", token, steady())
  hub.leave(edit tx, old_conveyor, steady())
  expect hub.take_output(conveyor) == Output { text: "waiting\n", is_last: false }
}

test "a connection that the relay itself ends blames nobody" {
  var hub = Hub {}, tx = Tx.for_test()
  (conveyor, robot) = hub.pair_up(edit tx)
  hub.leave(edit tx, robot, steady())
  expect hub.take_output(conveyor).text.starts_with("stop interrupted\n")
}

test "a machine that talks without reading can't fill the relay's memory" {
  var hub = Hub {}, tx = Tx.for_test()
  (conveyor, robot) = hub.pair_up(edit tx)
  for number in 1..=20_000 {
    hub.hear(edit tx, conveyor, "say 0 status", token, steady())
    expect hub.take_output(robot).text == "msg {number} 0 status\n"
    hub.hear(edit tx, robot, "seen {number}", token, steady())
  }

  hub.hear(edit tx, conveyor, "say 0 status", token, steady())
  expect hub.take_output(robot).text.starts_with("stop backlog\n")
}

test "a line that's sent after the end is dropped, even if its sender's outbox is full" {
  var hub = Hub {}, tx = Tx.for_test()
  (conveyor, robot) = hub.pair_up(edit tx)
  hub.hear(edit tx, conveyor, "say 0 bye", token, steady())
  for _ in 0..20_000 {
    hub.tell_both(edit tx, PerSide { first: conveyor, second: robot }, "")
  }

  hub.hear(edit tx, conveyor, "garbled", token, steady())
  hub.withdraw(edit tx, conveyor, :garbled(:first), steady())
  expect hub.is_seated(robot)
  hub.hear(edit tx, robot, "say 1 status", token, steady())
  expect hub.report(1)?.first() == "stop finished"
}

// Like `pair_up`, on a chart that lets a side be away for 3 s.
fn Hub.pair_up_resumable(edit self, edit tx: Tx) -> (Seat, Seat) {
  text = palletizer.utf8_lossy().replace("\ncounter ", "\nresume within 3s\ncounter ")
  @pair_up(edit tx, text)
}

test "the earliest deadline decides, and the chart's wins a tie, even with no timer" {
  (fault_after, verdict) = each(
    (1s - 1ms, "timeout blame conveyor"),
    (1s, "timeout blame conveyor"),
    (1s + 1ms, "disconnected blame conveyor"),
  )
  var hub = Hub {}, tx = Tx.for_test()
  (conveyor, robot) = hub.pair_up_resumable(edit tx)
  hub.withdraw(edit tx, conveyor, :disconnected(:first), steady())
  _ = tasks.sleep(fault_after)
  hub.hear(edit tx, robot, "say 0 fault", token, steady())
  _ = tasks.sleep(10s)
  hub.catch_up_with_both()
  hub.check_clock(edit tx, robot, steady())
  expect hub.report(1)?.first() == "stop {verdict}"
}

test "if two absences run out together, the chart's first side is blamed" {
  var hub = Hub {}, tx = Tx.for_test()
  (conveyor, robot) = hub.pair_up_resumable(edit tx)
  for seat in each([conveyor, robot], [robot, conveyor]) {
    hub.withdraw(edit tx, seat, :disconnected(seat.side), steady())
  }

  _ = tasks.sleep(3s)
  hub.catch_up_with_both()
  stand_in = hub.take_vacancy() else panic("there's no vacancy")
  hub.check_clock(edit tx, stand_in, steady())
  expect hub.report(1)?.first() == "stop disconnected blame conveyor"
}

test "a `resume` that arrives at its deadline is late, even with no timer" {
  (away_for, is_in_time) = each((3s - 1ms, true), (3s, false))
  var hub = Hub {}, tx = Tx.for_test()
  (_, robot) = hub.pair_up_resumable(edit tx)
  hub.withdraw(edit tx, robot, :disconnected(:second), steady())
  _ = tasks.sleep(away_for)
  hub.catch_up_with_both()
  match hub.resume(edit tx, "line-1", "robot", 0, true, steady()) {
    :seated(_) => expect is_in_time
    :stopped(lines) => expect not is_in_time and lines[0] == "stop disconnected blame robot"
  }
}

test "a backlog comes out in whole lines, and only the report's last batch ends the connection" {
  var hub = Hub {}, tx = Tx.for_test(), expected = ""
  (conveyor, robot) = hub.pair_up(edit tx)
  for number in 1..=200 {
    body = "0 status {number} {"x".repeat(1000)}"
    hub.hear(edit tx, conveyor, "say {body}", token, steady())
    expected.add("msg {number} {body}\n")
  }

  hub.leave(edit tx, conveyor, steady())
  var text = ""
  loop {
    output = hub.take_output(robot)
    expect output.text.size < 67_000 and output.text.ends_with("\n")
    text.add(output.text)
    if output.is_last { break }
  }

  expect text.starts_with("{expected}stop interrupted\n") and text.ends_with("\nend\n")
}

test "with no memory, a `resume` blames nobody, and an impossible one still changes nothing" {
  var hub = Hub {}, tx = Tx.for_test()
  (conveyor, robot) = hub.pair_up_resumable(edit tx)
  hub.withdraw(edit tx, robot, :disconnected(:second), steady())
  expect hub.resume(edit tx, "line-1", "robot", 1, false, steady()) fails :impossible_count
  expect not hub.has_output(conveyor)
  expect hub.resume(edit tx, "line-1", "robot", 0, false, steady()) is :stopped(lines)
    and lines[0] == "stop interrupted"
  expect hub.take_output(conveyor).text.starts_with("stop interrupted\n")
}

test "a message is kept until it's confirmed, and only if its receiver could resume" {
  (is_resumable, confirmation) = (each(false, true), each("seen 2", "say 2 status"))
  var hub = Hub {}, tx = Tx.for_test()
  (conveyor, robot) = if is_resumable {
    hub.pair_up_resumable(edit tx)
  } else {
    hub.pair_up(edit tx)
  }

  for _ in 0..3 { hub.hear(edit tx, conveyor, "say 0 status", token, steady()) }
  hub.hear(edit tx, robot, confirmation, token, steady())
  expect hub.pairings.at("line-1").pair.kept_for(:second) == Int(is_resumable)
}
