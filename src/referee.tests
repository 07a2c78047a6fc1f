import ./chart_text

const palletizer: [u8] = embed "../charts/palletizer.chart"

fn referee_for(text: Str) -> Referee { Referee(Opening(Frozen.of(chart_text.parse(text)))) }

fn palletizing() -> Referee { referee_for(palletizer.utf8_lossy()) }

test "a reply to a message that its sender hadn't seen is illegal" {
  var referee = palletizing()
  expect referee.accept(:first, 0, "offer", 0s) == 0
  expect referee.accept(:second, 0, "picked", 0s) fails :illegal(:second, _)
  expect referee.accept(:second, 1, "picked", 0s) == 0
}

test "an offer and a fault cross harmlessly, whichever arrives first" {
  var messages: List<(Side, Text)> = [(:first, "offer"), (:second, "fault")]
  if each(false, true) { messages.reverse() }

  var referee = palletizing()
  for index, (side, word) in messages { expect referee.accept(side, 0, word, 0s) == index }
  expect referee.chart.describe(referee.position) == "halting cases=0"
}

test "a count can't run ahead or go back" {
  var referee = palletizing()
  for _ in 0..2 { _ = referee.accept(:first, 0, "status", 0s) }
  referee.confirm(:second, 1)
  seen = each(0, 3, Int.max_value())
  expect referee.accept(:second, seen, "status", 0s) fails :miscount(:second, 1, 2)
}

test "only so many messages may be unconfirmed" {
  var referee = palletizing()
  for _ in 1..max_unseen { referee.views.second.unseen.push("status") }
  _ = referee.accept(:first, 0, "status", 0s)
  expect referee.accept(:first, 0, "status", 0s) fails :backlog(:second)
  referee.confirm(:second, 1)
  expect referee.accept(:first, 0, "status", 0s) == 0
}

test "a transition restarts the clock, and a remark doesn't" {
  var referee = palletizing()
  expect referee.deadline() is none and referee.overdue(1000h) is none
  _ = referee.accept(:first, 0, "offer", 1h)
  _ = referee.accept(:second, each(0, 1), "status", 1h + 9s)
  _ = referee.accept(:first, 0, "status", 1h + 9s)
  expect referee.deadline() == 1h + 10s
  expect referee.overdue(1h + 10s - 1us) is none
  expect referee.overdue(1h + 10s) == :timeout(:second, 10s)

  _ = referee.accept(:second, 2, "fault", 1h + 9s)
  expect referee.overdue(1h + 10s) is none
  expect referee.overdue(1h + 11s) == :timeout(:first, 2s)
}

test "a transition back to the same position restarts the clock" {
  var referee = referee_for("""
    chart c
    sides a b
    state s
      a owes within 2s
      a says ping -> s
      b says pong -> s
    """)
  (side, word) = each((Side.first, "ping"), (Side.second, "pong"))
  _ = referee.accept(side, 0, word, 1s)
  expect referee.overdue(3s - 1us) is none
  expect referee.overdue(3s) == :timeout(:first, 2s)
}

test "an offer that crossed a fault is void, and gains the conveyor no time to stop" {
  var referee = palletizing()
  _ = referee.accept(:second, 0, "fault", 10s)
  expect referee.accept(:first, 0, "offer", 11s) == 1
  expect referee.deadline() == 12s
  expect referee.overdue(12s) == :timeout(:first, 2s)
}

test "a remark that became a transition by crossing restarts the clock" {
  var referee = referee_for("""
    chart c
    sides a b
    state idle
      a says ask -> asked
      b says ready
    state asked
      b owes within 2s
      b says ready -> asked
    """)
  _ = referee.accept(:first, 0, "ask", 10s)
  expect referee.accept(:second, 0, "ready", 11s) == 1
  expect referee.deadline() == 13s
}

test "the counters decide who owes" {
  var referee = palletizing()
  for done in 0..12 {
    expect referee.deadline() is none
    _ = referee.accept(:first, done, "offer", 0s)
    _ = referee.accept(:second, done + 1, "picked", 0s)
  }

  expect referee.overdue(5s) == :timeout(:second, 5s)
  expect referee.accept(:first, 12, "offer", 0s) fails :illegal(:first, _)
  _ = referee.accept(:second, 12, "full", 0s)
  expect referee.overdue(60s) == :timeout(:first, 60s)
}

test "a side that had no move isn't blamed for keeping silent" {
  var referee = referee_for("""
    chart c
    sides a b
    counter n from 0 to 1
    state s
      a owes within 1s
      a says up -> s with n += 1
      a says status
    """)
  expect referee.overdue(1s) == :timeout(:first, 1s)
  _ = referee.accept(:first, 0, "up", 0s)
  expect referee.overdue(1s) == :stuck(:first)
}

type Act = reads(Side) | speaks(Side, choice: u8)

test "machines that keep to the palletizer's chart are never stopped" (acts: List<Act>) {
  var referee = palletizing()
  for act in acts {
    if referee.has_ended() { return }
    match act {
      :reads(side) => {
        view = referee.views.of(side)
        if view.unseen.size() > 0 { referee.confirm(side, view.seen + 1) }
      }
      :speaks(side, choice) => {
        view = referee.views.of(side)
        moves = referee.chart.choices(view.position, side)
        _ = referee.accept(side, view.seen, moves[Int(choice) % moves.size].word, 0s)
      }
    }
  }
}

const tank = """
  chart tank
  sides pump valve
  counter level from 0 to 2
  state open
    pump says fill -> open with level += 1
    pump says shut if level > 0 -> shut
    valve says draw -> open with level -= 1
    valve says dump -> open with level = 0
  state shut
    pump says open -> open
    valve says draw -> shut with level -= 1
  """

// The model has the tank's rules written out by hand. It returns none for an illegal history.
fn run_tank(history: [Text]) -> Text? {
  var state = "open", level = 0
  for word in history {
    match (state[..], word[..]) {
      ("open", "fill") if level < 2 => level += 1
      ("open", "shut") if level > 0 => state = "shut"
      ("open", "dump") => level = 0
      ("shut", "open") => state = "open"
      (_, "draw") if level > 0 => level -= 1
      else => return none
    }
  }

  "{state} level={level}"
}

// A machine remembers all that it has sent and read, in the order that it did so.
data Machine { history: List<Text> = [], inbox: List<Text> = [], seen: Int = 0 }

// Tries every run of `depth` sends and reads, and counts each kind of outcome in `tally`.
fn explore(referee: Referee, machines: PerSide<Machine>, depth: Int, edit tally: Map<Text, Int>) {
  if depth == 0 { return }
  for side in Side.all {
    if machines.of(side).inbox.is_empty() { continue }
    var next = machines
    edit reader = next.of(side)
    reader.history.push(reader.inbox.remove(0))
    reader.seen += 1
    explore(referee, next, depth - 1, edit tally)
  }

  for word in ["fill", "shut", "open", "draw", "dump"] {
    side: Side = if word is "draw" | "dump" { :second } else { :first }
    var next = machines, judge = referee
    next.of(side).history.push(word)
    next.of(side.other()).inbox.push(word)
    sender = next.of(side)
    receiver = next.of(side.other())
    ending = run_tank(sender.history + sender.inbox)

    if run_tank(sender.history) is none {
      expect judge.accept(side, sender.seen, word, 0s) fails :illegal(_, _)
      tally.increment("illegal")
    } else if ending is none or ending != run_tank(receiver.history + receiver.inbox) {
      expect judge.accept(side, sender.seen, word, 0s) fails :collision(_, _)
      tally.increment("collision")
    } else {
      expect judge.accept(side, sender.seen, word, 0s) == sender.inbox.size
      expect judge.chart.describe(judge.position) == ending
      tally.increment("crossed {sender.inbox.size}")
      explore(judge, next, depth - 1, edit tally)
    }
  }
}

test "every short run is judged as two machines with their whole histories would judge it" {
  var tally = Map<Text, Int>()
  explore(referee_for(tank), PerSide { first: Machine {}, second: Machine {} }, 8, edit tally)
  expect ["illegal", "collision", "crossed 0", "crossed 3"].all(outcome => tally.has(outcome))
}
