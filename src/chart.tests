// Returns a move that adds one to the only counter, if that is from `low` to `high`.
fn counting(side: Side, word: Str, low: u8, high: u8) -> Move {
  Move {
    side,
    word,
    condition: Condition { ranges: [Range { low, high }] },
    transition: Transition { target: 0, changes: [:add(1)] },
    line: 1,
  }
}

test "two moves clash if they share a side, a word and even one value" {
  var state = State("idle")
  state.add_move(counting(:first, "offer", 0, 5))
  expect state.add_move(counting(:first, "offer", 5, 9)) fails Ambiguity { line: 1, values: [5] }
  state.add_move(counting(:first, "offer", 6, 9))
  state.add_move(counting(:second, "offer", 0, 9))
  state.add_move(counting(:first, "status", 0, 9))
  expect state.moves.size == 4
}

test "a step needs the right side, word and counters" {
  cases = Counter { name: "cases", range: Range { low: 0, high: 1 } }
  var chart = Chart("one", PerSide { first: "conveyor", second: "robot" }, [cases])
  chart.add_state("idle")
  chart.add_move(0, counting(:first, "offer", 0, 0))

  expect chart.step(chart.start(), :second, "offer") is none
  expect chart.step(chart.start(), :first, "status") is none
  next = chart.step(chart.start(), :first, "offer") else panic("the offer was refused")
  expect chart.describe(next) == "idle cases=1"
  expect chart.step(next, :first, "offer") is none
}
