// Reads a chart from its text. PROTOCOL.md describes the format.
import time
import ./chart {
  Ambiguity, Chart, Counter, Limit, Move, PerSide, Position, Side, State, Transition,
}
import ./counters { Change, Condition, Count, Range }
import ./names { is_name }

// Why a chart can't be used. It has no line if it's about the chart as a whole.
pub data Refusal { line: Int?, why: Text }

pub Refusal is Shown {
  fn text(self) -> Text {
    if @line is some(number) { "line {number}: {@why}" } else { @why }
  }
}

data Line { number: Int, words: List<Text> }

fn Line.refusal(self, why: Str) -> Refusal { Refusal { line: @number, why } }

pub fn parse(text: Str) -> Chart fails Refusal {
  // An ambiguous line refuses the whole chart, and is never just left out.
  claim if succeeds { Chart.add_move never failed and Chart.add_limit never failed }

  // No transition leads out of an end, so nothing restarts the clock once a pair is there.
  claim if succeeds {
    every state in result.states { has_no_exit_if_end(state) }
  }

  var lines = List<Line>()
  for index, line in text.lines() {
    words: List<Text> = line.cut('#').0.words().map(word => copy word)
    if not words.is_empty() { lines.push(Line { number: index + 1, words }) }
  }

  // A state's section is its heading, and the lines from there to the next heading.
  var header = List<Line>(), sections = List<List<Line>>()
  for line in lines {
    if line.words is ["state" | "end", _] { sections.push([]) }
    if edit sections.last() is some(section) { section.push(line) } else { header.push(line) }
  }

  var chart = parse_header(header)
  for index, section in sections {
    invariant chart.states.size == index

    heading = section[0]
    name = heading.name(heading.words[1])
    if chart.states.any(state => state.name == name) {
      fail heading.refusal("there's already a state named {name}")
    }

    chart.add_state(name, is_end: heading.words[0] == "end")
  }

  for index, section in sections {
    invariant chart.states.size == sections.size
    invariant every i in 0..index { has_no_exit_if_end(chart.states[i]) }

    parse_state(edit chart, index, section)
  }

  if chart.states.is_empty() or chart.states[0].is_end {
    fail Refusal { line: none, why: "a chart has to start with a state that isn't an end" }
  }

  chart
}

fn parse_header(lines: [Line]) -> Chart {
  claim if succeeds { result.states.is_empty() }

  bad_start = Refusal { line: none, why: "a chart begins with `chart NAME` and `sides NAME NAME`" }
  [title, sides, ..] = lines else fail bad_start
  ["chart", name] = title.words else fail bad_start
  ["sides", first, second] = sides.words else fail bad_start
  if first == second { fail sides.refusal("the two sides need different names") }

  var counters = List<Counter>(), resume_within: Duration? = none
  for line in lines[2..] {
    if line.words is ["resume", ..] {
      ["resume", "within", duration] =
        line.words else fail line.refusal("expected `resume within TIME`")
      if resume_within is not none { fail line.refusal("there's already a `resume` line") }
      resume_within = line.time_limit(duration)
      continue
    }

    counter = line.counter()
    if counters.any(earlier => earlier.name == counter.name) {
      fail line.refusal("there's already a counter named {counter.name}")
    }

    counters.push(counter)
  }

  Chart(
    title.name(name),
    PerSide { first: sides.name(first), second: sides.name(second) },
    counters,
    resume_within,
  )
}

fn Line.counter(self) -> Counter {
  ["counter", name, "from", low, "to", high] =
    @words else fail @refusal("expected `counter NAME from LOW to HIGH` or `state NAME`")
  range = Range { low: @count(low), high: @count(high) }
  if range.is_empty() { fail @refusal("{low} is above {high}") }
  Counter { name: @name(name), range }
}

fn parse_state(edit chart: Chart, index: Size, section: [Line]) {
  claim chart.states.size == (old chart).states.size
  claim every i in 0..chart.states.size {
    i == index or identical(chart.states[i], (old chart).states[i])
  }

  claim if succeeds { has_no_exit_if_end(chart.states[index]) }

  for line in section[1..] {
    line.add_to(edit chart, index) catch Ambiguity(clash) {
      example = chart.describe(Position { state: index, values: clash.values })
      fail line.refusal("ambiguous with line {clash.line}, since both apply in {example}")
    }
  }

  state = chart.states[index]
  for limit in state.limits {
    can_be_met = state.moves.any(move => {
      move.side == limit.side
        and move.transition is not none
        and move.condition.overlap(limit.condition) is not none
    })

    if not can_be_met {
      fail Refusal { line: limit.line, why: "that side has no move with a `->` to meet this limit" }
    }
  }

  // An end may have remarks, for messages that crossed the last one.
  if state.is_end and state.moves.first_where(move => move.transition is not none) is some(exit) {
    fail Refusal { line: exit.line, why: "no move can lead out of an end" }
  }

  if not state.is_end and state.moves.is_empty() {
    fail section[0].refusal("nothing can be said here. To end a conversation, write `end NAME`")
  }
}

spec fn has_no_exit_if_end(state: State) -> Bool {
  not state.is_end or every move in state.moves { move.transition is none }
}

fn Line.add_to(self, edit chart: Chart, state: Size) {
  match @words {
    [side, "says", word, ..] => chart.add_move(state, @move(chart, side, word, @words[3..]))
    [side, "owes", "within", duration, ..] =>
      chart.add_limit(state, @limit(chart, side, duration, @words[4..]))
    else => fail @refusal("expected `SIDE says WORD` or `SIDE owes within TIME`")
  }
}

fn Line.limit(self, chart: Chart, side: Str, duration: Str, rest: [Text]) -> Limit {
  allowed = @time_limit(duration)
  Limit {
    side: @side(chart, side),
    time: allowed,
    condition: @condition(chart, rest),
    line: @number,
  }
}

// `rest` is `if CONDITION -> STATE with CHANGES`, or some of those three parts.
fn Line.move(self, chart: Chart, side: Str, word: Str, rest: [Text]) -> Move {
  claim if succeeds { result.stays_within(chart.counters) }

  arrow = rest.find("->") else rest.size
  var condition = @condition(chart, rest[..arrow])
  transition: Transition? = if arrow < rest.size {
    @transition(chart, rest[arrow + 1..])
  } else {
    none
  }

  if transition is some(to) { leave_room(edit condition, to.changes, chart.counters) }
  if condition.ranges.any(range => range.is_empty()) {
    fail @refusal("this would always take a counter out of its range")
  }

  Move { side: @side(chart, side), word: @name(word), condition, transition, line: @number }
}

// A move doesn't apply where adding would take a counter out of its range.
fn leave_room(edit condition: Condition, changes: [Change], counters: [Counter]) {
  require changes.size == counters.size and condition.ranges.size == counters.size

  // It rules out those values, and no others.
  claim condition.ranges.size == counters.size
  claim every i, counter in counters {
    was = (old condition).ranges[i]
    if changes[i] is :add(amount) {
      condition.ranges[i].low == max(was.low, counter.range.low - amount)
        and condition.ranges[i].high == min(was.high, counter.range.high - amount)
    } else {
      condition.ranges[i] == was
    }
  }

  for i, change in changes {
    :add(amount) = change else continue
    whole = counters[i].range
    has_room = Range { low: whole.low - amount, high: whole.high - amount }
    condition.ranges[i] = condition.ranges[i].intersection(has_room)
  }
}

fn Line.condition(self, chart: Chart, words: [Text]) -> Condition {
  var ranges = chart.counters.map(counter => counter.range)
  if words.is_empty() { return Condition { ranges } }
  if words[0] != "if" { fail @refusal("didn't expect `{words[0]}`") }

  for comparison in words[1..].split_where(word => word == "and") {
    [name, operator, number] = comparison else fail @refusal("expected a test like `cases < 12`")
    count = @count(number)
    edit range = ranges[@counter_index(chart, name)]
    allowed = match operator {
      "<" => Range { ..range, high: count - 1 }
      "<=" => Range { ..range, high: count }
      "==" => Range { low: count, high: count }
      ">=" => Range { ..range, low: count }
      ">" => Range { ..range, low: count + 1 }
      else => fail @refusal("expected <, <=, ==, >= or >, and not `{operator}`")
    }

    range = range.intersection(allowed)
    if range.is_empty() { fail @refusal("{name} can never meet this condition") }
  }

  Condition { ranges }
}

fn Line.transition(self, chart: Chart, words: [Text]) -> Transition {
  claim if succeeds {
    result.changes.size == chart.counters.size and every i, counter in chart.counters {
      if result.changes[i] is :set(value) { counter.range.has(value) }
    }
  }

  if words is not ([_] | [_, "with", ..]) {
    fail @refusal("expected `-> STATE` or `-> STATE with CHANGES`")
  }

  target = chart.states.find_where(state => state.name == words[0])
    else fail @refusal("there's no state named {words[0]}")
  var changes = List.filled(chart.counters.size, Change.keep)
  if words.size == 1 { return Transition { target, changes } }

  for assignment in words[2..].split_where(word => word == "and") {
    [name, operator, number] = assignment else fail @refusal("expected a change like `cases += 1`")
    index = @counter_index(chart, name)
    count = @count(number)
    if changes[index] is not :keep { fail @refusal("{name} is changed twice") }
    changes[index] = match operator {
      "+=" => :add(count)
      "-=" => :add(-count)
      "=" if chart.counters[index].range.has(count) => :set(count)
      "=" => fail @refusal("{count} is outside the range of {name}")
      else => fail @refusal("expected =, += or -=, and not `{operator}`")
    }
  }

  Transition { target, changes }
}

fn Line.name(self, word: Str) -> Text {
  if not is_name(word) {
    fail @refusal("a name has only letters, digits, _ and -, unlike `{word}`")
  }

  word
}

fn Line.count(self, word: Str) -> Count {
  if word.to_int() is some(number) and Count.of(number) is some(count) { return count }
  fail @refusal("expected a whole number within a billion of 0, and not `{word}`")
}

fn Line.time_limit(self, word: Str) -> Duration {
  allowed = time.parse_duration(word)
    else fail @refusal("expected a time like 500ms or 2s, and not `{word}`")

  if allowed <= 0s { fail @refusal("a time limit has to be more than 0") }
  allowed
}

fn Line.side(self, chart: Chart, name: Str) -> Side {
  chart.side_named(name) else fail @refusal("there's no side named {name}")
}

fn Line.counter_index(self, chart: Chart, name: Str) -> Size {
  chart.counters.find_where(counter => counter.name == name)
    else fail @refusal("there's no counter named {name}")
}
