// A conversation chart: who may say what in each state.
import ./counters { Change, Condition, Range, is_met }

pub type Side = first | second

pub fn Side.other(self) -> Side {
  claim result != self

  if self is :first { :second } else { :first }
}

// One value for each side.
pub data PerSide<T> { first: T, second: T }

pub fn PerSide.of(self, side: Side) -> edit T {
  if side is :first { @first } else { @second }
}

pub data Counter { name: Text, range: Range }

pub spec fn are_in_range(counters: [Counter], values: [Int]) -> Bool {
  values.size == counters.size
    and every i, counter in counters { counter.range.low <= values[i] <= counter.range.high }
}

// Something that a side may say in a state.
pub data Move {
  side: Side,
  word: Text,
  condition: Condition,
  transition: Transition?,  // A move without one is a remark, which changes nothing.
  line: Int,                // where the chart's file declares it
} where if transition is some(to) { to.changes.size == condition.ranges.size }

// `target` is an index into the chart's states, and there's a change for each counter.
pub data Transition { target: Size, changes: List<Change> }

pub fn Move.matches(self, side: Side, word: Str, values: [Int]) -> Bool {
  claim result == (@side == side and @word == word and is_met(@condition, values))

  @side == side and @word == word and @condition.holds(values)
}

// This spells out what a move does, with none of the code that does it.
spec fn Move.leads(self, from: Position, to: Position) -> Bool {
  transition = @transition else return to == from
  to.state == transition.target
    and to.values.size == from.values.size
    and from.values.size == transition.changes.size
    and every i, change in transition.changes {
      match change {
        :keep => to.values[i] == from.values[i]
        :add(amount) => to.values[i] == from.values[i] + amount
        :set(value) => to.values[i] == value
      }
    }
}

// Whatever values meet the move's condition, its changes leave each counter in its range.
pub spec fn Move.stays_within(self, counters: [Counter]) -> Bool {
  transition = @transition else return true
  transition.changes.size == counters.size
    and @condition.ranges.size == counters.size
    and every i, counter in counters {
      from = @condition.ranges[i]
      match transition.changes[i] {
        :keep => true
        :add(amount) =>
          counter.range.low <= from.low + amount and from.high + amount <= counter.range.high
        :set(value) => counter.range.low <= value <= counter.range.high
      }
    }
}

// While `condition` holds, `side` owes a transition within `time` of the last one.
pub data Limit { side: Side, time: Duration, condition: Condition, line: Int }

// The line that a new one clashes with, and values of the counters for which both would apply.
pub data Ambiguity { line: Int, values: List<Int> }

pub type State {
  pub readonly name: Text,
  pub readonly is_end: Bool,  // The conversation is over when it gets here.
  pub readonly moves: List<Move> = [],
  pub readonly limits: List<Limit> = [],
}
  // Whatever is said, and whatever the counters hold, at most one move matches.
  claim every i in 0..@moves.size {
    every j in 0..i { are_distinct(@moves[j], @moves[i]) }
  }
  // Nor do two time limits ever apply at once, so there's no doubt about who owes.
  claim every i in 0..@limits.size {
    every j in 0..i { @limits[j].condition.excludes(@limits[i].condition) }
  }

spec fn are_distinct(a: Move, b: Move) -> Bool {
  every values: List<Int> {
    not (a.matches(b.side, b.word, values) and b.condition.holds(values))
  }
}

fn State.new(name: Str, is_end: Bool = false) -> State { State { name, is_end } }

fn State.add_move(edit self, move: Move) fails Ambiguity {
  // A move is refused only if it really is ambiguous.
  claim succeeds == every earlier in old @moves { are_distinct(earlier, move) }
  claim if succeeds { @moves == old @moves + [move] }

  for earlier in @moves {
    if earlier.side != move.side or earlier.word != move.word { continue }
    if earlier.condition.overlap(move.condition) is some(values) {
      fail Ambiguity { line: earlier.line, values }
    }
  }

  @moves.push(move)
}

fn State.add_limit(edit self, limit: Limit) fails Ambiguity {
  claim succeeds == every earlier in old @limits { earlier.condition.excludes(limit.condition) }
  claim if succeeds { @limits == old @limits + [limit] }

  for earlier in @limits {
    if earlier.condition.overlap(limit.condition) is some(values) {
      fail Ambiguity { line: earlier.line, values }
    }
  }

  @limits.push(limit)
}

pub type Chart {
  pub readonly name: Text,
  pub readonly sides: PerSide<Text>,
  pub readonly counters: List<Counter>,
  pub readonly resume_within: Duration?,  // how long a side may be away, if it may be at all
  pub readonly states: List<State> = [],
}
  claim every counter in @counters { counter.range.low <= counter.range.high }
  // No move can take a counter out of its range.
  claim every state in @states {
    every move in state.moves { move.stays_within(@counters) }
  }

pub fn Chart.new(
  name: Str,
  sides: PerSide<Text>,
  counters: List<Counter>,
  resume_within: Duration? = none,
) -> Chart {
  proved require every counter in counters { counter.range.low <= counter.range.high }

  Chart { name, sides, counters, resume_within }
}

pub fn Chart.add_state(edit self, name: Str, is_end: Bool = false) {
  @states.push(State(name, is_end))
}

pub fn Chart.add_move(edit self, state: Size, move: Move) fails Ambiguity {
  proved require move.stays_within(@counters)

  claim if succeeds { @states[state].moves == (old @states)[state].moves + [move] }

  @states[state].add_move(move)
}

pub fn Chart.add_limit(edit self, state: Size, limit: Limit) fails Ambiguity {
  claim if succeeds {
    @states[state].limits == (old @states)[state].limits + [limit]
  }

  @states[state].add_limit(limit)
}

// Where a conversation stands: the index of a state, and the value of each counter.
pub data Position { state: Size, values: List<Int> }

pub fn Chart.start(self) -> Position {
  claim result.state == 0 and result.values.size == @counters.size
  claim every i, counter in @counters { result.values[i] == counter.range.low }

  Position { state: 0, values: @counters.map(counter => Int(counter.range.low)) }
}

pub fn Chart.side_named(self, name: Str) -> Side? {
  if name == @sides.first { :first } else if name == @sides.second { :second } else { none }
}

// Returns the side with this name, if the chart lets it resume.
pub fn Chart.resumable_side(self, name: Str) -> Side? {
  claim (result is not none)
    == (@resume_within is not none and (name == @sides.first or name == @sides.second))

  if @resume_within is none { none } else { @side_named(name) }
}

pub fn Chart.find_move(self, at: Position, side: Side, word: Str) -> read Move? {
  (try @states.get(at.state)).moves.first_where(move => move.matches(side, word, at.values))
}

pub fn Chart.is_transition(self, at: Position, side: Side, word: Str) -> Bool {
  @find_move(at, side, word) is some(move) and move.transition is not none
}

// Returns the position after `side` says `word`, or none if it may not.
pub fn Chart.step(self, at: Position, side: Side, word: Str) -> Position? {
  // A message is legal exactly when one of the state's moves matches it, and does what that says.
  claim (result is not none)
    == (@states.get(at.state) is some(state)
      and any move in state.moves { move.matches(side, word, at.values) })
  claim if result is some(next) {
    every move in @states[at.state].moves {
      if move.matches(side, word, at.values) { move.leads(at, next) }
    }
  }

  claim if result is some(next) and are_in_range(@counters, at.values) {
    are_in_range(@counters, next.values)
  }

  move = try @find_move(at, side, word)
  transition = move.transition else return at
  Position {
    state: transition.target,
    values: List.filled_by(at.values.size, i => transition.changes[i].apply(at.values[i])),
  }
}

pub fn Chart.limit_at(self, at: Position) -> read Limit? {
  @states[at.state].limits.first_where(limit => limit.condition.holds(at.values))
}

// Returns the moves that `side` may make.
pub fn Chart.choices(self, at: Position, side: Side) -> List<Move> {
  @states[at.state].moves.filter(move => move.side == side and move.condition.holds(at.values))
}

// Returns a text such as "idle cases=3".
pub fn Chart.describe(self, at: Position) -> Text {
  var text = @states[at.state].name
  for i, counter in @counters { text.add(" {counter.name}={at.values[i]}") }
  text
}
