// Conditions on a chart's counters, and changes to them.

const max_count = 1_000_000_000

// A number that a chart may mention.
pub type Count = Int where -max_count <= it <= max_count

// This is wide enough for the difference of two counts.
pub type Bound = Int where -2 * max_count <= it <= 2 * max_count

// A range includes both of its ends.
pub data Range { low: Bound, high: Bound }

pub fn Range.has(self, value: Int) -> Bool { @low <= value <= @high }

pub fn Range.is_empty(self) -> Bool { @low > @high }

pub fn Range.intersection(self, other: Range) -> Range {
  Range { low: max(@low, other.low), high: min(@high, other.high) }
}

// A condition has a range for each of the chart's counters. It can't compare one counter with
// another, which is what lets `overlap` be exact.
pub data Condition { ranges: List<Range> }

// This spells out what a condition means, with none of the code that tests it.
pub spec fn is_met(condition: Condition, values: [Int]) -> Bool {
  values.size == condition.ranges.size
    and every i, range in condition.ranges { range.low <= values[i] and values[i] <= range.high }
}

pub fn Condition.holds(self, values: [Int]) -> Bool {
  claim result == is_met(self, values)

  values.size == @ranges.size and every i in 0..values.size { @ranges[i].has(values[i]) }
}

pub spec fn Condition.excludes(self, other: Condition) -> Bool {
  every values: List<Int> { not (@holds(values) and other.holds(values)) }
}

// Returns values for which both conditions hold, or none if there aren't any.
pub fn Condition.overlap(self, other: Condition) -> List<Int>? {
  claim if result is some(values) { @holds(values) and other.holds(values) }
  claim if result is none { @excludes(other) }

  if @ranges.size != other.ranges.size { return none }
  lowest = List.filled_by(@ranges.size, i => Int(max(@ranges[i].low, other.ranges[i].low)))
  if @holds(lowest) and other.holds(lowest) { lowest } else { none }
}

pub type Change = keep | add(Count) | set(Count)

pub fn Change.apply(self, value: Int) -> Int {
  match self {
    :keep => value
    :add(amount) => value + amount
    :set(new_value) => new_value
  }
}
