// What a machine asks to start with as it joins: a chart, and values for any of its counters.
import ./chart { Chart, Counter, Position, are_in_range }
import ./names { is_name }

// A NAME=VALUE from the end of a `join`. It has no value if that's too far from 0 for an Int.
pub data Field { name: Text, value: Int? }

// Returns none unless every word is a field.
pub fn parse_fields(words: [Str]) -> List<Field>? {
  var fields = List<Field>()
  for word in words {
    (name, some(number)) = word.cut('=') else return none
    digits = number.trim_prefix("-")
    is_number = not digits.is_empty() and digits.bytes.all(byte => byte.is_digit())
    if not is_name(name) or not is_number { return none }
    fields.push(Field { name, value: number.to_int() })
  }

  fields
}

pub type FieldError = no_counter(name: Text) | given_twice(name: Text) | out_of_range(Counter)

pub type Opening {
  pub readonly chart: Frozen<Chart>,
  pub readonly values: List<Int?>,  // one for each counter, which is none if it was left out
}
  // No counter starts outside its range.
  claim are_given_in_range(@chart.counters, @values)

// Fails for the first field that's bad.
pub fn Opening.new(chart: Frozen<Chart>, fields: [Field] = []) -> Opening fails FieldError {
  // It's refused exactly when a field names no counter, repeats one or is out of its range.
  claim succeeds == every j in 0..fields.size { is_good(chart.counters, fields, j) }

  // Otherwise it has just the fields' values.
  claim if succeeds {
    identical(result.chart, chart) and are_from(chart.counters, result.values, fields)
  }

  var values: List<Int?> = List.filled(chart.counters.size, none)
  for done, field in fields {
    invariant are_from(chart.counters, values, fields[..done])
    invariant every j in 0..done { is_good(chart.counters, fields, j) }

    index = chart.counters.find_where(counter => counter.name == field.name)
      else fail FieldError.no_counter(field.name)
    if values[index] is not none { fail FieldError.given_twice(field.name) }
    if not (field.value is some(value) and chart.counters[index].range.has(value)) {
      fail FieldError.out_of_range(chart.counters[index])
    }

    values[index] = field.value
  }

  Opening { chart, values }
}

// The value that the first of two openings gives a counter, where the second gives it another.
pub data Disagreement { counter: Text, value: Int }

// Returns an opening with the values that either gives.
pub fn Opening.merge(self, other: Opening) -> Opening fails Disagreement {
  require @chart.counters == other.chart.counters

  claim succeeds == @agrees_with(other)
  claim if succeeds {
    identical(result.chart, @chart) and is_start_for(result.position(), self, other)
  }

  for i, counter in @chart.counters {
    if @values[i] is some(ours) and other.values[i] is some(theirs) and ours != theirs {
      fail Disagreement { counter: counter.name, value: ours }
    }
  }

  values = List.filled_by(@values.size, i => @values[i] else other.values[i])
  Opening { chart: @chart, values }
}

// Returns the first state, with the lowest value for each counter that was left out.
pub fn Opening.position(self) -> Position {
  claim are_in_range(@chart.counters, result.values)

  lowest = @chart.start()
  Position { ..lowest, values: List.filled_by(@values.size, i => @values[i] else lowest.values[i]) }
}

// They give no counter two different values.
pub spec fn Opening.agrees_with(self, other: Opening) -> Bool {
  every i, value in @values {
    if value is some(ours) and other.values.get(i) is some(some(theirs)) { ours == theirs }
  }
}

// `at` is in the first state. It has every value that either machine gave, and otherwise the
// lowest.
pub spec fn is_start_for(at: Position, a: Opening, b: Opening) -> Bool {
  at.state == 0
    and at.values.size == a.values.size
    and at.values.size == b.values.size
    and at.values.size == a.chart.counters.size
    and every i, value in at.values {
      (a.values[i] is none or a.values[i] == value)
        and (b.values[i] is none or b.values[i] == value)
        and if a.values[i] is none and b.values[i] is none {
          value == a.chart.counters[i].range.low
        }
    }
}

spec fn are_given_in_range(counters: [Counter], values: [Int?]) -> Bool {
  values.size == counters.size and every i, counter in counters {
    if values[i] is some(value) { counter.range.low <= value <= counter.range.high }
  }
}

spec fn index_for(counters: [Counter], field: Field) -> Int? {
  counters.find_where(counter => counter.name == field.name)
}

spec fn is_good(counters: [Counter], fields: [Field], at: Int) -> Bool {
  fields.get(at) is some(field)
    and index_for(counters, field) is some(i)
    and every j in 0..at { fields[j].name != field.name }
    and field.value is some(value)
    and counters[i].range.low <= value <= counters[i].range.high
}

// Each field's counter has its value, and no other counter has one.
spec fn are_from(counters: [Counter], values: [Int?], fields: [Field]) -> Bool {
  values.size == counters.size
    and every field in fields {
      index_for(counters, field) is some(i) and values[i] == field.value
    }
    and every i, value in values {
      value is none or any field in fields { index_for(counters, field) == i }
    }
}
