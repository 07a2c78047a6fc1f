// What a machine asks to start with as it joins: a chart, and values for any of its counters.
import ./chart { Chart, Counter, Position }
import ./names { is_name }

// A NAME=VALUE from the end of a `join`. It has no value if that's too far from 0 for an Int.
pub data Field { name: Text, value: Int? }

// Returns none unless every word is a field.
pub fn parse_fields(words: [Str]) -> List<Field>? {
  var fields = List<Field>()
  for word in words {
    (name, some(number)) = word.cut('=') else return none
    digits = number.trim_prefix("-")
    is_number = not digits.is_empty() and digits.bytes.all(byte => byte.is_digit())
    if not is_name(name) or not is_number { return none }
    fields.push(Field { name, value: number.to_int() })
  }

  fields
}

pub type FieldError = no_counter(name: Text) | given_twice(name: Text) | out_of_range(Counter)

pub type Opening {
  pub readonly chart: Frozen<Chart>,
  pub readonly values: List<Int?>,  // one for each counter, which is none if it was left out
}

// Fails for the first field that's bad.
pub fn Opening.new(chart: Frozen<Chart>, fields: [Field] = []) -> Opening fails FieldError {
  var values: List<Int?> = List.filled(chart.counters.size, none)
  for field in fields {
    index = chart.counters.find_where(counter => counter.name == field.name)
      else fail FieldError.no_counter(field.name)
    if values[index] is not none { fail FieldError.given_twice(field.name) }
    if not (field.value is some(value) and chart.counters[index].range.has(value)) {
      fail FieldError.out_of_range(chart.counters[index])
    }

    values[index] = field.value
  }

  Opening { chart, values }
}

// The value that the first of two openings gives a counter, where the second gives it another.
pub data Disagreement { counter: Text, value: Int }

// Returns an opening with the values that either gives.
pub fn Opening.merge(self, other: Opening) -> Opening fails Disagreement {
  require @chart.counters == other.chart.counters

  for i, counter in @chart.counters {
    if @values[i] is some(ours) and other.values[i] is some(theirs) and ours != theirs {
      fail Disagreement { counter: counter.name, value: ours }
    }
  }

  values = List.filled_by(@values.size, i => @values[i] else other.values[i])
  Opening { chart: @chart, values }
}

// Returns the first state, with the lowest value for each counter that was left out.
pub fn Opening.position(self) -> Position {
  lowest = @chart.start()
  Position { ..lowest, values: List.filled_by(@values.size, i => @values[i] else lowest.values[i]) }
}
