import ./chart_text

const tilting = """
  chart tilting
  sides conveyor robot
  counter cases from 0 to 12
  counter tilt from -3 to 3
  state idle
    robot says status
  """

fn opening_with(text: Str) -> Opening {
  fields = parse_fields(text.words().list()) else panic("a field is malformed")
  Opening(Frozen.of(chart_text.parse(tilting)), fields)
}

fn Opening.describe(self) -> Text { @chart.describe(@position()) }

expect opening_with("").describe() == "idle cases=0 tilt=-3"
expect opening_with("tilt=3 cases=12").describe() == "idle cases=12 tilt=3"
expect opening_with("tilt=-3 cases=-0").values == [0, -3]
expect opening_with("tilt=-{"0".repeat(900)}2").values == [none, -2]

test "a field is a name, an equals sign and digits, perhaps after a minus" {
  word = each("n", "n=", "=7", "=", "n=-", "n=+7", "n=--7", "n=7-", "n=7=7", "n=1_0", "n=٧", "é=7")
  expect parse_fields(["cases=7", word]) is none
}

test "a value is out of range however many digits it has" {
  digits = each("4", "9223372036854775808", "18446744073709551617", "9".repeat(900))
  expect opening_with("tilt={each("", "-")}{digits}") fails :out_of_range(Counter {
    name: "tilt",
    ..,
  })
}

test "the first bad field decides, and a repeat comes before its range" {
  expect opening_with("tilt=0 Cases=1 tilt=0") fails :no_counter("Cases")
  expect opening_with("cases=0 tilt=0 cases=13 layers=1") fails :given_twice("cases")
  expect opening_with("cases=13 cases=7") fails :out_of_range(Counter { name: "cases", .. })
  expect opening_with("tilt=4 cases=13") fails :out_of_range(Counter { name: "tilt", .. })
}

test "two openings disagree on the first of the chart's counters that they give different values" {
  waiting = opening_with("tilt=1 cases=7")
  expect waiting.merge(opening_with("tilt=2 cases=0")) fails Disagreement {
    counter: "cases",
    value: 7,
  }

  expect waiting.merge(opening_with("cases=07 tilt=2")) fails Disagreement {
    counter: "tilt",
    value: 1,
  }
}
