// The lines that follow these are numbered from 5.
const header = "chart c\nsides a b\ncounter n from 0 to 3\nstate s\n"

fn verdict_on(text: Str) -> Text {
  _ = parse(text) catch refusal { return "{refusal}" }
  "accepted"
}

test "moves test and change the counters, and may name a later state" {
  chart = parse("""
    # A comment, and then a blank line.

    chart c
    sides a b
    counter n from -1 to 1
    counter m from 5 to 9
    state s
      a says up -> s with n += 1 and m = 9  # The range stops this at 1.
      a says hum
      b says out if n >= 1 and m > 8 -> done with m -= 2
    end done
    """)

  var at = chart.start()
  expect chart.describe(at) == "s n=-1 m=5"
  expect chart.step(at, :first, "hum") == at
  expect chart.step(at, :second, "out") is none
  for _ in 0..2 {
    at = chart.step(at, :first, "up") else panic("up was refused")
  }

  expect chart.step(at, :first, "up") is none
  at = chart.step(at, :second, "out") else panic("out was refused")
  expect chart.describe(at) == "done n=1 m=7"
}

expect verdict_on(header + "a says x if n <= 2 -> s\na says x if n > 1")
  == "line 6: ambiguous with line 5, since both apply in s n=2"

expect verdict_on(header + "a says x -> s with n += 1\na says x if n == 3") == "accepted"

test "two time limits can't apply at once" {
  start = header + "a says x -> s\nb says x -> s\na owes within 1s if n < 2\n"
  expect verdict_on(start + "b owes within 1s if n >= 2") == "accepted"
  expect verdict_on(start + "b owes within 1s if n >= 1")
    == "line 8: ambiguous with line 7, since both apply in s n=1"
}

fn compares(value: Int, operator: Str, number: Int) -> Bool {
  (operator.has('<') and value < number)
    or (operator.has('=') and value == number)
    or (operator.has('>') and value > number)
}

test "two conditions are ambiguous exactly when some value meets both" {
  operators = ["<", "<=", "==", ">=", ">"]
  for first in operators {
    for second in operators {
      for (x, y) in [(1, 1), (1, 2), (2, 1), (2, 2)] {
        shared = [0, 1, 2, 3].first_where(n => compares(n, first, x) and compares(n, second, y))
        expected = shared.map(n => "line 6: ambiguous with line 5, since both apply in s n={n}")
        text = header + "a says x if n {first} {x}\na says x if n {second} {y}"
        expect verdict_on(text) == (expected else "accepted")
      }
    }
  }
}

test "a move applies when its test holds and its change stays in range, and does just that" {
  operator = each("<", "<=", "==", ">=", ">")
  for (change, outcomes) in [
    ("n += 1", [1, 2, 3, 4]),
    ("n += -1", [-1, 0, 1, 2]),
    ("n -= 2", [-2, -1, 0, 1]),
    ("n = 3", [3, 3, 3, 3]),
  ] {
    for number in 0..=3 {
      legal = [0, 1, 2, 3].filter(n => compares(n, operator, number) and 0 <= outcomes[n] <= 3)
      text = header + "a says x if n {operator} {number} -> e with {change}\nend e"
      expect (verdict_on(text) == "accepted") == not legal.is_empty()
      if legal.is_empty() { continue }

      chart = parse(text)
      for n in 0..=3 {
        next = chart.step(Position { state: 0, values: [n] }, :first, "x")
        expect (next is not none) == legal.has(n)
        if next is some(at) { expect chart.describe(at) == "e n={outcomes[n]}" }
      }
    }
  }
}

test "every test in a condition has to hold, even two of one counter" {
  first = each("<", "<=", "==", ">=", ">")
  second = each("<", "<=", "==", ">=", ">")
  for (x, y) in [(1, 1), (1, 2), (2, 1)] {
    legal = [0, 1, 2, 3].filter(n => compares(n, first, x) and compares(n, second, y))
    text = header + "a says x if n {first} {x} and n {second} {y}"
    if legal.is_empty() {
      expect verdict_on(text) == "line 5: n can never meet this condition"
    } else {
      chart = parse(text)
      expect legal == [0, 1, 2, 3].filter(
        n => chart.step(Position { state: 0, values: [n] }, :first, "x") is not none
      )
    }
  }
}

test "a mistake in a state is refused with its line" {
  for (body, why) in [
    ("a sez x", "expected `SIDE says WORD` or `SIDE owes within TIME`"),
    ("a owes within 5", "expected a time like 500ms or 2s, and not `5`"),
    ("a owes within 320255974h", "expected a time like 500ms or 2s, and not `320255974h`"),
    ("a owes within 2000000000h", "expected a time like 500ms or 2s, and not `2000000000h`"),
    ("a owes within 0s", "a time limit has to be more than 0"),
    (
      "a owes within 1s\na says x\nb says x -> s",
      "that side has no move with a `->` to meet this limit",
    ),
    ("c says x", "there's no side named c"),
    ("a says x!", "a name has only letters, digits, _ and -, unlike `x!`"),
    ("a says x with n += 1", "didn't expect `with`"),
    ("a says x if", "expected a test like `cases < 12`"),
    ("a says x if n < 1 and", "expected a test like `cases < 12`"),
    ("a says x if m < 1", "there's no counter named m"),
    ("a says x if n != 1", "expected <, <=, ==, >= or >, and not `!=`"),
    ("a says x if n > 3", "n can never meet this condition"),
    (
      "a says x if n < 1000000001",
      "expected a whole number within a billion of 0, and not `1000000001`",
    ),
    ("a says x ->", "expected `-> STATE` or `-> STATE with CHANGES`"),
    ("a says x -> t", "there's no state named t"),
    ("a says x -> s with", "expected a change like `cases += 1`"),
    ("a says x -> s with n = 4", "4 is outside the range of n"),
    ("a says x -> s with n *= 2", "expected =, += or -=, and not `*=`"),
    ("a says x -> s with n = 1 and n += 1", "n is changed twice"),
    ("a says x if n == 0 -> s with n -= 1", "this would always take a counter out of its range"),
    ("state s", "there's already a state named s"),
  ] {
    expect verdict_on(header + body) == "line 5: {why}"
  }
}

test "a mistake in the outline is refused" {
  sides = "chart c\nsides a b\n"
  counter = "counter n from 0 to 1\n"
  for (text, why) in [
    ("", "a chart begins with `chart NAME` and `sides NAME NAME`"),
    ("chart\nsides a b", "a chart begins with `chart NAME` and `sides NAME NAME`"),
    ("chart c\nsides a", "a chart begins with `chart NAME` and `sides NAME NAME`"),
    ("chart c\nsides a a", "line 2: the two sides need different names"),
    (sides, "a chart has to start with a state that isn't an end"),
    (sides + "end e", "a chart has to start with a state that isn't an end"),
    (sides + "a says x", "line 3: expected `counter NAME from LOW to HIGH` or `state NAME`"),
    (sides + "counter n from 1 to 0", "line 3: 1 is above 0"),
    (sides + counter + counter, "line 4: there's already a counter named n"),
    (header, "line 4: nothing can be said here. To end a conversation, write `end NAME`"),
    (header + "a says x\nend e\na says y -> s", "line 7: no move can lead out of an end"),
  ] {
    expect verdict_on(text) == why
  }
}

test "a chart may say how long a side can be away, before or after its counters" {
  (lines, allowed): (Text, Duration?) = each(
    ("resume within 3s\ncounter n from 0 to 1", 3s),
    ("counter n from 0 to 1\nresume within 250ms", 250ms),
    ("counter n from 0 to 1", none),
  )
  chart = parse("chart c\nsides resume b\n{lines}\nstate s\nresume says x")
  expect chart.resume_within == allowed and chart.counters.size == 1
}

test "a `resume` line that's wrong, repeated or out of place is refused" {
  for (lines, why) in [
    ("resume within 0s", "line 3: a time limit has to be more than 0"),
    ("resume within 3", "line 3: expected a time like 500ms or 2s, and not `3`"),
    ("resume 3s", "line 3: expected `resume within TIME`"),
    ("resume within 3s if n < 1", "line 3: expected `resume within TIME`"),
    ("resume within 3s\nresume within 3s", "line 4: there's already a `resume` line"),
    ("state t\nresume within 3s", "line 4: expected `SIDE says WORD` or `SIDE owes within TIME`"),
  ] {
    expect verdict_on("chart c\nsides a b\n{lines}\nstate s\na says x") == why
  }
}

const vocabulary: List<Text> = [
  "if n", "and n", "-> s", "with n", "< 1000000000", "> -1000000000", "== 1", "+= 1000000000",
  "-= 1", "= 2", "and", "->", "\na says x", "\nb says x", "\nstate t", "\nend e",
]

test "any jumble of a chart's words is accepted or refused, with no panic" (picks: List<u8>) {
  jumble = picks.map(pick => vocabulary[Int(pick) % vocabulary.size]).join(" ")
  _ = verdict_on("{header}a says x {jumble}")
}
