// Writes the report that explains why a pair stopped.
import time
import ./chart { Chart, Position, Side }
import ./exchange { Entry, Event }
import ./pair { Pair }
import ./protocol { max_line_size }
import ./referee { Referee, max_unseen }
import ./verdict { Verdict }

// Both machines get `lines`.
pub data Report {
  number: Int,
  headline: Text,
  pair: Text,
  chart: Frozen<Chart>,
  lines: List<Text>,
  quote: Quote?,
}

pub fn Report.new(number: Int, pair: Pair, verdict: Verdict, quote: Quote?) -> Report {
  chart = pair.referee.chart
  headline = "report {number} {Clock.now()} {pair.name} {verdict.summary(chart.value)}"
  Report { number, headline, pair: pair.name, chart, lines: explain(pair, verdict), quote }
}

pub fn Report.with_quote(self) -> List<Text> {
  if @quote is some(refused) { @lines + [refused.text] } else { @lines }
}

// Returns the lines that say why the pair stopped, and what led there. They hold no message that
// wasn't forwarded.
pub fn explain(pair: Pair, verdict: Verdict) -> List<Text> {
  chart = pair.referee.chart.value
  var lines: List<Text> = [
    "stop {verdict.summary(chart)}",
    "pair {pair.name} chart {chart.name} started {pair.start_date}",
    "why {seconds(pair.age())} {reason(verdict, pair.referee)}",
  ]

  if pair.origin() is some(line) { lines.push(line) }
  if pair.exchange.omitted > 0 { lines.push("omitted {pair.exchange.omitted}") }
  for event in pair.exchange.events { lines.push(describe_event(event, chart)) }
  lines
}

fn describe_event(event: Event, chart: Chart) -> Text {
  match event {
    :passed(entry) => describe_entry(entry, chart)
    :away(at, side) => "away {seconds(at)} {chart.sides.of(side)}"
    :back(at, side) => "back {seconds(at)} {chart.sides.of(side)}"
  }
}

fn describe_entry(entry: Entry, chart: Chart) -> Text {
  crossing = if entry.crossed > 0 { " crossed {entry.crossed}" } else { "" }
  sender = "{chart.sides.of(entry.side)} {entry.number} seen {entry.message.seen}{crossing}"
  "passed {seconds(entry.at)} {sender} -> {chart.describe(entry.position)}: {entry.message.body()}"
}

fn reason(verdict: Verdict, referee: Referee) -> Text {
  chart = referee.chart.value
  here = chart.describe(referee.position)
  match verdict {
    :finished => "the conversation ended in {here}"
    :illegal(side, view) => {
      words = chart.choices(view, side).map(move => move.word)
      choices = if words.is_empty() { "nothing" } else { words.join(" or ") }
      "by what it had seen, {chart.sides.of(side)} was in {chart.describe(view)}, "
        + "where it may say {choices}"
    }
    :miscount(side, low, high) =>
      "{chart.sides.of(side)} gave an impossible count, since it had confirmed {low} "
        + "and been sent {high}"
    :collision(side, view) => {
      crossed = referee.views.of(side).unseen.size()
      "{chart.sides.of(side)} spoke legally in {chart.describe(view)}, but crossed {crossed} "
        + "that led to {here}, and the chart doesn't reconcile the two orders"
    }
    :timeout(side, limit) =>
      "{chart.sides.of(side)} owed a move in {here}, within {time.format_duration(limit)} "
        + "of {seconds(referee.moved_at)}"
    :stuck(side) => "{chart.sides.of(side)} owed a move in {here}, where the chart gives it none"
    :backlog(side) =>
      "at least {max_unseen} lines to {chart.sides.of(side)} were unread or unconfirmed"
    :garbled(side) =>
      "{chart.sides.of(side)} sent a line that isn't a valid `say` or `seen` of up to "
        + "{max_line_size} bytes"
    :disconnected(side) => "the connection to {chart.sides.of(side)} was lost in {here}"
    :absent(side, limit) =>
      "the connection to {chart.sides.of(side)} was lost, and it hadn't resumed within "
        + "{time.format_duration(limit)}, in {here}"
    :interrupted => "the relay couldn't go on, in {here}"
    :paused => "the relay was paused when time ran out in {here}"
    :behind(side) =>
      "the relay was too far behind with {chart.sides.of(side)} to tell if it was in time, "
        + "in {here}"
  }
}

fn seconds(at: Duration) -> Text { "{at.seconds()}.{(at.ms() % 1000).zero_pad(3)}s" }

// The line of a report that shows what was refused. The other machine mustn't get it.
pub data Quote { sender: Side, text: Text }

// `token` is the one that the line's sender signed in with.
pub fn Quote.new(pair: Pair, sender: Side, line: [u8], token: Str) -> Quote {
  Quote { sender, text: "refused {seconds(pair.age())}: {shown(line, token)}" }
}

// A controller that restarts may sign in again on the same connection, perhaps with a new token.
// Whoever found a token in the log could speak for its side.
fn shown(line: [u8], token: Str) -> Text {
  if line.words().first() == "hello" { return "hello <hidden>" }
  printable(line.replace(token, "<hidden>"))
}

fn printable(line: [u8]) -> Text {
  var text = ""
  for char in line.utf8_lossy().chars {
    if char.is_unsafe_to_print() { text.add("<{Int(char).hex(2)}>") } else { text.push_char(char) }
  }

  text
}
