// Keeps a pair's recent exchange, and writes the report that explains why it stopped.
import time
import ./chart { Chart, Position, Side }
import ./protocol { Message, max_line_size }
import ./referee { Referee, max_unseen }
import ./verdict { Verdict }

const max_events_of_a_kind = 50

// A message that was forwarded, and the position that it led to.
pub data Entry {
  at: Duration,
  side: Side,
  number: Int,
  message: Message,
  crossed: Size,
  is_transition: Bool,
  position: Position,
}

// Returns the line that the message's receiver gets.
pub fn Entry.delivery(self) -> Text { "msg {@number} {@message.seen} {@message.body()}" }

pub type Event = passed(Entry) | away(at: Duration, side: Side) | back(at: Duration, side: Side)

// Any other event counts as a remark.
fn Event.is_transition(self) -> Bool { self is :passed(entry) and entry.is_transition }

// The events are Frozen because each change to a pair copies this list.
pub type Exchange { events: List<Frozen<Event>> = [], omitted: Int = 0 }
  // However long a pair runs, its record has at most 50 transitions and 50 remarks.
  claim @events.count(kept => kept.is_transition()) <= 50
  claim @events.count(kept => not kept.is_transition()) <= 50

pub fn Exchange.new() -> Exchange { Exchange {} }

// Transitions and remarks are limited separately, so that heartbeats can't push out the messages
// that led to a stop.
pub fn Exchange.record(edit self, event: Event) {
  // The event goes last, and the others keep their order. One is dropped only if there were 50 of
  // this kind. It's the oldest of those, and it's counted.
  spec all = old @events + [Frozen.of(event)]
  spec is_full = (old @events).count(kept => kept.is_transition() == event.is_transition()) == 50
  claim if is_full {
    all.find_where(kept => kept.is_transition() == event.is_transition()) is some(oldest)
      and @events == all.without(oldest)
      and @omitted == old @omitted + 1
  } else {
    @events == all and @omitted == old @omitted
  }

  @events.push(Frozen.of(event))
  if @events.count(kept => kept.is_transition() == event.is_transition()) > max_events_of_a_kind {
    oldest = @events.find_where(kept => kept.is_transition() == event.is_transition())
      else panic("an event of this kind was just added")
    _ = @events.remove(oldest)
    @omitted += 1
  }
}

// Returns the lines of a report that say why the pair stopped, and what led there.
pub fn explain(verdict: Verdict, at: Duration, referee: Referee, exchange: Exchange) -> List<Text> {
  chart = referee.chart.value
  var lines: List<Text> = ["why {seconds(at)} {reason(verdict, referee)}"]
  if origin(referee) is some(line) { lines.push(line) }
  if exchange.omitted > 0 { lines.push("omitted {exchange.omitted}") }
  for event in exchange.events { lines.push(event.describe(chart)) }
  lines
}

// Returns a text such as "from idle cases=7", unless the pair started with the lowest values.
pub fn origin(referee: Referee) -> Text? {
  chart = referee.chart.value
  if referee.start.value == chart.start() { return none }
  "from {chart.describe(referee.start.value)}"
}

fn Event.describe(self, chart: Chart) -> Text {
  match self {
    :passed(entry) => entry.describe(chart)
    :away(at, side) => "away {seconds(at)} {chart.sides.of(side)}"
    :back(at, side) => "back {seconds(at)} {chart.sides.of(side)}"
  }
}

fn Entry.describe(self, chart: Chart) -> Text {
  crossing = if @crossed > 0 { " crossed {@crossed}" } else { "" }
  sender = "{chart.sides.of(@side)} {@number} seen {@message.seen}{crossing}"
  "passed {seconds(@at)} {sender} -> {chart.describe(@position)}: {@message.body()}"
}

fn reason(verdict: Verdict, referee: Referee) -> Text {
  chart = referee.chart.value
  here = chart.describe(referee.position)
  match verdict {
    :finished => "the conversation ended in {here}"
    :illegal(side, view) => {
      words = chart.choices(view, side).map(move => move.word)
      choices = if words.is_empty() { "nothing" } else { words.join(" or ") }
      "by what it had seen, {chart.sides.of(side)} was in {chart.describe(view)}, "
        + "where it may say {choices}"
    }
    :miscount(side, low, high) =>
      "{chart.sides.of(side)} gave an impossible count, since it had confirmed {low} "
        + "and been sent {high}"
    :collision(side, view) => {
      crossed = referee.views.of(side).unseen.size()
      "{chart.sides.of(side)} spoke legally in {chart.describe(view)}, but crossed {crossed} "
        + "that led to {here}, and the chart doesn't reconcile the two orders"
    }
    :timeout(side, limit) =>
      "{chart.sides.of(side)} owed a move in {here}, within {time.format_duration(limit)} "
        + "of {seconds(referee.moved_at)}"
    :stuck(side) => "{chart.sides.of(side)} owed a move in {here}, where the chart gives it none"
    :backlog(side) =>
      "at least {max_unseen} lines to {chart.sides.of(side)} were unread or unconfirmed"
    :garbled(side) =>
      "{chart.sides.of(side)} sent a line that isn't a valid `say` or `seen` of up to "
        + "{max_line_size} bytes"
    :disconnected(side) => "the connection to {chart.sides.of(side)} was lost in {here}"
    :absent(side, limit) =>
      "the connection to {chart.sides.of(side)} was lost, and it hadn't resumed within "
        + "{time.format_duration(limit)}, in {here}"
    :interrupted => "the relay couldn't go on, in {here}"
    :paused => "the relay was paused when time ran out in {here}"
    :behind(side) =>
      "the relay was too far behind with {chart.sides.of(side)} to tell if it was in time, "
        + "in {here}"
  }
}

fn seconds(at: Duration) -> Text { "{at.seconds()}.{(at.ms() % 1000).zero_pad(3)}s" }

// `token` is the one that the line's sender signed in with.
pub fn quote(line: [u8], token: Str, at: Duration) -> Text {
  "refused {seconds(at)}: {shown(line, token)}"
}

// A controller that restarts may sign in again on the same connection, perhaps with a new token.
// Whoever found a token in the log could speak for its side.
fn shown(line: [u8], token: Str) -> Text {
  if line.words().first() == "hello" { return "hello <hidden>" }
  printable(line.replace(token, "<hidden>"))
}

fn printable(line: [u8]) -> Text {
  var text = ""
  for char in line.utf8_lossy().chars {
    if char.is_unsafe_to_print() { text.add("<{Int(char).hex(2)}>") } else { text.push_char(char) }
  }

  text
}
