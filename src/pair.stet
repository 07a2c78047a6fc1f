// A running pair: its referee, its clock and the record of its exchange.
import ./chart { Chart, Side }
import ./protocol { Message }
import ./referee { Referee }
import ./report { Entry, Exchange, Stop }
import ./verdict { Verdict }

pub type Pair {
  name: Text,
  pub readonly referee: Referee,
  exchange: Exchange = Exchange(),
  started: MonotonicTime,
  start_date: Moment,  // This is only for reports, since the date can be set back or forward.
}

pub fn Pair.new(name: Str, chart: Frozen<Chart>) -> Pair {
  Pair { name, referee: Referee(chart), started: Clock.monotonic(), start_date: Clock.now() }
}

fn Pair.age(self) -> Duration { Clock.monotonic() - @started }

pub fn Pair.deadline(self) -> MonotonicTime? { @started + (try @referee.deadline()) }

pub fn Pair.overdue(self) -> Verdict? { @referee.overdue(@age()) }

// Judges a line from `side`, and returns what there is to forward.
pub fn Pair.hear(edit self, side: Side, line: [u8]) -> Entry? fails Verdict {
  match protocol.parse(line) else fail Verdict.garbled(side) {
    :say(message) => @accept(side, message)
    :seen(count) => {
      @referee.confirm(side, count)
      none
    }
  }
}

fn Pair.accept(edit self, side: Side, message: Message) -> Entry {
  at = @age()
  is_transition = @referee.chart.is_transition(@referee.position, side, message.word)
  crossed = @referee.accept(side, message.seen, message.word, at)
  number = @referee.views.of(side.other()).forwarded()
  entry = Entry { at, side, number, message, crossed, is_transition, position: @referee.position }
  @exchange.record(entry)
  entry
}

// Returns a text such as "offered cases=3 owed by robot".
pub fn Pair.describe(self) -> Text {
  chart = @referee.chart.value
  here = chart.describe(@referee.position)
  limit = chart.limit_at(@referee.position) else return here
  "{here} owed by {chart.sides.of(limit.side)}"
}

pub fn Pair.report(self, verdict: Verdict, refused: [u8]?) -> List<Text> {
  chart = @referee.chart.value
  var lines: List<Text> = [
    "stop {verdict.summary(chart)}",
    "pair {@name} chart {chart.name} started {@start_date}",
  ]

  lines.append(report.explain(Stop { verdict, at: @age(), refused }, @referee, @exchange))
  lines
}
