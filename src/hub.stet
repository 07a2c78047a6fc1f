// The state that all connections share: who is waiting, who is paired, what each has yet to be
// sent, and the latest reports.
import shared_state { Queue, SharedState, Table, Tx, Visitor }
import tasks
import ./chart { Chart, PerSide, Side }
import ./outbox { Outbox }
import ./pair { Pair }
import ./referee { max_unseen }
import ./report { Entry }
import ./verdict { Verdict }

const max_reports = 1000

// The referee limits what a silent machine can be sent. This limits one that talks without reading.
const max_unsent_lines = 2 * max_unseen

pub shared port Shared = SharedState<Hub>

// A connection's place in a pair. A pair's name is used again after it stops, but an id never is.
pub data Seat { id: Int, pair: Text, side: Side }

const seat_changed = tasks.Notify.new()

// This is woken whenever the seat has been told something, or is given up.
pub fn Seat.news(self) -> tasks.Notify { seat_changed.derive(@id) }

data Waiter { seat: Seat, chart: Frozen<Chart> }
data Pairing { seats: PerSide<Seat>, pair: Pair }
data Report { number: Int, headline: Text, lines: List<Text> }

pub type Hub {
  waiters: Table<Text, Waiter> = Table(),
  pairings: Table<Text, Pairing> = Table(),
  outboxes: Table<Int, Outbox> = Table(),
  reports: Queue<Report> = Queue(),
  last_seat_id: Int = 0,
  last_report_number: Int = 0,
}
  // A seat is kept under its own pair's name and its own side.
  claim every name: Text {
    if @waiters.get(name) is some(waiter) { waiter.seat.pair == name and not @pairings.has(name) }
  }
  claim every name: Text {
    if @pairings.get(name) is some(pairing) {
      pairing.seats.first.pair == name
        and pairing.seats.first.side == :first
        and pairing.seats.second.pair == name
        and pairing.seats.second.side == :second
    }
  }
  // No two machines share an outbox.
  claim every seat: Seat {
    if @is_seated(seat) { seat.id <= @last_seat_id }
  }
  claim every a: Seat {
    every b: Seat {
      if @is_seated(a) and @is_seated(b) and a.id == b.id { a == b }
    }
  }
  // Once a machine has lost its seat, it never gets it back, and is never told anything more.
  claim every pub method {
    every id: Int {
      if (old self).is_retired(id) {
        @is_retired(id) and (not @outboxes.has(id) or @told(id) == (old self).told(id))
      }
    }
  }

// Returns every line that has been put in the outbox with this id.
spec fn Hub.told(self, id: Int) -> [Text] {
  outbox = @outboxes.get(id) else return []
  outbox.history
}

// Every outbox but these two is as it was.
spec fn Hub.has_only_told(self, was: Hub, seats: PerSide<Seat>) -> Bool {
  every id: Int {
    id == seats.first.id
      or id == seats.second.id
      or identical(@outboxes.get(id), was.outboxes.get(id))
  }
}

spec fn Hub.is_retired(self, id: Int) -> Bool {
  id <= @last_seat_id and every seat: Seat { not (@is_seated(seat) and seat.id == id) }
}

fn Hub.visit_tables(edit self, edit visitor: Visitor) {
  @waiters.visit(edit visitor)
  @pairings.visit(edit visitor)
  @reports.visit(edit visitor)
  @outboxes.visit_with_rows(edit visitor, Outbox.visit_tables)
}

pub fn new() -> SharedState<Hub> { shared_state.new(Hub {}, Hub.visit_tables) }

pub type JoinError = taken | other_chart(Text)

// Seats a machine, and starts the pair if the other side is already waiting.
pub fn Hub.join(edit self, edit tx: Tx, name: Str, chart: Frozen<Chart>, side: Side) -> Seat
    fails JoinError {
  if @pairings.has(name) { fail JoinError.taken }
  @last_seat_id += 1
  seat = Seat { id: @last_seat_id, pair: name, side }
  @outboxes.put(seat.id, Outbox())

  waiter = @waiters.get(name) else {
    @waiters.put(name, Waiter { seat, chart })
    @tell(edit tx, seat, "waiting")
    return seat
  }

  if waiter.chart.name != chart.name { fail JoinError.other_chart(waiter.chart.name) }
  if waiter.seat.side == side { fail JoinError.taken }
  seats = match side {
    :first => PerSide { first: seat, second: waiter.seat }
    :second => PerSide { first: waiter.seat, second: seat }
  }

  @waiters.remove(name)
  @pairings.put(name, Pairing { seats, pair: Pair(name, chart) })
  @tell_both(edit tx, seats, "start {chart.describe(chart.start())}")
  seat
}

pub fn Hub.is_seated(self, seat: Seat) -> Bool { @is_waiting(seat) or @is_paired(seat) }

pub fn Hub.is_waiting(self, seat: Seat) -> Bool { @waiters.get(seat.pair)?.seat == seat }

fn Hub.is_paired(self, seat: Seat) -> Bool {
  @pairings.get(seat.pair) is some(pairing) and pairing.seats.of(seat.side) == seat
}

pub fn Hub.deadline(self, seat: Seat) -> MonotonicTime? {
  if @is_paired(seat) { @pairings.at(seat.pair).pair.deadline() } else { none }
}

// Stops the seat's pair if its time has run out. This also comes before any other event, so that a
// verdict doesn't depend on how promptly a timer fires.
pub fn Hub.check_clock(edit self, edit tx: Tx, seat: Seat) {
  if not @is_paired(seat) { return }
  verdict = @pairings.at(seat.pair).pair.overdue() else return
  @stop(edit tx, seat.pair, verdict)
}

// Handles a line from a seated machine. It's dropped if the pair has stopped.
pub fn Hub.hear(edit self, edit tx: Tx, seat: Seat, line: [u8]) {
  @check_clock(edit tx, seat)
  if @is_waiting(seat) {
    @waiters.remove(seat.pair)
    @tell(edit tx, seat, "error wait for start")
  } else if @is_paired(seat) {
    @relay(edit tx, seat, line)
  }
}

fn Hub.relay(edit self, edit tx: Tx, seat: Seat, line: [u8]) {
  proved require @is_paired(seat)

  claim @has_only_told(old self, (old @pairings).at(seat.pair).seats)
  claim every other: Seat { if @is_seated(other) { (old self).is_seated(other) } }

  if @outboxes.at(seat.id).size() >= max_unsent_lines {
    return @stop(edit tx, seat.pair, :backlog(seat.side), refused: line)
  }

  edit pair = @pairings.at_to_edit(seat.pair).pair
  heard = pair.hear(seat.side, line) catch verdict {
    return @stop(edit tx, seat.pair, verdict, refused: line)
  }

  has_ended = pair.referee.has_ended()
  if heard is some(entry) { @forward(edit tx, seat.pair, entry) }
  if has_ended { @stop(edit tx, seat.pair, :finished) }
}

fn Hub.forward(edit self, edit tx: Tx, name: Str, entry: Entry) {
  seats = copy @pairings.at(name).seats
  Entry { side, number, message, crossed, .. } = entry
  receipt = if crossed == 0 { "ok {number}" } else { "ok {number} crossed {crossed}" }
  @tell(edit tx, seats.of(side.other()), "msg {number} {message.seen} {message.body()}")
  @tell(edit tx, seats.of(side), receipt)
}

// Gives up a seat, and stops its pair with `verdict`. A second call does nothing.
pub fn Hub.withdraw(edit self, edit tx: Tx, seat: Seat, verdict: Verdict) {
  @check_clock(edit tx, seat)
  if @is_waiting(seat) { @waiters.remove(seat.pair) }
  if @is_paired(seat) { @stop(edit tx, seat.pair, verdict) }
  tx.wake_all(seat.news())
}

// Forgets a seat whose connection is over. If its pair is still running, the relay itself ended
// the connection, so neither machine is blamed.
pub fn Hub.leave(edit self, edit tx: Tx, seat: Seat) {
  @withdraw(edit tx, seat, :interrupted)
  @outboxes.remove(seat.id)
}

fn Hub.stop(edit self, edit tx: Tx, name: Str, verdict: Verdict, refused: [u8]? = none) {
  proved require @pairings.has(name)

  spec both = (old @pairings).at(name).seats
  claim @is_retired(both.first.id) and @is_retired(both.second.id)

  // Both machines are told the whole report on this verdict, and then `end`.
  claim any Pair.report(_, reported, _) returned report {
    reported == verdict
      and @told(both.first.id) == (old self).told(both.first.id) + report + ["end"]
      and @told(both.second.id) == (old self).told(both.second.id) + report + ["end"]
  }

  claim @has_only_told(old self, both)
  claim every seat: Seat {
    @is_seated(seat) == ((old self).is_seated(seat) and seat.pair != name)
  }

  claim every other: Text {
    other == name or identical(@pairings.get(other), (old @pairings).get(other))
  }

  Pairing { seats, pair } = copy @pairings.at(name)
  @pairings.remove(name)
  lines = pair.report(verdict, refused)
  @last_report_number += 1
  number = @last_report_number
  for index, line in lines {
    invariant @has_only_told(old self, seats)
    invariant @told(seats.first.id) == (old self).told(seats.first.id) + lines[..index]
    invariant @told(seats.second.id) == (old self).told(seats.second.id) + lines[..index]

    @tell_both(edit tx, seats, line)
    tx.log_after_commit("report {number}: {line}")
  }

  @tell_both(edit tx, seats, "end")

  headline = "report {number} {Clock.now()} {name} {verdict.summary(pair.referee.chart.value)}"
  @reports.push_back(Report { number, headline, lines })
  if @reports.size() > max_reports { @reports.pop_front() }
}

fn Hub.tell_both(edit self, edit tx: Tx, seats: PerSide<Seat>, line: Str) {
  @tell(edit tx, seats.first, line)
  @tell(edit tx, seats.second, line)
}

fn Hub.tell(edit self, edit tx: Tx, seat: Seat, line: Str) {
  claim @told(seat.id) == (old self).told(seat.id) + [line]
  claim every id: Int {
    id == seat.id or identical(@outboxes.get(id), (old @outboxes).get(id))
  }

  @outboxes.at_to_edit(seat.id).add(line)
  tx.wake_all(seat.news())
}

pub fn Hub.has_output(self, seat: Seat) -> Bool {
  @outboxes.at(seat.id).size() > 0 or not @is_seated(seat)
}

// If `is_last` is set, the connection ends after the text.
pub data Output { text: Text, is_last: Bool }

pub fn Hub.take_output(edit self, seat: Seat) -> Output {
  text = @outboxes.at_to_edit(seat.id).take_text()
  Output { text, is_last: not @is_seated(seat) }
}

pub fn Hub.describe_pairs(self) -> List<Text> {
  var lines = List<Text>()
  @pairings.each((name, pairing) => lines.push("running {name} in {pairing.pair.describe()}"))
  @waiters.each((name, waiter) => {
    lines.push("waiting {name} for {waiter.chart.sides.of(waiter.seat.side.other())}")
  })

  lines.sorted()
}

pub fn Hub.headlines(self) -> List<Text> {
  var lines = List<Text>()
  @reports.each(report => lines.push(report.headline))
  lines
}

pub fn Hub.report(self, number: Int) -> List<Text>? {
  require number >= 0

  @reports.get(number - (try @reports.first()).number)?.lines
}
