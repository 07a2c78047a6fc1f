// The state that all connections share: who is waiting, who is paired, what each has yet to be
// sent, and the latest reports.
part hub/forwarding, hub/listings, hub/reserves, hub/resuming

import shared_state { Queue, SharedState, Table, Tx, Visitor }
import tasks
import ./archive { Archive }
import ./chart { Chart, PerSide, Side }
import ./exchange { Entry }
import ./opening { Disagreement, Opening, is_start_for }
import ./outbox { Outbox }
import ./pair { Pair }
import ./protocol
import ./pulse { Pulse }
import ./referee { max_unseen }
import ./report { Quote, Report }
import ./verdict { Verdict }

pub shared port Shared = SharedState<Hub>

// A connection's place in a pair, or that of the stand-in for a side that's away. A pair's name is
// used again after it stops, but an id never is.
pub data Seat { id: Int, pair: Text, side: Side }

const seat_changed = tasks.Notify.new()
pub const vacancy_added = tasks.Notify.new()

// This is woken whenever the seat has been told something, or is given up.
pub fn Seat.news(self) -> tasks.Notify { seat_changed.derive(@id) }

data Waiter { seat: Seat, opening: Opening }
data Pairing { seats: PerSide<Seat>, pair: Pair }

pub type Hub {
  waiters: Table<Text, Waiter> = Table(),
  pairings: Table<Text, Pairing> = Table(),
  outboxes: Table<Int, Outbox> = Table(),
  vacancies: Queue<Seat> = Queue(),  // These seats have yet to get their stand-ins.
  archive: Archive = Archive(),
  last_seat_id: Int = 0,
  last_report: ProofOnly<List<Text>> = proof_only([]),
  last_quote: ProofOnly<Quote?> = proof_only(none),
}
  // A seat is kept under its own pair's name and its own side.
  claim every name: Text {
    if @waiters.get(name) is some(waiter) { waiter.seat.pair == name and not @pairings.has(name) }
  }
  claim every name: Text {
    if @pairings.get(name) is some(pairing) {
      pairing.seats.first.pair == name
        and pairing.seats.first.side == :first
        and pairing.seats.second.pair == name
        and pairing.seats.second.side == :second
    }
  }
  // No two machines share an outbox.
  claim every seat: Seat {
    if @is_seated(seat) { seat.id <= @last_seat_id }
  }
  claim every a: Seat {
    every b: Seat {
      if @is_seated(a) and @is_seated(b) and a.id == b.id { a == b }
    }
  }
  // Once a machine has lost its seat, it never gets it back, and is never told anything more.
  claim every pub method {
    every id: Int {
      if (old self).is_retired(id) {
        @is_retired(id) and (not @outboxes.has(id) or @told(id) == (old self).told(id))
      }
    }
  }
  // Nothing changes the values that a machine is waiting with.
  claim every pub method {
    every name: Text {
      if @waiters.get(name) is some(now) and (old @waiters).get(name) is some(was) {
        identical(now, was)
      }
    }
  }
  // Only `hear` moves a pair on or forwards anything. Any other event can at most stop it, or note
  // that a side has come or gone, or that the relay has caught up with it.
  claim every pub method except [hear] {
    every seat: Seat {
      if (old self).is_paired(seat) {
        (not @outboxes.has(seat.id)
            or @has_told(old self, seat, [])
            or @has_superseded(old self, seat))
          and (not @pairings.has(seat.pair) or @has_not_moved(old self, seat.pair))
      }
    }
  }

fn Hub.visit_tables(edit self, edit visitor: Visitor) {
  @waiters.visit(edit visitor)
  @pairings.visit_with_rows(edit visitor, Pairing.visit_tables)
  @vacancies.visit(edit visitor)
  @archive.visit_tables(edit visitor)
  @outboxes.visit_with_rows(edit visitor, Outbox.visit_tables)
}

fn Pairing.visit_tables(edit self, edit visitor: Visitor) { @pair.visit_tables(edit visitor) }

pub fn new() -> SharedState<Hub> { shared_state.new(Hub {}, Hub.visit_tables) }

pub type JoinError = taken | other_chart(Text) | other_value(Disagreement)

// Seats a machine, and starts the pair if the other side is already waiting.
pub fn Hub.join(edit self, edit tx: Tx, name: Str, opening: Opening, side: Side) -> Seat
    fails JoinError {
  claim if succeeds {
    result.pair == name and result.side == side and @is_seated(result)
  }

  // It's refused only if its side is taken, or the other side asked for another chart or value.
  claim succeeds == match (old @waiters).get(name) {
    some(other) => other.seat.side != side
      and other.opening.chart.name == opening.chart.name
      and other.opening.agrees_with(opening)
    none => not (old @pairings).has(name)
  }

  claim if succeeds and (old @waiters).get(name) is some(other) {
    @is_paired(other.seat) and @is_paired(result)
  }

  // Both are judged from one position, which has every value that either gave.
  claim if succeeds and (old @waiters).get(name) is some(other) {
    @pairings.get(name) is some(now)
      and is_start_for(now.pair.referee.position, other.opening, opening)
      and every either: Side {
        now.pair.referee.views.of(either).position == now.pair.referee.position
      }
  }

  // A machine that waits has only its own values.
  claim if succeeds and not (old @waiters).has(name) {
    @waiters.get(name) is some(now) and identical(now.opening, opening)
  }

  if @pairings.has(name) { fail JoinError.taken }
  @last_seat_id += 1
  seat = Seat { id: @last_seat_id, pair: name, side }
  @outboxes.put(seat.id, Outbox())

  waiter = @waiters.get(name) else {
    @waiters.put(name, Waiter { seat, opening })
    @tell(edit tx, seat, "waiting")
    return seat
  }

  chart = waiter.opening.chart
  if chart.name != opening.chart.name { fail JoinError.other_chart(chart.name) }
  if waiter.seat.side == side { fail JoinError.taken }

  // If the two started apart, a message that's legal for one could be illegal for the other.
  agreed = waiter.opening.merge(opening) catch e { fail JoinError.other_value(e) }
  seats = match side {
    :first => PerSide { first: seat, second: waiter.seat }
    :second => PerSide { first: waiter.seat, second: seat }
  }

  @waiters.remove(name)
  @pairings.put(name, Pairing { seats, pair: Pair(name, agreed) })
  @tell_both(edit tx, seats, "start {chart.describe(agreed.position())}")
  seat
}

pub fn Hub.is_seated(self, seat: Seat) -> Bool { @is_waiting(seat) or @is_paired(seat) }

pub fn Hub.is_waiting(self, seat: Seat) -> Bool { @waiters.get(seat.pair)?.seat == seat }

fn Hub.is_paired(self, seat: Seat) -> Bool {
  @pairings.get(seat.pair) is some(pairing) and pairing.seats.of(seat.side) == seat
}

// A side that's done keeps its seat until its pair stops, but nothing that it sends matters.
pub fn Hub.is_heard(self, seat: Seat) -> Bool {
  claim result
    == (@is_waiting(seat)
      or (@pairing_of(seat) is some(pairing) and not pairing.pair.has_said_all(seat.side)))

  @is_waiting(seat) or (@is_paired(seat) and not @pairings.at(seat.pair).pair.is_done(seat.side))
}

pub fn Hub.deadline(self, seat: Seat) -> MonotonicTime? {
  claim if @is_paired(seat) { Pair.deadline returned result } else { result is none }

  if @is_paired(seat) { @pairings.at(seat.pair).pair.deadline() } else { none }
}

pub fn Hub.catch_up_time(self, seat: Seat) -> MonotonicTime? {
  if @is_paired(seat) { @pairings.at(seat.pair).pair.catch_up_time(seat.side) } else { none }
}

// Notes that all that had reached the relay for this seat by `time` has been judged.
pub fn Hub.catch_up(edit self, seat: Seat, time: MonotonicTime) {
  claim before Pair.catch_up(_, side, noted) {
    (old self).is_paired(seat) and side == seat.side and noted == time
  }

  if @is_paired(seat) {
    @pairings.at_to_edit(seat.pair).pair.catch_up(seat.side, time)
  }
}

// Stops the seat's pair if its time has run out, or the relay is shutting down. This also comes
// before any other event, so that a verdict doesn't depend on how promptly a timer fires.
pub fn Hub.check_clock(edit self, edit tx: Tx, seat: Seat, pulse: Pulse) {
  claim (Pair.overdue called) == (old self).is_paired(seat)
  claim if not (old self).is_paired(seat) { identical(self, old self) }
  claim if Pair.overdue returned some(_) {
    @has_stopped(old self, seat.pair)
  } else {
    identical(self, old self)
  }

  if not @is_paired(seat) { return }
  verdict = @pairings.at(seat.pair).pair.overdue(pulse) else return
  @stop(edit tx, seat.pair, verdict)
}

// Gives up a seat, and stops its pair with `verdict`. But a pair that has reached an end may go on
// waiting for its other side, and then the seat is kept until it stops. And a pair whose chart lets
// a side be away goes on after a lost connection, with a new seat for a stand-in.
pub fn Hub.withdraw(edit self, edit tx: Tx, seat: Seat, verdict: Verdict, pulse: Pulse) {
  claim @is_seated(seat) == (Pair.withdraw returned none and not (Hub.reseat called))
  claim if verdict.blamed() is none { not @is_seated(seat) }
  claim if @pairing_of(seat) is some(now) { not now.pair.is_all_said() }
  claim if (old self).is_paired(seat) and not (Pair.withdraw returned none) {
    @has_stopped(old self, seat.pair)
  }

  // A pair goes on without this seat exactly when its side is away.
  claim if Pair.withdraw returned none {
    @pairings.get(seat.pair) is some(now) and @is_paired(seat) != now.pair.is_away(seat.side)
  }

  // The pair decides what comes of the verdict, unless a deadline had passed.
  claim before Hub.stop(_, _, _, reported, _) {
    Pair.overdue returned some(reported)
      or (Pair.overdue returned none
        and Pair.withdraw(_, seat.side, verdict) returned some(reported))
  }

  // A seat that isn't paired costs no other machine its place, even one with the same pair's name.
  claim if not (old self).is_paired(seat) {
    every other: Seat {
      other == seat or @is_seated(other) == (old self).is_seated(other)
    }
  }

  @check_clock(edit tx, seat, pulse)
  if @is_waiting(seat) { @waiters.remove(seat.pair) }
  if @is_paired(seat) {
    outcome = @pairings.at_to_edit(seat.pair).pair.withdraw(seat.side, verdict)
    if outcome is some(reported) {
      @stop(edit tx, seat.pair, reported)
    } else if @pairings.at(seat.pair).pair.is_away(seat.side) {
      vacancy = @reseat(edit tx, seat, Outbox())
      @vacancies.push_back(vacancy)
      tx.wake_all(vacancy_added)
    }
  }

  tx.wake_all(seat.news())
}

// Gives a side a new seat in place of `seat`, so that nothing from the old one counts any more.
fn Hub.reseat(edit self, edit tx: Tx, seat: Seat, take outbox: Outbox) -> Seat {
  require @is_paired(seat)

  claim @has_reseated(old self, seat, result)
  claim @told(result.id) == outbox.history and @told(seat.id) == (old self).told(seat.id)
  claim @pairings.get(seat.pair) is some(now)
    and (old @pairings).get(seat.pair) is some(was)
    and identical(now.pair, was.pair)
    and now.seats.of(seat.side.other()) == was.seats.of(seat.side.other())

  @last_seat_id += 1
  successor = Seat { ..seat, id: @last_seat_id }
  @outboxes.put(successor.id, outbox)
  @pairings.at_to_edit(seat.pair).seats.of(seat.side) = successor
  @outboxes.at_to_edit(seat.id).is_superseded = true
  tx.wake_all(seat.news())
  successor
}

pub fn Hub.is_superseded(self, seat: Seat) -> Bool { @outboxes.at(seat.id).is_superseded }

pub fn Hub.take_vacancy(edit self) -> Seat? { @vacancies.pop_front() }

// Forgets a seat whose connection is over. If its pair is still running, the relay itself ended
// the connection, so neither machine is blamed.
pub fn Hub.leave(edit self, edit tx: Tx, seat: Seat, pulse: Pulse) {
  claim not @is_seated(seat) and not @outboxes.has(seat.id)

  @withdraw(edit tx, seat, :interrupted, pulse)
  @outboxes.remove(seat.id)
}

fn Hub.stop(edit self, edit tx: Tx, name: Str, verdict: Verdict, quote: Quote? = none) {
  require @pairings.has(name)

  claim @has_stopped(old self, name)
  claim @last_quote == quote
  claim any report.explain(_, reported) returned lines {
    reported == verdict and lines == @last_report
  }

  claim if (old @pairings).get(name) is some(was) {
    @is_retired(was.seats.first.id) and @is_retired(was.seats.second.id)
  }

  Pairing { seats, pair } = copy @pairings.at(name)
  @pairings.remove(name)
  written = Report(@archive.next_number, pair, verdict, quote)
  @last_report = proof_only(written.lines)
  @last_quote = proof_only(quote)
  @tell_report(edit tx, seats, written.lines, quote)
  @archive.add(edit tx, written)
}

fn Hub.tell_report(edit self, edit tx: Tx, seats: PerSide<Seat>, lines: [Text], quote: Quote?) {
  require seats.first.id != seats.second.id

  claim @has_only_told(old self, seats)
  claim every side: Side {
    @told(seats.of(side).id)
      == (old self).told(seats.of(side).id) + lines + quoted_to(side, quote) + ["end"]
  }

  for index, line in lines {
    invariant @has_only_told(old self, seats)
    invariant @told(seats.first.id) == (old self).told(seats.first.id) + lines[..index]
    invariant @told(seats.second.id) == (old self).told(seats.second.id) + lines[..index]

    @tell_both(edit tx, seats, line)
  }

  if quote is some(refused) { @tell(edit tx, seats.of(refused.sender), refused.text) }
  @tell_both(edit tx, seats, "end")
}

fn Hub.tell_both(edit self, edit tx: Tx, seats: PerSide<Seat>, line: Str) {
  @tell(edit tx, seats.first, line)
  @tell(edit tx, seats.second, line)
}

fn Hub.tell(edit self, edit tx: Tx, seat: Seat, line: Str) {
  claim @told(seat.id) == (old self).told(seat.id) + [line]
  claim every id: Int {
    id == seat.id or identical(@outboxes.get(id), (old @outboxes).get(id))
  }

  @outboxes.at_to_edit(seat.id).add(line)
  tx.wake_all(seat.news())
}

pub fn Hub.has_output(self, seat: Seat) -> Bool {
  @outboxes.at(seat.id).size() > 0 or not @is_seated(seat)
}

// If `is_last` is set, the connection ends after the text.
pub data Output { text: Text, is_last: Bool }

pub fn Hub.take_output(edit self, seat: Seat) -> Output {
  text = @outboxes.at_to_edit(seat.id).take_text()
  Output { text, is_last: not @is_seated(seat) and @outboxes.at(seat.id).size() == 0 }
}

pub fn Hub.a_seat_of_each_pair(self) -> List<Seat> {
  @pairings.keys().map(name => @pairings.at(name).seats.first)
}

// Returns every line that has been put in the outbox with this id.
spec fn Hub.told(self, id: Int) -> [Text] {
  outbox = @outboxes.get(id) else return []
  outbox.history
}

// Since `was`, the seat has been told just `lines`, and then a report if its pair has stopped.
spec fn Hub.has_told(self, was: Hub, seat: Seat, lines: [Text]) -> Bool {
  if @is_paired(seat) {
    @told(seat.id) == was.told(seat.id) + lines
  } else {
    @told(seat.id)
      == was.told(seat.id) + lines + @last_report + quoted_to(seat.side, @last_quote) + ["end"]
  }
}

spec fn quoted_to(side: Side, quote: Quote?) -> [Text] {
  if quote is some(refused) and refused.sender == side { [refused.text] } else { [] }
}

// Since `was`, this pair has stopped and its machines have been told so, and nothing else.
spec fn Hub.has_stopped(self, was: Hub, name: Str) -> Bool {
  was.pairings.get(name) is some(pairing)
    and not @pairings.has(name)
    and every seat: Seat {
      @is_seated(seat) == (was.is_seated(seat) and seat.pair != name)
    }
    and @has_same_pairs_but(was, name)
    and @has_only_told(was, pairing.seats)
    and @has_forwarded_nothing(was, pairing.seats)
}

spec fn Hub.has_forwarded_nothing(self, was: Hub, seats: PerSide<Seat>) -> Bool {
  @has_told(was, seats.first, []) and @has_told(was, seats.second, [])
}

spec fn Hub.has_not_moved(self, was: Hub, name: Str) -> Bool {
  @pairings.get(name) is some(now)
    and was.pairings.get(name) is some(before)
    and (now.seats == before.seats or before.pair.is_resumable())
    and (now.pair.has_only_come_or_gone(before.pair, :first)
      or now.pair.has_only_come_or_gone(before.pair, :second)
      or now.pair.has_only_caught_up(before.pair, :first)
      or now.pair.has_only_caught_up(before.pair, :second))
}

// Since `was`, the pair has gone on without this seat, which has been told that at most.
spec fn Hub.has_superseded(self, was: Hub, seat: Seat) -> Bool {
  @pairings.has(seat.pair)
    and not @is_seated(seat)
    and (@told(seat.id) == was.told(seat.id)
      or @told(seat.id) == was.told(seat.id) + ["error replaced"])
}

// Since `was`, `seat` has taken the place of `former`, and nobody else has come or gone.
spec fn Hub.has_reseated(self, was: Hub, former: Seat, seat: Seat) -> Bool {
  seat == Seat { ..former, id: @last_seat_id }
    and @last_seat_id == was.last_seat_id + 1
    and @is_paired(seat)
    and every other: Seat {
      @is_seated(other) == (other == seat or (was.is_seated(other) and other != former))
    }
    and @has_same_pairs_but(was, seat.pair)
    and @has_only_told(was, PerSide { first: former, second: seat })
}

spec fn Hub.has_same_pairs_but(self, was: Hub, name: Str) -> Bool {
  every other: Text {
    other == name or identical(@pairings.get(other), was.pairings.get(other))
  }
}

// Every outbox but these two is as it was.
spec fn Hub.has_only_told(self, was: Hub, seats: PerSide<Seat>) -> Bool {
  every id: Int {
    id == seats.first.id
      or id == seats.second.id
      or identical(@outboxes.get(id), was.outboxes.get(id))
  }
}

spec fn Hub.pairing_of(self, seat: Seat) -> Pairing? {
  if @is_paired(seat) { @pairings.get(seat.pair) } else { none }
}

spec fn Hub.is_retired(self, id: Int) -> Bool {
  id <= @last_seat_id and every seat: Seat { not (@is_seated(seat) and seat.id == id) }
}
