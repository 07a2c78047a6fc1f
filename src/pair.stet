// A running pair: its referee, its clock and the record of its exchange.
import shared_state { Visitor }
import ./chart { PerSide, Side }
import ./exchange { Entry, Exchange }
import ./opening { Opening }
import ./outbox { Outbox }
import ./protocol { Message }
import ./pulse { Pulse }
import ./referee { Referee }
import ./unconfirmed { Unconfirmed }
import ./verdict { Verdict }

// A side isn't blamed for a deadline while a line that it sent this much earlier may be unread.
const max_lag = 500ms

// What's known of a side's connection. Its times are ages of the pair.
data Link {
  away_since: Duration? = none,   // It was lost then, before any end, and the side hasn't resumed.
  was_lost_at_end: Bool = false,  // That leaves the side done, even if it resumes.
  caught_up_at: Duration = 0s,    // All that had reached the relay from it by then has been judged.
}

pub type Pair {
  pub readonly name: Text,
  pub readonly referee: Referee,
  pub readonly exchange: Exchange = Exchange(),
  links: PerSide<Link> = PerSide { first: Link {}, second: Link {} },
  // What each side may have missed. Nothing is kept unless the chart lets a side resume.
  unconfirmed: PerSide<Unconfirmed> = PerSide { first: Unconfirmed(), second: Unconfirmed() },
  started: MonotonicTime,
  pub readonly start_date: Moment,  // This is only for reports, since the date can be changed.
}
  // A side is away only if the chart allows that.
  claim @is_resumable() or (@links.first.away_since is none and @links.second.away_since is none)
  // If a side may resume, each message to it is kept until it has confirmed that message.
  claim every side: Side {
    if @is_resumable() {
      @unconfirmed.of(side).history.size == @sent_by(side.other())
        and @unconfirmed.of(side).confirmed <= @referee.views.of(side).seen
    }
  }

pub fn Pair.new(name: Str, opening: Opening) -> Pair {
  claim not result.links.first.was_lost_at_end and not result.links.second.was_lost_at_end

  Pair { name, referee: Referee(opening), started: Clock.monotonic(), start_date: Clock.now() }
}

pub fn Pair.visit_tables(edit self, edit visitor: Visitor) {
  @unconfirmed.first.visit_tables(edit visitor)
  @unconfirmed.second.visit_tables(edit visitor)
}

pub fn Pair.is_resumable(self) -> Bool { @referee.chart.resume_within is not none }

pub fn Pair.age(self) -> Duration { Clock.monotonic() - @started }

pub fn Pair.deadline(self) -> MonotonicTime? {
  claim if @first_due() is some(age) { result == @started + age } else { result is none }

  // Being away never gains a machine time.
  claim if @referee.deadline() is some(age) { result is some(due) and due <= @started + age }

  if @decisive_absence() is some(absence) { return @started + absence.due }
  @started + (try @referee.deadline())
}

// `side` has to resume by `due`, which is `limit` after it left.
data Absence { side: Side, limit: Duration, due: Duration }

fn Pair.absence_of(self, side: Side) -> Absence? {
  require @referee.position.state < @referee.chart.states.size

  since = try @links.of(side).away_since
  limit = try @referee.chart.resume_within
  if @referee.has_ended() { return none }  // The wait at an end replaces the limit.
  Absence { side, limit, due: since + limit }
}

// Returns the absence that will run out first, if that's before any limit in the chart does.
fn Pair.decisive_absence(self) -> Absence? {
  require @referee.position.state < @referee.chart.states.size

  claim if result is some(absence) {
    @first_due() == absence.due
      and @referee.deadline() != absence.due
      and absence.side == @first_absentee()
      and @referee.chart.resume_within == absence.limit
  } else {
    @first_due() == @referee.deadline()
  }

  absences = Side.all.filter_map(side => @absence_of(side))
  earliest = try absences.min_by(absence => absence.due)
  if @referee.deadline() is some(due) and due <= earliest.due { none } else { earliest }
}

fn Pair.verdict_at(self, age: Duration) -> Verdict? {
  claim (result is not none) == (@first_due() is some(due) and age >= due)

  // The referee decides, even in a tie, unless an absence runs out sooner.
  claim if @first_due() == @referee.deadline() {
    result == @referee.overdue(age)
  } else if result is some(verdict) {
    verdict is :absent(side, _) and side == @first_absentee()
  }

  // Only a machine that's been away for the whole time is blamed for that, and never at an end.
  claim if result is some(:absent(side, limit)) {
    @links.of(side).away_since is some(since)
      and @referee.chart.resume_within == limit
      and age >= since + limit
      and not @is_at_an_end()
  }

  // The deadline that a side is blamed for is its own first one.
  claim if result?.blamed() is some(side) {
    @first_due() == earlier(@referee.deadline_for(side), @return_due(side))
  }

  absence = @decisive_absence() else return @referee.overdue(age)
  if age < absence.due { none } else { :absent(absence.side, absence.limit) }
}

pub fn Pair.overdue(self, pulse: Pulse) -> Verdict? {
  // A shutdown stops the pair with no blame, unless a deadline came first.
  spec is_cut_short = pulse.shutdown_at is some(signal)
    and not (@first_due() is some(due) and @started + due <= signal)
  claim if is_cut_short { result == :interrupted }

  // The earliest deadline's verdict stands, unless a pause or the relay's backlog excuses it.
  claim is_cut_short
    or any Pair.verdict_at(_, age) returned verdict {
      @is_age(age)
        and if verdict is not none and @is_excused(pulse) {
          result == :paused
        } else if verdict?.blamed() is some(side) and not @has_heard_out(side) {
          result == :behind(side)
        } else {
          result == verdict
        }
    }

  // Nobody is blamed for a line that the relay has had for half a second, and hasn't judged.
  claim if result?.blamed() is some(side) { @has_heard_out(side) }

  // Nobody is blamed unless the relay has been running since before the deadline.
  claim if result?.blamed() is not none {
    last Clock.monotonic returned now
      and now - pulse.beat_at < 500ms
      and @first_due() is some(due)
      and pulse.pause_ended_at < @started + due
  }

  if pulse.shutdown_at is some(signal) and not (@deadline() is some(due) and due <= signal) {
    return :interrupted
  }

  // The clock is read once, or a pause between two readings could go unnoticed.
  now = Clock.monotonic()
  verdict = try @verdict_at(now - @started)
  due = @deadline() else panic("an overdue pair has a deadline")
  if pulse.excuses(due, now) { return :paused }
  side = verdict.blamed() else return verdict
  if @catch_up_time(side) is none { verdict } else { :behind(side) }
}

// Before a deadline can be blamed on `side`, the relay has to be found to have caught up with it,
// at the time that this returns or later. Returns none if it has been, or there's no such deadline.
pub fn Pair.catch_up_time(self, side: Side) -> MonotonicTime? {
  age = (try @first_due_of(side)) - max_lag
  if @links.of(side).caught_up_at >= age { none } else { @started + age }
}

// Returns the age at which the first of this side's own deadlines falls.
fn Pair.first_due_of(self, side: Side) -> Duration? {
  require @referee.position.state < @referee.chart.states.size

  claim result == earlier(@referee.deadline_for(side), @return_due(side))

  limit_due = @referee.deadline_for(side)
  absence = @absence_of(side) else return limit_due
  if limit_due is some(due) { min(due, absence.due) } else { absence.due }
}

// Notes that all that had reached the relay from `side` by `time` has been judged.
pub fn Pair.catch_up(edit self, side: Side, time: MonotonicTime) {
  claim @has_only_caught_up(old self, side) and @links.of(side).caught_up_at == time - @started

  @links.of(side).caught_up_at = time - @started
}

// The relay has judged all that this side had sent by half a second before the first deadline.
spec fn Pair.has_heard_out(self, side: Side) -> Bool {
  @first_due() is some(due) and @links.of(side).caught_up_at >= due - 500ms
}

spec fn Pair.is_excused(self, pulse: Pulse) -> Bool {
  last Clock.monotonic returned now
    and @first_due() is some(due)
    and pulse.excuses(@started + due, now)
}

// Returns the age at which the first of the pair's deadlines falls.
spec fn Pair.first_due(self) -> Duration? {
  earlier(@referee.deadline(), earlier(@return_due(:first), @return_due(:second)))
}

spec fn Pair.first_absentee(self) -> Side {
  if @return_due(:first) == @first_due() { :first } else { :second }
}

spec fn Pair.return_due(self, side: Side) -> Duration? {
  if @is_at_an_end() { return none }
  (try @links.of(side).away_since) + (try @referee.chart.resume_within)
}

spec fn earlier(a: Duration?, b: Duration?) -> Duration? {
  if a is some(x) and b is some(y) { min(x, y) } else { a else b }
}

pub fn Pair.is_away(self, side: Side) -> Bool { @links.of(side).away_since is not none }

// A side is done once nothing that it sent before the end can still be on its way.
pub fn Pair.is_done(self, side: Side) -> Bool {
  claim result == @has_said_all(side)

  @links.of(side).was_lost_at_end or @referee.has_ended_for(side, @referee.views.of(side).seen)
}

pub fn Pair.are_both_done(self) -> Bool { @is_done(:first) and @is_done(:second) }

// Says whether a line is dropped, since its sender is done or says that it has seen the end.
pub fn Pair.drops(self, side: Side, line: [u8], token: Str) -> Bool {
  claim result == @is_after_end(side, line, token)

  @is_done(side)
    or (protocol.parse(line, token) is some(:say(message))
      and @referee.has_ended_for(side, message.seen))
}

// Judges a line from `side`, and returns what there is to forward.
pub fn Pair.hear(edit self, side: Side, line: [u8], token: Str) -> Entry? fails Verdict {
  // There's something to forward exactly when the line is a message that this side may send.
  claim (succeeds and result is not none) == (old self).would_pass(side, line, token)
  claim if fails Verdict(verdict) { verdict.blamed() != side.other() }
  claim before Referee.accept(_, _, _, _, now) { (old self).is_age(now) }

  // It's that message, from that side, and it has the side's next number.
  claim if succeeds and result is some(entry) {
    entry.side == side
      and protocol.parse(line, token) == :say(entry.message)
      and entry.number == (old self).sent_by(side) + 1
  }

  claim if succeeds {
    @sent_by(side) == (old self).sent_by(side) + Int(result is not none)
      and @sent_by(side.other()) == (old self).sent_by(side.other())
  }

  // A confirmation is refused only if its count is impossible.
  claim if protocol.parse(line, token) is some(:seen(count)) and not (old self).has_said_all(side) {
    succeeds == (old @referee).could_have_seen(side, count)
      and if succeeds { @referee.views.of(side).seen == count }
  }

  claim (fails :garbled(_))
    == (protocol.parse(line, token) is none and not (old self).has_said_all(side))

  claim if line.contains(token) and not (old self).has_said_all(side) { fails :garbled(_) }

  // A line that's sent after the end is dropped, and leaves its sender done. No other message is.
  claim if (old self).has_said_all(side) { identical(self, old self) }
  claim if (old self).is_after_end(side, line, token) {
    succeeds and result is none and @has_said_all(side)
  } else if protocol.parse(line, token) is some(:say(_)) {
    fails or result is not none
  }

  claim @links == old @links

  // What's kept for the receiver is the line that it's sent.
  claim @deliveries_to(side) == (old self).deliveries_to(side)
  claim if succeeds and result is some(entry) and @is_resumable() {
    @deliveries_to(side.other()) == (old self).deliveries_to(side.other()) + [entry.delivery()]
  } else {
    @deliveries_to(side.other()) == (old self).deliveries_to(side.other())
  }

  // The record gets each message that's forwarded, once, and no others.
  claim Exchange.record.calls.size == Int(succeeds and result is not none)
  claim if succeeds and result is some(entry) {
    Exchange.record(event: :passed(entry)) called
      and entry.position == @referee.position
      and entry.is_transition == (old @referee).has_transition(side, entry.message.word)
  }

  if @is_done(side) { return none }
  match protocol.parse(line, token) else fail Verdict.garbled(side) {
    :say(message) if not @referee.has_ended_for(side, message.seen) => @accept(side, message)
    :say(Message { seen: count, .. }) | :seen(count) => {
      @referee.confirm(side, count)
      if @is_resumable() { @unconfirmed.of(side).confirm(count) }
      none
    }
  }
}

// Notes that `side` can send no more, for the reason that `verdict` gives. Returns what stops the
// pair, or none if it goes on, with this side away or, at an end, done.
pub fn Pair.withdraw(edit self, side: Side, verdict: Verdict) -> Verdict? {
  claim @has_only_come_or_gone(old self, side)

  // Before an end, a lost connection begins an absence if the chart allows one. Nothing else does.
  spec goes_away =
    verdict is :disconnected(_) and (old self).is_resumable() and not (old self).is_at_an_end()
  claim if goes_away {
    @links.of(side).away_since is some(since)
      and @is_age(since)
      and @links.of(side).was_lost_at_end == (old @links).of(side).was_lost_at_end
  } else {
    @links.of(side).away_since == (old @links).of(side).away_since
      and identical(@exchange, old @exchange)
  }

  // At an end, nobody is blamed for a lost connection, or for anything once it's done.
  spec is_blameless = (old self).is_at_an_end()
    and (verdict is :disconnected(_)
      or ((old self).has_said_all(side) and verdict.blamed() == side))
  claim if is_blameless {
    @has_said_all(side)
      and if @has_said_all(side.other()) { result == :finished } else { result is none }
  } else if goes_away {
    result is none
  } else {
    result == verdict
  }

  if not @referee.has_ended() {
    if verdict is not :disconnected(_) or not @is_resumable() { return verdict }
    at = @age()
    @links.of(side).away_since = at
    @exchange.record(:away(at, side))
    return none
  }

  if verdict is :disconnected(_) {
    @links.of(side).was_lost_at_end = true
  } else if not (@is_done(side) and verdict.blamed() == side) {
    return verdict
  }

  if @are_both_done() { :finished } else { none }
}

pub fn Pair.could_have_read(self, side: Side, count: Int) -> Bool {
  claim result == @referee.could_have_seen(side, count)

  @referee.views.of(side).could_have_read(count)
}

// Returns how many messages are being kept for this side.
pub fn Pair.kept_for(self, side: Side) -> Size { @unconfirmed.of(side).size() }

// Brings back a side that has read `count` messages, and returns an outbox with what it gets first.
pub fn Pair.resume(edit self, side: Side, count: Int) -> Outbox {
  require @is_resumable() and @could_have_read(side, count)

  claim @is_greeting(side, count, result.history)

  // It confirms nothing, restarts no clock, and leaves a side that's done so.
  claim @has_only_come_or_gone(old self, side)
    and @links.of(side).was_lost_at_end == (old @links).of(side).was_lost_at_end
    and not @is_away(side)

  @links.of(side).away_since = none
  @exchange.record(:back(@age(), side))

  var outbox = Outbox()
  outbox.add(@resumed_line(side))
  @unconfirmed.of(side).resend(count, edit outbox)
  outbox
}

// The machine may have lost its connection before it read `start`.
fn Pair.resumed_line(self, side: Side) -> Text {
  sent = @referee.views.of(side.other()).forwarded()
  if @origin() is some(from) { "resumed {sent} {from}" } else { "resumed {sent}" }
}

// Returns a text such as "from idle cases=7", unless the pair started with the lowest values.
pub fn Pair.origin(self) -> Text? {
  chart = @referee.chart.value
  if @referee.start.value == chart.start() { return none }
  "from {chart.describe(@referee.start.value)}"
}

fn Pair.accept(edit self, side: Side, message: Message) -> Entry {
  at = @age()
  is_resumable = @is_resumable()
  is_transition = @referee.chart.is_transition(@referee.position, side, message.word)
  crossed = @referee.accept(side, message.seen, message.word, at)
  number = @referee.views.of(side.other()).forwarded()
  entry = Entry { at, side, number, message, crossed, is_transition, position: @referee.position }
  @exchange.record(:passed(entry))
  if is_resumable {
    @unconfirmed.of(side).confirm(message.seen)
    @unconfirmed.of(side.other()).add(entry.delivery())
  }

  entry
}

// This is the time since the pair started, by a clock that nobody can set.
spec fn Pair.is_age(self, age: Duration) -> Bool {
  last Clock.monotonic returned now and age == now - @started
}

pub spec fn Pair.would_pass(self, side: Side, line: [u8], token: Str) -> Bool {
  protocol.parse(line, token) is some(:say(message))
    and not @is_after_end(side, line, token)
    and @referee.is_harmless(side, message.seen, message.word)
    and @referee.has_room_for(side.other())
}

pub spec fn Pair.is_at_an_end(self) -> Bool { @referee.is_an_end(@referee.position) }

// Its connection was lost at an end, or what it has sent and confirmed puts it in that end.
pub spec fn Pair.has_said_all(self, side: Side) -> Bool {
  @links.of(side).was_lost_at_end
    or (@is_at_an_end() and @referee.is_an_end(@referee.views.of(side).position))
}

pub spec fn Pair.is_all_said(self) -> Bool { @has_said_all(:first) and @has_said_all(:second) }

pub spec fn Pair.is_after_end(self, side: Side, line: [u8], token: Str) -> Bool {
  @has_said_all(side)
    or (protocol.parse(line, token) is some(:say(message))
      and @referee.knows_of_end(side, message.seen))
}

// Since `was`, nothing has changed but whether this side is connected, and the record of that.
pub spec fn Pair.has_only_come_or_gone(self, was: Pair, side: Side) -> Bool {
  (link, former) = (@links.of(side), was.links.of(side))
  identical(self, Pair { ..was, links: @links, exchange: @exchange })
    and @links.of(side.other()) == was.links.of(side.other())
    and link.caught_up_at == former.caught_up_at
    and (@is_resumable()
      or (link.away_since == former.away_since and identical(@exchange, was.exchange)))
}

// Since `was`, nothing has changed but when the relay last caught up with this side.
pub spec fn Pair.has_only_caught_up(self, was: Pair, side: Side) -> Bool {
  identical(self, Pair { ..was, links: @links })
    and @links.of(side.other()) == was.links.of(side.other())
    and @links.of(side) == Link { ..was.links.of(side), caught_up_at: @links.of(side).caught_up_at }
}

// Returns every `msg` line that this side has been sent, if the chart lets it resume.
pub spec fn Pair.deliveries_to(self, side: Side) -> [Text] { @unconfirmed.of(side).history }

// `lines` are the count of this side's messages, and then each one to it after number `count`.
pub spec fn Pair.is_greeting(self, side: Side, count: Int, lines: [Text]) -> Bool {
  0 <= count <= @deliveries_to(side).size
    and lines == [@resumed_line(side)] + @deliveries_to(side)[count..]
}

// Returns how many of this side's messages have been forwarded.
pub spec fn Pair.sent_by(self, side: Side) -> Int {
  view = @referee.views.of(side.other())
  view.seen + view.unseen.size()
}

// Returns a text such as "offered cases=3 owed by robot away robot".
pub fn Pair.describe(self) -> Text {
  chart = @referee.chart.value
  var text = chart.describe(@referee.position)
  if chart.limit_at(@referee.position) is some(limit) {
    text.add(" owed by {chart.sides.of(limit.side)}")
  }

  for side in Side.all {
    if @is_away(side) { text.add(" away {chart.sides.of(side)}") }
  }

  text
}
