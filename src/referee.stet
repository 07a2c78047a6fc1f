// Judges one conversation against its chart.
//
// Messages take time to travel, so each side has its own view of the conversation, made from what
// it has sent and what it says it has seen. A message is judged in its sender's view. If it crossed
// some from the other side, the two machines go through those messages in different orders. That's
// harmless if both orders are legal and end in the same position.
//
// Times are counted from the start of the conversation.
import ./chart { Chart, PerSide, Position, Side, are_in_range }
import ./opening { Opening }
import ./unseen { Unseen, after, after_splits }
import ./verdict { Verdict }

// The most messages that a side may have been sent and not yet confirmed.
pub const max_unseen = 10_000

// How long a conversation that has reached an end waits for messages that are on their way.
const wait_at_end = 1s

pub data View {
  position: Position,
  seen: Int = 0,              // how many of the other side's messages this side has confirmed
  unseen: Unseen = Unseen(),  // the words of those that have been forwarded since
}

// Returns how many messages have been forwarded to this side.
pub fn View.forwarded(self) -> Int { @seen + @unseen.size() }

// A side has read all that it has confirmed, and no more than it was sent.
pub fn View.could_have_read(self, count: Int) -> Bool { @seen <= count <= @forwarded() }

pub type Referee {
  pub readonly chart: Frozen<Chart>,
  pub readonly start: Frozen<Position>,  // It's Frozen because each change to a pair copies this.
  pub readonly position: Position,  // after all the forwarded messages, in the order they arrived
  pub readonly views: PerSide<View>,
  pub readonly moved_at: Duration = 0s,  // the time of the last transition
}
  // Each side will find every message that's on its way to it legal, and will then stand where the
  // relay and the other side do.
  claim after(@chart.value, @views.first.position, :second, @views.first.unseen.words())
    == @position
  claim after(@chart.value, @views.second.position, :first, @views.second.unseen.words())
    == @position
  // Every counter is always in its range, for the relay and for each side.
  claim are_in_range(@chart.counters, @position.values)
  claim are_in_range(@chart.counters, @views.first.position.values)
  claim are_in_range(@chart.counters, @views.second.position.values)
  claim every method { identical(@chart, old @chart) }
  claim every method { @start == old @start }

pub fn Referee.new(opening: Opening) -> Referee {
  // Both sides begin at the opening's position, with nothing sent, and the clock runs from then.
  claim identical(result.chart, opening.chart) and result.position == opening.position()
  claim result.start.value == result.position
  claim result.moved_at == 0s
  claim every side: Side {
    result.views.of(side) == View { position: result.position, seen: 0 }
  }

  position = opening.position()
  view = View { position }
  views = PerSide { first: view, second: view }
  Referee { chart: opening.chart, start: Frozen.of(position), position, views }
}

pub fn Referee.has_ended(self) -> Bool { @chart.states[@position.state].is_end }

// Says whether the conversation has ended, and `side` knows that if it has read `seen` messages.
pub fn Referee.has_ended_for(self, side: Side, seen: Int) -> Bool {
  claim result == @knows_of_end(side, seen)

  view = @views.of(side)
  @has_ended()
    and view.could_have_read(seen)
    and view.unseen.replay(@chart.value, view.position, side.other(), seen - view.seen) is some(at)
    and @chart.states[at.state].is_end
}

// Returns when the next transition is due, if a side owes one, or when the wait at an end is over.
pub fn Referee.deadline(self) -> Duration? {
  require @position.state < @chart.states.size

  // A timer that's set by this fires neither early nor late.
  claim every now: Duration {
    (@overdue(now) is not none) == (result is some(due) and now >= due)
  }

  if @has_ended() { return @moved_at + wait_at_end }
  @moved_at + (try @chart.limit_at(@position)).time
}

// Returns when a transition is due from `side`, if it owes one.
pub fn Referee.deadline_for(self, side: Side) -> Duration? {
  require @position.state < @chart.states.size

  if @has_ended() or @chart.limit_at(@position)?.side != side { none } else { @deadline() }
}

// Returns the verdict if time has run out.
pub fn Referee.overdue(self, now: Duration) -> Verdict? {
  require @position.state < @chart.states.size

  spec state = @chart.states[@position.state]
  claim if state.is_end {
    if now >= @moved_at + 1s { result == :finished } else { result is none }
  } else {
    (result is not none) == any limit in state.limits {
      limit.condition.holds(@position.values) and now >= @moved_at + limit.time
    }
  }

  // It's blamed on the side that owed, unless nothing that it could have said would have helped.
  claim if result is some(verdict) and not state.is_end {
    every limit in state.limits {
      if limit.condition.holds(@position.values) {
        verdict.blamed() != limit.side.other()
          and (verdict.blamed() == limit.side) == any move in state.moves {
            move.matches(limit.side, move.word, @position.values) and move.transition is not none
          }
      }
    }
  }

  claim if result is some(verdict) and not state.is_end { verdict is :timeout(_, _) | :stuck(_) }

  if @has_ended() {
    return if now < @moved_at + wait_at_end { none } else { :finished }
  }

  limit = try @chart.limit_at(@position)
  if now < @moved_at + limit.time { return none }
  could_move = @chart.choices(@position, limit.side).any(move => move.transition is not none)
  if could_move { :timeout(limit.side, limit.time) } else { :stuck(limit.side) }
}

// Records that `side` has read `seen` of the other side's messages.
pub fn Referee.confirm(edit self, side: Side, seen: Int) fails Verdict {
  claim succeeds == (old self).could_have_seen(side, seen)
  claim if fails Verdict(verdict) { verdict is :miscount(_, _, _) and verdict.blamed() == side }
  spec before = (old @views).of(side)
  claim if succeeds {
    @views.of(side).position == (old self).view_after(side, seen)
      and @views.of(side).seen == seen
      and @views.of(side).unseen.words() == before.unseen.words()[seen - before.seen..]
  }

  claim @views.of(side.other()) == (old @views).of(side.other())
  claim @position == old @position and @moved_at == old @moved_at

  edit view = @views.of(side)
  if not view.could_have_read(seen) { fail Verdict.miscount(side, view.seen, view.forwarded()) }

  count = seen - view.seen
  proof after_splits(@chart.value, view.position, side.other(), view.unseen.words(), count)
  view.position = view.unseen.replay(@chart.value, view.position, side.other(), count)
    else panic("a forwarded message is legal for its receiver")
  view.unseen.remove_first(count)
  view.seen = seen
}

// Accepts a message for forwarding, and returns how many of the other side's it crossed.
pub fn Referee.accept(edit self, side: Side, seen: Int, word: Str, now: Duration) -> Size
    fails Verdict {
  // Only the sender can be blamed, and it's blamed exactly when its count is impossible or the
  // message is illegal after those that it had seen.
  claim (fails :miscount(_, _, _)) == not (old self).could_have_seen(side, seen)
  claim (fails :illegal(_, _))
    == ((old self).could_have_seen(side, seen) and (old self).having_said(side, seen, word) is none)
  claim if fails Verdict(verdict) { verdict.blamed() != side.other() }
  claim if fails Verdict(verdict) {
    (verdict.blamed() == side) == ((old self).having_said(side, seen, word) is none)
  }

  // A legal message that crossed nothing, or crossed harmlessly, is accepted if there's room.
  spec has_room = (old self).has_room_for(side.other())
  claim succeeds == ((old self).is_harmless(side, seen, word) and has_room)
  claim if fails :collision(_, _) { seen < (old @views).of(side).forwarded() }
  claim (fails :collision(_, _))
    == ((old self).having_said(side, seen, word) is not none
      and not (old self).is_harmless(side, seen, word))
  claim (fails :backlog(_)) == ((old self).is_harmless(side, seen, word) and not has_room)
  claim if succeeds { result == (old @views).of(side).forwarded() - seen }

  // A message that's refused leaves no trace on the relay's position or on its receiver.
  claim if fails {
    @position == old @position and @views.of(side.other()) == (old @views).of(side.other())
  }

  // The message enters its sender's view at once, and its receiver's only when that confirms it.
  claim if succeeds {
    @views.of(side).position == (old self).having_said(side, seen, word)
  }

  claim @views.of(side.other()).position == (old @views).of(side.other()).position
  claim @views.of(side.other()).seen == (old @views).of(side.other()).seen
  claim if succeeds {
    @views.of(side.other()).unseen.words() == (old @views).of(side.other()).unseen.words() + [word]
  }

  // The sender has still to read the messages that this one crossed.
  spec before = (old @views).of(side)
  claim if succeeds {
    @views.of(side).seen == seen
      and @views.of(side).unseen.words() == before.unseen.words()[seen - before.seen..]
  }

  // Nobody is charged for time that passed before the conversation reached its position.
  claim @moved_at == now or (@moved_at == old @moved_at and @position == old @position)

  // The clock restarts exactly when an accepted message is a transition where its receiver will
  // read it, even if it leads back to the same position. What it was for its sender plays no part.
  spec restarts = (old self).has_transition(side, word)
  claim @moved_at == if succeeds and restarts { now } else { old @moved_at }

  @confirm(side, seen)
  view = @views.of(side)
  sent = @chart.step(view.position, side, word) else fail Verdict.illegal(side, view.position)

  // After a message that changed nothing, those that it crossed lead where they did before.
  for_sender: Position? = if sent == view.position {
    @position
  } else {
    view.unseen.replay(@chart.value, sent, side.other(), view.unseen.size())
  }

  for_receiver = @chart.step(@position, side, word)
  agreed = (if for_sender == for_receiver { for_receiver } else { none })
    else fail Verdict.collision(side, view.position)
  if @views.of(side.other()).unseen.size() >= max_unseen { fail Verdict.backlog(side.other()) }

  // A remark leaves the clock running, or a stalled machine's heartbeats would hide the stall.
  if @chart.is_transition(@position, side, word) { @moved_at = now }

  @position = agreed
  @views.of(side).position = sent
  @views.of(side.other()).unseen.push(word)
  @views.of(side).unseen.size()
}

pub spec fn Referee.could_have_seen(self, side: Side, seen: Int) -> Bool {
  0 <= seen - @views.of(side).seen <= @views.of(side).unseen.size()
}

// Where `side` stands once it has read `seen` messages. The later ones play no part in this.
spec fn Referee.view_after(self, side: Side, seen: Int) -> Position? {
  if not @could_have_seen(side, seen) { return none }
  view = @views.of(side)
  after(@chart.value, view.position, side.other(), view.unseen.words()[..seen - view.seen])
}

pub spec fn Referee.is_an_end(self, at: Position) -> Bool {
  @chart.states.get(at.state) is some(state) and state.is_end
}

pub spec fn Referee.knows_of_end(self, side: Side, seen: Int) -> Bool {
  @is_an_end(@position) and @view_after(side, seen) is some(view) and @is_an_end(view)
}

spec fn Referee.having_said(self, side: Side, seen: Int, word: Str) -> Position? {
  @chart.step(try @view_after(side, seen), side, word)
}

pub spec fn Referee.has_room_for(self, receiver: Side) -> Bool {
  @views.of(receiver).unseen.size() < 10_000
}

// The chart has a move with a `->` for this message, after all those that have been forwarded.
pub spec fn Referee.has_transition(self, side: Side, word: Str) -> Bool {
  state = @chart.states.get(@position.state) else return false
  any move in state.moves {
    move.matches(side, word, @position.values) and move.transition is not none
  }
}

// Both machines' orders of the messages are legal, and they end in the same position.
pub spec fn Referee.is_harmless(self, side: Side, seen: Int, word: Str) -> Bool {
  sent = @having_said(side, seen, word) else return false
  received = @chart.step(@position, side, word) else return false
  view = @views.of(side)
  after(@chart.value, sent, side.other(), view.unseen.words()[seen - view.seen..]) == received
}
