// Gives a machine its side back.
part of hub

// If the pair has stopped, the machine gets the lines of its report, all but the `end`.
pub type Resumption = seated(Seat) | stopped(List<Text>)
pub type ResumeError = nothing_to_resume | impossible_count

// Seats a machine in a pair that it was in, in place of its stand-in or its old connection. It has
// read `count` messages, and `caller` is its side's name. Without memory the pair is stopped, since
// a machine that was only refused would be blamed for staying away.
pub fn Hub.resume(
  edit self,
  edit tx: Tx,
  name: Str,
  caller: Str,
  count: Int,
  has_memory: Bool,
  pulse: Pulse,
) -> Resumption fails ResumeError {
  // A machine is seated exactly when its side may resume, in time and with a possible count.
  claim (succeeds and result is :seated(_))
    == ((old self).resumable_seat(name, caller) is some(former)
      and (old self).pairing_of(former) is some(was)
      and was.pair.referee.could_have_seen(former.side, count)
      and has_memory
      and not (Pair.overdue returned some(_)))
  claim before Pair.resume { last Pair.overdue returned none }

  // It takes over just that side, and is first told what it has missed.
  claim if succeeds and result is :seated(seat) {
    (old self).resumable_seat(name, caller) is some(former)
      and @has_reseated(old self, former, seat)
      and @pairing_of(seat) is some(now)
      and now.pair.is_greeting(seat.side, count, @told(seat.id))
  }

  if @resumable_seat(name, caller) is some(seat) { @check_clock(edit tx, copy seat, pulse) }
  if not @pairings.has(name) { return @answer_with_report(name, caller) }

  holder = @resumable_seat(name, caller) else fail ResumeError.nothing_to_resume
  if not @pairings.at(name).pair.could_have_read(holder.side, count) {
    fail ResumeError.impossible_count
  }

  if not has_memory {
    @stop(edit tx, name, :interrupted)
    return @answer_with_report(name, caller)
  }

  outbox = @pairings.at_to_edit(name).pair.resume(holder.side, count)
  @tell(edit tx, holder, "error replaced")
  :seated(@reseat(edit tx, holder, outbox))
}

fn Hub.answer_with_report(self, name: Str, caller: Str) -> Resumption fails ResumeError {
  :stopped(@archive.latest_for(name, caller) else fail ResumeError.nothing_to_resume)
}

fn Hub.resumable_seat(self, name: Str, caller: Str) -> Seat? {
  claim (result is not none)
    == (@pairings.get(name) is some(running)
      and running.pair.referee.chart.resumable_side(caller) is not none)
  claim if result is some(seat) {
    seat.pair == name
      and @pairing_of(seat) is some(pairing)
      and pairing.pair.is_resumable()
      and pairing.pair.referee.chart.sides.of(seat.side) == caller
  }

  pairing = try @pairings.get(name)
  pairing.seats.of(try pairing.pair.referee.chart.resumable_side(caller))
}
