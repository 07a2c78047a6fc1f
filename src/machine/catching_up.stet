// Notes when the relay has caught up with a side, without which no deadline is blamed on it.
//
// Half a second before a side's deadline, its timer wakes its reader or its stand-in to look.
part of machine

// This is woken for each new connection, which may be from a machine that's coming back.
pub const caller_arrived = tasks.Notify.new()

// A `resume` that has arrived is acted on by the time that every task has had this many turns. When
// measured, it nearly always took one or two, and the other two are a margin, since the listener
// promises no number. Each extra turn makes a quiet spell harder to find on a busy relay.
const turns_to_resume = 4

fn must_catch_up(seat: Seat) -> Bool {
  shared_state.read(Shared, hub => hub.catch_up_time(seat)) is some(time)
    and Clock.monotonic() >= time
}

// Call this only between lines. The time at which a line arrived isn't known, but a connection that
// has none waiting can't be hiding an answer.
fn catch_up_with_lines(connection: Connection, seat: Seat) {
  claim before catch_up(noted, time) {
    noted == seat
      and last Clock.monotonic returned time
      and last net.read_would_block(connection.socket) returned true
      and not connection.buffered().has('\n')
  }

  if not must_catch_up(seat) or connection.buffered().has('\n') { return }
  now = Clock.monotonic()
  if net.read_would_block(connection.socket) { catch_up(seat, now) }
}

// A side that's away may be among the callers that have yet to be let in. The listener lets some in
// at each turn, so there are none left once several turns have brought none.
fn catch_up_with_callers(seat: Seat) {
  while tasks.may_wait() and seat.news().wait_until(forever, () => must_catch_up(seat)) {
    now = Clock.monotonic()
    is_quiet = caller_arrived.watch(watch => {
      for _ in 0..turns_to_resume {
        if tasks.sleep(0s) is not :woke { return false }
      }

      not watch.was_woken()
    })

    if is_quiet { catch_up(seat, now) }
  }
}

fn catch_up(seat: Seat, time: MonotonicTime) {
  claim before Hub.catch_up(_, noted, at) { noted == seat and at == time }

  shared_state.change(Shared, (hub, _) => hub.catch_up(seat, time))
}
