// Stops a pair at its deadline or at a shutdown, even if neither machine does anything.
part of machine

// Returns once the seat is given up, or the task is canceled.
fn keep_time(seat: Seat) {
  while not tasks.is_canceled() and is_seated(seat) {
    alarms = alarms_of(seat)
    now = Clock.monotonic()
    var time_left = alarms.deadline.map(due => due - now) else forever
    if alarms.catch_up_time is some(time) {
      // Whatever is waiting for this side's input has to say that there is none.
      if now >= time { seat.news().wake_all() } else { time_left = min(time_left, time - now) }
    }

    _ = seat.news().wait_until(time_left, () => alarms_of(seat) != alarms or not is_seated(seat))
    check_clock(seat)
  }
}

data Alarms { deadline: MonotonicTime?, catch_up_time: MonotonicTime? }

fn alarms_of(seat: Seat) -> Alarms {
  shared_state.read(Shared, hub => Alarms {
    deadline: hub.deadline(seat),
    catch_up_time: hub.catch_up_time(seat),
  })
}

// The listener ends a pair's own tasks only once other connections let it.
pub fn stop_pairs_at_shutdown() {
  if Signal.wait_for_term() is not :stop { return }
  for seat in shared_state.read(Shared, hub => hub.a_seat_of_each_pair()) {
    check_clock(seat)
    if not tasks.yield_now() { return }  // Reports that have been sent free their memory.
  }
}

fn check_clock(seat: Seat) {
  pulse = beat()
  shared_state.change(Shared, (hub, tx) => hub.check_clock(edit tx, seat, pulse))
}
