// Notices when the relay itself has been paused, as by a signal or a frozen virtual machine, and
// when it was told to shut down.
//
// A program isn't told of a pause. So the relay beats often, and takes a long gap for a pause.
import tasks
import server/listener

pub const shortest_pause = 500ms

// A gap can be this much longer than the pause in it.
const beat_interval = 20ms

// This isn't part of the hub, since the beats have to go on when memory is too full to change that.
pub shared port Heart = Pulse { beat }

pub type Pulse {
  pub readonly beat_at: MonotonicTime,
  pub readonly pause_ended_at: MonotonicTime = MonotonicTime.distant_past(),
  pub readonly shutdown_at: MonotonicTime? = none,  // the last beat before the signal
} where pause_ended_at <= beat_at

pub fn Pulse.new(now: MonotonicTime) -> Pulse { Pulse { beat_at: now } }

pub fn Pulse.beat(edit self, now: MonotonicTime, is_stopping: Bool) -> Pulse {
  claim never panics
  claim result == self and @beat_at == max(old @beat_at, now)

  // A beat neither forgets a pause nor makes one up.
  claim every due: MonotonicTime { @excuses(due, now) == (old self).excuses(due, now) }

  // Nor does it forget a shutdown, or put one later than the signal.
  claim @shutdown_at
    == if is_stopping and old @shutdown_at is none { old @beat_at } else { old @shutdown_at }

  if is_stopping and @shutdown_at is none { @shutdown_at = @beat_at }
  self = Pulse { ..self, beat_at: max(@beat_at, now), pause_ended_at: @paused_until(now) }
  self
}

// Says whether a pause kept the relay from acting on a deadline that has passed. A deadline is
// acted on at once, so one that's older than the end of a pause fell in that pause.
pub fn Pulse.excuses(self, due: MonotonicTime, now: MonotonicTime) -> Bool {
  claim if due <= now {
    result == (due <= @pause_ended_at or now - @beat_at >= 500ms)
  }

  due <= @paused_until(now)
}

// A pause can come between any two instructions, so there may have been one since the last beat.
fn Pulse.paused_until(self, now: MonotonicTime) -> MonotonicTime {
  if now - @beat_at >= shortest_pause { now } else { @pause_ended_at }
}

// Each event beats too, so that a relay that's only busy isn't taken to be paused.
pub fn beat() -> Pulse { Heart.beat(Clock.monotonic(), listener.is_stopping()) }

pub fn keep_beating() {
  while tasks.sleep(beat_interval) is :woke { _ = beat() }
}
