// Serves a controller that has asked to join a pair.
import shared_state
import tasks
import server/config
import server/listener { Connection, EndReason }
import ./chart { Chart, Side }
import ./hub { Seat, Shared }
import ./protocol { max_line_size }
import ./verdict { Verdict }

// However the connection ends, even in a panic, this frees its seat.
unique type Occupant { seat: Seat } cleanup leave(seat)

fn leave(seat: Seat) {
  shared_state.change(Shared, (hub, tx) => hub.leave(edit tx, seat))
}

pub fn serve(edit connection: Connection, pair: Str, chart: Frozen<Chart>, side: Side) {
  if not config.has_memory_for_growth() { fail EndReason.full }
  seat = shared_state.change(Shared, (hub, tx) => hub.join(edit tx, pair, chart, side)) catch e {
    return connection.send(match e {
      :taken => "error that side of {pair} is taken\n"
      :other_chart(name) => "error {pair} is waiting with the chart {name}\n"
    })
  }

  occupant = Occupant { seat }
  connection.idle_timeout = forever  // Only the chart says how long a machine may be silent.
  tasks.cancel_when(
    () => carry_lines(edit connection, occupant.seat),
    () => keep_time(seat),
  ) catch reason {
    verdict = verdict_for(reason, side)
    shared_state.change(Shared, (hub, tx) => hub.withdraw(edit tx, seat, verdict))

    // If the machine is still listening, it gets the verdict too, though a shutdown may already
    // have canceled this task.
    output = shared_state.change(Shared, (hub, _) => hub.take_output(seat))
    if reason is :aborted or output.text.is_empty() { fail reason }
    as_cleanup(() => {
      connection.send(output.text)
      connection.flush()
    })

    connection.mark_idle()
  }
}

fn carry_lines(edit connection: Connection, seat: Seat) {
  loop {
    output = shared_state.change(Shared, (hub, _) => hub.take_output(seat))
    connection.send(output.text)
    if output.is_last { return }

    connection.mark_idle()
    line = connection.read_line_or(
      max_line_size,
      seat.news(),
      () => shared_state.read(Shared, hub => hub.has_output(seat)),
    ) else continue
    shared_state.change(Shared, (hub, tx) => hub.hear(edit tx, seat, line))
  }
}

// This runs beside the connection, so that a machine that stops reading can't stop the clock.
fn keep_time(seat: Seat) {
  while not tasks.is_canceled() {
    deadline = deadline_of(seat)
    time_left = deadline.map(due => due - Clock.monotonic()) else forever
    _ = seat.news().wait_until(time_left, () => deadline_of(seat) != deadline)
    shared_state.change(Shared, (hub, tx) => hub.check_clock(edit tx, seat))
  }
}

fn deadline_of(seat: Seat) -> MonotonicTime? {
  shared_state.read(Shared, hub => hub.deadline(seat))
}

fn verdict_for(reason: EndReason, side: Side) -> Verdict {
  if listener.is_draining() { return :interrupted }
  match reason {
    :too_long => :garbled(side)
    :closed | :aborted | :idle => :disconnected(side)
    :full | :draining | :stopped(_) => :interrupted
  }
}
