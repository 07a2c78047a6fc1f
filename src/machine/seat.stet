// How a seat's tasks ask the hub about it, and give it up.
part of machine

// However the connection ends, even in a panic, this frees its seat.
unique type Occupant { seat: Seat } cleanup leave(seat)

fn leave(seat: Seat) {
  pulse = beat()
  shared_state.change(Shared, (hub, tx) => hub.leave(edit tx, seat, pulse))
}

fn withdraw(seat: Seat, verdict: Verdict) {
  pulse = beat()
  shared_state.change(Shared, (hub, tx) => hub.withdraw(edit tx, seat, verdict, pulse))
}

fn verdict_for(reason: EndReason, side: Side) -> Verdict {
  // The other machine is never blamed, and nor is this one if the relay ended the connection.
  claim result.blamed() != side.other()
  claim if reason is :full | :draining | :stopped(_) { result.blamed() is none }

  match reason {
    :too_long => :garbled(side)
    :closed | :aborted | :idle => :disconnected(side)
    :full | :draining | :stopped(_) => :interrupted
  }
}

fn is_heard(seat: Seat) -> Bool { shared_state.read(Shared, hub => hub.is_heard(seat)) }

fn is_seated(seat: Seat) -> Bool { shared_state.read(Shared, hub => hub.is_seated(seat)) }

fn is_superseded(seat: Seat) -> Bool { shared_state.read(Shared, hub => hub.is_superseded(seat)) }

// A pair at an end may still be waiting for its other side, and leaving would stop it.
fn wait_until_unseated(seat: Seat) {
  _ = seat.news().wait_until(forever, () => not is_seated(seat))
}
