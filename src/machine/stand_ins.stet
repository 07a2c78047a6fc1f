// Holds the seats of the sides that are away.
part of machine

// Each side that's away has a stand-in, which holds its seat with no connection. So a pair's clock
// keeps running, and a shutdown stops it, even if both of its machines have gone.
pub fn run_stand_ins() {
  tasks.workers(
    max_tasks: tasks.unlimited,
    () => hub.vacancy_added.wait_for_item(
      () => shared_state.change(Shared, (hub, _) => hub.take_vacancy())
    ),
    seat => stand_in(seat),
  )
}

// Returns once the side has resumed, or its pair has stopped.
fn stand_in(seat: Seat) {
  occupant = Occupant { seat }
  tasks.cancel_when(
    () => discard_output(occupant.seat),
    () => tasks.cancel_when(() => keep_time(seat), () => catch_up_with_callers(seat)),
  )
}

fn discard_output(seat: Seat) {
  while wait_for_output(seat) {
    if shared_state.change(Shared, (hub, _) => hub.take_output(seat)).is_last { return }
  }
}
