// Writes a seat's outbox to its machine.
part of machine

const write_timeout = 60s

fn write_output(socket: net.ConnId, seat: Seat) {
  claim before write(_, _, bytes) {
    last Hub.take_output(_, receiver) returned output and receiver == seat and bytes == output.text
  }

  claim never uses net.write_counted except [write]

  while wait_for_output(seat) {
    output = shared_state.change(Shared, (hub, _) => hub.take_output(seat))
    match write(socket, seat, output.text) {
      :sent => if output.is_last { return }
      // read_input reports a lost connection, once it has judged the lines that came before.
      :closed | :malformed => return
      :timed_out | :canceled => fail EndReason.aborted
    }
  }
}

// A machine that takes nothing for a minute loses its seat. It may still take the rest, for as long
// as the connection is held open.
fn write(socket: net.ConnId, seat: Seat, bytes: [u8]) -> Net.write {
  // It writes all of the bytes, and after that only those that the last write left.
  claim before net.write_counted(_, part, _) {
    if net.write_counted called {
      last net.write_counted returned (_, count) and part == bytes[count..]
    } else {
      part == bytes
    }
  }

  (outcome, sent) = net.write_counted(socket, bytes, write_timeout)
  if outcome is not :timed_out | :canceled { return outcome }
  withdraw(seat, if was_just_paused() { :paused } else { verdict_for(:aborted, seat.side) })
  wait_until_unseated(seat)
  net.write_counted(socket, bytes[sent..], forever).0
}

// A write doesn't say when its time ran out, but if that was in a pause, it gives up straight
// after.
fn was_just_paused() -> Bool {
  now = Clock.monotonic()
  beat().excuses(now - shortest_pause, now)
}

// Returns false if the task is canceled.
fn wait_for_output(seat: Seat) -> Bool {
  seat.news().wait_until(forever, () => shared_state.read(Shared, hub => hub.has_output(seat)))
}
