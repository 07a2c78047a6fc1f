// Ends a connection so that its machine gets its report, even if it's stalled or still speaking.
//
// If input arrives on a socket that's been closed, the system resets it, and discards whatever the
// machine hasn't yet taken. So the socket has to stay open after the last write.
import net
import tasks

const time_to_read = 60s

// Drops the machine's input, and closes the socket once it has taken nothing for a minute. Run this
// from the stop on, beside the last writes, since a machine may not read until it has sent a lot.
pub fn hold_open(socket: net.ConnId) {
  var due = Clock.monotonic() + time_to_read
  while Clock.monotonic() < due {
    untaken = Net.unacked_bytes(socket)
    tasks.limit_waits(1s, () => drop_input(socket))
    if tasks.is_canceled() { return }
    if Net.unacked_bytes(socket) < untaken { due = Clock.monotonic() + time_to_read }
  }

  Net.close(socket)
}

// Returns only when it's canceled.
fn drop_input(socket: net.ConnId) {
  var input = List<u8>()
  while Net.read(socket, edit input, 16 << 10) is :ok(_) { input.clear() }
  _ = tasks.sleep(forever)
}

// Tells the machine that it has been sent everything, and waits for it to hang up, or a shutdown.
pub fn finish(socket: net.ConnId) {
  Net.shutdown(socket)
  tasks.cancel_when(() => { _ = Net.wait_for_close(socket) }, () => { _ = Signal.wait_for_term() })
}
