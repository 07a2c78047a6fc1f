// Passes a machine's lines to the hub.
part of machine

// Busy connections take turns at a line each, but one whose deadline is near gets this many.
const hurried_lines = 16

fn read_input(edit connection: Connection, seat: Seat, token: Str) {
  claim before Hub.hear(_, _, sender, line, secret, _) {
    sender == seat and secret == token and last next_line returned some(line)
  }

  // A hub that ran out of memory couldn't even stop a pair, since that adds a report.
  claim before Hub.hear { last config.has_memory_for_growth returned true }

  var reads = 0
  while is_heard(seat) {
    catch_up_with_lines(connection, seat)
    reads += 1
    input = next_line(edit connection, seat, reads) catch reason {
      // A machine that wasn't paired yet gets no report, so the listener tells it why.
      was_waiting = shared_state.read(Shared, hub => hub.is_waiting(seat))
      withdraw(seat, verdict_for(reason, seat.side))
      if was_waiting { fail reason }
      return
    }

    line = input else continue
    if not has_memory_for(hub => hub.reserve_for_line(seat)) {
      return withdraw(seat, verdict_for(:full, seat.side))
    }

    pulse = beat()
    shared_state.change(Shared, (hub, tx) => hub.hear(edit tx, seat, line, token, pulse))
  }
}

// Returns none if the side is no longer heard, or it's time to note that it has nothing waiting.
// `reads` counts this connection's calls.
fn next_line(edit connection: Connection, seat: Seat, reads: Int) -> List<u8>? {
  claim if succeeds and result is some(line) {
    Connection.read_line returned line or Connection.read_line_or returned some(line)
  }

  socket = connection.socket
  connection.mark_idle()

  // read_line_or lets the other connections have a turn, and read_line doesn't.
  if reads % hurried_lines != 0 and connection.buffered().has('\n') and must_catch_up(seat) {
    return connection.read_line(max_line_size)
  }

  connection.read_line_or(
    max_line_size,
    seat.news(),
    () => not is_heard(seat) or (must_catch_up(seat) and net.read_would_block(socket)),
  )
}
