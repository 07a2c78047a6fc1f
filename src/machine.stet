// Serves a controller that has asked to join a pair or to resume one.
part machine/catching_up, machine/reading, machine/seat
part machine/stand_ins, machine/timers, machine/writing

import net
import shared_state
import tasks
import server/config
import server/listener { Connection, EndReason }
import ./chart { Side }
import ./hub { Hub, Seat, Shared }
import ./opening { Opening }
import ./parting
import ./protocol { listing, max_line_size }
import ./pulse { beat, shortest_pause }
import ./verdict { Verdict }

// How long a connection whose side has a new seat gets to take its last lines.
const time_until_reset = 100ms

pub fn join(edit connection: Connection, pair: Str, opening: Opening, side: Side, token: Str) {
  // A machine joins as the side that it was given, and speaks and listens only from that seat.
  claim before Hub.join(_, _, name, joined, as_side) {
    name == pair and identical(joined, opening) and as_side == side
  }

  claim before Hub.join { last config.has_memory_for_growth returned true }
  claim before serve(_, served, secret) { Hub.join returned served and secret == token }

  connection.flush()  // Earlier replies have to go out before write_output takes over.
  if not has_memory_for(hub => hub.reserve_for_join()) { fail EndReason.full }
  seat = shared_state.change(Shared, (hub, tx) => hub.join(edit tx, pair, opening, side)) catch e {
    return connection.send(match e {
      :taken => "error that side of {pair} is taken\n"
      :other_chart(name) => "error {pair} is waiting with the chart {name}\n"
      :other_value(given) => "error {pair} is waiting with {given.counter}={given.value}\n"
    })
  }

  serve(edit connection, seat, token)
}

// `caller` is the name of the machine's token, and `count` is how many messages it has read.
pub fn resume(edit connection: Connection, pair: Str, count: Int, caller: Str, token: Str) {
  claim before Hub.resume(_, _, name, as_caller, as_count, _, _) {
    name == pair and as_caller == caller and as_count == count
  }

  claim before Hub.resume(has_memory: found) { last config.has_memory_for_growth returned found }
  claim before serve(_, served, secret) { Hub.resume returned :seated(served) and secret == token }

  connection.flush()
  has_memory = has_memory_for(hub => hub.reserve_for_resume())
  pulse = beat()
  resumption = shared_state.change(
    Shared,
    (hub, tx) => hub.resume(edit tx, pair, caller, count, has_memory, pulse),
  ) catch e {
    return connection.send(match e {
      :nothing_to_resume => "error nothing to resume\n"
      :impossible_count => "error impossible count\n"
    })
  }

  match resumption {
    :seated(seat) => serve(edit connection, seat, token)
    :stopped(report) => send_report(edit connection, report)
  }
}

fn send_report(edit connection: Connection, report: [Text]) {
  socket = connection.socket
  tasks.cancel_when(
    () => {
      connection.send(listing(report))
      connection.flush()
      parting.finish(socket)
    },
    () => parting.hold_open(socket),
  )
}

// Reading, writing and timing each have a task. So a machine that's slow to read can't stop the
// clock, and an answer that it sends in time is heard in time.
fn serve(edit connection: Connection, seat: Seat, token: Str) {
  claim before read_input(_, reader, secret) { reader == seat and secret == token }
  claim before write_output(_, writer) { writer == seat }

  occupant = Occupant { seat }
  connection.idle_timeout = forever  // Only the chart says how long a machine may be silent.

  // The connection ends as soon as either of these does.
  socket = connection.socket
  tasks.cancel_when(
    () => converse(edit connection, occupant.seat, token),
    () => supervise(socket, seat),
  )
}

// Reads and writes until the seat is given up and its last line is sent. After a stop, it then
// waits for the machine to hang up.
fn converse(edit connection: Connection, seat: Seat, token: Str) {
  socket = connection.socket
  _ = tasks.all(
    () => {
      read_input(edit connection, seat, token)
      wait_until_unseated(seat)
    },
    // A shutdown cancels these tasks, but the verdict still has to go out.
    () => as_cleanup(() => write_output(socket, seat)),
  )
  if not is_superseded(seat) { parting.finish(socket) }
}

// Keeps time until the seat is given up, and then limits how much longer the connection lasts.
fn supervise(socket: net.ConnId, seat: Seat) {
  keep_time(seat)
  if is_superseded(seat) {
    // It was lost or replaced, and the pair goes on without it. A write to a dead connection would
    // hold it, and its backlog, for a minute.
    if tasks.sleep(time_until_reset) is :woke { net.reset(socket) }
  } else {
    // The pair has stopped, or never started, and the machine gets time to read why.
    parting.hold_open(socket)
  }
}

fn has_memory_for(reserve: pure fn(Hub) -> Int) -> Bool {
  config.has_memory_for_growth(shared_state.read(Shared, reserve))
}
