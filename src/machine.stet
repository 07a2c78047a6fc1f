// Serves a controller that has asked to join a pair or to resume one.
import net
import shared_state
import tasks
import server/config
import server/listener { Connection, EndReason }
import ./chart { Side }
import ./hub { Hub, Seat, Shared }
import ./opening { Opening }
import ./parting
import ./protocol { listing, max_line_size }
import ./pulse { beat, shortest_pause }
import ./verdict { Verdict }

const write_timeout = 60s

// How long a connection whose side has a new seat gets to take its last lines.
const time_until_reset = 100ms

// Busy connections take turns at a line each, but one whose deadline is near gets this many.
const hurried_lines = 16

// This is woken for each new connection, which may be from a machine that's coming back.
pub const caller_arrived = tasks.Notify.new()

// A `resume` that has arrived is acted on by the time that every task has had this many turns. When
// measured, it nearly always took one or two, and the other two are a margin, since the listener
// promises no number. Each extra turn makes a quiet spell harder to find on a busy relay.
const turns_to_resume = 4

// However the connection ends, even in a panic, this frees its seat.
unique type Occupant { seat: Seat } cleanup leave(seat)

fn leave(seat: Seat) {
  pulse = beat()
  shared_state.change(Shared, (hub, tx) => hub.leave(edit tx, seat, pulse))
}

pub fn join(edit connection: Connection, pair: Str, opening: Opening, side: Side, token: Str) {
  // A machine joins as the side that it was given, and speaks and listens only from that seat.
  claim before Hub.join(_, _, name, joined, as_side) {
    name == pair and identical(joined, opening) and as_side == side
  }

  claim before Hub.join { last config.has_memory_for_growth returned true }
  claim before serve(_, served, secret) { Hub.join returned served and secret == token }

  connection.flush()  // Earlier replies have to go out before write_output takes over.
  if not has_memory_for(hub => hub.reserve_for_join()) { fail EndReason.full }
  seat = shared_state.change(Shared, (hub, tx) => hub.join(edit tx, pair, opening, side)) catch e {
    return connection.send(match e {
      :taken => "error that side of {pair} is taken\n"
      :other_chart(name) => "error {pair} is waiting with the chart {name}\n"
      :other_value(given) => "error {pair} is waiting with {given.counter}={given.value}\n"
    })
  }

  serve(edit connection, seat, token)
}

// `caller` is the name of the machine's token, and `count` is how many messages it has read.
pub fn resume(edit connection: Connection, pair: Str, count: Int, caller: Str, token: Str) {
  claim before Hub.resume(_, _, name, as_caller, as_count, _, _) {
    name == pair and as_caller == caller and as_count == count
  }

  claim before Hub.resume(has_memory: found) { last config.has_memory_for_growth returned found }
  claim before serve(_, served, secret) { Hub.resume returned :seated(served) and secret == token }

  connection.flush()
  has_memory = has_memory_for(hub => hub.reserve_for_resume())
  pulse = beat()
  resumption = shared_state.change(
    Shared,
    (hub, tx) => hub.resume(edit tx, pair, caller, count, has_memory, pulse),
  ) catch e {
    return connection.send(match e {
      :nothing_to_resume => "error nothing to resume\n"
      :impossible_count => "error impossible count\n"
    })
  }

  match resumption {
    :seated(seat) => serve(edit connection, seat, token)
    :stopped(report) => send_report(edit connection, report)
  }
}

fn send_report(edit connection: Connection, report: [Text]) {
  socket = connection.socket
  tasks.cancel_when(
    () => {
      connection.send(listing(report))
      connection.flush()
      parting.finish(socket)
    },
    () => parting.hold_open(socket),
  )
}

// Reading, writing and timing each have a task. So a machine that's slow to read can't stop the
// clock, and an answer that it sends in time is heard in time.
fn serve(edit connection: Connection, seat: Seat, token: Str) {
  claim before read_input(_, reader, secret) { reader == seat and secret == token }
  claim before write_output(_, writer) { writer == seat }

  occupant = Occupant { seat }
  connection.idle_timeout = forever  // Only the chart says how long a machine may be silent.

  // The connection ends as soon as either of these does.
  socket = connection.socket
  tasks.cancel_when(
    () => converse(edit connection, occupant.seat, token),
    () => supervise(socket, seat),
  )
}

// Reads and writes until the seat is given up and its last line is sent. After a stop, it then
// waits for the machine to hang up.
fn converse(edit connection: Connection, seat: Seat, token: Str) {
  socket = connection.socket
  _ = tasks.all(
    () => {
      read_input(edit connection, seat, token)
      wait_until_unseated(seat)
    },
    // A shutdown cancels these tasks, but the verdict still has to go out.
    () => as_cleanup(() => write_output(socket, seat)),
  )
  if not is_superseded(seat) { parting.finish(socket) }
}

// Keeps time until the seat is given up, and then limits how much longer the connection lasts.
fn supervise(socket: net.ConnId, seat: Seat) {
  keep_time(seat)
  if is_superseded(seat) {
    // It was lost or replaced, and the pair goes on without it. A write to a dead connection would
    // hold it, and its backlog, for a minute.
    if tasks.sleep(time_until_reset) is :woke { net.reset(socket) }
  } else {
    // The pair has stopped, or never started, and the machine gets time to read why.
    parting.hold_open(socket)
  }
}

fn read_input(edit connection: Connection, seat: Seat, token: Str) {
  claim before Hub.hear(_, _, sender, line, secret, _) {
    sender == seat and secret == token and last next_line returned some(line)
  }

  // A hub that ran out of memory couldn't even stop a pair, since that adds a report.
  claim before Hub.hear { last config.has_memory_for_growth returned true }

  var reads = 0
  while is_heard(seat) {
    catch_up_with_lines(connection, seat)
    reads += 1
    input = next_line(edit connection, seat, reads) catch reason {
      // A machine that wasn't paired yet gets no report, so the listener tells it why.
      was_waiting = shared_state.read(Shared, hub => hub.is_waiting(seat))
      withdraw(seat, verdict_for(reason, seat.side))
      if was_waiting { fail reason }
      return
    }

    line = input else continue
    if not has_memory_for(hub => hub.reserve_for_line(seat)) {
      return withdraw(seat, verdict_for(:full, seat.side))
    }

    pulse = beat()
    shared_state.change(Shared, (hub, tx) => hub.hear(edit tx, seat, line, token, pulse))
  }
}

// Returns none if the side is no longer heard, or it's time to note that it has nothing waiting.
// `reads` counts this connection's calls.
fn next_line(edit connection: Connection, seat: Seat, reads: Int) -> List<u8>? {
  claim if succeeds and result is some(line) {
    Connection.read_line returned line or Connection.read_line_or returned some(line)
  }

  socket = connection.socket
  connection.mark_idle()

  // read_line_or lets the other connections have a turn, and read_line doesn't.
  if reads % hurried_lines != 0 and connection.buffered().has('\n') and must_catch_up(seat) {
    return connection.read_line(max_line_size)
  }

  connection.read_line_or(
    max_line_size,
    seat.news(),
    () => not is_heard(seat) or (must_catch_up(seat) and net.read_would_block(socket)),
  )
}

// Call this only between lines. The time at which a line arrived isn't known, but a connection that
// has none waiting can't be hiding an answer.
fn catch_up_with_lines(connection: Connection, seat: Seat) {
  claim before catch_up(noted, time) {
    noted == seat
      and last Clock.monotonic returned time
      and last net.read_would_block(connection.socket) returned true
      and not connection.buffered().has('\n')
  }

  if not must_catch_up(seat) or connection.buffered().has('\n') { return }
  now = Clock.monotonic()
  if net.read_would_block(connection.socket) { catch_up(seat, now) }
}

// A side that's away may be among the callers that have yet to be let in. The listener lets some in
// at each turn, so there are none left once several turns have brought none.
fn catch_up_with_callers(seat: Seat) {
  while tasks.may_wait() and seat.news().wait_until(forever, () => must_catch_up(seat)) {
    now = Clock.monotonic()
    is_quiet = caller_arrived.watch(watch => {
      for _ in 0..turns_to_resume {
        if tasks.sleep(0s) is not :woke { return false }
      }

      not watch.was_woken()
    })

    if is_quiet { catch_up(seat, now) }
  }
}

fn catch_up(seat: Seat, time: MonotonicTime) {
  claim before Hub.catch_up(_, noted, at) { noted == seat and at == time }

  shared_state.change(Shared, (hub, _) => hub.catch_up(seat, time))
}

fn must_catch_up(seat: Seat) -> Bool {
  shared_state.read(Shared, hub => hub.catch_up_from(seat)) is some(from)
    and Clock.monotonic() >= from
}

fn has_memory_for(reserve: pure fn(Hub) -> Int) -> Bool {
  config.has_memory_for_growth(shared_state.read(Shared, reserve))
}

fn write_output(socket: net.ConnId, seat: Seat) {
  claim before write(_, _, bytes) {
    last Hub.take_output(_, receiver) returned output and receiver == seat and bytes == output.text
  }

  claim never uses net.write_counted except [write]

  while wait_for_output(seat) {
    output = shared_state.change(Shared, (hub, _) => hub.take_output(seat))
    match write(socket, seat, output.text) {
      :sent => if output.is_last { return }
      // read_input reports a lost connection, once it has judged the lines that came before.
      :closed | :malformed => return
      :timed_out | :canceled => fail EndReason.aborted
    }
  }
}

// A machine that takes nothing for a minute loses its seat. It may still take the rest, for as long
// as the connection is held open.
fn write(socket: net.ConnId, seat: Seat, bytes: [u8]) -> Net.write {
  // It writes all of the bytes, and after that only those that the last write left.
  claim before net.write_counted(_, part, _) {
    if net.write_counted called {
      last net.write_counted returned (_, count) and part == bytes[count..]
    } else {
      part == bytes
    }
  }

  (outcome, sent) = net.write_counted(socket, bytes, write_timeout)
  if outcome is not :timed_out | :canceled { return outcome }
  withdraw(seat, if was_just_paused() { :paused } else { verdict_for(:aborted, seat.side) })
  wait_until_unseated(seat)
  net.write_counted(socket, bytes[sent..], forever).0
}

// Returns false if the task is canceled.
fn wait_for_output(seat: Seat) -> Bool {
  seat.news().wait_until(forever, () => shared_state.read(Shared, hub => hub.has_output(seat)))
}

// Each side that's away has a stand-in, which holds its seat with no connection. So a pair's clock
// keeps running, and a shutdown stops it, even if both of its machines have gone.
pub fn run_stand_ins() {
  tasks.workers(
    max_tasks: tasks.unlimited,
    () => hub.vacancy_added.wait_for_item(
      () => shared_state.change(Shared, (hub, _) => hub.take_vacancy())
    ),
    seat => {
      occupant = Occupant { seat }
      tasks.cancel_when(
        () => discard_output(occupant.seat),
        () => tasks.cancel_when(() => keep_time(seat), () => catch_up_with_callers(seat)),
      )
    },
  )
}

fn discard_output(seat: Seat) {
  while wait_for_output(seat) {
    if shared_state.change(Shared, (hub, _) => hub.take_output(seat)).is_last { return }
  }
}

// Returns once the seat is given up, or the task is canceled.
fn keep_time(seat: Seat) {
  while not tasks.is_canceled() and is_seated(seat) {
    alarms = alarms_of(seat)
    now = Clock.monotonic()
    var time_left = alarms.deadline.map(due => due - now) else forever
    if alarms.catch_up_from is some(from) {
      // Whatever is waiting for this side's input has to say that there is none.
      if now >= from { seat.news().wake_all() } else { time_left = min(time_left, from - now) }
    }

    _ = seat.news().wait_until(time_left, () => alarms_of(seat) != alarms or not is_seated(seat))
    check_clock(seat)
  }
}

data Alarms { deadline: MonotonicTime?, catch_up_from: MonotonicTime? }

fn alarms_of(seat: Seat) -> Alarms {
  shared_state.read(Shared, hub => Alarms {
    deadline: hub.deadline(seat),
    catch_up_from: hub.catch_up_from(seat),
  })
}

fn is_heard(seat: Seat) -> Bool { shared_state.read(Shared, hub => hub.is_heard(seat)) }

fn is_seated(seat: Seat) -> Bool { shared_state.read(Shared, hub => hub.is_seated(seat)) }

fn is_superseded(seat: Seat) -> Bool { shared_state.read(Shared, hub => hub.is_superseded(seat)) }

// A pair at an end may still be waiting for its other side, and leaving would stop it.
fn wait_until_unseated(seat: Seat) {
  _ = seat.news().wait_until(forever, () => not is_seated(seat))
}

// The listener ends a pair's own tasks only once other connections let it.
pub fn stop_pairs_at_shutdown() {
  if Signal.wait_for_term() is not :stop { return }
  for seat in shared_state.read(Shared, hub => hub.a_seat_of_each_pair()) {
    check_clock(seat)
    if not tasks.yield_now() { return }  // Reports that have been sent free their memory.
  }
}

fn check_clock(seat: Seat) {
  pulse = beat()
  shared_state.change(Shared, (hub, tx) => hub.check_clock(edit tx, seat, pulse))
}

fn withdraw(seat: Seat, verdict: Verdict) {
  pulse = beat()
  shared_state.change(Shared, (hub, tx) => hub.withdraw(edit tx, seat, verdict, pulse))
}

// A write doesn't say when its time ran out, but if that was in a pause, it gives up straight
// after.
fn was_just_paused() -> Bool {
  now = Clock.monotonic()
  beat().excuses(now - shortest_pause, now)
}

fn verdict_for(reason: EndReason, side: Side) -> Verdict {
  // The other machine is never blamed, and nor is this one if the relay ended the connection.
  claim result.blamed() != side.other()
  claim if reason is :full | :draining | :stopped(_) { result.blamed() is none }

  match reason {
    :too_long => :garbled(side)
    :closed | :aborted | :idle => :disconnected(side)
    :full | :draining | :stopped(_) => :interrupted
  }
}
