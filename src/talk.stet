// Handles one connection, from signing in to its end.
import net
import tasks
import server/auth_throttle
import server/config
import server/listener { Connection, EndReason }
import ./chart { Chart, Counter }
import ./engineer
import ./machine
import ./names { is_name }
import ./opening { Opening, parse_fields }
import ./protocol { max_line_size }

pub const options: listener.Options = listener.Options {
  shutdown_timeout: 4s,
  files_per_connection: 0,
  queues_new_callers: false,  // A machine that's kept in line could run out of time to resume.
  limits: tasks.Limits { cpu: :per_slice(10s), memory: 64 << 20 },
}

pub fn handle_connection(
  edit connection: Connection,
  tokens: config.Tokens,
  charts: [Frozen<Chart>],
) {
  // A caller speaks only for the side that its token names, and only the engineer's asks questions.
  claim before machine.join(_, _, opening, side, _) {
    last auth_throttle.verify_token_text returned :valid(name)
      and opening.chart.sides.of(side) == name
  }

  // It joins with the values that were checked.
  claim before machine.join(_, _, opening, _, _) {
    last Opening.new returned checked and identical(checked, opening)
  }

  claim before machine.resume(_, _, _, resumer, _) {
    last auth_throttle.verify_token_text returned :valid(name) and resumer == name
  }

  // The token that's kept secret is the one that it signed in with. A pair's name is in its report.
  claim before machine.join(_, pair, _, _, secret) {
    last auth_throttle.verify_token_text(_, secret, _) returned _ and not pair.contains(secret)
  }

  claim before machine.resume(_, _, _, _, secret) {
    last auth_throttle.verify_token_text(_, secret, _) returned _
  }

  claim before engineer.answer(_) {
    last auth_throttle.verify_token_text returned :valid(name) and name == "engineer"
  }

  machine.caller_arrived.wake_all()
  greeting = read_command(edit connection)
  ["hello", token] =
    greeting.words().list() else return connection.send("error expected: hello TOKEN\n")

  caller = match auth_throttle.verify_token_text(connection.socket, token, tokens) {
    :valid(name) => name
    :invalid => return connection.send("error wrong token\n")
    :try_later => return connection.send("error try later\n")
  }

  connection.send("hello {caller}\n")
  if caller == engineer.token_name {
    serve_engineer(edit connection)
  } else {
    serve_machine(edit connection, caller, token, charts)
  }
}

fn serve_engineer(edit connection: Connection) {
  connection.idle_timeout = 1h  // A person may be reading a report.
  while engineer.answer(read_command(edit connection)) is some(answer) { connection.send(answer) }
  connection.send("error expected: pairs, reports or report NUMBER\n")
}

fn serve_machine(edit connection: Connection, caller: Str, token: Str, charts: [Frozen<Chart>]) {
  command = read_command(edit connection)
  words = command.words().list()
  if words is ["resume", ..] {
    if words is [_, name, digits] and is_name(name) and digits.parse_digits(10) is some(count) {
      return machine.resume(edit connection, name, count, caller, token)
    }

    return connection.send("error expected: resume PAIR READ\n")
  }

  malformed = "error expected: join PAIR CHART\n"
  ["join", pair, chart_name, ..] = words else return connection.send(malformed)
  fields = parse_fields(words[3..]) else return connection.send(malformed)

  if pair.contains(token) { return connection.send(malformed) }
  if not is_name(pair) {
    return connection.send("error a name has only letters, digits, _ and -\n")
  }

  chart = charts.first_where(loaded => loaded.name == chart_name)
    else return connection.send("error no such chart\n")

  // The token decides the side, so that one supplier can't speak for the other.
  side = chart.side_named(caller)
    else return connection.send("error {chart.name} has no side named {caller}\n")

  opening = Opening(chart, fields) catch e {
    return connection.send(match e {
      :no_counter(name) => "error {chart.name} has no counter named {name}\n"
      :given_twice(name) => "error {name} is given twice\n"
      :out_of_range(Counter { name, range }) =>
        "error {name} runs from {range.low} to {range.high}\n"
    })
  }

  machine.join(edit connection, pair, opening, side, token)
}

fn read_command(edit connection: Connection) -> Text {
  connection.mark_idle()
  connection.read_line(max_line_size).utf8_lossy()
}

pub fn send_goodbye(socket: net.Conn, reason: EndReason) {
  match reason {
    :full => _ = Net.write(socket, "error the relay is full\n")
    :draining => _ = Net.write(socket, "error the relay is shutting down\n")
    :too_long => _ = Net.write(socket, "error the line is too long\n")
    :idle | :stopped(_) | :closed | :aborted => {}
  }
}
