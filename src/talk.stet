// Handles one connection, from signing in to its end.
import net
import tasks
import server/auth_throttle
import server/config
import server/listener { Connection, EndReason }

const max_line_size = 1024

pub const options: listener.Options = listener.Options {
  shutdown_timeout: 4s,
  files_per_connection: 0,
  limits: tasks.Limits { cpu: :per_slice(10s), memory: 64 << 20 },
}

pub fn handle_connection(edit connection: Connection, tokens: config.Tokens) {
  greeting = read_command(edit connection)
  ["hello", token] =
    greeting.words().list() else return connection.send("error expected: hello TOKEN\n")

  match auth_throttle.verify_token_text(connection.socket, token, tokens) {
    :valid(name) => connection.send("hello {name}\n")
    :invalid => connection.send("error wrong token\n")
    :try_later => connection.send("error try later\n")
  }
}

fn read_command(edit connection: Connection) -> Text {
  connection.mark_idle()
  connection.read_line(max_line_size).utf8_lossy()
}

pub fn send_goodbye(socket: net.Conn, reason: EndReason) {
  match reason {
    :full => _ = Net.write(socket, "error the relay is full\n")
    :draining => _ = Net.write(socket, "error the relay is shutting down\n")
    :too_long => _ = Net.write(socket, "error the line is too long\n")
    :idle | :stopped(_) | :closed | :aborted => {}
  }
}
