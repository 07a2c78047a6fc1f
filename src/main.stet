// Reads the settings, and starts the listener.
import cli
import net
import tasks
import server/config
import server/listener
import ./talk

// Relays two machines' messages, and checks them against a chart.
// TOKENS lists who may sign in, as in conveyor:TOKEN,robot:TOKEN.
data Options is cli.Cli {
  listen: net.Address,  // where the controllers dial in
}

fn main() {
  Options { listen: address } = cli.read<Options>("referee")
  tokens = config.tokens_from_env("TOKENS")
  has_listened = listener.serve(
    address.host,
    address.port,
    talk.options,
    port => Console.line("listening on {address.line_with_port(port)}"),
    connection => talk.handle_connection(edit connection, tokens),
    talk.send_goodbye,
  )
  if not has_listened { tasks.quit(1) }
}
