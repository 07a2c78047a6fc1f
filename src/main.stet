// Reads the settings and the charts, and starts the listener.
import cli
import io
import net
import tasks
import server/config
import server/listener
import ./chart { Chart }
import ./chart_text
import ./engineer
import ./hub { Shared }
import ./machine
import ./pulse { Heart, Pulse }
import ./referee
import ./talk

// A message is forwarded only if the referee has just accepted it from that side.
claim before hub.Hub.forward(_, _, _, entry) inside hub.Hub.hear {
  last referee.Referee.accept(_, entry.side, entry.message.seen, entry.message.word, _) returned _
}

// The relay doesn't listen unless every chart was accepted.
claim before listener.serve { load_charts returned _ }

// A line gets to the hub, and leaves it, only by the functions that tie a seat to a connection.
claim never uses hub.Hub.hear except [machine.read_input]
claim never uses hub.Hub.take_output except [machine.write_output, machine.discard_output]
claim never uses hub.Hub.resume except [machine.resume]

claim never uses hub.Hub.catch_up except [
  machine.catch_up_with_lines,
  machine.catch_up_with_callers,
]

claim never uses machine.catch_up_with_callers except [machine.run_stand_ins]
claim never uses machine.discard_output except [machine.run_stand_ins]
claim never uses machine.serve except [machine.join, machine.resume]
claim never uses machine.join except [talk.handle_connection]
claim never uses machine.resume except [talk.handle_connection]

// These are used only to answer the engineer. A machine can get only a report for its own side.
claim never uses hub.Hub.describe_pairs except [engineer.answer]
claim never uses hub.Hub.headlines except [engineer.answer]
claim never uses hub.Hub.report except [engineer.answer]

// Relays two machines' messages, and checks them against a chart.
// TOKENS lists who may sign in, as in conveyor:TOKEN,robot:TOKEN,engineer:TOKEN.
data Options {
  chart_files: ChartFiles,
  listen: net.Address?,  // where the controllers dial in. Without it, the charts are only checked
}

Options is cli.Cli { chart_files as "CHART" }

type ChartFiles = List<cli.File> where it.size > 0

fn load_charts(files: [cli.File]) -> List<Frozen<Chart>> {
  claim if succeeds { chart_text.parse never failed and result.size == files.size }

  var charts = List<Frozen<Chart>>()
  for file in files {
    chart = chart_text.parse(io.read_text(file.path())) catch chart_text.Refusal(refusal) {
      fail config.exit_error(2, "refused {file}: {refusal}")
    }

    if charts.any(earlier => earlier.name == chart.name) {
      fail config.exit_error(2, "refused {file}: there's already a chart named {chart.name}")
    }

    if chart.side_named(engineer.token_name) is not none {
      fail config.exit_error(2, "refused {file}: a side can't be named {engineer.token_name}")
    }

    charts.push(Frozen.of(chart))
  }

  charts
}

fn main() {
  Options { chart_files, listen } = cli.read<Options>("referee")
  charts = load_charts(chart_files)
  address = listen else {
    for chart in charts { Console.line("accepted {chart.name}") }
    return
  }

  tokens = config.tokens_from_env("TOKENS")
  with Shared = hub.new(), Heart = Pulse(Clock.monotonic()) {
    has_listened = listener.serve(
      address.host,
      address.port,
      talk.options,
      port => Console.line("listening on {address.line_with_port(port)}"),
      connection => talk.handle_connection(edit connection, tokens, charts),
      talk.send_goodbye,
      background: () => {
        _ = tasks.all(pulse.keep_beating, machine.run_stand_ins, machine.stop_pairs_at_shutdown)
      },
    )
    if not has_listened { tasks.quit(1) }
  }
}
