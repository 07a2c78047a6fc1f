// Tests the command line, and starts the real main for the scenes in scenes/.
import server/scenarios { run_command }
import ./scenes/helpers { resumable }

const callers: List<Text> = ["conveyor", "robot", "capper", "engineer"]
const tokens: Text = "TOKENS=" + callers.map(name => "{name}:{name}-token-for-tests").join(",")
pub const palletizer: Str = embed "../charts/palletizer.chart"
const ambiguous = "chart c\nsides a b\nstate s\na says x -> s\na says x -> e\nend e\n"

// Either side may take the gate, so two that try at once collide.
const gate = """
  chart gate
  sides conveyor robot
  state free
    conveyor says mine -> taken
    robot says mine -> taken
  state taken
    conveyor says done -> free
  """

// Runs a relay that has this chart and the gate.
pub fn with_relay(chart: Str = palletizer, scene: fn()) {
  scenarios.run(
    main,
    settings: [tokens, "--listen", "127.0.0.1:8090", "chart", "gate"],
    files: [("chart", chart.bytes), ("gate", gate.bytes)],
    scene,
  )
}

test "with nowhere to listen, each chart is only checked" with scenarios {
  from_windows = "\u{feff}" + palletizer.replace("\n", "\r\n")
  files = [("supplied", palletizer.bytes), ("gate", gate.bytes), ("windows", from_windows.bytes)]
  scenarios.run(main, autostart: false, files: files, () => {
    checked = run_command("supplied gate")
    expect checked.stdout == "accepted palletizer\naccepted gate\n" and checked.exit_code == 0
    expect run_command("windows").stdout == "accepted palletizer\n"
  })
}

test "an ambiguous chart is refused before the relay listens" with scenarios {
  files = [("good", palletizer.bytes), ("bad", ambiguous.bytes)]
  scenarios.run(main, autostart: false, settings: [tokens], files: files, () => {
    expect run_command("good").stdout == "accepted palletizer\n"

    refused = run_command("--listen 127.0.0.1:8090 good bad")
    expect refused.exit_code == 2 and refused.stdout == ""
    expect refused.stderr.contains("line 5: ambiguous with line 4, since both apply in s")
    expect run_command("good good").stderr.contains("there's already a chart named palletizer")
  })
}

test "a chart can't give the engineer a side" with scenarios {
  files = [("c", "chart c\nsides a engineer\nstate s\na says x\n".bytes)]
  scenarios.run(main, autostart: false, files: files, () => {
    expect run_command("c").stderr.contains("a side can't be named engineer")
  })
}

test "a chart with no time to resume, or with two, is refused" with scenarios {
  chart = each(resumable(time: "0s"), resumable(resumable()))
  scenarios.run(main, autostart: false, files: [("c", chart.bytes)], () => {
    expect run_command("c").exit_code == 2
  })
}
