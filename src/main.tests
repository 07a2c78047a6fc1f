// These tests run the real main on a simulated network and clock.
import server/scenarios { checkpoint, run_command, send_sigterm, write_bytes }

const tokens = "TOKENS=conveyor:conveyor-token-for-tests,robot:robot-token-for-tests"
const palletizer: [u8] = embed "../charts/palletizer.chart"
const ambiguous = "chart c\nsides a b\nstate s\na says x -> s\na says x -> e\nend e\n"

fn with_relay(scenario: fn()) {
  scenarios.run(
    main,
    settings: [tokens, "--listen", "127.0.0.1:8090", "palletizer.chart"],
    files: [("palletizer.chart", palletizer)],
    scenario,
  )
}

// Sends text on the named connection, and returns what arrives. This takes 100 ms.
fn send(connection: Str, text: Str) -> Text {
  write_bytes(connection, text, 100ms).bytes().utf8_lossy()
}

fn receive(connection: Str) -> Text { send(connection, "") }

test "a token says who is calling" with scenarios {
  with_relay(() => {
    expect send("a", "hello robot-token-for-tests\n") == "hello robot\n"
    expect send("b", "hello conveyor-token-for-tests\r\n") == "hello conveyor\n"
  })
}

test "a caller that doesn't sign in is turned away" with scenarios {
  with_relay(() => {
    for (line, expected) in [
      ("hello robot", "error wrong token\n"),
      ("say 0 offer", "error expected: hello TOKEN\n"),
    ] {
      reply = write_bytes(line, "{line}\n", 1s)
      expect reply.bytes() == expected and reply.is_closed()
    }

    expect send("long", "x".repeat(2000)) == "error the line is too long\n"
  })
}

test "a shutdown doesn't wait for an idle client" with scenarios {
  with_relay(() => {
    expect receive("a") == ""
    since = checkpoint()
    send_sigterm()
    expect since.exit_codes() == [0]
    expect checkpoint().at - since.at < 1000
    expect receive("a") == "error the relay is shutting down\n"
  })
}

test "an ambiguous chart is refused before the relay listens" with scenarios {
  files = [("good", palletizer), ("bad", ambiguous.bytes)]
  scenarios.run(main, autostart: false, settings: [tokens], files: files, () => {
    expect run_command("good").stdout == "accepted palletizer\n"

    refused = run_command("--listen 127.0.0.1:8090 good bad")
    expect refused.exit_code == 2 and refused.stdout == ""
    expect refused.stderr.contains("line 5: ambiguous with line 4, since both apply in s")
    expect run_command("good good").stderr.contains("there's already a chart named palletizer")
  })
}
