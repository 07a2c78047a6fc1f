// Signing in, and taking a place in a pair.
import net
import tasks
import server/scenarios { close, wait, write_bytes }
import ../main { with_relay }
import ./helpers { join, pair_up, receive, send }

test "a token says who is calling" with scenarios {
  with_relay(() => {
    expect send("a", "hello robot-token-for-tests\n") == "hello robot\n"
    expect send("b", "hello conveyor-token-for-tests\r\n") == "hello conveyor\n"
  })
}

test "a caller that doesn't sign in is turned away" with scenarios {
  with_relay(() => {
    for (line, expected) in [
      ("hello robot", "error wrong token\n"),
      ("say 0 offer", "error expected: hello TOKEN\n"),
    ] {
      reply = write_bytes(line, "{line}\n", 1s)
      expect reply.bytes() == expected and reply.is_closed()
    }

    expect send("long", "x".repeat(2000)) == "error the line is too long\n"
  })
}

test "thirty wrong guesses hold up the next, but not a machine with its token" with scenarios {
  guesses = List.filled_by(31, number => "{number}") + ["robot-token-for-tests"]
  with_relay(() => {
    for guess in guesses { _ = receive(guess) }
    for guess in guesses {
      // Only an Internet address is limited.
      Net.peer_key.answer_next(net.PeerKey { network: 1, subnet: 1, is_public: true })
      _ = write_bytes(guess, "hello {guess}\n", 0s)
      wait(10ms)
    }

    for guess in guesses[..30] { expect receive(guess) == "error wrong token\n" }
    expect receive(guesses[30]) == "error try later\n"
    expect receive(guesses[31]) == "hello robot\n"
  })
}

test "a connection is closed after a minute's silence, or an engineer's after an hour's"
    with scenarios {
  (greeting, limit) =
    each(("", 1m), ("hello robot-token-for-tests\n", 1m), ("hello engineer-token-for-tests\n", 1h))
  with_relay(() => {
    _ = send("a", greeting)
    wait(limit - 5s)
    expect not write_bytes("a", "", 100ms).is_closed()
    wait(10s)
    expect write_bytes("a", "", 100ms).is_closed()
  })
}

test "a machine can join only a free side of its own, on the same chart" with scenarios {
  with_relay(() => {
    replies = simulate(only: [], () => tasks.map_index(2, i => join("robot-{i}", "robot")))
    expect replies.sorted() == ["error that side of line-1 is taken\n", "waiting\n"]
    expect join("a", "conveyor", "line-1 gate")
      == "error line-1 is waiting with the chart palletizer\n"
    expect join("b", "conveyor", "line-1 other") == "error no such chart\n"
    expect join("c", "conveyor", "line:1 gate")
      == "error a name has only letters, digits, _ and -\n"
    expect join("d", "capper") == "error palletizer has no side named capper\n"
    expect join("e", "conveyor") == "start idle cases=0\n"
    expect join("f", "conveyor") == "error that side of line-1 is taken\n"
  })
}

test "a machine that leaves or speaks while it waits frees its side" with scenarios {
  with_relay(() => {
    expect join("a", "robot") == "waiting\n"
    close("a")
    expect join("b", "robot") == "waiting\n"
    expect send("b", "say 0 status\n") == "error wait for start\n"
    pair_up()
  })
}

test "a waiting machine that sends an overlong line is told so at once" with scenarios {
  with_relay(() => {
    expect join("a", "robot") == "waiting\n"
    reply = write_bytes("a", "x".repeat(2000), 100ms)
    expect reply.bytes() == "error the line is too long\n" and reply.is_closed()
    pair_up()
  })
}
