// What the scenes share. A scene runs the real main on a simulated network and clock.
import server/scenarios { close, main_host, wait, write_bytes }
import ../main { palletizer, with_relay }

pub type Role = conveyor | robot

// A time in tens of milliseconds.
pub type Ticks = Int where 0 <= it <= 120

pub fn chart_of(body: Str) -> Text { "chart c\nsides conveyor robot\n{body}" }

// Returns the chart with `resume within TIME` added.
pub fn resumable(chart: Str = palletizer, time: Str = "3s") -> Text {
  chart.replace("\nsides conveyor robot\n", "\nsides conveyor robot\nresume within {time}\n")
}

pub const two_goodbyes = """
  state open
    conveyor says bye -> half
    robot says bye -> half
  state half
    conveyor says bye -> closed
    robot says bye -> closed
    robot says status
  end closed
    robot says status
  """

// Like `with_relay`, with line-1 already paired on the chart.
pub fn with_pair(chart: Str = palletizer, scene: fn()) {
  title = chart.lines().first_where(line => line.starts_with("chart ")) else panic("it has no name")
  with_relay(chart, () => {
    pair_up(title.trim_prefix("chart "))
    scene()
  })
}

// Sends text on the named connection, and returns what arrives. This takes 100 ms.
pub fn send(connection: Str, text: Str) -> Text {
  write_bytes(connection, text, 100ms).bytes().utf8_lossy()
}

pub fn receive(connection: Str) -> Text { send(connection, "") }

// Returns the time at which the connection was dropped.
pub fn hang_up(connection: Str) -> ignorable MonotonicTime {
  time = Clock.monotonic()
  close(connection)
  time
}

pub fn wait_until(time: MonotonicTime) { wait(time - Clock.monotonic()) }

// Freezes the relay, and returns at once.
pub fn pause_until(time: MonotonicTime) { main_host().pause(time - Clock.monotonic()) }

pub fn hello(caller: Str) -> Text { "hello {caller}-token-for-tests\n" }

// Signs in as `caller` on the named connection, and returns the reply to `line`.
pub fn request(connection: Str, caller: Str, line: Str, must_close: Bool = false) -> Text {
  reply = write_bytes(connection, "{hello(caller)}{line}\n", 100ms)
  expect reply.is_closed() or not must_close
  reply.bytes().utf8_lossy().strip_prefix("hello {caller}\n") else panic("it wasn't signed in")
}

pub fn join(connection: Str, side: Str, what: Str = "line-1 palletizer") -> Text {
  request(connection, side, "join {what}")
}

pub fn resume(connection: Str, side: Str, count: Int) -> Text {
  request(connection, side, "resume line-1 {count}")
}

// Makes a request on a new connection, which the relay has to close.
pub fn request_in_vain(side: Str, line: Str) -> Text {
  reply = request("late", side, line, must_close: true)
  close("late")
  reply
}

// Puts a question to the relay as the engineer.
pub fn ask(question: Str) -> Text {
  answer = request("eve", "engineer", question)
  close("eve")
  answer
}

// Pairs the connections named "conveyor" and "robot".
pub fn pair_up(chart_name: Str = "palletizer") {
  expect join("conveyor", "conveyor", "line-1 {chart_name}") == "waiting\n"
  start = join("robot", "robot", "line-1 {chart_name}")
  expect start.starts_with("start ") and receive("conveyor") == start
}

// Pairs the machines, and has the conveyor say goodbye. The robot gets it, but doesn't confirm it.
pub fn reach_the_end() -> ignorable MonotonicTime {
  pair_up()
  ended_at = Clock.monotonic()
  expect send("conveyor", "say 0 bye\n") == "ok 1\n" and receive("robot") == "msg 1 0 bye\n"
  ended_at
}

pub const long_status: Text = "0 status {"x".repeat(1000)}\n"

// Has the conveyor say `long_status` that many times. A hundred are more than the simulated network
// holds, so the relay's write waits until the robot reads.
pub fn fill_backlog(count: Int, conveyor: Str = "conveyor") {
  for sent in 0..count by 50 {
    _ = send(conveyor, "say {long_status}".repeat(min(50, count - sent)))
  }
}

// A report of line-1, with each time replaced by T. `details` are the lines after `why`.
pub data Outline { verdict: Text, why: Text, details: List<Text> }

pub fn outline(report: Str) -> Outline {
  lines = report.lines().map(line => without_times(line))
  expect lines[0].starts_with("stop ") and lines[1].starts_with("pair line-1 chart ")
  expect lines[2].starts_with("why T ") and lines.last() == "end"
  Outline {
    verdict: lines[0].trim_prefix("stop "),
    why: lines[2].trim_prefix("why T "),
    details: lines[3..lines.size - 1],
  }
}

// Sends text as `side`, and expects both machines to get the same stop and nothing else, apart from
// the sender's refused line. Returns the sender's report.
pub fn expect_stop(side: Str, text: Str, verdict: Str) -> ignorable Outline {
  reply = write_bytes(side, text, 100ms)
  other = write_bytes(if side == "robot" { "conveyor" } else { "robot" }, "", 100ms)
  expect other.bytes() == without_quote(reply.bytes().utf8_lossy())
  expect reply.is_closed() and other.is_closed()

  report = outline(reply.bytes().utf8_lossy())
  expect report.verdict == verdict
  report
}

// Expects nothing on the connection until `time`, and returns the report that it gets then.
pub fn report_at(time: MonotonicTime, connection: Str) -> Outline {
  wait_until(time - 10ms)
  expect write_bytes(connection, "", 5ms).bytes() == ""
  outline(write_bytes(connection, "", 10ms).bytes().utf8_lossy())
}

pub fn without_quote(report: Str) -> Text {
  report.split('\n').filter(line => not line.starts_with("refused ")).join("\n")
}

pub fn without_times(line: Str) -> Text {
  line.split(' ').map(word => if word.has('.') { "T" } else { word }).join(" ")
}
