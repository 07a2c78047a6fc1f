// Generated runs of two pairs go through the whole relay, and are compared with a model.
import tasks
import server/scenarios { close, wait, write_bytes }
import ../main { with_relay }
import ./helpers {
  Role, hello, join, receive, request_in_vain, resumable, send, without_quote, without_times,
}

const belt = """
  chart belt
  sides conveyor robot
  counter cases from 0 to 2
  state running
    robot owes within 1h if cases > 0
    conveyor says put -> running with cases += 1
    conveyor says clear -> running with cases = 0
    conveyor says bye if cases == 2 -> closed with cases = 0
    conveyor says beat
    robot says pick -> running with cases -= 1
    robot says busy -> running
    robot says halt -> halted with cases = 0
    robot says beat
  state halted
    conveyor owes within 1h
    conveyor says go -> running
    conveyor says bye -> closed
    conveyor says put
    conveyor says beat
    robot says beat
  end closed
    robot says pick
    robot says halt
    robot says beat
  """

// This is the belt, for machines that may resume.
const chain: Text = resumable(belt.replace("chart belt", "chart chain"), "50m")

// This model has the belt's rules written out by hand, and shares no code with the relay.
// `is_fresh` says that the last word restarted the clock.
data Belt { state: Text = "running", cases: Int = 0, is_fresh: Bool = false }

// Returns none for an illegal history.
fn run_belt(start: Int, history: [Text]) -> Belt? {
  var now = Belt { cases: start }
  for word in history {
    now = match (now.state[..], word[..]) {
      ("running", "put") if now.cases < 2 => Belt { cases: now.cases + 1, is_fresh: true }
      ("running", "pick") if now.cases > 0 => Belt { cases: now.cases - 1, is_fresh: true }
      ("running", "busy") => Belt { ..now, is_fresh: true }
      ("running", "clear") | ("halted", "go") => Belt { is_fresh: true }
      ("running", "halt") => Belt { state: "halted", is_fresh: true }
      ("running", "bye") if now.cases == 2 => Belt { state: "closed", is_fresh: true }
      ("halted", "bye") => Belt { state: "closed", is_fresh: true }
      ("halted", "put") | ("closed", "pick" | "halt") | (_, "beat") => Belt {
        ..now,
        is_fresh: false,
      }
      else => return none
    }
  }

  now
}

table words_of(role: Role) -> List<Text> {
  :conveyor => ["put", "clear", "go", "beat", "bye"]
  :robot    => ["pick", "busy", "halt", "beat"]
}

// A controller remembers all that it has sent and read. It has yet to read its `inbox`, and `due`
// is what the relay should write to it next. It's done once it has let the relay know that it's in
// an end, or has hung up in one. `messages` has every `msg` that it's ever been due.
data Controller {
  start: Int,  // how many cases it began with
  history: List<Text> = [],
  inbox: List<Text> = [],
  seen: Int = 0,
  sent: Int = 0,
  due: Text = "",
  is_done: Bool = false,
  has_hung_up: Bool = false,
  away_since: MonotonicTime? = none,
  messages: List<Text> = [],
  resumes: Int = 0,
}

fn Controller.is_in_end(self) -> Bool { run_belt(@start, @history)?.state == "closed" }

type Cases = Int where 0 <= it <= 2

// Who joins first, and the count of cases that it and its partner give.
data Joining { waiter: Role = :conveyor, first: Cases? = none, second: Cases? = none }

data ModelPair {
  name: Text,
  chart_name: Text,
  controllers: [Controller; 2],
  restarts: List<Joining>,  // how the next pairs with this name join
  quiet_for: Duration = 0s,
  ended_at: MonotonicTime? = none,
  stop: Text? = none,
  refused: (Role, Text)? = none,
}

fn Role.join(self, name: Str, chart_name: Str, cases: Cases?) -> Text {
  field = if cases is some(count) { " cases={count}" } else { "" }
  join("{name} {@name}", @name, "{name} {chart_name}{field}")
}

// Once `joinings` run out, the machines give no values.
fn ModelPair.start(name: Str, chart_name: Str = "belt", joinings: [Joining] = []) -> ModelPair {
  Joining { waiter, first, second } = (joinings.first() else Joining {})
  partner = Role.all[1 - Int(waiter)]
  expect waiter.join(name, chart_name, first) == "waiting\n"
  var reply = partner.join(name, chart_name, second)
  if first is some(ours) and second is some(theirs) and ours != theirs {
    expect reply == "error {name} is waiting with cases={ours}\n"
    close("{name} {partner.name}")
    reply = partner.join(name, chart_name, none)
  }

  start = first else second else 0
  expect reply == "start running cases={start}\n" and receive("{name} {waiter.name}") == reply
  controllers = [Controller { start }, Controller { start }]
  ModelPair { name, chart_name, controllers, restarts: joinings[min(1, joinings.size)..] }
}

fn ModelPair.connection(self, role: Role) -> Text {
  "{@name} {role.name}" + "+".repeat(@controllers[Int(role)].resumes)
}

fn ModelPair.hang_up(edit self, role: Role) {
  if @controllers[Int(role)].has_hung_up { return }
  close(@connection(role))
  edit leaver = @controllers[Int(role)]
  leaver.has_hung_up = true
  if @ended_at is none { leaver.away_since = Clock.monotonic() } else { leaver.is_done = true }
}

// If the machine hasn't hung up, this takes over from its old connection.
fn ModelPair.resume(edit self, role: Role) {
  var machine = @controllers[Int(role)]
  replaced: Text? = if machine.has_hung_up { none } else { @connection(role) }
  machine.has_hung_up = false
  machine.away_since = none
  machine.resumes += 1
  from = if machine.start > 0 { " from running cases={machine.start}" } else { "" }
  machine.due =
    "hello {role.name}\nresumed {machine.sent}{from}\n" + machine.messages[machine.seen..].join("")
  @controllers[Int(role)] = machine
  _ = write_bytes(@connection(role), "{hello(role.name)}resume {@name} {machine.seen}\n", 0s)

  if replaced is some(connection) {
    reply = write_bytes(connection, "", 5ms)
    expect reply.bytes() == "error replaced\n" and reply.is_closed()
    close(connection)
  }
}

// Returns the line that says `word`.
fn ModelPair.say(edit self, role: Role, word: Str) -> Text {
  var sender = @controllers[Int(role)], receiver = @controllers[1 - Int(role)]
  if sender.is_done or sender.is_in_end() {
    @controllers[Int(role)].is_done = true
    return "say {sender.seen} {word}\n"
  }

  sender.history.push(word)
  sender.is_done = sender.is_in_end()
  receiver.inbox.push(word)
  sender.sent += 1
  body = "{sender.seen} {word} {@name} {role.name} {sender.sent}"

  if run_belt(sender.start, sender.history) is none {
    @stop = "illegal blame {role.name}"
    @refused = (role, "say {body}")
  } else if run_belt(sender.start, sender.history + sender.inbox) is some(ours)
      and run_belt(receiver.start, receiver.history + receiver.inbox) is some(theirs)
      and (ours.state, ours.cases) == (theirs.state, theirs.cases) {
    crossing = if sender.inbox.is_empty() { "" } else { " crossed {sender.inbox.size}" }
    sender.due.add("ok {sender.sent}{crossing}\n")
    receiver.due.add("msg {sender.sent} {body}\n")
    receiver.messages.push("msg {sender.sent} {body}\n")
    if theirs.is_fresh { @quiet_for = 0s }
    if theirs.state == "closed" and @ended_at is none { @ended_at = Clock.monotonic() }
  } else {
    @stop = "collision"
    @refused = (role, "say {body}")
  }

  @controllers[Int(role)] = sender
  @controllers[1 - Int(role)] = receiver
  "say {body}\n"
}

fn ModelPair.pass_time(edit self, time: Duration) {
  @quiet_for += time
  if @ended_at is not none { return }
  conveyor = @controllers[0]
  now = run_belt(conveyor.start, conveyor.history + conveyor.inbox) else panic("it was all legal")

  // Each deadline's verdict, and how long ago it passed.
  var deadlines = List<(Text, Duration)>()
  if now.state == "halted" { deadlines.push(("timeout blame conveyor", @quiet_for - 1h)) }
  if now.cases > 0 { deadlines.push(("timeout blame robot", @quiet_for - 1h)) }
  for role in Role.all {
    since = @controllers[Int(role)].away_since else continue
    deadlines.push(("disconnected blame {role.name}", Clock.monotonic() - since - 50m))
  }

  if deadlines.max_by(deadline => deadline.1) is some((verdict, ago)) and ago >= 0s {
    @stop = verdict
  }
}

// Too little of the second after an end is left to check the pair before it runs out.
fn ModelPair.is_nearly_over(self) -> Bool {
  @ended_at is some(time) and Clock.monotonic() > time + 750ms
}

// Expects each machine to get just what's due, and then the same report if the pair has stopped.
fn ModelPair.check(edit self) {
  if @stop is none and @controllers.all(controller => controller.is_done) { @stop = "finished" }
  if @stop is none and @is_nearly_over() {
    wait(260ms)
    @stop = "finished"
  }

  var endings = List<Text>()
  for role in Role.all {
    if @controllers[Int(role)].has_hung_up {
      if @stop is not none and @chart_name == "chain" {
        endings.push(request_in_vain(role.name, "resume {@name} 0"))
      }

      continue
    }

    reply = write_bytes(@connection(role), "", 5ms)
    text = reply.bytes().utf8_lossy()
    due = replace(edit @controllers[Int(role)].due, "")
    expect text.first_bytes(due.size) == due and reply.is_closed() == (@stop is not none)
    var ending: Text = text[due.size..]
    if @refused is some((sender, line)) and sender == role {
      expect without_times(ending.lines().last_items(2)[0]) == "refused T {line}"
      ending = without_quote(ending)
    }

    endings.push(ending)
  }

  expect endings.all(ending => ending == endings[0])
  if @stop is some(verdict) {
    for ending in endings {
      lines = ending.lines()
      expect lines[0] == "stop {verdict}" and lines.find("end") == lines.size - 1
      expect lines[1].starts_with("pair {@name} chart {@chart_name} ")
      start = @controllers[0].start
      expect lines.count(line => line.starts_with("from ")) == Int(start > 0)
      if start > 0 { expect lines[3] == "from running cases={start}" }
    }

    for role in Role.all {
      if not @controllers[Int(role)].has_hung_up { close(@connection(role)) }
    }

    self = ModelPair.start(copy @name, copy @chart_name, copy @restarts)
  } else {
    expect endings.all(ending => ending == "")
  }
}

type Line = north | south

// `says` picks a word that's legal for its sender, and `blurts` picks any of that side's words.
type Event =
  | says(Line, Role, u8)
  | blurts(Line, Role, u8)
  | reads(Line, Role, confirms: Bool)
  | leaves_if_ended(Line, Role)
  | lull

type Step = usual(Event) | drops(Line, Role) | resumes(Line, Role)
type Joinings = List<Joining> where it.size <= 10

fn play(events: [Event]) { play_on("belt", events.map(event => Step.usual(event))) }

fn play_on(chart_name: Str, steps: [Step], joinings: [Joinings; 2] = [[], []]) {
  var pairs = Line.all.map(line => ModelPair.start(line.name, chart_name, joinings[Int(line)]))
  for step in steps {
    match step {
      :usual(event) => act(edit pairs, event)
      :drops(line, role) => pairs[Int(line)].hang_up(role)
      :resumes(line, role) => pairs[Int(line)].resume(role)
    }

    wait(10ms)
    loop {
      for edit pair in pairs { pair.check() }
      if not pairs.any(pair => pair.is_nearly_over()) { break }
    }
  }
}

fn act(edit pairs: List<ModelPair>, event: Event) {
  match event {
    :says(line, role, choice) | :blurts(line, role, choice) => {
      edit pair = pairs[Int(line)]
      sender = pair.controllers[Int(role)]
      if sender.has_hung_up { return }
      words = words_of(role).filter(word => {
        event is :blurts(..)
          or sender.is_in_end()
          or run_belt(sender.start, sender.history + [word]) is not none
      })

      text = pair.say(role, words[Int(choice) % words.size])
      _ = write_bytes(pair.connection(role), text, 0s)
    }
    :reads(line, role, confirms) => {
      connection = pairs[Int(line)].connection(role)
      edit reader = pairs[Int(line)].controllers[Int(role)]
      if reader.inbox.is_empty() or reader.has_hung_up { return }
      reader.history.push(reader.inbox.remove(0))
      reader.seen += 1
      if confirms {
        reader.is_done = reader.is_done or reader.is_in_end()
        _ = write_bytes(connection, "seen {reader.seen}\n", 0s)
      }
    }
    :leaves_if_ended(line, role) => {
      if pairs[Int(line)].ended_at is not none { pairs[Int(line)].hang_up(role) }
    }
    // The other events take a second or so, which never adds up to the rest of the hour.
    :lull => {
      wait(40m)
      for edit pair in pairs { pair.pass_time(40m) }
    }
  }
}

type Events = List<Event> where it.size <= 60

test "two pairs get just the lines that a model gives them" (events: Events) with scenarios {
  with_relay(belt, () => play(events))
}

type FewEvents = List<Event> where it.size <= 12

test "whatever follows an end is judged as the model judges it" (events: FewEvents) with scenarios {
  (put, bye): (u8, u8) = (0, 4)
  ending = [put, put, bye].map(word => Event.blurts(:north, :conveyor, word))
  reads = List.filled(each(0..=3), Event.reads(:north, :robot, false))
  with_relay(belt, () => play(ending + reads + events))
}

// Each step follows a usual event, so that the machines get to talk between their drops.
type Rounds = List<(Event, Step)> where it.size <= 30

test "machines that drop and resume get just the lines that the model gives them" (rounds: Rounds)
    with scenarios {
  with_relay(chain, () => play_on("chain", rounds.flat_map(((event, step)) => [
    Step.usual(event),
    step,
  ])))
}

test "pairs that start with values get just the lines that the model gives them" (
  rounds: Rounds,
  joinings: [Joinings; 2],
) with scenarios {
  steps = rounds.flat_map(((event, step)) => [Step.usual(event), step])
  with_relay(chain, () => play_on("chain", steps, joinings))
}

type FewSteps = List<Step> where it.size <= 12

test "drops and returns around an end are judged as the model judges them" (steps: FewSteps)
    with scenarios {
  (put, bye): (u8, u8) = (0, 4)
  var ending = [put, put, bye].map(word => Step.usual(:blurts(:north, :conveyor, word)))
  ending.insert(each(0, 2, 3), :drops(:north, :robot))
  with_relay(chain, () => play_on("chain", ending + steps))
}

test "the model agrees on each way of crossing and stopping" with scenarios {
  (put, clear, bye): (u8, u8, u8) = (0, 1, 4)
  (pick, busy, halt): (u8, u8, u8) = (0, 1, 2)
  conveyor_reads = Event.reads(:north, :conveyor, true)
  robot_reads = Event.reads(:north, :robot, false)
  with_relay(belt, () => play([
    // A `busy` restarts the clock, and a `put` that crossed a `halt` doesn't.
    :blurts(:north, :conveyor, put),
    :lull,
    :blurts(:north, :robot, busy),
    :lull,
    :blurts(:north, :robot, halt),
    :lull,
    :blurts(:north, :conveyor, put),
    :lull,
    // A `clear` collides with a `pick`, while the other pair breaks the chart.
    :blurts(:north, :conveyor, put),
    robot_reads,
    :blurts(:south, :robot, pick),
    :blurts(:north, :conveyor, clear),
    :blurts(:north, :robot, pick),
    :blurts(:north, :robot, halt),
    conveyor_reads,
    :blurts(:north, :conveyor, bye),
  ]))
}

test "four machines that talk at once each get their partner's messages, once and in order"
    with scenarios {
  with_relay(belt, () => {
    for line in Line.all { _ = ModelPair.start(line.name) }
    names = ["north conveyor", "north robot", "south conveyor", "south robot"]
    replies = simulate(only: [], () => tasks.map(names, name => {
      var text = ""
      for burst in 0..3 {
        text.add(
          send(name, "say 0 beat {name} {2 * burst + 1}\nsay 0 beat {name} {2 * burst + 2}\n")
        )
      }

      text
    }))

    for index, name in names {
      lines = (replies[index] + receive(name)).lines()
      expect lines.size == 12
      expect lines.filter(line => line.starts_with("msg ")).map(line => copy line)
        == [1, 2, 3, 4, 5, 6].map(number => "msg {number} 0 beat {names[index ^ 1]} {number}")
    }
  })
}
