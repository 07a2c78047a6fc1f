// The lines that a machine sends once it's paired, and the form of the relay's longer answers.
import ./names { is_name }

pub const max_line_size = 1024

// The chart judges `word`. Whatever follows it is the machines' own business.
pub data Message { seen: Int, word: Text, data: Text? }

pub fn Message.body(self) -> Text {
  if @data is some(data) { "{@word} {data}" } else { @word }
}

pub type Input = say(Message) | seen(Int)

// `token` is the one that the line's sender signed in with.
pub fn parse(line: [u8], token: Str) -> Input? {
  claim if line.contains(token) { result is none }

  // A controller that restarts in the middle of a line signs in again as the rest of that line.
  if line.contains(token) { return none }
  text = try line.utf8()

  // With a control character, such as CR, a message's data could pass for a line from the relay.
  if text.chars.any(char => char.is_unsafe_to_print()) { return none }

  match text.cut(' ') {
    ("seen", some(count)) => :seen(try count.parse_digits(10))
    ("say", some(rest)) => {
      (count, body) = rest.cut(' ')
      (word, data) = (try body).cut(' ')
      if not is_name(word) { return none }
      :say(Message { seen: try count.parse_digits(10), word, data })
    }
    else => none
  }
}

pub fn listing(lines: [Text]) -> Text { lines.map(line => "{line}\n").join("") + "end\n" }

expect parse("seen 12", "key") == :seen(12)
expect parse("say 3 offer", "key") == :say(Message { seen: 3, word: "offer", data: none })

expect parse("say 0 offer  lot é ", "key") is some(:say(message))
  and message.body() == "offer  lot é "

test "anything else is garbled" {
  expect parse(each("", "say", "say 1", "say 1 ", "say offer", "say -1 offer", "seen 1 2"), "key")
    is none
  expect parse(each("say 1 a:b", "say 1 offer \rstop", "seen 99999999999999999999"), "key") is none
  expect parse(concat(["say 1 offer ", [0xff]]), "key") is none
}
