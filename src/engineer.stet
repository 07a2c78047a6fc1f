// Answers an engineer's questions. None of them changes anything.
import shared_state
import ./hub { Shared }
import ./protocol { listing }

// Whoever holds a token with this name in TOKENS is an engineer.
pub const token_name = "engineer"

// Returns none if `command` isn't a question.
pub fn answer(command: Str) -> Text? {
  match command.words().list() {
    ["pairs"] => listing(shared_state.read(Shared, hub => hub.describe_pairs()))
    ["reports"] => listing(shared_state.read(Shared, hub => hub.headlines()))
    ["report", digits] => {
      number = try digits.parse_digits(10)
      lines = shared_state.read(Shared, hub => hub.report(number))
      listing(lines else return "error no such report\n")
    }
    else => none
  }
}
