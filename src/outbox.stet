// The lines that a machine has yet to be sent.
import shared_state { Queue, Visitor }

// `history` is every line that has been added, in order. The hub's claims are about it, so the
// queue is private, and no line can get in any other way.
pub type Outbox {
  lines: Queue<Text> = Queue(),
  pub is_superseded: Bool = false,  // The side has a new seat, so these lines aren't waited for.
  pub readonly history: ProofOnly<List<Text>> = proof_only([]),
}

pub fn Outbox.new() -> Outbox { Outbox {} }

pub fn Outbox.visit_tables(edit self, edit visitor: Visitor) { @lines.visit(edit visitor) }

pub fn Outbox.size(self) -> Size { @lines.size() }

pub fn Outbox.add(edit self, line: Str) {
  claim @history == old @history + [line]

  // The line goes behind those that are waiting.
  claim @lines.get((old self).size()) == line
  claim every i in 0..(old self).size() { @lines.get(i) == (old @lines).get(i) }

  @lines.push_back(line)
  @history = proof_only(@history + [line])
}

// Empties the outbox, and returns its lines.
pub fn Outbox.take_text(edit self) -> Text {
  claim @history == old @history

  var text = ""
  while @lines.pop_front() is some(line) { text.add("{line}\n") }
  text
}

type Step = add(u8) | empty

test "each line comes out once, in order" (steps: List<Step>) {
  var outbox = Outbox(), waiting = List<u8>()
  for step in steps {
    match step {
      :add(number) => {
        outbox.add("{number}")
        waiting.push(number)
      }
      :empty => {
        expect outbox.take_text() == waiting.map(number => "{number}\n").join("")
        waiting.clear()
      }
    }

    expect outbox.size() == waiting.size
  }
}
