// The lines that a machine has yet to be sent.
import shared_state { Queue, Visitor }

// A backlog is written about this many bytes at a time, so that a dead connection holds no copy.
const batch_size = 64 << 10

// `history` is every line that has been added, in order. The hub's claims are about it, so the
// queue is private, and no line can get in any other way.
pub type Outbox {
  lines: Queue<Frozen<Text>> = Queue(),  // Those that are sent again are shared, and not copied.
  pub is_superseded: Bool = false,  // The side has a new seat, so these lines aren't waited for.
  pub readonly history: ProofOnly<List<Text>> = proof_only([]),
}

pub fn Outbox.new() -> Outbox { Outbox {} }

pub fn Outbox.visit_tables(edit self, edit visitor: Visitor) { @lines.visit(edit visitor) }

pub fn Outbox.size(self) -> Size { @lines.size() }

pub fn Outbox.add(edit self, line: Str) {
  claim @history == old @history + [line]

  @add_shared(Frozen.of(copy line))
}

pub fn Outbox.add_shared(edit self, line: Frozen<Text>) {
  claim @history == old @history + [line.value]

  // The line goes behind those that are waiting.
  claim @lines.get((old self).size()) == line
  claim every i in 0..(old self).size() { @lines.get(i) == (old @lines).get(i) }

  @lines.push_back(line)
  @history = proof_only(@history + [line.value])
}

// Removes the next batch of whole lines, and returns them.
pub fn Outbox.take_text(edit self) -> Text {
  claim @history == old @history

  var text = ""
  while text.size < batch_size and @lines.pop_front() is some(line) { text.add("{line.value}\n") }
  text
}

type Step = add(u8) | empty

test "each line comes out once, in order" (steps: List<Step>) {
  var outbox = Outbox(), waiting = List<u8>()
  for step in steps {
    match step {
      :add(number) => {
        outbox.add("{number}")
        waiting.push(number)
      }
      :empty => {
        expect outbox.take_text() == waiting.map(number => "{number}\n").join("")
        waiting.clear()
      }
    }

    expect outbox.size() == waiting.size
  }
}
