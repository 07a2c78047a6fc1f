// The `msg` lines that a side hasn't confirmed, and so may need again if it resumes.
import shared_state { Queue, Visitor }
import ./outbox { Outbox }

// `history` is every line that has been added, in order.
pub type Unconfirmed {
  lines: Queue<Frozen<Text>> = Queue(),
  pub readonly confirmed: Int = 0,  // how many came before these
  pub readonly history: ProofOnly<List<Text>> = proof_only([]),
}

pub fn Unconfirmed.new() -> Unconfirmed { Unconfirmed {} }

pub fn Unconfirmed.visit_tables(edit self, edit visitor: Visitor) { @lines.visit(edit visitor) }

pub fn Unconfirmed.size(self) -> Size { @lines.size() }

pub fn Unconfirmed.add(edit self, line: Str) {
  @lines.push_back(Frozen.of(copy line))
  @history = proof_only(@history + [line])
}

// Forgets the lines up to number `count`.
pub fn Unconfirmed.confirm(edit self, count: Int) {
  require @confirmed <= count <= @confirmed + @size()

  while @confirmed < count {
    @lines.pop_front()
    @confirmed += 1
  }
}

// Puts the lines after number `count` in `outbox`. They're still kept.
pub fn Unconfirmed.resend(self, count: Int, edit outbox: Outbox) {
  require @confirmed <= count <= @confirmed + @size()

  for index in count - @confirmed..@size() {
    outbox.add_shared(@lines.get(index) else panic("the index is below the size"))
  }
}
