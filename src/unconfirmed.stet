// The `msg` lines that a side hasn't confirmed, and so may need again if it resumes.
import shared_state { Table, Visitor }
import ./outbox { Outbox }

// `history` is every line that has been added, in order.
pub type Unconfirmed {
  lines: Table<Int, Frozen<Text>> = Table(),  // by their places in the history
  added: Int = 0,
  pub readonly confirmed: Int = 0,
  pub readonly history: ProofOnly<List<Text>> = proof_only([]),
}
  // Each line after the confirmed ones is kept unchanged.
  claim 0 <= @confirmed <= @added and @added == @history.size
  claim every index in @confirmed..@added { @lines.get(index) == @history[index] }

pub fn Unconfirmed.new() -> Unconfirmed { Unconfirmed {} }

pub fn Unconfirmed.visit_tables(edit self, edit visitor: Visitor) { @lines.visit(edit visitor) }

pub fn Unconfirmed.size(self) -> Size { @lines.size() }

pub fn Unconfirmed.add(edit self, line: Str) {
  claim @history == old @history + [line] and @confirmed == old @confirmed

  @lines.put(@added, Frozen.of(copy line))
  @added += 1
  @history = proof_only(@history + [line])
}

// Forgets the lines up to number `count`.
pub fn Unconfirmed.confirm(edit self, count: Int) {
  require @confirmed <= count <= @added

  claim @confirmed == count and @history == old @history

  for index in @confirmed..count { @lines.remove(index) }
  @confirmed = count
}

// Puts the lines after number `count` in `outbox`. They're still kept.
pub fn Unconfirmed.resend(self, count: Int, edit outbox: Outbox) {
  require @confirmed <= count <= @added

  claim outbox.history == (old outbox).history + @history[count..]

  for index in count..@added { outbox.add_shared(@lines.at(index)) }
}
