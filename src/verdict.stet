// Why a pair stopped, and whose fault that was.
import ./chart { Chart, Position, Side }

pub type Verdict =
  | finished                                     // The conversation reached an end.
  | illegal(sender: Side, view: Position)        // The chart forbids the message in that view.
  | miscount(sender: Side, low: Int, high: Int)  // It can only have seen from `low` to `high`.
  | collision(sender: Side, view: Position)      // Legal messages crossed, and they disagree.
  | timeout(debtor: Side, limit: Duration)
  | stuck(debtor: Side)      // Time ran out, but the chart gave it no move.
  | backlog(receiver: Side)  // Too many messages are unconfirmed.
  | garbled(sender: Side)    // The line isn't part of the protocol.
  | disconnected(side: Side)
  | absent(side: Side, limit: Duration)  // It lost its connection, and didn't resume in time.
  | interrupted  // The relay couldn't go on.
  | paused  // Time ran out while the relay was paused.
  | behind(side: Side)  // Time ran out while the relay was behind with what this side had sent.

pub fn Verdict.blamed(self) -> Side? {
  match self {
    :illegal(side, _) | :miscount(side, _, _) | :timeout(side, _) => side
    :garbled(side) | :disconnected(side) | :absent(side, _) => side
    :finished | :collision(_, _) | :stuck(_) | :backlog(_) => none
    :interrupted | :paused | :behind(_) => none
  }
}

// Returns a text such as "illegal blame robot".
pub fn Verdict.summary(self, chart: Chart) -> Text {
  kind = match self {
    :finished => "finished"
    :illegal(_, _) => "illegal"
    :miscount(_, _, _) => "miscount"
    :collision(_, _) => "collision"
    :timeout(_, _) => "timeout"
    :stuck(_) => "stuck"
    :backlog(_) => "backlog"
    :garbled(_) => "garbled"
    :disconnected(_) | :absent(_, _) => "disconnected"
    :interrupted | :paused | :behind(_) => "interrupted"
  }

  if @blamed() is some(side) { "{kind} blame {chart.sides.of(side)}" } else { kind }
}
