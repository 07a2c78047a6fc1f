// Why a pair stopped, and whose fault that was.
import ./chart { Position, Side }

pub type Verdict =
  | illegal(sender: Side, view: Position)        // The chart forbids the message in that view.
  | miscount(sender: Side, low: Int, high: Int)  // It can only have seen from `low` to `high`.
  | collision(sender: Side, view: Position)      // Legal messages crossed, and they disagree.
  | backlog(receiver: Side)                      // Too many messages are unconfirmed.

pub fn Verdict.blamed(self) -> Side? {
  match self {
    :illegal(side, _) | :miscount(side, _, _) => side
    :collision(_, _) | :backlog(_) => none
  }
}
