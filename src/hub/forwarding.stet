// Has a seated machine's line judged, and forwards it or stops the pair.
part of hub

// The referee limits what a silent machine can be sent. This limits one that talks without reading.
const max_unsent_lines = 2 * max_unseen

// Handles a line from a seated machine. It's dropped if the pair has stopped, or its side is done.
// `token` is the machine's, and is kept from the other machine and the report.
pub fn Hub.hear(edit self, edit tx: Tx, seat: Seat, line: [u8], token: Str, pulse: Pulse) {
  claim if not (old self).is_seated(seat) { identical(self, old self) }

  // A line is judged only as its sender's, and only if its pair's time hasn't run out.
  claim before Pair.hear(_, side, heard, secret) {
    side == seat.side and heard == line and secret == token and last Pair.overdue returned none
  }

  // A line that's refused stops the pair. It stops for no other reason than these.
  claim if Pair.hear failed _ { not @is_seated(seat) }
  claim before Hub.stop(hub, _, _, verdict, _) {
    Pair.overdue returned some(verdict) or hub.is_caused_by_line(verdict, seat, line, token)
  }

  // A pair doesn't go on once both sides are done.
  claim if @pairing_of(seat) is some(now) { not now.pair.is_all_said() }

  // A line that holds its sender's token is never forwarded or recorded.
  claim if line.contains(token) { (Pair.hear never returned some(_)) }

  // A refused line is quoted only to its sender.
  claim before Hub.stop(_, _, _, _, quote) { quote?.sender != seat.side.other() }

  // No other pair is changed, or told anything.
  claim @has_same_pairs_but(old self, seat.pair)
  claim if (old self).pairing_of(seat) is some(was) { @has_only_told(old self, was.seats) }

  // A message passes exactly when it's in time, the chart allows it and there's room.
  claim (Pair.hear returned some(_))
    == ((old self).would_pass(seat, line, token) and not (Pair.overdue returned some(_)))

  // Then it's forwarded, and otherwise nothing is.
  claim every Pair.hear(_, _, _, _) returned heard {
    if heard is some(entry) { @has_forwarded(old self, seat, line, token, entry) }
  }

  claim if (old self).pairing_of(seat) is some(was) and not (Pair.hear returned some(_)) {
    @has_forwarded_nothing(old self, was.seats)
  }

  // A pair that goes on has counted the message, so the next one gets the next number.
  claim if (old self).pairing_of(seat) is some(was) and @pairing_of(seat) is some(now) {
    now.seats == was.seats
      and now.pair.sent_by(seat.side)
        == was.pair.sent_by(seat.side) + Int(Pair.hear returned some(_))
      and now.pair.sent_by(seat.side.other()) == was.pair.sent_by(seat.side.other())
  }

  @check_clock(edit tx, seat, pulse)
  if @is_waiting(seat) {
    @waiters.remove(seat.pair)
    @tell(edit tx, seat, "error wait for start")
  } else if @is_paired(seat) {
    @relay(edit tx, seat, line, token)
  }
}

// This is `hear` for a pair that's in time. It repeats those claims as the first half of their
// proof, since the prover's search runs out if it has to take both functions at once.
fn Hub.relay(edit self, edit tx: Tx, seat: Seat, line: [u8], token: Str) {
  require @is_paired(seat)

  claim before Hub.stop(hub, _, _, verdict, _) { hub.is_caused_by_line(verdict, seat, line, token) }
  claim before Hub.stop(_, _, _, _, quote) { quote?.sender != seat.side.other() }
  claim if Pair.hear failed _ { not @is_seated(seat) }
  claim if @pairing_of(seat) is some(now) { not now.pair.is_all_said() }
  claim (Pair.hear returned some(_)) == (old self).would_pass(seat, line, token)
  claim every Pair.hear(_, _, _, _) returned heard {
    if heard is some(entry) { @has_forwarded(old self, seat, line, token, entry) }
  }

  claim if (old self).pairing_of(seat) is some(was) and not (Pair.hear returned some(_)) {
    @has_forwarded_nothing(old self, was.seats)
  }

  claim @has_same_pairs_but(old self, seat.pair)
  claim if (old self).pairing_of(seat) is some(was) { @has_only_told(old self, was.seats) }
  claim every other: Seat {
    if @is_seated(other) { (old self).is_seated(other) }
  }

  claim if (old self).pairing_of(seat) is some(was) and @pairing_of(seat) is some(now) {
    now.seats == was.seats
      and now.pair.sent_by(seat.side)
        == was.pair.sent_by(seat.side) + Int(Pair.hear returned some(_))
      and now.pair.sent_by(seat.side.other()) == was.pair.sent_by(seat.side.other())
  }

  if @outboxes.at(seat.id).size() >= max_unsent_lines
      and not @pairings.at(seat.pair).pair.drops(seat.side, line, token) {
    quote = Quote(@pairings.at(seat.pair).pair, seat.side, line, token)
    return @stop(edit tx, seat.pair, :backlog(seat.side), quote)
  }

  edit pair = @pairings.at_to_edit(seat.pair).pair
  heard = pair.hear(seat.side, line, token) catch verdict {
    return @stop(edit tx, seat.pair, verdict, Quote(pair, seat.side, line, token))
  }

  is_finished = pair.are_both_done()
  if heard is some(entry) { @forward(edit tx, seat.pair, entry) }
  if is_finished { @stop(edit tx, seat.pair, :finished) }
}

fn Hub.forward(edit self, edit tx: Tx, name: Str, entry: Entry) {
  claim (old @pairings).get(name) is some(pairing)
    and @has_only_told(old self, pairing.seats)
    and @has_told(old self, pairing.seats.of(entry.side.other()), [entry.delivery()])
    and @has_told(old self, pairing.seats.of(entry.side), [entry.receipt()])

  seats = copy @pairings.at(name).seats
  @tell(edit tx, seats.of(entry.side.other()), entry.delivery())
  @tell(edit tx, seats.of(entry.side), entry.receipt())
}

// Since `was`, the line's message has been put once in the other side's outbox, with its sender's
// next number, and its receipt in the sender's.
spec fn Hub.has_forwarded(
  self,
  was: Hub,
  seat: Seat,
  line: [u8],
  token: Str,
  entry: Entry,
) -> Bool {
  was.pairing_of(seat) is some(pairing)
    and protocol.parse(line, token) == :say(entry.message)
    and entry.number == pairing.pair.sent_by(seat.side) + 1
    and @has_told(was, pairing.seats.of(seat.side.other()), [entry.delivery()])
    and @has_told(was, seat, [entry.receipt()])
}

spec fn Hub.would_pass(self, seat: Seat, line: [u8], token: Str) -> Bool {
  @pairing_of(seat) is some(pairing)
    and pairing.pair.would_pass(seat.side, line, token)
    and @has_room(seat)
}

spec fn Hub.is_caused_by_line(self, verdict: Verdict, seat: Seat, line: [u8], token: Str) -> Bool {
  Pair.hear failed verdict
    or (verdict == :backlog(seat.side)
      and not @has_room(seat)
      and @pairing_of(seat) is some(full)
      and not full.pair.is_after_end(seat.side, line, token))
    or (verdict == :finished and @pairing_of(seat) is some(pairing) and pairing.pair.is_all_said())
}

spec fn Hub.has_room(self, seat: Seat) -> Bool {
  @outboxes.get(seat.id) is some(outbox) and outbox.size() < 20_000
}
