// How much memory has to be free before the hub takes on more.
part of hub

// A record or a report that has 100 of the longest messages takes about this much memory.
const report_bytes = 128 << 10

// Sending the largest backlog again takes less than this, since its lines are shared.
const resume_bytes = 1 << 20

// Returns how many bytes have to be free for a machine to join. That leaves the running pairs room
// to fill their records, so that newcomers are turned away before any of those is stopped.
pub fn Hub.reserve_for_join(self) -> Int { 4 * report_bytes * @pairings.size() }

// Returns how many have to be free to hear a line. That's enough to send every pair's two reports,
// and to write out the receiver's backlog, so that a pair with a backlog is stopped before others.
pub fn Hub.reserve_for_line(self, seat: Seat) -> Int {
  if not @is_paired(seat) { return 0 }
  pairing = @pairings.at(seat.pair)
  receiver = pairing.seats.of(seat.side.other())
  backlog = max(@outboxes.at(receiver.id).size(), pairing.pair.kept_for(receiver.side))
  @reserve_for_reports() + 3 * protocol.max_line_size * backlog
}

// Returns how many have to be free for a machine to resume.
pub fn Hub.reserve_for_resume(self) -> Int { @reserve_for_reports() + resume_bytes }

fn Hub.reserve_for_reports(self) -> Int { 2 * report_bytes * @pairings.size() }
