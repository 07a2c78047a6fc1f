// The latest reports, for the engineer and for machines that come back after a stop.
import shared_state { Queue, Tx, Visitor }
import ./report { Report }

const max_reports = 1000

pub type Archive { reports: Queue<Report> = Queue(), pub readonly next_number: Int = 1 }

pub fn Archive.new() -> Archive { Archive {} }

pub fn Archive.visit_tables(edit self, edit visitor: Visitor) { @reports.visit(edit visitor) }

// Keeps the report, and logs it.
pub fn Archive.add(edit self, edit tx: Tx, take report: Report) {
  for line in report.with_quote() { tx.log_after_commit("report {report.number}: {line}") }
  @next_number = report.number + 1
  @reports.push_back(report)
  if @reports.size() > max_reports { @reports.pop_front() }
}

pub fn Archive.headlines(self) -> List<Text> {
  var lines = List<Text>()
  @reports.each(report => lines.push(report.headline))
  lines
}

pub fn Archive.numbered(self, number: Int) -> List<Text>? {
  require number >= 0

  (try @reports.get(number - (try @reports.first()).number)).with_quote()
}

// Returns the latest report of the pair with this name, as the side named `caller` would get it.
// Returns none if there isn't one, or its chart doesn't let that side resume.
pub fn Archive.latest_for(self, name: Str, caller: Str) -> List<Text>? {
  // A refused line is quoted only to its sender.
  claim before Report.with_quote(shown) {
    shown.pair == name
      and shown.quote is some(refused)
      and shown.chart.sides.of(refused.sender) == caller
  }

  for index in reverse 0..@reports.size() {
    kept = @reports.get(index) else panic("the index is below the size")
    if kept.pair != name { continue }
    side = try kept.chart.resumable_side(caller)
    return if kept.quote?.sender == side { kept.with_quote() } else { kept.lines }
  }

  none
}
