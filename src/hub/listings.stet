// What the engineer is shown. main.stet claims that nothing else calls these.
part of hub

pub fn Hub.describe_pairs(self) -> List<Text> {
  var lines = List<Text>()
  @pairings.each((name, pairing) => lines.push("running {name} in {pairing.pair.describe()}"))
  @waiters.each((name, waiter) => {
    lines.push("waiting {name} for {waiter.opening.chart.sides.of(waiter.seat.side.other())}")
  })

  lines.sorted()
}

pub fn Hub.headlines(self) -> List<Text> { @archive.headlines() }

pub fn Hub.report(self, number: Int) -> List<Text>? { @archive.numbered(number) }
