# Notes

## Rules that must always hold
1. What a machine says is judged only on what it had sent and seen, and never on a message that was still on its way to it.
2. An illegal message never reaches the other machine, even as a quotation in a report. What does reach it is legal at the point where it reads it.
3. A harmless crossing never stops the pair, and once both machines have read everything, they agree on the state and the counters. A message that crosses the last one, and arrives within a second of the end, is judged like any other crossing.
4. A timeout is blamed only on the side that owed the next message, and never before its time is up.
5. An ambiguous chart is refused before any pairing.
6. After a stop nothing more is forwarded, and both machines are shown the same verdict and the exchange that led there, even if they go on speaking. One that was away is shown them when it sends `resume`, for as long as the report is kept.
7. No machine is blamed for the relay's own pause, backlog or shutdown. That covers a deadline that passed in a pause of half a second or more, an answer that reached the relay half a second before its deadline, and every pair that's running at the signal, which stops as `interrupted` unless a deadline had passed.
8. However often connections drop or are replaced, a machine that follows the steps for resuming reads each accepted message exactly once, in order and unchanged. If its pair stops first, the report takes the place of the rest.
9. Only one connection speaks for a side at a time.
10. Dropping and resuming never gains a machine time, and never changes how a message is judged. So a limit runs against a machine that's away, even one that never read `start`.
11. No counter starts outside its range.
12. No machine is blamed for a starting value that it wasn't sent.
13. The token that a machine signed in with never reaches the other machine, a report or the log.

## Other rules
These add to README.md and its reference, PROTOCOL.md.

### Charts
- Charts load only at startup, so a new one needs a restart, which stops every pair.
- A chart's file may have a byte order mark and CR LF line ends.
- A name has only ASCII letters, digits, `_` and `-`, and its case matters. No side may be named `engineer`. A chart's numbers are within a billion of 0.
- Ambiguity is judged over the counters' whole ranges, including values that no conversation could reach. A chart that allows a collision isn't ambiguous.
- A chart is also refused for a move that can never apply, a state with no moves, or a time limit whose side never has a transition to meet it.

### Joining
- `join` can't take a side that's held, even by a machine that's away or a dead connection that TCP hasn't yet noticed.
- A `join` whose PAIR holds its sender's token gets `error expected: join PAIR CHART`, since the name would be in the report.
- A field of `join` is malformed if its NAME isn't a name. A value may have any number of leading zeros, and `-0` is 0.
- A starting value that's in range is trusted. A report doesn't say which machine gave it.
- Giving a counter its lowest value isn't leaving it out, so `cases=0` disagrees with `cases=7`. A `join` is refused for that only if its chart is the same. The error names the first such counter in the chart.

### Lines
- The fields of `say` and `seen` are separated by one space. A blank line is garbled, and so is one with a control character, even a tab or a right-to-left mark in its data.
- A `say` that holds its sender's token is garbled even if its SEEN would have made that side done.
- A count that's possible is trusted, even if the machine had really read more than it says.
- Every whole line that arrived before a connection was lost is judged first, so a machine may hang up straight after its last message. Half a line is dropped.
- A line that arrives after a stop, even a `finished`, is dropped and gets no `ok`.

### Time
- A message that arrives exactly at its deadline is late. A deadline that has passed comes before any other reason to stop.
- A limit includes the network, and the time that a machine takes to read what was queued ahead. It runs whether or not the side that owes has confirmed the message that started it.
- Either side's transition restarts the clock, even one that leads back to the same state. A message that crossed others counts as what it is where its receiver reads it. So an offer that a fault has made void doesn't restart the clock, and a remark that has become a transition does.
- An answer that arrives in the last half second, after the relay had caught up with its side, may still be read late and blamed. Being behind adds no time, and doesn't lengthen the wait at an end.
- The relay looks at its clock every 20 ms, and a pause is a gap between two looks. So one that's a little under half a second may count too.

### Absences and resuming
- An absence begins when the relay notices that the connection is lost. If both sides' absences run out at the same moment, the chart's first side is blamed.
- A machine that loses its connection before `start`, or during the wait at an end, isn't listed or reported as away. One that's lost during that wait may still `resume`. It gets the messages that it missed and the report, but whatever it sends is dropped.
- A `resume` is malformed if PAIR isn't a name, or if READ isn't digits that `seen` would take.
- If several `resume` requests for one side are waiting at once, the last that the relay reads takes the side, even if the machine had given up on that connection.
- For a stopped pair, `resume` looks only at the latest report of that name. If that one's chart has no `resume` line, or lacks the side, an earlier report isn't used.

### Connections
- Every `error` but `no such report` closes the connection. So does a minute of silence before joining, or an hour of it from an engineer.
- A client that takes nothing that's being written to it for a minute counts as lost. If that minute runs out in a pause, or within half a second of one, the pair stops as `interrupted`. Otherwise the machine is `disconnected`, or away if its chart allows that.
- A connection that's lost or replaced while its pair goes on has 100 ms to take the lines that were waiting for it, and is then reset, perhaps in the middle of a line.
- After any stop, a machine's connection is kept until it hangs up or has taken nothing for a minute, and counts toward the relay's connections until then. The same goes for one that gets a report in answer to `resume`.

### Reports and listings
- A report shows the last 50 transitions and the last 50 remarks, and `omitted N` counts the rest. Its times are from the pair's start.
- A refused line that begins with the word `hello` is quoted as `hello <hidden>`.
- Reports are numbered from 1 at each startup. They outlive the relay only in its log, which cuts their lines at 1,000 bytes.
- `pairs` lists the running pairs and then the waiting ones, each in the ASCII order of their names.

### Memory and shutting down
- The last 1,000 reports are kept even when memory is short. They can take 130 MB, and more if their charts have many counters.
- As memory runs short, newcomers get `error the relay is full`, and a pair is stopped as `interrupted` at its next line or `resume`, sooner if it has a backlog. The machine that was resuming gets that report. On a chart with `resume within`, every unconfirmed message counts toward that backlog. A machine that has megabytes unread may lose its connection without the report.
- A shutdown also interrupts a pair that's waiting at an end, and one that starts after the signal. Lines that the relay hadn't judged by the signal are dropped.
