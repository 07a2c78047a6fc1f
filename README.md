# Handshake Referee

A TCP relay between two machines. It checks their messages against a chart of who may say what, forwards the legal ones, and allows for messages that crossed in transit. At a violation it stops the pair, says who broke the chart, and shows the exchange that led there.

## Try it

    stet build
    tmp/main charts/palletizer.chart    # only checks the chart
    export TOKENS=conveyor:demo-conveyor-token,robot:demo-robot-token,engineer:demo-engineer-token
    tmp/main --listen 127.0.0.1:7400 charts/palletizer.chart

A token's name is the side that its holder speaks for. In a plant, use random tokens and a trusted network, since nothing is encrypted. You can list several charts. If one is refused, the relay says why and exits with 2 before it listens. Allow it 256 MB of memory, and 1 MB more for each pair. A chart that lets machines resume needs [more](#memory-for-resuming).

Open two connections to the port. Here `>` marks what each one sends:

    conveyor                         robot
    > hello demo-conveyor-token      > hello demo-robot-token
    hello conveyor                   hello robot
    > join line-1 palletizer
    waiting                          > join line-1 palletizer
    start idle cases=0               start idle cases=0
    > say 0 offer lot 7
    ok 1                             msg 1 0 offer lot 7
                                     > say 0 fault gripper
    msg 1 0 fault gripper            ok 1 crossed 1
                                     > say 1 picked

The robot's `0` says that it hadn't seen the offer when it reported the fault. That crossing is harmless. Picking after a fault isn't, so the conveyor never gets that message. The robot gets this, and the conveyor gets it without the `refused` line:

    stop illegal blame robot
    pair line-1 chart palletizer started 2027-01-07T09:00:00.167922Z
    why 0.603s by what it had seen, robot was in halting cases=0, where it may say status
    passed 0.201s conveyor 1 seen 0 -> offered cases=0: offer lot 7
    passed 0.402s robot 1 seen 0 crossed 1 -> halting cases=0: fault gripper
    refused 0.603s: say 1 picked
    end

## Charts

[charts/palletizer.chart](charts/palletizer.chart) is a fuller version of this one:

    chart stacker
    sides conveyor robot
    counter cases from 0 to 12     # It starts at its lowest value, unless a `join` gives one.

    state idle                     # The conversation starts in the first state.
      conveyor says offer if cases < 12 -> offered
      robot says full if cases == 12 -> done
      robot owes within 5s if cases == 12
      robot says status

    state offered
      robot owes within 10s
      robot says picked -> idle with cases += 1
      robot says status

    end done                       # Getting here finishes the pair, with no blame.

- A condition compares a counter with a number, by `<`, `<=`, `==`, `>=` or `>`. A change is `=`, `+=` or `-=`. Join several of either with `and`. A move that would take a counter out of its range isn't allowed.
- A move with `->` is a *transition*, and restarts the clock. One without is a *remark*, which changes nothing and leaves the clock running, so heartbeats can't hide a stall.
- A chart is *ambiguous*, and is refused, if some values of the counters fit two moves with the same state, side and word, or two time limits in one state.
- One line `resume within TIME`, between `sides` and the first state, lets a machine [reconnect](#reconnecting). The supplied chart doesn't have it.
- A crossing is *harmless* if each machine's order of the messages is legal, and both orders end with the same state and counters. To allow one, give each message a move in the state that the other leads to. An end may have remarks for that.

## The protocol

Each line that you send is UTF-8, has up to 1,024 bytes, and ends with LF or CR LF. The relay's lines end with LF and can be longer, since a `msg` adds a number, and a report's can take several kilobytes.

| Send | Meaning |
|-|-|
| `hello TOKEN` | Signs in. |
| `join PAIR CHART [NAME=VALUE …]` | Takes your side of the pair with that name, with any [starting values](#restarting-with-a-part-filled-pallet). Wait for `start` before you speak. |
| `resume PAIR READ` | Takes your side back, in place of `join`. See [Reconnecting](#reconnecting). |
| `say SEEN WORD [DATA]` | Sends a message, having read SEEN messages from the other side. You get `ok NUMBER [crossed COUNT]`, and the other side gets `msg NUMBER SEEN WORD [DATA]`. Each side's are numbered from 1. |
| `seen SEEN` | Confirms messages without saying anything. It has no reply. |
| `pairs`, `reports`, `report NUMBER` | For `engineer` only: lists the pairs, lists the last 1,000 stops, or shows one. Each answer closes with `end`. |

A refused request gets `error …`. A stop begins with `stop KIND [blame SIDE]`, goes to the log too, and closes both connections. The line that was refused is shown only to its sender, to the engineer and in the log.

A machine that starts to read within a minute of the stop gets its messages and its report, whatever it says first, unless the relay is short of memory or shuts down. Its connection ends straight after `end`, and the pair's name is free at once. Hang up then, since the relay otherwise keeps the socket for a minute.

A line that holds its sender's token anywhere is `garbled`, and is quoted with `<hidden>` in its place. That can happen when a controller restarts in the middle of a line. **Only the token that the connection signed in with is looked for,** so any other token in a legal message's data is forwarded, reported and logged.

| Kind | Cause | Blame |
|-|-|-|
| `illegal` | The chart forbids the message, given what its sender had seen. | the sender |
| `miscount` | SEEN went down, or is more than was forwarded. | the sender |
| `garbled` | The line isn't a valid `say` or `seen`, or holds its sender's token. | the sender |
| `timeout` | A time limit ran out. | the side that owed |
| `disconnected` | A connection was lost before an end, and wasn't resumed in any time that the chart allows. | its side |
| `collision` | Legal messages crossed, and not harmlessly. | nobody |
| `stuck` | A time limit ran out, but the chart gave that side no transition. | nobody |
| `backlog` | A side had 10,000 messages unconfirmed, or 20,000 lines unread. | nobody |
| `interrupted` | The relay shut down, was short of memory, or was [paused](#if-the-relay-is-paused) or [behind](#if-the-relay-is-behind) at a deadline. | nobody |
| `finished` | The conversation reached an end, and the wait there is over. | nobody |

### Restarting with a part-filled pallet

A new pair knows nothing of the one that stopped. If seven cases are on the pallet, either machine says so as it joins, or both do:

    conveyor                         robot
    > join line-1 palletizer
    waiting                          > join line-1 palletizer cases=7
    start idle cases=7               start idle cases=7

The robot's `full` is then legal after five more cases.

- Give any of the chart's counters, in any order. A value is decimal digits, perhaps after `-`. A counter that you leave out has your partner's value, or else its lowest, so read the `start` line.
- The pair still starts in the first state, and a time limit that applies there runs from `start`. With `cases=12`, the robot owes a move within 5s.
- If a waiting machine leaves, its values are forgotten.
- If any counter started above its lowest value, the report always has a line such as `from idle cases=7`, with every counter, straight after `why`.
- Every `resumed` for such a pair ends with that same text, as in `resumed 0 from idle cases=7`, for a machine that never read `start`. It's where the pair started, and not where it stands now. A bare `resumed` means the lowest values.

A field that isn't NAME=VALUE gets `error expected: join PAIR CHART`. Once the pair's name, the chart and the side are found valid, the fields are checked from the left, and the first bad one gets the first of these that fits:

1. `error palletizer has no counter named layers`
2. `error cases is given twice`
3. `error cases runs from 0 to 12`

Then the place has to be free, and **the two machines have to agree on any counter that both give.** If they don't, the second gets an error with the first one's value, such as `error line-1 is waiting with cases=7`, and the first goes on waiting. If that one was wrong, it has to hang up and join again. Each of these errors closes that connection and changes nothing else.

### At an end

A pair that reaches an end waits for messages that are still on their way. **Confirm the last message with `seen` to avoid the wait.**

- A side is *done* once what it has sent and confirmed puts it in an end, or once its connection is lost, which isn't blamed now.
- Lines from a side that's done are dropped with no reply. So is a `say` whose own SEEN makes its sender done. Any other line is judged as usual, even if the other machine has hung up.
- The pair stops as `finished` as soon as both sides are done, or else one second after it reached the end. Nothing extends that second, and it's a deadline under the rule for pauses. Until then the pair holds its name, and is listed as running.

### Reconnecting

If the chart has a line such as `resume within 3s`, a side that loses its connection is *away*, and its pair goes on. The other machine isn't told, and its messages are judged as usual and kept. Both sides may be away.

To be able to come back, a machine counts the `msg` lines that it has read, and keeps each `say` line until it gets the `ok`. Then:

1. It gives up the old connection, with anything unread there, opens a new one and says `hello`.
2. It sends `resume PAIR READ`, where READ is that count. READ confirms nothing.
3. It gets `resumed SENT`, where SENT is how many of its own messages were accepted, and perhaps then [where the pair started](#restarting-with-a-part-filled-pallet). No `ok` is repeated. Every `msg` after number READ follows, exactly as first written and before anything newer.
4. Before it sends anything else, it sends its messages after number SENT again, each with its original SEEN.

This robot had read one message, and its fault was lost with the connection:

    > hello demo-robot-token
    hello robot
    > resume line-1 1
    resumed 0
    msg 2 0 status
    > say 0 fault gripper
    ok 1 crossed 2

In place of `resumed`, it may get one of these. The connection then closes.

| Answer | Cause |
|-|-|
| A report | The pair has stopped. This is the latest report of that name, as this side would have got it. |
| `error impossible count` | READ is below what this side has confirmed, or above what was forwarded to it. |
| `error nothing to resume` | There's no such pair or report, or its chart lacks the `resume` line or this side. |
| `error expected: resume PAIR READ` | The request is malformed. |

- `resume` also takes over a side that still looks connected. The old connection gets `error replaced` if it can take it, and is closed. Nothing from it counts after `resumed`.
- The chart's clock keeps running. A side that stays away for the whole TIME is blamed as `disconnected`. Each absence gets the whole TIME. The earliest deadline decides, and the chart's limit wins a tie.
- At an end, the one-second wait replaces TIME. A side that was already away may resume during it, and isn't blamed if it doesn't. One that's lost during the wait is done for good.
- `pairs` adds `away SIDE` for each absent side. A report has lines such as `away 1.200s robot` and `back 3.400s robot`, which count toward its 50 remarks. A takeover shows only `back`.

### Memory for resuming

On such a chart, the relay keeps each message until its receiver confirms it, even while both are connected. So a machine with little to say should send `seen` now and then. Allow 2.5 KB more for each message that may be unconfirmed at once, which is 25 MB for a side at the limit of 10,000. Add 45 MB once, for the room that the relay keeps free beside such a backlog. If it runs short, the pair stops as `interrupted`.

### If the relay shuts down

At SIGTERM, every running pair stops as `interrupted`, whatever any connection is doing. A deadline that had already passed still decides.

### If the relay is paused

The relay can't tell when a line arrived if it was suspended or frozen at the time. So if a deadline passes while it's paused for half a second or more, that pair stops as `interrupted`, whether or not an answer is waiting, and the `why` line says that the relay was paused. A pause that's over before the deadline adds no time, and changes nothing unless it leaves the relay behind. A shorter pause may still count against an answer in the last half second.

### If the relay is behind

A line counts when the relay reads it, which may be late if thousands are ahead of it. **An answer that reached the relay half a second before its deadline is never blamed as late.** A side is blamed only if, at some moment in that last half second, the relay had judged every whole line from it. Otherwise the pair stops as `interrupted`, with a line such as:

    why 2.003s the relay was too far behind with conveyor to tell if it was in time, in halting cases=0

So heartbeats hide a stall only if they keep the relay behind for the whole of that half second. On the computer where this was written, it judges about 50,000 lines a second in all, however many heartbeats they crossed, and busy connections share that. A hundred heartbeats a second hid nothing there beside 400 flooding connections, but did beside 1,000.

For a side that's away, the same goes for a `resume` that may be waiting to be let in. That side is blamed only if the relay found a moment in the last half second with no new connections waiting.

## What's proved

The proofs cover what the relay decides, up to the lines that it puts in a machine's *outbox*, where they wait to be sent. Every rule below relies on these, which are only tested:

- **What comes in:** checking a token, reading a line, passing on the pair, chart and values that it names, and recognizing a lost connection.
- **What a line says:** the text of `start`, `msg`, `ok`, `resumed` and reports. That includes the `from` line, the exchange that's shown and the side that's named for blame.
- **Delivery:** that an outbox's lines reach the right machine, in order, even if it stalls or speaks after a stop.
- **Shutting down:** noticing the signal, and then visiting every pair.
- **Memory:** that the amounts given above, and the relay's own reserve, are enough.

[REVIEWS.md](REVIEWS.md) has a case, with many counters, where the last of these fails.

**Charts**
- No message ever fits two moves, and no two time limits apply at once. A chart is refused as ambiguous only if that could happen. The relay doesn't listen if any chart was refused.
- A message is legal exactly when a move in the current state has its side and word, and that move's condition holds. It then leads to the move's target, with just the move's changes.
- No transition leads out of an end.
- No counter ever leaves its range, for the relay or in either side's view.

These start from the conditions, changes and limits that were read. That they're what the chart's text says is only tested.

**Starting values**
- No counter starts outside its range.
- A join's fields are refused exactly when one names no counter, repeats a name or is out of range. Otherwise the machine has just those values, and they don't change while it waits.
- Both machines are judged from the same start: the first state, with every value that either gave, and the lowest for each other counter.

Which error a bad field gets is only tested.

**Judging**
- A message whose SEEN is possible is called illegal exactly when the chart forbids it after what its sender had sent and seen. Its receiver is never blamed for it, and nobody is blamed for a collision.
- A message that's judged is accepted exactly when it's legal, any crossing is harmless, and its receiver has fewer than 10,000 unconfirmed.
- Each accepted message is legal at the point where its receiver reads it. Once both sides have read everything, they agree on the state and the counters.

**Time**
- The clock restarts exactly when an accepted message is a transition where its receiver reads it.
- A pair is *overdue* exactly when its earliest deadline has come. Before an end, the deadlines are the time limit that applies and each absent side's time to resume, and the limit wins a tie. At an end, the only one is a second after the transition that led there, and it finishes the pair.
- A time limit is blamed on the side that owed, if that side had a transition to make, and never on the other.
- A side is blamed for an absence only once it's been away for the chart's whole time, and never at an end.
- Pauses are one exception. The relay keeps looking at its clock, and takes a gap of half a second or more for a pause. Nobody is blamed for a deadline that came before such a gap was over.
- A shutdown is another. Once the relay has noticed the signal, a pair counts as overdue and is `interrupted`, unless a deadline came before the relay's last look without it.
- The relay's backlog is the last. A side is blamed for a deadline only if the relay was noted to have caught up with it half a second before, or later. A connection notes that only for its own side, when it has no whole line buffered and nothing more has arrived.
- No line is judged until its pair has been found not to be overdue.

That a silent pair is stopped as soon as it's overdue is only tested. So is that the relay looks at its clock often enough, and uses the latest look for each pair. It's also only tested that the relay notes in time that it has caught up, so that a stall is blamed, and that it can tell when no `resume` is waiting.

**Forwarding**
- A machine joins as the side that its token names, and a line from its connection is judged only as that side's. Only the engineer's token can list pairs and reports, or ask for a report by its number.
- A machine is refused its place in a pair exactly when its side is taken, or its partner is waiting with another chart, or with another value for a counter that both give. Otherwise, if its partner is waiting, they're paired.
- A message is forwarded exactly when the rules under Judging accept it, its line doesn't hold the token that its connection signed in with, its pair isn't overdue, its sender isn't done or made so by its SEEN, and its sender's outbox isn't full. It's put once in the outbox of that pair's other side, with its sender's next number, so the order is kept.
- A paired machine's outbox gets nothing but those messages, its own receipts, a report and the lines under Resuming below. A line from one pair changes no other pair, and adds nothing to its outboxes.
- A line that's judged and holds that token is garbled, and no machine joins a pair whose name holds its token.
- A refused line stops the pair, and so does one that leaves both sides done. Any other line stops it only if it's overdue or the sender's outbox is full.
- A line from a side that's done, or a valid `say` whose SEEN makes it done, is neither forwarded nor refused. A connection that's lost at an end makes its side done, and isn't blamed.
- No machine joins, and no line is judged, unless the relay has just found that it has memory to spare. The rules above are about the joins and lines that pass that check.
- At a stop, both outboxes get the same report, which is written without the refused line. Only the sender's can then get that line, and both get `end`. Nothing is ever added to either again.
- A pair's record holds at most 50 transitions and 50 remarks. Each forwarded message is added to it, and only the oldest of a kind is dropped, and counted.

That a machine keeps its place through the wait at an end is only tested. So is that a sender is shown its refused line, with its token hidden.

**Resuming**
- Before an end, a lost connection makes its side away exactly when the chart allows that. Leaving and returning change nothing that a message is judged by, including the chart's clock and what each side has confirmed.
- On such a chart, the line that a message's receiver is sent is also kept for it, unchanged, at least until it has confirmed that message.
- A machine gets its side back exactly when its pair is running and not overdue, the chart lets its token's side resume, READ is possible and the relay has just found that it has memory. Its new outbox then holds `resumed` and the kept lines after number READ, once each and in order.
- It takes only that side's place. The old connection never gets its place back, no more of its lines are judged, and its outbox gets nothing more but `error replaced`.

That the steps for reconnecting, taken together, deliver each message exactly once is only tested. So are closing the old connection, letting go of confirmed messages, and which report a `resume` gets after a stop, with or without the refused line.

## What's checked at run time

Indexes, sums and the lookups of a pair or an outbox are checked as they run, where the compiler couldn't rule out a mistake. So is that two machines which name the same chart have the same counters. Nothing proves that those checks never fail. If one did, its change would be dropped and its connection would end.

## What's tested

- Every run of up to eight steps on a small chart is compared with a separate model of two machines.
- Generated runs of two pairs, with crossings, violations, timeouts and waits at an end, go through the whole relay on a simulated network. Each `msg`, `ok` and verdict that a machine gets is compared with a second model. So are runs in which machines drop, resume and take over, and runs in which they give starting values. In another test, four machines talk at once.
- Two machines follow the steps for reconnecting at the same time, with lines lost, cut short or late on the old connection, and each has to read just what the other said.
- Generated pauses fall before, across and after a deadline, with each kind of input waiting. Generated shutdowns come while machines are away or in mid-line, and other connections are busy.
- test/run.py puts 1,001 pairs through the built relay, up to 200 at a time, and tries the largest backlog, the longest joins and a chart of 5,000 states. It resumes behind the largest backlog, takes that side over 100 times at once, and drops every connection of 200 pairs.
- It times lines that cross 9,000 heartbeats, and floods the relay from up to 400 pairs ahead of prompt answers, stalls and 600 resumes.
- It also suspends the relay across 100 deadlines, hangs up with lines in flight, fills the relay's connections, and fills its memory, with machines that don't read, with machines that are away and with pairs that all stop at once.
- test/stalled.py has robots stall at a stop, and speak before they read. slow/last_moment.py, which the gate doesn't run, has them wake at the end of their minute.
