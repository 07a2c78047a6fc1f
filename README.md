# Handshake Referee

A TCP relay between two machines. It checks their messages against a chart of who may say what, forwards the legal ones, and allows for messages that crossed in transit. At a violation it stops the pair, says who broke the chart, and shows the exchange that led there.

## Try it

    stet build
    tmp/main charts/palletizer.chart    # only checks the chart
    export TOKENS=conveyor:demo-conveyor-token,robot:demo-robot-token,engineer:demo-engineer-token
    tmp/main --listen 127.0.0.1:7400 charts/palletizer.chart

A token's name is the side that its holder speaks for. In a plant, use random tokens and a trusted network, since nothing is encrypted. You can list several charts. If one is refused, the relay says why and exits with 2 before it listens. Allow it 256 MB of memory, and 1 MB more for each pair. A chart that lets machines resume needs [more](PROTOCOL.md#memory-for-resuming).

Open two connections to the port. Here `>` marks what each one sends:

    conveyor                         robot
    > hello demo-conveyor-token      > hello demo-robot-token
    hello conveyor                   hello robot
    > join line-1 palletizer
    waiting                          > join line-1 palletizer
    start idle cases=0               start idle cases=0
    > say 0 offer lot 7
    ok 1                             msg 1 0 offer lot 7
                                     > say 0 fault gripper
    msg 1 0 fault gripper            ok 1 crossed 1
                                     > say 1 picked

The robot's `0` says that it hadn't seen the offer when it reported the fault. That crossing is harmless. Picking after a fault isn't, so the conveyor never gets that message. The robot gets this, and the conveyor gets it without the `refused` line:

    stop illegal blame robot
    pair line-1 chart palletizer started 2027-01-07T09:00:00.167922Z
    why 0.603s by what it had seen, robot was in halting cases=0, where it may say status
    passed 0.201s conveyor 1 seen 0 -> offered cases=0: offer lot 7
    passed 0.402s robot 1 seen 0 crossed 1 -> halting cases=0: fault gripper
    refused 0.603s: say 1 picked
    end

[PROTOCOL.md](PROTOCOL.md) says how to write a chart or a controller.

## What's proved

The proofs cover what the relay decides, up to the lines that it puts in a machine's *outbox*, where they wait to be sent. Every rule below relies on these, which are only tested:

- **What comes in:** checking a token, reading a line, passing on the pair, chart and values that it names, and recognizing a lost connection.
- **What a line says:** the text of `start`, `msg`, `ok`, `resumed` and reports. That includes the `from` line, the exchange that's shown and the side that's named for blame.
- **Delivery:** that an outbox's lines reach the right machine, in order, even if it stalls or speaks after a stop.
- **Shutting down:** noticing the signal, and then visiting every pair.
- **Memory:** that the amounts given above, and the relay's own reserve, are enough.

[REVIEWS.md](REVIEWS.md) has a case, with many counters, where the last of these fails.

**Charts**
- No message ever fits two moves, and no two time limits apply at once. A chart is refused as ambiguous only if that could happen. The relay doesn't listen if any chart was refused.
- A message is legal exactly when a move in the current state has its side and word, and that move's condition holds. It then leads to the move's target, with just the move's changes.
- No transition leads out of an end.
- No counter ever leaves its range, for the relay or in either side's view.

These start from the conditions, changes and limits that were read. That they're what the chart's text says is only tested.

**Starting values**
- No counter starts outside its range.
- A join's fields are refused exactly when one names no counter, repeats a name or is out of range. Otherwise the machine has just those values, and they don't change while it waits.
- Both machines are judged from the same start: the first state, with every value that either gave, and the lowest for each other counter.

Which error a bad field gets is only tested.

**Judging**
- A message whose SEEN is possible is called illegal exactly when the chart forbids it after what its sender had sent and seen. Its receiver is never blamed for it, and nobody is blamed for a collision.
- A message that's judged is accepted exactly when it's legal, any crossing is harmless, and its receiver has fewer than 10,000 unconfirmed.
- Each accepted message is legal at the point where its receiver reads it. Once both sides have read everything, they agree on the state and the counters.

**Time**
- The clock restarts exactly when an accepted message is a transition where its receiver reads it.
- A pair is *overdue* exactly when its earliest deadline has come. Before an end, the deadlines are the time limit that applies and each absent side's time to resume, and the limit wins a tie. At an end, the only one is a second after the transition that led there, and it finishes the pair.
- A time limit is blamed on the side that owed, if that side had a transition to make, and never on the other.
- A side is blamed for an absence only once it's been away for the chart's whole time, and never at an end.
- Pauses are one exception. The relay keeps looking at its clock, and takes a gap of half a second or more for a pause. Nobody is blamed for a deadline that came before such a gap was over.
- A shutdown is another. Once the relay has noticed the signal, a pair counts as overdue and is `interrupted`, unless a deadline came before the relay's last look without it.
- The relay's backlog is the last. A side is blamed for a deadline only if the relay was noted to have caught up with it half a second before, or later. A connection notes that only for its own side, when it has no whole line buffered and nothing more has arrived.
- No line is judged until its pair has been found not to be overdue.

That a silent pair is stopped as soon as it's overdue is only tested. So is that the relay looks at its clock often enough, and uses the latest look for each pair. It's also only tested that the relay notes in time that it has caught up, so that a stall is blamed, and that it can tell when no `resume` is waiting.

**Forwarding**
- A machine joins as the side that its token names, and a line from its connection is judged only as that side's. Only the engineer's token can list pairs and reports, or ask for a report by its number.
- A machine is refused its place in a pair exactly when its side is taken, or its partner is waiting with another chart, or with another value for a counter that both give. Otherwise, if its partner is waiting, they're paired.
- A message is forwarded exactly when the rules under Judging accept it, its line doesn't hold the token that its connection signed in with, its pair isn't overdue, its sender isn't done or made so by its SEEN, and its sender's outbox isn't full. It's put once in the outbox of that pair's other side, with its sender's next number, so the order is kept.
- A paired machine's outbox gets nothing but those messages, its own receipts, a report and the lines under Resuming below. A line from one pair changes no other pair, and adds nothing to its outboxes.
- A line that's judged and holds that token is garbled, and no machine joins a pair whose name holds its token.
- A refused line stops the pair, and so does one that leaves both sides done. Any other line stops it only if it's overdue or the sender's outbox is full.
- A line from a side that's done, or a valid `say` whose SEEN makes it done, is neither forwarded nor refused. A connection that's lost at an end makes its side done, and isn't blamed.
- No machine joins, and no line is judged, unless the relay has just found that it has memory to spare. The rules above are about the joins and lines that pass that check.
- At a stop, both outboxes get the same report, which is written without the refused line. Only the sender's can then get that line, and both get `end`. Nothing is ever added to either again.
- A pair's record holds at most 50 transitions and 50 remarks. Each forwarded message is added to it, and only the oldest of a kind is dropped, and counted.

That a machine keeps its place through the wait at an end is only tested. So is that a sender is shown its refused line, with its token hidden.

**Resuming**
- Before an end, a lost connection makes its side away exactly when the chart allows that. Leaving and returning change nothing that a message is judged by, including the chart's clock and what each side has confirmed.
- On such a chart, the line that a message's receiver is sent is also kept for it, unchanged, at least until it has confirmed that message.
- A machine gets its side back exactly when its pair is running and not overdue, the chart lets its token's side resume, READ is possible and the relay has just found that it has memory. Its new outbox then holds `resumed` and the kept lines after number READ, once each and in order.
- It takes only that side's place. The old connection never gets its place back, no more of its lines are judged, and its outbox gets nothing more but `error replaced`.

That the steps for reconnecting, taken together, deliver each message exactly once is only tested. So are closing the old connection, letting go of confirmed messages, and which report a `resume` gets after a stop, with or without the refused line.

## What's checked at run time

Indexes, sums and the lookups of a pair or an outbox are checked as they run, where the compiler couldn't rule out a mistake. So is that two machines which name the same chart have the same counters. Nothing proves that those checks never fail. If one did, its change would be dropped and its connection would end.

## What's tested

- Every run of up to eight steps on a small chart is compared with a separate model of two machines.
- Generated runs of two pairs, with crossings, violations, timeouts and waits at an end, go through the whole relay on a simulated network. Each `msg`, `ok` and verdict that a machine gets is compared with a second model. So are runs in which machines drop, resume and take over, and runs in which they give starting values. In another test, four machines talk at once.
- Two machines follow the steps for reconnecting at the same time, with lines lost, cut short or late on the old connection, and each has to read just what the other said.
- Generated pauses fall before, across and after a deadline, with each kind of input waiting. Generated shutdowns come while machines are away or in mid-line, and other connections are busy.
- test/run.py puts 1,001 pairs through the built relay, up to 200 at a time, and tries the largest backlog, the longest joins and a chart of 5,000 states. It resumes behind the largest backlog, takes that side over 100 times at once, and drops every connection of 200 pairs.
- It times lines that cross 9,000 heartbeats, and floods the relay from up to 400 pairs ahead of prompt answers, stalls and 600 resumes.
- It also suspends the relay across 100 deadlines, hangs up with lines in flight, fills the relay's connections, and fills its memory, with machines that don't read, with machines that are away and with pairs that all stop at once.
- test/stalled.py has robots stall at a stop, and speak before they read. slow/last_moment.py, which the gate doesn't run, has them wake at the end of their minute.
