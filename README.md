# Handshake Referee

When two machines from different suppliers stall, each supplier blames the other. This program is a TCP relay that sits between the two and says who was at fault.

You give it a *chart* of who may say what, and how soon. Both machines dial in and become a *pair*. The relay forwards their legal messages, and allows for ones that crossed in transit. If a machine breaks the chart, the relay stops the pair, names that machine, and shows the exchange that led there.

## Try it

The supplied chart, [charts/palletizer.chart](charts/palletizer.chart), has a conveyor that offers cases of bottles and a robot that stacks them. Build the relay and start it with that chart:

    stet build
    export TOKENS=conveyor:demo-conveyor-token,robot:demo-robot-token,engineer:demo-engineer-token
    tmp/main --listen 127.0.0.1:7400 charts/palletizer.chart

You'll play both machines. Open a terminal for each, and connect it with this command, or with `nc 127.0.0.1 7400` if you have netcat:

    bash -c 'exec 3<>/dev/tcp/127.0.0.1/7400; cat >&3 | cat <&3'

Type the lines marked `>`, without that mark, from the top down. The relay hangs up on a caller that's silent for a minute before its `join`. After that, you can take as long as you like.

    conveyor                         robot
    > hello demo-conveyor-token      > hello demo-robot-token
    hello conveyor                   hello robot
    > join line-1 palletizer
    waiting                          > join line-1 palletizer
    start idle cases=0               start idle cases=0
    > say 0 status belt on
    ok 1                             msg 1 0 status belt on
                                     > say 0 status arm home
    msg 1 0 status arm home          ok 1 crossed 1
                                     > say 1 picked

The number after `say` is how many of the other machine's messages the sender had read. The robot's `0` means that it spoke before it read the conveyor's status, so the two messages crossed, which is harmless here. But it can't pick a case that was never offered, so the conveyor doesn't get that message, and the pair stops. The robot gets this report, with your own times in it. The conveyor gets the same without the `refused` line.

    stop illegal blame robot
    pair line-1 chart palletizer started 2027-01-08T09:00:00.167922Z
    why 21.603s by what it had seen, robot was in idle cases=0, where it may say fault or status
    passed 7.201s conveyor 1 seen 0 -> idle cases=0: status belt on
    passed 15.402s robot 1 seen 0 crossed 1 -> idle cases=0: status arm home
    refused 21.603s: say 1 picked
    end

The report also goes to the relay's log. To read it as the engineer, connect again, and type `hello demo-engineer-token` and then `report 1`. Ctrl-C ends a connection, or the relay.

## Running it in a plant

A chart lists the *moves* that each side may make in each state, and may keep counters. In this state of the supplied chart, the robot has ten seconds to make a move with a `->`, and either side may send heartbeats:

    state offered
      robot owes within 10s
      robot says picked -> idle with cases += 1
      robot says fault -> halting
      conveyor says status
      robot says status

[PROTOCOL.md](PROTOCOL.md) says how to write a chart or a controller, including how a machine reconnects, and how a pair restarts with a part-filled pallet. [NOTES.md](NOTES.md) has the rules and their corner cases.

- A token's name is the side that its holder speaks for. Use random tokens and a trusted network, since nothing is encrypted.
- You can list several charts. If one is refused, the relay says why and exits with 2. Without `--listen`, it only checks them.
- Allow 256 MB of memory, and 1 MB more for each pair. A chart needs [more](PROTOCOL.md#memory-for-resuming) if it lets machines reconnect.

### Limits

- Charts with many counters need more memory than any of these figures. With 100 counters and 257 MB, old reports got healthy pairs interrupted from the 862nd on.
- A line that's too long, which is over 1,024 bytes, stops its pair and isn't quoted, even to its sender.
- `resume` can't take a side that's waiting for `start`. If that connection is dead, the side stays taken until the relay notices.
- A supplier has no quota of connections, and none is reserved for a machine that's away. So one supplier can take them all. If the other is away, it then gets `error the relay is full` while its time runs out, and is blamed as `disconnected`.
- The relay keeps the last 1,000 reports in all, so a pair that keeps stopping can push out every other pair's report.
- The supplied chart blames a robot that reports a `fault` during a pallet swap.

## What's proved

`stet prove` proves the rules below for every input. They cover what the relay decides, up to the lines that it queues for each machine. Reading and sending those lines is [only tested](#whats-only-tested).

**Charts and starting values**
- In a chart that's accepted, no message fits two moves, no two time limits apply at once, and no move leads out of an end. A chart is called ambiguous only if it is, and the relay doesn't listen if any chart was refused.
- A message is legal exactly when the chart has a move for it, and it then does just what that move says. No counter ever starts outside its range, or leaves it.
- A machine's starting values are refused exactly when one names no counter, repeats a name or is out of range. Both machines are judged from the same start, which has every value that either gave, and the lowest for the rest.
- If the relay has memory to spare, a machine is refused its place exactly when its side is taken, or its partner is waiting with another chart or a conflicting value.

**Judging**
- If a message's count is possible, it's called illegal exactly when the chart forbids it after what its sender had sent and seen. Its receiver is never blamed for it.
- A crossing is harmless if both orders of the messages are legal and lead to the same place. Nobody is blamed for legal messages that cross in any other way.
- Each forwarded message is legal where its receiver reads it. Once both machines have read everything, they agree on the state and the counters.

**Forwarding**
- An illegal message is never forwarded. Nor is a line that holds its sender's token, and a machine can't join a pair whose name holds it.
- Any other legal message that crossed nothing, or crossed harmlessly, is queued for the other machine once and in order. That holds unless a deadline has passed, a backlog is at its limit, its sender is already [done](PROTOCOL.md#at-an-end), or the relay is shutting down or short of memory.
- A line from one pair changes no other pair, and sends its machines nothing.
- A refused line stops its pair. Both machines get the same report and nothing after it, and only the sender's can quote that line.
- A pair's record keeps the last 50 moves with a `->`, and the last 50 other events. It counts those that it drops.
- A machine speaks only for the side that its token names. Only the engineer can list pairs and reports, or ask for a report by its number.

**Time**
- The clock restarts exactly when a forwarded message is a move with a `->` where its receiver reads it, so heartbeats don't restart it.
- The earliest deadline decides, and no line is judged once one has passed.
- A timeout is blamed only on the side that owed a move, only if it had one to make, and never early. An absence is blamed only once the chart's whole time for it is up.
- At an end, the only deadline is a second later, and nobody is blamed for it or for hanging up.
- Nobody is blamed for a deadline that fell while the relay went half a second without looking at its clock, or that came after it noticed a shutdown.
- A side is blamed for a deadline only if the relay was found to have caught up with it half a second before, or later.

**Reconnecting**
- Before an end, a lost connection leaves its pair running exactly when the chart allows that. Leaving and returning change neither the clock nor how a message is judged.
- A machine gets its side back exactly when its pair is still running, its chart allows that, it's in time, its count is possible and the relay has memory to spare. The messages that it missed are queued for it unchanged, once each and in order.
- The connection that it replaces is never heard again.

## What's only tested

- Reading is only tested. That covers a chart's text, a token, a request and a line, and noticing a lost connection or SIGTERM.
- So is the wording of every reply and report, including the side that a report names, the hiding of a token in a refused line, and which report a late `resume` gets.
- So is delivery: that queued lines reach the right machine, even if it stalls or speaks after a stop, that each connection is closed at the right time, and that the steps for reconnecting add up to each message arriving exactly once.
- So is promptness: that a silent pair stops at its deadline, that a shutdown stops every pair at once, and that the relay notices its own pauses, catches up in time to blame a stall, and can tell when no `resume` is waiting.
- So are the figures for memory, which don't hold for charts with many counters.

Indexes, sums and lookups are checked as the relay runs, where the compiler couldn't rule out a mistake. Nothing proves that those checks never fail. If one did, its change would be dropped and its connection would end.

`stet test` runs the whole relay on a simulated network and clock, with generated crossings, drops, pauses and shutdowns. Its verdicts are compared with models that share no code with it. `stet test --scripts` also tries the built relay on real sockets, with hundreds of pairs, the largest backlogs, floods and full memory.
