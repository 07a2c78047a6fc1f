# Reviews

## 2027-01-08, at 0f030c2

I read the code and ran the built relay on real sockets. I tried odd, huge and repeated starting values, lines at the size limit, non-ASCII data, malformed and ambiguous charts, a token with no side, takeovers and half-closed connections. I also tried a prompt answer beside 16 flooding pairs, 200 pairs stopping at once, slow readers, 1,100 stops under a memory limit, and shutdowns with other clients busy. I saw no message judged wrongly, and found three bugs.

### Bugs, worst first

**1. A machine is blamed for not resuming while the relay is shutting down and refusing its connection.**
- Input: the supplied chart with `resume within 3s`. An engineer signs in and sends `pai`, with no line end. `line-1` starts, the robot hangs up, and then the conveyor does. The relay gets SIGTERM at 1.5s. The robot dials in at 1.8s to resume, and its connection is refused.
- Right answer: `stop interrupted`. README.md blames nobody for a shutdown, and the robot came back with 1.2s to spare. That's the verdict without the engineer's half line.
- What it did: it logged `stop disconnected blame robot`, with `why 3.002s the connection to robot was lost, and it hadn't resumed within 3s`. The log is the only record that outlives the relay.
- If the robot first says `fault`, the verdict is `stop timeout blame conveyor`, half a second after SIGTERM. An unrelated pair whose robot has 6 MB unread does the same harm as the half line.

**2. A stalled machine that speaks before it reads can lose its report, with only 11 KB of messages unread.**
- Input: the supplied chart. The robot has a small receive buffer, as a controller may (`SO_RCVBUF` of 4,096 or 8,192, set before it connects). It reads an offer and then stalls. Over the next 9.5s the conveyor sends `say 0 status` 95 times, each with 100 bytes of data. At 13s the robot wakes, sends `say 1 picked`, and reads all that it can.
- Right answer: the messages, and then the `stop timeout blame robot` that the conveyor got at 10s. NOTES.md's rule 6 shows both machines the verdict, and the exceptions there need megabytes unread or a minute's stall. The robot does get it all if it reads without speaking.
- What it did: the robot got 44 of the messages (93 with the larger buffer), and then a reset, with no `stop` line. This chart has no `resume`, so the side that's blamed can't ask again.
- With default buffers I saw it with 285 messages of 1,000 bytes, though not at every size.

**3. With many counters, old reports use up the memory that README.md asks for, and healthy pairs are stopped.**
- Input: the supplied chart with 100 more counters, from `counter valve_00_faults from 0 to 9` to `valve_99_faults`, and `STET_MEMORY=257M`. Run 1,100 pairs, one at a time. In each, the conveyor sends 50 `status`, there are 17 rounds of `fault`, `stopped` and `ready`, and then the conveyor says `full`. No message has data.
- Right answer: each runs until `stop illegal blame conveyor`, as it does with 512 MB or with 64 counters. README.md asks for 256 MB and 1 MB a pair, and puts no limit on counters. NOTES.md puts the reports at 130 MB.
- What it did: from the 862nd on, 143 pairs were cut short. Those that I looked at got `stop interrupted` for a legal message, with no other pair running. With 1,000 bytes of data in each message, 40 counters were enough to stop one.

### For the owner to decide

README.md or NOTES.md allows each of these, but they could hurt a user. I saw each one.

1. **Machines that give different values aren't paired,** though the ticket has each start with its own (NOTES.md, question 1). A conveyor that always joins with `cases=0`, and joins first, shuts out the robot's truthful `cases=7`. The conveyor isn't told, and `pairs` shows only that it's waiting.
2. **A machine that misses `start` can be blamed for a value that it never saw** (question 2). The robot joined with `cases=12`. The conveyor lost its connection before it read `start`, and got only `resumed 0`. Its `say 0 offer` got `stop illegal blame conveyor`.
3. **A report doesn't say who gave a value.** If one side wrongly gives `cases=12`, the robot is blamed after 5s, and nothing shows whose count it was.
4. **A waiting machine can't replace its own dead connection.** `join` says that the side is taken. NOTES.md says that `resume` can take it, but before `start` that gets `error nothing to resume`, or the previous pair's report. The old values stay in place.
5. **The log cuts a `from` line at 1,000 bytes.** On the chart in bug 3, `valve_99_faults=3` was the only value given, and the log's `from` line ended before it.
6. **A control character in data is blamed as `garbled`.** That includes byte 0x1D, which separates the fields of a GS1 barcode.
7. **The supplied chart lets the conveyor offer after it has seen a fault.** After the robot's `say 0 fault`, `say 1 offer` is forwarded. A chart can't allow a move only when it crosses.
