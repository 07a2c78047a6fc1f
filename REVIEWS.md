# Reviews

## 2027-01-08, at 0f030c2

I read the code and ran the built relay on real sockets. I tried odd, huge and repeated starting values, lines at the size limit, non-ASCII data, malformed and ambiguous charts, a token with no side, takeovers and half-closed connections. I also tried a prompt answer beside 16 flooding pairs, 200 pairs stopping at once, slow readers, 1,100 stops under a memory limit, and shutdowns with other clients busy. I saw no message judged wrongly, and found three bugs.

### Bugs, worst first

**1. A machine is blamed for not resuming while the relay is shutting down and refusing its connection.**
- Input: the supplied chart with `resume within 3s`. An engineer signs in and sends `pai`, with no line end. `line-1` starts, the robot hangs up, and then the conveyor does. The relay gets SIGTERM at 1.5s. The robot dials in at 1.8s to resume, and its connection is refused.
- Right answer: `stop interrupted`. README.md blames nobody for a shutdown, and the robot came back with 1.2s to spare. That's the verdict without the engineer's half line.
- What it did: it logged `stop disconnected blame robot`, with `why 3.002s the connection to robot was lost, and it hadn't resumed within 3s`. The log is the only record that outlives the relay.
- If the robot first says `fault`, the verdict is `stop timeout blame conveyor`, half a second after SIGTERM. An unrelated pair whose robot has 6 MB unread does the same harm as the half line.

**2. A stalled machine that speaks before it reads can lose its report, with only 11 KB of messages unread.**
- Input: the supplied chart. The robot has a small receive buffer, as a controller may (`SO_RCVBUF` of 4,096 or 8,192, set before it connects). It reads an offer and then stalls. Over the next 9.5s the conveyor sends `say 0 status` 95 times, each with 100 bytes of data. At 13s the robot wakes, sends `say 1 picked`, and reads all that it can.
- Right answer: the messages, and then the `stop timeout blame robot` that the conveyor got at 10s. NOTES.md's rule 6 shows both machines the verdict, and the exceptions there need megabytes unread or a minute's stall. The robot does get it all if it reads without speaking.
- What it did: the robot got 44 of the messages (93 with the larger buffer), and then a reset, with no `stop` line. This chart has no `resume`, so the side that's blamed can't ask again.
- With default buffers I saw it with 285 messages of 1,000 bytes, though not at every size.

**3. With many counters, old reports use up the memory that README.md asks for, and healthy pairs are stopped.**
- Input: the supplied chart with 100 more counters, from `counter valve_00_faults from 0 to 9` to `valve_99_faults`, and `STET_MEMORY=257M`. Run 1,100 pairs, one at a time. In each, the conveyor sends 50 `status`, there are 17 rounds of `fault`, `stopped` and `ready`, and then the conveyor says `full`. No message has data.
- Right answer: each runs until `stop illegal blame conveyor`, as it does with 512 MB or with 64 counters. README.md asks for 256 MB and 1 MB a pair, and puts no limit on counters. NOTES.md puts the reports at 130 MB.
- What it did: from the 862nd on, 143 pairs were cut short. Those that I looked at got `stop interrupted` for a legal message, with no other pair running. With 1,000 bytes of data in each message, 40 counters were enough to stop one.

### For the owner to decide

README.md or NOTES.md allows each of these, but they could hurt a user. I saw each one.

1. **Machines that give different values aren't paired,** though the ticket has each start with its own (NOTES.md, question 1). A conveyor that always joins with `cases=0`, and joins first, shuts out the robot's truthful `cases=7`. The conveyor isn't told, and `pairs` shows only that it's waiting.
2. **A machine that misses `start` can be blamed for a value that it never saw** (question 2). The robot joined with `cases=12`. The conveyor lost its connection before it read `start`, and got only `resumed 0`. Its `say 0 offer` got `stop illegal blame conveyor`.
3. **A report doesn't say who gave a value.** If one side wrongly gives `cases=12`, the robot is blamed after 5s, and nothing shows whose count it was.
4. **A waiting machine can't replace its own dead connection.** `join` says that the side is taken. NOTES.md says that `resume` can take it, but before `start` that gets `error nothing to resume`, or the previous pair's report. The old values stay in place.
5. **The log cuts a `from` line at 1,000 bytes.** On the chart in bug 3, `valve_99_faults=3` was the only value given, and the log's `from` line ended before it.
6. **A control character in data is blamed as `garbled`.** That includes byte 0x1D, which separates the fields of a GS1 barcode.
7. **The supplied chart lets the conveyor offer after it has seen a fault.** After the robot's `say 0 fault`, `say 1 offer` is forwarded. A chart can't allow a move only when it crosses.

## 2027-01-08, second review, at 7c4b0e3

The code is unchanged, so I looked where the first review didn't, on the built relay with real sockets. These went well:
- 400 random charts with conditions and changes, and 55,000 messages with crossings and resumes, compared with a model of my own.
- Charts with a BOM, CR LF, keywords for names, 10,000 moves in one state, or limits of up to 9,999 years.
- A million messages through one pair, 20,000 resumes and 40,000 refused or abandoned joins, all in 6 MB. Also a shutdown with 2,000 full pairs.
- 900 strangers during a resume, an engineer's flood of questions, a log that nobody reads, steady slow readers over two minutes, and a hang-up behind 5,000 lines.

I found two bugs. Both come from catching up after an outage, and neither forwards a wrong message.

### Bugs, worst first

**1. Resent messages are judged so slowly that a machine which answered at once is blamed for a timeout.**
- Input: the supplied chart with `resume within 10m`, and 20 pairs. Every conveyor hangs up, and each robot sends `say 0 status` 2,000 times, which is 200s of heartbeats at ten a second. Each conveyor resumes with READ 0 and reads what it missed. Then they all resend their own 2,000 `say 0 status`, with the original SEEN, as README.md's step 4 requires. One robot says `say 0 fault`, and its conveyor answers `say 2001 stopped` 2 ms later.
- Right answer: `ok 2001`. The conveyor used 2 ms of its 2s, had only 26 KB ahead of its answer, and was at a fifth of the limit on unconfirmed messages. It does get that if the robots were silent during the outage. NOTES.md measures a limit as the relay reads each line, but here nearly all of the 2s was the relay's own work.
- What it did: `stop timeout blame conveyor`, with about 1,400 of that conveyor's lines judged. Nothing in the report says that the relay was behind.
- I saw the same with one pair and 9,000 messages each way, 3 pairs and 6,000, and 200 pairs and 600. The sizes will vary with the computer. With no fault, 20 pairs with 9,000 each way took 64s to catch up, where 250,000 messages that crossed nothing and were promptly confirmed took 4s.

**2. A `resume` that a machine has given up on can throw out the one that it sent later.**
- Input: the supplied chart with `resume within 3s`. The robot hangs up, and the relay is then suspended for 0.75s. In that time the robot dials in three times, 0.3s apart, and sends `hello` and `resume line-1 0` together. It closes each of the first two connections before it opens the next, as step 1 says, and keeps the third.
- Right answer: the robot keeps its side. Its newest connection is its only open one, and it came back with 2s to spare. README.md says that a pause that's over before the deadline changes nothing.
- What it did: the third connection got `resumed 0`, then `error replaced`, and was closed. My robot took that as final, and 3s later the pair got `stop disconnected blame robot`.
- It's a race. I saw it in 1 of 20 runs as above, and in 11 of 20 with three abandoned tries 50 ms apart. I never saw it with just one.

### For the owner to decide

README.md, NOTES.md or the supplied chart allows all but the last of these. I saw each one, and none is in the first review.

1. **One supplier can get the other blamed by taking every connection.** With a limit of 1,024 open files, the conveyor's token held 703 waiting joins. The robot was away, got `error the relay is full` five times, and was blamed as `disconnected`. The report doesn't say that it was turned away. A `resume` that's short of memory blames nobody.
2. **A pause can still get a prompt machine blamed.** The relay was suspended for 1.5s, until 30 ms before the deadlines of 200 pairs. Each conveyor sent ten `status` and its `stopped` as the pause began, and 159 were blamed for a timeout. So was a lone conveyor that answered 0.3s early, during a pause of 0.4s.
3. **A token can reach the other supplier.** A robot that restarts after `say 0 status temp`, with no line end, signs in again on the same connection. The conveyor gets `msg 1 0 status temphello TOKEN`, and the log has it too. Tokens aren't tied to a pair, so on a chart with `resume`, that one can take over any line's robot.
4. **One side's counted messages can hide the other's stall.** I added a counter, and `conveyor says arrived -> offered with queued += 1` in `offered`. With an `arrived` every 5s, a robot that owed within 10s had been silent for 30s, and the pair was still running.
5. **One failing pair can push out every other pair's report.** A pair that joined and stopped in a loop made 1,000 reports in 0.2s. Another line's robot, blamed while it was away, then got `error nothing to resume` in place of its report.
6. **The supplied chart blames a robot for reporting a fault during a pallet swap.** After `full`, its `fault` gets `stop illegal blame robot`, and the conveyor isn't shown it.
7. **A line that's too long isn't quoted to anyone,** though README.md says that a sender is shown its refused line. At 1,025 bytes, neither the sender's `garbled` report nor the engineer's has a `refused` line, and `why` is the same as for any other garbled line.
