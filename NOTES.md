# Notes

## Open questions
- **Who is to blame when two legal messages cross and disagree?** The spec names only harmless crossings. Here the pair stops and nobody is blamed, since the fault is the chart's. Such a chart isn't refused as ambiguous.
- **Does a time limit include the network?** Here it does. It's measured at the relay, and runs whether or not the side that owes has confirmed the message that started it. Otherwise a side could escape every limit by keeping silent.

## Rules that must always hold
1. A machine is judged only on what it had sent and seen. A message that was still on its way to it is never held against it.
2. An illegal message never reaches the other machine. What does reach it is legal at the point where it reads it.
3. A harmless crossing never stops the pair, and once both machines have read everything, they agree on the state and the counters.
4. A timeout is blamed on the side that owed the next message, and never before its time is up.
5. An ambiguous chart is refused before any pairing.
6. After a stop nothing more is forwarded, and both machines are shown the same verdict and the exchange that led there.
