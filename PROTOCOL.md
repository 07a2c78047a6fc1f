# Charts and the protocol

This is the reference for whoever writes a chart or a controller. [README.md](README.md) has a first example and the relay's limits, and [NOTES.md](NOTES.md) has the corner cases.

## Charts

[charts/palletizer.chart](charts/palletizer.chart) is a fuller version of this one:

    chart stacker
    sides conveyor robot
    counter cases from 0 to 12     # It starts at its lowest value, unless a `join` gives one.

    state idle                     # The conversation starts in the first state.
      conveyor says offer if cases < 12 -> offered
      robot says full if cases == 12 -> done
      robot owes within 5s if cases == 12
      robot says status

    state offered
      robot owes within 10s
      robot says picked -> idle with cases += 1
      robot says status

    end done                       # Getting here finishes the pair, with no blame.

- A condition compares a counter with a number, by `<`, `<=`, `==`, `>=` or `>`. A change is `=`, `+=` or `-=`. Join several of either with `and`. A move that would take a counter out of its range isn't allowed.
- A move with `->` is a *transition*, and restarts the clock. One without is a *remark*, which changes nothing and leaves the clock running, so heartbeats can't hide a stall.
- A chart is *ambiguous*, and is refused, if some values of the counters fit two moves with the same state, side and word, or two time limits in one state.
- One line `resume within TIME`, between `sides` and the first state, lets a machine [reconnect](#reconnecting). The supplied chart doesn't have it.
- A crossing is *harmless* if each machine's order of the messages is legal, and both orders end with the same state and counters. To allow one, give each message a move in the state that the other leads to. An end may have remarks for that.

## Requests

Each line that you send is UTF-8, has up to 1,024 bytes, and ends with LF or CR LF. The relay's lines end with LF and can be longer, since a `msg` adds a number, and a report's can take several kilobytes.

| Send | Meaning |
|-|-|
| `hello TOKEN` | Signs in. |
| `join PAIR CHART [NAME=VALUE …]` | Takes your side of the pair with that name, with any [starting values](#restarting-with-a-part-filled-pallet). Wait for `start` before you speak. |
| `resume PAIR READ` | Takes your side of a running pair back, in place of `join`. See [Reconnecting](#reconnecting). |
| `say SEEN WORD [DATA]` | Sends a message, having read SEEN messages from the other side. You get `ok NUMBER [crossed COUNT]`, and the other side gets `msg NUMBER SEEN WORD [DATA]`. Each side's are numbered from 1. |
| `seen SEEN` | Confirms messages without saying anything. It has no reply. |
| `pairs`, `reports`, `report NUMBER` | For `engineer` only: lists the pairs, lists the last 1,000 stops, or shows one. Each answer closes with `end`. |

A refused request gets `error …`.

## Stops

A stop begins with `stop KIND [blame SIDE]`, goes to the log too, and closes both connections. The line that was refused is shown only to its sender, to the engineer and in the log. One that's too long is shown to nobody.

A machine that starts to read within a minute of the stop gets its messages and its report, whatever it says first, unless the relay is short of memory or shuts down. Its connection ends straight after `end`, and the pair's name is free at once. Hang up then, since the relay otherwise keeps the socket for a minute.

A line that holds its sender's token anywhere is `garbled`, and is quoted with `<hidden>` in its place. That can happen when a controller restarts in the middle of a line. **Only the token that the connection signed in with is looked for,** so any other token in a legal message's data is forwarded, reported and logged.

| Kind | Cause | Blame |
|-|-|-|
| `illegal` | The chart forbids the message, given what its sender had seen. | the sender |
| `miscount` | SEEN went down, or is more than was forwarded. | the sender |
| `garbled` | The line isn't a valid `say` or `seen`, or holds its sender's token. | the sender |
| `timeout` | A time limit ran out. | the side that owed |
| `disconnected` | A connection was lost before an end, and wasn't resumed in any time that the chart allows. | its side |
| `collision` | Legal messages crossed, and not harmlessly. | nobody |
| `stuck` | A time limit ran out, but the chart gave that side no transition. | nobody |
| `backlog` | A side had 10,000 messages unconfirmed, or 20,000 lines unread. | nobody |
| `interrupted` | The relay shut down, was short of memory, or was [paused](#if-the-relay-is-paused) or [behind](#if-the-relay-is-behind) at a deadline. | nobody |
| `finished` | The conversation reached an end, and the wait there is over. | nobody |

## Restarting with a part-filled pallet

A new pair knows nothing of the one that stopped. If seven cases are on the pallet, either machine says so as it joins, or both do:

    conveyor                         robot
    > join line-1 palletizer
    waiting                          > join line-1 palletizer cases=7
    start idle cases=7               start idle cases=7

The robot's `full` is then legal after five more cases.

- Give any of the chart's counters, in any order. A value is decimal digits, perhaps after `-`. A counter that you leave out has your partner's value, or else its lowest, so read the `start` line.
- The pair still starts in the first state, and a time limit that applies there runs from `start`. With `cases=12`, the robot owes a move within 5s.
- If a waiting machine leaves, its values are forgotten.
- If any counter started above its lowest value, the report always has a line such as `from idle cases=7`, with every counter, straight after `why`.
- Every `resumed` for such a pair ends with that same text, as in `resumed 0 from idle cases=7`, for a machine that never read `start`. It's where the pair started, and not where it stands now. A bare `resumed` means the lowest values.

A field that isn't NAME=VALUE gets `error expected: join PAIR CHART`. Once the pair's name, the chart and the side are found valid, the fields are checked from the left, and the first bad one gets the first of these that fits:

1. `error palletizer has no counter named layers`
2. `error cases is given twice`
3. `error cases runs from 0 to 12`

Then the place has to be free, and **the two machines have to agree on any counter that both give.** If they don't, the second gets an error with the first one's value, such as `error line-1 is waiting with cases=7`, and the first goes on waiting. If that one was wrong, it has to hang up and join again. Each of these errors closes that connection and changes nothing else.

## At an end

A pair that reaches an end waits for messages that are still on their way. **Confirm the last message with `seen` to avoid the wait.**

- A side is *done* once what it has sent and confirmed puts it in an end, or once its connection is lost, which isn't blamed now.
- Lines from a side that's done are dropped with no reply. So is a `say` whose own SEEN makes its sender done. Any other line is judged as usual, even if the other machine has hung up.
- The pair stops as `finished` as soon as both sides are done, or else one second after it reached the end. Nothing extends that second, and it's a deadline under the rule for pauses. Until then the pair holds its name, and is listed as running.

## Reconnecting

If the chart has a line such as `resume within 3s`, a side that loses its connection is *away*, and its pair goes on. The other machine isn't told, and its messages are judged as usual and kept. Both sides may be away.

To be able to come back, a machine counts the `msg` lines that it has read, and keeps each `say` line until it gets the `ok`. Then:

1. It gives up the old connection, with anything unread there, opens a new one and says `hello`.
2. It sends `resume PAIR READ`, where READ is that count. READ confirms nothing.
3. It gets `resumed SENT`, where SENT is how many of its own messages were accepted, and perhaps then [where the pair started](#restarting-with-a-part-filled-pallet). No `ok` is repeated. Every `msg` after number READ follows, exactly as first written and before anything newer.
4. Before it sends anything else, it sends its messages after number SENT again, each with its original SEEN.

This robot had read one message, and its fault was lost with the connection:

    > hello demo-robot-token
    hello robot
    > resume line-1 1
    resumed 0
    msg 2 0 status
    > say 0 fault gripper
    ok 1 crossed 2

In place of `resumed`, it may get one of these. The connection then closes.

| Answer | Cause |
|-|-|
| A report | The pair has stopped. This is the latest report of that name, as this side would have got it. |
| `error impossible count` | READ is below what this side has confirmed, or above what was forwarded to it. |
| `error nothing to resume` | There's no such pair or report, or its chart lacks the `resume` line or this side. |
| `error expected: resume PAIR READ` | The request is malformed. |

- In a running pair, `resume` also takes over a side that still looks connected. The old connection gets `error replaced` if it can take it, and is closed. Nothing from it counts after `resumed`.
- The chart's clock keeps running. A side that stays away for the whole TIME is blamed as `disconnected`. Each absence gets the whole TIME. The earliest deadline decides, and the chart's limit wins a tie.
- At an end, the one-second wait replaces TIME. A side that was already away may resume during it, and isn't blamed if it doesn't. One that's lost during the wait is done for good.
- `pairs` adds `away SIDE` for each absent side. A report has lines such as `away 1.200s robot` and `back 3.400s robot`, which count toward its 50 remarks. A takeover shows only `back`.

## Memory for resuming

On such a chart, the relay keeps each message until its receiver confirms it, even while both are connected. So a machine with little to say should send `seen` now and then. Allow 2.5 KB more for each message that may be unconfirmed at once, which is 25 MB for a side at the limit of 10,000. Add 45 MB once, for the room that the relay keeps free beside such a backlog. If it runs short, the pair stops as `interrupted`.

## If the relay shuts down

At SIGTERM, every running pair stops as `interrupted`, whatever any connection is doing. A deadline that had already passed still decides.

## If the relay is paused

The relay can't tell when a line arrived if it was suspended or frozen at the time. So if a deadline passes while it's paused for half a second or more, that pair stops as `interrupted`, whether or not an answer is waiting, and the `why` line says that the relay was paused. A pause that's over before the deadline adds no time, and changes nothing unless it leaves the relay behind. A shorter pause may still count against an answer in the last half second.

## If the relay is behind

A line counts when the relay reads it, which may be late if thousands are ahead of it. **An answer that reached the relay half a second before its deadline is never blamed as late.** A side is blamed only if, at some moment in that last half second, the relay had judged every whole line from it. Otherwise the pair stops as `interrupted`, with a line such as:

    why 2.003s the relay was too far behind with conveyor to tell if it was in time, in halting cases=0

So heartbeats hide a stall only if they keep the relay behind for the whole of that half second. On the computer where this was written, it judges about 50,000 lines a second in all, however many heartbeats they crossed, and busy connections share that. A hundred heartbeats a second hid nothing there beside 400 flooding connections, but did beside 1,000.

For a side that's away, the same goes for a `resume` that may be waiting to be let in. That side is blamed only if the relay found a moment in the last half second with no new connections waiting. Being turned away because the relay has no connections left doesn't excuse it.
