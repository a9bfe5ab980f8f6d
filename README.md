# Payment Message Causality Chart

Charts one payment's messages from several machines' logs, ordered by cause and not by clock. It pairs sends with receipts, finds retries and lost messages, and marks a receipt as ambiguous if it could belong to several attempts.

![The chart of a payment that timed out](examples/timeout/chart.svg)

## Running it

    stet build
    cd examples/timeout
    ../../tmp/main sending-bank.log switch.log receiving-bank.log --select receiving-bank:2 -o chart.svg
    ../../tmp/main sending-bank.log switch.log receiving-bank.log --text

Open the SVG in a browser, and click an event or Tab to it. Blue shades what must have come before it, and amber what may have influenced it, depending on what the logs leave open. The lanes are in the order that you name the logs.

| Option | Meaning |
|-|-|
| `-o`, `--out FILE` | Save the result in place of printing it. |
| `--text` | Write a table in place of the SVG. |
| `-p`, `--payment ID` | The payment to chart. Needed if the logs have several. |
| `-s`, `--select MACHINE:LINE` | Start with the event on that line of that machine's log selected. |
| `--duplicates` | Allow that the network delivered one attempt more than once. |

It exits with 1 if the logs contradict each other, with 2 for a bad option or log, and with 3 if it can't write the output.

## Logs

Give one file for each machine. The machine is named after the file (`switch` for `logs/switch.log`), unless the log begins with `machine NAME`. Each line is one event, in the order that the machine did them:

    TIME PAYMENT send MESSAGE to MACHINE [attempt=N] [any remark]
    TIME PAYMENT recv MESSAGE from MACHINE [attempt=N] [any remark]
    TIME PAYMENT note [any remark]

- `TIME` is RFC 3339, as in `2027-01-08T09:14:02.120Z`. Blank lines and lines that begin with `#` are skipped.
- Sending the same `MESSAGE` to the same machine again is a retry, so give different messages different names.
- A send with no `attempt=` is numbered after the one before it, from 1. A receipt with `attempt=` is paired with that very send.

## What's proved, and what's tested

Proved, for every input:
- The order has every event exactly once, keeps each machine's own order, and puts each receipt after the send that it has to wait for. Choosing that send is only tested.
- One event is found to precede another exactly when a chain of such waits, and of steps on one machine, leads from the first to the second.
- An arrow between two events always goes from an earlier row to a later one. Turning rows into pixels is only tested.
- Changing the timestamps in the parsed logs changes no order, pairing or influence.
- Two steps of pairing: the search for attempts that were sent too late for a receipt finds just those, and the count of attempts that earlier receipts used up never rules out the true one. Putting those steps together is only tested.

Only tested:
- Which receipts are ambiguous, which messages are lost, what comes first however the receipts are paired, and which logs are contradictory. On random small logs, these equal the answers of a model that tries every pairing.
- The shading covers every influence that the model finds, and nothing that must come after the event. Amber can cover a little too much: with three or more machines, a chain through several ambiguous receipts may need pairings that exclude each other.
- Reading logs, the wording, the SVG's geometry at up to 10,000 events, and clicking in Chromium.
