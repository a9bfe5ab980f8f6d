# Notes

## Rules that must always hold
1. No message arrives before it leaves.
2. Each machine's events stay in the order of its own log, and none is silently dropped or shown twice.
3. A receipt that could belong to several attempts is marked as ambiguous, and is never pinned on one of them.
4. A message is called lost only if no receipt could be its own, it has no stray, and its receiver's log is given and isn't incomplete.
5. Timestamps never decide what caused what: setting any clock differently changes no pairing or shading, and moves no row unless `--by-time` is given.
6. Selecting an event shades everything that could have influenced it through logged receipts, and nothing that must have come after it.
7. One event is said to come before another only if that's so however the ambiguous receipts are paired.
8. `--out` never overwrites a log that's given, or a file that begins like one.
9. If the clocks that are used ran steadily and their stamps are exact, every range holds the true value, however the ambiguous receipts are really paired, and even across a leap second that the payment's stamps show.
10. Moving all of one machine's stamps by the same amount changes no event's time and no time in transit, and moves no row, while the stamps show the same leap seconds. The amount counts those seconds too.
11. Neither `--zero` nor `--by-time` changes a pairing, a verdict or which events a selection shades. `--zero` by itself moves no row, and `--by-time` changes no range.

## Other rules
- A machine can't send a message to itself.
- A stray only changes what would be called lost. A send that's `maybe lost`, or whose receiver's log is absent or incomplete, keeps those words.
- Retries that the sender's log lacks are counted too, up to the highest number in any log, as in "sent at least 3 times". A receipt of one shows its number.
- An ambiguous receipt's text and shading cover every attempt that it could be, even one that has no arrow to it. An attempt that's left with no arrow at all gets a gray stub.
- Ranges keep all nine places of a stamp's fraction, since rounding would break rules 9 and 10. So a clock that went back by only a nanosecond isn't used, and the summary says so. Gaps and the other findings count whole microseconds.
- `--by-time` without `--zero` is refused before any log is read. So is an `--out` that is a log, or begins like one. If that log isn't one that's given, the message names it as `--out` does, even if that's a link.
- A bad log or a contradiction is reported ahead of an `--out` that can't be read or written.
- A line that isn't UTF-8 is refused for that, even if it has a carriage return inside it too.
- If `--select` and `--zero` both name no event, `--select` is the one reported.
