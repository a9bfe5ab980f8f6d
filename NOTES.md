# Notes

## Open questions
- Should a doubled delivery count as a stray? If `pay` is in `bank.log.1`, its unnumbered retry is in `bank.log` and the switch logs both, the retry explains both receipts. So neither is a stray, and the first `pay` is called lost.

## Rules that must always hold
1. No message arrives before it leaves.
2. Each machine's events stay in the order of its own log, and none is dropped or shown twice.
3. A receipt that could belong to several attempts is marked as ambiguous, and is never pinned on one of them.
4. A message is called lost only if no receipt could be its own, it has no stray, and its receiver's log is given and isn't incomplete.
5. Timestamps never decide what caused what: setting any clock differently changes no pairing or shading, and moves no row unless `--by-time` is given.
6. Selecting an event shades everything that could have influenced it through logged receipts, and nothing that must have come after it.
7. One event is said to come before another only if that's so however the ambiguous receipts are paired.
8. No event of a log is silently dropped.
9. `--out` never overwrites a log that's given, or a file that begins like one.
10. If the clocks that are used ran steadily and their stamps are exact, every range holds the true value, however the ambiguous receipts are really paired, and even across a leap second that the payment's stamps show.
11. Moving all of one machine's stamps by the same amount changes no event's time and no time in transit, and moves no row, while the stamps show the same leap seconds. The amount counts those seconds too.
12. `--zero` by itself changes no order, pairing, verdict or shading.
13. `--by-time` changes no pairing, verdict or range, nor which events a selection shades.

## Other rules
- The log format is the one in README.md.
- Only LF or CR LF ends a line. A form feed, a vertical tab, U+0085, U+2028 or U+2029 is ordinary text, since real remarks can hold them.
- A line that isn't UTF-8 is refused for that, even if it has a carriage return inside it too.
- A log's order is the order of its lines, even where its clock went back.
- Only the chosen payment's lines count, so no cause is traced through another payment's messages. Every line still has to be well formed.
- Logs are taken to be complete unless they show otherwise. "Lost" means that no receipt in the receiver's log could be that attempt's, so a log that was cut short makes a late message look lost.
- A machine that's mentioned but has no log gets a dashed lane, and nothing sent to it is called lost.
- A stray only changes what would be called lost. A send that's `maybe lost`, or whose receiver's log is absent or incomplete, keeps those words.
- A retry may overtake the attempt before it.
- An attempt arrives at most once, unless nothing else explains the logs or `--duplicates` is given. That's then dropped for every message, since a network that doubled one may have doubled others.
- One send with two unnumbered receipts is a duplicate delivery, with two solid arrows, and doesn't make the sender's log incomplete.
- If attempts' numbers show that the sender's log is missing one, a receipt with no number may be from the missing send.
- Missing attempts aren't counted off against receipts, since a log that lacks one may lack more.
- A message's attempts leave in the order of their numbers, logged or not. So a receipt of a missing attempt comes after the logged attempts with lower numbers, and a receipt with no number comes after attempt 1, even where no arrow joins them.
- Retries that the sender's log lacks are counted too, up to the highest number in any log, as in "sent at least 3 times". A receipt of one shows its number.
- A receipt whose send may not be logged could have been influenced by any event that doesn't have to follow it.
- Amber leaves out nothing that logged receipts could have brought, but may cover too much in two ways: it follows a chain of ambiguous receipts even if their pairings exclude each other, and it lets a missing attempt bring news of what followed a later one.
- Logs that no pairing explains, such as a reply received before its request was sent, are refused, with the lines that conflict.
- A machine can't send a message to itself.
- An ambiguous receipt has a dashed arrow from each attempt that it could be, with two exceptions. An attempt that's lower on the page has no arrow to it. That happens with `--by-time`, or when retries cross, so that the receipt may itself lead to one of its attempts. And with more than six above it, only the first and last of those are drawn. The receipt's text and shading still cover them all, and an attempt that's left with no arrow gets a gray stub.
- An `--out` that is a log, or begins like one, is refused before any log is read. If it isn't one that's given, the message names it as `--out` does, even if that's a link.
- A bad log or a contradiction is reported ahead of an `--out` that can't be read or written.
- A range runs from the least to the greatest value over all timings. A timing has `--zero`'s event at zero, no event earlier than one that must have come before it, and the events of a used clock as far apart as their stamps say.
- A clock that went back isn't used. If no timing then fits, nor is any other but that of the named event's machine, and the exit code is still 0.
- Ranges keep all nine places of a stamp's fraction, since rounding would break rules 10 and 11. So a clock that went back by only a nanosecond isn't used, and the summary says so. Gaps and the other findings still count whole microseconds.
- If `--select` and `--zero` both name no event, `--select` is the one reported.
- With `--by-time`, each row is the first in README.md's order by time, of the events that have all that must have come before them above. So a row waits for its causes, and they aren't moved up to it.
- `--by-time` without `--zero` is refused before any log is read.
