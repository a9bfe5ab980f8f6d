# Notes

## Open questions
- **What do the logs look like?** The spec gives no format, so README.md defines a small one. Real logs have to be converted to it.
- **Can the network deliver one attempt twice?** The spec doesn't say. We assume that it can't, unless the logs have no other explanation or `--duplicates` is given. The assumption is then dropped for every message of the payment, and the output says so. So one send with two unnumbered receipts counts as a duplicate, with two solid arrows, though the sender's log might instead lack a retry.
- **Do messages arrive in the order they were sent?** We assume not, so a retry may overtake the attempt before it.
- **May amber cover too much?** It leaves nothing out, but can include an event that had no influence, in two cases. When two machines' retries cross, it follows both at once, and so can reach a third machine's message that arrived after the selected event. And a missing attempt 2 is taken to bring news even of what followed attempt 3. Being exact about crossings needs a search through the pairings, which can be very slow.
- **Should missing attempts be counted off against receipts?** Once any attempt is missing, each of its message's unnumbered receipts may be "one that isn't logged", even if the missing numbers are too few or left too late. That can call a sure receipt ambiguous, shade amber for blue, or hide a duplicate delivery. The alternative is to pair the missing numbers as if they were logged.

## Rules that must always hold
1. No message arrives before it leaves.
2. Each machine's events stay in the order of its own log, and none is dropped or shown twice.
3. A receipt that could belong to several attempts is marked as ambiguous, and is never pinned on one of them.
4. A message is called lost only if no receipt could be its own, and its receiver's log is given and isn't incomplete.
5. Timestamps never decide what caused what: setting any clock differently changes no order, pairing or shading.
6. Selecting an event shades everything that could have influenced it, and nothing that must have come after it.
7. One event is said to come before another only if that's so however the ambiguous receipts are paired.
8. No event of a log is silently dropped.
9. `--out` never overwrites a log.

## Other rules
- A log's order is the order of its lines, even where its clock went back.
- Only the chosen payment's lines count, so no cause is traced through another payment's messages. Every line still has to be well formed.
- Logs are taken to be complete unless they show otherwise. "Lost" means that no receipt in the receiver's log could be that attempt's, so a log that was cut short makes a late message look lost.
- A machine that's mentioned but has no log gets a dashed lane, and nothing sent to it is called lost.
- If attempts' numbers show that the sender's log is missing one, a receipt with no number may be from the missing send.
- A message's attempts leave in the order of their numbers, logged or not. So a receipt of a missing attempt comes after the logged attempts with lower numbers, and a receipt with no number comes after attempt 1, even where no arrow joins them.
- Retries that the sender's log lacks are counted too, up to the highest number in any log, as in "sent at least 3 times". A receipt of one shows its number.
- A receipt whose send may not be logged could have been influenced by any event that doesn't have to follow it.
- Logs that no pairing explains, such as a reply received before its request was sent, are refused, with the lines that conflict.
- A machine can't send a message to itself.
- An ambiguous receipt has a dashed arrow from each attempt that it could be, with two exceptions. With more than six, only the first and last are drawn. When retries cross, so that the receipt may itself lead to one of its attempts, that attempt may be lower on the page, and then has no arrow to it. The receipt's text and shading still cover them all.
- A bad log or a contradiction is reported ahead of an `--out` that can't be written.
