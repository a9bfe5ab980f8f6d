# Notes

## Open questions
- **What do the logs look like?** The spec gives no format, so README.md defines a small one. Real logs have to be converted to it.
- **Can the network deliver one attempt twice?** The spec doesn't say. We assume that it can't, unless the logs have no other explanation or `--duplicates` is given. The assumption is then dropped for every message of the payment, and the output says so.
- **Do messages arrive in the order they were sent?** We assume not, so a retry may overtake the attempt before it.

## Rules that must always hold
1. No message arrives before it leaves.
2. Each machine's events stay in the order of its own log, and none is dropped or shown twice.
3. A receipt that could belong to several attempts is marked as ambiguous, and is never pinned on one of them.
4. A message is called lost only if no receipt could be its own.
5. Timestamps never decide what caused what: setting any clock differently changes no order, pairing or shading.
6. Selecting an event shades everything that could have influenced it, and nothing that must have come after it.
7. One event is said to come before another only if that's so however the ambiguous receipts are paired.
