# Reviews

## 2027-01-08, of 9473b02

One small bug, and none in `--by-time`.

### What was tried
- About 19,500 random sets of logs from up to six machines, with retries, losses, doubled deliveries, missing and shuffled lines, missing logs, ties, time zones and clocks that jump. A separate model that tries every pairing agreed on each refusal, verdict, blue mark, range, time in transit, clock difference, row by time and arrow. No influence went unmarked.
- Markup, control characters and words of 20 MB in remarks and names, a byte order mark, odd stamps, the largest attempt's number, a log given twice, empty or cut in mid-line, and the program's own output as a log. Every SVG made with the odd text was valid XML. The example looks right in Chromium with `--by-time`.
- `--out` onto a log through a symbolic link, a hard link and standard input, and a full output device.
- 500,000 events of lossy polling, relaying and crossing heartbeats take 2 to 3 s as a table by time. Two storms of that size are slower, but no real payment has them: 19 s as a table with 160,000 attempts missing from the sender's log, and 58 s as an SVG with `--duplicates` and 125,000 retries each way.

### Bug: a leap second is lost, so a range misses the true time
It's rare, since the last leap second was in 2016. With this a.log, run `a.log --text --zero a:1`:

    2016-12-31T23:59:59.9Z P send pay to b
    2016-12-31T23:59:60.5Z P note waiting
    2017-01-01T00:00:00.7Z P recv ok from b

- **Right answer:** a:3 is 1.2s after a:2, so its range holds T+1.8s. The stamps are exact and valid RFC 3339, the clock ran steadily, and the log shows the leap second, so rule 10 of NOTES.md applies.
- **What it did:** a:3 reads `+200ms  T+800ms`, with no warning. If the last stamp is `00:00:00.2Z`, it says "A clock went back: a:3 happened after a:2, but is stamped 300ms earlier", though that stamp is 700ms later, and doesn't use the clock.

### For the owner to decide
Each of these was seen, and could hurt a user. They're listed as gaps since they follow README.md or NOTES.md.

1. **A log that isn't given as input can be overwritten.** Forget the output's name, as in `-o *.log`, and the first log is replaced by a chart of the others, with exit code 0. Rule 9 reads as if that can't happen. Should `--out` refuse a file that reads as a log?
2. **A message that arrived can be called lost.** If the bank logs `send pay to b`, it's "never received. Lost: attempt 1" where b's log is empty, is cut in mid-line (`recv pay from ba`), lacks the receipt but has the reply, or begins with a comment and ends its lines with U+0085. An engineer could pay twice. Should the summary at least say when a log has no event of the payment?
3. **A doubled delivery can put the credit on the wrong side of the timeout.** The bank sends at 0s, times out at 5s and retries at 6s. The retry is lost, attempt 1 arrives at 0s and 0.1s with no number, and the credit is at 0.2s, which is T-4.8s. The table has the credit `at least T+1.1s`, and marks the timeout as sure to have come before it. `--duplicates` gets this right. Should the summary say when an answer rests on each attempt arriving only once?
4. **`--by-time` doesn't always follow its ticket** (the open question in NOTES.md). If the payee's bank logs one receipt from a machine that nothing is sent to, the rows can run `T+0s`, `unknown`, `at least T-29s`, `at least T-28s`. That keeps rules 1 and 2, but the output says only that it's sorted by time. Should a row that waited be marked?
5. **Ranges can look surer than they are.** Stamps in whole seconds gave a credit at exactly `T+1s`, and `took 0s`. And a clock that went back 8s between two lines of another payment is still used, with no warning, though the log shows the jump.
6. **Vaguer answers than the logs allow.** One logged `attempt=2` and three unnumbered receipts give no warning of a doubled delivery. A receipt of a missing attempt 2 marks a note that followed attempt 3 as a possible influence.
