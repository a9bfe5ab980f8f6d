# Reviews

## 2027-01-08, of 9473b02

One small bug, and none in `--by-time`.

### What was tried
- About 19,500 random sets of logs from up to six machines, with retries, losses, doubled deliveries, missing and shuffled lines, missing logs, ties, time zones and clocks that jump. A separate model that tries every pairing agreed on each refusal, verdict, blue mark, range, time in transit, clock difference, row by time and arrow. No influence went unmarked.
- Markup, control characters and words of 20 MB in remarks and names, a byte order mark, odd stamps, the largest attempt's number, a log given twice, empty or cut in mid-line, and the program's own output as a log. Every SVG made with the odd text was valid XML. The example looks right in Chromium with `--by-time`.
- `--out` onto a log through a symbolic link, a hard link and standard input, and a full output device.
- 500,000 events of lossy polling, relaying and crossing heartbeats take 2 to 3 s as a table by time. Two storms of that size are slower, but no real payment has them: 19 s as a table with 160,000 attempts missing from the sender's log, and 58 s as an SVG with `--duplicates` and 125,000 retries each way.

### Bug: a leap second is lost, so a range misses the true time
It's rare, since the last leap second was in 2016. With this a.log, run `a.log --text --zero a:1`:

    2016-12-31T23:59:59.9Z P send pay to b
    2016-12-31T23:59:60.5Z P note waiting
    2017-01-01T00:00:00.7Z P recv ok from b

- **Right answer:** a:3 is 1.2s after a:2, so its range holds T+1.8s. The stamps are exact and valid RFC 3339, the clock ran steadily, and the log shows the leap second, so rule 10 of NOTES.md applies.
- **What it did:** a:3 reads `+200ms  T+800ms`, with no warning. If the last stamp is `00:00:00.2Z`, it says "A clock went back: a:3 happened after a:2, but is stamped 300ms earlier", though that stamp is 700ms later, and doesn't use the clock.

### For the owner to decide
Each of these was seen, and could hurt a user. They're listed as gaps since they follow README.md or NOTES.md.

1. **A log that isn't given as input can be overwritten.** Forget the output's name, as in `-o *.log`, and the first log is replaced by a chart of the others, with exit code 0. Rule 9 reads as if that can't happen. Should `--out` refuse a file that reads as a log?
2. **A message that arrived can be called lost.** If the bank logs `send pay to b`, it's "never received. Lost: attempt 1" where b's log is empty, is cut in mid-line (`recv pay from ba`), lacks the receipt but has the reply, or begins with a comment and ends its lines with U+0085. An engineer could pay twice. Should the summary at least say when a log has no event of the payment?
3. **A doubled delivery can put the credit on the wrong side of the timeout.** The bank sends at 0s, times out at 5s and retries at 6s. The retry is lost, attempt 1 arrives at 0s and 0.1s with no number, and the credit is at 0.2s, which is T-4.8s. The table has the credit `at least T+1.1s`, and marks the timeout as sure to have come before it. `--duplicates` gets this right. Should the summary say when an answer rests on each attempt arriving only once?
4. **`--by-time` doesn't always follow its ticket** (the open question in NOTES.md). If the payee's bank logs one receipt from a machine that nothing is sent to, the rows can run `T+0s`, `unknown`, `at least T-29s`, `at least T-28s`. That keeps rules 1 and 2, but the output says only that it's sorted by time. Should a row that waited be marked?
5. **Ranges can look surer than they are.** Stamps in whole seconds gave a credit at exactly `T+1s`, and `took 0s`. And a clock that went back 8s between two lines of another payment is still used, with no warning, though the log shows the jump.
6. **Vaguer answers than the logs allow.** One logged `attempt=2` and three unnumbered receipts give no warning of a doubled delivery. A receipt of a missing attempt 2 marks a note that followed attempt 3 as a possible influence.

## 2027-01-08, of c6ee361

A second review of the same code, which looked where the first didn't. It found one more bug. The leap second and the six gaps above are still open.

### What was tried
- Polling with only a few losses and a third machine, which found the bug.
- One payment in a log of 10 million lines (1.5 s), and a relay through 300 machines by time (0.3 s).
- Rotated, renamed and piped logs, a log's content or one line twice, a torn line, a misplaced `attempt=`, and remarks that read like events or verdicts.
- `--out` onto a private file (it stays private), with a write cut short (the old file is kept), and onto a log by way of `..`, a last `/` or a redirected /dev/stdout (all refused). A log that's renamed to `--out`'s name in mid-run is replaced, as in gap 1.
- In Chromium, Tab through the example with `--by-time`. For all 20 selections, the pixels on the lanes and behind the text agree with the table's marks. Hebrew names, emoji, a machine named with a port and a long payment id fit the chart. A remark's tabs show as U+FFFD in the table, and 70 of them push its end off the SVG.

### Bug: a payment that's polled for hours takes minutes to chart
The bank asks the switch for a stuck payment's status once a second. One query and one reply are lost, and the payee's bank accepts at the end. This writes the logs for N polls:

    import sys, time
    n = int(sys.argv[1])
    logs = {name: open(name + ".log", "w") for name in ["bank", "switch", "payee"]}
    def log(name, what):
        print(time.strftime("%FT%TZ", time.gmtime(1799366400 + i)), "P", what, file=logs[name])
    for i in range(n):
        if i == n - 1:
            log("payee", "send accepted to switch")
            log("switch", "recv accepted from payee")
        log("bank", "send status to switch")
        if i == 1: continue
        log("switch", "recv status from bank")
        log("switch", "send reply to bank")
        if i != 2: log("bank", "recv reply from switch")

Then run `bank.log switch.log payee.log --text`.

- **Right answer:** the table, in a few seconds at most. TICKET.md says that 500,000 events on three machines "should still take only seconds". With no reply lost, or with `accepted` sent first, 14,400 polls take 0.1 s.
- **What it did:** twice the polls take about four times as long.

| N | Events | Time |
|-|-|-|
| 3,600 (an hour) | 14,398 | 6 s |
| 14,400 (four hours, 2.6 MB of logs) | 57,598 | 81 s |
| 28,800 | 115,198 | stopped after 9 minutes on a busy machine, with no output |
| 125,000, with `--zero bank:1 --by-time` | 499,998 | stopped after 400 s; at that rate it needs about 100 minutes |

### For the owner to decide
Each of these was seen. None breaks README.md or NOTES.md.

7. **A file's name can make a logged delivery "lost".** The bank logs `send pay to switch`, and the switch logs `recv pay from bank`. If the bank's log is given as `bank.log.1`, `bank-2027-01-08.log`, `Bank.log` or `<(cat bank.log)`, then `pay` is "never received. Lost: attempt 1". So it is if the receipt reads `from bank, EUR 250`. The only warning is "There's no log for bank", and even that goes if `bank.log` is given beside `bank.log.1`. Should the summary warn when a lost message's receiver logged one of that name from another sender?
8. **A sender's log that's known to be incomplete is still trusted for its other messages.** The bank's log has lost its start, with a `hello` and the first `pay`, and has just the timeout and an unnumbered retry. The payee logs the first `pay`, the credit and `hello`. The summary says that an attempt of `hello` is missing, yet the receipt of `pay` is "sent at" the retry, the timeout surely precedes the credit, and the credit is `at least T+2s`, though it was at T-4s. Rule 4 distrusts such a log. Should rule 3 too?
9. **A slip in converting a log changes the verdicts with no warning.** In `send pay to switch EUR 250 attempt=2`, the number is taken as a remark. With a like line for attempt 3, and a receipt of `attempt=2`, the send that arrived is called lost and the lost one delivered. A line that's repeated exactly becomes a retry. A receipt joined onto a torn note becomes its remark, and its send is lost. Should these be warned of?
10. **Amber's excess has no bound.** With the logs above for N = 3,600, `--select bank:6` says that the payee's `accepted` may have influenced a reply from an hour before. The only receipt of `accepted` must have come after that reply. README.md puts this down to retries that cross, but no two messages crossed: one loss each way is enough. Is that limit still acceptable?
11. **Influence through another payment's message isn't shaded.** a notes "funds frozen" for P and sends b a message of Q, and b receives it and notes "rejected" for P. Selecting that leaves "funds frozen" unshaded. NOTES.md has the rule, but README.md's limits don't.
12. **A long chart of lossy polling is slow to open.** For N = 2,500, Chromium with no GPU took 197 s to show the SVG and 51 s to answer a click. With no losses it took 6 s and 0.6 s. A browser with a GPU wasn't tried, so this isn't counted as a bug.
