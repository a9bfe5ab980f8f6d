# Payment Message Causality Chart

Charts one payment's messages from several machines' logs, ordered by cause and not by clock. It pairs sends with receipts, finds retries and lost messages, and marks a receipt as ambiguous if it could belong to several attempts.

![The chart of a payment that timed out](examples/timeout/chart.svg)

## Running it

    stet build
    cd examples/timeout
    ../../tmp/main sending-bank.log switch.log receiving-bank.log --select receiving-bank:2 -o chart.svg
    ../../tmp/main sending-bank.log switch.log receiving-bank.log --text

Open the SVG in a browser, and click an event or Tab to it. Blue shades what must have come before it, and amber what may have influenced it, depending on what the logs leave open. The lanes are in the order that you name the logs.

| Option | Meaning |
|-|-|
| `-o`, `--out FILE` | Save the result in place of printing it. |
| `--text` | Write a table in place of the SVG. |
| `-p`, `--payment ID` | The payment to chart. Needed if the logs have several. |
| `-s`, `--select MACHINE:LINE` | Start with the event on that line of that machine's log selected. |
| `--zero MACHINE:LINE` | Put every event on one timeline, with the event on that line at zero. |
| `--by-time` | Sort the rows by their time on that timeline. Needs `--zero`. |
| `--duplicates` | Allow that the network delivered one attempt more than once. |

It exits with 1 if the logs contradict each other, with 2 for a bad option or log, and with 3 if it can't write the output.

So that `-o *.log` can't destroy a log, it's a bad option if `--out` is, or links to, one of the logs or any regular file that *begins like a log*: past any byte order mark, blank lines and comments, its first word is `machine` or a valid time. A regular file that can't be read is kept too, with exit code 3.

## One timeline

No message arrives before it leaves, which limits how far apart the clocks can be. To see where the time went, put the bank's timeout at zero:

    ../../tmp/main sending-bank.log switch.log receiving-bank.log --text --zero sending-bank:5

These are some of its rows, and the end of its summary. The SVG shows the same.

    sending-bank:4    09:14:07.125Z  +4ms     T-5.002s              retry transfer to switch, attempt 2 [maybe lost]
    switch:1          09:14:00.870Z           T-4.929s to T-1.853s  receive transfer from sending-bank [ambiguous: attempt 1 or 2] (took 73ms to 8.154s)
    receiving-bank:1  09:14:11.530Z           T-2.907s to T+337ms   receive credit from switch [sent at switch:4] (took 0s to 168ms)
    receiving-bank:2  09:14:11.702Z  +172ms   T-2.735s to T+509ms   account credited
    sending-bank:5    09:14:12.127Z  +5.002s  T+0s                  timed out, customer sees an error

    - T is the time of sending-bank:5. Ranges assume that the clocks ran steadily.
    - The clock of switch minus that of sending-bank is -9.404s to -6.328s.
    - The clock of receiving-bank minus that of sending-bank is -934ms to 2.31s.

So the payee was credited between 2.735s before the bank gave up and 509ms after, and these logs can't say which came first.

A *timing* gives each event a true time, with the named event at zero. No event is earlier than one that must have come before it, and the events of a machine whose clock is *used* are exactly as far apart as their stamps say. A range runs from the least to the greatest value over all timings, and reads `at least`, `at most` or `unknown` where it has no end.

- Every clock is used, unless the summary says that it went back. If no timing then fits, every clock but that of the named event's machine is left out too. That's no contradiction, so it exits with 0.
- `took` is a receipt's time less its send's. For an ambiguous receipt, the low end is from the last attempt that it could be, but not below zero, and the high end is from the first. It's left out if the send may not be logged, or if it's only `at least 0s`.
- If the named event's clock is used, each other used clock is compared with it. Time zones don't count as a difference.

### Sorting by time

Add `--by-time` to sort the rows of the table or the SVG by their time from T, earliest first. Each row keeps its text and its mark, and the rows stay evenly spaced.

- `A to B` sorts by its exact middle, `at least A` as A, and `at most B` as B. Rows that are `unknown` go last.
- Ties, and the `unknown` rows among themselves, go in the order of the lanes, and then by line.
- But no row goes above one that must have come before it, such as its send or an earlier line of its log. Where a tie or a range with a missing end would put it there, it waits for that row, even an `unknown` one.
- An ambiguous receipt can be above a later retry that it could be. It then has no arrow from that retry, but keeps its words and its question mark.

## Logs

Give one file for each machine, converted to the format below, since no other is read. The machine is named after the file (`switch` for `logs/switch.log`), unless the log begins with `machine NAME`. Each line is one event, in the order that the machine did them:

    TIME PAYMENT send MESSAGE to MACHINE [attempt=N] [any remark]
    TIME PAYMENT recv MESSAGE from MACHINE [attempt=N] [any remark]
    TIME PAYMENT note [any remark]

- `TIME` is RFC 3339, as in `2027-01-08T09:14:02.120Z`. Blank lines and lines that begin with `#` are skipped.
- If any of the chosen payment's stamps falls in a leap second, as `2016-12-31T23:59:60.5Z` does, that second counts once on every machine's clock, in all gaps, ranges and findings about clocks.
- Lines end in LF or CR LF. A line with a carriage return inside it is refused, even a comment or another payment's.
- Sending the same `MESSAGE` to the same machine again is a retry, so give different messages different names.
- A send with no `attempt=` is numbered after the one before it, from 1. A receipt with `attempt=` is paired with that very send.
- `attempt=N` goes straight after the machine's name. A `send` or `recv` with no number there is refused if a word of its remark begins with `attempt=`, even if it's another payment's. Spaces and tabs divide words.

## Limits

A machine's log is *incomplete* if the summary says that an attempt, of any of the payment's messages, is missing from it. A send that no receipt could belong to is marked `lost` only if its receiver's log is given and isn't incomplete, and it has no stray. Otherwise it's gray, and says `receiver has no log` or `no receipt logged`.

A send's *stray* is a receipt of the same message name, with another sender or receiver, in any log but the sender's, whose send isn't or may not be logged. It often means that a machine goes by two names, as when `bank.log.1` names its machine `bank.log`. In place of the loss, the summary names the first stray, by lane and then by line.

- A log can lack lines without showing it. If it was cut short, or only dropped a receipt, a message that arrived is called lost.
- An incomplete log is still trusted for its other messages. If it lost a first attempt and kept an unnumbered retry, the receipt is "sent at" the retry. That can put a credit surely after a timeout that it really preceded.
- A stray isn't paired with the send, so the order, shades and ranges lack that link until you mend the names. It may also be unrelated, and then a real loss reads `no receipt logged`.
- A misnamed receipt is no stray if its message's name differs too, or if a logged send explains it. So with `pay` in `bank.log.1` and an unnumbered retry in `bank.log`, the retry gets the receipts, and the first is called lost. Join a rotated log's parts into one file.
- A number that's written any other way, such as `Attempt=2`, `(attempt=2)` or `EUR,attempt=2`, is just a remark, which can swap the lost attempt and the delivered one. A second `attempt=` on a line is a remark too.
- Other slips in converting a log go unnoticed too. A send's line that's repeated exactly becomes a retry. A receipt that's joined onto a torn note becomes its remark, and its send is called lost.
- Only LF or CR LF ends a line. A form feed, a vertical tab, U+0085, U+2028 or U+2029 is ordinary text, so a log that ends its lines with one is read as a single line, and its events can pass for a remark or a comment.
- Shading follows only logged receipts. A request whose receipt isn't logged may be left unshaded when you select what it caused on another machine.
- Only the chosen payment's lines count, so influence that came by another payment's message isn't shaded.
- A retry may overtake the attempt before it, so the order of two receipts doesn't say which is which.
- An attempt is taken to arrive at most once, unless nothing else explains the logs or you give `--duplicates`. Then any of the payment's messages may have been doubled, so more receipts can be ambiguous. The summary says when this is so.
- One send with two unnumbered receipts is shown as a duplicate delivery, and doesn't make the sender's log incomplete, even if that log really dropped a retry.
- Missing attempts aren't counted off against receipts. Once one is missing, each of its message's unnumbered receipts may be "one that isn't logged". That can call a sure receipt ambiguous, shade amber for blue, or hide a duplicate delivery.
- Amber can cover too much, with no bound. It follows a chain of ambiguous receipts even if their pairings exclude each other, and so can reach a third machine's message that arrived after the selected event. Retries that cross can do that. So can polling with one loss each way, where that message may be hours later. And a missing attempt 2 is taken to bring news even of what followed attempt 3.
- `--zero` takes stamps as exact, to the nanosecond. Coarse stamps, drift or an unnoticed jump can make a range wrong. So can a doubled delivery or a missing line that the logs don't show.
- Ranges can look surer than they are. Stamps in whole seconds can give exactly `T+1s`, or `took 0s`. And a clock is still used, with no warning, if only another payment's lines show that it went back.
- A leap second that none of the payment's stamps falls in doesn't count, so a gap or a range across it is off by a second. One that counts does so even on a clock that skipped, repeated or smeared it. A stamp can have second 60 only at the end of June 30 or December 31 in UTC, and is believed in any year.
- A range never shows that one event caused another, even if it puts one wholly before the other. Nor does it rule out any attempt of an ambiguous receipt.
- With `--by-time`, rows whose ranges overlap may have happened in the other order. In the example above, the credit sorts above the timeout, but may have come after it.
- Use `--text` for long polling with losses. Its SVG is slow to open: for 2,500 polls, Chromium with no GPU took over three minutes, and nearly one to answer a click. Writing it takes about 2 seconds for 14,400 polls, but 45 for 125,000.
- `--out` knows a log that isn't given only by its first word. It replaces one that's empty, has only comments, has lost the start of its first line, or is still in another format or in UTF-16. Nor can it stop the shell's `> bank.log`.

## What's proved, and what's tested

An *explanation* is one way that the logged events could really have happened:
- Each machine's events happen in the order of its log.
- Each receipt comes from an earlier send that matches it, or from one that the logs show to be missing. A missing send follows its message's logged attempts with lower numbers, or attempt 1 if its own number isn't known.
- No attempt arrives twice, unless the program is allowing for doubled deliveries.

So the proofs trust the logs. If a log dropped a receipt, or a send was dropped or doubled and the logs don't show it, what really happened may not be among the explanations, and "lost", "sent at", a shade or a range can be wrong. The limits above all still apply. src/runs.stet defines an explanation, and src/rules.stet has the main claims.

### Proved

These hold for any logs that the program can read. They cover the work between reading the logs and writing the SVG or table, and don't rule out a crash or a hang.

Rows and arrows:
- Every event has exactly one row, and each machine's rows keep the order of its log.
- An event is below all that *must* have come before it, which means that they do so in every explanation.
- Every arrow points down the page. So does every *stub*, the half arrow of a message whose other end isn't drawn.
- Every receipt gets an arrow or a stub. It gets an arrow from each attempt above it that it could be, or from the first and last if there are more than six.

Messages:
- If two explanations give a receipt different sends, it's called ambiguous and its arrows are dashed. A solid arrow, or the words "sent at", name the send that it has in every explanation.
- A send isn't called lost if it arrives in even one explanation, if it has a stray, if its receiver has no log, or if the logs show that an attempt is missing from its receiver's log.
- A send says "receiver has no log" only if that's so, and "no receipt logged" only if it has a stray or an attempt is missing from its receiver's log.
- A send whose row says nothing of its fate arrives in every explanation.
- Logs are refused as contradictory exactly when they have no explanation, even with doubled deliveries.

Shading:
- Apart from the selected event itself, blue is exactly what must have come before it.
- Whatever influences the selected event in even one explanation is blue or amber. Only logged receipts carry influence between machines.
- Nothing is shaded that must have come after the selected event, or that has no chain of possible messages to it. A send that isn't logged counts as bringing news from any machine.

Clocks:
- No change to the stamps changes a pairing or a shade, or which lines are refused as contradictory. Without `--by-time`, none moves a row.
- If the clocks that are used ran steadily, with exact stamps, each event's time, each time in transit and each difference between clocks is within its range, in every explanation. Counting the leap seconds between two stamps is only tested.
- Moving all of a machine's stamps by the same amount, counting any leap seconds that the stamps show, changes no event's time, no time in transit and no choice of clocks, and moves no row even with `--by-time`.
- `--zero` adds a time and a time in transit to a row, and changes none of its other words.
- `--by-time` changes no pairing, range or row's words, nor which events are shaded. The rules on rows and arrows hold with it too.
- With `--by-time`, a row leaves the order by time only to wait. If it's below a row that sorts later, it must have come after that row, or after one between them.

### Only tested

- Reading the logs: turning lines into events and their labels, with none dropped for any mix of LF and CR, refusing a misplaced `attempt=`, and turning stamps into times. On random small logs, a run across a leap second that it shows reads as it would on any other day.
- That the program is no vaguer than it has to be. The proofs would allow it to call a sure receipt ambiguous, to say "maybe lost" of a send that's surely lost or surely arrived, to count an impossible pairing as possible, or to allow for doubled deliveries when it needn't. On random small logs, its answers equal those of a model that tries every pairing.
- That amber is just what a chain of possible messages reaches. That can be too much: with three or more machines, a chain through several ambiguous receipts may need pairings that exclude each other.
- That without `--by-time`, only crossing retries can put an attempt below a receipt that it could be, and so cost it its arrow.
- Which clocks `--zero` uses, which receipts get a time in transit, and that no range is wider than it has to be. The proofs would allow every range to be `unknown`. On random small logs, its answers equal those of a model that compares every two events.
- Putting a range into words, and that `--zero` by itself moves no row, arrow or shade and makes no columns overlap. A script checks a table of 500,000 events against their true times.
- That `--by-time` sorts by the times that are shown, and puts no row above one whose range is wholly earlier. On random small logs, the order equals a model's, and the SVG keeps each row's text, mark and shades. A script checks the order of 500,000 rows.
- The finished SVG and table, apart from the direction of arrows. Tests read them back for random small logs, and check each arrow, stub, question mark, verdict and mark, and the shade's color on the lanes and behind the text. A script checks rows and arrows at up to 10,000 events, and another clicks in Chromium.
- The summary, including that it names the first stray and just the logs that lack an attempt, and says when doubled deliveries are allowed for.
- The attempts' numbers in each row, as in "ambiguous: attempt 1 or 2", and the message that names a contradiction's lines.
- The speed. A script gives a minute each to runs that should take seconds: lossy polling, with up to 125,000 polls as a table and 14,400 as an SVG.
- The options, the exit codes, and that `--out` never overwrites a log that's given, or a file that begins like one. It's proved that nothing is saved until the check for that has passed, but the check itself is only tested.
