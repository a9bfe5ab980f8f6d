# Payment Message Causality Chart

When a payment times out, each machine that handled it has its own log and its own clock, so sorting their lines by time can put a receipt before its send. This command orders one payment's events by cause instead. It pairs sends with receipts, finds retries and lost messages, and marks a receipt as ambiguous if it could belong to several attempts. It writes the result as a table or as an SVG chart.

Its main rules are [proved](#whats-proved-and-whats-tested), such as that no message arrives before it leaves. Reading the logs and writing the result are only tested. It also has to trust the logs, so read [the limits](#limits) before you act on a "lost".

## An example

A customer saw an error. Was the payee credited anyway? The three logs are in examples/timeout. This is `sending-bank.log`:

    2027-01-08T09:14:02.104Z PAY-7431 note customer confirms EUR 250.00
    2027-01-08T09:14:02.120Z PAY-7431 send transfer to switch
    2027-01-08T09:14:07.121Z PAY-7431 note no answer after 5 s
    2027-01-08T09:14:07.125Z PAY-7431 send transfer to switch
    2027-01-08T09:14:12.127Z PAY-7431 note timed out, customer sees an error
    2027-01-08T09:14:12.140Z PAY-7431 send status-query to switch
    2027-01-08T09:14:12.655Z PAY-7431 recv settled from switch
    2027-01-08T09:14:12.671Z PAY-7431 note account debited

This is `switch.log`, whose clock is several seconds behind:

    2027-01-08T09:14:00.870Z PAY-7431 recv transfer from sending-bank
    2027-01-08T09:14:00.882Z PAY-7431 note funds reserved
    2027-01-08T09:14:00.890Z PAY-7431 send credit to receiving-bank attempt=1
    2027-01-08T09:14:02.892Z PAY-7431 send credit to receiving-bank attempt=2
    2027-01-08T09:14:03.240Z PAY-7431 recv accepted from receiving-bank
    2027-01-08T09:14:03.251Z PAY-7431 send settled to sending-bank
    2027-01-08T09:14:05.812Z PAY-7431 recv status-query from sending-bank
    2027-01-08T09:14:05.820Z PAY-7431 send settled to sending-bank

And this is `receiving-bank.log`:

    2027-01-08T09:14:11.530Z PAY-7431 recv credit from switch attempt=2
    2027-01-08T09:14:11.702Z PAY-7431 note account credited
    2027-01-08T09:14:11.710Z PAY-7431 send accepted to switch
    2027-01-08T09:14:11.950Z PAY-7431 note payee notified

From the top of the project, build the program and give it the logs:

    stet build
    cd examples/timeout
    ../../tmp/main sending-bank.log switch.log receiving-bank.log --text

It prints a row for each event, and then a summary:

    Payment PAY-7431

    sending-bank:1    09:14:02.104Z           customer confirms EUR 250.00
    sending-bank:2    09:14:02.120Z  +16ms    send transfer to switch [maybe lost]
    sending-bank:3    09:14:07.121Z  +5.001s  no answer after 5 s
    sending-bank:4    09:14:07.125Z  +4ms     retry transfer to switch, attempt 2 [maybe lost]
    switch:1          09:14:00.870Z           receive transfer from sending-bank [ambiguous: attempt 1 or 2]
    switch:2          09:14:00.882Z  +12ms    funds reserved
    switch:3          09:14:00.890Z  +8ms     send credit to receiving-bank [lost]
    switch:4          09:14:02.892Z  +2.002s  retry credit to receiving-bank, attempt 2
    receiving-bank:1  09:14:11.530Z           receive credit from switch [sent at switch:4]
    receiving-bank:2  09:14:11.702Z  +172ms   account credited
    receiving-bank:3  09:14:11.710Z  +8ms     send accepted to switch
    switch:5          09:14:03.240Z  +348ms   receive accepted from receiving-bank [sent at receiving-bank:3]
    switch:6          09:14:03.251Z  +11ms    send settled to sending-bank [maybe lost]
    sending-bank:5    09:14:12.127Z  +5.002s  timed out, customer sees an error
    sending-bank:6    09:14:12.140Z  +13ms    send status-query to switch
    switch:7          09:14:05.812Z  +2.561s  receive status-query from sending-bank [sent at sending-bank:6]
    switch:8          09:14:05.820Z  +8ms     retry settled to sending-bank, attempt 2 [maybe lost]
    sending-bank:7    09:14:12.655Z  +515ms   receive settled from switch [ambiguous: attempt 1 or 2]
    sending-bank:8    09:14:12.671Z  +16ms    account debited
    receiving-bank:4  09:14:11.950Z  +240ms   payee notified

    - transfer from sending-bank to switch was sent twice and received once. Maybe lost: attempt 1 or 2.
    - settled from switch to sending-bank was sent twice and received once. Maybe lost: attempt 1 or 2.
    - credit from switch to receiving-bank was sent twice and received once. Lost: attempt 1.
    - Clocks disagree: switch:7 happened after sending-bank:6, but is stamped 6.328s earlier.
    - Clocks disagree: switch:5 happened after receiving-bank:3, but is stamped 8.47s earlier.

Each row gives the event's machine and line, the time by that machine's clock, the gap since its previous event, and what happened. So the switch got one of the two transfers, though the logs can't say which. Its first credit was lost, its second arrived, and the payee was credited.

A row isn't always later than the one above it. Only a chain of messages and of lines in one log puts one event before another. To see those chains, leave out `--text`, and select the credit:

    ../../tmp/main sending-bank.log switch.log receiving-bank.log --select receiving-bank:2 -o chart.svg

![The chart of a payment that timed out](examples/timeout/chart.svg)

Open the SVG in a browser, and click another event or Tab to it. Blue shades what must have come before it, and amber what may have influenced it, depending on what the logs leave open. The lanes are in the order that you name the logs. A machine that's mentioned but has no log gets a dashed lane.

## Logs

Give one file for each machine, converted to the format below, since no other is read. The machine is named after the file (`switch` for `logs/switch.log`), unless the log begins with `machine NAME`. Each line is one event, in the order that the machine did them, even where its clock went back:

    TIME PAYMENT send MESSAGE to MACHINE [attempt=N] [any remark]
    TIME PAYMENT recv MESSAGE from MACHINE [attempt=N] [any remark]
    TIME PAYMENT note [any remark]

- `TIME` is RFC 3339, as in `2027-01-08T09:14:02.120Z`. Blank lines and lines that begin with `#` are skipped.
- If any of the chosen payment's stamps falls in a leap second, as `2016-12-31T23:59:60.5Z` does, that second counts once on every machine's clock, in all gaps, ranges and findings about clocks.
- Only the chosen payment's lines count, but every line has to be well formed.
- Lines end in LF or CR LF. A line with a carriage return inside it is refused, even a comment or another payment's.
- Sending the same `MESSAGE` to the same machine again is a retry, so give different messages different names.
- A send with no `attempt=` is numbered after the one before it, from 1. A receipt with `attempt=` is paired with that very send.
- `attempt=N` goes straight after the machine's name. A `send` or `recv` with no number there is refused if a word of its remark begins with `attempt=`, even if it's another payment's. Spaces and tabs divide words.

## What became of a send

Logs are taken to be complete unless they show otherwise. A send's row says one of these:

| The row says | What it means |
|-|-|
| nothing | It arrived, however the receipts are paired. |
| `maybe lost` | A receipt could be its own, but needn't be. |
| `receiver has no log` | Its receiver's log wasn't given. The chart shows it in gray. |
| `no receipt logged` | No receipt could be its own, but its receiver's log is incomplete, or it has a stray. The chart shows it in gray. |
| `lost` | No receipt could be its own, its receiver's log is given and isn't incomplete, and it has no stray. |

A machine's log is *incomplete* if the summary says that an attempt, of any of the payment's messages, is missing from it. The logs show that by a receipt with no send, or by attempts' numbers that skip one.

A send's *stray* is a receipt of the same message name, with another sender or receiver, in any log but the sender's, whose send isn't or may not be logged. It often means that a machine goes by two names, as when `bank.log.1` names its machine `bank.log`. In place of the loss, the summary names the first stray, by lane and then by line.

## Options

| Option | Meaning |
|-|-|
| `-o`, `--out FILE` | Save the result in place of printing it. |
| `--text` | Write a table in place of the SVG. |
| `-p`, `--payment ID` | Chart this payment. You have to name one if the logs have several. |
| `-s`, `--select MACHINE:LINE` | Start with the event on that line of that machine's log selected. |
| `--zero MACHINE:LINE` | Put every event on one timeline, with the event on that line at zero. |
| `--by-time` | Sort the rows by their time on that timeline. It needs `--zero`. |
| `--duplicates` | Allow that the network delivered one attempt more than once. |

If the logs contradict each other, as when a reply is received before its request was sent, the program names the lines that conflict and exits with 1. It exits with 2 for a bad option or log, and with 3 if it can't write the output.

So that `-o *.log` can't destroy a log, it's a bad option if `--out` is, or links to, one of the logs or any regular file that *begins like a log*: past any byte order mark, blank lines and comments, its first word is `machine` or a valid time. A regular file that can't be read is kept too, with exit code 3.

## One timeline

No message arrives before it leaves, which limits how far apart the clocks can be. To see where the time went, put the example's timeout at zero:

    ../../tmp/main sending-bank.log switch.log receiving-bank.log --text --zero sending-bank:5

These are some of its rows, and the end of its summary. The SVG shows the same.

    sending-bank:4    09:14:07.125Z  +4ms     T-5.002s              retry transfer to switch, attempt 2 [maybe lost]
    switch:1          09:14:00.870Z           T-4.929s to T-1.853s  receive transfer from sending-bank [ambiguous: attempt 1 or 2] (took 73ms to 8.154s)
    receiving-bank:1  09:14:11.530Z           T-2.907s to T+337ms   receive credit from switch [sent at switch:4] (took 0s to 168ms)
    receiving-bank:2  09:14:11.702Z  +172ms   T-2.735s to T+509ms   account credited
    sending-bank:5    09:14:12.127Z  +5.002s  T+0s                  timed out, customer sees an error

    - T is the time of sending-bank:5. Ranges assume that the clocks ran steadily.
    - The clock of switch minus that of sending-bank is -9.404s to -6.328s.
    - The clock of receiving-bank minus that of sending-bank is -934ms to 2.31s.

So the payee was credited between 2.735s before the bank gave up and 509ms after, and these logs can't say which came first.

A *timing* gives each event a true time, with the named event at zero. No event is earlier than one that must have come before it, and the events of a machine whose clock is *used* are exactly as far apart as their stamps say. A range runs from the least to the greatest value over all timings, and reads `at least`, `at most` or `unknown` where it has no end.

- Every clock is used, unless the summary says that it went back. If no timing then fits, every clock but that of the named event's machine is left out too. That's no contradiction, so it exits with 0.
- `took` is a receipt's time less its send's. For an ambiguous receipt, the low end is from the last attempt that it could be, but not below zero, and the high end is from the first. It's left out if the send may not be logged, or if it's only `at least 0s`.
- If the named event's clock is used, each other used clock is compared with it. Time zones don't count as a difference.

### Sorting by time

Add `--by-time` to sort the rows of the table or the SVG by their time from T, earliest first. Each row keeps its text and its mark, and the rows stay evenly spaced.

- `A to B` sorts by its exact middle, `at least A` as A, and `at most B` as B. Rows that are `unknown` go last.
- Ties, and the `unknown` rows among themselves, go in the order of the lanes, and then by line.
- But no row goes above one that must have come before it, such as its send or an earlier line of its log. Where a tie or a range with a missing end would put it there, it waits for that row, even an `unknown` one, and that row isn't moved up to it.
- An ambiguous receipt can be above a later retry that it could be. It then has no arrow from that retry, but keeps its words and its question mark.

## Limits

### A message that arrived can be called lost

- A log can lack lines without showing it. If it was cut short, or only dropped a receipt, a message that arrived is called lost.
- A misnamed receipt is no stray if its message's name differs too, or if a logged send explains it. So with `pay` in `bank.log.1` and an unnumbered retry in `bank.log`, the retry gets the receipts, and the first is called lost. Join a rotated log's parts into one file.
- A number that's written any other way, such as `Attempt=2`, `(attempt=2)` or `EUR,attempt=2`, is just a remark, which can swap the lost attempt and the delivered one. A second `attempt=` on a line is a remark too.
- Other slips in converting a log go unnoticed too. A send's line that's repeated exactly becomes a retry. A receipt that's joined onto a torn note becomes its remark, and its send is called lost.
- Only LF or CR LF ends a line. A form feed, a vertical tab, U+0085, U+2028 or U+2029 is ordinary text, since real remarks can hold them. So a log that ends its lines with one is read as a single line, and its events can pass for a remark or a comment.

### A pairing can be wrong, missing or vague

- An incomplete log is still trusted for its other messages. If it lost a first attempt and kept an unnumbered retry, the receipt is "sent at" the retry. That can put a credit surely after a timeout that it really preceded.
- A stray isn't paired with the send, so the order, shades and ranges lack that link until you mend the names. It may also be unrelated, and then a real loss reads `no receipt logged`.
- An attempt is taken to arrive at most once, unless nothing else explains the logs or you give `--duplicates`. Then any of the payment's messages may have been doubled, so more receipts can be ambiguous. The summary says when this is so.
- One send with two unnumbered receipts is shown as a duplicate delivery with two solid arrows, and doesn't make the sender's log incomplete, even if that log really dropped a retry.
- A retry may overtake the attempt before it, so the order of two receipts doesn't say which is which.
- Missing attempts aren't counted off against receipts, since a log that lacks one may lack more. Once one is missing, each of its message's unnumbered receipts may be "one that isn't logged". That can call a sure receipt ambiguous, shade amber for blue, or hide a duplicate delivery.

### A shade can cover too little or too much

- Shading follows only logged receipts. A request whose receipt isn't logged may be left unshaded when you select what it caused on another machine.
- Only the chosen payment's lines count, so influence that came by another payment's message isn't shaded.
- Amber can cover too much, with no bound. It follows a chain of ambiguous receipts even if their pairings exclude each other, and so can reach a third machine's message that arrived after the selected event. Retries that cross can do that. So can polling with one loss each way, where that message may be hours later. And a missing attempt 2 is taken to bring news even of what followed attempt 3.

### Times are only as good as the stamps

- `--zero` takes stamps as exact, to the nanosecond. Coarse stamps, drift or an unnoticed jump can make a range wrong. So can a doubled delivery or a missing line that the logs don't show.
- Ranges can look surer than they are. Stamps in whole seconds can give exactly `T+1s`, or `took 0s`. And a clock is still used, with no warning, if only another payment's lines show that it went back.
- A leap second that none of the payment's stamps falls in doesn't count, so a gap or a range across it is off by a second. One that counts does so even on a clock that skipped, repeated or smeared it. A stamp can have second 60 only at the end of June 30 or December 31 in UTC, and is believed in any year.
- A range never shows that one event caused another, even if it puts one wholly before the other. Nor does it rule out any attempt of an ambiguous receipt.
- With `--by-time`, rows whose ranges overlap may have happened in the other order. In the example above, the credit sorts above the timeout, but may have come after it.

### Writing the result

- `--out` knows a log that isn't given only by its first word. It replaces one that's empty, has only comments, has lost the start of its first line, or is still in another format or in UTF-16. Nor can it stop the shell's `> bank.log`.
- Use `--text` for long polling with losses. Its SVG is slow to open: for 2,500 polls, Chromium with no GPU took over three minutes, and nearly one to answer a click. Writing it takes about 2 seconds for 14,400 polls, but 45 for 125,000.

## What's proved, and what's tested

An *explanation* is one way that the logged events could really have happened:
- Each machine's events happen in the order of its log.
- Each receipt comes from an earlier send that matches it, or from one that the logs show to be missing. A missing send follows its message's logged attempts with lower numbers, or attempt 1 if its own number isn't known. So its receipt comes after those, even where no arrow joins them.
- No attempt arrives twice, unless the program is allowing for doubled deliveries.

So the proofs trust the logs. If a log dropped a receipt, or a send was dropped or doubled and the logs don't show it, what really happened may not be among the explanations, and "lost", "sent at", a shade or a range can be wrong. The limits above all still apply. src/runs.stet defines an explanation, and src/rules.stet has the main claims.

### Proved

These hold for any logs that the program can read. They cover the work between reading the logs and writing the SVG or table, and don't rule out a crash or a hang.

Rows and arrows:
- Every event has exactly one row, and each machine's rows keep the order of its log.
- An event is below all that *must* have come before it, which means that they do so in every explanation.
- Every arrow points down the page. So does every *stub*, the half arrow of a message whose other end isn't drawn.
- Every receipt gets an arrow or a stub. It gets an arrow from each attempt above it that it could be, or from the first and last if there are more than six.

Messages:
- If two explanations give a receipt different sends, it's called ambiguous and its arrows are dashed. A solid arrow, or the words "sent at", name the send that it has in every explanation.
- A send isn't called lost if it arrives in even one explanation, if it has a stray, if its receiver has no log, or if the logs show that an attempt is missing from its receiver's log.
- A send says "receiver has no log" only if that's so, and "no receipt logged" only if it has a stray or an attempt is missing from its receiver's log.
- A send whose row says nothing of its fate arrives in every explanation.
- Logs are refused as contradictory exactly when they have no explanation, even with doubled deliveries.

Shading:
- Apart from the selected event itself, blue is exactly what must have come before it.
- Whatever influences the selected event in even one explanation is blue or amber. Only logged receipts carry influence between machines.
- Nothing is shaded that must have come after the selected event, or that has no chain of possible messages to it. A send that isn't logged counts as bringing news of any event that doesn't have to follow its receipt.

Clocks:
- No change to the stamps changes a pairing or a shade, or which lines are refused as contradictory. Without `--by-time`, none moves a row.
- If the clocks that are used ran steadily, with exact stamps, each event's time, each time in transit and each difference between clocks is within its range, in every explanation. Counting the leap seconds between two stamps is only tested.
- Moving all of a machine's stamps by the same amount, counting any leap seconds that the stamps show, changes no event's time, no time in transit and no choice of clocks, and moves no row even with `--by-time`.
- `--zero` adds a time and a time in transit to a row, and changes none of its other words.
- `--by-time` changes no pairing, range or row's words, nor which events are shaded. The rules on rows and arrows hold with it too.
- With `--by-time`, a row leaves the order by time only to wait. If it's below a row that sorts later, it must have come after that row, or after one between them.

### Only tested

- Reading the logs is only tested. That covers turning lines into events and their labels, with none dropped for any mix of LF and CR, refusing a misplaced `attempt=`, and turning stamps into times. On random small logs, a run across a leap second that it shows reads as it would on any other day.
- The proofs would allow the program to be vaguer than it has to be. It could call a sure receipt ambiguous, say "maybe lost" of a send that's surely lost or surely arrived, count an impossible pairing as possible, or allow for doubled deliveries when it needn't. On random small logs, its answers equal those of a model that tries every pairing.
- Tests check that amber is just what a chain of possible messages reaches. That can be too much: with three or more machines, a chain through several ambiguous receipts may need pairings that exclude each other.
- Tests check that without `--by-time`, only crossing retries can put an attempt below a receipt that it could be, and so cost it its arrow. Retries cross when a receipt may itself lead to one of its attempts.
- The proofs would allow every range to be `unknown`, and don't say which clocks `--zero` uses or which receipts get a time in transit. On random small logs, the program's answers equal those of a model that compares every two events.
- Tests check how a range is put into words, and that `--zero` by itself moves no row, arrow or shade and makes no columns overlap. A script checks a table of 500,000 events against their true times.
- Tests check that `--by-time` sorts by the times that are shown, and puts no row above one whose range is wholly earlier. On random small logs, the order equals a model's, and the SVG keeps each row's text, mark and shades. A script checks the order of 500,000 rows.
- The finished SVG and table are only tested, apart from the direction of arrows. Tests read them back for random small logs, and check each arrow, stub, question mark, verdict and mark, and the shade's color on the lanes and behind the text. A script checks rows and arrows at up to 10,000 events, and another clicks in Chromium.
- The summary is only tested, including that it names the first stray and just the logs that lack an attempt, and says when doubled deliveries are allowed for.
- Tests check the attempts' numbers in each row, as in "ambiguous: attempt 1 or 2", and the message that names a contradiction's lines.
- A script checks the speed. It gives a minute each to runs that should take seconds: lossy polling, with up to 125,000 polls as a table and 14,400 as an SVG.
- Tests check the options, the exit codes, and that `--out` never overwrites a log that's given, or a file that begins like one. It's proved that nothing is saved until the check for that has passed, but the check itself is only tested.
