// --by-time: the order of the rows (rules 1, 2 and 11 of NOTES.md).
import server/scenarios { CommandResult, read_file, run_command, write_file }
import /src/main { in_empty_folder, refusal, write_late_credit, write_retry }

test "--by-time puts the timeout above the credit that followed it" with scenarios {
  in_empty_folder(() => {
    write_file(
      "bank.log",
      """
        2027-01-08T09:00:00.000Z P1 send transfer to payee
        2027-01-08T09:00:05.000Z P1 note timed out
        2027-01-08T09:00:06.200Z P1 recv accepted from payee
        """,
    )
    write_file(
      "payee.log",
      """
        2027-01-08T08:59:50.000Z P1 recv transfer from bank
        2027-01-08T08:59:55.900Z P1 note credited
        2027-01-08T08:59:56.000Z P1 send accepted to bank
        """,
    )
    by_time = """
      Payment P1

      bank:1   09:00:00.000Z          T-5s               send transfer to payee
      payee:1  08:59:50.000Z          T-5s to T-4.8s     receive transfer from bank [sent at bank:1] (took 0s to 200ms)
      bank:2   09:00:05.000Z  +5s     T+0s               timed out
      payee:2  08:59:55.900Z  +5.9s   T+900ms to T+1.1s  credited
      payee:3  08:59:56.000Z  +100ms  T+1s to T+1.2s     send accepted to bank
      bank:3   09:00:06.200Z  +1.2s   T+1.2s             receive accepted from payee [sent at payee:3] (took 0s to 200ms)

      - Clocks disagree: payee:1 happened after bank:1, but is stamped 10s earlier.
      - T is the time of bank:2. Ranges assume that the clocks ran steadily.
      - The clock of payee minus that of bank is -10.2s to -10s.
      - Rows are sorted by time from T, which doesn't show what caused what.

      """

    expect run_command("bank.log payee.log --text --zero bank:2 --by-time")
      == CommandResult { stdout: by_time }

    by_cause = """
      Payment P1

      bank:1   09:00:00.000Z          T-5s               send transfer to payee
      payee:1  08:59:50.000Z          T-5s to T-4.8s     receive transfer from bank [sent at bank:1] (took 0s to 200ms)
      payee:2  08:59:55.900Z  +5.9s   T+900ms to T+1.1s  credited
      payee:3  08:59:56.000Z  +100ms  T+1s to T+1.2s     send accepted to bank
      bank:2   09:00:05.000Z  +5s     T+0s               timed out
      bank:3   09:00:06.200Z  +1.2s   T+1.2s             receive accepted from payee [sent at payee:3] (took 0s to 200ms)

      - Clocks disagree: payee:1 happened after bank:1, but is stamped 10s earlier.
      - T is the time of bank:2. Ranges assume that the clocks ran steadily.
      - The clock of payee minus that of bank is -10.2s to -10s.

      """

    expect run_command("bank.log payee.log --text --zero bank:2")
      == CommandResult { stdout: by_cause }
  })
}

test "by time, an ambiguous receipt can be above a retry that it could be" with scenarios {
  in_empty_folder(() => {
    write_late_credit()
    stdout = """
      Payment P9

      *  bank:1    09:00:00.000Z               T-15s                 send pacs.008 to switch [maybe lost]
      *  switch:1  08:59:58.050Z               T-14.99s to T-14.75s  receive pacs.008 from bank [ambiguous: attempt 1, 2 or 3] (took 0s to 250ms)
      *  switch:2  08:59:58.060Z       +10ms   T-14.98s to T-14.74s  send pacs.008 to payee
      *  payee:1   10:00:01.100+01:00          T-14.98s to T-14.65s  receive pacs.008 from switch [sent at switch:2] (took 0s to 90ms)
      ?  bank:2    09:00:05.000Z       +5s     T-10s                 retry pacs.008 to switch, attempt 2 [maybe lost]
         switch:3  09:00:03.050Z       +4.99s  T-9.99s to T-9.75s    receive pacs.008 from bank [ambiguous: attempt 1, 2 or 3] (took 0s to 5.25s)
         switch:4  09:00:03.060Z       +10ms   T-9.98s to T-9.74s    send pacs.002 to bank RJCT duplicate
      ?  bank:3    09:00:10.000Z       +5s     T-5s                  retry pacs.008 to switch, attempt 3 [maybe lost]
         bank:4    09:00:15.000Z       +5s     T+0s                  timeout
         bank:5    09:00:15.010Z       +10ms   T+10ms                send camt.056 to switch
         switch:5  09:00:13.050Z       +9.99s  T+10ms to T+250ms     receive camt.056 from bank [sent at bank:5] (took 0s to 240ms)
      >  payee:2   10:00:16.700+01:00  +15.6s  T+620ms to T+950ms    credited after sanctions check
         payee:3   10:00:16.750+01:00  +50ms   T+670ms to T+1s       send pacs.002 to switch ACSC
         switch:6  09:00:13.800Z       +750ms  T+760ms to T+1s       receive pacs.002 from payee [sent at payee:3] (took 0s to 90ms) ACSC
         switch:7  09:00:13.900Z       +100ms  T+860ms to T+1.1s     retry pacs.002 to bank, attempt 2 ACSC
         bank:6    09:00:16.000Z       +990ms  T+1s                  receive pacs.002 from switch [ambiguous: attempt 1 or 2] (took 0s to 10.98s) ACSC
         bank:7    09:00:16.100Z       +100ms  T+1.1s                receive pacs.002 from switch [ambiguous: attempt 1 or 2] (took 0s to 11.08s) RJCT duplicate

      > selected   * must have come before it   ? may have influenced it

      - pacs.008 from bank to switch was sent 3 times and received twice. Maybe lost: attempt 1, 2 or 3.
      - pacs.002 from switch to bank was sent twice and received twice.
      - Clocks disagree: switch:5 happened after bank:5, but is stamped 1.96s earlier.
      - Clocks disagree: switch:6 happened after payee:3, but is stamped 2.95s earlier.
      - T is the time of bank:4. Ranges assume that the clocks ran steadily.
      - The clock of switch minus that of bank is -2.2s to -1.96s.
      - The clock of payee minus that of bank is 750ms to 1.08s.
      - Rows are sorted by time from T, which doesn't show what caused what.

      """

    expect run_command(
      "bank.log switch.log payee.log --text --zero bank:4 --by-time --select payee:2"
    ) == CommandResult { stdout }
  })
}

test "by time, a range sorts by its middle, and a tie by lane" with scenarios {
  in_empty_folder(() => {
    write_file(
      "bank.log",
      """
        2027-01-08T09:00:00.000Z P1 send transfer to switch
        2027-01-08T09:00:01.500Z P1 note still waiting
        2027-01-08T09:00:02.000Z P1 note warned
        2027-01-08T09:00:02.000Z P1 note paged
        2027-01-08T09:00:02.500Z P1 note timed out
        2027-01-08T09:00:04.000Z P1 recv settled from switch
        """,
    )
    write_file(
      "switch.log",
      """
        2027-01-08T09:00:10.000Z P1 recv transfer from bank
        2027-01-08T09:00:11.000Z P1 note funds reserved
        2027-01-08T09:00:12.000Z P1 send settled to bank
        """,
    )
    bank_first = """
      Payment P1

      bank:1    09:00:00.000Z          T+0s          send transfer to switch
      switch:1  09:00:10.000Z          T+0s to T+2s  receive transfer from bank [sent at bank:1] (took 0s to 2s)
      bank:2    09:00:01.500Z  +1.5s   T+1.5s        still waiting
      bank:3    09:00:02.000Z  +500ms  T+2s          warned
      bank:4    09:00:02.000Z  +0s     T+2s          paged
      switch:2  09:00:11.000Z  +1s     T+1s to T+3s  funds reserved
      bank:5    09:00:02.500Z  +500ms  T+2.5s        timed out
      switch:3  09:00:12.000Z  +1s     T+2s to T+4s  send settled to bank
      bank:6    09:00:04.000Z  +1.5s   T+4s          receive settled from switch [sent at switch:3] (took 0s to 2s)

      - Clocks disagree: bank:6 happened after switch:3, but is stamped 8s earlier.
      - T is the time of bank:1. Ranges assume that the clocks ran steadily.
      - The clock of switch minus that of bank is 8s to 10s.
      - Rows are sorted by time from T, which doesn't show what caused what.

      """

    expect run_command("bank.log switch.log --text --zero bank:1 --by-time")
      == CommandResult { stdout: bank_first }

    switch_first = """
      Payment P1

      bank:1    09:00:00.000Z          T+0s          send transfer to switch
      switch:1  09:00:10.000Z          T+0s to T+2s  receive transfer from bank [sent at bank:1] (took 0s to 2s)
      bank:2    09:00:01.500Z  +1.5s   T+1.5s        still waiting
      switch:2  09:00:11.000Z  +1s     T+1s to T+3s  funds reserved
      bank:3    09:00:02.000Z  +500ms  T+2s          warned
      bank:4    09:00:02.000Z  +0s     T+2s          paged
      bank:5    09:00:02.500Z  +500ms  T+2.5s        timed out
      switch:3  09:00:12.000Z  +1s     T+2s to T+4s  send settled to bank
      bank:6    09:00:04.000Z  +1.5s   T+4s          receive settled from switch [sent at switch:3] (took 0s to 2s)

      - Clocks disagree: bank:6 happened after switch:3, but is stamped 8s earlier.
      - T is the time of bank:1. Ranges assume that the clocks ran steadily.
      - The clock of switch minus that of bank is 8s to 10s.
      - Rows are sorted by time from T, which doesn't show what caused what.

      """

    expect run_command("switch.log bank.log --text --zero bank:1 --by-time")
      == CommandResult { stdout: switch_first }
  })
}

test "by time, an open range sorts by its end, and unknown goes last" with scenarios {
  in_empty_folder(() => {
    write_file(
      "audit.log",
      """
        2027-01-08T08:00:00.000Z P1 note opened
        2027-01-08T08:00:01.000Z P1 note closed
        """,
    )
    write_file(
      "app.log",
      """
        2027-01-08T09:00:20.000Z P1 note customer confirms
        2027-01-08T09:00:23.000Z P1 send order to bank
        2027-01-08T09:00:26.000Z P1 note spinner shown
        """,
    )
    write_file(
      "bank.log",
      """
        2027-01-08T08:59:58.000Z P1 note session opened
        2027-01-08T09:00:00.000Z P1 recv order from app
        2027-01-08T09:00:01.000Z P1 send transfer to switch
        2027-01-08T09:00:06.000Z P1 note timed out
        """,
    )
    write_file(
      "switch.log",
      """
        2027-01-08T09:00:40.000Z P1 recv transfer from bank
        2027-01-08T09:00:47.000Z P1 note gave up
        """,
    )
    stdout = """
      Payment P1

      app:1     09:00:20.000Z       at most T-9s   customer confirms
      bank:1    08:59:58.000Z       T-8s           session opened
      app:2     09:00:23.000Z  +3s  at most T-6s   send order to bank
      bank:2    09:00:00.000Z  +2s  T-6s           receive order from app [sent at app:2]
      bank:3    09:00:01.000Z  +1s  T-5s           send transfer to switch
      switch:1  09:00:40.000Z       at least T-5s  receive transfer from bank [sent at bank:3]
      app:3     09:00:26.000Z  +3s  at most T-3s   spinner shown
      bank:4    09:00:06.000Z  +5s  T+0s           timed out
      switch:2  09:00:47.000Z  +7s  at least T+2s  gave up
      audit:1   08:00:00.000Z       unknown        opened
      audit:2   08:00:01.000Z  +1s  unknown        closed

      - Clocks disagree: bank:2 happened after app:2, but is stamped 23s earlier.
      - T is the time of bank:4. Ranges assume that the clocks ran steadily.
      - The clock of audit minus that of bank is unknown.
      - The clock of app minus that of bank is at least 23s.
      - The clock of switch minus that of bank is at most 39s.
      - Rows are sorted by time from T, which doesn't show what caused what.

      """

    expect run_command("audit.log app.log bank.log switch.log --text --by-time --zero bank:4")
      == CommandResult { stdout }
  })
}

test "by time, a row waits for a cause whose time is unknown" with scenarios {
  in_empty_folder(() => {
    write_file(
      "bank.log",
      """
        2027-01-08T09:00:00Z P send pay to switch
        2027-01-08T09:00:09Z P note timed out
        """,
    )
    write_file(
      "switch.log",
      """
        2027-01-08T09:00:02Z P recv pay from bank
        2027-01-08T09:00:03Z P recv clear from fraud
        """,
    )
    write_file("fraud.log", "2027-01-08T09:00:01Z P send clear to switch")
    stdout = """
      Payment P

      bank:1    09:00:00Z       T+0s           send pay to switch
      switch:1  09:00:02Z       at least T+0s  receive pay from bank [sent at bank:1]
      bank:2    09:00:09Z  +9s  T+9s           timed out
      fraud:1   09:00:01Z       unknown        send clear to switch
      switch:2  09:00:03Z  +1s  at least T+1s  receive clear from fraud [sent at fraud:1]

      - T is the time of bank:1. Ranges assume that the clocks ran steadily.
      - The clock of switch minus that of bank is at most 2s.
      - The clock of fraud minus that of bank is unknown.
      - Rows are sorted by time from T, which doesn't show what caused what.

      """

    expect run_command("bank.log switch.log fraud.log --text --zero bank:1 --by-time")
      == CommandResult { stdout }
  })
}

test "--by-time is refused without --zero, before any log is read" with scenarios {
  in_empty_folder(() => {
    write_retry()
    rest: Str = each("bank.log switch.log --text", "bank.log -o chart.svg", "missing.log")
    expect run_command("{rest} --by-time") == refusal("--by-time needs --zero (see --help)")
    expect read_file("chart.svg") is none
  })
}

test "--by-time works with the other options" with scenarios {
  in_empty_folder(() => {
    write_retry()
    others = "--zero bank:2 -s switch:1 -p P1 --duplicates -o chart.svg"
    expect run_command("bank.log switch.log --by-time {others}") == CommandResult {}
    saved = read_file("chart.svg") else ""
    expect saved.contains(">Sorted by time from T.<") and not saved.contains("Ordered by cause")
    expect saved.contains(">Rows are sorted by time from T, which")
  })
}
