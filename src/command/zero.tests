// --zero: ranges, times in transit and the choice of clocks (rules 9 and 11 of NOTES.md).
import server/scenarios { CommandResult, read_file, run_command, write_file }
import /src/main { in_empty_folder, refusal, write_contradiction, write_late_credit, write_retry }

test "--zero adds a column of times, and compares the clocks" with scenarios {
  in_empty_folder(() => {
    write_retry()
    expect run_command("--text bank.log switch.log --zero bank:2").stdout == """
      Payment P1

      bank:1    09:00:00Z       T-5s           send pay to switch [maybe lost]
      bank:2    09:00:05Z  +5s  T+0s           timed out
      bank:3    09:00:05Z  +0s  T+0s           retry pay to switch, attempt 2 [maybe lost]
      switch:1  08:59:58Z       at least T-5s  receive pay from bank [ambiguous: attempt 1 or 2]

      - pay from bank to switch was sent twice and received once. Maybe lost: attempt 1 or 2.
      - Clocks disagree: switch:1 happened after bank:1, but is stamped 2s earlier.
      - T is the time of bank:2. Ranges assume that the clocks ran steadily.
      - The clock of switch minus that of bank is at most -2s.

      """

    command = "bank.log switch.log --zero bank:2 -s switch:1 -p P1 --duplicates -o chart.svg"
    expect run_command(command) == CommandResult {}
    saved = read_file("chart.svg") else ""
    expect saved.contains(">at least T-5s<") and saved.contains("that of bank is at most -2s.<")
  })
}

// The switch answers after the bank's timeout, by a clock that's about 30s ahead.
fn write_round_trip() {
  write_file(
    "bank.log",
    """
      2027-01-08T09:00:00.000Z P send pay to switch
      2027-01-08T09:00:05.000Z P note timeout
      2027-01-08T09:00:06.000Z P recv ok from switch
      """,
  )
  write_file(
    "switch.log",
    """
      2027-01-08T09:00:30.000Z P recv pay from bank
      2027-01-08T09:00:35.800Z P send ok to bank
      """,
  )
}

test "a round trip places the other machine's events" with scenarios {
  in_empty_folder(() => {
    write_round_trip()
    command = "bank.log switch.log --text --zero bank:1"
    stdout = """
      Payment P

      bank:1    09:00:00.000Z         T+0s             send pay to switch
      switch:1  09:00:30.000Z         T+0s to T+200ms  receive pay from bank [sent at bank:1] (took 0s to 200ms)
      switch:2  09:00:35.800Z  +5.8s  T+5.8s to T+6s   send ok to bank
      bank:2    09:00:05.000Z  +5s    T+5s             timeout
      bank:3    09:00:06.000Z  +1s    T+6s             receive ok from switch [sent at switch:2] (took 0s to 200ms)

      - Clocks disagree: bank:3 happened after switch:2, but is stamped 29.8s earlier.
      - T is the time of bank:1. Ranges assume that the clocks ran steadily.
      - The clock of switch minus that of bank is 29.8s to 30s.

      """

    expect run_command(command) == CommandResult { stdout }
  })
}

test "the payee is shown to have been credited after the timeout" with scenarios {
  in_empty_folder(() => {
    write_late_credit()
    command = "bank.log switch.log payee.log --text --zero bank:4"
    stdout = """
      Payment P9

      bank:1    09:00:00.000Z               T-15s                 send pacs.008 to switch [maybe lost]
      bank:2    09:00:05.000Z       +5s     T-10s                 retry pacs.008 to switch, attempt 2 [maybe lost]
      bank:3    09:00:10.000Z       +5s     T-5s                  retry pacs.008 to switch, attempt 3 [maybe lost]
      switch:1  08:59:58.050Z               T-14.99s to T-14.75s  receive pacs.008 from bank [ambiguous: attempt 1, 2 or 3] (took 0s to 250ms)
      switch:2  08:59:58.060Z       +10ms   T-14.98s to T-14.74s  send pacs.008 to payee
      switch:3  09:00:03.050Z       +4.99s  T-9.99s to T-9.75s    receive pacs.008 from bank [ambiguous: attempt 1, 2 or 3] (took 0s to 5.25s)
      payee:1   10:00:01.100+01:00          T-14.98s to T-14.65s  receive pacs.008 from switch [sent at switch:2] (took 0s to 90ms)
      payee:2   10:00:16.700+01:00  +15.6s  T+620ms to T+950ms    credited after sanctions check
      payee:3   10:00:16.750+01:00  +50ms   T+670ms to T+1s       send pacs.002 to switch ACSC
      bank:4    09:00:15.000Z       +5s     T+0s                  timeout
      bank:5    09:00:15.010Z       +10ms   T+10ms                send camt.056 to switch
      switch:4  09:00:03.060Z       +10ms   T-9.98s to T-9.74s    send pacs.002 to bank RJCT duplicate
      switch:5  09:00:13.050Z       +9.99s  T+10ms to T+250ms     receive camt.056 from bank [sent at bank:5] (took 0s to 240ms)
      switch:6  09:00:13.800Z       +750ms  T+760ms to T+1s       receive pacs.002 from payee [sent at payee:3] (took 0s to 90ms) ACSC
      switch:7  09:00:13.900Z       +100ms  T+860ms to T+1.1s     retry pacs.002 to bank, attempt 2 ACSC
      bank:6    09:00:16.000Z       +990ms  T+1s                  receive pacs.002 from switch [ambiguous: attempt 1 or 2] (took 0s to 10.98s) ACSC
      bank:7    09:00:16.100Z       +100ms  T+1.1s                receive pacs.002 from switch [ambiguous: attempt 1 or 2] (took 0s to 11.08s) RJCT duplicate

      - pacs.008 from bank to switch was sent 3 times and received twice. Maybe lost: attempt 1, 2 or 3.
      - pacs.002 from switch to bank was sent twice and received twice.
      - Clocks disagree: switch:5 happened after bank:5, but is stamped 1.96s earlier.
      - Clocks disagree: switch:6 happened after payee:3, but is stamped 2.95s earlier.
      - T is the time of bank:4. Ranges assume that the clocks ran steadily.
      - The clock of switch minus that of bank is -2.2s to -1.96s.
      - The clock of payee minus that of bank is 750ms to 1.08s.

      """

    expect run_command(command) == CommandResult { stdout }
  })
}

test "a range is open where no message limits it" with scenarios {
  in_empty_folder(() => {
    write_file(
      "bank.log",
      """
        2027-01-08T09:00:00Z P send pay to switch
        2027-01-08T09:00:01Z P send cancel to switch
        """,
    )
    write_file(
      "switch.log",
      """
        2027-01-08T09:00:20Z P recv pay from bank
        2027-01-08T09:00:21Z P send credit to payee
        2027-01-08T09:00:22Z P send copy to audit
        2027-01-08T09:00:23Z P recv clear from fraud
        2027-01-08T09:00:31Z P recv cancel from bank too late
        """,
    )
    write_file("payee.log", "2027-01-08T09:00:40Z P note idle")
    write_file("audit.log", "2027-01-08T09:00:25Z P recv copy from switch")
    command = "bank.log switch.log payee.log audit.log --text --select switch:2 --zero switch:1"
    stdout = """
      Payment P

      *  bank:1    09:00:00Z       at most T+0s   send pay to switch
      *  switch:1  09:00:20Z       T+0s           receive pay from bank [sent at bank:1]
      >  switch:2  09:00:21Z  +1s  T+1s           send credit to payee [lost]
         switch:3  09:00:22Z  +1s  T+2s           send copy to audit
         audit:1   09:00:25Z       at least T+2s  receive copy from switch [sent at switch:3]
         bank:2    09:00:01Z  +1s  at most T+1s   send cancel to switch
         switch:4  09:00:23Z  +1s  T+3s           receive clear from fraud [send isn't logged]
         switch:5  09:00:31Z  +8s  T+11s          receive cancel from bank [sent at bank:2] (took at least 10s) too late
         payee:1   09:00:40Z       unknown        idle

      > selected   * must have come before it   ? may have influenced it

      - credit from switch to payee was sent once and never received. Lost: attempt 1.
      - There's no log for fraud, so nothing that it did is known.
      - T is the time of switch:1. Ranges assume that the clocks ran steadily.
      - The clock of bank minus that of switch is at least -20s.
      - The clock of payee minus that of switch is unknown.
      - The clock of audit minus that of switch is at most 3s.

      """

    expect run_command(command) == CommandResult { stdout }
  })
}

test "an ambiguous receipt has a time in transit, unless its send may not be logged"
    with scenarios {
  in_empty_folder(() => {
    write_file(
      "bank.log",
      """
        2027-01-08T09:00:00Z P send pay to switch
        2027-01-08T09:00:02Z P send pay to switch
        2027-01-08T09:00:09Z P send query to switch
        2027-01-08T09:00:13Z P recv ok from switch
        """,
    )
    write_file(
      "switch.log",
      """
        2027-01-08T09:00:10Z P recv query from bank
        2027-01-08T09:00:11Z P recv pay from bank
        2027-01-08T09:00:12Z P send ok to bank attempt=1
        2027-01-08T09:00:14Z P send ok to bank attempt=3
        """,
    )
    command = "bank.log switch.log --text --zero bank:1"
    stdout = """
      Payment P

      bank:1    09:00:00Z       T+0s            send pay to switch [maybe lost]
      bank:2    09:00:02Z  +2s  T+2s            retry pay to switch, attempt 2 [maybe lost]
      bank:3    09:00:09Z  +7s  T+9s            send query to switch
      switch:1  09:00:10Z       T+9s to T+11s   receive query from bank [sent at bank:3] (took 0s to 2s)
      switch:2  09:00:11Z  +1s  T+10s to T+12s  receive pay from bank [ambiguous: attempt 1 or 2] (took 8s to 12s)
      switch:3  09:00:12Z  +1s  T+11s to T+13s  send ok to bank [maybe lost]
      switch:4  09:00:14Z  +2s  T+13s to T+15s  retry ok to bank, attempt 3 [maybe lost]
      bank:4    09:00:13Z  +4s  T+13s           receive ok from switch [ambiguous: attempt 1 or 3, or one that isn't logged]

      - pay from bank to switch was sent twice and received once. Maybe lost: attempt 1 or 2.
      - ok from switch to bank was sent at least 3 times and received once. Maybe lost: attempt 1 or 3. An attempt is missing from the log of switch.
      - T is the time of bank:1. Ranges assume that the clocks ran steadily.
      - The clock of switch minus that of bank is -1s to 1s.

      """

    expect run_command(command) == CommandResult { stdout }
  })
}

// The switch's clock goes back between its last two lines.
fn write_clock_set_back() {
  write_file(
    "bank.log",
    """
      2027-01-08T09:00:00Z P send pay to switch
      2027-01-08T09:00:10Z P recv ok from switch
      """,
  )
  write_file(
    "switch.log",
    """
      2027-01-08T09:00:01Z P recv pay from bank
      2027-01-08T09:00:02Z P send credit to payee
      2027-01-08T09:00:09Z P recv done from payee
      2027-01-08T09:00:08Z P send ok to bank
      """,
  )
  write_file(
    "payee.log",
    """
      2027-01-08T09:00:02Z P recv credit from switch
      2027-01-08T09:00:08Z P send done to switch
      """,
  )
}

test "a clock that went back isn't used" with scenarios {
  in_empty_folder(() => {
    write_clock_set_back()
    command = "bank.log switch.log payee.log --text --zero bank:1"
    stdout = """
      Payment P

      bank:1    09:00:00Z        T+0s           send pay to switch
      switch:1  09:00:01Z        T+0s to T+4s   receive pay from bank [sent at bank:1] (took 0s to 4s)
      switch:2  09:00:02Z  +1s   T+0s to T+4s   send credit to payee
      payee:1   09:00:02Z        T+0s to T+4s   receive credit from switch [sent at switch:2] (took 0s to 4s)
      payee:2   09:00:08Z  +6s   T+6s to T+10s  send done to switch
      switch:3  09:00:09Z  +7s   T+6s to T+10s  receive done from payee [sent at payee:2] (took 0s to 4s)
      switch:4  09:00:08Z  -1s   T+6s to T+10s  send ok to bank
      bank:2    09:00:10Z  +10s  T+10s          receive ok from switch [sent at switch:4] (took 0s to 4s)

      - A clock went back: switch:4 happened after switch:3, but is stamped 1s earlier.
      - T is the time of bank:1. Ranges assume that the clocks ran steadily.
      - The clock of switch isn't used, since it went back.
      - The clock of payee minus that of bank is -2s to 2s.

      """

    expect run_command(command) == CommandResult { stdout }
  })
}

test "no clocks are compared if zero's own went back" with scenarios {
  in_empty_folder(() => {
    write_clock_set_back()
    command = "bank.log switch.log payee.log --text --zero switch:3"
    stdout = """
      Payment P

      bank:1    09:00:00Z        T-10s to T-6s  send pay to switch
      switch:1  09:00:01Z        T-10s to T-6s  receive pay from bank [sent at bank:1] (took 0s to 4s)
      switch:2  09:00:02Z  +1s   T-10s to T-6s  send credit to payee
      payee:1   09:00:02Z        T-10s to T-6s  receive credit from switch [sent at switch:2] (took 0s to 4s)
      payee:2   09:00:08Z  +6s   T-4s to T+0s   send done to switch
      switch:3  09:00:09Z  +7s   T+0s           receive done from payee [sent at payee:2] (took 0s to 4s)
      switch:4  09:00:08Z  -1s   T+0s to T+4s   send ok to bank
      bank:2    09:00:10Z  +10s  T+0s to T+4s   receive ok from switch [sent at switch:4] (took 0s to 4s)

      - A clock went back: switch:4 happened after switch:3, but is stamped 1s earlier.
      - T is the time of switch:3. Ranges assume that the clocks ran steadily.
      - The clock of switch isn't used, since it went back.

      """

    expect run_command(command) == CommandResult { stdout }
  })
}

test "if no steady clocks fit, only zero's own is used" with scenarios {
  in_empty_folder(() => {
    write_file(
      "bank.log",
      """
        2027-01-08T09:00:00.000Z P send pay to switch
        2027-01-08T09:00:00.300Z P recv ok from switch
        """,
    )
    write_file(
      "switch.log",
      """
        2027-01-08T09:00:00Z P recv pay from bank
        2027-01-08T09:00:01Z P send ok to bank
        2027-01-08T09:00:02Z P note archived
        """,
    )
    command = "bank.log switch.log --text --zero bank:1"
    stdout = """
      Payment P

      bank:1    09:00:00.000Z          T+0s             send pay to switch
      switch:1  09:00:00Z              T+0s to T+300ms  receive pay from bank [sent at bank:1] (took 0s to 300ms)
      switch:2  09:00:01Z      +1s     T+0s to T+300ms  send ok to bank
      bank:2    09:00:00.300Z  +300ms  T+300ms          receive ok from switch [sent at switch:2] (took 0s to 300ms)
      switch:3  09:00:02Z      +1s     at least T+0s    archived

      - Clocks disagree: bank:2 happened after switch:2, but is stamped 700ms earlier.
      - T is the time of bank:1. Ranges assume that the clocks ran steadily.
      - The clock of switch isn't used, since no steady clocks fit the logs.

      """

    expect run_command(command) == CommandResult { stdout }
  })
}

test "--zero has to name an event" with scenarios {
  in_empty_folder(() => {
    write_round_trip()
    expect run_command("bank.log switch.log --text --zero switch:3")
      == refusal("payment P has no event at switch:3")
  })
}

test "--zero is refused as --select is, even ahead of a contradiction" with scenarios {
  in_empty_folder(() => {
    write_contradiction()
    (option, label): (Str, Str) = (each("--select", "--zero"), each("a:3", "a:01", "c:1", "a"))
    expect run_command("a b {option} {label}") == refusal("payment P1 has no event at {label}")
    expect run_command("a b {option} a:1").exit_code == 1
  })
}
