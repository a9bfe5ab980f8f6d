// Ambiguous receipts, and logs that no pairing explains (rules 1 and 3 of NOTES.md).
import server/scenarios { CommandResult, run_command, write_file }
import /src/main { in_empty_folder, retry_bank_log, retry_switch_log, write_retry }

test "shows a receipt after its send, though its clock says otherwise" with scenarios {
  in_empty_folder(() => {
    write_retry()
    expect run_command("--text bank.log switch.log").stdout == """
      Payment P1

      bank:1    09:00:00Z       send pay to switch [maybe lost]
      bank:2    09:00:05Z  +5s  timed out
      bank:3    09:00:05Z  +0s  retry pay to switch, attempt 2 [maybe lost]
      switch:1  08:59:58Z       receive pay from bank [ambiguous: attempt 1 or 2]

      - pay from bank to switch was sent twice and received once. Maybe lost: attempt 1 or 2.
      - Clocks disagree: switch:1 happened after bank:1, but is stamped 2s earlier.

      """
  })
}

test "--duplicates allows that both receipts were of one attempt" with scenarios {
  in_empty_folder(() => {
    write_file("bank.log", retry_bank_log)
    write_file("switch.log", "{retry_switch_log}\n{retry_switch_log}")
    expect not run_command("--text bank.log switch.log").stdout.contains("maybe lost")
    expect run_command("--text bank.log switch.log --duplicates").stdout.contains("maybe lost")
  })
}

test "with --duplicates, a second receipt needn't follow the retry" with scenarios {
  in_empty_folder(() => {
    write_file(
      "a/app.log",
      """
        machine bank
        2027-01-08T09:00:00Z P send pay to switch
        2027-01-08T09:00:05Z P note timed out
        2027-01-08T09:00:06Z P send pay to switch
        """,
    )
    write_file(
      "b/app.log",
      """
        machine switch
        2027-01-08T09:00:07Z P recv pay from bank
        2027-01-08T09:00:08Z P recv pay from bank
        """,
    )
    stdout = """
      Payment P

      *  bank:2    09:00:00Z       send pay to switch [maybe lost]
      ?  bank:3    09:00:05Z  +5s  timed out
      ?  bank:4    09:00:06Z  +1s  retry pay to switch, attempt 2 [maybe lost]
      *  switch:2  09:00:07Z       receive pay from bank [ambiguous: attempt 1 or 2]
      >  switch:3  09:00:08Z  +1s  receive pay from bank [ambiguous: attempt 1 or 2]

      > selected   * must have come before it   ? may have influenced it

      - pay from bank to switch was sent twice and received twice. Maybe lost: attempt 1 or 2.
      - This allows that the network delivered one attempt more than once.

      """

    expect run_command("a/app.log b/app.log --text --duplicates --select switch:3")
      == CommandResult { stdout }
  })
}

test "logs that contradict each other end with 1, and say where" with scenarios {
  in_empty_folder(() => {
    now = "2027-01-08T09:00:00Z P1"
    write_file("a", "{now} recv ok from b\n{now} send pay to b")
    write_file("b", "{now} note\n{now} recv pay from a\n{now} send ok to a")
    stderr = "causality: the logs contradict each other: a:1 receives what is only sent after b:2, "
      + "and b:2 receives what is only sent after a:1\n"
    expect run_command("a b") == CommandResult { exit_code: 1, stderr }
  })
}

test "a contradiction is refused as a table too" with scenarios {
  in_empty_folder(() => {
    write_file(
      "bank.log",
      """
        2027-01-08T09:00:00Z P recv ok from switch
        2027-01-08T09:00:01Z P send pay to switch
        """,
    )
    write_file(
      "switch.log",
      """
        2027-01-08T09:00:02Z P note up
        2027-01-08T09:00:03Z P recv pay from bank
        2027-01-08T09:00:04Z P send ok to bank
        """,
    )
    stderr = "causality: the logs contradict each other: bank:1 receives what is only sent after "
      + "switch:2, and switch:2 receives what is only sent after bank:1\n"
    expect run_command("bank.log switch.log --text") == CommandResult { exit_code: 1, stderr }
  })
}
