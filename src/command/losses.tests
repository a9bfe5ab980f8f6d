// When a send with no receipt is called lost (rule 4 of NOTES.md).
import server/scenarios { CommandResult, run_command, write_file }
import /src/main { in_empty_folder }

test "each send with no receipt has its own reason" with scenarios {
  in_empty_folder(() => {
    write_file(
      "bank.log",
      """
        2027-01-08T09:00:00Z P send pay to audit
        2027-01-08T09:00:01Z P send pay to switch
        2027-01-08T09:00:02Z P send pay to backup
        2027-01-08T09:00:03Z P send cancel to backup
        2027-01-08T09:00:04Z P recv ok from switch
        """,
    )
    write_file("switch.log", "2027-01-08T09:00:00Z P note up")
    write_file("backup.log", "2027-01-08T09:00:05Z P recv pay from Bank")
    stdout = """
      Payment P

      bank:1    09:00:00Z       send pay to audit [receiver has no log]
      bank:2    09:00:01Z  +1s  send pay to switch [no receipt logged]
      bank:3    09:00:02Z  +1s  send pay to backup [no receipt logged]
      bank:4    09:00:03Z  +1s  send cancel to backup [lost]
      bank:5    09:00:04Z  +1s  receive ok from switch [send isn't logged]
      switch:1  09:00:00Z       up
      backup:1  09:00:05Z       receive pay from Bank [send isn't logged]

      - pay from bank to switch was sent once. The log of switch is incomplete, and shows no receipt of attempt 1.
      - pay from bank to backup was sent once. The log of backup shows no receipt of attempt 1, but backup:1 receives pay from Bank, so check the machines' names.
      - cancel from bank to backup was sent once and never received. Lost: attempt 1.
      - ok from switch to bank was received once. An attempt is missing from the log of switch.
      - There's no log for audit, so nothing that it did is known.
      - There's no log for Bank, so nothing that it did is known.

      """

    expect run_command("bank.log switch.log backup.log --text") == CommandResult { stdout }
  })
}

test "a request isn't called lost when its reply is missing from the receiver's log"
    with scenarios {
  in_empty_folder(() => {
    write_file(
      "bank.log",
      """
        2027-01-08T09:00:00Z P send pay to switch
        2027-01-08T09:00:01Z P recv ok from switch
        """,
    )
    write_file("switch.log", "2027-01-08T09:00:00Z P note started")
    expect run_command("bank.log switch.log --text").stdout == """
      Payment P

      bank:1    09:00:00Z       send pay to switch [no receipt logged]
      bank:2    09:00:01Z  +1s  receive ok from switch [send isn't logged]
      switch:1  09:00:00Z       started

      - pay from bank to switch was sent once. The log of switch is incomplete, and shows no receipt of attempt 1.
      - ok from switch to bank was received once. An attempt is missing from the log of switch.

      """
  })
}

test "a send is still lost if only its sender's log is incomplete" with scenarios {
  in_empty_folder(() => {
    write_file(
      "bank.log",
      """
        2027-01-08T09:00:00Z P send pay to switch
        2027-01-08T09:00:01Z P send pay to switch
        2027-01-08T09:00:02Z P send pay to switch
        """,
    )
    write_file(
      "switch.log",
      """
        2027-01-08T09:00:03Z P recv pay from bank attempt=2
        2027-01-08T09:00:04Z P send ok to bank attempt=2
        """,
    )
    expect run_command("bank.log switch.log --text").stdout == """
      Payment P

      bank:1    09:00:00Z       send pay to switch [no receipt logged]
      bank:2    09:00:01Z  +1s  retry pay to switch, attempt 2
      switch:1  09:00:03Z       receive pay from bank [sent at bank:2]
      switch:2  09:00:04Z  +1s  retry ok to bank, attempt 2 [lost]
      bank:3    09:00:02Z  +1s  retry pay to switch, attempt 3 [no receipt logged]

      - pay from bank to switch was sent 3 times and received once. The log of switch is incomplete, and shows no receipt of attempt 1 and 3.
      - ok from switch to bank was sent at least twice and never received. Lost: attempt 2. An attempt is missing from the log of switch.

      """
  })
}

test "a third machine can show that a log is incomplete, and maybe lost stays" with scenarios {
  in_empty_folder(() => {
    write_file(
      "bank.log",
      """
        2027-01-08T09:00:00Z P send pay to switch
        2027-01-08T09:00:01Z P send pay to switch
        2027-01-08T09:00:02Z P send cancel to switch
        """,
    )
    write_file("switch.log", "2027-01-08T09:00:03Z P recv pay from bank")
    write_file("payee.log", "2027-01-08T09:00:04Z P recv credit from switch")
    expect run_command("bank.log switch.log payee.log --text").stdout == """
      Payment P

      bank:1    09:00:00Z       send pay to switch [maybe lost]
      bank:2    09:00:01Z  +1s  retry pay to switch, attempt 2 [maybe lost]
      switch:1  09:00:03Z       receive pay from bank [ambiguous: attempt 1 or 2]
      bank:3    09:00:02Z  +1s  send cancel to switch [no receipt logged]
      payee:1   09:00:04Z       receive credit from switch [send isn't logged]

      - pay from bank to switch was sent twice and received once. Maybe lost: attempt 1 or 2.
      - cancel from bank to switch was sent once. The log of switch is incomplete, and shows no receipt of attempt 1.
      - credit from switch to payee was received once. An attempt is missing from the log of switch.

      """
  })
}

test "a duplicate delivery doesn't make the sender's log incomplete" with scenarios {
  in_empty_folder(() => {
    write_file("bank.log", "2027-01-08T09:00:00Z P send pay to switch")
    write_file(
      "switch.log",
      """
        2027-01-08T09:00:01Z P recv pay from bank
        2027-01-08T09:00:02Z P recv pay from bank
        2027-01-08T09:00:03Z P send ok to bank
        """,
    )
    expect run_command("bank.log switch.log --text").stdout == """
      Payment P

      bank:1    09:00:00Z       send pay to switch
      switch:1  09:00:01Z       receive pay from bank [sent at bank:1]
      switch:2  09:00:02Z  +1s  receive pay from bank [sent at bank:1]
      switch:3  09:00:03Z  +1s  send ok to bank [lost]

      - pay from bank to switch was sent once and received twice.
      - ok from switch to bank was sent once and never received. Lost: attempt 1.
      - This allows that the network delivered one attempt more than once.

      """
  })
}

test "a send isn't called lost when its sender's log has another name" with scenarios {
  in_empty_folder(() => {
    write_file("bank.log.1", "2027-01-08T09:00:00Z P send pay to switch")
    write_file(
      "switch.log",
      """
        2027-01-08T09:00:01Z P recv pay from bank
        2027-01-08T09:00:02Z P send pay to payee
        """,
    )
    write_file("payee.log", "2027-01-08T09:00:03Z P note idle")
    stdout = """
      Payment P

      bank.log:1  09:00:00Z       send pay to switch [no receipt logged]
      switch:1    09:00:01Z       receive pay from bank [send isn't logged]
      switch:2    09:00:02Z  +1s  send pay to payee [lost]
      payee:1     09:00:03Z       idle

      - pay from bank.log to switch was sent once. The log of switch shows no receipt of attempt 1, but switch:1 receives pay from bank, so check the machines' names.
      - pay from switch to payee was sent once and never received. Lost: attempt 1.
      - There's no log for bank, so nothing that it did is known.

      """

    expect run_command("bank.log.1 switch.log payee.log --text") == CommandResult { stdout }
  })
}

test "a send isn't called lost when its receipt is in a rotated log" with scenarios {
  in_empty_folder(() => {
    write_file(
      "switch.log",
      """
        2027-01-08T09:00:00Z P send credit to payee
        2027-01-08T09:00:01Z P send credit to payee
        """,
    )
    write_file(
      "payee.log.1",
      """
        2027-01-08T09:00:02Z P recv credit from switch
        2027-01-08T09:00:03Z P recv credit from switch
        """,
    )
    write_file("payee.log", "2027-01-08T09:00:04Z P note credited")
    stdout = """
      Payment P

      switch:1     09:00:00Z       send credit to payee [no receipt logged]
      switch:2     09:00:01Z  +1s  retry credit to payee, attempt 2 [no receipt logged]
      payee.log:1  09:00:02Z       receive credit from switch [send isn't logged]
      payee.log:2  09:00:03Z  +1s  receive credit from switch [send isn't logged]
      payee:1      09:00:04Z       credited

      - credit from switch to payee was sent twice. The log of payee shows no receipt of attempt 1 and 2, but payee.log:1 receives credit from switch, so check the machines' names.
      - credit from switch to payee.log was received twice. An attempt is missing from the log of switch.

      """

    expect run_command("switch.log payee.log.1 payee.log --text") == CommandResult { stdout }
  })
}

test "a doubled delivery isn't a stray, so a send in a rotated log can be called lost"
    with scenarios {
  in_empty_folder(() => {
    write_file("bank.log.1", "2027-01-08T09:00:00Z P send pay to switch")
    write_file("bank.log", "2027-01-08T09:00:05Z P send pay to switch")
    write_file(
      "switch.log",
      """
        2027-01-08T09:00:06Z P recv pay from bank
        2027-01-08T09:00:07Z P recv pay from bank
        """,
    )
    stdout = """
      Payment P

      bank.log:1  09:00:00Z       send pay to switch [lost]
      bank:1      09:00:05Z       send pay to switch
      switch:1    09:00:06Z       receive pay from bank [sent at bank:1]
      switch:2    09:00:07Z  +1s  receive pay from bank [sent at bank:1]

      - pay from bank.log to switch was sent once and never received. Lost: attempt 1.
      - pay from bank to switch was sent once and received twice.
      - This allows that the network delivered one attempt more than once.

      """

    expect run_command("bank.log.1 bank.log switch.log --text") == CommandResult { stdout }
  })
}
