// Fractions of a second, and leap seconds (rule 9 of NOTES.md).
import server/scenarios { CommandResult, run_command, write_file }
import /src/main { in_empty_folder }

test "gaps count whole microseconds, and ranges nanoseconds" with scenarios {
  in_empty_folder(() => {
    write_file(
      "a.log",
      """
        2027-01-08T09:00:00.000000900Z P note start
        2027-01-08T09:00:00.001001100Z P note end
        """,
    )
    write_file(
      "b.log",
      """
        2027-01-08T09:00:00.000000002Z P note start
        2027-01-08T09:00:00.000000001Z P note end
        """,
    )
    stdout = """
      Payment P

      a:1  09:00:00.000000900Z            T+0s        start
      a:2  09:00:00.001001100Z  +1.001ms  T+1.0002ms  end
      b:1  09:00:00.000000002Z            unknown     start
      b:2  09:00:00.000000001Z  +0s       unknown     end

      - T is the time of a:1. Ranges assume that the clocks ran steadily.
      - The clock of b isn't used, since it went back.

      """

    expect run_command("a.log b.log --text --zero a:1") == CommandResult { stdout }
  })
}

test "ranges are exact to the nanosecond, over all the years that a stamp can have" with scenarios {
  in_empty_folder(() => {
    write_file("a", "0000-01-01T00:00:00.000000001Z P note\n9999-12-31T23:59:59.999999999Z P note")
    write_file("b", "2027-01-08T09:00:00.000000002Z P note\n2027-01-08T09:00:00.000000001Z P note")
    expect run_command("a b --text --zero a:2").stdout.contains(" T-315569519999.999999998s")
    expect run_command("a b --text --zero b:1").stdout
      .ends_with("- The clock of b isn't used, since it went back.\n")
  })
}

test "a leap second counts in gaps and times" with scenarios {
  in_empty_folder(() => {
    write_file(
      "a.log",
      """
        2016-12-31T23:59:59.9Z P send pay to b
        2016-12-31T23:59:60.5Z P note waiting
        2017-01-01T00:00:00.7Z P recv ok from b
        """,
    )
    stdout = """
      Payment P

      a:1  23:59:59.9Z          T+0s     send pay to b [receiver has no log]
      a:2  23:59:60.5Z  +600ms  T+600ms  waiting
      a:3  00:00:00.7Z  +1.2s   T+1.8s   receive ok from b [send isn't logged]

      - There's no log for b, so nothing that it did is known.
      - T is the time of a:1. Ranges assume that the clocks ran steadily.

      """

    expect run_command("a.log --text --zero a:1") == CommandResult { stdout }
  })
}

test "a leap second that one machine stamps counts on every clock" with scenarios {
  in_empty_folder(() => {
    write_file(
      "bank.log",
      """
        2016-12-31T23:59:59.5Z P send pay to switch
        2017-01-01T00:00:00.4Z P recv ok from switch
        """,
    )
    write_file(
      "switch.log",
      """
        2017-01-01T00:59:60.8+01:00 P recv pay from bank
        2017-01-01T01:00:00.2+01:00 P send ok to bank
        """,
    )
    stdout = """
      Payment P

      bank:1    23:59:59.5Z               T+0s               send pay to switch
      switch:1  00:59:60.8+01:00          T+0s to T+1.5s     receive pay from bank [sent at bank:1] (took 0s to 1.5s)
      switch:2  01:00:00.2+01:00  +400ms  T+400ms to T+1.9s  send ok to bank
      bank:2    00:00:00.4Z       +1.9s   T+1.9s             receive ok from switch [sent at switch:2] (took 0s to 1.5s)

      - T is the time of bank:1. Ranges assume that the clocks ran steadily.
      - The clock of switch minus that of bank is -200ms to 1.3s.

      """

    expect run_command("bank.log switch.log --text --zero bank:1") == CommandResult { stdout }
  })
}

test "a leap second that only another payment stamps doesn't count" with scenarios {
  in_empty_folder(() => {
    write_file(
      "a.log",
      """
        2016-12-31T23:59:59.9Z P note start
        2016-12-31T23:59:60.5Z Q note other
        2017-01-01T00:00:00.7Z P note end
        """,
    )
    stdout = """
      Payment P

      a:1  23:59:59.9Z          T+0s     start
      a:3  00:00:00.7Z  +800ms  T+800ms  end

      - T is the time of a:1. Ranges assume that the clocks ran steadily.

      """

    expect run_command("a.log --text -p P --zero a:1") == CommandResult { stdout }
  })
}
