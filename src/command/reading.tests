// Reading the logs, and refusing those that can't be used (rule 2 of NOTES.md).
import server/scenarios { CommandResult, run_command, write_file }
import /src/main { in_empty_folder, refusal, retry_switch_log, write_retry }

test "logs that can't be used are refused, with the reason" with scenarios {
  in_empty_folder(() => {
    write_retry()
    write_file("empty.log", "")
    write_file("bad.log", "\n2027-01-08T09:00:00Z P1 send pay")
    write_file("other.log", "2027-01-08T09:00:00Z P2 note")
    expect run_command("x.log") == refusal(`"x.log": no such file or folder`)
    expect run_command("bad.log") == refusal("bad.log:2: expected: send MESSAGE to MACHINE")
    expect run_command("empty.log") == refusal("the logs have no events")
    expect run_command("bank.log -p P9") == refusal("no log mentions payment P9")
    expect run_command("bank.log bank.log")
      == refusal("two logs are for bank, so begin one with `machine NAME`")
    expect run_command("bank.log other.log")
      == refusal("other.log:1: the logs have payments P1 and P2, so give --payment")
    expect run_command("").exit_code == 2
  })
}

test "an attempt's number that follows a remark is refused" with scenarios {
  in_empty_folder(() => {
    write_file(
      "bank.log",
      """
        2027-01-08T09:00:00Z P send pay to switch EUR 250 attempt=2
        2027-01-08T09:00:01Z P send pay to switch EUR 250 attempt=3
        """,
    )
    write_file("switch.log", "2027-01-08T09:00:01Z P recv pay from bank attempt=2")
    expect run_command("bank.log switch.log --text")
      == refusal("bank.log:1: put attempt=N straight after the machine's name")
  })
}

test "other mentions of an attempt are just remarks" with scenarios {
  in_empty_folder(() => {
    write_file("bank.log", "2027-01-08T09:00:00Z P send pay to switch max_attempt=3")
    write_file(
      "switch.log",
      """
        2027-01-08T09:00:01Z P recv pay from bank attempt=1 header had attempt=1
        2027-01-08T09:00:02Z P note no attempt=2 yet
        """,
    )
    stdout = """
      Payment P

      bank:1    09:00:00Z       send pay to switch max_attempt=3
      switch:1  09:00:01Z       receive pay from bank [sent at bank:1] header had attempt=1
      switch:2  09:00:02Z  +1s  no attempt=2 yet

      """

    expect run_command("bank.log switch.log --text") == CommandResult { stdout }
  })
}

const inner_return = "a carriage return is inside this line, so convert the log's line endings"

test "a log whose lines end in a carriage return alone is refused" with scenarios {
  in_empty_folder(() => {
    (start, line): (Str, Int) =
      each(("2027-01-08T09:00:01Z P note up", 1), ("machine switch\n# export", 2))
    write_file("bank.log", "2027-01-08T09:00:00Z P send pay to switch\n")
    write_file("switch.log", "{start}\r2027-01-08T09:00:02Z P recv pay from bank\r")
    expect run_command("bank.log switch.log --text") == refusal("switch.log:{line}: {inner_return}")
  })
}

test "lines may end in CR LF, and another payment can't make a log incomplete" with scenarios {
  in_empty_folder(() => {
    write_file(
      "bank.log",
      "2027-01-08T09:00:00Z P send pay to switch\r\n"
        + "2027-01-08T09:00:01Z Q recv ok from switch\r\n"
        + "2027-01-08T09:00:02Z P send pay to switch\r\n",
    )
    write_file("switch.log", "# export\r\n2027-01-08T09:00:03Z P recv pay from bank attempt=2\r\n")
    expect run_command("bank.log switch.log --text -p P").stdout == """
      Payment P

      bank:1    09:00:00Z       send pay to switch [lost]
      bank:3    09:00:02Z  +2s  retry pay to switch, attempt 2
      switch:2  09:00:03Z       receive pay from bank [sent at bank:3]

      - pay from bank to switch was sent twice and received once. Lost: attempt 1.

      """
  })
}

test "no other separator ends a line" with scenarios {
  in_empty_folder(() => {
    separator: Str = each("\u{b}", "\u{c}", "\u{85}", "\u{2028}", "\u{2029}")
    note = "2027-01-08T09:00:00Z P note"
    write_file("bank.log", "{note} one{separator}{note} two\n{note} three")
    outcome = run_command("bank.log --text")
    rows = outcome.stdout.lines().filter(row => row.starts_with("bank:"))
    expect rows.map(row => Text(row.cut(' ').0)) == ["bank:1", "bank:2"]
    expect rows[0].ends_with("{note} two")
  })
}

table SampleLine | content: Str                      | is_event: Bool {
  note           | "2027-01-08T09:00:00Z P1 note"    | true
  send           | "2027-01-08T09:00:00Z P1 send pay to switch" | true
  receive        | " 2027-01-08T09:00:00Z P1 recv ok from switch a remark " | true
  other_payment  | "2027-01-08T09:00:00Z P2 note up" | false
  comment        | "# a comment"                     | false
  spaces         | " \t"                             | false
  empty          | ""                                | false
}

table Ending | content: Str {
  lf         | "\n"
  cr_lf      | "\r\n"
  lf_cr      | "\n\r"
  cr         | "\r"
}

test "however its lines end, a log has every event shown, or is refused where two lines join" (
  lines: List<(SampleLine, Ending)>,
) with scenarios {
  var log = "", written_on = Set<Int>(), joined: Int? = none, labels = List<Text>()
  for (line, ending) in lines {
    number = log.count("\n") + 1
    if not line.content.is_blank() and not written_on.add(number) { joined = joined else number }
    if line.is_event { labels.push("bank:{number}") }
    log.add("{line.content}{ending.content}")
  }

  in_empty_folder(() => {
    write_file("switch.log", retry_switch_log)
    write_file("bank.log", log)
    outcome = run_command("bank.log switch.log --text -p P1")
    if joined is some(number) {
      expect outcome == refusal("bank.log:{number}: {inner_return}")
    } else {
      rows = outcome.stdout.lines().filter(row => row.starts_with("bank:"))
      expect outcome.exit_code == 0 and rows.map(row => Text(row.cut(' ').0)) == labels
    }
  })
}
