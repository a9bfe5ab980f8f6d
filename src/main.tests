// These tests run the real main on a simulated machine. So do those in command/, which has a file
// for each other subject, and shares the helpers here.
import file_details
import server/scenarios {
  CommandResult, main_host, read_file, read_file_bytes, run_command, start_command, write_file,
}

pub fn in_empty_folder(scene: fn()) { scenarios.run(main, autostart: false, scene) }

pub fn refusal(message: Str) -> CommandResult {
  CommandResult { exit_code: 2, stderr: "causality: {message}\n" }
}

pub const retry_bank_log = """
  2027-01-08T09:00:00Z P1 send pay to switch
  2027-01-08T09:00:05Z P1 note timed out
  2027-01-08T09:00:05Z P1 send pay to switch
  """

pub const retry_switch_log = "2027-01-08T08:59:58Z P1 recv pay from bank"

// The bank sends twice, and the switch, whose clock is behind, receives once.
pub fn write_retry() {
  write_file("bank.log", retry_bank_log)
  write_file("switch.log", retry_switch_log)
}

// Each of a and b receives what the other only sends afterward.
pub fn write_contradiction() {
  write_file("a", "2027-01-08T09:00:00Z P1 recv m from b\n2027-01-08T09:00:00Z P1 send m to b")
  write_file("b", "2027-01-08T09:00:00Z P1 recv m from a\n2027-01-08T09:00:00Z P1 send m to a")
}

// The bank sends pacs.008 three times and times out, just before the payee is credited.
pub fn write_late_credit() {
  write_file(
    "bank.log",
    """
      2027-01-08T09:00:00.000Z P9 send pacs.008 to switch
      2027-01-08T09:00:05.000Z P9 send pacs.008 to switch
      2027-01-08T09:00:10.000Z P9 send pacs.008 to switch
      2027-01-08T09:00:15.000Z P9 note timeout
      2027-01-08T09:00:15.010Z P9 send camt.056 to switch
      2027-01-08T09:00:16.000Z P9 recv pacs.002 from switch ACSC
      2027-01-08T09:00:16.100Z P9 recv pacs.002 from switch RJCT duplicate
      """,
  )
  write_file(
    "switch.log",
    """
      2027-01-08T08:59:58.050Z P9 recv pacs.008 from bank
      2027-01-08T08:59:58.060Z P9 send pacs.008 to payee
      2027-01-08T09:00:03.050Z P9 recv pacs.008 from bank
      2027-01-08T09:00:03.060Z P9 send pacs.002 to bank RJCT duplicate
      2027-01-08T09:00:13.050Z P9 recv camt.056 from bank
      2027-01-08T09:00:13.800Z P9 recv pacs.002 from payee ACSC
      2027-01-08T09:00:13.900Z P9 send pacs.002 to bank ACSC
      """,
  )
  write_file(
    "payee.log",
    """
      2027-01-08T10:00:01.100+01:00 P9 recv pacs.008 from switch
      2027-01-08T10:00:16.700+01:00 P9 note credited after sanctions check
      2027-01-08T10:00:16.750+01:00 P9 send pacs.002 to switch ACSC
      """,
  )
}

test "marks what bears on the selected event" with scenarios {
  in_empty_folder(() => {
    write_retry()
    lines = run_command("--text bank.log switch.log --select switch:1").stdout
      .lines()
      .map(line => Text(line))
    expect lines[2..6].map(line => Text(line[..9]))
      == ["*  bank:1", "?  bank:2", "?  bank:3", ">  switch"]
    expect run_command("bank.log -s bank:4") == refusal("payment P1 has no event at bank:4")
  })
}

test "ranges are exact to the nanosecond, over all the years that a stamp can have" with scenarios {
  in_empty_folder(() => {
    write_file("a", "0000-01-01T00:00:00.000000001Z P note\n9999-12-31T23:59:59.999999999Z P note")
    write_file("b", "2027-01-08T09:00:00.000000002Z P note\n2027-01-08T09:00:00.000000001Z P note")
    expect run_command("a b --text --zero a:2").stdout.contains(" T-315569519999.999999998s")
    expect run_command("a b --text --zero b:1").stdout
      .ends_with("- The clock of b isn't used, since it went back.\n")
  })
}

test "a leap second counts in gaps and times" with scenarios {
  in_empty_folder(() => {
    write_file(
      "a.log",
      """
        2016-12-31T23:59:59.9Z P send pay to b
        2016-12-31T23:59:60.5Z P note waiting
        2017-01-01T00:00:00.7Z P recv ok from b
        """,
    )
    stdout = """
      Payment P

      a:1  23:59:59.9Z          T+0s     send pay to b [receiver has no log]
      a:2  23:59:60.5Z  +600ms  T+600ms  waiting
      a:3  00:00:00.7Z  +1.2s   T+1.8s   receive ok from b [send isn't logged]

      - There's no log for b, so nothing that it did is known.
      - T is the time of a:1. Ranges assume that the clocks ran steadily.

      """

    expect run_command("a.log --text --zero a:1") == CommandResult { stdout }
  })
}

test "a leap second that one machine stamps counts on every clock" with scenarios {
  in_empty_folder(() => {
    write_file(
      "bank.log",
      """
        2016-12-31T23:59:59.5Z P send pay to switch
        2017-01-01T00:00:00.4Z P recv ok from switch
        """,
    )
    write_file(
      "switch.log",
      """
        2017-01-01T00:59:60.8+01:00 P recv pay from bank
        2017-01-01T01:00:00.2+01:00 P send ok to bank
        """,
    )
    stdout = """
      Payment P

      bank:1    23:59:59.5Z               T+0s               send pay to switch
      switch:1  00:59:60.8+01:00          T+0s to T+1.5s     receive pay from bank [sent at bank:1] (took 0s to 1.5s)
      switch:2  01:00:00.2+01:00  +400ms  T+400ms to T+1.9s  send ok to bank
      bank:2    00:00:00.4Z       +1.9s   T+1.9s             receive ok from switch [sent at switch:2] (took 0s to 1.5s)

      - T is the time of bank:1. Ranges assume that the clocks ran steadily.
      - The clock of switch minus that of bank is -200ms to 1.3s.

      """

    expect run_command("bank.log switch.log --text --zero bank:1") == CommandResult { stdout }
  })
}

test "prints the chart, or saves it, but never over a log" with scenarios {
  in_empty_folder(() => {
    write_retry()
    printed = run_command("bank.log switch.log").stdout
    expect printed.starts_with("<svg ")
    expect run_command("bank.log switch.log -o chart.svg") == CommandResult {}
    expect read_file("chart.svg") == printed
    expect run_command("bank.log -o ./bank.log")
      == refusal("--out would overwrite the log bank.log")
    expect run_command("bank.log switch.log -o switch.log")
      == refusal("--out would overwrite the log switch.log")
    expect read_file("bank.log") == retry_bank_log and read_file("switch.log") == retry_switch_log
    expect run_command("bank.log -o no/chart.svg").exit_code == 3
  })
}

fn expect_failed_write(outcome: CommandResult) {
  expect outcome.exit_code == 3 and outcome.stdout == ""
  expect outcome.stderr.starts_with("causality: couldn't write the output: ")
}

test "an --out that's too long a name, or a loop of links, ends with 3" with scenarios {
  in_empty_folder(() => {
    write_retry()
    file_details.make_symlink("loop", "loop")
    out: Text = each("x".repeat(300) + ".svg", "loop")
    expect_failed_write(run_command("bank.log -o {out}"))
  })
}

test "any unusable path ends with 3 as --out and 2 as a log, and the logs' faults come first"
    with scenarios {
  in_empty_folder(() => {
    write_retry()
    file_details.make_symlink("ping", "pong")
    file_details.make_symlink("pong", "ping")
    file_details.make_symlink("nowhere/chart.svg", "dangling")
    write_file("forbidden", "")
    main_host().edit_disk(disk => { disk.denied = ["forbidden"] })
    write_contradiction()

    start: Text = each("x".repeat(300), "ping", "dangling", "forbidden", "no/such", "bank.log/x")
    path = start + each("", "/chart.svg", "/../bank.log")
    expect_failed_write(run_command("bank.log switch.log -o {path}"))
    expect run_command("a b -o {path}").exit_code == 1
    expect run_command("x.log -o {path}") == refusal(`"x.log": no such file or folder`)
    expect run_command("bank.log {path}").exit_code == 2
    expect run_command("bank.log {path} -o chart.svg").exit_code == 2
    expect run_command("bank.log {path} -o {path}").exit_code == 2
    expect run_command("{path} bank.log -o bank.log").exit_code == 2
    expect read_file("bank.log") == retry_bank_log
  })
}

test "an --out that's a link to a log is refused" with scenarios {
  in_empty_folder(() => {
    write_retry()
    file_details.make_symlink("switch.log", "link")
    expect run_command("bank.log switch.log -o link")
      == refusal("--out would overwrite the log switch.log")
    expect read_file("switch.log") == retry_switch_log
  })
}

test "-o *.log keeps the first log" with scenarios {
  in_empty_folder(() => {
    log = "# exported for the incident\n\n2027-01-08T09:00:00Z P send pay to switch\n"
    write_file("bank.log", log)
    write_file("switch.log", "2027-01-08T09:00:01Z P recv pay from bank\n")
    expect run_command("-o bank.log switch.log")
      == refusal("--out would overwrite the log bank.log")
    expect read_file("bank.log") == log
    expect run_command("bank.log switch.log --text").stdout == """
      Payment P

      bank:3    09:00:00Z    send pay to switch
      switch:1  09:00:01Z    receive pay from bank [sent at bank:3]

      """
  })
}

// Lines that can come before a log's first word. A ~ stands for a byte that isn't UTF-8.
table Preamble | content: Str {
  empty        | "\n"
  blank        | " \t\u{c}\r\n"
  comment      | "#machine a\n"
  indented     | "\t# caf~\r\n"
}

table Opening | content: Str                         | is_log: Bool {
  event       | "2027-01-08T09:00:00Z P note"        | true
  indented    | " \t2027-01-08t10:00:00.5+01:00\tP"  | true
  leap_second | "2016-12-31T23:59:60Z\r\n"           | true
  damaged     | "2027-01-08T09:00:00Z ~\rsent"       | true
  named       | "machine payee"                      | true
  nameless    | "machine"                            | true
  nothing     | ""                                   | false
  chart       | "<svg>\n2027-01-08T09:00:00Z P note" | false
  report      | "Payment machine"                    | false
  longer_word | "machines"                           | false
  date        | "2027-01-08 09:00:00Z P note"        | false
  no_such_day | "2027-02-30T09:00:00Z P note"        | false
  spreadsheet | "2027-01-08T09:00:00Z,P,note"        | false
  binary      | "~ machine"                          | false
}

test "--out replaces a file unless it begins like a log" (
  has_mark: Bool,
  preamble: List<Preamble>,
  opening: Opening,
  is_linked: Bool,
) with scenarios {
  mark = if has_mark { "\u{feff}" } else { "" }
  text = "{mark}{preamble.map(line => line.content).join("")}{opening.content}"
  content: List<u8> = text.bytes.map(byte => if byte == '~' { 0xe9 } else { byte })
  in_empty_folder(() => {
    write_retry()
    write_file("old", content)
    file_details.make_symlink("old", "link")
    out = if is_linked { "link" } else { "old" }
    outcome = run_command("bank.log --text -o {out}")
    if opening.is_log {
      expect outcome == refusal("--out would overwrite the log {out}")
      expect run_command("missing.log -o {out}") == outcome
      expect read_file_bytes("old") == content
    } else {
      expect outcome == CommandResult {}
      expect read_file("old") == run_command("bank.log --text").stdout
    }
  })
}

test "an --out that can't be read is kept, since it may be a log" with scenarios {
  in_empty_folder(() => {
    write_retry()
    file_details.chmod("switch.log", 0o200)
    expect_failed_write(run_command("bank.log -o switch.log"))
    expect run_command("x.log -o switch.log") == refusal(`"x.log": no such file or folder`)
    file_details.chmod("switch.log", 0o600)
    expect read_file("switch.log") == retry_switch_log
  })
}

test "the chart opens with a shade only if an event is selected" with scenarios {
  in_empty_folder(() => {
    write_retry()
    unshaded = `<g class="initial"></g>`
    expect run_command("bank.log switch.log").stdout.contains(unshaded)
    expect not run_command("bank.log switch.log -s switch:1").stdout.contains(unshaded)
  })
}

test "logs that can't be used are refused, with the reason" with scenarios {
  in_empty_folder(() => {
    write_retry()
    write_file("empty.log", "")
    write_file("bad.log", "\n2027-01-08T09:00:00Z P1 send pay")
    write_file("other.log", "2027-01-08T09:00:00Z P2 note")
    expect run_command("x.log") == refusal(`"x.log": no such file or folder`)
    expect run_command("bad.log") == refusal("bad.log:2: expected: send MESSAGE to MACHINE")
    expect run_command("empty.log") == refusal("the logs have no events")
    expect run_command("bank.log -p P9") == refusal("no log mentions payment P9")
    expect run_command("bank.log bank.log")
      == refusal("two logs are for bank, so begin one with `machine NAME`")
    expect run_command("bank.log other.log")
      == refusal("other.log:1: the logs have payments P1 and P2, so give --payment")
    expect run_command("").exit_code == 2
  })
}

test "an attempt's number that follows a remark is refused" with scenarios {
  in_empty_folder(() => {
    write_file(
      "bank.log",
      """
        2027-01-08T09:00:00Z P send pay to switch EUR 250 attempt=2
        2027-01-08T09:00:01Z P send pay to switch EUR 250 attempt=3
        """,
    )
    write_file("switch.log", "2027-01-08T09:00:01Z P recv pay from bank attempt=2")
    expect run_command("bank.log switch.log --text")
      == refusal("bank.log:1: put attempt=N straight after the machine's name")
  })
}

test "other mentions of an attempt are just remarks" with scenarios {
  in_empty_folder(() => {
    write_file("bank.log", "2027-01-08T09:00:00Z P send pay to switch max_attempt=3")
    write_file(
      "switch.log",
      """
        2027-01-08T09:00:01Z P recv pay from bank attempt=1 header had attempt=1
        2027-01-08T09:00:02Z P note no attempt=2 yet
        """,
    )
    stdout = """
      Payment P

      bank:1    09:00:00Z       send pay to switch max_attempt=3
      switch:1  09:00:01Z       receive pay from bank [sent at bank:1] header had attempt=1
      switch:2  09:00:02Z  +1s  no attempt=2 yet

      """

    expect run_command("bank.log switch.log --text") == CommandResult { stdout }
  })
}

const inner_return = "a carriage return is inside this line, so convert the log's line endings"

test "a log whose lines end in a carriage return alone is refused" with scenarios {
  in_empty_folder(() => {
    (start, line): (Str, Int) =
      each(("2027-01-08T09:00:01Z P note up", 1), ("machine switch\n# export", 2))
    write_file("bank.log", "2027-01-08T09:00:00Z P send pay to switch\n")
    write_file("switch.log", "{start}\r2027-01-08T09:00:02Z P recv pay from bank\r")
    expect run_command("bank.log switch.log --text") == refusal("switch.log:{line}: {inner_return}")
  })
}

test "lines may end in CR LF, and another payment can't make a log incomplete" with scenarios {
  in_empty_folder(() => {
    write_file(
      "bank.log",
      "2027-01-08T09:00:00Z P send pay to switch\r\n"
        + "2027-01-08T09:00:01Z Q recv ok from switch\r\n"
        + "2027-01-08T09:00:02Z P send pay to switch\r\n",
    )
    write_file("switch.log", "# export\r\n2027-01-08T09:00:03Z P recv pay from bank attempt=2\r\n")
    expect run_command("bank.log switch.log --text -p P").stdout == """
      Payment P

      bank:1    09:00:00Z       send pay to switch [lost]
      bank:3    09:00:02Z  +2s  retry pay to switch, attempt 2
      switch:2  09:00:03Z       receive pay from bank [sent at bank:3]

      - pay from bank to switch was sent twice and received once. Lost: attempt 1.

      """
  })
}

test "no other separator ends a line" with scenarios {
  in_empty_folder(() => {
    separator: Str = each("\u{b}", "\u{c}", "\u{85}", "\u{2028}", "\u{2029}")
    note = "2027-01-08T09:00:00Z P note"
    write_file("bank.log", "{note} one{separator}{note} two\n{note} three")
    outcome = run_command("bank.log --text")
    rows = outcome.stdout.lines().filter(row => row.starts_with("bank:"))
    expect rows.map(row => Text(row.cut(' ').0)) == ["bank:1", "bank:2"]
    expect rows[0].ends_with("{note} two")
  })
}

table SampleLine | content: Str                      | is_event: Bool {
  note           | "2027-01-08T09:00:00Z P1 note"    | true
  send           | "2027-01-08T09:00:00Z P1 send pay to switch" | true
  receive        | " 2027-01-08T09:00:00Z P1 recv ok from switch a remark " | true
  other_payment  | "2027-01-08T09:00:00Z P2 note up" | false
  comment        | "# a comment"                     | false
  spaces         | " \t"                             | false
  empty          | ""                                | false
}

table Ending | content: Str {
  lf         | "\n"
  cr_lf      | "\r\n"
  lf_cr      | "\n\r"
  cr         | "\r"
}

test "however its lines end, a log has every event shown, or is refused where two lines join" (
  lines: List<(SampleLine, Ending)>,
) with scenarios {
  var log = "", written_on = Set<Int>(), joined: Int? = none, labels = List<Text>()
  for (line, ending) in lines {
    number = log.count("\n") + 1
    if not line.content.is_blank() and not written_on.add(number) { joined = joined else number }
    if line.is_event { labels.push("bank:{number}") }
    log.add("{line.content}{ending.content}")
  }

  in_empty_folder(() => {
    write_file("switch.log", retry_switch_log)
    write_file("bank.log", log)
    outcome = run_command("bank.log switch.log --text -p P1")
    if joined is some(number) {
      expect outcome == refusal("bank.log:{number}: {inner_return}")
    } else {
      rows = outcome.stdout.lines().filter(row => row.starts_with("bank:"))
      expect outcome.exit_code == 0 and rows.map(row => Text(row.cut(' ').0)) == labels
    }
  })
}

test "a reader that goes away ends the tool with 141" with scenarios {
  in_empty_folder(() => {
    write_retry()
    process = start_command("bank.log")
    process.close_output()
    expect process.wait_for_exit(1m) == 141
  })
}

test "gaps count whole microseconds, and ranges nanoseconds" with scenarios {
  in_empty_folder(() => {
    write_file(
      "a.log",
      """
        2027-01-08T09:00:00.000000900Z P note start
        2027-01-08T09:00:00.001001100Z P note end
        """,
    )
    write_file(
      "b.log",
      """
        2027-01-08T09:00:00.000000002Z P note start
        2027-01-08T09:00:00.000000001Z P note end
        """,
    )
    stdout = """
      Payment P

      a:1  09:00:00.000000900Z            T+0s        start
      a:2  09:00:00.001001100Z  +1.001ms  T+1.0002ms  end
      b:1  09:00:00.000000002Z            unknown     start
      b:2  09:00:00.000000001Z  +0s       unknown     end

      - T is the time of a:1. Ranges assume that the clocks ran steadily.
      - The clock of b isn't used, since it went back.

      """

    expect run_command("a.log b.log --text --zero a:1") == CommandResult { stdout }
  })
}

test "a leap second that only another payment stamps doesn't count" with scenarios {
  in_empty_folder(() => {
    write_file(
      "a.log",
      """
        2016-12-31T23:59:59.9Z P note start
        2016-12-31T23:59:60.5Z Q note other
        2017-01-01T00:00:00.7Z P note end
        """,
    )
    stdout = """
      Payment P

      a:1  23:59:59.9Z          T+0s     start
      a:3  00:00:00.7Z  +800ms  T+800ms  end

      - T is the time of a:1. Ranges assume that the clocks ran steadily.

      """

    expect run_command("a.log --text -p P --zero a:1") == CommandResult { stdout }
  })
}
