// These tests run the real main on a simulated machine. So do those in command/, which has a file
// for each other subject, and shares the helpers here.
import file_details
import server/scenarios {
  CommandResult, main_host, read_file, read_file_bytes, run_command, start_command, write_file,
}

pub fn in_empty_folder(scene: fn()) { scenarios.run(main, autostart: false, scene) }

pub fn refusal(message: Str) -> CommandResult {
  CommandResult { exit_code: 2, stderr: "causality: {message}\n" }
}

pub const retry_bank_log = """
  2027-01-08T09:00:00Z P1 send pay to switch
  2027-01-08T09:00:05Z P1 note timed out
  2027-01-08T09:00:05Z P1 send pay to switch
  """

pub const retry_switch_log = "2027-01-08T08:59:58Z P1 recv pay from bank"

// The bank sends twice, and the switch, whose clock is behind, receives once.
pub fn write_retry() {
  write_file("bank.log", retry_bank_log)
  write_file("switch.log", retry_switch_log)
}

// Each of a and b receives what the other only sends afterward.
pub fn write_contradiction() {
  write_file("a", "2027-01-08T09:00:00Z P1 recv m from b\n2027-01-08T09:00:00Z P1 send m to b")
  write_file("b", "2027-01-08T09:00:00Z P1 recv m from a\n2027-01-08T09:00:00Z P1 send m to a")
}

// The bank sends pacs.008 three times and times out, just before the payee is credited.
pub fn write_late_credit() {
  write_file(
    "bank.log",
    """
      2027-01-08T09:00:00.000Z P9 send pacs.008 to switch
      2027-01-08T09:00:05.000Z P9 send pacs.008 to switch
      2027-01-08T09:00:10.000Z P9 send pacs.008 to switch
      2027-01-08T09:00:15.000Z P9 note timeout
      2027-01-08T09:00:15.010Z P9 send camt.056 to switch
      2027-01-08T09:00:16.000Z P9 recv pacs.002 from switch ACSC
      2027-01-08T09:00:16.100Z P9 recv pacs.002 from switch RJCT duplicate
      """,
  )
  write_file(
    "switch.log",
    """
      2027-01-08T08:59:58.050Z P9 recv pacs.008 from bank
      2027-01-08T08:59:58.060Z P9 send pacs.008 to payee
      2027-01-08T09:00:03.050Z P9 recv pacs.008 from bank
      2027-01-08T09:00:03.060Z P9 send pacs.002 to bank RJCT duplicate
      2027-01-08T09:00:13.050Z P9 recv camt.056 from bank
      2027-01-08T09:00:13.800Z P9 recv pacs.002 from payee ACSC
      2027-01-08T09:00:13.900Z P9 send pacs.002 to bank ACSC
      """,
  )
  write_file(
    "payee.log",
    """
      2027-01-08T10:00:01.100+01:00 P9 recv pacs.008 from switch
      2027-01-08T10:00:16.700+01:00 P9 note credited after sanctions check
      2027-01-08T10:00:16.750+01:00 P9 send pacs.002 to switch ACSC
      """,
  )
}

test "marks what bears on the selected event" with scenarios {
  in_empty_folder(() => {
    write_retry()
    lines = run_command("--text bank.log switch.log --select switch:1").stdout
      .lines()
      .map(line => Text(line))
    expect lines[2..6].map(line => Text(line[..9]))
      == ["*  bank:1", "?  bank:2", "?  bank:3", ">  switch"]
    expect run_command("bank.log -s bank:4") == refusal("payment P1 has no event at bank:4")
  })
}

test "prints the chart, or saves it, but never over a log" with scenarios {
  in_empty_folder(() => {
    write_retry()
    printed = run_command("bank.log switch.log").stdout
    expect printed.starts_with("<svg ")
    expect run_command("bank.log switch.log -o chart.svg") == CommandResult {}
    expect read_file("chart.svg") == printed
    expect run_command("bank.log -o ./bank.log")
      == refusal("--out would overwrite the log bank.log")
    expect run_command("bank.log switch.log -o switch.log")
      == refusal("--out would overwrite the log switch.log")
    expect read_file("bank.log") == retry_bank_log and read_file("switch.log") == retry_switch_log
    expect run_command("bank.log -o no/chart.svg").exit_code == 3
  })
}

fn expect_failed_write(outcome: CommandResult) {
  expect outcome.exit_code == 3 and outcome.stdout == ""
  expect outcome.stderr.starts_with("causality: couldn't write the output: ")
}

test "an --out that's too long a name, or a loop of links, ends with 3" with scenarios {
  in_empty_folder(() => {
    write_retry()
    file_details.make_symlink("loop", "loop")
    out: Text = each("x".repeat(300) + ".svg", "loop")
    expect_failed_write(run_command("bank.log -o {out}"))
  })
}

test "any unusable path ends with 3 as --out and 2 as a log, and the logs' faults come first"
    with scenarios {
  in_empty_folder(() => {
    write_retry()
    file_details.make_symlink("ping", "pong")
    file_details.make_symlink("pong", "ping")
    file_details.make_symlink("nowhere/chart.svg", "dangling")
    write_file("forbidden", "")
    main_host().edit_disk(disk => { disk.denied = ["forbidden"] })
    write_contradiction()

    start: Text = each("x".repeat(300), "ping", "dangling", "forbidden", "no/such", "bank.log/x")
    path = start + each("", "/chart.svg", "/../bank.log")
    expect_failed_write(run_command("bank.log switch.log -o {path}"))
    expect run_command("a b -o {path}").exit_code == 1
    expect run_command("x.log -o {path}") == refusal(`"x.log": no such file or folder`)
    expect run_command("bank.log {path}").exit_code == 2
    expect run_command("bank.log {path} -o chart.svg").exit_code == 2
    expect run_command("bank.log {path} -o {path}").exit_code == 2
    expect run_command("{path} bank.log -o bank.log").exit_code == 2
    expect read_file("bank.log") == retry_bank_log
  })
}

test "an --out that's a link to a log is refused" with scenarios {
  in_empty_folder(() => {
    write_retry()
    file_details.make_symlink("switch.log", "link")
    expect run_command("bank.log switch.log -o link")
      == refusal("--out would overwrite the log switch.log")
    expect read_file("switch.log") == retry_switch_log
  })
}

test "-o *.log keeps the first log" with scenarios {
  in_empty_folder(() => {
    log = "# exported for the incident\n\n2027-01-08T09:00:00Z P send pay to switch\n"
    write_file("bank.log", log)
    write_file("switch.log", "2027-01-08T09:00:01Z P recv pay from bank\n")
    expect run_command("-o bank.log switch.log")
      == refusal("--out would overwrite the log bank.log")
    expect read_file("bank.log") == log
    expect run_command("bank.log switch.log --text").stdout == """
      Payment P

      bank:3    09:00:00Z    send pay to switch
      switch:1  09:00:01Z    receive pay from bank [sent at bank:3]

      """
  })
}

// Lines that can come before a log's first word. A ~ stands for a byte that isn't UTF-8.
table Preamble | content: Str {
  empty        | "\n"
  blank        | " \t\u{c}\r\n"
  comment      | "#machine a\n"
  indented     | "\t# caf~\r\n"
}

table Opening | content: Str                         | is_log: Bool {
  event       | "2027-01-08T09:00:00Z P note"        | true
  indented    | " \t2027-01-08t10:00:00.5+01:00\tP"  | true
  leap_second | "2016-12-31T23:59:60Z\r\n"           | true
  damaged     | "2027-01-08T09:00:00Z ~\rsent"       | true
  named       | "machine payee"                      | true
  nameless    | "machine"                            | true
  nothing     | ""                                   | false
  chart       | "<svg>\n2027-01-08T09:00:00Z P note" | false
  report      | "Payment machine"                    | false
  longer_word | "machines"                           | false
  date        | "2027-01-08 09:00:00Z P note"        | false
  no_such_day | "2027-02-30T09:00:00Z P note"        | false
  spreadsheet | "2027-01-08T09:00:00Z,P,note"        | false
  binary      | "~ machine"                          | false
}

test "--out replaces a file unless it begins like a log" (
  has_mark: Bool,
  preamble: List<Preamble>,
  opening: Opening,
  is_linked: Bool,
) with scenarios {
  mark = if has_mark { "\u{feff}" } else { "" }
  text = "{mark}{preamble.map(line => line.content).join("")}{opening.content}"
  content: List<u8> = text.bytes.map(byte => if byte == '~' { 0xe9 } else { byte })
  in_empty_folder(() => {
    write_retry()
    write_file("old", content)
    file_details.make_symlink("old", "link")
    out = if is_linked { "link" } else { "old" }
    outcome = run_command("bank.log --text -o {out}")
    if opening.is_log {
      expect outcome == refusal("--out would overwrite the log {out}")
      expect run_command("missing.log -o {out}") == outcome
      expect read_file_bytes("old") == content
    } else {
      expect outcome == CommandResult {}
      expect read_file("old") == run_command("bank.log --text").stdout
    }
  })
}

test "an --out that can't be read is kept, since it may be a log" with scenarios {
  in_empty_folder(() => {
    write_retry()
    file_details.chmod("switch.log", 0o200)
    expect_failed_write(run_command("bank.log -o switch.log"))
    expect run_command("x.log -o switch.log") == refusal(`"x.log": no such file or folder`)
    file_details.chmod("switch.log", 0o600)
    expect read_file("switch.log") == retry_switch_log
  })
}

test "the chart opens with a shade only if an event is selected" with scenarios {
  in_empty_folder(() => {
    write_retry()
    unshaded = `<g class="initial"></g>`
    expect run_command("bank.log switch.log").stdout.contains(unshaded)
    expect not run_command("bank.log switch.log -s switch:1").stdout.contains(unshaded)
  })
}

test "a reader that goes away ends the tool with 141" with scenarios {
  in_empty_folder(() => {
    write_retry()
    process = start_command("bank.log")
    process.close_output()
    expect process.wait_for_exit(1m) == 141
  })
}
