// Printing and saving the result, but never over a log (rule 8 of NOTES.md).
import file_details
import server/scenarios {
  CommandResult, main_host, read_file, read_file_bytes, run_command, start_command, write_file,
}
import /src/main {
  in_empty_folder, refusal, retry_bank_log, retry_switch_log, write_contradiction, write_retry,
}

test "prints the chart, or saves it, but never over a log" with scenarios {
  in_empty_folder(() => {
    write_retry()
    printed = run_command("bank.log switch.log").stdout
    expect printed.starts_with("<svg ")
    expect run_command("bank.log switch.log -o chart.svg") == CommandResult {}
    expect read_file("chart.svg") == printed
    expect run_command("bank.log -o ./bank.log")
      == refusal("--out would overwrite the log bank.log")
    expect run_command("bank.log switch.log -o switch.log")
      == refusal("--out would overwrite the log switch.log")
    expect read_file("bank.log") == retry_bank_log and read_file("switch.log") == retry_switch_log
    expect run_command("bank.log -o no/chart.svg").exit_code == 3
  })
}

fn expect_failed_write(outcome: CommandResult) {
  expect outcome.exit_code == 3 and outcome.stdout == ""
  expect outcome.stderr.starts_with("causality: couldn't write the output: ")
}

test "an --out that's too long a name, or a loop of links, ends with 3" with scenarios {
  in_empty_folder(() => {
    write_retry()
    file_details.make_symlink("loop", "loop")
    out: Text = each("x".repeat(300) + ".svg", "loop")
    expect_failed_write(run_command("bank.log -o {out}"))
  })
}

test "any unusable path ends with 3 as --out and 2 as a log, and the logs' faults come first"
    with scenarios {
  in_empty_folder(() => {
    write_retry()
    file_details.make_symlink("ping", "pong")
    file_details.make_symlink("pong", "ping")
    file_details.make_symlink("nowhere/chart.svg", "dangling")
    write_file("forbidden", "")
    main_host().edit_disk(disk => { disk.denied = ["forbidden"] })
    write_contradiction()

    start: Text = each("x".repeat(300), "ping", "dangling", "forbidden", "no/such", "bank.log/x")
    path = start + each("", "/chart.svg", "/../bank.log")
    expect_failed_write(run_command("bank.log switch.log -o {path}"))
    expect run_command("a b -o {path}").exit_code == 1
    expect run_command("x.log -o {path}") == refusal(`"x.log": no such file or folder`)
    expect run_command("bank.log {path}").exit_code == 2
    expect run_command("bank.log {path} -o chart.svg").exit_code == 2
    expect run_command("bank.log {path} -o {path}").exit_code == 2
    expect run_command("{path} bank.log -o bank.log").exit_code == 2
    expect read_file("bank.log") == retry_bank_log
  })
}

test "an --out that's a link to a log is refused" with scenarios {
  in_empty_folder(() => {
    write_retry()
    file_details.make_symlink("switch.log", "link")
    expect run_command("bank.log switch.log -o link")
      == refusal("--out would overwrite the log switch.log")
    expect read_file("switch.log") == retry_switch_log
  })
}

test "-o *.log keeps the first log" with scenarios {
  in_empty_folder(() => {
    log = "# exported for the incident\n\n2027-01-08T09:00:00Z P send pay to switch\n"
    write_file("bank.log", log)
    write_file("switch.log", "2027-01-08T09:00:01Z P recv pay from bank\n")
    expect run_command("-o bank.log switch.log")
      == refusal("--out would overwrite the log bank.log")
    expect read_file("bank.log") == log
    expect run_command("bank.log switch.log --text").stdout == """
      Payment P

      bank:3    09:00:00Z    send pay to switch
      switch:1  09:00:01Z    receive pay from bank [sent at bank:3]

      """
  })
}

// Lines that can come before a log's first word. A ~ stands for a byte that isn't UTF-8.
table Preamble | content: Str {
  empty        | "\n"
  blank        | " \t\u{c}\r\n"
  comment      | "#machine a\n"
  indented     | "\t# caf~\r\n"
}

table Opening | content: Str                         | is_log: Bool {
  event       | "2027-01-08T09:00:00Z P note"        | true
  indented    | " \t2027-01-08t10:00:00.5+01:00\tP"  | true
  leap_second | "2016-12-31T23:59:60Z\r\n"           | true
  damaged     | "2027-01-08T09:00:00Z ~\rsent"       | true
  named       | "machine payee"                      | true
  nameless    | "machine"                            | true
  nothing     | ""                                   | false
  chart       | "<svg>\n2027-01-08T09:00:00Z P note" | false
  report      | "Payment machine"                    | false
  longer_word | "machines"                           | false
  date        | "2027-01-08 09:00:00Z P note"        | false
  no_such_day | "2027-02-30T09:00:00Z P note"        | false
  spreadsheet | "2027-01-08T09:00:00Z,P,note"        | false
  binary      | "~ machine"                          | false
}

test "--out replaces a file unless it begins like a log" (
  has_mark: Bool,
  preamble: List<Preamble>,
  opening: Opening,
  is_linked: Bool,
) with scenarios {
  mark = if has_mark { "\u{feff}" } else { "" }
  text = "{mark}{preamble.map(line => line.content).join("")}{opening.content}"
  content: List<u8> = text.bytes.map(byte => if byte == '~' { 0xe9 } else { byte })
  in_empty_folder(() => {
    write_retry()
    write_file("old", content)
    file_details.make_symlink("old", "link")
    out = if is_linked { "link" } else { "old" }
    outcome = run_command("bank.log --text -o {out}")
    if opening.is_log {
      expect outcome == refusal("--out would overwrite the log {out}")
      expect run_command("missing.log -o {out}") == outcome
      expect read_file_bytes("old") == content
    } else {
      expect outcome == CommandResult {}
      expect read_file("old") == run_command("bank.log --text").stdout
    }
  })
}

test "an --out that can't be read is kept, since it may be a log" with scenarios {
  in_empty_folder(() => {
    write_retry()
    file_details.chmod("switch.log", 0o200)
    expect_failed_write(run_command("bank.log -o switch.log"))
    expect run_command("x.log -o switch.log") == refusal(`"x.log": no such file or folder`)
    file_details.chmod("switch.log", 0o600)
    expect read_file("switch.log") == retry_switch_log
  })
}

test "a reader that goes away ends the tool with 141" with scenarios {
  in_empty_folder(() => {
    write_retry()
    process = start_command("bank.log")
    process.close_output()
    expect process.wait_for_exit(1m) == 141
  })
}
