// These tests run the real main on a simulated machine.
import server/scenarios { CommandResult, run_command, start_command, write_file }

const bank = """
  2027-01-08T09:00:00Z P1 send pay to switch
  2027-01-08T09:00:05Z P1 note timed out
  2027-01-08T09:00:05Z P1 send pay to switch
  """

const switch = "2027-01-08T08:59:58Z P1 recv pay from bank"

fn with_logs(scene: fn()) {
  scenarios.run(main, autostart: false, files: [("bank.log", bank), ("switch.log", switch)], scene)
}

fn refusal(message: Str) -> CommandResult {
  CommandResult { exit_code: 2, stderr: "causality: {message}\n" }
}

test "lists the events" with scenarios {
  with_logs(() => {
    expect run_command("bank.log switch.log").stdout == "bank:1\nbank:2\nbank:3\nswitch:1\n"
  })
}

test "logs that can't be used are refused, with the reason" with scenarios {
  with_logs(() => {
    write_file("empty.log", "")
    write_file("bad.log", "\n2027-01-08T09:00:00Z P1 send pay")
    write_file("other.log", "2027-01-08T09:00:00Z P2 note")
    expect run_command("x.log") == refusal(`"x.log": no such file or folder`)
    expect run_command("bad.log") == refusal("bad.log:2: expected: send MESSAGE to MACHINE")
    expect run_command("empty.log") == refusal("the logs have no events")
    expect run_command("bank.log -p P9") == refusal("no log mentions payment P9")
    expect run_command("bank.log bank.log")
      == refusal("two logs are for bank, so begin one with `machine NAME`")
    expect run_command("bank.log other.log")
      == refusal("other.log:1: the logs have payments P1 and P2, so give --payment")
    expect run_command("").exit_code == 2
  })
}

test "a reader that goes away ends the tool with 141" with scenarios {
  with_logs(() => {
    process = start_command("bank.log")
    process.close_output()
    expect process.wait_for_exit(1m) == 141
  })
}
