// Helpers and sample logs for the tests in command/, which run the real main on a simulated
// machine.
import server/scenarios { CommandResult, write_file }

pub fn in_empty_folder(scene: fn()) { scenarios.run(main, autostart: false, scene) }

pub fn refusal(message: Str) -> CommandResult {
  CommandResult { exit_code: 2, stderr: "causality: {message}\n" }
}

pub const retry_bank_log = """
  2027-01-08T09:00:00Z P1 send pay to switch
  2027-01-08T09:00:05Z P1 note timed out
  2027-01-08T09:00:05Z P1 send pay to switch
  """

pub const retry_switch_log = "2027-01-08T08:59:58Z P1 recv pay from bank"

// The bank sends twice, and the switch, whose clock is behind, receives once.
pub fn write_retry() {
  write_file("bank.log", retry_bank_log)
  write_file("switch.log", retry_switch_log)
}

// Each of a and b receives what the other only sends afterward.
pub fn write_contradiction() {
  write_file("a", "2027-01-08T09:00:00Z P1 recv m from b\n2027-01-08T09:00:00Z P1 send m to b")
  write_file("b", "2027-01-08T09:00:00Z P1 recv m from a\n2027-01-08T09:00:00Z P1 send m to a")
}

// The bank sends pacs.008 three times and times out, just before the payee is credited.
pub fn write_late_credit() {
  write_file(
    "bank.log",
    """
      2027-01-08T09:00:00.000Z P9 send pacs.008 to switch
      2027-01-08T09:00:05.000Z P9 send pacs.008 to switch
      2027-01-08T09:00:10.000Z P9 send pacs.008 to switch
      2027-01-08T09:00:15.000Z P9 note timeout
      2027-01-08T09:00:15.010Z P9 send camt.056 to switch
      2027-01-08T09:00:16.000Z P9 recv pacs.002 from switch ACSC
      2027-01-08T09:00:16.100Z P9 recv pacs.002 from switch RJCT duplicate
      """,
  )
  write_file(
    "switch.log",
    """
      2027-01-08T08:59:58.050Z P9 recv pacs.008 from bank
      2027-01-08T08:59:58.060Z P9 send pacs.008 to payee
      2027-01-08T09:00:03.050Z P9 recv pacs.008 from bank
      2027-01-08T09:00:03.060Z P9 send pacs.002 to bank RJCT duplicate
      2027-01-08T09:00:13.050Z P9 recv camt.056 from bank
      2027-01-08T09:00:13.800Z P9 recv pacs.002 from payee ACSC
      2027-01-08T09:00:13.900Z P9 send pacs.002 to bank ACSC
      """,
  )
  write_file(
    "payee.log",
    """
      2027-01-08T10:00:01.100+01:00 P9 recv pacs.008 from switch
      2027-01-08T10:00:16.700+01:00 P9 note credited after sanctions check
      2027-01-08T10:00:16.750+01:00 P9 send pacs.002 to switch ACSC
      """,
  )
}
