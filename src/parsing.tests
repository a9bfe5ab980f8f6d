const now = "2027-01-08T09:00:00Z"

fn read(lines: [Str], wanted: Payment = :unknown) -> Log {
  var reader = Reader.new("logs/bank.log"), payment = copy wanted
  for line in lines { reader.add_line(line, edit payment) }
  reader.finish()
}

fn actions(log: Log) -> List<Action> { log.entries.map(entry => entry.action) }

fn outgoing(name: Str) -> Message { Message { name, from: "bank", to: "switch" } }

test "reads sends, receipts and notes, and skips comments and blank lines" {
  log = read([
    "# a comment",
    "{now} P1 send pay to switch  EUR  250.00 ",
    "",
    "\t{now}\tP1 recv ack from switch attempt=2",
    "{now} P1 note timed out",
  ])

  ack = Message { name: "ack", from: "switch", to: "bank" }
  expect actions(log) == [:send(outgoing("pay"), 1), :receive(ack, 2), :note]
  expect log.entries.map(entry => entry.line) == [2, 4, 5]
  expect log.entries.map(entry => entry.remark) == ["EUR  250.00", "", "timed out"]
}

test "each message's attempts are counted, from any number that the log gives" {
  log = read([
    "{now} P1 send pay to switch",
    "{now} P1 send query to switch",
    "{now} P1 send pay to switch attempt=5",
    "{now} P1 send pay to switch",
  ])

  (pay, query) = (outgoing("pay"), outgoing("query"))
  expect actions(log) == [:send(pay, 1), :send(query, 1), :send(pay, 5), :send(pay, 6)]
}

test "an attempt's number has to rise" {
  first = "{now} P1 send pay to switch attempt={Int.max_value()}"
  second: Text = each("{now} P1 send pay to switch attempt=2", "{now} P1 send pay to switch")
  expect read([first, second]) fails Problem.bad_line(2, :attempt_not_later)
}

test "a machine is named by its file, or by its first line" {
  expect Reader.new("a.b/bank.eu.log").finish().machine == "bank.eu"
  expect Reader.new("a.b/bank").finish().machine == "bank"
  expect Reader.new(".log").finish().machine == ".log"
  expect read(["# hello", "machine hub"]).machine == "hub"
  expect read(["{now} P1 note", "machine hub"]) fails Problem.bad_line(2, :bad_name)
}

test "another payment's lines are skipped, and aren't counted as attempts" {
  lines = ["{now} P2 send pay to switch", "{now} P1 send pay to switch"]
  expect actions(read([lines[0], lines[1]], :named("P1"))) == [:send(outgoing("pay"), 1)]
  expect read([lines[0], lines[1]]) fails Problem.second_payment(2, "P2", "P1")
}

test "a malformed line is refused" {
  (line, mistake): (Text, Mistake) = each(
    ("09:00 P1 note", :bad_time),
    ("{now}", :bad_verb),
    ("{now} P1 sent pay to switch", :bad_verb),
    ("{now} P1 send pay from switch", :bad_send),
    ("{now} P1 recv pay from", :bad_receive),
    ("{now} P1 recv pay from switch attempt=0", :bad_attempt),
    ("{now} P1 recv pay from switch attempt= 2", :bad_attempt),
    ("{now} P1 send pay to switch attempt=99999999999999999999", :bad_attempt),
    ("{now} P1 send pay to bank", :own_machine),
    ("{now} P1 recv pay from bank", :own_machine),
    ("machine", :bad_name),
    ("machine two words", :bad_name),
  )

  expect read([line]) fails Problem.bad_line(1, mistake)
}

table RemarkWord | content: Str        | is_number: Bool {
  amount         | "250"               | false
  number         | "attempt=7"         | true
  unfinished     | "attempt="          | true
  garbled        | "attempt=two,"      | true
  limit          | "max_attempt=7"     | false
  plural         | "attempts=7"        | false
  joined         | "EUR\u{c}attempt=7" | false
}

test "a number on a send or a receipt is never passed over" (
  remark: List<(Bool, RemarkWord)>,
  has_own: Bool,
  is_wanted: Bool,
) {
  for deed in ["send pay to switch", "recv pay from switch", "note"] {
    var line = "{now} P1 {deed}", is_misplaced = false
    if has_own { line.add(" attempt=3") }
    line.add(" EUR")
    for (is_tab, word) in remark {
      line.add("{if is_tab { "\t" } else { " " }}{word.content}")
      if word.is_number and not has_own and deed != "note" { is_misplaced = true }

      wanted = Payment.named(if is_wanted { "P1" } else { "P2" })
      if is_misplaced {
        expect read([line], wanted) fails Problem.bad_line(1, :misplaced_attempt)
        continue
      }

      for action in actions(read([line], wanted)) {
        if action is :send(_, attempt) {
          expect attempt == if has_own { 3 } else { 1 }
        }

        if action is :receive(_, attempt) {
          expect attempt == if has_own { 3 } else { none }
        }
      }
    }
  }
}

test "a damaged line is read or refused, and never crashes the reader" (position: u8, byte: u8?) {
  var line = copy "{now} P1 send päy to switch attempt=2 a remark".bytes
  at = Int(position) % line.size
  if byte is some(value) { line[at] = value } else { line.truncate(at) }
  var reader = Reader.new("bank"), payment = Payment.unknown
  reader.add_line(line, edit payment) catch problem { expect problem is :bad_line(1, _) }
}
