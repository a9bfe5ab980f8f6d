// Builds logs for the tests.
import ./logs { Log, Logs, Payment }

// Reads logs that are written as "bank: send pay to switch; note timed out", with no times.
pub fn logs_of(texts: [Str]) -> Logs {
  var payment = Payment.unknown, each_log = List<Log>()
  for text in texts {
    (machine, some(lines)) = text.cut(':') else panic("a sample begins with its machine")
    var reader = logs.Reader.new(machine)
    for line in lines.split(';') {
      if not line.is_blank() {
        reader.add_line("2027-01-08T09:00:00Z P1 {line}", edit payment)
      }
    }

    each_log.push(reader.finish())
  }

  logs.combine(each_log, payment)
}
