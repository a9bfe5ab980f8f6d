// Builds logs for the tests.
import time
import ./history { History }
import ./logs { Entry, Event, Log, Logs, Payment }
import ./trace { Trace }

// Reads logs that are written as "bank: send pay to switch; note timed out", with no times.
pub fn logs_of(texts: [Str]) -> Logs {
  var payment = Payment.unknown, each_log = List<Log>()
  for text in texts {
    (machine, some(lines)) = text.cut(':') else panic("a sample begins with its machine")
    var reader = logs.Reader.new(machine)
    for line in lines.split(';') {
      if not line.is_blank() {
        reader.add_line("2027-01-08T09:00:00Z P1 {line}", edit payment)
      }
    }

    each_log.push(reader.finish())
  }

  logs.combine(each_log, payment)
}

// Returns none if the trace contradicts itself.
pub fn history_of(trace: Trace) -> History? {
  time = time.Timestamp.of(Moment.epoch())
  events = List.filled_by(trace.steps.size, index => {
    step = trace.steps[index]
    entry = Entry { line: index + 1, time, stamp: "{time}", action: step.action, remark: "" }
    Event { machine: step.machine, entry }
  })

  logs = Logs { payment: "P1", machines: trace.machines, events }
  History.of(logs, :at_most_once) catch _ { return none }
}
