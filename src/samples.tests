// Builds logs for the tests.
import random
import ./history { History }
import ./logs { Logs }
import ./parsing { Log, Payment, Reader }
import ./trace { Trace }

// Reads logs that are written as "bank: send pay to switch; note timed out", with no times.
pub fn logs_of(texts: [Str]) -> Logs {
  var payment = Payment.unknown, each_log = List<Log>()
  for text in texts {
    (machine, some(lines)) = text.cut(':') else panic("a sample begins with its machine")
    var reader = Reader.new(machine)
    for line in lines.split(';') {
      if not line.is_blank() {
        reader.add_line("2027-01-08T09:00:00Z P1 {line}", edit payment)
      }
    }

    each_log.push(reader.finish())
  }

  logs.combine(each_log, payment)
}

// Returns none if the trace contradicts itself.
pub fn history_of(trace: Trace) -> History? {
  logs = stamped_at(trace, trace.steps.map(_ => 0))
  History.of(logs, :at_most_once) catch _ { return none }
}

// Writes each machine's log, stamps its lines at random, and reads them all back.
pub fn written_and_read(trace: Trace, clock_seed: u64) -> Logs {
  var rng = random.new(clock_seed)

  // Half of the stamps are within a few seconds of each other, so that some tie.
  seconds = trace.steps.map(_ => rng.below(if rng.below(2) == 0 { 3 } else { 200_000_000_000 }))
  stamped_at(trace, seconds)
}

// The same with these stamps, which are by event, in seconds from 1970.
pub fn stamped_at(trace: Trace, seconds: [Int]) -> Logs {
  stamped(trace, seconds.map(count => "{Moment.from_seconds(count)}"))
}

// Writes each machine's log with these stamps, which are by event, and reads them all back.
pub fn stamped(trace: Trace, stamps: [Text]) -> Logs {
  var payment = Payment.found("P1"), readers = trace.machines.map(machine => Reader.new(machine))
  for event, step in trace.steps {
    deed: Text = match step.action {
      :send(message, attempt) => "send {message.name} to {message.to} attempt={attempt}"
      :receive(message, some(attempt)) =>
        "recv {message.name} from {message.from} attempt={attempt}"
      :receive(message, none) => "recv {message.name} from {message.from}"
      :note => "note"
    }

    readers[step.machine].add_line("{stamps[event]} P1 {deed}", edit payment)
  }

  combined = logs.combine(readers.map(reader => reader.finish()), payment)
  expect combined.trace() == trace
  combined
}

// The numbers in a phrase such as "attempt 1, 2 or 4".
pub fn numbers_in(text: Str) -> List<Int> {
  text.words().filter_map(word => word.trim_chars(",").to_int())
}

// More than six attempts are given by their count, the first and the last.
pub fn abridged(attempts: [Int]) -> List<Int> {
  if attempts.size <= 6 {
    attempts
  } else {
    [attempts.size, attempts[0], attempts[attempts.size - 1]]
  }
}
