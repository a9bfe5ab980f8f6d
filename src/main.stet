// The command: reads the logs that it names, and shows what they say about one payment.
import cli
import io
import system
import ./chart
import ./history { History }
import ./logs { Logs, are_well_formed }
import ./parsing { Log, Payment }
import ./report
import ./timeline { Timeline }
import ./wording

// Charts one payment's messages from several machines' logs, ordered by cause and not by clock.
data Options {
  logs: LogFiles,
  out: cli.File?,    // where to save the result, in place of printing it
  text: Bool,        // write a table in place of the SVG
  payment: Text?,    // which payment to chart, if the logs have several
  select: Text?,     // shade all that could have influenced the event on this line of a log
  zero: Text?,       // show each event's time from the event on this line of a log
  by_time: Bool,     // sort the rows by their time from --zero
  duplicates: Bool,  // allow that the network may deliver one attempt more than once
} where zero is not none or not by_time, "--by-time needs --zero"

type LogFiles = List<cli.File> where it.size > 0, "needs a log for at least one machine"

Options is cli.Cli {
  logs as "LOG",
  out as "-o --out FILE",
  payment as "-p --payment ID",
  select as "-s --select MACHINE:LINE",
  zero as "--zero MACHINE:LINE"
}

// The ways that a run can fail. Each one holds the message for the user.
type Failure = contradiction(Text) | bad_input(Text) | write_failed(Text)

fn read_log(file: cli.File, edit payment: Payment) -> Log {
  var reader = parsing.Reader.new(file.text())
  io.reader(file.path()).each_line(line => reader.add_line(line, edit payment)) catch e {
    fail Failure.bad_input(match e {
      io.Error(error) => "{error}"
      parsing.Problem(:bad_line(line, mistake)) => "{file.text()}:{line}: {mistake.message}"
      parsing.Problem(:second_payment(line, first, second)) =>
        "{file.text()}:{line}: the logs have payments {first} and {second}, so give --payment"
    })
  }

  reader.finish()
}

fn read_logs(options: Options) -> Logs {
  claim if succeeds { are_well_formed(result.events) }

  var payment: Payment = if options.payment is some(id) { :named(id) } else { :unknown }
  var each_log = List<Log>()
  for file in options.logs { each_log.push(read_log(file, edit payment)) }

  logs.combine(each_log, payment) catch mismatch {
    fail Failure.bad_input(match mismatch {
      :repeated_machine(name) => "two logs are for {name}, so begin one with `machine NAME`"
      :no_such_payment(id) => "no log mentions payment {id}"
      :no_events => "the logs have no events"
    })
  }
}

fn find_event(logs: Logs, label: Text?) -> Size? {
  wanted = try label
  logs.find(wanted) else fail Failure.bad_input("payment {logs.payment} has no event at {wanted}")
}

// Fails with an io.Error if it can't tell whether --out is a log.
fn check_output(options: Options) {
  out = options.out else return
  for file in options.logs {
    if io.is_same_file(file.path(), out.path()) {
      fail Failure.bad_input("--out would overwrite the log {file.text()}")
    }
  }

  if begins_like_log(out.path()) {
    fail Failure.bad_input("--out would overwrite the log {out.text()}")
  }
}

// Only a regular file is read, since reading a pipe or a device could wait, or use up its data.
fn begins_like_log(path: Path) -> Bool {
  if io.stat(path)?.kind != :file { return false }
  var reader = io.reader(path)
  while reader.read_line() is some(line) {
    if parsing.begins_log(line) is some(answer) { return answer }
  }

  false
}

fn write_output(options: Options, output: Str) {
  check_output(options)
  io.save_or_print(options.out?.path(), add => add(output))
}

fn run(options: Options) {
  // So the claims in rules.stet apply to whatever is shown or refused.
  claim before History.of(given, _) { are_well_formed(given.events) }
  claim before chart.svg(shown, _, _) { shown.is_of(shown.logs.trace()) }
  claim before report.text(shown, _, _) { shown.is_of(shown.logs.trace()) }
  claim before Timeline.of(timed, _) { timed.is_of(timed.logs.trace()) }

  // Nothing is written until --out is known not to be a log.
  claim before io.save_or_print(_, _) { check_output(options) returned _ }

  // A path that can't be looked up is reported later, when it's read or written.
  check_output(options) catch io.Error(_) {}
  logs = read_logs(options)
  selected = find_event(logs, options.select)
  zero = find_event(logs, options.zero)
  var history = History.of(
    logs,
    if options.duplicates { :repeatable } else { :at_most_once },
  ) catch deadlock {
    fail Failure.contradiction(wording.contradiction(logs, deadlock))
  }

  timeline = zero.map(event => Timeline.of(history, event))
  if options.by_time and timeline is some(found) { history = history.sorted_by_time(found.times) }

  output = if options.text {
    report.text(history, selected, timeline)
  } else {
    chart.svg(history, selected, timeline)
  }

  write_output(options, output) catch e {
    fail Failure.write_failed("couldn't write the output: {e}")
  }
}

// Prints the message on standard error, with any control characters escaped, and returns the code.
fn report_error(exit_code: u8, message: Str) -> u8 {
  io.report(exit_code, "causality: {system.unquoted_line(message)}")
}

fn main() -> u8 {
  options = cli.read<Options>("causality") catch e { return cli.report(e) }
  run(options) catch failure {
    return match failure {
      :contradiction(message) => report_error(1, message)
      :bad_input(message) => report_error(2, message)
      :write_failed(message) => report_error(3, message)
    }
  }

  0
}
