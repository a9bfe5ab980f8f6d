// The command: reads the logs that it names, and prints their events.
import cli
import io
import system
import ./logs { Log, Logs, Payment }

// Charts one payment's messages from several machines' logs, ordered by cause and not by clock.
data Options {
  logs: LogFiles,
  payment: Text?,  // which payment to chart, if the logs have several
}

type LogFiles = List<cli.File> where it.size > 0, "needs a log for at least one machine"

Options is cli.Cli { logs as "LOG", payment as "-p --payment ID" }

// The ways that a run can fail. Each one holds the message for the user.
type Failure = bad_input(Text) | write_failed(Text)

fn read_log(file: cli.File, edit payment: Payment) -> Log {
  var reader = logs.Reader.new(file.text())
  io.reader(file.path()).each_line(line => reader.add_line(line, edit payment)) catch e {
    fail Failure.bad_input(match e {
      io.Error(error) => "{error}"
      logs.Problem(:bad_line(line, mistake)) => "{file.text()}:{line}: {mistake.message}"
      logs.Problem(:second_payment(line, first, second)) =>
        "{file.text()}:{line}: the logs have payments {first} and {second}, so give --payment"
    })
  }

  reader.finish()
}

fn read_logs(options: Options) -> Logs {
  var payment: Payment = if options.payment is some(id) { :named(id) } else { :unknown }
  var each_log = List<Log>()
  for file in options.logs { each_log.push(read_log(file, edit payment)) }

  logs.combine(each_log, payment) catch mismatch {
    fail Failure.bad_input(match mismatch {
      :repeated_machine(name) => "two logs are for {name}, so begin one with `machine NAME`"
      :no_such_payment(id) => "no log mentions payment {id}"
      :no_events => "the logs have no events"
    })
  }
}

fn run(options: Options) {
  payment = read_logs(options)
  output = List.filled_by(payment.events.size, event => "{payment.label(event)}\n").join("")
  io.with_stdout(add => add(output)) catch e {
    fail Failure.write_failed("the output is incomplete: {e.text()}")
  }
}

// Prints the message on standard error, with any control characters escaped, and returns the code.
fn report_error(exit_code: u8, message: Str) -> u8 {
  io.report(exit_code, "causality: {system.unquoted_line(message)}")
}

fn main() -> u8 {
  options = cli.read<Options>("causality") catch e { return cli.report(e) }
  run(options) catch failure {
    return match failure {
      :bad_input(message) => report_error(2, message)
      :write_failed(message) => report_error(3, message)
    }
  }

  0
}
