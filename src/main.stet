// backpay [FILE] [--today DATE] [--json]
//
// Reads a case as JSON, from the named file or standard input, and prints its statement.
import cli
import io
import json
import system
import time { Date }
import zone
import ./back_pay { Case }
import ./report

// Corrects a teacher's place on a salary grid, and works out the back pay.
data Options {
  file: cli.File?,
  today: Date?,   // the last day to replay, if it isn't the local date
  is_json: Bool,  // print the statement as JSON
}

Options is cli.Cli { file as "FILE", today as "--today DATE", is_json as "--json" }

// The ways that a run can fail. Each one holds the message for the user.
type Failure = refused(Text) | cannot_start(Text) | write_failed(Text)

fn local_date() -> Date {
  here = zone.local(system.time_zone()) catch e { fail Failure.cannot_start("{e}") }
  here.to_local(Clock.now()).date
}

fn run(options: Options) {
  input = io.reader_or_stdin(options.file?.path()).read_all() catch e {
    fail Failure.cannot_start("{e}")
  }

  today = options.today else local_date()

  // A misspelled field is refused, since skipping `back_pay_issued` would pay someone twice.
  case = json.decode_strict<Case>(input) catch e { fail Failure.refused("{e}") }
  statement = back_pay.correct(case, today) catch e { fail Failure.refused("{e}") }
  output = if options.is_json { "{json.encode(statement)}\n" } else { report.text(statement) }
  io.with_stdout(add => add(output)) catch e {
    fail Failure.write_failed("the output is incomplete: {e.text()}")
  }
}

// Prints the message on standard error, with any control characters escaped, and returns the code.
fn report_error(exit_code: u8, message: Str) -> u8 {
  io.report(exit_code, "backpay: {system.unquoted_line(message)}")
}

fn main() -> u8 {
  options = cli.read<Options>("backpay") catch e { return cli.report(e) }
  run(options) catch failure {
    return match failure {
      :refused(message) => report_error(1, message)
      :cannot_start(message) => report_error(2, message)
      :write_failed(message) => report_error(3, message)
    }
  }

  0
}
