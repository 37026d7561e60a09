// concentration [--json] [--splits N] CASE
//
// Screens the merger that a case file describes, and prints a verdict for each of its markets.
import cli
import io
import system
import ./bounds
import ./case_file
import ./json_report
import ./report
import ./screening

// Bounds market concentration (HHI) and its increase after a merger, when some sales are ranges.
data Options {
  case: cli.FileOrDash,  // a JSON file, or - for standard input
  json: Bool,            // print exact fractions and every data request, as JSON
  splits: Size = 1000,   // split ranges at most N times for each bound
}

Options is cli.Cli { case as "CASE", splits as "--splits N" }

data Failure { exit_code: u8, message: Text }

fn run(options: Options) {
  source = io.reader_or_stdin(options.case.path()).read_all() catch e {
    fail Failure { exit_code: 2, message: "{e}" }
  }

  case = case_file.read(source) catch e { fail Failure { exit_code: 2, message: e.message } }
  findings = screening.screen(case, options.splits) catch e {
    message = match e {
      bounds.WrongAnswer(_) => "a bound failed its check, so no verdict is shown"
      NoAnswer(_) => "Python gave no answer"
    }

    fail Failure { exit_code: 1, message }
  }

  output = if options.json {
    json_report.write(case, findings)
  } else {
    report.write(case, findings)
  }

  io.with_stdout(add => add(output)) catch e {
    fail Failure { exit_code: 3, message: "the output is incomplete: {e}" }
  }
}

fn main() -> u8 {
  options = cli.read<Options>("concentration") catch e { return cli.report(e) }
  run(options) catch failure {
    return io.report(failure.exit_code, "concentration: {system.unquoted_line(failure.message)}")
  }

  0
}
