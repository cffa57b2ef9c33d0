// territories ACCOUNTS REPS [--band PERCENT] [--out FILE]
//
// Exits with 0 for a balanced plan, 1 for one that isn't, 2 for bad input and 3 for lost output.
import cli
import io
import system
import ./balance
import ./export
import ./input { Sheet }
import ./planner
import ./report

// Draws compact sales territories with even workloads.
data Options {
  accounts: cli.File,  // CSV with id, lat, lon and workload, and perhaps customer, rep and locked
  reps: cli.File,  // CSV with id, lat, lon and capacity
  band: balance.Tolerance = 5,  // how far a workload may be from its share
  out: cli.File?,  // also save each account's representative as CSV
}

Options is cli.Cli {
  accounts as "ACCOUNTS", reps as "REPS", band as "--band PERCENT", out as "-o --out FILE"
}

// The ways that a run can fail. Each one holds the message for the user.
type Failure = refused(Text) | write_failed(Text)

fn say(message: Str) { io.print_error("territories: {message}") }

fn load<T: Owned>(file: cli.File, parse: fn(Str) -> Sheet<T> fails input.BadInput) -> List<T> {
  text = io.read_text(file.path()) catch e { fail Failure.refused(e.unquoted()) }
  sheet = parse(text) catch e { fail Failure.refused("{file}: {e.message}") }
  if not sheet.ignored_columns.is_empty() {
    say("{file}: ignoring columns: {sheet.ignored_columns.join(", ")}")
  }

  sheet.rows
}

fn refuse_to_replace(source: cli.File, out: cli.File) {
  is_same = io.is_same_file(source.path(), out.path()) catch e {
    fail Failure.refused(e.unquoted())
  }

  if is_same { fail Failure.refused("--out would replace {source}") }
}

fn run(options: Options) -> u8 {
  if options.out is some(out) {
    refuse_to_replace(options.accounts, out)
    refuse_to_replace(options.reps, out)
  }

  reps = load(options.reps, text => input.read_reps(text))
  accounts = load(options.accounts, text => input.read_accounts(text, reps))
  drawing = planner.draw(reps, accounts, options.band) catch conflict {
    fail Failure.refused(
      "{options.accounts}: {accounts[conflict.account].id} is locked to a different representative than another branch of its customer"
    )
  }

  // This comes before the report, whose reader may stop early.
  if options.out is some(out) {
    io.save_or_print(out.path(), add => add(export.assignments(drawing.plan))) catch e {
      fail Failure.write_failed(e.unquoted())
    }
  }

  verdict = balance.judge(drawing.plan, options.band)
  output = report.describe(drawing.plan, drawing.handicaps, verdict, options.band)
  io.with_stdout(add => add(output)) catch e {
    fail Failure.write_failed("the report is incomplete: {e.text()}")
  }

  if verdict.is_balanced() { 0 } else { 1 }
}

// Prints the message on standard error, with any control characters escaped, and returns the code.
fn report_error(exit_code: u8, message: Str) -> u8 {
  io.report(exit_code, "territories: {system.unquoted_line(message)}")
}

fn main() -> u8 {
  options = cli.read<Options>("territories") catch e { return cli.report(e) }
  run(options) catch failure {
    match failure {
      :refused(message) => report_error(2, message)
      :write_failed(message) => report_error(3, message)
    }
  }
}
