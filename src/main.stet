// territories ACCOUNTS REPS
import cli
import io
import system
import ./input { Sheet }

// Draws compact sales territories with even workloads.
data Options {
  accounts: cli.File,  // CSV with id, lat, lon and workload, and perhaps customer, rep and locked
  reps: cli.File,      // CSV with id, lat, lon and capacity
}

Options is cli.Cli { accounts as "ACCOUNTS", reps as "REPS" }

// The ways that a run can fail. Each one holds the message for the user.
type Failure = refused(Text) | write_failed(Text)

fn say(message: Str) { io.print_error("territories: {message}") }

fn load<T: Owned>(file: cli.File, parse: fn(Str) -> Sheet<T> fails input.BadInput) -> List<T> {
  text = io.read_text(file.path()) catch e { fail Failure.refused(e.unquoted()) }
  sheet = parse(text) catch e { fail Failure.refused("{file}: {e.message}") }
  if not sheet.ignored_columns.is_empty() {
    say("{file}: ignoring columns: {sheet.ignored_columns.join(", ")}")
  }

  sheet.rows
}

fn run(options: Options) -> u8 {
  reps = load(options.reps, text => input.read_reps(text))
  accounts = load(options.accounts, text => input.read_accounts(text, reps))
  output = "{accounts.size.with_noun("account", "accounts")} for {reps.size} representatives\n"
  io.with_stdout(add => add(output)) catch e {
    fail Failure.write_failed("the report is incomplete: {e.text()}")
  }

  0
}

// Prints the message on standard error, with any control characters escaped, and returns the code.
fn report_error(exit_code: u8, message: Str) -> u8 {
  io.report(exit_code, "territories: {system.unquoted_line(message)}")
}

fn main() -> u8 {
  options = cli.read<Options>("territories") catch e { return cli.report(e) }
  run(options) catch failure {
    match failure {
      :refused(message) => report_error(2, message)
      :write_failed(message) => report_error(3, message)
    }
  }
}
