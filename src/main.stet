// territories ACCOUNTS REPS [--band PERCENT] [--max-moves LIMIT] [--protect WORKLOAD] [--out FILE]
//
// Exits with 0 for a balanced plan, 1 for one that isn't, 2 for bad input and 3 for lost output.
import cli
import io
import system
import ./balance
import ./customers { LockConflict }
import ./export
import ./input { Sheet }
import ./moves { Limit, TooLow }
import ./planner
import ./protection
import ./report
import ./roster { Account, Amount, Rep }

// Draws compact sales territories with even workloads.
data Options {
  accounts: cli.File,  // CSV with id, lat, lon and workload, and perhaps customer, rep and locked
  reps: cli.File,  // CSV with id, lat, lon and capacity
  band: balance.Tolerance = 5,  // how far a workload may be from its share
  max_moves: Limit?,  // the most accounts that may change hands, such as 20 or 7.5%
  protect: Amount?,  // keep accounts with this workload or more where they are today
  out: cli.File?,  // also save each account's representative as CSV
}

Options is cli.Cli {
  accounts as "ACCOUNTS",
  reps as "REPS",
  band as "--band PERCENT",
  max_moves as "--max-moves LIMIT",
  protect as "--protect WORKLOAD",
  out as "-o --out FILE"
}

// The ways that a run can fail. Each one holds the message for the user.
type Failure = refused(Text) | write_failed(Text)

fn say(message: Str) { io.print_error("territories: {message}") }

fn load<T: Owned>(file: cli.File, parse: fn(Str) -> Sheet<T> fails input.BadInput) -> List<T> {
  text = io.read_text(file.path()) catch e { fail Failure.refused(e.unquoted()) }
  sheet = parse(text) catch e { fail Failure.refused("{file}: {e.message}") }
  if not sheet.ignored_columns.is_empty() {
    say("{file}: ignoring columns: {sheet.ignored_columns.join(", ")}")
  }

  sheet.rows
}

fn refuse_to_replace(source: cli.File, out: cli.File) {
  claim if succeeds { io.is_same_file(source.path(), out.path()) returned false }

  is_same = io.is_same_file(source.path(), out.path()) catch e {
    fail Failure.refused(e.unquoted())
  }

  if is_same { fail Failure.refused("--out would replace {source}") }
}

fn save(out: cli.File, text: Str) {
  claim never uses files except [io.save_or_print]
  claim before io.save_or_print(path, _) { path == out.path() }
  claim if succeeds { io.save_or_print returned _ }

  io.save_or_print(out.path(), add => add(text)) catch e { fail Failure.write_failed(e.unquoted()) }
}

fn print_report(text: Str) {
  claim if succeeds { io.printed() == text.bytes }

  io.with_stdout(add => add(text)) catch e {
    fail Failure.write_failed("the report is incomplete: {e.text()}")
  }
}

// The account at `at` has to stay with a different representative than an earlier branch does.
fn explain_conflict(reps: [Rep], accounts: [Account], at: Size) -> Text {
  later = accounts[at]
  earlier = accounts[..at].first_where(account => {
    account.customer == later.customer and account.holder.lock() is not none
  }) else panic("an earlier branch holds the customer")

  if earlier.holder is :locked(_) and later.holder is :locked(_) {
    return "{later.id} is locked to a different representative than another branch of its customer"
  }

  "--protect would split a customer: {why_held(reps, earlier)}, but {why_held(reps, later)}"
}

fn why_held(reps: [Rep], account: Account) -> Text {
  match account.holder {
    :locked(rep) => "{account.id} is locked to {reps[rep].id}"
    :protected(rep) => "{account.id} is a key account with {reps[rep].id}"
    else => panic("only a locked or protected account has to stay")
  }
}

fn run(options: Options) -> u8 {
  // One plan is drawn from what was read. The exit code, the report and --out are all about it.
  claim planner.draw.calls.size <= 1
  claim never uses Stdout except [save, print_report]
  claim before planner.draw(_, _, _, limit) { limit == options.max_moves }
  claim before planner.draw(reps, accounts, _, _) {
    any input.read_reps(_) returned sheet { identical(sheet.rows, reps) }
      and any input.read_accounts(_, _) returned sheet {
        identical(protection.apply(reps, sheet.rows, options.protect), accounts)
      }
  }

  // A key account stays with its representative, if they have capacity.
  claim if succeeds {
    any planner.draw(reps, _, _, _) returned drawing {
      any input.read_accounts(_, _) returned sheet {
        protection.keeps_key_accounts(drawing.plan.rep_of, reps, sheet.rows, options.protect)
      }
    }
  }

  // If there's no key account, the plan is drawn from just what it is without --protect.
  claim before planner.draw(_, accounts, _, _) {
    any input.read_accounts(_, _) returned sheet {
      identical(sheet.rows, accounts)
        or any account in sheet.rows { protection.is_key(account, options.protect) }
    }
  }

  claim if succeeds {
    any planner.draw(_, _, _, _) returned drawing {
      result == if balance.is_balanced(drawing.plan, options.band) { 0 } else { 1 }
    }
  }

  claim before print_report(text) {
    any planner.draw(_, _, band, _) returned drawing {
      band == options.band
        and text == report.describe(
          drawing.plan,
          drawing.handicaps,
          balance.judge(drawing.plan, band),
          band,
          drawing.comparison,
          options.protect is not none,
        )
    }
  }

  claim before save(_, text) {
    any planner.draw(_, _, _, _) returned drawing { text == export.assignments(drawing.plan) }
  }

  claim if succeeds {
    print_report returned _ and (options.out is none or save returned _)
  }

  // Nothing is saved over an input.
  claim never uses files except [files.read, save]
  claim before save(out, _) {
    options.out == out
      and refuse_to_replace(options.accounts, out) returned _
      and refuse_to_replace(options.reps, out) returned _
  }

  // Only these three refuse a run, so a plan that isn't balanced is still printed and saved.
  claim if fails Failure.refused(_) {
    refuse_to_replace failed _ or load failed _ or planner.draw failed _
  }

  if options.out is some(out) {
    refuse_to_replace(options.accounts, out)
    refuse_to_replace(options.reps, out)
  }

  reps = load(options.reps, text => input.read_reps(text))
  listed = load(options.accounts, text => input.read_accounts(text, reps))
  accounts = protection.apply(reps, listed, options.protect)
  drawing = planner.draw(reps, accounts, options.band, options.max_moves) catch refusal {
    fail Failure.refused(match refusal {
      LockConflict(conflict) =>
        "{options.accounts}: {explain_conflict(reps, accounts, conflict.account)}"
      TooLow(low) =>
        "--max-moves has to be at least {low.forced} to cover the moves that are forced"
    })
  }

  // This comes before the report, whose reader may stop early.
  if options.out is some(out) { save(out, export.assignments(drawing.plan)) }

  verdict = balance.judge(drawing.plan, options.band)
  print_report(
    report.describe(
      drawing.plan,
      drawing.handicaps,
      verdict,
      options.band,
      drawing.comparison,
      options.protect is not none,
    )
  )
  if verdict.is_balanced() { 0 } else { 1 }
}

// Prints the message on standard error, with any control characters escaped, and returns the code.
fn report_error(exit_code: u8, message: Str) -> u8 {
  io.report(exit_code, "territories: {system.unquoted_line(message)}")
}

fn main() -> u8 {
  claim never uses files except [run]

  // A command line that's accepted is run as it was read, and that run decides the exit code.
  claim cli.read failed _ or run called
  claim before run(options) {
    any cli.read<Options>(_) returned read_options { identical(read_options, options) }
  }

  claim every run(_) returned code { result == code }
  claim if run failed _ { result == 2 or result == 3 }

  options = cli.read<Options>("territories") catch e { return cli.report(e) }
  run(options) catch failure {
    match failure {
      :refused(message) => report_error(2, message)
      :write_failed(message) => report_error(3, message)
    }
  }
}
