// Runs the real main on a simulated machine. The helpers here also serve the files that test one
// subject each: names, dormant, moves, protection, large_customers and wedges.
import server/scenarios { CommandResult, check_all_or_nothing, read_file, run_command }
import ./model { Force, Outcome }

pub const header = "id,lat,lon,workload,customer,rep,locked\n"
pub const two_reps = "id,lat,lon,capacity\nAnn,0,0,20\nBob,0,1,20\n"
pub const north_and_south = "id,lat,lon,capacity\nAnn,40,-90,100\nBob,42,-90,100\n"

pub fn with_files(accounts: [u8], scene: fn(), reps: [u8] = two_reps) {
  scenarios.run(main, autostart: false, files: [("accounts", accounts), ("reps", reps)], scene)
}

pub fn refusal(message: Str) -> CommandResult {
  CommandResult { exit_code: 2, stderr: "territories: {message}\n" }
}

// Reading the files.

test "a file that's missing or wrong is named" with scenarios {
  with_files("id,lat,lon,workload\na,91,0,1\n", () => {
    expect run_command("accounts x") == refusal("x: no such file or folder")
    expect run_command("accounts reps")
      == refusal("accounts: line 2: lat must be a number from -90 to 90")
    expect run_command("reps accounts") == refusal("accounts: there's no capacity column")
  })
}

test "a misspelled column is pointed out" with scenarios {
  with_files("id,lat,lon,workload,lock\na,0,0,1,yes\n", () => {
    expect run_command("accounts reps").stderr == "territories: accounts: ignoring columns: lock\n"
  })
}

test "a column with no name is pointed out, unless it's empty" with scenarios {
  with_files("id,lat,lon,workload,rep,,\na,0,0,1,Bob,yes,\n", () => {
    expect run_command("accounts reps").stderr
      == "territories: accounts: ignoring columns: column 6 (no name)\n"
  })
}

test "a spreadsheet's untidy export is planned, and its unknown column is named" with scenarios {
  accounts = "\u{feff},,,,,,\r\nLocked,Workload,ID,Region,LON,Lat,Rep\r\n"
    + "TRUE,30,\"Hotel, Old\",East,-86.5,40,ann\r\n,,,,,,\r\nn, 30 ,Mill,West,-89,40, BOB \r\n"
    + "0,20.5000,Forge,West,-89.8,40,Ann\r\n,19.5,Yard,East,-86.2,40,\r\n"
  reps = "id,lat,lon,capacity\nAnn,40,-90,100\nBob,40,-86,100\n"
  with_files(accounts, () => {
    expect run_command("accounts reps") == CommandResult {
      stdout: """
        Balanced: every workload is within 5% of its share.
        4 accounts (1 locked), 2 representatives.

        Territories
        Rep  Accounts  Capacity  Workload  Off share  Handicap km  Travel km
        Ann         2       100      50.5      +1.0%          0.0      315.1
        Bob         2       100      49.5      -1.0%       -169.7      272.6

        Ann: Hotel, Old, Forge
        Bob: Mill, Yard

        Travel
                                Accounts  Total km  Average km, by workload
        Today                          3     570.7                    210.7
        Planned, same accounts         3     570.7                    210.7
        Planned                        4     587.7                    172.9

        Accounts that change hands: 1
        Account  From      To   Workload
        Yard     (nobody)  Bob      19.5

        Imbalance that remains: none

        """,
      stderr: "territories: accounts: ignoring columns: region\n",
    }
  }, reps)
}

test "locks that would split a customer are refused" with scenarios {
  with_files("{header}a,0,0,1,Acme,Ann,yes\nb,0,0,1,acme,Bob,yes\n", () => {
    expect run_command("accounts reps") == refusal(
      "accounts: b is locked to a different representative than another branch of its customer"
    )
  })
}

test "an account that's locked to a misspelled representative is refused" with scenarios {
  accounts = """
    id,lat,lon,workload,rep,locked
    Mill,40,-89.5,25,Anne,yes
    Yard,40,-86.5,25,Bob,

    """
  reps = "id,lat,lon,capacity\nAnn,40,-90,100\nBob,40,-86,100\n"
  with_files(accounts, () => {
    expect run_command("accounts reps")
      == refusal("accounts: line 2: the account is locked to Anne, who isn't a representative")
  }, reps)
}

// The report and the exit code.

test "a balanced plan is described in full" with scenarios {
  rows = "a,0,0.1,10,,Ann,\nb,0,0.2,10.5,,Bob,\nc,0,0.8,10,,Cy,\nd,0,0.9,9.5,,,\n"
  with_files("{header}{rows}", () => {
    expect run_command("accounts reps") == CommandResult {
      stdout: """
        Balanced: every workload is within 5% of its share.
        4 accounts (0 locked), 2 representatives.
        Warning: 1 representative has more work than capacity.

        Territories
        Rep  Accounts  Capacity  Workload  Off share  Handicap km  Travel km
        Ann         2        20      20.5      +2.5%          0.0       33.4
        Bob         2        20      19.5      -2.5%          0.0       33.4

        Ann: a, b
        Bob: c, d

        Travel
                                Accounts  Total km  Average km, by workload
        Today                          2     100.1                     51.0
        Planned, same accounts         2      33.4                     16.8
        Planned                        4      66.7                     16.8

        Accounts that change hands: 3
        Account  From           To   Workload
        b        Bob            Ann      10.5
        c        Cy (departed)  Bob        10
        d        (nobody)       Bob       9.5

        Imbalance that remains: none

        """,
    }
  })
}

test "a plan that isn't balanced says so, and exits with 1" with scenarios {
  with_files("{header}a,0,0.9,9,Acme,Ann,yes\nc,0,0.9,6,Acme,Ann,\nb,0,0.9,5,,Bob,\n", () => {
    narrow = run_command("accounts reps --band 49.99")
    expect narrow.exit_code == 1
    expect narrow.stdout.starts_with("NOT balanced: 2 workloads are more than 49.99% off share.\n")
    expect narrow.stdout.ends_with("""
      Accounts that change hands: 0

      Imbalance that remains
      Rep  Workload  Locked  Largest customer          Allowed   Outside by
      Ann        15       9                15  5.001 to 14.999   0.001 over
      Bob         5       0                 5  5.001 to 14.999  0.001 under

      """)
    expect run_command("accounts reps --band 50").exit_code == 0
    expect run_command("accounts reps --band 101").exit_code == 2
  })
}

test "a band may have decimals, and its edges are inside it" with scenarios {
  accounts = """
    id,lat,lon,workload,rep
    Mill,40,-89.8,50,Ann
    Forge,40,-89.2,30,Ann
    Kiosk,40,-88.4,10,Ann
    Yard,40,-86.3,70,Bob

    """
  reps = "id,lat,lon,capacity\nAnn,40,-90,100\nBob,40,-86,100\n"
  with_files(accounts, () => {
    expect run_command("accounts reps --band 12.5") == CommandResult {
      stdout: """
        Balanced: every workload is within 12.5% of its share.
        4 accounts (0 locked), 2 representatives.

        Territories
        Rep  Accounts  Capacity  Workload  Off share  Handicap km  Travel km
        Ann         3       100        90     +12.5%          0.0      221.5
        Bob         1       100        70     -12.5%          0.0       25.6

        Ann: Mill, Forge, Kiosk
        Bob: Yard

        Travel
                 Accounts  Total km  Average km, by workload
        Today           4     247.0                     37.8
        Planned         4     247.0                     37.8

        Accounts that change hands: 0

        Imbalance that remains: none

        """,
    }
  }, reps)
}

test "a band that no workload could be in is shown as too narrow" with scenarios {
  accounts = """
    id,lat,lon,workload,rep
    Mill,40,-89.8,33,Ann
    Yard,40,-86.3,33,Bob
    Dock,41.2,-88,34,Cy

    """
  reps = "id,lat,lon,capacity\nAnn,40,-90,100\nBob,40,-86,100\nCy,41,-88,100\n"
  with_files(accounts, () => {
    expect run_command("accounts reps --band 0") == CommandResult {
      exit_code: 1,
      stdout: """
        NOT balanced: 3 workloads are more than 0% off share.
        3 accounts (0 locked), 3 representatives.

        Territories
        Rep  Accounts  Capacity  Workload  Off share  Handicap km  Travel km
        Ann         1       100        33      -1.0%          0.0       17.0
        Bob         1       100        33      -1.0%         -8.4       25.6
        Cy          1       100        34      +2.0%            -       22.2

        Ann: Mill
        Bob: Yard
        Cy: Dock

        Travel
                 Accounts  Total km  Average km, by workload
        Today           3      64.8                     21.6
        Planned         3      64.8                     21.6

        Accounts that change hands: 0

        Imbalance that remains
        Rep  Workload  Locked  Largest customer     Allowed    Outside by
        Ann        33       0                33  too narrow  0.3334 under
        Bob        33       0                33  too narrow  0.3334 under
        Cy         34       0                34  too narrow   0.6667 over

        """,
    }
  }, reps)
}

test "no accounts, or no work, is balanced" with scenarios {
  with_files("{header}{each("", "a,0,0,0,,,\n")}", () => {
    expect run_command("accounts reps").exit_code == 0
  })
}

test "an id can't send codes to the terminal" with scenarios {
  with_files("{header}a\u{1b}[2J,0,0,1,,\u{1b}[2J,\n", () => {
    expect not run_command("accounts reps").stdout.contains("\u{1b}")
  })
}

// Saving the plan.

test "--out saves every account's representative" with scenarios {
  with_files("{header}\"a,1\",0,0.1,1,,Bob,\n=b,0,0.9,1,,Cy,\nc,0,1,0,,,\n", () => {
    expect run_command("accounts reps --out plan") == run_command("accounts reps")
    expect read_file("plan")
      == "\u{feff}id,rep,previous_rep,km\r\n\"a,1\",Ann,Bob,11.1\r\n"
        + "\"'=b\",\"Bob\",\"Cy\",\"11.1\"\r\nc,Bob,,0.0\r\n"
    expect run_command("accounts reps --out missing/plan").exit_code == 3
  })
}

test "--out never replaces an input" with scenarios {
  with_files(header, () => {
    expect run_command("accounts reps --out ./accounts") == refusal("--out would replace accounts")
    expect run_command("accounts reps --out reps") == refusal("--out would replace reps")
    expect read_file("accounts") == header and read_file("reps") == two_reps
  })
}

test "--out is refused if it's the accounts' file by another path" with scenarios {
  accounts = """
    id,lat,lon,workload
    Mill,40,-89.5,25
    Yard,40,-86.5,25

    """
  reps = "id,lat,lon,capacity\nAnn,40,-90,100\nBob,40,-86,100\n"
  with_files(accounts, () => {
    expect run_command("accounts reps --out ./accounts") == refusal("--out would replace accounts")
  }, reps)
}

test "whatever fails, --out is saved whole or not at all" with scenarios {
  with_files(
    "{header}a,0,0,1,,,\nb,0,1,1,,,\n",
    () => check_all_or_nothing("accounts reps --out plan"),
  )
}

// All of a run, against the model in model.tests.

fn expect_lines(text: Str, expected: [Text]) {
  lines = text.lines()
  expect lines.size == expected.size
  for at, line in lines {
    // This shows both lines when they disagree.
    if not model.agrees(line, expected[at]) { expect line == expected[at] }
  }
}

test "the report, --out and the exit code agree with a plain model" (drawn: Force) with scenarios {
  set_time_limit(120s)
  given = each(drawn.without_cutoff(), drawn)
  force = each(given, given.with_dormant_chains())
  with_files(force.accounts_csv(), () => {
    ran = run_command("accounts reps {force.options()} --out plan")
    expect read_file("accounts") == force.accounts_csv() and read_file("reps") == force.reps_csv()
    if force.refusal() is some(reason) {
      expect ran.exit_code == 2 and ran.stderr.contains(reason)
      expect ran.stdout == "" and read_file("plan") is none
      return
    }

    expect ran.stderr == ""
    saved = read_file("plan") else panic("a plan is saved, whether or not it's balanced")
    expect saved.starts_with("\u{feff}")
    outcome = Outcome.of_saved(force, saved)
    expect outcome.keeps_the_rules()
    expect ran.exit_code == outcome.exit_code()
    expect_lines(saved.replace(",", " "), outcome.saved_lines())
    expect_lines(ran.stdout, outcome.report_lines())
  }, reps: force.reps_csv())
}

// The column of handicaps, from a report on three representatives.
fn handicaps(report: Str) -> List<Text> {
  rows = report.cut_text("Travel km\n").1 else panic("there's a table of territories")
  rows.lines()[..3].map(row => Text(row.words().get(5) else panic("a row has seven cells")))
}

type Spare = Int where -1 <= it <= 3

test "with a limit on moves, the report, --out and the exit code agree with a plain model" (
  drawn: Force,
  spare: Spare,
) with scenarios {
  set_time_limit(120s)
  given = each(drawn.without_cutoff(), drawn)
  force = each(given, given.with_dormant_chains(), given.with_nothing_forced())
  with_files(force.accounts_csv(), () => {
    command = "accounts reps {force.options()}"
    if force.refusal() is some(reason) {
      ran = run_command("{command} --max-moves {spare.abs()}")
      expect ran.exit_code == 2 and ran.stderr.contains(reason) and ran.stdout == ""
      return
    }

    forced = force.fewest_moves()
    limit = max(forced + spare, 0)
    ran = run_command("{command} --max-moves {limit} --out plan")
    if limit < forced {
      expect ran.exit_code == 2 and ran.stderr.contains("at least {forced} ")
      expect ran.stdout == "" and read_file("plan") is none
      return
    }

    expect handicaps(ran.stdout) == handicaps(run_command("{command} --out usual").stdout)
    usual = Outcome.of_saved(force, read_file("usual") else panic("the usual plan is saved"))
    saved = read_file("plan") else panic("the limited plan is saved")
    var outcome = Outcome.of_saved(force, saved)
    if usual.moved().size <= limit {
      expect saved == read_file("usual")
    } else {
      outcome = outcome.in_place_of(usual)
    }

    expect forced > 0 or outcome.total_outside() <= Outcome.of_today(force).total_outside()
    expect outcome.moved().size <= limit and outcome.keeps_the_rules()
    expect ran.exit_code == outcome.exit_code() and ran.stderr == ""
    expect_lines(saved.replace(",", " "), outcome.saved_lines())
    expect_lines(ran.stdout, outcome.limited_report_lines(limit, usual))
  }, reps: force.reps_csv())
}
