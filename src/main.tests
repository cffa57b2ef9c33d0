// These tests run the real main on a simulated machine.
import server/scenarios { CommandResult, check_all_or_nothing, read_file, run_command }
import ./model { Force, Outcome }

pub const header = "id,lat,lon,workload,customer,rep,locked\n"
pub const two_reps = "id,lat,lon,capacity\nAnn,0,0,20\nBob,0,1,20\n"
pub const north_and_south = "id,lat,lon,capacity\nAnn,40,-90,100\nBob,42,-90,100\n"

pub fn with_files(accounts: [u8], scene: fn(), reps: [u8] = two_reps) {
  scenarios.run(main, autostart: false, files: [("accounts", accounts), ("reps", reps)], scene)
}

pub fn refusal(message: Str) -> CommandResult {
  CommandResult { exit_code: 2, stderr: "territories: {message}\n" }
}

test "a file that's missing or wrong is named" with scenarios {
  with_files("id,lat,lon,workload\na,91,0,1\n", () => {
    expect run_command("accounts x") == refusal("x: no such file or folder")
    expect run_command("accounts reps")
      == refusal("accounts: line 2: lat must be a number from -90 to 90")
    expect run_command("reps accounts") == refusal("accounts: there's no capacity column")
  })
}

test "a misspelled column is pointed out" with scenarios {
  with_files("id,lat,lon,workload,lock\na,0,0,1,yes\n", () => {
    expect run_command("accounts reps").stderr == "territories: accounts: ignoring columns: lock\n"
  })
}

test "a column with no name is pointed out, unless it's empty" with scenarios {
  with_files("id,lat,lon,workload,rep,,\na,0,0,1,Bob,yes,\n", () => {
    expect run_command("accounts reps").stderr
      == "territories: accounts: ignoring columns: column 6 (no name)\n"
  })
}

test "a spreadsheet's untidy export is planned, and its unknown column is named" with scenarios {
  accounts = "\u{feff},,,,,,\r\nLocked,Workload,ID,Region,LON,Lat,Rep\r\n"
    + "TRUE,30,\"Hotel, Old\",East,-86.5,40,ann\r\n,,,,,,\r\nn, 30 ,Mill,West,-89,40, BOB \r\n"
    + "0,20.5000,Forge,West,-89.8,40,Ann\r\n,19.5,Yard,East,-86.2,40,\r\n"
  reps = "id,lat,lon,capacity\nAnn,40,-90,100\nBob,40,-86,100\n"
  with_files(accounts, () => {
    expect run_command("accounts reps") == CommandResult {
      stdout: """
        Balanced: every workload is within 5% of its share.
        4 accounts (1 locked), 2 representatives.

        Territories
        Rep  Accounts  Capacity  Workload  Off share  Handicap km  Travel km
        Ann         2       100      50.5      +1.0%          0.0      315.1
        Bob         2       100      49.5      -1.0%       -169.7      272.6

        Ann: Hotel, Old, Forge
        Bob: Mill, Yard

        Travel
                                Accounts  Total km  Average km, by workload
        Today                          3     570.7                    210.7
        Planned, same accounts         3     570.7                    210.7
        Planned                        4     587.7                    172.9

        Accounts that change hands: 1
        Account  From      To   Workload
        Yard     (nobody)  Bob      19.5

        Imbalance that remains: none

        """,
      stderr: "territories: accounts: ignoring columns: region\n",
    }
  }, reps)
}

test "a balanced plan is described in full" with scenarios {
  rows = "a,0,0.1,10,,Ann,\nb,0,0.2,10.5,,Bob,\nc,0,0.8,10,,Cy,\nd,0,0.9,9.5,,,\n"
  with_files("{header}{rows}", () => {
    expect run_command("accounts reps") == CommandResult {
      stdout: """
        Balanced: every workload is within 5% of its share.
        4 accounts (0 locked), 2 representatives.
        Warning: 1 representative has more work than capacity.

        Territories
        Rep  Accounts  Capacity  Workload  Off share  Handicap km  Travel km
        Ann         2        20      20.5      +2.5%          0.0       33.4
        Bob         2        20      19.5      -2.5%          0.0       33.4

        Ann: a, b
        Bob: c, d

        Travel
                                Accounts  Total km  Average km, by workload
        Today                          2     100.1                     51.0
        Planned, same accounts         2      33.4                     16.8
        Planned                        4      66.7                     16.8

        Accounts that change hands: 3
        Account  From           To   Workload
        b        Bob            Ann      10.5
        c        Cy (departed)  Bob        10
        d        (nobody)       Bob       9.5

        Imbalance that remains: none

        """,
    }
  })
}

test "a plan that isn't balanced says so, and exits with 1" with scenarios {
  with_files("{header}a,0,0.9,9,Acme,Ann,yes\nc,0,0.9,6,Acme,Ann,\nb,0,0.9,5,,Bob,\n", () => {
    narrow = run_command("accounts reps --band 49.99")
    expect narrow.exit_code == 1
    expect narrow.stdout.starts_with("NOT balanced: 2 workloads are more than 49.99% off share.\n")
    expect narrow.stdout.ends_with("""
      Accounts that change hands: 0

      Imbalance that remains
      Rep  Workload  Locked  Largest customer          Allowed   Outside by
      Ann        15       9                15  5.001 to 14.999   0.001 over
      Bob         5       0                 5  5.001 to 14.999  0.001 under

      """)
    expect run_command("accounts reps --band 50").exit_code == 0
    expect run_command("accounts reps --band 101").exit_code == 2
  })
}

test "a band may have decimals, and its edges are inside it" with scenarios {
  accounts = """
    id,lat,lon,workload,rep
    Mill,40,-89.8,50,Ann
    Forge,40,-89.2,30,Ann
    Kiosk,40,-88.4,10,Ann
    Yard,40,-86.3,70,Bob

    """
  reps = "id,lat,lon,capacity\nAnn,40,-90,100\nBob,40,-86,100\n"
  with_files(accounts, () => {
    expect run_command("accounts reps --band 12.5") == CommandResult {
      stdout: """
        Balanced: every workload is within 12.5% of its share.
        4 accounts (0 locked), 2 representatives.

        Territories
        Rep  Accounts  Capacity  Workload  Off share  Handicap km  Travel km
        Ann         3       100        90     +12.5%          0.0      221.5
        Bob         1       100        70     -12.5%          0.0       25.6

        Ann: Mill, Forge, Kiosk
        Bob: Yard

        Travel
                 Accounts  Total km  Average km, by workload
        Today           4     247.0                     37.8
        Planned         4     247.0                     37.8

        Accounts that change hands: 0

        Imbalance that remains: none

        """,
    }
  }, reps)
}

test "a band that no workload could be in is shown as too narrow" with scenarios {
  accounts = """
    id,lat,lon,workload,rep
    Mill,40,-89.8,33,Ann
    Yard,40,-86.3,33,Bob
    Dock,41.2,-88,34,Cy

    """
  reps = "id,lat,lon,capacity\nAnn,40,-90,100\nBob,40,-86,100\nCy,41,-88,100\n"
  with_files(accounts, () => {
    expect run_command("accounts reps --band 0") == CommandResult {
      exit_code: 1,
      stdout: """
        NOT balanced: 3 workloads are more than 0% off share.
        3 accounts (0 locked), 3 representatives.

        Territories
        Rep  Accounts  Capacity  Workload  Off share  Handicap km  Travel km
        Ann         1       100        33      -1.0%          0.0       17.0
        Bob         1       100        33      -1.0%         -8.4       25.6
        Cy          1       100        34      +2.0%            -       22.2

        Ann: Mill
        Bob: Yard
        Cy: Dock

        Travel
                 Accounts  Total km  Average km, by workload
        Today           3      64.8                     21.6
        Planned         3      64.8                     21.6

        Accounts that change hands: 0

        Imbalance that remains
        Rep  Workload  Locked  Largest customer     Allowed    Outside by
        Ann        33       0                33  too narrow  0.3334 under
        Bob        33       0                33  too narrow  0.3334 under
        Cy         34       0                34  too narrow   0.6667 over

        """,
    }
  }, reps)
}

test "locks that would split a customer are refused" with scenarios {
  with_files("{header}a,0,0,1,Acme,Ann,yes\nb,0,0,1,acme,Bob,yes\n", () => {
    expect run_command("accounts reps") == refusal(
      "accounts: b is locked to a different representative than another branch of its customer"
    )
  })
}

test "an account that's locked to a misspelled representative is refused" with scenarios {
  accounts = """
    id,lat,lon,workload,rep,locked
    Mill,40,-89.5,25,Anne,yes
    Yard,40,-86.5,25,Bob,

    """
  reps = "id,lat,lon,capacity\nAnn,40,-90,100\nBob,40,-86,100\n"
  with_files(accounts, () => {
    expect run_command("accounts reps")
      == refusal("accounts: line 2: the account is locked to Anne, who isn't a representative")
  }, reps)
}

test "no accounts, or no work, is balanced" with scenarios {
  with_files("{header}{each("", "a,0,0,0,,,\n")}", () => {
    expect run_command("accounts reps").exit_code == 0
  })
}

test "in a shared office, a new account goes to whoever works in its direction" with scenarios {
  accounts = """
    id,lat,lon,workload,rep
    New East,40,-89.2,10,
    Mill,40.2,-91,20,Ann
    Forge,39.8,-91,20,Ann
    Yard,40.2,-89,20,Bob
    Dock,39.8,-89,20,Bob
    New West,40,-90.8,10,

    """
  reps = "id,lat,lon,capacity\nAnn,40,-90,100\nBob,40,-90,100\n"
  with_files(accounts, () => {
    expect run_command("accounts reps") == CommandResult {
      stdout: """
        Balanced: every workload is within 5% of its share.
        6 accounts (0 locked), 2 representatives.

        Territories
        Rep  Accounts  Capacity  Workload  Off share  Handicap km  Travel km
        Ann         3       100        50       0.0%          0.0      244.2
        Bob         3       100        50       0.0%          0.0      244.2

        Ann: Mill, Forge, New West
        Bob: New East, Yard, Dock

        Travel
                                Accounts  Total km  Average km, by workload
        Today                          4     352.1                     88.0
        Planned, same accounts         4     352.1                     88.0
        Planned                        6     488.4                     84.1

        Accounts that change hands: 2
        Account   From      To   Workload
        New East  (nobody)  Bob        10
        New West  (nobody)  Ann        10

        Imbalance that remains: none

        """,
    }
  }, reps)
}

test "an id can't send codes to the terminal" with scenarios {
  with_files("{header}a\u{1b}[2J,0,0,1,,\u{1b}[2J,\n", () => {
    expect not run_command("accounts reps").stdout.contains("\u{1b}")
  })
}

test "--out saves every account's representative" with scenarios {
  with_files("{header}\"a,1\",0,0.1,1,,Bob,\n=b,0,0.9,1,,Cy,\nc,0,1,0,,,\n", () => {
    expect run_command("accounts reps --out plan") == run_command("accounts reps")
    expect read_file("plan")
      == "\u{feff}id,rep,previous_rep,km\r\n\"a,1\",Ann,Bob,11.1\r\n"
        + "\"'=b\",\"Bob\",\"Cy\",\"11.1\"\r\nc,Bob,,0.0\r\n"
    expect run_command("accounts reps --out missing/plan").exit_code == 3
  })
}

test "--out never replaces an input" with scenarios {
  with_files(header, () => {
    expect run_command("accounts reps --out ./accounts") == refusal("--out would replace accounts")
    expect run_command("accounts reps --out reps") == refusal("--out would replace reps")
    expect read_file("accounts") == header and read_file("reps") == two_reps
  })
}

test "--out is refused if it's the accounts' file by another path" with scenarios {
  accounts = """
    id,lat,lon,workload
    Mill,40,-89.5,25
    Yard,40,-86.5,25

    """
  reps = "id,lat,lon,capacity\nAnn,40,-90,100\nBob,40,-86,100\n"
  with_files(accounts, () => {
    expect run_command("accounts reps --out ./accounts") == refusal("--out would replace accounts")
  }, reps)
}

test "whatever fails, --out is saved whole or not at all" with scenarios {
  with_files(
    "{header}a,0,0,1,,,\nb,0,1,1,,,\n",
    () => check_all_or_nothing("accounts reps --out plan"),
  )
}

fn expect_lines(text: Str, expected: [Text]) {
  lines = text.lines()
  expect lines.size == expected.size
  for at, line in lines {
    // This shows both lines when they disagree.
    if not model.agrees(line, expected[at]) { expect line == expected[at] }
  }
}

test "the report, --out and the exit code agree with a plain model" (drawn: Force) with scenarios {
  set_time_limit(120s)
  given = each(drawn.without_cutoff(), drawn)
  force = each(given, given.with_dormant_chains())
  with_files(force.accounts_csv(), () => {
    ran = run_command("accounts reps {force.options()} --out plan")
    expect read_file("accounts") == force.accounts_csv() and read_file("reps") == force.reps_csv()
    if force.refusal() is some(reason) {
      expect ran.exit_code == 2 and ran.stderr.contains(reason)
      expect ran.stdout == "" and read_file("plan") is none
      return
    }

    expect ran.stderr == ""
    saved = read_file("plan") else panic("a plan is saved, whether or not it's balanced")
    expect saved.starts_with("\u{feff}")
    outcome = Outcome.of_saved(force, saved)
    expect outcome.keeps_the_rules()
    expect ran.exit_code == outcome.exit_code()
    expect_lines(saved.replace(",", " "), outcome.saved_lines())
    expect_lines(ran.stdout, outcome.report_lines())
  }, reps: force.reps_csv())
}

// The column of handicaps, from a report on three representatives.
fn handicaps(report: Str) -> List<Text> {
  rows = report.cut_text("Travel km\n").1 else panic("there's a table of territories")
  rows.lines()[..3].map(row => Text(row.words().get(5) else panic("a row has seven cells")))
}

type Spare = Int where -1 <= it <= 3

test "with a limit on moves, the report, --out and the exit code agree with a plain model" (
  drawn: Force,
  spare: Spare,
) with scenarios {
  set_time_limit(120s)
  given = each(drawn.without_cutoff(), drawn)
  force = each(given, given.with_dormant_chains(), given.with_nothing_forced())
  with_files(force.accounts_csv(), () => {
    command = "accounts reps {force.options()}"
    if force.refusal() is some(reason) {
      ran = run_command("{command} --max-moves {spare.abs()}")
      expect ran.exit_code == 2 and ran.stderr.contains(reason) and ran.stdout == ""
      return
    }

    forced = force.fewest_moves()
    limit = max(forced + spare, 0)
    ran = run_command("{command} --max-moves {limit} --out plan")
    if limit < forced {
      expect ran.exit_code == 2 and ran.stderr.contains("at least {forced} ")
      expect ran.stdout == "" and read_file("plan") is none
      return
    }

    expect handicaps(ran.stdout) == handicaps(run_command("{command} --out usual").stdout)
    usual = Outcome.of_saved(force, read_file("usual") else panic("the usual plan is saved"))
    saved = read_file("plan") else panic("the limited plan is saved")
    var outcome = Outcome.of_saved(force, saved)
    if usual.moved().size <= limit {
      expect saved == read_file("usual")
    } else {
      outcome = outcome.in_place_of(usual)
    }

    expect forced > 0 or outcome.total_outside() <= Outcome.of_today(force).total_outside()
    expect outcome.moved().size <= limit and outcome.keeps_the_rules()
    expect ran.exit_code == outcome.exit_code() and ran.stderr == ""
    expect_lines(saved.replace(",", " "), outcome.saved_lines())
    expect_lines(ran.stdout, outcome.limited_report_lines(limit, usual))
  }, reps: force.reps_csv())
}

// Big is a little too large even for Ann, who has it and has the most capacity. It's at Bob's base.
const big_market = """
  id,lat,lon,workload,rep
  Big,40,-80,118,Ann
  Mill,40,-81,46,Bob
  Yard,40.2,-82,41,Bob
  Forge,41,-85.5,50,Cy
  Depot,40.8,-86,45,Cy

  """

const big_team = "id,lat,lon,capacity\nAnn,40,-90,110\nBob,40,-80,90\nCy,41,-85,100\n"

test "a very large account isn't moved to where it does more harm" with scenarios {
  with_files(big_market, () => {
    expect run_command("accounts reps") == CommandResult {
      exit_code: 1,
      stdout: """
        NOT balanced: 1 workload is more than 5% off share.
        5 accounts (0 locked), 3 representatives.
        Warning: 1 representative has more work than capacity.

        Territories
        Rep  Accounts  Capacity  Workload  Off share  Handicap km  Travel km
        Ann         1       110       118      +7.3%            -      851.4
        Bob         2        90        87      -3.3%          0.0      256.7
        Cy          2       100        95      -5.0%          0.0      128.9

        Ann: Big
        Bob: Mill, Yard
        Cy: Forge, Depot

        Travel
                 Accounts  Total km  Average km, by workload
        Today           5    1237.0                    391.4
        Planned         5    1237.0                    391.4

        Accounts that change hands: 0

        Imbalance that remains
        Rep  Workload  Locked  Largest customer         Allowed  Outside by
        Ann       118       0               118  104.5 to 115.5    2.5 over

        """,
    }
  }, big_team)
}

test "nor is it under a limit that allows the move" with scenarios {
  with_files(big_market, () => {
    expect run_command("accounts reps --max-moves 5") == CommandResult {
      exit_code: 1,
      stdout: """
        NOT balanced: 1 workload is more than 5% off share.
        5 accounts (0 locked), 3 representatives.
        Warning: 1 representative has more work than capacity.

        Territories
        Rep  Accounts  Capacity  Workload  Off share  Handicap km  Travel km
        Ann         1       110       118      +7.3%            -      851.4
        Bob         2        90        87      -3.3%          0.0      256.7
        Cy          2       100        95      -5.0%          0.0      128.9

        Ann: Big
        Bob: Mill, Yard
        Cy: Forge, Depot

        Travel
                 Accounts  Total km  Average km, by workload
        Today           5    1237.0                    391.4
        Planned         5    1237.0                    391.4

        Limit on moves: 5 (0 forced)
                        Moves  Reps outside the band  Average km, by workload
        With the limit      0                      1                    391.4
        Without it          0                      1                    391.4

        Gains and losses
        Rep  Workload today  Accounts in  Work in  Accounts out  Work out
        Ann             118            0        0             0         0
        Bob              87            0        0             0         0
        Cy               95            0        0             0         0

        Accounts that change hands: 0

        Imbalance that remains
        Rep  Workload  Locked  Largest customer         Allowed  Outside by
        Ann       118       0               118  104.5 to 115.5    2.5 over

        """,
    }
  }, big_team)
}

test "nor when a small account that nobody has is added" with scenarios {
  with_files("{big_market}New,41,-85.1,2,\n", () => {
    expect run_command("accounts reps") == CommandResult {
      exit_code: 1,
      stdout: """
        NOT balanced: 1 workload is more than 5% off share.
        6 accounts (0 locked), 3 representatives.
        Warning: 1 representative has more work than capacity.

        Territories
        Rep  Accounts  Capacity  Workload  Off share  Handicap km  Travel km
        Ann         1       110       118      +6.6%            -      851.4
        Bob         2        90        87      -4.0%       -143.2      256.7
        Cy          3       100        97      -3.6%          0.0      137.3

        Ann: Big
        Bob: Mill, Yard
        Cy: Forge, Depot, New

        Travel
                                Accounts  Total km  Average km, by workload
        Today                          5    1237.0                    391.4
        Planned, same accounts         5    1237.0                    391.4
        Planned                        6    1245.4                    388.9

        Accounts that change hands: 1
        Account  From      To  Workload
        New      (nobody)  Cy         2

        Imbalance that remains
        Rep  Workload  Locked  Largest customer             Allowed  Outside by
        Ann       118       0               118  105.1967 to 116.27   1.73 over

        """,
    }
  }, big_team)
}

test "a shortfall is spread when locks leave nobody room for a large account" with scenarios {
  accounts = """
    id,lat,lon,workload,rep,locked
    Big,40,-90,100,Ann,
    L1,40,-90,30,Ann,yes
    L2,40,-88,70,Bob,yes
    b1,40.2,-88.6,5,Bob,
    b2,40.2,-88.2,5,Bob,
    b3,40.2,-87.8,5,Bob,
    b4,40.2,-87.4,5,Bob,
    L3,40,-86,70,Cy,yes
    c1,40.2,-86.6,5,Cy,
    c2,40.2,-86.2,5,Cy,
    c3,40.2,-85.8,5,Cy,
    c4,40.2,-85.4,5,Cy,
    L4,40,-84,70,Di,yes
    d1,40.2,-84.6,5,Di,
    d2,40.2,-84.2,5,Di,
    d3,40.2,-83.8,5,Di,
    d4,40.2,-83.4,5,Di,

    """
  reps = "id,lat,lon,capacity\nAnn,40,-90,100\nBob,40,-88,100\nCy,40,-86,100\nDi,40,-84,100\n"
  with_files(accounts, () => {
    expect run_command("accounts reps") == CommandResult {
      exit_code: 1,
      stdout: """
        NOT balanced: 4 workloads are more than 5% off share.
        17 accounts (4 locked), 4 representatives.
        Warning: 1 representative has more work than capacity.

        Territories
        Rep  Accounts  Capacity  Workload  Off share  Handicap km  Travel km
        Ann         2       100       130     +30.0%            -        0.0
        Bob         5       100        90     -10.0%         -0.3      167.3
        Cy          5       100        90     -10.0%          0.0      167.3
        Di          5       100        90     -10.0%         -0.3      167.3

        Ann: Big, L1
        Bob: L2, b1, b2, b3, b4
        Cy: L3, c1, c2, c3, c4
        Di: L4, d1, d2, d3, d4

        Travel
                 Accounts  Total km  Average km, by workload
        Today          17     502.0                      6.3
        Planned        17     502.0                      6.3

        Accounts that change hands: 0

        Imbalance that remains
        Rep  Workload  Locked  Largest customer    Allowed  Outside by
        Ann       130      30               100  95 to 105     25 over
        Bob        90      70                70  95 to 105     5 under
        Cy         90      70                70  95 to 105     5 under
        Di         90      70                70  95 to 105     5 under

        """,
    }
  }, reps)
}

test "the handicaps are those of locking a large account where room was made for it"
    with scenarios {
  accounts = """
    id,lat,lon,workload,rep,locked
    Hotel,40,-90,80,Ann,yes
    Big,41,-88,120,Cy,
    s0,40.5,-89.4,10,Ann,
    s1,40.5,-89.4,10,Ann,
    s2,40.5,-89.4,10,Ann,
    s3,40.5,-89.4,10,Ann,
    s4,40.5,-89.4,10,Ann,
    s5,40.5,-89.4,10,Ann,
    s6,40.5,-89.4,10,Ann,
    s7,40.5,-89.4,10,Ann,
    s8,40.5,-89.4,10,Ann,
    s9,40.5,-89.4,10,Ann,

    """
  reps = "id,lat,lon,capacity\nAnn,40,-90,200\nCy,41,-88,100\n"
  with_files(accounts, () => {
    expect run_command("accounts reps") == CommandResult {
      stdout: """
        Balanced: every workload is within 5% of its share.
        12 accounts (1 locked), 2 representatives.

        Territories
        Rep  Accounts  Capacity  Workload  Off share  Handicap km  Travel km
        Ann         2       200       200       0.0%          0.0      202.4
        Cy         10       100       100       0.0%       +203.5     1303.8

        Ann: Hotel, Big
        Cy: s0, s1, s2, s3, s4, s5, s6, s7, s8, s9

        Travel
                 Accounts  Total km  Average km, by workload
        Today          12     753.9                     25.1
        Planned        12    1506.2                    124.4

        Accounts that change hands: 11
        Account  From  To   Workload
        Big      Cy    Ann       120
        s0       Ann   Cy         10
        s1       Ann   Cy         10
        s2       Ann   Cy         10
        s3       Ann   Cy         10
        s4       Ann   Cy         10
        s5       Ann   Cy         10
        s6       Ann   Cy         10
        s7       Ann   Cy         10
        s8       Ann   Cy         10
        s9       Ann   Cy         10

        Imbalance that remains: none

        """,
    }
  }, reps)
}
