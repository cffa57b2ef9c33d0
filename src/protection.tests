// Tests --protect.
import server/scenarios { CommandResult, read_file, run_command }
import ./main { header, refusal, with_files }
import ./model { Force }
import ./roster { Holder }
import ./samples { account, branch, rep }

const west_and_east = "id,lat,lon,capacity\nAnn,40,-88,150\nBob,40,-86,150\n"

// Ann has too much. The usual plan gives Mill to Bob.
const ann_has_two_keys =
  "Hotel,40,-87.9,60,,Ann,\nForge,40,-87.5,20,,Ann,\nDairy,40,-87.4,20,,Ann,\n"
    + "Mill,40,-87.1,40,,Ann,\nPrint,40,-86.2,25,,Bob,\nQuarry,40,-86.1,35,,Bob,\n"

// Reading a cut-off.

test "a cut-off is accepted exactly if it would be as a workload" with scenarios {
  (spellings, exit_code) =
    each(("0 40.0001 007 .5 +4 4e1 1e12 1.50000", 0), ("10% -1 0.00001 2e12 1e99 NaN few ", 2))
  for spelling in spellings.split(' ') {
    with_files("{header}a,0,0,{spelling},,Ann,\n", () => {
      expect run_command("accounts reps --band 100").exit_code == exit_code
    })

    with_files("{header}a,0,0,1,,Ann,\n", () => {
      ran = run_command("accounts reps --band 100 --protect={spelling}")
      expect ran.exit_code == exit_code
      expect exit_code == 0 or (ran.stdout == "" and ran.stderr.contains("--protect"))
    })
  }
}

test "--protect refuses a percentage" with scenarios {
  with_files("{header}{ann_has_two_keys}", () => {
    ran = run_command("accounts reps --protect 10%")
    expect ran.exit_code == 2 and ran.stdout == "" and ran.stderr.contains("--protect")
  }, reps: west_and_east)
}

// Which accounts are protected.

// The second representative has no capacity.
fn holders(accounts: [Account], cutoff: Amount?) -> List<Holder> {
  apply([rep(0.0), rep(1.0, 0)], accounts, cutoff).map(each_account => each_account.holder)
}

test "an account is protected if its workload is the cut-off or more" {
  accounts = [
    account(0.0, 0, :held(0)),
    account(0.0, 39.9999, :held(0)),
    account(0.0, 40, :held(0)),
  ]
  expect holders(accounts, 0) == [:protected(0), :protected(0), :protected(0)]
  expect holders(accounts, 40) == [:held(0), :held(0), :protected(0)]
  expect holders(accounts, 40.0001) == [:held(0), :held(0), :held(0)]
  expect holders(accounts, none) == [:held(0), :held(0), :held(0)]
}

test "the workloads of a customer's branches aren't added up to reach the cut-off" {
  expect holders([branch("a", :held(0)), branch("a", :held(0))], 2) == [:held(0), :held(0)]
}

test "a key account isn't protected if it's locked, or if nobody with capacity has it" {
  holder: Holder = each(:locked(0), :locked(1), :held(1), :nobody, :departed("Cy"))
  expect holders([account(0.0, 50, holder)], 40) == [holder]
}

test "an account just below the cut-off may move" with scenarios {
  with_files("{header}{ann_has_two_keys}", () => {
    expect run_command("accounts reps --protect 40.0001") == CommandResult {
      stdout: """
        Balanced: every workload is within 5% of its share.
        6 accounts (0 locked, 1 protected), 2 representatives.

        Territories
        Rep  Accounts  Capacity  Workload  Off share  Handicap km  Travel km
        Ann         3       150       100       0.0%          0.0      102.2
        Bob         3       150       100       0.0%        -17.8      119.3

        Ann: Hotel, Forge, Dairy
        Bob: Mill, Print, Quarry

        Travel
                 Accounts  Total km  Average km, by workload
        Today           6     204.4                     30.9
        Planned         6     221.5                     34.3

        Accounts that change hands: 1
        Account  From  To   Workload
        Mill     Ann   Bob        40

        Imbalance that remains: none

        """,
    }
  }, reps: west_and_east)
}

test "a key account isn't counted as protected if it's locked, or nobody can keep it"
    with scenarios {
  rows = "Hotel,40,-87.9,50,,Ann,yes\nForge,40,-87.7,50,,Dev,\nMill,40,-87.2,50,,Bob,\n"
    + "Dairy,40,-87.6,50,,Cleo,\nPrint,40,-86.2,50,,,\nQuarry,40,-86.1,50,,Bob,\n"
  with_files(
    "{header}{rows}",
    () => {
      expect run_command("accounts reps --protect 50") == CommandResult {
        stdout: """
          Balanced: every workload is within 5% of its share.
          6 accounts (1 locked, 2 protected), 3 representatives.

          Territories
          Rep   Accounts  Capacity  Workload  Off share  Handicap km  Travel km
          Ann          3       150       150       0.0%        -22.2       68.1
          Bob          3       150       150       0.0%          0.0      127.8
          Cleo         0         0         0          -            -        0.0

          Ann: Hotel, Forge, Dairy
          Bob: Mill, Print, Quarry
          Cleo: no accounts

          Travel
                                  Accounts  Total km  Average km, by workload
          Today                          4     241.5                     60.4
          Planned, same accounts         4     153.3                     38.3
          Planned                        6     195.9                     32.7

          Accounts that change hands: 3
          Account  From            To   Workload
          Forge    Dev (departed)  Ann        50
          Dairy    Cleo            Ann        50
          Print    (nobody)        Bob        50

          Imbalance that remains: none

          """,
      }
    },
    reps: "{west_and_east}Cleo,41,-87,0\n",
  )
}

test "a cut-off of 0 protects dormant accounts too" with scenarios {
  rows = "Hotel,40,-87.9,70,,Ann,\nKiosk,40,-86.3,0,,Ann,\nMill,40,-86.4,30,,Ann,\n"
    + "Forge,40,-87.6,30,,Bob,\nQuarry,40,-86.1,50,,Bob,\nPrint,40,-86.2,20,,,\n"
  with_files("{header}{rows}", () => {
    expect run_command("accounts reps --protect 0") == CommandResult {
      stdout: """
        Balanced: every workload is within 5% of its share.
        6 accounts (0 locked, 5 protected), 2 representatives.

        Territories
        Rep  Accounts  Capacity  Workload  Off share  Handicap km  Travel km
        Ann         3       150       100       0.0%            -      289.6
        Bob         3       150       100       0.0%          0.0      161.8

        Ann: Hotel, Kiosk, Mill
        Bob: Forge, Quarry, Print

        Travel
                                Accounts  Total km  Average km, by workload
        Today                          5     434.4                     51.1
        Planned, same accounts         5     434.4                     51.1
        Planned                        6     451.5                     47.7

        Accounts that change hands: 1
        Account  From      To   Workload
        Print    (nobody)  Bob        20

        Imbalance that remains: none

        """,
    }
  }, reps: west_and_east)
}

test "small branches aren't key accounts, however large their customer is" with scenarios {
  rows = "Hotel,40,-87.9,60,,Ann,\nDairy West,40,-87.5,20,Dairy,Ann,\n"
    + "Dairy East,40,-87.4,20,Dairy,Ann,\nMill,40,-87.1,40,,Ann,\nPrint,40,-86.2,25,,Bob,\n"
    + "Quarry,40,-86.1,35,,Bob,\n"
  with_files("{header}{rows}", () => {
    expect run_command("accounts reps --protect 40") == CommandResult {
      stdout: """
        Balanced: every workload is within 5% of its share.
        6 accounts (0 locked, 2 protected), 2 representatives.

        Territories
        Rep  Accounts  Capacity  Workload  Off share  Handicap km  Travel km
        Ann         2       150       100       0.0%          0.0       85.2
        Bob         4       150       100       0.0%        -77.4      272.6

        Ann: Hotel, Mill
        Bob: Dairy West, Dairy East, Print, Quarry

        Travel
                 Accounts  Total km  Average km, by workload
        Today           6     204.4                     30.9
        Planned         6     357.8                     46.2

        Accounts that change hands: 2
        Account     From  To   Workload
        Dairy West  Ann   Bob        20
        Dairy East  Ann   Bob        20

        Imbalance that remains: none

        """,
    }
  }, reps: west_and_east)
}

test "the protected accounts are counted even if there are none" with scenarios {
  with_files("{header}{ann_has_two_keys}", () => {
    expect run_command("accounts reps --protect 500") == CommandResult {
      stdout: """
        Balanced: every workload is within 5% of its share.
        6 accounts (0 locked, 0 protected), 2 representatives.

        Territories
        Rep  Accounts  Capacity  Workload  Off share  Handicap km  Travel km
        Ann         3       150       100       0.0%          0.0      102.2
        Bob         3       150       100       0.0%        -17.8      119.3

        Ann: Hotel, Forge, Dairy
        Bob: Mill, Print, Quarry

        Travel
                 Accounts  Total km  Average km, by workload
        Today           6     204.4                     30.9
        Planned         6     221.5                     34.3

        Accounts that change hands: 1
        Account  From  To   Workload
        Mill     Ann   Bob        40

        Imbalance that remains: none

        """,
    }
  }, reps: west_and_east)
}

// The plan around them.

test "key accounts stay, and the rest are planned around them" with scenarios {
  with_files("{header}{ann_has_two_keys}", () => {
    expect run_command("accounts reps --protect 40") == CommandResult {
      stdout: """
        Balanced: every workload is within 5% of its share.
        6 accounts (0 locked, 2 protected), 2 representatives.

        Territories
        Rep  Accounts  Capacity  Workload  Off share  Handicap km  Travel km
        Ann         2       150       100       0.0%          0.0       85.2
        Bob         4       150       100       0.0%        -85.9      272.6

        Ann: Hotel, Mill
        Bob: Forge, Dairy, Print, Quarry

        Travel
                 Accounts  Total km  Average km, by workload
        Today           6     204.4                     30.9
        Planned         6     357.8                     46.2

        Accounts that change hands: 2
        Account  From  To   Workload
        Forge    Ann   Bob        20
        Dairy    Ann   Bob        20

        Imbalance that remains: none

        """,
    }
  }, reps: west_and_east)
}

test "key accounts are protected in both of the plans that a limit compares" with scenarios {
  with_files("{header}{ann_has_two_keys}", () => {
    expect run_command("accounts reps --protect 40 --max-moves 1") == CommandResult {
      exit_code: 1,
      stdout: """
        NOT balanced: 2 workloads are more than 5% off share.
        6 accounts (0 locked, 2 protected), 2 representatives.

        Territories
        Rep  Accounts  Capacity  Workload  Off share  Handicap km  Travel km
        Ann         3       150       120     +20.0%          0.0      127.8
        Bob         3       150        80     -20.0%        -85.9      144.8

        Ann: Hotel, Forge, Mill
        Bob: Dairy, Print, Quarry

        Travel
                 Accounts  Total km  Average km, by workload
        Today           6     204.4                     30.9
        Planned         6     272.6                     37.7

        Limit on moves: 1 (0 forced)
                        Moves  Reps outside the band  Average km, by workload
        With the limit      1                      2                     37.7
        Without it          2                      0                     46.2

        Gains and losses
        Rep  Workload today  Accounts in  Work in  Accounts out  Work out
        Ann             140            0        0             1        20
        Bob              60            1       20             0         0

        Accounts that change hands: 1
        Account  From  To   Workload
        Dairy    Ann   Bob        20

        Imbalance that remains
        Rep  Workload  Locked  Largest customer    Allowed  Outside by
        Ann       120     100                60  95 to 105     15 over
        Bob        80       0                35  95 to 105    15 under

        """,
    }
  }, reps: west_and_east)
}

test "a key branch forces its customer's other branches to join it" with scenarios {
  rows = "a,0,0.9,9,Acme,Ann,\nb,0,0.9,1,Acme,Bob,\nc,0,0.9,1,Acme,Bob,\nd,0,0.1,11,,Bob,\n"
  with_files("{header}{rows}", () => {
    report = run_command("accounts reps --protect 9").stdout
    expect report.contains("(0 locked, 2 protected)") and report.contains("Ann: a, b, c\nBob: d\n")
    expect run_command("accounts reps --protect 9 --max-moves 1")
      == refusal("--max-moves has to be at least 2 to cover the moves that are forced")
  })
}

test "protection that would split a customer is refused, and nothing is saved" with scenarios {
  (first_lock, last_lock, reason) = each(
    ("", "", "a is a key account with Ann, but c is a key account with Bob"),
    ("yes", "", "a is locked to Ann, but c is a key account with Bob"),
    ("", "yes", "a is a key account with Ann, but c is locked to Bob"),
  )
  rows = "x,0,0,9,,Bob,\nb,0,0,1,Acme,Bob,\n"
    + "a,0,0,9,Acme,Ann,{first_lock}\nc,0,1,9,acme,Bob,{last_lock}\n"
  with_files("{header}{rows}", () => {
    expect run_command("accounts reps --protect 9 --out plan")
      == refusal("accounts: --protect would split a customer: {reason}")
    expect read_file("plan") is none
    expect run_command("accounts reps --protect 9.0001 --band 100").exit_code == 0
  })
}

test "a cut-off that reaches two representatives' branches of one customer is refused"
    with scenarios {
  accounts = """
    id,lat,lon,workload,customer,rep
    Acme West,40,-89.5,40,Acme,Ann
    Acme East,40,-86.5,45,Acme,Bob
    Mill,40,-88,85,,Bob

    """
  reps = "id,lat,lon,capacity\nAnn,40,-90,100\nBob,40,-86,100\n"
  with_files(accounts, () => {
    expect run_command("accounts reps --protect 40") == refusal(
      "accounts: --protect would split a customer: "
        + "Acme West is a key account with Ann, but Acme East is a key account with Bob"
    )
  }, reps)
}

// The exit code, --out, and all of the report but its second line.
fn plan_for(force: Force, options: Str) -> (Int, Text?, List<Text>) {
  var outputs: (Int, Text?, List<Text>) = (0, none, [])
  with_files(force.accounts_csv(), () => {
    ran = run_command("accounts reps {force.options()} {options} --out plan")
    lines = ran.stdout.lines().filter(line => not line.ends_with("3 representatives."))
    outputs = (ran.exit_code, read_file("plan"), lines.map(line => Text(line)))
  }, reps: force.reps_csv())

  outputs
}

test "protecting accounts gives the plan and the handicaps that locking them by hand does" (
  drawn: Force,
) with scenarios {
  set_time_limit(120s)
  (force, limit) = each((drawn, ""), (drawn.with_nothing_forced(), "--max-moves 1"))
  expect plan_for(force, limit) == plan_for(force.locked_by_hand(), limit)
}

test "a cut-off above every account leaves the plan as it is without the option" (drawn: Force)
    with scenarios {
  set_time_limit(120s)
  force = drawn.without_cutoff()
  expect plan_for(force, "--protect 10.0001") == plan_for(force, "")
}
