// Tests --max-moves. How good a plan the search finds within a limit is in rationing.tests.
import server/scenarios { CommandResult, read_file, run_command }
import ./main { header, north_and_south, refusal, with_files }
import ./roster { Holder }
import ./samples { account, branch, rep }

// Ann has too much. The usual plan gives Acme's two branches to Bob.
const ann_has_more =
  "Mill,40.1,-90,40,,Ann,\nForge,40.6,-90,20,,Ann,\nClinic,40.8,-90,20,,Ann,yes\n"
    + "Acme East,40.9,-89.9,10,Acme,Ann,\nAcme West,40.9,-90.1,10,Acme,Ann,\n"
    + "Depot,40.2,-90,20,,Ann,\nYard,41.9,-90,50,,Bob,\nStore,41.6,-90,30,,Bob,\n"

// Reading a limit.

fn of_2000(text: Str) -> Int? { Limit.read(text).map(limit => limit.in_accounts(2000)) }

test "a limit is a count, or a percentage that's rounded down" {
  (text, expected) = each(
    ("0", 0),
    ("023", 23),
    ("5000", 5000),
    ("0%", 0),
    ("0.04%", 0),
    ("0.05%", 1),
    (".5%", 10),
    ("7.5%", 150),
    ("7.54%", 150),
    ("99.99%", 1999),
    ("100.00%", 2000),
  )
  expect of_2000(text) == expected
}

test "a limit's count may be of any size" {
  expect of_2000("9223372036854775808") == Int.max_value()
  expect Limit.read("00123456789012345678901234567890") == :vast("123456789012345678901234567890")
}

test "a limit can't have a sign, an exponent, extra decimals or a percentage above 100" {
  expect of_2000(each("", "-1", "+1", "2.5", "2.0", "1e2", "1,000", " 1", "ten", "٣")) is none
  expect of_2000(each("%", ".%", "-0%", "+1%", "1e1%", "5 %", "5%%", "1.2.%")) is none
  expect of_2000(each("100.01%", "1.234%", "1.500%", "99999999999999999999%")) is none
}

test "a limit that's neither a whole number nor a percentage is refused" with scenarios {
  with_files("{header}{ann_has_more}", () => {
    ran = run_command("accounts reps --max-moves {each("2.5", "-1", "100.01%", "few")}")
    expect ran.exit_code == 2 and ran.stdout == "" and ran.stderr.contains("--max-moves")
  }, reps: north_and_south)
}

test "a limit is shown in full however large it is, and no work has no average" with scenarios {
  with_files("{header}a,0,0,0,,Ann,\n", () => {
    expect run_command("accounts reps --max-moves 100000000000000000000").stdout.contains("""
      Limit on moves: 100000000000000000000 (0 forced)
                      Moves  Reps outside the band  Average km, by workload
      With the limit      0                      0                        -
      Without it          0                      0                        -
      """)
  })
}

// Forced moves.

// The third representative has no capacity.
fn forced_for(holders: [Holder]) -> Int {
  accounts = holders.map(holder => branch("chain", holder)) + [account(0.0, 1, :held(0))]
  forced([rep(0.0), rep(1.0), rep(2.0, 0)], accounts, customers.group(accounts))
}

test "a customer's moves are forced, but for the most that one holder has" {
  expect forced_for([:held(1), :held(1)]) == 0
  expect forced_for([:held(0), :held(1), :held(1)]) == 1
  expect forced_for([:held(0), :held(2), :held(2)]) == 2
  expect forced_for([:nobody, :departed("Cy"), :held(2)]) == 3
}

test "a lock forces its customer's other branches to join it" {
  expect forced_for([:locked(0), :held(1), :held(1), :held(0)]) == 2
  expect forced_for([:locked(2), :held(2), :nobody]) == 1
}

test "a protected branch forces its customer's other branches to join it" {
  expect forced_for([:protected(0), :held(1), :held(1), :held(0)]) == 2
}

test "a limit below the forced moves is refused, and nothing is saved" with scenarios {
  rows =
    "Acme 1,40.1,-90,10,Acme,Ann,yes\nAcme 2,41.8,-90,10,Acme,Bob,\nAcme 3,41.9,-90,10,Acme,Bob,\n"
      + "Bolt 1,40.2,-90,10,Bolt,Ann,\nBolt 2,41.7,-90,10,Bolt,Bob,\nBolt 3,41.6,-90,10,Bolt,Bob,\n"
      + "Mill,41,-88.2,10,,Cleo,\nDepot,40.5,-90,10,,Dev,\nProspect,41.5,-90,0,,,\n"
  with_files(
    "{header}{rows}",
    () => {
      expect run_command("accounts reps --max-moves {each("5", "66.66%")} --out plan")
        == refusal("--max-moves has to be at least 6 to cover the moves that are forced")
      expect read_file("plan") is none
      expect run_command("accounts reps --max-moves 66.67%").stdout.contains("change hands: 6\n")
    },
    reps: "{north_and_south}Cleo,41,-88,0\n",
  )
}

test "split customers, and accounts that nobody has, force moves" with scenarios {
  rows = "Mill,40.1,-90,65,,Ann,\nForge,41.7,-90,15,,Ann,\nYard,41.9,-90,60,,Bob,\n"
    + "Store,40.3,-90,15,,Bob,\nAcme North,41.4,-90,10,Acme,Bob,\n"
    + "Acme South,41.2,-90,5,Acme,Ann,\nDepot,40.5,-90,20,,Dev,\nDairy,41.6,-90,10,,,\n"
  with_files("{header}{rows}", () => {
    expect run_command("accounts reps --max-moves 3") == CommandResult {
      stdout: """
        Balanced: every workload is within 5% of its share.
        8 accounts (0 locked), 2 representatives.

        Territories
        Rep  Accounts  Capacity  Workload  Off share  Handicap km  Travel km
        Ann         3       100       100       0.0%          0.0      255.7
        Bob         5       100       100       0.0%          0.0      400.3

        Ann: Mill, Forge, Depot
        Bob: Yard, Store, Acme North, Acme South, Dairy

        Travel
                                Accounts  Total km  Average km, by workload
        Today                          6     600.5                     49.4
        Planned, same accounts         6     556.0                     48.1
        Planned                        8     656.1                     48.6

        Limit on moves: 3 (3 forced)
                        Moves  Reps outside the band  Average km, by workload
        With the limit      3                      0                     48.6
        Without it          5                      0                     25.3

        Gains and losses
        Rep  Workload today  Accounts in  Work in  Accounts out  Work out
        Ann              85            1       20             1         5
        Bob              85            2       15             0         0

        Accounts that change hands: 3
        Account     From            To   Workload
        Acme South  Ann             Bob         5
        Depot       Dev (departed)  Ann        20
        Dairy       (nobody)        Bob        10

        Imbalance that remains: none

        """,
    }
  }, reps: north_and_south)
}

// The plan and its report.

test "--out saves the limited plan, which is the usual one if that's within the limit"
    with scenarios {
  with_files("{header}{ann_has_more}", () => {
    expect run_command("accounts reps --out usual").exit_code == 0
    expect run_command("accounts reps --max-moves 2 --out plan").exit_code == 0
    expect read_file("plan") == read_file("usual")
    expect run_command("accounts reps --max-moves 0 --out plan").exit_code == 1
    expect read_file("plan") is some(saved) and not saved.contains("Bob,Ann")
  }, reps: north_and_south)
}

test "a limit that the usual plan meets only adds two tables" with scenarios {
  with_files("{header}{ann_has_more}", () => {
    expect run_command("accounts reps --max-moves 2") == CommandResult {
      stdout: """
        Balanced: every workload is within 5% of its share.
        8 accounts (1 locked), 2 representatives.

        Territories
        Rep  Accounts  Capacity  Workload  Off share  Handicap km  Travel km
        Ann         4       100       100       0.0%          0.0      189.0
        Bob         4       100       100       0.0%        -56.5      300.8

        Ann: Mill, Forge, Clinic, Depot
        Bob: Acme East, Acme West, Yard, Store

        Travel
                 Accounts  Total km  Average km, by workload
        Today           8     445.5                     39.5
        Planned         8     489.8                     41.7

        Limit on moves: 2 (0 forced)
                        Moves  Reps outside the band  Average km, by workload
        With the limit      2                      0                     41.7
        Without it          2                      0                     41.7

        Gains and losses
        Rep  Workload today  Accounts in  Work in  Accounts out  Work out
        Ann             120            0        0             2        20
        Bob              80            2       20             0         0

        Accounts that change hands: 2
        Account    From  To   Workload
        Acme East  Ann   Bob        10
        Acme West  Ann   Bob        10

        Imbalance that remains: none

        """,
    }
  }, reps: north_and_south)
}

test "the limit on moves outranks balance" with scenarios {
  with_files("{header}{ann_has_more}", () => {
    expect run_command("accounts reps --max-moves 0") == CommandResult {
      exit_code: 1,
      stdout: """
        NOT balanced: 2 workloads are more than 5% off share.
        8 accounts (1 locked), 2 representatives.
        Warning: 1 representative has more work than capacity.

        Territories
        Rep  Accounts  Capacity  Workload  Off share  Handicap km  Travel km
        Ann         6       100       120     +20.0%          0.0      389.9
        Bob         2       100        80     -20.0%        -56.5       55.6

        Ann: Mill, Forge, Clinic, Acme East, Acme West, Depot
        Bob: Yard, Store

        Travel
                 Accounts  Total km  Average km, by workload
        Today           8     445.5                     39.5
        Planned         8     445.5                     39.5

        Limit on moves: 0 (0 forced)
                        Moves  Reps outside the band  Average km, by workload
        With the limit      0                      2                     39.5
        Without it          2                      0                     41.7

        Gains and losses
        Rep  Workload today  Accounts in  Work in  Accounts out  Work out
        Ann             120            0        0             0         0
        Bob              80            0        0             0         0

        Accounts that change hands: 0

        Imbalance that remains
        Rep  Workload  Locked  Largest customer    Allowed  Outside by
        Ann       120      20                40  95 to 105     15 over
        Bob        80       0                50  95 to 105    15 under

        """,
    }
  }, reps: north_and_south)
}

test "a limit is met by a plan that's balanced with more travel" with scenarios {
  with_files("{header}{ann_has_more}", () => {
    expect run_command("accounts reps --max-moves 1") == CommandResult {
      stdout: """
        Balanced: every workload is within 5% of its share.
        8 accounts (1 locked), 2 representatives.

        Territories
        Rep  Accounts  Capacity  Workload  Off share  Handicap km  Travel km
        Ann         5       100       100       0.0%          0.0      323.2
        Bob         3       100       100       0.0%        -56.5      211.3

        Ann: Mill, Clinic, Acme East, Acme West, Depot
        Bob: Forge, Yard, Store

        Travel
                 Accounts  Total km  Average km, by workload
        Today           8     445.5                     39.5
        Planned         8     534.5                     48.4

        Limit on moves: 1 (0 forced)
                        Moves  Reps outside the band  Average km, by workload
        With the limit      1                      0                     48.4
        Without it          2                      0                     41.7

        Gains and losses
        Rep  Workload today  Accounts in  Work in  Accounts out  Work out
        Ann             120            0        0             1        20
        Bob              80            1       20             0         0

        Accounts that change hands: 1
        Account  From  To   Workload
        Forge    Ann   Bob        20

        Imbalance that remains: none

        """,
    }
  }, reps: north_and_south)
}

test "a limit too low for balance leaves the least total outside the band" with scenarios {
  rows = "Mill,40.1,-90,70,,Ann,yes\nForge,40.3,-89.4,35,,Ann,\nClinic,40.5,-89,25,,Ann,\n"
    + "Depot,40.6,-88.8,20,,Ann,\nYard,41.9,-90,75,,Bob,yes\nStore,41.7,-89.4,30,,Bob,\n"
    + "Dairy,41.5,-89,25,,Bob,\nGarage,41.4,-88.8,20,,Bob,\n"
  with_files(
    "{header}{rows}",
    () => {
      expect run_command("accounts reps --max-moves 35%") == CommandResult {
        exit_code: 1,
        stdout: """
          NOT balanced: 3 workloads are more than 5% off share.
          8 accounts (2 locked), 3 representatives.
          Warning: 2 representatives have more work than capacity.

          Territories
          Rep   Accounts  Capacity  Workload  Off share  Handicap km  Travel km
          Ann          3       100       115     +15.0%          0.0      234.3
          Bob          3       100       120     +20.0%          0.0      230.9
          Cleo         2       100        65     -35.0%        -81.5      281.9

          Ann: Mill, Clinic, Depot
          Bob: Yard, Dairy, Garage
          Cleo: Forge, Store

          Travel
                   Accounts  Total km  Average km, by workload
          Today           8     585.9                     51.4
          Planned         8     747.0                     68.8

          Limit on moves: 2 (0 forced)
                          Moves  Reps outside the band  Average km, by workload
          With the limit      2                      3                     68.8
          Without it          4                      0                     54.0

          Gains and losses
          Rep   Workload today  Accounts in  Work in  Accounts out  Work out
          Ann              150            0        0             1        35
          Bob              150            0        0             1        30
          Cleo               0            2       65             0         0

          Accounts that change hands: 2
          Account  From  To    Workload
          Forge    Ann   Cleo        35
          Store    Bob   Cleo        30

          Imbalance that remains
          Rep   Workload  Locked  Largest customer    Allowed  Outside by
          Ann        115      70                70  95 to 105     10 over
          Bob        120      75                75  95 to 105     15 over
          Cleo        65       0                35  95 to 105    30 under

          """,
      }
    },
    reps: "{north_and_south}Cleo,41,-88,100\n",
  )
}
