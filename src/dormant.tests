// Tests who gets a dormant customer, which is one with no work.
import random
import server/scenarios { CommandResult, run_command }
import ./cases { Case, small_case }
import ./customers
import ./main { header, north_and_south, two_reps, with_files }
import ./plan { Plan }
import ./planner
import ./roster { Account, Holder, Quantity, Rep }
import ./samples { Load, Spot, account, drawn_place, rep }

// The work is balanced today, but only because Bob has c, which is near Ann. So his handicap draws
// everything east of c to him.
const lopsided = "a,0,0.05,10,,Ann,\nb,0,0.1,10,,Ann,\nc,0,0.15,10,,Bob,\nd,0,0.9,10,,Bob,\n"

// Bases and sites are a few whole km apart, so ties are common, and no average is on the margin.
const margin_km = 2.01

// Through the command.

test "a dormant account isn't handed to a farther base" with scenarios {
  with_files("{header}{lopsided}z,0,0.2,0,,Ann,\n", () => {
    expect run_command("accounts reps") == CommandResult {
      stdout: """
        Balanced: every workload is within 5% of its share.
        5 accounts (0 locked), 2 representatives.

        Territories
        Rep  Accounts  Capacity  Workload  Off share  Handicap km  Travel km
        Ann         3        20        20       0.0%          0.0       38.9
        Bob         2        20        20       0.0%        -83.4      105.6

        Ann: a, b, z
        Bob: c, d

        Travel
                 Accounts  Total km  Average km, by workload
        Today           5     144.6                     30.6
        Planned         5     144.6                     30.6

        Accounts that change hands: 0

        Imbalance that remains: none

        """,
    }
  })
}

test "a dormant account stays when balance moves a working one" with scenarios {
  rows = "a,0,0.05,10,,Ann,\nb,0,0.1,10,,Ann,\nc,0,0.15,10,,Ann,\nd,0,0.9,10,,Bob,\n"
  with_files("{header}{rows}z,0,0.2,0,,Ann,\n", () => {
    expect run_command("accounts reps") == CommandResult {
      stdout: """
        Balanced: every workload is within 5% of its share.
        5 accounts (0 locked), 2 representatives.

        Territories
        Rep  Accounts  Capacity  Workload  Off share  Handicap km  Travel km
        Ann         3        20        20       0.0%          0.0       38.9
        Bob         2        20        20       0.0%        -83.6      105.6

        Ann: a, b, z
        Bob: c, d

        Travel
                 Accounts  Total km  Average km, by workload
        Today           5      66.7                     11.1
        Planned         5     144.6                     30.6

        Accounts that change hands: 1
        Account  From  To   Workload
        c        Ann   Bob        10

        Imbalance that remains: none

        """,
    }
  })
}

test "a dormant account leaves for a base that's really nearer, but not for a trifle"
    with scenarios {
  rows = "tie,0,0.5004,0,,Ann,\nfar,0,0.8,0,,Ann,\nhome,0,0.02,0,,Bob,\ninside,0,0.3,0,,Bob,\n"
  with_files("{header}{lopsided}{rows}", () => {
    expect run_command("accounts reps") == CommandResult {
      stdout: """
        Balanced: every workload is within 5% of its share.
        8 accounts (0 locked), 2 representatives.

        Territories
        Rep  Accounts  Capacity  Workload  Off share  Handicap km  Travel km
        Ann         4        20        20       0.0%          0.0       74.5
        Bob         4        20        20       0.0%        -83.4      205.7

        Ann: a, b, tie, home
        Bob: c, d, far, inside

        Travel
                 Accounts  Total km  Average km, by workload
        Today           8     453.7                     30.6
        Planned         8     280.3                     30.6

        Accounts that change hands: 2
        Account  From  To   Workload
        far      Ann   Bob         0
        home     Bob   Ann         0

        Imbalance that remains: none

        """,
    }
  })
}

test "a dormant customer's distance is the average of its branches'" with scenarios {
  with_files("{header}{lopsided}x,0,0.2,0,Acme,Ann,\ny,0,0.6,0,Acme,Ann,\n", () => {
    expect run_command("accounts reps") == CommandResult {
      stdout: """
        Balanced: every workload is within 5% of its share.
        6 accounts (0 locked), 2 representatives.

        Territories
        Rep  Accounts  Capacity  Workload  Off share  Handicap km  Travel km
        Ann         4        20        20       0.0%          0.0      105.6
        Bob         2        20        20       0.0%        -83.4      105.6

        Ann: a, b, x, y
        Bob: c, d

        Travel
                 Accounts  Total km  Average km, by workload
        Today           6     211.3                     30.6
        Planned         6     211.3                     30.6

        Accounts that change hands: 0

        Imbalance that remains: none

        """,
    }
  })
}

test "a dormant branch follows its customer's working branch" with scenarios {
  rows = "a,0,0.05,10,,Ann,\nb,0,0.1,10,,Ann,\nc,0,0.15,10,,Bob,\nd,0,0.9,10,Acme,Bob,\n"
  with_files("{header}{rows}z,0,0.2,0,Acme,Ann,\n", () => {
    expect run_command("accounts reps") == CommandResult {
      stdout: """
        Balanced: every workload is within 5% of its share.
        5 accounts (0 locked), 2 representatives.

        Territories
        Rep  Accounts  Capacity  Workload  Off share  Handicap km  Travel km
        Ann         2        20        20       0.0%          0.0       16.7
        Bob         3        20        20       0.0%        -83.4      194.6

        Ann: a, b
        Bob: c, d, z

        Travel
                 Accounts  Total km  Average km, by workload
        Today           5     144.6                     30.6
        Planned         5     211.3                     30.6

        Accounts that change hands: 1
        Account  From  To   Workload
        z        Ann   Bob         0

        Imbalance that remains: none

        """,
    }
  })
}

test "a dormant account is placed by the handicaps if nobody can keep it" with scenarios {
  rows = "new,0,0.2,0,,,\nleft,0,0.25,0,,Dev,\nidle,0,0.3,0,,Cleo,\nkept,0,0.95,0,,Ann,yes\n"
  with_files("{header}{lopsided}{rows}", () => {
    expect run_command("accounts reps") == CommandResult {
      stdout: """
        Balanced: every workload is within 5% of its share.
        8 accounts (1 locked), 3 representatives.

        Territories
        Rep   Accounts  Capacity  Workload  Off share  Handicap km  Travel km
        Ann          3        20        20       0.0%          0.0      122.3
        Bob          5        20        20       0.0%        -83.4      355.8
        Cleo         0         0         0          -            -        0.0

        Ann: a, b, kept
        Bob: c, d, new, left, idle
        Cleo: no accounts

        Travel
                                Accounts  Total km  Average km, by workload
        Today                          6     227.9                     30.6
        Planned, same accounts         6     305.8                     30.6
        Planned                        8     478.1                     30.6

        Accounts that change hands: 3
        Account  From            To   Workload
        new      (nobody)        Bob         0
        left     Dev (departed)  Bob         0
        idle     Cleo            Bob         0

        Imbalance that remains: none

        """,
    }
  }, reps: "{two_reps}Cleo,0,0.3,0\n")
}

test "a dormant customer with a new branch isn't handed to a farther base" with scenarios {
  with_files("{header}{lopsided}x,0,0.2,0,Acme,Ann,\ny,0,0.25,0,Acme,,\n", () => {
    expect run_command("accounts reps") == CommandResult {
      stdout: """
        Balanced: every workload is within 5% of its share.
        6 accounts (0 locked), 2 representatives.

        Territories
        Rep  Accounts  Capacity  Workload  Off share  Handicap km  Travel km
        Ann         4        20        20       0.0%          0.0       66.7
        Bob         2        20        20       0.0%        -83.4      105.6

        Ann: a, b, x, y
        Bob: c, d

        Travel
                                Accounts  Total km  Average km, by workload
        Today                          5     144.6                     30.6
        Planned, same accounts         5     144.6                     30.6
        Planned                        6     172.4                     30.6

        Accounts that change hands: 1
        Account  From      To   Workload
        y        (nobody)  Ann         0

        Imbalance that remains: none

        """,
    }
  })
}

test "a split dormant customer goes to its nearest holder, a nearer base or its lock"
    with scenarios {
  rows = "x1,0,0.2,0,Acme,Bob,\nx2,0,0.25,0,Acme,Bob,\nx3,0,0.3,0,Acme,Ann,\n"
    + "y1,0,0.8,0,Bolt,Ann,\ny2,0,0.85,0,Bolt,,\n"
    + "z1,0,0.2,0,Crux,Ann,\nz2,0,0.3,0,Crux,Bob,yes\n"
  with_files("{header}{lopsided}{rows}", () => {
    expect run_command("accounts reps") == CommandResult {
      stdout: """
        Balanced: every workload is within 5% of its share.
        11 accounts (1 locked), 2 representatives.

        Territories
        Rep  Accounts  Capacity  Workload  Off share  Handicap km  Travel km
        Ann         5        20        20       0.0%          0.0      100.1
        Bob         6        20        20       0.0%        -83.4      311.3

        Ann: a, b, x1, x2, x3
        Bob: c, d, y1, y2, z1, z2

        Travel
                                Accounts  Total km  Average km, by workload
        Today                         10     517.1                     30.6
        Planned, same accounts        10     394.7                     30.6
        Planned                       11     411.4                     30.6

        Accounts that change hands: 5
        Account  From      To   Workload
        x1       Bob       Ann         0
        x2       Bob       Ann         0
        y1       Ann       Bob         0
        y2       (nobody)  Bob         0
        z1       Ann       Bob         0

        Imbalance that remains: none

        """,
    }
  })
}

test "of a dormant customer's tied holders, the one with most branches wins, and then the first"
    with scenarios {
  rows = "x1,0,0.4,0,Acme,Bob,\nx2,0,0.5012,0,Acme,Ann,\nx3,0,0.6,0,Acme,Ann,\n"
    + "y1,0,0.4008,0,Bolt,Bob,\ny2,0,0.6,0,Bolt,Ann,\n"
    + "z1,0,0.4,0,Crux,Ann,\nz2,0,0.4988,0,Crux,Bob,\nz3,0,0.6,0,Crux,Bob,\n"
  with_files("{header}{lopsided}{rows}", () => {
    expect run_command("accounts reps") == CommandResult {
      stdout: """
        Balanced: every workload is within 5% of its share.
        12 accounts (0 locked), 2 representatives.

        Territories
        Rep  Accounts  Capacity  Workload  Off share  Handicap km  Travel km
        Ann         7        20        20       0.0%          0.0      294.9
        Bob         5        20        20       0.0%        -83.4      272.6

        Ann: a, b, x1, x2, x3, y1, y2
        Bob: c, d, z1, z2, z3

        Travel
                 Accounts  Total km  Average km, by workload
        Today          12     589.5                     30.6
        Planned        12     567.5                     30.6

        Accounts that change hands: 3
        Account  From  To   Workload
        x1       Bob   Ann         0
        y1       Bob   Ann         0
        z1       Ann   Bob         0

        Imbalance that remains: none

        """,
    }
  })
}

test "someone who has departed or has no capacity can't keep a dormant customer" with scenarios {
  rows = "x1,0,0.2,0,Acme,Cleo,\nx2,0,0.25,0,Acme,Cleo,\nx3,0,0.3,0,Acme,Ann,\n"
    + "y1,0,0.2,0,Bolt,Cleo,\ny2,0,0.3,0,Bolt,Dev,\n"
  with_files("{header}{lopsided}{rows}", () => {
    expect run_command("accounts reps") == CommandResult {
      stdout: """
        Balanced: every workload is within 5% of its share.
        9 accounts (0 locked), 3 representatives.

        Territories
        Rep   Accounts  Capacity  Workload  Off share  Handicap km  Travel km
        Ann          5        20        20       0.0%          0.0      100.1
        Bob          4        20        20       0.0%        -83.4      272.4
        Cleo         0         0         0          -            -        0.0

        Ann: a, b, x1, x2, x3
        Bob: c, d, y1, y2
        Cleo: no accounts

        Travel
                                Accounts  Total km  Average km, by workload
        Today                          8     166.8                     30.6
        Planned, same accounts         8     294.7                     30.6
        Planned                        9     372.5                     30.6

        Accounts that change hands: 4
        Account  From            To   Workload
        x1       Cleo            Ann         0
        x2       Cleo            Ann         0
        y1       Cleo            Bob         0
        y2       Dev (departed)  Bob         0

        Imbalance that remains: none

        """,
    }
  }, reps: "{two_reps}Cleo,0,0.25,0\n")
}

// On drawn lists.

// For each account that was moved although its whole customer is dormant and could have stayed,
// returns the distance saved, as a fraction of the average from an account to its nearest base.
fn Case.dormant_savings(self, rep_of: [Size]) -> List<F64> {
  typical_km = @accounts.sum(each_account => {
    @reps.map(member => member.base.km_to(each_account.place)).min() else panic("there's a team")
  }) / F64(@accounts.size)

  var savings = List<F64>()
  for at, moved in @accounts {
    before = moved.holder.rep() else continue
    if before == rep_of[at] or @reps[before].capacity == 0 { continue }
    var branches: List<Account> = [moved]
    if moved.customer is not none {
      branches = @accounts.filter(other => other.customer == moved.customer)
    }

    if branches.any(other => other.workload > 0 or other.holder.rep() != before) { continue }
    saved_km = branches.sum(other => {
      @reps[before].base.km_to(other.place) - @reps[rep_of[at]].base.km_to(other.place)
    })

    savings.push(saved_km / F64(branches.size) / typical_km)
  }

  savings
}

test "a dormant customer changes hands only to save 2% of the typical distance" {
  var savings = List<F64>()
  for seed in 0..200 {
    var case = small_case(seed, :unheld), rng = random.new(u64(1000 + seed))

    // One more representative, who shares an office, and may have no capacity.
    case.reps.push(Rep { ..case.reps[0], capacity: Quantity(rng.below(3)) })
    for customer in 0..20 {
      holder: Holder = :held(rng.below(case.reps.size))
      for _ in 0..1 + rng.below(3) {
        site = drawn_place(100.0, edit rng)
        case.accounts.push(Account {
          ..account(0.0, 0, holder),
          customer: "{customer}",
          place: site,
        })
      }
    }

    savings.append(case.dormant_savings(planner.draw(case.reps, case.accounts, 5).plan.rep_of))
  }

  // The upper limit shows that a saving just past the margin is still taken.
  least = savings.min() else panic("some dormant customers move")
  expect 0.02 <= least < 0.025
}

test "a dormant customer's move saves 2% even where distances are tied or extreme" (
  bases: [(Spot, Load); 3],
  rows: List<(Spot, Load, u8)>,
) {
  reps = [rep(5.0)] + bases.map(((spot, load)) => rep(spot.east_km, load.amount))
  accounts = rows.first_items(12).map(((spot, load, pick)) => Account {
    ..account(spot.east_km, load.amount, :held(Int(pick) % reps.size)),
    customer: if pick % 3 == 0 { "chain" } else { none },
  })

  rep_of = planner.draw(reps, accounts, 5).plan.rep_of
  expect Case { reps, accounts }.dormant_savings(rep_of).all(saving => saving >= 0.02)
}

// Against a proposal, in `Plan.new`.

// Returns who gets a customer with these branches when the representative at 100 km is proposed,
// and a handover has to save 2 km. The third representative has no capacity.
fn owner(branches: [Account]) -> Size {
  accounts = branches.map(each_branch => Account { ..each_branch, customer: "chain" })
  reps = [rep(0.0), rep(100.0), rep(0.0, 0), rep(0.0)]
  Plan.new(reps, accounts, customers.group(accounts), [1], 2.0).rep_of[0]
}

test "a dormant customer follows the proposal only if its branches save enough on average" {
  expect owner([account(50.99, 0, :held(0))]) == 0
  expect owner([account(51.01, 0, :held(0))]) == 1
  expect owner([account(90.0, 0, :held(0)), account(11.98, 0, :held(0))]) == 0
  expect owner([account(90.0, 0, :held(0)), account(12.02, 0, :held(0))]) == 1
}

test "a dormant customer follows a farther proposal only if nobody can keep it" {
  holder: Holder = each(:nobody, :departed("Cy"), :held(2))
  expect owner([account(0.0, 0, holder)]) == 1
  expect owner([account(0.0, 0, :held(0)), account(0.0, 0, holder)]) == 0
  expect owner([account(0.0, 0, :held(0)), account(0.0, 0, :held(3))]) == 0
}

test "a dormant customer's holder is tied with the nearest only within the margin" {
  // The proposed representative has most of the branches.
  (east, expected) = each((49.01, 1), (48.99, 0))
  expect owner([0, 1, 1].map(holder => account(east, 0, :held(holder)))) == expected
}

test "a dormant branch follows a working or a locked one" {
  expect owner([account(0.0, 0, :held(0)), account(0.0, 0.0001, :held(0))]) == 1
  expect owner([account(100.0, 0, :held(0)), account(100.0, 0, :locked(0))]) == 0
  expect owner([account(0.0, 0, :held(0)), account(0.0, 0, :locked(1))]) == 1
}

type Km = Int where 0 <= it <= 12
type Seat = Size where it < 4
type Today = nobody | departed | held(Seat)
type Sites = List<(Km, Today)> where 1 <= it.size <= 8

test "a dormant customer follows the proposal only to beat every holder, or else gets the nearest" (
  bases: [Km; 4],
  sites: Sites,
) {
  // The second representative has no capacity.
  reps = List.filled_by(4, seat => rep(F64(bases[seat]), if seat == 1 { 0 } else { 1 }))
  accounts = sites.map(((east, today)) => {
    holder: Holder = match today {
      :nobody => :nobody
      :departed => :departed("Cy")
      :held(seat) => :held(seat)
    }

    Account { ..account(F64(east), 0, holder), customer: "chain" }
  })

  km = bases.map(base => F64(sites.sum(((east, _)) => (east - base).abs())) / F64(sites.size))
  held = List.filled_by(4, seat => accounts.count(site => site.holder.rep() == seat))
  holders = [0, 2, 3].filter(seat => held[seat] > 0)
  tied = holders.filter(seat => holders.all(other => km[seat] < km[other] + margin_km))
  for proposed in [0, 2, 3] {
    chosen = Plan.new(reps, accounts, customers.group(accounts), [proposed], margin_km).rep_of[0]
    if holders.all(seat => km[proposed] + margin_km <= km[seat]) {
      expect chosen == proposed
    } else {
      expect tied.has(chosen)
      expect tied.all(seat => (held[seat], -seat) <= (held[chosen], -chosen))
    }
  }
}

// With a limit on moves.

test "under a limit, no move is spent on a dormant customer" with scenarios {
  rows = "Mill,40.1,-90,100,,Ann,\nYard,41.9,-90,100,,Bob,\nOld Shop,41.8,-90,0,,Ann,\n"
    + "Acme 1,41.7,-90,0,Acme,Ann,\nAcme 2,41.6,-90,0,Acme,Ann,\n"
    + "Acme 3,41.5,-90,0,Acme,Bob,\nBolt 1,41.4,-90,0,Bolt,Ann,\n"
    + "Bolt 2,41.3,-90,0,Bolt,Bob,\nProspect,40.3,-90,0,,,\n"
  with_files("{header}{rows}", () => {
    expect run_command("accounts reps --max-moves 4") == CommandResult {
      stdout: """
        Balanced: every workload is within 5% of its share.
        9 accounts (0 locked), 2 representatives.

        Territories
        Rep  Accounts  Capacity  Workload  Off share  Handicap km  Travel km
        Ann         6       100       100       0.0%          0.0      778.4
        Bob         3       100       100       0.0%          0.0      155.7

        Ann: Mill, Old Shop, Acme 1, Acme 2, Acme 3, Prospect
        Bob: Yard, Bolt 1, Bolt 2

        Travel
                                Accounts  Total km  Average km, by workload
        Today                          8     878.4                     11.1
        Planned, same accounts         8     900.7                     11.1
        Planned                        9     934.0                     11.1

        Limit on moves: 4 (3 forced)
                        Moves  Reps outside the band  Average km, by workload
        With the limit      3                      0                     11.1
        Without it          5                      0                     11.1

        Gains and losses
        Rep  Workload today  Accounts in  Work in  Accounts out  Work out
        Ann             100            2        0             1         0
        Bob             100            1        0             1         0

        Accounts that change hands: 3
        Account   From      To   Workload
        Acme 3    Bob       Ann         0
        Bolt 1    Ann       Bob         0
        Prospect  (nobody)  Ann         0

        Imbalance that remains: none

        """,
    }
  }, reps: north_and_south)
}

test "if dormant moves put the usual plan over the limit, its other moves are kept" {
  accounts = [account(10.0, 1, :held(1)), account(90.0, 1, :held(0)), account(5.0, 0, :held(1))]
  reps = [rep(0.0), rep(100.0)]
  expect planner.draw(reps, accounts, 5, :count(3)).plan.rep_of == [0, 1, 0]
  expect planner.draw(reps, accounts, 5, :count(2)).plan.rep_of == [0, 1, 1]
  expect planner.draw(reps, accounts, 5, :count(1)).plan.rep_of == [1, 0, 1]
}

// Returns who gets a dormant customer when moves are to be saved, and the last base is proposed.
// The third representative has no capacity.
fn keeper(east: F64, holders: [Holder]) -> Size {
  accounts = holders.map(holder => Account { ..account(east, 0, holder), customer: "chain" })
  reps = [rep(10.0), rep(110.0), rep(60.0, 0), rep(60.0)]
  Plan.new(reps, accounts, customers.group(accounts), [3], 2.0, :save_moves).rep_of[0]
}

test "to save moves, a dormant customer goes to the holder with most of it, however far" {
  expect keeper(60.0, [:held(0)]) == 0
  expect keeper(10.0, [:held(0), :held(1), :held(1)]) == 1
  expect keeper(60.0, [:held(2), :held(2), :held(1)]) == 1
  expect keeper(10.0, [:held(0), :held(0), :locked(1)]) == 1
  expect keeper(10.0, [:held(2), :nobody, :departed("Cy")]) == 3
}

test "to save moves, equal holders of a dormant customer rank by exact distance, then by order" {
  (east, expected) = each((59.99, 0), (60.0, 0), (60.01, 1))
  expect keeper(east, [:held(1), :held(0)]) == expected
}
