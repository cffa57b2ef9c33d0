// Tests lists with customers that nobody has room for, or that their representative can't hold.
import random
import server/scenarios { CommandResult, run_command }
import ./balance { Tolerance }
import ./cases { Case }
import ./customers
import ./goals { goals_for }
import ./main { with_files }
import ./planner
import ./roster { Account, Amount, Holder, Quantity, Rep }
import ./samples { account, account_at, drawn_place, rep, rep_at }

// Big is a little too large even for Ann, who has it and has the most capacity. It's at Bob's base.
const big_market = """
  id,lat,lon,workload,rep
  Big,40,-80,118,Ann
  Mill,40,-81,46,Bob
  Yard,40.2,-82,41,Bob
  Forge,41,-85.5,50,Cy
  Depot,40.8,-86,45,Cy

  """

const big_team = "id,lat,lon,capacity\nAnn,40,-90,110\nBob,40,-80,90\nCy,41,-85,100\n"

// Where an oversize customer goes.

test "a customer that's too large for anyone is pinned first, and the others share what's left" {
  goals = goals_for([account(190.0, 200), account(0.0, 49), account(0.0, 51)])
  expect goals.pins == [2, none, none]
  expect goals.of_rep.map(goal => goal.fair_load.round()) == [500_000.0, 500_000.0, 2_000_000.0]
  expect goals.of_rep[0].band.miss(450_000) == 0 and goals.of_rep[0].band.miss(440_000) > 0
}

test "two customers that are too large for anyone don't go to one representative" {
  expect goals_for([account(190.0, 140), account(190.0, 150), account(0.0, 10)]).pins
    == [1, 2, none]
}

test "a very large account isn't moved to where it does more harm" with scenarios {
  with_files(big_market, () => {
    expect run_command("accounts reps") == CommandResult {
      exit_code: 1,
      stdout: """
        NOT balanced: 1 workload is more than 5% off share.
        5 accounts (0 locked), 3 representatives.
        Warning: 1 representative has more work than capacity.

        Territories
        Rep  Accounts  Capacity  Workload  Off share  Handicap km  Travel km
        Ann         1       110       118      +7.3%            -      851.4
        Bob         2        90        87      -3.3%          0.0      256.7
        Cy          2       100        95      -5.0%          0.0      128.9

        Ann: Big
        Bob: Mill, Yard
        Cy: Forge, Depot

        Travel
                 Accounts  Total km  Average km, by workload
        Today           5    1237.0                    391.4
        Planned         5    1237.0                    391.4

        Accounts that change hands: 0

        Imbalance that remains
        Rep  Workload  Locked  Largest customer         Allowed  Outside by
        Ann       118       0               118  104.5 to 115.5    2.5 over

        """,
    }
  }, big_team)
}

test "a very large account isn't moved to where it does more harm, though the limit allows it"
    with scenarios {
  with_files(big_market, () => {
    expect run_command("accounts reps --max-moves 5") == CommandResult {
      exit_code: 1,
      stdout: """
        NOT balanced: 1 workload is more than 5% off share.
        5 accounts (0 locked), 3 representatives.
        Warning: 1 representative has more work than capacity.

        Territories
        Rep  Accounts  Capacity  Workload  Off share  Handicap km  Travel km
        Ann         1       110       118      +7.3%            -      851.4
        Bob         2        90        87      -3.3%          0.0      256.7
        Cy          2       100        95      -5.0%          0.0      128.9

        Ann: Big
        Bob: Mill, Yard
        Cy: Forge, Depot

        Travel
                 Accounts  Total km  Average km, by workload
        Today           5    1237.0                    391.4
        Planned         5    1237.0                    391.4

        Limit on moves: 5 (0 forced)
                        Moves  Reps outside the band  Average km, by workload
        With the limit      0                      1                    391.4
        Without it          0                      1                    391.4

        Gains and losses
        Rep  Workload today  Accounts in  Work in  Accounts out  Work out
        Ann             118            0        0             0         0
        Bob              87            0        0             0         0
        Cy               95            0        0             0         0

        Accounts that change hands: 0

        Imbalance that remains
        Rep  Workload  Locked  Largest customer         Allowed  Outside by
        Ann       118       0               118  104.5 to 115.5    2.5 over

        """,
    }
  }, big_team)
}

test "a very large account isn't moved to where it does more harm when a new account is added"
    with scenarios {
  with_files("{big_market}New,41,-85.1,2,\n", () => {
    expect run_command("accounts reps") == CommandResult {
      exit_code: 1,
      stdout: """
        NOT balanced: 1 workload is more than 5% off share.
        6 accounts (0 locked), 3 representatives.
        Warning: 1 representative has more work than capacity.

        Territories
        Rep  Accounts  Capacity  Workload  Off share  Handicap km  Travel km
        Ann         1       110       118      +6.6%            -      851.4
        Bob         2        90        87      -4.0%       -143.2      256.7
        Cy          3       100        97      -3.6%          0.0      137.3

        Ann: Big
        Bob: Mill, Yard
        Cy: Forge, Depot, New

        Travel
                                Accounts  Total km  Average km, by workload
        Today                          5    1237.0                    391.4
        Planned, same accounts         5    1237.0                    391.4
        Planned                        6    1245.4                    388.9

        Accounts that change hands: 1
        Account  From      To  Workload
        New      (nobody)  Cy         2

        Imbalance that remains
        Rep  Workload  Locked  Largest customer             Allowed  Outside by
        Ann       118       0               118  105.1967 to 116.27   1.73 over

        """,
    }
  }, big_team)
}

test "a very large account stays with the only one who nearly has room, among many small ones" {
  reps = [rep_at(40.0, -90.0, 110), rep_at(40.0, -80.0, 90), rep_at(41.0, -85.0, 100)]
  small = List.filled_by(182, i => {
    account_at(40.0, F64(i) / 30.0 - 86.0, 1, :held(if i < 96 { 2 } else { 1 }))
  })

  added = each(List<Account>(), [account_at(41.0, -85.1, 2)])
  others = small + added
  drawing = planner.draw(reps, [account_at(40.0, -80.0, 118, :held(0))] + others, 5)
  expect drawing.plan.rep_of[0] == 0 and balance.judge(drawing.plan, 5).outside == [0]

  locked = planner.draw(reps, [account_at(40.0, -80.0, 118, :locked(0))] + others, 5)
  expect drawing.handicaps == locked.handicaps
}

// The one or two people with the most capacity each have an account that's too large even for them.
// It's at anyone's base, and may be locked. The others divide what's left by capacity, so today's
// plan is hard to beat. Some share an office.
fn drawn_market(seed: Int) -> Case {
  var rng = random.new(u64(seed)), market = Case { reps: [], accounts: [] }
  holders = 1 + rng.below(2)
  for at in 0..3 + rng.below(6) {
    site = drawn_place(500.0, edit rng)
    base = if at > 0 and rng.below(4) == 0 { market.reps[at - 1].base } else { site }
    capacity = if at < holders { 110 } else { 110 - 5 * rng.below(5) }
    market.reps.push(Rep { id: "rep", base, capacity: Quantity(capacity) })
  }

  (percent, largest) = (90 + rng.below(11), 1 + rng.below(7).pow(2))
  for at, member in copy market.reps {
    if at < holders {
      holder: Holder = if rng.below(4) == 0 { :locked(at) } else { :held(at) }
      big = account(0.0, Quantity(118 + rng.below(30)), holder)
      market.accounts.push(Account { ..big, place: market.reps[rng.below(market.reps.size)].base })
    } else {
      market.add_small(at, member.capacity.units * percent / 1_000_000, largest, edit rng)
    }
  }

  market
}

// Gives someone `work` in all, in accounts of up to `largest` that may be anywhere.
fn Case.add_small(edit self, holder: Size, work: Int, largest: Int, edit rng: random.Rng) {
  var left = work
  while left > 0 {
    workload = min(left, 1 + rng.below(largest))
    site = drawn_place(500.0, edit rng)
    @accounts.push(Account { ..account(0.0, Quantity(workload), :held(holder)), place: site })
    left -= workload
  }
}

fn Case.today(self) -> List<Size> {
  @accounts.map(each_account => each_account.holder.rep() else panic("every account is held"))
}

test "if no move is forced, no plan is less balanced than today's, with or without a limit" {
  set_time_limit(120s)
  market = drawn_market(each(0..200))
  drawing = planner.draw(market.reps, market.accounts, 5, :count(market.accounts.size / 4))
  usual = drawing.comparison?.usual else panic("there's a limit")
  expect market.outside(usual.rep_of) <= market.outside(market.today())
  expect market.outside(drawing.plan.rep_of) <= market.outside(market.today())
}

test "an account that nobody has does no more harm than adding it to today's plan could" {
  set_time_limit(120s)
  var market = drawn_market(each(0..200))
  today = market.today()
  market.accounts.push(account(250.0))
  outside = market.outside(planner.draw(market.reps, market.accounts, 5).plan.rep_of)
  added = List.filled_by(market.reps.size, taker => market.outside(today + [Size(taker)]))
  expect added.any(total => outside <= total)
}

test "if the accounts that are too large for anyone stay, the handicaps are those of locking them" {
  set_time_limit(120s)
  market = drawn_market(each(0..200))
  drawing = planner.draw(market.reps, market.accounts, 5)
  quotas = balance.quotas(market.reps, market.accounts, 5)
  var locked = copy market.accounts
  for at, owner in market.today() {
    if quotas.any(quota => locked[at].workload.units <= quota.band.high) { continue }
    if drawing.plan.rep_of[at] != owner { return }
    locked[at].holder = :locked(owner)
  }

  expect drawing.handicaps == planner.draw(market.reps, locked, 5).handicaps
}

// The shortfall that it leaves the others.

test "a shortfall is spread when locks leave nobody room for a large account" with scenarios {
  accounts = """
    id,lat,lon,workload,rep,locked
    Big,40,-90,100,Ann,
    L1,40,-90,30,Ann,yes
    L2,40,-88,70,Bob,yes
    b1,40.2,-88.6,5,Bob,
    b2,40.2,-88.2,5,Bob,
    b3,40.2,-87.8,5,Bob,
    b4,40.2,-87.4,5,Bob,
    L3,40,-86,70,Cy,yes
    c1,40.2,-86.6,5,Cy,
    c2,40.2,-86.2,5,Cy,
    c3,40.2,-85.8,5,Cy,
    c4,40.2,-85.4,5,Cy,
    L4,40,-84,70,Di,yes
    d1,40.2,-84.6,5,Di,
    d2,40.2,-84.2,5,Di,
    d3,40.2,-83.8,5,Di,
    d4,40.2,-83.4,5,Di,

    """
  reps = "id,lat,lon,capacity\nAnn,40,-90,100\nBob,40,-88,100\nCy,40,-86,100\nDi,40,-84,100\n"
  with_files(accounts, () => {
    expect run_command("accounts reps") == CommandResult {
      exit_code: 1,
      stdout: """
        NOT balanced: 4 workloads are more than 5% off share.
        17 accounts (4 locked), 4 representatives.
        Warning: 1 representative has more work than capacity.

        Territories
        Rep  Accounts  Capacity  Workload  Off share  Handicap km  Travel km
        Ann         2       100       130     +30.0%            -        0.0
        Bob         5       100        90     -10.0%         -0.3      167.3
        Cy          5       100        90     -10.0%          0.0      167.3
        Di          5       100        90     -10.0%         -0.3      167.3

        Ann: Big, L1
        Bob: L2, b1, b2, b3, b4
        Cy: L3, c1, c2, c3, c4
        Di: L4, d1, d2, d3, d4

        Travel
                 Accounts  Total km  Average km, by workload
        Today          17     502.0                      6.3
        Planned        17     502.0                      6.3

        Accounts that change hands: 0

        Imbalance that remains
        Rep  Workload  Locked  Largest customer    Allowed  Outside by
        Ann       130      30               100  95 to 105     25 over
        Bob        90      70                70  95 to 105     5 under
        Cy         90      70                70  95 to 105     5 under
        Di         90      70                70  95 to 105     5 under

        """,
    }
  }, reps)
}

test "a shortfall is still spread evenly when the plan is held to today's balance" {
  // Today's loads are 95, but for a last one of 87. The fair load is 94, and the work lies so that
  // a load of 96 would save travel, at the cost of a higher total.
  reps = List.filled_by(9, at => rep(100.0 * F64(at), 100))
  var accounts: List<Account> = [account(0.0, 148, :locked(0))]
  for at in 1..9 {
    east = 100.0 * F64(at) - 60.0
    accounts.append(
      List.filled_by(if at < 8 { 95 } else { 87 }, i => account(east + F64(i), 1, :held(at)))
    )
  }

  loads = balance.judge(planner.draw(reps, accounts, 5).plan, 5).loads
  expect loads[1..].all(load => 910_000 <= load <= 950_000)
}

test "three people who are equally short today keep their many small accounts" {
  reps = List.filled_by(4, at => rep_at(40.0, 2.0 * F64(at) - 90.0, 100))
  var others = List.filled_by(4, at => account_at(40.0, 2.0 * F64(at) - 90.0, 30, :locked(at)))
  for at in 1..4 {
    for i in 0..60 {
      (lat, lon) = (39.5 + F64(i % 6) / 5.0, 2.0 * F64(at) - 90.9 + F64(i / 6) / 5.0)
      others.push(account_at(lat, lon, 1, :held(at)))
    }
  }

  drawing = planner.draw(reps, [account_at(40.0, -90.0, 100, :held(0))] + others, 5)
  expect drawing.plan.changes() == []

  locked = planner.draw(reps, [account_at(40.0, -90.0, 100, :locked(0))] + others, 5)
  expect drawing.handicaps == locked.handicaps
}

// Whether all but the busiest have the same part of their capacity, give or take 3% of it and one
// account of 1.
fn Case.spreads_shortfall(self, rep_of: [Size]) -> Bool {
  loads = @loads(rep_of)
  team = List.filled_by(loads.size, at => (F64(loads[at]), F64(@reps[at].capacity.units)))
  others = team.sorted_by(((load, capacity)) => -load / capacity)[1..]
  level = others.sum(((load, _)) => load) / others.sum(((_, capacity)) => capacity)
  others.all(((load, capacity)) => (load - level * capacity).abs() <= 0.03 * capacity + 10_000.0)
}

test "however locks leave no room for an account, the others share the shortfall by capacity" {
  set_time_limit(120s)
  var rng = random.new(u64(each(0..100))), market = Case { reps: [], accounts: [] }
  (percent, big) = (88 + rng.below(6), 190 + rng.below(15))
  var shortfall = 0
  for at in 0..4 + rng.below(3) {
    base = drawn_place(500.0, edit rng)
    capacity = if at == 0 { 200 } else { 100 + 50 * rng.below(3) }
    market.reps.push(Rep { id: "rep", base, capacity: Quantity(capacity) })
    if at == 0 { continue }
    market.accounts.push(account(0.0, 60, :locked(at)))
    market.add_small(at, capacity * percent / 100 - 60, 1, edit rng)
    shortfall += capacity - capacity * percent / 100
  }

  // Each share is the capacity. So the large account is within the first one's band by itself.
  market.accounts.extend([
    account(0.0, Quantity(200 + shortfall - big), :locked(0)),
    Account { ..account(0.0, Quantity(big), :held(0)), place: market.reps[0].base },
  ])
  expect market.spreads_shortfall(planner.draw(market.reps, market.accounts, 5).plan.rep_of)
}

test "a shortfall is shared by capacity if there's room for each large account, but not for all" {
  set_time_limit(120s)
  var rng = random.new(u64(each(0..100))), market = Case { reps: [], accounts: [] }

  // Everyone has one, and the first has two. Each share is the capacity.
  (team, short_by) = (4 + rng.below(3), 8 + 2 * rng.below(3))
  big = (100 + short_by * (team - 1)) / 2
  for at in 0..team {
    base = drawn_place(500.0, edit rng)
    market.reps.push(Rep { id: "rep", base, capacity: 100 })
    large = Account { ..account(0.0, Quantity(big), :held(at)), place: base }
    market.accounts.append(List.filled(if at == 0 { 2 } else { 1 }, large))
    if at > 0 { market.add_small(at, 100 - short_by - big, 1, edit rng) }
  }

  expect market.spreads_shortfall(planner.draw(market.reps, market.accounts, 5).plan.rep_of)
}

// Making room for a customer that's crowded out.

// Three representatives, 100 km apart, who may have 100, 200 and 200. Every account is at the first
// one's base, and is given as its workload and its representative.
fn pins_for(rows: [(Int, Size)], choice: RoomChoice = :nearest) -> List<Size?>? {
  reps = [rep(0.0), rep(100.0), rep(200.0)]
  accounts = rows.map(((workload, _)) => account(0.0, Quantity(workload)))
  grouped = customers.group(accounts)
  highs = [100, 200, 200].map(high => Quantity(high).units)
  rep_of = rows.map(((_, owner)) => owner)
  make_room(Costs.new(reps, accounts, grouped), highs, [0, 1, 2], grouped.locks, rep_of, choice)
}

test "nothing is pinned if only small customers are left without room" {
  expect pins_for([(95, 0), (10, 0), (200, 1)]) is none
}

test "a large customer goes to the nearest room, or to whoever has least to give up for it" {
  rows: [(Int, Size)] = [(120, 0), (20, 1), (10, 2)]
  expect pins_for(rows) == [1, none, none]
  expect pins_for(rows, :most_spare) == [2, none, none]
}

test "a customer that's as heavy as a crowded-out one keeps its place, and a lighter one makes way" {
  expect pins_for([(120, 0), (120, 1)]) == [2, 1]
  expect pins_for([(120, 0), (90, 1)]) == [1, 0]
}

test "with no room anywhere, a crowded-out customer goes where it's least overloaded" {
  expect pins_for([(190, 1), (160, 2), (150, 2)]) == [1, 2, 0]
}

// Cy works half time, and has one account that's too large for her but fits either of the others.
fn half_timer(big: Amount) -> Case {
  reps = [rep_at(40.0, -90.0, 200), rep_at(40.0, -86.0, 200), rep_at(41.0, -88.0, 100)]
  small = List.filled_by(380, i => {
    account_at(39.0 + F64(i % 10) / 5.0, F64(i / 10) / 10.0 - 89.85, 1, :held(1 - i % 2))
  })

  Case { reps, accounts: [account_at(41.0, -88.0, big, :held(2))] + small }
}

test "a half-timer gives up an account that only others have room for" {
  Case { reps, accounts } = half_timer(120)
  band: Tolerance = each(2, 5, 10, 15)
  expect balance.judge(planner.draw(reps, accounts, band).plan, band).is_balanced()
}

test "a half-timer gives up her large account under any limit that leaves some play" {
  set_time_limit(120s)
  Case { reps, accounts } = half_timer(130)
  limit = 120 + each(0..=130)
  expect balance.judge(planner.draw(reps, accounts, 5, :count(limit)).plan, 5).is_balanced()
}

test "on a short list, one large account is exchanged for ten small ones" {
  reps = [rep_at(40.0, -90.0, 200), rep_at(41.0, -88.0, 100)]
  large = [account_at(40.0, -90.0, 80, :locked(0)), account_at(41.0, -88.0, 120, :held(1))]
  accounts = large + List.filled(10, account_at(40.5, -89.4, 10, :held(0)))
  expect planner.draw(reps, accounts, 5).plan.rep_of == [0, 0] + List.filled(10, 1)
}

test "the handicaps are those of locking a large account where room was made for it"
    with scenarios {
  accounts = """
    id,lat,lon,workload,rep,locked
    Hotel,40,-90,80,Ann,yes
    Big,41,-88,120,Cy,
    s0,40.5,-89.4,10,Ann,
    s1,40.5,-89.4,10,Ann,
    s2,40.5,-89.4,10,Ann,
    s3,40.5,-89.4,10,Ann,
    s4,40.5,-89.4,10,Ann,
    s5,40.5,-89.4,10,Ann,
    s6,40.5,-89.4,10,Ann,
    s7,40.5,-89.4,10,Ann,
    s8,40.5,-89.4,10,Ann,
    s9,40.5,-89.4,10,Ann,

    """
  reps = "id,lat,lon,capacity\nAnn,40,-90,200\nCy,41,-88,100\n"
  with_files(accounts, () => {
    expect run_command("accounts reps") == CommandResult {
      stdout: """
        Balanced: every workload is within 5% of its share.
        12 accounts (1 locked), 2 representatives.

        Territories
        Rep  Accounts  Capacity  Workload  Off share  Handicap km  Travel km
        Ann         2       200       200       0.0%          0.0      202.4
        Cy         10       100       100       0.0%       +203.5     1303.8

        Ann: Hotel, Big
        Cy: s0, s1, s2, s3, s4, s5, s6, s7, s8, s9

        Travel
                 Accounts  Total km  Average km, by workload
        Today          12     753.9                     25.1
        Planned        12    1506.2                    124.4

        Accounts that change hands: 11
        Account  From  To   Workload
        Big      Cy    Ann       120
        s0       Ann   Cy         10
        s1       Ann   Cy         10
        s2       Ann   Cy         10
        s3       Ann   Cy         10
        s4       Ann   Cy         10
        s5       Ann   Cy         10
        s6       Ann   Cy         10
        s7       Ann   Cy         10
        s8       Ann   Cy         10
        s9       Ann   Cy         10

        Imbalance that remains: none

        """,
    }
  }, reps)
}
