// Tests how the people who share an office divide its accounts.
import random
import server/scenarios { CommandResult, run_command }
import ./balance { Tolerance }
import ./large_customers
import ./main { with_files }
import ./plan { Plan }
import ./planner
import ./roster { Holder, Quantity }
import ./samples { account, drawn_place, drawn_workload, place, rep }

// Accounts in order around a circle.
fn ring(count: Size) -> List<Account> {
  List.filled_by(count, i => {
    angle = math.tau * F64(i) / F64(count)
    Account { ..account(0.0), place: place(50.0 * angle.cos(), 50.0 * angle.sin()) }
  })
}

// How many times the representative changes, going once around a ring.
fn borders(rep_of: [Size]) -> Int {
  var count = 0
  for i, owner in rep_of { count += Int(owner != rep_of[(i + 1) % rep_of.size]) }
  count
}

test "representatives who share an office get a wedge each" {
  team = each(2, 3, 6)
  rep_of = planner.draw(List.filled(team, rep(0.0)), ring(120), 5).plan.rep_of
  expect borders(rep_of) == team
}

test "newcomers to an office get a wedge each of the accounts that one person has" {
  accounts = ring(120).map(each_account => Account { ..each_account, holder: :held(0) })
  team = each(2, 3, 6)
  rep_of = planner.draw(List.filled(team, rep(0.0)), accounts, 5).plan.rep_of
  expect borders(rep_of) == team
}

// Accounts of uneven work, in order of their direction from the origin, over `arc` radians.
fn fan(count: Size, first_heading: F64, arc: F64, edit rng: random.Rng) -> List<Account> {
  List.filled_by(count, i => {
    (angle, km) = (first_heading + arc * F64(i) / F64(count), 20.0 + 80.0 * rng.float())
    site = place(km * angle.cos(), km * angle.sin())
    Account { ..account(0.0, drawn_workload(edit rng)), place: site }
  })
}

test "an office gets wedges even if its accounts are to one side, or it's large" {
  var rng = random.new(1)
  (team, arc) = each((4, 1.0), (30, math.tau))
  accounts = fan(40 * team, -0.5, arc, edit rng)
  expect borders(planner.draw(List.filled(team, rep(0.0)), accounts, 5).plan.rep_of) == team
}

type Team = Size where 2 <= it <= 16
type Tenths = Int where 1 <= it <= 62

test "any office with play in its band gets one wedge for each representative" (
  team: Team,
  first_heading: Tenths,
  arc: Tenths,
  seed: u64,
) {
  set_time_limit(120s)
  var rng = random.new(seed)
  reps = List.filled_by(team, _ => rep(0.0, Quantity(2 + rng.below(2))))
  accounts = fan(30 * team, F64(first_heading) / 10.0, F64(arc) / 10.0, edit rng)
  drawn = planner.draw(reps, accounts, 20).plan
  expect balance.judge(drawn, 20).is_balanced() and borders(drawn.rep_of) == team
}

test "representatives who share an office don't trade for nothing" {
  var accounts = ring(120)
  for i, edit each_account in accounts { each_account.holder = :held((i / 40 + 1) % 3) }
  expect planner.draw(List.filled(3, rep(0.0)), accounts, 5).plan.changes() == []
}

test "under a limit, a newcomer to an office gets a share with no more moves than that takes" {
  accounts = ring(120).map(each_account => Account { ..each_account, holder: :held(0) })
  drawing =
    planner.draw([rep(0.0), rep(0.0)], accounts + [account(0.0, 40, :held(0))], 5, :count(37))
  expect balance.judge(drawing.plan, 5).is_balanced() and drawing.plan.changes().size == 37
}

test "in a shared office, a new account goes to whoever works in its direction" with scenarios {
  accounts = """
    id,lat,lon,workload,rep
    New East,40,-89.2,10,
    Mill,40.2,-91,20,Ann
    Forge,39.8,-91,20,Ann
    Yard,40.2,-89,20,Bob
    Dock,39.8,-89,20,Bob
    New West,40,-90.8,10,

    """
  reps = "id,lat,lon,capacity\nAnn,40,-90,100\nBob,40,-90,100\n"
  with_files(accounts, () => {
    expect run_command("accounts reps") == CommandResult {
      stdout: """
        Balanced: every workload is within 5% of its share.
        6 accounts (0 locked), 2 representatives.

        Territories
        Rep  Accounts  Capacity  Workload  Off share  Handicap km  Travel km
        Ann         3       100        50       0.0%          0.0      244.2
        Bob         3       100        50       0.0%          0.0      244.2

        Ann: Mill, Forge, New West
        Bob: New East, Yard, Dock

        Travel
                                Accounts  Total km  Average km, by workload
        Today                          4     352.1                     88.0
        Planned, same accounts         4     352.1                     88.0
        Planned                        6     488.4                     84.1

        Accounts that change hands: 2
        Account   From      To   Workload
        New East  (nobody)  Bob        10
        New West  (nobody)  Ann        10

        Imbalance that remains: none

        """,
    }
  }, reps)
}

// An account 50 km from the origin.
fn facing(angle: F64, workload: Quantity, holder: Holder) -> Account {
  Account { ..account(0.0, workload, holder), place: place(50.0 * angle.cos(), 50.0 * angle.sin()) }
}

test "someone who divides their accounts with a newcomer keeps as much of one side as fits" {
  accounts = List.filled_by(40, i => facing(F64(i) / 40.0 - 0.5, 1, :held(0)))
  drawn = planner.draw([rep(0.0), rep(0.0)], accounts, 5).plan
  expect drawn.rep_of == List.filled(21, 0) + List.filled(19, 1)
}

test "a new account joins the wedge that it's in, whoever has that today" {
  first = each(0..3)
  owners = List.filled_by(60, i => Size((first + i / 20) % 3))
  accounts = List.filled_by(60, i => {
    holder: Holder = if i % 20 is 7 | 12 { :nobody } else { :held(owners[i]) }
    facing(F64(i) / 30.0, if i % 20 == 7 { 0 } else { 1 }, holder)
  })

  expect planner.draw(List.filled(3, rep(0.0)), accounts, 20).plan.rep_of == owners
}

test "a dormant account goes with the newcomer's wedge that it's in" {
  working = List.filled_by(30, i => facing(F64(i) / 30.0, 1, :nobody))
  dormant = working.map(site => Account { ..site, workload: 0 })
  rep_of = planner.draw(List.filled(3, rep(0.0)), working + dormant, 5).plan.rep_of
  expect rep_of[..30].is_sorted() and rep_of[30..] == rep_of[..30]
}

type Seat = Size where it < 5
type Small = Int where 0 <= it <= 9
data Row { angle: Small, work: Small, today: Seat?, is_locked: Bool, proposed: Seat }

test "cutting wedges keeps each office's customers, and takes nobody out of the band" (
  rows: List<Row>,
  tolerance: Tolerance,
) {
  reps = [rep(0.0, 1), rep(0.0, 2), rep(0.0, 2), rep(30.0, 1), rep(30.0, 1)]
  accounts = rows.first_items(20).map(row => {
    holder: Holder = match row.today {
      none => :nobody
      some(seat) => if row.is_locked { :locked(seat) } else { :held(seat) }
    }

    facing(F64(row.angle), Quantity(row.work), holder)
  })

  grouped = customers.group(accounts)
  (distances, quotas) =
    (Costs.new(reps, accounts, grouped), balance.quotas(reps, accounts, tolerance))
  wanted =
    Goals.new(distances, quotas, large_customers.pin_oversize(distances, quotas, grouped.locks))
  proposed = List.filled_by(accounts.size, at => wanted.pins[at] else Size(rows[at].proposed))
  dealt = redraw(reps, accounts, grouped, distances, quotas, wanted, proposed)
  for at, owner in dealt {
    expect (owner < 3) == (proposed[at] < 3) and owner == (wanted.pins[at] else owner)
  }

  before = balance.judge(Plan.new(reps, accounts, grouped, proposed, 1.0), tolerance)
  after = balance.judge(Plan.new(reps, accounts, grouped, dealt, 1.0), tolerance)
  expect after.outside.all(owner => before.outside.has(owner))
}

test "offices whose loads are at the edge of the band get wedges with few strays" {
  var rng = random.new(each(1, 2, 3))
  bases = [place(0.0), place(100.0), place(20.0, 30.0)]
  reps = List.filled_by(12, at => Rep { ..rep(0.0), base: bases[at / 4] })
  accounts = List.filled_by(1200, _ => Account {
    ..account(0.0, drawn_workload(edit rng)),
    place: drawn_place(100.0, edit rng),
  })

  drawn = planner.draw(reps, accounts, 5).plan
  expect balance.judge(drawn, 5).is_balanced()
  for office, base in bases {
    around = List
      .filled_by(1200, at => at)
      .filter(at => drawn.rep_of[at] / 4 == office)
      .sorted_by(at => heading(base, accounts, [Size(at)]))

    // Four perfect wedges make four runs, and each stray adds two.
    expect around.chunks_by(at => drawn.rep_of[at]).size <= 20
  }
}
