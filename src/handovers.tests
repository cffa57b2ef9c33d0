// Tests the rule that, unless balance needs it, a customer with work doesn't change hands to save
// less than 2% of the typical distance. The measures here use nothing of the search's.
import random
import ./planner
import ./roster { Quantity }
import ./samples { account, branch, drawn_place, drawn_workload, place, rep }

// The search's distances are F32s, so a saving of 2% can show as a hair less.
const least_saving = 0.01999

// From an account to its nearest base, on average.
fn typical_km(drawn: Plan) -> F64 {
  drawn.accounts.sum(each_account => {
    drawn.reps.map(member => member.base.km_to(each_account.place)).min()
      else panic("there's a team")
  }) / F64(drawn.accounts.size)
}

fn holder_of(drawn: Plan, at: Size) -> Size {
  drawn.accounts[at].holder.rep() else panic("every account in these tests is held")
}

// What moving these accounts saved, in km for each unit of their work.
fn saved_km(drawn: Plan, moved: [Size]) -> F64 {
  moved.sum(at => {
    Account { place: site, workload, .. } = drawn.accounts[at]
    (before, after) = (drawn.reps[holder_of(drawn, at)], drawn.reps[drawn.rep_of[at]])
    F64(workload) * (before.base.km_to(site) - after.base.km_to(site))
  }) / moved.sum(at => F64(drawn.accounts[at].workload))
}

// A team with its bases in `offices` places, and accounts that are each with their nearest base,
// give or take `error_km`. So there are many near ties, on both sides of the margin. Each
// capacity is the work that its representative has, so today's plan is exactly balanced.
fn drawn_map(
  seed: Int,
  team: Size,
  offices: Size,
  per_rep: Size,
  error_km: F64,
) -> (List<Rep>, List<Account>) {
  var rng = random.new(u64(seed)), reps = List<Rep>(), accounts = List<Account>()
  for at in 0..team {
    site = drawn_place(100.0, edit rng)
    base = if at < offices { site } else { reps[at % offices].base }
    reps.push(Rep { id: "rep", base, capacity: 0 })
  }

  for _ in 0..team * per_rep {
    site = drawn_place(100.0, edit rng)
    var guesses = List<F64>()
    for member in reps {
      guesses.push(member.base.km_to(site) + error_km * rng.float())
    }

    holder = guesses.find_min_by(km => km) else panic("there's a team")
    workload = drawn_workload(edit rng)
    accounts.push(Account { ..account(0.0, workload, :held(holder)), place: site })
    reps[holder].capacity += workload
  }

  (reps, accounts)
}

test "an account changes hands to save real distance, but not a trifle" {
  trifle = [account(49.9, 1, :held(1)), account(50.1, 1, :held(0))]
  expect planner.draw([rep(0.0), rep(100.0)], trifle, 5).plan.changes() == []
  real = [account(48.0, 1, :held(1)), account(52.0, 1, :held(0))]
  expect planner.draw([rep(0.0), rep(100.0)], real, 5).plan.changes() == [0, 1]
}

test "a shared office doesn't shrink the margin that a change of hands has to save" {
  // The margin is about 1 km. The account at 49.6 km would save 0.8, and the one at 49 would
  // save 2.
  reps = [rep(0.0), rep(0.0), rep(100.0, 10)]
  holding = account(150.0, 100, :held(2))
  expect planner.draw(reps, [holding, account(49.6, 1, :held(2))], 100).plan.changes() == []
  expect planner.draw(reps, [holding, account(49.0, 1, :held(2))], 100).plan.changes() == [1]

  // Nor when the account would leave the office, whichever way its representative faces.
  for holder in 0..2 {
    expect planner.draw(reps, [holding, account(50.4, 1, :held(holder))], 100).plan.changes() == []
  }
}

test "a new branch doesn't take its customer elsewhere for less than the margin" {
  // The margin is about 1 km. The other base is 0.4 km nearer, or else in the same office.
  other_base = each(100.0, 0.0)
  accounts = [
    Account { ..branch("a", :held(1)), place: place(49.8), workload: 1 },
    Account { ..branch("a"), place: place(49.8), workload: 9 },
    account(-50.0, 20, :locked(0)),
    account(150.0, 20, :locked(1)),
  ]
  expect planner.draw([rep(0.0), rep(other_base)], accounts, 50).plan.changes() == [1]
}

test "if today's plan is balanced, the changes together save at least the margin" {
  offices = each(2, 4)
  var savings = List<F64>()
  for seed in 0..60 {
    (reps, accounts) = drawn_map(seed, 4, offices, 12, 3.0)
    drawn = planner.draw(reps, accounts, 20).plan
    expect balance.judge(drawn, 20).is_balanced()
    if not drawn.changes().is_empty() {
      savings.push(saved_km(drawn, drawn.changes()) / typical_km(drawn))
    }
  }

  // The upper limit shows that a saving near the margin is still taken.
  least = savings.min() else panic("some accounts move")
  expect least_saving <= least < 0.04
}

// Returns each account's representative once this proposal's needless handovers are undone. The
// bases are 100 km apart, and a handover has to save 2 km.
fn kept(team: Size, accounts: [Account], proposed: [Size], tolerance: Tolerance) -> List<Size> {
  reps = List.filled_by(team, at => rep(100.0 * F64(at)))
  undo_needless(reps, accounts, customers.group(accounts), proposed, tolerance, 2.0).rep_of
}

test "a handover is undone if it saves too little, and both sides stay within the band" {
  others = [account(0.0, 9), account(100.0, 9)]
  expect kept(2, others + [account(50.99, 2, :held(0))], [0, 1, 1], 10) == [0, 1, 0]
  expect kept(2, others + [account(51.01, 2, :held(0))], [0, 1, 1], 10) == [0, 1, 1]

  // Either side's band is enough to keep it.
  moved = account(0.0, 1, :held(0))
  for (first, second, third) in [(11, 10, 8), (10, 8, 11)] {
    loads = [first, second, third].map(load => account(0.0, Quantity(load)))
    expect kept(3, loads + [moved], [0, 1, 2, 1], 10) == [0, 1, 2, 1]
  }
}

test "a customer's saving is weighted by its branches' work" {
  (near, far): (Quantity, Quantity) = each((3, 1), (1, 3))
  accounts = [
    Account { ..branch("a", :held(0)), place: place(0.0), workload: near },
    Account { ..branch("a", :held(0)), place: place(100.0), workload: far },
  ]
  expect kept(2, accounts, [1], 100) == if near > far { [0, 0] } else { [1, 1] }
}

test "a split customer returns to the nearest of its representatives who has room" {
  split = [
    Account { ..branch("a", :held(0)), place: place(90.0) },
    Account { ..branch("a", :held(1)), place: place(90.0) },
  ]
  (first, second, expected) = each((9, 9, 1), (8, 10, 0), (10, 10, 2))
  loads = [first, second, 28 - first - second].map(load => account(0.0, Quantity(load)))
  expect kept(3, loads + split, [0, 1, 2, 2], 10)[3] == expected

  // Nothing is gained by moving it from one of them to the other.
  expect kept(2, split, [0], 100) == [0, 0]
}

test "undoing one handover can make room to undo another, but the room is used only once" {
  chain = [
    account(0.0, 10),
    account(0.0, 10),
    account(0.0, 8),
    account(100.0, 1, :held(1)),
    account(0.0, 1, :held(0)),
  ]
  expect kept(3, chain, [0, 1, 2, 2, 1], 20) == [0, 1, 2, 1, 0]

  rivals = [account(0.0, 10), account(0.0, 8), account(0.0, 1, :held(0)), account(0.0, 1, :held(0))]
  expect kept(2, rivals, [0, 1, 1, 1], 10) == [0, 1, 0, 1]
}

test "a swap is undone if it saves too little, though neither half could be alone" {
  // The second move saves 20 km, so the first may lose 16 before the two average less than 2.
  (east, expected): (F64, List<Size>) = each((42.01, [1, 0]), (41.99, [0, 1]))
  expect kept(2, [account(east, 1, :held(0)), account(40.0, 1, :held(1))], [1, 0], 0) == expected

  // This swap loses 100 km, but balance needs it.
  uneven = [account(0.0, 2, :held(0)), account(100.0, 1, :held(1)), account(0.0, 1)]
  expect kept(2, uneven, [1, 0, 0], 0) == [1, 0, 0]

  // Two moves can't both be paired with the same opposite one.
  rivals = [account(0.0, 1, :held(0)), account(1.0, 1, :held(0)), account(100.0, 1, :held(1))]
  expect kept(2, rivals + [account(0.0)], [1, 1, 0, 0], 0) == [0, 1, 1, 0]
  unequal = [account(0.0, 10, :held(0)), account(0.0, 11, :held(0)), account(100.0, 10, :held(1))]
  expect kept(2, unequal + [account(0.0, 11)], [1, 1, 0, 0], 5) == [1, 0, 1, 0]
}

type Seat = Size where it < 3
type Small = Int where 0 <= it <= 4

data Proposal {
  east: u8,
  work: Small,
  today: Seat,
  proposed: Seat,
  is_locked: Bool,
  is_branch: Bool,
}

test "undoing handovers only returns accounts, and leaves nobody farther outside the band" (
  rows: List<Proposal>,
  tolerance: Tolerance,
) {
  reps = [rep(0.0, 1), rep(100.0, 2), rep(200.0, 2)]
  accounts = rows.map(row => Account {
    ..account(
      F64(row.east),
      Quantity(row.work),
      if row.is_locked { :locked(row.today) } else { :held(row.today) },
    ),
    customer: if row.is_branch { "{row.today}" } else { none },
  })

  grouped = customers.group(accounts)
  proposed = grouped.branches().map(members => Size(rows[members[0]].proposed))
  first = Plan.new(reps, accounts, grouped, proposed, 2.0)
  last = undo_needless(reps, accounts, grouped, proposed, tolerance, 2.0)
  for at, owner in last.rep_of { expect owner == first.rep_of[at] or owner == rows[at].today }

  (before, after) = (balance.judge(first, tolerance), balance.judge(last, tolerance))
  for at, quota in before.quotas {
    expect quota.band.miss(after.loads[at]) <= quota.band.miss(before.loads[at])
  }
}

test "a split customer that goes to a stranger saves the margin, unless balance needs the move" (
  rows: List<(Proposal, Seat)>,
  tolerance: Tolerance,
) {
  reps = [rep(0.0, 1), rep(100.0, 2), rep(200.0, 2)]
  accounts = rows.first_items(9).map(((row, chain)) => Account {
    ..branch("{chain}", if row.is_branch { :nobody } else { :held(row.today) }),
    place: place(F64(row.east)),
    workload: Quantity(1 + row.work),
  })

  grouped = customers.group(accounts)
  proposed = grouped.branches().map(members => Size(rows[members[0]].0.proposed))
  drawn = undo_needless(reps, accounts, grouped, proposed, tolerance, 20.0)
  verdict = balance.judge(drawn, tolerance)
  for members in grouped.branches() {
    (sites, after) = (members.map(at => accounts[at]), drawn.rep_of[members[0]])
    holders = sites.filter_map(site => site.holder.rep())
    if holders.has(after) { continue }
    work = sites.sum(site => site.workload.units)
    for before in holders {
      saved = sites.sum(site => {
        saved_km = reps[before].base.km_to(site.place) - reps[after].base.km_to(site.place)
        F64(site.workload.units) * saved_km
      })

      is_needed = [(before, work), (after, -work)].any(((owner, change)) => {
        (band, load) = (verdict.quotas[owner].band, verdict.loads[owner])
        band.miss(load + change) > band.miss(load)
      })

      expect is_needed or saved / F64(work) >= 19.999
    }
  }
}

// True if taking back these moves would leave nobody farther outside the band.
fn can_undo(drawn: Plan, moved: [Size], percent: Int) -> Bool {
  var planned = List.filled(drawn.reps.size, 0)
  for at, owner in drawn.rep_of { planned[owner] += drawn.accounts[at].workload.units }
  var undone = copy planned
  for at in moved {
    undone[drawn.rep_of[at]] -= drawn.accounts[at].workload.units
    undone[holder_of(drawn, at)] += drawn.accounts[at].workload.units
  }

  (work, team) = (planned.sum(), drawn.reps.sum(member => member.capacity.units))
  for at, member in drawn.reps {
    share = work * member.capacity.units
    (gap_now, gap) = ((planned[at] * team - share).abs(), (undone[at] * team - share).abs())
    if gap > gap_now and gap * 100 > share * percent { return false }
  }

  true
}

// Each account that changes hands, and each two that change places.
fn moves_and_swaps(drawn: Plan) -> List<List<Size>> {
  changes = drawn.changes()
  var found = List<List<Size>>()
  for count, at in changes {
    found.push([at])
    for other in changes[..count] {
      route = (holder_of(drawn, at), drawn.rep_of[at])
      if route == (drawn.rep_of[other], holder_of(drawn, other)) { found.push([at, other]) }
    }
  }

  found
}

// This year's plan, when today's is last year's and a quarter of the workloads have changed since.
fn replanned(
  seed: Int,
  team: Size,
  offices: Size,
  per_rep: Size,
  percent: Int,
  is_limited: Bool = false,
) -> Plan {
  var (reps, accounts) = drawn_map(seed, team, offices, per_rep, 10.0)
  var rng = random.new(u64(1000 + seed))
  for edit member in reps { member.capacity = Quantity(1 + rng.below(3)) }
  for at, owner in planner.draw(reps, accounts, 20).plan.rep_of {
    edit each_account = accounts[at]
    each_account.holder = :held(owner)
    if rng.below(4) == 0 { each_account.workload = drawn_workload(edit rng) }
  }

  usual = planner.draw(reps, accounts, Tolerance(percent)).plan
  if not is_limited { return usual }
  planner.draw(reps, accounts, Tolerance(percent), :count(usual.changes().size * 3 / 4)).plan
}

// A team of more than 13 is too large for each territory to trade with all the others.
table Shape    | team: Size | offices: Size | per_rep: Size | percent: Int | maps: Int {
  few          | 3          | 3             | 40            | 20           | 30
  two_offices  | 6          | 2             | 10            | 20           | 30
  many         | 30         | 30            | 3             | 10           | 100
  many_offices | 30         | 10            | 3             | 10           | 30
}

test "on drawn maps, no move or swap that balance can do without saves less than the margin" {
  set_time_limit(120s)
  shape = each(Shape.all)
  var optional = 0
  for seed in 0..shape.maps {
    drawn = replanned(seed, shape.team, shape.offices, shape.per_rep, shape.percent)
    least_km = least_saving * typical_km(drawn)
    for moved in moves_and_swaps(drawn).filter(moved => can_undo(drawn, moved, shape.percent)) {
      optional += 1
      expect saved_km(drawn, moved) >= least_km
    }
  }

  expect optional >= 10
}

test "at three quarters of the usual moves, no needless move or swap saves less than the margin" {
  set_time_limit(120s)
  shape = each(Shape.all)
  var optional = 0
  for seed in 0..20 {
    drawn =
      replanned(seed, shape.team, shape.offices, shape.per_rep, shape.percent, is_limited: true)
    least_km = least_saving * typical_km(drawn)
    for moved in moves_and_swaps(drawn).filter(moved => can_undo(drawn, moved, shape.percent)) {
      optional += 1
      expect saved_km(drawn, moved) >= least_km
    }
  }

  expect optional > 0
}
