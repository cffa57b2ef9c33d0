// Tests the search as a whole: that it balances, and how little travel it leaves.
import math
import random
import ./cases { Case, small_case }
import ./roster { Amount, Holder, Quantity }
import ./samples {
  Load, Spot, account, account_at, branch, drawn_place, drawn_workload, place, rep, rep_at,
}

// Returns `count` accounts of one unit each, evenly spaced along a road.
fn road(count: Size, first_km: F64, step_km: F64) -> List<Account> {
  List.filled_by(count, i => account(first_km + F64(i) * step_km))
}

fn sizes(drawing: Drawing) -> List<Int> {
  List.filled_by(drawing.plan.reps.size, at => drawing.plan.rep_of.count(owner => owner == at))
}

test "nobody is handicapped when the nearest bases already balance" {
  drawing = draw([rep(0.0), rep(100.0)], road(100, 0.5, 1.0), 5)
  expect drawing.plan.rep_of.is_sorted() and sizes(drawing) == [50, 50]
  expect drawing.handicaps.all(handicap => handicap is some(km) and km.abs() < 0.01)
}

test "a handicap moves the border to where the loads fit" {
  // At a border of 25 km, one base is 50 km nearer than the other.
  drawing = draw([rep(0.0, 1), rep(100.0, 3)], road(100, 0.5, 1.0), 0)
  expect drawing.plan.rep_of.is_sorted() and sizes(drawing) == [25, 75]
  expect drawing.handicaps is [some(first), some(second)] and 49.0 <= first - second <= 51.0
}

test "accounts that are all tied are dealt out evenly" {
  expect sizes(draw([rep(0.0), rep(10.0), rep(20.0)], road(90, 50.0, each(0.0, 1.0)), 0))
    == [30, 30, 30]
}

test "a representative far from every account still gets a share" {
  expect sizes(draw([rep(0.0), rep(9000.0)], road(20, 0.0, 0.01), 0)) == [10, 10]
}

test "someone with no capacity gets only locked accounts" {
  accounts = [account(0.0, 0), account(0.0, each(0, 1)), account(0.0, 0, :locked(0))]
  expect draw([rep(0.0, 0), rep(100.0)], accounts, 5).plan.rep_of == [1, 1, 0]
}

test "someone with no capacity gets a locked customer's other branches, and loses the rest" {
  accounts = [branch("a", :held(1)), branch("a", :locked(0)), branch("b", :held(0)), branch("b")]
  expect draw([rep(0.0, 0), rep(100.0)], accounts, each(0, 100)).plan.rep_of == [0, 0, 1, 1]
}

test "a last account gets a representative even if nobody has room for it" {
  (full, last): (Amount, Amount) = each((10, 1), (0.001, 0.0001), (333_333_333_333.3333, 0.0001))
  accounts = [0, 1, 2].map(owner => account(0.0, full, :locked(owner))) + [account(0.0, last)]
  expect sizes(draw([rep(0.0), rep(1.0), rep(2.0)], accounts, each(0, 5))).sorted() == [1, 1, 2]
}

test "a swap balances what no single move can" {
  accounts = [account(0.0, 6), account(10.0, 5), account(90.0, 5), account(100.0, 4)]
  expect draw([rep(0.0), rep(100.0)], accounts, 0).plan.rep_of == [0, 1, 1, 0]
}

fn balanced_plans(case: Case) -> List<List<Size>> {
  case.every_plan().filter(rep_of => case.outside(rep_of) == 0)
}

// The search is a heuristic, so this pins down how good it is.
test "on short lists, the search is nearly as good as trying every plan" {
  var solvable = 0, extra_travel = List<F64>()
  for seed in 0..400 {
    case = small_case(seed, :unheld)
    best = balanced_plans(case).min_by(rep_of => case.travel(rep_of)) else continue
    solvable += 1
    rep_of = draw(case.reps, case.accounts, 5).plan.rep_of
    if case.allows(rep_of) {
      extra_travel.push(case.travel(rep_of) / case.travel(best) - 1.0)
    }
  }

  solved = extra_travel.size
  expect solvable > 150 and solved == solvable
  expect math.sum(extra_travel) / F64(solved) < 0.01

  // The average hides a few lists that do far worse.
  expect extra_travel.count(extra => extra < 1e-9) * 100 >= solved * 90
  expect extra_travel.count(extra => extra > 0.05) * 100 <= solved * 4
  expect extra_travel.all(extra => extra < 0.26)
}

test "if today's plan is balanced, so is the new one, with no more travel" {
  for seed in 0..400 {
    case = small_case(seed, :unheld)
    plans = balanced_plans(case).sorted_by(rep_of => case.travel(rep_of))
    for today in plans.first_items(2) + plans.last_items(1) {
      var accounts = copy case.accounts
      for i, owner in today {
        if accounts[i].holder is :nobody { accounts[i].holder = :held(owner) }
      }

      rep_of = draw(case.reps, accounts, 5).plan.rep_of
      expect case.allows(rep_of) and case.travel(rep_of) <= case.travel(today)
    }
  }
}

test "work crosses an ocean only when it has to" {
  var rng = random.new(each(1, 2, 3)), reps = List<Rep>(), accounts = List<Account>()
  for (shore_km, count) in [(0.0, 408), (5000.0, 392)] {
    for _ in 0..20 {
      reps.push(Rep { ..rep(0.0), base: drawn_place(99.0, edit rng, west: shore_km) })
    }

    for _ in 0..count {
      site = drawn_place(99.0, edit rng, west: shore_km)
      accounts.push(Account { ..account(0.0), place: site })
    }
  }

  // A share is 20 accounts. A band of 5% allows 19 to 21, and one of 4% only 20.
  (tolerance, needed): (Tolerance, Int) = each((5, 0), (4, 8))
  drawn = draw(reps, accounts, tolerance).plan
  expect balance.judge(drawn, tolerance).is_balanced()
  var crossings = 0
  for at, owner in drawn.rep_of { crossings += Int((at < 408) != (owner < 20)) }
  expect crossings == needed
}

test "a crowded map is balanced, within 1% of the least travel that's possible" {
  var rng = random.new(each(1, 2, 3))
  reps = List.filled_by(12, _ => {
    Rep { id: "rep", base: drawn_place(500.0, edit rng), capacity: 1 }
  })

  accounts = List.filled_by(1000, _ => Account {
    ..account(0.0, drawn_workload(edit rng)),
    place: place(500.0 * rng.float().powi(2), 500.0 * rng.float().powi(2)),
  })

  drawing = draw(reps, accounts, 5)
  expect balance.judge(drawing.plan, 5).is_balanced()

  // By duality, any handicaps at all give a lower bound on the travel of a balanced plan.
  handicaps = drawing.handicaps.filter_map(handicap => handicap)
  share = F64(accounts.sum(each_account => each_account.workload)) / 12.0
  var bound = 0.0
  for handicap in handicaps { bound -= max(0.95 * handicap, 1.05 * handicap) * share }
  for each_account in accounts {
    var nearest = F64.infinity()
    for at, member in reps {
      nearest = min(nearest, member.base.km_to(each_account.place) + handicaps[at])
    }

    bound += F64(each_account.workload) * nearest
  }

  expect bound <= Case { reps, accounts }.travel(drawing.plan.rep_of) < 1.01 * bound
}

test "any input gets a plan, and someone with no capacity gets only locked accounts" (
  bases: [(Spot, Load); 3],
  rows: List<(Spot, Load, u8)>,
  tolerance: Tolerance,
) {
  reps = [rep(5.0)] + bases.map(((spot, load)) => rep(spot.east_km, load.amount))
  accounts = rows.first_items(12).map(((spot, load, pick)) => {
    owner = Int(pick) % reps.size
    holders: [Holder] = [:nobody, :held(owner), :locked(owner)]
    account(spot.east_km, load.amount, holders[Int(pick) % 3])
  })

  for at, owner in draw(reps, accounts, tolerance).plan.rep_of {
    expect reps[owner].capacity > 0 or accounts[at].holder == :locked(owner)
  }
}

test "two large offices are balanced when one has to send the other a few accounts" {
  set_time_limit(120s)
  reps = List.filled_by(35, i => rep_at(40.0, if i < 20 { -90.0 } else { -80.0 }, 100))
  accounts = List.filled_by(465, i => {
    account_at(40.0, if i < 240 { -90.0 } else { -80.0 }, Quantity(1 + i % 30))
  })

  expect balance.judge(draw(reps, accounts, 5).plan, 5).is_balanced()
}
