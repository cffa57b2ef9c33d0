// Measures how often the search misses a balanced plan, on teams too large to try every plan.
import random
import ./balance { Tolerance }
import ./planner
import ./roster { Account, Quantity, Rep }
import ./samples { account, drawn_place }

// Similar workloads are from 1 to 30. Uneven ones are from 1 to 730, and most are small.
type Workloads = similar | uneven

// Each capacity is the work of `per_rep` accounts, so an exactly balanced plan exists. Those
// accounts are anywhere on the map, and nobody has them today, so nothing points the search to it.
fn planted(
  seed: Int,
  team: Size,
  per_rep: Size,
  workloads: Workloads,
) -> (List<Rep>, List<Account>) {
  var rng = random.new(u64(seed)), reps = List<Rep>(), accounts = List<Account>()
  for _ in 0..team {
    var capacity: Quantity = 0
    for _ in 0..per_rep {
      workload =
        Quantity(1 + if workloads is :similar { rng.below(30) } else { rng.below(10).pow(3) })
      site = drawn_place(100.0, edit rng)
      accounts.push(Account { ..account(0.0, workload), place: site })
      capacity += workload
    }

    reps.push(Rep { id: "rep", base: drawn_place(100.0, edit rng), capacity })
  }

  (reps, accounts)
}

// Of 50 lists, with 3 to 30 representatives, how many get a plan that isn't balanced.
fn misses(workloads: Workloads, per_rep: Size, band: Tolerance) -> Int {
  var count = 0
  for team in [3, 5, 10, 20, 30] {
    for seed in 0..10 {
      (reps, accounts) = planted(100 * team + seed, team, per_rep, workloads)
      count += Int(not balance.judge(planner.draw(reps, accounts, band).plan, band).is_balanced())
    }
  }

  count
}

// These limits are what the search does today. README.md gives them, so change both together.
test "the search misses no more planted plans than README.md says" {
  set_time_limit(120s)
  (workloads, per_rep, at_five, at_two): (Workloads, Size, Int, Int) = each(
    (:similar, 3, 0, 0),
    (:similar, 5, 0, 0),
    (:similar, 10, 0, 0),
    (:uneven, 3, 1, 19),
    (:uneven, 5, 0, 0),
    (:uneven, 10, 0, 0),
  )
  expect misses(workloads, per_rep, 5) <= at_five
  expect misses(workloads, per_rep, 2) <= at_two
}
