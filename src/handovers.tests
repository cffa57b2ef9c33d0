// Tests the rule that, unless balance needs it, a customer with work doesn't change hands to save
// less than 2% of the typical distance. The measures here use nothing of the search's.
import random
import ./balance
import ./plan { Plan }
import ./planner
import ./roster { Account, Quantity, Rep }
import ./samples { account, place, rep }

// The search's distances are F32s, so a saving of 2% can show as a hair less.
const least_saving = 0.01999

// From an account to its nearest base, on average.
fn typical_km(drawn: Plan) -> F64 {
  drawn.accounts.sum(each_account => {
    drawn.reps.map(member => member.base.km_to(each_account.place)).min()
      else panic("there's a team")
  }) / F64(drawn.accounts.size)
}

fn holder_of(drawn: Plan, at: Size) -> Size {
  drawn.accounts[at].holder.rep() else panic("every account in these tests is held")
}

// What moving these accounts saved, in km for each unit of their work.
fn saved_km(drawn: Plan, moved: [Size]) -> F64 {
  moved.sum(at => {
    Account { place: site, workload, .. } = drawn.accounts[at]
    (before, after) = (drawn.reps[holder_of(drawn, at)], drawn.reps[drawn.rep_of[at]])
    F64(workload) * (before.base.km_to(site) - after.base.km_to(site))
  }) / moved.sum(at => F64(drawn.accounts[at].workload))
}

// A team with its bases in `offices` places, and accounts that are each with their nearest base,
// give or take `error_km`. So there are many near ties, on both sides of the margin.
fn drawn_map(
  seed: Int,
  team: Size,
  offices: Size,
  per_rep: Size,
  error_km: F64,
) -> (List<Rep>, List<Account>) {
  var rng = random.new(u64(seed)), reps = List<Rep>(), accounts = List<Account>()
  for at in 0..team {
    site = place(100.0 * rng.float(), 100.0 * rng.float())
    base = if at < offices { site } else { reps[at % offices].base }
    reps.push(Rep { id: "rep", base, capacity: Quantity(2 + rng.below(2)) })
  }

  for _ in 0..team * per_rep {
    site = place(100.0 * rng.float(), 100.0 * rng.float())
    var guesses = List<F64>()
    for member in reps {
      guesses.push(member.base.km_to(site) + error_km * rng.float())
    }

    holder = guesses.find_min_by(km => km) else panic("there's a team")
    accounts.push(Account {
      ..account(0.0, Quantity(1 + rng.below(30)), :held(holder)),
      place: site,
    })
  }

  (reps, accounts)
}

test "a shared office doesn't shrink the margin" {
  // The margin is about 1 km. The account at 49.6 km would save 0.8, and the one at 49 would
  // save 2.
  reps = [rep(0.0), rep(0.0), rep(100.0, 10)]
  holding = account(150.0, 100, :held(2))
  expect planner.draw(reps, [holding, account(49.6, 1, :held(2))], 100).plan.changes() == []
  expect planner.draw(reps, [holding, account(49.0, 1, :held(2))], 100).plan.changes() == [1]

  // Nor when the account would leave the office, whichever way its representative faces.
  for holder in 0..2 {
    expect planner.draw(reps, [holding, account(50.4, 1, :held(holder))], 100).plan.changes() == []
  }
}

test "if today's plan is balanced, the changes together save at least the margin" {
  offices = each(2, 4)
  var savings = List<F64>()
  for seed in 0..60 {
    var (reps, accounts) = drawn_map(seed, 4, offices, 12, 3.0)

    // Today's plan is exactly balanced if everyone's capacity is what they have.
    for at, edit member in reps {
      member.capacity = accounts.filter(held => held.holder == :held(at)).sum(held => held.workload)
    }

    drawn = planner.draw(reps, accounts, 20).plan
    expect balance.judge(drawn, 20).is_balanced()
    if not drawn.changes().is_empty() {
      savings.push(saved_km(drawn, drawn.changes()) / typical_km(drawn))
    }
  }

  // The upper limit shows that a saving near the margin is still taken.
  least = savings.min() else panic("some accounts move")
  expect least_saving <= least < 0.04
}
