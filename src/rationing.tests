import random
import ./balance
import ./moves
import ./planner
import ./roster { Account, Holder, Quantity, Rep }
import ./samples { account, drawn_place, drawn_workload, rep }

test "if dormant moves put the usual plan over the limit, its other moves are kept" {
  accounts = [account(10.0, 1, :held(1)), account(90.0, 1, :held(0)), account(5.0, 0, :held(1))]
  reps = [rep(0.0), rep(100.0)]
  expect planner.draw(reps, accounts, 5, :count(3)).plan.rep_of == [0, 1, 0]
  expect planner.draw(reps, accounts, 5, :count(2)).plan.rep_of == [0, 1, 1]
  expect planner.draw(reps, accounts, 5, :count(1)).plan.rep_of == [1, 0, 1]
}

// A few accounts of uneven size, held at random. Three are branches, and one may be locked or
// have nobody.
type Case { reps: List<Rep>, accounts: List<Account> }

fn small_case(seed: Int) -> Case {
  var rng = random.new(u64(seed)), reps = List<Rep>(), accounts = List<Account>()
  for _ in 0..2 + rng.below(2) {
    base = drawn_place(100.0, edit rng)
    reps.push(Rep { id: "rep", base, capacity: Quantity(2 + rng.below(2)) })
  }

  for i in 0..7 + rng.below(3) {
    seat = rng.below(reps.size)
    holders: [Holder] = [:held(seat), :locked(seat), :nobody]
    accounts.push(Account {
      id: "account",
      customer: if 1 <= i <= 3 { "chain" } else { none },
      place: drawn_place(100.0, edit rng),
      workload: drawn_workload(edit rng),
      holder: holders[if i == 0 { rng.below(3) } else { 0 }],
    })
  }

  Case { reps, accounts }
}

// `outside` is the total of "Outside by" at a band of 5%, and `km` is the average by workload.
type Measures { moves: Int, outside: Int, km: F64 }

fn Case.measure(self, rep_of: [Size]) -> Measures {
  var loads = List.filled(@reps.size, 0), moved = 0, travel = 0.0, outside = 0
  for at, each_account in @accounts {
    loads[rep_of[at]] += each_account.workload.units
    moved += Int(each_account.holder.rep() != rep_of[at])
    travel += F64(each_account.workload.units) * @reps[rep_of[at]].base.km_to(each_account.place)
  }

  team = @reps.sum(member => member.capacity.units)
  for at, member in @reps {
    share = loads.sum() * member.capacity.units
    (low, high) = ((share * 95).ceil_div(team * 100), share * 105 / (team * 100))
    outside += max(low - loads[at], 0) + max(loads[at] - high, 0)
  }

  Measures { moves: moved, outside, km: travel / F64(loads.sum()) }
}

fn Case.every_plan(self) -> List<Measures> {
  var plans = List<Measures>(), rep_of = List.filled(@accounts.size, Size(0))
  loop {
    breaks_lock = @accounts[0].holder is :locked(owner) and owner != rep_of[0]
    if rep_of[1] == rep_of[2] == rep_of[3] and not breaks_lock { plans.push(@measure(rep_of)) }
    digit = rep_of.find_where(owner => owner < @reps.size - 1) else return plans
    rep_of[..digit].fill(0)
    rep_of[digit] += 1
  }
}

test "on short lists, every limit gets the best plan that there is" {
  set_time_limit(120s)
  var searched = 0
  batch = each(0..4)
  for seed in 25 * batch..25 * (batch + 1) {
    case = small_case(seed)
    (reps, accounts, plans) = (case.reps, case.accounts, case.every_plan())
    fewest = plans.map(plan => plan.moves).min() else panic("there's a plan")
    expect planner.draw(reps, accounts, 5, :count(fewest - 1)) fails moves.TooLow { .. }

    // A change of hands has to save this much, so a plan that's better by less may be passed up.
    margin_km = Costs.new(reps, accounts, customers.group(accounts)).handover_km()
    for limit in fewest..planner.draw(reps, accounts, 5).plan.changes().size {
      best = plans.filter(plan => plan.moves <= limit).min_by(plan => (plan.outside, plan.km))
        else panic("some plan is within the limit")
      found = case.measure(planner.draw(reps, accounts, 5, :count(limit)).plan.rep_of)
      expect found.moves <= limit and found.outside == best.outside
      expect found.km <= best.km + margin_km
      searched += 1
    }
  }

  expect searched >= 50
}

test "the least imbalance outweighs any travel" {
  // In each of ten towns, one representative is 0.0001 over the band and the other as far under.
  // The usual plan has more than ten moves, since it also hands over the two light accounts.
  var reps = List<Rep>(), accounts = List<Account>()
  for town in 0..10 {
    (east, over, under) = (1000.0 * F64(town), 2 * town, 2 * town + 1)
    reps.extend([rep(east), rep(east + 100.0)])
    accounts.append(List.filled(20, account(east, 5000, :held(over))))
    accounts.append(List.filled(2, account(east, 1, :held(under))))
    accounts.extend([
      account(east, 5000.0001, :locked(over)),
      account(east, 94_998, :locked(under)),
    ])
  }

  drawn = planner.draw(reps, accounts, 5, :count(10)).plan
  expect balance.judge(drawn, 5).is_balanced()
  expect drawn.changes().all(at => accounts[at].holder == :held(drawn.rep_of[at] - 1))
}
