import ./balance { Tolerance }
import ./cases { small_case }
import ./moves
import ./planner
import ./roster { Account, Rep }
import ./samples { Load, Spot, account, rep }

test "on short lists, every limit gets the best plan that there is" {
  set_time_limit(120s)
  var searched = 0
  batch = each(0..4)
  for seed in 25 * batch..25 * (batch + 1) {
    case = small_case(seed, :held)
    (reps, accounts) = (case.reps, case.accounts)
    plans = case.every_plan().map(rep_of => case.measure(rep_of))
    fewest = plans.map(plan => plan.moves).min() else panic("there's a plan")
    expect planner.draw(reps, accounts, 5, :count(fewest - 1)) fails moves.TooLow { .. }

    // A change of hands has to save this much, so a plan that's better by less may be passed up.
    margin_km = Costs.new(reps, accounts, customers.group(accounts)).handover_km()
    for limit in fewest..planner.draw(reps, accounts, 5).plan.changes().size {
      best = plans.filter(plan => plan.moves <= limit).min_by(plan => (plan.outside, plan.km))
        else panic("some plan is within the limit")
      found = case.measure(planner.draw(reps, accounts, 5, :count(limit)).plan.rep_of)
      expect found.moves <= limit and found.outside == best.outside
      expect found.km <= best.km + margin_km
      searched += 1
    }
  }

  expect searched >= 50
}

test "under a limit, the least imbalance outweighs any travel" {
  // In each of ten towns, one representative is 0.0001 over the band and the other as far under.
  // The usual plan has more than ten moves, since it also hands over the two light accounts.
  var reps = List<Rep>(), accounts = List<Account>()
  for town in 0..10 {
    (east, over, under) = (1000.0 * F64(town), 2 * town, 2 * town + 1)
    reps.extend([rep(east), rep(east + 100.0)])
    accounts.append(List.filled(20, account(east, 5000, :held(over))))
    accounts.append(List.filled(2, account(east, 1, :held(under))))
    accounts.extend([
      account(east, 5000.0001, :locked(over)),
      account(east, 94_998, :locked(under)),
    ])
  }

  drawn = planner.draw(reps, accounts, 5, :count(10)).plan
  expect balance.judge(drawn, 5).is_balanced()
  expect drawn.changes().all(at => accounts[at].holder == :held(drawn.rep_of[at] - 1))
}

test "any input gets a plan within any limit that covers the forced moves" (
  bases: [(Spot, Load); 3],
  rows: List<(Spot, Load, u8)>,
  tolerance: Tolerance,
) {
  set_time_limit(120s)
  reps = [rep(5.0)] + bases.map(((spot, load)) => rep(spot.east_km, load.amount))
  accounts = rows.first_items(12).map(((spot, load, pick)) => Account {
    ..account(
      spot.east_km,
      load.amount,
      if pick % 7 == 0 { :nobody } else { :held(Int(pick) % reps.size) },
    ),
    customer: if pick % 3 == 0 { "chain" } else { none },
  })

  limit = moves.forced(reps, accounts, customers.group(accounts)) + each(0, 2)
  drawn = planner.draw(reps, accounts, tolerance, :count(limit)).plan
  expect drawn.changes().size <= limit and drawn.rep_of.all(owner => reps[owner].capacity > 0)
}
