// Tests lists that can't be balanced, because of accounts that nobody has room for.
import random
import ./balance
import ./cases { Case }
import ./planner
import ./roster { Account, Holder, Quantity, Rep }
import ./samples { account, account_at, drawn_place, rep, rep_at }

test "a very large account stays with the only one who nearly has room, among many small ones" {
  reps = [rep_at(40.0, -90.0, 110), rep_at(40.0, -80.0, 90), rep_at(41.0, -85.0, 100)]
  small = List.filled_by(182, i => {
    account_at(40.0, F64(i) / 30.0 - 86.0, 1, :held(if i < 96 { 2 } else { 1 }))
  })

  added = each(List<Account>(), [account_at(41.0, -85.1, 2)])
  others = small + added
  drawing = planner.draw(reps, [account_at(40.0, -80.0, 118, :held(0))] + others, 5)
  expect drawing.plan.rep_of[0] == 0 and balance.judge(drawing.plan, 5).outside == [0]

  locked = planner.draw(reps, [account_at(40.0, -80.0, 118, :locked(0))] + others, 5)
  expect drawing.handicaps == locked.handicaps
}

// The one or two people with the most capacity each have an account that's too large even for them.
// It's at anyone's base, and may be locked. The others divide what's left by capacity, so today's
// plan is hard to beat. Some share an office.
fn drawn_market(seed: Int) -> Case {
  var rng = random.new(u64(seed)), market = Case { reps: [], accounts: [] }
  holders = 1 + rng.below(2)
  for at in 0..3 + rng.below(6) {
    site = drawn_place(500.0, edit rng)
    base = if at > 0 and rng.below(4) == 0 { market.reps[at - 1].base } else { site }
    capacity = if at < holders { 110 } else { 110 - 5 * rng.below(5) }
    market.reps.push(Rep { id: "rep", base, capacity: Quantity(capacity) })
  }

  (percent, largest) = (90 + rng.below(11), 1 + rng.below(7).pow(2))
  for at, member in copy market.reps {
    if at < holders {
      holder: Holder = if rng.below(4) == 0 { :locked(at) } else { :held(at) }
      big = account(0.0, Quantity(118 + rng.below(30)), holder)
      market.accounts.push(Account { ..big, place: market.reps[rng.below(market.reps.size)].base })
    } else {
      market.add_small(at, member.capacity.units * percent / 1_000_000, largest, edit rng)
    }
  }

  market
}

// Gives someone `work` in all, in accounts of up to `largest` that may be anywhere.
fn Case.add_small(edit self, holder: Size, work: Int, largest: Int, edit rng: random.Rng) {
  var left = work
  while left > 0 {
    workload = min(left, 1 + rng.below(largest))
    site = drawn_place(500.0, edit rng)
    @accounts.push(Account { ..account(0.0, Quantity(workload), :held(holder)), place: site })
    left -= workload
  }
}

fn Case.today(self) -> List<Size> {
  @accounts.map(each_account => each_account.holder.rep() else panic("every account is held"))
}

test "if no move is forced, no plan is less balanced than today's, with or without a limit" {
  set_time_limit(120s)
  market = drawn_market(each(0..200))
  drawing = planner.draw(market.reps, market.accounts, 5, :count(market.accounts.size / 4))
  usual = drawing.comparison?.usual else panic("there's a limit")
  expect market.outside(usual.rep_of) <= market.outside(market.today())
  expect market.outside(drawing.plan.rep_of) <= market.outside(market.today())
}

test "an account that nobody has does no more harm than adding it to today's plan could" {
  set_time_limit(120s)
  var market = drawn_market(each(0..200))
  today = market.today()
  market.accounts.push(account(250.0))
  outside = market.outside(planner.draw(market.reps, market.accounts, 5).plan.rep_of)
  added = List.filled_by(market.reps.size, taker => market.outside(today + [Size(taker)]))
  expect added.any(total => outside <= total)
}

test "a shortfall is still spread evenly when the plan is held to today's balance" {
  // Today's loads are 95, but for a last one of 87. The fair load is 94, and the work lies so that
  // a load of 96 would save travel, at the cost of a higher total.
  reps = List.filled_by(9, at => rep(100.0 * F64(at), 100))
  var accounts: List<Account> = [account(0.0, 148, :locked(0))]
  for at in 1..9 {
    east = 100.0 * F64(at) - 60.0
    accounts.append(
      List.filled_by(if at < 8 { 95 } else { 87 }, i => account(east + F64(i), 1, :held(at)))
    )
  }

  loads = balance.judge(planner.draw(reps, accounts, 5).plan, 5).loads
  expect loads[1..].all(load => 910_000 <= load <= 950_000)
}

test "if the accounts that are too large for anyone stay, the handicaps are those of locking them" {
  set_time_limit(120s)
  market = drawn_market(each(0..200))
  drawing = planner.draw(market.reps, market.accounts, 5)
  quotas = balance.quotas(market.reps, market.accounts, 5)
  var locked = copy market.accounts
  for at, owner in market.today() {
    if quotas.any(quota => locked[at].workload.units <= quota.band.high) { continue }
    if drawing.plan.rep_of[at] != owner { return }
    locked[at].holder = :locked(owner)
  }

  expect drawing.handicaps == planner.draw(market.reps, locked, 5).handicaps
}

test "three people who are equally short today keep their many small accounts" {
  reps = List.filled_by(4, at => rep_at(40.0, 2.0 * F64(at) - 90.0, 100))
  var others = List.filled_by(4, at => account_at(40.0, 2.0 * F64(at) - 90.0, 30, :locked(at)))
  for at in 1..4 {
    for i in 0..60 {
      (lat, lon) = (39.5 + F64(i % 6) / 5.0, 2.0 * F64(at) - 90.9 + F64(i / 6) / 5.0)
      others.push(account_at(lat, lon, 1, :held(at)))
    }
  }

  drawing = planner.draw(reps, [account_at(40.0, -90.0, 100, :held(0))] + others, 5)
  expect drawing.plan.changes() == []

  locked = planner.draw(reps, [account_at(40.0, -90.0, 100, :locked(0))] + others, 5)
  expect drawing.handicaps == locked.handicaps
}

// Whether all but the busiest have the same part of their capacity, give or take 3% of it and one
// account of 1.
fn Case.spreads_shortfall(self, rep_of: [Size]) -> Bool {
  loads = @loads(rep_of)
  team = List.filled_by(loads.size, at => (F64(loads[at]), F64(@reps[at].capacity.units)))
  others = team.sorted_by(((load, capacity)) => -load / capacity)[1..]
  level = others.sum(((load, _)) => load) / others.sum(((_, capacity)) => capacity)
  others.all(((load, capacity)) => (load - level * capacity).abs() <= 0.03 * capacity + 10_000.0)
}

test "however locks leave no room for an account, the others share the shortfall by capacity" {
  set_time_limit(120s)
  var rng = random.new(u64(each(0..100))), market = Case { reps: [], accounts: [] }
  (percent, big) = (88 + rng.below(6), 190 + rng.below(15))
  var shortfall = 0
  for at in 0..4 + rng.below(3) {
    base = drawn_place(500.0, edit rng)
    capacity = if at == 0 { 200 } else { 100 + 50 * rng.below(3) }
    market.reps.push(Rep { id: "rep", base, capacity: Quantity(capacity) })
    if at == 0 { continue }
    market.accounts.push(account(0.0, 60, :locked(at)))
    market.add_small(at, capacity * percent / 100 - 60, 1, edit rng)
    shortfall += capacity - capacity * percent / 100
  }

  // Each share is the capacity. So the large account is within the first one's band by itself.
  market.accounts.extend([
    account(0.0, Quantity(200 + shortfall - big), :locked(0)),
    Account { ..account(0.0, Quantity(big), :held(0)), place: market.reps[0].base },
  ])
  expect market.spreads_shortfall(planner.draw(market.reps, market.accounts, 5).plan.rep_of)
}

test "they share it too if there's room for each large account, but not for them all" {
  set_time_limit(120s)
  var rng = random.new(u64(each(0..100))), market = Case { reps: [], accounts: [] }

  // Everyone has one, and the first has two. Each share is the capacity.
  (team, short_by) = (4 + rng.below(3), 8 + 2 * rng.below(3))
  big = (100 + short_by * (team - 1)) / 2
  for at in 0..team {
    base = drawn_place(500.0, edit rng)
    market.reps.push(Rep { id: "rep", base, capacity: 100 })
    large = Account { ..account(0.0, Quantity(big), :held(at)), place: base }
    market.accounts.append(List.filled(if at == 0 { 2 } else { 1 }, large))
    if at > 0 { market.add_small(at, 100 - short_by - big, 1, edit rng) }
  }

  expect market.spreads_shortfall(planner.draw(market.reps, market.accounts, 5).plan.rep_of)
}
