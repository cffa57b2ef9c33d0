import ./balance
import ./customers
import ./roster { Account, Quantity }
import ./samples { account, drawn_place, drawn_workload, rep }

test "a region that's too full hands work to one that's no neighbor of it" {
  // Each of 30 representatives should have two accounts, but the first region has 31 for its 15.
  reps = List.filled_by(30, i => rep(F64(i / 15 * 5000 + i)))
  accounts = List.filled_by(60, i => account(F64(i / 31 * 5000 + i / 2)))
  start = List.filled_by(60, i => Size(if i == 30 { 14 } else { i / 2 }))

  grouped = customers.group(accounts)
  distances = Costs.new(reps, accounts, grouped)
  wanted = Goals.new(distances, balance.quotas(reps, accounts, 5), grouped.locks)
  rep_of = improve(distances, wanted, List.filled(30, 0.0), start)
  for at in 0..30 { expect rep_of.count(owner => owner == at) == 2 }
}

test "a run of trades ends as it would if the border were found afresh for each" {
  var rng = random.new(each(1, 2, 3))
  reps = [rep(0.0), rep(100.0, each(1, 3))]
  accounts = List.filled_by(300, _ => Account {
    ..account(0.0, drawn_workload(edit rng)),
    place: drawn_place(100.0, edit rng),
  })

  grouped = customers.group(accounts)
  distances = Costs.new(reps, accounts, grouped)
  wanted = Goals.new(distances, balance.quotas(reps, accounts, 1), grouped.locks)
  start = List.filled_by(300, _ => Size(rng.below(4) / 3))
  var quick = State.new(distances, wanted, start), plain = State.new(distances, wanted, start)
  var unsettled = [true, true], prices = [50.0, 50.0]
  quick.settle_pair(0, 1, prices, edit unsettled, :anything)
  while plain.best_trade(plain.border(0, 1), prices, :anything) is some(trade) { plain.make(trade) }

  expect quick.rep_of == plain.rep_of and quick.rep_of != start
}

test "a distant swap is made if it balances, however little it mends" {
  // Each region's 14 representatives have 100, but the first has 100.0001 and the last 99.9999.
  reps = List.filled_by(28, i => rep(F64(i / 14 * 5000 + i)))
  accounts = List.filled_by(56, i => {
    workload: Quantity = if i == 0 { 50.0001 } else if i == 55 { 49.9999 } else { 50 }
    account(F64(i / 28 * 5000 + i / 2), workload)
  })

  grouped = customers.group(accounts)
  distances = Costs.new(reps, accounts, grouped)
  wanted = Goals.new(distances, balance.quotas(reps, accounts, 0), grouped.locks)
  rep_of = improve(distances, wanted, List.filled(28, 0.0), List.filled_by(56, i => Size(i / 2)))
  expect rep_of[0] == rep_of[55]
}
