import ./balance
import ./customers
import ./samples { account, rep }

test "a region that's too full hands work to one that's no neighbor of it" {
  // Each of 30 representatives should have two accounts, but the first region has 31 for its 15.
  reps = List.filled_by(30, i => rep(F64(i / 15 * 5000 + i)))
  accounts = List.filled_by(60, i => account(F64(i / 31 * 5000 + i / 2)))
  start = List.filled_by(60, i => Size(if i == 30 { 14 } else { i / 2 }))

  grouped = customers.group(accounts)
  distances = Costs.new(reps, accounts, grouped)
  wanted = Goals.new(distances, balance.quotas(reps, accounts, 5), grouped.locks)
  rep_of = improve(distances, wanted, List.filled(30, 0.0), start)
  for at in 0..30 { expect rep_of.count(owner => owner == at) == 2 }
}
