import ./customers
import ./large_customers
import ./roster { Account, Quantity }
import ./samples { account, rep }

// Three representatives, 100 km apart, with a band of 10%.
pub fn goals_for(accounts: [Account]) -> Goals {
  reps = [rep(0.0), rep(100.0), rep(200.0)]
  grouped = customers.group(accounts)
  (distances, quotas) = (Costs.new(reps, accounts, grouped), balance.quotas(reps, accounts, 10))
  Goals.new(distances, quotas, large_customers.pin_oversize(distances, quotas, grouped.locks))
}

fn between(low: Quantity, high: Quantity) -> Band { Band { low: low.units, high: high.units } }

test "the band is kept when it's within reach, even if one representative is past it" {
  goals =
    goals_for([account(0.0, 112, :locked(0)), account(0.0, 90), account(0.0, 98), account(0.0, 0)])
  expect goals.movable == [2, 1]
  expect goals.of_rep.map(goal => goal.band)
    == [between(90, 112), between(90, 110), between(90, 110)]
  expect goals.of_rep.map(goal => goal.is_open) == [false, true, true]
}

test "a band is narrowed to the loads that are possible, or else widened to the nearest ones" {
  expect goals_for(List.filled(30, account(0.0, 7))).of_rep[0].band == between(63, 77)
  expect goals_for(List.filled(31, account(0.0, 7))).of_rep[0].band == between(70, 77)
  expect goals_for(List.filled(7, account(0.0, 7))).of_rep[0].band == between(14, 21)
}
