import ./customers
import ./roster { Quantity }
import ./samples { account, rep }

// Three representatives, 100 km apart, who may have 100, 200 and 200. Every account is at the first
// one's base, and is given as its workload and its representative.
fn pins_for(rows: [(Int, Size)], choice: RoomChoice = :nearest) -> List<Size?>? {
  reps = [rep(0.0), rep(100.0), rep(200.0)]
  accounts = rows.map(((workload, _)) => account(0.0, Quantity(workload)))
  grouped = customers.group(accounts)
  highs = [100, 200, 200].map(high => Quantity(high).units)
  rep_of = rows.map(((_, owner)) => owner)
  make_room(Costs.new(reps, accounts, grouped), highs, [0, 1, 2], grouped.locks, rep_of, choice)
}

test "nothing is pinned if only small customers are over the limit" {
  expect pins_for([(95, 0), (10, 0), (200, 1)]) is none
}

test "a large customer goes to the nearest room, or to whoever has least to give up for it" {
  rows: [(Int, Size)] = [(120, 0), (20, 1), (10, 2)]
  expect pins_for(rows) == [1, none, none]
  expect pins_for(rows, :most_spare) == [2, none, none]
}

test "a customer that's as heavy keeps its place, and a lighter one makes way" {
  expect pins_for([(120, 0), (120, 1)]) == [2, 1]
  expect pins_for([(120, 0), (90, 1)]) == [1, 0]
}

test "with no room anywhere, it goes where it's least overloaded" {
  expect pins_for([(190, 1), (160, 2), (150, 2)]) == [1, 2, 0]
}
