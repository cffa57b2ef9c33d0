import ./customers
import ./roster { Amount }
import ./samples { account, rep }

// Returns who is outside the band when each representative has one account.
fn outside(capacities: [Amount], workloads: [Amount], tolerance: Tolerance) -> List<Size> {
  accounts = List.filled_by(workloads.size, i => account(0.0, workloads[i], :locked(i)))
  reps = capacities.map(capacity => rep(0.0, capacity))
  proposed = List.filled_by(accounts.size, i => Size(i))
  judge(Plan.new(reps, accounts, customers.group(accounts), proposed, 1.0), tolerance).outside
}

test "the edge of the band is inside it, and the least bit more is outside" {
  expect outside([1, 1], [95, 105], 5) == []
  expect outside([1, 1], [94.9999, 105.0001], 5) == [0, 1]
  expect outside([1, 1, 1], [0.1, 0.1, 0.1], 0) == []
}

test "too little work is as unbalanced as too much" {
  expect outside([1, 1, 1], [92, 104, 104], 5) == [0]
  expect outside([1, 1, 1], [96, 96, 108], 5) == [2]
}

test "shares follow capacities" {
  expect outside([1, 0.5, 0], [200, 100, 0], 0) == []
  expect outside([1, 0.5, 0], [200, 100, 0.0001], 100) == [2]
}

test "a share that no workload can equal is never met exactly" {
  expect outside([1, 1], [0.0001, 0.0002], 0) == [0, 1]
}

test "nobody is outside the band with no work at all, or alone with the largest amounts" {
  expect outside([1, 2], [], 5) == []
  expect outside([1_000_000_000_000], [1_000_000_000_000], each(0, 100)) == []
}
