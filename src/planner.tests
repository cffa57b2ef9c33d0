import ./samples { account, rep }

// Returns `count` accounts of one unit each, evenly spaced along a road.
fn road(count: Size, first_km: F64, step_km: F64) -> List<Account> {
  List.filled_by(count, i => account(first_km + F64(i) * step_km))
}

fn sizes(drawing: Drawing) -> List<Int> {
  List.filled_by(drawing.plan.reps.size, at => drawing.plan.rep_of.count(owner => owner == at))
}

test "nobody is handicapped when the nearest bases already balance" {
  drawing = draw([rep(0.0), rep(100.0)], road(100, 0.5, 1.0), 5)
  expect drawing.plan.rep_of.is_sorted() and sizes(drawing) == [50, 50]
  expect drawing.handicaps.all(handicap => handicap is some(km) and km.abs() < 0.01)
}

test "a handicap moves the border to where the loads fit" {
  // At a border of 25 km, one base is 50 km nearer than the other.
  drawing = draw([rep(0.0, 1), rep(100.0, 3)], road(100, 0.5, 1.0), 0)
  expect drawing.plan.rep_of.is_sorted() and sizes(drawing) == [25, 75]
  expect drawing.handicaps is [some(first), some(second)] and 49.0 <= first - second <= 51.0
}

test "accounts that are all tied are dealt out evenly" {
  expect sizes(draw([rep(0.0), rep(10.0), rep(20.0)], road(90, 50.0, each(0.0, 1.0)), 0))
    == [30, 30, 30]
}

test "a representative far from every account still gets a share" {
  expect sizes(draw([rep(0.0), rep(9000.0)], road(20, 0.0, 0.01), 0)) == [10, 10]
}

test "someone with no capacity gets only locked accounts" {
  accounts = [account(0.0, 0), account(0.0, each(0, 1)), account(0.0, 0, :locked(0))]
  expect draw([rep(0.0, 0), rep(100.0)], accounts, 5).plan.rep_of == [1, 1, 0]
}
