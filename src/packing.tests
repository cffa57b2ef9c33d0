import ./balance { Tolerance }
import ./customers
import ./large_customers
import ./roster { Account, Holder, Quantity }
import ./samples { account, rep }

type Seat = Size where it < 3
type Work = Int where 1 <= it <= 12
data Row { work: Work, start: Seat, is_locked: Bool }
type Rows = List<Row> where it.size <= 7

fn meets(goals: Goals, costs: Costs, rep_of: [Size]) -> Bool {
  var loads = List.filled(3, 0)
  for customer, owner in rep_of {
    if owner != (goals.pins[customer] else owner) { return false }
    loads[owner] += costs.work[customer]
  }

  [0, 1, 2].all(seat => goals.of_rep[seat].band.miss(loads[seat]) == 0)
}

test "a choice that meets the goals is found exactly if there is one" (rows: Rows) {
  set_time_limit(120s)
  tolerance: Tolerance = each(5, 25)
  reps = [rep(0.0, 1), rep(100.0, 2), rep(200.0, 2)]
  accounts = rows.map(row => {
    holder: Holder = if row.is_locked { :locked(row.start) } else { :nobody }
    account(0.0, Quantity(row.work), holder)
  })

  grouped = customers.group(accounts)
  distances = Costs.new(reps, accounts, grouped)
  quotas = balance.quotas(reps, accounts, tolerance)
  wanted =
    Goals.new(distances, quotas, large_customers.pin_oversize(distances, quotas, grouped.locks))
  start = List.filled_by(rows.size, at => wanted.pins[at] else Size(rows[at].start))
  if find(distances, wanted, start) is some(found) {
    expect meets(wanted, distances, found)
    return
  }

  for code in 0..Int(3).pow(rows.size) {
    choice = List.filled_by(rows.size, at => Size(code / Int(3).pow(at) % 3))
    expect not meets(wanted, distances, choice)
  }
}
