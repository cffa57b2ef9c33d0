import random
import ./balance { Tolerance }
import ./customers
import ./large_customers
import ./plan { Plan }
import ./planner
import ./roster { Holder, Quantity }
import ./samples { account, drawn_place, drawn_workload, place, rep }

// An account 50 km from the origin.
fn facing(angle: F64, workload: Quantity, holder: Holder) -> Account {
  Account { ..account(0.0, workload, holder), place: place(50.0 * angle.cos(), 50.0 * angle.sin()) }
}

test "someone who divides their accounts with a newcomer keeps as much of one side as fits" {
  accounts = List.filled_by(40, i => facing(F64(i) / 40.0 - 0.5, 1, :held(0)))
  drawn = planner.draw([rep(0.0), rep(0.0)], accounts, 5).plan
  expect drawn.rep_of == List.filled(21, 0) + List.filled(19, 1)
}

test "a new account joins the wedge that it's in, whoever has that today" {
  first = each(0..3)
  owners = List.filled_by(60, i => Size((first + i / 20) % 3))
  accounts = List.filled_by(60, i => {
    holder: Holder = if i % 20 is 7 | 12 { :nobody } else { :held(owners[i]) }
    facing(F64(i) / 30.0, if i % 20 == 7 { 0 } else { 1 }, holder)
  })

  expect planner.draw(List.filled(3, rep(0.0)), accounts, 20).plan.rep_of == owners
}

test "a dormant account goes with the newcomer's wedge that it's in" {
  working = List.filled_by(30, i => facing(F64(i) / 30.0, 1, :nobody))
  dormant = working.map(site => Account { ..site, workload: 0 })
  rep_of = planner.draw(List.filled(3, rep(0.0)), working + dormant, 5).plan.rep_of
  expect rep_of[..30].is_sorted() and rep_of[30..] == rep_of[..30]
}

type Seat = Size where it < 5
type Small = Int where 0 <= it <= 9
data Row { angle: Small, work: Small, today: Seat?, is_locked: Bool, proposed: Seat }

test "dealing again keeps each office's customers, and takes nobody out of the band" (
  rows: List<Row>,
  tolerance: Tolerance,
) {
  reps = [rep(0.0, 1), rep(0.0, 2), rep(0.0, 2), rep(30.0, 1), rep(30.0, 1)]
  accounts = rows.first_items(20).map(row => {
    holder: Holder = match row.today {
      none => :nobody
      some(seat) => if row.is_locked { :locked(seat) } else { :held(seat) }
    }

    facing(F64(row.angle), Quantity(row.work), holder)
  })

  grouped = customers.group(accounts)
  (distances, quotas) =
    (Costs.new(reps, accounts, grouped), balance.quotas(reps, accounts, tolerance))
  wanted =
    Goals.new(distances, quotas, large_customers.pin_oversize(distances, quotas, grouped.locks))
  proposed = List.filled_by(accounts.size, at => wanted.pins[at] else Size(rows[at].proposed))
  dealt = redraw(reps, accounts, grouped, distances, quotas, wanted, proposed)
  for at, owner in dealt {
    expect (owner < 3) == (proposed[at] < 3) and owner == (wanted.pins[at] else owner)
  }

  before = balance.judge(Plan.new(reps, accounts, grouped, proposed, 1.0), tolerance)
  after = balance.judge(Plan.new(reps, accounts, grouped, dealt, 1.0), tolerance)
  expect after.outside.all(owner => before.outside.has(owner))
}

test "offices whose loads are at the edge of the band get wedges with few strays" {
  var rng = random.new(each(1, 2, 3))
  bases = [place(0.0), place(100.0), place(20.0, 30.0)]
  reps = List.filled_by(12, at => Rep { ..rep(0.0), base: bases[at / 4] })
  accounts = List.filled_by(1200, _ => Account {
    ..account(0.0, drawn_workload(edit rng)),
    place: drawn_place(100.0, edit rng),
  })

  drawn = planner.draw(reps, accounts, 5).plan
  expect balance.judge(drawn, 5).is_balanced()
  for office, base in bases {
    around = List
      .filled_by(1200, at => at)
      .filter(at => drawn.rep_of[at] / 4 == office)
      .sorted_by(at => heading(base, accounts, [Size(at)]))

    // Four perfect wedges make four runs, and each stray adds two.
    expect around.chunks_by(at => drawn.rep_of[at]).size <= 20
  }
}
