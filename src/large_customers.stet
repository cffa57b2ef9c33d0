// Pins the customers that are too large to leave to a search. It happens in two ways:
// - An *oversize* customer is one that nobody has room for, whatever the plan. That's known before
//   a try, and all that's left to choose is who is overloaded. See `pin_oversize`.
// - A *crowded-out* customer is one that a plan has left with someone who can't hold it, though
//   someone else perhaps could. That's known only after a try, and calls for another. See
//   `make_room`.
import ./balance { Quota }
import ./costs { Costs }

// A customer is large if its representative couldn't have ten like it, and huge if not four.
const large = 10
const huge = 4

// Returns `pins` with the oversize customers added. The transport problem would split such a
// customer, and then rounding would leave holes in several territories.
pub fn pin_oversize(costs: Costs, quotas: [Quota], take pins: List<Size?>) -> List<Size?> {
  var loads = costs.pinned_loads(pins)
  most_room = List.filled_by(quotas.size, rep => quotas[rep].band.high - loads[rep]).max()
    else panic("there's a team")
  unpinned = costs.unpinned(pins)
  oversize = unpinned.filter(customer => costs.work[customer] > most_room)
  movable_work = costs.work_of(unpinned) - costs.work_of(oversize)
  for customer in costs.heaviest_first(oversize) {
    rep = least_harmed(costs, customer, quotas, loads, movable_work)
    pins[customer] = rep
    loads[rep] += costs.work[customer]
  }

  pins
}

// Weighs imbalance against travel, but accepts no more imbalance than where the customer is today.
fn least_harmed(
  costs: Costs,
  customer: Size,
  quotas: [Quota],
  loads: [Int],
  movable_work: Int,
) -> Size {
  work = costs.work[customer]
  needs = List.filled_by(quotas.size, rep => max(quotas[rep].band.low - loads[rep], 0))
  shortfall = needs.sum() - movable_work

  // It takes one person over the band, and may leave too little work for the others.
  harms = List.filled_by(quotas.size, rep => {
    min(loads[rep] - quotas[rep].band.high, 0) + work + max(shortfall - needs[rep], 0)
  })

  var candidates = balance.with_capacity(quotas)
  if costs.today[customer] is some(holder) and quotas[holder].has_capacity {
    candidates.retain(rep => harms[rep] <= harms[holder])
  }

  candidates.min_by(rep => burden(costs, rep, customer, harms[rep]))
    else panic("someone has capacity")
}

// The travel to a customer, plus what the imbalance that it would cause is worth.
fn burden(costs: Costs, rep: Size, customer: Size, harm: Int) -> F64 {
  costs.travel(rep, customer) + F64(harm) * costs.imbalance_km()
}

// Which room a crowded-out customer gets, of those that are large enough.
pub type RoomChoice =
  | nearest
  | most_spare  // Whoever has least work to give up for it, which saves moves.

// Returns `pins` with the crowded-out customers added, or none if `rep_of` has none. Moving such a
// customer takes many small ones in return, and a search that trades one or two at a time sees only
// the hole that it would leave.
//
// `highs` is the most work that each representative should have, and `able` is who may take more.
pub fn make_room(
  costs: Costs,
  highs: [Int],
  able: [Size],
  pins: [Size?],
  rep_of: [Size],
  choice: RoomChoice = :nearest,
) -> List<Size?>? {
  moved = pin_crowded_out(costs, highs, able, pins, rep_of, choice)
  if moved == pins { none } else { pin_huge(costs, highs, moved, rep_of) }
}

// Seats the customers where they are in `rep_of`, heaviest first. A large one that's left without a
// seat is pinned to another room.
fn pin_crowded_out(
  costs: Costs,
  highs: [Int],
  able: [Size],
  take pins: List<Size?>,
  rep_of: [Size],
  choice: RoomChoice,
) -> List<Size?> {
  var seating = Seating {
    costs,
    able,
    rooms: left_of(highs, costs.pinned_loads(pins)),
    spare: left_of(highs, costs.loads(rep_of)),
  }

  // Of customers that are equally heavy, those that can stay are seated before any is moved.
  in_order = costs.heaviest_first(costs.unpinned(pins))
  for alike in in_order.chunks_by(customer => costs.work[customer]) {
    work = costs.work[alike[0]]
    var crowded_out = List<Size>()
    for customer in alike {
      own = rep_of[customer]
      if work <= seating.rooms[own] {
        seating.rooms[own] -= work
      } else if work > highs[own] / large {
        crowded_out.push(customer)
      }
    }

    for customer in crowded_out {
      taker = seating.taker_for(customer, choice)
      pins[customer] = taker
      seating.rooms[taker] -= work
      seating.spare[rep_of[customer]] += work
      seating.spare[taker] -= work
    }
  }

  pins
}

// How much more work each representative could have.
type Seating {
  costs: read Costs,
  able: [Size],
  rooms: List<Int>,  // Beside the customers that are seated so far.
  spare: List<Int>,  // Beside all their customers, so it's below 0 if they have to give some up.
}

fn left_of(highs: [Int], loads: [Int]) -> List<Int> {
  List.filled_by(highs.size, rep => highs[rep] - loads[rep])
}

// Anyone with room comes before everyone without. Among those without, overload is weighed against
// travel.
fn Seating.taker_for(self, customer: Size, choice: RoomChoice) -> Size {
  work = @costs.work[customer]
  with_room = @able.filter(rep => work <= @rooms[rep])
  chosen = match choice {
    :nearest => with_room.min_by(rep => @costs.travel(rep, customer))
    :most_spare => with_room.min_by(rep => (-@spare[rep], @costs.travel(rep, customer)))
  }

  chosen
    else @able.min_by(rep => burden(@costs, rep, customer, work - max(@rooms[rep], 0)))
    else panic("someone can take work")
}

// Pins the other huge customers where they are. If one were left free, the next try could crowd it
// in with another in the same way.
fn pin_huge(costs: Costs, highs: [Int], take pins: List<Size?>, rep_of: [Size]) -> List<Size?> {
  for customer in costs.unpinned(pins) {
    own = rep_of[customer]
    if costs.work[customer] > highs[own] / huge { pins[customer] = own }
  }

  pins
}
