// Pins the customers that are too large to leave to a search. It happens in two ways:
// - An *oversize* customer is one that nobody has room for, whatever the plan. That's known before
//   a try, and all that's left to choose is who is overloaded. See `pin_oversize`.
// - A *crowded-out* customer is one that a plan has left with someone who can't hold it, though
//   someone else perhaps could. That's known only after a try, and calls for another. See
//   `make_room`.
import ./balance { Quota }
import ./costs { Costs }
import ./plan { Thrift }

// A customer is large if its representative couldn't have ten like it, and huge if not four.
const large = 10
const huge = 4

// Returns `pins` with the oversize customers added. The transport problem would split such a
// customer, and then rounding would leave holes in several territories.
pub fn pin_oversize(costs: Costs, quotas: [Quota], take pins: List<Size?>) -> List<Size?> {
  var loads = costs.pinned_loads(pins)
  most_room = List.filled_by(quotas.size, rep => quotas[rep].band.high - loads[rep]).max()
    else panic("there's a team")
  unpinned = costs.unpinned(pins)
  oversize = unpinned.filter(customer => costs.work[customer] > most_room)
  movable_work = costs.work_of(unpinned) - costs.work_of(oversize)
  for customer in costs.heaviest_first(oversize) {
    rep = least_harmed(costs, customer, quotas, loads, movable_work)
    pins[customer] = rep
    loads[rep] += costs.work[customer]
  }

  pins
}

// Weighs imbalance against travel, but accepts no more imbalance than where the customer is today.
fn least_harmed(
  costs: Costs,
  customer: Size,
  quotas: [Quota],
  loads: [Int],
  movable_work: Int,
) -> Size {
  work = costs.work[customer]
  needs = List.filled_by(quotas.size, rep => max(quotas[rep].band.low - loads[rep], 0))
  shortfall = needs.sum() - movable_work

  // It takes one person over the band, and may leave too little work for the others.
  harms = List.filled_by(quotas.size, rep => {
    min(loads[rep] - quotas[rep].band.high, 0) + work + max(shortfall - needs[rep], 0)
  })

  var candidates = balance.with_capacity(quotas)
  if costs.today[customer] is some(holder) and quotas[holder].has_capacity {
    candidates.retain(rep => harms[rep] <= harms[holder])
  }

  candidates.min_by(rep => burden(costs, rep, customer, harms[rep]))
    else panic("someone has capacity")
}

// The travel to a customer, plus what the imbalance that it would cause is worth.
fn burden(costs: Costs, rep: Size, customer: Size, harm: Int) -> F64 {
  costs.travel(rep, customer) + F64(harm) * costs.imbalance_km()
}

// Returns `pins` with the crowded-out customers added, or none if `rep_of` has none. Moving such a
// customer takes many small ones in return, and a search that trades one or two at a time sees only
// the hole that it would leave.
//
// `highs` is the most work that each representative should have, and `able` is who may take more.
// A customer goes to the nearest room, or to save moves, to whoever has least to give up for it.
pub fn make_room(
  costs: Costs,
  highs: [Int],
  able: [Size],
  pins: [Size?],
  rep_of: [Size],
  thrift: Thrift = :distance,
) -> List<Size?>? {
  // Customers are seated heaviest first. `rooms` counts only those so far, and `spare` all of them.
  var rooms = copy highs, spare = copy highs, loose = List<Size>()
  for customer, work in costs.work {
    spare[rep_of[customer]] -= work
    if pins[customer] is some(rep) { rooms[rep] -= work } else { loose.push(customer) }
  }

  loose.sort_by(customer => -costs.work[customer])
  var pinned = copy pins, is_crowded = false
  for alike in loose.chunks_by(customer => costs.work[customer]) {
    work = costs.work[alike[0]]
    var unseated = List<Size>()
    for customer in alike {
      own = rep_of[customer]
      if work <= rooms[own] {
        rooms[own] -= work

        // If it were left free, the next search could crowd it in with another in the same way.
        if work > highs[own] / huge { pinned[customer] = own }
      } else if work > highs[own] / large {
        unseated.push(customer)
      }
    }

    for customer in unseated {
      rep = able.min_by(taker => {
        overload = work - max(rooms[taker], 0)
        travel = costs.travel(taker, customer)
        if overload > 0 {
          return (true, 0, travel + F64(overload) * costs.imbalance_km())
        }

        (false, if thrift is :moves { -spare[taker] } else { 0 }, travel)
      }) else panic("someone can take work")

      pinned[customer] = rep
      rooms[rep] -= work
      spare[rep_of[customer]] += work
      spare[rep] -= work
      is_crowded = true
    }
  }

  if is_crowded { pinned } else { none }
}
