// Finds room for the large customers that are with someone who can't hold them.
//
// Moving such a customer takes many small ones in return. A search that trades one or two at a time
// sees only the hole that it would leave, so it's pinned to someone else for another search.
import ./costs { Costs }
import ./plan { Thrift }

// A customer is large if its representative couldn't have ten like it, and huge if not four.
const large = 10
const huge = 4

// Returns `pins` with some large customers added, or none if they all have room in `rep_of`.
// `highs` is the most work that each representative should have, and `able` is who may take more.
// A customer goes to the nearest room, or to save moves, to whoever has least to give up for it.
pub fn make_room(
  costs: Costs,
  highs: [Int],
  able: [Size],
  pins: [Size?],
  rep_of: [Size],
  thrift: Thrift = :distance,
) -> List<Size?>? {
  // Customers are seated heaviest first. `rooms` counts only those so far, and `spare` all of them.
  var rooms = copy highs, spare = copy highs, loose = List<Size>()
  for customer, work in costs.work {
    spare[rep_of[customer]] -= work
    if pins[customer] is some(rep) { rooms[rep] -= work } else { loose.push(customer) }
  }

  loose.sort_by(customer => -costs.work[customer])
  var pinned = copy pins, is_crowded = false
  for alike in loose.chunks_by(customer => costs.work[customer]) {
    work = costs.work[alike[0]]
    var unseated = List<Size>()
    for customer in alike {
      own = rep_of[customer]
      if work <= rooms[own] {
        rooms[own] -= work

        // If it were left free, the next search could crowd it in with another in the same way.
        if work > highs[own] / huge { pinned[customer] = own }
      } else if work > highs[own] / large {
        unseated.push(customer)
      }
    }

    for customer in unseated {
      rep = able.min_by(taker => {
        overload = work - max(rooms[taker], 0)
        travel = costs.travel(taker, customer)
        if overload > 0 {
          return (true, 0, travel + F64(overload) * costs.imbalance_km())
        }

        (false, if thrift is :moves { -spare[taker] } else { 0 }, travel)
      }) else panic("someone can take work")

      pinned[customer] = rep
      rooms[rep] -= work
      spare[rep_of[customer]] += work
      spare[rep] -= work
      is_crowded = true
    }
  }

  if is_crowded { pinned } else { none }
}
