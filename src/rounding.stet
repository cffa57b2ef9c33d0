// Turns the transport problem's split customers into whole ones.
import ./costs { Costs }
import ./goals { Goals }
import ./transport { Pull, Solution }

// A weaker pull than this doesn't make a representative a candidate for the whole customer.
const least_strength: F32 = 0.05

// Returns a representative for each customer.
pub fn round(costs: Costs, goals: Goals, solution: Solution) -> List<Size> {
  // The rest of the search leaves alone the customers that are pinned or have no work.
  var chosen = List.filled_by(costs.work.size, customer => {
    goals.pins[customer] else nearest(costs, goals, solution, customer)
  })

  // Giving each split customer to its largest part would send every tie the same way. So it goes to
  // whoever is owed the most so far, and the lighter customers even out the heavier ones.
  var owed = List.filled(costs.rep_count, 0.0), pulls = List<Pull>()
  for customer in goals.movable {
    pulls.clear()
    solution.add_pulls(costs, goals, customer, edit pulls)
    pulls.retain(pull => pull.strength >= least_strength)

    work = F64(costs.work[customer])
    var total = 0.0
    for pull in pulls { total += F64(pull.strength) }
    for pull in pulls { owed[Int(pull.rep)] += work * F64(pull.strength) / total }

    winner = pulls.max_by(pull => owed[Int(pull.rep)]) else panic("someone has room for work")
    chosen[customer] = Int(winner.rep)
    owed[Int(winner.rep)] -= work
  }

  chosen
}

// Of the representatives who have any capacity, returns the nearest by handicapped distance.
fn nearest(costs: Costs, goals: Goals, solution: Solution, customer: Size) -> Size {
  var best: Size = 0, best_km = F64.infinity()
  for rep, goal in goals.of_rep {
    km = costs.km_from(rep, customer) + solution.handicaps[rep]
    if goal.has_capacity and km < best_km { (best, best_km) = (rep, km) }
  }

  best
}
