// Searches for a plan that keeps to a limit on moves.
import ./costs { Costs }
import ./customers { Customers }
import ./moves
import ./plan { Plan }

// Returns a representative for each customer. `usual` is the plan without the limit.
pub fn propose(usual: Plan, grouped: Customers, costs: Costs) -> List<Size> {
  var proposed = List<Size>()
  for customer, members in grouped.branches() {
    held = moves.holdings(usual.reps, usual.accounts, members)
    keeper = held.keys().min_by(rep => (-held[rep], costs.km_from(rep, customer)))
    proposed.push(keeper else usual.rep_of[members[0]])
  }

  proposed
}
