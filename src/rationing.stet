// Searches for a plan that keeps to a limit on moves.
import ./balance { Quota }
import ./costs { Costs }
import ./customers { Customers }
import ./draft { Draft }
import ./plan { Plan }

// Returns a representative for each customer, with at most `spare_moves` besides the forced ones.
// `usual` is the plan without the limit.
pub fn propose(
  usual: Plan,
  grouped: Customers,
  costs: Costs,
  quotas: [Quota],
  spare_moves: Int,
) -> List<Size> {
  var draft = Draft.new(usual, grouped, costs, quotas, spare_moves)

  // The usual plan may be over the limit only because of its dormant customers.
  branches = grouped.branches()
  for customer in copy draft.movable {
    draft.hand_over(customer, usual.rep_of[branches[customer][0]])
  }

  draft.keep_if_best()
  draft.best
}
