// Draws the territories.
import ./balance { Quota, Tolerance }
import ./costs { Costs }
import ./customers { Customers, LockConflict }
import ./handovers
import ./moves { Comparison, Limit, TooLow }
import ./plan { Plan }
import ./rationing
import ./roster { Account, Rep }
import ./search

pub data Drawing {
  plan: Plan,
  handicaps: List<F64?>,    // In km. Someone with no room for more work doesn't have one.
  comparison: Comparison?,  // If there's a limit.
}

pub fn draw(
  reps: [Rep],
  accounts: [Account],
  tolerance: Tolerance,
  limit: Limit? = none,
) -> Drawing {
  claim if succeeds {
    identical(result.plan.reps, reps) and identical(result.plan.accounts, accounts)
  }

  claim if succeeds { handovers.has_no_needless_move(result.plan, tolerance) }
  claim (fails LockConflict { .. }) == customers.has_lock_conflict(accounts)
  claim if limit is none { fails == customers.has_lock_conflict(accounts) }

  // If no move is forced, a plan is never less balanced than today's.
  claim if succeeds {
    moves.is_unavoidable(1, reps, accounts)
      or balance.is_as_balanced_as_today(result.plan, balance.quotas(reps, accounts, tolerance))
  }

  // A plan never has more accounts changing hands than the limit.
  claim if succeeds and limit is some(given) {
    result.plan.changes().size <= given.in_accounts(accounts.size)
  }

  // A limit is refused only if no plan could meet it.
  claim if fails TooLow { forced: least } {
    limit is some(given)
      and given.in_accounts(accounts.size) < least
      and moves.is_unavoidable(least, reps, accounts)
  }

  // If the plan without the limit is within it, that's the plan.
  claim if succeeds { (result.comparison is none) == (limit is none) }
  claim if succeeds and result.comparison is some(comparison) {
    comparison.limit == limit
      and (identical(result.plan, comparison.usual)
        or comparison.usual.changes().size > comparison.limit.in_accounts(accounts.size))
  }

  grouped = customers.group(accounts)
  most_moves = limit?.in_accounts(accounts.size) else accounts.size
  forced = moves.forced(reps, accounts, grouped)
  if limit is not none and most_moves < forced { fail TooLow { forced } }

  distances = Costs.new(reps, accounts, grouped)
  quotas = balance.quotas(reps, accounts, tolerance)
  proposal = search.propose(reps, accounts, grouped, distances, quotas)
  handover_km = distances.handover_km()
  usual = handovers.undo_needless(reps, accounts, grouped, proposal.rep_of, tolerance, handover_km)

  drawn = within_limit(usual, grouped, distances, quotas, tolerance, most_moves, forced)
  if forced < 1 and not balance.matches_today(drawn, quotas) {
    panic("both searches are held to today's balance")
  }

  Drawing {
    plan: drawn,
    handicaps: List.filled_by(reps.size, rep => {
      if proposal.goals.of_rep[rep].is_open { proposal.handicaps[rep] } else { none }
    }),
    comparison: limit.map(given => Comparison { limit: given, forced, usual }),
  }
}

// Returns the usual plan if it's within the limit, and otherwise searches for another.
fn within_limit(
  usual: Plan,
  grouped: Customers,
  distances: Costs,
  quotas: [Quota],
  tolerance: Tolerance,
  most_moves: Int,
  forced: Int,
) -> Plan {
  proved require grouped.describes(usual.accounts)
  proved require handovers.has_no_needless_move(usual, tolerance)
  claim identical(result.reps, usual.reps), identical(result.accounts, usual.accounts)
  claim handovers.has_no_needless_move(result, tolerance)
  claim result.changes().size <= most_moves
  claim identical(result, usual) or usual.changes().size > most_moves

  if usual.changes().size <= most_moves { return usual }
  proposed = rationing.propose(usual, grouped, distances, quotas, most_moves - forced)
  handover_km = distances.handover_km()
  limited = handovers.undo_needless(
    usual.reps, usual.accounts, grouped, proposed, tolerance, handover_km, :save_moves,
  )
  if limited.changes().size > most_moves { panic("the search keeps to the limit") }
  limited
}
