// Draws the territories.
import ./balance { Tolerance }
import ./costs { Costs }
import ./customers
import ./goals { Goals }
import ./handovers
import ./plan { Plan }
import ./repair
import ./roster { Account, Rep }
import ./rounding
import ./transport
import ./wedges

pub data Drawing {
  plan: Plan,
  handicaps: List<F64?>,  // In km. Someone with no room for more work doesn't have one.
}

pub fn draw(reps: [Rep], accounts: [Account], tolerance: Tolerance) -> Drawing {
  claim if succeeds {
    identical(result.plan.reps, reps) and identical(result.plan.accounts, accounts)
  }

  claim if succeeds { handovers.has_no_needless_move(result.plan, tolerance) }
  claim fails == customers.has_lock_conflict(accounts)

  grouped = customers.group(accounts)
  distances = Costs.new(reps, accounts, grouped)
  quotas = balance.quotas(reps, accounts, tolerance)
  wanted = Goals.new(distances, quotas, grouped.locks)
  solution = transport.solve(distances, wanted)
  rounded = rounding.round(distances, wanted, solution)
  repaired = repair.improve(distances, wanted, solution.handicaps, rounded)
  proposed = wedges.redraw(reps, accounts, grouped, distances, quotas, wanted, repaired)

  Drawing {
    plan: handovers.undo_needless(
      reps,
      accounts,
      grouped,
      proposed,
      tolerance,
      distances.handover_km(),
    ),
    handicaps: List.filled_by(reps.size, rep => {
      if wanted.of_rep[rep].is_open { solution.handicaps[rep] } else { none }
    }),
  }
}
