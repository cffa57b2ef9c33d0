// Searches for the usual plan, which has no limit on moves. Most lists take one try.
import ./balance { Quota }
import ./costs { Costs }
import ./customers { Customers }
import ./goals { Goals }
import ./repair
import ./roster { Account, Rep }
import ./rounding
import ./transport
import ./wedges

// `rep_of` has a representative for each customer.
pub data Proposal { goals: Goals, handicaps: List<F64>, rep_of: List<Size> }

pub fn propose(
  reps: [Rep],
  accounts: [Account],
  grouped: Customers,
  costs: Costs,
  quotas: [Quota],
) -> Proposal {
  search = Search { reps, accounts, grouped, costs, quotas }
  search.held_to_today(search.with_wedges(search.solve(grouped.locks)))
}

type Search {
  reps: [Rep],
  accounts: [Account],
  grouped: read Customers,
  costs: read Costs,
  quotas: [Quota],
}

// One try, in which the pinned customers are treated as locked.
fn Search.solve(self, pins: [Size?]) -> Proposal {
  wanted = Goals.new(@costs, @quotas, pins)
  solution = transport.solve(@costs, wanted)
  rounded = rounding.round(@costs, wanted, solution)
  rep_of = repair.improve(@costs, wanted, solution.handicaps, rounded)
  Proposal { goals: wanted, handicaps: solution.handicaps, rep_of }
}

// Returns `usual`, unless today's plan is better balanced. Then it tries to match that with the
// shortfall still spread evenly, and failing that, leaves nobody farther outside than today.
fn Search.held_to_today(self, take usual: Proposal) -> Proposal {
  today = @as_today(usual.rep_of)
  most = @outside_by(today)
  if @outside_by(usual.rep_of) <= most { return usual }

  // The customers that were placed first go back to where they are today.
  fixed = usual.goals.fixed
  pins = List.filled_by(today.size, customer => fixed[customer].map(_ => today[customer]))
  even = @with_wedges(@leveled(if pins == fixed { usual } else { @solve(pins) }))
  if @outside_by(even.rep_of) <= most { return even }

  // Today's plan meets these goals and is the one that repair has to beat. Wedges keep to them too.
  lenient = Goals.no_worse_than(@loads(today), @costs, @quotas, @grouped.locks)
  rep_of = repair.improve(@costs, lenient, even.handicaps, usual.rep_of)
  Proposal { ..even, rep_of: @with_wedges(Proposal { ..even, goals: lenient, rep_of }).rep_of }
}

// Returns `rep_of`, with every customer that can stay where it is today put back there.
fn Search.as_today(self, rep_of: [Size]) -> List<Size> {
  List.filled_by(rep_of.size, customer => {
    holder = @costs.today[customer] else return rep_of[customer]
    if @quotas[holder].has_capacity { holder } else { rep_of[customer] }
  })
}

fn Search.leveled(self, take proposal: Proposal) -> Proposal {
  strict = proposal.goals.leveled(@quotas)
  if strict == proposal.goals { return proposal }
  rep_of = repair.improve(@costs, strict, proposal.handicaps, proposal.rep_of)
  Proposal { ..proposal, goals: strict, rep_of }
}

fn Search.with_wedges(self, take proposal: Proposal) -> Proposal {
  rep_of =
    wedges.redraw(@reps, @accounts, @grouped, @costs, @quotas, proposal.goals, proposal.rep_of)
  Proposal { ..proposal, rep_of }
}

fn Search.loads(self, rep_of: [Size]) -> List<Int> {
  var loads = List.filled(@reps.size, 0)
  for customer, rep in rep_of { loads[rep] += @costs.work[customer] }
  loads
}

fn Search.outside_by(self, rep_of: [Size]) -> Int { balance.outside_by(@quotas, @loads(rep_of)) }
