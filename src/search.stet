// Searches for the usual plan, which has no limit on moves. Most lists take one try.
import ./balance { Quota }
import ./costs { Costs }
import ./large_customers
import ./customers { Customers }
import ./goals { Goals }
import ./repair
import ./roster { Account, Rep }
import ./rounding
import ./transport
import ./wedges

// How many more tries a list gets while large customers are crowded out.
const most_retries = 4

// `rep_of` has a representative for each customer.
pub data Proposal { goals: Goals, handicaps: List<F64>, rep_of: List<Size> }

pub fn propose(
  reps: [Rep],
  accounts: [Account],
  grouped: Customers,
  costs: Costs,
  quotas: [Quota],
) -> Proposal {
  search = Search { reps, accounts, grouped, costs, quotas }
  search.held_to_today(search.with_wedges(search.with_room()))
}

type Search {
  reps: [Rep],
  accounts: [Account],
  grouped: read Customers,
  costs: read Costs,
  quotas: [Quota],
}

// One try, which doesn't move the pinned customers.
fn Search.solve(self, pins: [Size?]) -> Proposal {
  wanted = Goals.new(@costs, @quotas, large_customers.pin_oversize(@costs, @quotas, pins))
  solution = transport.solve(@costs, wanted)
  rounded = rounding.round(@costs, wanted, solution)
  rep_of = repair.improve(@costs, wanted, solution.handicaps, rounded)
  Proposal { goals: wanted, handicaps: solution.handicaps, rep_of }
}

// Tries again as long as some large customer has no room where it is, and returns the best try.
fn Search.with_room(self) -> Proposal {
  var latest = @solve(@grouped.locks)
  var best = copy latest
  for _ in 0..most_retries {
    wanted = latest.goals
    highs = wanted.of_rep.map(goal => goal.band.high)
    pins = large_customers.make_room(@costs, highs, wanted.open_reps(), wanted.pins, latest.rep_of)
      else break
    latest = @leveled(@solve(pins))
    if @is_better(latest, best.rep_of) { best = latest }
  }

  best
}

// As in repair, balance comes first, but a sliver of it isn't worth any amount of travel. Between
// equal totals, what counts is how evenly the shortfall is spread, which the retry's goals say.
fn Search.is_better(self, retry: Proposal, known: [Size]) -> Bool {
  outside = @outside_by(retry.rep_of)
  var gain = @outside_by(known) - outside
  if gain < 0 { return false }
  if gain > 0 and outside == 0 { return true }
  if gain == 0 {
    gain = @short_by(known, retry.goals) - @short_by(retry.rep_of, retry.goals)
  }

  @travel(retry.rep_of) - @travel(known) < F64(gain) * @costs.imbalance_km()
}

// Returns `usual`, unless today's plan is better balanced. Then it tries to match that with the
// shortfall still spread evenly, and failing that, leaves nobody farther outside than today.
fn Search.held_to_today(self, take usual: Proposal) -> Proposal {
  today = @as_today(usual.rep_of)
  most = @outside_by(today)
  if @outside_by(usual.rep_of) <= most { return usual }

  // The customers that the search pinned go back to where they are today.
  usual_pins = usual.goals.pins
  pins = List.filled_by(today.size, customer => usual_pins[customer].map(_ => today[customer]))
  even = @with_wedges(@leveled(if pins == usual_pins { usual } else { @solve(pins) }))
  if @outside_by(even.rep_of) <= most { return even }

  // Today's plan meets these goals and is the one that repair has to beat. Wedges keep to them too.
  lenient =
    Goals.no_worse_than(@costs.loads(@as_today(even.rep_of)), @costs, @quotas, @grouped.locks)
  rep_of = repair.improve(@costs, lenient, even.handicaps, even.rep_of)
  Proposal { ..even, rep_of: @with_wedges(Proposal { ..even, goals: lenient, rep_of }).rep_of }
}

// Returns `rep_of`, with every customer that can stay where it is today put back there.
fn Search.as_today(self, rep_of: [Size]) -> List<Size> {
  List.filled_by(rep_of.size, customer => {
    holder = @costs.today[customer] else return rep_of[customer]
    if @quotas[holder].has_capacity { holder } else { rep_of[customer] }
  })
}

fn Search.leveled(self, take proposal: Proposal) -> Proposal {
  strict = proposal.goals.leveled(@quotas)
  if strict == proposal.goals { return proposal }
  rep_of = repair.improve(@costs, strict, proposal.handicaps, proposal.rep_of)
  Proposal { ..proposal, goals: strict, rep_of }
}

fn Search.with_wedges(self, take proposal: Proposal) -> Proposal {
  rep_of =
    wedges.redraw(@reps, @accounts, @grouped, @costs, @quotas, proposal.goals, proposal.rep_of)
  Proposal { ..proposal, rep_of }
}

fn Search.outside_by(self, rep_of: [Size]) -> Int {
  balance.outside_by(@quotas, @costs.loads(rep_of))
}

// How far the loads are below their goals, in all.
fn Search.short_by(self, rep_of: [Size], wanted: Goals) -> Int {
  var total = 0
  for rep, load in @costs.loads(rep_of) { total += max(wanted.of_rep[rep].band.low - load, 0) }
  total
}

fn Search.travel(self, rep_of: [Size]) -> F64 {
  List.filled_by(rep_of.size, customer => @costs.travel(rep_of[customer], customer)).sum()
}
