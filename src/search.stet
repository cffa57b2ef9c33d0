// Searches for the usual plan, which has no limit on moves. `propose` has the stages in order.
//
// A *try* pins some customers, and plans the rest around them. Most lists take only one.
import ./balance { Quota }
import ./costs { Costs }
import ./customers { Customers }
import ./goals { Goals }
import ./large_customers
import ./repair
import ./roster { Account, Rep }
import ./rounding
import ./transport
import ./wedges

// How many more tries a list gets while large customers are crowded out.
const most_retries = 4

// `rep_of` has a representative for each customer.
pub data Proposal { goals: Goals, handicaps: List<F64>, rep_of: List<Size> }

pub fn propose(
  reps: [Rep],
  accounts: [Account],
  grouped: Customers,
  costs: Costs,
  quotas: [Quota],
) -> Proposal {
  search = Search { reps, accounts, grouped, costs, quotas }

  // 1. The first try starts from the locks alone. It isn't leveled, so that it can use the play in
  // its goals to save travel. Every later try is made for the sake of balance, and so is leveled.
  first = search.solve(grouped.locks)

  // 2. Trades can't move a large customer that's crowded out, so that takes more tries.
  roomy = search.with_room(first)

  // 3. Distance can't tell apart the people in one office, so direction divides their customers.
  usual = search.with_wedges(roomy)

  // 4. Those stages weigh balance against travel, so today's plan may be better balanced. If it is,
  // a last try aims to match it with any shortfall still spread evenly.
  today = search.as_today(usual.rep_of)
  most_outside = search.outside_by(today)
  if search.outside_by(usual.rep_of) <= most_outside { return usual }
  even = search.with_wedges(search.with_pins_as(today, usual))
  if search.outside_by(even.rep_of) <= most_outside { return even }

  // 5. Today's balance outranks the even spread, so if that falls short, the spread is given up.
  search.no_worse_for_anyone(even)
}

type Search {
  reps: [Rep],
  accounts: [Account],
  grouped: read Customers,
  costs: read Costs,
  quotas: [Quota],
}

// Makes one try: finds the handicaps, rounds to whole customers, and repairs the result.
fn Search.solve(self, pins: [Size?]) -> Proposal {
  wanted = Goals.new(@costs, @quotas, large_customers.pin_oversize(@costs, @quotas, pins))
  solution = transport.solve(@costs, wanted)
  rounded = rounding.round(@costs, wanted, solution)
  rep_of = repair.improve(@costs, wanted, solution.handicaps, rounded)
  Proposal { goals: wanted, handicaps: solution.handicaps, rep_of }
}

// In a shortfall, a try's goals have play that can raise its total of "Outside by". This repairs it
// again without that play.
fn Search.leveled(self, take proposal: Proposal) -> Proposal {
  strict = proposal.goals.leveled(@quotas)
  if strict == proposal.goals { return proposal }
  rep_of = repair.improve(@costs, strict, proposal.handicaps, proposal.rep_of)
  Proposal { ..proposal, goals: strict, rep_of }
}

// Tries again as long as the latest try has a customer that's crowded out, and returns the best.
fn Search.with_room(self, take latest: Proposal) -> Proposal {
  var best = copy latest
  for _ in 0..most_retries {
    wanted = latest.goals
    highs = wanted.of_rep.map(goal => goal.band.high)
    pins = large_customers.make_room(@costs, highs, wanted.open_reps(), wanted.pins, latest.rep_of)
      else break
    latest = @leveled(@solve(pins))
    if @is_better(latest, best.rep_of) { best = latest }
  }

  best
}

// As in repair, balance comes first, but a sliver of it isn't worth any amount of travel. Between
// equal totals, what counts is how evenly the shortfall is spread, which the retry's goals say.
fn Search.is_better(self, retry: Proposal, known: [Size]) -> Bool {
  outside = @outside_by(retry.rep_of)
  var gain = @outside_by(known) - outside
  if gain < 0 { return false }
  if gain > 0 and outside == 0 { return true }
  if gain == 0 {
    gain = @short_by(known, retry.goals) - @short_by(retry.rep_of, retry.goals)
  }

  @travel(retry.rep_of) - @travel(known) < F64(gain) * @costs.imbalance_km()
}

fn Search.with_wedges(self, take proposal: Proposal) -> Proposal {
  rep_of =
    wedges.redraw(@reps, @accounts, @grouped, @costs, @quotas, proposal.goals, proposal.rep_of)
  Proposal { ..proposal, rep_of }
}

// Returns `rep_of`, with every customer that can stay where it is today put back there.
fn Search.as_today(self, rep_of: [Size]) -> List<Size> {
  List.filled_by(rep_of.size, customer => {
    holder = @costs.today[customer] else return rep_of[customer]
    if @quotas[holder].has_capacity { holder } else { rep_of[customer] }
  })
}

// Returns a leveled try in which the customers that `usual` pinned are where `today` has them.
fn Search.with_pins_as(self, today: [Size], take usual: Proposal) -> Proposal {
  pins =
    List.filled_by(today.size, customer => usual.goals.pins[customer].map(_ => today[customer]))

  @leveled(if pins == usual.goals.pins { usual } else { @solve(pins) })
}

// Repairs a try so that nobody is farther outside the band than today. Today's plan meets these
// goals and is the one that repair has to beat. Wedges keep to them too.
fn Search.no_worse_for_anyone(self, take even: Proposal) -> Proposal {
  loads_today = @costs.loads(@as_today(even.rep_of))
  lenient = Goals.no_worse_than(loads_today, @costs, @quotas, @grouped.locks)
  rep_of = repair.improve(@costs, lenient, even.handicaps, even.rep_of)

  // The try keeps its own goals, since they say who has a handicap.
  Proposal { ..even, rep_of: @with_wedges(Proposal { ..even, goals: lenient, rep_of }).rep_of }
}

fn Search.outside_by(self, rep_of: [Size]) -> Int {
  balance.outside_by(@quotas, @costs.loads(rep_of))
}

// How far the loads are below their goals, in all.
fn Search.short_by(self, rep_of: [Size], wanted: Goals) -> Int {
  var total = 0
  for rep, load in @costs.loads(rep_of) { total += max(wanted.of_rep[rep].band.low - load, 0) }
  total
}

fn Search.travel(self, rep_of: [Size]) -> F64 {
  List.filled_by(rep_of.size, customer => @costs.travel(rep_of[customer], customer)).sum()
}
