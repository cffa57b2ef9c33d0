// Solves the smoothed transport problem, by Sinkhorn's method with a range for each load.
//
// A customer's work is split among the representatives, in proportion to
// exp(-(distance + handicap) / smoothing). Someone with too much work gets a higher handicap, and
// someone with too little a lower one. The smoothing starts as wide as the map, where loads settle
// in a few rounds, and is then halved until only the customers on a border are still split.
import parallel
import ./costs { Costs }
import ./goals { Goal, Goals }

// The last smoothing, as a fraction of the typical distance.
const finest_smoothing = 0.002

// A stage ends when no load is off by more than this fraction, or else after `max_rounds`. Repair
// takes care of what's left.
const precision = 0.0005
const max_rounds = 1000

// Both are in multiples of the smoothing. A representative who is `cutoff` farther than the best
// gets too small a part to count, as long as the handicaps drift no more than `max_drift`.
const cutoff = 12.0
const max_drift = 4.0

pub data Solution { handicaps: List<F64>, smoothing: F64 }

// The range for the movable work that a representative gets.
type Aim { low: F64, high: F64 }

pub fn solve(costs: Costs, goals: Goals) -> Solution {
  var solution = Solution {
    handicaps: List.filled(costs.rep_count, 0.0),
    smoothing: costs.longest_km,
  }

  if goals.movable.is_empty() { return solution }
  aims = goals.of_rep.map(goal => aim(goal))

  // An F32 holds seven digits of a distance.
  finest = max(finest_smoothing * costs.typical_km, 1e-6 * costs.longest_km)
  while solution.smoothing > finest {
    solution.smoothing /= 2.0
    solution.fit(costs, goals, aims)
  }

  solution
}

// The range always has the fair load in it, so all the ranges can be met at once. It leaves no
// margin for rounding, since a margin can send work across an ocean when it could have stayed.
fn aim(goal: Goal) -> Aim {
  low = min(F64(goal.band.low), goal.fair_load)
  high = max(F64(goal.band.high), goal.fair_load)
  Aim { low: max(low - F64(goal.pinned_load), 0.0), high: high - F64(goal.pinned_load) }
}

// Adjusts the handicaps until the loads fit, at the present smoothing.
fn Solution.fit(edit self, costs: Costs, goals: Goals, aims: [Aim]) {
  var kernel = Kernel.new(self, costs, goals)
  for _ in 0..max_rounds {
    if kernel.has_drifted(self) { kernel = Kernel.new(self, costs, goals) }
    var worst = 0.0
    for rep, load in kernel.loads(self) {
      if not goals.of_rep[rep].is_open { continue }
      change = adjustment(@handicaps[rep] / @smoothing, load, aims[rep])
      @handicaps[rep] += change * @smoothing
      worst = max(worst, change.abs())
    }

    @center(goals, aims)
    if worst < precision { return }
  }
}

// Takes a handicap as near to 0 as the load's range allows, supposing that the others stay put.
// The handicap and the result are in multiples of the smoothing, and one step is at most 1.
fn adjustment(handicap: F64, load: F64, range: Aim) -> F64 {
  least = if load > 0.0 { (load / range.high).ln() } else { -F64.infinity() }
  most = if range.low > 0.0 { (load / range.low).ln() } else { F64.infinity() }
  min(max(-handicap, least), most).clamp(-1.0, 1.0)
}

// Adding the same to every handicap changes no load. This picks the offset at which those above 0
// can be at the top of their ranges and those below 0 at the bottom, with all the work given out.
fn Solution.center(edit self, goals: Goals, aims: [Aim]) {
  open = goals.open_reps()
  var given = 0.0, offset = 0.0
  for rep in open { given += aims[rep].low }
  for rep in open.sorted_by(rep => -@handicaps[rep]) {
    offset = @handicaps[rep]
    given += aims[rep].high - aims[rep].low
    if given >= goals.movable_work { break }
  }

  for rep in open { @handicaps[rep] -= offset }
}

// How strongly a representative draws a customer's work. The strongest pull on each is 1.
pub data Pull { rep: u32, strength: F32 }

// Appends the pulls on a customer that are strong enough to count.
pub fn Solution.add_pulls(
  self,
  costs: Costs,
  goals: Goals,
  customer: Size,
  edit pulls: List<Pull>,
) {
  row = costs.row(customer)
  var nearest = F64.infinity()
  for rep, goal in goals.of_rep {
    km = F64(row[rep]) + @handicaps[rep]
    if km < nearest and goal.is_open { nearest = km }
  }

  for rep, goal in goals.of_rep {
    extra = F64(row[rep]) + @handicaps[rep] - nearest
    if extra < cutoff * @smoothing and goal.is_open {
      pulls.push(Pull { rep: u32(rep), strength: F32((-extra / @smoothing).exp()) })
    }
  }
}

// The pulls at some recent handicaps. With them, a round needs no exponential for each customer,
// and can skip the customers that only one representative pulls.
type Kernel { handicaps: List<F64>, blocks: List<Block> }

// One core's job. Its size is fixed, so that sums are the same on any number of cores.
type Block { unsplit_loads: List<F64>, splits: List<Split> = [], pulls: List<Pull> = [] }
const block_size = 1024

type Split { work: F64, start: Size, end: Size }

fn Kernel.new(solution: Solution, costs: Costs, goals: Goals) -> Kernel {
  blocks = parallel.filled_by(goals.movable.size.ceil_div(block_size), at => {
    Block.new(solution, costs, goals, goals.movable[at * block_size..].first_items(block_size))
  })

  Kernel { handicaps: solution.handicaps, blocks }
}

fn Kernel.has_drifted(self, solution: Solution) -> Bool {
  var least = F64.infinity(), most = -F64.infinity()
  for rep, handicap in solution.handicaps {
    least = min(least, handicap - @handicaps[rep])
    most = max(most, handicap - @handicaps[rep])
  }

  most - least > max_drift * solution.smoothing
}

fn Kernel.loads(self, solution: Solution) -> List<F64> {
  // Only differences count, so each change is measured from the first, which keeps exp in range.
  first_change = solution.handicaps[0] - @handicaps[0]
  boosts = List.filled_by(@handicaps.size, rep => {
    ((first_change + @handicaps[rep] - solution.handicaps[rep]) / solution.smoothing).exp()
  })

  var loads = List.filled(boosts.size, 0.0)
  for part in parallel.map(@blocks, block => block.loads(boosts)) {
    for rep, load in part { loads[rep] += load }
  }

  loads
}

fn Block.new(solution: Solution, costs: Costs, goals: Goals, customers: [Size]) -> Block {
  var block = Block { unsplit_loads: List.filled(costs.rep_count, 0.0) }
  for customer in customers {
    (work, start) = (F64(costs.work[customer]), block.pulls.size)
    solution.add_pulls(costs, goals, customer, edit block.pulls)
    if block.pulls.size == start + 1 {
      block.unsplit_loads[Int(block.pulls[start].rep)] += work
      block.pulls.truncate(start)
    } else {
      block.splits.push(Split { work, start, end: block.pulls.size })
    }
  }

  block
}

// `boosts` says how much stronger each representative's pulls are than when the block was made.
fn Block.loads(self, boosts: [F64]) -> List<F64> {
  var drawn = List.filled(boosts.size, 0.0)
  for split in @splits {
    pulls = @pulls[split.start..split.end]
    var total = 0.0
    for pull in pulls { total += F64(pull.strength) * boosts[Int(pull.rep)] }
    scale = split.work / total
    for pull in pulls { drawn[Int(pull.rep)] += F64(pull.strength) * scale }
  }

  List.filled_by(boosts.size, rep => @unsplit_loads[rep] + drawn[rep] * boosts[rep])
}
