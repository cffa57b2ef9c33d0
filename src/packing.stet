// Tries one plan after another, for a short list. Its few balanced plans may be too far apart for
// trades to find.
import ./costs { Costs }
import ./goals { Goals }

// It doesn't try a longer list, and gives up after this many steps, or a few milliseconds.
const most_customers = 100
const most_steps = 1_000_000

// Returns a choice that meets every goal, if it finds one. It leaves the heaviest customers where
// they are in `rep_of` if it can, and otherwise moves them as short a way as it can.
pub fn find(costs: Costs, goals: Goals, rep_of: [Size]) -> List<Size>? {
  if goals.movable.size > most_customers { return none }
  var packing = Packing {
    costs,
    goals,
    choices: goals.movable.map(customer => {
      goals.open_reps().sorted_by(rep => (rep != rep_of[customer], costs.km_from(rep, customer)))
    }),
    rep_of,
    loads: goals.of_rep.map(goal => goal.pinned_load),
  }

  work = costs.work_of(goals.movable)
  needed = goals.of_rep.sum(goal => max(goal.band.low - goal.pinned_load, 0))
  if packing.place_from(0, work - needed) { packing.rep_of } else { none }
}

type Packing {
  costs: read Costs,
  goals: read Goals,
  choices: List<List<Size>>,  // For each movable customer, who to try it with, in order.
  rep_of: List<Size>,
  loads: List<Int>,
  steps: Int = 0,
}

// Places the movable customers from `at` on. `spare` is how much of their work isn't needed to
// bring everyone up to their goal.
fn Packing.place_from(edit self, at: Size, spare: Int) -> Bool {
  if spare < 0 { return false }
  customer = @goals.movable.get(at) else return true
  work = @costs.work[customer]
  for choice in 0..@choices[at].size {
    @steps += 1
    if @steps > most_steps { return false }
    rep = @choices[at][choice]
    (load, band) = (@loads[rep], @goals.of_rep[rep].band)
    if load + work > band.high { continue }
    @rep_of[customer] = rep
    @loads[rep] += work
    if @place_from(at + 1, spare - max(load + work - max(load, band.low), 0)) { return true }
    @loads[rep] -= work
  }

  false
}
