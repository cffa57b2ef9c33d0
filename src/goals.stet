// Works out what one try of the search should aim for, given the customers that it can't move.
//
// Those are *pinned*. A *lock* is a pin that the user asked for, and the search adds pins of its
// own for large customers. A list of pins has each customer's representative, or none.
import ./balance { Band, Quota }
import ./costs { Costs }

pub data Goal {
  has_capacity: Bool,
  is_open: Bool,  // Whether to give this representative any customers besides the pinned ones.
  pinned_load: Int,
  fair_load: F64,  // The share, or less if others' pinned loads leave too little work for that.
  band: Band,      // The allowed band, unless that's plainly out of reach.
}

pub data Goals {
  of_rep: List<Goal>,
  pins: List<Size?>,
  movable: List<Size>,  // The other customers that have any work, heaviest first.
  movable_work: F64,
}

pub fn Goals.open_reps(self) -> List<Size> {
  List.filled_by(@of_rep.size, rep => Size(rep)).filter(rep => @of_rep[rep].is_open)
}

pub fn Goals.new(costs: Costs, quotas: [Quota], take pins: List<Size?>) -> Goals {
  (pinned_loads, movable) = (costs.pinned_loads(pins), costs.heaviest_first(costs.unpinned(pins)))
  work = costs.work_of(movable)
  var step = 0
  for each_work in costs.work { step = step.gcd(each_work) }
  Goals {
    of_rep: reachable_goals(quotas, pinned_loads, work, max(step, 1)),
    pins,
    movable,
    movable_work: F64(work),
  }
}

// Goals that leave nobody farther outside the band than these loads do.
pub fn Goals.no_worse_than(loads: [Int], costs: Costs, quotas: [Quota], pins: [Size?]) -> Goals {
  (pinned_loads, movable) = (costs.pinned_loads(pins), costs.heaviest_first(costs.unpinned(pins)))
  of_rep = List.filled_by(quotas.size, rep => {
    (load, Quota { has_capacity, band, .. }) = (loads[rep], quotas[rep])
    Goal {
      has_capacity,
      is_open: has_capacity,
      pinned_load: pinned_loads[rep],
      fair_load: F64(load),
      band: Band { low: min(band.low, load), high: max(band.high, load) },
    }
  })

  Goals { of_rep, pins, movable, movable_work: F64(loads.sum() - pinned_loads.sum()) }
}

// In a shortfall, any work that takes one person into the band leaves another farther below it. So
// these goals end at the band's lower edge.
pub fn Goals.leveled(take self, quotas: [Quota]) -> Goals {
  for rep, edit goal in @of_rep {
    edge = quotas[rep].band.low
    if goal.fair_load < F64(edge) < F64(goal.band.high) {
      goal.band.high = max(edge, goal.band.low)
    }
  }

  self
}

// Every load is a multiple of `step`.
fn reachable_goals(
  quotas: [Quota],
  pinned_loads: [Int],
  movable_work: Int,
  step: Int,
) -> List<Goal> {
  level = fill_level(quotas, pinned_loads, movable_work)
  var needed = 0
  for rep, quota in quotas { needed += max(quota.band.low - pinned_loads[rep], 0) }

  var goals = List.filled_by(quotas.size, rep => {
    Quota { has_capacity, share, band } = quotas[rep]
    pinned_load = pinned_loads[rep]
    fair_load = level * share

    // If there's too little work to bring everyone up to the band, everyone falls short alike.
    slack = F64(band.high - band.low) / 4.0
    (least, most) = if needed > movable_work {
      (whole((fair_load - slack).floor()), whole((fair_load + slack).ceil()))
    } else {
      (band.low, band.high)
    }

    // If no possible load is in the band, these cross, and the goal is the nearest on either side.
    (low, high) = (least.ceil_div(step) * step, most.floor_div(step) * step)
    Goal {
      has_capacity,
      is_open: max(low, high) > pinned_load or fair_load > F64(pinned_load),
      pinned_load,
      fair_load: max(fair_load, F64(pinned_load)),
      band: Band { low: min(low, high), high: max(max(low, high), pinned_load) },
    }
  })

  // The movable work can be too little to show in a float, and someone still has to take it.
  if movable_work > 0 and not goals.any(goal => goal.is_open) {
    for edit goal in goals { goal.is_open = goal.has_capacity }
  }

  goals
}

// Returns the fraction of a share that everyone can be topped up to with the movable work.
fn fill_level(quotas: [Quota], pinned_loads: [Int], movable_work: Int) -> F64 {
  var low = 0.0, high = 1.0
  for _ in 0..60 {
    level = (low + high) / 2.0
    var poured = 0.0
    for rep, quota in quotas {
      poured += max(level * quota.share - F64(pinned_loads[rep]), 0.0)
    }

    if poured > F64(movable_work) { high = level } else { low = level }
  }

  high
}

fn whole(load: F64) -> Int {
  load.to_int() else panic("a load is within the total workload")
}
