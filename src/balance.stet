// Says how much work each representative may have, and judges a plan by that. All of it is exact,
// and counts work in a Quantity's smallest units.
import ./plan { Plan }
import ./roster { Account, Rep }

// How far a workload may be from its share, as a percentage of that share.
pub type Tolerance = Percent where 0 <= it <= 100, "must be from 0 to 100"
pub type Percent = Decimal(2)

const hundred_percent = 10_000

// The least and the most work that's allowed. In a band too narrow to hold any workload, `low` is
// above `high`.
pub data Band { low: Int, high: Int }

// Returns how far `load` is outside the band, which is 0 if it's inside.
pub fn Band.miss(self, load: Int) -> Int {
  claim result >= 0, (result == 0) == (@low <= load <= @high)

  max(max(@low - load, load - @high), 0)
}

// The rule for balance. A share is all the work, divided in proportion to capacity. This compares
// the load with it after multiplying both by the team's capacity, so nothing is rounded.
spec fn is_near_share(
  load: Int,
  work: Int,
  capacity: Int,
  team: Int,
  tolerance: Tolerance,
) -> Bool {
  gap = load * team - work * capacity
  allowed = work * capacity * tolerance.units
  -allowed <= gap * 10_000 <= allowed
}

pub spec fn load_of(plan: Plan, rep: Int) -> Int {
  range_list(0, plan.accounts.size).sum(i => {
    if plan.rep_of[i] == rep { plan.accounts[i].workload.units } else { 0 }
  })
}

pub spec fn has_fair_load(plan: Plan, rep: Int, tolerance: Tolerance) -> Bool {
  is_fair_load(plan, rep, load_of(plan, rep), tolerance)
}

pub spec fn is_balanced(plan: Plan, tolerance: Tolerance) -> Bool {
  every rep in 0..plan.reps.size { has_fair_load(plan, rep, tolerance) }
}

pub spec fn is_fair_load(plan: Plan, rep: Int, load: Int, tolerance: Tolerance) -> Bool {
  is_near_share(
    load,
    plan.accounts.sum(account => account.workload.units),
    plan.reps[rep].capacity.units,
    plan.reps.sum(each_rep => each_rep.capacity.units),
    tolerance,
  )
}

spec fn load_today(plan: Plan, rep: Int) -> Int {
  range_list(0, plan.accounts.size).sum(i => {
    if plan.accounts[i].holder.rep() == rep { plan.accounts[i].workload.units } else { 0 }
  })
}

// The total of "Outside by" is no more than it is today.
pub spec fn is_as_balanced_as_today(plan: Plan, allowed: [Quota]) -> Bool {
  team = range_list(0, allowed.size)
  team.sum(rep => distance(allowed[rep].band, load_of(plan, rep)))
    <= team.sum(rep => distance(allowed[rep].band, load_today(plan, rep)))
}

spec fn distance(to: Band, load: Int) -> Int { max(max(to.low - load, load - to.high), 0) }

fn band(work: Int, capacity: Int, team: Int, tolerance: Tolerance) -> Band {
  require team > 0
  claim every load: Int {
    (result.low <= load <= result.high) == is_near_share(load, work, capacity, team, tolerance)
  }

  scaled_share = i128(work) * capacity
  divisor = i128(team) * hundred_percent
  Band {
    low: Int(-(-scaled_share * (hundred_percent - tolerance.units)).floor_div(divisor)),
    high: Int((scaled_share * (hundred_percent + tolerance.units)).floor_div(divisor)),
  }
}

// What one representative should have. The share is only approximate, so nothing is judged by it.
pub data Quota { has_capacity: Bool, share: F64, band: Band }

pub fn quotas(reps: [Rep], accounts: [Account], tolerance: Tolerance) -> List<Quota> {
  work = accounts.sum(account => account.workload.units)
  team = reps.sum(rep => rep.capacity.units)
  reps.map(rep => Quota {
    has_capacity: rep.capacity > 0,
    share: F64(work) * F64(rep.capacity.units) / F64(team),
    band: band(work, rep.capacity.units, team, tolerance),
  })
}

pub fn with_capacity(allowed: [Quota]) -> List<Size> {
  List.filled_by(allowed.size, rep => Size(rep)).filter(rep => allowed[rep].has_capacity)
}

// The total of "Outside by".
pub fn outside_by(allowed: [Quota], actual: [Int]) -> Int {
  require actual.size == allowed.size
  claim result == range_list(0, allowed.size).sum(rep => distance(allowed[rep].band, actual[rep]))

  var total = 0
  for rep, quota in allowed { total += quota.band.miss(actual[rep]) }
  total
}

pub fn matches_today(plan: Plan, allowed: [Quota]) -> Bool {
  claim result == is_as_balanced_as_today(plan, allowed)

  outside_by(allowed, loads(plan)) <= outside_by(allowed, loads_today(plan))
}

fn loads_today(plan: Plan) -> List<Int> {
  claim result.size == plan.reps.size
  claim every rep in 0..plan.reps.size { result[rep] == load_today(plan, rep) }

  var totals = List.filled(plan.reps.size, 0)
  for account in plan.accounts {
    if account.holder.rep() is some(rep) { totals[rep] += account.workload.units }
  }

  totals
}

fn loads(plan: Plan) -> List<Int> {
  claim result.size == plan.reps.size
  claim every rep in 0..plan.reps.size { result[rep] == load_of(plan, rep) }

  var totals = List.filled(plan.reps.size, 0)
  for i, account in plan.accounts { totals[plan.rep_of[i]] += account.workload.units }
  totals
}

pub data Verdict {
  quotas: List<Quota>,
  loads: List<Int>,
  outside: List<Size>,  // The representatives whose loads are outside their bands.
}

pub fn Verdict.is_balanced(self) -> Bool { @outside.is_empty() }

// The verdict's figures are this plan's, at this tolerance.
pub spec fn Verdict.describes(self, plan: Plan, tolerance: Tolerance) -> Bool {
  @loads.size == plan.reps.size
    and @quotas.size == plan.reps.size
    and @outside
      == range_list(0, plan.reps.size).filter(rep => not has_fair_load(plan, rep, tolerance))
    and @is_balanced() == is_balanced(plan, tolerance)
    and every rep in 0..plan.reps.size {
      @loads[rep] == load_of(plan, rep) and every load: Int {
        (@quotas[rep].band.low <= load <= @quotas[rep].band.high)
          == is_fair_load(plan, rep, load, tolerance)
      }
    }
}

pub fn judge(plan: Plan, tolerance: Tolerance) -> Verdict {
  claim result.describes(plan, tolerance)

  allowed = quotas(plan.reps, plan.accounts, tolerance)
  actual = loads(plan)
  var outside = List<Size>()
  for rep in 0..plan.reps.size {
    invariant outside
      == range_list(0, rep).filter(each_rep => not has_fair_load(plan, each_rep, tolerance))

    if allowed[rep].band.miss(actual[rep]) > 0 { outside.push(rep) }
  }

  Verdict { quotas: allowed, loads: actual, outside }
}
