// What it costs, in km for each unit of work, to serve each customer from each base.
import math
import parallel
import ./customers { Customers }
import ./geo { Place }
import ./roster { Account, Rep }

// Distances below a meter don't matter, and would make the solver's scales collapse.
const least_km = 0.001

// Changing hands counts as this fraction of the typical distance, so that near ties stay put.
const handover = 0.02

// Bases in one office are spread around a circle whose radius is this fraction of that distance.
const office_radius = 0.009

pub type Costs {
  pub readonly rep_count: Size,
  pub readonly work: List<Int>,     // Each customer's workload.
  pub readonly today: List<Size?>,  // Who has each customer now, if one person has all of it.
  pub readonly typical_km: F64,     // From an account to the nearest base, on average.
  pub readonly longest_km: F64,
  km: List<F32>,  // A row for each customer.
}

// A customer's distance is the average of its branches', weighted by their workloads.
pub fn Costs.new(reps: [Rep], accounts: [Account], grouped: Customers) -> Costs {
  branches = grouped.branches()
  work = branches.map(members => members.sum(at => accounts[at].workload.units))
  typical_km = typical_distance(reps, accounts)
  bases = spread_out(reps, office_radius * typical_km)
  spread_km = List.filled_by(reps.size, rep => bases[rep].km_to(reps[rep].base))

  var km = List.filled(work.size * reps.size, F32(0))
  km.parallel_chunks(reps.size, (start, edit row) => {
    customer = start / reps.size
    for at in branches[customer] {
      account = accounts[at]
      part = if work[customer] == 0 {
        1.0 / F64(branches[customer].size)
      } else {
        F64(account.workload.units) / F64(work[customer])
      }

      for rep in 0..reps.size {
        // Spreading out an office mustn't pay for any part of a handover, so a handover is also
        // charged the most that it could save at either end.
        handover_km = match account.holder.rep() {
          none => handover * typical_km
          some(holder) if holder == rep => 0.0
          some(holder) => handover * typical_km + spread_km[holder] + spread_km[rep]
        }

        row[rep] += F32(part * (bases[rep].km_to(account.place) + handover_km))
      }
    }
  })

  var longest_km = least_km
  for distance in km { longest_km = max(longest_km, F64(distance)) }
  today = branches.map(members => {
    first = accounts[members[0]].holder.rep()
    if members.all(at => accounts[at].holder.rep() == first) { first } else { none }
  })

  Costs { rep_count: reps.size, work, today, typical_km, longest_km, km }
}

// Costs in any other measure than km, where `cost` takes a customer and a representative.
pub fn Costs.of_table(
  rep_count: Size,
  take work: List<Int>,
  take today: List<Size?>,
  cost: fn(Size, Size) -> F64,
) -> Costs {
  km = List.filled_by(work.size * rep_count, at => F32(cost(at / rep_count, at % rep_count)))
  longest_km = max(F64(km.max() else 0.0), least_km)
  Costs {
    rep_count,
    work,
    today,
    typical_km: longest_km / F64(rep_count * rep_count),
    longest_km,
    km,
  }
}

fn typical_distance(reps: [Rep], accounts: [Account]) -> F64 {
  if accounts.is_empty() { return least_km }
  distances = parallel.map(accounts, account => {
    var nearest = F64.infinity()
    for rep in reps { nearest = min(nearest, rep.base.km_to(account.place)) }
    nearest
  })

  max(math.sum(distances) / F64(accounts.size), least_km)
}

// From a shared office every account is a tie, and the territories would be mixed together. Facing
// each representative a different way gives each one a wedge.
fn spread_out(reps: [Rep], radius_km: F64) -> List<Place> {
  List.filled_by(reps.size, at => {
    base = reps[at].base
    before = reps[..at].count(other => other.base.km_to(base) < radius_km)
    sharing = before + reps[at..].count(other => other.base.km_to(base) < radius_km)
    if sharing == 1 { base } else { base.moved(radius_km, math.tau * F64(before) / F64(sharing)) }
  })
}

pub fn Costs.row(self, customer: Size) -> [F32] {
  @km[customer * @rep_count..(customer + 1) * @rep_count]
}

pub fn Costs.km_from(self, rep: Size, customer: Size) -> F64 { F64(@row(customer)[rep]) }

// Travel, which both searches try to keep low, is work times km.
pub fn Costs.travel(self, rep: Size, customer: Size) -> F64 {
  F64(@work[customer]) * @km_from(rep, customer)
}

pub fn Costs.work_of(self, customers: [Size]) -> Int { customers.sum(customer => @work[customer]) }

// The customers that have work and no pin.
pub fn Costs.unpinned(self, pins: [Size?]) -> List<Size> {
  everyone = List.filled_by(@work.size, customer => Size(customer))
  everyone.filter(customer => pins[customer] is none and @work[customer] > 0)
}

pub fn Costs.heaviest_first(self, customers: [Size]) -> List<Size> {
  customers.sorted_by(customer => -@work[customer])
}

// Each representative's work, where `rep_of` has a representative for each customer.
pub fn Costs.loads(self, rep_of: [Size]) -> List<Int> { @loads_by(customer => rep_of[customer]) }

// Each representative's work from the pinned customers alone.
pub fn Costs.pinned_loads(self, pins: [Size?]) -> List<Int> {
  @loads_by(customer => pins[customer])
}

fn Costs.loads_by(self, rep_of: fn(Size) -> Size?) -> List<Int> {
  var totals = List.filled(@rep_count, 0)
  for customer, work in @work {
    if rep_of(customer) is some(rep) { totals[rep] += work }
  }

  totals
}

// The least saving that's worth a change of hands.
pub fn Costs.handover_km(self) -> F64 { handover * @typical_km }

// Bases nearer to each other than this are in one office.
pub fn Costs.office_km(self) -> F64 { office_radius * @typical_km }

// How much travel it's worth to put right one unit of imbalance. It's more than any move can cost.
pub fn Costs.imbalance_km(self) -> F64 { 4.0 * @longest_km }
