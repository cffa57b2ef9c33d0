// What it costs, in km for each unit of work, to serve each customer from each base.
import ./customers { Customers }
import ./roster { Account, Rep }

// Distances below a meter don't matter, and would make the solver's scales collapse.
const least_km = 0.001

pub type Costs {
  pub readonly rep_count: Size,
  pub readonly work: List<Int>,  // Each customer's workload.
  pub readonly typical_km: F64,  // The average distance to the nearest base.
  pub readonly longest_km: F64,
  km: List<F32>,  // A row for each customer.
}

// A customer's distance is the average of its branches', weighted by their workloads.
pub fn Costs.new(reps: [Rep], accounts: [Account], grouped: Customers) -> Costs {
  var branches = List.filled(grouped.locks.size, List<Size>())
  for account, customer in grouped.of_account { branches[customer].push(account) }
  work = branches.map(members => members.sum(at => accounts[at].workload.units))

  var km = List.filled(work.size * reps.size, F32(0))
  km.parallel_chunks(reps.size, (start, edit row) => {
    customer = start / reps.size
    for at in branches[customer] {
      part = if work[customer] == 0 {
        1.0 / F64(branches[customer].size)
      } else {
        F64(accounts[at].workload.units) / F64(work[customer])
      }

      for rep in 0..reps.size {
        row[rep] += F32(part * reps[rep].base.km_to(accounts[at].place))
      }
    }
  })

  var typical_km = 0.0
  for row in km.chunks(reps.size) { typical_km += F64(lowest(row)) / F64(work.size) }
  var longest_km = least_km
  for distance in km { longest_km = max(longest_km, F64(distance)) }
  Costs { rep_count: reps.size, work, typical_km: max(typical_km, least_km), longest_km, km }
}

fn lowest(row: [F32]) -> F32 {
  var least = row[0]
  for distance in row { least = min(least, distance) }
  least
}

pub fn Costs.row(self, customer: Size) -> [F32] {
  @km[customer * @rep_count..(customer + 1) * @rep_count]
}

pub fn Costs.km_from(self, rep: Size, customer: Size) -> F64 { F64(@row(customer)[rep]) }

// How much travel it's worth to put right one unit of imbalance. It's more than any move can cost.
pub fn Costs.imbalance_km(self) -> F64 { 4.0 * @longest_km }
