// A plan gives every account a representative. No plan can be made that breaks the rules below, so
// the search that proposes one doesn't have to be trusted.
import ./customers { Customers, are_branches, branches_of }
import ./roster { Account, Rep }

pub type Plan {
  pub readonly reps: List<Rep>,
  pub readonly accounts: List<Account>,
  pub readonly rep_of: List<Size>,  // Each account's representative.
}
  // Every account has exactly one representative, who is on the team.
  claim @rep_of.size == @accounts.size
  claim every rep in @rep_of { rep < @reps.size }

  // A locked account never moves.
  claim every i in 0..@accounts.size {
    if @accounts[i].holder is :locked(rep) { @rep_of[i] == rep }
  }

  // A protected account never changes hands.
  claim every i in 0..@accounts.size {
    if @accounts[i].holder is :protected(rep) { @rep_of[i] == rep }
  }

  // Branches of one customer stay together.
  claim every i in 0..@accounts.size {
    every j in 0..@accounts.size {
      if are_branches(@accounts[i], @accounts[j]) { @rep_of[i] == @rep_of[j] }
    }
  }

  // Someone with no capacity gets only the customers that are locked to them.
  claim every i in 0..@accounts.size {
    if @reps[@rep_of[i]].capacity == 0 {
      any j in branches_of(@accounts, i) { @accounts[j].holder == :locked(@rep_of[i]) }
    }
  }

  // No dormant customer changes hands for nothing.
  claim every i in 0..@accounts.size {
    dormant_may_go_to(@rep_of[i], @reps, @accounts, branches_of(@accounts, i))
  }

// A customer with no work never goes to someone who has none of it and is no nearer than someone
// with capacity who has a branch.
spec fn dormant_may_go_to(after: Int, reps: [Rep], accounts: [Account], branches: [Size]) -> Bool {
  is_dormant = every at in branches { accounts[at].workload == 0 }
  is_stranger = every at in branches { accounts[at].holder.rep() != after }
  every before in 0..reps.size {
    has_branch = any at in branches { accounts[at].holder.rep() == before }
    if is_dormant and is_stranger and has_branch and reps[before].capacity > 0 {
      average_km(reps[after], accounts, branches) < average_km(reps[before], accounts, branches)
    }
  }
}

// The real distance from a base to a customer, with no handicap.
fn average_km(rep: Rep, accounts: [Account], branches: [Size]) -> F64 {
  proved require every at in branches { at < accounts.size }
  claim never panics
  claim terminates

  branches.sum(at => rep.base.km_to(accounts[at].place)) / F64(branches.size)
}

// What to save first in choosing who gets a dormant customer.
pub type DormantRule = save_distance | save_moves

// `proposed` has a representative for each customer. A lock overrides it, and a dormant customer
// follows it only to save at least `handover_km` on everyone who could keep it. If it's moves that
// are to be saved, it follows only when nobody could.
pub fn Plan.new(
  reps: [Rep],
  accounts: [Account],
  grouped: Customers,
  proposed: [Size],
  handover_km: F64,
  dormant_rule: DormantRule = :save_distance,
) -> Plan {
  require handover_km > 0.0
  proved require grouped.describes(accounts)
  claim identical(result.reps, reps), identical(result.accounts, accounts)

  for customer, lock in grouped.locks {
    if lock is none and reps[proposed[customer]].capacity == 0 {
      panic("only representatives with capacity are proposed")
    }
  }

  if accounts.any(account => account.holder is :protected(rep) and reps[rep].capacity == 0) {
    panic("only representatives with capacity have protected accounts")
  }

  branches = grouped.branches()
  chosen = List.filled_by(branches.size, customer => {
    grouped.locks[customer] else stay_or_move(
      reps,
      accounts,
      branches[customer],
      proposed[customer],
      handover_km,
      dormant_rule,
    )
  })

  proof customers.lists_branches(grouped, accounts, branches)
  prove every i in 0..accounts.size { branches_of(accounts, i).has(i) }
  prove every i in 0..accounts.size {
    if grouped.locks[grouped.of_account[i]] is some(rep) {
      any j in branches_of(accounts, i) { accounts[j].holder.lock() == rep }
    }
  }

  rep_of = grouped.of_account.map(customer => chosen[customer])
  if rep_of.any(rep => rep >= reps.size) { panic("only representatives on the team are proposed") }
  Plan { reps, accounts, rep_of }
}

// Balance never needs a customer with no work, so only real distance is a reason to move one. The
// search's costs won't do here, since they spread out the bases in a shared office.
fn stay_or_move(
  reps: [Rep],
  accounts: [Account],
  branches: [Size],
  proposed: Size,
  handover_km: F64,
  dormant_rule: DormantRule,
) -> Size {
  require handover_km > 0.0
  proved require every at in branches { at < accounts.size }
  claim dormant_may_go_to(result, reps, accounts, branches)
  claim result == proposed or reps[result].capacity > 0

  if branches.any(at => accounts[at].workload > 0) { return proposed }
  holders = holders_of(reps, accounts, branches)
  nearest_km = holders.map(holder => holder.km).min() else return proposed
  if dormant_rule is :save_moves { return largest_holder(holders).rep }
  proposed_km = average_km(reps[proposed], accounts, branches)
  if holders.all(holder => holder.km - proposed_km >= handover_km) { return proposed }

  // Of those within the margin of the nearest, it goes to the first who has the most branches.
  tied = holders.filter(holder => holder.km - nearest_km < handover_km)
  keeper = tied.min_by(holder => (-holder.branch_count, holder.rep))
    else panic("the nearest holder is among the tied ones")
  keeper.rep
}

// Distances that are equal on the map can differ by less than this, from rounding.
const rounding_km = 0.000001

// Of those who have the most branches, returns the nearest, and then the first.
fn largest_holder(holders: [Stake]) -> Stake {
  claim any holder in holders { identical(holder, result) }
  claim every holder in holders { holder.branch_count <= result.branch_count }

  most = holders.map(holder => holder.branch_count).max() else panic("there's a holder")
  largest = holders.filter(holder => holder.branch_count == most)
  nearest_km = largest.map(holder => holder.km).min() else panic("someone has the most")
  largest.filter(holder => holder.km - nearest_km < rounding_km).min_by(holder => holder.rep)
    else panic("the nearest holder is among the tied ones")
}

// Someone with capacity who has some of a customer's branches today. `km` is to all of them.
type Stake { rep: Size, branch_count: Int, km: F64 }

fn holders_of(reps: [Rep], accounts: [Account], branches: [Size]) -> List<Stake> {
  proved require every at in branches { at < accounts.size }
  claim every holder in result {
    holder.rep < reps.size
      and reps[holder.rep].capacity > 0
      and identical(holder.km, average_km(reps[holder.rep], accounts, branches))
      and any at in branches { accounts[at].holder.rep() == holder.rep }
  }

  // None is left out.
  claim every at in branches {
    if accounts[at].holder.rep() is some(rep) and rep < reps.size and reps[rep].capacity > 0 {
      any holder in result { holder.rep == rep }
    }
  }

  var holders = List<Stake>()
  for rep, branch_count in customers.holdings(reps, accounts, branches) {
    holders.push(Stake { rep, branch_count, km: average_km(reps[rep], accounts, branches) })
  }

  holders
}

// Returns the positions of each representative's accounts.
pub fn Plan.territories(self) -> List<List<Size>> {
  claim result.size == @reps.size
  claim every rep in 0..@reps.size {
    result[rep] == range_list(0, @rep_of.size).filter(i => @rep_of[i] == rep)
  }

  var members = List.filled(@reps.size, List<Size>())
  for account, rep in @rep_of { members[rep].push(account) }
  members
}

// Returns the positions of the accounts that change hands, including those that nobody had.
pub fn Plan.changes(self) -> List<Size> {
  claim every i in result { i < @accounts.size }
  claim every i in 0..@accounts.size {
    result.has(i) == match @accounts[i].holder {
      :held(before) | :locked(before) | :protected(before) => before != @rep_of[i]
      :nobody | :departed(_) => true
    }
  }

  // Each is listed once, in order.
  claim result == range_list(0, @accounts.size).filter(i => @accounts[i].holder.rep() != @rep_of[i])

  var changes = List<Size>()
  for i, account in @accounts {
    if account.holder.rep() != @rep_of[i] { changes.push(i) }
  }

  changes
}
