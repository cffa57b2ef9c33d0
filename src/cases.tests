// A team and its accounts, and the tests' own measures of a plan for them. The measures are written
// from the rules and call none of the program's sums, so that one slip can't change both.
import random
import ./roster { Account, Holder, Quantity, Rep }
import ./samples { account, drawn_place, drawn_workload }

pub data Case { reps: List<Rep>, accounts: List<Account> }

// Below, `rep_of` has a representative for each account.
pub fn Case.loads(self, rep_of: [Size]) -> List<Int> {
  var loads = List.filled(@reps.size, 0)
  for at, owner in rep_of { loads[owner] += @accounts[at].workload.units }
  loads
}

// The total of "Outside by", at a band of 5%.
pub fn Case.outside(self, rep_of: [Size]) -> Int {
  (loads, team) = (@loads(rep_of), @reps.sum(member => member.capacity.units))
  var total = 0
  for at, member in @reps {
    share = loads.sum() * member.capacity.units
    (low, high) = ((share * 95).ceil_div(team * 100), share * 105 / (team * 100))
    total += max(low - loads[at], 0) + max(loads[at] - high, 0)
  }

  total
}

// Workload times km, in all.
pub fn Case.travel(self, rep_of: [Size]) -> F64 {
  var total = 0.0
  for at, each_account in @accounts {
    total += F64(each_account.workload) * @reps[rep_of[at]].base.km_to(each_account.place)
  }

  total
}

// `km` is the average by workload.
pub data Measures { moves: Int, outside: Int, km: F64 }

pub fn Case.measure(self, rep_of: [Size]) -> Measures {
  var moves = 0
  for at, each_account in @accounts { moves += Int(each_account.holder.rep() != rep_of[at]) }
  work = @accounts.sum(each_account => F64(each_account.workload))
  Measures { moves, outside: @outside(rep_of), km: @travel(rep_of) / work }
}

// Whether locked accounts stay, and branches are together.
fn Case.keeps_the_rules(self, rep_of: [Size]) -> Bool {
  for at, each_account in @accounts {
    if each_account.holder is :locked(owner) and owner != rep_of[at] { return false }
    if each_account.customer is none { continue }
    for earlier in 0..at {
      is_branch = @accounts[earlier].customer == each_account.customer
      if is_branch and rep_of[earlier] != rep_of[at] { return false }
    }
  }

  true
}

// Whether a plan keeps the rules, and is balanced at a band of 5%.
pub fn Case.allows(self, rep_of: [Size]) -> Bool {
  @keeps_the_rules(rep_of) and @outside(rep_of) == 0
}

// Every plan that keeps the rules, whether or not it's balanced.
pub fn Case.every_plan(self) -> List<List<Size>> {
  var plans = List<List<Size>>(), rep_of = List.filled(@accounts.size, Size(0))
  loop {
    if @keeps_the_rules(rep_of) { plans.push(rep_of) }
    digit = rep_of.find_where(owner => owner < @reps.size - 1) else return plans
    rep_of[..digit].fill(0)
    rep_of[digit] += 1
  }
}

// Who has a small case's accounts.
// - `unheld`: 5 to 8 accounts that nobody has, though the first two may be locked. Two are
//   branches.
// - `held`: 7 to 9 that are held at random, though the first may be locked or have nobody. Three
//   are branches.
pub type Today = unheld | held

// A list that's short enough to try every plan, with uneven accounts scattered over a square.
pub fn small_case(seed: Int, today: Today) -> Case {
  var rng = random.new(u64(seed)), reps = List<Rep>(), accounts = List<Account>()
  for _ in 0..2 + rng.below(2) {
    base = drawn_place(100.0, edit rng)
    reps.push(Rep { id: "rep", base, capacity: Quantity(2 + rng.below(2)) })
  }

  match today {
    :unheld => for at in 0..5 + rng.below(4) {
      drawn = small_account(1 <= at <= 2, edit rng)
      is_locked = at < 2 and rng.below(3) == 0
      holder: Holder = if is_locked { :locked(rng.below(reps.size)) } else { :nobody }
      accounts.push(Account { ..drawn, holder })
    }
    :held => for at in 0..7 + rng.below(3) {
      seat = rng.below(reps.size)
      drawn = small_account(1 <= at <= 3, edit rng)
      holders: [Holder] = [:held(seat), :locked(seat), :nobody]
      accounts.push(Account { ..drawn, holder: holders[if at == 0 { rng.below(3) } else { 0 }] })
    }
  }

  Case { reps, accounts }
}

fn small_account(is_branch: Bool, edit rng: random.Rng) -> Account {
  site = drawn_place(100.0, edit rng)
  customer: Text? = if is_branch { "chain" } else { none }
  Account { ..account(0.0, drawn_workload(edit rng)), customer, place: site }
}
