// The user's limit on how many accounts change hands, and the moves that no plan can avoid.
import ./balance { Percent }
import ./customers { Customers }
import ./plan { Plan }
import ./roster { Account, Rep }

pub type Limit =
  | count(Int)
  | vast(Text)  // The digits of a count that's too large for an Int.
  | percent(Part)

pub type Part = Percent where 0 <= it <= 100

pub Limit is Shown {
  fn text(self) -> Text {
    match self {
      :count(count) => "{count}"
      :vast(digits) => digits
      :percent(part) => "{part.text()}%"
    }
  }
}

pub Limit is FromText {
  misfit = "must be a whole number, or a percentage from 0% to 100% with at most 2 decimals"

  fn read(text: Str) -> Limit? {
    if text.strip_suffix("%") is some(number) {
      (whole, decimals) = number.cut('.')
      if not is_digits(whole + (decimals else "")) or (decimals?.size else 0) > 2 { return none }
      return :percent(try Part.of(try Percent.read(number)))
    }

    if not is_digits(text) { return none }
    if text.parse_digits(10) is some(count) { return :count(count) }
    :vast(text[text.skip(0, "0")..])
  }
}

fn is_digits(text: Str) -> Bool {
  not text.is_empty() and text.bytes.all(byte => byte.is_digit())
}

// The most accounts that may change hands, in a list of `total`.
pub fn Limit.in_accounts(self, total: Size) -> Int {
  // A percentage is rounded down.
  claim if self is :percent(part) {
    result * 10_000 <= total * part.units < (result + 1) * 10_000
  }

  match self {
    :count(count) => count
    :vast(_) => Int.max_value()
    :percent(part) => Int(i128(total) * part.units / 10_000)
  }
}

// The same limit in accounts, as digits.
pub fn Limit.digits(self, total: Size) -> Text {
  if self is :vast(digits) { digits } else { "{@in_accounts(total)}" }
}

// What a limited plan is measured against. `usual` is the plan without the limit.
pub data Comparison { limit: Limit, forced: Int, usual: Plan }

// The limit is below the forced moves.
pub data TooLow { forced: Int }

// No plan for these lists has fewer than `count` accounts changing hands.
pub spec fn is_unavoidable(count: Int, reps: [Rep], accounts: [Account]) -> Bool {
  every plan: Plan {
    if identical(plan.reps, reps) and identical(plan.accounts, accounts) {
      plan.changes().size >= count
    }
  }
}

// The fewest accounts that change hands in any plan.
pub fn forced(reps: [Rep], accounts: [Account], grouped: Customers) -> Int {
  proved require grouped.describes(accounts)
  claim is_unavoidable(result, reps, accounts)

  var total = 0
  for customer, members in grouped.branches() {
    invariant every plan: Plan {
      if identical(plan.reps, reps) and identical(plan.accounts, accounts) {
        moves_before(customer, plan, grouped) >= total
      }
    }

    least = forced_on(reps, accounts, members, grouped.locks[customer])
    prove every plan: Plan {
      if identical(plan.reps, reps) and identical(plan.accounts, accounts) {
        moves_before(customer + 1, plan, grouped) >= moves_before(customer, plan, grouped) + least
      }
    } by {
      if identical(plan.reps, reps) and identical(plan.accounts, accounts) {
        has_one_rep(plan, grouped, customer, members, least)
      }
    }

    total += least
  }

  prove every plan: Plan {
    if identical(plan.reps, reps) and identical(plan.accounts, accounts) {
      plan.changes().size == moves_before(grouped.locks.size, plan, grouped)
    }
  } by {
    if identical(plan.reps, reps) and identical(plan.accounts, accounts) {
      counts_all(plan, grouped)
    }
  }

  total
}

spec fn is_moved(plan: Plan, at: Int) -> Bool { plan.accounts[at].holder.rep() != plan.rep_of[at] }

// How many accounts of the customers before this one change hands.
spec fn moves_before(customer: Int, plan: Plan, grouped: Customers) -> Int {
  range_list(0, plan.accounts.size)
    .count(i => grouped.of_account[i] < customer and is_moved(plan, i))
}

proof fn counts_all(plan: Plan, grouped: Customers) {
  require grouped.describes(plan.accounts)
  claim plan.changes().size == moves_before(grouped.locks.size, plan, grouped)

  count_same(
    range_list(0, plan.accounts.size),
    i => is_moved(plan, i),
    i => grouped.of_account[i] < grouped.locks.size and is_moved(plan, i),
  )
}

// A plan gives all of a customer to one representative, who has its lock or else has capacity.
proof fn has_one_rep(plan: Plan, grouped: Customers, customer: Int, members: [Size], least: Int) {
  require grouped.describes(plan.accounts), 0 <= customer < grouped.locks.size
  require members
    == range_list(0, plan.accounts.size).filter(i => grouped.of_account[i] == customer)
  require least <= members.size
  require every rep in 0..plan.reps.size {
    lock = grouped.locks[customer]
    if lock == rep or (lock is none and plan.reps[rep].capacity > 0) {
      least <= members.count(at => plan.accounts[at].holder.rep() != rep)
    }
  }

  claim least <= members.count(at => is_moved(plan, at))

  if members.size > 0 {
    spec rep = plan.rep_of[members[0]]
    prove every at in members { plan.rep_of[at] == rep }
    prove grouped.locks[customer] == rep
      or (grouped.locks[customer] is none and plan.reps[rep].capacity > 0)
    count_same(members, at => is_moved(plan, at), at => plan.accounts[at].holder.rep() != rep)
  }
}

fn forced_on(reps: [Rep], accounts: [Account], members: [Size], lock: Size?) -> Int {
  proved require every at in members { at < accounts.size }
  claim result <= members.size
  claim every rep in 0..reps.size {
    if lock == rep or (lock is none and reps[rep].capacity > 0) {
      result <= members.count(at => accounts[at].holder.rep() != rep)
    }
  }

  match lock {
    some(rep) => members.count(at => accounts[at].holder.rep() != rep)
    none => members.size - (customers.holdings(reps, accounts, members).values().max() else 0)
  }
}
