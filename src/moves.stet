// The user's limit on how many accounts change hands, and the moves that no plan can avoid.
import ./balance { Percent }
import ./customers { Customers }
import ./plan { Plan }
import ./roster { Account, Rep }

pub type Limit =
  | count(Int)
  | vast(Text)  // The digits of a count that's too large for an Int.
  | percent(Part)

pub type Part = Percent where 0 <= it <= 100

pub Limit is Shown {
  fn text(self) -> Text {
    match self {
      :count(count) => "{count}"
      :vast(digits) => digits
      :percent(part) => "{part.text()}%"
    }
  }
}

pub Limit is FromText {
  misfit = "must be a whole number, or a percentage from 0% to 100% with at most 2 decimals"

  fn read(text: Str) -> Limit? {
    if text.strip_suffix("%") is some(number) {
      (whole, decimals) = number.cut('.')
      if not is_digits(whole + (decimals else "")) or (decimals?.size else 0) > 2 { return none }
      return :percent(try Part.of(try Percent.read(number)))
    }

    if not is_digits(text) { return none }
    if text.parse_digits(10) is some(count) { return :count(count) }
    :vast(text[text.skip(0, "0")..])
  }
}

fn is_digits(text: Str) -> Bool {
  not text.is_empty() and text.bytes.all(byte => byte.is_digit())
}

// The most accounts that may change hands, in a list of `total`.
pub fn Limit.in_accounts(self, total: Size) -> Int {
  // A percentage is rounded down.
  claim if self is :percent(part) {
    result * 10_000 <= total * part.units < (result + 1) * 10_000
  }

  match self {
    :count(count) => count
    :vast(_) => Int.max_value()
    :percent(part) => Int(i128(total) * part.units / 10_000)
  }
}

// The same limit in accounts, as digits.
pub fn Limit.digits(self, total: Size) -> Text {
  if self is :vast(digits) { digits } else { "{@in_accounts(total)}" }
}

// What a limited plan is measured against. `usual` is the plan without the limit.
pub data Comparison { limit: Limit, forced: Int, usual: Plan }

// The limit is below the forced moves.
pub data TooLow { forced: Int }

// How many of a customer's accounts change hands if it goes to `rep`.
pub fn count_to(rep: Size, accounts: [Account], members: [Size]) -> Int {
  members.count(at => accounts[at].holder.rep() != rep)
}

// The fewest accounts that change hands in any plan.
pub fn forced(reps: [Rep], accounts: [Account], grouped: Customers) -> Int {
  var total = 0
  for customer, members in grouped.branches() {
    total += match grouped.locks[customer] {
      some(rep) => count_to(rep, accounts, members)
      none => members.size - most_held(reps, accounts, members)
    }
  }

  total
}

// The most of a customer's accounts that one representative with capacity has today.
fn most_held(reps: [Rep], accounts: [Account], members: [Size]) -> Int {
  holdings(reps, accounts, members).values().max() else 0
}

// For each representative with capacity who has some of a customer's accounts today, how many.
pub fn holdings(reps: [Rep], accounts: [Account], members: [Size]) -> Map<Size, Int> {
  var counts = Map<Size, Int>()
  for at in members {
    if accounts[at].holder.rep() is some(rep) and reps[rep].capacity > 0 { counts.increment(rep) }
  }

  counts
}
