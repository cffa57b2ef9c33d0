// Describes a plan for the people who have to approve it.
import printf
import unicode
import ./balance { Tolerance, Verdict }
import ./moves { Comparison }
import ./plan { Plan }
import ./roster { Quantity }

pub fn describe(
  plan: Plan,
  handicaps: [F64?],
  verdict: Verdict,
  tolerance: Tolerance,
  comparison: Comparison?,
  is_protecting: Bool,
) -> Text {
  proved require verdict.describes(plan, tolerance)

  // The report calls a plan balanced exactly when it is.
  claim if balance.is_balanced(plan, tolerance) {
    result.starts_with("Balanced")
  } else {
    result.starts_with("NOT balanced")
  }

  // It has each of these tables whole. What's in their rows is claimed where those are made.
  claim result.contains(figures(territory_rows(plan, handicaps, verdict)))
  claim plan.changes().is_empty() or result.contains(change_table(change_rows(plan)))
  claim verdict.is_balanced() or result.contains(figures(imbalance_rows(plan, verdict)))
  claim comparison is none or result.contains(figures(gain_rows(plan)))

  [
    headline(verdict, tolerance) + summary(plan, verdict, is_protecting),
    "Territories\n{figures(territory_rows(plan, handicaps, verdict))}",
    listing(plan),
    travel(plan) + limit_tables(plan, tolerance, comparison),
    changes(plan),
    imbalance(plan, verdict),
  ].join("\n")
}

fn headline(verdict: Verdict, tolerance: Tolerance) -> Text {
  claim result.starts_with(if verdict.is_balanced() { "Balanced" } else { "NOT balanced" })

  percent = "{tolerance.text().without_trailing_zeros()}%"
  if verdict.is_balanced() {
    "Balanced: every workload is within {percent} of its share.\n"
  } else {
    workloads = verdict.outside.size.with_noun("workload is", "workloads are")
    "NOT balanced: {workloads} more than {percent} off share.\n"
  }
}

fn summary(plan: Plan, verdict: Verdict, is_protecting: Bool) -> Text {
  locked = plan.accounts.count(account => account.holder is :locked(_))
  var text = "{plan.accounts.size.with_noun("account", "accounts")} ({locked} locked"
  if is_protecting {
    text.add(", {plan.accounts.count(account => account.holder is :protected(_))} protected")
  }

  text.add("), {plan.reps.size.with_noun("representative", "representatives")}.\n")

  var overloaded = 0
  for at, rep in plan.reps { overloaded += Int(verdict.loads[at] > rep.capacity.units) }
  if overloaded > 0 {
    who = overloaded.with_noun("representative has", "representatives have")
    text.add("Warning: {who} more work than capacity.\n")
  }

  text
}

fn territory_rows(plan: Plan, handicaps: [F64?], verdict: Verdict) -> List<List<Text>> {
  // Below the header, each representative has a row with their own workload.
  claim result.size == plan.reps.size + 1
  claim every at, rep in plan.reps {
    row = result[at + 1]
    row.size == 7
      and at < verdict.loads.size
      and row[0] == rep.id
      and row[3] == amount(verdict.loads[at])
  }

  var rows: List<List<Text>> = [
    ["Rep", "Accounts", "Capacity", "Workload", "Off share", "Handicap km", "Travel km"],
  ]
  members = plan.territories()
  for at, rep in plan.reps {
    load = verdict.loads[at]
    share = verdict.quotas[at].share
    rows.push([
      rep.id,
      "{members[at].size}",
      amount(rep.capacity.units),
      amount(load),
      if share > 0.0 { "{signed(100.0 * (F64(load) - share) / share)}%" } else { "-" },
      handicaps[at].map(handicap => signed(handicap)) else "-",
      km(trips(plan, members[at], account => plan.rep_of[account]).total_km),
    ])
  }

  rows
}

// A line for each representative, with the ids of their accounts.
fn listing(plan: Plan) -> Text {
  var text = ""
  for at, members in plan.territories() {
    ids = members.map(account => plan.accounts[account].id)
    line = "{plan.reps[at].id}: {if ids.is_empty() { "no accounts" } else { ids.join(", ") }}"
    text.add("{printf.replace_control_chars(line)}\n")
  }

  text
}

// One trip from a base to each of some accounts. The average is weighted by workload.
type Trips { total_km: F64, average_km: F64? }

fn trips(plan: Plan, accounts: [Size], rep_of: fn(Size) -> Size) -> Trips {
  var total_km = 0.0, weighted_km = 0.0, work = 0.0
  for at in accounts {
    account = plan.accounts[at]
    distance = plan.reps[rep_of(at)].base.km_to(account.place)
    total_km += distance
    weighted_km += distance * F64(account.workload.units)
    work += F64(account.workload.units)
  }

  Trips { total_km, average_km: if work > 0.0 { weighted_km / work } else { none } }
}

fn travel(plan: Plan) -> Text {
  everything = List.filled_by(plan.accounts.size, i => Size(i))
  covered = everything.filter(i => plan.accounts[i].holder.rep() is not none)
  var rows: List<List<Text>> = [["", "Accounts", "Total km", "Average km, by workload"]]
  if not covered.is_empty() {
    rows.push(travel_row("Today", plan, covered, i => {
      plan.accounts[i].holder.rep() else panic("a covered account has a representative")
    }))

    // Without this row, accounts that nobody covers today would make the plan look worse.
    if covered.size < everything.size {
      rows.push(travel_row("Planned, same accounts", plan, covered, i => plan.rep_of[i]))
    }
  }

  rows.push(travel_row("Planned", plan, everything, i => plan.rep_of[i]))
  "Travel\n{figures(rows)}"
}

fn travel_row(title: Str, plan: Plan, accounts: [Size], rep_of: fn(Size) -> Size) -> List<Text> {
  total = trips(plan, accounts, rep_of)
  [
    title,
    "{accounts.size}",
    km(total.total_km),
    total.average_km.map(each_km => km(each_km)) else "-",
  ]
}

// What a limit costs, and whom the plan touches.
fn limit_tables(plan: Plan, tolerance: Tolerance, comparison: Comparison?) -> Text {
  claim comparison is none or result.contains(figures(gain_rows(plan)))

  Comparison { limit, forced, usual } = comparison else return ""
  costs = figures([
    ["", "Moves", "Reps outside the band", "Average km, by workload"],
    cost_row("With the limit", plan, tolerance),
    cost_row("Without it", usual, tolerance),
  ])

  "\nLimit on moves: {limit.digits(plan.accounts.size)} ({forced} forced)\n{costs}"
    + "\nGains and losses\n{figures(gain_rows(plan))}"
}

fn cost_row(title: Str, plan: Plan, tolerance: Tolerance) -> List<Text> {
  everything = List.filled_by(plan.accounts.size, i => Size(i))
  [
    title,
    "{plan.changes().size}",
    "{balance.judge(plan, tolerance).outside.size}",
    trips(plan, everything, i => plan.rep_of[i]).average_km.map(each_km => km(each_km)) else "-",
  ]
}

// What a plan changes for one representative.
type Turnover {
  work_today: Int = 0,
  accounts_in: Int = 0,
  work_in: Int = 0,
  accounts_out: Int = 0,
  work_out: Int = 0,
}

fn turnovers(plan: Plan) -> List<Turnover> {
  // Today's workload, plus the work in, less the work out, is the planned workload.
  claim result.size == plan.reps.size
  claim every rep, turnover in result {
    turnover.work_today + turnover.work_in - turnover.work_out == balance.load_of(plan, rep)
  }

  // Today's workload and the work in are those of the right accounts, and so the work out is too.
  claim every rep, turnover in result {
    turnover.work_today == range_list(0, plan.accounts.size).sum(i => {
      if plan.accounts[i].holder.rep() == rep { plan.accounts[i].workload.units } else { 0 }
    })
  }

  claim every rep, turnover in result {
    turnover.work_in == range_list(0, plan.accounts.size).sum(i => {
      is_new = plan.rep_of[i] == rep and plan.accounts[i].holder.rep() != rep
      if is_new { plan.accounts[i].workload.units } else { 0 }
    })
  }

  var totals = List.filled(plan.reps.size, Turnover {})
  for at, account in plan.accounts {
    (after, work) = (plan.rep_of[at], account.workload.units)
    if account.holder.rep() is some(before) {
      totals[before].work_today += work
      if before == after { continue }
      totals[before].accounts_out += 1
      totals[before].work_out += work
    }

    totals[after].accounts_in += 1
    totals[after].work_in += work
  }

  totals
}

fn gain_rows(plan: Plan) -> List<List<Text>> {
  // Below the header, each representative has a row with their own turnover.
  claim result.size == plan.reps.size + 1
  claim every at, turnover in turnovers(plan) {
    row = result[at + 1]
    row.size == 6
      and row[0] == plan.reps[at].id
      and row[1] == amount(turnover.work_today)
      and row[3] == amount(turnover.work_in)
      and row[5] == amount(turnover.work_out)
  }

  var rows: List<List<Text>> = [
    ["Rep", "Workload today", "Accounts in", "Work in", "Accounts out", "Work out"],
  ]
  for at, turnover in turnovers(plan) {
    rows.push([
      plan.reps[at].id,
      amount(turnover.work_today),
      "{turnover.accounts_in}",
      amount(turnover.work_in),
      "{turnover.accounts_out}",
      amount(turnover.work_out),
    ])
  }

  rows
}

fn changes(plan: Plan) -> Text {
  count = plan.changes().size
  title = "Accounts that change hands: {count}\n"
  if count == 0 { title } else { title + change_table(change_rows(plan)) }
}

fn change_table(rows: [List<Text>]) -> Text {
  unicode.format_table(rows, [:left, :left, :left, :right])
}

fn change_rows(plan: Plan) -> List<List<Text>> {
  // Below the header, each account that changes hands has a row, which says who gets it.
  claim result.size == plan.changes().size + 1
  claim every count, at in plan.changes() {
    row = result[count + 1]
    row.size == 4 and row[0] == plan.accounts[at].id and row[2] == plan.reps[plan.rep_of[at]].id
  }

  var rows: List<List<Text>> = [["Account", "From", "To", "Workload"]]
  for at in plan.changes() {
    account = plan.accounts[at]
    from: Text = match account.holder {
      :nobody => "(nobody)"
      :departed(name) => "{name} (departed)"
      :held(rep) | :locked(rep) | :protected(rep) => plan.reps[rep].id
    }

    rows.push([account.id, from, plan.reps[plan.rep_of[at]].id, amount(account.workload.units)])
  }

  rows
}

fn imbalance(plan: Plan, verdict: Verdict) -> Text {
  if verdict.is_balanced() { return "Imbalance that remains: none\n" }
  "Imbalance that remains\n{figures(imbalance_rows(plan, verdict))}"
}

fn imbalance_rows(plan: Plan, verdict: Verdict) -> List<List<Text>> {
  // Below the header, everyone who is outside the band has a row with their own workload.
  claim result.size == verdict.outside.size + 1
  claim every count, rep in verdict.outside {
    row = result[count + 1]
    row.size == 6
      and rep < plan.reps.size
      and rep < verdict.loads.size
      and row[0] == plan.reps[rep].id
      and row[1] == amount(verdict.loads[rep])
  }

  // Locks and large customers are the usual causes.
  var locked = List.filled(plan.reps.size, 0), largest = List.filled(plan.reps.size, 0)
  var by_customer = Map<Text, Int>()
  for at, account in plan.accounts {
    rep = plan.rep_of[at]
    var work = account.workload.units
    if account.holder.lock() is not none { locked[rep] += work }
    if account.customer is some(name) {
      work += by_customer.get(name) else 0
      by_customer[name] = work
    }

    largest[rep] = max(largest[rep], work)
  }

  var rows: List<List<Text>> = [
    ["Rep", "Workload", "Locked", "Largest customer", "Allowed", "Outside by"],
  ]
  for rep in verdict.outside {
    band = verdict.quotas[rep].band
    load = verdict.loads[rep]
    rows.push([
      plan.reps[rep].id,
      amount(load),
      amount(locked[rep]),
      amount(largest[rep]),
      if band.low <= band.high {
        "{amount(band.low)} to {amount(band.high)}"
      } else {
        "too narrow"
      },
      "{amount(band.miss(load))} {if load < band.low { "under" } else { "over" }}",
    ])
  }

  rows
}

// Lines up a table that has a name and then numbers in each row.
fn figures(rows: [List<Text>]) -> Text {
  unicode.format_table(rows, List.filled_by(rows[0].size, i => if i == 0 {
    unicode.Align.left
  } else {
    :right
  }))
}

fn amount(units: Int) -> Text { Quantity.units(units).text().without_trailing_zeros() }

fn km(distance: F64) -> Text { distance.to_fixed(1) }

fn signed(number: F64) -> Text {
  digits = number.abs().to_fixed(1)
  if digits == "0.0" { digits } else if number < 0.0 { "-{digits}" } else { "+{digits}" }
}
