// Describes a plan for the people who have to approve it.
import printf
import unicode
import ./balance { Tolerance, Verdict }
import ./plan { Plan }
import ./roster { Quantity }

pub fn describe(plan: Plan, handicaps: [F64?], verdict: Verdict, tolerance: Tolerance) -> Text {
  [
    summary(plan, verdict, tolerance),
    territories(plan, handicaps, verdict),
    travel(plan),
    changes(plan),
    imbalance(plan, verdict),
  ].join("\n")
}

fn summary(plan: Plan, verdict: Verdict, tolerance: Tolerance) -> Text {
  percent = "{tolerance.text().without_trailing_zeros()}%"
  var text = if verdict.is_balanced() {
    "Balanced: every workload is within {percent} of its share.\n"
  } else {
    workloads = verdict.outside.size.with_noun("workload is", "workloads are")
    "NOT balanced: {workloads} more than {percent} off share.\n"
  }

  locked = plan.accounts.count(account => account.holder is :locked(_))
  text.add("{plan.accounts.size.with_noun("account", "accounts")} ({locked} locked), ")
  text.add("{plan.reps.size.with_noun("representative", "representatives")}.\n")

  var overloaded = 0
  for at, rep in plan.reps { overloaded += Int(verdict.loads[at] > rep.capacity.units) }
  if overloaded > 0 {
    who = overloaded.with_noun("representative has", "representatives have")
    text.add("Warning: {who} more work than capacity.\n")
  }

  text
}

fn territories(plan: Plan, handicaps: [F64?], verdict: Verdict) -> Text {
  var members = List.filled(plan.reps.size, List<Size>())
  for account, rep in plan.rep_of { members[rep].push(account) }

  var rows: List<List<Text>> = [
    ["Rep", "Accounts", "Capacity", "Workload", "Off share", "Handicap km", "Travel km"],
  ]
  var listing = ""
  for at, rep in plan.reps {
    load = verdict.loads[at]
    share = verdict.quotas[at].share
    rows.push([
      rep.id,
      "{members[at].size}",
      amount(rep.capacity.units),
      amount(load),
      if share > 0.0 { "{signed(100.0 * (F64(load) - share) / share)}%" } else { "-" },
      handicaps[at].map(handicap => signed(handicap)) else "-",
      km(trips(plan, members[at], account => plan.rep_of[account]).total_km),
    ])

    ids = members[at].map(account => plan.accounts[account].id)
    line = "{rep.id}: {if ids.is_empty() { "no accounts" } else { ids.join(", ") }}"
    listing.add("{printf.replace_control_chars(line)}\n")
  }

  "Territories\n{figures(rows)}\n{listing}"
}

// One trip from a base to each of some accounts. The average is weighted by workload.
type Trips { total_km: F64, average_km: F64? }

fn trips(plan: Plan, accounts: [Size], rep_of: fn(Size) -> Size) -> Trips {
  var total_km = 0.0, weighted_km = 0.0, work = 0.0
  for at in accounts {
    account = plan.accounts[at]
    distance = plan.reps[rep_of(at)].base.km_to(account.place)
    total_km += distance
    weighted_km += distance * F64(account.workload.units)
    work += F64(account.workload.units)
  }

  Trips { total_km, average_km: if work > 0.0 { weighted_km / work } else { none } }
}

fn travel(plan: Plan) -> Text {
  everything = List.filled_by(plan.accounts.size, i => Size(i))
  covered = everything.filter(i => plan.accounts[i].holder.rep() is not none)
  var rows: List<List<Text>> = [["", "Accounts", "Total km", "Average km, by workload"]]
  if not covered.is_empty() {
    rows.push(travel_row("Today", plan, covered, i => {
      plan.accounts[i].holder.rep() else panic("a covered account has a representative")
    }))

    // Without this row, accounts that nobody covers today would make the plan look worse.
    if covered.size < everything.size {
      rows.push(travel_row("Planned, same accounts", plan, covered, i => plan.rep_of[i]))
    }
  }

  rows.push(travel_row("Planned", plan, everything, i => plan.rep_of[i]))
  "Travel\n{figures(rows)}"
}

fn travel_row(title: Str, plan: Plan, accounts: [Size], rep_of: fn(Size) -> Size) -> List<Text> {
  total = trips(plan, accounts, rep_of)
  [
    title,
    "{accounts.size}",
    km(total.total_km),
    total.average_km.map(each_km => km(each_km)) else "-",
  ]
}

fn changes(plan: Plan) -> Text {
  moved = plan.changes()
  title = "Accounts that change hands: {moved.size}\n"
  if moved.is_empty() { return title }

  var rows: List<List<Text>> = [["Account", "From", "To", "Workload"]]
  for at in moved {
    account = plan.accounts[at]
    from: Text = match account.holder {
      :nobody => "(nobody)"
      :departed(name) => "{name} (departed)"
      :held(rep) | :locked(rep) => plan.reps[rep].id
    }

    rows.push([account.id, from, plan.reps[plan.rep_of[at]].id, amount(account.workload.units)])
  }

  title + unicode.format_table(rows, [:left, :left, :left, :right])
}

fn imbalance(plan: Plan, verdict: Verdict) -> Text {
  if verdict.is_balanced() { return "Imbalance that remains: none\n" }

  // Locks and large customers are the usual causes.
  var locked = List.filled(plan.reps.size, 0), largest = List.filled(plan.reps.size, 0)
  var by_customer = Map<Text, Int>()
  for at, account in plan.accounts {
    rep = plan.rep_of[at]
    var work = account.workload.units
    if account.holder is :locked(_) { locked[rep] += work }
    if account.customer is some(name) {
      work += by_customer.get(name) else 0
      by_customer[name] = work
    }

    largest[rep] = max(largest[rep], work)
  }

  var rows: List<List<Text>> = [
    ["Rep", "Workload", "Locked", "Largest customer", "Allowed", "Outside by"],
  ]
  for rep in verdict.outside {
    band = verdict.quotas[rep].band
    load = verdict.loads[rep]
    rows.push([
      plan.reps[rep].id,
      amount(load),
      amount(locked[rep]),
      amount(largest[rep]),
      if band.low <= band.high {
        "{amount(band.low)} to {amount(band.high)}"
      } else {
        "too narrow"
      },
      "{amount(band.miss(load))} {if load < band.low { "under" } else { "over" }}",
    ])
  }

  "Imbalance that remains\n{figures(rows)}"
}

// Lines up a table that has a name and then numbers in each row.
fn figures(rows: [List<Text>]) -> Text {
  unicode.format_table(rows, List.filled_by(rows[0].size, i => if i == 0 {
    unicode.Align.left
  } else {
    :right
  }))
}

fn amount(units: Int) -> Text { Quantity.units(units).text().without_trailing_zeros() }

fn km(distance: F64) -> Text { distance.to_fixed(1) }

fn signed(number: F64) -> Text {
  digits = number.abs().to_fixed(1)
  if digits == "0.0" { digits } else if number < 0.0 { "-{digits}" } else { "+{digits}" }
}
