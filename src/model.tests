// A small sales force for the tests to generate, and a plain model of what a run should say about
// it. The model is written from README.md and NOTES.md, and calls none of the program's code.

type Figure = Decimal(4)

// Few values, so that ties and the edges of a band are common.
table Load | units: Int {
  zero     | 0
  least    | 1
  one      | 10_000
  two      | 20_000
  few      | 35_000
  many     | 100_000
}

table Width | hundredths: Int {
  exact     | 0
  usual     | 500
  odd       | 3333
  half      | 5000
  whole     | 10_000
}

type Seat = Size where it < 3
type Holder = nobody | departed | held(Seat) | locked(Seat)
type Chain = acme | zenith
data Spot { north: u8, east: u8 }
data Member { base: Spot, capacity: Load }
data Row { site: Spot, work: Load, customer: Chain?, holder: Holder }
type Rows = List<Row> where it.size <= 10

pub data Force { team: [Member; 3], rows: Rows, band: Width, cutoff: Load? }

const names: List<Text> = ["Ann", "Bob", "Cleo"]

fn figure(units: Int) -> Text { Figure.units(units).text().without_trailing_zeros() }

fn Spot.degrees(self) -> (F64, F64) { (F64(@north) / 4.0 - 10.0, F64(@east) / 4.0 - 10.0) }

fn Spot.cells(self) -> Text { "{@degrees().0},{@degrees().1}" }

// The haversine formula.
fn Spot.km_to(self, other: Spot) -> F64 {
  ((lat, lon), (other_lat, other_lon)) = (@degrees(), other.degrees())
  north = ((lat - other_lat).to_radians() / 2.0).sin()
  east = ((lon - other_lon).to_radians() / 2.0).sin()
  shrink = lat.to_radians().cos() * other_lat.to_radians().cos()
  2.0 * 6371.0088 * (north * north + shrink * east * east).sqrt().asin()
}

fn Row.today(self) -> Size? {
  if @holder is :held(seat) | :locked(seat) { seat } else { none }
}

// The `rep` cell.
fn Row.holder_name(self) -> Text {
  if @today() is some(seat) { names[seat] } else if @holder is :departed { "Dev" } else { "" }
}

// A generated chain is seldom both dormant and unlocked by chance.
pub fn Force.with_dormant_chains(take self) -> Force {
  for edit row in @rows {
    if row.customer is none { continue }
    row.work = :zero
    if row.holder is :locked(seat) { row.holder = :held(seat) }
  }

  self
}

// Nor is a generated list often one in which no move is forced.
pub fn Force.with_nothing_forced(take self) -> Force {
  able = [0, 1, 2].filter(seat => @team[seat].capacity is not :zero)
  if able.is_empty() { return self }
  for edit row in @rows {
    pick = row.customer.map(chain => Int(chain)) else row.today() else 0
    seat: Seat = able[pick % able.size]
    row.holder = if row.holder is :locked(_) { :locked(seat) } else { :held(seat) }
  }

  self
}

fn Force.percent(self) -> Text { figure(@band.hundredths * 100) }

pub fn Force.options(self) -> Text {
  "--band {@percent()}" + (@cutoff.map(cutoff => " --protect {figure(cutoff.units)}") else "")
}

pub fn Force.without_cutoff(take self) -> Force { Force { ..self, cutoff: none } }

// The file as its owner would have to edit it, if there were no --protect.
pub fn Force.locked_by_hand(self) -> Force {
  var by_hand = @without_cutoff()
  for at, edit row in by_hand.rows {
    if @is_protected(at) and row.holder is :held(seat) { row.holder = :locked(seat) }
  }

  by_hand
}

pub fn Force.reps_csv(self) -> Text {
  var text = "id,lat,lon,capacity\n"
  for seat, member in @team {
    text.add("{names[seat]},{member.base.cells()},{figure(member.capacity.units)}\n")
  }

  text
}

pub fn Force.accounts_csv(self) -> Text {
  var text = "id,lat,lon,workload,customer,rep,locked\n"
  for at, row in @rows {
    gap = [" ", "\u{a0}", " \t"][at % 3]
    inc = ["inc", "ınc", "İnc", "inc"][at % 4]
    customer = row.customer.map(chain => "{chain.name}{gap}{inc}") else ""
    text.add("a{at},{row.site.cells()},{figure(row.work.units)},")
    text.add("{if at % 2 == 0 { customer } else { customer.upper_ascii() }},{row.holder_name()},")
    text.add(if row.holder is :locked(_) { "yes\n" } else { "\n" })
  }

  text
}

fn Force.positions(self) -> List<Size> { List.filled_by(@rows.size, at => Size(at)) }

// The accounts of one account's customer, including itself.
fn Force.branches(self, at: Size) -> List<Size> {
  @positions().filter(other => {
    other == at or (@rows[at].customer is not none and @rows[at].customer == @rows[other].customer)
  })
}

fn Force.is_protected(self, at: Size) -> Bool {
  @cutoff is some(cutoff)
    and @rows[at].work.units >= cutoff.units
    and @rows[at].holder is :held(seat)
    and @team[seat].capacity is not :zero
}

fn Force.has_to_stay(self, at: Size) -> Bool { @rows[at].holder is :locked(_) or @is_protected(at) }

// Whether a locked or protected branch holds an account's customer to `seat`.
fn Force.is_locked_to(self, at: Size, seat: Size) -> Bool {
  @branches(at).any(other => @has_to_stay(other) and @rows[other].today() == seat)
}

// Why the input has to be refused, if it does, in words that the message has.
pub fn Force.refusal(self) -> Text? {
  if @team.all(member => member.capacity is :zero) { return "no representative has any capacity" }

  // The message is about the first branch that can't join the first one that has to stay.
  for at in @positions().filter(at => @has_to_stay(at)) {
    first = @branches(at).filter(other => @has_to_stay(other))[0]
    if @rows[first].today() == @rows[at].today() { continue }
    if @is_protected(first) or @is_protected(at) { return "would split a customer: a{first} is " }
    return "a{at} is locked to a different representative"
  }

  none
}

// Who may have an account: whoever its customer is locked to, or else anyone with capacity.
fn Force.seats_for(self, at: Size) -> List<Size> {
  seats: List<Size> = [0, 1, 2]
  locks = seats.filter(seat => @is_locked_to(at, seat))
  if locks.is_empty() { seats.filter(seat => @team[seat].capacity is not :zero) } else { locks }
}

// How many of an account's branches would change hands if they went to `seat`.
fn Force.moves_to(self, at: Size, seat: Size) -> Int {
  @branches(at).count(other => @rows[other].today() != seat)
}

// Tries each customer with everyone who may have it.
pub fn Force.fewest_moves(self) -> Int {
  @positions().filter(at => @branches(at)[0] == at).sum(at => {
    @seats_for(at).map(seat => @moves_to(at, seat)).min() else panic("someone has capacity")
  })
}

// A force, and who gets each of its accounts. The model takes that from --out.
pub type Outcome {
  force: Force,
  owners: List<Size>,
  usual_owners: List<Size>?,  // Those without a limit, if the limit ruled that plan out.
}

pub fn Outcome.of_saved(force: Force, saved: Str) -> Outcome {
  owners: List<Size> = saved.lines()[1..].map(line => {
    names.find(line.split(',').get(1) else "") else panic("{line} names nobody on the team")
  })

  Outcome { force, owners, usual_owners: none }
}

pub fn Outcome.in_place_of(take self, usual: Outcome) -> Outcome {
  Outcome { ..self, usual_owners: usual.owners }
}

pub fn Outcome.moved(self) -> List<Size> {
  @force.positions().filter(at => @force.rows[at].today() != @owners[at])
}

pub fn Outcome.keeps_the_rules(self) -> Bool {
  @owners.size == @force.rows.size and @force.positions().all(at => {
    owner = @owners[at]
    @force.branches(at).all(other => @owners[other] == owner)
      and [0, 1, 2].all(seat => seat == owner or not @force.is_locked_to(at, seat))
      and (@force.team[owner].capacity is not :zero or @force.is_locked_to(at, owner))
      and @keeps_the_dormant_rule(at)
  })
}

// The model has no handicaps, so it accepts any base that beats every holder's by the margin.
fn Outcome.keeps_the_dormant_rule(self, at: Size) -> Bool {
  (branches, owner) = (@force.branches(at), @owners[at])
  if @work(branches) > 0 or @force.is_locked_to(at, owner) { return true }

  km = [0, 1, 2].map(seat => branches.sum(other => @km(other, seat)) / F64(branches.size))
  held = [0, 1, 2].map(seat => branches.count(other => @force.rows[other].today() == seat))
  holders = [0, 1, 2].filter(seat => held[seat] > 0 and @force.team[seat].capacity is not :zero)
  if @usual_owners is some(usual) {
    if holders.is_empty() { return owner == usual[at] }
    largest = holders.filter(seat => holders.all(other => held[seat] >= held[other]))
    return largest.first_where(seat => largest.all(other => km[seat] < km[other] + 1e-6)) == owner
  }

  margin_km = @margin_km()
  if holders.all(seat => km[owner] + margin_km <= km[seat]) { return true }

  tied = holders.filter(seat => holders.all(other => km[seat] < km[other] + margin_km))
  tied.has(owner) and tied.all(seat => (held[seat], -seat) <= (held[owner], -owner))
}

// 2% of the average distance from an account to its nearest base, which counts as at least a meter.
fn Outcome.margin_km(self) -> F64 {
  total_km = @force.positions().sum(at => min(@km(at, 0), min(@km(at, 1), @km(at, 2))))
  0.02 * max(total_km / F64(@owners.size), 0.001)
}

fn Outcome.territory(self, seat: Size) -> List<Size> {
  @force.positions().filter(at => @owners[at] == seat)
}

fn Outcome.work(self, accounts: [Size]) -> Int { accounts.sum(at => @force.rows[at].work.units) }

fn Outcome.load(self, seat: Size) -> Int { @work(@territory(seat)) }

// A share, as a numerator and a denominator.
fn Outcome.share(self, seat: Size) -> (Int, Int) {
  (
    @work(@force.positions()) * @force.team[seat].capacity.units,
    @force.team.sum(member => member.capacity.units),
  )
}

fn Outcome.outside(self) -> List<Size> {
  List.filled_by(3, seat => Size(seat)).filter(seat => {
    (share, scale) = @share(seat)
    (@load(seat) * scale - share).abs() * 10_000 > share * @force.band.hundredths
  })
}

// The least and the most work that's within the band.
fn Outcome.allowed(self, seat: Size) -> (Int, Int) {
  (share, scale) = @share(seat)
  (
    (share * (10_000 - @force.band.hundredths)).ceil_div(scale * 10_000),
    share * (10_000 + @force.band.hundredths) / (scale * 10_000),
  )
}

// The total of "Outside by".
pub fn Outcome.total_outside(self) -> Int {
  @outside().sum(seat => max(@allowed(seat).0 - @load(seat), @load(seat) - @allowed(seat).1))
}

// Today's plan, if no move is forced.
pub fn Outcome.of_today(force: Force) -> Outcome {
  owners: List<Size> = force.rows.map(row => row.today() else panic("no move is forced"))
  Outcome { force, owners, usual_owners: none }
}

pub fn Outcome.exit_code(self) -> Int {
  if @outside().is_empty() { 0 } else { 1 }
}

fn Outcome.km(self, at: Size, seat: Size) -> F64 {
  @force.team[seat].base.km_to(@force.rows[at].site)
}

// In the lines below, ~N stands for N rounded to one decimal, and * for any one word.
pub fn Outcome.saved_lines(self) -> List<Text> {
  ["id rep previous_rep km"] + @force.positions().map(at => {
    "a{at} {names[@owners[at]]} {@force.rows[at].holder_name()} ~{@km(at, @owners[at])}"
  })
}

pub fn Outcome.report_lines(self) -> List<Text> {
  sections = [@summary(), @territories(), @listing(), @travel(), @changes(), @imbalance()]
  sections.join([""])
}

pub fn Outcome.limited_report_lines(self, limit: Int, usual: Outcome) -> List<Text> {
  costs: List<Text> = [
    "Limit on moves: {limit} ({@force.fewest_moves()} forced)",
    "Moves Reps outside the band Average km, by workload",
    "With the limit {@costs()}",
    "Without it {usual.costs()}",
  ]
  sections = [
    @summary(),
    @territories(),
    @listing(),
    @travel(),
    costs,
    @gains(),
    @changes(),
    @imbalance(),
  ]
  sections.join([""])
}

fn Outcome.costs(self) -> Text {
  "{@moved().size} {@outside().size} {@average(@force.positions(), @owners)}"
}

fn Outcome.gains(self) -> List<Text> {
  var lines: List<Text> = [
    "Gains and losses",
    "Rep Workload today Accounts in Work in Accounts out Work out",
  ]
  for seat, name in names {
    today = @force.positions().filter(at => @force.rows[at].today() == seat)
    gained = @territory(seat).filter(at => not today.has(at))
    lost = today.filter(at => @owners[at] != seat)
    flows = "{gained.size} {figure(@work(gained))} {lost.size} {figure(@work(lost))}"
    lines.push("{name} {figure(@work(today))} {flows}")
  }

  lines
}

fn Outcome.summary(self) -> List<Text> {
  (percent, outside) = (@force.percent(), @outside().size)
  locked = @force.rows.count(row => row.holder is :locked(_))
  count = @force.positions().count(at => @force.is_protected(at))
  protected = if @force.cutoff is none { "" } else { ", {count} protected" }
  over = [0, 1, 2].count(seat => @load(seat) > @force.team[seat].capacity.units)
  var lines: List<Text> = [
    match outside {
      0 => "Balanced: every workload is within {percent}% of its share."
      1 => "NOT balanced: 1 workload is more than {percent}% off share."
      else => "NOT balanced: {outside} workloads are more than {percent}% off share."
    },
    "{@force.rows.size.with_noun("account")} ({locked} locked{protected}), 3 representatives.",
  ]
  if over == 1 {
    lines.push("Warning: 1 representative has more work than capacity.")
  }

  if over > 1 {
    lines.push("Warning: {over} representatives have more work than capacity.")
  }

  lines
}

fn Outcome.territories(self) -> List<Text> {
  var lines: List<Text> = [
    "Territories",
    "Rep Accounts Capacity Workload Off share Handicap km Travel km",
  ]
  for seat, member in @force.team {
    (accounts, (share, scale)) = (@territory(seat), @share(seat))
    off = if share == 0 { "-" } else { "~{100.0 * F64(@load(seat) * scale - share) / F64(share)}" }
    amounts = "{figure(member.capacity.units)} {figure(@load(seat))}"
    lines.push(
      "{names[seat]} {accounts.size} {amounts} {off} * ~{accounts.sum(at => @km(at, seat))}"
    )
  }

  lines
}

fn Outcome.listing(self) -> List<Text> {
  List.filled_by(3, seat => {
    ids = @territory(seat).map(at => "a{at}")
    "{names[seat]}: {if ids.is_empty() { "no accounts" } else { ids.join(", ") }}"
  })
}

fn Outcome.travel(self) -> List<Text> {
  covered = @force.positions().filter(at => @force.rows[at].today() is not none)
  today = @force.positions().map(at => @force.rows[at].today() else @owners[at])
  var lines: List<Text> = ["Travel", "Accounts Total km Average km, by workload"]
  if covered.size > 0 { lines.push("Today {@trips(covered, today)}") }
  if 0 < covered.size < @owners.size {
    lines.push("Planned, same accounts {@trips(covered, @owners)}")
  }

  lines + ["Planned {@trips(@force.positions(), @owners)}"]
}

fn Outcome.trips(self, accounts: [Size], seats: [Size]) -> Text {
  "{accounts.size} ~{accounts.sum(at => @km(at, seats[at]))} {@average(accounts, seats)}"
}

fn Outcome.average(self, accounts: [Size], seats: [Size]) -> Text {
  weighted_km = accounts.sum(at => F64(@work([at])) * @km(at, seats[at]))
  if @work(accounts) == 0 { "-" } else { "~{weighted_km / F64(@work(accounts))}" }
}

fn Outcome.changes(self) -> List<Text> {
  moved = @moved()
  var lines: List<Text> = ["Accounts that change hands: {moved.size}"]
  if moved.size > 0 { lines.push("Account From To Workload") }
  lines + moved.map(at => {
    from: Text = match @force.rows[at].holder {
      :nobody => "(nobody)"
      :departed => "Dev (departed)"
      :held(seat) | :locked(seat) => names[seat]
    }

    "a{at} {from} {names[@owners[at]]} {figure(@work([at]))}"
  })
}

fn Outcome.imbalance(self) -> List<Text> {
  if @outside().is_empty() { return ["Imbalance that remains: none"] }
  var lines: List<Text> = [
    "Imbalance that remains",
    "Rep Workload Locked Largest customer Allowed Outside by",
  ]
  for seat in @outside() {
    (load, (share, scale)) = (@load(seat), @share(seat))
    locked = @work(@territory(seat).filter(at => @force.has_to_stay(at)))
    largest = @territory(seat).map(at => @work(@force.branches(at))).max() else 0
    (low, high) = @allowed(seat)
    allowed = if low > high { "too narrow" } else { "{figure(low)} to {figure(high)}" }
    miss = if load * scale < share {
      "{figure(low - load)} under"
    } else {
      "{figure(load - high)} over"
    }

    lines.push("{names[seat]} {figure(load)} {figure(locked)} {figure(largest)} {allowed} {miss}")
  }

  lines
}

// Compares a line with the model's, word by word.
pub fn agrees(line: Str, expected: Str) -> Bool {
  (words, wanted) = (line.words().list(), expected.words().list())
  words.size == wanted.size
    and List
      .filled_by(words.size, at => {
        exact =
          wanted[at].strip_prefix("~") else return wanted[at] == "*" or wanted[at] == words[at]
        words[at].trim_suffix("%").to_float() is some(shown)
          and exact.to_float() is some(value)
          and (shown - value).abs() <= 0.050001
      })
      .all(is_same => is_same)
}
