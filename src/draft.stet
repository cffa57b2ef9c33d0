// A plan that's being changed one customer at a time, with running totals. It remembers the best
// state that it has been in within the limit on moves.
import random
import ./balance { Band, Quota }
import ./costs { Costs }
import ./customers { Customers }
import ./plan { Plan }

// What a customer costs in moves. Only those beyond the forced ones count here.
type Ties {
  home: Size,                 // Who can have it with no more than the forced moves.
  held: Int,                  // How many of its accounts they have today.
  others: List<(Size, Int)>,  // The same for its other holders.
}

// Both are totals for the whole team.
pub data Score { outside_by: Int, travel: F64 }

pub type Draft {
  pub readonly costs: read Costs,
  pub readonly movable: List<Size>,  // The customers that have work, and aren't pinned.
  pub readonly rep_of: List<Size>,
  pub readonly loads: List<Int>,
  pub readonly spare_moves: Int,  // Below 0 if the draft is over the limit.
  pub readonly best: List<Size>,
  bands: List<Band>,
  ties: List<Ties>,
  score: Score,
  pub readonly best_score: Score,
  changed: Groups,     // The customers that have moved since the best state.
  guests: Groups,      // For each representative, the customers that are new to them.
  all_guests: Groups,  // The same, in one group.
}

// Starts with only the forced moves. A customer that nobody can keep goes where it does in `usual`.
pub fn Draft.new(
  usual: Plan,
  grouped: Customers,
  costs: Costs,
  quotas: [Quota],
  spare_moves: Int,
) -> Draft {
  var ties = List<Ties>(), movable = List<Size>()
  for customer, members in grouped.branches() {
    held = customers.holdings(usual.reps, usual.accounts, members)
    home = grouped.locks[customer]
      else held.keys().min_by(rep => (-held[rep], costs.km_from(rep, customer)))
      else usual.rep_of[members[0]]
    others = held.filter_map((rep, count) => if rep == home { none } else { (rep, count) })
    ties.push(Ties { home, held: held.get(home) else 0, others })
    if grouped.locks[customer] is none and costs.work[customer] > 0 { movable.push(customer) }
  }

  homes = ties.map(each_ties => each_ties.home)
  loads = costs.loads(homes)
  score = Score {
    outside_by: balance.outside_by(quotas, loads),
    travel: movable.sum(customer => costs.travel(homes[customer], customer)),
  }

  var draft = Draft {
    costs,
    movable,
    rep_of: homes,
    loads,
    spare_moves,
    best: homes,
    bands: quotas.map(quota => quota.band),
    ties,
    score,
    best_score: score,
    changed: Groups.new(1, homes.size),
    guests: Groups.new(quotas.size, homes.size),
    all_guests: Groups.new(1, homes.size),
  }

  for customer in movable { draft.note_guest(customer) }
  draft
}

pub fn Draft.home(self, customer: Size) -> Size { @ties[customer].home }

// How far someone would be outside the band with `extra` more work.
pub fn Draft.outside_by(self, rep: Size, extra: Int = 0) -> Int {
  @bands[rep].miss(@loads[rep] + extra)
}

// How many more accounts would change hands if a customer went to `taker`.
pub fn Draft.extra_moves(self, customer: Size, taker: Size) -> Int {
  @held_by(@rep_of[customer], customer) - @held_by(taker, customer)
}

pub fn Draft.extra_travel(self, customer: Size, taker: Size) -> F64 {
  @costs.travel(taker, customer) - @costs.travel(@rep_of[customer], customer)
}

fn Draft.held_by(self, rep: Size, customer: Size) -> Int {
  ties = @ties[customer]
  if rep == ties.home { return ties.held }
  for (holder, count) in ties.others {
    if holder == rep { return count }
  }

  0
}

pub fn Draft.any_guest(self, edit rng: random.Rng) -> Size? { @all_guests.pick(0, edit rng) }

pub fn Draft.guest_of(self, rep: Size, edit rng: random.Rng) -> Size? {
  @guests.pick(rep, edit rng)
}

pub fn Draft.hand_over(edit self, customer: Size, taker: Size) {
  (giver, work) = (@rep_of[customer], @costs.work[customer])
  if giver == taker { return }
  @score.outside_by += @outside_by(giver, -work) - @outside_by(giver)
  @score.outside_by += @outside_by(taker, work) - @outside_by(taker)
  @score.travel += @extra_travel(customer, taker)
  @spare_moves -= @extra_moves(customer, taker)
  @loads[giver] -= work
  @loads[taker] += work
  @rep_of[customer] = taker
  @changed.add(0, customer)
  @guests.remove(giver, customer)
  @all_guests.remove(0, customer)
  @note_guest(customer)
}

// Hands these customers over for good, and forgets any better state.
pub fn Draft.pin(edit self, pins: [Size?]) {
  for customer in copy @movable {
    rep = pins[customer] else continue
    @hand_over(customer, rep)
    @guests.remove(rep, customer)
    @all_guests.remove(0, customer)
  }

  @movable.retain(customer => pins[customer] is none)
  @keep()
}

fn Draft.note_guest(edit self, customer: Size) {
  rep = @rep_of[customer]
  if rep == @home(customer) and @ties[customer].held > 0 { return }
  @guests.add(rep, customer)
  @all_guests.add(0, customer)
}

// The limit comes first, then balance, and then travel.
pub fn Draft.keep_if_best(edit self) {
  if @spare_moves < 0 { return }
  if (@score.outside_by, @score.travel) < (@best_score.outside_by, @best_score.travel) { @keep() }
}

fn Draft.keep(edit self) {
  @best_score = @score
  while @changed.lists[0].last() is some(customer) {
    @best[customer] = @rep_of[customer]
    @changed.remove(0, customer)
  }
}

pub fn Draft.return_to_best(edit self) {
  for customer in copy @changed.lists[0] { @hand_over(customer, @best[customer]) }
}

// Lists of customers, with each in at most one. Every operation takes constant time.
type Groups { lists: List<List<Size>>, positions: List<Size?> }

fn Groups.new(count: Size, customer_count: Size) -> Groups {
  Groups { lists: List.filled(count, List<Size>()), positions: List.filled(customer_count, none) }
}

fn Groups.add(edit self, group: Size, customer: Size) {
  if @positions[customer] is not none { return }
  @positions[customer] = @lists[group].size
  @lists[group].push(customer)
}

fn Groups.remove(edit self, group: Size, customer: Size) {
  at = @positions[customer].take() else return
  _ = @lists[group].swap_remove(at)
  if @lists[group].get(at) is some(moved) { @positions[moved] = at }
}

fn Groups.pick(self, group: Size, edit rng: random.Rng) -> Size? { rng.choice(@lists[group]) }
