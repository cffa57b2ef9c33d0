// Mends a rounded plan by moving and swapping customers between territories. `improve` has the
// stages in order.
//
// Each representative has a price, in km, for every unit of work outside their goal. A trade is
// made if it lowers travel plus those charges.
import random
import ./costs { Costs }
import ./goals { Goals }
import ./packing

// How many territories each one trades with, and how many customers each side offers.
const neighbor_count = 12
const offer_count = 24

// The most trades that two territories make before they look through all their customers again.
const longest_run = 1024

// A price rises by a random fraction up to this, so that neighbors don't stay in a stalemate.
const most_price_growth = 0.6

// Bargaining ends after this many rounds with no better plan, or `max_rounds` in all.
const patience = 200
const max_rounds = 2000

// Takes a representative for each customer, and returns a better choice if it finds one.
pub fn improve(costs: Costs, goals: Goals, handicaps: [F64], rounded: [Size]) -> List<Size> {
  if goals.movable.is_empty() { return rounded }
  neighbors = find_neighbors(costs, goals, handicaps, rounded)

  // 1. Trades between neighbors are quick to find, and mend most plans.
  var state = bargain(costs, goals, handicaps, rounded, neighbors)

  // 2. A whole region can be too full or too empty, and then its neighbors are no help.
  state.relieve_where_worthwhile()

  // 3. A distant trade can cost more travel than the imbalance that it mends is worth. But it's
  // worth any travel to leave no imbalance at all.
  state.relieve_all_or_none()

  // 4. A short list's few balanced plans may be too far apart for any trades to find.
  if state.total_penalty() > 0 and packing.find(costs, goals, state.rep_of) is some(packed) {
    state = State.new(costs, goals, packed)
  }

  // 5. The stages above paid for balance in travel, and some of that can be won back.
  state.shorten_travel(neighbors)
  state.rep_of
}

// Trades between neighbors in rounds, and returns the best plan seen. Whoever still misses their
// goal after a round has the price raised, until it's worth pushing the problem onto a neighbor,
// who passes it on to someone with room. If no price is high enough, a few random trades shake the
// territory loose.
fn bargain(
  costs: Costs,
  goals: Goals,
  handicaps: [F64],
  rounded: [Size],
  neighbors: [List<Size>],
) -> State {
  // A handicap is what the transport problem paid for its last unit of balance.
  var prices = handicaps.map(handicap => handicap.abs() + 0.05 * costs.typical_km)
  var state = State.new(costs, goals, rounded)

  // Today's plan is the one to beat, so that a good one is never traded for a worse one.
  var best = State.new(costs, goals, keeping_today(costs, goals, rounded)), best_round = 0
  var unsettled = List.filled(costs.rep_count, true)
  var rng = random.new(1)  // The seed is fixed, so that the same input gives the same plan.
  for round in 0..max_rounds {
    state.settle(neighbors, prices, edit unsettled, :anything)
    if state.is_better_than(best) { (best, best_round) = (copy state, round) }
    if state.total_penalty() == 0 or round - best_round >= patience { break }
    for rep in 0..costs.rep_count {
      if state.penalty(rep) == 0 { continue }
      unsettled[rep] = true
      prices[rep] *= 1.0 + most_price_growth * rng.float()
      if prices[rep] > 100.0 * costs.imbalance_km() {
        prices[rep] = costs.imbalance_km()
        state.shake(rep, neighbors[rep], edit rng, edit unsettled)
      }
    }
  }

  best
}

// Makes the distant trades that cost less travel than the imbalance that they mend is worth.
fn State.relieve_where_worthwhile(edit self) {
  prices = List.filled(@loads.size, @costs.imbalance_km())
  for rep in @goals.open_reps() { @relieve(rep, prices) }
}

// Makes distant trades at any cost in travel, but only if they bring everyone to their goal.
fn State.relieve_all_or_none(edit self) {
  heaviest = @costs.work[@goals.movable[0]]
  prices = List.filled(@loads.size, F64(heaviest) * @costs.imbalance_km())
  var mended = copy self
  for rep in 0..@loads.size {
    mended.relieve(rep, prices)
    if mended.penalty(rep) > 0 { return }
  }

  self = mended
}

// Takes every trade between neighbors that saves travel at no cost in balance.
fn State.shorten_travel(edit self, neighbors: [List<Size>]) {
  prices = List.filled(@loads.size, @costs.imbalance_km())
  var unsettled = List.filled(@loads.size, true)
  @settle(neighbors, prices, edit unsettled, :no_worse)
}

fn keeping_today(costs: Costs, goals: Goals, rounded: [Size]) -> List<Size> {
  var rep_of = copy rounded
  for customer in goals.movable {
    if costs.today[customer] is some(rep) and goals.of_rep[rep].is_open { rep_of[customer] = rep }
  }

  rep_of
}

// Two territories are as close as the customer that's nearest to their border.
fn find_neighbors(
  costs: Costs,
  goals: Goals,
  handicaps: [F64],
  rep_of: [Size],
) -> List<List<Size>> {
  var gaps = List.filled(costs.rep_count, List.filled(costs.rep_count, F64.infinity()))
  for customer in goals.movable {
    own = rep_of[customer]
    own_km = costs.km_from(own, customer) + handicaps[own]
    for other, km in costs.row(customer) {
      gaps[own][other] = min(gaps[own][other], F64(km) + handicaps[other] - own_km)
    }
  }

  open = goals.open_reps()
  List.filled_by(costs.rep_count, rep => {
    var others = open.filter(other => other != rep and goals.of_rep[rep].is_open)
    others.sort_by(other => min(gaps[rep][other], gaps[other][rep]))
    others.truncate(neighbor_count)
    others
  })
}

type State {
  costs: read Costs,
  goals: read Goals,
  rep_of: List<Size>,
  members: List<List<Size>>,  // Each representative's movable customers.
  loads: List<Int>,
  travel: F64,     // Of the movable customers.
  surcharge: Int,  // Added to any miss, so that even the smallest is worth a trade.
}

fn State.new(costs: Costs, goals: Goals, rep_of: [Size]) -> State {
  var members = List.filled(costs.rep_count, List<Size>())
  for customer in goals.movable { members[rep_of[customer]].push(customer) }
  loads = List.filled_by(members.size, rep => {
    goals.of_rep[rep].pinned_load + costs.work_of(members[rep])
  })

  travel = goals.movable.sum(customer => costs.travel(rep_of[customer], customer))
  median_work = costs.work[goals.movable[goals.movable.size / 2]]
  State { costs, goals, rep_of, members, loads, travel, surcharge: median_work / 20 }
}

// How far someone misses their goal, plus the surcharge if they miss it at all. A goal can differ
// from the allowed band, so this isn't the report's "Outside by".
fn State.penalty(self, rep: Size) -> Int { @penalty_at(rep, @loads[rep]) }

fn State.penalty_at(self, rep: Size, load: Int) -> Int {
  miss = @goals.of_rep[rep].band.miss(load)
  if miss > 0 { miss + @surcharge } else { 0 }
}

fn State.total_penalty(self) -> Int {
  var total = 0
  for rep in 0..@loads.size { total += @penalty(rep) }
  total
}

// Balance comes first. But if it's out of reach, a sliver of it isn't worth any amount of travel.
fn State.is_better_than(self, other: State) -> Bool { @rank() < other.rank() }

fn State.rank(self) -> (Bool, F64) {
  (@total_penalty() > 0, @travel + F64(@total_penalty()) * @costs.imbalance_km())
}

// Trades until no unsettled representative has a trade that's worth making.
fn State.settle(
  edit self,
  neighbors: [List<Size>],
  prices: [F64],
  edit unsettled: [Bool],
  allowed: Allowance,
) {
  while unsettled.has(true) {
    for rep in 0..unsettled.size {
      if not replace(edit unsettled[rep], false) { continue }
      for other in neighbors[rep] { @settle_pair(rep, other, prices, edit unsettled, allowed) }
    }
  }
}

// Most pairs have no trade to make, but rounding a large customer can leave thousands. So each look
// through their customers finds enough offers for twice as many trades as the last.
fn State.settle_pair(
  edit self,
  rep: Size,
  other: Size,
  prices: [F64],
  edit unsettled: [Bool],
  allowed: Allowance,
) {
  var run: Size = 1
  loop {
    var border = @border(rep, other, offer_count + run - 1)
    for _ in 0..run {
      trade = @best_trade(border, prices, allowed) else return
      @make(trade)
      trade.unsettle(edit unsettled)
      pass(trade.given, edit border.gifts, edit border.returns)
      pass(trade.taken, edit border.returns, edit border.gifts)
    }

    run = min(2 * run, longest_run)
  }
}

fn State.shake(
  edit self,
  rep: Size,
  neighbors: [Size],
  edit rng: random.Rng,
  edit unsettled: [Bool],
) {
  for _ in 0..2 {
    other = rng.choice(neighbors) else return
    border = @border(rep, other)
    (gifts, returns) = (offers(border.gifts), offers(border.returns))
    trade = Trade {
      rep,
      other,
      given: gifts[rng.below(gifts.size)],
      taken: returns[rng.below(returns.size)],
    }

    @make(trade)
    trade.unsettle(edit unsettled)
  }
}

// A customer that one side could hand over, or nothing, which makes the trade a plain move.
type Offer { customer: Size?, work: Int, extra_km: F64 }
type Trade { rep: Size, other: Size, given: Offer, taken: Offer }

fn Offer.extra_travel(self) -> F64 { F64(@work) * @extra_km }

// After a trade, both sides may have new ones to make with their other neighbors.
fn Trade.unsettle(self, edit unsettled: [Bool]) {
  unsettled[@rep] = true
  unsettled[@other] = true
}

// Each side's customers that are nearest to the other side, in order.
type Border { rep: Size, other: Size, gifts: List<Offer>, returns: List<Offer> }

// What a trade may do to balance.
type Allowance =
  | anything
  | no_worse  // The two sides together have no higher a penalty.
  | relief    // The first side gets nearer its goal, and the other no farther from its own.

// Takes each side's penalty, before and after a trade.
fn Allowance.covers(self, before: (Int, Int), after: (Int, Int)) -> Bool {
  match self {
    :anything => true
    :no_worse => after.0 + after.1 <= before.0 + before.1
    :relief => after.0 < before.0 and after.1 <= before.1
  }
}

fn State.best_trade(self, border: Border, prices: [F64], allowed: Allowance) -> Trade? {
  (rep, other) = (border.rep, border.other)
  now = (@penalty(rep), @penalty(other))
  charge_now = prices[rep] * F64(now.0) + prices[other] * F64(now.1)

  // A gain has to be more than rounding error, or trades could go around in a circle forever.
  var best: Trade? = none
  var best_cost = charge_now - 1e-12 * (charge_now + @goals.movable_work * @costs.longest_km)
  returns = offers(border.returns)
  for given in offers(border.gifts) {
    for taken in returns {
      travel = given.extra_travel() + taken.extra_travel()
      if travel >= best_cost { continue }
      penalty = @penalty_at(rep, @loads[rep] - given.work + taken.work)
      other_penalty = @penalty_at(other, @loads[other] + given.work - taken.work)
      cost = travel + prices[rep] * F64(penalty) + prices[other] * F64(other_penalty)
      if cost < best_cost and allowed.covers(now, (penalty, other_penalty)) {
        (best, best_cost) = (Trade { rep, other, given, taken }, cost)
      }
    }
  }

  best
}

fn State.relieve(edit self, rep: Size, prices: [F64]) {
  while @penalty(rep) > 0 and @distant_trade(rep, prices) is some(trade) { @make(trade) }
}

// Looks among all the territories for a trade that brings `rep` nearer its goal and takes the other
// side no farther from its own. Returns the one with the least travel.
fn State.distant_trade(self, rep: Size, prices: [F64]) -> Trade? {
  @goals.open_reps()
    .filter(other => other != rep)
    .filter_map(other => @best_trade(@border(rep, other), prices, :relief))
    .min_by(trade => trade.given.extra_travel() + trade.taken.extra_travel())
}

fn State.border(self, rep: Size, other: Size, depth: Size = offer_count) -> Border {
  Border { rep, other, gifts: @nearest(rep, other, depth), returns: @nearest(other, rep, depth) }
}

// Returns the `count` of the giver's customers that are nearest to the taker's side.
fn State.nearest(self, giver: Size, taker: Size, count: Size) -> List<Offer> {
  var nearest = List<Offer>()
  for customer in @members[giver] {
    extra_km = @costs.km_from(taker, customer) - @costs.km_from(giver, customer)
    if nearest.size == count and extra_km >= nearest[count - 1].extra_km { continue }
    insert_in_order(edit nearest, Offer { customer, work: @costs.work[customer], extra_km })
    nearest.truncate(count)
  }

  nearest
}

fn insert_in_order(edit side: List<Offer>, offer: Offer) {
  side.insert(side.partition_point(known => known.extra_km <= offer.extra_km), offer)
}

// What one side of a border puts up for a trade: its first few customers, or nothing.
fn offers(side: [Offer]) -> List<Offer> {
  side.first_items(offer_count) + [Offer { customer: none, work: 0, extra_km: 0.0 }]
}

// Moves a customer that was traded to the other side of a border.
fn pass(offer: Offer, edit giver: List<Offer>, edit taker: List<Offer>) {
  if offer.customer is none { return }
  at = giver.find_where(known => known.customer == offer.customer) else panic("it was offered")
  _ = giver.remove(at)
  insert_in_order(edit taker, Offer { ..offer, extra_km: -offer.extra_km })
}

fn State.make(edit self, trade: Trade) {
  @hand_over(trade.given, trade.rep, trade.other)
  @hand_over(trade.taken, trade.other, trade.rep)
}

fn State.hand_over(edit self, offer: Offer, giver: Size, taker: Size) {
  customer = offer.customer else return
  at = @members[giver].find(customer) else panic("only a member is offered")
  _ = @members[giver].swap_remove(at)
  @members[taker].push(customer)
  @rep_of[customer] = taker
  @loads[giver] -= offer.work
  @loads[taker] += offer.work
  @travel += offer.extra_travel()
}
