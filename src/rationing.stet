// Searches for a plan that keeps to a limit on moves, by simulated annealing.
//
// Each step draws one or two handovers, and makes them if they cost less than a random allowance.
// Their cost is their travel, plus a price for each move and for each unit of work outside a band.
// The stages differ in how they set those prices, and the draft keeps the best plan of them all.
import parallel
import random
import ./balance { Quota }
import ./costs { Costs }
import ./customers { Customers }
import ./draft { Draft }
import ./large_customers { RoomChoice }
import ./plan { Plan }

// Most handovers that are drawn go to one of this many bases, nearest to the customer.
const near_count = 8

// Customers are taken in runs of about this many, since jumping about in memory is slow.
const run_length = 32

// Enough steps to visit most of a short list's plans. On a long list they take no time to speak of.
const shake_steps = 30_000

// Each stage changes its prices this many times.
const rounds = 200

// Returns a representative for each customer, with at most `spare_moves` besides the forced ones.
// `usual` is the plan without the limit.
pub fn propose(
  usual: Plan,
  grouped: Customers,
  costs: Costs,
  quotas: [Quota],
  spare_moves: Int,
) -> List<Size> {
  start = Draft.new(usual, grouped, costs, quotas, spare_moves)
  var best = anneal(start, usual, grouped, quotas), tried = Set.of([start.rep_of])

  // If a large customer has no room where it is today, it's tried with the nearest room, and then
  // with the one that takes the fewest moves to make.
  (highs, able) = (quotas.map(quota => quota.band.high), balance.with_capacity(quotas))
  for choice in RoomChoice.all {
    if best.best_score.outside_by == 0 { break }
    pins =
      large_customers.make_room(costs, highs, able, grouped.locks, start.rep_of, choice) else break
    var pinned = copy start
    pinned.pin(pins)
    if pinned.spare_moves < 0 or not tried.add(pinned.rep_of) { continue }
    found = anneal(pinned, usual, grouped, quotas)
    if found.best_score.outside_by < best.best_score.outside_by { best = found }
  }

  best.best
}

fn anneal(take draft: Draft, usual: Plan, grouped: Customers, quotas: [Quota]) -> Draft {
  if draft.movable.is_empty() { return draft }

  // The usual plan may be over the limit only because of its dormant customers.
  branches = grouped.branches()
  for customer in copy draft.movable {
    draft.hand_over(customer, usual.rep_of[branches[customer][0]])
  }

  draft.keep_if_best()

  steps = step_count(draft.movable.size, quotas.size)
  var annealer = Annealer.new(draft, quotas)
  annealer.bargain(steps * 65 / 100)
  annealer.tighten(steps * 20 / 100)
  annealer.polish(steps * 10 / 100)
  annealer.shake()
  annealer.draft.return_to_best()
  annealer.polish(steps * 5 / 100)
  annealer.draft
}

// As many steps as take about as long as the usual plan does. A short list can afford more for its
// size, since it fits in the processor's cache. In a large team, most bases are too far to matter.
fn step_count(customer_count: Size, rep_count: Size) -> Int {
  choices = customer_count * min(rep_count, 100)
  25_000 + min(10 * choices, 400_000) + 2 * choices
}

type Annealer {
  draft: Draft,
  able: List<Size>,  // The representatives who have capacity.
  near: List<[u32; near_count]>,  // For each customer, the nearest of them, in order.
  natives: List<List<Size>>,  // Each representative's movable customers, after the forced moves.
  typical_work: F64,
  move_price: F64,              // In work times km.
  imbalance_prices: List<F64>,  // In km, for each representative.
  rng: random.Rng,
  cursor: Size = 0,  // The position among the movable customers of the last one taken.
}

fn Annealer.new(take draft: Draft, quotas: [Quota]) -> Annealer {
  costs = draft.costs
  able = balance.with_capacity(quotas)
  var natives = List.filled(quotas.size, List<Size>())
  for customer in draft.movable { natives[draft.home(customer)].push(customer) }
  typical_work = F64(costs.work_of(draft.movable)) / F64(draft.movable.size)
  near = parallel.filled_by(costs.work.size, customer => nearest(costs.row(customer), able))
  Annealer {
    draft,
    able,
    near,
    natives,
    typical_work,
    move_price: 0.02 * typical_work * costs.typical_km,
    imbalance_prices: List.filled(quotas.size, 0.3 * costs.typical_km),
    rng: random.new(1),  // The seed is fixed, so that the same input gives the same plan.
  }
}

fn nearest(km: [F32], able: [Size]) -> [u32; near_count] {
  var near = List<Size>()
  for rep in able {
    if near.size == near_count and km[rep] >= km[near[near_count - 1]] { continue }
    near.truncate(near_count - 1)
    near.insert(near.partition_point(known => km[known] <= km[rep]), rep)
  }

  // A small team fills the places by repeating.
  var places = [u32(0); near_count]
  for at, edit place in places { place = u32(near[at % near.size]) }
  places
}

fn Annealer.typical_travel(self) -> F64 { @typical_work * @draft.costs.typical_km }

// Lets the draft break both the limit and the bands, while the prices find the levels at which it
// just keeps them. A limit that's barely met shows which moves are worth most.
fn Annealer.bargain(edit self, steps: Int) {
  highest_km = 10.0 * @draft.costs.imbalance_km()
  for round in 0..2 * rounds {
    if round >= rounds and @draft.spare_moves >= 0 { return }
    done = min(F64(round) / F64(rounds), 1.0)
    heat = ramp(0.6, 0.02, done) * (@move_price + 0.05 * @typical_travel())
    @run(steps / rounds, heat, may_overspend: true)

    @move_price *= if @draft.spare_moves < 0 { 1.2 } else { 0.9 }
    @move_price = max(@move_price, 0.001 * @typical_travel())
    for rep, edit price in @imbalance_prices {
      factor = if @draft.outside_by(rep) > 0 { 1.1 } else if done < 0.7 { 0.97 } else { 1.0 }
      price = min(price * factor, highest_km)
    }
  }

  @draft.return_to_best()
}

// Holds the draft to the limit, while the price of imbalance rises for everyone.
fn Annealer.tighten(edit self, steps: Int) {
  costs = @draft.costs
  for round in 0..rounds {
    done = F64(round) / F64(rounds)
    least_km = ramp(costs.typical_km, 100.0 * costs.imbalance_km(), done)
    for edit price in @imbalance_prices { price = max(price, least_km) }
    @move_price *= 0.975
    @run(steps / rounds, 0.06 * @move_price, may_overspend: false)
  }
}

// On a short list, the few balanced plans lie far apart. So this starts hot enough to ignore the
// bands, and cools slowly.
fn Annealer.shake(edit self) {
  price = @draft.costs.imbalance_km()
  @move_price = 0.0
  @imbalance_prices.fill(price)
  for round in 0..rounds {
    heat = ramp(2.0, 0.1, F64(round) / F64(rounds)) * price * @typical_work
    @run(shake_steps / rounds, heat, may_overspend: false)
  }
}

// Takes whatever improves the draft, including any move that the limit still allows. The least
// imbalance now outweighs the longest trip of the heaviest customer.
fn Annealer.polish(edit self, steps: Int) {
  heaviest = @draft.costs.work.max() else panic("some customer is movable")
  @move_price = 0.0
  @imbalance_prices.fill(F64(heaviest) * @draft.costs.imbalance_km())
  @run(steps, 0.0, may_overspend: false)
}

// Goes from `first` to `last` by equal ratios, as `done` goes from 0 to 1.
fn ramp(first: F64, last: F64, done: F64) -> F64 { first * (last / first).pow(done) }

type Handover { customer: Size, giver: Size, taker: Size }

// `heat` is the most that a step may cost.
fn Annealer.run(edit self, steps: Int, heat: F64, may_overspend: Bool) {
  for _ in 0..steps {
    first = @draw_first()
    if first.taker == first.giver { continue }
    allowance = heat * @rng.float() - @cost(first, none)
    spare_moves = @draft.spare_moves - @draft.extra_moves(first.customer, first.taker)
    if allowance <= 0.0 or (spare_moves < 0 and not may_overspend) {
      second = @draw_second(first, needs_moves: spare_moves < 0 and not may_overspend) else continue
      if second.taker == second.giver or second.customer == first.customer { continue }
      if @draft.extra_moves(second.customer, second.taker) > spare_moves and not may_overspend {
        continue
      }

      if @cost(second, first) >= allowance { continue }
      @draft.hand_over(second.customer, second.taker)
    }

    @draft.hand_over(first.customer, first.taker)
    @draft.keep_if_best()
  }
}

// What a handover costs, supposing that an `earlier` one has been made.
fn Annealer.cost(self, handover: Handover, earlier: Handover?) -> F64 {
  Handover { customer, giver, taker } = handover
  work = @draft.costs.work[customer]
  @draft.extra_travel(customer, taker)
    + @move_price * F64(@draft.extra_moves(customer, taker))
    + @charge(giver, -work, earlier)
    + @charge(taker, work, earlier)
}

fn Annealer.charge(self, rep: Size, work: Int, earlier: Handover?) -> F64 {
  var gained = 0
  if earlier is some(made) {
    gained = (Int(rep == made.taker) - Int(rep == made.giver)) * @draft.costs.work[made.customer]
  }

  @imbalance_prices[rep]
    * F64(@draft.outside_by(rep, gained + work) - @draft.outside_by(rep, gained))
}

// Few customers have changed hands, so those are drawn more often, as is whoever got them.
fn Annealer.draw_first(edit self) -> Handover {
  guest = if @rng.below(4) == 0 { @draft.any_guest(edit @rng) } else { none }
  customer = guest else @next_customer()
  (giver, home) = (@draft.rep_of[customer], @draft.home(customer))
  taker = match @rng.below(8) {
    0 => @able[@rng.below(@able.size)]
    1 => @draft.rep_of[@draft.any_guest(edit @rng) else customer]
    2 | 3 if giver != home => home
    else => @draw_near(customer)
  }

  Handover { customer, giver, taker }
}

fn Annealer.next_customer(edit self) -> Size {
  count = @draft.movable.size
  @cursor += 1
  if @rng.below(run_length) == 0 { @cursor = @rng.below(count) }
  if @cursor == count { @cursor = 0 }
  @draft.movable[@cursor]
}

// Draws a handover that may make up for the first, by passing work on or by taking a move back.
fn Annealer.draw_second(edit self, first: Handover, needs_moves: Bool) -> Handover? {
  if needs_moves and @rng.below(4) == 0 {
    customer = try @draft.any_guest(edit @rng)
    return Handover { customer, giver: @draft.rep_of[customer], taker: @draft.home(customer) }
  }

  guest = if @rng.below(4) > 0 { @draft.guest_of(first.taker, edit @rng) } else { none }
  customer = try (guest else @rng.choice(@natives[first.taker]))
  (giver, home) = (@draft.rep_of[customer], @draft.home(customer))
  taker = match @rng.below(3) {
    0 => first.giver
    1 if giver != home => home
    else => @draw_near(customer)
  }

  Handover { customer, giver, taker }
}

// The nearer a base is, the likelier.
fn Annealer.draw_near(edit self, customer: Size) -> Size {
  near = @near[customer]
  reach = 1 + @rng.below(near.size)
  rep = Size(near[@rng.below(1 + @rng.below(reach))])
  if rep == @draft.rep_of[customer] { Size(near[@rng.below(reach)]) } else { rep }
}
