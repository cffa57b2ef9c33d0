// Takes back the handovers that save too little, and that balance turns out not to need.
//
// The search trades among neighbors. So a customer that it moved early on can be left with someone
// farther away, after later trades have made room for it where it is today.
import ./balance { Tolerance, Verdict, is_fair_load, load_of }
import ./customers { Customers, branches_of }
import ./plan { Plan, DormantRule }
import ./roster { Account, Rep }

// A customer with work never goes to someone who has none of it and is no nearer than someone who
// has a branch, if both representatives would be within the band without that move.
pub spec fn has_no_needless_move(plan: Plan, tolerance: Tolerance) -> Bool {
  every i in 0..plan.accounts.size {
    working_may_go_to(plan.rep_of[i], plan, tolerance, branches_of(plan.accounts, i))
  }
}

spec fn working_may_go_to(after: Int, plan: Plan, tolerance: Tolerance, branches: [Size]) -> Bool {
  work = branches.sum(at => plan.accounts[at].workload.units)
  is_stranger = every at in branches { plan.accounts[at].holder.rep() != after }
  every before in 0..plan.reps.size {
    has_branch = any at in branches { plan.accounts[at].holder.rep() == before }
    could_stay = is_fair_load(plan, before, load_of(plan, before) + work, tolerance)
      and is_fair_load(plan, after, load_of(plan, after) - work, tolerance)
    if is_stranger and has_branch and work > 0 and could_stay {
      weighted_km(plan.reps[after], plan.accounts, branches)
        < weighted_km(plan.reps[before], plan.accounts, branches)
    }
  }
}

// The real distance from a base to a customer's branches, weighted by their workloads.
fn weighted_km(rep: Rep, accounts: [Account], branches: [Size]) -> F64 {
  proved require every at in branches { at < accounts.size }
  claim never panics
  claim terminates

  branches.sum(at => F64(accounts[at].workload.units) * rep.base.km_to(accounts[at].place))
    / branches.sum(at => F64(accounts[at].workload.units))
}

// Returns the proposed plan, less its needless handovers. Each round returns a customer to someone
// who has a branch of it today, and takes none from such a person, so the rounds come to an end.
pub fn undo_needless(
  reps: [Rep],
  accounts: [Account],
  grouped: Customers,
  take proposed: List<Size>,
  tolerance: Tolerance,
  handover_km: F64,
  dormant_rule: DormantRule = :save_distance,
) -> Plan {
  require handover_km > 0.0
  proved require grouped.describes(accounts)
  claim identical(result.reps, reps), identical(result.accounts, accounts)
  claim has_no_needless_move(result, tolerance)

  branches = grouped.branches()
  proof customers.lists_branches(grouped, accounts, branches)
  loop {
    drawn = Plan.new(reps, accounts, grouped, proposed, handover_km, dormant_rule)
    undone = needless_moves(drawn, branches, tolerance, handover_km)
    if undone.is_empty() {
      prove every i in 0..accounts.size {
        working_may_go_to(drawn.rep_of[i], drawn, tolerance, branches_of(accounts, i))
      } by {
        spec members = branches[grouped.of_account[i]]
        prove members.has(i)
        prove drawn.rep_of[members[0]] == drawn.rep_of[i]
        prove is_settled(members, drawn, tolerance)
      }

      return drawn
    }

    for move in undone { proposed[move.customer] = move.before }
  }
}

spec fn is_settled(members: [Size], drawn: Plan, tolerance: Tolerance) -> Bool {
  members.is_empty() or working_may_go_to(drawn.rep_of[members[0]], drawn, tolerance, members)
}

// Returns some moves that can all be undone together.
fn needless_moves(
  drawn: Plan,
  branches: [List<Size>],
  tolerance: Tolerance,
  handover_km: F64,
) -> List<Handover> {
  require handover_km > 0.0
  proved require every members in branches {
    every at in members { at < drawn.accounts.size }
  }

  claim if result.is_empty() {
    every members in branches { is_settled(members, drawn, tolerance) }
  }

  verdict = balance.judge(drawn, tolerance)
  var loads = copy verdict.loads, moves = List<Handover>(), undone = List<Handover>()
  for customer, members in branches {
    invariant if undone.is_empty() { loads == verdict.loads }
    invariant if undone.is_empty() {
      every i in 0..customer { is_settled(branches[i], drawn, tolerance) }
    }

    from_each = handovers_of(drawn, customer, members)
    moves.extend(from_each)
    move = most_needless(from_each, loads, verdict, handover_km) else {
      prove if undone.is_empty() {
        every kept in from_each { is_justified(kept, drawn, tolerance) }
      }

      continue
    }

    shift(edit loads, move, move.work)
    undone.push(move)
  }

  if undone.is_empty() { needless_swaps(moves, verdict, handover_km) } else { undone }
}

// Of the moves that save too little and that balance doesn't need, returns the one that saves
// least.
fn most_needless(moves: [Handover], loads: [Int], verdict: Verdict, handover_km: F64) -> Handover? {
  claim if result is none {
    every move in moves {
      move.saving_km >= handover_km or not is_harmless(loads, verdict, move, move.work)
    }
  }

  moves
    .filter(
      move => not (move.saving_km >= handover_km) and is_harmless(loads, verdict, move, move.work)
    )
    .min_by(move => move.saving_km)
}

// Returns pairs of opposite moves that together save too little, and can all be undone together.
fn needless_swaps(moves: [Handover], verdict: Verdict, handover_km: F64) -> List<Handover> {
  // Moves of the same work along one route are alike for balance. Trying only the worst of them in
  // each round keeps two large territories from trying every pair of their customers.
  var worst = Map<(Size, Size, Int), Handover>()
  for move in moves {
    edit known = worst.get_or_insert((move.before, move.after, move.work), move)
    if move.saving_km < known.saving_km { known = move }
  }

  worst_first = worst.values().sorted_by(move => move.gain(handover_km))
  by_route = worst_first.group_by(move => (move.before, move.after))
  var loads = copy verdict.loads, undone = List<Handover>(), is_undone = Set<Size>()
  for move in worst_first.filter(move => move.gain(handover_km) < 0.0) {
    if is_undone.has(move.customer) { continue }
    opposite = by_route.get((move.after, move.before)) else continue
    for other in opposite {
      if move.gain(handover_km) + other.gain(handover_km) >= 0.0 { break }
      if is_undone.has(other.customer) { continue }
      if is_harmless(loads, verdict, move, move.work - other.work) {
        shift(edit loads, move, move.work - other.work)
        undone.extend([move, other])
        is_undone.extend([move.customer, other.customer])
        break
      }
    }
  }

  undone
}

// A customer with work that a plan gives to someone who has none of it today. If several people
// have its branches, there's a handover from each.
type Handover { customer: Size, before: Size, after: Size, work: Int, saving_km: F64 }

// The travel that a move saves beyond the margin, in work times km.
fn Handover.gain(self, handover_km: F64) -> F64 { F64(@work) * (@saving_km - handover_km) }

spec fn is_justified(move: Handover, drawn: Plan, tolerance: Tolerance) -> Bool {
  move.saving_km > 0.0
    or not is_fair_load(drawn, move.before, load_of(drawn, move.before) + move.work, tolerance)
    or not is_fair_load(drawn, move.after, load_of(drawn, move.after) - move.work, tolerance)
}

fn handovers_of(drawn: Plan, customer: Size, members: [Size]) -> List<Handover> {
  proved require every at in members { at < drawn.accounts.size }
  claim every move in result {
    move.before < drawn.reps.size and move.after < drawn.reps.size
  }

  // None is left out.
  claim every tolerance: Tolerance {
    if every move in result { is_justified(move, drawn, tolerance) } {
      is_settled(members, drawn, tolerance)
    }
  }

  work = members.sum(at => drawn.accounts[at].workload.units)
  if work == 0 { return [] }
  after = drawn.rep_of[members[0]]
  if members.any(at => drawn.accounts[at].holder.rep() == after) { return [] }

  var moves = List<Handover>()
  for count, at in members {
    invariant every move in moves {
      move.before < drawn.reps.size
        and move.after == after
        and move.work == work
        and if move.saving_km > 0.0 {
          weighted_km(drawn.reps[after], drawn.accounts, members)
            < weighted_km(drawn.reps[move.before], drawn.accounts, members)
        } else {
          true
        }
    }

    invariant every i in 0..count {
      if drawn.accounts[members[i]].holder.rep() is some(holder) {
        any move in moves { move.before == holder }
      }
    }

    before = drawn.accounts[at].holder.rep() else continue
    if moves.any(move => move.before == before) { continue }
    saving_km = weighted_km(drawn.reps[before], drawn.accounts, members)
      - weighted_km(drawn.reps[after], drawn.accounts, members)
    moves.push(Handover { customer, before, after, work, saving_km })
  }

  moves
}

// Whether returning `work` to whoever a move took it from leaves neither side farther outside the
// band.
fn is_harmless(loads: [Int], verdict: Verdict, move: Handover, work: Int) -> Bool {
  (gaining, losing) = (verdict.quotas[move.before].band, verdict.quotas[move.after].band)
  gaining.miss(loads[move.before] + work) <= gaining.miss(loads[move.before])
    and losing.miss(loads[move.after] - work) <= losing.miss(loads[move.after])
}

fn shift(edit loads: List<Int>, move: Handover, work: Int) {
  loads[move.before] += work
  loads[move.after] -= work
}
