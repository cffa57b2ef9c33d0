// Gives the representatives who share an office a wedge each.
//
// To the search they're all but the same distance from every account, so it settles which customers
// an office gets, but leaves them mixed. This deals them out again by direction.
import math
import ./balance { Band, Quota }
import ./costs { Costs }
import ./customers { Customers }
import ./geo { Place }
import ./goals { Goal, Goals }
import ./repair
import ./roster { Account, Rep }

// One of an office's customers. A seat is a representative's position in the office.
type Lot {
  customer: Size,
  work: Int,
  heading: F64,
  seat: Size,     // Who the search gave it to.
  stays: Bool,    // Whether it's pinned there, or has a branch there today.
  holder: Size?,  // The seat that has all of it today, unless it's pinned.
}

// Returns the proposal with each office dealt again. Nobody who is within the band leaves it.
pub fn redraw(
  reps: [Rep],
  accounts: [Account],
  grouped: Customers,
  costs: Costs,
  quotas: [Quota],
  goals: Goals,
  take rep_of: List<Size>,
) -> List<Size> {
  branches = grouped.branches()
  for team in offices(reps, goals.open_reps(), costs.office_km()) {
    var lots = List<Lot>()
    for customer, rep in rep_of {
      seat = team.find(rep) else continue
      (members, is_pinned) = (branches[customer], goals.pins[customer] is not none)
      lots.push(Lot {
        customer,
        work: costs.work[customer],
        heading: heading(reps[team[0]].base, accounts, members),
        seat,
        stays: is_pinned or members.any(at => accounts[at].holder.rep() == rep),
        holder: if costs.today[customer] is some(holder) and not is_pinned {
          team.find(holder)
        } else {
          none
        },
      })
    }

    if lots.all(lot => lot.work == 0) { continue }
    office = Office.new(lots, team.map(rep => quotas[rep]), team.map(rep => goals.of_rep[rep]))
    for at, seat in office.deal() { rep_of[office.loose[at].customer] = team[seat] }
  }

  rep_of
}

// Returns each group of two or more whose bases are within `radius_km` of the first one's.
fn offices(reps: [Rep], open: [Size], radius_km: F64) -> List<List<Size>> {
  var teams = List<List<Size>>()
  for rep in open {
    if teams.find_where(team => reps[team[0]].base.km_to(reps[rep].base) < radius_km) is some(at) {
      teams[at].push(rep)
    } else {
      teams.push([rep])
    }
  }

  teams.filter(team => team.size > 1)
}

// The direction of a customer's branches, weighted by their work if they have any.
fn heading(base: Place, accounts: [Account], members: [Size]) -> F64 {
  is_dormant = members.all(at => accounts[at].workload == 0)
  var east = 0.0, north = 0.0
  for at in members {
    weight = if is_dormant { 1.0 } else { F64(accounts[at].workload) }
    (eastward, northward) = base.offset_to(accounts[at].place)
    east += weight * eastward
    north += weight * northward
  }

  north.atan2(east)
}

type Member {
  goal: Goal,        // For dealing the loose lots.
  kept: List<Lot>,   // The lots that aren't dealt again.
  is_settled: Bool,  // Whether they have most of their work today. If not, they're a newcomer.
}

type Office {
  members: List<Member>,
  loose: List<Lot>,  // The lots to deal again, counterclockwise from the widest gap.
  founder: Size?,    // Someone who is giving accounts away, in an office of newcomers.
}

fn Office.new(lots: [Lot], quotas: [Quota], goals: [Goal]) -> Office {
  var given = List.filled(goals.size, List<Lot>())
  for lot in lots { given[lot.seat].push(lot) }
  settled = given.map(own => 2 * work_of(own.filter(lot => lot.stays)) > work_of(own))

  var founder: Size? = none
  if settled.count(is_settled => is_settled) == 1 {
    seat = settled.find(true)
    if lots.any(lot => lot.holder == seat and seat != lot.seat and lot.work > 0) { founder = seat }
  }

  members = List.filled_by(goals.size, seat => {
    (load, kept) = (work_of(given[seat]), given[seat].filter(lot => not lot.is_loose(founder)))
    band = leeway(load, quotas[seat].band, goals[seat].band)
    goal = Goal { ..goals[seat], pinned_load: work_of(kept), band }
    Member { goal, kept, is_settled: settled[seat] }
  })

  Office { members, loose: from_widest_gap(lots.filter(lot => lot.is_loose(founder))), founder }
}

// The loads that are as good as the one that the search gave someone.
fn leeway(load: Int, allowed: Band, goal: Band) -> Band {
  claim result.low <= load <= result.high
  claim if allowed.low <= load <= allowed.high {
    allowed.low <= result.low and result.high <= allowed.high
  }

  (low, high) = (min(goal.low, load), max(goal.high, load))
  if allowed.miss(load) > 0 { return Band { low, high } }
  Band { low: max(low, allowed.low), high: min(high, allowed.high) }
}

fn work_of(lots: [Lot]) -> Int { lots.sum(lot => lot.work) }

// A founder keeps as much as the search left them, but which accounts those are is still open.
fn Lot.is_loose(self, founder: Size?) -> Bool { not @stays or @is_from(founder) }

fn Lot.is_from(self, founder: Size?) -> Bool { founder is not none and @holder == founder }

fn from_widest_gap(take lots: List<Lot>) -> List<Lot> {
  lots.sort_by(lot => lot.heading)
  gaps = List.filled_by(lots.size, at => {
    lots[at].heading
      - if at == 0 { lots[lots.size - 1].heading - math.tau } else { lots[at - 1].heading }
  })

  start = gaps.find_max_by(gap => gap) else return []
  lots[start..] + lots[..start]
}

// Returns a seat for each loose lot.
fn Office.deal(self) -> List<Size> {
  wedges = @wedges()
  var homes = @members.map(member => {
    if member.is_settled { member.kept.map(lot => lot.heading) } else { List<F64>() }
  })

  for at, wedge in wedges {
    if wedge is some(seat) { homes[seat].push(@loose[at].heading) }
  }

  for edit home in homes { home.sort() }

  // Repair mends the loads, at the least cost in angle. The search's own deal meets every goal, and
  // is the one to beat. Squaring makes two short steps cheaper than one across a whole wedge.
  angles = Costs.of_table(
    homes.size,
    @loose.map(lot => lot.work),
    @loose.map(lot => some(lot.seat)),
    (at, seat) => angle_to(homes[seat], @loose[at].heading).powi(2),
  )

  positions = @positions()
  wanted = Goals {
    of_rep: @members.map(member => member.goal),
    pins: List.filled(@loose.size, none),
    movable: positions.filter(at => @loose[at].work > 0).sorted_by(at => -@loose[at].work),
    movable_work: F64(work_of(@loose)),
  }

  start: List<Size> = positions.map(at => {
    wedges[at] else angles.row(at).find_min_by(angle => angle) else panic("an office has members")
  })

  repair.improve(angles, wanted, List.filled(homes.size, 0.0), start)
}

fn Office.positions(self) -> List<Size> { List.filled_by(@loose.size, at => Size(at)) }

// Cuts a wedge for the founder, and then one for each newcomer. Returns whose wedge each loose lot
// is in. A lot is in none if it has no work, or came from elsewhere for someone who is settled.
fn Office.wedges(self) -> List<Size?> {
  var wedges: List<Size?> = List.filled(@loose.size, none)
  working = @positions().filter(at => @loose[at].work > 0)
  if @founder is some(seat) {
    own = working.filter(at => @loose[at].is_from(seat))
    kept_work = F64(work_of(@loose.filter(lot => lot.stays)))
    @cut(own, [(seat, kept_work)], edit wedges)
  }

  rest = working.filter(at => {
    lot = @loose[at]
    wedges[at] is none and (lot.is_from(@founder) or not @members[lot.seat].is_settled)
  })

  @cut(rest, @newcomers_parts(rest.sum(at => @loose[at].work)), edit wedges)
  wedges
}

// Divides `work` so that each newcomer is the same fraction of the way up their band.
fn Office.newcomers_parts(self, work: Int) -> List<(Size, F64)> {
  var rooms = List<(Size, Int, Int)>()
  for seat, member in @members {
    if member.is_settled { continue }
    Goal { band, pinned_load, .. } = member.goal
    least = max(band.low - pinned_load, 0)
    rooms.push((seat, least, band.high - pinned_load - least))
  }

  spare = work - rooms.sum(((_, least, _)) => least)
  fraction = F64(spare) / F64(max(rooms.sum(((_, _, width)) => width), 1))
  rooms.map(((seat, least, width)) => (seat, F64(least) + fraction * F64(width)))
}

// Gives each seat in turn its part of the work in these loose lots, to the nearest whole lot.
fn Office.cut(self, lots: [Size], parts: [(Size, F64)], edit wedges: [Size?]) {
  var next: Size = 0, owed = 0.0
  for (seat, part) in parts {
    owed += part
    while next < lots.size and F64(@loose[lots[next]].work) <= 2.0 * owed {
      wedges[lots[next]] = seat
      owed -= F64(@loose[lots[next]].work)
      next += 1
    }
  }
}

// The angle from a heading to the nearest of some sorted ones, or a half turn if there are none.
fn angle_to(home: [F64], heading: F64) -> F64 {
  if home.is_empty() { return math.pi }
  next = home.partition_point(other => other < heading)
  before = if next == 0 { home[home.size - 1] - math.tau } else { home[next - 1] }
  after = if next == home.size { home[0] + math.tau } else { home[next] }
  min(heading - before, after - heading)
}
