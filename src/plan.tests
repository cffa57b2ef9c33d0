import ./roster { Holder }
import ./samples { account, branch, rep }

test "a lock overrides the proposal, and brings the other branches along" {
  accounts = [
    branch("a", :held(0)),
    branch("a", :locked(1)),
    account(0.0, 1, :held(0)),
    account(0.0, 1, :departed("Cy")),
    account(0.0),
  ]
  plan = Plan.new([rep(0.0), rep(1.0)], accounts, customers.group(accounts), [0, 0, 0, 1], 1.0)
  expect plan.rep_of == [1, 1, 0, 0, 1]
  expect plan.changes() == [0, 3, 4]
}

test "protection overrides the proposal too, whether or not the account has work" {
  accounts = [branch("a", :held(0)), branch("a", :protected(1)), account(0.0, 0, :protected(1))]
  plan = Plan.new([rep(0.0), rep(100.0)], accounts, customers.group(accounts), [0, 0], 1.0)
  expect plan.rep_of == [1, 1, 1]
  expect plan.changes() == [0]
}

// Returns who gets a customer with these branches when the representative at 100 km is proposed,
// and a handover has to save 2 km. The third representative has no capacity.
fn owner(branches: [Account]) -> Size {
  accounts = branches.map(each_branch => Account { ..each_branch, customer: "chain" })
  reps = [rep(0.0), rep(100.0), rep(0.0, 0), rep(0.0)]
  Plan.new(reps, accounts, customers.group(accounts), [1], 2.0).rep_of[0]
}

test "a dormant customer follows the proposal only if its branches save enough on average" {
  expect owner([account(50.99, 0, :held(0))]) == 0
  expect owner([account(51.01, 0, :held(0))]) == 1
  expect owner([account(90.0, 0, :held(0)), account(11.98, 0, :held(0))]) == 0
  expect owner([account(90.0, 0, :held(0)), account(12.02, 0, :held(0))]) == 1
}

test "a dormant customer follows a farther proposal only if nobody can keep it" {
  holder: Holder = each(:nobody, :departed("Cy"), :held(2))
  expect owner([account(0.0, 0, holder)]) == 1
  expect owner([account(0.0, 0, :held(0)), account(0.0, 0, holder)]) == 0
  expect owner([account(0.0, 0, :held(0)), account(0.0, 0, :held(3))]) == 0
}

test "a holder is tied with the nearest only within the margin" {
  // The proposed representative has most of the branches.
  (east, expected) = each((49.01, 1), (48.99, 0))
  expect owner([0, 1, 1].map(holder => account(east, 0, :held(holder)))) == expected
}

test "a dormant branch follows a working or a locked one" {
  expect owner([account(0.0, 0, :held(0)), account(0.0, 0.0001, :held(0))]) == 1
  expect owner([account(100.0, 0, :held(0)), account(100.0, 0, :locked(0))]) == 0
  expect owner([account(0.0, 0, :held(0)), account(0.0, 0, :locked(1))]) == 1
}

// Bases and sites are a few whole km apart, so ties are common, and no average is on the margin.
const margin_km = 2.01

type Km = Int where 0 <= it <= 12
type Seat = Size where it < 4
type Today = nobody | departed | held(Seat)
type Sites = List<(Km, Today)> where 1 <= it.size <= 8

test "a dormant customer follows the proposal only to beat every holder, or else gets the nearest" (
  bases: [Km; 4],
  sites: Sites,
) {
  // The second representative has no capacity.
  reps = List.filled_by(4, seat => rep(F64(bases[seat]), if seat == 1 { 0 } else { 1 }))
  accounts = sites.map(((east, today)) => {
    holder: Holder = match today {
      :nobody => :nobody
      :departed => :departed("Cy")
      :held(seat) => :held(seat)
    }

    Account { ..account(F64(east), 0, holder), customer: "chain" }
  })

  km = bases.map(base => F64(sites.sum(((east, _)) => (east - base).abs())) / F64(sites.size))
  held = List.filled_by(4, seat => accounts.count(site => site.holder.rep() == seat))
  holders = [0, 2, 3].filter(seat => held[seat] > 0)
  tied = holders.filter(seat => holders.all(other => km[seat] < km[other] + margin_km))
  for proposed in [0, 2, 3] {
    chosen = Plan.new(reps, accounts, customers.group(accounts), [proposed], margin_km).rep_of[0]
    if holders.all(seat => km[proposed] + margin_km <= km[seat]) {
      expect chosen == proposed
    } else {
      expect tied.has(chosen)
      expect tied.all(seat => (held[seat], -seat) <= (held[chosen], -chosen))
    }
  }
}

// Returns who gets a dormant customer when moves are to be saved, and the last base is proposed.
// The third representative has no capacity.
fn keeper(east: F64, holders: [Holder]) -> Size {
  accounts = holders.map(holder => Account { ..account(east, 0, holder), customer: "chain" })
  reps = [rep(10.0), rep(110.0), rep(60.0, 0), rep(60.0)]
  Plan.new(reps, accounts, customers.group(accounts), [3], 2.0, :save_moves).rep_of[0]
}

test "to save moves, a dormant customer goes to the holder with most of it, however far" {
  expect keeper(60.0, [:held(0)]) == 0
  expect keeper(10.0, [:held(0), :held(1), :held(1)]) == 1
  expect keeper(60.0, [:held(2), :held(2), :held(1)]) == 1
  expect keeper(10.0, [:held(0), :held(0), :locked(1)]) == 1
  expect keeper(10.0, [:held(2), :nobody, :departed("Cy")]) == 3
}

test "of holders with as much, it goes to the nearest, with no margin, and then to the first" {
  (east, expected) = each((59.99, 0), (60.0, 0), (60.01, 1))
  expect keeper(east, [:held(1), :held(0)]) == expected
}
