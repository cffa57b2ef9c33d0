import ./moves
import ./planner
import ./roster { Account, Holder, Quantity }
import ./samples { account, rep }

type Seat = Size where it < 3
type Small = Int where 0 <= it <= 5
data Row { east: u8, work: Small, today: Seat?, chain: Seat? }
type Rows = List<Row> where it.size <= 10

test "a draft's totals are a plan's, and its best is the best that was within the limit" (
  rows: Rows,
  changes: List<(u8, Seat)>,
  spare: Small,
) {
  reps = [rep(0.0), rep(100.0, 2), rep(200.0)]
  accounts = rows.map(row => {
    holder: Holder = if row.today is some(seat) { :held(seat) } else { :nobody }
    Account {
      ..account(F64(row.east), Quantity(row.work), holder),
      customer: row.chain.map(chain => "{chain}"),
    }
  })

  grouped = customers.group(accounts)
  (costs, quotas) = (Costs.new(reps, accounts, grouped), balance.quotas(reps, accounts, 5))
  limit = moves.forced(reps, accounts, grouped) + spare
  var draft = Draft.new(planner.draw(reps, accounts, 5).plan, grouped, costs, quotas, spare)
  if draft.movable.is_empty() { return }

  var best = copy draft.rep_of, best_score = draft.score
  for (pick, taker) in changes {
    draft.hand_over(draft.movable[Int(pick) % draft.movable.size], taker)
    draft.keep_if_best()

    plan = Plan.new(reps, accounts, grouped, draft.rep_of, 1.0, :save_moves)
    loads = balance.judge(plan, 5).loads
    expect draft.loads == loads and draft.spare_moves == limit - plan.changes().size
    expect draft.score.outside_by == [0, 1, 2].sum(seat => quotas[seat].band.miss(loads[seat]))
    total = draft.movable.sum(customer => {
      F64(costs.work[customer]) * costs.km_from(draft.rep_of[customer], customer)
    })

    expect draft.score.travel.is_near(total, 0.01)

    is_better =
      (draft.score.outside_by, draft.score.travel) < (best_score.outside_by, best_score.travel)
    if is_better and plan.changes().size <= limit {
      (best, best_score) = (draft.rep_of, draft.score)
    }

    expect draft.best == best
  }

  draft.return_to_best()
  expect draft.rep_of == best
}
