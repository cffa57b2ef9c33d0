// Tests lists that can't be balanced, because of accounts that nobody has room for.
import ./balance
import ./planner
import ./roster { Account }
import ./samples { account_at, rep_at }

test "a very large account stays with the only one who nearly has room, among many small ones" {
  reps = [rep_at(40.0, -90.0, 110), rep_at(40.0, -80.0, 90), rep_at(41.0, -85.0, 100)]
  small = List.filled_by(182, i => {
    account_at(40.0, F64(i) / 30.0 - 86.0, 1, :held(if i < 96 { 2 } else { 1 }))
  })

  added = each(List<Account>(), [account_at(41.0, -85.1, 2)])
  others = small + added
  drawing = planner.draw(reps, [account_at(40.0, -80.0, 118, :held(0))] + others, 5)
  expect drawing.plan.rep_of[0] == 0 and balance.judge(drawing.plan, 5).outside == [0]

  locked = planner.draw(reps, [account_at(40.0, -80.0, 118, :locked(0))] + others, 5)
  expect drawing.handicaps == locked.handicaps
}
