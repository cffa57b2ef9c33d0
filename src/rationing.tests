import ./planner
import ./samples { account, rep }

test "if dormant moves put the usual plan over the limit, its other moves are kept" {
  accounts = [account(10.0, 1, :held(1)), account(90.0, 1, :held(0)), account(5.0, 0, :held(1))]
  reps = [rep(0.0), rep(100.0)]
  expect planner.draw(reps, accounts, 5, :count(3)).plan.rep_of == [0, 1, 0]
  expect planner.draw(reps, accounts, 5, :count(2)).plan.rep_of == [0, 1, 1]
  expect planner.draw(reps, accounts, 5, :count(1)).plan.rep_of == [1, 0, 1]
}
