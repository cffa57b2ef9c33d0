import ./samples { account, branch, rep }

test "a lock overrides the proposal, and brings the other branches along" {
  accounts = [
    branch("a", :held(0)),
    branch("a", :locked(1)),
    account(0.0, 1, :held(0)),
    account(0.0, 1, :departed("Cy")),
    account(0.0),
  ]
  plan = Plan.new([rep(0.0), rep(1.0)], accounts, customers.group(accounts), [0, 0, 0, 1], 1.0)
  expect plan.rep_of == [1, 1, 0, 0, 1]
  expect plan.changes() == [0, 3, 4]
}

test "protection overrides the proposal, whether or not the account has work" {
  accounts = [branch("a", :held(0)), branch("a", :protected(1)), account(0.0, 0, :protected(1))]
  plan = Plan.new([rep(0.0), rep(100.0)], accounts, customers.group(accounts), [0, 0], 1.0)
  expect plan.rep_of == [1, 1, 1]
  expect plan.changes() == [0]
}
