import ./samples { account, branch }

test "only branches share a customer, and one locked branch locks it" {
  accounts = [
    branch("a"),
    account(0.0),
    branch("b", :held(0)),
    account(0.0),
    branch("a", :locked(1)),
  ]
  expect group(accounts) == Customers { of_account: [0, 1, 2, 3, 0], locks: [1, none, none, none] }
}

test "branches can't be locked to different representatives" {
  expect group([branch("a", :locked(0)), branch("a", :locked(0)), branch("b", :locked(1))]).locks
    == [0, 1]
  expect group([branch("a", :locked(0)), branch("a"), branch("a", :locked(1))]) fails LockConflict {
    account: 2,
  }
}
