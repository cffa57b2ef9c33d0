import ./roster { Holder }
import ./samples { account, branch }

test "only branches share a customer, and one locked branch locks it" {
  accounts = [
    branch("a"),
    account(0.0),
    branch("b", :held(0)),
    account(0.0),
    branch("a", :locked(1)),
  ]
  expect group(accounts) == Customers { of_account: [0, 1, 2, 3, 0], locks: [1, none, none, none] }
}

test "branches can't be locked to different representatives" {
  expect group([branch("a", :locked(0)), branch("a", :locked(0)), branch("b", :locked(1))]).locks
    == [0, 1]
  expect group([branch("a", :locked(0)), branch("a"), branch("a", :locked(1))]) fails LockConflict {
    account: 2,
  }
}

test "a protected branch holds its customer as a locked one does, and conflicts as one does" {
  other: Holder = each(:locked(1), :protected(1))
  expect group([branch("a", :held(0)), branch("a", :protected(1)), branch("a", other)]).locks == [1]
  expect group([branch("a", :protected(0)), branch("a", other)]) fails LockConflict { account: 1 }
  expect group([branch("a", other), branch("a", :protected(0))]) fails LockConflict { account: 1 }
}
