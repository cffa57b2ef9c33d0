import ./roster { Holder }
import ./samples { account, branch, rep }

// The second representative has no capacity.
fn holders(accounts: [Account], cutoff: Amount?) -> List<Holder> {
  apply([rep(0.0), rep(1.0, 0)], accounts, cutoff).map(each_account => each_account.holder)
}

test "an account is protected if its workload is the cut-off or more" {
  accounts = [
    account(0.0, 0, :held(0)),
    account(0.0, 39.9999, :held(0)),
    account(0.0, 40, :held(0)),
  ]
  expect holders(accounts, 0) == [:protected(0), :protected(0), :protected(0)]
  expect holders(accounts, 40) == [:held(0), :held(0), :protected(0)]
  expect holders(accounts, 40.0001) == [:held(0), :held(0), :held(0)]
  expect holders(accounts, none) == [:held(0), :held(0), :held(0)]
}

test "the workloads of a customer's branches aren't added up" {
  expect holders([branch("a", :held(0)), branch("a", :held(0))], 2) == [:held(0), :held(0)]
}

test "a key account isn't protected if it's locked, or if nobody with capacity has it" {
  holder: Holder = each(:locked(0), :locked(1), :held(1), :nobody, :departed("Cy"))
  expect holders([account(0.0, 50, holder)], 40) == [holder]
}
