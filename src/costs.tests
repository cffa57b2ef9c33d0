import ./samples { account, rep }

test "a customer is as far as its branches, weighted by their work" {
  accounts = [account(0.0, 3), account(100.0, 1), account(10.0, 0), account(30.0, 0)]
  grouped = Customers { of_account: [0, 0, 1, 1], locks: [none, none] }
  costs = Costs.new([rep(0.0), rep(100.0)], accounts, grouped)
  expect costs.work == [40_000, 0]
  expect costs.row(0).map(km => km.round()) == [25.0, 75.0]
  expect costs.row(1).map(km => km.round()) == [20.0, 80.0]
  expect costs.typical_km.is_near(10.0, 0.001) and costs.longest_km.is_near(80.2, 0.001)
}

test "a handover costs its real distance and the margin, even to or from a shared office" (
  east: u8,
) {
  reps = [rep(0.0), rep(0.0), rep(100.0), rep(255.0), rep(255.0)]
  holder = each(0..5)
  held = account(F64(east), 1, :held(holder))
  costs = Costs.new(reps, [held], Customers { of_account: [0], locks: [none] })
  for taker, member in reps {
    if taker == holder { continue }
    farther_km = member.base.km_to(held.place) - reps[holder].base.km_to(held.place)
    charged_km = costs.km_from(taker, 0) - costs.km_from(holder, 0)

    // An F32 holds these distances to a tenth of a meter.
    expect charged_km >= farther_km + costs.handover_km() - 0.0001
  }
}
