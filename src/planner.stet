// Draws the territories.
import ./customers
import ./plan { Plan }
import ./roster { Account, Rep }

pub fn draw(reps: [Rep], accounts: [Account]) -> Plan {
  claim if succeeds {
    identical(result.reps, reps) and identical(result.accounts, accounts)
  }

  grouped = customers.group(accounts)
  var proposed = List.filled(grouped.locks.size, Size(0))
  for i, account in accounts {
    proposed[grouped.of_account[i]] =
      reps.find_min_by(rep => rep.base.km_to(account.place)) else panic("there's a representative")
  }

  Plan.new(reps, accounts, grouped, proposed)
}
