// Picks the key accounts that have to stay with the representatives who have them today.
import ./roster { Account, Amount, Rep }

// Returns the accounts, with the key ones protected. With no cut-off, none is a key account.
pub fn apply(reps: [Rep], accounts: [Account], cutoff: Amount?) -> List<Account> {
  accounts.map(account => {
    is_key = cutoff is some(least) and account.workload >= least
    if is_key and account.holder is :held(rep) and reps[rep].capacity > 0 {
      Account { ..account, holder: :protected(rep) }
    } else {
      account
    }
  })
}
