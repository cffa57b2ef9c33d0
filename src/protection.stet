// Picks the key accounts that have to stay with the representatives who have them today.
import ./roster { Account, Amount, Rep }

pub spec fn is_key(account: Account, cutoff: Amount?) -> Bool {
  cutoff is some(least) and account.workload.units >= least.units
}

spec fn has_capacity(reps: [Rep], rep: Size) -> Bool { rep < reps.size and reps[rep].capacity > 0 }

// No key account that someone with capacity has today changes hands. `accounts` are as they were
// read, so this doesn't depend on which of them were marked.
pub spec fn keeps_key_accounts(
  rep_of: [Size],
  reps: [Rep],
  accounts: [Account],
  cutoff: Amount?,
) -> Bool {
  rep_of.size == accounts.size and every at, account in accounts {
    if is_key(account, cutoff) and account.holder.rep() is some(rep) and has_capacity(reps, rep) {
      rep_of[at] == rep
    }
  }
}

// Returns the accounts, with the key ones protected. With no cut-off, none is a key account.
pub fn apply(reps: [Rep], accounts: [Account], cutoff: Amount?) -> List<Account> {
  // A key account is protected if it's unlocked and someone with capacity has it. Nothing else
  // changes.
  claim result.size == accounts.size
  claim every at, account in accounts {
    if is_key(account, cutoff) and account.holder is :held(rep) and has_capacity(reps, rep) {
      identical(result[at], Account { ..account, holder: :protected(rep) })
    } else {
      identical(result[at], account)
    }
  }

  accounts.map(account => {
    is_large = cutoff is some(least) and account.workload >= least
    if is_large and account.holder is :held(rep) and reps[rep].capacity > 0 {
      Account { ..account, holder: :protected(rep) }
    } else {
      account
    }
  })
}
