// Groups accounts into customers, which are what a plan moves. An account with no customer name is
// a customer by itself.
import ./roster { Account, Rep }

pub data Customers {
  of_account: List<Size>,  // Each account's customer.
  locks: List<Size?>,      // For each customer, who has a locked or protected branch of it.
}

// This account has to stay with a different representative than an earlier branch of its customer.
pub data LockConflict { account: Size }

pub spec fn are_branches(a: Account, b: Account) -> Bool {
  a.customer is not none and a.customer == b.customer
}

// The positions of all the accounts of one account's customer, including its own.
pub spec fn branches_of(accounts: [Account], at: Int) -> [Int] {
  range_list(0, accounts.size).filter(i => i == at or are_branches(accounts[i], accounts[at]))
}

// No plan could keep both of these accounts where they have to stay, and their customer together.
pub spec fn locks_clash(a: Account, b: Account) -> Bool {
  are_branches(a, b)
    and a.holder is :locked(one) | :protected(one)
    and b.holder is :locked(other) | :protected(other)
    and one != other
}

pub spec fn has_lock_conflict(accounts: [Account]) -> Bool {
  any later in 0..accounts.size {
    any earlier in 0..later { locks_clash(accounts[earlier], accounts[later]) }
  }
}

// Two accounts share a customer exactly when they're branches, and a customer has a lock exactly
// when one of its accounts does.
pub spec fn Customers.describes(self, accounts: [Account]) -> Bool {
  @of_account.size == accounts.size
    and every i in 0..accounts.size {
      @of_account[i] < @locks.size
        and if accounts[i].holder.lock() is some(rep) {
          @locks[@of_account[i]] == rep
        } else {
          true
        }
    }
    and every i in 0..accounts.size {
      every j in 0..accounts.size {
        (@of_account[i] == @of_account[j]) == (i == j or are_branches(accounts[i], accounts[j]))
      }
    }
    and every customer in 0..@locks.size {
      if @locks[customer] is some(rep) {
        any i in 0..accounts.size {
          @of_account[i] == customer and accounts[i].holder.lock() == rep
        }
      }
    }
}

pub fn group(accounts: [Account]) -> Customers {
  claim if succeeds { result.describes(accounts) }

  // A list is refused only for locks that really conflict, and one of those is named.
  claim fails == has_lock_conflict(accounts)
  claim if fails LockConflict { account: named } {
    named < accounts.size and any i in 0..named { locks_clash(accounts[i], accounts[named]) }
  }

  var of_account = List<Size>(), locks = List<Size?>(), by_name = Map<Text, Size>()
  for at, account in accounts {
    invariant every _, known in by_name { known < locks.size }
    invariant every name, known in by_name {
      every other, same in by_name {
        if known == same { name == other }
      }
    }

    invariant every i in 0..at {
      if accounts[i].customer is some(name) { by_name.get(name) == of_account[i] }
    }

    invariant every i in 0..at { of_account[i] < locks.size }
    invariant every i in 0..at {
      every name, known in by_name {
        if of_account[i] == known { accounts[i].customer == name }
      }
    }

    var customer: Size = locks.size
    if account.customer is some(name) { customer = by_name.get_or_insert(name, customer) }
    if customer == locks.size { locks.push(none) }
    if account.holder.lock() is some(rep) {
      if locks[customer] is some(earlier) and earlier != rep { fail LockConflict { account: at } }
      locks[customer] = rep
    }

    of_account.push(customer)
  }

  Customers { of_account, locks }
}

// Returns the positions of each customer's accounts.
pub fn Customers.branches(self) -> List<List<Size>> {
  claim result.size == @locks.size
  claim every customer in 0..@locks.size {
    result[customer] == range_list(0, @of_account.size).filter(i => @of_account[i] == customer)
  }

  var branches = List.filled(@locks.size, List<Size>())
  for account, customer in @of_account { branches[customer].push(account) }
  branches
}

// For each representative with capacity who has some of a customer's accounts today, how many.
pub fn holdings(reps: [Rep], accounts: [Account], members: [Size]) -> Map<Size, Int> {
  require members.all(at => at < accounts.size)
  claim every _, count in result { count > 0 }
  claim every rep in 0..reps.size {
    if reps[rep].capacity > 0 {
      (result.get(rep) else 0) == members.count(at => accounts[at].holder.rep() == rep)
    }
  }

  // Nobody else is listed.
  claim every rep, _ in result {
    rep < reps.size
      and reps[rep].capacity > 0
      and any at in members { accounts[at].holder.rep() == rep }
  }

  var counts = Map<Size, Int>()
  for at in members {
    if accounts[at].holder.rep() is some(rep) and reps[rep].capacity > 0 { counts.increment(rep) }
  }

  counts
}

// What `Customers.branches` lists for an account's customer are that account's branches.
pub proof fn lists_branches(grouped: Customers, accounts: [Account], branches: [List<Size>]) {
  require grouped.describes(accounts), branches.size == grouped.locks.size
  require every customer in 0..branches.size {
    branches[customer]
      == range_list(0, accounts.size).filter(i => grouped.of_account[i] == customer)
  }

  claim every i in 0..accounts.size { branches[grouped.of_account[i]] == branches_of(accounts, i) }
}
