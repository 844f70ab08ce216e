// Shares a settled year's due among its pay periods, staying close to what each one paid.
import ./money { Amount, Money }
import ./netting { Account }

// What a period paid, less any recovery, but at least 0.
pub spec fn start(account: Account) -> Money {
  max(if account.issued < 0 { account.paid + account.issued } else { account.paid }, 0)
}

// Only one list of shares meets all of this.
pub spec fn is_shared(cents_due: Int, shares: [Amount], accounts: [Account]) -> Bool {
  opaque
  shares.size == accounts.size
    and shares.sum().units == cents_due
    and if cents_due >= accounts.sum(account => start(account)).units {
      are_raised(shares, accounts)
    } else {
      are_lowered(shares, accounts)
    }
}

// None is lowered. One is raised only once the earlier ones have their usual shares, and only the
// last is raised past its own.
pub spec fn are_raised(shares: [Amount], accounts: [Account]) -> Bool {
  shares.size == accounts.size and every at, account in accounts {
    shares[at] >= start(account)
      and if shares[at] > start(account) {
        (shares[at] <= account.proper or at == accounts.size - 1)
          and every earlier in 0..at { shares[earlier] >= accounts[earlier].proper }
      }
  }
}

// None is raised. One is lowered only once the earlier ones are down to their usual shares, and
// goes below its own only once the later ones have nothing.
pub spec fn are_lowered(shares: [Amount], accounts: [Account]) -> Bool {
  shares.size == accounts.size and every at, account in accounts {
    shares[at] <= start(account)
      and if shares[at] < start(account) {
        (every earlier in 0..at { shares[earlier] <= accounts[earlier].proper })
          and if shares[at] < account.proper {
            every later in at + 1..accounts.size { shares[later] == 0 }
          }
      }
  }
}

// Returns each period's pay by the grid. The accounts are in order of date, and each one's `proper`
// is its usual share.
pub fn share(due: Amount, accounts: [Account]) -> List<Amount> {
  require not accounts.is_empty()
  claim result.size == accounts.size and is_shared(due.units, result, accounts)

  var shares: List<Amount> = accounts.map(account => max(account.existing(), 0))
  difference = due - shares.sum()
  if difference >= 0 {
    rest = raise_to_usual(edit shares, accounts, difference)
    shares[shares.size - 1] += rest
  } else {
    rest = lower_to_usual(edit shares, accounts, -difference)
    take_from_latest(edit shares, rest)
  }

  shares
}

// Goes from the oldest, and returns what's left of `amount`.
fn raise_to_usual(edit shares: [Amount], accounts: [Account], amount: Money) -> Money {
  proved require shares.size == accounts.size, amount >= 0
  claim result >= 0 and shares.sum() + result == (old shares).sum() + amount
  claim every at, pay in shares {
    (old shares)[at] <= pay <= max((old shares)[at], accounts[at].proper)
      and if pay < accounts[at].proper {
        result == 0 and every later in at + 1..shares.size { shares[later] == (old shares)[later] }
      }
  }

  var rest = amount
  for at, edit pay in shares {
    added = min(max(accounts[at].proper - pay, 0), rest)
    pay += added
    rest -= added
  }

  rest
}

// Goes from the oldest, and returns what's left of `amount`.
fn lower_to_usual(edit shares: [Amount], accounts: [Account], amount: Money) -> Money {
  proved require shares.size == accounts.size, amount >= 0
  claim result >= 0 and shares.sum() - result == (old shares).sum() - amount
  claim every at, pay in shares {
    min((old shares)[at], accounts[at].proper) <= pay <= (old shares)[at]
      and if pay > accounts[at].proper {
        result == 0 and every later in at + 1..shares.size { shares[later] == (old shares)[later] }
      }
  }

  var rest = amount
  for at, edit pay in shares {
    taken = min(max(pay - accounts[at].proper, 0), rest)
    pay -= taken
    rest -= taken
  }

  rest
}

fn take_from_latest(edit shares: [Amount], amount: Money) {
  proved require 0 <= amount <= shares.sum()
  claim shares.sum() == (old shares).sum() - amount
  claim every at, pay in shares {
    pay <= (old shares)[at]
      and if pay < (old shares)[at] {
        amount > 0 and every later in at + 1..shares.size { shares[later] == 0 }
      }
  }

  var rest = amount
  for at in reverse 0..shares.size {
    invariant shares.sum() - rest == (old shares).sum() - amount
    invariant if rest > 0 {
      every done in at..shares.size { shares[done] == 0 }
    }

    taken = min(shares[at], rest)
    shares[at] -= taken
    rest -= taken
  }
}
