// Shares a settled year's due among its pay periods, staying close to what each one paid.
import ./money { Amount, Money }
import ./settlement { Account }

// Returns each period's pay by the grid. The accounts are in order of date, and each one's `proper`
// is its usual share.
pub fn share(due: Amount, accounts: [Account]) -> List<Amount> {
  require not accounts.is_empty()

  var shares: List<Amount> = accounts.map(account => max(account.existing(), 0))
  difference = due - shares.sum()
  if difference >= 0 {
    rest = raise_to_usual(edit shares, accounts, difference)
    shares[shares.size - 1] += rest
  } else {
    rest = lower_to_usual(edit shares, accounts, -difference)
    take_from_latest(edit shares, rest)
  }

  shares
}

// Goes from the oldest, and returns what's left of `amount`.
fn raise_to_usual(edit shares: [Amount], accounts: [Account], amount: Money) -> Money {
  var rest = amount
  for at, edit pay in shares {
    added = min(max(accounts[at].proper - pay, 0), rest)
    pay += added
    rest -= added
  }

  rest
}

// Goes from the oldest, and returns what's left of `amount`.
fn lower_to_usual(edit shares: [Amount], accounts: [Account], amount: Money) -> Money {
  var rest = amount
  for at, edit pay in shares {
    taken = min(max(pay - accounts[at].proper, 0), rest)
    pay -= taken
    rest -= taken
  }

  rest
}

fn take_from_latest(edit shares: [Amount], amount: Money) {
  var rest = amount
  for at in reverse 0..shares.size {
    taken = min(shares[at], rest)
    shares[at] -= taken
    rest -= taken
  }
}
