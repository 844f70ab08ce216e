// Turns what should have been paid into what's still owed, after pay protection and the back pay
// that has already been issued.
import ./money { Adjustment, Amount, Money }

// One pay period's figures. `proper` is its pay by the grid.
pub data Account { proper: Amount, paid: Amount, issued: Adjustment }

pub data Owed {
  // What's owed for each account. Below 0 it's an overpayment to recover.
  back_pay: List<Money>,
  // Issued back pay beyond all that was owed, which pay protection lets the teacher keep.
  excess_kept: Money,
}

// Returns the pay after a correction, for a period or as an annual salary.
pub fn corrected_pay(proper: Amount, existing: Adjustment, protects_pay: Bool) -> Amount {
  if protects_pay { max(proper, existing) } else { proper }
}

// Pay that has been recovered is no longer there to protect.
pub fn less_recovery(paid: Amount, issued: Adjustment) -> Adjustment { paid + min(issued, 0) }

pub fn Account.corrected(self, protects_pay: Bool) -> Amount {
  corrected_pay(@proper, less_recovery(@paid, @issued), protects_pay)
}

// What a correction adds to `paid`. Under protection it's below 0 only by what has been recovered.
pub spec fn difference(account: Account, protects_pay: Bool) -> Money {
  by_grid = account.proper - account.paid
  if protects_pay { max(by_grid, min(account.issued, 0)) } else { by_grid }
}

// What's owed for a period by its own figures. It's below 0 if the period has had too much.
pub spec fn balance(account: Account, protects_pay: Bool) -> Money {
  difference(account, protects_pay) - account.issued
}

// The accounts are in order of date. `lump_sums` is back pay that was issued for no one period.
pub fn net(accounts: [Account], lump_sums: Amount, protects_pay: Bool) -> Owed {
  require not accounts.is_empty()
  claim result.back_pay.size == accounts.size

  // Every cent that was issued is subtracted, and only once.
  claim result.back_pay.sum() - result.excess_kept
    == accounts.sum(account => difference(account, protects_pay) - account.issued) - lump_sums

  // Nobody keeps an excess and is paid more as well.
  claim result.excess_kept >= 0
  claim if result.excess_kept > 0 {
    protects_pay and every owed in result.back_pay { owed == 0 }
  }

  // Protected pay is never taken back.
  claim if protects_pay {
    every owed in result.back_pay { owed >= 0 }
  }

  // Back pay never takes a period past its proper pay.
  claim every index, owed in result.back_pay {
    if owed > 0 {
      accounts[index].paid + accounts[index].issued + owed <= accounts[index].proper
    }
  }

  // No period is paid more than it's owed.
  claim every index, owed in result.back_pay {
    owed <= balance(accounts[index], protects_pay) or (protects_pay and owed == 0)
  }

  // One is paid less only once nothing is owed for an earlier one, and only the last is charged.
  claim every index, owed in result.back_pay {
    if owed < balance(accounts[index], protects_pay) {
      (owed >= 0 or index == accounts.size - 1)
        and every earlier in 0..index { result.back_pay[earlier] <= 0 }
    }
  }

  var back_pay = List<Money>()
  var credit: Money = lump_sums  // issued, and not yet subtracted from any period
  for at, account in accounts {
    invariant back_pay.sum() - credit
      == accounts[..at].sum(done => difference(done, protects_pay) - done.issued) - lump_sums

    invariant back_pay.size == at
    invariant every done in 0..at {
      back_pay[done]
        == if protects_pay {
          max(balance(accounts[done], protects_pay), 0)
        } else {
          balance(accounts[done], protects_pay)
        }
    }

    owed = account.corrected(protects_pay) - account.paid - account.issued
    if protects_pay and owed < 0 {
      credit -= owed
      back_pay.push(0)
    } else {
      back_pay.push(owed)
    }
  }

  // The oldest debts are the first that count as paid.
  for at, edit owed in back_pay {
    invariant if credit > 0 {
      every done in 0..at { back_pay[done] <= 0 }
    }

    covered = min(max(owed, 0), credit)
    owed -= covered
    credit -= covered
  }

  if protects_pay { return Owed { back_pay, excess_kept: credit } }
  back_pay[back_pay.size - 1] -= credit
  Owed { back_pay, excess_kept: 0 }
}
