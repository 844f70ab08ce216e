// Turns what should have been paid into what's still owed, after pay protection and the back pay
// that has already been issued.
import ./money { Adjustment, Amount, Money }

// One pay period's figures.
pub data Account { proper: Amount, paid: Amount, issued: Adjustment }

pub data Settlement {
  // What's owed for each account. Below 0 it's an overpayment to recover.
  back_pay: List<Money>,
  // Issued back pay beyond all that was owed, which pay protection lets the teacher keep.
  excess_kept: Money,
}

// Returns the pay after a correction, for a period or as an annual salary.
pub fn corrected_pay(proper: Amount, existing: Amount, protects_pay: Bool) -> Amount {
  if protects_pay { max(proper, existing) } else { proper }
}

// The accounts are in order of date. `lump_sums` is back pay that was issued for no one period.
pub fn settle(accounts: [Account], lump_sums: Amount, protects_pay: Bool) -> Settlement {
  require not accounts.is_empty()

  var back_pay = List<Money>()
  var credit: Money = lump_sums  // issued, and not yet subtracted from any period
  for account in accounts {
    owed = corrected_pay(account.proper, account.paid, protects_pay) - account.paid - account.issued
    if protects_pay and owed < 0 {
      credit -= owed
      back_pay.push(0)
    } else {
      back_pay.push(owed)
    }
  }

  // The oldest debts are the first that count as paid.
  for edit owed in back_pay {
    covered = min(max(owed, 0), credit)
    owed -= covered
    credit -= covered
  }

  if protects_pay { return Settlement { back_pay, excess_kept: credit } }
  back_pay[back_pay.size - 1] -= credit
  Settlement { back_pay, excess_kept: 0 }
}
