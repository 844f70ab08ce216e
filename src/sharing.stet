// Shares a settled year's due among its pay periods, staying close to what each one paid.
import ./money { Adjustment, Amount, Money }
import ./netting

// What one period paid, and what it would be due outside a settled year.
pub data Paycheck { usual_share: Amount, paid: Amount, issued: Adjustment }

// What a period paid, less any recovery, but at least 0.
pub spec fn start(paycheck: Paycheck) -> Money {
  max(if paycheck.issued < 0 { paycheck.paid + paycheck.issued } else { paycheck.paid }, 0)
}

// Only one list of shares meets all of this.
pub spec fn is_shared(cents_due: Int, shares: [Amount], paychecks: [Paycheck]) -> Bool {
  opaque
  shares.size == paychecks.size
    and shares.sum().units == cents_due
    and if cents_due >= paychecks.sum(paycheck => start(paycheck)).units {
      are_raised(shares, paychecks)
    } else {
      are_lowered(shares, paychecks)
    }
}

// None is lowered. One is raised only once the earlier ones have their usual shares, and only the
// last is raised past its own.
pub spec fn are_raised(shares: [Amount], paychecks: [Paycheck]) -> Bool {
  shares.size == paychecks.size and every at, paycheck in paychecks {
    shares[at] >= start(paycheck)
      and if shares[at] > start(paycheck) {
        (shares[at] <= paycheck.usual_share or at == paychecks.size - 1)
          and every earlier in 0..at { shares[earlier] >= paychecks[earlier].usual_share }
      }
  }
}

// None is raised. One is lowered only once the earlier ones are down to their usual shares, and
// goes below its own only once the later ones have nothing.
pub spec fn are_lowered(shares: [Amount], paychecks: [Paycheck]) -> Bool {
  shares.size == paychecks.size and every at, paycheck in paychecks {
    shares[at] <= start(paycheck)
      and if shares[at] < start(paycheck) {
        (every earlier in 0..at { shares[earlier] <= paychecks[earlier].usual_share })
          and if shares[at] < paycheck.usual_share {
            every later in at + 1..paychecks.size { shares[later] == 0 }
          }
      }
  }
}

// Returns each period's pay by the grid. The paychecks are in order of date.
pub fn share(due: Amount, paychecks: [Paycheck]) -> List<Amount> {
  require not paychecks.is_empty()
  claim result.size == paychecks.size and is_shared(due.units, result, paychecks)

  var shares: List<Amount> =
    paychecks.map(paycheck => max(netting.less_recovery(paycheck.paid, paycheck.issued), 0))
  difference = due - shares.sum()
  if difference >= 0 {
    rest = raise_to_usual(edit shares, paychecks, difference)
    shares[shares.size - 1] += rest
  } else {
    rest = lower_to_usual(edit shares, paychecks, -difference)
    take_from_latest(edit shares, rest)
  }

  shares
}

// Goes from the oldest, and returns what's left of `amount`.
fn raise_to_usual(edit shares: [Amount], paychecks: [Paycheck], amount: Money) -> Money {
  proved require shares.size == paychecks.size, amount >= 0
  claim result >= 0 and shares.sum() + result == (old shares).sum() + amount
  claim every at, pay in shares {
    (old shares)[at] <= pay <= max((old shares)[at], paychecks[at].usual_share)
      and if pay < paychecks[at].usual_share {
        result == 0 and every later in at + 1..shares.size { shares[later] == (old shares)[later] }
      }
  }

  var rest = amount
  for at, edit pay in shares {
    added = min(max(paychecks[at].usual_share - pay, 0), rest)
    pay += added
    rest -= added
  }

  rest
}

// Goes from the oldest, and returns what's left of `amount`.
fn lower_to_usual(edit shares: [Amount], paychecks: [Paycheck], amount: Money) -> Money {
  proved require shares.size == paychecks.size, amount >= 0
  claim result >= 0 and shares.sum() - result == (old shares).sum() - amount
  claim every at, pay in shares {
    min((old shares)[at], paychecks[at].usual_share) <= pay <= (old shares)[at]
      and if pay > paychecks[at].usual_share {
        result == 0 and every later in at + 1..shares.size { shares[later] == (old shares)[later] }
      }
  }

  var rest = amount
  for at, edit pay in shares {
    taken = min(max(pay - paychecks[at].usual_share, 0), rest)
    pay -= taken
    rest -= taken
  }

  rest
}

fn take_from_latest(edit shares: [Amount], amount: Money) {
  proved require 0 <= amount <= shares.sum()
  claim shares.sum() == (old shares).sum() - amount
  claim every at, pay in shares {
    pay <= (old shares)[at]
      and if pay < (old shares)[at] {
        amount > 0 and every later in at + 1..shares.size { shares[later] == 0 }
      }
  }

  var rest = amount
  for at in reverse 0..shares.size {
    invariant shares.sum() - rest == (old shares).sum() - amount
    invariant if rest > 0 {
      every done in at..shares.size { shares[done] == 0 }
    }

    taken = min(shares[at], rest)
    shares[at] -= taken
    rest -= taken
  }
}
