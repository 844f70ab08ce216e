// A period's usual share of the salary, which is its pay by the grid unless its year is settled.
part proofs/usual_share

import time { epoch_day }
import ./history { full_load }
import ./money { Amount, nearest_cent }
import ./payroll { Payroll, Period }
import ./timeline { Stretch, annual_pay_on, stretch_pay_on }

// Says that `pay` is the period's share of its days' average annual pay, to the nearest cent.
pub spec fn is_for(pay: Amount, period: Period, payroll: Payroll, stretches: [Stretch]) -> Bool {
  opaque
  if period.is_recess { return pay == 0 }

  days = range_list(epoch_day(period.from), epoch_day(period.to) + 1)
  exact = days.sum(day => annual_pay_on(day, stretches))
  per_cent = 10_000 * days.size * (period.periods_per_year else payroll.periods_per_year)
  -per_cent < 2 * (pay.units * per_cent - exact) <= per_cent
}

// Returns the period's share of the annual salary, averaged over its calendar days and rounded
// once. A day outside employment counts as 0.
pub fn for_period(period: Period, payroll: Payroll, stretches: [Stretch]) -> Amount {
  claim is_for(result, period, payroll, stretches)

  if period.is_recess { return 0 }

  var total: i128 = 0
  for at, stretch in stretches {
    invariant total == stretches[..at].sum(done => stretch_pay_in(period, done))

    days = stretch.span().overlap(period.span()).days()
    total += i128(stretch.placement.salary.units) * stretch.load.units * days
  }

  proof stretches_add_up_to_days(period, stretches)
  periods_per_year = period.periods_per_year else payroll.periods_per_year
  nearest_cent(total, full_load.units * period.span().days() * periods_per_year)
}
