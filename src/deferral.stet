// Deferred pay is earned pay that's held for later paychecks of the last period's year. It's
// allowed only if that year has a calendar, has no employment before the first period, has earned
// that much, and, unless the pay is 0, has a paycheck still to come. All four refusals are here.
part deferral_rules

import time { Date }
import ./agreement { SchoolYear, Year }
import ./history { History }
import ./money { Amount }
import ./payroll { Payroll, Period }
import ./problem { Problem }
import ./school_years { Reckoning }
import ./spans { Span }
import ./timeline { Stretch }

// Settles the last period's year, finished or not, at what it earned less the pay that's held.
pub fn hold_back(edit years: [Reckoning], held: Amount, history: History, periods: [Period]) {
  proved require periods.size > 0, has_one_year(periods[periods.size - 1], years)
  claim succeeds == may_hold_back(old years, held, history, periods)
  claim if succeeds { is_held_back(years, old years, held, periods) }

  last = periods[periods.size - 1]
  at = years.find_where(year => last.belongs_to(year.span))
    else fail Problem.deferred_without_calendar(last.span())
  edit year = years[at]

  // Otherwise some of the deferred pay could be for days that aren't in the earnings.
  if history.spans_in(year.span).any(span => span.from < periods[0].from) {
    fail Problem.deferred_from_midyear(year.span.from)
  }

  earned = year.earnings.earned
  if earned < held { fail Problem.deferred_not_earned(year.span.from, earned) }
  year.due = earned - held
}

// Fails if pay is held for a year that has no paycheck left. That pay would be in the periods'
// `paid` too, and so be subtracted twice. It's apart from `hold_back` because it's a mistake, and
// is named in its turn among those.
pub fn check_paycheck_to_come(periods: [Period], deferred_pay: Amount?, years: [Year]) {
  last = periods.last() else return
  if (deferred_pay else 0) == 0 { return }
  if years.first_where(year => last.belongs_to(year.span) and year.span.to <= last.to)
      is some(year) {
    fail Problem.no_paycheck_to_come(year.span.from)
  }
}
