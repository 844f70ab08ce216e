// Refuses a case that could be worked out, but can't be what its writer meant.
part mistake_rules

import time { epoch_day }
import ./agreement { Agreement, SchoolYear, Year }
import ./back_pay { Case, existing_pay }
import ./deferral
import ./payroll { Period, PeriodsPerYear }
import ./problem { Problem }
import ./school_calendar { Calendar }
import ./spans { Span }

// Whole periods differ in length by up to this, as months of 28 and 31 days do.
const most_days_apart = 3

// The longest year that a real payroll can seem to have is 24 half months of 16 days.
const most_days_in_year = 24 * 16

// Fails with the case's first mistake. `checked` and `periods` are its agreement and its periods,
// which have no other fault.
pub fn check(case: Case, checked: Agreement, periods: [Period]) {
  proved require checked.is_read_from(case.agreement)
  proved require periods == case.payroll.periods_in_order()
  proved require every period in periods { period.from <= period.to }
  claim succeeds == has_no_mistake(case)

  proof agreement.years_match(checked, case.agreement)
  check_period_lengths(periods)
  check_periods_per_year(periods, case.payroll.periods_per_year, checked.years)
  for year in checked.years {
    if year.calendar is some(calendar) { check_working_days_and_holidays(calendar, year.span) }
  }

  deferral.check_paycheck_to_come(periods, case.payroll.deferred_pay, checked.years)
  if case.agreement.policy.protects_pay { check_recoveries(periods) }
}

// An ordinary period pays the payroll's usual share of the year, whatever its length.
fn is_ordinary(period: Period) -> Bool { not period.is_recess and period.periods_per_year is none }

// Fails if a period seems to have been cut short, or joined to another. Of periods that tie, the
// first is named.
fn check_period_lengths(periods: [Period]) {
  claim if every period in periods { period.from <= period.to } {
    succeeds == have_like_lengths(periods)
  }

  ordinary = periods.filter(period => is_ordinary(period))
  shortest = ordinary.min_by(period => period.span().days())?.span() else return
  longest = ordinary.max_by(period => period.span().days())?.span() else return
  if longest.days() - shortest.days() > most_days_apart {
    fail Problem.unlike_lengths(shortest, longest)
  }
}

// Fails if the payroll's number would give each ordinary period too little of the salary, or too
// much. A year may have one period to spare, as when it has 27 fortnights.
fn check_periods_per_year(periods: [Period], periods_per_year: PeriodsPerYear, years: [Year]) {
  claim if every period in periods { period.from <= period.to } {
    succeeds
      == (last_at_most_384_days(periods, periods_per_year)
        and every year in years { ordinary_starts(periods, year.span) <= periods_per_year + 1 })
  }

  ordinary = periods.filter(period => is_ordinary(period))
  days = ordinary.sum(period => period.span().days())
  if periods_per_year * days > most_days_in_year * ordinary.size {
    fail Problem.periods_per_year_too_high(periods_per_year)
  }

  for year in years {
    starts = ordinary.count(period => year.span.covers(period.from))
    if starts > periods_per_year + 1 {
      fail Problem.periods_per_year_too_low(periods_per_year, year.span.from, starts)
    }
  }
}

// Fails if a term seems to be missing, or a holiday mistyped. Either would change what each working
// day earns.
fn check_working_days_and_holidays(calendar: Calendar, year: Span) {
  claim succeeds == could_be_for(calendar, year)

  count = calendar.working_days(year).size
  if 3 * count < year.days() { fail Problem.too_few_working_days(year.from, count) }
  if calendar.holidays.first_where(holiday => not year.covers(holiday)) is some(holiday) {
    fail Problem.holiday_outside_year(year, holiday)
  }
}

// Fails if a period holds another's recovery. Protection would keep the other's overpayment, and
// pay the recovery out again.
fn check_recoveries(periods: [Period]) {
  if periods.first_where(period => period.paid + period.back_pay_issued < 0) is some(period) {
    fail Problem.recovered_more_than_paid(period.span())
  }
}
