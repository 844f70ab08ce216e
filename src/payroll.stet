// The pay periods, and what was paid in each.
part payroll_rules, proofs/payroll

import time { Date, epoch_day }
import ./agreement { Year }
import ./history { History }
import ./money { Adjustment, Amount }
import ./problem { Problem }
import ./spans { Span }

pub type PeriodsPerYear = Int where 1 <= it <= 366

pub data Payroll {
  // A whole period pays the annual salary divided by this, such as 12 or 26.
  periods_per_year: PeriodsPerYear,
  periods: List<Period>,
  // The full-time annual salary that's being paid today, before the correction.
  current_salary: Amount,
  // The total of the back pay that has been issued for no period in particular.
  lump_sums_issued: Amount = 0,
  // Earned pay that's held for later paychecks of the last period's year. Even 0 settles that year.
  deferred_pay: Amount? = none,
}

pub data Period {
  from: Date,
  to: Date,
  paid: Amount,  // the gross salary that was paid at the time
  back_pay_issued: Adjustment = 0,  // by earlier corrections, for this period
  periods_per_year: PeriodsPerYear? = none,  // if it isn't the payroll's usual number
  is_recess: Bool = false,  // no salary is due, as in the summer of a ten-month payroll
  school_year: Date? = none,  // the first day of its year, if it overlaps several
}

pub fn Period.span(self) -> Span { Span { from: @from, to: @to } }

// Once `check_years` has passed, a period that belongs to a year with a calendar belongs to no
// other.
pub fn Period.belongs_to(self, year: Span) -> Bool {
  claim result == @has_year(year)

  @span().overlaps(year) and (@school_year else year.from) == year.from
}

// Returns the periods in order. Fails if a day would be paid twice, or passed over.
pub fn Payroll.checked_periods(self, history: History, today: Date) -> List<Period> {
  claim if succeeds { is_permutation(result, @periods) }
  claim if succeeds {
    result == @periods_in_order() and are_in_order(result, today)
  }

  claim if history.is_valid() { succeeds == @is_valid(history, today) }

  periods = @periods.sorted_by(period => period.from)
  prove periods == @periods_in_order()
  last = periods.last() else fail Problem.no_periods
  for index, period in periods {
    invariant every done in 0..index { periods[done].from <= periods[done].to }
    invariant every later in 0..index {
      every earlier in 0..later { periods[earlier].to < periods[later].from }
    }

    invariant if history.is_valid() and index > 0 {
      every day in epoch_day(periods[0].from)..epoch_day(periods[index - 1].to) + 1 {
        if history.works_on(day) { has_day(periods, day) }
      }
    }

    if period.span().is_backwards() { fail Problem.backwards(period.span()) }
    if index == 0 { continue }

    earlier = periods[index - 1]
    if period.from <= earlier.to { fail Problem.paid_twice(period.from) }
    gap = spans.between(earlier.to, period.from)
    proof gap_is_unworked(periods, index, history, today)
    if history.days_employed(gap) > 0 { fail Problem.missing_period(gap) }
  }

  if last.to > today { fail Problem.period_not_over(last.span()) }
  periods
}

// Fails if a period names a year that it isn't in, or if a calendar makes its year matter and it
// leaves that in doubt.
pub fn check_years(periods: [Period], years: [Year]) {
  claim succeeds == every period in periods { period.has_clear_year(years) }

  with_calendars = years.filter(year => year.calendar is not none).map(year => year.span)
  for period in periods {
    span = period.span()
    if period.school_year is some(named) {
      if not years.any(year => year.span.from == named and span.overlaps(year.span)) {
        fail Problem.wrong_year(span, named)
      }
    } else if with_calendars.first_where(year => span.overlaps(year)) is some(one)
        and years.any(other => other.span != one and span.overlaps(other.span)) {
      fail Problem.year_not_chosen(span)
    }
  }
}
