// The pay periods: what was paid in each, and what should have been.
part proofs/payroll

import time { Date, epoch_day }
import ./agreement { Year }
import ./calendar { Span }
import ./history { History, full_load }
import ./money { Adjustment, Amount, Money }
import ./problem { Problem }
import ./timeline { Stretch }

pub type PeriodsPerYear = Int where 1 <= it <= 366

pub data Payroll {
  // A whole period pays the annual salary divided by this, such as 12 or 26.
  periods_per_year: PeriodsPerYear,
  periods: List<Period>,
  // The full-time annual salary that's being paid today, before the correction.
  current_salary: Amount,
  // The total of the back pay that has been issued for no period in particular.
  lump_sums_issued: Amount = 0,
  // Earned pay that's held for later paychecks of the last period's year. Even 0 settles that year.
  deferred_pay: Amount? = none,
}

pub data Period {
  from: Date,
  to: Date,
  paid: Amount,  // the gross salary that was paid at the time
  back_pay_issued: Adjustment = 0,  // by earlier corrections, for this period
  periods_per_year: PeriodsPerYear? = none,  // if it isn't the payroll's usual number
  is_recess: Bool = false,  // no salary is due, as in the summer of a ten-month payroll
  school_year: Date? = none,  // the first day of its year, if it overlaps several
}

pub fn Period.span(self) -> Span { Span { from: @from, to: @to } }

pub spec fn Period.overlaps(self, year: Span) -> Bool { @from <= year.to and year.from <= @to }

// It overlaps the year, and doesn't name another.
pub spec fn Period.has_year(self, year: Span) -> Bool {
  @overlaps(year) and if @school_year is some(named) { named == year.from }
}

// Once `check_years` has passed, a period that belongs to a year with a calendar belongs to no
// other.
pub fn Period.belongs_to(self, year: Span) -> Bool {
  claim result == @has_year(year)

  @span().overlaps(year) and (@school_year else year.from) == year.from
}

// No day is in two periods, and none ends after today.
pub spec fn are_in_order(periods: [Period], today: Date) -> Bool {
  opaque
  (every period in periods { period.from <= period.to <= today })
    and every later in 0..periods.size {
      every earlier in 0..later { periods[earlier].to < periods[later].from }
    }
}

pub spec fn Payroll.periods_in_order(self) -> [Period] { @periods.sorted_by(period => period.from) }

pub spec fn has_day(periods: [Period], day: Int) -> Bool {
  any period in periods { epoch_day(period.from) <= day <= epoch_day(period.to) }
}

// From the first period to the last, each day of employment is in one.
pub spec fn skip_no_work(periods: [Period], history: History) -> Bool {
  opaque
  periods.size > 0
    and every day in epoch_day(periods[0].from)..epoch_day(periods[periods.size - 1].to) + 1 {
      if history.works_on(day) { has_day(periods, day) }
    }
}

pub spec fn Payroll.is_valid(self, history: History, today: Date) -> Bool {
  are_in_order(@periods_in_order(), today) and skip_no_work(@periods_in_order(), history)
}

// Returns the periods in order. Fails if a day would be paid twice, or passed over.
pub fn Payroll.checked_periods(self, history: History, today: Date) -> List<Period> {
  claim if succeeds { is_permutation(result, @periods) }
  claim if succeeds {
    result == @periods_in_order() and are_in_order(result, today)
  }

  claim if history.is_valid() { succeeds == @is_valid(history, today) }

  periods = @periods.sorted_by(period => period.from)
  prove periods == @periods_in_order()
  last = periods.last() else fail Problem.no_periods
  for index, period in periods {
    invariant every done in 0..index { periods[done].from <= periods[done].to }
    invariant every later in 0..index {
      every earlier in 0..later { periods[earlier].to < periods[later].from }
    }

    invariant if history.is_valid() and index > 0 {
      every day in epoch_day(periods[0].from)..epoch_day(periods[index - 1].to) + 1 {
        if history.works_on(day) { has_day(periods, day) }
      }
    }

    if period.span().is_backwards() { fail Problem.backwards(period.span()) }
    if index == 0 { continue }

    earlier = periods[index - 1]
    if period.from <= earlier.to { fail Problem.paid_twice(period.from) }
    gap = calendar.between(earlier.to, period.from)
    proof gap_is_unworked(periods, index, history, today)
    if history.days_employed(gap) > 0 { fail Problem.missing_period(gap) }
  }

  if last.to > today { fail Problem.period_not_over(last.span()) }
  periods
}

pub spec fn Period.has_clear_year(self, years: [Year]) -> Bool {
  opaque
  if @school_year is not none {
    return any year in years { @has_year(year.span) }
  }

  every one in years {
    every other in years {
      if one.calendar is not none and @overlaps(one.span) and @overlaps(other.span) {
        one.span == other.span
      }
    }
  }
}

// Fails if a period names a year that it isn't in, or if a calendar makes its year matter and it
// leaves that in doubt.
pub fn check_years(periods: [Period], years: [Year]) {
  claim succeeds == every period in periods { period.has_clear_year(years) }

  with_calendars = years.filter(year => year.calendar is not none).map(year => year.span)
  for period in periods {
    span = period.span()
    if period.school_year is some(named) {
      if not years.any(year => year.span.from == named and span.overlaps(year.span)) {
        fail Problem.wrong_year(span, named)
      }
    } else if with_calendars.first_where(year => span.overlaps(year)) is some(one)
        and years.any(other => other.span != one and span.overlaps(other.span)) {
      fail Problem.year_not_chosen(span)
    }
  }
}

// The annual salary times the load on a day, which is given by its number, or 0 if it has no
// stretch.
pub spec fn annual_pay_on(day: Int, stretches: [Stretch]) -> Int {
  stretches.sum(stretch => stretch_pay_on(day, stretch))
}

pub spec fn stretch_pay_on(day: Int, stretch: Stretch) -> Int {
  if epoch_day(stretch.from) <= day <= epoch_day(stretch.to) {
    stretch.placement.salary.units * stretch.load.units
  } else {
    0
  }
}

// Says that `pay` is the period's share of its days' average annual pay, to the nearest cent.
pub spec fn Payroll.is_proper_pay(self, pay: Amount, period: Period, stretches: [Stretch]) -> Bool {
  opaque
  if period.is_recess { return pay == 0 }

  days = range_list(epoch_day(period.from), epoch_day(period.to) + 1)
  exact = days.sum(day => annual_pay_on(day, stretches))
  per_cent = 10_000 * days.size * (period.periods_per_year else @periods_per_year)
  -per_cent < 2 * (pay.units * per_cent - exact) <= per_cent
}

// Returns the period's share of the annual salary, averaged over its calendar days and rounded
// once. A day outside employment counts as 0.
pub fn Payroll.proper_pay(self, period: Period, stretches: [Stretch]) -> Amount {
  claim @is_proper_pay(result, period, stretches)

  if period.is_recess { return 0 }

  var total: i128 = 0
  for at, stretch in stretches {
    invariant total == stretches[..at].sum(done => stretch_pay_in(period, done))

    days = stretch.span().overlap(period.span()).days()
    total += i128(stretch.placement.salary.units) * stretch.load.units * days
  }

  proof stretches_add_up_to_days(period, stretches)
  periods_per_year = period.periods_per_year else @periods_per_year
  divisor = i128(full_load.units * period.span().days() * periods_per_year)
  Money.units(Int((2 * total + divisor) / (2 * divisor)))  // Half a cent rounds up.
}
