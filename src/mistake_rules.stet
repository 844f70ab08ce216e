// What it means for a case to have no mistake. None of this runs.
part of mistakes

// The mistakes are the last list of refusals in NOTES.md.
pub spec fn has_no_mistake(case: Case) -> Bool {
  opaque
  periods = case.payroll.periods_in_order()
  have_like_lengths(case.payroll.periods)
    and fits_its_periods(case)
    and have_likely_calendars(case.agreement.years)
    and not deferral.is_past_year_end(case.payroll, case.agreement.years)
    and if case.agreement.policy.protects_pay {
      every period in periods { existing_pay(period) >= 0 }
    }
}

// No period is more than three days longer than another, leaving out each recess and each period
// that gives its own share of the year.
spec fn have_like_lengths(periods: [Period]) -> Bool {
  opaque
  every one in periods {
    every other in periods {
      one.is_recess
        or one.periods_per_year is not none
        or other.is_recess
        or other.periods_per_year is not none
        or epoch_day(one.to) - epoch_day(one.from)
          <= epoch_day(other.to) - epoch_day(other.from) + 3
    }
  }
}

// A year's worth of ordinary periods lasts at most 384 days, and no school year has more than one
// to spare.
spec fn fits_its_periods(case: Case) -> Bool {
  opaque
  periods = case.payroll.periods_in_order()
  last_at_most_384_days(periods, case.payroll.periods_per_year)
    and every year in case.agreement.years {
      ordinary_starts(periods, year.span()) <= case.payroll.periods_per_year + 1
    }
}

// The average length is exact, since both sides are multiplied by the count of ordinary periods.
spec fn last_at_most_384_days(periods: [Period], periods_per_year: Int) -> Bool {
  opaque
  ordinary = periods.filter(period => not period.is_recess and period.periods_per_year is none)
  periods_per_year * ordinary.sum(period => epoch_day(period.to) - epoch_day(period.from) + 1)
    <= 384 * ordinary.size
}

spec fn ordinary_starts(periods: [Period], year: Span) -> Int {
  opaque
  periods.count(
    period => not period.is_recess
      and period.periods_per_year is none
      and year.from <= period.from <= year.to
  )
}

spec fn have_likely_calendars(years: [SchoolYear]) -> Bool {
  opaque
  every year in years {
    if year.calendar is some(calendar) { could_be_for(calendar, year.span()) }
  }
}

// At least a third of the year's days are working days, and each holiday is one of its days.
spec fn could_be_for(calendar: Calendar, year: Span) -> Bool {
  opaque
  3 * calendar.count_in(year) >= time.days_between(year.from, year.to) + 1
    and every holiday in calendar.holidays { year.from <= holiday <= year.to }
}
