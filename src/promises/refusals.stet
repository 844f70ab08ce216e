// Which cases get a statement.
part of back_pay

// With `may_defer`, these are all the reasons for refusing a case.
pub spec fn is_valid(case: Case, today: Date) -> Bool {
  case.agreement.is_valid()
    and case.history.is_valid()
    and case.history.names_only(case.agreement.columns)
    and has_grids(case, today)
    and case.payroll.is_valid(case.history, today)
    and have_clear_years(case.payroll.periods_in_order(), case.agreement.years)
    and retirement.has_distinct_days(case.retirement)
    and have_rates(case.payroll.periods_in_order(), case.retirement)
    and has_no_mistake(case)
}

// The day of the hire, and each day of employment up to today, is in a school year.
pub spec fn has_grids(case: Case, today: Date) -> Bool {
  opaque
  every day: Date {
    if case.history.starts_on(day) or (day <= today and case.history.is_employed(day)) {
      any year in case.agreement.years { year.from <= day <= year.to }
    }
  }
}

// A period that names a year overlaps it. Any other that overlaps a year with a calendar overlaps
// only that one.
pub spec fn have_clear_years(periods: [Period], years: [SchoolYear]) -> Bool {
  opaque
  every period in periods {
    if period.school_year is some(named) {
      any year in years { year.from == named and period.overlaps(year.span()) }
    } else {
      every one in years {
        every other in years {
          if one.calendar is not none
              and period.overlaps(one.span())
              and period.overlaps(other.span()) {
            one.span() == other.span()
          }
        }
      }
    }
  }
}

pub spec fn have_rates(periods: [Period], plan: [Rates]) -> Bool {
  opaque
  every period in periods {
    any rates in plan { rates.from <= period.to }
  }
}

// The last period's year has a calendar, has no employment before the first period, and has earned
// the deferred pay.
pub spec fn may_defer(case: Case, placements: [Stretch]) -> Bool {
  opaque
  periods = case.payroll.periods_in_order()
  any year in case.agreement.years {
    year.calendar is not none
      and deferral.is_deferred(year.span(), periods, case.payroll.deferred_pay)
      and deferral.is_listed_from_start(year.span(), case.history, periods)
      and cents_due(year, case, placements) >= 0
  }
}
