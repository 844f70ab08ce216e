// When pay is deferred, and when it may be. None of this runs.
part of deferral

// Says that there's deferred pay, and that this is the last period's year.
pub spec fn is_deferred(year: Span, periods: [Period], deferred_pay: Amount?) -> Bool {
  deferred_pay is not none and periods.size > 0 and periods[periods.size - 1].has_year(year)
}

pub spec fn cents_deferred(year: Span, periods: [Period], deferred_pay: Amount?) -> Int {
  if is_deferred(year, periods, deferred_pay) and deferred_pay is some(held) {
    held.units
  } else {
    0
  }
}

// Says that each of the year's days of employment is on or after the first period's first day.
pub spec fn is_listed_from_start(year: Span, history: History, periods: [Period]) -> Bool {
  opaque
  periods.size > 0 and every day: Date {
    if year.from <= day <= year.to and history.is_employed(day) { periods[0].from <= day }
  }
}

// Any deferred pay is for a year that has a calendar, and that may defer it.
pub spec fn is_allowed(
  years: [Year],
  history: History,
  periods: [Period],
  placements: [Stretch],
  deferred_pay: Amount?,
) -> Bool {
  deferred_pay is none or any year in years {
    year.calendar is some(calendar)
      and is_deferred(year.span, periods, deferred_pay)
      and is_listed_from_start(year.span, history, periods)
      and cents_deferred(year.span, periods, deferred_pay)
        <= school_years.cents_earned(year.span, calendar, history, periods, placements)
  }
}

// The period belongs to at most one of the years.
pub spec fn has_one_year(period: Period, years: [Reckoning]) -> Bool {
  every later in 0..years.size {
    every earlier in 0..later {
      not (period.has_year(years[earlier].span) and period.has_year(years[later].span))
    }
  }
}

// `is_allowed`, for years that have been reckoned.
pub spec fn may_hold_back(
  years: [Reckoning],
  held: Amount,
  history: History,
  periods: [Period],
) -> Bool {
  any year in years {
    is_deferred(year.span, periods, held)
      and is_listed_from_start(year.span, history, periods)
      and held <= year.earnings.earned
  }
}

// Only the due of the last period's year has changed.
pub spec fn is_held_back(
  after: [Reckoning],
  before: [Reckoning],
  held: Amount,
  periods: [Period],
) -> Bool {
  after.size == before.size and every index, year in after {
    year.span == before[index].span
      and year.own == before[index].own
      and year.earnings == before[index].earnings
      and if is_deferred(year.span, periods, held) {
        year.due is some(due) and due.units == year.earnings.earned.units - held.units
      } else {
        year.due == before[index].due
      }
  }
}

pub spec fn is_past_year_end(payroll: Payroll, years: [SchoolYear]) -> Bool {
  opaque
  payroll.deferred_pay is some(held)
    and held > 0
    and payroll.periods_in_order().last() is some(last)
    and any year in years { last.has_year(year.span()) and year.to <= last.to }
}
