// What makes a payroll valid, and which year a period is in. None of this runs.
part of payroll

pub spec fn Payroll.is_valid(self, history: History, today: Date) -> Bool {
  are_in_order(@periods_in_order(), today) and skip_no_work(@periods_in_order(), history)
}

pub spec fn Payroll.periods_in_order(self) -> [Period] { @periods.sorted_by(period => period.from) }

// No day is in two periods, and none ends after today.
pub spec fn are_in_order(periods: [Period], today: Date) -> Bool {
  opaque
  (every period in periods { period.from <= period.to <= today })
    and every later in 0..periods.size {
      every earlier in 0..later { periods[earlier].to < periods[later].from }
    }
}

// From the first period to the last, each day of employment is in one.
pub spec fn skip_no_work(periods: [Period], history: History) -> Bool {
  opaque
  periods.size > 0
    and every day in epoch_day(periods[0].from)..epoch_day(periods[periods.size - 1].to) + 1 {
      if history.works_on(day) { has_day(periods, day) }
    }
}

pub spec fn has_day(periods: [Period], day: Int) -> Bool {
  any period in periods { epoch_day(period.from) <= day <= epoch_day(period.to) }
}

pub spec fn Period.overlaps(self, year: Span) -> Bool { @from <= year.to and year.from <= @to }

// It overlaps the year, and doesn't name another.
pub spec fn Period.has_year(self, year: Span) -> Bool {
  @overlaps(year) and if @school_year is some(named) { named == year.from }
}

pub spec fn Period.has_clear_year(self, years: [Year]) -> Bool {
  opaque
  if @school_year is not none {
    return any year in years { @has_year(year.span) }
  }

  every one in years {
    every other in years {
      if one.calendar is not none and @overlaps(one.span) and @overlaps(other.span) {
        one.span == other.span
      }
    }
  }
}
