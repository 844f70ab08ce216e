// The rules of earnings and of settling, a day at a time. None of this runs.
part of school_years

pub spec fn is_listed(day: Date, periods: [Period]) -> Bool {
  opaque
  any period in periods { period.from <= day <= period.to }
}

// A day worked is a working day of employment in any listed period.
pub spec fn is_worked(day: Date, calendar: Calendar, history: History, periods: [Period]) -> Bool {
  calendar.counts(day) and history.is_employed(day) and is_listed(day, periods)
}

pub spec fn days_worked(
  year: Span,
  calendar: Calendar,
  history: History,
  periods: [Period],
) -> Int {
  opaque
  year.from.through(year.to).count(day => is_worked(day, calendar, history, periods))
}

// Each day worked earns its salary times its load, divided by the year's working days.
pub spec fn cents_earned(
  year: Span,
  calendar: Calendar,
  history: History,
  periods: [Period],
  placements: [Stretch],
) -> Int {
  opaque
  annual_pay = year.from.through(year.to).sum(day => if is_worked(day, calendar, history, periods) {
    timeline.annual_pay_on(time.epoch_day(day), placements)
  } else {
    0
  })

  earnings.cents_for(annual_pay, calendar.count_in(year))
}

pub spec fn is_all_listed(year: Span, history: History, periods: [Period]) -> Bool {
  opaque
  every day: Date {
    if year.from <= day <= year.to and history.is_employed(day) { is_listed(day, periods) }
  }
}

// This is for a year that has a calendar.
pub spec fn is_settled(
  year: Span,
  history: History,
  periods: [Period],
  deferred_pay: Amount?,
  today: Date,
) -> Bool {
  is_deferred(year, periods, deferred_pay)
    or ((any period in periods { period.has_year(year) })
      and year.to <= today
      and is_all_listed(year, history, periods))
}

// The positions of a year's own periods, in order.
pub spec fn own_positions(year: Span, periods: [Period]) -> [Int] {
  opaque

  claim every index in result { 0 <= index < periods.size and periods[index].has_year(year) }
  claim every index, period in periods {
    if period.has_year(year) { result.has(index) }
  }

  claim every later in 0..result.size {
    every earlier in 0..later { result[earlier] < result[later] }
  }

  range_list(0, periods.size)
    .filter(index => periods.get(index) is some(period) and period.has_year(year))
}

pub spec fn Reckoning.is_right(
  self,
  calendar: Calendar,
  history: History,
  periods: [Period],
  placements: [Stretch],
  deferred_pay: Amount?,
  today: Date,
) -> Bool {
  opaque
  @own == own_positions(@span, periods)
    and @earnings.working_days == calendar.count_in(@span)
    and @earnings.days_worked == days_worked(@span, calendar, history, periods)
    and @earnings.earned.units == cents_earned(@span, calendar, history, periods, placements)
    and (@due is not none) == is_settled(@span, history, periods, deferred_pay, today)
    and if @due is some(due) {
      due.units == @earnings.earned.units - cents_deferred(@span, periods, deferred_pay)
    }
}

// There's a reckoning for just the years that have a calendar and overlap a period, by date.
pub spec fn are_reckoned(
  reckonings: [Reckoning],
  years: [Year],
  history: History,
  periods: [Period],
  placements: [Stretch],
  deferred_pay: Amount?,
  today: Date,
) -> Bool {
  (every found in reckonings {
    (any period in periods { period.overlaps(found.span) }) and any year in years {
      year.span == found.span
        and year.calendar is some(calendar)
        and found.is_right(calendar, history, periods, placements, deferred_pay, today)
    }
  })
    and (every year in years {
      if year.calendar is not none and any period in periods { period.overlaps(year.span) } {
        any found in reckonings { found.span == year.span }
      }
    })
    and every later in 0..reckonings.size {
      every earlier in 0..later { reckonings[earlier].span.to < reckonings[later].span.from }
    }
}

// Each settled year has periods to share its due among, and none of them is another's.
pub spec fn have_own_periods(reckonings: [Reckoning], periods: Int) -> Bool {
  opaque
  (every year in reckonings {
    (year.due is none or year.own.size > 0)
      and (every index in year.own { index < periods })
      and every later in 0..year.own.size {
        every earlier in 0..later { year.own[earlier] < year.own[later] }
      }
  })
    and every later in 0..reckonings.size {
      every earlier in 0..later {
        every index in reckonings[earlier].own { not reckonings[later].own.has(index) }
      }
    }
}

// Says that `by_grid` has the year's due shared among its own periods.
pub spec fn Reckoning.is_shared(self, by_grid: [Amount], paychecks: [Paycheck]) -> Bool {
  opaque
  by_grid.size == paychecks.size
    and (every index in @own { index < paychecks.size })
    and if @due is some(due) {
      sharing.is_shared(
        due.units,
        @own.map(index => by_grid[index]),
        @own.map(index => paychecks[index]),
      )
    }
}
