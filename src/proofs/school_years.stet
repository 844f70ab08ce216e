// Lemmas for the proofs in school_years.stet.
part of school_years

// What `correct` has checked by the time that it reckons the years.
pub spec fn are_checked(history: History, periods: [Period], today: Date) -> Bool {
  periods.size > 0
    and history.is_valid()
    and payroll.are_in_order(periods, today)
    and payroll.skip_no_work(periods, history)
}

proof fn listed_days_are_in_periods(history: History, periods: [Period], today: Date) {
  require are_checked(history, periods, today)
  claim every day: Date {
    if history.is_employed(day) {
      is_listed(day, periods) == (periods[0].from <= day <= periods[periods.size - 1].to)
    }
  } by {
    prove history.works_on(time.epoch_day(day))
  }
}

proof fn earnings_are_for_days_worked(
  year: Span,
  calendar: Calendar,
  history: History,
  periods: [Period],
  placements: [Stretch],
  today: Date,
) {
  require are_checked(history, periods, today),
    timeline.cover_employment(placements, history, today)

  spec days = year.from.through(year.to)
  spec listed = Span { from: periods[0].from, to: periods[periods.size - 1].to }
  claim days_worked(year, calendar, history, periods) == days.count(
    day => calendar.counts(day) and listed.covers(day) and timeline.covering(placements, day) > 0
  )
  claim cents_earned(year, calendar, history, periods, placements) == earnings.cents_for(
    days.sum(day => if calendar.counts(day) and listed.covers(day) {
      timeline.annual_pay_on(time.epoch_day(day), placements)
    } else {
      0
    }),
    calendar.count_in(year),
  )

  listed_days_are_in_periods(history, periods, today)
  prove every day: Date {
    is_worked(day, calendar, history, periods)
      == (calendar.counts(day) and listed.covers(day) and timeline.covering(placements, day) > 0)
  }

  prove every day: Date {
    if timeline.covering(placements, day) == 0 {
      timeline.annual_pay_on(time.epoch_day(day), placements) == 0
    }
  }
}

// A period whose year is clear belongs to at most one that has a calendar.
proof fn years_share_no_period(
  reckonings: [Reckoning],
  years: [Year],
  history: History,
  periods: [Period],
  placements: [Stretch],
  deferred_pay: Amount?,
  today: Date,
) {
  require are_reckoned(reckonings, years, history, periods, placements, deferred_pay, today)
  require every period in periods { period.has_clear_year(years) }
  require every year in years { year.span.from <= year.span.to }
  claim have_own_periods(reckonings, periods.size)

  prove every found in reckonings {
    found.due is none or any period in periods { period.has_year(found.span) }
  }

  prove every later in 0..reckonings.size {
    every earlier in 0..later {
      every period in periods {
        not (period.has_year(reckonings[earlier].span) and period.has_year(reckonings[later].span))
      }
    }
  }
}

proof fn deferring_is_allowed(
  reckonings: [Reckoning],
  years: [Year],
  history: History,
  periods: [Period],
  placements: [Stretch],
  held: Amount,
  today: Date,
) {
  require are_reckoned(reckonings, years, history, periods, placements, none, today)
  require periods.size > 0, periods[periods.size - 1].has_clear_year(years)
  require agreement.are_consecutive(years)
  claim deferral.has_one_year(periods[periods.size - 1], reckonings)
  claim deferral.may_hold_back(reckonings, held, history, periods)
    == deferral.is_allowed(years, history, periods, placements, held)
}

proof fn deferring_is_reckoned(
  after: [Reckoning],
  before: [Reckoning],
  years: [Year],
  history: History,
  periods: [Period],
  placements: [Stretch],
  held: Amount,
  today: Date,
) {
  require are_reckoned(before, years, history, periods, placements, none, today)
  require deferral.is_held_back(after, before, held, periods)
  claim are_reckoned(after, years, history, periods, placements, held, today)
}
