// What a school year's working days earned.
import time { Date, epoch_day }
import ./history { full_load }
import ./money { Amount, nearest_cent }
import ./school_calendar { Calendar }
import ./spans { Span }
import ./timeline { Stretch, annual_pay_on }

pub data Earnings { working_days: Int, days_worked: Int, earned: Amount }

// Divides some days' annual pay, which is in ten-thousandths of a cent, by a year's working days.
pub spec fn cents_for(annual_pay: Int, working_days: Int) -> Int {
  opaque
  spec per_cent = 10_000 * working_days

  // It's the nearest cent, and half a cent goes up.
  claim if working_days > 0 and annual_pay >= 0 {
    -per_cent < 2 * (result * per_cent - annual_pay) <= per_cent
  }

  if working_days > 0 { (annual_pay + 5000 * working_days) / (10_000 * working_days) } else { 0 }
}

// Each working day that's in `listed` and in a stretch earns an equal part of its annual pay. The
// total is rounded once.
pub fn in_year(year: Span, calendar: Calendar, listed: Span, stretches: [Stretch]) -> Earnings {
  proved require every day: Date { timeline.covering(stretches, day) <= 1 }

  spec all_days = year.from.through(year.to)
  claim result.working_days == calendar.count_in(year)
  claim result.days_worked == all_days.count(
    day => calendar.counts(day) and listed.covers(day) and timeline.covering(stretches, day) > 0
  )
  claim result.earned.units == cents_for(
    all_days.sum(day => if calendar.counts(day) and listed.covers(day) {
      annual_pay_on(epoch_day(day), stretches)
    } else {
      0
    }),
    calendar.count_in(year),
  )

  days = calendar.working_days(year)
  var days_worked = 0, total: i128 = 0
  for at, day in days {
    invariant days_worked
      == days[..at].count(done => listed.covers(done) and timeline.covering(stretches, done) > 0)
    invariant total >= 0
      and total == days[..at].sum(done => if listed.covers(done) {
        annual_pay_on(epoch_day(done), stretches)
      } else {
        0
      })

    proof one_stretch_pays(stretches, day)
    if not listed.covers(day) { continue }
    stretch = stretches.first_where(each => each.span().covers(day)) else continue
    days_worked += 1
    total += i128(stretch.placement.salary.units) * stretch.load.units
  }

  prove days.size == calendar.count_in(year)
  prove total == all_days.sum(day => if calendar.counts(day) and listed.covers(day) {
    annual_pay_on(epoch_day(day), stretches)
  } else {
    0
  }) by {
    filter_sum(
      all_days,
      day => calendar.counts(day),
      day => if listed.covers(day) { annual_pay_on(epoch_day(day), stretches) } else { 0 },
    )
  }

  earned = nearest_cent(total, full_load.units * days.size)
  prove earned.units == cents_for(total, days.size)
  Earnings { working_days: days.size, days_worked, earned }
}

proof fn one_stretch_pays(stretches: [Stretch], day: Date) {
  require timeline.covering(stretches, day) <= 1
  decreases stretches.size
  claim if timeline.covering(stretches, day) == 0 { annual_pay_on(epoch_day(day), stretches) == 0 }
  claim every stretch in stretches {
    if stretch.from <= day <= stretch.to {
      annual_pay_on(epoch_day(day), stretches)
        == stretch.placement.salary.units * stretch.load.units
    }
  }

  if stretches.size > 0 { one_stretch_pays(stretches[..stretches.size - 1], day) }
}
