// Finds the school years that are settled by their working days, and what's due for each.
part year_rules, proofs/school_years

import time { Date }
import ./agreement { Year }
import ./career { Career }
import ./deferral { cents_deferred, is_deferred }
import ./earnings { Earnings }
import ./history { History }
import ./money { Amount }
import ./payroll { Period }
import ./school_calendar { Calendar }
import ./sharing { Paycheck }
import ./spans { Span }
import ./timeline { Stretch }

// Why a year isn't settled.
pub type Unsettled = no_own_period | not_ended | unlisted_employment

// A school year that has a calendar, as far as the listed periods cover it.
pub data Reckoning {
  span: Span,
  own: List<Size>,  // the positions of its own periods
  earnings: Earnings,
  due: Amount?,  // none if it isn't settled
}

// Returns none if the year is settled, or has nothing to settle.
pub fn Reckoning.provisional_because(self, today: Date) -> Unsettled? {
  if @due is not none or (@own.is_empty() and @earnings.days_worked == 0) { return none }
  if @own.is_empty() { return :no_own_period }
  if today < @span.to { :not_ended } else { :unlisted_employment }
}

// Reckons each year that has a calendar and overlaps a period, by date. The periods are checked.
pub fn reckon(
  career: Career,
  periods: [Period],
  placements: [Stretch],
  deferred_pay: Amount?,
  today: Date,
) -> List<Reckoning> {
  spec history = career.history
  spec years = career.agreement.years
  proved require are_checked(history, periods, today)
  proved require timeline.cover_employment(placements, history, today)
  proved require every period in periods { period.has_clear_year(years) }
  claim succeeds == deferral.is_allowed(years, history, periods, placements, deferred_pay)
  claim if succeeds {
    are_reckoned(result, years, history, periods, placements, deferred_pay, today)
  }

  claim if succeeds { have_own_periods(result, periods.size) }

  var reckonings = List<Reckoning>()
  for at, year in career.agreement.years {
    invariant are_reckoned(reckonings, years[..at], history, periods, placements, none, today)

    calendar = year.calendar else continue
    if not periods.any(period => period.span().overlaps(year.span)) { continue }

    reckonings.push(reckon_year(year.span, calendar, career.history, periods, placements, today))
  }

  if deferred_pay is some(held) {
    spec before = reckonings
    proof deferring_is_allowed(before, years, history, periods, placements, held, today)
    deferral.hold_back(edit reckonings, held, career.history, periods)
    proof deferring_is_reckoned(
      reckonings, before, years, history, periods, placements, held, today,
    )
  }

  proof years_share_no_period(reckonings, years, history, periods, placements, deferred_pay, today)
  reckonings
}

// Reckons a year as if no pay were deferred.
fn reckon_year(
  year: Span,
  calendar: Calendar,
  history: History,
  periods: [Period],
  placements: [Stretch],
  today: Date,
) -> Reckoning {
  proved require are_checked(history, periods, today)
  proved require timeline.cover_employment(placements, history, today)
  claim result.span == year and result.is_right(calendar, history, periods, placements, none, today)

  proof earnings_are_for_days_worked(year, calendar, history, periods, placements, today)
  found = earnings.in_year(year, calendar, listed_days(periods), placements)
  Reckoning {
    span: year,
    own: own_periods(periods, year),
    earnings: found,
    due: if is_complete(year, history, periods, today) { found.earned } else { none },
  }
}

// The periods skip no work, so a day of employment is in one of them if it's in this span.
fn listed_days(periods: [Period]) -> Span {
  Span { from: periods[0].from, to: periods[periods.size - 1].to }
}

// Says whether a year is settled without any deferred pay.
fn is_complete(year: Span, history: History, periods: [Period], today: Date) -> Bool {
  proved require are_checked(history, periods, today)
  claim result == is_settled(year, history, periods, none, today)

  proof listed_days_are_in_periods(history, periods, today)
  listed = listed_days(periods)
  year.to <= today
    and history.spans_in(year).all(span => listed.contains(span))
    and periods.any(period => period.belongs_to(year))
}

fn own_periods(periods: [Period], year: Span) -> List<Size> {
  claim result == own_positions(year, periods)

  var own = List<Size>()
  for index, period in periods {
    invariant own == range_list(0, index)
      .filter(done => periods.get(done) is some(each) and each.has_year(year))

    if period.belongs_to(year) { own.push(index) }
  }

  own
}

// There's a paycheck for each period. Its pay by the grid is its part of the due in a settled year,
// and otherwise its usual share.
pub fn pay_by_grid(paychecks: [Paycheck], reckonings: [Reckoning]) -> List<Amount> {
  proved require have_own_periods(reckonings, paychecks.size)
  claim result.size == paychecks.size
  claim every year in reckonings { year.is_shared(result, paychecks) }
  claim every index, pay in result {
    pay == paychecks[index].usual_share
      or any year in reckonings { year.due is not none and year.own.has(index) }
  }

  var by_grid: List<Amount> = paychecks.map(paycheck => paycheck.usual_share)
  for count, year in reckonings {
    invariant every done in 0..count { reckonings[done].is_shared(by_grid, paychecks) }

    due = year.due else continue
    spec before = by_grid
    shares = sharing.share(due, year.own.map(index => paychecks[index]))
    for at, index in year.own {
      invariant every done in 0..at { by_grid[year.own[done]] == shares[done] }
      invariant every other, pay in by_grid { pay == before[other] or year.own.has(other) }

      by_grid[index] = shares[at]
    }
  }

  by_grid
}
