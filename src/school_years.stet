// Finds the school years that are settled by their working days, and what's due for each.
import time { Date }
import ./calendar { Span }
import ./career { Career }
import ./earnings { Earnings }
import ./history { History }
import ./money { Amount }
import ./payroll { Period }
import ./problem { Problem }
import ./settlement { Account }
import ./sharing
import ./timeline { Stretch }

// A school year that has a calendar, as far as the listed periods cover it.
pub data Reckoning {
  span: Span,
  own: List<Size>,  // the positions of its own periods
  earnings: Earnings,
  due: Amount?,  // none if it isn't settled
}

// Reckons each year that has a calendar and overlaps a period, by date. The periods are checked.
pub fn reckon(
  career: Career,
  periods: [Period],
  placements: [Stretch],
  deferred_pay: Amount?,
  today: Date,
) -> List<Reckoning> {
  last = periods[periods.size - 1]
  years = career.agreement.years
  if deferred_pay is not none
      and not years.any(year => year.calendar is not none and last.belongs_to(year.span)) {
    fail Problem.deferred_without_calendar(last.span())
  }

  var reckonings = List<Reckoning>()
  for year in years {
    calendar = year.calendar else continue
    if not periods.any(period => period.span().overlaps(year.span)) { continue }

    found = earnings.in_year(year.span, calendar, listed_days(periods), placements)
    reckonings.push(Reckoning {
      span: year.span,
      own: own_periods(periods, year.span),
      earnings: found,
      due: due_for(year.span, found.earned, career.history, periods, deferred_pay, today),
    })
  }

  reckonings
}

// The periods skip no work, so a day of employment is in one of them if it's in this span.
fn listed_days(periods: [Period]) -> Span {
  Span { from: periods[0].from, to: periods[periods.size - 1].to }
}

// Returns none if the year isn't settled.
fn due_for(
  year: Span,
  earned: Amount,
  history: History,
  periods: [Period],
  deferred_pay: Amount?,
  today: Date,
) -> Amount? {
  listed = listed_days(periods)
  employed = history.spans_in(year)
  if deferred_pay is some(deferred) and periods[periods.size - 1].belongs_to(year) {
    // Otherwise some of the deferred pay could be for days that aren't in the earnings.
    if employed.any(span => span.from < listed.from) {
      fail Problem.deferred_from_midyear(year.from)
    }

    if earned < deferred { fail Problem.deferred_not_earned(year.from, earned) }
    return earned - deferred
  }

  is_complete = year.to <= today and employed.all(span => listed.contains(span))
  if is_complete and periods.any(period => period.belongs_to(year)) { earned } else { none }
}

fn own_periods(periods: [Period], year: Span) -> List<Size> {
  var own = List<Size>()
  for index, period in periods {
    if period.belongs_to(year) { own.push(index) }
  }

  own
}

// There's an account for each period. In a settled year, its part of the due replaces its usual
// share.
pub fn share_dues(edit accounts: [Account], reckonings: [Reckoning]) {
  for year in reckonings {
    due = year.due else continue
    shares = sharing.share(due, year.own.map(index => accounts[index]))
    for at, index in year.own { accounts[index].proper = shares[at] }
  }
}
