// Finds the school years that are settled by their working days, and what's due for each.
part year_rules, proofs/school_years

import time { Date }
import ./agreement { Year }
import ./calendar { Span }
import ./career { Career }
import ./earnings { Earnings }
import ./history { History }
import ./money { Amount }
import ./payroll { Period }
import ./problem { Problem }
import ./school_calendar { Calendar }
import ./settlement { Account }
import ./sharing
import ./timeline { Stretch }

// Why a year isn't settled.
pub type Unsettled = no_own_period | not_ended | unlisted_employment

// A school year that has a calendar, as far as the listed periods cover it.
pub data Reckoning {
  span: Span,
  own: List<Size>,  // the positions of its own periods
  earnings: Earnings,
  due: Amount?,  // none if it isn't settled
}

// Returns none if the year is settled, or has nothing to settle.
pub fn Reckoning.provisional_because(self, today: Date) -> Unsettled? {
  if @due is not none or (@own.is_empty() and @earnings.days_worked == 0) { return none }
  if @own.is_empty() { return :no_own_period }
  if today < @span.to { :not_ended } else { :unlisted_employment }
}

// Reckons each year that has a calendar and overlaps a period, by date. The periods are checked.
pub fn reckon(
  career: Career,
  periods: [Period],
  placements: [Stretch],
  deferred_pay: Amount?,
  today: Date,
) -> List<Reckoning> {
  spec history = career.history
  proved require are_checked(history, periods, today)
  proved require timeline.cover_employment(placements, history, today)
  claim succeeds
    == allow_deferring(career.agreement.years, history, periods, placements, deferred_pay)
  claim if succeeds {
    are_reckoned(result, career.agreement.years, history, periods, placements, deferred_pay, today)
  }

  last = periods[periods.size - 1]
  years = career.agreement.years
  if deferred_pay is not none
      and not years.any(year => year.calendar is not none and last.belongs_to(year.span)) {
    fail Problem.deferred_without_calendar(last.span())
  }

  var reckonings = List<Reckoning>()
  for at, year in years {
    invariant every done in years[..at] {
      if done.calendar is some(calendar) {
        may_defer(done.span, calendar, history, periods, placements, deferred_pay)
      }
    }

    invariant are_reckoned(
      reckonings,
      years[..at],
      career.history,
      periods,
      placements,
      deferred_pay,
      today,
    )

    calendar = year.calendar else continue
    if not periods.any(period => period.span().overlaps(year.span)) { continue }

    reckonings.push(
      reckon_year(year.span, calendar, career.history, periods, placements, deferred_pay, today)
    )
  }

  reckonings
}

fn reckon_year(
  year: Span,
  calendar: Calendar,
  history: History,
  periods: [Period],
  placements: [Stretch],
  deferred_pay: Amount?,
  today: Date,
) -> Reckoning {
  proved require are_checked(history, periods, today)
  proved require timeline.cover_employment(placements, history, today)
  claim succeeds == may_defer(year, calendar, history, periods, placements, deferred_pay)
  claim if succeeds {
    result.span == year
      and result.is_right(calendar, history, periods, placements, deferred_pay, today)
  }

  proof earnings_are_for_days_worked(year, calendar, history, periods, placements, today)
  found = earnings.in_year(year, calendar, listed_days(periods), placements)
  Reckoning {
    span: year,
    own: own_periods(periods, year),
    earnings: found,
    due: due_for(year, found.earned, history, periods, deferred_pay, today),
  }
}

// The periods skip no work, so a day of employment is in one of them if it's in this span.
fn listed_days(periods: [Period]) -> Span {
  Span { from: periods[0].from, to: periods[periods.size - 1].to }
}

// Returns none if the year isn't settled.
fn due_for(
  year: Span,
  earned: Amount,
  history: History,
  periods: [Period],
  deferred_pay: Amount?,
  today: Date,
) -> Amount? {
  proved require are_checked(history, periods, today)

  spec held = cents_deferred(year, periods, deferred_pay)
  claim fails
    == (is_deferred(year, periods, deferred_pay)
      and not (is_listed_from_start(year, history, periods) and held <= earned.units))
  claim if succeeds {
    (result is not none) == is_settled(year, history, periods, deferred_pay, today)
  }

  claim if succeeds and result is some(due) { due.units == earned.units - held }

  proof listed_days_are_in_periods(history, periods, today)
  listed = listed_days(periods)
  employed = history.spans_in(year)
  if deferred_pay is some(deferred) and periods[periods.size - 1].belongs_to(year) {
    // Otherwise some of the deferred pay could be for days that aren't in the earnings.
    if employed.any(span => span.from < listed.from) {
      fail Problem.deferred_from_midyear(year.from)
    }

    if earned < deferred { fail Problem.deferred_not_earned(year.from, earned) }
    return earned - deferred
  }

  is_complete = year.to <= today and employed.all(span => listed.contains(span))
  if is_complete and periods.any(period => period.belongs_to(year)) { earned } else { none }
}

fn own_periods(periods: [Period], year: Span) -> List<Size> {
  claim result == own_positions(year, periods)

  var own = List<Size>()
  for index, period in periods {
    invariant own == range_list(0, index)
      .filter(done => periods.get(done) is some(each) and each.has_year(year))

    if period.belongs_to(year) { own.push(index) }
  }

  own
}

// There's an account for each period. In a settled year, its part of the due replaces its usual
// share.
pub fn share_dues(edit accounts: [Account], reckonings: [Reckoning]) {
  proved require have_own_periods(reckonings, accounts.size)

  spec usual = old accounts
  claim every year in reckonings { year.is_shared(accounts, usual) }
  claim every index, account in accounts {
    account.paid == usual[index].paid
      and account.issued == usual[index].issued
      and (account.proper == usual[index].proper
        or any year in reckonings { year.due is not none and year.own.has(index) })
  }

  for count, year in reckonings {
    invariant every done in 0..count { reckonings[done].is_shared(accounts, old accounts) }

    due = year.due else continue
    spec before = accounts

    // No earlier year has touched this one's accounts.
    prove every index in year.own { accounts[index] == (old accounts)[index] }
    shares = sharing.share(due, year.own.map(index => accounts[index]))
    for at, index in year.own {
      invariant every done in 0..at { accounts[year.own[done]].proper == shares[done] }
      invariant every other, account in accounts {
        account.paid == before[other].paid
          and account.issued == before[other].issued
          and (account.proper == before[other].proper or year.own.has(other))
      }

      accounts[index].proper = shares[at]
    }
  }
}
