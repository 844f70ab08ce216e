// Finds the school years that are settled by their working days, and what's due for each.
import time { Date }
import ./calendar { Span }
import ./career { Career }
import ./earnings { Earnings }
import ./history { History }
import ./money { Amount }
import ./payroll { Period }
import ./settlement { Account }
import ./sharing
import ./timeline { Stretch }

// A school year that has a calendar, as far as the listed periods cover it.
pub data Reckoning {
  span: Span,
  own: List<Size>,  // the positions of its own periods
  earnings: Earnings,
  due: Amount?,  // none if it isn't settled
}

// Reckons each year that has a calendar and overlaps a period, by date. The periods are checked.
pub fn reckon(
  career: Career,
  periods: [Period],
  placements: [Stretch],
  today: Date,
) -> List<Reckoning> {
  // The periods skip no work, so a day of employment is in one of them if it's in this span.
  listed = Span { from: periods[0].from, to: periods[periods.size - 1].to }

  var reckonings = List<Reckoning>()
  for year in career.agreement.years {
    calendar = year.calendar else continue
    if not periods.any(period => period.span().overlaps(year.span)) { continue }

    own = own_periods(periods, year.span)
    found = earnings.in_year(year.span, calendar, listed, placements)
    is_settled = not own.is_empty() and is_complete(year.span, listed, career.history, today)
    due: Amount? = if is_settled { found.earned } else { none }
    reckonings.push(Reckoning { span: year.span, own, earnings: found, due })
  }

  reckonings
}

fn own_periods(periods: [Period], year: Span) -> List<Size> {
  var own = List<Size>()
  for index, period in periods {
    if period.belongs_to(year) { own.push(index) }
  }

  own
}

// Says whether a year has ended, with all its days of employment listed.
fn is_complete(year: Span, listed: Span, history: History, today: Date) -> Bool {
  year.to <= today and history.spans_in(year).all(span => listed.contains(span))
}

// There's an account for each period. In a settled year, its part of the due replaces its usual
// share.
pub fn share_dues(edit accounts: [Account], reckonings: [Reckoning]) {
  for year in reckonings {
    due = year.due else continue
    shares = sharing.share(due, year.own.map(index => accounts[index]))
    for at, index in year.own { accounts[index].proper = shares[at] }
  }
}
