// What a school year's working days earned.
import ./calendar { Span }
import ./history { full_load }
import ./money { Amount, Money }
import ./school_calendar { Calendar }
import ./timeline { Stretch }

pub data Earnings { working_days: Int, days_worked: Int, earned: Amount }

// Each working day that's in `listed` and in a stretch earns an equal part of its annual pay. The
// total is rounded once.
pub fn in_year(year: Span, calendar: Calendar, listed: Span, stretches: [Stretch]) -> Earnings {
  days = calendar.working_days(year)
  var days_worked = 0, total: i128 = 0
  for day in days {
    if not listed.covers(day) { continue }
    stretch = stretches.first_where(each => each.span().covers(day)) else continue
    days_worked += 1
    total += i128(stretch.placement.salary.units) * stretch.load.units
  }

  divisor = i128(full_load.units * days.size)
  earned = Money.units(Int((2 * total + divisor) / (2 * divisor)))  // Half a cent rounds up.
  Earnings { working_days: days.size, days_worked, earned }
}
