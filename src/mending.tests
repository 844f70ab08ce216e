// Finds a drawn case's mistakes, sharing no code with the library, and mends them.
import ./drawn_cases { Drawn, ListedPeriod, is_weekday }
import ./worlds { all_years, day_count, day_in_year, days_in_year, end_of, year_of }

// What a drawn case can be refused for, in the order in which they're named.
pub type Mistake = high_number | low_number | wrong_calendar | late_deferral | large_recovery

pub fn has(drawn: Drawn, mistake: Mistake) -> Bool {
  ordinary = ordinary_periods(drawn)
  match mistake {
    :high_number => ordinary.sum(period => period.days() * drawn.periods_per_year - 384) > 0
    :low_number => all_years.any(
      year => ordinary.count(period => year_of(period.first) == year) - 1 > drawn.periods_per_year
    )
    :wrong_calendar => all_years.any(
      year => drawn.has_calendar(year)
        and (is_short(drawn, year) or (drawn.stray_holiday is some(day) and year_of(day) != year))
    )
    :late_deferral => drawn.deferred() is some((year, cents))
      and cents > 0
      and drawn.listed().any(period => period.last >= end_of(year))
    :large_recovery => drawn.protects_pay and large_recovery(drawn) is not none
  }
}

fn ordinary_periods(drawn: Drawn) -> List<ListedPeriod> {
  drawn.listed().filter(period => period.drawn.periods_per_year is none and not period.is_recess())
}

fn is_short(drawn: Drawn, year: Int) -> Bool {
  drawn.has_calendar(year) and 3 * drawn.working_days(year).size < days_in_year
}

// Returns the position in `periods` of one that has more recovered than it paid, and what it paid.
fn large_recovery(drawn: Drawn) -> (Int, Int)? {
  listed = drawn.listed()
  paychecks = drawn.paychecks()
  var first: Int = drawn.days_before_periods
  for at, period in drawn.periods {
    if listed.find_where(each => each.first == first) is some(index)
        and -(period.issued else 0) > paychecks[index] {
      return (at, paychecks[index])
    }

    first += period.extra_days + 1
  }

  none
}

// It changes little, so the case is often just within the limit.
pub fn mend(edit drawn: Drawn, mistake: Mistake) {
  while has(drawn, mistake) {
    match mistake {
      :high_number => drawn.periods_per_year -= 1
      :low_number => drawn.periods_per_year += 1
      :wrong_calendar => {
        drawn.stray_holiday = none
        for day in 0..day_count {
          if is_short(drawn, year_of(day))
              and is_weekday(day)
              and edit drawn.calendars[year_of(day)] is some(days) {
            days[day_in_year(day)] = :term
          }
        }
      }
      :late_deferral => drawn.deferral = :held(0)
      :large_recovery => if large_recovery(drawn) is some((at, paid)) {
        drawn.periods[at].issued = -paid
      }
    }
  }
}

pub fn mended(unmended: Drawn) -> Drawn {
  var drawn = copy unmended
  for mistake in Mistake.all { mend(edit drawn, mistake) }
  drawn
}
