// Lemmas that carry what's proved of the reckonings over to a statement's years.
part of back_pay

// `school_years.are_reckoned`, for the years as they're written.
spec fn are_reckonings_of(
  reckonings: [Reckoning],
  case: Case,
  placements: [Stretch],
  today: Date,
) -> Bool {
  (every found in reckonings {
    any year in case.agreement.years {
      has_row(year, case) and is_reckoning_of(found, year, case, placements, today)
    }
  })
    and (every year in case.agreement.years {
      if has_row(year, case) {
        any found in reckonings { is_reckoning_of(found, year, case, placements, today) }
      }
    })
    and every later in 0..reckonings.size {
      every earlier in 0..later { reckonings[earlier].span.to < reckonings[later].span.from }
    }
}

spec fn is_reckoning_of(
  found: Reckoning,
  year: SchoolYear,
  case: Case,
  placements: [Stretch],
  today: Date,
) -> Bool {
  found.span == year.span()
    and year.calendar is some(calendar)
    and found.is_right(
      calendar,
      case.history,
      case.payroll.periods_in_order(),
      placements,
      case.payroll.deferred_pay,
      today,
    )
}

proof fn reckonings_are_as_written(
  reckonings: [Reckoning],
  career: Career,
  case: Case,
  placements: [Stretch],
  today: Date,
) {
  require career.agreement.is_read_from(case.agreement)
  require school_years.are_reckoned(
    reckonings,
    career.agreement.years,
    case.history,
    case.payroll.periods_in_order(),
    placements,
    case.payroll.deferred_pay,
    today,
  )
  claim are_reckonings_of(reckonings, case, placements, today)

  agreement.years_match(career.agreement, case.agreement)
}

spec fn shows(row: YearLine, year: Reckoning, lines: [Line], today: Date) -> Bool {
  row.from == year.span.from
    and row.to == year.span.to
    and row.working_days == year.earnings.working_days
    and row.days_worked == year.earnings.days_worked
    and row.earned == year.earnings.earned
    and row.is_settled == (year.due is not none)
    and row.provisional_because == year.provisional_because(today)
    and if every index in year.own { index < lines.size } {
      row.paid == year.own.sum(index => lines[index].paid)
        and row.back_pay == year.own.sum(index => lines[index].back_pay)
    }
}

proof fn year_lines_keep_promises(
  rows: [YearLine],
  reckonings: [Reckoning],
  lines: [Line],
  case: Case,
  placements: [Stretch],
  today: Date,
) {
  require are_reckonings_of(reckonings, case, placements, today)
  require lines.size == case.payroll.periods_in_order().size
  require rows.size == reckonings.size
    and every index, row in rows { shows(row, reckonings[index], lines, today) }
  claim are_year_lines_for(rows, lines, case, placements, today)
  claim (any row in rows { row.provisional_because is not none })
    == any year in case.agreement.years { is_provisional(year, case, today) }

  prove every found in reckonings {
    every year in case.agreement.years {
      if is_reckoning_of(found, year, case, placements, today) {
        (found.provisional_because(today) is not none) == is_provisional(year, case, today)
          and if found.provisional_because(today) is some(reason) {
            is_true_reason(reason, year, case, today)
          }
      }
    }
  } by {
    reason_is_right(found, year, case, placements, today)
  }

  prove every year in case.agreement.years {
    if is_provisional(year, case, today) { has_row(year, case) }
  } by {
    provisional_year_has_row(year, case, today)
  }
}

proof fn reason_is_right(
  found: Reckoning,
  year: SchoolYear,
  case: Case,
  placements: [Stretch],
  today: Date,
) {
  require is_reckoning_of(found, year, case, placements, today)
  claim (found.provisional_because(today) is not none) == is_provisional(year, case, today)
  claim if found.provisional_because(today) is some(reason) {
    is_true_reason(reason, year, case, today)
  }

  prove (found.own.size > 0)
    == any period in case.payroll.periods_in_order() { period.has_year(year.span()) }
}

proof fn provisional_year_has_row(year: SchoolYear, case: Case, today: Date) {
  claim if is_provisional(year, case, today) { has_row(year, case) }
}
