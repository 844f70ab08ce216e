// What's promised of the years that have a calendar.
part of back_pay

pub spec fn is_settled(year: SchoolYear, case: Case, today: Date) -> Bool {
  year.calendar is not none
    and school_years.is_settled(
      year.span(),
      case.history,
      case.payroll.periods_in_order(),
      case.payroll.deferred_pay,
      today,
    )
}

pub spec fn cents_earned(year: SchoolYear, case: Case, placements: [Stretch]) -> Int {
  calendar = year.calendar else return 0
  school_years.cents_earned(
    year.span(),
    calendar,
    case.history,
    case.payroll.periods_in_order(),
    placements,
  )
}

pub spec fn cents_due(year: SchoolYear, case: Case, placements: [Stretch]) -> Int {
  cents_earned(year, case, placements) - deferral.cents_deferred(
    year.span(),
    case.payroll.periods_in_order(),
    case.payroll.deferred_pay,
  )
}

// The positions of a year's own periods, and so of their lines.
pub spec fn own(year: SchoolYear, case: Case) -> [Int] {
  school_years.own_positions(year.span(), case.payroll.periods_in_order())
}

pub spec fn add_up_to_dues(lines: [Line], case: Case, placements: [Stretch], today: Date) -> Bool {
  opaque
  lines.size == case.payroll.periods_in_order().size and every year in case.agreement.years {
    if is_settled(year, case, today) {
      own(year, case).sum(index => lines[index].proper.units) == cents_due(year, case, placements)
    }
  }
}

// src/sharing.stet says which periods are raised or lowered.
pub spec fn share_dues_in_order(
  lines: [Line],
  case: Case,
  placements: [Stretch],
  today: Date,
) -> Bool {
  opaque
  any paychecks: List<Paycheck> {
    have_usual_shares(paychecks, case.payroll.periods_in_order(), case.payroll, placements)
      and every year in case.agreement.years {
        if is_settled(year, case, today) { is_shared(year, lines, paychecks, case, placements) }
      }
  }
}

pub spec fn is_shared(
  year: SchoolYear,
  lines: [Line],
  paychecks: [Paycheck],
  case: Case,
  placements: [Stretch],
) -> Bool {
  opaque
  lines.size == paychecks.size == case.payroll.periods_in_order().size
    and sharing.is_shared(
      cents_due(year, case, placements),
      own(year, case).map(index => lines[index].proper),
      own(year, case).map(index => paychecks[index]),
    )
}

pub spec fn have_usual_shares(
  paychecks: [Paycheck],
  periods: [Period],
  payroll: Payroll,
  placements: [Stretch],
) -> Bool {
  are_paychecks_for(paychecks, periods) and every index, paycheck in paychecks {
    usual_share.is_for(paycheck.usual_share, periods[index], payroll, placements)
  }
}

pub spec fn are_paychecks_for(paychecks: [Paycheck], periods: [Period]) -> Bool {
  paychecks.size == periods.size and every index, paycheck in paychecks {
    paycheck.paid == periods[index].paid and paycheck.issued == periods[index].back_pay_issued
  }
}

pub spec fn hold_nothing_back(
  lines: [Line],
  case: Case,
  placements: [Stretch],
  today: Date,
) -> Bool {
  opaque
  periods = case.payroll.periods_in_order()
  lines.size == periods.size and every year in case.agreement.years {
    if is_settled(year, case, today) and any period in periods { year.to <= period.to } {
      own(year, case).sum(index => lines[index].proper.units)
        == cents_earned(year, case, placements)
    }
  }
}

// A settled year's corrected pay is its due, or just its existing pay if that's more and is
// protected.
pub spec fn pay_dues_once(lines: [Line], case: Case, placements: [Stretch], today: Date) -> Bool {
  opaque
  periods = case.payroll.periods_in_order()
  lines.size == periods.size and every year in case.agreement.years {
    if is_settled(year, case, today) {
      due = cents_due(year, case, placements)
      existing = own(year, case).sum(index => existing_pay(periods[index]).units)
      own(year, case).sum(index => lines[index].corrected.units)
        == if case.agreement.policy.protects_pay { max(due, existing) } else { due }
    }
  }
}

pub spec fn are_year_lines_for(
  rows: [YearLine],
  lines: [Line],
  case: Case,
  placements: [Stretch],
  today: Date,
) -> Bool {
  opaque
  (every row in rows {
    any year in case.agreement.years {
      has_row(year, case) and row.is_for(year, lines, case, placements, today)
    }
  })
    and (every year in case.agreement.years {
      if has_row(year, case) {
        any row in rows { row.from == year.from and row.to == year.to }
      }
    })
    and every later in 0..rows.size {
      every earlier in 0..later { rows[earlier].to < rows[later].from }
    }
}

pub spec fn has_row(year: SchoolYear, case: Case) -> Bool {
  year.calendar is not none
    and any period in case.payroll.periods_in_order() { period.overlaps(year.span()) }
}

pub spec fn YearLine.is_for(
  self,
  year: SchoolYear,
  lines: [Line],
  case: Case,
  placements: [Stretch],
  today: Date,
) -> Bool {
  opaque
  periods = case.payroll.periods_in_order()
  @from == year.from
    and @to == year.to
    and year.calendar is some(calendar)
    and @working_days == calendar.count_in(year.span())
    and @days_worked == school_years.days_worked(year.span(), calendar, case.history, periods)
    and @earned.units == cents_earned(year, case, placements)
    and @is_settled == is_settled(year, case, today)
    and (@provisional_because is not none) == is_provisional(year, case, today)
    and (if @provisional_because is some(reason) { is_true_reason(reason, year, case, today) })
    and lines.size == periods.size
    and @paid == own(year, case).sum(index => lines[index].paid)
    and @back_pay == own(year, case).sum(index => lines[index].back_pay)
}

// The year is unsettled, and has a period of its own or a day worked. Either gives it a row.
pub spec fn is_provisional(year: SchoolYear, case: Case, today: Date) -> Bool {
  opaque
  periods = case.payroll.periods_in_order()
  year.calendar is some(calendar)
    and not is_settled(year, case, today)
    and ((any period in periods { period.has_year(year.span()) })
      or school_years.days_worked(year.span(), calendar, case.history, periods) > 0)
}

// The reason is the first that applies.
pub spec fn is_true_reason(reason: Unsettled, year: SchoolYear, case: Case, today: Date) -> Bool {
  opaque
  periods = case.payroll.periods_in_order()
  has_own_period = any period in periods { period.has_year(year.span()) }
  match reason {
    :no_own_period => not has_own_period
    :not_ended => has_own_period and today < year.to
    :unlisted_employment => has_own_period
      and year.to <= today
      and not school_years.is_all_listed(year.span(), case.history, periods)
  }
}
