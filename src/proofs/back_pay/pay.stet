// Lemmas that carry what's proved of the shares over to a statement's lines.
part of back_pay

// The days of employment that the periods don't account for are those outside them.
proof fn other_days_are_outside(periods: [Period], history: History, hired: Date, today: Date) {
  require payroll.are_in_order(periods, today), history.starts_on(hired)

  spec inside = periods.sum(period => history.calendar_days_employed(period.from, period.to))
  claim counts_days_outside(
    history.calendar_days_employed(hired, today) - inside,
    periods,
    history,
    today,
  )

  // These steps keep the search short.
  days = range_list(time.epoch_day(hired), time.epoch_day(today) + 1)
  payroll.periods_add_up_to_days(periods, history, time.epoch_day(hired), today)
  prove days.count(day => history.works_on(day))
    == days.count(day => history.works_on(day) and payroll.has_day(periods, day))
      + days.count(day => history.works_on(day) and not payroll.has_day(periods, day))
}

proof fn lines_keep_promises(
  lines: [Line],
  by_grid: [Amount],
  paychecks: List<Paycheck>,
  reckonings: [Reckoning],
  case: Case,
  placements: [Stretch],
  today: Date,
) {
  require are_reckonings_of(reckonings, case, placements, today)
  require have_usual_shares(paychecks, case.payroll.periods_in_order(), case.payroll, placements)
  require lines.size == by_grid.size == paychecks.size
  require every index, line in lines { line.proper == by_grid[index] }
  require every year in reckonings { year.is_shared(by_grid, paychecks) }
  require every index, pay in by_grid {
    pay == paychecks[index].usual_share
      or any year in reckonings { year.due is not none and year.own.has(index) }
  }

  require has_no_mistake(case), payroll.are_in_order(case.payroll.periods_in_order(), today)
  require are_lines_for(lines, case.payroll.periods_in_order(), case.agreement.policy.protects_pay)
  claim are_paid_by(lines, case, placements, today)
  claim share_dues_in_order(lines, case, placements, today)
  claim add_up_to_dues(lines, case, placements, today)
  claim pay_dues_once(lines, case, placements, today)
  claim hold_nothing_back(lines, case, placements, today)

  prove every year in case.agreement.years {
    if is_settled(year, case, today) { is_shared(year, lines, paychecks, case, placements) }
  } by {
    prove own(year, case).map(index => lines[index].proper)
      == own(year, case).map(index => by_grid[index])
  }

  dues_are_paid_once(lines, paychecks, case, placements, today)
  ended_years_defer_nothing(lines, case, placements, today)
}

proof fn dues_are_paid_once(
  lines: [Line],
  paychecks: [Paycheck],
  case: Case,
  placements: [Stretch],
  today: Date,
) {
  require every year in case.agreement.years {
    if is_settled(year, case, today) { is_shared(year, lines, paychecks, case, placements) }
  }

  require has_no_mistake(case), are_paychecks_for(paychecks, case.payroll.periods_in_order())
  require are_lines_for(lines, case.payroll.periods_in_order(), case.agreement.policy.protects_pay)
  claim add_up_to_dues(lines, case, placements, today)
  claim pay_dues_once(lines, case, placements, today)

  periods = case.payroll.periods_in_order()
  prove every year in case.agreement.years {
    if is_settled(year, case, today) {
      own(year, case).sum(index => lines[index].corrected.units)
        == if case.agreement.policy.protects_pay {
          max(
            cents_due(year, case, placements),
            own(year, case).sum(index => existing_pay(periods[index]).units),
          )
        } else {
          cents_due(year, case, placements)
        }
    }
  } by {
    due_is_paid_once(
      cents_due(year, case, placements),
      own(year, case),
      lines,
      paychecks,
      periods,
      case.agreement.policy.protects_pay,
    )
  }
}

// A year's periods are all raised or all lowered, so protection keeps all their pay or none.
proof fn due_is_paid_once(
  due: Int,
  positions: [Int],
  lines: [Line],
  paychecks: [Paycheck],
  periods: [Period],
  protects_pay: Bool,
) {
  require are_paychecks_for(paychecks, periods), are_lines_for(lines, periods, protects_pay)
  require every index in positions { 0 <= index < periods.size }
  require lines.size == periods.size
  require if protects_pay {
    every period in periods { existing_pay(period) >= 0 }
  }

  require sharing.is_shared(
    due,
    positions.map(index => lines[index].proper),
    positions.map(index => paychecks[index]),
  )

  spec existing = positions.sum(index => existing_pay(periods[index]).units)
  claim positions.sum(index => lines[index].corrected.units)
    == if protects_pay { max(due, existing) } else { due }

  starts = positions.map(index => paychecks[index]).sum(paycheck => sharing.start(paycheck)).units

  if protects_pay and due < starts {
    prove every index in positions {
      lines[index].corrected.units == existing_pay(periods[index]).units
    }
  }
}

proof fn ended_years_defer_nothing(lines: [Line], case: Case, placements: [Stretch], today: Date) {
  require has_no_mistake(case), payroll.are_in_order(case.payroll.periods_in_order(), today)
  require add_up_to_dues(lines, case, placements, today)
  claim hold_nothing_back(lines, case, placements, today)
}
