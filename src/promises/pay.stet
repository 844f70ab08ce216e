// What's promised of each pay period's line.
part of back_pay

// There's one line for each period, in order, with that period's dates and pay.
pub spec fn are_lines_for(lines: [Line], periods: [Period], protects_pay: Bool) -> Bool {
  opaque
  lines.size == periods.size
    and every index, line in lines { line.is_for(periods[index], protects_pay) }
}

// Pay is corrected to just what the grid gives, unless existing pay is more and is protected.
pub spec fn Line.is_for(self, period: Period, protects_pay: Bool) -> Bool {
  existing = existing_pay(period)
  @from == period.from
    and @to == period.to
    and @paid == period.paid
    and @corrected == (if protects_pay and existing > @proper { existing } else { @proper })
    and @paid + @already_issued + @back_pay == @corrected
}

// What was paid for a period, less any of it that has been recovered.
pub spec fn existing_pay(period: Period) -> Money {
  if period.back_pay_issued < 0 { period.paid + period.back_pay_issued } else { period.paid }
}

// It may be counted from any day that isn't after the hire.
pub spec fn counts_days_outside(
  count: Int,
  periods: [Period],
  history: History,
  today: Date,
) -> Bool {
  opaque
  any start: Date {
    (every spell in history.employment { start <= spell.from })
      and count == range_list(time.epoch_day(start), time.epoch_day(today) + 1)
        .count(day => history.works_on(day) and not payroll.has_day(periods, day))
  }
}

// Outside the settled years, a period's pay by the grid is its usual share.
pub spec fn are_paid_by(lines: [Line], case: Case, placements: [Stretch], today: Date) -> Bool {
  opaque
  periods = case.payroll.periods_in_order()
  lines.size == periods.size and every index, line in lines {
    usual_share.is_for(line.proper, periods[index], case.payroll, placements)
      or any year in case.agreement.years {
        is_settled(year, case, today) and periods[index].has_year(year.span())
      }
  }
}

// No period is paid more than it's still owed by its own figures. It's paid less only when the
// earlier ones are owed nothing, and only the last is charged for back pay that wasn't its own.
pub spec fn pay_oldest_debts_first(lines: [Line], periods: [Period], protects_pay: Bool) -> Bool {
  opaque
  lines.size == periods.size and every index, line in lines {
    (line.back_pay <= line.balance(periods[index]) or (protects_pay and line.back_pay == 0))
      and if line.back_pay < line.balance(periods[index]) {
        (line.back_pay >= 0 or index == lines.size - 1)
          and every earlier in 0..index { lines[earlier].back_pay <= 0 }
      }
  }
}

pub spec fn Line.balance(self, period: Period) -> Money {
  @corrected - period.paid - period.back_pay_issued
}

// Back pay never takes all that a period has had past what the grid gives for it.
pub spec fn stay_within_grid(lines: [Line], periods: [Period]) -> Bool {
  opaque
  lines.size == periods.size and every index, line in lines {
    if line.back_pay > 0 {
      periods[index].paid + periods[index].back_pay_issued + line.back_pay <= line.proper
    }
  }
}

// Nothing is taken back, and no period is corrected to less than its existing pay.
pub spec fn keep_existing_pay(lines: [Line], periods: [Period]) -> Bool {
  opaque
  lines.size == periods.size and every index, line in lines {
    line.back_pay >= 0 and line.corrected >= existing_pay(periods[index])
  }
}

// The contributions are the back pay at the latest rates that had begun by the period's last day.
pub spec fn Line.contributes_by(self, plan: [Rates]) -> Bool {
  opaque
  any rates in plan {
    rates.from <= @to
      and (every other in plan { not (rates.from < other.from <= @to) })
      and retirement.is_share(@contributions.employee, @back_pay, rates.employee)
      and retirement.is_share(@contributions.employer, @back_pay, rates.employer)
  }
}
