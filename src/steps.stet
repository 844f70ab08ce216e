// The helpers of `correct`, in the order that it calls them.
part of back_pay

// Returns the periods in order. Fails if they have a fault, or if one's school year is in doubt.
fn checked_periods(case: Case, career: Career, today: Date) -> List<Period> {
  proved require is_career_of(career, case)
  claim succeeds
    == (case.payroll.is_valid(case.history, today)
      and have_clear_years(case.payroll.periods_in_order(), case.agreement.years))
  claim if succeeds {
    result == case.payroll.periods_in_order() and is_permutation(result, case.payroll.periods)
  }

  claim if succeeds {
    every period in result { period.has_clear_year(career.agreement.years) }
  }

  proof clear_years_are_as_written(career, case)
  periods = case.payroll.checked_periods(case.history, today)
  payroll.check_years(periods, career.agreement.years)
  periods
}

// `school_years.reckon`, with its claims said of the years as they're written.
fn reckoned_years(
  case: Case,
  career: Career,
  periods: [Period],
  placements: [Stretch],
  today: Date,
) -> List<Reckoning> {
  proved require is_career_of(career, case), periods == case.payroll.periods_in_order()
  proved require school_years.are_checked(case.history, periods, today)
  proved require timeline.cover_employment(placements, case.history, today)
  proved require every period in periods { period.has_clear_year(career.agreement.years) }
  claim succeeds == (case.payroll.deferred_pay is none or may_defer(case, placements))
  claim if succeeds { are_reckonings_of(result, case, placements, today) }
  claim if succeeds { school_years.have_own_periods(result, periods.size) }

  proof deferral_is_as_written(career, case, placements)
  years = school_years.reckon(career, periods, placements, case.payroll.deferred_pay, today)
  proof reckonings_are_as_written(years, career, case, placements, today)
  years
}

fn paychecks_for(periods: [Period], payroll: Payroll, placements: [Stretch]) -> List<Paycheck> {
  claim have_usual_shares(result, periods, payroll, placements)

  periods.map(period => Paycheck {
    usual_share: usual_share.for_period(period, payroll, placements),
    paid: period.paid,
    issued: period.back_pay_issued,
  })
}

// Returns a line for each period, and any excess of issued back pay that the teacher keeps.
fn period_lines(case: Case, periods: [Period], by_grid: [Amount]) -> (List<Line>, Money) {
  proved require by_grid.size == periods.size

  spec protects = case.agreement.policy.protects_pay
  claim succeeds == have_rates(periods, case.retirement)
  claim if succeeds {
    result.0.sum(line => line.back_pay) - result.1
      == result.0.sum(line => line.corrected)
        - periods.sum(period => period.paid + period.back_pay_issued)
        - case.payroll.lump_sums_issued
  }

  claim if succeeds and result.1 != 0 {
    protects and result.1 > 0 and every line in result.0 { line.back_pay == 0 }
  }

  claim if succeeds and protects { keep_existing_pay(result.0, periods) }
  claim if succeeds { are_lines_for(result.0, periods, protects) }
  claim if succeeds { pay_oldest_debts_first(result.0, periods, protects) }
  claim if succeeds { stay_within_grid(result.0, periods) }
  claim if succeeds {
    every line in result.0 { line.contributes_by(case.retirement) }
  }

  claim if succeeds {
    result.0.size == by_grid.size
      and every index, line in result.0 { line.proper == by_grid[index] }
  }

  protects_pay = case.agreement.policy.protects_pay
  accounts = List.filled_by(periods.size, index => Account {
    proper: by_grid[index],
    paid: periods[index].paid,
    issued: periods[index].back_pay_issued,
  })

  owed = netting.net(accounts, case.payroll.lump_sums_issued, protects_pay)

  var lines = List<Line>()
  for index, period in periods {
    invariant lines.size == index
    invariant have_rates(periods[..index], case.retirement)
    invariant every done in 0..index {
      lines[done].is_for(periods[done], protects_pay)
        and lines[done].proper == by_grid[done]
        and lines[done].back_pay == owed.back_pay[done]
    }

    lines.push(line_for(case, period, accounts[index], owed.back_pay[index]))
  }

  (lines, owed.excess_kept)
}

fn line_for(case: Case, period: Period, account: Account, back_pay: Money) -> Line {
  claim if succeeds { result.contributes_by(case.retirement) }

  corrected = account.corrected(case.agreement.policy.protects_pay)
  Line {
    from: period.from,
    to: period.to,
    proper: account.proper,
    corrected,
    paid: period.paid,
    already_issued: corrected - period.paid - back_pay,
    back_pay,
    contributions: retirement.rates_on(case.retirement, period.to).contributions(back_pay),
  }
}

fn year_line(year: Reckoning, lines: [Line], today: Date) -> YearLine {
  claim shows(result, year, lines, today)

  YearLine {
    from: year.span.from,
    to: year.span.to,
    working_days: year.earnings.working_days,
    days_worked: year.earnings.days_worked,
    earned: year.earnings.earned,
    is_settled: year.due is not none,
    paid: year.own.sum(index => lines[index].paid),
    back_pay: year.own.sum(index => lines[index].back_pay),
    provisional_because: year.provisional_because(today),
  }
}

fn with_salary_to_pay(placement: Placement, case: Case) -> Today {
  protects_pay = case.agreement.policy.protects_pay
  Today {
    placement,
    salary: corrected_pay(placement.salary, case.payroll.current_salary, protects_pay),
  }
}

fn days_outside(periods: [Period], career: Career, today: Date) -> Int {
  proved require payroll.are_in_order(periods, today)
  claim counts_days_outside(result, periods, career.history, today)

  history = career.history
  proof other_days_are_outside(periods, history, career.hired, today)
  history.days_employed(Span { from: career.hired, to: today })
    - periods.sum(period => history.days_employed(period.span()))
}
