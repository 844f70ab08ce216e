// Lemmas that show that the checks refuse a case for just the faults that it has as written.
part of back_pay

proof fn grids_are_as_written(checked: Agreement, case: Case, today: Date) {
  require checked.is_read_from(case.agreement)
  claim checked.columns == case.agreement.columns
  claim has_grids(case, today)
    == ((every day: Date {
      if case.history.starts_on(day) { checked.has_year(day) }
    })
      and every day: Date {
        if day <= today and case.history.is_employed(day) { checked.has_year(day) }
      })
}

proof fn years_are_as_written(career: Career, case: Case, placements: [Stretch]) {
  require career.agreement.is_read_from(case.agreement)

  spec periods = case.payroll.periods_in_order()
  spec years = career.agreement.years
  spec deferred_pay = case.payroll.deferred_pay
  claim have_clear_years(periods, case.agreement.years)
    == every period in periods { period.has_clear_year(years) }
  claim if have_clear_years(periods, case.agreement.years) {
    (deferred_pay is none or may_defer(case, placements))
      == deferral.is_allowed(years, case.history, periods, placements, deferred_pay)
  }

  agreement.years_match(career.agreement, case.agreement)
}
