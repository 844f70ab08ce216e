// Lemmas that show that the checks refuse a case for just the faults that it has as written.
part of back_pay

proof fn grids_are_as_written(case: Case, today: Date) {
  claim every checked: Agreement {
    if checked.is_read_from(case.agreement) {
      checked.columns == case.agreement.columns
        and has_grids(case, today)
          == ((every day: Date {
            if case.history.starts_on(day) { checked.has_year(day) }
          })
            and every day: Date {
              if day <= today and case.history.is_employed(day) { checked.has_year(day) }
            })
    }
  }
}

proof fn clear_years_are_as_written(career: Career, case: Case) {
  require career.agreement.is_read_from(case.agreement)

  spec periods = case.payroll.periods_in_order()
  claim have_clear_years(periods, case.agreement.years)
    == every period in periods { period.has_clear_year(career.agreement.years) }

  agreement.years_match(career.agreement, case.agreement)
}

proof fn deferral_is_as_written(career: Career, case: Case, placements: [Stretch]) {
  require career.agreement.is_read_from(case.agreement)

  spec periods = case.payroll.periods_in_order()
  spec deferred_pay = case.payroll.deferred_pay
  claim (deferred_pay is none or may_defer(case, placements))
    == deferral.is_allowed(career.agreement.years, case.history, periods, placements, deferred_pay)

  agreement.years_match(career.agreement, case.agreement)
}
