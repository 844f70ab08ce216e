import ./history { Spell }
import ./samples { date, period }

// Checks the periods of a teacher who was on leave in May.
fn checked(take periods: List<Period>) -> List<Period> {
  history = History {
    employment: [
      Spell { from: date("2024-01-01"), to: date("2024-04-30") },
      Spell { from: date("2024-06-01") },
    ],
  }

  payroll = Payroll { periods_per_year: 12, periods, current_salary: 0 }
  payroll.checked_periods(history, date("2024-06-30"))
}

test "periods are put in order, and may skip only days that weren't worked" {
  april = period("2024-04-01", "2024-04-30")
  june = period("2024-06-01", "2024-06-30")
  expect checked([june, april]) == [april, june]
  expect checked([april, period("2024-06-02", "2024-06-30")]) fails :missing_period(_)
  expect checked([period("2024-04-01", "2024-04-29"), june]) fails :missing_period(_)
}

test "periods that are missing, backwards, doubled or unfinished are refused" {
  april = period("2024-04-01", "2024-04-30")
  expect checked([]) fails :no_periods
  expect checked([period("2024-04-02", "2024-04-01")]) fails :backwards(_)
  expect checked([april, april]) fails :paid_twice(_)
  expect checked([april, period("2024-04-30", "2024-05-31")]) fails :paid_twice(_)
  expect checked([period("2024-06-01", "2024-07-01")]) fails :period_not_over(_)
}
