import ./sample_cases {
  autumn, first_year, first_year_day, fortnightly_year, leaver, owed, owed_by_period, refusal,
  statement, writer,
}
import ./samples { date, span, times }
import ./school_calendar { Calendar }

test "deferred pay settles an unfinished year, and comes off its due" {
  var case = autumn()
  case.payroll.deferred_pay = 3200
  found = statement(case, "2025-01-08")
  expect found.years.map(year => (year.earned, year.is_settled)) == [(20_640, true)]
  expect found.back_pay == 1440
  expect owed_by_period(found) == times(3, 300) + [540]

  case.payroll.deferred_pay = 0
  expect statement(case, "2025-01-08").back_pay == 4640
}

test "deferred pay can be all that the year earned, but no more" {
  var case = autumn()
  case.payroll.deferred_pay = 20_640
  expect statement(case, "2025-01-08").periods.all(line => line.proper == 0)
  case.payroll.deferred_pay = 20_640.01
  expect refusal(case, "2025-01-08")
    == "deferred_pay is more than the 20,640.00 that the year from 2024-09-01 has earned"
}

test "deferred pay is only for the last period's year, which needs a calendar" {
  var case = first_year()
  case.payroll.periods.push(writer().payroll.periods[12])
  case.payroll.deferred_pay = 0
  expect refusal(case, "2025-10-15")
    == "deferred_pay is given, but the last pay period, 2025-09-01 to 2025-09-30, doesn't belong "
      + "to a school year with a calendar"

  // September is a sixth of this calendar, and the salary is 52,800.
  case.agreement.years[1].calendar = Calendar { terms: [span("2025-09-01", "2026-03-03")] }
  case.payroll.deferred_pay = 4400
  expect owed_by_period(statement(case, "2025-10-15")) == times(13, 300)
}

test "deferred pay follows the year that the last period chooses" {
  var case = fortnightly_year()
  case.payroll.deferred_pay = 100
  case.payroll.periods[26].school_year = date("2025-09-01")
  expect statement(case, first_year_day) fails :deferred_without_calendar(_)
  case.payroll.periods[26].school_year = date("2024-09-01")
  expect statement(case, first_year_day) fails :no_paycheck_to_come(_)

  // The second year's five days earn 1,320, and it still has paychecks to come.
  case.agreement.years[1].calendar = Calendar { terms: [span("2025-09-01", "2026-06-05")] }
  case.payroll.periods[26].school_year = date("2025-09-01")
  expect statement(case, first_year_day).periods.sum(line => line.proper) == 51_600 + 1220
}

test "deferred pay is refused if its year's employment began before the first period" {
  var case = autumn()
  case.payroll.deferred_pay = 0
  case.payroll.periods[0].from = date("2024-09-02")
  expect refusal(case, first_year_day)
    == "deferred_pay is given, but the year from 2024-09-01 has employment before the first pay period"

  case.history.employment[0].from = date("2024-09-02")
  expect refusal(case, first_year_day) == "accepted"
}

const no_paycheck_to_come =
  "deferred_pay is above 0, but the year from 2024-09-01 has no paycheck to come"

test "pay can't be deferred once the year's last paycheck is listed" {
  var case = leaver()
  case.payroll.deferred_pay = each(8000, 0.01)
  expect refusal(case) == no_paycheck_to_come
  case.payroll.deferred_pay = 0
  expect owed(case) == 3600
}

test "a paycheck is still to come until the last period reaches the year's last day" {
  var case = leaver()
  case.payroll.deferred_pay = 100
  case.payroll.periods[11].to = date("2025-08-30")
  expect owed(case) == 3500
  case.payroll.periods[11].to = date("2025-09-01")
  case.payroll.periods[11].periods_per_year = 12
  expect refusal(case) == no_paycheck_to_come
}
