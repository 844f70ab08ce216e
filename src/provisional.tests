// Which statements are provisional, and the reason that each year is given.
import json
import ./agreement { SchoolYear }
import ./back_pay { Case }
import ./money { Money }
import ./payroll { Period }
import ./report
import ./sample_cases { leaver, statement }
import ./samples { date, period, span }
import ./school_calendar { Calendar }

// The warnings have to come just after the summary's last row, and JSON has to agree with them.
fn expect_warnings(case: Case, today: Str, back_pay: Money, warnings: [Str]) {
  found = statement(case, today)
  expect found.back_pay == back_pay
  expect report.text(found).ends_with("not employed\n" + warnings.map(line => "{line}\n").join(""))
  expect json.encode(found).contains(`"is_provisional":` + "{not warnings.is_empty()}")
}

test "a figure is provisional while its year has days of employment that aren't listed" {
  var case = leaver()
  expect_warnings(case, "2025-09-15", 3600, [])
  case.payroll.periods[0].from = date("2024-09-02")
  expect_warnings(case, "2025-09-15", -5000, [
    "Provisional: the year from 2024-09-01 isn't settled, because it has days of employment "
      + "outside the listed periods.",
  ])
}

test "a figure is provisional until its year ends, or deferred pay settles it" {
  var case = leaver()
  case.payroll.periods.truncate(11)
  expect_warnings(case, "2025-08-15", -1000, [
    "Provisional: the year from 2024-09-01 isn't settled, because it hasn't ended.",
  ])
  case.payroll.deferred_pay = 4000
  expect_warnings(case, "2025-08-15", 3600, [])
}

// The leaver's last period runs two days into a second year, and belongs to the first.
fn leaver_with_second_year() -> Case {
  var case = leaver()
  case.agreement.years.push(SchoolYear {
    ..case.agreement.years[0],
    from: date("2025-09-01"),
    to: date("2026-08-31"),
    calendar: Calendar { terms: [span("2025-09-01", "2026-06-30")] },
  })

  case.payroll.periods[11] = Period {
    ..period("2025-08-01", "2025-09-02", 4000),
    periods_per_year: 12,
    school_year: date("2024-09-01"),
  }

  case
}

test "a year with no period of its own is provisional only if it has a day worked" {
  var case = leaver_with_second_year()
  expect_warnings(case, "2025-09-15", 3600, [])
  case.history.employment[0].to = date("2025-09-02")
  expect_warnings(case, "2025-09-15", 3600, [
    "Provisional: the year from 2025-09-01 isn't settled, because it has no pay period of its own.",
  ])
}

test "each provisional year has a line, by date, with the first reason that applies" {
  var case = leaver_with_second_year()
  case.agreement.years.reverse()
  case.history.employment[0].to = date("2025-09-10")
  case.payroll.periods[0].from = date("2024-09-02")
  case.payroll.periods[11].school_year = date("2025-09-01")
  expect_warnings(case, "2025-09-15", 3609.09, [
    "Provisional: the year from 2024-09-01 isn't settled, because it has days of employment "
      + "outside the listed periods.",
    "Provisional: the year from 2025-09-01 isn't settled, because it hasn't ended.",
  ])
}
