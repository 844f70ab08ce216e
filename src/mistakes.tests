// Cases that are well formed, but can't be what their writer meant.
import time { Date }
import ./money { Money }
import ./payroll { Period, PeriodsPerYear }
import ./sample_cases { leaver, owed, refusal, statement, writer }
import ./samples { date, first_calendar, fortnights, span }
import ./school_calendar { Calendar }

fn writer_with(periods_per_year: PeriodsPerYear) -> Case {
  var case = writer()
  case.payroll.periods_per_year = periods_per_year
  case
}

fn too_high(number: Int) -> Text {
  "the payroll's periods_per_year of {number} doesn't fit the periods: that many ordinary ones "
    + "would last over 384 days"
}

fn too_low(number: Int, count: Int, year: Str = "2024-09-01") -> Text {
  "the payroll's periods_per_year of {number} doesn't fit the periods: {count} ordinary ones start "
    + "in the year from {year}"
}

test "months are refused with 10, 13 or 26 periods a year" {
  expect refusal(writer_with(10)) == too_low(10, 12)
  expect refusal(writer_with(13)) == too_high(13)
  expect refusal(writer_with(26)) == too_high(26)
  expect owed(writer_with(11)) == 25_681.86
}

test "ten months a year fit if the summers are recesses" {
  var case = writer_with(10)
  for edit period in case.payroll.periods { period.is_recess = period.from.month is 7 | 8 }
  expect owed(case) == 34_240

  case.payroll.periods[22].is_recess = false
  case.payroll.periods[23].is_recess = false
  expect refusal(case) == too_low(10, 12, "2025-09-01")
}

// The last one starts on the first year's last day.
fn fortnightly_writer(periods_per_year: PeriodsPerYear) -> Case {
  var case = writer_with(periods_per_year)
  case.payroll.periods = fortnights("2024-09-01", 27, 2000)
  case
}

test "27 fortnights fit 26 or 27 periods a year" {
  expect refusal(fortnightly_writer(25)) == too_low(25, 27)
  expect owed(fortnightly_writer(26)) == 742.86
  expect owed(fortnightly_writer(27)) == 0
  expect refusal(fortnightly_writer(28)) == too_high(28)
}

test "a year of periods may last 384 days, by their exact average length" {
  var case = writer_with(24)
  case.payroll.lump_sums_issued = 0
  case.payroll.periods = [Period { from: date("2024-10-16"), to: date("2024-10-31"), paid: 2000 }]
  expect owed(case) == 275
  case.payroll.periods_per_year = 25
  expect refusal(case) == too_high(25)

  // These average 15.5 days, and then 15 and a third.
  case.payroll.periods.push(Period { from: date("2024-11-01"), to: date("2024-11-15"), paid: 0 })
  expect refusal(case) == too_high(25)
  case.payroll.periods.push(Period { from: date("2024-11-16"), to: date("2024-11-30"), paid: 0 })
  expect refusal(case) == "accepted"
}

fn december_leaver(calendar: Calendar) -> Case {
  var case = leaver()
  case.agreement.years[0].calendar = calendar
  case.history.employment[0].to = date("2024-12-20")
  case.payroll.periods.truncate(4)
  case.payroll.deferred_pay = 0
  case
}

fn terms_until(last_day: Str) -> Calendar {
  var calendar = first_calendar()
  calendar.terms[1].to = date(last_day)
  calendar
}

fn too_short(count: Int, year: Str = "2024-09-01") -> Text {
  "the calendar of the year from {year} has only {count} working days, which is fewer than a third "
    + "of the year's days. List all its terms"
}

test "a calendar needs a third of its year's days" {
  var autumn = first_calendar()
  autumn.terms.truncate(1)
  expect refusal(december_leaver(autumn)) == too_short(80)
  expect refusal(december_leaver(terms_until("2025-03-04"))) == too_short(121)
  expect owed(december_leaver(terms_until("2025-03-05"))) == 17_836.07
}

test "exactly a third is enough, and a year with no pay period needs it too" {
  var case = writer()
  case.payroll.periods.truncate(12)
  case.agreement.years[2].to = date("2027-09-01")  // its 366th day
  case.agreement.years[2].calendar = Calendar { terms: [span("2026-09-01", "2027-02-16")] }
  expect refusal(case) == too_short(121, "2026-09-01")
  case.agreement.years[2].calendar = Calendar { terms: [span("2026-09-01", "2027-02-17")] }
  expect refusal(case) == "accepted"
}

test "a holiday has to be in its school year" {
  var calendar = first_calendar()
  expect owed(december_leaver(calendar)) == 4640
  calendar.holidays.push(date(each("2024-09-01", "2025-08-31")))
  expect owed(december_leaver(calendar)) == 4640

  holiday = each("2024-02-17", "2024-08-31", "2025-09-01", "2030-01-01")
  calendar.holidays[each(0, 5)] = date(holiday)
  expect refusal(december_leaver(calendar))
    == "the holiday {holiday} isn't within its year, 2024-09-01 to 2025-08-31"
}

test "a holiday may be repeated, or fall on a weekend or between terms" {
  var calendar = first_calendar()
  calendar.holidays.push(date(each("2025-02-17", "2025-02-15", "2024-12-25")))
  expect owed(december_leaver(calendar)) == 4640
}

// This is the school's side of the rule, so it doesn't use the rule's third.
test "wherever a calendar stops, a day's work never earns a hundredth of the salary" {
  for last_day in date("2024-09-02").through(date("2025-08-31")) {
    case = december_leaver(Calendar { terms: [span("2024-09-02", "{last_day}")] })
    year = statement(case, "2025-01-15").years[0] catch _ { continue }
    expect year.earned < Money(516 * year.days_worked)
  }
}

test "a holiday with a mistyped year never becomes a working day" {
  var calendar = first_calendar()
  edit holiday = calendar.holidays[each(0..5)]
  holiday = Date { ..holiday, year: each(1025, 2015, 2024, 2026, 2052) }
  expect owed(december_leaver(calendar)) fails _
}

const no_paycheck_to_come =
  "deferred_pay is above 0, but the year from 2024-09-01 has no paycheck to come"

test "pay can't be deferred once the year's last paycheck is listed" {
  var case = leaver()
  case.payroll.deferred_pay = each(8000, 0.01)
  expect refusal(case) == no_paycheck_to_come
  case.payroll.deferred_pay = 0
  expect owed(case) == 3600
}

test "a paycheck is still to come until the last period reaches the year's last day" {
  var case = leaver()
  case.payroll.deferred_pay = 100
  case.payroll.periods[11].to = date("2025-08-30")
  expect owed(case) == 3500
  case.payroll.periods[11].to = date("2025-09-01")
  case.payroll.periods[11].periods_per_year = 12
  expect refusal(case) == no_paycheck_to_come
}

// They earned 51,600, and were paid 8,400 more.
fn overpaid_leaver() -> Case {
  var case = leaver()
  case.agreement.policy.protects_pay = true
  for edit period in case.payroll.periods { period.paid = 5000 }
  case
}

fn over_recovered(period: Str) -> Text {
  "the pay period {period} has more recovered than it paid. List a recovery under the periods that "
    + "were overpaid"
}

test "a protected period can't have more recovered than it paid" {
  var case = overpaid_leaver()
  case.payroll.periods[11].back_pay_issued = each(-8400, -5000.01)
  expect refusal(case) == over_recovered("2025-08-01 to 2025-08-31")
  case.payroll.periods[11].back_pay_issued = -5000
  expect owed(case) == 0
}

test "a recovery may be spread over the overpaid periods, or be of pay that isn't protected" {
  var case = overpaid_leaver()
  for edit period in case.payroll.periods { period.back_pay_issued = -700 }
  expect owed(case) == 0

  case = overpaid_leaver()
  case.agreement.policy.protects_pay = false
  case.payroll.periods[11].back_pay_issued = -8400
  expect owed(case) == 0
}

test "the earliest such period is named, with or without a calendar" {
  var case = writer()
  for edit period in case.payroll.periods[1..3] { period.back_pay_issued = -4000.01 }
  case.payroll.periods.reverse()
  expect refusal(case) == over_recovered("2024-10-01 to 2024-10-31")
}

test "a mistake is named only after any other fault, and after the mistakes before it" {
  var case = overpaid_leaver(), calendar = first_calendar()
  case.payroll.periods[0].back_pay_issued = -8400
  expect owed(case) fails :recovered_more_than_paid(_)

  // Each is added to those before it, and is named in their place.
  case.payroll.deferred_pay = 100
  expect owed(case) fails :no_paycheck_to_come(_)
  calendar.holidays.push(date("2024-02-17"))
  case.agreement.years[0].calendar = calendar
  expect owed(case) fails :holiday_outside_year(_, _)
  calendar.terms.truncate(1)
  case.agreement.years[0].calendar = calendar
  expect owed(case) fails :too_few_working_days(_, _)
  case.payroll.periods_per_year = each(10, 26)
  expect refusal(case).contains("doesn't fit the periods")
  case.payroll.periods[11].from = date("2025-08-15")
  expect owed(case) fails :unlike_lengths(_, _)
  case.payroll.deferred_pay = 60_000
  expect owed(case) fails :deferred_not_earned(_, _)
  case.agreement.years[0].calendar = Calendar { ..calendar, terms: [] }
  expect owed(case) fails :no_working_day(_)
}
