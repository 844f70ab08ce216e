// Cases that are well formed, but can't be what their writer meant.
import json
import ./back_pay { Case, correct }
import ./money { Money }
import ./payroll { Period, PeriodsPerYear }
import ./samples { date }

const writer_bytes: [u8] = embed "../examples/curriculum_writer.json"

fn writer(periods_per_year: PeriodsPerYear) -> Case {
  var case = json.decode_strict<Case>(writer_bytes)
  case.payroll.periods_per_year = periods_per_year
  case
}

fn owed(case: Case) -> Money { correct(case, date("2027-01-08")).back_pay }

fn refusal(case: Case) -> Text {
  _ = owed(case) catch problem { return "{problem}" }
  "accepted"
}

fn too_high(number: Int) -> Text {
  "the payroll's periods_per_year of {number} doesn't fit the periods: that many ordinary ones "
    + "would last over 384 days"
}

fn too_low(number: Int, count: Int, year: Str = "2024-09-01") -> Text {
  "the payroll's periods_per_year of {number} doesn't fit the periods: {count} ordinary ones start "
    + "in the year from {year}"
}

test "months are refused with 10, 13 or 26 periods a year" {
  expect refusal(writer(10)) == too_low(10, 12)
  expect refusal(writer(13)) == too_high(13)
  expect refusal(writer(26)) == too_high(26)
  expect owed(writer(11)) == 25_681.86
}

test "ten months a year fit if the summers are recesses" {
  var case = writer(10)
  for edit period in case.payroll.periods { period.is_recess = period.from.month is 7 | 8 }
  expect owed(case) == 34_240

  case.payroll.periods[22].is_recess = false
  case.payroll.periods[23].is_recess = false
  expect refusal(case) == too_low(10, 12, "2025-09-01")
}

// The last one starts on the first year's last day.
fn fortnights(periods_per_year: PeriodsPerYear) -> Case {
  var case = writer(periods_per_year)
  days = date("2024-09-01").through(date("2025-09-13"))
  case.payroll.periods =
    List.filled_by(27, at => Period { from: days[14 * at], to: days[14 * at + 13], paid: 2000 })
  case
}

test "27 fortnights fit 26 or 27 periods a year" {
  expect refusal(fortnights(25)) == too_low(25, 27)
  expect owed(fortnights(26)) == 742.86
  expect owed(fortnights(27)) == 0
  expect refusal(fortnights(28)) == too_high(28)
}

test "a year of periods may last 384 days, by their exact average length" {
  var case = writer(24)
  case.payroll.lump_sums_issued = 0
  case.payroll.periods = [Period { from: date("2024-10-16"), to: date("2024-10-31"), paid: 2000 }]
  expect owed(case) == 275
  case.payroll.periods_per_year = 25
  expect refusal(case) == too_high(25)

  // These average 15.5 days, and then 15 and a third.
  case.payroll.periods.push(Period { from: date("2024-11-01"), to: date("2024-11-15"), paid: 0 })
  expect refusal(case) == too_high(25)
  case.payroll.periods.push(Period { from: date("2024-11-16"), to: date("2024-11-30"), paid: 0 })
  expect refusal(case) == "accepted"
}
