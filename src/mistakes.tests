// Cases that are well formed, but can't be what their writer meant. Deferred pay with no paycheck
// to come is in deferral.tests.
import random
import time { Date }
import ./back_pay { correct }
import ./money { Money }
import ./payroll { Period, PeriodsPerYear }
import ./sample_cases {
  autumn, first_year_day, leaver, owed, recognized, refusal, sample_day, statement, uncorrected,
  writer,
}
import ./samples { date, days_after, first_calendar, fortnights, period, span }
import ./school_calendar { Calendar }

fn unlike_lengths(shortest: Str, longest: Str) -> Text {
  "the pay periods {shortest} and {longest} differ in length by more than 3 days. List the "
    + "payroll's whole period, or give an odd period its own periods_per_year"
}

test "a last period that's cut short is refused" {
  var case = writer()
  case.payroll.periods.push(period("2027-01-01", "2027-01-08", 0))
  expect refusal(case)
    == unlike_lengths("2027-01-01 to 2027-01-08 (8 days)", "2024-10-01 to 2024-10-31 (31 days)")
}

test "a new hire's first period has to be whole, or give its own share" {
  var case = writer()
  case.history.employment[0].from = date("2024-09-16")
  case.payroll.periods[0] = period("2024-09-16", "2024-09-30", 2000)
  expect refusal(case)
    == unlike_lengths("2024-09-16 to 2024-09-30 (15 days)", "2024-10-01 to 2024-10-31 (31 days)")

  case.payroll.periods[0] = each(period("2024-09-01", "2024-09-30", 2000), Period {
    ..period("2024-09-16", "2024-09-30", 2000),
    periods_per_year: 24,
  })

  found = statement(case)
  expect found.periods[0].proper == 2275
  expect found.back_pay == 13_325
}

test "a period that's four days shorter than another is refused" {
  var case = writer()
  case.history.employment[0].from = date("2024-09-04")
  case.payroll.periods[0] = period("2024-09-04", "2024-09-30", 3600)
  expect refusal(case)
    == unlike_lengths("2024-09-04 to 2024-09-30 (27 days)", "2024-10-01 to 2024-10-31 (31 days)")
}

test "two months in one period have to give their own share, or be a recess" {
  var case = writer()
  summer = period("2025-07-01", "2025-08-31", 8000)
  _ = case.payroll.periods.remove(11)
  case.payroll.periods[10] = summer
  expect refusal(case)
    == unlike_lengths("2025-02-01 to 2025-02-28 (28 days)", "2025-07-01 to 2025-08-31 (62 days)")

  case.payroll.periods[10] = Period { ..summer, periods_per_year: 6 }
  expect owed(case) == 13_600
  case.payroll.periods[10] = Period { ..summer, paid: 0, is_recess: true }
  expect owed(case) == 12_500
}

test "half months of 13 to 16 days get a statement" {
  var case = writer()
  case.payroll.periods_per_year = 24
  case.payroll.lump_sums_issued = 0
  case.payroll.periods = [
    period("2025-01-16", "2025-01-31", 2000),
    period("2025-02-01", "2025-02-15", 2000),
    period("2025-02-16", "2025-02-28", 2000),
  ]
  expect owed(case) == 825
}

// The lengths are few, so that they often tie, or differ by just three or four days.
type Length = Int where 1 <= it <= 7
type Kind = ordinary | recess | own_share | usual_share_given
type DrawnPeriods = List<(Length, Kind)> where 1 <= it.size <= 8

test "only ordinary periods are compared, and the earliest shortest and longest are named" (
  drawn: DrawnPeriods,
  seed: u64,
) {
  var case = recognized(), from = date("2020-09-01"), rng = random.new(seed)
  var first_of_length = Map<Int, Text>()
  case.payroll.periods = []
  for (days, kind) in drawn {
    to = days_after(from, days - 1)
    var period = Period { from, to, paid: 4000 }
    match kind {
      :ordinary => if not first_of_length.has(days) { first_of_length[days] = "{from} to {to}" }
      :recess => period.is_recess = true
      :own_share => period.periods_per_year = 52
      :usual_share_given => period.periods_per_year = 12
    }

    case.payroll.periods.push(period)
    from = days_after(to, 1)
  }

  rng.shuffle(edit case.payroll.periods)
  lengths = first_of_length.keys().sorted()
  if lengths.first() is some(least) and lengths.last() is some(most) and most - least > 3 {
    expect refusal(case, sample_day).starts_with(
      "the pay periods {first_of_length[least]} ({least} {if least == 1 { "day" } else { "days" }}) "
        + "and {first_of_length[most]} ({most} days) differ"
    )
  } else {
    // The statement is the one that's given when no period is compared with any other.
    var exempt = copy case
    for edit period in exempt.payroll.periods {
      period.periods_per_year = period.periods_per_year else 12
    }

    expect statement(case, sample_day) == statement(exempt, sample_day)
  }
}

// Returns a real payroll's whole periods, for about a year that has a February of 28 or 29 days.
fn whole_periods(periods_per_year: Int, year: Int) -> List<Period> {
  if periods_per_year == 26 { return fortnights("{year}-09-01", 26) }

  var periods = List<Period>()
  for month in date("{year}-09-01").year_month().through(date("{year + 1}-08-01").year_month()) {
    whole = Period { from: month.first_day(), to: month.last_day(), paid: 0 }
    if periods_per_year == 12 {
      periods.push(whole)
    } else {
      periods.push(Period { ..whole, to: days_after(whole.from, 14) })
      periods.push(Period { ..whole, from: days_after(whole.from, 15) })
    }
  }

  periods
}

// This is the clerk's side of the rule, so it doesn't use the rule's three days.
test "a real payroll is accepted, but not with a week cut from a period or two periods joined" {
  periods_per_year: PeriodsPerYear = each(12, 24, 26)
  whole = whole_periods(periods_per_year, each(2022, 2023))
  today = date("2024-09-01")
  var case = recognized()
  case.payroll.periods_per_year = periods_per_year
  case.payroll.periods = whole
  expect correct(case, today) succeeds

  for index in 1..whole.size {
    case.payroll.periods = whole[..index + 1]
    case.payroll.periods[index].to = days_after(whole[index].to, -7)
    expect correct(case, today) fails :unlike_lengths(_, _)

    case.payroll.periods = whole[index - 1..]
    case.payroll.periods[0].from = days_after(whole[index - 1].from, 7)
    expect correct(case, today) fails :unlike_lengths(_, _)

    case.payroll.periods = whole
    case.payroll.periods[index - 1].to = case.payroll.periods.remove(index).to
    expect correct(case, today) fails :unlike_lengths(_, _)
  }
}

fn writer_with(periods_per_year: PeriodsPerYear) -> Case {
  var case = writer()
  case.payroll.periods_per_year = periods_per_year
  case
}

fn too_high(number: Int) -> Text {
  "the payroll's periods_per_year of {number} doesn't fit the periods: that many ordinary ones "
    + "would last over 384 days"
}

fn too_low(number: Int, count: Int, year: Str = "2024-09-01") -> Text {
  "the payroll's periods_per_year of {number} doesn't fit the periods: {count} ordinary ones start "
    + "in the year from {year}"
}

test "months are refused with 10, 13 or 26 periods a year" {
  expect refusal(writer_with(10)) == too_low(10, 12)
  expect refusal(writer_with(13)) == too_high(13)
  expect refusal(writer_with(26)) == too_high(26)
  expect owed(writer_with(11)) == 25_681.86
}

test "ten months a year fit if the summers are recesses" {
  var case = writer_with(10)
  for edit period in case.payroll.periods { period.is_recess = period.from.month is 7 | 8 }
  expect owed(case) == 34_240

  case.payroll.periods[22].is_recess = false
  case.payroll.periods[23].is_recess = false
  expect refusal(case) == too_low(10, 12, "2025-09-01")
}

// The last one starts on the first year's last day.
fn fortnightly_writer(periods_per_year: PeriodsPerYear) -> Case {
  var case = writer_with(periods_per_year)
  case.payroll.periods = fortnights("2024-09-01", 27, 2000)
  case
}

test "27 fortnights fit 26 or 27 periods a year" {
  expect refusal(fortnightly_writer(25)) == too_low(25, 27)
  expect owed(fortnightly_writer(26)) == 742.86
  expect owed(fortnightly_writer(27)) == 0
  expect refusal(fortnightly_writer(28)) == too_high(28)
}

test "a year of periods may last 384 days, by their exact average length" {
  var case = writer_with(24)
  case.payroll.lump_sums_issued = 0
  case.payroll.periods = [Period { from: date("2024-10-16"), to: date("2024-10-31"), paid: 2000 }]
  expect owed(case) == 275
  case.payroll.periods_per_year = 25
  expect refusal(case) == too_high(25)

  // These average 15.5 days, and then 15 and a third.
  case.payroll.periods.push(Period { from: date("2024-11-01"), to: date("2024-11-15"), paid: 0 })
  expect refusal(case) == too_high(25)
  case.payroll.periods.push(Period { from: date("2024-11-16"), to: date("2024-11-30"), paid: 0 })
  expect refusal(case) == "accepted"
}

// Nor does this use the rule's 384 days, or its one period to spare.
test "no periods_per_year makes a real payroll's year pay a tenth more or less than the salary" {
  var case = uncorrected()
  case.payroll.periods = whole_periods(each(12, 24, 26), 2023)
  for number in 1..=366 {
    case.payroll.periods_per_year = number
    found = correct(case, date("2024-08-31")) catch _ { continue }
    salary = found.today?.placement.salary else panic("the teacher hasn't left")
    expect 9 * salary < 10 * found.periods.sum(line => line.proper) < 11 * salary
  }
}

fn december_leaver(calendar: Calendar) -> Case {
  var case = leaver()
  case.agreement.years[0].calendar = calendar
  case.history.employment[0].to = date("2024-12-20")
  case.payroll.periods.truncate(4)
  case.payroll.deferred_pay = 0
  case
}

fn terms_until(last_day: Str) -> Calendar {
  var calendar = first_calendar()
  calendar.terms[1].to = date(last_day)
  calendar
}

fn too_short(count: Int, year: Str = "2024-09-01") -> Text {
  "the calendar of the year from {year} has only {count} working days, which is fewer than a third "
    + "of the year's days. List all its terms"
}

test "a calendar needs a third of its year's days" {
  var one_term = first_calendar()
  one_term.terms.truncate(1)
  expect refusal(december_leaver(one_term)) == too_short(80)
  expect refusal(december_leaver(terms_until("2025-03-04"))) == too_short(121)
  expect owed(december_leaver(terms_until("2025-03-05"))) == 17_836.07
}

test "exactly a third is enough, and a year with no pay period needs it too" {
  var case = writer()
  case.payroll.periods.truncate(12)
  case.agreement.years[2].to = date("2027-09-01")  // its 366th day
  case.agreement.years[2].calendar = Calendar { terms: [span("2026-09-01", "2027-02-16")] }
  expect refusal(case) == too_short(121, "2026-09-01")
  case.agreement.years[2].calendar = Calendar { terms: [span("2026-09-01", "2027-02-17")] }
  expect refusal(case) == "accepted"
}

test "a holiday has to be in its school year" {
  var calendar = first_calendar()
  expect owed(december_leaver(calendar)) == 4640
  calendar.holidays.push(date(each("2024-09-01", "2025-08-31")))
  expect owed(december_leaver(calendar)) == 4640

  holiday = each("2024-02-17", "2024-08-31", "2025-09-01", "2030-01-01")
  calendar.holidays[each(0, 5)] = date(holiday)
  expect refusal(december_leaver(calendar))
    == "the holiday {holiday} isn't within its year, 2024-09-01 to 2025-08-31"
}

test "a holiday may be repeated, or fall on a weekend or between terms" {
  var calendar = first_calendar()
  calendar.holidays.push(date(each("2025-02-17", "2025-02-15", "2024-12-25")))
  expect owed(december_leaver(calendar)) == 4640
}

// This is the school's side of the rule, so it doesn't use the rule's third.
test "wherever a calendar stops, a day's work never earns a hundredth of the salary" {
  for last_day in date("2024-09-02").through(date("2025-08-31")) {
    case = december_leaver(Calendar { terms: [span("2024-09-02", "{last_day}")] })
    year = statement(case, "2025-01-15").years[0] catch _ { continue }
    expect year.earned < Money(516 * year.days_worked)
  }
}

test "a holiday with a mistyped year never becomes a working day" {
  var calendar = first_calendar()
  edit holiday = calendar.holidays[each(0..5)]
  holiday = Date { ..holiday, year: each(1025, 2015, 2024, 2026, 2052) }
  expect owed(december_leaver(calendar)) fails _
}

// They earned 51,600, and were paid 8,400 more.
fn overpaid_leaver() -> Case {
  var case = leaver()
  case.agreement.policy.protects_pay = true
  for edit period in case.payroll.periods { period.paid = 5000 }
  case
}

fn over_recovered(period: Str) -> Text {
  "the pay period {period} has more recovered than it paid. List a recovery under the periods that "
    + "were overpaid"
}

test "a protected period can't have more recovered than it paid" {
  var case = overpaid_leaver()
  case.payroll.periods[11].back_pay_issued = each(-8400, -5000.01)
  expect refusal(case) == over_recovered("2025-08-01 to 2025-08-31")
  case.payroll.periods[11].back_pay_issued = -5000
  expect owed(case) == 0
}

test "a recovery may be spread over the overpaid periods, or be of pay that isn't protected" {
  var case = overpaid_leaver()
  for edit period in case.payroll.periods { period.back_pay_issued = -700 }
  expect owed(case) == 0

  case = overpaid_leaver()
  case.agreement.policy.protects_pay = false
  case.payroll.periods[11].back_pay_issued = -8400
  expect owed(case) == 0
}

test "the earliest such period is named, with or without a calendar" {
  var case = writer()
  for edit period in case.payroll.periods[1..3] { period.back_pay_issued = -4000.01 }
  case.payroll.periods.reverse()
  expect refusal(case) == over_recovered("2024-10-01 to 2024-10-31")
}

test "a mistake is named only after any other fault, and after the mistakes before it" {
  var case = overpaid_leaver(), calendar = first_calendar()
  case.payroll.periods[0].back_pay_issued = -8400
  expect owed(case) fails :recovered_more_than_paid(_)

  // Each is added to those before it, and is named in their place.
  case.payroll.deferred_pay = 100
  expect owed(case) fails :no_paycheck_to_come(_)
  calendar.holidays.push(date("2024-02-17"))
  case.agreement.years[0].calendar = calendar
  expect owed(case) fails :holiday_outside_year(_, _)
  calendar.terms.truncate(1)
  case.agreement.years[0].calendar = calendar
  expect owed(case) fails :too_few_working_days(_, _)
  case.payroll.periods_per_year = each(10, 26)
  expect refusal(case).contains("doesn't fit the periods")
  case.payroll.periods[11].from = date("2025-08-15")
  expect owed(case) fails :unlike_lengths(_, _)
  case.payroll.deferred_pay = 60_000
  expect owed(case) fails :deferred_not_earned(_, _)
  case.agreement.years[0].calendar = Calendar { ..calendar, terms: [] }
  expect owed(case) fails :no_working_day(_)
}

test "periods of unlike lengths are named only after the faults of the rates" {
  var case = uncorrected()
  case.payroll.periods[23].to = date("2022-08-01")
  expect refusal(case, sample_day)
    == unlike_lengths("2022-08-01 to 2022-08-01 (1 day)", "2020-10-01 to 2020-10-31 (31 days)")
  case.retirement[0].from = date("2020-10-01")
  expect statement(case, sample_day) fails :no_rates(_)
  case.retirement[1].from = date("2020-10-01")
  expect statement(case, sample_day) fails :repeated_rates(_)
}

test "periods of unlike lengths are named only after the faults of a year" {
  var case = autumn()
  case.payroll.periods[3].to = date("2024-12-20")
  expect statement(case, first_year_day) fails :unlike_lengths(_, _)
  case.payroll.deferred_pay = 30_000
  expect statement(case, first_year_day) fails :deferred_not_earned(_, _)
  case.payroll.periods[0].school_year = date("2025-09-01")
  expect statement(case, first_year_day) fails :wrong_year(_, _)
}
