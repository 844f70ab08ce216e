// Years that are settled by their working days.
import ./back_pay { Case, YearLine }
import ./history { Spell }
import ./retirement { Contributions }
import ./sample_cases {
  autumn, first_year, first_year_day, fortnightly_year, owed_by_period, refusal, statement,
  writer_with_calendar,
}
import ./samples { date, first_calendar, span, times }
import ./school_calendar { Calendar }

// Returns the refusal of the first year, with another second term.
fn refusal_of_term(from: Str, to: Str) -> Text {
  var case = first_year(), changed = first_calendar()
  changed.terms[1] = span(from, to)
  case.agreement.years[0].calendar = changed
  refusal(case, first_year_day)
}

test "a refusal of a calendar names its year" {
  expect refusal_of_term("2025-01-06", "2025-09-01")
    == "the term 2025-01-06 to 2025-09-01 isn't within its year, 2024-09-01 to 2025-08-31"
  expect refusal_of_term("2024-12-20", "2025-06-27")
    == "in the year from 2024-09-01, the terms 2024-09-02 to 2024-12-20 and "
      + "2024-12-20 to 2025-06-27 overlap"
  expect refusal_of_term("2025-06-27", "2025-01-06")
    == "in the year from 2024-09-01, the term 2025-06-27 to 2025-01-06 ends before it starts"

  var case = first_year()
  case.agreement.years[0].calendar = Calendar { terms: [span("2024-09-07", "2024-09-08")] }
  expect refusal(case, first_year_day)
    == "the calendar of the year from 2024-09-01 has no working day"
}

test "a period in two years has to choose one, if either has a calendar" {
  var case = fortnightly_year()
  message = "the pay period 2025-08-25 to 2025-09-07 overlaps more than one school year. "
    + "Give the first day of its own as its school_year"
  expect refusal(case, first_year_day) == message

  case.agreement.years[0].calendar = none
  expect refusal(case, first_year_day) == "accepted"

  case.agreement.years[1].calendar = Calendar { terms: [span("2026-01-05", "2026-06-26")] }
  expect refusal(case, first_year_day) == message

  case.payroll.periods[26].school_year = date(each("2024-09-01", "2025-09-01"))
  expect refusal(case, first_year_day) == "accepted"
}

test "a period can only name the first day of a year that it overlaps" {
  var case = first_year()
  if each(false, true) { case.agreement.years[0].calendar = none }
  named = each("2025-09-01", "2024-10-01", "2023-09-01")
  case.payroll.periods[1].school_year = date(named)
  expect refusal(case, first_year_day)
    == "the pay period 2024-10-01 to 2024-10-31 doesn't overlap a school year that starts on {named}"

  case.payroll.periods[1].school_year = date("2024-09-01")
  expect refusal(case, first_year_day) == "accepted"
}

test "a year that was worked in full is owed what it was without a calendar" {
  found = statement(first_year(), first_year_day)
  expect found.back_pay == 3600
  expect owed_by_period(found) == times(12, 300)
  expect found.years == [
    YearLine {
      from: date("2024-09-01"),
      to: date("2025-08-31"),
      working_days: 200,
      days_worked: 200,
      earned: 51_600,
      is_settled: true,
      paid: 48_000,
      back_pay: 3600,
    },
  ]

  whole = statement(writer_with_calendar(), "2027-01-08")
  expect whole.back_pay == 13_600
  expect whole.years.map(year => (year.earned, year.back_pay)) == [(54_600, 4600)]
}

fn first_year_to_june() -> Case {
  var case = first_year()
  case.history.employment[0].to = date("2025-06-30")
  case.agreement.policy.protects_pay = each(false, true)
  case
}

test "a June leaver keeps the summer's paychecks" {
  var case = first_year_to_june()
  expect statement(case, first_year_day).back_pay == 3600
  expect owed_by_period(statement(case, first_year_day)) == times(10, 300) + [0, 600]

  case.history.prior_experience = []
  expect owed_by_period(statement(case, first_year_day)) == times(12, 0)
}

test "a June leaver may be paid for the summer in June" {
  var case = first_year_to_june()
  case.payroll.periods.truncate(10)
  case.payroll.periods[9].paid = 12_000
  expect owed_by_period(statement(case, first_year_day)) == times(9, 300) + [900]
}

test "a summer paycheck that isn't listed counts as unpaid" {
  var case = first_year_to_june()
  case.payroll.periods.truncate(10)
  expect owed_by_period(statement(case, first_year_day)) == times(9, 300) + [8900]
}

test "the last period takes the rest, even if it's a recess" {
  var case = first_year_to_june()
  case.payroll.periods[11].is_recess = true
  expect owed_by_period(statement(case, first_year_day)) == times(10, 300) + [0, 600]
}

fn take_leave(edit case: Case, last_day: Str, day_back: Str) {
  case.history.employment[0].to = date(last_day)
  case.history.employment.push(Spell { from: date(day_back) })
}

test "unpaid leave in the spring earns less of the summer's pay" {
  var case = first_year()
  take_leave(edit case, "2025-01-31", "2025-07-01")
  for edit period in case.payroll.periods[5..10] { period.paid = 0 }
  for edit period in case.payroll.periods[10..] { period.paid = 2000 }
  found = statement(case, first_year_day)
  expect found.years[0].days_worked == 100
  expect found.back_pay == 1800
  expect owed_by_period(found) == times(5, 300) + times(5, 0) + [300, 0]

  case.history.prior_experience = []
  expect statement(case, first_year_day).back_pay == 0
}

test "a raise in March is earned on the working days that are left" {
  var case = first_year()
  case.history.prior_experience[0].counts_from = date("2025-03-01")
  found = statement(case, first_year_day)
  expect found.years[0].earned == 49_458
  expect found.back_pay == 1458
  expect owed_by_period(found) == times(6, 0) + times(4, 300) + [258, 0]
  expect found.contributions == Contributions { employee: 116.64, employer: 145.80 }
}

test "leave that wasn't docked is recovered only where pay isn't protected" {
  var case = first_year()
  case.history.prior_experience = []
  take_leave(edit case, "2025-03-02", "2025-03-15")
  expect owed_by_period(statement(case, first_year_day)) == times(12, 0)

  case.agreement.policy.protects_pay = false
  found = statement(case, first_year_day)
  expect found.years.map(year => (year.days_worked, year.earned)) == [(190, 45_600)]
  expect found.back_pay == -2400
  expect owed_by_period(found) == times(6, 0) + [-1548.39] + times(4, 0) + [-851.61]
}

test "an unfinished year's periods are paid their usual shares" {
  found = statement(autumn(), "2025-01-08")
  expect found.years.map(year => (year.days_worked, year.earned, year.is_settled))
    == [(80, 20_640, false)]
  expect found.back_pay == 1200
}

test "a year is settled from its last day, if all its employment is listed" {
  var case = first_year_to_june()
  case.payroll.periods.truncate(10)
  expect not statement(case, "2025-08-30").years[0].is_settled
  expect statement(case, "2025-08-31").years[0].is_settled

  // Neither of these is a working day.
  case.history.employment.push(Spell { from: date("2025-08-31") })
  expect not statement(case, first_year_day).years[0].is_settled
  case = first_year()
  case.payroll.periods[0].from = date("2024-09-02")
  expect not statement(case, first_year_day).years[0].is_settled
}

test "a fortnight that chooses the next year is paid as that year's" {
  var case = fortnightly_year()
  case.payroll.periods[26].school_year = date("2025-09-01")
  found = statement(case, first_year_day)
  expect found.years.map(year => (year.is_settled, year.paid, year.back_pay))
    == [(true, 47_999.90, 3600.10)]
  expect owed_by_period(found) == times(1, 0) + times(24, 138.47) + [276.82, 161.54]
  expect found.back_pay == 3761.64
}

test "a year with no period of its own has a row, and isn't settled" {
  var case = fortnightly_year()
  case.agreement.years[1].calendar = Calendar { terms: [span("2025-09-01", "2026-06-05")] }
  case.history.employment[0].to = date("2025-09-05")
  case.payroll.periods[26].school_year = date("2024-09-01")
  expect statement(case, "2027-01-08").years[1] == YearLine {
    from: date("2025-09-01"),
    to: date("2026-08-31"),
    working_days: 200,
    days_worked: 5,
    earned: 1320,
    is_settled: false,
    paid: 0,
    back_pay: 0,
    provisional_because: :no_own_period,
  }
}
