// The curriculum writer's first year, with a calendar. Its salary is 51,600, or 48,000 with no
// earlier teaching.
import ./back_pay { Case, Statement, YearLine }
import ./history { Spell }
import ./money { Money }
import ./retirement { Contributions }
import ./sample_cases { refusal, statement, writer }
import ./samples { date, first_calendar, fortnights, span }
import ./school_calendar { Calendar }

const today = "2025-09-15"

fn writer_with_calendar() -> Case {
  var case = writer()
  case.agreement.years[0].calendar = first_calendar()
  case
}

// Twelve months that each paid 4,000.
fn first_year() -> Case {
  var case = writer_with_calendar()
  case.history.qualifications = []
  case.payroll.lump_sums_issued = 0
  case.payroll.periods.truncate(12)
  case
}

// Returns the refusal of the first year, with another second term.
fn refusal_of_term(from: Str, to: Str) -> Text {
  var case = first_year(), changed = first_calendar()
  changed.terms[1] = span(from, to)
  case.agreement.years[0].calendar = changed
  refusal(case, today)
}

test "a refusal of a calendar names its year" {
  expect refusal_of_term("2025-01-06", "2025-09-01")
    == "the term 2025-01-06 to 2025-09-01 isn't within its year, 2024-09-01 to 2025-08-31"
  expect refusal_of_term("2024-12-20", "2025-06-27")
    == "in the year from 2024-09-01, the terms 2024-09-02 to 2024-12-20 and "
      + "2024-12-20 to 2025-06-27 overlap"
  expect refusal_of_term("2025-06-27", "2025-01-06")
    == "in the year from 2024-09-01, the term 2025-06-27 to 2025-01-06 ends before it starts"

  var case = first_year()
  case.agreement.years[0].calendar = Calendar { terms: [span("2024-09-07", "2024-09-08")] }
  expect refusal(case, today) == "the calendar of the year from 2024-09-01 has no working day"
}

// The first begins before the first year, and the last is half in the next.
fn fortnightly_year() -> Case {
  var case = first_year()
  case.payroll.periods_per_year = 26
  case.payroll.periods = fortnights("2024-08-26", 27, 1846.15)
  case
}

test "a period in two years has to choose one, if either has a calendar" {
  var case = fortnightly_year()
  message = "the pay period 2025-08-25 to 2025-09-07 overlaps more than one school year. "
    + "Give the first day of its own as its school_year"
  expect refusal(case, today) == message

  case.agreement.years[0].calendar = none
  expect refusal(case, today) == "accepted"

  case.agreement.years[1].calendar = Calendar { terms: [span("2026-01-05", "2026-06-26")] }
  expect refusal(case, today) == message

  case.payroll.periods[26].school_year = date(each("2024-09-01", "2025-09-01"))
  expect refusal(case, today) == "accepted"
}

test "a period can only name the first day of a year that it overlaps" {
  var case = first_year()
  if each(false, true) { case.agreement.years[0].calendar = none }
  named = each("2025-09-01", "2024-10-01", "2023-09-01")
  case.payroll.periods[1].school_year = date(named)
  expect refusal(case, today)
    == "the pay period 2024-10-01 to 2024-10-31 doesn't overlap a school year that starts on {named}"

  case.payroll.periods[1].school_year = date("2024-09-01")
  expect refusal(case, today) == "accepted"
}

fn owed_by_period(found: Statement) -> List<Money> { found.periods.map(line => line.back_pay) }

fn times(count: Size, amount: Money) -> List<Money> { List.filled(count, amount) }

test "a year that was worked in full is owed what it was without a calendar" {
  found = statement(first_year(), today)
  expect found.back_pay == 3600
  expect owed_by_period(found) == times(12, 300)
  expect found.years == [
    YearLine {
      from: date("2024-09-01"),
      to: date("2025-08-31"),
      working_days: 200,
      days_worked: 200,
      earned: 51_600,
      is_settled: true,
      paid: 48_000,
      back_pay: 3600,
    },
  ]

  whole = statement(writer_with_calendar(), "2027-01-08")
  expect whole.back_pay == 13_600
  expect whole.years.map(year => (year.earned, year.back_pay)) == [(54_600, 4600)]
}

fn first_year_to_june() -> Case {
  var case = first_year()
  case.history.employment[0].to = date("2025-06-30")
  case.agreement.policy.protects_pay = each(false, true)
  case
}

test "a June leaver keeps the summer's paychecks" {
  var case = first_year_to_june()
  expect statement(case, today).back_pay == 3600
  expect owed_by_period(statement(case, today)) == times(10, 300) + [0, 600]

  case.history.prior_experience = []
  expect owed_by_period(statement(case, today)) == times(12, 0)
}

test "a June leaver may be paid for the summer in June" {
  var case = first_year_to_june()
  case.payroll.periods.truncate(10)
  case.payroll.periods[9].paid = 12_000
  expect owed_by_period(statement(case, today)) == times(9, 300) + [900]
}

test "a summer paycheck that isn't listed counts as unpaid" {
  var case = first_year_to_june()
  case.payroll.periods.truncate(10)
  expect owed_by_period(statement(case, today)) == times(9, 300) + [8900]
}

test "the last period takes the rest, even if it's a recess" {
  var case = first_year_to_june()
  case.payroll.periods[11].is_recess = true
  expect owed_by_period(statement(case, today)) == times(10, 300) + [0, 600]
}

fn take_leave(edit case: Case, last_day: Str, day_back: Str) {
  case.history.employment[0].to = date(last_day)
  case.history.employment.push(Spell { from: date(day_back) })
}

test "unpaid leave in the spring earns less of the summer's pay" {
  var case = first_year()
  take_leave(edit case, "2025-01-31", "2025-07-01")
  for edit period in case.payroll.periods[5..10] { period.paid = 0 }
  for edit period in case.payroll.periods[10..] { period.paid = 2000 }
  found = statement(case, today)
  expect found.years[0].days_worked == 100
  expect found.back_pay == 1800
  expect owed_by_period(found) == times(5, 300) + times(5, 0) + [300, 0]

  case.history.prior_experience = []
  expect statement(case, today).back_pay == 0
}

test "a raise in March is earned on the working days that are left" {
  var case = first_year()
  case.history.prior_experience[0].counts_from = date("2025-03-01")
  found = statement(case, today)
  expect found.years[0].earned == 49_458
  expect found.back_pay == 1458
  expect owed_by_period(found) == times(6, 0) + times(4, 300) + [258, 0]
  expect found.contributions == Contributions { employee: 116.64, employer: 145.80 }
}

test "leave that wasn't docked is recovered only where pay isn't protected" {
  var case = first_year()
  case.history.prior_experience = []
  take_leave(edit case, "2025-03-02", "2025-03-15")
  expect owed_by_period(statement(case, today)) == times(12, 0)

  case.agreement.policy.protects_pay = false
  found = statement(case, today)
  expect found.years.map(year => (year.days_worked, year.earned)) == [(190, 45_600)]
  expect found.back_pay == -2400
  expect owed_by_period(found) == times(6, 0) + [-1548.39] + times(4, 0) + [-851.61]
}

fn autumn() -> Case {
  var case = first_year()
  case.payroll.periods.truncate(4)
  case
}

test "an unfinished year's periods are paid their usual shares" {
  found = statement(autumn(), "2025-01-08")
  expect found.years.map(year => (year.days_worked, year.earned, year.is_settled))
    == [(80, 20_640, false)]
  expect found.back_pay == 1200
}

test "a year is settled from its last day, if all its employment is listed" {
  var case = first_year_to_june()
  case.payroll.periods.truncate(10)
  expect not statement(case, "2025-08-30").years[0].is_settled
  expect statement(case, "2025-08-31").years[0].is_settled

  // Neither of these is a working day.
  case.history.employment.push(Spell { from: date("2025-08-31") })
  expect not statement(case, today).years[0].is_settled
  case = first_year()
  case.payroll.periods[0].from = date("2024-09-02")
  expect not statement(case, today).years[0].is_settled
}

test "a fortnight that chooses the next year is paid as that year's" {
  var case = fortnightly_year()
  case.payroll.periods[26].school_year = date("2025-09-01")
  found = statement(case, today)
  expect found.years.map(year => (year.is_settled, year.paid, year.back_pay))
    == [(true, 47_999.90, 3600.10)]
  expect owed_by_period(found) == times(1, 0) + times(24, 138.47) + [276.82, 161.54]
  expect found.back_pay == 3761.64
}

test "a year with no period of its own has a row, and isn't settled" {
  var case = fortnightly_year()
  case.agreement.years[1].calendar = Calendar { terms: [span("2025-09-01", "2026-06-05")] }
  case.history.employment[0].to = date("2025-09-05")
  case.payroll.periods[26].school_year = date("2024-09-01")
  expect statement(case, "2027-01-08").years[1] == YearLine {
    from: date("2025-09-01"),
    to: date("2026-08-31"),
    working_days: 200,
    days_worked: 5,
    earned: 1320,
    is_settled: false,
    paid: 0,
    back_pay: 0,
    provisional_because: :no_own_period,
  }
}

test "deferred pay settles an unfinished year, and comes off its due" {
  var case = autumn()
  case.payroll.deferred_pay = 3200
  found = statement(case, "2025-01-08")
  expect found.years.map(year => (year.earned, year.is_settled)) == [(20_640, true)]
  expect found.back_pay == 1440
  expect owed_by_period(found) == times(3, 300) + [540]

  case.payroll.deferred_pay = 0
  expect statement(case, "2025-01-08").back_pay == 4640
}

test "deferred pay can be all that the year earned, but no more" {
  var case = autumn()
  case.payroll.deferred_pay = 20_640
  expect statement(case, "2025-01-08").periods.all(line => line.proper == 0)
  case.payroll.deferred_pay = 20_640.01
  expect refusal(case, "2025-01-08")
    == "deferred_pay is more than the 20,640.00 that the year from 2024-09-01 has earned"
}

test "deferred pay is only for the last period's year, which needs a calendar" {
  var case = first_year()
  case.payroll.periods.push(writer_with_calendar().payroll.periods[12])
  case.payroll.deferred_pay = 0
  expect refusal(case, "2025-10-15")
    == "deferred_pay is given, but the last pay period, 2025-09-01 to 2025-09-30, doesn't belong "
      + "to a school year with a calendar"

  // September is a sixth of this calendar, and the salary is 52,800.
  case.agreement.years[1].calendar = Calendar { terms: [span("2025-09-01", "2026-03-03")] }
  case.payroll.deferred_pay = 4400
  expect owed_by_period(statement(case, "2025-10-15")) == times(13, 300)
}

test "deferred pay follows the year that the last period chooses" {
  var case = fortnightly_year()
  case.payroll.deferred_pay = 100
  case.payroll.periods[26].school_year = date("2025-09-01")
  expect statement(case, today) fails :deferred_without_calendar(_)
  case.payroll.periods[26].school_year = date("2024-09-01")
  expect statement(case, today) fails :no_paycheck_to_come(_)

  // The second year's five days earn 1,320, and it still has paychecks to come.
  case.agreement.years[1].calendar = Calendar { terms: [span("2025-09-01", "2026-06-05")] }
  case.payroll.periods[26].school_year = date("2025-09-01")
  expect statement(case, today).periods.sum(line => line.proper) == 51_600 + 1220
}

test "deferred pay is refused if its year's employment began before the first period" {
  var case = autumn()
  case.payroll.deferred_pay = 0
  case.payroll.periods[0].from = date("2024-09-02")
  expect refusal(case, today)
    == "deferred_pay is given, but the year from 2024-09-01 has employment before the first pay period"

  case.history.employment[0].from = date("2024-09-02")
  expect refusal(case, today) == "accepted"
}

test "periods of unlike lengths are named only after the faults of a year" {
  var case = autumn()
  case.payroll.periods[3].to = date("2024-12-20")
  expect statement(case, today) fails :unlike_lengths(_, _)
  case.payroll.deferred_pay = 30_000
  expect statement(case, today) fails :deferred_not_earned(_, _)
  case.payroll.periods[0].school_year = date("2025-09-01")
  expect statement(case, today) fails :wrong_year(_, _)
}
