import ./history { Credit, Qualification, Spell }
import ./sample_cases { owed, recognized, refusal, sample_day, statement, uncorrected, writer }
import ./samples { date }

test "a history that was right all along is owed nothing" {
  found = statement(uncorrected(), sample_day)
  expect found.periods.all(line => line.back_pay == 0)
  expect found.contributions == Contributions { employee: 0, employer: 0 }
  expect found.days_outside_periods == 10
}

test "late recognition gives back pay, contributions and today's placement" {
  found = statement(recognized(), sample_day)
  expect found.periods.all(line => line.back_pay == 700)
  expect found.back_pay == 16_800
  expect found.periods[11].contributions == Contributions { employee: 56, employer: 70 }
  expect found.periods[12].contributions == Contributions { employee: 63, employer: 84 }
  expect found.contributions == Contributions { employee: 1428, employer: 1848 }
  expect found.today
    == Today { placement: Placement { column: "MA", step: 5, salary: 60_000 }, salary: 60_000 }
}

test "a correction carries through a later promotion" {
  var case = recognized()
  case.agreement.columns[2].entry = :raise_of_at_least(2000)
  case.history.qualifications.push(Qualification { column: "Lead", from: date("2022-04-16") })

  // April is half at MA 4, or 58,200, and half at Lead 4, or 61,200.
  found = statement(case, sample_day)
  expect found.periods[19].proper == 4975
  expect found.today?.placement == Placement { column: "Lead", step: 5, salary: 63_000 }
}

test "a column's entry decides even if it pays less, and only existing pay is protected" {
  var case = recognized()
  case.agreement.columns[2].entry = :steps_back(3)
  case.history.qualifications.push(Qualification { column: "Lead", from: date("2022-04-01") })

  // The move is from MA 4, or 58,200, to Lead 1, or 57,600.
  found = statement(case, sample_day)
  expect found.periods[18..20].map(line => line.corrected) == [4850, 4800]
  expect found.today?.salary == 59_400
}

test "issued back pay is subtracted, and brings no second contribution" {
  var case = recognized()
  case.payroll.lump_sums_issued = 1000
  case.payroll.periods[23].back_pay_issued = 700
  found = statement(case, sample_day)
  expect found.back_pay == 15_100
  expect found.periods[..3].map(line => line.already_issued) == [700, 300, 0]
  expect found.contributions.employee == 1285
}

test "a correction downward lowers pay only where it isn't protected" {
  var case = uncorrected()
  case.agreement.years[1].is_frozen = true
  case.agreement.policy.protects_pay = false
  expect statement(case, sample_day).back_pay == -1200
  expect statement(case, sample_day).contributions.employee == -108
  expect statement(case, sample_day).today?.salary == 50_400

  case.agreement.policy.protects_pay = true
  expect statement(case, sample_day).back_pay == 0
  expect statement(case, sample_day).today
    == Today { placement: Placement { column: "BA", step: 2, salary: 50_400 }, salary: 51_600 }
}

test "an overpayment that was recovered isn't paid out again" {
  var case = uncorrected()
  case.agreement.policy.protects_pay = each(false, true)
  case.payroll.periods[3].paid = 8000  // a paycheck went out twice
  case.payroll.periods[3].back_pay_issued = -4000
  found = statement(case, sample_day)
  expect found.back_pay == 0
  expect found.contributions == Contributions { employee: 0, employer: 0 }
  expect found.periods[3].corrected == 4000
}

test "a paycheck that came late isn't owed again if it's issued back pay" {
  var case = writer()
  case.payroll.periods[0].paid = 0
  case.payroll.periods[0].back_pay_issued = 4000
  expect owed(case) == 13_600
}

test "a teacher who has left has back pay, and no placement today" {
  var case = recognized()
  case.history.employment[0].to = date("2022-08-31")
  found = statement(case, sample_day)
  expect found.today is none
  expect found.back_pay == 16_800
  expect found.days_outside_periods == 0
}

test "a case with doubtful retirement rates is refused" {
  var case = recognized()
  case.retirement[0].from = date("2020-10-01")
  expect statement(case, sample_day) fails :no_rates(_)
  case.retirement[0].from = date("2021-09-30")
  expect statement(case, sample_day) fails :repeated_rates(_)
}

test "a refusal of the agreement names the year and the column" {
  var case = uncorrected()
  case.agreement.years[5].to = date("2025-08-31")
  expect refusal(case, sample_day) == "2025-09-01 to 2025-08-31 ends before it starts"
  case.agreement.years[4].restored_from = date("2025-01-01")
  expect refusal(case, sample_day)
    == "the year from 2024-09-01 has no frozen step to restore on 2025-01-01"
  case.agreement.years[3].grid["MA"] = [2, 1]
  expect refusal(case, sample_day)
    == "in the grid from 2023-09-01, a step of column MA pays less than the one before it"
  case.agreement.years[2].grid["Lead"] = []
  expect refusal(case, sample_day) == "the grid from 2022-09-01 has no steps for column Lead"
  case.agreement.years[1].from = date("2021-09-02")
  expect refusal(case, sample_day)
    == "the year 2021-09-02 to 2022-08-31 doesn't start on the day after the year 2020-09-01 to 2021-08-31"
  case.agreement.columns[2].name = "MA"
  expect refusal(case, sample_day) == "two columns are named MA"
  case.agreement.columns = []
  expect refusal(case, sample_day) == "the agreement has no columns"
}

test "a refusal of the rates, the payroll or the history names the days" {
  var case = uncorrected()

  // Each fault is added to those before it, and is named in their place.
  case.retirement[0].from = date("2020-10-01")
  expect refusal(case, sample_day) == "no retirement rates are in force on 2020-09-30"
  case.retirement[1].from = date("2020-10-01")
  expect refusal(case, sample_day) == "two sets of retirement rates begin on 2020-10-01"
  case.payroll.periods[23].to = date("2022-09-11")
  expect refusal(case, sample_day) == "the pay period 2022-08-01 to 2022-09-11 ends after today"
  case.payroll.periods[2].from = date("2020-11-04")
  expect refusal(case, sample_day)
    == "no pay period covers 2020-11-01 to 2020-11-03, which has days of employment"
  case.payroll.periods[1].from = date("2020-09-29")
  expect refusal(case, sample_day) == "two pay periods cover 2020-09-29"
  case.payroll.periods = []
  expect refusal(case, sample_day) == "the payroll has no pay periods"
  case.history.employment[0].from = date("2020-08-30")
  expect refusal(case, sample_day)
    == "no school year has a grid for 2020-08-30, which is a day of employment"
  case.history.employment.push(Spell { from: date("2021-02-03") })
  expect refusal(case, sample_day) == "two spells of employment cover 2021-02-03"
  case.history.employment = []
  expect refusal(case, sample_day) == "the history has no employment"
}

// The proofs leave out overflow, which is checked at run time.
test "the largest amounts, at either end of the calendar, don't overflow" {
  (first, last) =
    each((date("0000-01-01"), date("0000-12-30")), (date("9999-01-01"), date("9999-12-31")))
  var case = uncorrected()
  case.agreement.columns[2].entry = :raise_of_at_least(10_000_000_000)
  case.agreement.policy.protects_pay = false
  case.agreement.years.truncate(1)
  case.agreement.years[0].from = first
  case.agreement.years[0].to = last
  for name in ["BA", "Lead"] { case.agreement.years[0].grid[name] = [10_000_000_000] }
  case.retirement = [Rates { from: first, employee: 1, employer: 1 }]
  case.history = History {
    employment: [Spell { from: first }],
    prior_experience: [Credit { years: 100 }],
    qualifications: [Qualification { column: "Lead", from: last }],
  }

  case.payroll.periods = first.through(last).map(day => Period {
    from: day,
    to: day,
    paid: 0,
    back_pay_issued: -10_000_000_000,
    periods_per_year: 1,
  })

  found = correct(case, last)
  expect found.back_pay == 7_300_000_000_000
  expect found.contributions.employer == 7_300_000_000_000
}
