import ./history { Credit, Qualification, Spell }
import ./samples { date, terms }

// Returns a teacher who was hired at BA 1 in September 2020, and properly paid for two years.
fn uncorrected() -> Case {
  var periods = List<Period>()
  for index, month in date("2020-09-01").year_month().through(date("2022-08-01").year_month()) {
    paid: Amount = if index < 12 { 4000 } else { 4150 }
    periods.push(Period { from: month.first_day(), to: month.last_day(), paid })
  }

  Case {
    agreement: terms(),
    retirement: [
      Rates { from: date("2020-01-01"), employee: 0.08, employer: 0.1 },
      Rates { from: date("2021-09-30"), employee: 0.09, employer: 0.12 },
    ],
    history: History { employment: [Spell { from: date("2020-09-01") }] },
    payroll: Payroll { periods_per_year: 12, periods, current_salary: 51_600 },
  }
}

// The same teacher should have started at MA 3, which pays 700 more a month.
fn recognized() -> Case {
  var case = uncorrected()
  case.history.prior_experience = [Credit { years: 2 }]
  case.history.qualifications = [Qualification { column: "MA", from: date("2019-06-01") }]
  case
}

fn statement(case: Case) -> Statement { correct(case, date("2022-09-10")) }

test "a history that was right all along is owed nothing" {
  found = statement(uncorrected())
  expect found.periods.all(line => line.back_pay == 0)
  expect found.contributions == Contributions { employee: 0, employer: 0 }
  expect found.days_outside_periods == 10
}

test "late recognition gives back pay, contributions and today's placement" {
  found = statement(recognized())
  expect found.periods.all(line => line.back_pay == 700)
  expect found.back_pay == 16_800
  expect found.periods[11].contributions == Contributions { employee: 56, employer: 70 }
  expect found.periods[12].contributions == Contributions { employee: 63, employer: 84 }
  expect found.contributions == Contributions { employee: 1428, employer: 1848 }
  expect found.today
    == Today { placement: Placement { column: "MA", step: 5, salary: 60_000 }, salary: 60_000 }
}

test "a correction carries through a later promotion" {
  var case = recognized()
  case.agreement.columns[2].entry = :raise_of_at_least(2000)
  case.history.qualifications.push(Qualification { column: "Lead", from: date("2022-04-16") })

  // April is half at MA 4, or 58,200, and half at Lead 4, or 61,200.
  found = statement(case)
  expect found.periods[19].proper == 4975
  expect found.today?.placement == Placement { column: "Lead", step: 5, salary: 63_000 }
}

test "issued back pay is subtracted, and brings no second contribution" {
  var case = recognized()
  case.payroll.lump_sums_issued = 1000
  case.payroll.periods[23].back_pay_issued = 700
  found = statement(case)
  expect found.back_pay == 15_100
  expect found.periods[..3].map(line => line.already_issued) == [700, 300, 0]
  expect found.contributions.employee == 1285
}

test "a correction downward lowers pay only where it isn't protected" {
  var case = uncorrected()
  case.agreement.years[1].is_frozen = true
  case.agreement.policy.protects_pay = false
  expect statement(case).back_pay == -1200
  expect statement(case).contributions.employee == -108
  expect statement(case).today?.salary == 50_400

  case.agreement.policy.protects_pay = true
  expect statement(case).back_pay == 0
  expect statement(case).today
    == Today { placement: Placement { column: "BA", step: 2, salary: 50_400 }, salary: 51_600 }
}

test "a teacher who has left has back pay, and no placement today" {
  var case = recognized()
  case.history.employment[0].to = date("2022-08-31")
  found = statement(case)
  expect found.today is none
  expect found.back_pay == 16_800
  expect found.days_outside_periods == 0
}

test "a case with doubtful retirement rates is refused" {
  var case = recognized()
  case.retirement[0].from = date("2020-10-01")
  expect statement(case) fails :no_rates(_)
  case.retirement[0].from = date("2021-09-30")
  expect statement(case) fails :repeated_rates(_)
}
