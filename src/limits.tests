// Answers that may surprise a clerk, and that README.md warns of.
import ./agreement { SchoolYear }
import ./back_pay { Case }
import ./history { Qualification, Spell }
import ./retirement { Contributions }
import ./sample_cases { leaver, leaver_day, owed, statement, writer, writer_day }
import ./samples { date }

fn place(case: Case, today: Str = writer_day) -> Text {
  placement = statement(case, today).today?.placement else return "not employed"
  "{placement.column} {placement.step}"
}

test "a paycheck that came late loses its protection" {
  var case = writer()
  case.payroll.periods[27].paid = 6000  // 600 over the grid
  expect owed(case) == 13_000

  case.payroll.periods[27].paid = 0
  case.payroll.periods[27].back_pay_issued = 6000
  expect owed(case) == 12_400
}

test "a missed paycheck is made up at the grid's rate, and not the protected one" {
  var case = writer()
  case.payroll.current_salary = 72_000
  for edit period in case.payroll.periods[24..27] { period.paid = 6000 }
  case.payroll.periods[27].paid = 0
  found = statement(case)
  expect found.periods[27].back_pay == 5400
  expect found.back_pay == 16_600
  expect found.today?.salary == 72_000
}

test "back pay for a year with deferred pay already covers its later paychecks" {
  var case = leaver()
  case.agreement.policy.protects_pay = true
  case.history.employment[0].to = none
  case.payroll.periods.truncate(10)
  case.payroll.deferred_pay = 8000
  june = statement(case, "2025-06-30")
  expect (june.back_pay, june.today?.salary) == (3600, 51_600)

  // That's paid, and then July and August are paid at today's salary.
  case.payroll = leaver().payroll
  case.payroll.lump_sums_issued = 3600
  for edit period in case.payroll.periods[10..] { period.paid = 4300 }
  expect statement(case, "2025-08-31").excess_kept == 600
}

test "contributions can be due with no back pay, when the rates have changed" {
  var case = writer()
  case.agreement.policy.protects_pay = false
  case.payroll.lump_sums_issued = 0
  for index, line in statement(writer()).periods { case.payroll.periods[index].paid = line.proper }
  case.payroll.periods[0].paid += 4000
  case.payroll.periods[27].paid -= 4000
  found = statement(case)
  expect found.back_pay == 0
  expect found.contributions == Contributions { employee: 20, employer: 40 }
}

test "a promotion passes over a move that's still waiting for a new year" {
  var case = writer()
  case.history.qualifications[0].from = date("2025-01-15")
  case.history.qualifications[1].from = date("2025-09-01")
  expect (place(case), owed(case)) == ("Lead 5", 14_800)

  case.history.qualifications[1].from = date("2025-08-31")
  expect (place(case), owed(case)) == ("Lead 3", 10_009.68)
}

test "a demotion is ignored" {
  var case = writer()
  case.history.qualifications[1].from = date("2025-09-01")
  case.history.qualifications.push(Qualification { column: "BA+Cert", from: date("2026-09-01") })
  expect place(case) == "Lead 5"
}

test "a step is earned by calendar days, even in a year with a calendar" {
  var case = leaver()
  case.agreement.years.push(SchoolYear {
    from: date("2025-09-01"),
    to: date("2026-08-31"),
    grid: case.agreement.years[0].grid,
  })

  case.history.employment = [
    Spell { from: date("2025-03-01"), to: date("2025-08-31") },
    Spell { from: date("2025-09-01") },
  ]
  expect statement(case, leaver_day).years[0].days_worked == 81
  expect place(case, leaver_day) == "BA 4"

  case.history.employment[0] = Spell { from: date("2025-01-06"), to: date("2025-06-27") }
  expect statement(case, leaver_day).years[0].days_worked == 120
  expect place(case, leaver_day) == "BA 3"
}

test "earlier teaching that's listed twice counts twice" {
  var case = writer()
  case.history.prior_experience += writer().history.prior_experience
  expect owed(case) == 20_800
}

test "columns that are listed out of order lose a promotion" {
  var case = writer()
  case.agreement.columns.swap(1, 2)
  expect (place(case), owed(case)) == ("BA+Cert 5", 12_200)
}
