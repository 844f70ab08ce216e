import random
import ./history { Credit, Qualification, Spell }
import ./payroll { PeriodsPerYear }
import ./sample_cases { refusal, statement }
import ./samples { date, days_after, fortnights, terms }

const sample_day = "2022-09-10"

// Returns a teacher who was hired at BA 1 in September 2020, and properly paid for two years.
fn uncorrected() -> Case {
  var periods = List<Period>()
  for index, month in date("2020-09-01").year_month().through(date("2022-08-01").year_month()) {
    paid: Amount = if index < 12 { 4000 } else { 4150 }
    periods.push(Period { from: month.first_day(), to: month.last_day(), paid })
  }

  Case {
    agreement: terms(),
    retirement: [
      Rates { from: date("2020-01-01"), employee: 0.08, employer: 0.1 },
      Rates { from: date("2021-09-30"), employee: 0.09, employer: 0.12 },
    ],
    history: History { employment: [Spell { from: date("2020-09-01") }] },
    payroll: Payroll { periods_per_year: 12, periods, current_salary: 51_600 },
  }
}

// The same teacher should have started at MA 3, which pays 700 more a month.
fn recognized() -> Case {
  var case = uncorrected()
  case.history.prior_experience = [Credit { years: 2 }]
  case.history.qualifications = [Qualification { column: "MA", from: date("2019-06-01") }]
  case
}

test "a history that was right all along is owed nothing" {
  found = statement(uncorrected(), sample_day)
  expect found.periods.all(line => line.back_pay == 0)
  expect found.contributions == Contributions { employee: 0, employer: 0 }
  expect found.days_outside_periods == 10
}

test "late recognition gives back pay, contributions and today's placement" {
  found = statement(recognized(), sample_day)
  expect found.periods.all(line => line.back_pay == 700)
  expect found.back_pay == 16_800
  expect found.periods[11].contributions == Contributions { employee: 56, employer: 70 }
  expect found.periods[12].contributions == Contributions { employee: 63, employer: 84 }
  expect found.contributions == Contributions { employee: 1428, employer: 1848 }
  expect found.today
    == Today { placement: Placement { column: "MA", step: 5, salary: 60_000 }, salary: 60_000 }
}

test "a correction carries through a later promotion" {
  var case = recognized()
  case.agreement.columns[2].entry = :raise_of_at_least(2000)
  case.history.qualifications.push(Qualification { column: "Lead", from: date("2022-04-16") })

  // April is half at MA 4, or 58,200, and half at Lead 4, or 61,200.
  found = statement(case, sample_day)
  expect found.periods[19].proper == 4975
  expect found.today?.placement == Placement { column: "Lead", step: 5, salary: 63_000 }
}

test "a column's entry decides even if it pays less, and only existing pay is protected" {
  var case = recognized()
  case.agreement.columns[2].entry = :steps_back(3)
  case.history.qualifications.push(Qualification { column: "Lead", from: date("2022-04-01") })

  // The move is from MA 4, or 58,200, to Lead 1, or 57,600.
  found = statement(case, sample_day)
  expect found.periods[18..20].map(line => line.corrected) == [4850, 4800]
  expect found.today?.salary == 59_400
}

test "issued back pay is subtracted, and brings no second contribution" {
  var case = recognized()
  case.payroll.lump_sums_issued = 1000
  case.payroll.periods[23].back_pay_issued = 700
  found = statement(case, sample_day)
  expect found.back_pay == 15_100
  expect found.periods[..3].map(line => line.already_issued) == [700, 300, 0]
  expect found.contributions.employee == 1285
}

test "a correction downward lowers pay only where it isn't protected" {
  var case = uncorrected()
  case.agreement.years[1].is_frozen = true
  case.agreement.policy.protects_pay = false
  expect statement(case, sample_day).back_pay == -1200
  expect statement(case, sample_day).contributions.employee == -108
  expect statement(case, sample_day).today?.salary == 50_400

  case.agreement.policy.protects_pay = true
  expect statement(case, sample_day).back_pay == 0
  expect statement(case, sample_day).today
    == Today { placement: Placement { column: "BA", step: 2, salary: 50_400 }, salary: 51_600 }
}

test "an overpayment that was recovered isn't paid out again" {
  var case = uncorrected()
  case.agreement.policy.protects_pay = each(false, true)
  case.payroll.periods[3].paid = 8000  // a paycheck went out twice
  case.payroll.periods[3].back_pay_issued = -4000
  found = statement(case, sample_day)
  expect found.back_pay == 0
  expect found.contributions == Contributions { employee: 0, employer: 0 }
  expect found.periods[3].corrected == 4000
}

test "a teacher who has left has back pay, and no placement today" {
  var case = recognized()
  case.history.employment[0].to = date("2022-08-31")
  found = statement(case, sample_day)
  expect found.today is none
  expect found.back_pay == 16_800
  expect found.days_outside_periods == 0
}

test "a case with doubtful retirement rates is refused" {
  var case = recognized()
  case.retirement[0].from = date("2020-10-01")
  expect statement(case, sample_day) fails :no_rates(_)
  case.retirement[0].from = date("2021-09-30")
  expect statement(case, sample_day) fails :repeated_rates(_)
}

test "a refusal of the agreement names the year and the column" {
  var case = uncorrected()
  case.agreement.years[5].to = date("2025-08-31")
  expect refusal(case, sample_day) == "2025-09-01 to 2025-08-31 ends before it starts"
  case.agreement.years[4].restored_from = date("2025-01-01")
  expect refusal(case, sample_day)
    == "the year from 2024-09-01 has no frozen step to restore on 2025-01-01"
  case.agreement.years[3].grid["MA"] = [2, 1]
  expect refusal(case, sample_day)
    == "in the grid from 2023-09-01, a step of column MA pays less than the one before it"
  case.agreement.years[2].grid["Lead"] = []
  expect refusal(case, sample_day) == "the grid from 2022-09-01 has no steps for column Lead"
  case.agreement.years[1].from = date("2021-09-02")
  expect refusal(case, sample_day)
    == "the year 2021-09-02 to 2022-08-31 doesn't start on the day after the year 2020-09-01 to 2021-08-31"
  case.agreement.columns[2].name = "MA"
  expect refusal(case, sample_day) == "two columns are named MA"
  case.agreement.columns = []
  expect refusal(case, sample_day) == "the agreement has no columns"
}

test "a refusal of the rates, the payroll or the history names the days" {
  var case = uncorrected()
  case.payroll.periods[23].to = date("2022-08-01")
  expect refusal(case, sample_day)
    == "the pay periods 2022-08-01 to 2022-08-01 (1 day) and 2020-10-01 to 2020-10-31 (31 days) "
      + "differ in length by more than 3 days. List the payroll's whole period, or give an odd "
      + "period its own periods_per_year"

  // Each fault is added to those before it, and is named in their place.
  case.retirement[0].from = date("2020-10-01")
  expect refusal(case, sample_day) == "no retirement rates are in force on 2020-09-30"
  case.retirement[1].from = date("2020-10-01")
  expect refusal(case, sample_day) == "two sets of retirement rates begin on 2020-10-01"
  case.payroll.periods[23].to = date("2022-09-11")
  expect refusal(case, sample_day) == "the pay period 2022-08-01 to 2022-09-11 ends after today"
  case.payroll.periods[2].from = date("2020-11-04")
  expect refusal(case, sample_day)
    == "no pay period covers 2020-11-01 to 2020-11-03, which has days of employment"
  case.payroll.periods[1].from = date("2020-09-29")
  expect refusal(case, sample_day) == "two pay periods cover 2020-09-29"
  case.payroll.periods = []
  expect refusal(case, sample_day) == "the payroll has no pay periods"
  case.history.employment[0].from = date("2020-08-30")
  expect refusal(case, sample_day)
    == "no school year has a grid for 2020-08-30, which is a day of employment"
  case.history.employment.push(Spell { from: date("2021-02-03") })
  expect refusal(case, sample_day) == "two spells of employment cover 2021-02-03"
  case.history.employment = []
  expect refusal(case, sample_day) == "the history has no employment"
}

// The lengths are few, so that they often tie, or differ by just three or four days.
type Length = Int where 1 <= it <= 7
type Kind = ordinary | recess | own_share | usual_share_given
type DrawnPeriods = List<(Length, Kind)> where 1 <= it.size <= 8

test "only ordinary periods are compared, and the earliest shortest and longest are named" (
  drawn: DrawnPeriods,
  seed: u64,
) {
  var case = recognized(), from = date("2020-09-01"), rng = random.new(seed)
  var first_of_length = Map<Int, Text>()
  case.payroll.periods = []
  for (days, kind) in drawn {
    to = days_after(from, days - 1)
    var period = Period { from, to, paid: 4000 }
    match kind {
      :ordinary => if not first_of_length.has(days) { first_of_length[days] = "{from} to {to}" }
      :recess => period.is_recess = true
      :own_share => period.periods_per_year = 52
      :usual_share_given => period.periods_per_year = 12
    }

    case.payroll.periods.push(period)
    from = days_after(to, 1)
  }

  rng.shuffle(edit case.payroll.periods)
  lengths = first_of_length.keys().sorted()
  if lengths.first() is some(least) and lengths.last() is some(most) and most - least > 3 {
    expect refusal(case, sample_day).starts_with(
      "the pay periods {first_of_length[least]} ({least} {if least == 1 { "day" } else { "days" }}) "
        + "and {first_of_length[most]} ({most} days) differ"
    )
  } else {
    // The statement is the one that's given when no period is compared with any other.
    var exempt = copy case
    for edit period in exempt.payroll.periods {
      period.periods_per_year = period.periods_per_year else 12
    }

    expect statement(case, sample_day) == statement(exempt, sample_day)
  }
}

// Returns a real payroll's whole periods, for about a year that has a February of 28 or 29 days.
fn whole_periods(periods_per_year: Int, year: Int) -> List<Period> {
  if periods_per_year == 26 { return fortnights("{year}-09-01", 26) }

  var periods = List<Period>()
  for month in date("{year}-09-01").year_month().through(date("{year + 1}-08-01").year_month()) {
    whole = Period { from: month.first_day(), to: month.last_day(), paid: 0 }
    if periods_per_year == 12 {
      periods.push(whole)
    } else {
      periods.push(Period { ..whole, to: days_after(whole.from, 14) })
      periods.push(Period { ..whole, from: days_after(whole.from, 15) })
    }
  }

  periods
}

// This is the clerk's side of the rule, so it doesn't use the rule's three days.
test "a real payroll is accepted, but not with a week cut from a period or two periods joined" {
  periods_per_year: PeriodsPerYear = each(12, 24, 26)
  whole = whole_periods(periods_per_year, each(2022, 2023))
  today = date("2024-09-01")
  var case = recognized()
  case.payroll.periods_per_year = periods_per_year
  case.payroll.periods = whole
  expect correct(case, today) succeeds

  for index in 1..whole.size {
    case.payroll.periods = whole[..index + 1]
    case.payroll.periods[index].to = days_after(whole[index].to, -7)
    expect correct(case, today) fails :unlike_lengths(_, _)

    case.payroll.periods = whole[index - 1..]
    case.payroll.periods[0].from = days_after(whole[index - 1].from, 7)
    expect correct(case, today) fails :unlike_lengths(_, _)

    case.payroll.periods = whole
    case.payroll.periods[index - 1].to = case.payroll.periods.remove(index).to
    expect correct(case, today) fails :unlike_lengths(_, _)
  }
}

// Nor does this use the rule's 384 days, or its one period to spare.
test "no periods_per_year makes a real payroll's year pay a tenth more or less than the salary" {
  var case = uncorrected()
  case.payroll.periods = whole_periods(each(12, 24, 26), 2023)
  for number in 1..=366 {
    case.payroll.periods_per_year = number
    found = correct(case, date("2024-08-31")) catch _ { continue }
    salary = found.today?.placement.salary else panic("the teacher hasn't left")
    expect 9 * salary < 10 * found.periods.sum(line => line.proper) < 11 * salary
  }
}

// The proofs leave out overflow, which is checked at run time.
test "the largest amounts, at either end of the calendar, don't overflow" {
  (first, last) =
    each((date("0000-01-01"), date("0000-12-30")), (date("9999-01-01"), date("9999-12-31")))
  var case = uncorrected()
  case.agreement.columns[2].entry = :raise_of_at_least(10_000_000_000)
  case.agreement.policy.protects_pay = false
  case.agreement.years.truncate(1)
  case.agreement.years[0].from = first
  case.agreement.years[0].to = last
  for name in ["BA", "Lead"] { case.agreement.years[0].grid[name] = [10_000_000_000] }
  case.retirement = [Rates { from: first, employee: 1, employer: 1 }]
  case.history = History {
    employment: [Spell { from: first }],
    prior_experience: [Credit { years: 100 }],
    qualifications: [Qualification { column: "Lead", from: last }],
  }

  case.payroll.periods = first.through(last).map(day => Period {
    from: day,
    to: day,
    paid: 0,
    back_pay_issued: -10_000_000_000,
    periods_per_year: 1,
  })

  found = correct(case, last)
  expect found.back_pay == 7_300_000_000_000
  expect found.contributions.employer == 7_300_000_000_000
}
