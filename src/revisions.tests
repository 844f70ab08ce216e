// The examples, with a revision of their first year, from September 2024 to August 2025.
import ./agreement { Revision }
import ./back_pay { Case, Statement }
import ./history { Credit, Qualification, Spell, Years }
import ./money { Amount, Money }
import ./sample_cases { leaver, leaver_day, refusal, statement, writer }
import ./samples { date }

// Returns a revision that adds the same amount to each of the first year's salaries.
fn raise(case: Case, from: Str, amount: Money) -> Revision {
  var grid = copy case.agreement.years[0].grid
  for _, edit salaries in grid {
    for edit salary in salaries { salary += amount }
  }

  Revision { from: date(from), grid }
}

fn revised(take case: Case, revision: Revision) -> Case {
  case.agreement.years[0].revision = revision
  case
}

fn raised(case: Case, from: Str, amount: Money) -> Case { revised(case, raise(case, from, amount)) }

// Returns the placements that begin in the first year.
fn first_year(found: Statement) -> List<Text> {
  found.placements.filter(stretch => stretch.from <= date("2025-08-31")).map(stretch => {
    placement = stretch.placement
    "{stretch.span()}: {placement.column} {placement.step}, {placement.salary}"
  })
}

test "a raise is paid from its date to the year's end" {
  found = statement(raised(writer(), "2025-02-01", 600))
  expect first_year(found) == [
    "2024-09-01 to 2025-01-31: BA+Cert 3, 54600.00",
    "2025-02-01 to 2025-08-31: BA+Cert 3, 55200.00",
  ]
  expect found.placements[2..] == statement(writer()).placements[1..]
  expect found.back_pay == 13_950
}

test "a raise in the middle of a period is paid for its days" {
  found = statement(raised(writer(), "2025-02-15", 600))
  expect found.periods[5].proper == 4575
  expect found.back_pay == 13_925
}

test "a raise in a settled year is earned on the working days that are left" {
  found = statement(raised(leaver(), "2025-03-01", 600), leaver_day)
  expect found.years[0].earned == 51_843
  expect found.back_pay == 3843
}

test "a revision may lower salaries, but not protected pay" {
  var case = raised(writer(), "2025-02-01", -7200)  // to 3,950 a month, where 4,000 was paid
  expect statement(case).periods[5].proper == 3950
  expect statement(case).back_pay == 13_600 - 7 * 550

  case.agreement.policy.protects_pay = false
  expect statement(case).back_pay == 13_600 - 7 * 600
}

test "a promotion is a raise on the grid that's in force on its day" {
  var revision = raise(writer(), "2025-02-01", 0)
  for edit salary in revision.grid["BA+Cert"] { salary += 2400 }
  var case = revised(writer(), revision)
  case.history.qualifications[1].from = date("2025-02-01")
  expect first_year(statement(case))[1..] == ["2025-02-01 to 2025-08-31: Lead 4, 60600.00"]

  case.history.qualifications[1].from = date("2025-01-31")
  expect first_year(statement(case))[1..] == ["2025-01-31 to 2025-08-31: Lead 3, 58800.00"]
}

test "a move that waits for a new year doesn't come with a revision" {
  var case = raised(writer(), "2025-02-01", 600)
  case.history.qualifications = [Qualification { column: "BA+Cert", from: date("2024-10-01") }]
  expect first_year(statement(case))[1..] == ["2025-02-01 to 2025-08-31: BA 3, 52200.00"]
}

// The first year alone, with no qualifications. BA's top step is 5, on 55,200, until 1 February.
fn with_new_steps(salaries: [Amount], years: Years) -> Case {
  var case = writer(), revision = raise(writer(), "2025-02-01", 0)
  revision.grid["BA"].extend(salaries)
  case.history.prior_experience = [Credit { years }]
  case.history.qualifications = []
  case.payroll.lump_sums_issued = 0
  case.payroll.periods.truncate(12)
  revised(case, revision)
}

fn steps(case: Case, today: Str = "2025-08-31") -> List<Text> {
  statement(case, today).placements.map(stretch => "{stretch.from}: {stretch.placement.step}")
}

test "a teacher at the old top takes a new top step, if they have the experience" {
  var case = with_new_steps([57_000], 5)
  expect steps(case) == ["2024-09-01: 5", "2025-02-01: 6"]
  expect statement(case, "2025-08-31").back_pay == 8250

  case = with_new_steps([57_000], 4)
  expect steps(case) == ["2024-09-01: 5"]
  expect statement(case, "2025-08-31").back_pay == 7200
}

test "a revision gives only one step, but a new hire starts by their experience" {
  var case = with_new_steps([57_000, 58_800], 9)
  case.agreement.policy.max_prior_years = none
  expect steps(case) == ["2024-09-01: 5", "2025-02-01: 6"]
  expect statement(case, "2025-08-31").back_pay == 8250

  case.history.employment[0].from = date("2025-02-01")
  case.payroll.periods.remove_range(0, 5)
  expect steps(case) == ["2025-02-01: 7"]
  expect statement(case, "2025-08-31").back_pay == 6300
}

test "experience past the policy's limit doesn't count toward a new top step" {
  var case = with_new_steps([57_000], 9)
  case.agreement.policy.max_prior_years = 4
  expect steps(case) == ["2024-09-01: 5"]
}

test "experience that counts from after a revision brings its step from then" {
  var case = with_new_steps([57_000], 4)
  case.history.prior_experience.push(Credit { years: 1, counts_from: date("2025-05-01") })
  expect steps(case) == ["2024-09-01: 5", "2025-05-01: 6"]
}

test "a new top step comes even during a break" {
  var case = with_new_steps([57_000], 5)
  case.history.employment[0].to = date("2024-12-31")
  case.history.employment.push(Spell { from: date("2025-04-01") })
  expect steps(case) == ["2024-09-01: 5", "2025-04-01: 6"]
}

test "a new top step comes before that day's move, and adds no experience" {
  var case = with_new_steps([57_000], 5)
  case.history.qualifications = [Qualification { column: "BA+Cert", from: date("2025-02-01") }]
  case.agreement.columns[1].waits_for_new_year = false
  case.agreement.columns[1].entry = each(:same_step, :by_experience)
  expect first_year(statement(case))[1..] == ["2025-02-01 to 2025-08-31: BA+Cert 6, 60000.00"]
}

test "later steps go on from a new top step, as far as each year's own grid goes" {
  var case = with_new_steps([57_000], 5)
  case.agreement.years[1].restored_from = date("2025-09-01")
  expect steps(case, "2025-09-01").last() == "2025-09-01: 5"
  case.agreement.years[1].grid["BA"].extend([58_200, 60_000, 61_800])
  expect steps(case, "2025-09-01").last() == "2025-09-01: 7"
}

test "a frozen year withholds a new top step until it's restored, but not a raise" {
  var case = with_new_steps([57_000], 5)
  case.agreement.years[0].is_frozen = true
  expect steps(case) == ["2024-09-01: 5"]
  case.agreement.years[0].restored_from = date("2025-05-01")
  expect steps(case) == ["2024-09-01: 5", "2025-05-01: 6"]
  case.agreement.years[0].restored_from = date("2024-11-01")
  expect steps(case) == ["2024-09-01: 5", "2025-02-01: 6"]

  case = raised(writer(), "2025-02-01", 600)
  case.agreement.years[0].is_frozen = true
  expect statement(case).back_pay == 13_950
}

test "a revision is dated in its year, after the first day" {
  from = each("2024-08-31", "2024-09-01", "2025-09-01")
  expect refusal(raised(writer(), from, 600))
    == "the revision from {from} has to be within its year, 2024-09-01 to 2025-08-31, and after "
      + "its first day"
  expect refusal(raised(writer(), each("2024-09-02", "2025-08-31"), 600)) == "accepted"
}

test "a revision can't take steps from a column, even one that the teacher is never in" {
  var revision = raise(writer(), "2025-02-01", 600)
  revision.grid["BA"].truncate(4)
  expect refusal(revised(writer(), revision))
    == "the revision of the year from 2024-09-01 gives column BA fewer steps than the year "
      + "began with"
}

test "a revision's grid is refused for the faults of any grid, and its year is named" {
  fault = "the revision of the year from 2024-09-01 has a fault: "
  var revision = raise(writer(), "2025-02-01", 600)
  revision.grid["Lead"] = []
  expect refusal(revised(writer(), revision))
    == fault + "the grid from 2025-02-01 has no steps for column Lead"
  _ = revision.grid.swap_remove("Lead")
  expect refusal(revised(writer(), revision))
    == fault + "the grid from 2025-02-01 has no steps for column Lead"

  revision = raise(writer(), "2025-02-01", 600)
  revision.grid["BA"].push(50_000)
  expect refusal(revised(writer(), revision))
    == fault + "in the grid from 2025-02-01, a step of column BA pays less than the one before it"
  revision.grid["Head"] = [70_000]
  expect refusal(revised(writer(), revision)) == fault + "the agreement has no column named Head"
}
