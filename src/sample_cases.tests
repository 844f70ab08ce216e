// Whole cases that several test files share, and ways to ask what `correct` makes of one.
import json
import ./back_pay { Case, Statement, correct }
import ./history { Credit, History, Qualification, Spell }
import ./money { Amount, Money }
import ./payroll { Payroll, Period }
import ./retirement { Rates }
import ./samples { date, first_calendar, fortnights, terms }

pub const writer_json: [u8] = embed "../examples/curriculum_writer.json"
pub const leaver_json: [u8] = embed "../examples/june_leaver.json"

// The days on which README.md runs the two examples.
pub const writer_day = "2027-01-08"
pub const leaver_day = "2025-09-15"

// The curriculum writer is owed 13,600.
pub fn writer() -> Case { json.decode_strict<Case>(writer_json) }

// The June leaver is owed 3,600.
pub fn leaver() -> Case { json.decode_strict<Case>(leaver_json) }

// A day soon after `first_year` has ended.
pub const first_year_day = "2025-09-15"

pub fn writer_with_calendar() -> Case {
  var case = writer()
  case.agreement.years[0].calendar = first_calendar()
  case
}

// The writer's first year, with a calendar and twelve months that each paid 4,000. Its salary is
// 51,600, or 48,000 with no earlier teaching.
pub fn first_year() -> Case {
  var case = writer_with_calendar()
  case.history.qualifications = []
  case.payroll.lump_sums_issued = 0
  case.payroll.periods.truncate(12)
  case
}

// The same year, as far as December.
pub fn autumn() -> Case {
  var case = first_year()
  case.payroll.periods.truncate(4)
  case
}

// The same year, in fortnights. The first begins before it, and the last is half in the next.
pub fn fortnightly_year() -> Case {
  var case = first_year()
  case.payroll.periods_per_year = 26
  case.payroll.periods = fortnights("2024-08-26", 27, 1846.15)
  case
}

// Ten days after the last period of `uncorrected`.
pub const sample_day = "2022-09-10"

// Returns a teacher who was hired at BA 1 in September 2020, and properly paid for two years.
pub fn uncorrected() -> Case {
  var periods = List<Period>()
  for index, month in date("2020-09-01").year_month().through(date("2022-08-01").year_month()) {
    paid: Amount = if index < 12 { 4000 } else { 4150 }
    periods.push(Period { from: month.first_day(), to: month.last_day(), paid })
  }

  Case {
    agreement: terms(),
    retirement: [
      Rates { from: date("2020-01-01"), employee: 0.08, employer: 0.1 },
      Rates { from: date("2021-09-30"), employee: 0.09, employer: 0.12 },
    ],
    history: History { employment: [Spell { from: date("2020-09-01") }] },
    payroll: Payroll { periods_per_year: 12, periods, current_salary: 51_600 },
  }
}

// The same teacher should have started at MA 3, which pays 700 more a month.
pub fn recognized() -> Case {
  var case = uncorrected()
  case.history.prior_experience = [Credit { years: 2 }]
  case.history.qualifications = [Qualification { column: "MA", from: date("2019-06-01") }]
  case
}

pub fn statement(case: Case, today: Str = writer_day) -> Statement { correct(case, date(today)) }

pub fn owed(case: Case, today: Str = writer_day) -> Money { statement(case, today).back_pay }

// Returns the case's refusal, as a person reads it.
pub fn refusal(case: Case, today: Str = writer_day) -> Text {
  _ = statement(case, today) catch problem { return "{problem}" }
  "accepted"
}

pub fn owed_by_period(found: Statement) -> List<Money> { found.periods.map(line => line.back_pay) }
