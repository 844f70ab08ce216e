// The example's first year, with a calendar. Its salary is 51,600, or 48,000 with no earlier
// teaching.
import json
import ./back_pay { Case, Statement, correct }
import ./payroll { Period }
import ./samples { date, first_calendar, span }
import ./school_calendar { Calendar }

const example_bytes: [u8] = embed "../examples/curriculum_writer.json"

fn whole_example() -> Case {
  var case = json.decode_strict<Case>(example_bytes)
  case.agreement.years[0].calendar = first_calendar()
  case
}

// Twelve months that each paid 4,000.
fn first_year() -> Case {
  var case = whole_example()
  case.history.qualifications = []
  case.payroll.lump_sums_issued = 0
  case.payroll.periods.truncate(12)
  case
}

fn statement(case: Case, today: Str = "2025-09-15") -> Statement { correct(case, date(today)) }

fn refusal(case: Case, today: Str = "2025-09-15") -> Text {
  _ = statement(case, today) catch problem { return "{problem}" }
  "accepted"
}

// Returns the refusal of the first year, with another second term.
fn refusal_of_term(from: Str, to: Str) -> Text {
  var case = first_year(), changed = first_calendar()
  changed.terms[1] = span(from, to)
  case.agreement.years[0].calendar = changed
  refusal(case)
}

test "a refusal of a calendar names its year" {
  expect refusal_of_term("2025-01-06", "2025-09-01")
    == "the term 2025-01-06 to 2025-09-01 isn't within its year, 2024-09-01 to 2025-08-31"
  expect refusal_of_term("2024-12-20", "2025-06-27")
    == "in the year from 2024-09-01, the terms 2024-09-02 to 2024-12-20 and "
      + "2024-12-20 to 2025-06-27 overlap"
  expect refusal_of_term("2025-06-27", "2025-01-06")
    == "in the year from 2024-09-01, the term 2025-06-27 to 2025-01-06 ends before it starts"

  var case = first_year()
  case.agreement.years[0].calendar = Calendar { terms: [span("2024-09-07", "2024-09-08")] }
  expect refusal(case) == "the calendar of the year from 2024-09-01 has no working day"
}

// The first begins before the first year, and the last is half in the next.
fn fortnights() -> Case {
  var case = first_year()
  days = date("2024-08-26").through(date("2025-09-07"))
  case.payroll.periods_per_year = 26
  case.payroll.periods =
    List.filled_by(27, at => Period { from: days[14 * at], to: days[14 * at + 13], paid: 1846.15 })
  case
}

test "a period in two years has to choose one, if either has a calendar" {
  var case = fortnights()
  message = "the pay period 2025-08-25 to 2025-09-07 overlaps more than one school year. "
    + "Give the first day of its own as its school_year"
  expect refusal(case) == message

  case.agreement.years[0].calendar = none
  expect refusal(case) == "accepted"

  case.agreement.years[1].calendar = Calendar { terms: [span("2026-01-05", "2026-06-26")] }
  expect refusal(case) == message

  case.payroll.periods[26].school_year = date(each("2024-09-01", "2025-09-01"))
  expect refusal(case) == "accepted"
}

test "a period can only name the first day of a year that it overlaps" {
  var case = first_year()
  if each(false, true) { case.agreement.years[0].calendar = none }
  named = each("2025-09-01", "2024-10-01", "2023-09-01")
  case.payroll.periods[1].school_year = date(named)
  expect refusal(case)
    == "the pay period 2024-10-01 to 2024-10-31 doesn't overlap a school year that starts on {named}"

  case.payroll.periods[1].school_year = date("2024-09-01")
  expect refusal(case) == "accepted"
}
