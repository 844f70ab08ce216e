// The example's first year, with a calendar. Its salary is 51,600, or 48,000 with no earlier
// teaching.
import json
import ./back_pay { Case, Statement, correct }
import ./samples { date, first_calendar, span }
import ./school_calendar { Calendar }

const example_bytes: [u8] = embed "../examples/curriculum_writer.json"

fn whole_example() -> Case {
  var case = json.decode_strict<Case>(example_bytes)
  case.agreement.years[0].calendar = first_calendar()
  case
}

// Twelve months that each paid 4,000.
fn first_year() -> Case {
  var case = whole_example()
  case.history.qualifications = []
  case.payroll.lump_sums_issued = 0
  case.payroll.periods.truncate(12)
  case
}

fn statement(case: Case, today: Str = "2025-09-15") -> Statement { correct(case, date(today)) }

fn refusal(case: Case, today: Str = "2025-09-15") -> Text {
  _ = statement(case, today) catch problem { return "{problem}" }
  "accepted"
}

// Returns the refusal of the first year, with another second term.
fn refusal_of_term(from: Str, to: Str) -> Text {
  var case = first_year(), changed = first_calendar()
  changed.terms[1] = span(from, to)
  case.agreement.years[0].calendar = changed
  refusal(case)
}

test "a refusal of a calendar names its year" {
  expect refusal_of_term("2025-01-06", "2025-09-01")
    == "the term 2025-01-06 to 2025-09-01 isn't within its year, 2024-09-01 to 2025-08-31"
  expect refusal_of_term("2024-12-20", "2025-06-27")
    == "in the year from 2024-09-01, the terms 2024-09-02 to 2024-12-20 and "
      + "2024-12-20 to 2025-06-27 overlap"
  expect refusal_of_term("2025-06-27", "2025-01-06")
    == "in the year from 2024-09-01, the term 2025-06-27 to 2025-01-06 ends before it starts"

  var case = first_year()
  case.agreement.years[0].calendar = Calendar { terms: [span("2024-09-07", "2024-09-08")] }
  expect refusal(case) == "the calendar of the year from 2024-09-01 has no working day"
}
