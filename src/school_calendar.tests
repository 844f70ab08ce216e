import ./samples { date, first_calendar, span }

fn year() -> Span { span("2024-09-01", "2025-08-31") }

test "the working days are the terms' weekdays, except holidays" {
  expect first_calendar().working_days(year()).size == 200
  expect first_calendar().working_days(span("2024-09-01", "2024-12-31")).size == 80
  expect first_calendar().working_days(span("2024-09-01", "2025-01-31")).size == 100
  expect first_calendar().working_days(span("2024-09-01", "2025-02-28")).size == 119
  expect first_calendar().working_days(span("2025-04-17", "2025-04-22"))
    == [date("2025-04-17"), date("2025-04-22")]
}

test "a holiday that's repeated, or isn't a weekday of a term, changes nothing" {
  var changed = first_calendar()
  changed.holidays.push(date(each("2025-02-17", "2025-02-15", "2024-12-25")))
  expect changed.check(year()) succeeds
  expect changed.working_days(year()) == first_calendar().working_days(year())
}

test "terms may touch, fill their year, last a day and come in any order" {
  terms = [
    span("2024-09-03", "2025-08-31"),
    span("2024-09-01", "2024-09-01"),
    span("2024-09-02", "2024-09-02"),
  ]
  expect Calendar { terms }.check(year()) succeeds
  expect Calendar { terms }.working_days(year()).size == 260
}

// Checks the sample calendar with one more term.
fn check_with(from: Str, to: Str) {
  var changed = first_calendar()
  changed.terms.push(span(from, to))
  changed.check(year())
}

test "a term that's backwards, leaves its year or overlaps any other is refused" {
  expect check_with("2025-07-02", "2025-07-01") fails :backwards_term(_, _)
  expect check_with("2024-08-31", "2024-09-01") fails :term_outside_year(_, _)
  expect check_with("2025-08-31", "2025-09-01") fails :term_outside_year(_, _)
  expect check_with("2024-09-01", "2024-09-02") fails :terms_overlap(_, _, _)
  expect check_with("2025-06-27", "2025-06-30") fails :terms_overlap(_, _, _)
  expect check_with("2024-10-01", "2024-10-02") fails :terms_overlap(_, _, _)
  expect check_with("2025-01-01", "2025-07-01") fails :terms_overlap(_, _, _)
}

test "a calendar with no working day is refused" {
  empty = each(
    Calendar { terms: [] },
    Calendar { terms: [span("2024-09-07", "2024-09-08")] },
    Calendar { terms: [span("2024-09-06", "2024-09-08")], holidays: [date("2024-09-06")] },
  )
  expect empty.check(year()) fails :no_working_day(_)
}
