import ./samples { date, span }

test "a span includes both of its ends" {
  february = span("2024-02-01", "2024-02-29")
  expect february.days() == 29
  expect february.covers(date(each("2024-02-01", "2024-02-29")))
  expect not february.covers(date(each("2024-01-31", "2024-03-01")))
}

test "an overlap has the days that are in both spans" {
  may = span("2024-05-01", "2024-05-31")
  expect may.overlap(span("2024-05-31", "2025-01-01")).days() == 1
  expect may.overlap(span("2024-06-01", "2025-01-01")).days() == 0
  expect may.overlap(span("2020-01-01", "2020-01-31")).days() == 0
  expect may.overlap(span("2020-01-01", "2030-01-01")) == may
}
