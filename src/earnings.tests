import ./samples { first_calendar, span, stretch }

fn year() -> Span { span("2024-09-01", "2025-08-31") }

fn earned_by(stretches: [Stretch], listed: Span = year()) -> Earnings {
  in_year(year(), first_calendar(), listed, stretches)
}

test "working every term earns the whole salary, with or without the summer" {
  expect earned_by([stretch("2024-09-02", each("2025-06-27", "2026-08-31"), 51_600)])
    == Earnings { working_days: 200, days_worked: 200, earned: 51_600 }
}

test "each day earns at its own salary and load, and a day of leave earns nothing" {
  stretches = [
    stretch("2024-09-01", "2024-12-31", 48_000),
    stretch("2025-02-01", "2025-02-28", 60_000, 0.5),
  ]
  expect earned_by(stretches)
    == Earnings { working_days: 200, days_worked: 80 + 19, earned: 80 * 240 + 19 * 150 }
}

test "only the listed days count" {
  expect earned_by([stretch("2024-09-01", "2025-08-31", 48_000)], span("2025-01-06", "2025-01-31"))
    == Earnings { working_days: 200, days_worked: 20, earned: 4800 }
}

test "the earnings are rounded once, and half a cent goes up" {
  expect earned_by([stretch("2024-09-02", "2024-09-02", 48_001)]).earned == 240.01
  expect earned_by([stretch("2024-09-02", "2024-09-02", 48_000.99)]).earned == 240
  two_days = [stretch("2024-09-02", "2024-09-02", 48_001), stretch("2024-09-03", "2024-09-03", 1)]
  expect earned_by(two_days).earned == 240.01
}

test "the largest salary over the whole calendar doesn't overflow" {
  always = span("0000-01-01", "9999-12-31")
  stretches = [stretch("0000-01-01", "9999-12-31", 10_000_000_000)]
  expect in_year(always, Calendar { terms: [always] }, always, stretches).earned == 10_000_000_000
}
