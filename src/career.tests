import ./agreement { Terms }
import ./history { Credit, Qualification, Spell }
import ./samples { date, scale, terms }

fn hired_on(day: Str) -> History { History { employment: [Spell { from: date(day) }] } }

// Returns the placement on a day, as in "BA 2".
fn place(terms: Terms, history: History, day: Str) -> Text {
  career = Career.new(Agreement.new(terms), history)
  placement = career.placement_on(date(day)) else return "-"
  "{placement.column} {placement.step}"
}

// Returns the placement on the first day of each of the six years.
fn places(terms: Terms, history: History) -> Text {
  var found = List<Text>()
  for year in 2020..2026 { found.push(place(terms, history, "{year}-09-01")) }
  found.join(", ")
}

test "each new year brings a step, up to the top" {
  expect places(terms(), hired_on("2020-09-01")) == "BA 1, BA 2, BA 3, BA 4, BA 4, BA 4"
  expect place(terms(), hired_on("2020-09-01"), "2021-08-31") == "BA 1"
}

test "the salary is from the grid of the day's own year" {
  career = Career.new(Agreement.new(terms()), hired_on("2020-09-01"))
  expect career.placement_on(date("2021-08-31"))?.salary == 48_000
  expect career.placement_on(date("2021-09-01"))?.salary == 49_800
}

test "a step takes enough days in the year before" {
  expect place(terms(), hired_on("2021-03-05"), "2021-09-01") == "BA 2"  // 180 days
  expect place(terms(), hired_on("2021-03-06"), "2021-09-01") == "BA 1"
}

test "a teacher who comes back keeps their step, and gets none for the years away" {
  history = History {
    employment: [
      Spell { from: date("2023-09-01") },
      Spell { from: date("2020-09-01"), to: date("2021-08-31"), load: 0.5 },
    ],
  }

  expect places(terms(), history) == "BA 1, -, -, BA 2, BA 3, BA 4"
}

test "earlier teaching adds up to whole steps, within the policy's limit" {
  var history = hired_on("2020-09-01"), limited = terms()
  history.prior_experience = [Credit { years: 1.5 }, Credit { years: 1.25 }]
  expect places(terms(), history) == "BA 3, BA 4, BA 4, BA 4, BA 4, BA 4"

  limited.policy.max_prior_years = 1
  expect places(limited, history) == "BA 2, BA 3, BA 4, BA 4, BA 4, BA 4"
}

test "experience that counts from a later date leaves earlier days alone" {
  var history = hired_on("2020-09-01")
  history.prior_experience = [Credit { years: 2, counts_from: date("2021-01-15") }]
  expect place(terms(), history, "2021-01-14") == "BA 1"
  expect place(terms(), history, "2021-01-15") == "BA 3"
}

test "new top steps are climbed one a year, and a shorter column takes its own top" {
  var changed = terms(), history = hired_on("2020-09-01")
  history.prior_experience = [Credit { years: 20 }]
  for year in 2..5 { changed.years[year].grid["BA"] = scale(50_000, 9) }
  expect places(changed, history) == "BA 4, BA 4, BA 5, BA 6, BA 7, BA 4"
}

test "a day of employment with no grid is refused" {
  expect place(terms(), hired_on("2020-08-31"), "2020-09-01") fails :no_grid(_)
  expect place(terms(), hired_on("2020-09-01"), "2026-09-01") fails :no_grid(_)
}

test "employment that's missing, backwards or doubled is refused" {
  expect places(terms(), History { employment: [] }) fails :no_employment

  var history = hired_on("2021-09-01")
  history.employment.push(Spell { from: date("2020-09-01"), to: date("2021-09-01") })
  expect places(terms(), history) fails :employed_twice(_)
  history.employment[1].to = date("2020-08-31")
  expect places(terms(), history) fails :backwards(_)
}

// Returns the sample terms with the year from September 2021 frozen.
fn frozen_terms(restored_from: Date? = none) -> Terms {
  var frozen = terms()
  frozen.years[1].is_frozen = true
  frozen.years[1].restored_from = restored_from
  frozen
}

test "a frozen year grants no step, and later years don't make it up" {
  expect places(frozen_terms(), hired_on("2020-09-01")) == "BA 1, BA 1, BA 2, BA 3, BA 4, BA 4"
}

test "a restored step counts from the day that the agreement gives" {
  restored = frozen_terms(date("2023-01-01"))
  history = hired_on("2020-09-01")
  expect place(restored, history, "2022-12-31") == "BA 2"
  expect place(restored, history, "2023-01-01") == "BA 3"
  expect places(frozen_terms(date("2021-09-01")), history) == places(terms(), history)
}

test "nothing is restored to a teacher who lost nothing" {
  history = hired_on(each("2021-06-01", "2021-09-01", "2022-09-01"))
  expect places(frozen_terms(date("2023-01-01")), history) == places(frozen_terms(), history)
}

// Returns the history of a teacher who was hired in September 2020.
fn qualified(qualifications: [(Str, Str)]) -> History {
  History {
    ..hired_on("2020-09-01"),
    qualifications: qualifications.map(((column, from)) => Qualification {
      column,
      from: date(from),
    }),
  }
}

test "a teacher is hired into the highest column that they already qualify for" {
  history = qualified([("Lead", "2020-09-01"), ("MA", "2015-06-01")])
  expect place(terms(), history, "2020-09-01") == "Lead 1"
}

test "a move takes effect on its day, unless the column waits for a new year" {
  history = qualified([("MA", "2022-02-01")])
  expect place(terms(), history, "2022-01-31") == "BA 2"
  expect place(terms(), history, "2022-02-01") == "MA 2"

  var waiting = terms()
  waiting.columns[1].waits_for_new_year = true
  expect place(waiting, history, "2022-08-31") == "BA 2"
  expect place(waiting, history, "2022-09-01") == "MA 3"
  expect place(waiting, qualified([("MA", "2022-09-01")]), "2022-09-01") == "MA 3"
  expect place(waiting, qualified([("MA", "2025-09-02")]), "2026-08-31") == "BA 4"
}

test "each column's rule chooses the step" {
  var changed = terms()
  history = qualified([("MA", "2025-10-01")])  // from the top of BA, with five years
  expect place(changed, history, "2025-10-01") == "MA 4"
  changed.columns[1].entry = :by_experience
  expect place(changed, history, "2025-10-01") == "MA 6"
  changed.columns[1].entry = :steps_back(1)
  expect place(changed, history, "2025-10-01") == "MA 3"
  changed.columns[1].entry = :steps_back(4)
  expect place(changed, history, "2025-10-01") == "MA 1"
}

test "a promotion takes the lowest step with enough of a raise, or else the top" {
  var changed = terms()
  history = qualified([("MA", "2020-09-01"), ("Lead", "2023-10-01")])  // from 59,400
  changed.columns[2].entry = :raise_of_at_least(1800)
  expect place(changed, history, "2023-10-01") == "Lead 3"  // 61,200
  changed.columns[2].entry = :raise_of_at_least(1800.01)
  expect place(changed, history, "2023-10-01") == "Lead 4"
  changed.columns[2].entry = :raise_of_at_least(50_000)
  expect place(changed, history, "2023-10-01") == "Lead 6"
}

test "on one day, the step comes first, then the lower move, and then the higher" {
  var changed = terms()
  changed.columns[2].entry = :raise_of_at_least(1000)
  history = qualified([("Lead", "2023-09-01"), ("MA", "2023-09-01")])
  expect place(changed, history, "2023-09-01") == "Lead 3"
}

test "a move by experience doesn't get round a freeze" {
  var frozen = frozen_terms()
  frozen.columns[1].entry = :by_experience
  expect place(frozen, qualified([("MA", "2021-10-01")]), "2021-10-01") == "MA 1"
}

test "a step that's behind the teacher's experience doesn't catch up in a frozen year" {
  var frozen = frozen_terms(), history = qualified([("MA", "2020-10-01")])
  frozen.columns[1].entry = :steps_back(2)
  history.prior_experience = [Credit { years: 3 }]
  expect places(frozen, history) == "BA 4, MA 2, MA 3, MA 4, MA 5, MA 6"
}

test "a promotion in a frozen year is a raise on the frozen step" {
  var frozen = frozen_terms()
  frozen.columns[2].entry = :raise_of_at_least(4000)
  history = qualified([("MA", "2020-09-01"), ("Lead", each("2021-09-01", "2021-10-01"))])
  expect place(frozen, history, "2021-10-01") == "Lead 2"  // from 54,600 to 58,800
  frozen.years[1].restored_from = date("2021-10-01")
  expect place(frozen, history, "2021-10-01") == "Lead 3"  // from 55,800 to 60,000
}

test "a restored step doesn't put anyone ahead of where they'd be with no freeze" {
  var history = qualified([("MA", "2022-10-01")])
  history.prior_experience = [Credit { years: 2 }]
  expect place(terms(), history, "2023-01-01") == "MA 4"
  expect place(frozen_terms(date("2023-01-01")), history, "2023-01-01") == "MA 4"
}

test "a lower qualification moves nobody down, and an unknown one is refused" {
  history = qualified([("Lead", "2021-10-01"), ("MA", "2022-10-01")])
  expect place(terms(), history, "2022-10-01") == "Lead 3"
  expect places(terms(), qualified([("PhD", "2030-01-01")])) fails :unknown_column("PhD")
}
