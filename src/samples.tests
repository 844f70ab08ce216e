// Values that the tests of several modules share.
import time { Date }
import ./agreement { Column, Policy, SchoolYear, Terms }
import ./career { Placement }
import ./history { Load }
import ./money { Amount, Money }
import ./payroll { Period }
import ./school_calendar { Calendar }
import ./spans { Span }
import ./timeline { Stretch }

pub fn date(text: Str) -> Date { Date.parse(text) else panic("a test has a bad date") }

pub fn days_after(day: Date, days: Int) -> Date {
  day.plus_days(days) else panic("it's before 9999")
}

pub fn span(from: Str, to: Str) -> Span { Span { from: date(from), to: date(to) } }

pub fn period(from: Str, to: Str, paid: Amount = 0) -> Period {
  Period { from: date(from), to: date(to), paid }
}

pub fn fortnights(first_day: Str, count: Size, paid: Amount = 0) -> List<Period> {
  List.filled_by(count, index => {
    from = days_after(date(first_day), 14 * index)
    Period { from, to: days_after(from, 13), paid }
  })
}

pub fn stretch(from: Str, to: Str, salary: Amount, load: Load = 1) -> Stretch {
  Stretch {
    from: date(from),
    to: date(to),
    placement: Placement { column: "BA", step: 1, salary },
    load,
  }
}

// Returns salaries that are 1,200 apart.
pub fn scale(first: Int, steps: Int) -> List<Amount> {
  var salaries = List<Amount>()
  for step in 0..steps { salaries.push(Money(first + 1200 * step)) }
  salaries
}

// Returns the school years from September 2020 to August 2026. In the first, BA has 4 steps from
// 48,000, MA has 8 from 54,000 and Lead has 6 from 57,000. Each later grid is 600 higher.
pub fn terms() -> Terms {
  var years = List<SchoolYear>()
  for index in 0..6 {
    var grid = Map<Text, List<Amount>>()
    grid["BA"] = scale(48_000 + 600 * index, 4)
    grid["MA"] = scale(54_000 + 600 * index, 8)
    grid["Lead"] = scale(57_000 + 600 * index, 6)
    years.push(SchoolYear {
      from: date("{2020 + index}-09-01"),
      to: date("{2021 + index}-08-31"),
      grid,
    })
  }

  Terms {
    columns: [Column { name: "BA" }, Column { name: "MA" }, Column { name: "Lead" }],
    years,
    policy: Policy { protects_pay: true, days_for_step: 180 },
  }
}

// Returns 200 working days for the example's first year, from September 2024 to August 2025.
pub fn first_calendar() -> Calendar {
  Calendar {
    terms: [span("2024-09-02", "2024-12-20"), span("2025-01-06", "2025-06-27")],
    holidays: ["2025-02-17", "2025-04-18", "2025-04-21", "2025-05-26", "2025-06-19"].map(
      day => date(day)
    ),
  }
}

pub fn times(count: Size, amount: Money) -> List<Money> { List.filled(count, amount) }
