import ./history { Load }
import ./payroll { PeriodsPerYear }
import ./samples { period, stretch }

fn monthly() -> Payroll {
  Payroll { periods_per_year: 12, periods: [], current_salary: 0 }
}

test "a whole period pays its share of the year, however long it is" {
  year = [stretch("2023-09-01", "2024-08-31", 50_000)]
  expect for_period(period("2024-02-01", "2024-02-29"), monthly(), year) == 4166.67
  expect for_period(period("2024-03-01", "2024-03-31"), monthly(), year) == 4166.67
}

test "each day of a period is paid at its own salary and load" {
  stretches = [
    stretch("2024-04-06", "2024-04-10", 36_000),
    stretch("2024-04-11", "2024-04-20", 72_000),
    stretch("2024-04-26", "2024-08-31", 72_000, 0.5),
  ]
  expect for_period(period("2024-04-01", "2024-04-30"), monthly(), stretches) == 3000
  expect for_period(period("2024-03-01", "2024-03-31"), monthly(), stretches) == 0
}

test "a period may have its own share of the year, or none" {
  year = [stretch("2023-09-01", "2024-08-31", 50_000.05)]
  july = period("2024-07-01", "2024-07-31")
  expect for_period(Period { ..july, periods_per_year: 10 }, monthly(), year) == 5000.01
  expect for_period(Period { ..july, is_recess: true }, monthly(), year) == 0
}

test "the largest salary over the whole calendar doesn't overflow" {
  always = [stretch("0000-01-01", "9999-12-31", 10_000_000_000)]
  whole = Period { ..period("0000-01-01", "9999-12-31"), periods_per_year: 1 }
  expect for_period(whole, monthly(), always) == 10_000_000_000
}

type Day = Int where 0 <= it < 20

// None is a day that wasn't worked.
type Days = [(Amount, Load)?; 20]

test "a period's pay is the sum of its days' pay, to the nearest cent" (
  days: Days,
  one_end: Day,
  other_end: Day,
  periods_per_year: PeriodsPerYear,
) {
  first = min(one_end, other_end)
  last = max(one_end, other_end)
  var stretches = List<Stretch>(), exact: i128 = 0
  for index, day in days {
    (salary, load) = day else continue
    stretches.push(stretch(january(index), january(index), salary, load))
    if first <= index <= last { exact += salary.units * load.units }
  }

  pay = for_period(
    period(january(first), january(last)),
    Payroll { ..monthly(), periods_per_year },
    stretches,
  )
  per_cent = i128(10_000 * (last - first + 1) * periods_per_year)
  expect -per_cent < 2 * (pay.units * per_cent - exact) <= per_cent
}

fn january(index: Int) -> Text { "2024-01-{(index + 1).zero_pad(2)}" }
