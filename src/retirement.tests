import ./samples { date }

fn plan() -> List<Rates> {
  [
    Rates { from: date("2023-01-01"), employee: 0.09, employer: 0.125 },
    Rates { from: date("2020-01-01"), employee: 0.08, employer: 0.1 },
  ]
}

test "a day has the latest rates that had begun by then" {
  expect rates_on(plan(), date("2022-12-31")).employee == 0.08
  expect rates_on(plan(), date("2023-01-01")).employee == 0.09
  expect rates_on(plan(), date("2019-12-31")) fails :no_rates(_)
}

test "two sets of rates can't begin on one day" {
  check_plan(plan())
  expect check_plan(plan() + plan()) fails :repeated_rates(_)
}

test "contributions are rounded to the cent, and a recovery reverses them" {
  rates = plan()[0]
  expect rates.contributions(100.04) == Contributions { employee: 9, employer: 12.51 }
  expect rates.contributions(-100.04) == Contributions { employee: -9, employer: -12.51 }
}
