import ./samples { date, span, terms }

test "years may be listed in any order" {
  var reversed = terms()
  reversed.years.reverse()
  agreement = Agreement.new(reversed)
  expect agreement.years[0].span == span("2020-09-01", "2021-08-31")
  expect agreement.years[5].grid.scales[1][0] == 57_000
}

test "a day with no grid or with two is refused" {
  var broken = terms()
  broken.years[1].from = date(each("2021-08-31", "2021-09-02"))
  expect Agreement.new(broken) fails :years_not_consecutive(_, _)
}

test "a year that ends before it starts is refused" {
  var broken = terms()
  broken.years[5].to = date("2025-08-31")
  expect Agreement.new(broken) fails :backwards(_)
}

test "there has to be a column, and each needs its own name" {
  expect Agreement.new(Terms { ..terms(), columns: [] }) fails :no_columns

  var broken = terms()
  broken.columns[2].name = "BA"
  expect Agreement.new(broken) fails :repeated_column("BA")
}

test "a grid has every column and no other" {
  var broken = terms()
  broken.years[2].grid["MA"] = []
  expect Agreement.new(broken) fails :missing_column(_, "MA")
  _ = broken.years[2].grid.swap_remove("MA")
  expect Agreement.new(broken) fails :missing_column(_, "MA")
  broken.years[2].grid["M.A."] = [50_000]
  expect Agreement.new(broken) fails :unknown_column("M.A.")
}

test "a step may pay the same as the one before, but not less" {
  var changed = terms()
  changed.years[0].grid["BA"] = [50_000, 50_000]
  expect Agreement.new(changed).years[0].grid.scales[0].size == 2
  changed.years[0].grid["BA"] = [50_000, 49_999.99]
  expect Agreement.new(changed) fails :falling_salary(_, "BA")
}

test "only a step that has been frozen can be restored" {
  var changed = terms()
  changed.years[1].restored_from = date("2021-09-01")
  expect Agreement.new(changed) fails :nothing_to_restore(_, _)
  changed.years[1].is_frozen = true
  expect not Agreement.new(changed).years[1].withholds_step(date("2021-09-01"))
  changed.years[1].restored_from = date("2021-08-31")
  expect Agreement.new(changed) fails :nothing_to_restore(_, _)
}
