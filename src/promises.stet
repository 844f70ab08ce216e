// What the claims on `correct` mean. All of it is said in terms of the case as it's written and the
// statement as it's returned, and none of it runs.
part of back_pay

// Each day's column, step and salary are on the grid of that day's school year.
pub spec fn are_on_grid(placements: [Stretch], terms: Terms) -> Bool {
  opaque
  every stretch in placements {
    every day: Date {
      if stretch.from <= day <= stretch.to {
        any year in terms.years {
          year.from <= day <= year.to
            and year.grid.get(stretch.placement.column) is some(salaries)
            and salaries.get(stretch.placement.step - 1) == stretch.placement.salary
        }
      }
    }
  }
}
