// Lemmas that carry what's proved of the parts over to the case and its statement.
part of back_pay

proof fn placements_are_on_grid(career: Career, terms: Terms, placements: [Stretch]) {
  require career.agreement.is_read_from(terms), timeline.are_proper(placements, career)
  claim are_on_grid(placements, terms)

  prove every stretch in placements {
    every day: Date {
      if stretch.from <= day <= stretch.to {
        any year in terms.years {
          year.from <= day <= year.to
            and year.grid.get(stretch.placement.column) is some(salaries)
            and salaries.get(stretch.placement.step - 1) == stretch.placement.salary
        }
      }
    }
  } by {
    placement_is_on_grid(career, terms, stretch.placement, day)
  }
}

proof fn placement_is_on_grid(career: Career, terms: Terms, placement: Placement, day: Date) {
  require career.agreement.is_read_from(terms), career.is_proper(placement, day)
  claim any year in terms.years {
    year.from <= day <= year.to
      and year.grid.get(placement.column) is some(salaries)
      and salaries.get(placement.step - 1) == placement.salary
  }
}
