// Lemmas that carry what's proved of a career over to a statement's placements.
part of back_pay

spec fn is_career_of(career: Career, case: Case) -> Bool {
  career.agreement.is_read_from(case.agreement)
    and career.agreement.offers_steps_of(case.agreement)
    and career.history == case.history
}

proof fn placements_keep_promises(career: Career, case: Case, placements: [Stretch]) {
  require is_career_of(career, case), timeline.are_proper(placements, career)
  claim are_on_grid(placements, case.agreement)
  claim are_in_highest_column(placements, case)
  claim keep_freezes(placements, case) and keep_to_experience(placements, case)

  placements_are_on_grid(career, case.agreement, placements)
  placements_are_in_highest_column(career, case, placements)
  placements_keep_freezes(career, case, placements)
}

// The position of the school year that a day is in.
spec fn year_index(career: Career, day: Date) -> Int {
  career.agreement.years.find_where(year => year.span.covers(day)) else -1
}

proof fn proper_in_own_year(career: Career, placement: Placement, day: Date) {
  require career.is_proper(placement, day)

  spec index = year_index(career, day)
  spec years = career.agreement.years
  claim career.first_year <= index < years.size
  claim years[index].span.covers(day)
    and career.is_at(placement, career.place_in(index, day), places.in_force(years[index], day))
  claim every other, year in years {
    if year.span.covers(day) { other == index }
  }
}

proof fn placements_are_on_grid(career: Career, terms: Terms, placements: [Stretch]) {
  require career.agreement.is_read_from(terms), timeline.are_proper(placements, career)
  claim are_on_grid(placements, terms)

  prove every stretch in placements {
    every day: Date {
      if stretch.from <= day <= stretch.to {
        any year in terms.years {
          year.from <= day <= year.to
            and year.grid_on(day).get(stretch.placement.column) is some(salaries)
            and salaries.get(stretch.placement.step - 1) == stretch.placement.salary
        }
      }
    }
  } by {
    placement_is_on_grid(career, terms, stretch.placement, day)
  }
}

proof fn placement_is_on_grid(career: Career, terms: Terms, placement: Placement, day: Date) {
  require career.agreement.is_read_from(terms), career.is_proper(placement, day)
  claim any year in terms.years {
    year.from <= day <= year.to
      and year.grid_on(day).get(placement.column) is some(salaries)
      and salaries.get(placement.step - 1) == placement.salary
  }
}

proof fn placements_are_in_highest_column(career: Career, case: Case, placements: [Stretch]) {
  require is_career_of(career, case), timeline.are_proper(placements, career)
  claim are_in_highest_column(placements, case)

  prove every stretch in placements {
    every day: Date {
      if stretch.from <= day <= stretch.to {
        is_highest_column(stretch.placement.column, day, case)
      }
    }
  } by {
    placement_is_in_highest_column(career, case, stretch.placement, day)
  }
}

proof fn placement_is_in_highest_column(
  career: Career,
  case: Case,
  placement: Placement,
  day: Date,
) {
  require is_career_of(career, case), career.is_proper(placement, day)
  claim is_highest_column(placement.column, day, case)

  // The placement is the career's place in the day's own year, whose column is the highest.
  proper_in_own_year(career, placement, day)
  column_is_highest(career, year_index(career, day), day)
  prove every column in case.agreement.columns {
    career.is_entitled(column, day) == is_entitled(column, day, case)
  } by {
    entitlement_is_as_written(career, case, column, day)
  }
}

proof fn entitlement_is_as_written(career: Career, case: Case, column: Column, day: Date) {
  require is_career_of(career, case)
  claim career.is_entitled(column, day) == is_entitled(column, day, case)

  prove every year in career.agreement.years {
    any written in case.agreement.years { written.from == year.span.from }
  }
}

proof fn placements_keep_freezes(career: Career, case: Case, placements: [Stretch]) {
  require is_career_of(career, case), timeline.are_proper(placements, career)
  claim keep_freezes(placements, case)
  claim keep_to_experience(placements, case)

  prove every before in placements {
    every after in placements {
      every early: Date {
        every late: Date {
          if before.from <= early <= before.to
              and after.from <= late <= after.to
              and early <= late
              and before.placement.column == after.placement.column
              and not backdates(case, early, late) {
            is_yearly_rise(before.placement, early, after.placement, late, case)
          }
        }
      }
    }
  } by {
    rise_is_yearly(career, case, before.placement, early, after.placement, late)
  }

  prove every stretch in placements {
    every day: Date {
      if stretch.from <= day <= stretch.to { is_within_experience(stretch.placement, day, case) }
    }
  } by {
    step_is_within_experience(career, case, stretch.placement, day)
  }
}

proof fn rise_is_yearly(
  career: Career,
  case: Case,
  before: Placement,
  early: Date,
  after: Placement,
  late: Date,
) {
  require is_career_of(career, case), career.is_proper(before, early), career.is_proper(after, late)
  require early <= late, before.column == after.column, not backdates(case, early, late)
  claim is_yearly_rise(before, early, after, late, case)

  years = career.agreement.years
  first = year_index(career, early)
  last = year_index(career, late)
  proper_in_own_year(career, before, early)
  proper_in_own_year(career, after, late)
  prove first <= last
  nothing_backdated(career, case, early, late, first)
  steps_come_yearly(career, first, last, early, late)
  column = career.place_in(first, early).column
  prove career.place_in(last, late).column == column
  prove years[..last + 1].count(year => year.offers_step(early, late))
    <= years.count(year => year.offers_step(early, late))
  prove years[..last + 1].count(year => year.offers_top_step(column, early, late))
    <= years.count(year => year.offers_top_step(column, early, late))
  prove after.step
    <= before.step
      + case.agreement.years.count(year => year.offers_step(early, late))
      + case.agreement.years.count(year => year.offers_top_step(after.column, early, late))
  prove every year in case.agreement.years {
    if year.from <= early <= year.to { years[first].is_read_from(year, case.agreement.columns) }
  }

  prove every year in case.agreement.years {
    if year.from <= late <= year.to { years[last].is_read_from(year, case.agreement.columns) }
  }

  prove if years[first].span.from == years[last].span.from { first == last }
  prove if time.days_between(years[first].span.to, years[last].span.from) == 1 {
    last == first + 1
  } by {
    prove if first + 1 < last {
      years[first].span.to
        < years[first + 1].span.from
        <= years[first + 1].span.to
        < years[last].span.from
    }
  }

  prove if last == first + 1 {
    career.gain_in(last, late)
      == if career.history.calendar_days_employed(years[first].span.from, years[first].span.to)
            >= case.agreement.policy.days_for_step
          and years[last].offers_step(early, late) {
            1
          } else {
            0
          }
  }

  columns = case.agreement.columns
  at_end = past_revision(career.place_in(first, early), years[first], early, late)
  at_start = places.carried(at_end, years[last].grid, career.gain_in(last, late))
  prove every year in case.agreement.years {
    if year.from <= early <= year.to {
      is_kept_or_lifted(before.step, at_end.step, after.column, year, early, late)
    }
  } by {
    if year.from <= early <= year.to {
      lift_is_as_written(career.place_in(first, early), years[first], year, columns, early, late)
    }
  }

  prove every next in case.agreement.years {
    if last == first + 1 and next.from <= late <= next.to {
      is_kept_or_lifted(at_start.step, after.step, after.column, next, early, late)
        and next.grid.get(after.column) is some(salaries)
        and at_start.step == min(at_end.step + career.gain_in(last, late), salaries.size)
    }
  } by {
    if next.from <= late <= next.to {
      lift_is_as_written(at_start, years[last], next, columns, early, late)
    }
  }
}

proof fn nothing_backdated(career: Career, case: Case, early: Date, late: Date, last: Int) {
  require is_career_of(career, case), early <= late, not backdates(case, early, late)
  require 0 <= last < career.agreement.years.size, career.agreement.years[last].span.from <= early
  claim career.counts_the_same(early, late, last)

  prove every index in 0..last + 1 {
    places.is_open(career.agreement.years[index], early)
      == places.is_open(career.agreement.years[index], late)
  } by {
    year = career.agreement.years[index]
    prove any written in case.agreement.years { year.is_read_from(written, case.agreement.columns) }
  }
}

proof fn lift_is_as_written(
  place: Place,
  year: Year,
  written: SchoolYear,
  columns: [Column],
  early: Date,
  late: Date,
) {
  require year.is_read_from(written, columns), 0 <= place.column < columns.size

  spec name = columns[place.column].name
  spec end = past_revision(place, year, early, late)
  claim is_kept_or_lifted(place.step, end.step, name, written, early, late)
  claim written.grid.get(name) is some(salaries)
    and salaries.size == places.top_step(year.grid, place.column)
}

proof fn step_is_within_experience(career: Career, case: Case, placement: Placement, day: Date) {
  require is_career_of(career, case), career.is_proper(placement, day)
  claim is_within_experience(placement, day, case)

  if case.history.is_promoted(case.agreement.columns, day) { return }
  years = career.agreement.years
  index = year_index(career, day)
  steps_keep_to_experience(career, index, day)
  prove years[..index + 1].count(year => year.offers_step(career.hired, day))
    <= years.count(year => year.offers_step(career.hired, day))
}
