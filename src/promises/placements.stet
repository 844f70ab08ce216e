// What's promised of each day's column and step.
part of back_pay

// Each day's column, step and salary are on the grid that's in force on that day.
pub spec fn are_on_grid(placements: [Stretch], terms: Terms) -> Bool {
  opaque
  every stretch in placements {
    every day: Date {
      if stretch.from <= day <= stretch.to {
        any year in terms.years {
          year.from <= day <= year.to
            and year.grid_on(day).get(stretch.placement.column) is some(salaries)
            and salaries.get(stretch.placement.step - 1) == stretch.placement.salary
        }
      }
    }
  }
}

// The claims on Career say what each of its fields is, for a given agreement and history.
pub spec fn follow_the_rules(placements: [Stretch], case: Case) -> Bool {
  opaque
  any career: Career {
    career.agreement.is_read_from(case.agreement)
      and career.history == case.history
      and timeline.are_proper(placements, career)
  }
}

// Each day's column is the highest that the teacher is entitled to by then, or else the lowest.
pub spec fn are_in_highest_column(placements: [Stretch], case: Case) -> Bool {
  opaque
  every stretch in placements {
    every day: Date {
      if stretch.from <= day <= stretch.to {
        is_highest_column(stretch.placement.column, day, case)
      }
    }
  }
}

pub spec fn is_highest_column(name: Text, day: Date, case: Case) -> Bool {
  opaque
  columns = case.agreement.columns
  any rank, column in columns {
    column.name == name
      and (rank == 0 or is_entitled(column, day, case))
      and every higher in rank + 1..columns.size { not is_entitled(columns[higher], day, case) }
  }
}

// If a column waits, the qualification has to be held at the hire or at the start of a school year.
pub spec fn is_entitled(column: Column, day: Date, case: Case) -> Bool {
  opaque
  any held in case.history.qualifications {
    held.column == column.name
      and held.from <= day
      and (not column.waits_for_new_year
        or (every spell in case.history.employment { held.from <= spell.from })
        or any year in case.agreement.years { held.from <= year.from <= day })
  }
}

// Compares each day's placement with that of every later day in the same column.
pub spec fn keep_freezes(placements: [Stretch], case: Case) -> Bool {
  opaque
  every before in placements {
    every after in placements {
      every early: Date {
        every late: Date {
          if before.from <= early <= before.to
              and after.from <= late <= after.to
              and early <= late
              and before.placement.column == after.placement.column
              and not backdates(case, early, late) {
            is_yearly_rise(before.placement, early, after.placement, late, case)
          }
        }
      }
    }
  }
}

// Says whether earlier teaching, or the step of a year that had already begun, starts to count
// after one day and by another. Only those change the years that are past.
pub spec fn backdates(case: Case, early: Date, late: Date) -> Bool {
  (any credit in case.history.prior_experience {
    credit.counts_from is some(from) and early < from <= late
  })
    or any year in case.agreement.years {
      year.from <= early and year.restored_from is some(from) and early < from <= late
    }
}

// The step rises by at most one for each new year, and each revision that gives the column more
// steps, and by none for a frozen year or its revision. Otherwise it holds still within a year, and
// a step that's been earned is never lost, short of the top.
pub spec fn is_yearly_rise(
  before: Placement,
  early: Date,
  after: Placement,
  late: Date,
  case: Case,
) -> Bool {
  opaque
  years = case.agreement.years
  column = after.column
  after.step
      <= before.step
        + years.count(year => year.offers_step(early, late))
        + years.count(year => year.offers_top_step(column, early, late))
    and every year in years {
      every next in years {
        if year.from <= early <= year.to and next.from <= late <= next.to {
          (if year.from == next.from {
            is_kept_or_lifted(before.step, after.step, column, year, early, late)
          })
            and if time.days_between(year.to, next.from) == 1 {
              is_earned = case.history.calendar_days_employed(year.from, year.to)
                >= case.agreement.policy.days_for_step
              gain = if is_earned and next.offers_step(early, late) { 1 } else { 0 }
              next.grid.get(column) is some(salaries)
                and any at_end in before.step..before.step + 2 {
                  at_start = min(at_end + gain, salaries.size)
                  is_kept_or_lifted(before.step, at_end, column, year, early, late)
                    and is_kept_or_lifted(at_start, after.step, column, next, early, late)
                }
            }
        }
      }
    }
}

// Within a year a step stays the same, unless a revision takes it from the old top to the next.
pub spec fn is_kept_or_lifted(
  before: Int,
  after: Int,
  column: Text,
  year: SchoolYear,
  early: Date,
  late: Date,
) -> Bool {
  after == before
    or (year.offers_top_step(column, early, late)
      and before == agreement.steps_in(year.grid, column)
      and after == before + 1)
}

// Until a promotion, no move or revision gets round a freeze: each step past the first is for a
// year of earlier teaching, or for a year since the hire that isn't frozen.
pub spec fn keep_to_experience(placements: [Stretch], case: Case) -> Bool {
  opaque
  every stretch in placements {
    every day: Date {
      if stretch.from <= day <= stretch.to { is_within_experience(stretch.placement, day, case) }
    }
  }
}

pub spec fn is_within_experience(placement: Placement, day: Date, case: Case) -> Bool {
  opaque
  terms = case.agreement
  case.history.is_promoted(terms.columns, day) or any spell in case.history.employment {
    placement.step
      <= 1
        + case.history.years_credited(terms.policy.max_prior_years, day)
        + terms.years.count(year => year.offers_step(spell.from, day))
  }
}
