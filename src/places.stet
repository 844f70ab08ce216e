// The rules of placement, as claims state them. None of this runs, and it calls none of the code
// that it checks. A lookup that's off the grid gives an arbitrary answer, since the code panics
// there.
import time { Date }
import ./agreement { Entry, Grid, Year }

// A standing, with no limits on its numbers.
pub spec data Place { column: Int, step: Int, experience: Int }

pub spec fn in_force(year: Year, day: Date) -> Grid {
  revised = year.revised else return year.grid
  if day < revised.span.from { year.grid } else { revised }
}

// Says that the year gives its steps, by what counts on `day`.
pub spec fn is_open(year: Year, day: Date) -> Bool {
  not year.is_frozen or (year.restored_from is some(restored) and restored <= day)
}

pub spec fn top_step(grid: Grid, column: Int) -> Int {
  if grid.scales.get(column) is some(scale) { scale.size } else { 1 }
}

pub spec fn at_hire(grid: Grid, column: Int, experience: Int) -> Place {
  Place { column, step: min(experience + 1, top_step(grid, column)), experience }
}

pub spec fn carried(place: Place, grid: Grid, gain: Int) -> Place {
  Place {
    column: place.column,
    step: min(place.step + gain, top_step(grid, place.column)),
    experience: place.experience + gain,
  }
}

// A revision lifts just those whom the old top step was holding back, and by one step.
pub spec fn lifted(place: Place, first: Grid, revised: Grid) -> Place {
  old_top = top_step(first, place.column)
  if place.step != old_top or place.experience < old_top { return place }
  Place {
    ..place,
    step: if top_step(revised, place.column) > old_top { old_top + 1 } else { old_top },
  }
}

pub spec fn moved(place: Place, grid: Grid, column: Int, entry: Entry) -> Place {
  step = match entry {
    :same_step => place.step
    :by_experience => place.experience + 1
    :steps_back(steps) => max(place.step - steps, 1)
    :raise_of_at_least(raise) => step_paying(cents_paid(place, grid) + raise.units, grid, column)
  }

  Place { column, step: min(step, top_step(grid, column)), experience: place.experience }
}

pub spec fn cents_paid(place: Place, grid: Grid) -> Int {
  scale = grid.scales.get(place.column) else return 0
  salary = scale.get(place.step - 1) else return 0
  salary.units
}

// The lowest step that pays that much, or else the top one.
pub spec fn step_paying(cents: Int, grid: Grid, column: Int) -> Int {
  scale = grid.scales.get(column) else return 1
  if scale.find_where(salary => salary.units >= cents) is some(index) {
    index + 1
  } else {
    scale.size
  }
}
