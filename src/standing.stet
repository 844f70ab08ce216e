// The rules that move a teacher on the grid, one change at a time.
import ./agreement { Entry, Grid, Scale }
import ./money { Amount, Money }
import ./places { Place }

pub type Step = Int where it >= 1

// Where a teacher stands on a grid.
pub data Standing {
  column: Size,
  step: Step,
  // The years that count, which go on adding up at the top step.
  experience: Size,
}

pub spec fn Standing.place(self) -> Place {
  Place { column: @column, step: @step, experience: @experience }
}

pub fn Standing.salary(self, grid: Grid) -> Amount { grid.scales[@column][@step - 1] }

// A new teacher starts at step 1, and a step higher for each year of experience.
pub fn by_experience(grid: Grid, column: Size, experience: Size) -> Standing {
  claim result.place() == places.at_hire(grid, column, experience)

  Standing { column, step: min(experience + 1, grid.scales[column].size), experience }
}

// Carries a teacher onto the next year's grid, where their column may have a new top step.
pub fn Standing.in_new_year(self, grid: Grid, is_step_granted: Bool) -> Standing {
  claim result.place() == places.carried(@place(), grid, if is_step_granted { 1 } else { 0 })

  gain = if is_step_granted { 1 } else { 0 }
  Standing {
    column: @column,
    step: min(@step + gain, grid.scales[@column].size),
    experience: @experience + gain,
  }
}

// Carries a teacher onto a year's revised grid. If their column gains steps, one who is at its old
// top goes up a step, provided that they have the experience for it.
pub fn Standing.on_revised_grid(self, first: Grid, revised: Grid) -> Standing {
  claim result.place() == places.lifted(@place(), first, revised)

  old_top = first.scales[@column].size
  climbs = @step == old_top and revised.scales[@column].size > old_top and @experience >= old_top
  Standing { ..self, step: if climbs { @step + 1 } else { @step } }
}

// Moves a teacher to another column of the same grid.
pub fn Standing.in_new_column(self, grid: Grid, column: Size, entry: Entry) -> Standing {
  claim result.place() == places.moved(@place(), grid, column, entry)

  scale = grid.scales[column]
  step = match entry {
    :same_step => min(@step, scale.size)
    :by_experience => by_experience(grid, column, @experience).step
    :steps_back(steps) => (@step - steps).clamp(1, scale.size)
    :raise_of_at_least(raise) => lowest_step_paying(@salary(grid) + raise, scale)
  }

  Standing { column, step, experience: @experience }
}

// Returns the top step if none pays that much.
fn lowest_step_paying(least: Money, scale: Scale) -> Step {
  claim result == scale.size or scale[result - 1] >= least
  claim every lower in 1..result { scale[lower - 1] < least }

  index = scale.find_where(salary => salary >= least) else return scale.size
  index + 1
}
