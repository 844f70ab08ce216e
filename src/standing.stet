// The rules that move a teacher on the grid, one change at a time.
import ./agreement { Entry, Scale }
import ./money { Money }

pub type Step = Int where it >= 1

// Where a teacher stands within their column.
pub data Standing {
  step: Step,
  // The years that count, which go on adding up at the top step.
  experience: Size,
}

// A new teacher starts at step 1, and a step higher for each year of experience.
pub fn by_experience(experience: Size, scale: Scale) -> Standing {
  Standing { step: min(experience + 1, scale.size), experience }
}

// Carries a teacher onto the next year's scale for their column, which may have a new top step.
pub fn Standing.in_new_year(self, scale: Scale, is_step_granted: Bool) -> Standing {
  gain = if is_step_granted { 1 } else { 0 }
  Standing { step: min(@step + gain, scale.size), experience: @experience + gain }
}

// Moves a teacher between two columns of the same year's grid.
pub fn Standing.in_new_column(self, from: Scale, to: Scale, entry: Entry) -> Standing {
  step = match entry {
    :same_step => min(@step, to.size)
    :by_experience => by_experience(@experience, to).step
    :steps_back(steps) => (@step - steps).clamp(1, to.size)
    :raise_of_at_least(raise) => lowest_step_paying(from[@step - 1] + raise, to)
  }

  Standing { step, experience: @experience }
}

// Returns the top step if none pays that much.
fn lowest_step_paying(least: Money, scale: Scale) -> Step {
  index = scale.find_where(salary => salary >= least) else return scale.size
  index + 1
}
