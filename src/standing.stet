// The rules that move a teacher on the grid, one change at a time.
import ./agreement { Scale }

pub type Step = Int where it >= 1

// Where a teacher stands within their column.
pub data Standing {
  step: Step,
  // The years that count, which go on adding up at the top step.
  experience: Size,
}

// A new teacher starts at step 1, and a step higher for each year of experience.
pub fn by_experience(experience: Size, scale: Scale) -> Standing {
  Standing { step: min(experience + 1, scale.size), experience }
}

// Carries a teacher onto the next year's scale for their column, which may have a new top step.
pub fn Standing.in_new_year(self, scale: Scale, is_step_granted: Bool) -> Standing {
  gain = if is_step_granted { 1 } else { 0 }
  Standing { step: min(@step + gain, scale.size), experience: @experience + gain }
}
