// Lays a career out as stretches of days that have the same placement and load.
import time { Date }
import ./calendar { Span, is_day_before }
import ./career { Career, Placement }
import ./history { Load }

pub data Stretch { from: Date, to: Date, placement: Placement, load: Load }

pub fn Stretch.span(self) -> Span { Span { from: @from, to: @to } }

// Returns the stretches from the hire to `today`, in order. It asks about every day, so that no
// kind of change can be overlooked.
pub fn replay(career: Career, today: Date) -> List<Stretch> {
  var stretches = List<Stretch>()
  for day in career.hired.through(today) {
    spell = career.history.spell_on(day) else continue
    placement = career.placement_on(day) else panic("a day of employment has a placement")
    add_day(edit stretches, day, placement, spell.load)
  }

  stretches
}

fn add_day(edit stretches: List<Stretch>, day: Date, placement: Placement, load: Load) {
  if stretches.last() is some(last)
      and is_day_before(last.to, day)
      and last.placement == placement
      and last.load == load {
    stretches[stretches.size - 1].to = day
  } else {
    stretches.push(Stretch { from: day, to: day, placement, load })
  }
}
