// Lays a career out as stretches of days that have the same placement and load.
import time { Date }
import ./career { Career, Placement }
import ./history { History, Load }
import ./spans { Span, is_day_before }

pub data Stretch { from: Date, to: Date, placement: Placement, load: Load }

pub fn Stretch.span(self) -> Span { Span { from: @from, to: @to } }

// Returns the stretches from the hire to `today`, in order. It asks about every day, so that no
// kind of change can be overlooked.
pub fn replay(career: Career, today: Date) -> List<Stretch> {
  claim succeeds == every day: Date {
    if day <= today and career.history.is_employed(day) { career.agreement.has_year(day) }
  }

  // Each day of employment is in exactly one stretch, and no other day is in any.
  claim if succeeds {
    every day: Date {
      covering(result, day)
        == one_if(career.hired <= day <= today and career.history.is_employed(day))
    }
  }

  claim if succeeds {
    every stretch in result { stretch.from <= stretch.to }
  }

  // A stretch has the proper placement for each of its days.
  claim if succeeds {
    every stretch in result {
      every day: Date {
        if stretch.span().covers(day) { career.placement_on(day) == stretch.placement }
      }
    }
  }

  claim if succeeds {
    are_proper(result, career) and have_loads_of(result, career.history)
  }

  var stretches = List<Stretch>()
  for at, day in career.hired.through(today) {
    invariant every other: Date {
      covering(stretches, other) == one_if(
        0 <= time.days_between(career.hired, other) < at and career.history.is_employed(other)
      )
    }

    invariant every stretch in stretches {
      every other: Date {
        if stretch.span().covers(other) {
          career.placement_on(other) succeeds and career.placement_on(other) == stretch.placement
        }
      }
    }

    // A stretch only grows by a day that has the same placement and load.
    invariant are_proper(stretches, career) and have_loads_of(stretches, career.history)

    spell = career.history.spell_on(day) else continue
    placement = career.placement_on(day) else panic("a day of employment has a placement")
    add_day(edit stretches, day, placement, spell.load)
  }

  stretches
}

pub spec fn are_proper(stretches: [Stretch], career: Career) -> Bool {
  opaque
  every stretch in stretches {
    every day: Date {
      if stretch.from <= day <= stretch.to { career.is_proper(stretch.placement, day) }
    }
  }
}

// Each day has the load of the spell that it's in.
pub spec fn have_loads_of(stretches: [Stretch], history: History) -> Bool {
  opaque
  every stretch in stretches {
    every day: Date {
      if stretch.from <= day <= stretch.to { history.has_load(stretch.load, day) }
    }
  }
}

// Each day of employment up to today is in exactly one stretch, and no other day is in any.
pub spec fn cover_employment(stretches: [Stretch], history: History, today: Date) -> Bool {
  opaque
  every day: Date {
    covering(stretches, day) == one_if(day <= today and history.is_employed(day))
  }
}

// Counts the stretches that a day is in.
pub spec fn covering(stretches: [Stretch], day: Date) -> Int {
  stretches.count(stretch => stretch.from <= day <= stretch.to)
}

pub spec fn one_if(holds: Bool) -> Int {
  if holds { 1 } else { 0 }
}

fn add_day(edit stretches: List<Stretch>, day: Date, placement: Placement, load: Load) {
  proved require every stretch in stretches { stretch.from <= stretch.to }
  claim every stretch in stretches { stretch.from <= stretch.to }
  claim every other: Date {
    covering(stretches, other) == covering(old stretches, other) + one_if(other == day)
  }

  claim every stretch in stretches {
    every other: Date {
      if stretch.span().covers(other) {
        (other == day and stretch.placement == placement and stretch.load == load)
          or any earlier in old stretches {
            earlier.span().covers(other)
              and earlier.placement == stretch.placement
              and earlier.load == stretch.load
          }
      }
    }
  }

  if stretches.last() is some(last)
      and is_day_before(last.to, day)
      and last.placement == placement
      and last.load == load {
    stretches[stretches.size - 1].to = day
  } else {
    stretches.push(Stretch { from: day, to: day, placement, load })
  }
}

// The annual salary times the load on a day, which is given by its number, or 0 if it has no
// stretch.
pub spec fn annual_pay_on(day: Int, stretches: [Stretch]) -> Int {
  stretches.sum(stretch => stretch_pay_on(day, stretch))
}

pub spec fn stretch_pay_on(day: Int, stretch: Stretch) -> Int {
  if time.epoch_day(stretch.from) <= day <= time.epoch_day(stretch.to) {
    stretch.placement.salary.units * stretch.load.units
  } else {
    0
  }
}
