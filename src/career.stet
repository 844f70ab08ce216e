// Replays a history against an agreement, to find the proper placement on any day.
import time { Date }
import ./agreement { Agreement }
import ./history { History }
import ./money { Amount }
import ./problem { Problem }
import ./standing { Step, by_experience }

// A place on a year's grid, and its full-time annual salary.
pub data Placement { column: Text, step: Step, salary: Amount }

data Event { on: Date, change: Change }

type Change = new_year(year: Size, is_step_earned: Bool) | qualified(column: Size)

pub type Career {
  pub readonly agreement: Agreement,
  pub readonly history: History,
  pub readonly hired: Date,
  first_year: Size,
  first_column: Size,
  events: List<Event>,  // all that follows the hire, in order
}

pub fn Career.new(take agreement: Agreement, take history: History) -> Career {
  hired = history.checked_hire_date()
  first_year =
    agreement.years.find_where(year => year.span.covers(hired)) else fail Problem.no_grid(hired)

  var events = List<Event>()
  for year in first_year + 1..agreement.years.size {
    days_employed = history.days_employed(agreement.years[year - 1].span)
    is_step_earned = days_employed >= agreement.policy.days_for_step
    events.push(Event {
      on: agreement.years[year].span.from,
      change: :new_year(year, is_step_earned),
    })
  }

  var first_column = 0
  for qualification in history.qualifications {
    column = agreement.column_named(qualification.column)
    if qualification.from <= hired {
      first_column = max(first_column, column)
    } else if agreement.day_of_move(column, qualification.from) is some(on) {
      events.push(Event { on, change: :qualified(column) })
    }
  }

  events.sort_by(event => (event.on, event.change.order_in_day()))
  Career { agreement, history, hired, first_year, first_column, events }
}

// On one day, the new year comes first, and then moves from the lowest column up. So a promotion's
// raise is measured from the salary that everything else that day has given.
fn Change.order_in_day(self) -> Int {
  match self {
    :new_year(_, _) => -1
    :qualified(column) => column
  }
}

// Returns the proper placement on a day, or none if the teacher isn't employed then.
//
// Each call replays the career from the hire. So a restored step, or experience that only counts
// from a later date, leaves earlier days alone, and then acts as if it had always counted.
pub fn Career.placement_on(self, day: Date) -> Placement? {
  if @history.spell_on(day) is none { return none }

  years = @agreement.years
  var year = @first_year, column = @first_column
  var standing = by_experience(@credited_years(day), years[year].scales[column])
  for event in @events {
    if event.on > day { break }
    match event.change {
      :new_year(next, is_step_earned) => {
        is_step_granted = is_step_earned and not years[next].withholds_step(day)
        standing = standing.in_new_year(years[next].scales[column], is_step_granted)
        year = next
      }
      // A lower qualification that's earned later doesn't move anyone down.
      :qualified(next) => if next > column {
        scales = years[year].scales
        standing =
          standing.in_new_column(scales[column], scales[next], @agreement.columns[next].entry)
        column = next
      }
    }
  }

  if not years[year].span.covers(day) { fail Problem.no_grid(day) }
  Placement {
    column: @agreement.columns[column].name,
    step: standing.step,
    salary: years[year].scales[column][standing.step - 1],
  }
}

fn Career.credited_years(self, day: Date) -> Size {
  prior_years = @history.prior_years(day)
  min(prior_years, @agreement.policy.max_prior_years else prior_years)
}
