// Replays a history against an agreement, to find the proper placement on any day.
import time { Date }
import ./agreement { Agreement }
import ./history { History }
import ./money { Amount }
import ./problem { Problem }
import ./standing { Step, by_experience }

// A place on a year's grid, and its full-time annual salary.
pub data Placement { column: Text, step: Step, salary: Amount }

// The start of a school year, and whether the year before it earned a step.
data Event { on: Date, year: Size, is_step_earned: Bool }

pub type Career {
  pub readonly agreement: Agreement,
  pub readonly history: History,
  pub readonly hired: Date,
  first_year: Size,
  events: List<Event>,  // all that follows the hire, in order
}

pub fn Career.new(take agreement: Agreement, take history: History) -> Career {
  hired = history.checked_hire_date()
  first_year =
    agreement.years.find_where(year => year.span.covers(hired)) else fail Problem.no_grid(hired)

  var events = List<Event>()
  for year in first_year + 1..agreement.years.size {
    days_employed = history.days_employed(agreement.years[year - 1].span)
    is_step_earned = days_employed >= agreement.policy.days_for_step
    events.push(Event { on: agreement.years[year].span.from, year, is_step_earned })
  }

  Career { agreement, history, hired, first_year, events }
}

// Returns the proper placement on a day, or none if the teacher isn't employed then.
//
// Each call replays the career from the hire. So a restored step, or experience that only counts
// from a later date, leaves earlier days alone, and then acts as if it had always counted.
pub fn Career.placement_on(self, day: Date) -> Placement? {
  if @history.spell_on(day) is none { return none }

  years = @agreement.years
  column = 0
  var year = @first_year
  var standing = by_experience(@credited_years(day), years[year].scales[column])
  for event in @events {
    if event.on > day { break }
    year = event.year
    is_step_granted = event.is_step_earned and not years[year].withholds_step(day)
    standing = standing.in_new_year(years[year].scales[column], is_step_granted)
  }

  if not years[year].span.covers(day) { fail Problem.no_grid(day) }
  Placement {
    column: @agreement.columns[column].name,
    step: standing.step,
    salary: years[year].scales[column][standing.step - 1],
  }
}

fn Career.credited_years(self, day: Date) -> Size {
  prior_years = @history.prior_years(day)
  min(prior_years, @agreement.policy.max_prior_years else prior_years)
}
