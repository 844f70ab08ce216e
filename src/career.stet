// Replays a history against an agreement, to find the proper placement on any day.
part career_rules, proofs/career, proofs/earlier_days

import time { Date }
import ./agreement { Agreement, Column, Grid, Year }
import ./history { History, Qualification }
import ./money { Amount }
import ./places { Place }
import ./standing { Standing, Step, by_experience }

// A place on a year's grid, and its full-time annual salary.
pub data Placement { column: Text, step: Step, salary: Amount }

data Move { on: Date, column: Size }

pub type Career {
  pub readonly agreement: Agreement,
  pub readonly history: History,
  pub readonly hired: Date,
  pub readonly first_year: Size,
  first_column: Size,
  earned_step: List<Bool>,  // for each school year, whether it earned a step in the next
  moves: List<Move>,        // those that follow the hire, in order
}
  claim @history.is_valid() and @history.starts_on(@hired)
  claim @agreement.years.get(@first_year) is some(year) and year.span.covers(@hired)
  claim is_first_column(@first_column, @history.qualifications, @hired, @agreement.columns)
  claim are_moves_for(@moves, @history.qualifications, @hired, @agreement) and are_in_order(@moves)
  claim @earned_step.size == @agreement.years.size and every index, year in @agreement.years {
    @earned_step[index]
      == (@history.calendar_days_employed(year.span.from, year.span.to)
        >= @agreement.policy.days_for_step)
  }

pub fn Career.new(take agreement: Agreement, take history: History) -> Career {
  claim succeeds
    == (history.is_valid() and history.names_only(agreement.columns) and every day: Date {
      if history.starts_on(day) { agreement.has_year(day) }
    })

  claim if succeeds { result.agreement == agreement and result.history == history }

  hired = history.checked_hire_date()
  first_year = agreement.year_of(hired)
  earned_step =
    agreement.years.map(year => history.days_employed(year.span) >= agreement.policy.days_for_step)

  var first_column = 0, moves = List<Move>()
  for at, qualification in history.qualifications {
    invariant is_first_column(first_column, history.qualifications[..at], hired, agreement.columns)
    invariant are_moves_for(moves, history.qualifications[..at], hired, agreement)

    column = agreement.column_named(qualification.column)
    prove every other, each in agreement.columns {
      (each.name == qualification.column) == (other == column)
    }

    prove every move: Move {
      is_move_for(move, qualification, agreement)
        == (move.column == column and agreement.day_of_move(column, qualification.from) == move.on)
    }

    if qualification.from <= hired {
      first_column = max(first_column, column)
    } else if agreement.day_of_move(column, qualification.from) is some(on) {
      moves.push(Move { on, column })
    }
  }

  // Moves on one day go from the lowest column up, so that a promotion's raise comes on top.
  moves.sort_by(move => (move.on, move.column))
  Career { agreement, history, hired, first_year, first_column, earned_step, moves }
}

// Returns the proper placement on a day, or none if the teacher isn't employed then.
pub fn Career.placement_on(self, day: Date) -> Placement? {
  claim fails == (@history.is_employed(day) and not @agreement.has_year(day))
  claim if succeeds { (result is not none) == @history.is_employed(day) }

  claim if succeeds and result is some(placement) { @is_proper(placement, day) }

  if @history.spell_on(day) is none { return none }

  year = @agreement.year_of(day)
  standing = @standing_on(day, year)
  Placement {
    column: @agreement.columns[standing.column].name,
    step: standing.step,
    salary: standing.salary(@agreement.years[year].grid_on(day)),
  }
}

// Each call replays the career from the hire. So a restored step, or experience that only counts
// from a later date, leaves earlier days alone, and then acts as if it had always counted.
fn Career.standing_on(self, day: Date, current_year: Size) -> Standing {
  proved require @first_year <= current_year
  claim result.place() == @place_in(current_year, day)

  // Experience grows by just the years that were earned, and that aren't frozen or are restored.
  claim result.experience == @credited_years(day) + @steps_granted(day, current_year)

  years = @agreement.years
  at_hire = by_experience(years[@first_year].grid_on(@hired), @first_column, @credited_years(day))
  var standing = @through_year(at_hire, years[@first_year], day)
  for index in @first_year + 1..current_year + 1 {
    invariant standing.experience == @credited_years(day) + @steps_granted(day, index - 1)
    invariant standing.place() == @place_in(index - 1, day)

    year = years[index]
    is_step_granted = @earned_step[index - 1] and not year.withholds_step(day)
    standing = @through_year(standing.in_new_year(year.grid, is_step_granted), year, day)
  }

  standing
}

spec fn Career.steps_granted(self, day: Date, last_year: Int) -> Int {
  range_list(@first_year + 1, last_year + 1).count(
    index => @earned_step.get(index - 1) == true
      and @agreement.years.get(index) is some(year)
      and (not year.is_frozen or (year.restored_from is some(restored) and restored <= day))
  )
}

// Follows a school year as far as `day`. A revision comes before the moves of its own day.
fn Career.through_year(self, start: Standing, year: Year, day: Date) -> Standing {
  claim result.place() == @place_through(start.place(), year, day)
  claim result.experience == start.experience

  var standing = @after_moves(start, year.grid, day)
  if year.revised is some(revised) and revised.span.from <= day {
    // A frozen year gives no step, even a new top one.
    if not year.withholds_step(day) { standing = standing.on_revised_grid(year.grid, revised) }
    standing = @after_moves(standing, revised, day)
  }

  standing
}

// Makes the moves that fall while a grid is in force, as far as `day`.
fn Career.after_moves(self, start: Standing, grid: Grid, day: Date) -> Standing {
  claim result.place() == @place_after(@moves.size, start.place(), grid, day)
  claim result.experience == start.experience

  var standing = start
  for at, move in @moves {
    invariant standing.place() == @place_after(at, start.place(), grid, day)

    // A lower qualification that's earned later doesn't move anyone down.
    if move.column > standing.column and grid.span.covers(move.on) and move.on <= day {
      standing = standing.in_new_column(grid, move.column, @agreement.columns[move.column].entry)
    }
  }

  standing
}

fn Career.credited_years(self, day: Date) -> Size {
  claim result == @history.years_credited(@agreement.policy.max_prior_years, day)

  prior_years = @history.prior_years(day)
  min(prior_years, @agreement.policy.max_prior_years else prior_years)
}
