// Generated careers, and a model of their placements that shares no code with the library.
import time { Date }
import ./agreement { Agreement, Column, Entry, Policy, Revision, SchoolYear, Terms }
import ./career { Career, Placement }
import ./history { Credit, History, Qualification, Spell, Years }
import ./money { Amount }
import ./samples { date, scale }

// The generated world has a few short school years, so that changes often share a day. Its years
// and its days are numbered from 0.
pub const year_count = 6
pub const days_in_year = 4
pub const day_count = year_count * days_in_year
pub const final_day = day_count - 1
pub const all_years: List<Int> = List.filled_by(year_count, year => year)

pub fn year_of(day: Int) -> Int { day / days_in_year }

pub fn day_in_year(day: Int) -> Int { day % days_in_year }

pub fn start_of(year: Int) -> Int { year * days_in_year }

pub fn end_of(year: Int) -> Int { start_of(year + 1) - 1 }

pub fn days_of(year: Int) -> List<Int> { List.filled_by(days_in_year, day => start_of(year) + day) }

pub type Day = Int where 0 <= it < day_count
pub type Few = Int where 0 <= it <= 3
pub type Rank = Int where 0 <= it <= 2
pub type Rule = same | experience | back(Few) | raise(Few)

pub type LaterDay = Int where 1 <= it < days_in_year
pub type Change = Int where -2 <= it <= 2

pub data DrawnRevision { after_days: LaterDay, new_steps: [Few; 3], changes: [Change; 3] }

pub data DrawnYear {
  extra_steps: [Few; 3],
  is_frozen: Bool,
  restored_after: Day?,
  revision: DrawnRevision?,
}

pub data World {
  years: [DrawnYear; year_count],
  rules: [(Rule, Bool); 3],
  days_for_step: Few,
  max_prior_years: Few?,
  days_off: [Day; 8],
  credits: List<(Few, Day?)>,  // in half years
  qualifications: List<(Rank, Day)>,
}

const names: List<Text> = ["A", "B", "C"]

pub fn on(day: Int) -> Date {
  date("2020-02-20").plus_days(day) else panic("that's in 2020")
}

fn World.salaries(self, day: Int, column: Int) -> List<Amount> {
  year = @years[year_of(day)]
  var first = 40_000 + 1500 * column + 100 * year_of(day), steps = 1 + 2 * year.extra_steps[column]
  if year.revision is some(revision) and revision.after_days <= day_in_year(day) {
    first += 700 * revision.changes[column]
    steps += revision.new_steps[column]
  }

  scale(first, steps)
}

pub fn World.unrevised(self) -> World {
  var world = copy self
  for edit year in world.years { year.revision = none }
  world
}

pub fn World.terms(self) -> Terms {
  var written = Terms {
    columns: [],
    years: [],
    policy: Policy {
      protects_pay: true,
      days_for_step: @days_for_step + 1,
      max_prior_years: @max_prior_years,
    },
  }

  for column, (rule, waits_for_new_year) in @rules {
    entry: Entry = match rule {
      :same => :same_step
      :experience => :by_experience
      :back(steps) => :steps_back(steps)
      :raise(size) => :raise_of_at_least(Amount(900 * size))
    }

    written.columns.push(Column { name: names[column], entry, waits_for_new_year })
  }

  for index, drawn in @years {
    var year = SchoolYear { from: on(start_of(index)), to: on(end_of(index)), grid: Map() }
    for column, name in names { year.grid[name] = @salaries(start_of(index), column) }
    if drawn.revision is some(drawn_revision) {
      day = start_of(index) + drawn_revision.after_days
      var revision = Revision { from: on(day), grid: Map() }
      for column, name in names { revision.grid[name] = @salaries(day, column) }
      year.revision = revision
    }

    year.is_frozen = drawn.is_frozen
    if drawn.is_frozen {
      year.restored_from = drawn.restored_after.map(days => on(start_of(index) + days))
    }

    written.years.push(year)
  }

  written
}

pub fn World.history(self) -> History {
  var history = History { employment: [] }
  for day in reverse 0..day_count {
    if not @days_off.has(day) {
      history.employment.push(Spell { from: on(day), to: on(day) })
    }
  }

  for (halves, from) in @credits {
    history.prior_experience.push(Credit {
      years: Years.units(50 * halves),
      counts_from: from.map(day => on(day)),
    })
  }

  for (column, day) in @qualifications {
    history.qualifications.push(Qualification { column: names[column], from: on(day) })
  }

  history
}

pub fn World.career(self) -> Career { Career.new(Agreement.new(@terms()), @history()) }

// The model lives through the career a day at a time, knowing what counts on the day `asked`.
pub fn World.model_placement(self, asked: Int) -> Placement {
  var hired = 0
  while @days_off.has(hired) { hired += 1 }

  var experience =
    @credits.sum(((halves, from)) => if (from else 0) <= asked { halves } else { 0 }) / 2
  if @max_prior_years is some(most) and experience > most { experience = most }

  var column = 0
  for (held, day) in @qualifications {
    if day <= hired and held > column { column = held }
  }

  var step = min(1 + experience, @salaries(hired, column).size)
  for day in hired + 1..asked + 1 {
    year = @years[year_of(day)]
    is_restored = year.restored_after is some(days) and start_of(year_of(day)) + days <= asked
    gives_steps = is_restored or not year.is_frozen
    if day_in_year(day) == 0 {
      var worked = 0
      for earlier in days_of(year_of(day) - 1) {
        if not @days_off.has(earlier) { worked += 1 }
      }

      if worked > @days_for_step and gives_steps {
        step += 1
        experience += 1
      }

      step = min(step, @salaries(day, column).size)
    } else if year.revision is some(revision)
        and revision.after_days == day_in_year(day)
        and gives_steps {
      old_top = @salaries(day - 1, column).size
      if revision.new_steps[column] > 0 and step == old_top and experience >= old_top { step += 1 }
    }

    for higher in 1..3 {
      (rule, waits) = @rules[higher]
      is_qualified = @qualifications.any(((held, from)) => held == higher and from <= day)
      if higher <= column or not is_qualified or (waits and day_in_year(day) != 0) { continue }
      pay = @salaries(day, column)[step - 1]
      column = higher
      step = match rule {
        :same => step
        :experience => experience + 1
        :back(steps) => max(step - steps, 1)
        :raise(size) =>
          1 + @salaries(day, column).count(salary => salary < pay + Amount(900 * size))
      }

      step = min(step, @salaries(day, column).size)
    }
  }

  Placement { column: names[column], step, salary: @salaries(asked, column)[step - 1] }
}
