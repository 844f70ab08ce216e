// The school's side of a case: its columns, and each year's salary grid.
part agreement_rules, proofs/agreement

import time { Date }
import ./money { Amount }
import ./places
import ./problem { Problem }
import ./school_calendar { Calendar }
import ./spans { Span, is_day_before }

// An agreement as it's written down. `Agreement.new` checks it.
pub data Terms {
  columns: List<Column>,  // from the lowest to the highest
  years: List<SchoolYear>,
  policy: Policy,
}

pub type DaysInYear = Int where 1 <= it <= 366

pub data Policy {
  // Whether pay that has been received, and the current salary, stand even if they're too high.
  protects_pay: Bool,
  // The calendar days of employment in one school year that earn a step in the next.
  days_for_step: DaysInYear,
  // The most years from before the hire that count, or none if they all do.
  max_prior_years: Size? = none,
}

pub data Column {
  name: Text,
  entry: Entry = :same_step,
  // Whether a move into this column waits for the first day of a school year.
  waits_for_new_year: Bool = false,
}

// How the step is chosen when a teacher moves into a column. None goes past its top step.
pub type Entry =
  | same_step
  | by_experience              // as for a new hire, so years spent at a top step count
  | steps_back(Size)           // but not below step 1
  | raise_of_at_least(Amount)  // the lowest step that gives such a raise, as for a promotion

// Each column's full-time annual salaries, from step 1 to its top step.
pub type WrittenGrid = Map<Text, List<Amount>>

pub data SchoolYear {
  from: Date,
  to: Date,
  grid: WrittenGrid,
  // A frozen year doesn't grant the step that's due on its first day, or one that a revision adds.
  is_frozen: Bool = false,
  // The day from which a later agreement gives those steps back.
  restored_from: Date? = none,
  // Its working days. Only a year that has them can be settled.
  calendar: Calendar? = none,
  revision: Revision? = none,
}

// A grid that replaces a year's own, from a day in the year to its end.
pub data Revision { from: Date, grid: WrittenGrid }

pub fn SchoolYear.span(self) -> Span { Span { from: @from, to: @to } }

// One column of one grid.
pub type Scale = List<Amount> where it.size >= 1

// A checked grid, and the days when it's in force. It has a scale for each of the agreement's
// columns, in their order.
pub data Grid { span: Span, scales: List<Scale> }

// A checked year.
pub data Year {
  span: Span,
  grid: Grid,      // from its first day until any revision
  revised: Grid?,  // from its revision to its last day
  is_frozen: Bool,
  restored_from: Date?,
  calendar: Calendar?,
}

// Returns the grid that's in force on one of the year's days.
pub fn Year.grid_on(self, day: Date) -> read Grid {
  if @revised is some(revised) and revised.span.from <= day { revised } else { @grid }
}

// Says whether this year's steps are withheld from the placement on `day`.
pub fn Year.withholds_step(self, day: Date) -> Bool {
  @is_frozen and not (@restored_from is some(restored) and restored <= day)
}

// A checked agreement.
pub type Agreement {
  pub readonly columns: List<Column>,
  pub readonly years: List<Year>,
  pub readonly policy: Policy,
}
  claim @columns.size > 0 and has_distinct_names(@columns)
  claim are_consecutive(@years)
  claim every year in @years { year.has_whole_grids(@columns.size) }

pub fn Agreement.new(terms: Terms) -> Agreement {
  claim succeeds == terms.is_valid()
  claim if succeeds { result.is_read_from(terms) and result.offers_steps_of(terms) }

  check_columns(terms.columns)
  written = terms.years.sorted_by(year => year.from)
  proof sorting_keeps_terms(terms, written)
  years = checked_years(written, terms.columns)
  proof reading_keeps_all_offers(years, written, terms)
  Agreement { columns: terms.columns, years, policy: terms.policy }
}

// Returns the position of the school year that a day of employment is in.
pub fn Agreement.year_of(self, day: Date) -> Size {
  @years.find_where(year => year.span.covers(day)) else fail Problem.no_grid(day)
}

// Returns a column's position, which is also its rank.
pub fn Agreement.column_named(self, name: Str) -> Size {
  @columns.find_where(column => column.name == name) else fail Problem.unknown_column(name)
}

// Returns the day of a move into a column, or none if it waits for a year that isn't listed yet.
pub fn Agreement.day_of_move(self, column: Size, qualified: Date) -> Date? {
  if not @columns[column].waits_for_new_year { return qualified }
  @years.first_where(year => year.span.from >= qualified)?.span.from
}

fn check_columns(columns: [Column]) {
  claim succeeds == (columns.size > 0 and has_distinct_names(columns))

  if columns.is_empty() { fail Problem.no_columns }
  var names = Set<Text>()
  for at, column in columns {
    invariant every name: Text {
      names.has(name) == any done in 0..at { columns[done].name == name }
    }

    if names.has(column.name) { fail Problem.repeated_column(column.name) }
    names.add(column.name)
  }
}

fn checked_years(written: [SchoolYear], columns: [Column]) -> List<Year> {
  claim succeeds == are_valid_years(written, columns)
  claim if succeeds {
    result.size == written.size
      and every index, year in result { year.is_read_from(written[index], columns) }
  }

  claim if succeeds { are_consecutive(result) }

  var years = List<Year>()
  for at, each_written in written {
    invariant every done in 0..at {
      years[done].span.from == written[done].from and years[done].span.to == written[done].to
    }

    invariant are_consecutive(years)

    year = checked_year(each_written, columns)
    if years.last() is some(earlier) and not is_day_before(earlier.span.to, year.span.from) {
      fail Problem.years_not_consecutive(earlier.span, year.span)
    }

    years.push(year)
  }

  years
}

fn checked_year(year: SchoolYear, columns: [Column]) -> Year {
  claim succeeds == year.is_valid(columns)
  claim if succeeds { result.is_read_from(year, columns) }

  if year.span().is_backwards() { fail Problem.backwards(year.span()) }
  if year.restored_from is some(restored) and (not year.is_frozen or restored < year.from) {
    fail Problem.nothing_to_restore(year.from, restored)
  }

  var grid = checked_grid(year.grid, year.span(), columns), revised: Grid? = none
  if year.revision is some(revision) {
    revised = checked_revision(revision, grid, columns)
    grid.span.to = revision.from.plus_days(-1) else panic("the year's first day is earlier")
  }

  if year.calendar is some(calendar) { calendar.check(year.span()) }
  Year {
    span: year.span(),
    grid,
    revised,
    is_frozen: year.is_frozen,
    restored_from: year.restored_from,
    calendar: year.calendar,
  }
}

// `first` is the grid that the year began with, and still spans all of it.
fn checked_revision(revision: Revision, first: Grid, columns: [Column]) -> Grid {
  proved require first.scales.size == columns.size
  claim succeeds
    == (first.span.from < revision.from <= first.span.to
      and is_valid_grid(revision.grid, columns)
      and every index, column in columns {
        first.scales[index].size <= steps_in(revision.grid, column.name)
      })

  claim if succeeds {
    result.span.from == revision.from
      and result.span.to == first.span.to
      and result.is_read_from(revision.grid, columns)
  }

  year = first.span
  if not (year.from < revision.from <= year.to) {
    fail Problem.misdated_revision(year, revision.from)
  }

  rest_of_year = Span { from: revision.from, to: year.to }
  revised = checked_grid(revision.grid, rest_of_year, columns) catch fault {
    fail Problem.faulty_revision(year.from, fault)
  }

  for index, column in columns {
    if revised.scales[index].size < first.scales[index].size {
      fail Problem.steps_removed(year.from, column.name)
    }
  }

  revised
}

fn checked_grid(written: WrittenGrid, span: Span, columns: [Column]) -> Grid {
  claim succeeds == is_valid_grid(written, columns)
  claim if succeeds {
    result.span == span and result.is_read_from(written, columns)
  }

  for name, _ in written {
    if not columns.any(column => column.name == name) { fail Problem.unknown_column(name) }
  }

  var scales = List<Scale>()
  for column in columns {
    salaries = written.get(column.name) else fail Problem.missing_column(span.from, column.name)
    if salaries.is_empty() { fail Problem.missing_column(span.from, column.name) }

    // Otherwise a mistyped salary would turn a recognized year of experience into a pay cut.
    if not salaries.is_sorted() { fail Problem.falling_salary(span.from, column.name) }
    scales.push(salaries)
  }

  Grid { span, scales }
}
