// What makes terms valid, and what it means to read them in. None of this runs.
part of agreement

// Each year starts the day after the one before, so no day is in two.
pub spec fn are_consecutive(years: [Year]) -> Bool {
  (every year in years { year.span.from <= year.span.to })
    and (every index in 1..years.size {
      time.days_between(years[index - 1].span.to, years[index].span.from) == 1
    })
    and every later in 0..years.size {
      every earlier in 0..later { years[earlier].span.to < years[later].span.from }
    }
}

pub spec fn has_distinct_names(columns: [Column]) -> Bool {
  every later in 0..columns.size {
    every earlier in 0..later { columns[earlier].name != columns[later].name }
  }
}

pub spec fn Terms.is_valid(self) -> Bool {
  opaque
  @columns.size > 0
    and has_distinct_names(@columns)
    and (every year in @years { year.is_valid(@columns) })
    and are_apart(@years)
    and have_no_gap(@years)
}

// No day is in two years.
pub spec fn are_apart(years: [SchoolYear]) -> Bool {
  every index, one in years {
    every other_index, other in years {
      index == other_index or one.to < other.from or other.to < one.from
    }
  }
}

// Each year but the last has one that starts the day after it.
pub spec fn have_no_gap(years: [SchoolYear]) -> Bool {
  every year in years {
    if any later in years { year.from < later.from } {
      any next in years { time.days_between(year.to, next.from) == 1 }
    }
  }
}

// What makes years valid once they're in order.
spec fn are_valid_years(years: [SchoolYear], columns: [Column]) -> Bool {
  (every year in years { year.is_valid(columns) }) and every index in 1..years.size {
    time.days_between(years[index - 1].to, years[index].from) == 1
  }
}

pub spec fn SchoolYear.is_valid(self, columns: [Column]) -> Bool {
  opaque
  @from <= @to
    and (if @restored_from is some(restored) { @is_frozen and @from <= restored })
    and (if @calendar is some(calendar) { calendar.is_valid(@from, @to) })
    and is_valid_grid(@grid, columns)
    and if @revision is some(revision) {
      @from < revision.from <= @to
        and is_valid_grid(revision.grid, columns)
        and every column in columns {
          steps_in(@grid, column.name) <= steps_in(revision.grid, column.name)
        }
    }
}

pub spec fn steps_in(grid: WrittenGrid, column: Text) -> Int {
  if grid.get(column) is some(salaries) { salaries.size } else { 0 }
}

// The grid that's in force on one of the year's days.
pub spec fn SchoolYear.grid_on(self, day: Date) -> WrittenGrid {
  if @revision is some(revision) and revision.from <= day { revision.grid } else { @grid }
}

pub spec fn is_valid_grid(grid: WrittenGrid, columns: [Column]) -> Bool {
  opaque
  (every name, _ in grid {
    any column in columns { column.name == name }
  })
    and every column in columns {
      grid.get(column.name) is some(salaries) and salaries.size > 0 and salaries.is_sorted()
    }
}

// Each day of the year has one grid, with that many columns.
pub spec fn Year.has_whole_grids(self, columns: Int) -> Bool {
  @grid.span.from == @span.from
    and @grid.scales.size == columns
    and if @revised is some(revised) {
      @span.from < revised.span.from <= @span.to
        and time.days_between(@grid.span.to, revised.span.from) == 1
        and revised.span.to == @span.to
        and revised.scales.size == columns
    } else {
      @grid.span.to == @span.to
    }
}

// Says that nothing was lost, added or changed in reading the terms, apart from the years' order.
pub spec fn Agreement.is_read_from(self, terms: Terms) -> Bool {
  opaque
  @columns == terms.columns
    and @policy == terms.policy
    and @years.size == terms.years.size
    and (every year in @years {
      any written in terms.years { year.is_read_from(written, terms.columns) }
    })
    and every written in terms.years {
      any year in @years { year.is_read_from(written, terms.columns) }
    }
}

pub spec fn Agreement.offers_steps_of(self, terms: Terms) -> Bool {
  opaque
  every after: Date {
    every until: Date {
      @years.count(year => year.offers_step(after, until))
          == terms.years.count(year => year.offers_step(after, until))
        and every index, column in @columns {
          @years.count(year => year.offers_top_step(index, after, until))
            == terms.years.count(year => year.offers_top_step(column.name, after, until))
        }
    }
  }
}

pub spec fn Year.is_read_from(self, written: SchoolYear, columns: [Column]) -> Bool {
  opaque
  @span.from == written.from
    and @span.to == written.to
    and @is_frozen == written.is_frozen
    and @restored_from == written.restored_from
    and @calendar == written.calendar
    and @has_whole_grids(columns.size)
    and @grid.is_read_from(written.grid, columns)
    and if written.revision is some(revision) {
      @revised is some(revised)
        and revised.span.from == revision.from
        and revised.is_read_from(revision.grid, columns)
    } else {
      @revised is none
    }
}

pub spec fn Grid.is_read_from(self, written: WrittenGrid, columns: [Column]) -> Bool {
  opaque
  @scales.size == columns.size and every index, column in columns {
    written.get(column.name) is some(salaries) and @scales[index] == salaries
  }
}

// Says that the year begins after one day and by another, and isn't still frozen then.
pub spec fn SchoolYear.offers_step(self, after: Date, until: Date) -> Bool {
  after < @from <= until
    and (not @is_frozen or (@restored_from is some(restored) and restored <= until))
}

pub spec fn Year.offers_step(self, after: Date, until: Date) -> Bool {
  after < @span.from <= until
    and (not @is_frozen or (@restored_from is some(restored) and restored <= until))
}

// Says that the year's revision gives a column more steps after one day and by another, and that
// the year isn't still frozen then.
pub spec fn SchoolYear.offers_top_step(self, column: Text, after: Date, until: Date) -> Bool {
  @revision is some(revision)
    and after < revision.from <= until
    and steps_in(@grid, column) < steps_in(revision.grid, column)
    and (not @is_frozen or (@restored_from is some(restored) and restored <= until))
}

pub spec fn Year.offers_top_step(self, column: Int, after: Date, until: Date) -> Bool {
  @revised is some(revised)
    and after < revised.span.from <= until
    and places.top_step(@grid, column) < places.top_step(revised, column)
    and (not @is_frozen or (@restored_from is some(restored) and restored <= until))
}

pub spec fn Agreement.has_year(self, day: Date) -> Bool {
  any year in @years { year.span.from <= day <= year.span.to }
}
