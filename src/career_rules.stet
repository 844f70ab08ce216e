// What a proper placement is. None of this runs.
part of career

// The placement is on the grid that's in force on its day, just where the rules put it.
pub spec fn Career.is_proper(self, placement: Placement, day: Date) -> Bool {
  opaque
  @hired <= day and any index, year in @agreement.years {
    year.span.from <= day <= year.span.to
      and @is_at(placement, @place_in(index, day), places.in_force(year, day))
  }
}

pub spec fn Career.is_at(self, placement: Placement, place: Place, grid: Grid) -> Bool {
  @agreement.columns.get(place.column) is some(column)
    and column.name == placement.column
    and place.step == placement.step
    and grid.scales.get(place.column) is some(scale)
    and scale.get(placement.step - 1) == placement.salary
}

// The place at the end of a school year, or on `day` if that's sooner, by what counts on `day`.
pub spec fn Career.place_in(self, index: Int, day: Date) -> Place {
  decreases index

  year = @agreement.years.get(index) else return Place { column: 0, step: 1, experience: 0 }
  start = if index <= @first_year {
    places.at_hire(
      places.in_force(year, @hired),
      @first_column,
      @history.years_credited(@agreement.policy.max_prior_years, day),
    )
  } else {
    places.carried(@place_in(index - 1, day), year.grid, @gain_in(index, day))
  }

  @place_through(start, year, day)
}

// First come the moves before any revision, then the revision, and then the moves from its day on.
pub spec fn Career.place_through(self, start: Place, year: Year, day: Date) -> Place {
  before = @place_after(@moves.size, start, year.grid, day)
  revised = year.revised else return before
  if day < revised.span.from { return before }

  after = if places.is_open(year, day) { places.lifted(before, year.grid, revised) } else { before }
  @place_after(@moves.size, after, revised, day)
}

// A year gives one step if the one before was worked for long enough, unless it's still frozen.
pub spec fn Career.gain_in(self, index: Int, day: Date) -> Int {
  year = @agreement.years.get(index) else return 0
  if places.is_open(year, day) and @earned_step.get(index - 1) == true { 1 } else { 0 }
}

// The place after those of the first `count` moves that go up, and fall on the grid's days by
// `day`.
pub spec fn Career.place_after(self, count: Int, start: Place, grid: Grid, day: Date) -> Place {
  decreases count

  move = @moves.get(count - 1) else return start
  before = @place_after(count - 1, start, grid, day)
  column = @agreement.columns.get(move.column) else return before
  is_due = grid.span.from <= move.on <= grid.span.to and move.on <= day
  if is_due and move.column > before.column {
    places.moved(before, grid, move.column, column.entry)
  } else {
    before
  }
}

// The highest column that the teacher qualifies for when hired, or else the lowest of all.
spec fn is_first_column(
  column: Int,
  held: [Qualification],
  hired: Date,
  columns: [Column],
) -> Bool {
  opaque
  0 <= column < columns.size
    and (column == 0
      or any each in held { each.from <= hired and each.column == columns[column].name })
    and every each in held {
      every higher in column + 1..columns.size {
        each.from > hired or each.column != columns[higher].name
      }
    }
}

// There's a move for each later qualification whose day is known, and no other.
spec fn are_moves_for(
  moves: [Move],
  held: [Qualification],
  hired: Date,
  agreement: Agreement,
) -> Bool {
  opaque
  every move: Move {
    moves.has(move) == any each in held { each.from > hired and is_move_for(move, each, agreement) }
  }
}

spec fn is_move_for(move: Move, held: Qualification, agreement: Agreement) -> Bool {
  opaque
  column = agreement.columns.get(move.column) else return false
  if column.name != held.column { return false }
  if not column.waits_for_new_year { return move.on == held.from }
  held.from <= move.on
    and (any year in agreement.years { year.span.from == move.on })
    and every year in agreement.years { not (held.from <= year.span.from < move.on) }
}

// By day, and on one day from the lowest column up.
spec fn are_in_order(moves: [Move]) -> Bool {
  opaque
  every later in 0..moves.size {
    every earlier in 0..later {
      moves[earlier].on < moves[later].on
        or (moves[earlier].on == moves[later].on and moves[earlier].column <= moves[later].column)
    }
  }
}
