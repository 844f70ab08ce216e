// Lemmas that compare two careers, whose agreements differ only in revisions that are yet to come.
part of career

pub spec fn years_agree_until(one: Year, other: Year, day: Date) -> Bool {
  one.span == other.span
    and one.grid.scales == other.grid.scales
    and places.is_open(one, day) == places.is_open(other, day)
    and (one.revised == other.revised or (is_unrevised(one, day) and is_unrevised(other, day)))
}

spec fn is_unrevised(year: Year, day: Date) -> Bool {
  if year.revised is some(revised) { day < revised.span.from } else { true }
}

pub spec fn has_years_of(one: Agreement, other: Agreement, day: Date) -> Bool {
  every wanted in other.years {
    any year in one.years { years_agree_until(year, wanted, day) }
  }
}

pub spec fn Career.agrees_until(self, other: Career, day: Date) -> Bool {
  opaque
  identical(@history, other.history)
    and @agreement.columns == other.agreement.columns
    and @agreement.policy == other.agreement.policy
    and has_years_of(@agreement, other.agreement, day)
    and has_years_of(other.agreement, @agreement, day)
}

proof fn careers_start_alike(one: Career, other: Career, day: Date) {
  require one.agrees_until(other, day)
  claim one.hired == other.hired and one.first_column == other.first_column
  claim every move: Move { one.moves.has(move) == other.moves.has(move) }

  prove every move: Move {
    every held in one.history.qualifications {
      is_move_for(move, held, one.agreement) == is_move_for(move, held, other.agreement)
    }
  }
}

// The two lists of moves are in one order, but nothing says that they repeat the same ones.
proof fn moves_end_alike(
  one: Career,
  other: Career,
  count: Int,
  other_count: Int,
  start: Place,
  grid: Grid,
  other_grid: Grid,
  day: Date,
) {
  require 0 <= count <= one.moves.size, 0 <= other_count <= other.moves.size
  require one.agreement.columns == other.agreement.columns
  require every at in 0..count {
    any to in 0..other_count { one.moves[at] == other.moves[to] }
  }

  require every at in 0..other_count {
    any to in 0..count { other.moves[at] == one.moves[to] }
  }

  require grid.scales == other_grid.scales, grid.span.from == other_grid.span.from
  require grid.span.to == other_grid.span.to or (day <= grid.span.to and day <= other_grid.span.to)
  decreases count + other_count
  claim one.place_after(count, start, grid, day)
    == other.place_after(other_count, start, other_grid, day)

  if count == 0 or other_count == 0 { return }
  if count > 1 and one.moves[count - 1] == one.moves[count - 2] {
    moves_end_alike(one, other, count - 1, other_count, start, grid, other_grid, day)
  } else if other_count > 1 and other.moves[other_count - 1] == other.moves[other_count - 2] {
    moves_end_alike(one, other, count, other_count - 1, start, grid, other_grid, day)
  } else {
    prove one.moves[count - 1] == other.moves[other_count - 1]
    moves_end_alike(one, other, count - 1, other_count - 1, start, grid, other_grid, day)
  }
}

proof fn year_ends_alike(
  one: Career,
  other: Career,
  start: Place,
  year: Year,
  other_year: Year,
  day: Date,
) {
  require one.agreement.columns == other.agreement.columns
  require every move: Move { one.moves.has(move) == other.moves.has(move) }
  require years_agree_until(year, other_year, day)
  require year.has_whole_grids(one.agreement.columns.size),
    other_year.has_whole_grids(one.agreement.columns.size)
  claim one.place_through(start, year, day) == other.place_through(start, other_year, day)

  prove every move in one.moves { other.moves.has(move) }
  prove every move in other.moves { one.moves.has(move) }

  moves_end_alike(
    one, other, one.moves.size, other.moves.size, start, year.grid, other_year.grid, day,
  )
  revised = year.revised else return
  place = one.place_at_revision(start, year, revised, day)
  moves_end_alike(one, other, one.moves.size, other.moves.size, place, revised, revised, day)
}

// Two years that share a day are the same year.
proof fn years_pair_up(one: Career, other: Career, index: Int, other_index: Int, day: Date) {
  require one.agrees_until(other, day)
  require 0 <= index < one.agreement.years.size, 0 <= other_index < other.agreement.years.size
  require one.agreement.years[index].span.overlaps(other.agreement.years[other_index].span)
  claim years_agree_until(one.agreement.years[index], other.agreement.years[other_index], day)
}

pub proof fn places_are_alike(one: Career, other: Career, index: Int, other_index: Int, day: Date) {
  require one.agrees_until(other, day), one.hired <= day
  require one.first_year <= index < one.agreement.years.size
  require other.first_year <= other_index < other.agreement.years.size
  require one.agreement.years[index].span.overlaps(other.agreement.years[other_index].span)
  decreases index
  claim years_agree_until(one.agreement.years[index], other.agreement.years[other_index], day)
  claim one.place_in(index, day) == other.place_in(other_index, day)

  careers_start_alike(one, other, day)
  years_pair_up(one, other, index, other_index, day)
  year = one.agreement.years[index]
  other_year = other.agreement.years[other_index]
  prove (index == one.first_year) == (other_index == other.first_year)
  if index == one.first_year {
    credited = one.history.years_credited(one.agreement.policy.max_prior_years, day)
    start = places.at_hire(places.in_force(year, one.hired), one.first_column, credited)
    year_ends_alike(one, other, start, year, other_year, day)
  } else {
    prove one.agreement.years[index - 1].span.to == other.agreement.years[other_index - 1].span.to
    places_are_alike(one, other, index - 1, other_index - 1, day)
    prove one.gain_in(index, day) == other.gain_in(other_index, day)
    start = places.carried(one.place_in(index - 1, day), year.grid, one.gain_in(index, day))
    year_ends_alike(one, other, start, year, other_year, day)
  }
}
