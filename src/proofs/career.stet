// Lemmas about `Career.place_in`, which show that the rules of placement keep a freeze.
part of career

// Says that the same experience and the same years' steps count on both days, up to a year.
pub spec fn Career.counts_the_same(self, one_day: Date, other_day: Date, last_year: Int) -> Bool {
  most = @agreement.policy.max_prior_years
  @history.years_credited(most, one_day) == @history.years_credited(most, other_day)
    and every index, year in @agreement.years {
      if index <= last_year {
        places.is_open(year, one_day) == places.is_open(year, other_day)
      }
    }
}

// Moves leave a place alone unless they raise its column.
proof fn moves_only_go_up(career: Career, count: Int, start: Place, grid: Grid, day: Date) {
  spec end = career.place_after(count, start, grid, day)

  decreases count

  claim end.column > start.column or end == start
  claim end.experience == start.experience

  if 0 < count <= career.moves.size { moves_only_go_up(career, count - 1, start, grid, day) }
}

// The moves that are due by a later day come after those that are due by an earlier one.
proof fn later_moves_only_go_up(
  career: Career,
  count: Int,
  start: Place,
  grid: Grid,
  early: Date,
  late: Date,
) {
  require early <= late

  spec before = career.place_after(count, start, grid, early)
  spec after = career.place_after(count, start, grid, late)

  decreases count

  claim after.column > before.column or after == before
  claim if grid.span.to <= early
      or (career.moves.get(count - 1) is some(move) and move.on <= early) {
    after == before
  }

  if 0 < count <= career.moves.size {
    later_moves_only_go_up(career, count - 1, start, grid, early, late)
  }
}

// What a year's revision makes of a place, if it comes after one day and by another.
pub spec fn past_revision(place: Place, year: Year, early: Date, late: Date) -> Place {
  if year.revised is some(revised)
      and early < revised.span.from <= late
      and places.is_open(year, late) {
    places.lifted(place, year.grid, revised)
  } else {
    place
  }
}

// The place from which a year's moves on its revised grid begin.
spec fn Career.place_at_revision(
  self,
  start: Place,
  year: Year,
  revised: Grid,
  day: Date,
) -> Place {
  before = @place_after(@moves.size, start, year.grid, day)
  if places.is_open(year, day) { places.lifted(before, year.grid, revised) } else { before }
}

// Unless a year raises the column, only its revision changes the place.
proof fn year_only_goes_up(career: Career, start: Place, year: Year, early: Date, late: Date) {
  require year.has_whole_grids(career.agreement.columns.size), early < year.span.from

  spec end = career.place_through(start, year, late)
  claim end.column > start.column or end == past_revision(start, year, early, late)

  moves_only_go_up(career, career.moves.size, start, year.grid, late)
  revised = year.revised else return
  moves_only_go_up(
    career,
    career.moves.size,
    career.place_at_revision(start, year, revised, late),
    revised,
    late,
  )
}

proof fn later_days_only_go_up(career: Career, start: Place, year: Year, early: Date, late: Date) {
  require year.has_whole_grids(career.agreement.columns.size), early <= late
  require places.is_open(year, early) == places.is_open(year, late)

  spec before = career.place_through(start, year, early)
  spec after = career.place_through(start, year, late)
  claim after.column > before.column or after == past_revision(before, year, early, late)
  claim if year.span.to <= early { after == before }

  later_moves_only_go_up(career, career.moves.size, start, year.grid, early, late)
  revised = year.revised else return
  place = career.place_at_revision(start, year, revised, late)
  moves_only_go_up(career, career.moves.size, place, revised, late)
  later_moves_only_go_up(career, career.moves.size, place, revised, early, late)
}

// A later day's replay passes through the place that an earlier day's ended at.
proof fn past_years_stand(career: Career, index: Int, early: Date, late: Date) {
  require career.first_year <= index < career.agreement.years.size
  require early <= late, career.agreement.years[index].span.from <= early
  require career.counts_the_same(early, late, index)

  spec before = career.place_in(index, early)
  spec after = career.place_in(index, late)

  decreases index

  claim after.column > before.column
    or after == past_revision(before, career.agreement.years[index], early, late)
  claim if career.agreement.years[index].span.to <= early { after == before }

  year = career.agreement.years[index]
  if index == career.first_year {
    credited = career.history.years_credited(career.agreement.policy.max_prior_years, early)
    start = places.at_hire(places.in_force(year, career.hired), career.first_column, credited)
    later_days_only_go_up(career, start, year, early, late)
  } else {
    past_years_stand(career, index - 1, early, late)
    start =
      places.carried(career.place_in(index - 1, early), year.grid, career.gain_in(index, early))
    later_days_only_go_up(career, start, year, early, late)
  }
}

// In one column, a step only comes with a year or a revision that offers one.
pub proof fn steps_come_yearly(career: Career, first: Int, last: Int, early: Date, late: Date) {
  spec years = career.agreement.years

  require career.first_year <= first <= last < career.agreement.years.size
  require early <= late,
    career.agreement.years[first].span.covers(early),
    career.agreement.years[last].span.from <= late
  require career.counts_the_same(early, late, first)

  spec before = career.place_in(first, early)
  spec after = career.place_in(last, late)

  decreases last

  claim after.column >= before.column
  claim if after.column == before.column {
    after.step
      <= before.step
        + years[..last + 1].count(year => year.offers_step(early, late))
        + years[..last + 1].count(year => year.offers_top_step(before.column, early, late))
  }

  spec at_end = past_revision(before, years[first], early, late)
  claim if after.column == before.column and last == first { after == at_end }
  claim if after.column == before.column and last == first + 1 {
    after == past_revision(
      places.carried(at_end, years[last].grid, career.gain_in(last, late)),
      years[last],
      early,
      late,
    )
  }

  if last == first {
    past_years_stand(career, first, early, late)
  } else {
    steps_come_yearly(career, first, last - 1, early, late)
    start =
      places.carried(career.place_in(last - 1, late), years[last].grid, career.gain_in(last, late))
    year_only_goes_up(career, start, years[last], early, late)
  }
}

proof fn moves_keep_to_experience(career: Career, count: Int, start: Place, grid: Grid, day: Date) {
  require not career.history.is_promoted(career.agreement.columns, day),
    0 <= start.experience,
    start.step <= start.experience + 1
  decreases count
  claim career.place_after(count, start, grid, day).step <= start.experience + 1

  move = career.moves.get(count - 1) else return
  moves_keep_to_experience(career, count - 1, start, grid, day)
  moves_only_go_up(career, count - 1, start, grid, day)
  prove career.moves.has(move)
}

proof fn year_keeps_to_experience(career: Career, start: Place, year: Year, day: Date) {
  require not career.history.is_promoted(career.agreement.columns, day),
    0 <= start.experience,
    start.step <= start.experience + 1

  spec end = career.place_through(start, year, day)
  claim end.experience == start.experience and end.step <= end.experience + 1

  moves_only_go_up(career, career.moves.size, start, year.grid, day)
  moves_keep_to_experience(career, career.moves.size, start, year.grid, day)
  revised = year.revised else return
  place = career.place_at_revision(start, year, revised, day)
  moves_only_go_up(career, career.moves.size, place, revised, day)

  // A revision only lifts a step that's behind the experience, so the later moves start within it.
  moves_keep_to_experience(career, career.moves.size, place, revised, day)
}

// Short of a promotion, no move or revision takes a step past the years that count.
pub proof fn steps_keep_to_experience(career: Career, index: Int, day: Date) {
  spec years = career.agreement.years

  require career.first_year <= index < career.agreement.years.size,
    career.agreement.years[index].span.from <= day
  require not career.history.is_promoted(career.agreement.columns, day)

  spec place = career.place_in(index, day)
  spec credited = career.history.years_credited(career.agreement.policy.max_prior_years, day)

  decreases index

  claim place.step <= place.experience + 1
  claim 0
    <= place.experience
    <= credited + years[..index + 1].count(year => year.offers_step(career.hired, day))

  year = years[index]
  if index == career.first_year {
    start = places.at_hire(places.in_force(year, career.hired), career.first_column, credited)

    // A new hire starts within their experience, on whichever grid is in force.
    year_keeps_to_experience(career, start, year, day)
  } else {
    steps_keep_to_experience(career, index - 1, day)
    start = places.carried(career.place_in(index - 1, day), year.grid, career.gain_in(index, day))
    year_keeps_to_experience(career, start, year, day)
  }
}

// The same as `is_entitled` in promises.stet, for a checked agreement.
pub spec fn Career.is_entitled(self, column: Column, day: Date) -> Bool {
  opaque
  any held in @history.qualifications {
    held.column == column.name
      and held.from <= day
      and (not column.waits_for_new_year
        or held.from <= @hired
        or any year in @agreement.years { held.from <= year.span.from <= day })
  }
}

proof fn moves_reach_highest(career: Career, count: Int, start: Place, grid: Grid, day: Date) {
  require 0 <= count <= career.moves.size

  spec column = career.place_after(count, start, grid, day).column

  decreases count

  claim column >= start.column
  claim column == start.column
    or any move in career.moves { move.on <= day and move.column == column }
  claim every at in 0..count {
    move = career.moves[at]
    if grid.span.covers(move.on) and move.on <= day { move.column <= column }
  }

  if count > 0 { moves_reach_highest(career, count - 1, start, grid, day) }
}

proof fn year_reaches_highest(career: Career, start: Place, year: Year, day: Date) {
  require year.has_whole_grids(career.agreement.columns.size)

  spec column = career.place_through(start, year, day).column
  claim column >= start.column
  claim column == start.column
    or any move in career.moves { move.on <= day and move.column == column }
  claim every move in career.moves {
    if year.span.covers(move.on) and move.on <= day { move.column <= column }
  }

  moves_reach_highest(career, career.moves.size, start, year.grid, day)
  revised = year.revised else return
  moves_reach_highest(
    career,
    career.moves.size,
    career.place_at_revision(start, year, revised, day),
    revised,
    day,
  )
}

proof fn move_is_later(career: Career, move: Move) {
  require career.moves.has(move)
  claim move.on > career.hired and move.column < career.agreement.columns.size
  claim every day: Date {
    if move.on <= day {
      career.is_entitled(career.agreement.columns[move.column], day)
    }
  }
}

proof fn years_reach_highest(career: Career, index: Int, day: Date) {
  require career.first_year <= index < career.agreement.years.size

  spec column = career.place_in(index, day).column

  decreases index

  claim column >= career.first_column
  claim column == career.first_column
    or any move in career.moves { move.on <= day and move.column == column }
  claim every move in career.moves {
    if move.on <= career.agreement.years[index].span.to and move.on <= day { move.column <= column }
  }

  year = career.agreement.years[index]
  if index == career.first_year {
    credited = career.history.years_credited(career.agreement.policy.max_prior_years, day)
    start = places.at_hire(places.in_force(year, career.hired), career.first_column, credited)
    year_reaches_highest(career, start, year, day)
    prove every move in career.moves { move.on > career.hired } by { move_is_later(career, move) }
  } else {
    years_reach_highest(career, index - 1, day)
    prove time.days_between(career.agreement.years[index - 1].span.to, year.span.from) == 1
    start = places.carried(career.place_in(index - 1, day), year.grid, career.gain_in(index, day))
    year_reaches_highest(career, start, year, day)
  }
}

proof fn entitlement_has_move(career: Career, column: Size, day: Date) {
  require career.first_column < column < career.agreement.columns.size
  require career.is_entitled(career.agreement.columns[column], day)
  claim any move in career.moves { move.on <= day and move.column == column }

  entry = career.agreement.columns[column]
  years = career.agreement.years
  held = career.history.qualifications.first_where(
    each => each.column == entry.name
      and each.from <= day
      and (not entry.waits_for_new_year
        or each.from <= career.hired
        or any year in years { each.from <= year.span.from <= day })
  ) else return
  prove held.from > career.hired
  if not entry.waits_for_new_year {
    prove is_move_for(Move { on: held.from, column }, held, career.agreement)
  } else if years.find_where(year => year.span.from >= held.from) is some(index) {
    on = years[index].span.from
    prove is_move_for(Move { on, column }, held, career.agreement)
    prove career.moves.has(Move { on, column })
  }
}

pub proof fn column_is_highest(career: Career, index: Int, day: Date) {
  require career.first_year <= index < career.agreement.years.size
  require career.agreement.years[index].span.covers(day), career.hired <= day

  spec columns = career.agreement.columns
  spec column = career.place_in(index, day).column
  claim 0 <= column < columns.size
  claim column == 0 or career.is_entitled(columns[column], day)
  claim every higher in column + 1..columns.size { not career.is_entitled(columns[higher], day) }

  years_reach_highest(career, index, day)
  if career.moves.first_where(move => move.on <= day and move.column == column) is some(move) {
    move_is_later(career, move)
  }

  prove every higher in column + 1..columns.size {
    not career.is_entitled(columns[higher], day)
  } by {
    if career.is_entitled(columns[higher], day) { entitlement_has_move(career, higher, day) }
  }
}
