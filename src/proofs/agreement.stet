// Lemmas for the proofs in agreement.stet.
part of agreement

// Once the years are in order, it's enough to compare each with the next.
proof fn sorted_years_are_valid(years: [SchoolYear], columns: [Column]) {
  require every later in 0..years.size {
    every earlier in 0..later { years[earlier].from <= years[later].from }
  }

  claim are_valid_years(years, columns)
    == ((every year in years { year.is_valid(columns) })
      and are_apart(years)
      and have_no_gap(years))
}

proof fn reading_keeps_offers(
  years: [Year],
  written: [SchoolYear],
  columns: [Column],
  after: Date,
  until: Date,
) {
  require years.size == written.size,
    every index, year in years { year.is_read_from(written[index], columns) }
  decreases years.size
  claim years.count(year => year.offers_step(after, until))
    == written.count(year => year.offers_step(after, until))

  last = years.size - 1
  if last >= 0 {
    reading_keeps_offers(years[..last], written[..last], columns, after, until)
  }
}
