// Lemmas for the proofs in agreement.stet.
part of agreement

// Once the years are in order, it's enough to compare each with the next.
proof fn sorted_years_are_valid(years: [SchoolYear], columns: [Column]) {
  require every later in 0..years.size {
    every earlier in 0..later { years[earlier].from <= years[later].from }
  }

  claim are_valid_years(years, columns)
    == ((every year in years { year.is_valid(columns) })
      and are_apart(years)
      and have_no_gap(years))

  if every year in years { year.is_valid(columns) } {
    prove every year in years { year.from <= year.to }
    if are_valid_years(years, columns) {
      prove every later in 0..years.size {
        every earlier in 0..later { years[earlier].to < years[later].from }
      }

      prove are_apart(years)
      prove every index, year in years {
        if index + 1 < years.size { time.days_between(year.to, years[index + 1].from) == 1 }
      }

      prove have_no_gap(years)
    }

    if are_apart(years) and have_no_gap(years) {
      prove every later in 0..years.size {
        every earlier in 0..later { years[earlier].to < years[later].from }
      }

      prove every index in 1..years.size {
        time.days_between(years[index - 1].to, years[index].from) == 1
      } by {
        prove years[index - 1].from < years[index].from
        prove any next in years { time.days_between(years[index - 1].to, next.from) == 1 }
      }
    }
  }
}

proof fn reading_keeps_offers(
  years: [Year],
  written: [SchoolYear],
  columns: [Column],
  after: Date,
  until: Date,
) {
  require years.size == written.size,
    every index, year in years { year.is_read_from(written[index], columns) }
  decreases years.size
  claim years.count(year => year.offers_step(after, until))
    == written.count(year => year.offers_step(after, until))

  last = years.size - 1
  if last >= 0 {
    reading_keeps_offers(years[..last], written[..last], columns, after, until)
    prove years[last].offers_step(after, until) == written[last].offers_step(after, until)
  }
}
