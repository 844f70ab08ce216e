// Lemmas for the proofs in agreement.stet.
part of agreement

// Once the years are in order, it's enough to compare each with the next.
proof fn sorted_years_are_valid(years: [SchoolYear], columns: [Column]) {
  require every later in 0..years.size {
    every earlier in 0..later { years[earlier].from <= years[later].from }
  }

  claim are_valid_years(years, columns)
    == ((every year in years { year.is_valid(columns) })
      and are_apart(years)
      and have_no_gap(years))
}

proof fn reading_keeps_offers(
  years: [Year],
  written: [SchoolYear],
  columns: [Column],
  after: Date,
  until: Date,
) {
  require years.size == written.size,
    every index, year in years { year.is_read_from(written[index], columns) }
  decreases years.size
  claim years.count(year => year.offers_step(after, until))
    == written.count(year => year.offers_step(after, until))
  claim every index, column in columns {
    years.count(year => year.offers_top_step(index, after, until))
      == written.count(year => year.offers_top_step(column.name, after, until))
  }

  last = years.size - 1
  if last >= 0 {
    reading_keeps_offers(years[..last], written[..last], columns, after, until)
  }
}

proof fn sorting_keeps_terms(terms: Terms, written: [SchoolYear]) {
  require is_permutation(written, terms.years)
  require every later in 0..written.size {
    every earlier in 0..later { written[earlier].from <= written[later].from }
  }

  claim terms.is_valid()
    == (terms.columns.size > 0
      and has_distinct_names(terms.columns)
      and are_valid_years(written, terms.columns))
  claim every year in written {
    any other in terms.years { identical(year, other) }
  }

  claim every year in terms.years {
    any other in written { identical(year, other) }
  }

  prove every year in written {
    any other in terms.years { identical(year, other) }
  }

  prove every year in terms.years {
    any other in written { identical(year, other) }
  }

  sorted_years_are_valid(written, terms.columns)
  prove are_apart(written) == are_apart(terms.years)
  prove have_no_gap(written) == have_no_gap(terms.years)
}

proof fn reading_keeps_all_offers(years: [Year], written: [SchoolYear], terms: Terms) {
  require is_permutation(written, terms.years), years.size == written.size
  require every index, year in years { year.is_read_from(written[index], terms.columns) }
  claim every after: Date {
    every until: Date {
      years.count(year => year.offers_step(after, until))
          == terms.years.count(year => year.offers_step(after, until))
        and every index, column in terms.columns {
          years.count(year => year.offers_top_step(index, after, until))
            == terms.years.count(year => year.offers_top_step(column.name, after, until))
        }
    }
  } by {
    reading_keeps_offers(years, written, terms.columns, after, until)
  }
}

// The checked years have the dates and calendars of the written ones.
pub proof fn years_match(checked: Agreement, terms: Terms) {
  require checked.is_read_from(terms)
  claim every year in checked.years {
    any written in terms.years {
      written.span() == year.span and written.calendar == year.calendar
    }
  }

  claim every written in terms.years {
    any year in checked.years {
      written.span() == year.span and written.calendar == year.calendar
    }
  }

  claim every one in checked.years {
    every other in checked.years {
      if one.span.from == other.span.from { one == other }
    }
  }
}
