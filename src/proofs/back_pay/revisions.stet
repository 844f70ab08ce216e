// Lemmas that show that a revision changes no placement before its date.
part of back_pay

proof fn placements_are_alike(
  case: Case,
  other_case: Case,
  ones: [Stretch],
  others: [Stretch],
  day: Date,
) {
  require differ_in_later_revisions(case, other_case, day)
  require follow_the_rules(ones, case), follow_the_rules(others, other_case)
  claim place_alike(ones, others, day)

  prove every one: Career {
    every other: Career {
      if one.agreement.is_read_from(case.agreement)
          and one.history == case.history
          and timeline.are_proper(ones, one)
          and other.agreement.is_read_from(other_case.agreement)
          and other.history == other_case.history
          and timeline.are_proper(others, other) {
        place_alike(ones, others, day)
      }
    }
  } by {
    careers_place_alike(one, other, case, other_case, ones, others, day)
  }
}

proof fn careers_place_alike(
  one: Career,
  other: Career,
  case: Case,
  other_case: Case,
  ones: [Stretch],
  others: [Stretch],
  day: Date,
) {
  require differ_in_later_revisions(case, other_case, day)
  require one.agreement.is_read_from(case.agreement),
    one.history == case.history,
    timeline.are_proper(ones, one)
  require other.agreement.is_read_from(other_case.agreement),
    other.history == other_case.history,
    timeline.are_proper(others, other)
  claim place_alike(ones, others, day)

  years_are_read_alike(one.agreement, other.agreement, case, other_case, day)
  years_are_read_alike(other.agreement, one.agreement, other_case, case, day)
  prove one.agrees_until(other, day)
  prove every stretch in ones {
    every other_stretch in others {
      if stretch.from <= day <= stretch.to and other_stretch.from <= day <= other_stretch.to {
        stretch.placement == other_stretch.placement
      }
    }
  } by {
    placement_is_alike(one, other, stretch.placement, other_stretch.placement, day)
  }
}

proof fn placement_is_alike(
  one: Career,
  other: Career,
  placement: Placement,
  other_placement: Placement,
  day: Date,
) {
  require one.agrees_until(other, day),
    one.is_proper(placement, day),
    other.is_proper(other_placement, day)
  claim placement == other_placement

  proper_in_own_year(one, placement, day)
  proper_in_own_year(other, other_placement, day)
  places_are_alike(one, other, year_index(one, day), year_index(other, day), day)
}

proof fn years_are_read_alike(
  one: Agreement,
  other: Agreement,
  case: Case,
  other_case: Case,
  day: Date,
) {
  require one.is_read_from(case.agreement), other.is_read_from(other_case.agreement)
  require differ_in_later_revisions(case, other_case, day)
  claim has_years_of(one, other, day)

  columns = case.agreement.columns
  prove every wanted in other.years {
    any year in one.years { years_agree_until(year, wanted, day) }
  } by {
    written_years = other_case.agreement.years
    if written_years.find_where(written => wanted.is_read_from(written, columns)) is some(at)
        and one.years.first_where(year => year.is_read_from(case.agreement.years[at], columns))
          is some(year) {
      year_is_read_alike(year, wanted, case.agreement.years[at], written_years[at], columns, day)
    }
  }
}

proof fn year_is_read_alike(
  one: Year,
  other: Year,
  written: SchoolYear,
  other_written: SchoolYear,
  columns: [Column],
  day: Date,
) {
  require one.is_read_from(written, columns), other.is_read_from(other_written, columns)
  require as_of(written, day) == as_of(other_written, day)
  claim years_agree_until(one, other, day)
}
