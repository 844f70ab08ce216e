// Lemmas that carry what's proved of the parts over to the case and its statement.
part of back_pay

proof fn placements_are_on_grid(career: Career, terms: Terms, placements: [Stretch]) {
  require career.agreement.is_read_from(terms), timeline.are_proper(placements, career)
  claim are_on_grid(placements, terms)

  prove every stretch in placements {
    every day: Date {
      if stretch.from <= day <= stretch.to {
        any year in terms.years {
          year.from <= day <= year.to
            and year.grid_on(day).get(stretch.placement.column) is some(salaries)
            and salaries.get(stretch.placement.step - 1) == stretch.placement.salary
        }
      }
    }
  } by {
    placement_is_on_grid(career, terms, stretch.placement, day)
  }
}

proof fn placement_is_on_grid(career: Career, terms: Terms, placement: Placement, day: Date) {
  require career.agreement.is_read_from(terms), career.is_proper(placement, day)
  claim any year in terms.years {
    year.from <= day <= year.to
      and year.grid_on(day).get(placement.column) is some(salaries)
      and salaries.get(placement.step - 1) == placement.salary
  }
}

spec fn is_career_of(career: Career, case: Case) -> Bool {
  career.agreement.is_read_from(case.agreement)
    and career.agreement.offers_steps_of(case.agreement)
    and career.history == case.history
}

proof fn placements_keep_freezes(career: Career, case: Case, placements: [Stretch]) {
  require is_career_of(career, case), timeline.are_proper(placements, career)
  claim keep_freezes(placements, case)
  claim keep_to_experience(placements, case)

  prove every before in placements {
    every after in placements {
      every early: Date {
        every late: Date {
          if before.from <= early <= before.to
              and after.from <= late <= after.to
              and early <= late
              and before.placement.column == after.placement.column
              and not backdates(case, early, late) {
            is_yearly_rise(before.placement, early, after.placement, late, case)
          }
        }
      }
    }
  } by {
    rise_is_yearly(career, case, before.placement, early, after.placement, late)
  }

  prove every stretch in placements {
    every day: Date {
      if stretch.from <= day <= stretch.to { is_within_experience(stretch.placement, day, case) }
    }
  } by {
    step_is_within_experience(career, case, stretch.placement, day)
  }
}

// The position of the school year that a day is in.
spec fn year_index(career: Career, day: Date) -> Int {
  career.agreement.years.find_where(year => year.span.covers(day)) else -1
}

proof fn proper_in_own_year(career: Career, placement: Placement, day: Date) {
  require career.is_proper(placement, day)

  spec index = year_index(career, day)
  spec years = career.agreement.years
  claim career.first_year <= index < years.size
  claim years[index].span.covers(day)
    and career.is_at(placement, career.place_in(index, day), places.in_force(years[index], day))
  claim every other, year in years {
    if year.span.covers(day) { other == index }
  }
}

proof fn nothing_backdated(career: Career, case: Case, early: Date, late: Date, last: Int) {
  require is_career_of(career, case), early <= late, not backdates(case, early, late)
  require 0 <= last < career.agreement.years.size, career.agreement.years[last].span.from <= early
  claim career.counts_the_same(early, late, last)

  prove every index in 0..last + 1 {
    places.is_open(career.agreement.years[index], early)
      == places.is_open(career.agreement.years[index], late)
  } by {
    year = career.agreement.years[index]
    prove any written in case.agreement.years { year.is_read_from(written, case.agreement.columns) }
  }
}

proof fn lift_is_as_written(
  place: Place,
  year: Year,
  written: SchoolYear,
  columns: [Column],
  early: Date,
  late: Date,
) {
  require year.is_read_from(written, columns), 0 <= place.column < columns.size

  spec name = columns[place.column].name
  spec end = past_revision(place, year, early, late)
  claim is_kept_or_lifted(place.step, end.step, name, written, early, late)
  claim written.grid.get(name) is some(salaries)
    and salaries.size == places.top_step(year.grid, place.column)
}

proof fn rise_is_yearly(
  career: Career,
  case: Case,
  before: Placement,
  early: Date,
  after: Placement,
  late: Date,
) {
  require is_career_of(career, case), career.is_proper(before, early), career.is_proper(after, late)
  require early <= late, before.column == after.column, not backdates(case, early, late)
  claim is_yearly_rise(before, early, after, late, case)

  years = career.agreement.years
  first = year_index(career, early)
  last = year_index(career, late)
  proper_in_own_year(career, before, early)
  proper_in_own_year(career, after, late)
  prove first <= last
  nothing_backdated(career, case, early, late, first)
  steps_come_yearly(career, first, last, early, late)
  column = career.place_in(first, early).column
  prove career.place_in(last, late).column == column
  prove years[..last + 1].count(year => year.offers_step(early, late))
    <= years.count(year => year.offers_step(early, late))
  prove years[..last + 1].count(year => year.offers_top_step(column, early, late))
    <= years.count(year => year.offers_top_step(column, early, late))
  prove after.step
    <= before.step
      + case.agreement.years.count(year => year.offers_step(early, late))
      + case.agreement.years.count(year => year.offers_top_step(after.column, early, late))
  prove every year in case.agreement.years {
    if year.from <= early <= year.to { years[first].is_read_from(year, case.agreement.columns) }
  }

  prove every year in case.agreement.years {
    if year.from <= late <= year.to { years[last].is_read_from(year, case.agreement.columns) }
  }

  prove if years[first].span.from == years[last].span.from { first == last }
  prove if time.days_between(years[first].span.to, years[last].span.from) == 1 {
    last == first + 1
  } by {
    prove if first + 1 < last {
      years[first].span.to
        < years[first + 1].span.from
        <= years[first + 1].span.to
        < years[last].span.from
    }
  }

  prove if last == first + 1 {
    career.gain_in(last, late)
      == if career.history.calendar_days_employed(years[first].span.from, years[first].span.to)
            >= case.agreement.policy.days_for_step
          and years[last].offers_step(early, late) {
            1
          } else {
            0
          }
  }

  columns = case.agreement.columns
  at_end = past_revision(career.place_in(first, early), years[first], early, late)
  at_start = places.carried(at_end, years[last].grid, career.gain_in(last, late))
  prove every year in case.agreement.years {
    if year.from <= early <= year.to {
      is_kept_or_lifted(before.step, at_end.step, after.column, year, early, late)
    }
  } by {
    if year.from <= early <= year.to {
      lift_is_as_written(career.place_in(first, early), years[first], year, columns, early, late)
    }
  }

  prove every next in case.agreement.years {
    if last == first + 1 and next.from <= late <= next.to {
      is_kept_or_lifted(at_start.step, after.step, after.column, next, early, late)
        and next.grid.get(after.column) is some(salaries)
        and at_start.step == min(at_end.step + career.gain_in(last, late), salaries.size)
    }
  } by {
    if next.from <= late <= next.to {
      lift_is_as_written(at_start, years[last], next, columns, early, late)
    }
  }
}

proof fn step_is_within_experience(career: Career, case: Case, placement: Placement, day: Date) {
  require is_career_of(career, case), career.is_proper(placement, day)
  claim is_within_experience(placement, day, case)

  if case.history.is_promoted(case.agreement.columns, day) { return }
  years = career.agreement.years
  index = year_index(career, day)
  steps_keep_to_experience(career, index, day)
  prove years[..index + 1].count(year => year.offers_step(career.hired, day))
    <= years.count(year => year.offers_step(career.hired, day))
}

proof fn placements_are_in_highest_column(career: Career, case: Case, placements: [Stretch]) {
  require is_career_of(career, case), timeline.are_proper(placements, career)
  claim are_in_highest_column(placements, case)

  prove every stretch in placements {
    every day: Date {
      if stretch.from <= day <= stretch.to {
        is_highest_column(stretch.placement.column, day, case)
      }
    }
  } by {
    placement_is_in_highest_column(career, case, stretch.placement, day)
  }
}

proof fn placement_is_in_highest_column(
  career: Career,
  case: Case,
  placement: Placement,
  day: Date,
) {
  require is_career_of(career, case), career.is_proper(placement, day)
  claim is_highest_column(placement.column, day, case)

  // The placement is the career's place in the day's own year, whose column is the highest.
  proper_in_own_year(career, placement, day)
  column_is_highest(career, year_index(career, day), day)
  prove every column in case.agreement.columns {
    career.is_entitled(column, day) == is_entitled(column, day, case)
  } by {
    entitlement_is_as_written(career, case, column, day)
  }
}

proof fn entitlement_is_as_written(career: Career, case: Case, column: Column, day: Date) {
  require is_career_of(career, case)
  claim career.is_entitled(column, day) == is_entitled(column, day, case)

  prove every year in career.agreement.years {
    any written in case.agreement.years { written.from == year.span.from }
  }
}

proof fn grids_are_as_written(checked: Agreement, case: Case, today: Date) {
  require checked.is_read_from(case.agreement)
  claim checked.columns == case.agreement.columns
  claim has_grids(case, today)
    == ((every day: Date {
      if case.history.starts_on(day) { checked.has_year(day) }
    })
      and every day: Date {
        if day <= today and case.history.is_employed(day) { checked.has_year(day) }
      })
}

// The days of employment that the periods don't account for are those outside them.
proof fn other_days_are_outside(periods: [Period], history: History, hired: Date, today: Date) {
  require payroll.are_in_order(periods, today), history.starts_on(hired)

  spec inside = periods.sum(period => history.calendar_days_employed(period.from, period.to))
  claim counts_days_outside(
    history.calendar_days_employed(hired, today) - inside,
    periods,
    history,
    today,
  )

  // These steps keep the search short.
  days = range_list(time.epoch_day(hired), time.epoch_day(today) + 1)
  payroll.periods_add_up_to_days(periods, history, time.epoch_day(hired), today)
  prove days.count(day => history.works_on(day))
    == days.count(day => history.works_on(day) and payroll.has_day(periods, day))
      + days.count(day => history.works_on(day) and not payroll.has_day(periods, day))
}

proof fn years_are_as_written(career: Career, case: Case, placements: [Stretch]) {
  require career.agreement.is_read_from(case.agreement)

  spec periods = case.payroll.periods_in_order()
  spec years = career.agreement.years
  spec deferred_pay = case.payroll.deferred_pay
  claim have_clear_years(periods, case.agreement.years)
    == every period in periods { period.has_clear_year(years) }
  claim if have_clear_years(periods, case.agreement.years) {
    (deferred_pay is none or may_defer(case, placements))
      == deferral.is_allowed(years, case.history, periods, placements, deferred_pay)
  }

  agreement.years_match(career.agreement, case.agreement)
}

// `school_years.are_reckoned`, for the years as they're written.
spec fn are_reckonings_of(
  reckonings: [Reckoning],
  case: Case,
  placements: [Stretch],
  today: Date,
) -> Bool {
  (every found in reckonings {
    any year in case.agreement.years {
      has_row(year, case) and is_reckoning_of(found, year, case, placements, today)
    }
  })
    and (every year in case.agreement.years {
      if has_row(year, case) {
        any found in reckonings { is_reckoning_of(found, year, case, placements, today) }
      }
    })
    and every later in 0..reckonings.size {
      every earlier in 0..later { reckonings[earlier].span.to < reckonings[later].span.from }
    }
}

spec fn is_reckoning_of(
  found: Reckoning,
  year: SchoolYear,
  case: Case,
  placements: [Stretch],
  today: Date,
) -> Bool {
  found.span == year.span()
    and year.calendar is some(calendar)
    and found.is_right(
      calendar,
      case.history,
      case.payroll.periods_in_order(),
      placements,
      case.payroll.deferred_pay,
      today,
    )
}

proof fn reckonings_are_as_written(
  reckonings: [Reckoning],
  career: Career,
  case: Case,
  placements: [Stretch],
  today: Date,
) {
  require career.agreement.is_read_from(case.agreement)
  require school_years.are_reckoned(
    reckonings,
    career.agreement.years,
    case.history,
    case.payroll.periods_in_order(),
    placements,
    case.payroll.deferred_pay,
    today,
  )
  claim are_reckonings_of(reckonings, case, placements, today)

  agreement.years_match(career.agreement, case.agreement)
}

proof fn lines_are_paid(
  lines: [Line],
  by_grid: [Amount],
  paychecks: List<Paycheck>,
  reckonings: [Reckoning],
  case: Case,
  placements: [Stretch],
  today: Date,
) {
  require are_reckonings_of(reckonings, case, placements, today)
  require have_usual_shares(paychecks, case.payroll.periods_in_order(), case.payroll, placements)
  require lines.size == by_grid.size == paychecks.size
  require every index, line in lines { line.proper == by_grid[index] }
  require every year in reckonings { year.is_shared(by_grid, paychecks) }
  require every index, pay in by_grid {
    pay == paychecks[index].usual_share
      or any year in reckonings { year.due is not none and year.own.has(index) }
  }

  claim are_paid_by(lines, case, placements, today)
  claim share_dues_in_order(lines, case, placements, today)
  claim every year in case.agreement.years {
    if is_settled(year, case, today) { is_shared(year, lines, paychecks, case, placements) }
  }

  prove every year in case.agreement.years {
    if is_settled(year, case, today) { is_shared(year, lines, paychecks, case, placements) }
  } by {
    prove own(year, case).map(index => lines[index].proper)
      == own(year, case).map(index => by_grid[index])
  }
}

proof fn dues_are_paid_once(
  lines: [Line],
  paychecks: [Paycheck],
  case: Case,
  placements: [Stretch],
  today: Date,
) {
  require every year in case.agreement.years {
    if is_settled(year, case, today) { is_shared(year, lines, paychecks, case, placements) }
  }

  require has_no_mistake(case), are_paychecks_for(paychecks, case.payroll.periods_in_order())
  require are_lines_for(lines, case.payroll.periods_in_order(), case.agreement.policy.protects_pay)
  claim add_up_to_dues(lines, case, placements, today)
  claim pay_dues_once(lines, case, placements, today)

  periods = case.payroll.periods_in_order()
  prove every year in case.agreement.years {
    if is_settled(year, case, today) {
      own(year, case).sum(index => lines[index].corrected.units)
        == if case.agreement.policy.protects_pay {
          max(
            cents_due(year, case, placements),
            own(year, case).sum(index => existing_pay(periods[index]).units),
          )
        } else {
          cents_due(year, case, placements)
        }
    }
  } by {
    due_is_paid_once(
      cents_due(year, case, placements),
      own(year, case),
      lines,
      paychecks,
      periods,
      case.agreement.policy.protects_pay,
    )
  }
}

proof fn ended_years_defer_nothing(lines: [Line], case: Case, placements: [Stretch], today: Date) {
  require has_no_mistake(case), payroll.are_in_order(case.payroll.periods_in_order(), today)
  require add_up_to_dues(lines, case, placements, today)
  claim hold_nothing_back(lines, case, placements, today)
}

// A year's periods are all raised or all lowered, so protection keeps all their pay or none.
proof fn due_is_paid_once(
  due: Int,
  positions: [Int],
  lines: [Line],
  paychecks: [Paycheck],
  periods: [Period],
  protects_pay: Bool,
) {
  require are_paychecks_for(paychecks, periods), are_lines_for(lines, periods, protects_pay)
  require every index in positions { 0 <= index < periods.size }
  require lines.size == periods.size
  require if protects_pay {
    every period in periods { existing_pay(period) >= 0 }
  }

  require sharing.is_shared(
    due,
    positions.map(index => lines[index].proper),
    positions.map(index => paychecks[index]),
  )

  spec existing = positions.sum(index => existing_pay(periods[index]).units)
  claim positions.sum(index => lines[index].corrected.units)
    == if protects_pay { max(due, existing) } else { due }

  starts = positions.map(index => paychecks[index]).sum(paycheck => sharing.start(paycheck)).units

  if protects_pay and due < starts {
    prove every index in positions {
      lines[index].corrected.units == existing_pay(periods[index]).units
    }
  }
}

spec fn shows(row: YearLine, year: Reckoning, lines: [Line], today: Date) -> Bool {
  row.from == year.span.from
    and row.to == year.span.to
    and row.working_days == year.earnings.working_days
    and row.days_worked == year.earnings.days_worked
    and row.earned == year.earnings.earned
    and row.is_settled == (year.due is not none)
    and row.provisional_because == year.provisional_because(today)
    and if every index in year.own { index < lines.size } {
      row.paid == year.own.sum(index => lines[index].paid)
        and row.back_pay == year.own.sum(index => lines[index].back_pay)
    }
}

proof fn reason_is_right(
  found: Reckoning,
  year: SchoolYear,
  case: Case,
  placements: [Stretch],
  today: Date,
) {
  require is_reckoning_of(found, year, case, placements, today)
  claim (found.provisional_because(today) is not none) == is_provisional(year, case, today)
  claim if found.provisional_because(today) is some(reason) {
    is_true_reason(reason, year, case, today)
  }

  prove (found.own.size > 0)
    == any period in case.payroll.periods_in_order() { period.has_year(year.span()) }
}

proof fn provisional_year_has_row(year: SchoolYear, case: Case, today: Date) {
  claim if is_provisional(year, case, today) { has_row(year, case) }
}

proof fn year_lines_are_right(
  rows: [YearLine],
  reckonings: [Reckoning],
  lines: [Line],
  case: Case,
  placements: [Stretch],
  today: Date,
) {
  require are_reckonings_of(reckonings, case, placements, today)
  require lines.size == case.payroll.periods_in_order().size
  require rows.size == reckonings.size
    and every index, row in rows { shows(row, reckonings[index], lines, today) }
  claim are_year_lines_for(rows, lines, case, placements, today)
  claim (any row in rows { row.provisional_because is not none })
    == any year in case.agreement.years { is_provisional(year, case, today) }

  prove every found in reckonings {
    every year in case.agreement.years {
      if is_reckoning_of(found, year, case, placements, today) {
        (found.provisional_because(today) is not none) == is_provisional(year, case, today)
          and if found.provisional_because(today) is some(reason) {
            is_true_reason(reason, year, case, today)
          }
      }
    }
  } by {
    reason_is_right(found, year, case, placements, today)
  }

  prove every year in case.agreement.years {
    if is_provisional(year, case, today) { has_row(year, case) }
  } by {
    provisional_year_has_row(year, case, today)
  }
}

proof fn year_is_read_alike(
  one: Year,
  other: Year,
  written: SchoolYear,
  other_written: SchoolYear,
  columns: [Column],
  day: Date,
) {
  require one.is_read_from(written, columns), other.is_read_from(other_written, columns)
  require as_of(written, day) == as_of(other_written, day)
  claim years_agree_until(one, other, day)
}

proof fn years_are_read_alike(
  one: Agreement,
  other: Agreement,
  case: Case,
  other_case: Case,
  day: Date,
) {
  require one.is_read_from(case.agreement), other.is_read_from(other_case.agreement)
  require differ_in_later_revisions(case, other_case, day)
  claim has_years_of(one, other, day)

  columns = case.agreement.columns
  prove every wanted in other.years {
    any year in one.years { years_agree_until(year, wanted, day) }
  } by {
    written_years = other_case.agreement.years
    if written_years.find_where(written => wanted.is_read_from(written, columns)) is some(at)
        and one.years.first_where(year => year.is_read_from(case.agreement.years[at], columns))
          is some(year) {
      year_is_read_alike(year, wanted, case.agreement.years[at], written_years[at], columns, day)
    }
  }
}

proof fn placement_is_alike(
  one: Career,
  other: Career,
  placement: Placement,
  other_placement: Placement,
  day: Date,
) {
  require one.agrees_until(other, day),
    one.is_proper(placement, day),
    other.is_proper(other_placement, day)
  claim placement == other_placement

  proper_in_own_year(one, placement, day)
  proper_in_own_year(other, other_placement, day)
  places_are_alike(one, other, year_index(one, day), year_index(other, day), day)
}

proof fn careers_place_alike(
  one: Career,
  other: Career,
  case: Case,
  other_case: Case,
  ones: [Stretch],
  others: [Stretch],
  day: Date,
) {
  require differ_in_later_revisions(case, other_case, day)
  require one.agreement.is_read_from(case.agreement),
    one.history == case.history,
    timeline.are_proper(ones, one)
  require other.agreement.is_read_from(other_case.agreement),
    other.history == other_case.history,
    timeline.are_proper(others, other)
  claim place_alike(ones, others, day)

  years_are_read_alike(one.agreement, other.agreement, case, other_case, day)
  years_are_read_alike(other.agreement, one.agreement, other_case, case, day)
  prove one.agrees_until(other, day)
  prove every stretch in ones {
    every other_stretch in others {
      if stretch.from <= day <= stretch.to and other_stretch.from <= day <= other_stretch.to {
        stretch.placement == other_stretch.placement
      }
    }
  } by {
    placement_is_alike(one, other, stretch.placement, other_stretch.placement, day)
  }
}

proof fn placements_are_alike(
  case: Case,
  other_case: Case,
  ones: [Stretch],
  others: [Stretch],
  day: Date,
) {
  require differ_in_later_revisions(case, other_case, day)
  require follow_the_rules(ones, case), follow_the_rules(others, other_case)
  claim place_alike(ones, others, day)

  prove every one: Career {
    every other: Career {
      if one.agreement.is_read_from(case.agreement)
          and one.history == case.history
          and timeline.are_proper(ones, one)
          and other.agreement.is_read_from(other_case.agreement)
          and other.history == other_case.history
          and timeline.are_proper(others, other) {
        place_alike(ones, others, day)
      }
    }
  } by {
    careers_place_alike(one, other, case, other_case, ones, others, day)
  }
}
