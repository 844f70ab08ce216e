// What the claims on `correct` mean. All of it is said in terms of the case as it's written and the
// statement as it's returned, and none of it runs.
part of back_pay

// With `may_defer`, these are all the reasons for refusing a case.
pub spec fn is_valid(case: Case, today: Date) -> Bool {
  case.agreement.is_valid()
    and case.history.is_valid()
    and case.history.names_only(case.agreement.columns)
    and has_grids(case, today)
    and case.payroll.is_valid(case.history, today)
    and have_clear_years(case.payroll.periods_in_order(), case.agreement.years)
    and retirement.has_distinct_days(case.retirement)
    and have_rates(case.payroll.periods_in_order(), case.retirement)
    and has_no_mistake(case)
}

// The day of the hire, and each day of employment up to today, is in a school year.
pub spec fn has_grids(case: Case, today: Date) -> Bool {
  opaque
  every day: Date {
    if case.history.starts_on(day) or (day <= today and case.history.is_employed(day)) {
      any year in case.agreement.years { year.from <= day <= year.to }
    }
  }
}

// A period that names a year overlaps it. Any other that overlaps a year with a calendar overlaps
// only that one.
pub spec fn have_clear_years(periods: [Period], years: [SchoolYear]) -> Bool {
  opaque
  every period in periods {
    if period.school_year is some(named) {
      any year in years { year.from == named and period.overlaps(year.span()) }
    } else {
      every one in years {
        every other in years {
          if one.calendar is not none
              and period.overlaps(one.span())
              and period.overlaps(other.span()) {
            one.span() == other.span()
          }
        }
      }
    }
  }
}

// The last period's year has a calendar, has no employment before the first period, and has earned
// the deferred pay.
pub spec fn may_defer(case: Case, placements: [Stretch]) -> Bool {
  opaque
  periods = case.payroll.periods_in_order()
  any year in case.agreement.years {
    year.calendar is not none
      and deferral.is_deferred(year.span(), periods, case.payroll.deferred_pay)
      and deferral.is_listed_from_start(year.span(), case.history, periods)
      and cents_due(year, case, placements) >= 0
  }
}

pub spec fn have_rates(periods: [Period], plan: [Rates]) -> Bool {
  opaque
  every period in periods {
    any rates in plan { rates.from <= period.to }
  }
}

// Each day's column, step and salary are on the grid that's in force on that day.
pub spec fn are_on_grid(placements: [Stretch], terms: Terms) -> Bool {
  opaque
  every stretch in placements {
    every day: Date {
      if stretch.from <= day <= stretch.to {
        any year in terms.years {
          year.from <= day <= year.to
            and year.grid_on(day).get(stretch.placement.column) is some(salaries)
            and salaries.get(stretch.placement.step - 1) == stretch.placement.salary
        }
      }
    }
  }
}

// The two have one history and one agreement, apart from any revisions that are dated after `day`.
pub spec fn differ_in_later_revisions(one: Case, other: Case, day: Date) -> Bool {
  identical(one.history, other.history)
    and one.agreement.columns == other.agreement.columns
    and one.agreement.policy == other.agreement.policy
    and one.agreement.years.size == other.agreement.years.size
    and every index, year in one.agreement.years {
      as_of(year, day) == as_of(other.agreement.years[index], day)
    }
}

pub spec fn as_of(year: SchoolYear, day: Date) -> SchoolYear {
  if year.revision is some(revision) and day < revision.from {
    SchoolYear { ..year, revision: none }
  } else {
    year
  }
}

pub spec fn place_alike(ones: [Stretch], others: [Stretch], day: Date) -> Bool {
  opaque
  every one in ones {
    every other in others {
      if one.from <= day <= one.to and other.from <= day <= other.to {
        one.placement == other.placement
      }
    }
  }
}

// The claims on Career say what each of its fields is, for a given agreement and history.
pub spec fn follow_the_rules(placements: [Stretch], case: Case) -> Bool {
  opaque
  any career: Career {
    career.agreement.is_read_from(case.agreement)
      and career.history == case.history
      and timeline.are_proper(placements, career)
  }
}

// Each day's column is the highest that the teacher is entitled to by then, or else the lowest.
pub spec fn are_in_highest_column(placements: [Stretch], case: Case) -> Bool {
  opaque
  every stretch in placements {
    every day: Date {
      if stretch.from <= day <= stretch.to {
        is_highest_column(stretch.placement.column, day, case)
      }
    }
  }
}

pub spec fn is_highest_column(name: Text, day: Date, case: Case) -> Bool {
  opaque
  columns = case.agreement.columns
  any rank, column in columns {
    column.name == name
      and (rank == 0 or is_entitled(column, day, case))
      and every higher in rank + 1..columns.size { not is_entitled(columns[higher], day, case) }
  }
}

// If a column waits, the qualification has to be held at the hire or at the start of a school year.
pub spec fn is_entitled(column: Column, day: Date, case: Case) -> Bool {
  opaque
  any held in case.history.qualifications {
    held.column == column.name
      and held.from <= day
      and (not column.waits_for_new_year
        or (every spell in case.history.employment { held.from <= spell.from })
        or any year in case.agreement.years { held.from <= year.from <= day })
  }
}

// Compares each day's placement with that of every later day in the same column.
pub spec fn keep_freezes(placements: [Stretch], case: Case) -> Bool {
  opaque
  every before in placements {
    every after in placements {
      every early: Date {
        every late: Date {
          if before.from <= early <= before.to
              and after.from <= late <= after.to
              and early <= late
              and before.placement.column == after.placement.column
              and not backdates(case, early, late) {
            is_yearly_rise(before.placement, early, after.placement, late, case)
          }
        }
      }
    }
  }
}

// Says whether earlier teaching, or the step of a year that had already begun, starts to count
// after one day and by another. Only those change the years that are past.
pub spec fn backdates(case: Case, early: Date, late: Date) -> Bool {
  (any credit in case.history.prior_experience {
    credit.counts_from is some(from) and early < from <= late
  })
    or any year in case.agreement.years {
      year.from <= early and year.restored_from is some(from) and early < from <= late
    }
}

// The step rises by at most one for each new year, and each revision that gives the column more
// steps, and by none for a frozen year or its revision. Otherwise it holds still within a year, and
// a step that's been earned is never lost, short of the top.
pub spec fn is_yearly_rise(
  before: Placement,
  early: Date,
  after: Placement,
  late: Date,
  case: Case,
) -> Bool {
  opaque
  years = case.agreement.years
  column = after.column
  after.step
      <= before.step
        + years.count(year => year.offers_step(early, late))
        + years.count(year => year.offers_top_step(column, early, late))
    and every year in years {
      every next in years {
        if year.from <= early <= year.to and next.from <= late <= next.to {
          (if year.from == next.from {
            is_kept_or_lifted(before.step, after.step, column, year, early, late)
          })
            and if time.days_between(year.to, next.from) == 1 {
              is_earned = case.history.calendar_days_employed(year.from, year.to)
                >= case.agreement.policy.days_for_step
              gain = if is_earned and next.offers_step(early, late) { 1 } else { 0 }
              next.grid.get(column) is some(salaries)
                and any at_end in before.step..before.step + 2 {
                  at_start = min(at_end + gain, salaries.size)
                  is_kept_or_lifted(before.step, at_end, column, year, early, late)
                    and is_kept_or_lifted(at_start, after.step, column, next, early, late)
                }
            }
        }
      }
    }
}

// Within a year a step stays the same, unless a revision takes it from the old top to the next.
pub spec fn is_kept_or_lifted(
  before: Int,
  after: Int,
  column: Text,
  year: SchoolYear,
  early: Date,
  late: Date,
) -> Bool {
  after == before
    or (year.offers_top_step(column, early, late)
      and before == agreement.steps_in(year.grid, column)
      and after == before + 1)
}

// Until a promotion, no move or revision gets round a freeze: each step past the first is for a
// year of earlier teaching, or for a year since the hire that isn't frozen.
pub spec fn keep_to_experience(placements: [Stretch], case: Case) -> Bool {
  opaque
  every stretch in placements {
    every day: Date {
      if stretch.from <= day <= stretch.to { is_within_experience(stretch.placement, day, case) }
    }
  }
}

pub spec fn is_within_experience(placement: Placement, day: Date, case: Case) -> Bool {
  opaque
  terms = case.agreement
  case.history.is_promoted(terms.columns, day) or any spell in case.history.employment {
    placement.step
      <= 1
        + case.history.years_credited(terms.policy.max_prior_years, day)
        + terms.years.count(year => year.offers_step(spell.from, day))
  }
}

// There's one line for each period, in order, with that period's dates and pay.
pub spec fn are_lines_for(lines: [Line], periods: [Period], protects_pay: Bool) -> Bool {
  opaque
  lines.size == periods.size
    and every index, line in lines { line.is_for(periods[index], protects_pay) }
}

// What was paid for a period, less any of it that has been recovered.
pub spec fn existing_pay(period: Period) -> Money {
  if period.back_pay_issued < 0 { period.paid + period.back_pay_issued } else { period.paid }
}

// Pay is corrected to just what the grid gives, unless existing pay is more and is protected.
pub spec fn Line.is_for(self, period: Period, protects_pay: Bool) -> Bool {
  existing = existing_pay(period)
  @from == period.from
    and @to == period.to
    and @paid == period.paid
    and @corrected == (if protects_pay and existing > @proper { existing } else { @proper })
    and @paid + @already_issued + @back_pay == @corrected
}

// Outside the settled years, a period's pay by the grid is its usual share.
pub spec fn are_paid_by(lines: [Line], case: Case, placements: [Stretch], today: Date) -> Bool {
  opaque
  periods = case.payroll.periods_in_order()
  lines.size == periods.size and every index, line in lines {
    usual_share.is_for(line.proper, periods[index], case.payroll, placements)
      or any year in case.agreement.years {
        is_settled(year, case, today) and periods[index].has_year(year.span())
      }
  }
}

pub spec fn is_settled(year: SchoolYear, case: Case, today: Date) -> Bool {
  year.calendar is not none
    and school_years.is_settled(
      year.span(),
      case.history,
      case.payroll.periods_in_order(),
      case.payroll.deferred_pay,
      today,
    )
}

// The year is unsettled, and has a period of its own or a day worked. Either gives it a row.
pub spec fn is_provisional(year: SchoolYear, case: Case, today: Date) -> Bool {
  opaque
  periods = case.payroll.periods_in_order()
  year.calendar is some(calendar)
    and not is_settled(year, case, today)
    and ((any period in periods { period.has_year(year.span()) })
      or school_years.days_worked(year.span(), calendar, case.history, periods) > 0)
}

// The reason is the first that applies.
pub spec fn is_true_reason(reason: Unsettled, year: SchoolYear, case: Case, today: Date) -> Bool {
  opaque
  periods = case.payroll.periods_in_order()
  has_own_period = any period in periods { period.has_year(year.span()) }
  match reason {
    :no_own_period => not has_own_period
    :not_ended => has_own_period and today < year.to
    :unlisted_employment => has_own_period
      and year.to <= today
      and not school_years.is_all_listed(year.span(), case.history, periods)
  }
}

pub spec fn cents_earned(year: SchoolYear, case: Case, placements: [Stretch]) -> Int {
  calendar = year.calendar else return 0
  school_years.cents_earned(
    year.span(),
    calendar,
    case.history,
    case.payroll.periods_in_order(),
    placements,
  )
}

pub spec fn cents_due(year: SchoolYear, case: Case, placements: [Stretch]) -> Int {
  cents_earned(year, case, placements) - deferral.cents_deferred(
    year.span(),
    case.payroll.periods_in_order(),
    case.payroll.deferred_pay,
  )
}

// The positions of a year's own periods, and so of their lines.
pub spec fn own(year: SchoolYear, case: Case) -> [Int] {
  school_years.own_positions(year.span(), case.payroll.periods_in_order())
}

pub spec fn add_up_to_dues(lines: [Line], case: Case, placements: [Stretch], today: Date) -> Bool {
  opaque
  lines.size == case.payroll.periods_in_order().size and every year in case.agreement.years {
    if is_settled(year, case, today) {
      own(year, case).sum(index => lines[index].proper.units) == cents_due(year, case, placements)
    }
  }
}

pub spec fn hold_nothing_back(
  lines: [Line],
  case: Case,
  placements: [Stretch],
  today: Date,
) -> Bool {
  opaque
  periods = case.payroll.periods_in_order()
  lines.size == periods.size and every year in case.agreement.years {
    if is_settled(year, case, today) and any period in periods { year.to <= period.to } {
      own(year, case).sum(index => lines[index].proper.units)
        == cents_earned(year, case, placements)
    }
  }
}

// A settled year's corrected pay is its due, or just its existing pay if that's more and is
// protected.
pub spec fn pay_dues_once(lines: [Line], case: Case, placements: [Stretch], today: Date) -> Bool {
  opaque
  periods = case.payroll.periods_in_order()
  lines.size == periods.size and every year in case.agreement.years {
    if is_settled(year, case, today) {
      due = cents_due(year, case, placements)
      existing = own(year, case).sum(index => existing_pay(periods[index]).units)
      own(year, case).sum(index => lines[index].corrected.units)
        == if case.agreement.policy.protects_pay { max(due, existing) } else { due }
    }
  }
}

// src/sharing.stet says which periods are raised or lowered.
pub spec fn share_dues_in_order(
  lines: [Line],
  case: Case,
  placements: [Stretch],
  today: Date,
) -> Bool {
  opaque
  any paychecks: List<Paycheck> {
    have_usual_shares(paychecks, case.payroll.periods_in_order(), case.payroll, placements)
      and every year in case.agreement.years {
        if is_settled(year, case, today) { is_shared(year, lines, paychecks, case, placements) }
      }
  }
}

pub spec fn is_shared(
  year: SchoolYear,
  lines: [Line],
  paychecks: [Paycheck],
  case: Case,
  placements: [Stretch],
) -> Bool {
  opaque
  lines.size == paychecks.size == case.payroll.periods_in_order().size
    and sharing.is_shared(
      cents_due(year, case, placements),
      own(year, case).map(index => lines[index].proper),
      own(year, case).map(index => paychecks[index]),
    )
}

pub spec fn are_paychecks_for(paychecks: [Paycheck], periods: [Period]) -> Bool {
  paychecks.size == periods.size and every index, paycheck in paychecks {
    paycheck.paid == periods[index].paid and paycheck.issued == periods[index].back_pay_issued
  }
}

pub spec fn have_usual_shares(
  paychecks: [Paycheck],
  periods: [Period],
  payroll: Payroll,
  placements: [Stretch],
) -> Bool {
  are_paychecks_for(paychecks, periods) and every index, paycheck in paychecks {
    usual_share.is_for(paycheck.usual_share, periods[index], payroll, placements)
  }
}

pub spec fn are_year_lines_for(
  rows: [YearLine],
  lines: [Line],
  case: Case,
  placements: [Stretch],
  today: Date,
) -> Bool {
  opaque
  (every row in rows {
    any year in case.agreement.years {
      has_row(year, case) and row.is_for(year, lines, case, placements, today)
    }
  })
    and (every year in case.agreement.years {
      if has_row(year, case) {
        any row in rows { row.from == year.from and row.to == year.to }
      }
    })
    and every later in 0..rows.size {
      every earlier in 0..later { rows[earlier].to < rows[later].from }
    }
}

pub spec fn has_row(year: SchoolYear, case: Case) -> Bool {
  year.calendar is not none
    and any period in case.payroll.periods_in_order() { period.overlaps(year.span()) }
}

pub spec fn YearLine.is_for(
  self,
  year: SchoolYear,
  lines: [Line],
  case: Case,
  placements: [Stretch],
  today: Date,
) -> Bool {
  opaque
  periods = case.payroll.periods_in_order()
  @from == year.from
    and @to == year.to
    and year.calendar is some(calendar)
    and @working_days == calendar.count_in(year.span())
    and @days_worked == school_years.days_worked(year.span(), calendar, case.history, periods)
    and @earned.units == cents_earned(year, case, placements)
    and @is_settled == is_settled(year, case, today)
    and (@provisional_because is not none) == is_provisional(year, case, today)
    and (if @provisional_because is some(reason) { is_true_reason(reason, year, case, today) })
    and lines.size == periods.size
    and @paid == own(year, case).sum(index => lines[index].paid)
    and @back_pay == own(year, case).sum(index => lines[index].back_pay)
}

// No period is paid more than it's still owed by its own figures. It's paid less only when the
// earlier ones are owed nothing, and only the last is charged for back pay that wasn't its own.
pub spec fn pay_oldest_debts_first(lines: [Line], periods: [Period], protects_pay: Bool) -> Bool {
  opaque
  lines.size == periods.size and every index, line in lines {
    (line.back_pay <= line.balance(periods[index]) or (protects_pay and line.back_pay == 0))
      and if line.back_pay < line.balance(periods[index]) {
        (line.back_pay >= 0 or index == lines.size - 1)
          and every earlier in 0..index { lines[earlier].back_pay <= 0 }
      }
  }
}

pub spec fn Line.balance(self, period: Period) -> Money {
  @corrected - period.paid - period.back_pay_issued
}

// Nothing is taken back, and no period is corrected to less than its existing pay.
pub spec fn keep_existing_pay(lines: [Line], periods: [Period]) -> Bool {
  opaque
  lines.size == periods.size and every index, line in lines {
    line.back_pay >= 0 and line.corrected >= existing_pay(periods[index])
  }
}

// Back pay never takes all that a period has had past what the grid gives for it.
pub spec fn stay_within_grid(lines: [Line], periods: [Period]) -> Bool {
  opaque
  lines.size == periods.size and every index, line in lines {
    if line.back_pay > 0 {
      periods[index].paid + periods[index].back_pay_issued + line.back_pay <= line.proper
    }
  }
}

// The contributions are the back pay at the latest rates that had begun by the period's last day.
pub spec fn Line.contributes_by(self, plan: [Rates]) -> Bool {
  opaque
  any rates in plan {
    rates.from <= @to
      and (every other in plan { not (rates.from < other.from <= @to) })
      and retirement.is_share(@contributions.employee, @back_pay, rates.employee)
      and retirement.is_share(@contributions.employer, @back_pay, rates.employer)
  }
}

// It may be counted from any day that isn't after the hire.
pub spec fn counts_days_outside(
  count: Int,
  periods: [Period],
  history: History,
  today: Date,
) -> Bool {
  opaque
  any start: Date {
    (every spell in history.employment { start <= spell.from })
      and count == range_list(time.epoch_day(start), time.epoch_day(today) + 1)
        .count(day => history.works_on(day) and not payroll.has_day(periods, day))
  }
}
