// The library's front door. `correct` takes a whole case, and returns its statement.
//
// The files in promises/ say what the claims on `correct` mean, in terms of the case as it's
// written and the statement as it's returned. None of that runs. Each has its lemmas in
// proofs/back_pay/.
part promises/refusals, promises/placements, promises/revisions, promises/pay, promises/years
part proofs/back_pay/refusals, proofs/back_pay/placements, proofs/back_pay/revisions
part proofs/back_pay/pay, proofs/back_pay/years

import json { Json }
import time { Date }
import ./agreement { Agreement, Column, SchoolYear, Terms, Year }
import ./career {
  Career, Placement, column_is_highest, has_years_of, past_revision, places_are_alike,
  years_agree_until, steps_come_yearly, steps_keep_to_experience,
}
import ./deferral
import ./history { History }
import ./mistakes { has_no_mistake }
import ./money { Amount, Money }
import ./netting { Account, corrected_pay }
import ./payroll { Payroll, Period }
import ./places { Place }
import ./retirement { Contributions, Rates }
import ./school_years { Reckoning, Unsettled }
import ./sharing { Paycheck }
import ./spans { Span }
import ./timeline { Stretch }
import ./usual_share

pub data Case { agreement: Terms, retirement: List<Rates>, history: History, payroll: Payroll }

pub Case is Json

pub data Statement {
  as_of: Date,
  today: Today?,  // none if the teacher isn't employed today
  placements: List<Stretch>,
  periods: List<Line>,
  years: List<YearLine> = [],  // those that have a calendar and overlap a period
  // The sum of the periods' back pay, before contributions. Below 0 it's to be recovered.
  back_pay: Money,
  contributions: Contributions,
  // Issued back pay beyond all that was owed, which pay protection lets the teacher keep.
  excess_kept: Money,
  // Days of employment before the first pay period or after the last, which have no back pay here.
  days_outside_periods: Int,
  // Whether any of `years` is provisional, so that the back pay can change when it's settled.
  is_provisional: Bool = false,
}

pub Statement is Json { writes_null = true }

pub data Today {
  placement: Placement,
  // The full-time annual salary to pay. It's above the grid's if existing pay is protected.
  salary: Amount,
}

// One pay period's part of a statement. Its back pay is `corrected - paid - already_issued`.
pub data Line {
  from: Date,
  to: Date,
  proper: Amount,     // by the grid
  corrected: Amount,  // after any pay protection
  paid: Amount,
  already_issued: Money,  // the issued back pay that counts against this period
  back_pay: Money,
  contributions: Contributions,
}

// One school year's part of a statement.
pub data YearLine {
  from: Date,
  to: Date,
  working_days: Int,
  days_worked: Int,  // in any listed period
  earned: Amount,
  is_settled: Bool,  // whether its periods are paid by what it earned
  paid: Money,       // in its own periods
  back_pay: Money,   // for its own periods
  // none if it's settled, or has neither a period of its own nor a day worked
  provisional_because: Unsettled? = none,
}

pub YearLine is Json { skip provisional_because }

// Replays a teacher's placements up to `today`, and works out what they're owed.
pub fn correct(case: Case, today: Date) -> Statement {
  spec protects = case.agreement.policy.protects_pay
  spec periods_in_order = case.payroll.periods_in_order()

  // A valid case is never refused, and no other gets a statement. Whether deferred pay was earned
  // depends on the placements, which are those that a statement lists.
  spec replayed = timeline.replay(Career.new(Agreement.new(case.agreement), case.history), today)
  claim succeeds
    == (is_valid(case, today) and (case.payroll.deferred_pay is none or may_defer(case, replayed)))
  claim if succeeds { result.placements == replayed }

  // Each day of employment so far has exactly one placement, and no other day has any.
  claim if succeeds {
    every day: Date {
      timeline.covering(result.placements, day)
        == if day <= today and case.history.is_employed(day) { 1 } else { 0 }
    }
  }

  // No stretch is empty, so the claims on their days leave none out.
  claim if succeeds {
    every stretch in result.placements { stretch.from <= stretch.to }
  }

  // A day's placement is on the grid that the case puts in force on that day.
  claim if succeeds { are_on_grid(result.placements, case.agreement) }

  // It's just where the rules put it.
  claim if succeeds { follow_the_rules(result.placements, case) }
  claim if succeeds { are_in_highest_column(result.placements, case) }

  // A frozen year gives no step unless it's restored, whatever the columns' rules are.
  claim if succeeds { keep_freezes(result.placements, case) }
  claim if succeeds { keep_to_experience(result.placements, case) }

  // Today's placement is the one in `placements`, and it's paid by the grid unless that's a cut.
  claim if succeeds {
    result.as_of == today and (result.today is not none) == case.history.is_employed(today)
  }

  claim if succeeds and result.today is some(now) {
    every stretch in result.placements {
      if stretch.from <= today <= stretch.to { stretch.placement == now.placement }
    }
  }

  claim if succeeds and result.today is some(now) {
    now.salary
      == if protects {
        max(now.placement.salary, case.payroll.current_salary)
      } else {
        now.placement.salary
      }
  }

  // Each pay period has its own line, and its own part of the back pay.
  claim if succeeds { are_lines_for(result.periods, periods_in_order, protects) }
  claim if succeeds {
    pay_oldest_debts_first(result.periods, periods_in_order, protects)
  }

  claim if succeeds { result.back_pay == result.periods.sum(line => line.back_pay) }

  // A day of employment that has no period is counted, so none is left out unnoticed.
  claim if succeeds {
    counts_days_outside(result.days_outside_periods, periods_in_order, case.history, today)
  }

  // By the grid, it pays for just the days that were worked in it, at each one's salary and load,
  // unless its year is settled.
  claim if succeeds { timeline.have_loads_of(result.placements, case.history) }
  claim if succeeds { are_paid_by(result.periods, case, result.placements, today) }

  // A settled year's pay by the grid adds up to what was earned, less any deferred pay.
  claim if succeeds {
    add_up_to_dues(result.periods, case, result.placements, today)
  }

  claim if succeeds {
    share_dues_in_order(result.periods, case, result.placements, today)
  }

  // Once the periods reach a settled year's end, it pays all that was earned.
  claim if succeeds {
    hold_nothing_back(result.periods, case, result.placements, today)
  }

  // Nobody gets a settled year's due and keeps its large paychecks on top.
  claim if succeeds {
    pay_dues_once(result.periods, case, result.placements, today)
  }

  // Each year that has a calendar and overlaps a period has one row, with its own figures.
  claim if succeeds {
    are_year_lines_for(result.years, result.periods, case, result.placements, today)
  }

  // A figure that rests on an unsettled year never reads as final, and no other is provisional.
  claim if succeeds {
    result.is_provisional == any year in case.agreement.years { is_provisional(year, case, today) }
  }

  // All the back pay that was issued is subtracted.
  claim if succeeds {
    result.back_pay - result.excess_kept
      == result.periods.sum(line => line.corrected)
        - case.payroll.periods.sum(period => period.paid + period.back_pay_issued)
        - case.payroll.lump_sums_issued
  }

  claim if succeeds and result.excess_kept != 0 {
    protects and result.excess_kept > 0 and result.back_pay == 0
  }

  // Nobody is paid twice, whatever the policy.
  claim if succeeds { stay_within_grid(result.periods, periods_in_order) }

  // Protected pay is never lowered, in any period or today.
  claim if succeeds and protects { keep_existing_pay(result.periods, periods_in_order) }

  claim if succeeds and protects and result.today is some(now) {
    now.salary >= case.payroll.current_salary
  }

  // Contributions follow each period's back pay, at that period's one set of rates.
  claim if succeeds {
    every line in result.periods { line.contributes_by(case.retirement) }
  }

  claim if succeeds {
    result.contributions.employee == result.periods.sum(line => line.contributions.employee)
      and result.contributions.employer == result.periods.sum(line => line.contributions.employer)
  }

  checked = Agreement.new(case.agreement)
  proof grids_are_as_written(checked, case, today)
  career = Career.new(checked, case.history)
  placements = timeline.replay(career, today)

  // This keeps the first claim's proof short.
  prove every day: Date {
    timeline.covering(placements, day)
      == if day <= today and case.history.is_employed(day) { 1 } else { 0 }
  }

  proof placements_are_on_grid(career, case.agreement, placements)
  proof placements_are_in_highest_column(career, case, placements)
  proof placements_keep_freezes(career, case, placements)
  proof years_are_as_written(career, case, placements)
  periods = case.payroll.checked_periods(case.history, today)
  payroll.check_years(periods, career.agreement.years)
  retirement.check_plan(case.retirement)

  protects_pay = case.agreement.policy.protects_pay
  years = school_years.reckon(career, periods, placements, case.payroll.deferred_pay, today)
  proof reckonings_are_as_written(years, career, case, placements, today)
  paychecks = paychecks_for(periods, case.payroll, placements)
  by_grid = school_years.pay_by_grid(paychecks, years)
  (lines, excess_kept) = period_lines(case, periods, by_grid)
  proof lines_are_paid(lines, by_grid, paychecks, years, case, placements, today)

  // This comes last, so that any other fault is named first. A wrong date often causes both.
  mistakes.check(case, career.agreement, periods)
  proof dues_are_paid_once(lines, paychecks, case, placements, today)
  proof ended_years_defer_nothing(lines, case, placements, today)

  year_lines = years.map(year => year_line(year, lines, today))
  proof year_lines_are_right(year_lines, years, lines, case, placements, today)
  Statement {
    as_of: today,
    today: career.placement_on(today).map(placement => Today {
      placement,
      salary: corrected_pay(placement.salary, case.payroll.current_salary, protects_pay),
    }),
    placements,
    periods: lines,
    years: year_lines,
    back_pay: lines.sum(line => line.back_pay),
    contributions: Contributions {
      employee: lines.sum(line => line.contributions.employee),
      employer: lines.sum(line => line.contributions.employer),
    },
    excess_kept,
    days_outside_periods: days_outside(periods, career, today),
    is_provisional: year_lines.any(line => line.provisional_because is not none),
  }
}

// A revision changes no placement before its date, whether it's added, altered or taken away.
pub proof fn revisions_leave_earlier_days_alone(one: Case, other: Case, today: Date, day: Date) {
  require differ_in_later_revisions(one, other, day)
  claim if correct(one, today) succeeds and correct(other, today) succeeds {
    place_alike(correct(one, today).placements, correct(other, today).placements, day)
  } by {
    placements_are_alike(
      one,
      other,
      correct(one, today).placements,
      correct(other, today).placements,
      day,
    )
  }
}

fn days_outside(periods: [Period], career: Career, today: Date) -> Int {
  proved require payroll.are_in_order(periods, today)
  claim counts_days_outside(result, periods, career.history, today)

  history = career.history
  proof other_days_are_outside(periods, history, career.hired, today)
  history.days_employed(Span { from: career.hired, to: today })
    - periods.sum(period => history.days_employed(period.span()))
}

fn paychecks_for(periods: [Period], payroll: Payroll, placements: [Stretch]) -> List<Paycheck> {
  claim have_usual_shares(result, periods, payroll, placements)

  periods.map(period => Paycheck {
    usual_share: usual_share.for_period(period, payroll, placements),
    paid: period.paid,
    issued: period.back_pay_issued,
  })
}

// Returns a line for each period, and any excess of issued back pay that the teacher keeps.
fn period_lines(case: Case, periods: [Period], by_grid: [Amount]) -> (List<Line>, Money) {
  proved require by_grid.size == periods.size

  spec protects = case.agreement.policy.protects_pay
  claim succeeds == have_rates(periods, case.retirement)
  claim if succeeds {
    result.0.sum(line => line.back_pay) - result.1
      == result.0.sum(line => line.corrected)
        - periods.sum(period => period.paid + period.back_pay_issued)
        - case.payroll.lump_sums_issued
  }

  claim if succeeds and result.1 != 0 {
    protects and result.1 > 0 and every line in result.0 { line.back_pay == 0 }
  }

  claim if succeeds and protects { keep_existing_pay(result.0, periods) }
  claim if succeeds { are_lines_for(result.0, periods, protects) }
  claim if succeeds { pay_oldest_debts_first(result.0, periods, protects) }
  claim if succeeds { stay_within_grid(result.0, periods) }
  claim if succeeds {
    every line in result.0 { line.contributes_by(case.retirement) }
  }

  claim if succeeds {
    result.0.size == by_grid.size
      and every index, line in result.0 { line.proper == by_grid[index] }
  }

  protects_pay = case.agreement.policy.protects_pay
  accounts = List.filled_by(periods.size, index => Account {
    proper: by_grid[index],
    paid: periods[index].paid,
    issued: periods[index].back_pay_issued,
  })

  owed = netting.net(accounts, case.payroll.lump_sums_issued, protects_pay)

  var lines = List<Line>()
  for index, period in periods {
    invariant lines.size == index
    invariant have_rates(periods[..index], case.retirement)
    invariant every done in 0..index {
      lines[done].is_for(periods[done], protects_pay)
        and lines[done].proper == by_grid[done]
        and lines[done].back_pay == owed.back_pay[done]
    }

    lines.push(line_for(case, period, accounts[index], owed.back_pay[index]))
  }

  (lines, owed.excess_kept)
}

fn line_for(case: Case, period: Period, account: Account, back_pay: Money) -> Line {
  claim if succeeds { result.contributes_by(case.retirement) }

  corrected = account.corrected(case.agreement.policy.protects_pay)
  Line {
    from: period.from,
    to: period.to,
    proper: account.proper,
    corrected,
    paid: period.paid,
    already_issued: corrected - period.paid - back_pay,
    back_pay,
    contributions: retirement.rates_on(case.retirement, period.to).contributions(back_pay),
  }
}

fn year_line(year: Reckoning, lines: [Line], today: Date) -> YearLine {
  claim shows(result, year, lines, today)

  YearLine {
    from: year.span.from,
    to: year.span.to,
    working_days: year.earnings.working_days,
    days_worked: year.earnings.days_worked,
    earned: year.earnings.earned,
    is_settled: year.due is not none,
    paid: year.own.sum(index => lines[index].paid),
    back_pay: year.own.sum(index => lines[index].back_pay),
    provisional_because: year.provisional_because(today),
  }
}
