// The library's front door. `correct` takes a whole case, and returns its statement.
//
// The files in promises/ say what the claims on `correct` mean, in terms of the case as it's
// written and the statement as it's returned. None of that runs. Each has its lemmas in
// proofs/back_pay/.
part steps
part promises/refusals, promises/placements, promises/revisions, promises/pay, promises/years
part proofs/back_pay/refusals, proofs/back_pay/placements, proofs/back_pay/revisions
part proofs/back_pay/pay, proofs/back_pay/years

import json { Json }
import time { Date }
import ./agreement { Agreement, Column, SchoolYear, Terms, Year }
import ./career {
  Career, Placement, column_is_highest, has_years_of, past_revision, places_are_alike,
  years_agree_until, steps_come_yearly, steps_keep_to_experience,
}
import ./deferral
import ./history { History }
import ./mistakes { has_no_mistake }
import ./money { Amount, Money }
import ./netting { Account, corrected_pay }
import ./payroll { Payroll, Period }
import ./places { Place }
import ./retirement { Contributions, Rates }
import ./school_years { Reckoning, Unsettled }
import ./sharing { Paycheck }
import ./spans { Span }
import ./timeline { Stretch }
import ./usual_share

pub data Case { agreement: Terms, retirement: List<Rates>, history: History, payroll: Payroll }

pub Case is Json

pub data Statement {
  as_of: Date,
  today: Today?,  // none if the teacher isn't employed today
  placements: List<Stretch>,
  periods: List<Line>,
  years: List<YearLine> = [],  // those that have a calendar and overlap a period
  // The sum of the periods' back pay, before contributions. Below 0 it's to be recovered.
  back_pay: Money,
  contributions: Contributions,
  // Issued back pay beyond all that was owed, which pay protection lets the teacher keep.
  excess_kept: Money,
  // Days of employment before the first pay period or after the last, which have no back pay here.
  days_outside_periods: Int,
  // Whether any of `years` is provisional, so that the back pay can change when it's settled.
  is_provisional: Bool = false,
}

pub Statement is Json { writes_null = true }

pub data Today {
  placement: Placement,
  // The full-time annual salary to pay. It's above the grid's if existing pay is protected.
  salary: Amount,
}

// One pay period's part of a statement. Its back pay is `corrected - paid - already_issued`.
pub data Line {
  from: Date,
  to: Date,
  proper: Amount,     // by the grid
  corrected: Amount,  // after any pay protection
  paid: Amount,
  already_issued: Money,  // the issued back pay that counts against this period
  back_pay: Money,
  contributions: Contributions,
}

// One school year's part of a statement.
pub data YearLine {
  from: Date,
  to: Date,
  working_days: Int,
  days_worked: Int,  // in any listed period
  earned: Amount,
  is_settled: Bool,  // whether its periods are paid by what it earned
  paid: Money,       // in its own periods
  back_pay: Money,   // for its own periods
  // none if it's settled, or has neither a period of its own nor a day worked
  provisional_because: Unsettled? = none,
}

pub YearLine is Json { skip provisional_because }

// Replays a teacher's placements up to `today`, and works out what they're owed.
pub fn correct(case: Case, today: Date) -> Statement {
  spec protects = case.agreement.policy.protects_pay
  spec periods_in_order = case.payroll.periods_in_order()
  spec replayed = timeline.replay(Career.new(Agreement.new(case.agreement), case.history), today)

  // Refusals. A valid case is never refused, and no other gets a statement. Whether deferred pay
  // was earned depends on the placements, which are those that a statement lists.
  claim succeeds
    == (is_valid(case, today) and (case.payroll.deferred_pay is none or may_defer(case, replayed)))
  claim if succeeds { result.placements == replayed }

  // Placements. Each day of employment so far has exactly one, and no other day has any.
  claim if succeeds {
    every day: Date {
      timeline.covering(result.placements, day)
        == if day <= today and case.history.is_employed(day) { 1 } else { 0 }
    }
  }

  // No stretch is empty, so the claims on their days leave none out.
  claim if succeeds {
    every stretch in result.placements { stretch.from <= stretch.to }
  }

  // A day's placement is on the grid that the case puts in force on that day, with that day's load.
  claim if succeeds { are_on_grid(result.placements, case.agreement) }
  claim if succeeds { timeline.have_loads_of(result.placements, case.history) }

  // It's just where the rules put it.
  claim if succeeds { follow_the_rules(result.placements, case) }
  claim if succeeds { are_in_highest_column(result.placements, case) }

  // A frozen year gives no step unless it's restored, whatever the columns' rules are.
  claim if succeeds { keep_freezes(result.placements, case) }
  claim if succeeds { keep_to_experience(result.placements, case) }

  // Today's placement is the one in `placements`.
  claim if succeeds {
    result.as_of == today and (result.today is not none) == case.history.is_employed(today)
  }

  claim if succeeds and result.today is some(now) {
    every stretch in result.placements {
      if stretch.from <= today <= stretch.to { stretch.placement == now.placement }
    }
  }

  // Pay by the grid. Each period has its own line, and a day of employment that has no period is
  // counted, so none is left out unnoticed.
  claim if succeeds { are_lines_for(result.periods, periods_in_order, protects) }
  claim if succeeds {
    counts_days_outside(result.days_outside_periods, periods_in_order, case.history, today)
  }

  // Unless its year is settled, a period pays for just its days of employment, at each one's salary
  // and load.
  claim if succeeds { are_paid_by(result.periods, case, result.placements, today) }

  // Protection. Protected pay is never lowered, in any period or today. Otherwise today's salary is
  // the grid's.
  claim if succeeds and protects { keep_existing_pay(result.periods, periods_in_order) }
  claim if succeeds and result.today is some(now) {
    now.salary
      == if protects {
        max(now.placement.salary, case.payroll.current_salary)
      } else {
        now.placement.salary
      }
  }

  // Back pay. Each period has its own part of it, and nobody is paid twice, whatever the policy.
  claim if succeeds { result.back_pay == result.periods.sum(line => line.back_pay) }
  claim if succeeds {
    pay_oldest_debts_first(result.periods, periods_in_order, protects)
  }

  claim if succeeds { stay_within_grid(result.periods, periods_in_order) }

  // All the back pay that was issued is subtracted.
  claim if succeeds {
    result.back_pay - result.excess_kept
      == result.periods.sum(line => line.corrected)
        - case.payroll.periods.sum(period => period.paid + period.back_pay_issued)
        - case.payroll.lump_sums_issued
  }

  claim if succeeds and result.excess_kept != 0 {
    protects and result.excess_kept > 0 and result.back_pay == 0
  }

  // Contributions. They follow each period's back pay, at that period's one set of rates.
  claim if succeeds {
    every line in result.periods { line.contributes_by(case.retirement) }
  }

  claim if succeeds {
    result.contributions.employee == result.periods.sum(line => line.contributions.employee)
      and result.contributions.employer == result.periods.sum(line => line.contributions.employer)
  }

  // Years with a calendar. Each that overlaps a period has one row, with its own figures.
  claim if succeeds {
    are_year_lines_for(result.years, result.periods, case, result.placements, today)
  }

  // A settled year's pay by the grid adds up to what was earned, less any deferred pay.
  claim if succeeds {
    add_up_to_dues(result.periods, case, result.placements, today)
  }

  claim if succeeds {
    share_dues_in_order(result.periods, case, result.placements, today)
  }

  // Once the periods reach a settled year's end, it pays all that was earned.
  claim if succeeds {
    hold_nothing_back(result.periods, case, result.placements, today)
  }

  // Nobody gets a settled year's due and keeps its large paychecks on top.
  claim if succeeds {
    pay_dues_once(result.periods, case, result.placements, today)
  }

  // A figure that rests on an unsettled year never reads as final, and no other is provisional.
  claim if succeeds {
    result.is_provisional == any year in case.agreement.years { is_provisional(year, case, today) }
  }

  proof grids_are_as_written(case, today)

  // The order of these steps decides which fault is named first. Mistakes come last, since a wrong
  // date often causes both a mistake and another fault.
  career = Career.new(Agreement.new(case.agreement), case.history)
  placements = timeline.replay(career, today)
  periods = checked_periods(case, career, today)
  retirement.check_plan(case.retirement)
  years = reckoned_years(case, career, periods, placements, today)
  paychecks = paychecks_for(periods, case.payroll, placements)
  by_grid = school_years.pay_by_grid(paychecks, years)
  (lines, excess_kept) = period_lines(case, periods, by_grid)
  mistakes.check(case, career.agreement, periods)
  year_lines = years.map(year => year_line(year, lines, today))

  proof placements_keep_promises(career, case, placements)
  proof lines_keep_promises(lines, by_grid, paychecks, years, case, placements, today)
  proof year_lines_keep_promises(year_lines, years, lines, case, placements, today)

  Statement {
    as_of: today,
    today: career.placement_on(today).map(placement => with_salary_to_pay(placement, case)),
    placements,
    periods: lines,
    years: year_lines,
    back_pay: lines.sum(line => line.back_pay),
    contributions: Contributions {
      employee: lines.sum(line => line.contributions.employee),
      employer: lines.sum(line => line.contributions.employer),
    },
    excess_kept,
    days_outside_periods: days_outside(periods, career, today),
    is_provisional: year_lines.any(line => line.provisional_because is not none),
  }
}

// A revision changes no placement before its date, whether it's added, altered or taken away.
pub proof fn revisions_leave_earlier_days_alone(one: Case, other: Case, today: Date, day: Date) {
  require differ_in_later_revisions(one, other, day)
  claim if correct(one, today) succeeds and correct(other, today) succeeds {
    place_alike(correct(one, today).placements, correct(other, today).placements, day)
  } by {
    placements_are_alike(
      one,
      other,
      correct(one, today).placements,
      correct(other, today).placements,
      day,
    )
  }
}
