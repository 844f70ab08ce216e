// The library's front door. `correct` takes a whole case, and returns its statement.
import json { Json }
import time { Date }
import ./agreement { Agreement, Terms }
import ./calendar { Span }
import ./career { Career, Placement }
import ./history { History }
import ./money { Amount, Money }
import ./payroll { Payroll, Period }
import ./retirement { Contributions, Rates }
import ./settlement { Account, corrected_pay }
import ./timeline { Stretch }

pub data Case { agreement: Terms, retirement: List<Rates>, history: History, payroll: Payroll }

pub Case is Json

pub data Statement {
  as_of: Date,
  today: Today?,  // none if the teacher isn't employed today
  placements: List<Stretch>,
  periods: List<Line>,
  // The sum of the periods' back pay, before contributions. Below 0 it's to be recovered.
  back_pay: Money,
  contributions: Contributions,
  // Issued back pay beyond all that was owed, which pay protection lets the teacher keep.
  excess_kept: Money,
  // Days of employment before the first pay period or after the last, which have no back pay here.
  days_outside_periods: Int,
}

pub Statement is Json { writes_null = true }

pub data Today {
  placement: Placement,
  // The full-time annual salary to pay. It's above the grid's if existing pay is protected.
  salary: Amount,
}

// One pay period's part of a statement. Its back pay is `corrected - paid - already_issued`.
pub data Line {
  from: Date,
  to: Date,
  proper: Amount,     // by the grid
  corrected: Amount,  // after any pay protection
  paid: Amount,
  already_issued: Money,  // the issued back pay that counts against this period
  back_pay: Money,
  contributions: Contributions,
}

// Replays a teacher's placements up to `today`, and works out what they're owed.
pub fn correct(case: Case, today: Date) -> Statement {
  career = Career.new(Agreement.new(case.agreement), case.history)
  placements = timeline.replay(career, today)
  periods = case.payroll.checked_periods(case.history, today)
  retirement.check_plan(case.retirement)

  protects_pay = case.agreement.policy.protects_pay
  accounts = periods.map(period => Account {
    proper: case.payroll.proper_pay(period, placements),
    paid: period.paid,
    issued: period.back_pay_issued,
  })

  settled = settlement.settle(accounts, case.payroll.lump_sums_issued, protects_pay)

  var lines = List<Line>()
  for index, period in periods {
    lines.push(line_for(case, period, accounts[index].proper, settled.back_pay[index]))
  }

  Statement {
    as_of: today,
    today: career.placement_on(today).map(placement => Today {
      placement,
      salary: corrected_pay(placement.salary, case.payroll.current_salary, protects_pay),
    }),
    placements,
    periods: lines,
    back_pay: lines.sum(line => line.back_pay),
    contributions: Contributions {
      employee: lines.sum(line => line.contributions.employee),
      employer: lines.sum(line => line.contributions.employer),
    },
    excess_kept: settled.excess_kept,
    days_outside_periods: case.history.days_employed(Span { from: career.hired, to: today })
      - periods.sum(period => case.history.days_employed(period.span())),
  }
}

fn line_for(case: Case, period: Period, proper: Amount, back_pay: Money) -> Line {
  corrected = corrected_pay(proper, period.paid, case.agreement.policy.protects_pay)
  Line {
    from: period.from,
    to: period.to,
    proper,
    corrected,
    paid: period.paid,
    already_issued: corrected - period.paid - back_pay,
    back_pay,
    contributions: retirement.rates_on(case.retirement, period.to).contributions(back_pay),
  }
}
