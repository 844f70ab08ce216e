// Retirement contributions on back pay.
import time { Date }
import ./money { Money }
import ./problem { Problem }

// A share of pay, so that 0.0925 is 9.25%.
pub type Rate = Decimal(6) where 0 <= it <= 1

// The plan's rates, from a day until the next ones begin.
pub data Rates { from: Date, employee: Rate, employer: Rate }

pub data Contributions { employee: Money, employer: Money }

pub fn check_plan(plan: [Rates]) {
  var days = Set<Date>()
  for rates in plan {
    if days.has(rates.from) { fail Problem.repeated_rates(rates.from) }
    days.add(rates.from)
  }
}

// Returns the rates that are in force on a day. The plan may be in any order.
pub fn rates_on(plan: [Rates], day: Date) -> Rates {
  claim fails == every rates in plan { rates.from > day }
  claim if succeeds {
    plan.has(result)
      and result.from <= day
      and every rates in plan { not (result.from < rates.from <= day) }
  }

  plan.filter(rates => rates.from <= day).max_by(rates => rates.from)
    else fail Problem.no_rates(day)
}

// Halves round away from 0, so recovering an amount exactly reverses its contributions.
pub fn Rates.contributions(self, back_pay: Money) -> Contributions {
  Contributions {
    employee: back_pay.mul(@employee, :half_up) else panic("a rate is at most 1"),
    employer: back_pay.mul(@employer, :half_up) else panic("a rate is at most 1"),
  }
}
