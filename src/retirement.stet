// Retirement contributions on back pay.
import time { Date }
import ./money { Money }
import ./problem { Problem }

// A share of pay, so that 0.0925 is 9.25%.
pub type Rate = Decimal(6) where 0 <= it <= 1

// The plan's rates, from a day until the next ones begin.
pub data Rates { from: Date, employee: Rate, employer: Rate }

pub data Contributions { employee: Money, employer: Money }

pub spec fn has_distinct_days(plan: [Rates]) -> Bool {
  opaque
  every later in 0..plan.size {
    every earlier in 0..later { plan[earlier].from != plan[later].from }
  }
}

pub fn check_plan(plan: [Rates]) {
  claim succeeds == has_distinct_days(plan)

  var days = Set<Date>()
  for at, rates in plan {
    invariant every day: Date {
      days.has(day) == any done in 0..at { plan[done].from == day }
    }

    if days.has(rates.from) { fail Problem.repeated_rates(rates.from) }
    days.add(rates.from)
  }
}

// Returns the rates that are in force on a day. The plan may be in any order.
pub fn rates_on(plan: [Rates], day: Date) -> Rates {
  claim fails == every rates in plan { rates.from > day }
  claim if succeeds {
    plan.has(result)
      and result.from <= day
      and every rates in plan { not (result.from < rates.from <= day) }
  }

  plan.filter(rates => rates.from <= day).max_by(rates => rates.from)
    else fail Problem.no_rates(day)
}

// Says that `share` is `amount` times `rate`, to the nearest cent, with halves away from 0.
pub spec fn is_share(share: Money, amount: Money, rate: Rate) -> Bool {
  error = share.units * 1_000_000 - amount.units * rate.units  // in millionths of a cent
  if amount >= 0 { -500_000 < error <= 500_000 } else { -500_000 <= error < 500_000 }
}

// Halves round away from 0, so recovering an amount exactly reverses its contributions.
pub fn Rates.contributions(self, back_pay: Money) -> Contributions {
  claim is_share(result.employee, back_pay, @employee)
  claim is_share(result.employer, back_pay, @employer)

  // What's withheld is never more than the back pay, and nothing is withheld from a recovery.
  claim min(back_pay, 0) <= result.employee <= max(back_pay, 0)

  Contributions {
    employee: back_pay.mul(@employee, :half_up) else panic("a rate is at most 1"),
    employer: back_pay.mul(@employer, :half_up) else panic("a rate is at most 1"),
  }
}
