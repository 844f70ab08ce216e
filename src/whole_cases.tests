// Sends generated cases through `correct`, with breaks, loads, lump sums and recoveries together.
import random
import ./back_pay { Case, Line, Statement, Today, correct }
import ./history { Load, Spell }
import ./money { Amount, Money }
import ./payroll { Payroll, Period, PeriodsPerYear }
import ./retirement { Contributions, Rate, Rates }
import ./worlds { Day, Few, World, on }

// Payments differ from the proper ones by little, so that they often cancel out or tie.
type Cents = Int where -200 <= it <= 200
type LumpCents = Int where 0 <= it <= 900

data DrawnPeriod {
  extra_days: Few,  // at most 3, so no case is refused for its periods' lengths
  overpaid: Cents,
  issued: Cents?,
  periods_per_year: PeriodsPerYear?,
  is_recess: (Bool, Bool),  // only if both are true
}

data Drawn {
  world: World,
  protects_pay: Bool,
  loads: [Load; 4],  // each for six days
  days_before_periods: Few,
  days_after_today: Day,
  periods: [DrawnPeriod; 12],
  periods_per_year: PeriodsPerYear,
  lump_sums: LumpCents,
  salary_overpaid: Cents,
  first_rates: (Rate, Rate),
  later_rates: [(Day, Rate, Rate); 3],
}

// It's late enough for one period to have ended.
fn Drawn.today(self) -> Int { max(23 - @days_after_today, 6) }

fn Drawn.is_employed(self, day: Int) -> Bool { not @world.days_off.has(day) }

// Returns each period's first and last days. Periods with no day of employment are often left out.
fn Drawn.spans(self) -> List<(Int, Int, DrawnPeriod)> {
  var spans = List<(Int, Int, DrawnPeriod)>(), first: Int = @days_before_periods
  for period in @periods {
    last = first + period.extra_days
    if last > @today() { break }

    var is_listed = spans.is_empty() or period.overpaid > 0
    for day in first..=last { is_listed = is_listed or @is_employed(day) }
    if is_listed { spans.push((first, last, period)) }
    first = last + 1
  }

  spans
}

// The last spell has no end if it reaches the last day.
fn Drawn.spells(self) -> List<Spell> {
  var spells = List<Spell>()
  for day in 0..24 {
    if not @is_employed(day) { continue }
    if day % 6 == 0 or not @is_employed(day - 1) {
      spells.push(Spell { from: on(day), load: @loads[day / 6] })
    }

    spells[spells.size - 1].to = if day == 23 { none } else { on(day) }
  }

  spells
}

fn Drawn.rates_on(self, day: Int) -> Rates {
  for earlier in reverse 0..=day {
    if @later_rates.first_where(rates => rates.0 == earlier) is some((_, employee, employer)) {
      return Rates { from: on(earlier), employee, employer }
    }
  }

  Rates { from: on(-1), employee: @first_rates.0, employer: @first_rates.1 }
}

fn Drawn.current_salary(self) -> Amount {
  if not @is_employed(@today()) { return 40_000 }
  @world.model_placement(@today()).salary + Money.units(@salary_overpaid)
}

fn Drawn.case(self) -> Case {
  var case = Case {
    agreement: @world.terms(),
    retirement: [],
    history: @world.history(),
    payroll: Payroll {
      periods_per_year: @periods_per_year,
      periods: [],
      current_salary: @current_salary(),
      lump_sums_issued: Money.units(@lump_sums),
    },
  }

  case.agreement.policy.protects_pay = @protects_pay
  case.history.employment = @spells()
  for day in 0..24 { case.retirement.push_unique(@rates_on(day)) }
  for (first, last, period) in @spans() {
    case.payroll.periods.push(Period {
      from: on(first),
      to: on(last),
      paid: Money.units(max(@model_pay(first, last, period) + period.overpaid, 0)),
      back_pay_issued: Money.units(period.issued else 0),
      periods_per_year: period.periods_per_year,
      is_recess: period.is_recess == (true, true),
    })
  }

  case
}

// Halves go away from 0.
fn nearest(amount: Int, divisor: Int) -> Int {
  whole = amount.abs() / divisor
  amount.sign() * if 2 * (amount.abs() % divisor) >= divisor { whole + 1 } else { whole }
}

// In cents.
fn Drawn.model_pay(self, first: Int, last: Int, period: DrawnPeriod) -> Int {
  if period.is_recess == (true, true) { return 0 }

  var total = 0
  for day in first..=last {
    if @is_employed(day) {
      total += @world.model_placement(day).salary.units * @loads[day / 6].units
    }
  }

  nearest(total, 10_000 * (last - first + 1) * (period.periods_per_year else @periods_per_year))
}

// Returns the lines, and the excess that's kept. Issued back pay is moved a cent at a time.
fn Drawn.model_lines(self) -> (List<Line>, Money) {
  var lines = List<Line>(), loose_cents: Int = @lump_sums
  for (first, last, period) in @spans() {
    proper = @model_pay(first, last, period)
    paid = max(proper + period.overpaid, 0)
    var issued: Int = period.issued else 0
    recovered = max(-issued, 0)
    corrected = if @protects_pay and paid - recovered > proper { paid - recovered } else { proper }
    while @protects_pay and paid + issued > corrected {
      issued -= 1
      loose_cents += 1
    }

    lines.push(Line {
      from: on(first),
      to: on(last),
      proper: Money.units(proper),
      corrected: Money.units(corrected),
      paid: Money.units(paid),
      already_issued: Money.units(issued),
      back_pay: 0,
      contributions: Contributions { employee: 0, employer: 0 },
    })
  }

  var kept: Money = 0
  for _ in 0..loose_cents {
    if lines.find_where(line => line.paid + line.already_issued < line.corrected) is some(oldest) {
      lines[oldest].already_issued += 0.01
    } else if @protects_pay {
      kept += 0.01
    } else {
      lines[lines.size - 1].already_issued += 0.01
    }
  }

  for index, (_, last, _) in @spans() {
    edit line = lines[index]
    line.back_pay = line.corrected - line.paid - line.already_issued
    rates = @rates_on(last)
    line.contributions = Contributions {
      employee: Money.units(nearest(line.back_pay.units * rates.employee.units, 1_000_000)),
      employer: Money.units(nearest(line.back_pay.units * rates.employer.units, 1_000_000)),
    }
  }

  (lines, kept)
}

fn Drawn.model_today(self) -> Today? {
  if not @is_employed(@today()) { return none }
  placement = @world.model_placement(@today())
  is_protected = @protects_pay and @salary_overpaid > 0
  Today { placement, salary: if is_protected { @current_salary() } else { placement.salary } }
}

fn Drawn.statement(self, case: Case) -> Statement { correct(case, on(@today())) }

test "a whole statement is what a model gives" (drawn: Drawn) {
  found = drawn.statement(drawn.case())
  (lines, kept) = drawn.model_lines()
  expect found.as_of == on(drawn.today())
  expect found.today == drawn.model_today()
  expect found.periods == lines
  expect found.excess_kept == kept
  expect found.back_pay == lines.sum(line => line.back_pay)
  expect found.contributions.employee == lines.sum(line => line.contributions.employee)
  expect found.contributions.employer == lines.sum(line => line.contributions.employer)

  expect found.placements.map(stretch => stretch.from).is_sorted()

  var days_outside = 0
  for day in 0..24 {
    stretches = found.placements.filter(stretch => stretch.from <= on(day) <= stretch.to)
    if day > drawn.today() or not drawn.is_employed(day) {
      expect stretches.is_empty()
      continue
    }

    expect stretches.map(stretch => (stretch.placement, stretch.load))
      == [(drawn.world.model_placement(day), drawn.loads[day / 6])]
    if not lines.any(line => line.from <= on(day) <= line.to) { days_outside += 1 }
  }

  expect found.days_outside_periods == days_outside
}

test "once a statement has been paid, the next one owes nothing" (drawn: Drawn) {
  var case = drawn.case()
  first = drawn.statement(case)
  for index, line in first.periods { case.payroll.periods[index].back_pay_issued += line.back_pay }

  second = drawn.statement(case)
  expect second.periods.all(line => line.back_pay == 0)
  expect second.contributions == Contributions { employee: 0, employer: 0 }
  expect second.excess_kept == first.excess_kept
}

test "the order in which a case lists things changes nothing" (drawn: Drawn, seed: u64) {
  var case = drawn.case(), rng = random.new(seed)
  rng.shuffle(edit case.agreement.years)
  rng.shuffle(edit case.retirement)
  rng.shuffle(edit case.history.employment)
  rng.shuffle(edit case.history.prior_experience)
  rng.shuffle(edit case.history.qualifications)
  rng.shuffle(edit case.payroll.periods)
  expect drawn.statement(case) == drawn.statement(drawn.case())
}

test "recognizing more experience never lowers the back pay" (drawn: Drawn, credit: (Few, Day?)) {
  var better = copy drawn.world, case = drawn.case()
  before = drawn.statement(case)
  better.credits.push(credit)
  case.history.prior_experience = better.history().prior_experience
  expect drawn.statement(case).back_pay >= before.back_pay
}
