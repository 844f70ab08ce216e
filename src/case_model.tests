// Works out a drawn case's statement a day and a cent at a time, sharing no code with the library.
import ./back_pay { Line, Today, YearLine }
import ./drawn_cases { Drawn, ListedPeriod }
import ./money { Money }
import ./retirement { Contributions }
import ./school_years { Unsettled }
import ./worlds { all_years, days_of, end_of, on, start_of }

// In cents.
pub fn usual_share(drawn: Drawn, period: ListedPeriod) -> Int {
  if period.is_recess() { return 0 }

  var total = 0
  for day in period.first..=period.last {
    if drawn.is_employed(day) {
      total += drawn.world.model_placement(day).salary.units * drawn.load_on(day).units
    }
  }

  nearest(
    total,
    10_000 * period.days() * (period.drawn.periods_per_year else drawn.periods_per_year),
  )
}

// Returns the positions of a year's own periods.
pub fn own_periods(drawn: Drawn, year: Int) -> List<Int> {
  var own = List<Int>()
  for index, period in drawn.listed() {
    if period.year() == year { own.push(index) }
  }

  own
}

fn is_listed(drawn: Drawn, day: Int) -> Bool {
  drawn.listed().any(period => period.first <= day <= period.last)
}

fn days_worked(drawn: Drawn, year: Int) -> List<Int> {
  drawn.working_days(year).filter(day => drawn.is_employed(day) and is_listed(drawn, day))
}

// In cents.
pub fn earned(drawn: Drawn, year: Int) -> Int {
  total = days_worked(drawn, year)
    .sum(day => drawn.world.model_placement(day).salary.units * drawn.load_on(day).units)
  nearest(total, 10_000 * drawn.working_days(year).size)
}

// In cents, or none if the year isn't settled.
pub fn due(drawn: Drawn, year: Int) -> Int? {
  if drawn.deferred() is some((held_in, cents)) and held_in == year {
    return earned(drawn, year) - cents
  }

  if not drawn.has_calendar(year)
      or own_periods(drawn, year).is_empty()
      or end_of(year) > drawn.today() {
    return none
  }

  for day in days_of(year) {
    if drawn.is_employed(day) and not is_listed(drawn, day) { return none }
  }

  earned(drawn, year)
}

// Each period's pay by the grid, in cents. Each move goes to the first period that a rule names.
fn pay_by_grid(drawn: Drawn) -> List<Int> {
  listed = drawn.listed()
  paychecks = drawn.paychecks()
  usual = listed.map(period => usual_share(drawn, period))
  var pay = copy usual
  for year in all_years {
    cents_due = due(drawn, year) else continue
    own = own_periods(drawn, year)
    for at in own {
      pay[at] = max(paychecks[at] + min(listed[at].issued(), 0), 0)
    }

    loop {
      lacking = cents_due - own.sum(at => pay[at])
      if lacking == 0 { break }
      if own.first_where(at => (usual[at] - pay[at]).sign() == lacking.sign()) is some(oldest) {
        pay[oldest] += lacking.sign() * min(lacking.abs(), (usual[oldest] - pay[oldest]).abs())
      } else {
        latest = own.last_where(at => lacking > 0 or pay[at] > 0) else panic("a due is at least 0")
        pay[latest] = max(pay[latest] + lacking, 0)
      }
    }
  }

  pay
}

// Returns the lines, and the excess that's kept. Issued back pay is moved a cent at a time.
pub fn period_lines(drawn: Drawn) -> (List<Line>, Money) {
  var lines = List<Line>(), loose_cents: Int = drawn.lump_sums
  shares = pay_by_grid(drawn)
  paychecks = drawn.paychecks()
  for index, period in drawn.listed() {
    proper = shares[index]
    paid = paychecks[index]
    var issued = period.issued()
    recovered = max(-issued, 0)
    corrected = if drawn.protects_pay and paid - recovered > proper {
      paid - recovered
    } else {
      proper
    }

    while drawn.protects_pay and paid + issued > corrected {
      issued -= 1
      loose_cents += 1
    }

    lines.push(Line {
      from: on(period.first),
      to: on(period.last),
      proper: Money.units(proper),
      corrected: Money.units(corrected),
      paid: Money.units(paid),
      already_issued: Money.units(issued),
      back_pay: 0,
      contributions: Contributions { employee: 0, employer: 0 },
    })
  }

  var kept: Money = 0
  for _ in 0..loose_cents {
    if lines.find_where(line => line.paid + line.already_issued < line.corrected) is some(oldest) {
      lines[oldest].already_issued += 0.01
    } else if drawn.protects_pay {
      kept += 0.01
    } else {
      lines[lines.size - 1].already_issued += 0.01
    }
  }

  for index, period in drawn.listed() {
    edit line = lines[index]
    line.back_pay = line.corrected - line.paid - line.already_issued
    rates = drawn.rates_on(period.last)
    line.contributions = Contributions {
      employee: Money.units(nearest(line.back_pay.units * rates.employee.units, 1_000_000)),
      employer: Money.units(nearest(line.back_pay.units * rates.employer.units, 1_000_000)),
    }
  }

  (lines, kept)
}

pub fn provisional_because(drawn: Drawn, year: Int) -> Unsettled? {
  if not drawn.has_calendar(year) or due(drawn, year) is not none { return none }
  if own_periods(drawn, year).is_empty() {
    return if days_worked(drawn, year).is_empty() { none } else { :no_own_period }
  }

  if end_of(year) > drawn.today() { :not_ended } else { :unlisted_employment }
}

pub fn year_lines(drawn: Drawn, lines: [Line]) -> List<YearLine> {
  all_years
    .filter(year => drawn.has_calendar(year) and days_of(year).any(day => is_listed(drawn, day)))
    .map(year => YearLine {
      from: on(start_of(year)),
      to: on(end_of(year)),
      working_days: drawn.working_days(year).size,
      days_worked: days_worked(drawn, year).size,
      earned: Money.units(earned(drawn, year)),
      is_settled: due(drawn, year) is not none,
      paid: own_periods(drawn, year).sum(index => lines[index].paid),
      back_pay: own_periods(drawn, year).sum(index => lines[index].back_pay),
      provisional_because: provisional_because(drawn, year),
    })
}

pub fn today(drawn: Drawn) -> Today? {
  if not drawn.is_employed(drawn.today()) { return none }
  placement = drawn.world.model_placement(drawn.today())
  is_protected = drawn.protects_pay and drawn.salary_overpaid > 0
  Today { placement, salary: if is_protected { drawn.current_salary() } else { placement.salary } }
}

// Halves go away from 0.
fn nearest(amount: Int, divisor: Int) -> Int {
  whole = amount.abs() / divisor
  amount.sign() * if 2 * (amount.abs() % divisor) >= divisor { whole + 1 } else { whole }
}
