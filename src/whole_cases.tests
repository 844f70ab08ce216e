// Sends generated cases through `correct`, with breaks, loads, lump sums, recoveries, calendars and
// revisions together.
import random
import ./back_pay { Case, Line, Statement, Today, YearLine, correct }
import ./history { Load, Spell }
import ./money { Amount, Money }
import ./payroll { Payroll, Period, PeriodsPerYear }
import ./retirement { Contributions, Rate, Rates }
import ./school_calendar { Calendar }
import ./school_years { Unsettled }
import ./spans { Span }
import ./worlds {
  Day, Few, World, all_years, day_count, day_in_year, days_in_year, days_of, end_of, final_day, on,
  start_of, year_count, year_of,
}

// Payments differ from the proper ones by little, so that they often cancel out or tie.
type Cents = Int where -200 <= it <= 200
type LumpCents = Int where 0 <= it <= 900

data DrawnPeriod {
  extra_days: Few,  // at most 3, so no case is refused for its periods' lengths
  overpaid: Cents,
  issued: Cents?,
  periods_per_year: PeriodsPerYear?,
  is_recess: (Bool, Bool),  // only if both are true
  chooses_later_year: Bool,
}

// A drawn period that the case lists, with its first and last days.
data ListedPeriod { first: Int, last: Int, drawn: DrawnPeriod }

fn ListedPeriod.days(self) -> Int { @last - @first + 1 }

fn ListedPeriod.year(self) -> Int {
  year_of(if @drawn.chooses_later_year { @last } else { @first })
}

fn ListedPeriod.is_recess(self) -> Bool { @drawn.is_recess == (true, true) }

fn ListedPeriod.issued(self) -> Int { @drawn.issued else 0 }

type SchoolDay = term | new_term | holiday | vacation
type DrawnCalendar = [SchoolDay; days_in_year]

// Deferred pay is either a little, or all but a little of what was earned.
type Deferral = held(LumpCents) | left(LumpCents)

data DrawnRates { employee: Rate, employer: Rate }
data LaterRates { from: Day, rates: DrawnRates }

const days_per_load = 6

data Drawn {
  world: World,
  protects_pay: Bool,
  loads: [Load; day_count / days_per_load],
  days_before_periods: Few,
  days_after_today: Day,
  periods: [DrawnPeriod; 12],
  periods_per_year: PeriodsPerYear,
  lump_sums: LumpCents,
  salary_overpaid: Cents,
  first_rates: DrawnRates,
  later_rates: [LaterRates; 3],
  calendars: [DrawnCalendar?; year_count],
  stray_holiday: Day?,  // in each calendar but its own year's
  deferral: Deferral?,
  // Whether a settled year's last paycheck brings its total near the due, so that little is shared.
  evens_out: Bool,
}

// The first period has ended by then, since it starts by day 3 and has at most 3 extra days.
const earliest_today = 3 + 3

fn Drawn.today(self) -> Int { max(final_day - @days_after_today, earliest_today) }

fn Drawn.load_on(self, day: Int) -> Load { @loads[day / days_per_load] }

fn Drawn.is_employed(self, day: Int) -> Bool { not @world.days_off.has(day) }

// Periods with no day of employment are often left out.
fn Drawn.listed(self) -> List<ListedPeriod> {
  var listed = List<ListedPeriod>(), first: Int = @days_before_periods
  for period in @periods {
    last = first + period.extra_days
    if last > @today() { break }

    var is_listed = listed.is_empty() or period.overpaid > 0
    for day in first..=last { is_listed = is_listed or @is_employed(day) }
    if is_listed { listed.push(ListedPeriod { first, last, drawn: period }) }
    first = last + 1
  }

  listed
}

// The last spell has no end if it reaches the last day.
fn Drawn.spells(self) -> List<Spell> {
  var spells = List<Spell>()
  for day in 0..day_count {
    if not @is_employed(day) { continue }
    if day % days_per_load == 0 or not @is_employed(day - 1) {
      spells.push(Spell { from: on(day), load: @load_on(day) })
    }

    spells[spells.size - 1].to = if day == final_day { none } else { on(day) }
  }

  spells
}

fn Drawn.rates_on(self, day: Int) -> Rates {
  for earlier in reverse 0..=day {
    if @later_rates.first_where(later => later.from == earlier) is some(later) {
      return Rates {
        from: on(earlier),
        employee: later.rates.employee,
        employer: later.rates.employer,
      }
    }
  }

  Rates { from: on(-1), employee: @first_rates.employee, employer: @first_rates.employer }
}

fn Drawn.current_salary(self) -> Amount {
  if not @is_employed(@today()) { return 40_000 }
  @world.model_placement(@today()).salary + Money.units(@salary_overpaid)
}

// Returns the mended case with all its calendars and with none, and the same for its revisions.
fn Drawn.each_way(self) -> Drawn {
  Drawn {
    ..self,
    calendars: each(@calendars, [none; year_count]),
    world: each(@world, @world.unrevised()),
  }.mended()
}

// Day 0 is a Thursday.
fn is_weekday(day: Int) -> Bool { (day + 3) % 7 < 5 }

fn Drawn.is_working_day(self, day: Int) -> Bool {
  is_weekday(day)
    and @calendars[year_of(day)] is some(days)
    and days[day_in_year(day)] is :term | :new_term
}

// A year that was drawn with no working day gets no calendar.
fn Drawn.working_days(self, year: Int) -> List<Int> {
  days_of(year).filter(day => @is_working_day(day))
}

fn Drawn.has_calendar(self, year: Int) -> Bool { not @working_days(year).is_empty() }

fn Drawn.calendar(self, year: Int) -> Calendar? {
  if not @has_calendar(year) { return none }

  days = try @calendars[year]
  var calendar = Calendar { terms: [] }
  for at, kind in days {
    day = on(start_of(year) + at)
    if kind == :vacation { continue }
    if kind == :holiday { calendar.holidays.push(day) }
    if at == 0 or kind == :new_term or days[at - 1] == :vacation {
      calendar.terms.insert(0, Span { from: day, to: day })
    }

    calendar.terms[0].to = day
  }

  if @stray_holiday is some(day) and year_of(day) != year { calendar.holidays.push(on(day)) }
  calendar
}

// Returns the positions of a year's own periods.
fn Drawn.own(self, year: Int) -> List<Int> {
  var own = List<Int>()
  for index, period in @listed() {
    if period.year() == year { own.push(index) }
  }

  own
}

fn Drawn.is_listed(self, day: Int) -> Bool {
  @listed().any(period => period.first <= day <= period.last)
}

fn Drawn.days_worked(self, year: Int) -> List<Int> {
  @working_days(year).filter(day => @is_employed(day) and @is_listed(day))
}

// In cents.
fn Drawn.earned(self, year: Int) -> Int {
  total =
    @days_worked(year).sum(day => @world.model_placement(day).salary.units * @load_on(day).units)
  nearest(total, 10_000 * @working_days(year).size)
}

// Returns the year and the cents. None is given where its year couldn't have any, even 0.
fn Drawn.deferred(self) -> (Int, Int)? {
  deferral = try @deferral
  year = (try @listed().last()).year()
  if not @has_calendar(year) { return none }
  for day in start_of(year)..@listed()[0].first {
    if @is_employed(day) { return none }
  }

  match deferral {
    :held(cents) => (year, min(cents, @earned(year)))
    :left(cents) => (year, max(@earned(year) - cents, 0))
  }
}

// In cents, or none if the year isn't settled.
fn Drawn.due(self, year: Int) -> Int? {
  if @deferred() is some((held_in, cents)) and held_in == year { return @earned(year) - cents }
  if not @has_calendar(year) or @own(year).is_empty() or end_of(year) > @today() { return none }
  for day in days_of(year) {
    if @is_employed(day) and not @is_listed(day) { return none }
  }

  @earned(year)
}

// What each period paid, in cents.
fn Drawn.paychecks(self) -> List<Int> {
  listed = @listed()
  var paid = listed.map(period => max(@model_pay(period) + period.drawn.overpaid, 0))
  for year in all_years {
    if @evens_out and @due(year) is some(due) and @own(year).last() is some(last) {
      others = @own(year).sum(index => paid[index]) - paid[last]
      paid[last] = max(due - others + listed[last].drawn.overpaid, 0)
    }
  }

  paid
}

fn Drawn.case(self) -> Case {
  var case = Case {
    agreement: @world.terms(),
    retirement: [],
    history: @world.history(),
    payroll: Payroll {
      periods_per_year: @periods_per_year,
      periods: [],
      current_salary: @current_salary(),
      lump_sums_issued: Money.units(@lump_sums),
      deferred_pay: @deferred().map(((_, cents)) => Amount(Money.units(cents))),
    },
  }

  case.agreement.policy.protects_pay = @protects_pay
  case.history.employment = @spells()
  for day in 0..day_count { case.retirement.push_unique(@rates_on(day)) }
  for index, edit year in case.agreement.years { year.calendar = @calendar(index) }
  paychecks = @paychecks()
  for index, period in @listed() {
    (earlier, later) = (year_of(period.first), year_of(period.last))
    has_to_choose = earlier != later and (@has_calendar(earlier) or @has_calendar(later))
    case.payroll.periods.push(Period {
      from: on(period.first),
      to: on(period.last),
      paid: Money.units(paychecks[index]),
      back_pay_issued: Money.units(period.issued()),
      periods_per_year: period.drawn.periods_per_year,
      is_recess: period.is_recess(),
      school_year: if has_to_choose { on(start_of(period.year())) } else { none },
    })
  }

  case
}

// What a drawn case can be refused for, in the order in which they're named.
type Mistake = high_number | low_number | wrong_calendar | late_deferral | large_recovery

fn Drawn.ordinary_periods(self) -> List<ListedPeriod> {
  @listed().filter(period => period.drawn.periods_per_year is none and not period.is_recess())
}

fn Drawn.is_short(self, year: Int) -> Bool {
  @has_calendar(year) and 3 * @working_days(year).size < days_in_year
}

// Returns the position in `periods` of one that has more recovered than it paid, and what it paid.
fn Drawn.large_recovery(self) -> (Int, Int)? {
  listed = @listed()
  paychecks = @paychecks()
  var first: Int = @days_before_periods
  for at, period in @periods {
    if listed.find_where(each => each.first == first) is some(index)
        and -(period.issued else 0) > paychecks[index] {
      return (at, paychecks[index])
    }

    first += period.extra_days + 1
  }

  none
}

fn Drawn.has(self, mistake: Mistake) -> Bool {
  ordinary = @ordinary_periods()
  match mistake {
    :high_number => ordinary.sum(period => period.days() * @periods_per_year - 384) > 0
    :low_number => all_years.any(
      year => ordinary.count(period => year_of(period.first) == year) - 1 > @periods_per_year
    )
    :wrong_calendar => all_years.any(
      year => @has_calendar(year)
        and (@is_short(year) or (@stray_holiday is some(day) and year_of(day) != year))
    )
    :late_deferral => @deferred() is some((year, cents))
      and cents > 0
      and @listed().any(period => period.last >= end_of(year))
    :large_recovery => @protects_pay and @large_recovery() is not none
  }
}

// It changes little, so the case is often just within the limit.
fn Drawn.mend(edit self, mistake: Mistake) {
  while @has(mistake) {
    match mistake {
      :high_number => @periods_per_year -= 1
      :low_number => @periods_per_year += 1
      :wrong_calendar => {
        @stray_holiday = none
        for day in 0..day_count {
          if @is_short(year_of(day))
              and is_weekday(day)
              and edit @calendars[year_of(day)] is some(days) {
            days[day_in_year(day)] = :term
          }
        }
      }
      :late_deferral => @deferral = :held(0)
      :large_recovery => if @large_recovery() is some((at, paid)) { @periods[at].issued = -paid }
    }
  }
}

fn Drawn.mended(self) -> Drawn {
  var drawn = copy self
  for mistake in Mistake.all { drawn.mend(mistake) }
  drawn
}

// Halves go away from 0.
fn nearest(amount: Int, divisor: Int) -> Int {
  whole = amount.abs() / divisor
  amount.sign() * if 2 * (amount.abs() % divisor) >= divisor { whole + 1 } else { whole }
}

// In cents.
fn Drawn.model_pay(self, period: ListedPeriod) -> Int {
  if period.is_recess() { return 0 }

  var total = 0
  for day in period.first..=period.last {
    if @is_employed(day) {
      total += @world.model_placement(day).salary.units * @load_on(day).units
    }
  }

  nearest(total, 10_000 * period.days() * (period.drawn.periods_per_year else @periods_per_year))
}

// Each period's pay by the grid, in cents. Each move goes to the first period that a rule names.
fn Drawn.model_shares(self) -> List<Int> {
  listed = @listed()
  paychecks = @paychecks()
  usual = listed.map(period => @model_pay(period))
  var pay = copy usual
  for year in all_years {
    due = @due(year) else continue
    own = @own(year)
    for at in own {
      pay[at] = max(paychecks[at] + min(listed[at].issued(), 0), 0)
    }

    loop {
      lacking = due - own.sum(at => pay[at])
      if lacking == 0 { break }
      if own.first_where(at => (usual[at] - pay[at]).sign() == lacking.sign()) is some(oldest) {
        pay[oldest] += lacking.sign() * min(lacking.abs(), (usual[oldest] - pay[oldest]).abs())
      } else {
        latest = own.last_where(at => lacking > 0 or pay[at] > 0) else panic("a due is at least 0")
        pay[latest] = max(pay[latest] + lacking, 0)
      }
    }
  }

  pay
}

// Returns the lines, and the excess that's kept. Issued back pay is moved a cent at a time.
fn Drawn.model_lines(self) -> (List<Line>, Money) {
  var lines = List<Line>(), loose_cents: Int = @lump_sums
  shares = @model_shares()
  paychecks = @paychecks()
  for index, period in @listed() {
    proper = shares[index]
    paid = paychecks[index]
    var issued = period.issued()
    recovered = max(-issued, 0)
    corrected = if @protects_pay and paid - recovered > proper { paid - recovered } else { proper }
    while @protects_pay and paid + issued > corrected {
      issued -= 1
      loose_cents += 1
    }

    lines.push(Line {
      from: on(period.first),
      to: on(period.last),
      proper: Money.units(proper),
      corrected: Money.units(corrected),
      paid: Money.units(paid),
      already_issued: Money.units(issued),
      back_pay: 0,
      contributions: Contributions { employee: 0, employer: 0 },
    })
  }

  var kept: Money = 0
  for _ in 0..loose_cents {
    if lines.find_where(line => line.paid + line.already_issued < line.corrected) is some(oldest) {
      lines[oldest].already_issued += 0.01
    } else if @protects_pay {
      kept += 0.01
    } else {
      lines[lines.size - 1].already_issued += 0.01
    }
  }

  for index, period in @listed() {
    edit line = lines[index]
    line.back_pay = line.corrected - line.paid - line.already_issued
    rates = @rates_on(period.last)
    line.contributions = Contributions {
      employee: Money.units(nearest(line.back_pay.units * rates.employee.units, 1_000_000)),
      employer: Money.units(nearest(line.back_pay.units * rates.employer.units, 1_000_000)),
    }
  }

  (lines, kept)
}

fn Drawn.provisional_because(self, year: Int) -> Unsettled? {
  if not @has_calendar(year) or @due(year) is not none { return none }
  if @own(year).is_empty() {
    return if @days_worked(year).is_empty() { none } else { :no_own_period }
  }

  if end_of(year) > @today() { :not_ended } else { :unlisted_employment }
}

fn Drawn.model_years(self, lines: [Line]) -> List<YearLine> {
  all_years
    .filter(year => @has_calendar(year) and days_of(year).any(day => @is_listed(day)))
    .map(year => YearLine {
      from: on(start_of(year)),
      to: on(end_of(year)),
      working_days: @working_days(year).size,
      days_worked: @days_worked(year).size,
      earned: Money.units(@earned(year)),
      is_settled: @due(year) is not none,
      paid: @own(year).sum(index => lines[index].paid),
      back_pay: @own(year).sum(index => lines[index].back_pay),
      provisional_because: @provisional_because(year),
    })
}

fn Drawn.model_today(self) -> Today? {
  if not @is_employed(@today()) { return none }
  placement = @world.model_placement(@today())
  is_protected = @protects_pay and @salary_overpaid > 0
  Today { placement, salary: if is_protected { @current_salary() } else { placement.salary } }
}

fn Drawn.statement(self, case: Case) -> Statement { correct(case, on(@today())) }

fn Drawn.refused_for(self) -> Mistake? {
  _ = @statement(@case()) catch problem {
    return match problem {
      :periods_per_year_too_high(_) => :high_number
      :periods_per_year_too_low(_, _, _) => :low_number
      :too_few_working_days(_, _) | :holiday_outside_year(_, _) => :wrong_calendar
      :no_paycheck_to_come(_) => :late_deferral
      :recovered_more_than_paid(_) => :large_recovery
      else => panic("{problem}")
    }
  }

  none
}

test "a case is refused for each of its mistakes in turn, until all are mended" (unmended: Drawn) {
  var drawn = copy unmended
  for mistake in Mistake.all {
    if drawn.has(mistake) { expect drawn.refused_for() == mistake }
    drawn.mend(mistake)
  }

  expect drawn.refused_for() is none
}

test "a whole statement is what a model gives" (unmended: Drawn) {
  drawn = unmended.each_way()
  found = drawn.statement(drawn.case())
  (lines, kept) = drawn.model_lines()
  expect found.as_of == on(drawn.today())
  expect found.today == drawn.model_today()
  expect found.periods == lines
  expect found.years == drawn.model_years(lines)
  expect found.is_provisional == all_years.any(year => drawn.provisional_because(year) is not none)
  expect found.excess_kept == kept
  expect found.back_pay == lines.sum(line => line.back_pay)
  expect found.contributions.employee == lines.sum(line => line.contributions.employee)
  expect found.contributions.employer == lines.sum(line => line.contributions.employer)

  expect found.placements.map(stretch => stretch.from).is_sorted()

  var days_outside = 0
  for day in 0..day_count {
    stretches = found.placements.filter(stretch => stretch.from <= on(day) <= stretch.to)
    if day > drawn.today() or not drawn.is_employed(day) {
      expect stretches.is_empty()
      continue
    }

    expect stretches.map(stretch => (stretch.placement, stretch.load))
      == [(drawn.world.model_placement(day), drawn.load_on(day))]
    if not lines.any(line => line.from <= on(day) <= line.to) { days_outside += 1 }
  }

  expect found.days_outside_periods == days_outside
}

test "once a statement has been paid, the next one owes nothing" (unmended: Drawn) {
  drawn = unmended.each_way()
  var case = drawn.case()
  first = drawn.statement(case)
  for index, line in first.periods { case.payroll.periods[index].back_pay_issued += line.back_pay }

  second = drawn.statement(case)
  expect second.periods.all(line => line.back_pay == 0)
  expect second.contributions == Contributions { employee: 0, employer: 0 }
  expect second.excess_kept == first.excess_kept
}

// This is the clerk's side of the rule, so it doesn't ask which years are settled.
test "a figure that isn't provisional doesn't change as time passes" (unmended: Drawn) {
  drawn = unmended.mended()
  found = drawn.statement(drawn.case())
  if not found.is_provisional {
    expect correct(drawn.case(), on(final_day)).periods == found.periods
  }
}

test "the order in which a case lists things changes nothing" (unmended: Drawn, seed: u64) {
  drawn = unmended.each_way()
  var case = drawn.case(), rng = random.new(seed)
  rng.shuffle(edit case.agreement.years)
  rng.shuffle(edit case.retirement)
  rng.shuffle(edit case.history.employment)
  rng.shuffle(edit case.history.prior_experience)
  rng.shuffle(edit case.history.qualifications)
  rng.shuffle(edit case.payroll.periods)
  expect drawn.statement(case) == drawn.statement(drawn.case())
}

test "recognizing more experience never lowers the back pay" (
  unmended: Drawn,
  credit: (Few, Day?),
) {
  drawn = unmended.each_way()
  var better = copy drawn.world, case = drawn.case()
  before = drawn.statement(case)
  better.credits.push(credit)
  case.history.prior_experience = better.history().prior_experience
  expect drawn.statement(case).back_pay >= before.back_pay
}

test "moving pay between a settled year's paychecks doesn't change what's owed" (
  unmended: Drawn,
  seed: u64,
) {
  drawn = unmended.mended()
  var case = drawn.case(), rng = random.new(seed)
  for edit period in case.payroll.periods {
    period.back_pay_issued = max(period.back_pay_issued, 0)
  }

  before = drawn.statement(case)
  for year in all_years {
    if drawn.due(year) is none { continue }
    own = drawn.own(year)
    from = own[rng.below(own.size)]
    moved = Money.units(rng.below(case.payroll.periods[from].paid.units + 1))
    case.payroll.periods[from].paid -= moved
    case.payroll.periods[own[rng.below(own.size)]].paid += moved
  }

  after = drawn.statement(case)
  expect (after.back_pay, after.excess_kept) == (before.back_pay, before.excess_kept)
}
