// Generated cases, each of which adds a payroll, rates and calendars to a world. Their amounts are
// drawn as small differences from the model's, so this file and the model import each other.
import ./back_pay { Case }
import ./case_model
import ./history { Load, Spell }
import ./money { Amount, Money }
import ./payroll { Payroll, Period, PeriodsPerYear }
import ./retirement { Rate, Rates }
import ./school_calendar { Calendar }
import ./spans { Span }
import ./worlds {
  Day, Few, World, all_years, day_count, day_in_year, days_in_year, days_of, final_day, on,
  start_of, year_count, year_of,
}

// Payments differ from the proper ones by little, so that they often cancel out or tie.
pub type Cents = Int where -200 <= it <= 200
pub type LumpCents = Int where 0 <= it <= 900

pub data DrawnPeriod {
  extra_days: Few,  // at most 3, so no case is refused for its periods' lengths
  overpaid: Cents,
  issued: Cents?,
  periods_per_year: PeriodsPerYear?,
  is_recess: (Bool, Bool),  // only if both are true
  chooses_later_year: Bool,
}

// A drawn period that the case lists, with its first and last days.
pub data ListedPeriod { first: Int, last: Int, drawn: DrawnPeriod }

pub fn ListedPeriod.days(self) -> Int { @last - @first + 1 }

pub fn ListedPeriod.year(self) -> Int {
  year_of(if @drawn.chooses_later_year { @last } else { @first })
}

pub fn ListedPeriod.is_recess(self) -> Bool { @drawn.is_recess == (true, true) }

pub fn ListedPeriod.issued(self) -> Int { @drawn.issued else 0 }

pub type SchoolDay = term | new_term | holiday | vacation
pub type DrawnCalendar = [SchoolDay; days_in_year]

// Deferred pay is either a little, or all but a little of what was earned.
pub type Deferral = held(LumpCents) | left(LumpCents)

pub data DrawnRates { employee: Rate, employer: Rate }
pub data LaterRates { from: Day, rates: DrawnRates }

const days_per_load = 6

pub data Drawn {
  world: World,
  protects_pay: Bool,
  loads: [Load; day_count / days_per_load],
  days_before_periods: Few,
  days_after_today: Day,
  periods: [DrawnPeriod; 12],
  periods_per_year: PeriodsPerYear,
  lump_sums: LumpCents,
  salary_overpaid: Cents,
  first_rates: DrawnRates,
  later_rates: [LaterRates; 3],
  calendars: [DrawnCalendar?; year_count],
  stray_holiday: Day?,  // in each calendar but its own year's
  deferral: Deferral?,
  // Whether a settled year's last paycheck brings its total near the due, so that little is shared.
  evens_out: Bool,
}

// The first period has ended by then, since it starts by day 3 and has at most 3 extra days.
const earliest_today = 3 + 3

pub fn Drawn.today(self) -> Int { max(final_day - @days_after_today, earliest_today) }

pub fn Drawn.load_on(self, day: Int) -> Load { @loads[day / days_per_load] }

pub fn Drawn.is_employed(self, day: Int) -> Bool { not @world.days_off.has(day) }

// Periods with no day of employment are often left out.
pub fn Drawn.listed(self) -> List<ListedPeriod> {
  var listed = List<ListedPeriod>(), first: Int = @days_before_periods
  for period in @periods {
    last = first + period.extra_days
    if last > @today() { break }

    var is_listed = listed.is_empty() or period.overpaid > 0
    for day in first..=last { is_listed = is_listed or @is_employed(day) }
    if is_listed { listed.push(ListedPeriod { first, last, drawn: period }) }
    first = last + 1
  }

  listed
}

// The last spell has no end if it reaches the last day.
fn Drawn.spells(self) -> List<Spell> {
  var spells = List<Spell>()
  for day in 0..day_count {
    if not @is_employed(day) { continue }
    if day % days_per_load == 0 or not @is_employed(day - 1) {
      spells.push(Spell { from: on(day), load: @load_on(day) })
    }

    spells[spells.size - 1].to = if day == final_day { none } else { on(day) }
  }

  spells
}

pub fn Drawn.rates_on(self, day: Int) -> Rates {
  for earlier in reverse 0..=day {
    if @later_rates.first_where(later => later.from == earlier) is some(later) {
      return Rates {
        from: on(earlier),
        employee: later.rates.employee,
        employer: later.rates.employer,
      }
    }
  }

  Rates { from: on(-1), employee: @first_rates.employee, employer: @first_rates.employer }
}

pub fn Drawn.current_salary(self) -> Amount {
  if not @is_employed(@today()) { return 40_000 }
  @world.model_placement(@today()).salary + Money.units(@salary_overpaid)
}

// Day 0 is a Thursday.
pub fn is_weekday(day: Int) -> Bool { (day + 3) % 7 < 5 }

fn Drawn.is_working_day(self, day: Int) -> Bool {
  is_weekday(day)
    and @calendars[year_of(day)] is some(days)
    and days[day_in_year(day)] is :term | :new_term
}

// A year that was drawn with no working day gets no calendar.
pub fn Drawn.working_days(self, year: Int) -> List<Int> {
  days_of(year).filter(day => @is_working_day(day))
}

pub fn Drawn.has_calendar(self, year: Int) -> Bool { not @working_days(year).is_empty() }

fn Drawn.calendar(self, year: Int) -> Calendar? {
  if not @has_calendar(year) { return none }

  days = try @calendars[year]
  var calendar = Calendar { terms: [] }
  for at, kind in days {
    day = on(start_of(year) + at)
    if kind == :vacation { continue }
    if kind == :holiday { calendar.holidays.push(day) }
    if at == 0 or kind == :new_term or days[at - 1] == :vacation {
      calendar.terms.insert(0, Span { from: day, to: day })
    }

    calendar.terms[0].to = day
  }

  if @stray_holiday is some(day) and year_of(day) != year { calendar.holidays.push(on(day)) }
  calendar
}

// Returns the year and the cents. None is given where its year couldn't have any, even 0.
pub fn Drawn.deferred(self) -> (Int, Int)? {
  deferral = try @deferral
  year = (try @listed().last()).year()
  if not @has_calendar(year) { return none }
  for day in start_of(year)..@listed()[0].first {
    if @is_employed(day) { return none }
  }

  match deferral {
    :held(cents) => (year, min(cents, case_model.earned(self, year)))
    :left(cents) => (year, max(case_model.earned(self, year) - cents, 0))
  }
}

// What each period paid, in cents.
pub fn Drawn.paychecks(self) -> List<Int> {
  listed = @listed()
  var paid =
    listed.map(period => max(case_model.usual_share(self, period) + period.drawn.overpaid, 0))
  for year in all_years {
    if @evens_out
        and case_model.due(self, year) is some(due)
        and case_model.own_periods(self, year).last() is some(last) {
      others = case_model.own_periods(self, year).sum(index => paid[index]) - paid[last]
      paid[last] = max(due - others + listed[last].drawn.overpaid, 0)
    }
  }

  paid
}

pub fn Drawn.case(self) -> Case {
  var case = Case {
    agreement: @world.terms(),
    retirement: [],
    history: @world.history(),
    payroll: Payroll {
      periods_per_year: @periods_per_year,
      periods: [],
      current_salary: @current_salary(),
      lump_sums_issued: Money.units(@lump_sums),
      deferred_pay: @deferred().map(((_, cents)) => Amount(Money.units(cents))),
    },
  }

  case.agreement.policy.protects_pay = @protects_pay
  case.history.employment = @spells()
  for day in 0..day_count { case.retirement.push_unique(@rates_on(day)) }
  for index, edit year in case.agreement.years { year.calendar = @calendar(index) }
  paychecks = @paychecks()
  for index, period in @listed() {
    (earlier, later) = (year_of(period.first), year_of(period.last))
    has_to_choose = earlier != later and (@has_calendar(earlier) or @has_calendar(later))
    case.payroll.periods.push(Period {
      from: on(period.first),
      to: on(period.last),
      paid: Money.units(paychecks[index]),
      back_pay_issued: Money.units(period.issued()),
      periods_per_year: period.drawn.periods_per_year,
      is_recess: period.is_recess(),
      school_year: if has_to_choose { on(start_of(period.year())) } else { none },
    })
  }

  case
}
