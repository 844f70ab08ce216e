// Sends generated cases through `correct`, with breaks, loads, lump sums, recoveries, calendars and
// revisions together.
import random
import ./back_pay { Case, Statement, correct }
import ./case_model
import ./drawn_cases { Drawn }
import ./mending { Mistake, mended }
import ./money { Money }
import ./retirement { Contributions }
import ./worlds { Day, Few, all_years, day_count, final_day, on, year_count }

// Returns the mended case with all its calendars and with none, and the same for its revisions.
fn each_way(drawn: Drawn) -> Drawn {
  mended(Drawn {
    ..drawn,
    calendars: each(drawn.calendars, [none; year_count]),
    world: each(drawn.world, drawn.world.unrevised()),
  })
}

fn statement_of(drawn: Drawn, case: Case) -> Statement { correct(case, on(drawn.today())) }

fn refused_for(drawn: Drawn) -> Mistake? {
  _ = statement_of(drawn, drawn.case()) catch problem {
    return match problem {
      :periods_per_year_too_high(_) => :high_number
      :periods_per_year_too_low(_, _, _) => :low_number
      :too_few_working_days(_, _) | :holiday_outside_year(_, _) => :wrong_calendar
      :no_paycheck_to_come(_) => :late_deferral
      :recovered_more_than_paid(_) => :large_recovery
      else => panic("{problem}")
    }
  }

  none
}

test "a case is refused for each of its mistakes in turn, until all are mended" (unmended: Drawn) {
  var drawn = copy unmended
  for mistake in Mistake.all {
    if mending.has(drawn, mistake) { expect refused_for(drawn) == mistake }
    mending.mend(edit drawn, mistake)
  }

  expect refused_for(drawn) is none
}

test "a whole statement is what a model gives" (unmended: Drawn) {
  drawn = each_way(unmended)
  found = statement_of(drawn, drawn.case())
  (lines, kept) = case_model.period_lines(drawn)
  expect found.as_of == on(drawn.today())
  expect found.today == case_model.today(drawn)
  expect found.periods == lines
  expect found.years == case_model.year_lines(drawn, lines)
  expect found.is_provisional
    == all_years.any(year => case_model.provisional_because(drawn, year) is not none)
  expect found.excess_kept == kept
  expect found.back_pay == lines.sum(line => line.back_pay)
  expect found.contributions.employee == lines.sum(line => line.contributions.employee)
  expect found.contributions.employer == lines.sum(line => line.contributions.employer)

  expect found.placements.map(stretch => stretch.from).is_sorted()

  var days_outside = 0
  for day in 0..day_count {
    stretches = found.placements.filter(stretch => stretch.from <= on(day) <= stretch.to)
    if day > drawn.today() or not drawn.is_employed(day) {
      expect stretches.is_empty()
      continue
    }

    expect stretches.map(stretch => (stretch.placement, stretch.load))
      == [(drawn.world.model_placement(day), drawn.load_on(day))]
    if not lines.any(line => line.from <= on(day) <= line.to) { days_outside += 1 }
  }

  expect found.days_outside_periods == days_outside
}

test "once a statement has been paid, the next one owes nothing" (unmended: Drawn) {
  drawn = each_way(unmended)
  var case = drawn.case()
  first = statement_of(drawn, case)
  for index, line in first.periods { case.payroll.periods[index].back_pay_issued += line.back_pay }

  second = statement_of(drawn, case)
  expect second.periods.all(line => line.back_pay == 0)
  expect second.contributions == Contributions { employee: 0, employer: 0 }
  expect second.excess_kept == first.excess_kept
}

// This is the clerk's side of the rule, so it doesn't ask which years are settled.
test "a figure that isn't provisional doesn't change as time passes" (unmended: Drawn) {
  drawn = mended(unmended)
  found = statement_of(drawn, drawn.case())
  if not found.is_provisional {
    expect correct(drawn.case(), on(final_day)).periods == found.periods
  }
}

test "the order in which a case lists things changes nothing" (unmended: Drawn, seed: u64) {
  drawn = each_way(unmended)
  var case = drawn.case(), rng = random.new(seed)
  rng.shuffle(edit case.agreement.years)
  rng.shuffle(edit case.retirement)
  rng.shuffle(edit case.history.employment)
  rng.shuffle(edit case.history.prior_experience)
  rng.shuffle(edit case.history.qualifications)
  rng.shuffle(edit case.payroll.periods)
  expect statement_of(drawn, case) == statement_of(drawn, drawn.case())
}

test "recognizing more experience never lowers the back pay" (
  unmended: Drawn,
  credit: (Few, Day?),
) {
  drawn = each_way(unmended)
  var better = copy drawn.world, case = drawn.case()
  before = statement_of(drawn, case)
  better.credits.push(credit)
  case.history.prior_experience = better.history().prior_experience
  expect statement_of(drawn, case).back_pay >= before.back_pay
}

test "moving pay between a settled year's paychecks doesn't change what's owed" (
  unmended: Drawn,
  seed: u64,
) {
  drawn = mended(unmended)
  var case = drawn.case(), rng = random.new(seed)
  for edit period in case.payroll.periods {
    period.back_pay_issued = max(period.back_pay_issued, 0)
  }

  before = statement_of(drawn, case)
  for year in all_years {
    if case_model.due(drawn, year) is none { continue }
    own = case_model.own_periods(drawn, year)
    from = own[rng.below(own.size)]
    moved = Money.units(rng.below(case.payroll.periods[from].paid.units + 1))
    case.payroll.periods[from].paid -= moved
    case.payroll.periods[own[rng.below(own.size)]].paid += moved
  }

  after = statement_of(drawn, case)
  expect (after.back_pay, after.excess_kept) == (before.back_pay, before.excess_kept)
}
