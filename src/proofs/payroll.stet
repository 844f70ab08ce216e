// Lemmas that show that adding up by stretches or by periods is the same as adding up by days.
part of payroll

spec fn stretch_pay_in(period: Period, stretch: Stretch) -> Int {
  stretch.placement.salary.units * stretch.load.units
    * days_shared(epoch_day(period.from), epoch_day(period.to) + 1, stretch)
}

spec fn days_shared(from: Int, until: Int, stretch: Stretch) -> Int {
  max(min(until, epoch_day(stretch.to) + 1) - max(from, epoch_day(stretch.from)), 0)
}

proof fn stretch_adds_up_to_days(from: Int, until: Int, stretch: Stretch) {
  decreases until - from
  claim range_list(from, until).sum(day => stretch_pay_on(day, stretch))
    == stretch.placement.salary.units * stretch.load.units * days_shared(from, until, stretch)

  if from < until { stretch_adds_up_to_days(from, until - 1, stretch) }
}

proof fn stretches_add_up_to_days(period: Period, stretches: [Stretch]) {
  spec from = epoch_day(period.from)
  spec until = epoch_day(period.to) + 1
  claim stretches.sum(stretch => stretch_pay_in(period, stretch))
    == range_list(from, until).sum(day => annual_pay_on(day, stretches))

  prove every stretch in stretches {
    stretch_pay_in(period, stretch)
      == range_list(from, until).sum(day => stretch_pay_on(day, stretch))
  } by {
    stretch_adds_up_to_days(from, until, stretch)
  }

  sum_by_rows_or_columns(
    stretches,
    range_list(from, until),
    (stretch, day) => stretch_pay_on(day, stretch),
    stretch => stretch_pay_in(period, stretch),
    day => annual_pay_on(day, stretches),
  )
}

proof fn gap_is_unworked(periods: [Period], index: Int, history: History, today: Date) {
  require 0 < index < periods.size

  spec from = epoch_day(periods[index - 1].to) + 1
  spec until = epoch_day(periods[index].from)
  spec worked = range_list(from, until).count(day => history.works_on(day))
  claim if are_in_order(periods, today) and skip_no_work(periods, history) { worked == 0 }
  claim if worked <= 0 {
    every day in from..until { not history.works_on(day) }
  }

  count_range(range_list(from, until), day => history.works_on(day))
  prove every day in from..until { range_list(from, until)[day - from] == day }
  if are_in_order(periods, today) {
    prove every day in from..until { not has_day(periods, day) }
  }
}

// Periods share no day, so their days of employment add up.
pub proof fn periods_add_up_to_days(periods: [Period], history: History, from: Int, today: Date) {
  require are_in_order(periods, today)
  require every spell in history.employment { from <= epoch_day(spell.from) }

  spec days = range_list(from, epoch_day(today) + 1)
  claim periods.sum(period => history.days_worked(period.from, period.to))
    == days.count(day => history.works_on(day) and has_day(periods, day))

  decreases periods.size

  last = periods.last() else return
  earlier = periods[..periods.size - 1]
  periods_add_up_to_days(earlier, history, from, today)
  days_within(history, last, from, epoch_day(today) + 1)
}

proof fn days_within(history: History, period: Period, from: Int, until: Int) {
  require every spell in history.employment { from <= epoch_day(spell.from) }
  decreases until - from
  claim range_list(from, until)
      .count(day => history.works_on(day) and epoch_day(period.from) <= day <= epoch_day(period.to))
    == range_list(epoch_day(period.from), min(epoch_day(period.to) + 1, until))
      .count(day => history.works_on(day))

  if from < until {
    days_within(history, period, from, until - 1)
  } else {
    count_range(
      range_list(epoch_day(period.from), min(epoch_day(period.to) + 1, until)),
      day => history.works_on(day),
    )
  }
}
