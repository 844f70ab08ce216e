// Lemmas that show that adding up by periods is the same as adding up by days.
part of payroll

proof fn gap_is_unworked(periods: [Period], index: Int, history: History, today: Date) {
  require 0 < index < periods.size

  spec from = epoch_day(periods[index - 1].to) + 1
  spec until = epoch_day(periods[index].from)
  spec worked = range_list(from, until).count(day => history.works_on(day))
  claim if are_in_order(periods, today) and skip_no_work(periods, history) { worked == 0 }
  claim if worked <= 0 {
    every day in from..until { not history.works_on(day) }
  }

  count_range(range_list(from, until), day => history.works_on(day))
  prove every day in from..until { range_list(from, until)[day - from] == day }
  if are_in_order(periods, today) {
    prove every day in from..until { not has_day(periods, day) }
  }
}

// Periods share no day, so their days of employment add up.
pub proof fn periods_add_up_to_days(periods: [Period], history: History, from: Int, today: Date) {
  require are_in_order(periods, today)
  require every spell in history.employment { from <= epoch_day(spell.from) }

  spec days = range_list(from, epoch_day(today) + 1)
  claim periods.sum(period => history.calendar_days_employed(period.from, period.to))
    == days.count(day => history.works_on(day) and has_day(periods, day))

  decreases periods.size

  last = periods.last() else return
  earlier = periods[..periods.size - 1]
  periods_add_up_to_days(earlier, history, from, today)
  days_within(history, last, from, epoch_day(today) + 1)
}

proof fn days_within(history: History, period: Period, from: Int, until: Int) {
  require every spell in history.employment { from <= epoch_day(spell.from) }
  decreases until - from
  claim range_list(from, until)
      .count(day => history.works_on(day) and epoch_day(period.from) <= day <= epoch_day(period.to))
    == range_list(epoch_day(period.from), min(epoch_day(period.to) + 1, until))
      .count(day => history.works_on(day))

  if from < until {
    days_within(history, period, from, until - 1)
  } else {
    count_range(
      range_list(epoch_day(period.from), min(epoch_day(period.to) + 1, until)),
      day => history.works_on(day),
    )
  }
}
