// Lemmas that show that adding up by stretches is the same as adding up by days.
part of usual_share

spec fn stretch_pay_in(period: Period, stretch: Stretch) -> Int {
  stretch.placement.salary.units * stretch.load.units
    * days_shared(epoch_day(period.from), epoch_day(period.to) + 1, stretch)
}

spec fn days_shared(from: Int, until: Int, stretch: Stretch) -> Int {
  max(min(until, epoch_day(stretch.to) + 1) - max(from, epoch_day(stretch.from)), 0)
}

proof fn stretch_adds_up_to_days(from: Int, until: Int, stretch: Stretch) {
  decreases until - from
  claim range_list(from, until).sum(day => stretch_pay_on(day, stretch))
    == stretch.placement.salary.units * stretch.load.units * days_shared(from, until, stretch)

  if from < until { stretch_adds_up_to_days(from, until - 1, stretch) }
}

proof fn stretches_add_up_to_days(period: Period, stretches: [Stretch]) {
  spec from = epoch_day(period.from)
  spec until = epoch_day(period.to) + 1
  claim stretches.sum(stretch => stretch_pay_in(period, stretch))
    == range_list(from, until).sum(day => annual_pay_on(day, stretches))

  prove every stretch in stretches {
    stretch_pay_in(period, stretch)
      == range_list(from, until).sum(day => stretch_pay_on(day, stretch))
  } by {
    stretch_adds_up_to_days(from, until, stretch)
  }

  sum_by_rows_or_columns(
    stretches,
    range_list(from, until),
    (stretch, day) => stretch_pay_on(day, stretch),
    stretch => stretch_pay_in(period, stretch),
    day => annual_pay_on(day, stretches),
  )
}
