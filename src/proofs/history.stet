// Lemmas for the proofs in history.stet.
part of history

spec fn are_apart(spans: [Span]) -> Bool {
  every index, one in spans {
    every other_index, other in spans {
      index == other_index or one.to < other.from or other.to < one.from
    }
  }
}

spec fn days_of(spell: Spell, from: Int, until: Int) -> Int {
  max(
    min(until, epoch_day(spell.to else end_of_calendar) + 1) - max(from, epoch_day(spell.from)),
    0,
  )
}

// No day is counted twice, since no two spells share one.
proof fn spells_add_up_to_days(history: History, from: Int, until: Int) {
  decreases until - from
  claim if history.is_valid() {
    history.employment.sum(spell => days_of(spell, from, until))
      == range_list(from, until).count(day => history.works_on(day))
  }

  if from >= until or not history.is_valid() { return }
  spells_add_up_to_days(history, from, until - 1)
  spells = history.employment
  last = until - 1
  if spells.find_where(
    spell => epoch_day(spell.from) <= last <= epoch_day(spell.to else end_of_calendar)
  ) is some(at) {
    prove every index, spell in spells {
      index == at or spell.ends_before(spells[at]) or spells[at].ends_before(spell)
    }

    sum_differs_at(
      spells,
      at,
      spell => days_of(spell, from, until),
      spell => days_of(spell, from, last),
    )
  }
}
