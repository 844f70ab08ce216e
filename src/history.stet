// The teacher's side of a case: when they worked, and what should have been recognized.
part proofs/history

import time { Date, epoch_day }
import ./agreement { Column }
import ./problem { Problem }
import ./spans { Span }

// The whole corrected history, including what was recognized all along.
pub data History {
  employment: List<Spell>,
  prior_experience: List<Credit> = [],
  qualifications: List<Qualification> = [],
}

// The part of a full-time post that's worked and paid.
pub type Load = Decimal(4) where 0 < it <= 1

pub const full_load: Load = 1

// A time in employment at one load. Unpaid leave is a gap between two spells.
pub data Spell {
  from: Date,
  to: Date? = none,  // the last day, or none if it hasn't ended
  load: Load = full_load,
}

pub type Years = Decimal(2) where 0 <= it <= 100

// Teaching from before the hire.
pub data Credit {
  years: Years,
  counts_from: Date? = none,  // none if it counts from the start
}

// A degree, a certificate or a promotion that entitles the teacher to a column.
pub data Qualification { column: Text, from: Date }

fn Credit.counts_on(self, day: Date) -> Bool { (@counts_from else day) <= day }

const end_of_calendar = Date { year: 9999, month: 12, day: 31 }

pub fn Spell.span(self) -> Span { Span { from: @from, to: @to else end_of_calendar } }

// There's some employment, and no day is worked twice.
pub spec fn History.is_valid(self) -> Bool {
  opaque
  @employment.size > 0
    and (every spell in @employment { spell.from <= (spell.to else spell.from) })
    and every index, one in @employment {
      every other_index, other in @employment {
        index == other_index or one.ends_before(other) or other.ends_before(one)
      }
    }
}

pub spec fn Spell.ends_before(self, other: Spell) -> Bool {
  @to is some(last) and last < other.from
}

// Returns the day of the hire. Fails if there's none, or if a day would be worked twice.
pub fn History.checked_hire_date(self) -> Date {
  claim succeeds == @is_valid()
  claim if succeeds { @starts_on(result) }

  spans = @employment.map(spell => spell.span()).sorted_by(span => span.from)
  spec unsorted = @employment.map(spell => spell.span())
  prove are_apart(spans) == are_apart(unsorted)
  prove (every span in spans { span.from <= span.to })
    == (every span in unsorted { span.from <= span.to })
  prove @is_valid()
    == (unsorted.size > 0
      and are_apart(unsorted)
      and every span in unsorted { span.from <= span.to })
  for index, span in spans {
    invariant every done in 0..index { spans[done].from <= spans[done].to }
    invariant every later in 0..index {
      every earlier in 0..later { spans[earlier].to < spans[later].from }
    }

    if span.is_backwards() { fail Problem.backwards(span) }
    if index > 0 and span.from <= spans[index - 1].to { fail Problem.employed_twice(span.from) }
  }

  spans.first()?.from else fail Problem.no_employment
}

pub spec fn History.starts_on(self, day: Date) -> Bool {
  (any spell in @employment { spell.from == day })
    and every spell in @employment { day <= spell.from }
}

pub spec fn History.names_only(self, columns: [Column]) -> Bool {
  every held in @qualifications {
    any column in columns { column.name == held.column }
  }
}

pub spec fn History.is_employed(self, day: Date) -> Bool {
  any spell in @employment { spell.from <= day and day <= (spell.to else day) }
}

pub spec fn History.has_load(self, load: Load, day: Date) -> Bool {
  opaque
  any spell in @employment {
    spell.from <= day and day <= (spell.to else day) and spell.load == load
  }
}

pub fn History.spell_on(self, day: Date) -> read Spell? {
  claim if result is some(spell) { @has_load(spell.load, day) }

  @employment.first_where(spell => spell.span().covers(day))
}

// The same as `is_employed`, for a day that's given by its number.
pub spec fn History.works_on(self, day: Int) -> Bool {
  any spell in @employment {
    epoch_day(spell.from) <= day and day <= epoch_day(spell.to else end_of_calendar)
  }
}

pub spec fn History.calendar_days_employed(self, from: Date, to: Date) -> Int {
  range_list(epoch_day(from), epoch_day(to) + 1).count(day => @works_on(day))
}

pub fn History.days_employed(self, during: Span) -> Int {
  claim if @is_valid() { result == @calendar_days_employed(during.from, during.to) }

  proof spells_add_up_to_days(self, epoch_day(during.from), epoch_day(during.to) + 1)

  @employment.sum(spell => spell.span().overlap(during).days())
}

// Returns the part of each spell that's in a span, if it has one.
pub fn History.spans_in(self, during: Span) -> List<Span> {
  claim every span in result { span.from <= span.to }
  claim every day: Date {
    (any span in result { span.from <= day <= span.to })
      == (during.from <= day <= during.to and @is_employed(day))
  }

  @employment.map(spell => spell.span().overlap(during)).filter(span => not span.is_backwards())
}

// Says whether the teacher has qualified by then for a column that guarantees a raise.
pub spec fn History.is_promoted(self, columns: [Column], day: Date) -> Bool {
  any held in @qualifications {
    held.from <= day and any column in columns {
      column.name == held.column and column.entry is :raise_of_at_least(_)
    }
  }
}

// The whole years of earlier teaching that count on a day, up to any limit.
pub spec fn History.years_credited(self, most: Size?, day: Date) -> Int {
  whole = @prior_experience.sum(credit => if credit.counts_from is some(from) and day < from {
    0
  } else {
    credit.years.units
  }) / 100

  if most is some(limit) and limit < whole { limit } else { whole }
}

// Returns the whole years that count on this day. Parts of years are added up first.
pub fn History.prior_years(self, day: Date) -> Int {
  hundredths =
    @prior_experience.sum(credit => if credit.counts_on(day) { credit.years.units } else { 0 })
  hundredths / 100
}
