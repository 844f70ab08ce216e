// The teacher's side of a case: when they worked, and what should have been recognized.
import time { Date }
import ./calendar { Span }
import ./problem { Problem }

// The whole corrected history, including what was recognized all along.
pub data History {
  employment: List<Spell>,
  prior_experience: List<Credit> = [],
  qualifications: List<Qualification> = [],
}

// The part of a full-time post that's worked and paid.
pub type Load = Decimal(4) where 0 < it <= 1

pub const full_load: Load = 1

// A time in employment at one load. Unpaid leave is a gap between two spells.
pub data Spell {
  from: Date,
  to: Date? = none,  // the last day, or none if it hasn't ended
  load: Load = full_load,
}

pub type Years = Decimal(2) where 0 <= it <= 100

// Teaching from before the hire.
pub data Credit {
  years: Years,
  counts_from: Date? = none,  // none if it counts from the start
}

// A degree, a certificate or a promotion that entitles the teacher to a column.
pub data Qualification { column: Text, from: Date }

fn Credit.counts_on(self, day: Date) -> Bool { (@counts_from else day) <= day }

const end_of_calendar = Date { year: 9999, month: 12, day: 31 }

pub fn Spell.span(self) -> Span { Span { from: @from, to: @to else end_of_calendar } }

// Returns the day of the hire. Fails if there's none, or if a day would be worked twice.
pub fn History.checked_hire_date(self) -> Date {
  claim if succeeds {
    every spell in @employment { result <= spell.from }
  }

  spans = @employment.map(spell => spell.span()).sorted_by(span => span.from)
  for index, span in spans {
    if span.is_backwards() { fail Problem.backwards(span) }
    if index > 0 and span.from <= spans[index - 1].to { fail Problem.employed_twice(span.from) }
  }

  spans.first()?.from else fail Problem.no_employment
}

pub spec fn History.is_employed(self, day: Date) -> Bool {
  any spell in @employment { spell.from <= day and day <= (spell.to else day) }
}

pub spec fn History.has_load(self, load: Load, day: Date) -> Bool {
  opaque
  any spell in @employment {
    spell.from <= day and day <= (spell.to else day) and spell.load == load
  }
}

pub fn History.spell_on(self, day: Date) -> read Spell? {
  claim if result is some(spell) { @has_load(spell.load, day) }

  @employment.first_where(spell => spell.span().covers(day))
}

pub fn History.days_employed(self, during: Span) -> Int {
  @employment.sum(spell => spell.span().overlap(during).days())
}

// Returns the whole years that count on this day. Parts of years are added up first.
pub fn History.prior_years(self, day: Date) -> Int {
  hundredths =
    @prior_experience.sum(credit => if credit.counts_on(day) { credit.years.units } else { 0 })
  hundredths / 100
}
