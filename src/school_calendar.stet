// The days on which a school year's salary is earned.
import time { Date }
import ./problem { Problem }
import ./spans { Span }

pub data Calendar { terms: List<Span>, holidays: List<Date> = [] }

// The working days are the Mondays to Fridays in the terms, except holidays.
pub spec fn Calendar.counts(self, day: Date) -> Bool {
  opaque
  1 <= time.weekday_of(day) <= 5
    and (any term in @terms { term.from <= day <= term.to })
    and every holiday in @holidays { holiday != day }
}

pub spec fn Calendar.count_in(self, year: Span) -> Int {
  year.from.through(year.to).count(day => @counts(day))
}

pub spec fn Calendar.is_valid(self, from: Date, to: Date) -> Bool {
  opaque
  (every term in @terms { from <= term.from <= term.to <= to })
    and (every later in 0..@terms.size {
      every earlier in 0..later {
        @terms[earlier].to < @terms[later].from or @terms[later].to < @terms[earlier].from
      }
    })
    and any day: Date { from <= day <= to and @counts(day) }
}

fn Calendar.is_working_day(self, day: Date) -> Bool {
  claim result == @counts(day)

  day.weekday() <= 5 and @terms.any(term => term.covers(day)) and not @holidays.has(day)
}

pub fn Calendar.working_days(self, during: Span) -> List<Date> {
  claim result == during.from.through(during.to).filter(day => @counts(day))

  during.from.through(during.to).filter(day => @is_working_day(day))
}

// Fails if a term seems to be mistyped, or if there's no day to earn the year's salary on.
pub fn Calendar.check(self, year: Span) {
  claim succeeds == @is_valid(year.from, year.to)

  for at, term in @terms {
    if term.is_backwards() { fail Problem.backwards_term(year.from, term) }
    if not year.contains(term) { fail Problem.term_outside_year(year, term) }
    if @terms[..at].first_where(other => other.overlaps(term)) is some(other) {
      fail Problem.terms_overlap(year.from, other, term)
    }
  }

  if @working_days(year).is_empty() { fail Problem.no_working_day(year.from) }
}
