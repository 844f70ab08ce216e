// Runs of whole days.
import json { Json }
import time { Date }

// The days from `from` to `to`, including both.
pub data Span { from: Date, to: Date }

pub Span is Json

pub Span is Shown {
  fn text(self) -> Text { "{@from} to {@to}" }
}

pub fn Span.covers(self, day: Date) -> Bool { @from <= day <= @to }

pub fn Span.is_backwards(self) -> Bool { @to < @from }

pub fn Span.days(self) -> Int { max(time.days_between(@from, @to) + 1, 0) }

// Returns the days that are in both spans, which is backwards if there are none.
pub fn Span.overlap(self, other: Span) -> Span {
  Span {
    from: if @from < other.from { other.from } else { @from },
    to: if @to < other.to { @to } else { other.to },
  }
}

// This is for spans that aren't backwards.
pub fn Span.overlaps(self, other: Span) -> Bool { @from <= other.to and other.from <= @to }

pub fn Span.contains(self, other: Span) -> Bool { @from <= other.from and other.to <= @to }

pub fn is_day_before(day: Date, next: Date) -> Bool { time.days_between(day, next) == 1 }

// Returns the days after one date and before a later one, which is backwards if there are none.
pub fn between(earlier: Date, later: Date) -> Span {
  require earlier < later

  Span {
    from: earlier.plus_days(1) else panic("there's a later date"),
    to: later.plus_days(-1) else panic("there's an earlier date"),
  }
}
