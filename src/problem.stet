// The reasons for refusing a case. Nothing is guessed, since a guess would change someone's pay.
import time { Date }
import ./money { Amount }
import ./spans { Span }

pub type Problem =
  | backwards(Span)
  | no_columns
  | repeated_column(Text)
  | unknown_column(Text)
  | years_not_consecutive(earlier: Span, later: Span)
  | missing_column(year: Date, column: Text)
  | falling_salary(year: Date, column: Text)
  | nothing_to_restore(year: Date, restored: Date)
  | misdated_revision(year: Span, from: Date)
  | faulty_revision(year: Date, fault: Problem)
  | steps_removed(year: Date, column: Text)
  | backwards_term(year: Date, term: Span)
  | term_outside_year(year: Span, term: Span)
  | terms_overlap(year: Date, one: Span, other: Span)
  | no_working_day(year: Date)
  | no_employment
  | employed_twice(Date)
  | no_grid(Date)
  | no_periods
  | paid_twice(Date)
  | missing_period(Span)
  | period_not_over(Span)
  | year_not_chosen(Span)
  | wrong_year(period: Span, named: Date)
  | repeated_rates(Date)
  | no_rates(Date)
  | deferred_without_calendar(last_period: Span)
  | deferred_from_midyear(year: Date)
  | deferred_not_earned(year: Date, earned: Amount)
  | unlike_lengths(shortest: Span, longest: Span)
  | periods_per_year_too_high(Int)
  | periods_per_year_too_low(number: Int, year: Date, starts: Int)
  | too_few_working_days(year: Date, count: Int)
  | holiday_outside_year(year: Span, holiday: Date)
  | no_paycheck_to_come(year: Date)
  | recovered_more_than_paid(period: Span)

pub Problem is Shown {
  fn text(self) -> Text {
    match self {
      :backwards(span) => "{span} ends before it starts"
      :no_columns => "the agreement has no columns"
      :repeated_column(name) => "two columns are named {name}"
      :unknown_column(name) => "the agreement has no column named {name}"
      :years_not_consecutive(earlier, later) =>
        "the year {later} doesn't start on the day after the year {earlier}"
      :missing_column(year, column) => "the grid from {year} has no steps for column {column}"
      :falling_salary(year, column) =>
        "in the grid from {year}, a step of column {column} pays less than the one before it"
      :nothing_to_restore(year, restored) =>
        "the year from {year} has no frozen step to restore on {restored}"
      :misdated_revision(year, from) =>
        "the revision from {from} has to be within its year, {year}, and after its first day"
      :faulty_revision(year, fault) =>
        "the revision of the year from {year} has a fault: {fault.text()}"
      :steps_removed(year, column) =>
        "the revision of the year from {year} gives column {column} fewer steps than the year "
          + "began with"
      :backwards_term(year, term) =>
        "in the year from {year}, the term {term} ends before it starts"
      :term_outside_year(year, term) => "the term {term} isn't within its year, {year}"
      :terms_overlap(year, one, other) =>
        "in the year from {year}, the terms {one} and {other} overlap"
      :no_working_day(year) => "the calendar of the year from {year} has no working day"
      :no_employment => "the history has no employment"
      :employed_twice(day) => "two spells of employment cover {day}"
      :no_grid(day) => "no school year has a grid for {day}, which is a day of employment"
      :no_periods => "the payroll has no pay periods"
      :paid_twice(day) => "two pay periods cover {day}"
      :missing_period(gap) => "no pay period covers {gap}, which has days of employment"
      :period_not_over(span) => "the pay period {span} ends after today"
      :year_not_chosen(span) =>
        "the pay period {span} overlaps more than one school year. Give the first day of its own "
          + "as its school_year"
      :wrong_year(period, named) =>
        "the pay period {period} doesn't overlap a school year that starts on {named}"
      :repeated_rates(day) => "two sets of retirement rates begin on {day}"
      :no_rates(day) => "no retirement rates are in force on {day}"
      :deferred_without_calendar(period) =>
        "deferred_pay is given, but the last pay period, {period}, doesn't belong to a school year "
          + "with a calendar"
      :deferred_from_midyear(year) =>
        "deferred_pay is given, but the year from {year} has employment before the first pay period"
      :deferred_not_earned(year, earned) => "deferred_pay is more than the {earned.text().with_commas()} that the year from {year} has earned"
      :unlike_lengths(shortest, longest) =>
        "the pay periods {with_days(shortest)} and {with_days(longest)} differ in length by more "
          + "than 3 days. List the payroll's whole period, or give an odd period its own "
          + "periods_per_year"
      :periods_per_year_too_high(number) =>
        "the payroll's periods_per_year of {number} doesn't fit the periods: that many ordinary "
          + "ones would last over 384 days"
      :periods_per_year_too_low(number, year, starts) =>
        "the payroll's periods_per_year of {number} doesn't fit the periods: {starts} ordinary "
          + "ones start in the year from {year}"
      :too_few_working_days(year, count) =>
        "the calendar of the year from {year} has only {count.with_noun("working day")}, which is "
          + "fewer than a third of the year's days. List all its terms"
      :holiday_outside_year(year, holiday) => "the holiday {holiday} isn't within its year, {year}"
      :no_paycheck_to_come(year) =>
        "deferred_pay is above 0, but the year from {year} has no paycheck to come"
      :recovered_more_than_paid(period) =>
        "the pay period {period} has more recovered than it paid. List a recovery under the "
          + "periods that were overpaid"
    }
  }
}

fn with_days(span: Span) -> Text { "{span} ({span.days().with_noun("day")})" }
