# Notes

## Rules that must always hold
1. Each day that I was employed has exactly one step and column. They and the day's salary come from
   the grid that's in force on that day. A revision changes no placement before its date.
2. A frozen year gives me no step, unless a later agreement restores it.
3. Where the policy protects my pay, a correction never lowers it.
4. Back pay that I've already had is always subtracted, so nobody is paid twice.
5. Outside a settled year, each pay period pays me for exactly the days that I worked in it, at each
   day's proper salary.
6. A settled year's pay by the grid adds up to exactly what my working days earned, less any deferred
   pay, however the payroll spread my paychecks.
7. Retirement contributions follow the back pay, at the rates of the period that it's for.
8. A statement is marked provisional exactly when its table of years has an unsettled year with a
   period of its own or a day worked.
9. A case with any mistake in the last list below never gets a statement.

## Other rules
Placement
- A new hire starts in the highest column that they already qualify for, at step 1 plus their whole
  years of earlier teaching. Parts of years are added up, and what's left over is dropped.
- Yearly steps come on a school year's first day, one at a time, as far as the column's top.
  Part-time days count in full toward one.
- A teacher who returns from a break keeps their place. Unpaid leave is entered as a break.
- If a new year's grid gives a column more steps, a teacher at its old top climbs one a year. If it
  loses theirs, they take its new top.
- A freeze doesn't stop a move between columns, or a rise in the grid's own salaries. The step that
  it withholds doesn't count as experience until it's restored. Work in the frozen year itself still
  earns the next year's step.
- Until a teacher qualifies for a `raise_of_at_least` column, no move takes their step above 1, plus
  their earlier teaching, plus the years begun since the hire that aren't frozen or are restored.
- A restoration, or experience with `counts_from`, leaves earlier days alone. From its date the
  teacher stands where they would have all along, even by a revision's top step. For full back pay,
  restore a year from its first day.
- A revision's grid is also the one for a new hire's step and for moves between columns. A move that
  waits for a new year still waits.
- On a revision's date a teacher keeps their column and step. But if the column gains steps, one at
  its old top goes up a step, even during a break, if their years of experience are at least that old
  top step's number. The years are those that `by_experience` counts, and this step adds none.
- On one day, the yearly step or the revision comes first, and then moves from the lowest column up.
- The statement lists placements by date.

Pay
- A period's usual share is the annual salary, times the load, divided by the periods in a year. If
  any of that changes within it, its calendar days are averaged. It's rounded once, and half a cent
  goes up. A recess's is 0. Outside a settled year, that's the period's pay by the grid.
- Only the listed periods get back pay, and each has one line. Its corrected pay is its pay by the
  grid, or its existing pay if that's more and is protected. Today's salary is chosen the same way.
- Under protection, an overpaid period is only set against an underpaid one of the same settled year,
  and a recovery is only given back as far as the grid's pay. Back pay that was issued beyond what a
  period is owed comes off the other periods', and none of it is taken back.
- A lump sum is subtracted from the oldest periods first. Without protection, what's left of it is
  recovered in the last period, and overpaid periods are set against underpaid ones.
- Contributions are on the back pay that's still owed, since issued back pay is taken to have had
  its own. They have no yearly ceiling, and are negative on a recovery. Back pay is gross, with no
  interest or tax.

Years with a calendar
- The working days are the Mondays to Fridays in the terms, except holidays. A holiday that's listed
  twice, or is in the year but isn't a weekday of a term, changes nothing.
- A day worked is a working day of employment in any listed period, even a recess or another year's
  period. It earns that day's salary times its load, divided by the year's working days. The year's
  earnings are rounded once, and half a cent goes up.
- A period's year is the one that it overlaps, or the one that its `school_year` names. It has none
  if it overlaps none, or overlaps several without calendars and names none.
- For settling, a year has ended from its last day on, and even a day of employment that isn't a
  working day has to be listed. Its due is its earnings, less any deferred pay.
- In a settled year, each period's pay by the grid starts at what it paid, less any recovery, but at
  least 0. If the due is more than their total, those below their usual share are raised toward it,
  oldest first, and the year's last period takes any rest, even if it's a recess. If the due is less,
  those above their usual share are lowered toward it, oldest first, and any rest comes from the
  latest periods first, none going below 0. Protection, issued back pay, lump sums and contributions
  then work on those figures.
- The table of years, which is `years` in JSON, has a row for each year that has a calendar and
  overlaps a listed period, by date. Its `paid` and `back_pay` are the totals of its own periods.
- The summary ends with a line for each year that makes it provisional, by date. The reason is the
  first that applies: it has no pay period of its own, it hasn't ended, or it has days of employment
  outside the listed periods. The library gives that as the year's `provisional_because`.
- JSON always has `is_provisional`, but not the reasons. A statement that was saved without that
  field reads as not provisional, so work it out again before relying on it.

A case is refused as it's read if
- a field isn't known or is given twice, an amount is over 10 billion, or one credit is over 100 years

`correct` refuses a case for a fault if
- a school year, a spell or a period ends before it starts
- there's no column, two have one name, or a grid or a qualification names one that isn't listed
- school years overlap or leave a gap, or the day of the hire or a day of employment up to today is
  in none of them
- a grid lacks a column, or a step pays less than the one before it. For a column that was
  introduced later, give earlier grids any salary, and date the qualification from its introduction.
- a revision is dated on its year's first day or outside the year, gives a column fewer steps than
  the year began with, or has a grid with any fault that a year's own grid is refused for. The
  message names the year.
- a restoration is for a year that isn't frozen, or is dated before that year
- a term ends before it starts, overlaps another or leaves its year, or a calendar has no working day
- there's no employment, or spells of it overlap
- there's no pay period, or periods overlap, skip a day of employment or end after today
- a period overlaps several years, any of which has a calendar, and gives no `school_year`
- a period's `school_year` isn't the first day of a year that it overlaps
- there's `deferred_pay`, and the last period has no year, or its year has no calendar, has employment
  before the first listed period, or earned less than that
- a period has no retirement rates, or two sets of rates begin on one day

If it has no fault, `correct` refuses it for the first of these mistakes
- its ordinary periods differ in length by more than three days. A period is ordinary if it isn't a
  recess and doesn't give its own `periods_per_year`, even the payroll's number. Any other is taken
  as meant at any length. The message gives the dates and the days of the shortest and the longest,
  taking the earliest on a tie.
- the payroll's `periods_per_year`, times the ordinary periods' exact average length, is over
  384 days, which is 24 half months of 16 days
- more than `periods_per_year` plus one ordinary periods start in one school year, whichever year
  they belong to
- a calendar's working days are fewer than a third of its year's days, or it has a holiday outside
  its year, even if that year has no pay period. So list all its terms, even those still to come.
  The earliest such year is named.
- `deferred_pay` is above 0, and the last period ends on or after its year's last day
- pay is protected, and a period has more recovered than it paid. The earliest is named.
