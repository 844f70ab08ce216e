# Notes

## Rules that must always hold
1. Each day that I was employed has exactly one step and column, from that year's grid.
2. A frozen year gives me no step, unless a later agreement restores it.
3. Where the policy protects my pay, a correction never lowers it.
4. Back pay that I've already had is always subtracted, so nobody is paid twice.
5. Each pay period pays me for exactly the days that I worked in it, at each day's proper salary.
6. Retirement contributions follow the back pay, at the rates of the period that it's for.
7. A case whose ordinary periods differ in length by more than three days never gets a statement. A
   period is ordinary if it isn't a recess and doesn't give its own `periods_per_year`.

## Other rules
Placement
- A new hire starts in the highest column that they already qualify for, at step 1 plus their whole
  years of earlier teaching. Parts of years are added up, and what's left over is dropped.
- Steps come on a school year's first day. Part-time days count in full toward one.
- A teacher who returns from a break keeps their place. Unpaid leave is entered as a break.
- If a column gains steps, a teacher at its old top climbs one a year. If it loses theirs, they take
  its new top.
- A freeze doesn't stop a move between columns, or a rise in the grid's own salaries. The step that
  it withholds doesn't count as experience until it's restored. Work in the frozen year itself still
  earns the next year's step.
- From the date of a restoration, the teacher stands where they would have if that year had never
  been frozen. Earlier days don't change. For full back pay, give the frozen year's first day.
- Experience with `counts_from` leaves earlier days alone, and then acts as if it had always counted.
- Moves only go up, so a demotion can't be entered. On one day, the yearly step comes first, and
  then moves from the lowest column up.
- A column's `entry` decides the step, even where it lands on a lower salary. Protection covers only
  existing pay, so recognizing a qualification can reduce the back pay.
- A school year has one grid, so a raise in the middle of it can't be entered.

Pay
- A period pays the annual salary, times the load, divided by the periods in a year. If any of that
  changes within it, its calendar days are averaged. It's rounded once, and half a cent goes up.
- Only the listed periods get back pay. Days of employment before or after them are counted in the
  statement.
- Existing pay is what was paid in each period, less any of it that has been recovered, and the
  salary that's paid today. So under protection, an overpaid period isn't set against an underpaid
  one, and a recovery is only given back as far as the grid's pay.
- A paycheck that was made up later goes under `back_pay_issued` for its own period, and not in the
  later period's `paid`.
- Under protection, back pay that was issued beyond what a period is owed is subtracted from the
  other periods' back pay. What's still left is reported, and isn't taken back.
- A lump sum is subtracted from the oldest periods first. Without protection, what's left of it is
  recovered in the last period, and overpaid periods are set against underpaid ones.
- Contributions are on the back pay that's still owed, since issued back pay is taken to have had
  its own. They use the rates on the period's last day, are rounded in each period, have no yearly
  ceiling, and are negative on a recovery. Back pay is gross, with no interest or tax.

A case is refused as it's read if
- a field isn't known or is given twice, an amount is over 10 billion, or one credit is over 100 years

`correct` refuses a case if
- a school year, a spell or a period ends before it starts
- there's no column, two have one name, or a grid or a qualification names one that isn't listed
- school years overlap or leave a gap, or the day of the hire or a day of employment up to today is
  in none of them
- a grid lacks a column, or a step pays less than the one before it. For a column that was
  introduced later, give earlier grids any salary, and date the qualification from its introduction.
- a restoration is for a year that isn't frozen, or is dated before that year
- there's no employment, or spells of it overlap
- there's no pay period, or periods overlap, skip a day of employment or end after today
- a period has no retirement rates, or two sets of rates begin on one day
- its ordinary periods differ in length by more than three days. The message gives the dates and the
  days of the shortest and the longest, taking the earliest on a tie. Any other fault is named first.
