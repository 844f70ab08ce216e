# Salary Step Back Pay

A Stet library that corrects a teacher's place on a salary grid when experience or qualifications are recognized late. From each year's grid and the corrected history, it replays every placement, through freezes, top steps, promotions and [revised grids](#revising-a-grid-in-the-middle-of-a-year). It returns the back pay for each pay period, the retirement contributions on it, and the proper placement today. A school year that has a calendar is [settled by its working days](#settling-a-year-by-its-working-days).

## The command

    stet build
    tmp/main examples/curriculum_writer.json --today 2027-01-08

That prints a table of placements, a table of pay periods, and this summary:

    Back pay owed                           13,600.00
    Employee's retirement contributions      1,122.00
    Employer's retirement contributions      1,428.00
    Days employed outside these periods             8
    Placement on 2027-01-08              Lead, step 5
    Full-time salary                        64,800.00

`--json` prints the statement as JSON. With no file it reads standard input, and with no `--today` it uses the local date. It exits with 1 if the case is refused, 2 for a bad option or a file that can't be read, and 3 if output was lost.

## The library
`correct` in src/back_pay.stet takes a `Case` and a date. It returns a `Statement`, or fails with a `Problem`. It uses no files and no clock. It isn't a package that `stet add` can take, so call it from a module in src/:

```stet
import json
import time { Date }
import ./back_pay { Case }
import ./history { Credit }
import ./money { Money }

// What would be owed if one more year of earlier teaching counted?
pub fn owed_with_another_year(case_json: Str, today: Date) -> Money {
  var case = json.decode_strict<Case>(case_json)
  case.history.prior_experience.push(Credit { years: 1 })
  back_pay.correct(case, today).back_pay
}
```
For placements alone, use `Career.placement_on` in src/career.stet, or `replay` in src/timeline.stet.

## A case
Start from [the example](examples/curriculum_writer.json). A field with `?` may be left out. `from` and `to` both count as days of a span. Only the columns and each column's salaries have to be in order.

| Field | Meaning |
|-|-|
| `agreement.policy` | `protects_pay` says whether existing pay stands even if it's too high. `days_for_step` is the calendar days of employment in one school year that earn a step in the next. `max_prior_years?` limits the credit for earlier teaching. |
| `agreement.columns` | From lowest to highest. Each has a `name`, an `entry?` rule, and `waits_for_new_year?` if a move into it waits for a school year's first day. |
| `agreement.years` | Consecutive school years: `from`, `to`, and a `grid` of each column's full-time annual salaries from step 1 up. `is_frozen?` withholds the step that's due on its first day, until `restored_from?`. A `calendar?` has `terms`, each with `from` and `to`, and `holidays?`, a list of dates. A `revision?` has `from`, a date, and the `grid` for the rest of the year. |
| `retirement` | The `employee` and `employer` rates, such as 0.085, each `from` a date. |
| `history.employment` | Spells with `from`, `to?` and `load?`, which is 0.5 for half time. |
| `history.prior_experience?` | All earlier teaching that counts: `years`, and `counts_from?` if it doesn't count from the start. |
| `history.qualifications?` | Degrees, certificates and promotions: the `column` that each gives, `from` a date. |
| `payroll` | `periods_per_year`, such as 12 or 26. `current_salary` is the full-time annual salary being paid today. `lump_sums_issued?` is the total of back pay that was issued for no one period. `deferred_pay?` is earned pay that's held for later paychecks of the last period's year. |
| `payroll.periods` | `from`, `to`, the gross salary `paid` at the time, and `back_pay_issued?` for it since, which is negative if pay was recovered. A period may have its own `periods_per_year?`, or `is_recess?` if no salary is due. `school_year?` is the first day of its year, and is needed if it overlaps several and any has a calendar. |

List the payroll's whole period, even if the teacher was hired or left within it, and leave out one that hasn't ended. A period is *ordinary* if it isn't a recess and doesn't give its own `periods_per_year`. **A case is refused if its longest ordinary period has more than three days more than its shortest.** Months, half months and fortnights all pass. Give an odd period its own `periods_per_year`, such as 24 for half a month or 6 for two months. Such a period, or a recess, is taken as meant at any length and is compared with nothing, even if its number is the payroll's own.

A case is also refused for these mistakes, if it has no other fault:
- **A `periods_per_year` that doesn't fit the periods.** The payroll's number, times the ordinary periods' average length, can't be over 384 days. And no more ordinary periods than that number plus one can start in one school year.
- **A calendar that can't be its year's.** At least a third of the year's days have to be working days, so list all its terms, even those still to come. Each holiday has to be within the year.
- **Deferred pay with no paycheck to come.** `deferred_pay` can't be above 0 if the last period ends on or after its year's last day.
- **A period that has more recovered than it paid,** where pay is protected. List a recovery under the periods that were overpaid.

Other mistakes give a wrong statement and aren't refused. These are some of them:
- **A `periods_per_year` that's slightly wrong, or too low for a short list of periods.** Months pass with 11, and with 6 if only seven are listed.
- **A calendar that lacks only a little,** such as a holiday or a short term. The whole salary is earned on the working days that it gives.
- **Deferred pay of which part is already listed.** That part is subtracted twice, so lower `deferred_pay` as each paycheck that pays it is listed.
- **A smaller recovery under the wrong period.** Where pay is protected, the overpaid period keeps its pay and the recovery is owed again, unless both periods are in one settled year.
- **A wrong length that the rule can't see.** It can't see a period that's cut by only a few days, or a case whose ordinary periods are all cut alike, as when it has only one. Each still gets a whole period's pay.
- **A late paycheck that's listed in the period when it came.** A paycheck that was made up later goes under `back_pay_issued` for its own period, and not in the later period's `paid`. Otherwise, where pay is protected, it's owed again, unless both periods are in one settled year.
- **A school year that's split in two.** Each part is taken as a year, so a step can be gained or lost. For a raise in the middle of a year, give it a `revision`.
- **A lump sum that was for periods which aren't listed.** All of it is subtracted from those that are.

A column's `entry` chooses the step of a teacher who moves into it, and never goes past its top step:

| `entry` | The new step |
|-|-|
| `"same_step"`, the default | is the same number |
| `"by_experience"` | counts every year of experience, even those spent at a top step |
| `{"steps_back": 1}` | is that many lower, but at least 1 |
| `{"raise_of_at_least": 2500}` | is the lowest that gives such a raise, as for a promotion |

The `entry` decides even where it lands on a lower salary, as when the new column's top step is too low. Protection covers only existing pay, which is what was really paid and not recovered, and today's salary. It doesn't hold the salary that the old column would have given.

[NOTES.md](NOTES.md) has the finer rules.

## Revising a grid in the middle of a year
If an agreement changes salaries or adds a top step partway through a school year, give that year a `revision` with the whole new grid. This one adds 600 to each salary in [the June leaver's example](examples/june_leaver.json), and a step 6:

```json
"revision": {
  "from": "2025-03-01",
  "grid": {"BA": [48600, 50400, 52200, 54000, 55800, 57600]}
}
```
From that day to the year's end, it's the year's grid: for salaries, for a new hire's step and for moves between columns. Its salaries may be higher or lower. Pay and earnings follow each day's salary, so that teacher earns 51,843.00 in place of 51,600.00.

On that day a teacher keeps their column and step, with one exception. If their column gains steps, a teacher at its old top goes up one step, even during a break, if their years of experience are at least that old top step's number. The years are counted as for `by_experience`. The step adds no experience, and comes before any move between columns on the same day.

A revision is refused if it's dated on the year's first day or outside the year, if it gives a column fewer steps than the year began with, or if its grid has a fault that a year's own would be refused for. The message names the year.

It has these limits:
- **A year can have only one revision.**
- **It ends with its year.** Put a lasting raise or top step in the later years' own grids too.
- **A frozen year withholds the new top step** until the year is restored. The revised salaries still apply.

## Settling a year by its working days
Teachers earn their salary on working days, but are paid through the summer. Give a school year a `calendar`, and its pay follows what was earned, however the paychecks were spread:

```json
"calendar": {
  "terms": [
    {"from": "2024-09-02", "to": "2024-12-20"},
    {"from": "2025-01-06", "to": "2025-06-27"}
  ],
  "holidays": ["2025-02-17", "2025-04-18", "2025-04-21", "2025-05-26", "2025-06-19"]
}
```
The working days are the Mondays to Fridays in the terms, except holidays. Each one that's a day of employment in a listed period earns that day's salary times its load, divided by the year's working days.

The teacher in [this example](examples/june_leaver.json) left on 30 June, and was paid 4,000 a month through August, on a proper salary of 51,600:

    tmp/main examples/june_leaver.json --today 2025-09-15

The statement has one more table, which is `years` in JSON:

    From        To          Working days  Days worked     Earned  Settled       Paid  Back pay
    2024-09-01  2025-08-31           200          200  51,600.00  yes      48,000.00  3,600.00

The summer's paychecks stand, and 3,600.00 is owed: 300.00 for each month to June, and 600.00 for August. Without the calendar, the teacher would be told to repay 5,000.00.

A year is *settled* once it has ended, if it has a period of its own and all its days of employment are in listed periods. Its *due* is then what it earned. To settle the last period's year sooner, give the `deferred_pay` that the payroll holds for its later paychecks, even if that's 0, and its due is that much less. The due is shared among the year's own periods, starting from what each one paid, so a large paycheck is set against a small one even where pay is protected.

An unsettled year's periods are paid by their calendar days, as if it had no calendar, so its back pay can change when it's settled. If such a year has a period of its own or a day worked, the statement is *provisional*, and the summary ends with a line for each one, by date:

    Provisional: the year from 2024-09-01 isn't settled, because it hasn't ended.

The reason is the first that applies: it has no pay period of its own, it hasn't ended, or it has days of employment outside the listed periods. JSON always has `is_provisional`, true or false, but not the reasons. The library gives each as its year's `provisional_because`.

It has these limits:
- **Protection keeps whatever a provisional statement overpays.** If one is paid, and the year then settles for less, the difference isn't taken back.
- **An unlisted summer paycheck counts as unpaid.** List a leaver's paychecks after their last day too, or that money is owed again.
- **A school year's dates must include its summer paychecks.** If it ends in June, July's paycheck belongs to the next year or to none, and doesn't count toward it.
- **A period that straddles two years isn't split.** Its whole paycheck goes to the year that it names. If only one of the two is settled, its days in the other year can be paid twice or not at all.

## What's proved, and what's tested
These are proved of `correct`, for every case and date. The claims are at its top, apart from one on revisions that follows it, and src/promises/ defines their terms.

**Refusals**
- A case gets a statement if it has none of the faults and mistakes that NOTES.md lists for `correct`, and is refused if it has any. So a case whose ordinary periods differ in length by more than three days never gets one. Nor does one with a `periods_per_year`, a calendar, deferred pay or a recovery that's [refused above](#a-case).

**Placements**
- Each day of employment up to today has exactly one placement, and no other day has any. Its column, step and salary are on the grid that's in force on that day, which is the year's revision from its date on. Its load is that day's spell's.
- A revision changes no placement before its date. Two cases that differ only in revisions dated after a day place the teacher alike on that day.
- The column is the highest that the teacher is entitled to by that day.
- While a teacher stays in one column, a frozen year gives no step until it's restored. Any other year gives at most one, and one more if its revision gives the column more steps.
- Within a year, the step in a column holds still, unless a revision takes it from the old top to the next step. The next year adds the step that was earned, as far as the top, unless it's frozen.
- Those two rules don't cover the day when earlier teaching begins to count, or when the step of a year that had already begun is restored. The step can jump then.
- A move between columns can raise the step, even in a frozen year. But until the teacher qualifies for a `raise_of_at_least` column, the step is at most 1, plus their years of earlier teaching, plus the years begun since the hire that aren't frozen or have been restored.
- On every day, with no exception, the step is exactly what the rules of placement give. That includes who gets a revision's new top step, and where a move lands. This is proved against a second copy of the rules, in src/places.stet and src/career_rules.stet, so a rule that's wrong in both would pass.
- Today's placement is the one that's listed for today. Its salary is the grid's, or the current one if that's higher and pay is protected.

**Pay**
- Each pay period has one line, with its own dates and what it paid. From the first period to the last, each day of employment is in exactly one. The statement counts the days of employment outside them.
- Outside a settled year, a period's pay by the grid is its *usual share*. That comes from its days, each at its own salary and load, and is right to the nearest cent. A recess's is nothing.
- A period's corrected pay is its pay by the grid, or its *existing pay* if that's more and pay is protected. Existing pay is its `paid` less any recovery, and doesn't include back pay that was issued for it.
- Where pay is protected, no period's back pay is negative.
- Back pay never takes a period above its pay by the grid, counting its paycheck and its earlier back pay.
- The back pay is the periods' corrected pay, less all that was paid and all the back pay that was issued. The one exception is when that's below 0 and pay is protected: then nothing is owed, and the excess is reported.
- No period gets more than it's still owed. A lump sum comes off the oldest debts first, and only the last period is charged for what's left of it.
- Each period's contributions are its back pay times the rates on its last day, to the nearest cent. The totals are the periods' sums.

**Years with a calendar**
- Each year that has a calendar and overlaps a listed period has exactly one row, by date, and there's no other row. Its working days, days worked and earnings are what the rules give a day at a time, rounded once to the nearest cent. Its paid and back pay are the totals of its own periods.
- A year is settled just when the rules above say so.
- A statement is provisional exactly when it has an unsettled year with a period of its own or a day worked. Just those years have a reason, which is the first that applies.
- A settled year's pay by the grid adds up to exactly what it earned, less any deferred pay, whatever its paychecks were. Once the periods reach its last day, nothing comes off for deferred pay.
- That amount, its due, is shared in the order that NOTES.md gives.
- A settled year's corrected pay adds up to its due, or to its existing pay if that's more and is protected. So within that year, nobody gets the whole due and keeps the large paychecks on top. Every recovery counts in full.

**Where the proofs stop**
- They begin at a `Case` and end at a `Statement`. Reading JSON, printing, the command's options and exit codes, and which fault a refusal names are only tested.
- They take the case as it's written, so they don't catch any other mistake in it, such as an unlisted summer paycheck or a slightly wrong `periods_per_year`.
- Pay is proved for each period and each settled year, and not for each day across years. Where a period straddles two years and either is settled, its days can be paid twice or not at all. Even if both are settled, protection lets one year keep an extra paycheck while the other is owed it again.
- They say nothing of a call that panics. Indexes and overflow are checked at run time wherever the compiler doesn't rule them out, and tests try the largest amounts.

**Only tested, on generated cases**
- Whole statements agree with a separate model that goes a day at a time, with breaks, loads, lump sums, recoveries, revisions, calendars and deferred pay together.
- A revision that repeats its year's grid changes no placement.
- Once a statement has been paid, the next one owes nothing.
- If a statement isn't provisional, the same case gives the same pay on a later date.
- Where nothing was recovered, moving pay between a settled year's paychecks doesn't change the total back pay.
- More experience never lowers a salary or the back pay, and lifting a freeze never lowers a salary.
- A refusal for unlike lengths names the earliest shortest and longest ordinary periods.
- The order in which a case lists its years, rates, history and periods changes nothing, and placements are listed by date.
