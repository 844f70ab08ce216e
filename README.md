# Salary Step Back Pay

When a school agrees late that a teacher's experience or qualifications should have counted, it owes them back pay. This Stet library, with a small command, works out how much. You give it a *case*, which holds the salary agreement, the teacher's corrected history and what the payroll paid. It returns a *statement* of the back pay for each pay period, the retirement contributions on it, and where the teacher should stand today.

## Terms
- A *grid* is a school year's table of annual salaries. Each *column* is for a qualification or a post, and each *step* in it is for a year of experience. A teacher's column and step are their *placement*. A *frozen* year gives no step, unless a later agreement *restores* it.
- A period's *pay by the grid* is what its placements should have paid.
- *Protected pay* stands even if it's above the grid, where the agreement says so. Protection covers only *existing pay*, which is today's salary and what each period paid, less anything that was recovered.
- A year with a calendar of working days can be *settled*. Its pay then follows what those days earned, however the paychecks were spread. Until then, a statement that depends on it is *provisional*, and its figures can change.

## Running it
From the project's top folder, run:

    stet build
    tmp/main examples/curriculum_writer.json --today 2027-01-08

That prints a table of placements, a table of pay periods, and this summary:

    Back pay owed                           13,600.00
    Employee's retirement contributions      1,122.00
    Employer's retirement contributions      1,428.00
    Days employed outside these periods             8
    Placement on 2027-01-08              Lead, step 5
    Full-time salary                        64,800.00

`--json` prints the statement as JSON. With no file the command reads standard input, and with no `--today` it uses the local date. It exits with 1 if the case is refused, 2 for a bad option or a file that can't be read, and 3 if output was lost. A refusal says what's wrong, and [NOTES.md](NOTES.md) lists the reasons, along with the finer rules.

**Read [Before you pay](#before-you-pay) before you rely on a statement.**

## Writing a case
Start from [the example](examples/curriculum_writer.json). A field with `?` may be left out. `from` and `to` both count as days of a span. Only the columns and each column's salaries have to be in order.

| Field | Meaning |
|-|-|
| `agreement.policy` | `protects_pay` says whether pay is protected. `days_for_step` is the calendar days of employment in one school year that earn a step in the next. `max_prior_years?` limits the credit for earlier teaching. |
| `agreement.columns` | They go from lowest to highest. Each has a `name`, an `entry?` rule, and `waits_for_new_year?` if a move into it waits for a school year's first day. |
| `agreement.years` | Each school year has `from`, `to`, and a `grid` of each column's full-time salaries from step 1 up. `is_frozen?` withholds the step that's due on its first day, until `restored_from?`. A `revision?` has a date, `from`, and a whole new `grid`, higher or lower, for the rest of the year. A `calendar?` has `terms`, each with `from` and `to`, and `holidays?`, a list of dates. |
| `retirement` | These are the `employee` and `employer` rates, such as 0.085, each `from` a date. |
| `history.employment` | Each spell has `from`, `to?` and `load?`, which is 0.5 for half time. |
| `history.prior_experience?` | List all earlier teaching that counts, with its `years`, and `counts_from?` if it doesn't count from the start. |
| `history.qualifications?` | Each degree, certificate or promotion gives a `column`, `from` a date. |
| `payroll` | `periods_per_year` is a number such as 12 or 26. `current_salary` is the full-time annual salary being paid today. `lump_sums_issued?` is the total of back pay that was issued for no one period. `deferred_pay?` is earned pay that's held for later paychecks of the last period's year. |
| `payroll.periods` | Each has `from`, `to`, the gross salary `paid` at the time, and `back_pay_issued?` for it since, which is negative if pay was recovered. `is_recess?` says that no salary is due. `school_year?` is the first day of its year, and is needed if it overlaps several and any has a calendar. |

List the payroll's whole period, even if the teacher was hired or left within it, and leave out one that hasn't ended. Give a period of an odd length its own `periods_per_year`, such as 24 for half a month or 6 for two months.

A column's `entry` chooses the step of a teacher who moves into it, and never goes past its top step:

| `entry` | The new step |
|-|-|
| `"same_step"`, the default | is the same number |
| `"by_experience"` | counts every year of experience, even those spent at a top step |
| `{"steps_back": 1}` | is that many lower, but at least 1 |
| `{"raise_of_at_least": 2500}` | is the lowest that gives such a raise, as for a promotion |

Teachers earn their salary on working days, but are paid through the summer, and a year's `calendar` accounts for that. [The June leaver](examples/june_leaver.json) is owed 3,600.00, but without one would be told to repay 5,000.00:

    tmp/main examples/june_leaver.json --today 2025-09-15

Such a year is settled once it has ended, if it has a period of its own and all its days of employment are in listed periods. To settle the last period's year sooner, give its `deferred_pay`, even if that's 0.

## Before you pay
These mistakes, among others, give a wrong statement and aren't refused:
- **A `periods_per_year` can be slightly wrong,** or too low for a short list of periods. Months pass with 11, and with 6 if only seven are listed.
- **A period that's cut short gets a whole period's pay** if it's cut by only a few days, or if all are cut alike, as when there's only one.
- **A summer paycheck counts as unpaid** if it isn't listed, or falls after its school year's last day. List a leaver's too, and let each year's dates include its summer.
- **A late paycheck is owed again** if it's listed in the period when it came, and so is a recovery that's listed under a period that wasn't overpaid. That happens where pay is protected, unless both periods are in one settled year. Put each under `back_pay_issued` for its own period.
- **A lump sum is all subtracted from the listed periods,** even if it was for others.
- **Deferred pay that's also listed is subtracted twice,** so lower `deferred_pay` as you list each paycheck that pays it.
- **A calendar can lack a holiday or a short term,** and the whole salary is then earned on the days that it gives.
- **A school year that's split in two counts as two,** so a step can be gained or lost. For a raise in the middle of a year, give it a `revision`.
- **Earlier teaching that's listed twice counts twice,** and columns that are listed out of order can lose a promotion.

Even a correct case has these limits:
- **Protection keeps whatever a provisional statement overpays,** if the year later settles for less.
- **Back pay for a year with `deferred_pay` already covers its later paychecks,** so if the payroll also raises those to today's salary, it overpays, and protection keeps the excess.
- **A period that straddles two years isn't split,** and its whole paycheck goes to the year that it names. If either is settled, its days can be paid twice or not at all. Even if both are, protection lets one year keep an extra paycheck while the other is owed it again.
- **A late paycheck isn't protected,** so any of it that's above the grid comes off the other periods' back pay.
- **A missed paycheck is made up at the grid's rate,** even if the protected salary is higher.
- **Contributions can be due with no back pay to take them from,** when an overpaid period and an underpaid one have different rates.
- **A move can lower a salary, and so the back pay,** since a column's `entry` decides the step and the old column's salary isn't protected.
- **A promotion passes over a move that's still waiting for a new year,** and the steps that the move would have given are lost for good.
- **A demotion is accepted and ignored,** since moves only go up.
- **A step is earned by calendar days even in a year with a calendar,** so a spell over the summer can earn one where a spell with more working days doesn't.
- **A year can have only one revision, which ends with it.** Put a lasting raise or top step in the later years' own grids too.
- **A frozen year withholds a revision's new top step** until it's restored, though the revised salaries apply.

## The library
`correct` in src/back_pay.stet takes a `Case` and a date. It returns a `Statement`, or fails with a `Problem`. It uses no files and no clock. It isn't a package that `stet add` can take, so call it from a module in src/:

```stet
import json
import time { Date }
import ./back_pay { Case }
import ./history { Credit }
import ./money { Money }

// What would be owed if one more year of earlier teaching counted?
pub fn owed_with_another_year(case_json: Str, today: Date) -> Money {
  var case = json.decode_strict<Case>(case_json)
  case.history.prior_experience.push(Credit { years: 1 })
  back_pay.correct(case, today).back_pay
}
```
For placements alone, use `Career.placement_on` in src/career.stet, or `replay` in src/timeline.stet.

## What's proved, and what's only tested
These are proved of `correct`, for every case and date. The claims are in src/back_pay.stet, and src/promises/ defines their terms.
- A case is refused exactly when it has a fault or a mistake that NOTES.md lists for `correct`.
- Each day of employment up to today has exactly one placement, on the grid that's in force that day, and in the highest column that the teacher is entitled to.
- Each step is what the rules of placement give. That's proved against a second copy of the rules, so one that's wrong in both would pass.
- While a teacher stays in one column, a frozen year gives no step until it's restored, though earlier teaching that begins to count, or an earlier year's restoration, can still raise the step.
- A revision changes no placement before its date.
- Outside a settled year, a period's pay by the grid is its days' share of the salary, to the nearest cent. Days of employment outside the periods are counted.
- A settled year's pay by the grid adds up to what its working days earned, less any deferred pay, and is shared in the order that NOTES.md gives. Within that year, nobody gets all of that and keeps large paychecks on top.
- Protected pay is never lowered, in any period or today.
- All issued back pay is subtracted, and back pay never takes a period above its pay by the grid. Under protection, any that was issued beyond all that's owed is reported instead.
- Each period's contributions are its back pay times the rates on its last day, to the nearest cent, and the totals are the periods' sums.
- The table of years has the right rows and figures, and a statement is provisional exactly when NOTES.md says, for the reason that it says.

The proofs take the case as it's written, so they remove none of [the limits above](#before-you-pay). They say nothing of a call that panics. Indexes and overflow are checked at run time wherever the compiler doesn't rule them out, and tests try the largest amounts.

Reading JSON, printing, the command's options and exit codes, and which fault a refusal names are only tested. So are these, on generated cases:
- Whole statements agree with a separate model that goes a day at a time.
- Once a statement has been paid, the next one owes nothing, and one that isn't provisional gives the same pay on a later date.
- More experience never lowers a salary or the back pay, and lifting a freeze never lowers a salary.
- A revision that repeats its year's grid changes no placement.
- Where nothing was recovered, moving pay between a settled year's paychecks doesn't change the total back pay.
- The order in which a case lists its years, rates, history and periods changes nothing.

`stet prove` checks the proofs, and `stet test --scripts` runs the tests.
