# Salary Step Back Pay

A Stet library that corrects a teacher's place on a salary grid when experience or qualifications are recognized late. From each year's grid and the corrected history, it replays every placement, through freezes, top steps and promotions. It returns the back pay for each pay period, the retirement contributions on it, and the proper placement today.

## The command

    stet build
    tmp/main examples/curriculum_writer.json --today 2027-01-08

That prints a table of placements, a table of pay periods, and this summary:

    Back pay owed                           13,600.00
    Employee's retirement contributions      1,122.00
    Employer's retirement contributions      1,428.00
    Days employed outside these periods             8
    Placement on 2027-01-08              Lead, step 5
    Full-time salary                        64,800.00

`--json` prints the statement as JSON. With no file it reads standard input, and with no `--today` it uses the local date. It exits with 1 if the case is refused, 2 for a bad option or a file that can't be read, and 3 if output was lost.

## The library
`correct` in src/back_pay.stet takes a `Case` and a date. It returns a `Statement`, or fails with a `Problem`. It uses no files and no clock. From a module in src/:

```stet
import json
import time { Date }
import ./back_pay { Case }
import ./history { Credit }
import ./money { Money }

// What would be owed if one more year of earlier teaching counted?
pub fn owed_with_another_year(case_json: Str, today: Date) -> Money {
  var case = json.decode_strict<Case>(case_json)
  case.history.prior_experience.push(Credit { years: 1 })
  back_pay.correct(case, today).back_pay
}
```
For placements alone, use `Career.placement_on` in src/career.stet, or `replay` in src/timeline.stet.

## A case
Start from [the example](examples/curriculum_writer.json). A field with `?` may be left out. `from` and `to` both count as days of a span. Only the columns and each column's salaries have to be in order.

| Field | Meaning |
|-|-|
| `agreement.policy` | `protects_pay` says whether existing pay stands even if it's too high. `days_for_step` is the calendar days of employment in one school year that earn a step in the next. `max_prior_years?` limits the credit for earlier teaching. |
| `agreement.columns` | From lowest to highest. Each has a `name`, an `entry?` rule, and `waits_for_new_year?` if a move into it waits for a school year's first day. |
| `agreement.years` | Consecutive school years: `from`, `to`, and a `grid` of each column's full-time annual salaries from step 1 up. `is_frozen?` withholds the step that's due on its first day, until `restored_from?`. |
| `retirement` | The `employee` and `employer` rates, such as 0.085, each `from` a date. |
| `history.employment` | Spells with `from`, `to?` and `load?`, which is 0.5 for half time. |
| `history.prior_experience?` | All earlier teaching that counts: `years`, and `counts_from?` if it doesn't count from the start. |
| `history.qualifications?` | Degrees, certificates and promotions: the `column` that each gives, `from` a date. |
| `payroll` | `periods_per_year`, such as 12 or 26. `current_salary` is the full-time annual salary being paid today. `lump_sums_issued?` is the total of back pay that was issued for no one period. |
| `payroll.periods` | `from`, `to`, the gross salary `paid` at the time, and `back_pay_issued?` for it since, which is negative if pay was recovered. A period may have its own `periods_per_year?`, or `is_recess?` if no salary is due. |

A column's `entry` chooses the step of a teacher who moves into it, and never goes past its top step:

| `entry` | The new step |
|-|-|
| `"same_step"`, the default | is the same number |
| `"by_experience"` | counts every year of experience, even those spent at a top step |
| `{"steps_back": 1}` | is that many lower, but at least 1 |
| `{"raise_of_at_least": 2500}` | is the lowest that gives such a raise, as for a promotion |

[NOTES.md](NOTES.md) has the finer rules, and the open questions.

## What's proved, and what's tested
These are proved for every case that gets a statement:
- Each day of employment up to today has exactly one placement, and no other day has any. Its column, step and salary are on the grid of that day's school year.
- After the hire, experience grows only in years that aren't frozen or have been restored. Unless the agreement has a `raise_of_at_least` column, no step is ahead of that experience. Which years were worked for long enough, the credit for earlier teaching and the exact step are only tested.
- Where pay is protected, no period's back pay is negative, and today's salary is at least the current one.
- The back pay is the periods' corrected pay, less all that was paid and all the back pay that was issued. The one exception is when that's below 0 and pay is protected: then nothing is owed, and the excess is reported. The corrected pay itself is only tested.

The first two are about the agreement's years as they were read in and checked. That reading is only tested.

Placements are tested against a separate day-by-day model, and a period's pay against a sum of its days, both on generated cases. Examples test the contributions, the refusals and the command. Indexes and overflow are checked at run time wherever the compiler doesn't rule them out.
