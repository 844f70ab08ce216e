# Reviews

## 2027-01-09, at 11870f5
**No bug was found.**

### What was tried
- 5,000 generated cases on real calendars, through the built command, against a new day-by-day model
  of NOTES.md. They mixed revisions, freezes, restorations, moves, breaks, straddling periods,
  recoveries, lump sums and deferred pay, often on the same or adjacent days. All 4,447 statements
  and 553 refusals agreed. The printed periods matched the JSON, a paid statement left nothing owed,
  more experience never lowered the back pay, and lifting freezes never lowered a salary.
- Odd input: repeated fields and grid columns, nulls, extra decimals, huge numbers, bad dates, a
  byte-order mark, UTF-16, control characters in a name, and a file that's cut short or doubled.
  Also links, pipes, a full disk, time zones, and the command's own output as its input.
- The largest amounts, and the years 0 and 9999. Fifty revised years with a spell and a pay period
  for every day take 8 s.
- README.md's library sample, and a `Case` and a `Statement` written to JSON and read back.

### For the owner to decide
Each of these follows README.md or NOTES.md, so none counts as a bug. Each gets a statement with no
warning, and could hurt someone. Should any be refused, flagged or worked out differently? "The
leaver" is examples/june_leaver.json on 2025-09-15, who is owed 3,600.00. "The writer" is
examples/curriculum_writer.json on 2027-01-08, who is owed 13,600.00.

1. **The year that a straddling period names moves money.** Take a flat 52,000, paid 2,000 a
   fortnight from 2024-09-01, and September years whose calendars have one term, to 30 June.
   - The teacher leaves on 2025-09-12, isn't protected, and the last fortnight, from 2025-08-31,
     names the first year. They're told to repay 2,000.00, though they earned 54,396.31 and were paid
     54,000.00. The second year has no period of its own, so it's never settled.
   - README.md doesn't name this one, where both years are settled. The teacher stays, is protected,
     and has 56 fortnights on 2026-11-01. If the two straddling ones name the first and third years,
     the first keeps 27 paychecks, and the second, with 25, is owed 2,000.00. The two had already
     been paid just the 104,000.00 that they earned.
2. **An unsettled year can ask for money back.** If the leaver's first period starts on Monday
   2 September, a day after the hire, they're told to repay 5,000.00, though every working day is
   listed. On 2025-08-15, with periods through July and no `deferred_pay`, they're told to repay
   1,000.00. The summary doesn't say that either figure is provisional.
3. **Summer paychecks can be owed again.** The leaver is owed 11,600.00 if July and August aren't
   listed, or if pay is protected and the school year ends on 30 June.
4. **`periods_per_year` isn't compared with the periods' length.** With the writer's months, 26 gives
   0.00 and 10 gives 40,180.00. README.md's four mistakes don't name this.
5. **Those four mistakes,** tried on the writer: October's paycheck listed in November gives
   17,050.00. Splitting the first year on 1 March gives 16,300.00. Leaving out the first year's
   periods takes the whole lump sum off the later ones. With a hire on 16 September, no lump sum and
   one period that paid 2,000, starting it on the 16th gives 2,550.00 in place of 275.00.
6. **A revision that isn't repeated in the next year's grid is undone.** With the ticket's case 5 and
   the writer's later years, the teacher falls from step 6 on 57,000 to step 5 on 56,400.
7. **A frozen year withholds a revision's top step** (the open question in NOTES.md). Case 5, frozen,
   gives 7,200.00 in place of 8,250.00. Someone with the same five years who is hired on the
   revision's day starts on step 6, above the teacher who was already there.
8. **A late paycheck loses its protection.** If the writer's last period paid 6,000, which is 600
   over the grid, 13,000.00 is owed. If that paycheck came late, and so is under `back_pay_issued`,
   the 600 comes off other periods, and 12,400.00 is owed.
9. **A promotion can cut pay, even under protection.** Give the writer five years of earlier teaching,
   and Lead only its first two steps in the last year. The promotion puts them on 59,400 in place of
   64,200, and lowers the back pay from 24,200.00 to 22,600.00.

## 2027-01-09, at 6769acb
**No bug was found.** This review looked where the one above didn't.

### What was tried
- Rules 9 and 10 of NOTES.md, against builds from before calendars and before revisions. On 3,000
  generated cases, many with several faults, each printed statement and refusal was the same.
- 2,729 generated statements. A payroll that was short of the grid by a known amount was owed just
  that. Splitting spells or credits, repeating qualifications and adding an unused column changed
  nothing. The placements, periods, years and totals were printed as the JSON gave them.
- Paying those statements in two rounds. The total was never less than one statement gives, and a
  third round owed nothing in any period. Under protection it can be more, as in 11 below.
- The ticket's seven cases through the built command, and `Career.placement_on` and `replay` from a
  caller of their own, on every day of 456 cases.
- Malformed `entry` rules, escaped repeats of a field, other ways to write numbers and dates, column
  names in other scripts, odd options, and closed input and output.
- One size at a time on a 45-year career: 180 years, 300 columns, 1,000 steps or qualifications, and
  thousands of credits, rates, terms or holidays. None took a second.

### For the owner to decide
These go on from the list above, with the same leaver and writer. Each follows README.md or NOTES.md,
and gets a statement with no warning. Should any be refused, flagged or worked out differently?

10. **A recovery that's listed in the period when it was taken is paid out again,** under protection.
    README.md warns of this for a late paycheck, but not for a recovery.
    - The writer's first September paid 8,000, and 4,000 was recovered. Listed under September, that
      leaves 13,600.00 owed. Listed under October, it gives 17,050.00.
    - Settling the year doesn't cure it if the recovery is more than that period paid. Protect the
      leaver, pay them 5,000 a month, and recover 8,400 under August. They've had just the 51,600.00
      that they earned, and are owed 3,400.00. With 700 recovered under each month, it's 0.00.
11. **Protection makes a provisional overpayment final.** Protect the leaver, but hire them on
    2025-06-01 with no end, and list 1,520 a month from June. On 31 July they're owed 5,560.00, though
    the whole year earns 4,902.00. If that's paid, they keep 5,218.00 too much when the year is settled
    on 31 August. Had the school waited, it would have owed 342.00.
12. **A calendar that lists only the terms so far earns the whole salary in them.** Let the leaver go
    on 2024-12-20, with four periods and `deferred_pay` of 0, on 2025-01-15. With only the autumn
    term, they earn 51,600.00 in place of 20,640.00, and are owed 35,600.00.
13. **`deferred_pay` is easy to get wrong.**
    - If the leaver's 8,000 is left in the case once July and August are listed, they're told to
      repay 4,400.00.
    - Protect the leaver and let them stay. On 2025-06-30, with ten periods and 8,000 deferred, the
      3,600.00 already covers the whole year, but the summary gives today's salary as 51,600.00. If the
      payroll then pays that rate in July and August, they keep 600.00 too much.
14. **A promotion can pass over a move that's waiting, for good.** Date the writer's certificate
    2025-01-15. Promoted on 2025-09-01, they're at Lead step 5 today, and are owed 14,800.00. Promoted
    a day sooner, they're at step 3, and are owed 10,009.68.
15. **A demotion is taken and ignored.** Make the writer Lead from 2025-09-01, and BA+Cert again from
    2026-09-01. They're still Lead today, on 64,800.00.
16. **Steps go by calendar days, even with a calendar.** In the leaver's year, a spell from 1 March to
    31 August has 81 working days and earns a step. One from 6 January to 27 June has 120, and doesn't.
17. **A missed paycheck is made up at the grid's rate, not the protected one.** Pay the writer 6,000 a
    month from September 2026, on a current salary of 72,000, but nothing in December. That month is
    owed 5,400.00, though the summary says to pay 72,000.00 a year.
18. **Contributions can be due with no back pay to take them from,** when the rates have changed. Pay
    the writer just the grid, with no protection or lump sum, but 4,000 more in the first period and
    4,000 less in the last. The back pay is 0.00, and their contribution is 20.00.
19. **More mistakes that README.md's four don't name,** tried on the writer: the earlier teaching
    listed twice gives 20,800.00, and Lead listed before BA+Cert loses the promotion and
    gives 12,200.00.
