# Reviews

## 2027-01-09, at 11870f5
**No bug was found.**

### What was tried
- 5,000 generated cases on real calendars, through the built command, against a new day-by-day model
  of NOTES.md. They mixed revisions, freezes, restorations, moves, breaks, straddling periods,
  recoveries, lump sums and deferred pay, often on the same or adjacent days. All 4,447 statements
  and 553 refusals agreed. The printed periods matched the JSON, a paid statement left nothing owed,
  more experience never lowered the back pay, and lifting freezes never lowered a salary.
- Odd input: repeated fields and grid columns, nulls, extra decimals, huge numbers, bad dates, a
  byte-order mark, UTF-16, control characters in a name, and a file that's cut short or doubled.
  Also links, pipes, a full disk, time zones, and the command's own output as its input.
- The largest amounts, and the years 0 and 9999. Fifty revised years with a spell and a pay period
  for every day take 8 s.
- README.md's library sample, and a `Case` and a `Statement` written to JSON and read back.

### For the owner to decide
Each of these follows README.md or NOTES.md, so none counts as a bug. Each gets a statement with no
warning, and could hurt someone. Should any be refused, flagged or worked out differently? "The
leaver" is examples/june_leaver.json on 2025-09-15, who is owed 3,600.00. "The writer" is
examples/curriculum_writer.json on 2027-01-08, who is owed 13,600.00.

1. **The year that a straddling period names moves money.** Take a flat 52,000, paid 2,000 a
   fortnight from 2024-09-01, and September years whose calendars have one term, to 30 June.
   - The teacher leaves on 2025-09-12, isn't protected, and the last fortnight, from 2025-08-31,
     names the first year. They're told to repay 2,000.00, though they earned 54,396.31 and were paid
     54,000.00. The second year has no period of its own, so it's never settled.
   - README.md doesn't name this one, where both years are settled. The teacher stays, is protected,
     and has 56 fortnights on 2026-11-01. If the two straddling ones name the first and third years,
     the first keeps 27 paychecks, and the second, with 25, is owed 2,000.00. The two had already
     been paid just the 104,000.00 that they earned.
2. **An unsettled year can ask for money back.** If the leaver's first period starts on Monday
   2 September, a day after the hire, they're told to repay 5,000.00, though every working day is
   listed. On 2025-08-15, with periods through July and no `deferred_pay`, they're told to repay
   1,000.00. The summary doesn't say that either figure is provisional.
3. **Summer paychecks can be owed again.** The leaver is owed 11,600.00 if July and August aren't
   listed, or if pay is protected and the school year ends on 30 June.
4. **`periods_per_year` isn't compared with the periods' length.** With the writer's months, 26 gives
   0.00 and 10 gives 40,180.00. README.md's four mistakes don't name this.
5. **Those four mistakes,** tried on the writer: October's paycheck listed in November gives
   17,050.00. Splitting the first year on 1 March gives 16,300.00. Leaving out the first year's
   periods takes the whole lump sum off the later ones. With a hire on 16 September, no lump sum and
   one period that paid 2,000, starting it on the 16th gives 2,550.00 in place of 275.00.
6. **A revision that isn't repeated in the next year's grid is undone.** With the ticket's case 5 and
   the writer's later years, the teacher falls from step 6 on 57,000 to step 5 on 56,400.
7. **A frozen year withholds a revision's top step** (the open question in NOTES.md). Case 5, frozen,
   gives 7,200.00 in place of 8,250.00. Someone with the same five years who is hired on the
   revision's day starts on step 6, above the teacher who was already there.
8. **A late paycheck loses its protection.** If the writer's last period paid 6,000, which is 600
   over the grid, 13,000.00 is owed. If that paycheck came late, and so is under `back_pay_issued`,
   the 600 comes off other periods, and 12,400.00 is owed.
9. **A promotion can cut pay, even under protection.** Give the writer five years of earlier teaching,
   and Lead only its first two steps in the last year. The promotion puts them on 59,400 in place of
   64,200, and lowers the back pay from 24,200.00 to 22,600.00.
