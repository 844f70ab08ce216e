# Notes

## Open questions
SPEC.md is a brief, so these were decided here. The owner should confirm them.

1. **What if more back pay was issued than is owed, and pay is protected?** The two promises pull
   apart. The extra is subtracted from every other period's back pay. What's still left is reported,
   and isn't taken back.
2. **What does restoring a frozen step do?** From the date that the later agreement gives, the
   teacher stands where they would have if that year had never been frozen. Earlier days don't
   change. To restore it with full back pay, give the frozen year's first day.
3. **What is "existing pay"?** It's what was paid in each period, and the salary that's paid today.
   So under protection, an overpaid period isn't set against an underpaid one.

## Rules that must always hold
1. Each day that I was employed has exactly one step and column, from that year's grid.
2. A frozen year gives me no step, unless a later agreement restores it.
3. Where the policy protects my pay, a correction never lowers it.
4. Back pay that I've already had is always subtracted, so nobody is paid twice.
5. Each pay period pays me for exactly the days that I worked in it, at each day's proper salary.
6. Retirement contributions follow the back pay, at the rates of the period that it's for.
