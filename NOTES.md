# Notes

## Open questions for the owner
The spec is a short brief. Each of these was decided as written here, and each can change a figure.

1. **Which days make up a month?** A calendar month in Brasília time (UTC−03:00). Some vendors
   bill from the 2nd to the 1st.
2. **How is the peak rounded?** The average is taken every five minutes, and the highest is rounded
   up to a whole MSU. A vendor that averages those over each hour may bill slightly less.
3. **Are tiers graduated?** Yes: each MSU costs the price of the tier that it falls in. There is no
   base fee, and a product's current tiers and partitions apply to every month.
4. **Is a cap hard or soft?** Hard: the partition never uses more than the cap in any five minutes.
   A soft cap, which only acts once the rolling average reaches it, isn't modeled.
5. **What runs first under a cap?** Work that isn't a recorded job, and then the jobs' work, oldest
   first. A delayed job catches up as fast as the cap allows, so one that can't use more processors
   than it did would finish later than reported.
6. **Does a job that was already late count against a trial?** Yes. The spec says "never", so any
   late job in the month does, even in a partition that the trial doesn't touch.
7. **Should gaps in the readings stop a recommendation?** They don't, so that a month can be
   planned before it ends. Every estimate and report lists its gaps.
8. **Should work that a trial pushes into the next month be priced?** It isn't, and it could raise
   that month's peak. The report says how much there is.

## Rules that must always hold
1. A product is charged for the highest four-hour average of what its partitions used together, at
   the same moments. Peaks at different times are never added up.
2. Each MSU of a peak is charged once, at its tier's price, and a lower peak never costs more.
3. A trial never destroys or invents work. Every unit runs or is reported as unfinished, and none
   runs before it's due.
4. A capped partition never uses more than its cap during the month.
5. A trial that misses a deadline, or leaves work unfinished, is never recommended.
6. Only contract staff change prices and partitions, and only operators change readings, jobs and
   trials. Strangers see nothing.
7. What the service has acknowledged is still there after a crash.
