# Notes

## Open questions for the owner
The spec is a short brief. Each of these was decided as written here, and all but the last can change
a figure or a verdict. The examples are at R$100 an MSU.

1. **Which days make up a month?** A calendar month in Brasília time (UTC−03:00). Some vendors
   bill from the 2nd to the 1st.
2. **How is the peak rounded?** The average is taken every five minutes, and the highest is rounded
   up to a whole MSU. A vendor that averages those over each hour may bill slightly less.
3. **Are tiers graduated?** Yes: each MSU costs the price of the tier that it falls in. There is no
   base fee, and a product's current tiers and partitions apply to every month.
4. **Is a cap hard or soft?** Hard: the partition never uses more than the cap in any five minutes.
   A soft cap, which only acts once the rolling average reaches it, isn't modeled.
5. **What runs first under a cap?** Work that isn't a recorded job, and then the jobs' work, oldest
   first. A delayed job catches up as fast as the cap allows, so one that can't use more processors
   than it did would finish later than reported. A 10 MSU job that's held back for all four of its
   hours is reported as done in 25 minutes if 100 MSU is then free. The alternative is to hold each
   job to its recorded rate, which would recommend fewer caps.
6. **Does a job that was already late count against a trial?** Yes. The spec says "never", so any
   late job in the month does, even in a partition that the trial doesn't touch.
7. **Should gaps in the readings stop a recommendation?** They don't, so that a month can be
   planned before it ends. Every estimate and report lists its gaps. But a gap can make up a saving:
   moving a job to a time when another of its product's partitions has no reading, and really used
   50 MSU, is recommended as saving R$5,000, and saves nothing. The alternative is an objection
   whenever a product that saves has a gap.
8. **Should work that a trial pushes into the next month be priced?** It isn't, and it could raise
   that month's peak. The report says how much there is. Moving a four-hour job of 100 MSU from
   16:00 to 23:55 on 31 January is recommended as saving R$9,700, and can add R$10,000 to February.
   The alternative is to price both months, or to object to any such work.
9. **How long may work that isn't a job wait?** For as long as it takes, since it has no deadline. A
   cap whose backlog of online work takes three weeks to clear is recommended, and only
   `largest_backlog` shows it. The alternative is a longest wait for each partition.
10. **Does a cap end with its month?** Not for that month's work. A job that runs past the last
    midnight only gets what the next month's work leaves under the cap, so it can be reported as
    never finishing though the cap never held it back in its own month. Lifting the cap at midnight
    would recommend more trials.
11. **Should readings that cover more than five minutes be accepted?** They are, as steady use, and
    aren't listed as gaps. Daily averages turned a bill of R$15,000 into R$5,800. An hourly average
    can also be less than a short job's rate, which stops the month's reports. The alternative is to
    refuse such readings, or to flag them.
12. **Should a job have an earliest start?** It has none, so running a job three weeks before its
    input exists can be recommended. The alternative is one more time in each job.
13. **How does an administrator lose access?** They can't. No administrator can remove another, even
    one who's added later from the settings, so one who leaves can still read everything, and make
    themselves an account with either role. The alternative is to let one remove another.

## Rules that must always hold
1. A product is charged for the highest four-hour average of what its partitions used together, at
   the same moments. Peaks at different times are never added up.
2. Each MSU of a peak is charged once, at its tier's price, and a lower peak never costs more.
3. A trial never destroys or invents work. Every unit runs or is reported as unfinished, and none
   runs before it's due.
4. A capped partition never uses more than its cap during the month.
5. A trial that misses a deadline, or leaves work unfinished, is never recommended.
6. Only contract staff change prices and partitions, and only operators change readings, jobs and
   trials. Strangers see nothing.
7. What the service has acknowledged is still there after a crash.
8. A trial leaves the day before the month as recorded, and any partition that it doesn't touch.
9. A trial that saves money, misses no deadline and finishes its work is always recommended.
10. Every partition that a product, a reading or a job names exists.

## Other rules
- A reading replaces any earlier one for the same time. One request may cover up to 62 days, in
  steps of 5 minutes to a day.
- A missing reading counts as no use in a peak, and as no room for waiting work.
- The month's first windows include the last 3 h 55 min of the month before, which a trial leaves
  as recorded. Of equal peaks, the earliest is reported.
- Readings include the jobs' use. A month has no trial reports (409) while a job's reading is
  missing, or is less than the jobs used.
- A job is one run, of up to a day, at a steady rate. It's stored under the month that it starts in,
  and also counts in the next month's trials if it runs into that month, where it can't be moved.
- A job that finishes exactly at its deadline is on time. One that never finishes is late, however
  far off its deadline is.
- Jobs whose work is due in the same five minutes share the room, so a job is only finished when
  all the job work due up to its end has run.
- A move changes only a job's start. That has to be in the same month, and the whole job has to land
  on readings. Nothing checks that its input would be ready, or the order of jobs.
- A cap lasts the whole month. A partition without one is taken to have room for 100,000 MSU, so add
  a cap at its real capacity to see whether moved jobs fit.
- Work left at the month's end gets two more days, in whatever room the next month's readings leave
  under the cap. After that it's unfinished.
- A trial stores only its plan. Its report always uses the current prices, readings and jobs, and is
  refused if the plan no longer fits them. A request that repeats an `idempotency-key` doesn't store
  the plan again, and still gets a current report on it.
- A partition can't be removed while a product, a reading or a job refers to it.
- Administrators come only from the settings. They can read the bank's data, but not change it.
  Removing an account keeps what that person stored.
- Limits: the years 2020 to 2999, 100,000 MSU, R$1,000,000 an MSU, and names of 64 characters.
- Quotas: 100 partitions, 200 products of 100 tiers, 100,000 days of readings over all partitions,
  and 10,000 jobs and 1,000 trials a month.
