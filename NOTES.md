# Notes

## Rules that must always hold
1. A product is charged for the highest four-hour average of what its partitions used together, at
   the same moments. Peaks at different times are never added up.
2. Each MSU of a peak is charged once, at its tier's price, and a lower peak never costs more.
3. A trial never destroys or invents work. Every unit runs or is reported as unfinished, even if its
   job is held or never starts.
4. In a trial, no work runs before it's due. None of a job's work runs before all its predecessors have
   finished, in whichever month they're stored, or before its `not_before`, or faster than its `max_msu`.
5. A capped partition never uses more than its cap during the month.
6. A trial leaves the day before the month as recorded, and any partition that it doesn't touch. It
   touches one if it caps it, or moves, shifts or holds one of its jobs.
7. Shifting a job gives the same figures as moving it to the same time.
8. A trial is recommended exactly when none of the five objections applies: `late_jobs`,
   `unfinished_work`, `no_savings`, `missing_readings` and `long_wait`. They're listed in that order.
   So it's never recommended if it leaves work unfinished, or if a job finishes after its own deadline
   or after the recorded start of a next-month job that names it.
9. Savings never include money that the trial adds to next month's estimate.
10. Only contract staff change prices and partitions, and only operators change readings, jobs and
    trials. Strangers see nothing.
11. Only an administrator can remove an administrator, and one always remains.
12. Every partition that a product, a reading or a job names exists.
13. What the service has acknowledged is still there after a crash.

## Other rules
- A month is a calendar month in Brasília time (UTC−03:00), and every reply gives its times in that.
- The four-hour average is taken every five minutes, and the highest is rounded up to a whole MSU.
- Tiers are graduated, and there's no base fee. A product's current tiers and partitions apply to
  every month.
- A reading replaces any earlier one for the same time. One request may cover up to 62 days, in
  steps of 5 to 60 minutes, each of which counts as steady use. Readings that were stored in longer
  steps stay, and aren't listed as gaps.
- A missing reading counts as no use in a peak, and as no room for waiting work.
- `missing_readings` applies if, in some five minutes in or after the month, a trial runs more in a
  partition than was recorded, and another that shares a product with it has no reading. Other gaps
  draw no objection, so that a month can be planned before it ends.
- The month's first windows include the last 3 h 55 min of the month before, which a trial leaves
  as recorded. Of equal peaks, the earliest is reported.
- Readings include the jobs' use. A month has no trial reports (409) while a job's reading is
  missing, or is less than the jobs used.
- A job is one run, of up to a day, at a steady rate. It's stored under the month that it starts in,
  and also counts in the next month's trials if it runs into that month, where it can't be moved.
- In its own month's trials, a job's deadline is the earliest of its own and the recorded starts of
  the next month's jobs that name it. All of the report uses that, and the stored job is unchanged.
  An entry that names no job has no effect on the earlier month.
- A job that finishes exactly at its deadline is on time. One that never finishes is late, however
  far off its deadline is.
- Any late job in the month counts against a trial, even one that was already late, or is in a
  partition that the trial doesn't touch.
- A job's `after` has up to 20 different entries, for jobs in any partition. A plain name is one of
  the same month, and `MONTH/NAME` one of the month before. Any other month gets 400, with the field
  `after[N]`.
- A job's `not_before` is no later than its start, and its `max_msu` no less than its `msu`. A field
  that wasn't given isn't listed.
- Jobs may be stored and deleted in any order. While one of a month's jobs names a predecessor that
  doesn't exist, or that as recorded ends after that job starts, storing a trial or asking for a
  report gets 409 `bad_predecessor`, ahead of any fault in how the plan fits. Its `field` is
  `jobs.JOB.after.ENTRY`. Stored plans can still be read and deleted.
- A move changes only a job's planned start. That has to be in the same month (400), and not before
  its `not_before` (409 `moved_too_early`), and the whole job has to land on readings, in that order.
- A shift's prefix matches the jobs stored under the month whose names begin with it, afresh for each
  report. It never matches one that runs in from the month before. A job takes its move if it has one,
  and otherwise the shift of its longest prefix, even if that's 0.
- A shift is applied just where a move to the same time would be accepted. Otherwise, as when it would
  start the job before its `not_before`, the job keeps its recorded start, with no try at a shorter
  prefix, and is in `not_shifted`. A job that's shifted and then held by a predecessor isn't in that
  list.
- A prefix that matches no job gets 409 `unknown_job`, after any fault in the moves. So does a stored
  trial's report once the last such job is deleted. A prefix still matches a job that takes a move or
  a longer prefix.
- In a trial, a job starts at its planned start or when its last predecessor finishes, whichever is
  later, whether or not there's room. Its work comes due from then, at its recorded rate, and isn't
  backlog before. It may be held past the month's end, or into missing readings. If it's still held
  when the replay ends, it never starts.
- A job finishes at the end of the five minutes in which its own last work runs.
- `held_by` is the predecessor that finished last, and never finishing counts as last. Of those that
  tie, it's the entry that sorts first, whatever their order in `after`. It's shown as written.
- A job that runs in from the month before starts as recorded, and only its `max_msu` applies. It
  keeps its own deadline, and holds the jobs that name it until the replay finishes it. A predecessor
  that had ended when the month began holds nothing, and isn't in `jobs`.
- A cap is hard: the partition never uses more than it in any five minutes.
- Under a cap, work that isn't a job runs first, and then the jobs' work, oldest first. Work that's
  due in the same five minutes goes in order of its jobs' recorded starts, and then of their names.
- A delayed job catches up as fast as the cap and its `max_msu` allow, even above its recorded rate.
  Room that it can't use goes to the next work in that order.
- A cap lasts the whole month. A partition without one is taken to have room for 100,000 MSU, so add
  a cap at its real capacity to see whether moved jobs fit.
- Work left at the month's end gets two more days, in whatever room the next month's readings leave
  under the cap. After that it's unfinished. The cap isn't lifted at midnight for that work, so a job
  that runs past the month's end can be reported as never finishing.
- `cap_until` is the end of the five minutes in which a capped partition's backlog clears for the last
  time. It's no earlier than the month's end, and is the replay's end if a backlog remains. It draws
  no objection.
- `next_month_cost` compares the totals of the next month's estimate, so one product's fall there
  offsets another's rise. The trial's use replaces the readings from the month's last day to two
  days after it. A fall in that total adds nothing to the savings.
- `next_month_gaps` is the `gaps` of the next month's estimate, and draws no objection.
- A partition's longest wait is that of its work other than jobs, from the five minutes when it was
  due to the five minutes when it ran. It's counted oldest first over the whole replay, including the
  two days after the month, and time with no reading counts as waiting.
- `long_wait` applies if some of that work never runs, or if any partition's longest wait is above
  its limit. A trial's limit is a multiple of 5 from 0 to 44,640 minutes, or 15 if it gives none.
  Limits never change the replay.
- A trial takes the other months to have run as recorded, whatever trials they have.
- A trial stores only its plan. Its report always uses the current prices, readings and jobs, and is
  refused if the plan no longer fits them. A request that repeats an `idempotency-key` doesn't store
  the plan again, and still gets a current report on it.
- A partition can't be removed while a product, a reading or a job refers to it.
- Administrators come only from the settings. They can read the bank's data, but not change it.
  Removing an account keeps what that person stored.
- An administrator can remove any who were added before them, but not themselves or a later one
  (403). That ends the removed one's sign-ins at once, and the settings never add that name again.
  Administrators that were added before this rule can't remove each other.
- Limits: the years 2020 to 2999, 100,000 MSU, R$1,000,000 an MSU, and names of 64 characters.
- Quotas: 100 partitions, 200 products of 100 tiers, 100,000 days of readings over all partitions,
  and 10,000 jobs and 1,000 trials a month.
