# Notes

## Rules that must always hold
1. A product is charged for the highest four-hour average of what its partitions used together, at
   the same moments. Peaks at different times are never added up.
2. Each MSU of a peak is charged once, at its tier's price, and a lower peak never costs more.
3. A trial never destroys or invents work. Every unit runs or is reported as unfinished, even if its
   job is held or never starts.
4. In a trial, no work runs before it's due. None of a job's work runs before all its predecessors have
   finished, in whichever month they're stored, or before its `not_before`, or faster than its `max_msu`.
5. A capped partition never uses more than its cap during the month.
6. A trial leaves the day before the month as recorded, and any partition that it doesn't touch. It
   touches one if it caps it, or moves, shifts or holds one of its jobs.
7. Shifting a job gives the same figures as moving it to the same time.
8. A trial is recommended exactly when none of the five objections applies: `late_jobs`,
   `unfinished_work`, `no_savings`, `missing_readings` and `long_wait`. They're listed in that order.
   So it's never recommended if it leaves work unfinished, or if a job finishes after its own deadline
   or after the recorded start of a next-month job that names it.
9. Savings never include money that the trial adds to next month's estimate.
10. Only contract staff change prices and partitions, and only operators change readings, jobs and
    trials. Strangers see nothing.
11. Only an administrator can remove an administrator, and one always remains.
12. Every partition that a product, a reading or a job names exists.
13. What the service has acknowledged is still there after a crash.

## Other rules
README.md gives the main ones, and these are the rest.

### Readings and bills
- A month is a calendar month in Brasília time (UTC−03:00), and every reply gives its times in that.
- The four-hour average is taken every five minutes. The month's first windows include the last
  3 h 55 min of the month before, and so do its `gaps`.
- Tiers are graduated, and there's no base fee.
- A reading replaces any earlier one for the same time. One request may cover up to 62 days, in
  steps of 5 to 60 minutes, each of which counts as steady use. Readings that were stored in longer
  steps stay, and aren't listed as gaps.

### Jobs
- A job lasts up to a day, at a steady rate, and its partition's readings include its use. It's stored
  under the month that it starts in.
- Its `not_before` is no later than its start, and its `max_msu` no less than its `msu`. A field that
  wasn't given isn't listed.
- Its `after` has up to 20 different entries, for jobs in any partition. An entry with any month but
  the one before gets 400, with the field `after[N]`.
- Jobs may be stored and deleted in any order.
- A job that runs in from the month before can't be moved or shifted, and only its `max_msu` applies.
  It keeps its own deadline, and holds the jobs that name it until the replay finishes it. A predecessor
  that had ended when the month began holds nothing, and isn't in `jobs`.
- When a job of the next month brings a deadline forward, all of the report uses that deadline, and the
  stored job is unchanged. The job's own predecessors keep theirs. An entry that names no job has no
  effect on the earlier month.

### Plans
- A trial stores only its plan. Its report always uses the current prices, readings and jobs, and is
  refused if the plan no longer fits them, as when a partition that it caps is removed. The plan can
  still be read and deleted. A plan that's refused isn't stored.
- A plan with several faults is refused for the first of these, with 409 unless it says otherwise:
  1. `bad_predecessor`, whose `field` is `jobs.JOB.after.ENTRY`.
  2. `unknown_partition` for a cap, and then for a limit on waiting.
  3. For each move in turn, `unknown_job`, 400 if it leaves the month, `moved_too_early` and
     `moved_into_gap`.
  4. `unknown_job` for a prefix that matches no job.
  5. `jobs_exceed_reading`.
- A plan has up to 100 prefixes, each written like a name, with minutes that are a multiple of 5 from
  −1,440 to 1,440. They're matched afresh for each report. A prefix still matches a job that takes a
  move or a longer prefix.
- A job takes its longest prefix's shift even if that's 0. If that shift is skipped, no shorter prefix
  is tried.
- A limit on waiting is a multiple of 5, from 0 to 44,640 minutes.
- A request that repeats an `idempotency-key` doesn't store its plan again. It gets a current report on
  that plan, even if another has since replaced it.

### Replays
- Under a cap, other work runs first, and then the jobs' work, oldest first. Work that's due in the
  same five minutes goes in order of its jobs' recorded starts, and then of their names. Room that a
  job can't use goes to the next work in that order.
- A job starts whether or not there's room, and its work isn't backlog before it's due. It may be held
  past the month's end, or into missing readings. If it's still held when the replay ends, it never
  starts.
- A job finishes at the end of the five minutes in which its own last work runs. One that finishes
  exactly at its deadline is on time. One that never finishes is late, however far off its deadline is.
- Work that's left at the month's end runs in whatever room the next month's readings leave under the
  cap. The cap isn't lifted at midnight for that work, so a job that runs past the month's end can be
  reported as never finishing.

### Reports
- `missing_readings` applies to the two days after the month too.
- `next_month_cost` compares the totals of the next month's estimate, so one product's fall there
  offsets another's rise. The trial's use replaces the readings from the month's last day to two
  days after it.
- `not_shifted` is sorted, and draws no objection. A job that's shifted and then held isn't in it.
- `jobs` lists those from the month before, and then the month's own, each by name. A start or a finish
  that never happens is null, and so is the slack of a job that never finishes.
- `held_by` is null if the job starts as planned. Otherwise it's the entry, as written, of the
  predecessor that finished last, and never finishing counts as last. Of those that tie, it's the entry
  that sorts first, whatever their order in `after`.
- `ran_after_month` is negative if less ran after the month than was recorded there.
- `longest_wait_minutes` runs from the five minutes when work was due to the five minutes when it ran,
  and is null if some never runs. Time with no reading counts as waiting. It's counted oldest first over
  the whole replay, as if the next month's work queued behind what's left of this month's.
- `cap_until` is the end of the five minutes in which the backlog clears for the last time. It's no
  earlier than the month's end, is the replay's end if a backlog remains, and is null with no cap. It
  draws no objection.

### Accounts and limits
- Administrators come only from the settings. One can remove any who were added before them, but not
  themselves or a later one (403). Those from a release that didn't record their order can't remove
  each other, but a new one can remove them all.
- Removing an account keeps what that person stored.
- A partition can't be removed while a product, a reading or a job refers to it.
- Limits: the years 2020 to 2999, 100,000 MSU, R$1,000,000 an MSU, and names of 64 characters.
- Quotas: 100 partitions, 200 products of 100 tiers, 100,000 days of readings over all partitions,
  and 10,000 jobs and 1,000 trials a month.
