# Mainframe Peak Charge Planner

An HTTP service that estimates software charges from the month's highest rolling four-hour average
of mainframe use, and shows what capping a partition or moving a batch job would save, and which
jobs would then finish late. [NOTES.md](NOTES.md) has the choices that affect its figures.

## Running it

    stet build
    ADMIN_NAME=admin ADMIN_PASSWORD='a long password' tmp/main

It listens on `HOST` and `PORT` (127.0.0.1:8080), and keeps its data in the folder `DATA` (data).
`ADMIN_NAME` and `ADMIN_PASSWORD` are only needed the first time. The data is held in memory, and a
full quota of readings takes about 400 MB. A report on 100 partitions needs about 100 MB more,
or about 200 MB if every job has 20 predecessors with long names.

To replace an administrator:
1. Restart with a new `ADMIN_NAME` and `ADMIN_PASSWORD`. No account may have that name, and the
   settings can't have added it before.
2. Log in as the new one, find the old one's `id` in `GET /accounts`, and send `DELETE /accounts/:id`.
   That ends their sign-ins at once, and no restart brings them back.
3. Check the rest of that list, since any accounts that they made still work.

An administrator can't remove themselves, or one who was added after them. Those that were added
by a release without this rule can't remove each other, but a new one can remove them all.

## An example

The administrator makes accounts for Carla, of the contract staff, and Otto, an operator.

```sh
url=http://127.0.0.1:8080
log_in() { curl -s $url/login -d "name=$1&password=a long password" | sed 's/.*"token":"\([^"]*\)".*/\1/'; }
call() { curl -s -H "Authorization: Bearer $1" -X "$2" "$url$3" ${4:+--json} ${4:+"$4"}; }

admin=$(log_in admin)
call $admin POST /accounts '{"name":"carla","password":"a long password","role":"contracts"}'
call $admin POST /accounts '{"name":"otto","password":"a long password","role":"operator"}'
carla=$(log_in carla) otto=$(log_in otto)

call $carla PUT /partitions/prod
call $carla PUT /products/cics '{"partitions":["prod"],
  "tiers":[{"from_msu":1,"price_per_msu":100},{"from_msu":101,"price_per_msu":50}]}'

call $otto POST /partitions/prod/readings \
  '{"start":"2027-01-05T18:00:00-03:00","interval_minutes":60,
  "msu":[50,50,50,50,150,150,150,150,50,50,50,50,50,50,50,50]}'
call $otto PUT /months/2027-01/jobs/ledger-05 '{"partition":"prod","msu":100,"minutes":240,
  "start":"2027-01-05T22:00:00-03:00","deadline":"2027-01-06T06:00:00-03:00"}'

call $otto GET /months/2027-01/estimate
call $otto PUT /months/2027-01/trials/cap-100 '{"caps":{"prod":100}}'
call $otto PUT /months/2027-01/trials/cap-90 '{"caps":{"prod":90}}'
call $otto PUT /months/2027-01/trials/cap-90-early \
  '{"caps":{"prod":90},"moves":{"ledger-05":"2027-01-05T20:00:00-03:00"}}'
```

The estimate is R$12,500, for a peak of 150 MSU. A cap of 100 saves R$2,500 and is recommended. A cap
of 90 saves R$3,500 and isn't, since the ledger would finish at 08:00. Starting it two hours
earlier mends that.

A daily job is stored as one job for each run: `ledger-05`, `ledger-06` and so on. A shift moves them
all at once, by a prefix of their names.

```sh
call $otto PUT /months/2027-01/trials/cap-90-all-early '{"caps":{"prod":90},"shifts":{"ledger-":-120}}'
```

Every run of the ledger starts two hours earlier, including any that's stored later. With just the
one, the report is the same as `cap-90-early`'s.

Jobs can run in chains. Here the statements can't start until the ledger has finished.

```sh
call $otto PUT /months/2027-01/jobs/statements-05 '{"partition":"prod","msu":10,"minutes":60,
  "start":"2027-01-06T02:00:00-03:00","deadline":"2027-01-06T06:00:00-03:00",
  "after":["ledger-05"],"max_msu":20}'
call $otto GET /months/2027-01/trials/cap-100/report
```

The cap of 100 is no longer recommended. The ledger finishes at 05:50, so `jobs` shows the statements
held by `ledger-05`, and running from 05:50 to 06:50 with a slack of −50 minutes.

A job can also wait for one from the month before, as in `"after":["2027-01/ledger-31"]`.

## Routes

Anyone who is signed in may read everything but the accounts. Each role changes only its own things.

| Route | Role | Body |
|-|-|-|
| `POST /login`, `POST /logout` | any | `name`, `password` to log in |
| `POST /password` | any | `old_password`, `new_password` |
| `GET`, `POST /accounts`; `DELETE /accounts/:id` | administrator | `name`, `password`, `role` |
| `PUT`, `DELETE /partitions/:name` | contracts | |
| `PUT`, `DELETE /products/:name` | contracts | `partitions`, `tiers` |
| `POST /partitions/:name/readings` | operator | `start`, `interval_minutes`, `msu` |
| `DELETE /partitions/:name/readings/:date` | operator | |
| `PUT`, `DELETE /months/:month/jobs/:name` | operator | `partition`, `start`, `minutes`, `msu`, `deadline`, and optionally `after`, `not_before`, `max_msu` |
| `PUT`, `DELETE /months/:month/trials/:name` | operator | `caps`, `moves`, `shifts`, `max_wait_minutes`. A `PUT` responds with the report |
| `GET /partitions`, `/products`, `/partitions/:name/readings/:date` | any | |
| `GET /months/:month/estimate`, `/jobs`, `/trials`, `/trials/:name`, `/trials/:name/report` | any | |
| `GET /healthz` | public | |

Use is in whole MSUs, and money in reais. Times are RFC 3339, on a five-minute boundary. Names have
lower-case letters, digits, `-` and `_`. An error has an `error` code, a `message` and often a `field`.

`interval_minutes` is at most 60, and five-minute readings are best. An hourly average can still
flatten a peak. It can also be less than a short job's rate, and then the month's reports are refused.

| A job's optional field | Meaning |
|-|-|
| `after` | Up to 20 predecessors, in any partition. A plain name is a job of the same month, and `MONTH/NAME` is one of the month before. Any other month gets 400. In a trial the job is held until they've all finished. While one doesn't exist, or as recorded ends after the job starts, the month's trials and reports get 409 `bad_predecessor` |
| `not_before` | When its input is ready, which is no later than its `start`. A move to before then gets 409 `moved_too_early` |
| `max_msu` | The fastest that it can run, from its `msu` to 100,000. Without it, a delayed job catches up as fast as there's room |

**Chains can cross the month's end.** Say that February's `load-01` names `2027-01/extract-31`.
- January's trials don't replay the load. They give the extract the earliest of its own deadline and
  the recorded starts of February's jobs that name it. The verdict, `late_jobs` and `slack_minutes` all
  use that, and the stored job is unchanged. An entry that names no job has no effect on January.
- In February's trials the extract keeps its own deadline. If it runs into February, it starts as
  recorded, with only its `max_msu` applied, and holds the load until the replay finishes it.
  Otherwise it finished as recorded, and isn't in `jobs`.

**Each trial assumes that the other months ran as recorded.** So two months' recommended trials can
together make a job late. After carrying out a trial, store what really ran, both readings and jobs,
before you trust the next month's report.

**The figures assume that a cap holds back this month's work until `cap_until`,** which can be in the
next month. Lifting it sooner can lose the whole saving.

**When you add a partition, store readings of 0 for the days before it existed.** Otherwise those days
count as gaps, and trials can get `missing_readings` for them.

`shifts` has up to 100 prefixes, each written like a name, with minutes that are a multiple of 5 from
−1,440 to 1,440. Those are added to the recorded start of every job stored under the month whose name
begins with the prefix. Only a job's longest prefix counts, and a job in `moves` takes no shift. A
prefix that matches no job gets 409 `unknown_job`.

`max_wait_minutes` limits how long each partition's work other than jobs may wait, as in
`{"caps":{"prod":100},"max_wait_minutes":{"prod":45}}`. A limit is a multiple of 5, from 0 to 44,640,
and a partition without one gets 15. A longer wait draws the objection `long_wait`.

| A report's field | Meaning |
|-|-|
| `recommended`, `objections` | It's recommended if none of `late_jobs`, `unfinished_work`, `no_savings`, `missing_readings` and `long_wait` applies |
| `savings` | The recorded total, less the trial's, less `next_month_cost`. It's negative if the trial costs more |
| `next_month_cost` | What the trial's use adds to the next month's estimate, or 0 if it adds nothing. It's from all of that month's readings so far, so it can change as more arrive, and so can the verdict |
| `recorded`, `trial` | This month's bills: each product's peak, when that was, and its charge |
| `late_jobs` | Each job that misses its deadline, with its planned `start`. `finish` is null if it never finishes |
| `not_shifted` | The sorted names of the jobs that their shift would start outside the month or before their `not_before`, or put onto a missing reading. Their planned start is the recorded one. They draw no objection |
| `jobs` | Every job, in the same order: those from the month before, and then the month's, by name. `start` and `finish` are null if they never happen. `slack_minutes` is the deadline less the finish, or null. `held_by` is the predecessor that finished last, as `after` has it, if the job started later than planned or never, and otherwise null |
| `work` | For each partition, in MSU-minutes: `recorded` = `ran_in_month` + `ran_after_month` + `unfinished`, and the `largest_backlog`. A held job's work isn't backlog before it's due, and is `unfinished` if it never runs. `ran_after_month` is negative if less ran after the month than was recorded there. `longest_wait_minutes` is the longest that any work other than jobs waited, or null if some never runs. `cap_until` is null with no cap. Otherwise it's the end of the five minutes in which the backlog clears for the last time, or the month's end if that's later. If a backlog remains when the replay ends, it's that time |
| `gaps` | Partitions with missing readings. A gap draws the objection `missing_readings` only if the trial adds use at that time, in a partition that shares a product. Other gaps can still hide a peak |
| `next_month_gaps` | The `gaps` of the next month's estimate. They draw no objection. While there are any, `next_month_cost` may be too high or too low |

## What's proved, and what's tested

The proofs cover every input on which the code returns. That it doesn't panic instead, which would
be a 500, is only tested.

A *replay* runs the month again under a trial's plan, five minutes at a time, and goes on for two days
after it. *Other work* is the part of a partition's readings that isn't its jobs. Three limits apply
to all the rules below:
- Bills and savings are from the readings stored so far. A missing reading counts as no use, so the
  real bills can differ.
- A trial replays only the month's jobs, and those that run in from the month before. The next
  month's jobs count as other work, so their own deadlines aren't checked. A job that runs in has
  already started, so its predecessors aren't looked at.
- Which job goes first when there isn't room for all is only tested. That decides when each one
  finishes, and so can decide which are late.

Proved of loading a month (src/records.stet):
- It has every stored product, and each partition's stored reading for every five minutes from the
  day before the month to two days after it.
- It has every job that's stored under the month, or under the month before and ran past its end,
  and no other. It also knows just which other jobs the month before has.

Proved of a bill (src/billing.stet):
- A product's peak is the month's highest four-hour average of its partitions' use added together at
  each moment, rounded up to a whole MSU. Of equal peaks, the earliest is given.
- Its charge is the sum of each of those MSUs' tier prices, and a lower peak never costs more. The
  total is the sum of the charges.

Proved of a trial's replay (src/plan.stet):
- A job's planned start is its move, or else its recorded start plus its longest prefix's shift. It's
  the recorded start if the job has neither, or is from the month before.
- A job's shift is skipped just if it would start the job outside the month or before its
  `not_before`, or put it onto a missing reading.
- A job that's shifted could be moved to the same time instead, and every job would have the same
  planned start and the same work. That the two reports then agree is only tested.
- A job starts at its planned start or when its last predecessor finishes, whichever is later. Its
  work comes due from then, at its recorded rate, for its recorded length.
- None of a job's work runs before all its predecessors have finished, in whichever month they're
  stored, or before its `not_before`, or faster than its `max_msu`.
- Other work is due when it was recorded. No work of either kind runs before it's due.
- The work that runs and the work that's unfinished add up to exactly what was recorded, even if a
  job is held or never starts.
- A capped partition stays within its cap throughout the month, and nothing runs where there's no
  reading. Work only waits while there's no room, or while its job is running at its `max_msu`. Other
  work never waits for a job.
- The day before the month runs as recorded. So does all of a partition with no cap and no moved,
  shifted or held job, and so does every partition if the plan has no caps, moves or shifts.

Proved of a trial's report (src/report.stet):
- It's recommended if, and only if, it saves money, leaves no work unfinished, adds no use while a
  partition that shares a product has no reading, keeps no other work waiting longer than its
  partition's limit, and has every job done by its deadline. A job is done once all its own work has
  run.
- A job's deadline there is the earliest of its own and the recorded starts of the next month's jobs
  that name it, or its own if it's from the month before. So a trial is never recommended if a job
  finishes after one of those starts.
- `late_jobs` lists just the jobs that aren't done in time, each with its finish.
  `objections` has just the reasons that apply.
- `jobs` has every job's start, finish and slack from the replay. `held_by` is given just if the job
  didn't start as planned, and is the predecessor that finished last, or the first entry in a tie.
- `not_shifted` is sorted, and names just the jobs whose shift was skipped. A shifted job that a
  predecessor then holds isn't listed.
- `savings` is the bill for the recorded use, less the bill for the replayed use, less
  `next_month_cost`. A product costs the same in both bills if none of its partitions has a cap, or a
  moved, shifted or held job.
- `next_month_cost` is the rise, if any, in the next month's estimate when the replayed use takes the
  place of its readings. So the two months' estimates together fall by at least `savings`.
- `work` has each partition's figures from its readings and its replay, and they add up.
  `longest_wait_minutes` is the longest that any of its other work waited, if the oldest runs first,
  even after the month's end. It's null just if some never ran.
- `cap_until` is given just if the partition has a cap. It's the first time, from the month's end on,
  when the partition has no backlog then or later, or else the replay's end.
- `gaps` names just the partitions that lack a reading in the month, or in the 3 h 55 min before it.
  `next_month_gaps` does the same for the next month.
- A well-formed plan gets no report just if:
  - it names an unknown partition or job, or has a prefix that matches none of the month's own jobs;
  - it moves a job out of the month, to before its `not_before` or onto a missing reading;
  - the recorded jobs use more than a reading, or ran where there's none; or
  - a predecessor doesn't exist, or as recorded ends after its successor starts.

Proved of the stored data, for every route (src/state.stet):
- Only contract staff change partitions and products, and only operators change readings, jobs and
  trials. Each write checks its caller's role, and the proof is that no route gets round that.
- Every partition that a product, a reading or a job names exists. A stored trial may name one that
  has been removed, and then its report is refused.

Those proofs, and the ones of loading a month, assume that Stet's store works as it says.

Only tested:
- Reading and showing times in Brasília's zone.
- That a reading or a job is stored under the right time and month, and that no job is loaded twice,
  against plain lists of what was sent around the turn of a month.
- That a route loads the month and the plan that were asked for, and for a report the month after,
  and sends the bill or the report that was worked out. Also that valid changes are accepted, and
  which error a refusal gives.
- That `savings` agrees with both months' estimates once the trial's use is stored as readings,
  and that lifting a cap at `cap_until` leaves that use the same.
- How a month is written in `after`, and that only the month before is accepted. Also that where no
  `after` names a month, the figures and verdicts are what they were before one could.
- Which job's work goes first when there isn't room for all of it: the oldest, and then by recorded
  start and name.
- That jobs with none of the optional fields give the same bills and `work` as before those existed.
- That shifts give the same report as moves to the same times, in every figure, and that trials
  without shifts give the figures and verdicts that they did before.
- The order of `objections`, and that a limit on waiting changes only the verdict.
- That each report that's sent is from the current records, even when a request is repeated.
- The minutes and times in `gaps`, and that `next_month_gaps` is exactly the next estimate's.
- Signing in and finding a caller's role, that strangers see nothing, simultaneous requests, and
  surviving crashes and disk faults.
- Who can remove an administrator, that one always remains, and that a removed one stays out. All
  that's proved is that the rank worked out for a new one is above every member's.
- The largest month that the quotas allow, a chain of 8,000 jobs, 9,980 jobs with 20 predecessors
  each, and 10,000 that each name 20 of the month before, on the built program.

A replay is also tested against a model that queues every unit, with chains across two partitions,
missing readings and time on both sides of the month.

Checked on every change to the stored data, and not proved: the quotas. Checked for every report:
that no two of its jobs have the same name and month.
