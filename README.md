# Mainframe Peak Charge Planner

This HTTP service estimates a bank's monthly charges for mainframe software. It also shows what the
bank would save by limiting the machine or running batch jobs at other times, and which jobs would
then finish late.

- An *MSU* (a million service units an hour) measures how hard the processor is working.
- A *partition* is a separate section of the machine. Its *readings* say how many MSUs it used.
- A *product* is software that runs in one or more partitions. Each month it's charged for its *peak*,
  which is the highest four-hour average of what those partitions used together.
- A *job* is one run of a batch job, with a deadline. The rest of a partition's readings is *other
  work*, such as online banking.
- A *cap* is the most MSUs that a partition may use in any five minutes. Work that doesn't fit waits,
  and is the partition's *backlog*.
- A *trial* is a plan that caps partitions or moves jobs. The service *replays* the month under that
  plan, five minutes at a time and for two days past its end, and reports whether to recommend it.

Read [what the figures assume](#what-the-figures-assume) before you act on a report.
[NOTES.md](NOTES.md) has the finer rules.

## Trying a cap

Build the service and start it.

    stet build
    ADMIN_NAME=admin ADMIN_PASSWORD='a long password' tmp/main

In another terminal, have the administrator make accounts for Carla, of the contract staff, and Otto,
an operator. Carla stores a partition and a product. Otto stores one night's readings, and the
ledger job that made its peak.

```sh
url=http://127.0.0.1:8080
log_in() { curl -s $url/login -d "name=$1&password=a long password" | sed 's/.*"token":"\([^"]*\)".*/\1/'; }
call() { curl -s -w '\n' -H "Authorization: Bearer $1" -X "$2" "$url$3" ${4:+--json} ${4:+"$4"}; }

admin=$(log_in admin)
call $admin POST /accounts '{"name":"carla","password":"a long password","role":"contracts"}'
call $admin POST /accounts '{"name":"otto","password":"a long password","role":"operator"}'
carla=$(log_in carla) otto=$(log_in otto)

call $carla PUT /partitions/prod
call $carla PUT /products/cics '{"partitions":["prod"],
  "tiers":[{"from_msu":1,"price_per_msu":100},{"from_msu":101,"price_per_msu":50}]}'

call $otto POST /partitions/prod/readings \
  '{"start":"2027-01-05T18:00:00-03:00","interval_minutes":60,
  "msu":[50,50,50,50,150,150,150,150,50,50,50,50,50,50,50,50]}'
call $otto PUT /months/2027-01/jobs/ledger-05 '{"partition":"prod","msu":100,"minutes":240,
  "start":"2027-01-05T22:00:00-03:00","deadline":"2027-01-06T06:00:00-03:00"}'

call $otto GET /months/2027-01/estimate
```

The estimate is R$12,500, for a peak of 150 MSU. Otto now stores three trials, and each responds with
its report.

```sh
call $otto PUT /months/2027-01/trials/cap-100 '{"caps":{"prod":100}}'
call $otto PUT /months/2027-01/trials/cap-90 '{"caps":{"prod":90}}'
call $otto PUT /months/2027-01/trials/cap-90-early \
  '{"caps":{"prod":90},"moves":{"ledger-05":"2027-01-05T20:00:00-03:00"}}'
```

A cap of 100 saves R$2,500 and is recommended. A cap of 90 saves R$3,500 and isn't, since the ledger
would finish at 08:00. Its report begins like this:

    {"recommended":false,"objections":["late_jobs"],"savings":3500.00,"next_month_cost":0.00,

The third trial mends that by starting the ledger two hours earlier. A daily job is stored once for
each run, as `ledger-05`, `ledger-06` and so on, and `"shifts":{"ledger-":-120}` would move them all.

## Reading the verdict

A trial is `recommended` if its list of `objections` is empty. There are five.

| Objection | What it means |
|-|-|
| `late_jobs` | A job misses its deadline. That counts even if it was already late, or the trial doesn't touch its partition. |
| `unfinished_work` | Some work still hasn't run when the replay ends. |
| `no_savings` | The trial saves nothing, or costs more. |
| `missing_readings` | The trial adds use at a time when a partition that shares a product has no reading. |
| `long_wait` | Other work waits longer than its partition's limit, or never runs. |

The rest of the report gives the reasons.

| Field | What it has |
|-|-|
| `savings` | This is the `recorded` bill, less the `trial` bill, less `next_month_cost`. |
| `next_month_cost` | This is what the trial adds to the next month's estimate, or 0 if it adds nothing. |
| `recorded`, `trial` | Each bill has every product's peak, when that was, and its charge. |
| `late_jobs` | Each late job has its planned `start`, its `deadline` and its `finish`, which is null if it never finishes. |
| `not_shifted` | These jobs couldn't start where their shift would put them, so they keep their recorded start. |
| `jobs` | Every job has its `start`, its `finish` and `slack_minutes`, which is the deadline less the finish. `held_by` names the predecessor that kept it from starting as planned. |
| `work` | In MSU-minutes, each partition's `recorded` work is `ran_in_month` + `ran_after_month` + `unfinished`. It also has its `largest_backlog`, the `longest_wait_minutes` of its other work, and `cap_until`. |
| `gaps`, `next_month_gaps` | These partitions have missing readings in this month's estimate, or in the next one's. |

## What the figures assume

A recommended trial can still cost money or make a job late, if one of these is overlooked.

**Readings**
- **A missing reading counts as no use.** Most gaps draw no objection, and any of them can hide a
  peak, so look at `gaps`. The example above has a gap for nearly all of January.
- **`next_month_cost` is from the next month's readings so far.** While there are `next_month_gaps`, it
  may be too high or too low. It can change as readings arrive, and so can the verdict.
- **Five-minute readings are best.** An hourly average can flatten a peak. It can also be less than a
  short job's rate, and then the month's reports are refused.
- **A job with no readings yet blocks the month's reports.** They get 409 `jobs_exceed_reading` until
  its readings arrive or it's deleted, so store a job only after it has run.
- **When you add a partition, store readings of 0 for the days before it existed.** Otherwise those
  days count as gaps, and trials can get `missing_readings` for them.

**Capacity**
- **A partition with no cap has no real limit.** It's taken to have room for 100,000 MSU, so cap it at
  its real capacity to see whether moved jobs fit.
- **A job with no `max_msu` catches up at any speed,** so it may really finish later than reported.
- **A cap has to stay on until `cap_until`,** which can be in the next month. The figures assume that
  it holds back this month's work until then, and lifting it sooner can lose the whole saving.

**Other months**
- **Each trial assumes that the other months ran as recorded.** So two months' recommended trials can
  together make a job late. After carrying out a trial, store what really ran, both readings and jobs,
  before you trust the next month's report.
- **The next month's jobs count as other work,** so their own deadlines aren't checked. If one needs a
  job of this month, name that in its `after`, and the trial then has to finish it in time.
- **A change of price changes past estimates,** since a product's current tiers and partitions apply to
  every month.

## Routes

Anyone who is signed in may read everything but the accounts. Use is in whole MSUs, and money is in
reais. Times are RFC 3339, on a five-minute boundary. Names have lower-case letters, digits, `-` and
`_`. An error has an `error` code, a `message` and often a `field`.

| Route | Role | Body |
|-|-|-|
| `POST /login`, `POST /logout` | any | `name`, `password` to log in |
| `POST /password` | any | `old_password`, `new_password` |
| `GET`, `POST /accounts`; `DELETE /accounts/:id` | administrator | `name`, `password`, `role` |
| `PUT`, `DELETE /partitions/:name` | contracts | |
| `PUT`, `DELETE /products/:name` | contracts | `partitions`, `tiers` |
| `POST /partitions/:name/readings` | operator | `start`, `interval_minutes`, `msu` |
| `DELETE /partitions/:name/readings/:date` | operator | |
| `PUT`, `DELETE /months/:month/jobs/:name` | operator | `partition`, `start`, `minutes`, `msu`, `deadline` |
| `PUT`, `DELETE /months/:month/trials/:name` | operator | `caps`, `moves`, `shifts`, `max_wait_minutes` |
| `GET /partitions`, `/products`, `/partitions/:name/readings/:date` | any | |
| `GET /months/:month/estimate`, `/jobs`, `/trials`, `/trials/:name`, `/trials/:name/report` | any | |
| `GET /healthz` | public | |

A job may have three more fields.
- `after` lists its *predecessors*, which have to finish before it starts. An entry is the name of a job
  of the same month, or one of the month before written as `2027-01/ledger-31`.
- `not_before` is when its input is ready.
- `max_msu` is the fastest that it can run.

Each of a plan's fields is optional.
- `caps` gives partitions their caps, and `moves` gives jobs new starts.
- `shifts` adds minutes to the start of each of the month's jobs whose name begins with a prefix.
- `max_wait_minutes` says how long a partition's other work may wait, as in `{"prod":45}`. A partition
  with no limit gets 15 minutes.

## Running the service

It listens on `HOST` and `PORT` (127.0.0.1:8080), and keeps its data in the folder `DATA` (data).
`ADMIN_NAME` and `ADMIN_PASSWORD` are only needed the first time. The data is held in memory, and a
full quota of readings takes about 400 MB. A report on 100 partitions needs about 100 MB more,
or about 200 MB if every job has 20 predecessors with long names.

An administrator's own account can't change the bank's data. **But an administrator can make a
contracts or operator account, and so can give themselves either role.**

To replace an administrator:
1. Restart with a new `ADMIN_NAME` and `ADMIN_PASSWORD`. No account may have that name, and the
   settings can't have added it before.
2. Log in as the new one, find the old one's `id` in `GET /accounts`, and send `DELETE /accounts/:id`.
   That ends their sign-ins at once, and no restart brings them back.
3. Check the rest of that list, since any accounts that they made still work.

## What's proved

The proofs cover every input on which the code returns, and assume that Stet's store works as it says.
They're about the stored readings, so the warnings above still apply.

**Loading a month** (src/records.stet) finds every product, and every stored reading from the day
before it to two days after. It finds just the jobs that are stored under it or run into it, and
knows which others the month before has.

**A bill** (src/billing.stet) charges each product for its peak, rounded up to a whole MSU, and gives
the earliest of equal peaks. Each MSU costs its tier's price, and a lower peak never costs more. The
total is the sum of the charges.

**A replay** (src/plan.stet) keeps these rules.
- A job's planned start is its move, or else its recorded start plus its longest prefix's shift. The
  shift is skipped just if a move to that time would be refused, and otherwise gives every job the
  same planned start and work as that move. A job from the month before starts as recorded.
- A job starts at its planned start or when its last predecessor finishes, whichever is later. Its
  work comes due from then, at its recorded rate. Other work is due when it was recorded.
- No work runs before it's due, or where there's no reading. A job never runs before its predecessors
  have finished, or before its `not_before`, or faster than its `max_msu`. The predecessors of a job
  that runs in from the month before aren't looked at.
- The work that runs and the work that's unfinished add up to exactly what was recorded.
- A capped partition stays within its cap throughout the month. Work waits only while there's no room,
  or while its job is at its `max_msu`. Other work never waits for a job.
- The day before the month runs as recorded. So does a partition with no cap and no moved, shifted or
  held job, and so does everything if the plan has no caps, moves or shifts.

**A report** (src/report.stet) keeps these rules.
- It has just the objections that apply, and is recommended just if there are none.
- A job's deadline is the earliest of its own and the recorded starts of the next month's jobs that
  name it. So a recommended trial finishes each of the month's jobs by all of those times.
- `savings` and `next_month_cost` are as described above, so the two months' estimates together fall
  by at least `savings`. A product costs the same in both bills if none of its partitions has a cap,
  or a moved, shifted or held job.
- `late_jobs`, `not_shifted`, `jobs` and `work` agree with the plan and its replay, and the figures in
  `work` add up. `gaps` and `next_month_gaps` name just the partitions that lack a reading.
- A well-formed plan is refused just if it names an unknown partition or job, has a prefix that matches
  none of the month's jobs, or moves a job out of the month, to before its `not_before` or onto a
  missing reading. Every plan is also refused while the jobs use more than a reading or ran where
  there's none, or while a predecessor is missing or as recorded ends after its successor starts.

**No route** (src/state.stet) lets anyone but contract staff change partitions and products, or anyone
but operators change readings, jobs and trials. Each write checks its caller's role, and the proof is
that no route gets round that. Every partition that a product, a reading or a job names exists.

## What's only tested

- Which job goes first when there isn't room for all is only tested, against a model that queues every
  unit of work. That order can decide which jobs are late.
- Tests check that times are read and shown in Brasília's zone, that readings and jobs are stored under
  the right time and month, and that `after` accepts just the entries that it should.
- They check that each route works on the month and the plan that were asked for, with the current
  records, even when a request is repeated. They also check that valid changes are accepted, which
  error a refusal gives, and that no request causes a panic, which would be a 500.
- They check that `savings` agrees with both months' estimates once a trial is carried out, even if the
  cap is lifted at `cap_until`, and that shifts give the same whole report as moves.
- They check the order of `objections`, the minutes and times of gaps, and that a limit on waiting
  changes only the verdict.
- They cover signing in, what strangers see, removing an administrator, simultaneous requests, crashes
  and disk faults.
- The scripts in test/ run the built program on the largest month that the quotas allow, and on the
  longest and widest chains of jobs.

Two rules are checked as the service runs, and aren't proved. Every change has to keep within the
quotas, and no two of a report's jobs may have the same name and month.
