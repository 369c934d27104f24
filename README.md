# Mainframe Peak Charge Planner

An HTTP service that estimates software charges from the month's highest rolling four-hour average
of mainframe use, and shows what capping a partition or moving a batch job would save, and which
jobs would then finish late. [NOTES.md](NOTES.md) has the choices that affect its figures.

## Running it

    stet build
    ADMIN_NAME=admin ADMIN_PASSWORD='a long password' tmp/main

It listens on `HOST` and `PORT` (127.0.0.1:8080), and keeps its data in the folder `DATA` (data).
`ADMIN_NAME` and `ADMIN_PASSWORD` are only needed the first time.

## An example

The administrator makes accounts for Carla, of the contract staff, and Otto, an operator.

```sh
url=http://127.0.0.1:8080
log_in() { curl -s $url/login -d "name=$1&password=a long password" | sed 's/.*"token":"\([^"]*\)".*/\1/'; }
call() { curl -s -H "Authorization: Bearer $1" -X "$2" "$url$3" ${4:+--json} ${4:+"$4"}; }

admin=$(log_in admin)
call $admin POST /accounts '{"name":"carla","password":"a long password","role":"contracts"}'
call $admin POST /accounts '{"name":"otto","password":"a long password","role":"operator"}'
carla=$(log_in carla) otto=$(log_in otto)

call $carla PUT /partitions/prod
call $carla PUT /products/cics '{"partitions":["prod"],
  "tiers":[{"from_msu":1,"price_per_msu":100},{"from_msu":101,"price_per_msu":50}]}'

call $otto POST /partitions/prod/readings \
  '{"start":"2027-01-05T18:00:00-03:00","interval_minutes":240,"msu":[50,150,50,50]}'
call $otto PUT /months/2027-01/jobs/ledger-05 '{"partition":"prod","msu":100,"minutes":240,
  "start":"2027-01-05T22:00:00-03:00","deadline":"2027-01-06T06:00:00-03:00"}'

call $otto GET /months/2027-01/estimate
call $otto PUT /months/2027-01/trials/cap-100 '{"caps":{"prod":100}}'
call $otto PUT /months/2027-01/trials/cap-90 '{"caps":{"prod":90}}'
call $otto PUT /months/2027-01/trials/cap-90-early \
  '{"caps":{"prod":90},"moves":{"ledger-05":"2027-01-05T20:00:00-03:00"}}'
```

The estimate is R$12,500, for a peak of 150 MSU. A cap of 100 saves R$2,500 and is recommended. A cap
of 90 saves R$3,500 and isn't, since the ledger would finish at 08:00. Starting it two hours
earlier mends that.

## Routes

Anyone who is signed in may read everything but the accounts. Each role changes only its own things.

| Route | Role | Body |
|-|-|-|
| `POST /login`, `POST /logout` | any | `name`, `password` to log in |
| `POST /password` | any | `old_password`, `new_password` |
| `GET`, `POST /accounts`; `DELETE /accounts/:id` | administrator | `name`, `password`, `role` |
| `PUT`, `DELETE /partitions/:name` | contracts | |
| `PUT`, `DELETE /products/:name` | contracts | `partitions`, `tiers` |
| `POST /partitions/:name/readings` | operator | `start`, `interval_minutes`, `msu` |
| `DELETE /partitions/:name/readings/:date` | operator | |
| `PUT`, `DELETE /months/:month/jobs/:name` | operator | `partition`, `start`, `minutes`, `msu`, `deadline` |
| `PUT`, `DELETE /months/:month/trials/:name` | operator | `caps`, `moves`. A `PUT` responds with the report |
| `GET /partitions`, `/products`, `/partitions/:name/readings/:date` | any | |
| `GET /months/:month/estimate`, `/jobs`, `/trials`, `/trials/:name`, `/trials/:name/report` | any | |
| `GET /healthz` | public | |

Use is in whole MSUs, and money in reais. Times are RFC 3339, on a five-minute boundary. Names have
lower-case letters, digits, `-` and `_`. An error has an `error` code, a `message` and often a `field`.

| A report's field | Meaning |
|-|-|
| `recommended`, `objections` | It's recommended if none of `late_jobs`, `unfinished_work` and `no_savings` applies |
| `savings` | The recorded total less the trial's. It's negative if the trial costs more |
| `recorded`, `trial` | Each product's peak, when that was, and its charge |
| `late_jobs` | Each job that misses its deadline. `finish` is null if it never finishes |
| `work` | For each partition, in MSU-minutes: `recorded` = `ran_in_month` + `ran_after_month` + `unfinished`, and the `largest_backlog` |
| `gaps` | Partitions with missing readings, which could hide a higher peak |

## What's proved, and what's tested

Proved of the calculation, for every input on which it returns:
- A product's peak is the month's highest four-hour average of its partitions' use added together at
  each moment, rounded up to a whole MSU.
- Its charge is the sum of each of those MSUs' tier prices, and a lower peak never costs more.
- In every partition of a trial, the work that runs and the work that's unfinished add up to exactly
  what was recorded, and a capped partition stays within its cap throughout the month.
- In a partition's replay, the jobs' work never runs before it's due, and during the month it only
  waits while the partition is at its cap or has no reading. A job isn't called finished until all
  the job work that was waiting at its planned end has run.
- A trial is recommended only if no work is unfinished and each of the month's jobs finishes by its
  deadline in the replay. If no job is listed late, nothing is unfinished and it saves money, it is
  recommended.

Only tested:
- Turning times into intervals and months, finding a month's readings and jobs, and giving each
  partition's replay its own jobs at their moved times.
- That the two bills in a report are made from the recorded and the replayed use, and the details in
  `late_jobs`, `work` and `gaps`.
- Which work runs first under a cap, against a model that queues every unit.
- The routes, signing in, simultaneous requests, and surviving crashes and disk faults.
- The largest month that the quotas allow, on the built program.

Checked on every change to the stored data: that the right role made it, that products, readings and
jobs refer to partitions that exist, and the quotas.
