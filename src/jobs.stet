// The routes for batch jobs, as they were recorded.
import error
import json { Json }
import server/http { Request, Response, SignedIn }
import server/verbs { Verbs }
import ./access { Operator }
import ./calendar { Minutes, Month, Time }
import ./names { Name }
import ./state { database, Job, Predecessors }
import ./usage { PositiveMsu }

pub fn add_routes(edit router: http.Router<Text>) {
  router.read("GET /months/:month/jobs", list)

  // allow(mass-assignment): operators set every field of a job.
  router.write("PUT /months/:month/jobs/:job", save)
  router.write("DELETE /months/:month/jobs/:job", delete)
}

data JobList is Json { jobs: Map<Text, Job> }

fn list(_: SignedIn<Text>, request: Request, month: Month) -> JobList {
  database.read(request, state => JobList { jobs: Map.of_pairs(state.jobs_of(month)) })
}

// A job as it's sent. Reading it straight into a `Job` would refuse a `not_before` or a `max_msu`
// that doesn't suit the other fields without naming it.
data SentJob {
  partition: Name,
  start: Time,
  minutes: Minutes,
  msu: PositiveMsu,
  deadline: Time,
  after: Predecessors?,
  not_before: Time?,
  max_msu: PositiveMsu?,
} where start < deadline, "the deadline must be after the start"

SentJob is Json

fn job_to_store(take sent: SentJob, month: Month) -> Job {
  SentJob { partition, start, minutes, msu, deadline, after, not_before, max_msu } = take sent
  if start.date().year_month() != month {
    fail error.with_field(error.bad_request("must be in the month"), "start")
  }

  for at, entry in (after else []) {
    if entry.has_other_month(calendar.month_before(month)) {
      fail error.with_field(error.bad_request("can name only the month before"), "after[{at}]")
    }
  }

  if not_before is some(ready) and ready > start {
    fail error.with_field(error.bad_request("must be no later than the start"), "not_before")
  }

  if max_msu is some(most) and most < msu {
    fail error.with_field(error.bad_request("must be at least the job's msu"), "max_msu")
  }

  Job { partition, start, minutes, msu, own_deadline: deadline, after, not_before, max_msu }
}

// Jobs and readings may arrive in any order, so it's a trial that checks that they agree.
fn save(operator: Operator, request: Request, month: Month, job: Name, sent: SentJob) -> Response {
  run = job_to_store(sent, month)
  operator.write(request, state => {
    state.check_partition(run.partition, "partition")
    state.jobs.put(("{month}", job), run)
  })
}

fn delete(operator: Operator, request: Request, month: Month, job: Name) -> Response {
  operator.write(request, state => {
    if not state.jobs.has(("{month}", job)) { fail error.not_found() }
    state.jobs.remove(("{month}", job))
  })
}
