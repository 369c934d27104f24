// The routes for batch jobs, as they were recorded.
import error
import json { Json }
import server/http { Request, Response, SignedIn }
import server/verbs { Verbs }
import ./access { Operator }
import ./calendar { Month }
import ./names { Name }
import ./state { database, Job }

pub fn add_routes(edit router: http.Router<Text>) {
  router.read("GET /months/:month/jobs", list)

  // allow(mass-assignment): operators set every field of a job.
  router.write("PUT /months/:month/jobs/:job", save)
  router.write("DELETE /months/:month/jobs/:job", delete)
}

data JobList is Json { jobs: Map<Text, Job> }

fn list(_: SignedIn<Text>, request: Request, month: Month) -> JobList {
  database.read(request, state => JobList { jobs: Map.of_pairs(state.jobs_of(month)) })
}

// Jobs and readings may arrive in either order, so it's a trial that checks that they agree.
fn save(operator: Operator, request: Request, month: Month, job: Name, run: Job) -> Response {
  if run.start.date().year_month() != month {
    fail error.with_field(error.bad_request("must be in the month"), "start")
  }

  operator.write(request, state => {
    state.check_partition(run.partition, "partition")
    state.jobs.put(("{month}", job), run)
  })
}

fn delete(operator: Operator, request: Request, month: Month, job: Name) -> Response {
  operator.write(request, state => {
    if not state.jobs.has(("{month}", job)) { fail error.not_found() }
    state.jobs.remove(("{month}", job))
  })
}
