// The routes for trials. Only a trial's plan is stored. Its report is worked out whenever it's
// asked for, so a recommendation can't outlive a change to a deadline, a reading or a price.
import error
import json { Json }
import server/http { Request, Response, SignedIn }
import server/verbs { Verbs }
import ./access { Operator }
import ./calendar { Month }
import ./names { Name }
import ./plan { Misfit, Plan }
import ./records { Records }
import ./report { Report }
import ./state { database, no_such_partition, State }

pub fn add_routes(edit router: http.Router<Text>) {
  router.read("GET /months/:month/trials", list)
  router.read("GET /months/:month/trials/:trial", show_plan)
  router.read("GET /months/:month/trials/:trial/report", show_report)
  router.write("DELETE /months/:month/trials/:trial", delete)
  router.with(http.Options { max_body: 2 << 20 }, group => {
    // allow(mass-assignment): operators set every field of a plan.
    group.write("PUT /months/:month/trials/:trial", save)
  })
}

data TrialList is Json { trials: List<Text> }

fn list(_: SignedIn<Text>, request: Request, month: Month) -> TrialList {
  database.read(request, state => {
    TrialList { trials: state.trials.all().under("{month}").keys().map(((_, name)) => name) }
  })
}

fn show_plan(_: SignedIn<Text>, month: Month, trial: Name) -> Plan {
  error.found(database.state().trials.get(("{month}", trial)))
}

fn show_report(_: SignedIn<Text>, request: Request, month: Month, trial: Name) -> Report {
  database.read(request, state => {
    report_on(state, month, error.found(state.trials.get(("{month}", trial))))
  })
}

// The report is worked out before the change, so that it doesn't hold up other writers. A request
// that repeats an idempotency key skips the change, and still gets a new report.
fn save(operator: Operator, request: Request, month: Month, trial: Name, plan: Plan) -> Response {
  response = http.json_of(200, database.read(request, state => report_on(state, month, plan)))
  _ = operator.write(request, state => state.trials.put(("{month}", trial), plan))
  response
}

fn delete(operator: Operator, request: Request, month: Month, trial: Name) -> Response {
  operator.write(request, state => {
    if not state.trials.has(("{month}", trial)) { fail error.not_found() }
    state.trials.remove(("{month}", trial))
  })
}

fn report_on(state: State, month: Month, plan: Plan) -> Report {
  (records, next) = (Records(state, month), Records(state, calendar.month_after(month)))
  report.report(records, next, plan) catch Misfit(misfit) { fail refusal(misfit) }
}

fn refusal(misfit: Misfit) -> error.Error {
  (failure, field) = match misfit {
    :unknown_predecessor(job, predecessor) => (
      error.conflict("no such job starts in the month", code: "bad_predecessor"),
      "jobs.{job}.after.{predecessor}",
    )
    :late_predecessor(job, predecessor) => (
      error.conflict("as recorded, it ends after the job starts", code: "bad_predecessor"),
      "jobs.{job}.after.{predecessor}",
    )
    :unknown_partition(name) => (no_such_partition(), "caps.{name}")
    :limit_for_unknown_partition(name) => (no_such_partition(), "max_wait_minutes.{name}")
    :unknown_job(name) =>
      (error.conflict("no such job starts in the month", code: "unknown_job"), "moves.{name}")
    :moved_out_of_month(name) => (error.bad_request("must be in the month"), "moves.{name}")
    :moved_too_early(name) => (
      error.conflict("must be no earlier than the job's not_before", code: "moved_too_early"),
      "moves.{name}",
    )
    :moved_into_gap(name) => (
      error.conflict("the partition has no readings for some of that time", code: "moved_into_gap"),
      "moves.{name}",
    )
    :unmatched_prefix(prefix) => (
      error.conflict("no job that starts in the month has this prefix", code: "unknown_job"),
      "shifts.{prefix}",
    )
    :jobs_exceed_reading(name, when) => (
      error.conflict(
        "the reading for {when.for_error()} is missing, or less than its jobs used",
        code: "jobs_exceed_reading",
      ),
      "partitions.{name}",
    )
  }

  error.with_field(failure, field)
}
