// Runs the built server on the longest and widest chains. Its address is in URL.
import exec
import json { Json }
import settings
import tasks
import time
import web
import ./client { Product, Readings, Tier, add_member, send, start }

data Job is Json {
  partition: Text = "prod",
  start: Moment,
  minutes: Int,
  msu: Int,
  deadline: Moment,
  after: List<Text>,
  max_msu: Int? = none,
}

data JobTimes is Json {
  job: Text,
  start: Text?,
  finish: Text?,
  slack_minutes: Int?,
  held_by: Text?,
}

data Report is Json { jobs: List<JobTimes> }

fn midnight(date: Str) -> Moment {
  time.parse("{date}T00:00:00-03:00") else panic("that's a date")
}

fn job_name(number: Int) -> Text { "j{number.zero_pad(4)}" }

// The readings start the day before the month.
fn add_month(otto: web.Client, month: Literal, msu: List<Int>, jobs: [Job]) {
  readings = Readings { start: midnight("{month}-01") - 24h, interval_minutes: 5, msu }
  _ = send(otto, "POST", "/partitions/prod/readings", json.encode(readings))
  _ = tasks.map_index(50, task => {
    for number in task..jobs.size by 50 {
      _ = send(otto, "PUT", "/months/{month}/jobs/{job_name(number)}", json.encode(jobs[number]))
    }
  })
}

// Returns the report's last job.
fn try_plan(otto: web.Client, month: Literal, plan: Str) -> JobTimes {
  began = Clock.monotonic()
  response = send(otto, "PUT", "/months/{month}/trials/idea", plan)
  took = Clock.monotonic() - began
  Log.line("the trial of {month} took {took}")
  if took > 10s { panic("the report took over 10 seconds") }

  json.decode<Report>(response.body).jobs.last() else panic("the report has no jobs")
}

// 8,000 jobs run back to back, and the first is moved an hour later.
fn check_long_chain(otto: web.Client) {
  jobs = List.filled_by(8_000, number => Job {
    start: midnight("2027-01-01") + 5m * number,
    minutes: 5,
    msu: 10,
    deadline: midnight("2027-02-01"),
    after: if number == 0 { [] } else { [job_name(number - 1)] },
  })

  msu = List.filled_by(34 * 288, at => if 288 <= at < 288 + 8_000 { 60 } else { 50 })
  add_month(otto, "2027-01", msu, jobs)
  last = try_plan(otto, "2027-01", `{"moves":{"j0000":"2027-01-01T01:00:00-03:00"}}`)
  if last.job != "j7999" or last.finish != "2027-01-28T19:40:00-03:00" or last.held_by != "j7998" {
    panic("the long chain ends wrongly")
  }
}

// 9,980 jobs each take a day, in one partition, after the same 20 short ones.
fn check_wide_chain(otto: web.Client) {
  (march, deadline) = (midnight("2027-03-01"), midnight("2027-04-01"))
  first = Job { start: march, minutes: 5, msu: 1, deadline, after: [] }
  rest = Job {
    ..first,
    start: march + 5m,
    minutes: 1440,
    after: List.filled_by(20, job_name),
    max_msu: 2,
  }

  jobs = List.filled_by(10_000, number => if number < 20 { first } else { rest })
  msu = List.filled_by(34 * 288, at => if at == 288 {
    20
  } else if 288 < at <= 576 {
    9_980
  } else {
    0
  })

  add_month(otto, "2027-03", msu, jobs)

  // They're all held for most of the month.
  held = try_plan(otto, "2027-03", `{"moves":{"j0019":"2027-03-31T00:00:00-03:00"}}`)
  if held.finish != "2027-04-01T00:05:00-03:00" or held.held_by != "j0019" {
    panic("the wide chain is held wrongly")
  }

  // They're all waiting for most of it: 9,980 * 288 units, at 360 in each of 7,984 intervals.
  waiting = try_plan(otto, "2027-03", `{"caps":{"prod":360}}`)
  if waiting.finish != "2027-03-28T17:25:00-03:00" { panic("the wide chain waits wrongly") }
}

// Each of April's 10,000 jobs names 20 of the wide chain's. One of those is its last, which now
// runs five minutes into April.
fn check_chains_across_months(otto: web.Client) {
  (april, deadline) = (midnight("2027-04-01"), midnight("2027-05-01"))
  close = Job { start: april - 5m, minutes: 10, msu: 1, deadline, after: [] }
  _ = send(otto, "PUT", "/months/2027-03/jobs/j9999", json.encode(close))

  jobs = List.filled_by(10_000, number => {
    named = List.filled_by(19, each => (number + each) % 9_999) + [9_999]
    Job {
      ..close,
      start: april + 5m,
      minutes: 1440,
      after: named.map(each => "2027-03/{job_name(each)}"),
    }
  })

  add_month(otto, "2027-04", List.filled(33 * 288, 10_000), jobs)
  if try_plan(otto, "2027-03", `{}`).slack_minutes != 0 { panic("March ignores April's jobs") }

  held = try_plan(otto, "2027-04", `{"shifts":{"j":-5}}`)
  if held.start != "2027-04-01T00:05:00-03:00" or held.held_by != "2027-03/j9999" {
    panic("April's jobs are held wrongly")
  }
}

fn main() {
  url = settings.url("URL") else panic("URL isn't set")
  var server = start()
  carla = add_member(url, "carla", "contracts")
  product = Product { partitions: ["prod"], tiers: [Tier { from_msu: 1, price_per_msu: 100 }] }
  _ = send(carla, "PUT", "/partitions/prod", "")
  _ = send(carla, "PUT", "/products/zos", json.encode(product))

  otto = add_member(url, "otto", "operator")
  check_long_chain(otto)
  check_wide_chain(otto)
  check_chains_across_months(otto)
  _ = exec.stop(server, :term, 10s)
}
