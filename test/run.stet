// Runs the built server on the largest month that its quotas allow, and then kills and restarts it.
// The program's path is in PROGRAM, and its address in URL.
import exec
import json { Json }
import settings
import tasks
import time
import unix
import web
import ./client { Product, Readings, Tier, add_member, send, start }

const partition_count = 100
const product_count = 200
const job_count = 10_000
const msu_ceiling = 100_000

type Brl = Decimal(2)

data Job is Json { partition: Text, start: Moment, minutes: Int, msu: Int, deadline: Moment }

data Plan is Json {
  caps: Map<Text, Int>,
  moves: Map<Text, Moment>,
  shifts: Map<Text, Int> = Map(),
  max_wait_minutes: Map<Text, Int>,
}

data Report is Json {
  recommended: Bool,
  objections: List<Text>,
  savings: Brl,
  late_jobs: List<json.RawJson>,
  not_shifted: List<Text>,
}

fn long_name(number: Int) -> Text { number.zero_pad(64) }

// Every product runs in every partition, and has the most tiers, at the highest price.
fn add_contracts(carla: web.Client) {
  partitions = List.filled_by(partition_count, long_name)
  for name in partitions { _ = send(carla, "PUT", "/partitions/{name}", "") }

  tiers =
    List.filled_by(100, number => Tier { from_msu: 1 + number * 1_000, price_per_msu: 1_000_000 })
  product = json.encode(Product { partitions, tiers })
  for number in 0..product_count {
    _ = send(carla, "PUT", "/products/{long_name(number)}", product)
  }
}

// Every partition is flat out for 62 days, and every job takes a whole day.
fn add_operations(otto: web.Client, january: Moment) {
  readings = json.encode(Readings {
    start: january - 24h,
    interval_minutes: 5,
    msu: List.filled(62 * 288, msu_ceiling),
  })

  for number in 0..partition_count {
    _ = send(otto, "POST", "/partitions/{long_name(number)}/readings", readings)
  }

  _ = tasks.map_index(50, task => {
    for number in task..job_count by 50 {
      job = Job {
        partition: long_name(number % partition_count),
        start: january,
        minutes: 1440,
        msu: 1,
        deadline: january + 48h,
      }

      _ = send(otto, "PUT", "/months/2027-01/jobs/{long_name(number)}", json.encode(job))
    }
  })
}

// In place of the plan's moves, each of 100 prefixes shifts 100 jobs.
fn try_shifts(otto: web.Client, plan: Plan, minutes: Int) -> web.Response {
  prefixes = List.filled_by(100, number => number.zero_pad(62))
  shifted = Plan { ..plan, moves: Map(), shifts: Map.of(prefixes, prefix => (prefix, minutes)) }
  began = Clock.monotonic()
  response = send(otto, "PUT", "/months/2027-01/trials/shifted", json.encode(shifted))
  Log.line("the largest shift by {minutes} took {Clock.monotonic() - began}")
  response
}

fn main() {
  url = settings.url("URL") else panic("URL isn't set")
  january = time.parse("2027-01-01T00:00:00-03:00") else panic("that's a time")
  var server = start()
  add_contracts(add_member(url, "carla", "contracts"))
  otto = add_member(url, "otto", "operator")
  add_operations(otto, january)

  // Every job is moved, and none ever gets room to run.
  plan = Plan {
    caps: Map.of(List.filled_by(partition_count, long_name), name => (name, msu_ceiling / 2)),
    moves: Map.of(List.filled_by(job_count, long_name), name => (name, january + 1h)),
    max_wait_minutes: Map.of(List.filled_by(partition_count, long_name), name => (name, 44_640)),
  }

  began = Clock.monotonic()
  moved = send(otto, "PUT", "/months/2027-01/trials/halved", json.encode(plan))
  Log.line("the largest trial took {Clock.monotonic() - began}")

  if try_shifts(otto, plan, 60).body != moved.body { panic("shifting isn't the same as moving") }

  too_early = json.decode<Report>(try_shifts(otto, plan, -5).body)
  if too_early.not_shifted != List.filled_by(job_count, long_name) {
    panic("no job should be shifted out of the month")
  }

  // It's all really on the disk.
  _ = exec.stop(server, :kill, 0s)
  server = start()
  _ = otto.get("/products")
  _ = otto.get("/months/2027-01/jobs")
  _ = otto.get("/months/2027-01/estimate")

  // The first window is nearly all December's, so the peak falls by only 1/48 of what was capped.
  saved_msu = partition_count * msu_ceiling / 2 / 48
  report = otto.get_json<Report>("/months/2027-01/trials/halved/report")
  if report.savings.to_int(:down) != product_count * saved_msu * 1_000_000 {
    panic("the savings are wrong")
  }

  if report.recommended or report.late_jobs.size != job_count { panic("every job should be late") }

  if report.objections != ["late_jobs", "unfinished_work", "long_wait"] {
    panic("the objections are wrong")
  }

  // On Windows, :term is a kill.
  stopped = exec.stop(server, :term, 10s)
  if stopped is not :exited(0) and Process.system() is not :windows {
    panic("the server didn't stop cleanly")
  }
}
