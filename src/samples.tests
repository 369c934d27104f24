// A small month of records, for the tests that need no server.
import time
import ./calendar { Minutes, Time }
import ./names { Name }
import ./period { Period }
import ./plan { Plan }
import ./pricing { Tier }
import ./records { Records }
import ./state { Job, Predecessors, Product }
import ./usage { Msu, PositiveMsu }

// Takes a time in Brasília, such as 2027-01-05T22:00.
pub fn at(text: Str) -> Time { Time.read("{text}:00-03:00") else panic("that's a time") }

// January 2027, in which prod and dev each use 50 MSU throughout. One product runs in both, at R$10
// an MSU.
pub fn quiet_january() -> Records {
  period = Period(time.YearMonth { year: 2027, month: 1 })
  product = Product {
    partitions: ["prod", "dev"],
    tiers: [Tier { from_msu: 1, price_per_msu: 10 }],
  }

  steady: List<Msu?> = List.filled(period.size, some(50))
  Records {
    period,
    products: [("zos", product)],
    readings: Map.of_pairs([("dev", steady), ("prod", steady)]),
    jobs: [],
    finished: Set(),
  }
}

// The ledger adds 100 MSU to prod for four hours, so the peak is 200.
pub fn january_with_ledger(start: Str, deadline: Str) -> Records {
  var records = quiet_january()
  add_job(edit records, "ledger", start, 240, 100, deadline)
  records
}

// February, with no readings but those that January's records have.
pub fn february_after(january: Records) -> Records {
  period = Period(time.YearMonth { year: 2027, month: 2 })
  first = january.period.position_of(period.time_at(0))
  var readings = Map<Text, List<Msu?>>()
  for partition, earlier in january.readings {
    var series = copy earlier[first..]
    series.grow_to(period.size, none)
    readings[partition] = series
  }

  Records { period, products: january.products, readings, jobs: [], finished: Set() }
}

// Adds a job to prod, and its use to the readings.
pub fn add_job(
  edit records: Records,
  name: Str,
  start: Str,
  minutes: Minutes,
  msu: PositiveMsu,
  deadline: Str,
  after: Predecessors? = none,
) {
  job = Job { partition: "prod", start: at(start), minutes, msu, own_deadline: at(deadline), after }
  edit readings = records.readings.get("prod") else panic("prod exists")
  first = records.period.position_of(job.start)
  for edit reading in readings[first..first + job.intervals()] { reading = (reading else 0) + msu }
  records.jobs.push((name, job))
}

// Removes prod's readings from a time on.
pub fn end_readings(edit records: Records, from: Str) {
  edit readings = records.readings.get("prod") else panic("prod exists")
  for edit reading in readings[records.period.position_of(at(from))..] { reading = none }
}

pub fn move(name: Name, start: Str) -> Plan { Plan { moves: Map.of_pairs([(name, at(start))]) } }
