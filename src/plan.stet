// What a trial changes, and how that applies to a month's records.
import json { Json }
import ./calendar { Time }
import ./names { Name }
import ./period { Period }
import ./records { Records }
import ./replay { JobsExceedReading, Replay }
import ./schedule { Run }
import ./state { Job }
import ./usage { Msu, max_msu }

pub data Plan is Json {
  caps: Map<Name, Msu> = Map(),    // by partition
  moves: Map<Name, Time> = Map(),  // each job's new start
}

// Why a plan can't be tried on the records as they stand.
pub type Misfit =
  | unknown_partition(Text)
  | unknown_job(Text)
  | moved_out_of_month(Text)
  | moved_into_gap(Text)
  | jobs_exceed_reading(Text, Time)

// Replays every partition, since a late job counts wherever it runs.
pub fn Plan.try_on(self, records: Records) -> Map<Text, Replay> {
  claim succeeds == @fits(records)
  claim if succeeds {
    every partition, readings in records.readings {
      result.get(partition) is some(replayed)
        and @is_obeyed_by(replayed, partition, readings, records.period)
    }
  }

  claim if succeeds {
    every partition, _ in result { records.readings.has(partition) }
  }

  // Each replay holds all of its partition's work, with the jobs at their moved times.
  claim if succeeds {
    every partition, readings in records.readings {
      result.get(partition) is some(replayed)
        and @is_replayed_by(replayed, records, partition, readings)
    }
  }

  // The day before the month runs as recorded, and so does all of a partition that isn't touched.
  claim if succeeds {
    every partition, readings in records.readings {
      result.get(partition) is some(replayed)
        and @leaves_the_rest_alone(replayed, records, partition, readings)
    }
  }

  for partition, _ in @caps {
    if not records.readings.has(partition) { fail Misfit.unknown_partition(partition) }
  }

  for name, start in @moves { check_move(records, name, start) }

  var replays = Map<Text, Replay>()
  for partition, readings in records.readings {
    replays[partition] = @replay_partition(records, partition, readings)
  }

  replays
}

fn Plan.replay_partition(self, records: Records, partition: Text, readings: [Msu?]) -> Replay {
  proved require @moves_within(records.period)
  claim succeeds == covers_jobs(readings, records, partition)
  claim if succeeds { @is_obeyed_by(result, partition, readings, records.period) }
  claim if succeeds { @is_replayed_by(result, records, partition, readings) }
  claim if succeeds { @leaves_the_rest_alone(result, records, partition, readings) }

  cap = @caps.get(partition) else max_msu
  replayed = replay.replay(
    readings,
    @runs_in(records, partition),
    cap,
    records.period.month,
  ) catch JobsExceedReading(e) {
    fail Misfit.jobs_exceed_reading(partition, records.period.time_at(e.position))
  }

  proof rest_is_left_alone(self, replayed, records, partition, readings, readings.size)
  replayed
}

spec fn Plan.leaves_the_rest_alone(
  self,
  replayed: Replay,
  records: Records,
  partition: Text,
  readings: [Msu?],
) -> Bool {
  every at in 0..readings.size {
    if at < records.period.month.start or not @touches(records, partition) {
      replayed.is_as_recorded_at(at, readings[at])
    }
  }
}

// Whether the plan caps the partition, or changes when one of its jobs starts.
pub spec fn Plan.touches(self, records: Records, partition: Text) -> Bool {
  @caps.has(partition) or any (name, job) in records.jobs {
    job.partition == partition
      and @start_of(name, job, records.period) != records.period.position(job.start)
  }
}

spec fn Plan.moves_within(self, period: Period) -> Bool {
  every _, start in @moves { period.month.has(period.position(start)) }
}

proof fn rest_is_left_alone(
  plan: Plan,
  replayed: Replay,
  records: Records,
  partition: Text,
  readings: [Msu?],
  end: Int,
) {
  require 0 <= end <= readings.size
  require plan.moves_within(records.period),
    plan.is_replayed_by(replayed, records, partition, readings)
  claim plan.leaves_the_rest_alone(replayed, records, partition, readings[..end])

  if end > 0 {
    at = end - 1
    rest_is_left_alone(plan, replayed, records, partition, readings, at)
    if at < records.period.month.start or not plan.touches(records, partition) {
      // Nothing was waiting, and just what was recorded comes due, so it all fits.
      prove plan.job_use(records, partition, at) == recorded_job_use(records, partition, at)
      prove replayed.is_as_recorded_at(at, readings[at])
    }
  }
}

fn Plan.runs_in(self, records: Records, partition: Text) -> List<Run> {
  claim every at: Int {
    schedule.demand_at(result, :recorded, at) == recorded_job_use(records, partition, at)
  }

  claim every at: Int {
    schedule.demand_at(result, :planned, at) == @job_use(records, partition, at)
  }

  records.jobs.filter_map(((name, job)) => {
    if job.partition == partition { @run_of(name, job, records.period) } else { none }
  })
}

// Every interval follows the rules, for the plan's cap and for the use that the plan gives the
// jobs.
pub spec fn Plan.is_replayed_by(
  self,
  replayed: Replay,
  records: Records,
  partition: Text,
  readings: [Msu?],
) -> Bool {
  replayed.used.size == readings.size and every at in 0..readings.size {
    replayed.follows_rules_at(
      at,
      readings[at],
      recorded_job_use(records, partition, at),
      @job_use(records, partition, at),
      @caps.get(partition) else max_msu,
      records.period.month,
    )
  }
}

// What a partition's jobs used in an interval.
pub spec fn recorded_job_use(records: Records, partition: Text, at: Int) -> Int {
  records.jobs.sum(((_, job)) => use_by(job, records.period.position(job.start), partition, at))
}

// What they would use at their planned times, if nothing held them back.
pub spec fn Plan.job_use(self, records: Records, partition: Text, at: Int) -> Int {
  records.jobs.sum(
    ((name, job)) => use_by(job, @start_of(name, job, records.period), partition, at)
  )
}

spec fn use_by(job: Job, start: Int, partition: Text, at: Int) -> Int {
  if job.partition == partition and start <= at < start + job.minutes / 5 { job.msu } else { 0 }
}

// Where in the period a job is planned to start. Keep this apart from `run_of`, which it checks.
pub spec fn Plan.start_of(self, name: Text, job: Job, period: Period) -> Int {
  recorded = period.position(job.start)
  if period.month.has(recorded) and @moves.get(name) is some(moved) {
    period.position(moved)
  } else {
    recorded
  }
}

// All of the partition's work is accounted for, and it stays within the cap that the plan gives it.
spec fn Plan.is_obeyed_by(
  self,
  replayed: Replay,
  partition: Text,
  readings: [Msu?],
  period: Period,
) -> Bool {
  replayed.used.sum() + replayed.unfinished == readings.sum(reading => reading else 0)
    and period.month.end <= replayed.used.size
    and if @caps.get(partition) is some(cap) {
      every at in period.month.start..period.month.end { replayed.used[at] <= cap }
    }
}

pub spec fn Plan.fits(self, records: Records) -> Bool {
  (every partition, _ in @caps { records.readings.has(partition) })
    and (every name, start in @moves { is_valid_move(records, name, start) })
    and (every partition, readings in records.readings {
      covers_jobs(readings, records, partition)
    })
}

spec fn covers_jobs(readings: [Msu?], records: Records, partition: Text) -> Bool {
  every at in 0..readings.size {
    recorded_job_use(records, partition, at) <= (readings[at] else 0)
  }
}

// The job starts in the month both before and after the move, and all of it lands on readings.
spec fn is_valid_move(records: Records, name: Str, new_start: Time) -> Bool {
  period = records.period
  (_, job) = records.jobs.first_where(
    ((each, job)) => each == name and period.month.has(period.position(job.start))
  ) else return false

  readings = records.readings.get(job.partition) else return false
  start = period.position(new_start)
  period.month.has(start)
    and every at in start..start + job.minutes / 5 { readings.get(at) is some(some(_)) }
}

fn check_move(records: Records, name: Str, new_start: Time) {
  claim succeeds == is_valid_move(records, name, new_start)

  period = records.period
  (_, job) = records.jobs.first_where(
    ((each, job)) => each == name and period.is_in_month(job.start)
  ) else fail Misfit.unknown_job(name)

  if not period.is_in_month(new_start) { fail Misfit.moved_out_of_month(name) }

  // A time with no readings would look idle, and the saving would be false.
  readings = records.readings.get(job.partition) else panic("a job's partition exists")
  start = period.position_of(new_start)
  if readings[start..start + job.intervals()].has(none) { fail Misfit.moved_into_gap(name) }
}

// A job that began in the month before stays where it is, even if one of this month's has its name.
pub fn Plan.run_of(self, name: Str, job: Job, period: Period) -> Run {
  claim result.recorded_start == period.position(job.start)
  claim result.planned_start == @start_of(name, job, period)
  claim result.intervals == job.minutes / 5 and result.msu == job.msu

  new_start = if period.is_in_month(job.start) { @moves.get(name) } else { none }
  Run {
    recorded_start: period.position_of(job.start),
    planned_start: period.position_of(new_start else job.start),
    intervals: job.intervals(),
    msu: job.msu,
  }
}
