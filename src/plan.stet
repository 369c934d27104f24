// What a trial changes, and how that applies to a month's records.
part plan_shifts, plan_spec, plan_proof

import json { Json }
import ./calendar { Time, minutes_per_interval }
import ./chains
import ./entries { Entry }
import ./names { Name }
import ./period { Period }
import ./progress { Progress }
import ./records { Records }
import ./replay { JobsExceedReading, Replay, Replays }
import ./schedule { Run }
import ./state { Job }
import ./usage { Msu, max_msu }

// Up to 31 days.
pub type WaitLimit = Int
  where 0 <= it <= 44_640 and it % minutes_per_interval == 0,
    "must be a multiple of 5, from 0 to 44640"

const default_wait_limit = 15

pub data Plan is Json {
  caps: Map<Name, Msu> = Map(),                    // by partition
  moves: Map<Name, Time> = Map(),                  // each job's new start
  shifts: Shifts = Map(),                          // by a prefix of jobs' names
  max_wait_minutes: Map<Name, WaitLimit> = Map(),  // by partition
}

// The longest that the partition's work other than jobs may wait, in minutes.
pub fn Plan.wait_limit(self, partition: Str) -> WaitLimit {
  @max_wait_minutes.get(partition) else default_wait_limit
}

// Why a plan can't be tried on the records as they stand.
pub type Misfit =
  | unknown_predecessor(job: Text, predecessor: Entry)
  | late_predecessor(job: Text, predecessor: Entry)
  | unknown_partition(Text)
  | limit_for_unknown_partition(Text)
  | unknown_job(Text)
  | moved_out_of_month(Text)
  | moved_too_early(Text)
  | moved_into_gap(Text)
  | unmatched_prefix(Text)
  | jobs_exceed_reading(Text, Time)

// Replays every partition, since a late job counts wherever it runs.
pub fn Plan.try_on(self, records: Records) -> Replays {
  claim succeeds == @fits(records)
  claim if succeeds { @is_followed_by(result.jobs, records) }
  claim if succeeds {
    every number, (_, job) in records.jobs {
      runs_as_allowed(job, result.jobs[number], result.jobs, records)
    }
  }

  claim if succeeds {
    every partition, readings in records.readings {
      result.partitions.get(partition) is some(replayed)
        and @is_obeyed_by(replayed, partition, readings, records.period)
    }
  }

  claim if succeeds {
    every partition, _ in result.partitions { records.readings.has(partition) }
  }

  // Each replay holds all of its partition's work, with the jobs at their new times.
  claim if succeeds {
    every partition, readings in records.readings {
      result.partitions.get(partition) is some(replayed)
        and @is_replayed_by(replayed, result.jobs, records, partition, readings)
    }
  }

  // The day before the month runs as recorded, and so does all of a partition that isn't touched.
  claim if succeeds {
    every partition, readings in records.readings {
      result.partitions.get(partition) is some(replayed)
        and @leaves_the_rest_alone(replayed, result.jobs, records, partition, readings)
    }
  }

  // Chains never make up a saving or a delay: with no caps, moves or shifts, it all runs as
  // recorded.
  claim if succeeds and @caps.size == 0 and @moves.size == 0 and @shifts.size == 0 {
    every partition, readings in records.readings {
      result.partitions.get(partition) is some(replayed)
        and every at, reading in readings { replayed.is_as_recorded_at(at, reading) }
    }
  }

  numbers = records.job_numbers()
  predecessors = records.jobs.map(((name, job)) => find_predecessors(records, numbers, name, job))

  for partition, _ in @caps {
    if not records.readings.has(partition) { fail Misfit.unknown_partition(partition) }
  }

  for partition, _ in @max_wait_minutes {
    if not records.readings.has(partition) { fail Misfit.limit_for_unknown_partition(partition) }
  }

  for name, start in @moves { check_move(records, numbers, name, start) }

  for prefix, _ in @shifts {
    if not records.jobs.any(((name, job)) => name.starts_with(prefix) and records.is_own(job)) {
      fail Misfit.unmatched_prefix(prefix)
    }
  }

  period = records.period
  runs = List.filled_by(records.jobs.size, number => {
    (name, job) = records.jobs[number]
    @run_of(name, job, predecessors[number], records)
  })

  prove every partition, readings in records.readings {
    every at in 0..readings.size {
      schedule.recorded_use_at(runs, partition, at) == recorded_job_use(records, partition, at)
    }
  }

  replays = replay.replay(
    records.readings, runs, @caps, period.month, period.size,
  ) catch JobsExceedReading(e) {
    fail Misfit.jobs_exceed_reading(e.partition, period.time_at(e.position))
  }

  // The plan fits. Proving that without these takes a long search.
  prove every (_, job) in records.jobs { has_valid_predecessors(records, job) }
  prove every prefix, _ in @shifts { matches_a_job(records, prefix) }
  prove @has_valid_moves(records)
  prove every partition, readings in records.readings { covers_jobs(readings, records, partition) }
  prove @fits(records)

  prove @is_followed_by(replays.jobs, records)

  prove every partition, readings in records.readings {
    replays.partitions.get(partition) is some(replayed)
      and @is_replayed_by(replayed, replays.jobs, records, partition, readings)
      and @leaves_the_rest_alone(replayed, replays.jobs, records, partition, readings)
  } by {
    rest_is_left_alone(
      self,
      replays.partitions[partition],
      replays.jobs,
      records,
      partition,
      readings,
      readings.size,
    )
  }

  proof if @caps.size == 0 and @moves.size == 0 and @shifts.size == 0 {
    empty_plan_changes_nothing(self, replays, records, period.size)
  }

  replays
}

// Returns their positions in the records, and leaves out those that had finished when the month
// began. A job from the month before has already started, so it has none.
fn find_predecessors(
  records: Records,
  numbers: Map<Entry, Size>,
  name: Str,
  job: Job,
) -> List<Size> {
  proved require every entry: Entry { numbers.get(entry) == records.job_number(entry) }
  claim succeeds == has_valid_predecessors(records, job)
  claim if succeeds { are_predecessors(result, records, job) }

  if not records.is_own(job) { return [] }
  (job.after else []).filter_map(predecessor => {
    number = numbers.get(predecessor) else {
      if records.finished.has(predecessor) { return none }
      fail Misfit.unknown_predecessor(name, predecessor)
    }

    if records.jobs[number].1.end() > job.start { fail Misfit.late_predecessor(name, predecessor) }
    number
  })
}

fn check_move(records: Records, numbers: Map<Entry, Size>, name: Text, new_start: Time) {
  proved require every entry: Entry { numbers.get(entry) == records.job_number(entry) }
  claim succeeds == is_valid_move(records, name, new_start)

  (_, job) =
    records.jobs[numbers.get(entries.in_same_month(name)) else fail Misfit.unknown_job(name)]
  if misfit_of_start(records, name, job, new_start) is some(misfit) { fail misfit }
}

// Why the job can't be planned to start then, or none if it can.
fn misfit_of_start(records: Records, name: Text, job: Job, new_start: Time) -> Misfit? {
  claim (result is none) == can_start_at(records, job, records.period.position(new_start))

  period = records.period
  if not period.is_in_month(new_start) { return :moved_out_of_month(name) }
  if job.not_before is some(ready) and new_start < ready { return :moved_too_early(name) }

  // A time with no readings would look idle, and the saving would be false.
  readings = records.readings.get(job.partition) else panic("a job's partition exists")
  start = period.position_of(new_start)
  if readings[start..start + job.intervals()].has(none) { return :moved_into_gap(name) }
  none
}

// A job that began in the month before stays where it is, even if one of this month's has its name.
fn Plan.planned_start(self, name: Text, job: Job, records: Records) -> Time {
  claim records.period.position(result) == @start_of(name, job, records)

  if records.is_own(job) and @moves.get(name) is some(moved) { return moved }
  shifted = @shifted_start(name, job, records) else return job.start
  if misfit_of_start(records, name, job, shifted) is none { shifted } else { job.start }
}

fn Plan.run_of(self, name: Text, job: Job, after: [Size], records: Records) -> Run {
  claim @gives_run(result, name, job, records) and result.after == after

  period = records.period
  Run {
    entry: records.entry_for(name, job),
    partition: job.partition,
    recorded_start: period.position_of(job.start),
    planned_start: period.position_of(@planned_start(name, job, records)),
    intervals: job.intervals(),
    msu: job.msu,
    max_msu: job.max_msu else max_msu,
    after,
  }
}
