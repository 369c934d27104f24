// What a trial changes, and how that applies to a month's records.
part plan_misfits, plan_shifts, plan_spec, plan_proof

import json { Json }
import ./calendar { Time, minutes_per_interval }
import ./chains
import ./entries { Entry }
import ./names { Name }
import ./period { Period }
import ./progress { Progress }
import ./records { Records }
import ./replay { JobsExceedReading, Replay, Replays }
import ./schedule { Run }
import ./state { Job }
import ./usage { Msu, msu_ceiling }

// Up to 31 days.
pub type WaitLimit = Int
  where 0 <= it <= 44_640 and it % minutes_per_interval == 0,
    "must be a multiple of 5, from 0 to 44640"

const default_wait_limit = 15

pub data Plan is Json {
  caps: Map<Name, Msu> = Map(),                    // by partition
  moves: Map<Name, Time> = Map(),                  // each job's new start
  shifts: Shifts = Map(),                          // by a prefix of jobs' names
  max_wait_minutes: Map<Name, WaitLimit> = Map(),  // by partition
}

// The longest that the partition's work other than jobs may wait, in minutes.
pub fn Plan.wait_limit(self, partition: Str) -> WaitLimit {
  @max_wait_minutes.get(partition) else default_wait_limit
}

// Replays every partition, since a late job counts wherever it runs.
pub fn Plan.try_on(self, records: Records) -> Replays {
  claim succeeds == @fits(records)
  claim if succeeds { @is_followed_by(result.jobs, records) }
  claim if succeeds {
    every number, (_, job) in records.jobs {
      runs_as_allowed(job, result.jobs[number], result.jobs, records)
    }
  }

  claim if succeeds {
    every partition, readings in records.readings {
      result.partitions.get(partition) is some(replayed)
        and @is_obeyed_by(replayed, partition, readings, records.period)
    }
  }

  claim if succeeds {
    every partition, _ in result.partitions { records.readings.has(partition) }
  }

  // Each replay holds all of its partition's work, with the jobs at their new times.
  claim if succeeds {
    every partition, readings in records.readings {
      result.partitions.get(partition) is some(replayed)
        and @is_replayed_by(replayed, result.jobs, records, partition, readings)
    }
  }

  // The day before the month runs as recorded, and so does all of a partition that isn't touched.
  claim if succeeds {
    every partition, readings in records.readings {
      result.partitions.get(partition) is some(replayed)
        and @leaves_the_rest_alone(replayed, result.jobs, records, partition, readings)
    }
  }

  // Chains never make up a saving or a delay: with no caps, moves or shifts, it all runs as
  // recorded.
  claim if succeeds and @caps.size == 0 and @moves.size == 0 and @shifts.size == 0 {
    every partition, readings in records.readings {
      result.partitions.get(partition) is some(replayed)
        and every at, reading in readings { replayed.is_as_recorded_at(at, reading) }
    }
  }

  // Each step can refuse the plan. Users see the first refusal, so keep the steps in this order.
  numbers = records.job_numbers()
  predecessors = find_all_predecessors(records, numbers)
  @check_caps(records)
  @check_wait_limits(records)
  @check_moves(records, numbers)
  @check_prefixes(records)
  replays = @replay_runs(@runs_of(records, predecessors), records)

  proof changes_only_what_it_may(self, replays, records)
  replays
}

// Fails if the recorded jobs use more than a reading.
fn Plan.replay_runs(self, runs: [Run], records: Records) -> Replays {
  proved require @gives_runs(runs, records)
  claim succeeds == readings_cover_jobs(records)
  claim if succeeds { @is_carried_out_by(result, records) }

  proof runs_use_what_jobs_did(self, runs, records)
  period = records.period
  replay.replay(
    records.readings, runs, @caps, period.month, period.size,
  ) catch JobsExceedReading(e) {
    fail Misfit.jobs_exceed_reading(e.partition, period.time_at(e.position))
  }
}

fn Plan.runs_of(self, records: Records, predecessors: [List<Size>]) -> List<Run> {
  proved require are_all_predecessors(predecessors, records)
  claim @gives_runs(result, records)

  List.filled_by(records.jobs.size, number => {
    (name, job) = records.jobs[number]
    @run_of(name, job, predecessors[number], records)
  })
}

fn Plan.run_of(self, name: Text, job: Job, after: [Size], records: Records) -> Run {
  claim @gives_run(result, name, job, records) and result.after == after

  period = records.period
  Run {
    entry: records.entry_for(name, job),
    partition: job.partition,
    recorded_start: period.position_of(job.start),
    planned_start: period.position_of(@planned_start(name, job, records)),
    intervals: job.intervals(),
    msu: job.msu,
    max_msu: job.max_msu else msu_ceiling,
    after,
  }
}

// A job that began in the month before stays where it is, even if one of this month's has its name.
fn Plan.planned_start(self, name: Text, job: Job, records: Records) -> Time {
  claim records.period.position(result) == @start_of(name, job, records)

  if records.is_own(job) and @moves.get(name) is some(moved) { return moved }
  shifted = @shifted_start(name, job, records) else return job.start
  if misfit_of_start(records, name, job, shifted) is none { shifted } else { job.start }
}
