// What a trial changes, and how that applies to a month's records.
import json { Json }
import ./calendar { Time }
import ./names { Name }
import ./period { Period }
import ./records { Records }
import ./replay { JobsExceedReading, Replay }
import ./schedule { Run }
import ./state { Job }
import ./usage { Msu, max_msu }

pub data Plan is Json {
  caps: Map<Name, Msu> = Map(),    // by partition
  moves: Map<Name, Time> = Map(),  // each job's new start
}

// Why a plan can't be tried on the records as they stand.
pub type Misfit =
  | unknown_partition(Text)
  | unknown_job(Text)
  | moved_out_of_month(Text)
  | moved_into_gap(Text)
  | jobs_exceed_reading(Text, Time)

// Replays every partition, since a late job counts wherever it runs.
pub fn Plan.try_on(self, records: Records) -> Map<Text, Replay> {
  claim if succeeds {
    every partition, readings in records.readings {
      result.get(partition) is some(replayed)
        and @is_obeyed_by(replayed, partition, readings, records.period)
    }
  }

  for partition, _ in @caps {
    if not records.readings.has(partition) { fail Misfit.unknown_partition(partition) }
  }

  for name, start in @moves { check_move(records, name, start) }

  var replays = Map<Text, Replay>()
  for partition, readings in records.readings {
    runs = records.jobs.filter_map(((name, job)) => {
      if job.partition == partition { @run_of(name, job, records.period) } else { none }
    })

    cap = @caps.get(partition) else max_msu
    replays[partition] = replay.replay(
      readings, runs, cap, records.period.month,
    ) catch JobsExceedReading(e) {
      fail Misfit.jobs_exceed_reading(partition, records.period.time_at(e.position))
    }
  }

  replays
}

// All of the partition's work is accounted for, and it stays within the cap that the plan gives it.
spec fn Plan.is_obeyed_by(
  self,
  replayed: Replay,
  partition: Text,
  readings: [Msu?],
  period: Period,
) -> Bool {
  replayed.used.sum() + replayed.unfinished == readings.sum(reading => reading else 0)
    and period.month.end <= replayed.used.size
    and if @caps.get(partition) is some(cap) {
      every at in period.month.start..period.month.end { replayed.used[at] <= cap }
    }
}

fn check_move(records: Records, name: Str, new_start: Time) {
  period = records.period
  (_, job) = records.jobs.first_where(
    ((each, job)) => each == name and period.is_in_month(job.start)
  ) else fail Misfit.unknown_job(name)

  if not period.is_in_month(new_start) { fail Misfit.moved_out_of_month(name) }

  // A time with no readings would look idle, and the saving would be false.
  readings = records.readings.get(job.partition) else panic("a job's partition exists")
  start = period.position_of(new_start)
  if readings[start..start + job.intervals()].has(none) { fail Misfit.moved_into_gap(name) }
}

// A job that began in the month before stays where it is, even if one of this month's has its name.
pub fn Plan.run_of(self, name: Str, job: Job, period: Period) -> Run {
  new_start = if period.is_in_month(job.start) { @moves.get(name) } else { none }
  Run {
    recorded_start: period.position_of(job.start),
    planned_start: period.position_of(new_start else job.start),
    intervals: job.intervals(),
    msu: job.msu,
  }
}
