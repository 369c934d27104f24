// Why plan's claims follow from those of a replay, and why a shift is the same as a move.
part of plan

spec fn Plan.has_valid_moves(self, records: Records) -> Bool {
  every name, start in @moves { is_valid_move(records, name, start) }
}

spec fn readings_cover_jobs(records: Records) -> Bool {
  every partition, readings in records.readings { covers_jobs(readings, records, partition) }
}

spec fn are_all_predecessors(predecessors: [List<Size>], records: Records) -> Bool {
  predecessors.size == records.jobs.size and every number, (_, job) in records.jobs {
    are_predecessors(predecessors[number], records, job)
  }
}

spec fn Plan.gives_runs(self, runs: [Run], records: Records) -> Bool {
  runs.size == records.jobs.size and every number, (name, job) in records.jobs {
    @gives_run(runs[number], name, job, records)
      and are_predecessors(runs[number].after, records, job)
  }
}

// The jobs start as planned, and just the records' partitions are replayed, by the rules.
spec fn Plan.is_carried_out_by(self, replays: Replays, records: Records) -> Bool {
  @is_followed_by(replays.jobs, records)
    and (every partition, _ in replays.partitions { records.readings.has(partition) })
    and every partition, readings in records.readings {
      readings.size == records.period.size
        and replays.partitions.get(partition) is some(replayed)
        and @is_obeyed_by(replayed, partition, readings, records.period)
        and @is_replayed_by(replayed, replays.jobs, records, partition, readings)
    }
}

proof fn runs_use_what_jobs_did(plan: Plan, runs: [Run], records: Records) {
  require plan.gives_runs(runs, records)
  claim every partition, readings in records.readings {
    every at in 0..readings.size {
      schedule.recorded_use_at(runs, partition, at) == recorded_job_use(records, partition, at)
    }
  }
}

// The day before the month and the untouched partitions run as recorded, and with an empty plan so
// does everything else.
proof fn changes_only_what_it_may(plan: Plan, replays: Replays, records: Records) {
  require plan.fits(records), plan.is_carried_out_by(replays, records)
  claim every partition, readings in records.readings {
    replays.partitions.get(partition) is some(replayed)
      and plan.leaves_the_rest_alone(replayed, replays.jobs, records, partition, readings)
  } by {
    replayed = replays.partitions[partition]
    rest_is_left_alone(plan, replayed, replays.jobs, records, partition, readings, readings.size)
  }

  claim if plan.caps.size == 0 and plan.moves.size == 0 and plan.shifts.size == 0 {
    every partition, readings in records.readings {
      replays.partitions.get(partition) is some(replayed)
        and every at, reading in readings { replayed.is_as_recorded_at(at, reading) }
    }
  } by {
    empty_plan_changes_nothing(plan, replays, records, records.period.size)
  }
}

proof fn due_as_recorded(
  plan: Plan,
  jobs: [Progress],
  records: Records,
  partition: Text,
  at: Int,
  count: Int,
) {
  require plan.is_followed_by(jobs, records), 0 <= count <= jobs.size
  require every job in jobs {
    job.run.partition != partition or job.due_in(at) == job.run.recorded_use_at(at)
  }

  claim chains.due_in(jobs[..count], partition, at) == records.jobs[..count].sum(
    ((_, job)) => use_by(job, records.period.position(job.start), partition, at)
  )

  if count > 0 {
    due_as_recorded(plan, jobs, records, partition, at, count - 1)
  }
}

// A job from the month before is never moved, shifted or held, and the others stay out of that
// month.
proof fn starts_as_recorded_or_in_month(
  plan: Plan,
  jobs: [Progress],
  records: Records,
  number: Int,
) {
  require plan.is_followed_by(jobs, records), plan.has_valid_moves(records), 0 <= number < jobs.size
  claim jobs[number].start == jobs[number].run.recorded_start
    or min(jobs[number].start, jobs[number].run.recorded_start) >= records.period.month.start
}

proof fn rest_is_left_alone(
  plan: Plan,
  replayed: Replay,
  jobs: [Progress],
  records: Records,
  partition: Text,
  readings: [Msu?],
  end: Int,
) {
  require 0 <= end <= readings.size
  require plan.has_valid_moves(records),
    plan.is_followed_by(jobs, records),
    plan.is_replayed_by(replayed, jobs, records, partition, readings)
  claim plan.leaves_the_rest_alone(replayed, jobs, records, partition, readings[..end])

  if end > 0 {
    at = end - 1
    rest_is_left_alone(plan, replayed, jobs, records, partition, readings, at)
    if at < records.period.month.start or not plan.touches(jobs, partition) {
      prove every number, job in jobs {
        job.run.partition != partition or job.due_in(at) == job.run.recorded_use_at(at)
      } by {
        starts_as_recorded_or_in_month(plan, jobs, records, number)
      }

      due_as_recorded(plan, jobs, records, partition, at, jobs.size)
      cap = plan.caps.get(partition) else msu_ceiling
      replay.fits_as_recorded(
        replayed,
        at,
        readings[at],
        jobs,
        partition,
        cap,
        records.period.month,
      )
    }
  }
}

// With no caps, moves or shifts, no job is held before `end`, and no work waits.
proof fn empty_plan_changes_nothing(plan: Plan, replays: Replays, records: Records, end: Int) {
  require plan.caps.size == 0,
    plan.moves.size == 0,
    plan.shifts.size == 0,
    plan.fits(records),
    0 <= end <= records.period.size
  require plan.is_followed_by(replays.jobs, records)
  require every partition, readings in records.readings {
    readings.size == records.period.size
      and replays.partitions.get(partition) is some(replayed)
      and plan.is_replayed_by(replayed, replays.jobs, records, partition, readings)
  }

  claim every job in replays.jobs {
    job.run.recorded_start >= end or job.start == job.run.recorded_start
  }

  claim every partition, readings in records.readings {
    every at in 0..end {
      replays.partitions[partition].is_as_recorded_at(at, readings[at])
    }
  }

  if end > 0 {
    (jobs, now) = (replays.jobs, end - 1)
    empty_plan_changes_nothing(plan, replays, records, now)

    prove every number, job in jobs { job.waiting_after(now - 1) == 0 } by {
      partition = job.run.partition
      prove partition == records.jobs[number].1.partition
      chains.follow_their_schedules(jobs, partition, now - 1)
      if now > 0 {
        prove replays.partitions[partition].is_as_recorded_at(
          now - 1,
          records.readings[partition][now - 1],
        )
        prove chains.waiting_after(jobs, partition, now - 1) == 0
      }
    }

    prove every number, job in jobs { job.run.recorded_start != now or job.start == now }

    prove every partition, readings in records.readings {
      replays.partitions[partition].is_as_recorded_at(now, readings[now])
    } by {
      replayed = replays.partitions[partition]
      due_as_recorded(plan, jobs, records, partition, now, jobs.size)
      replay.fits_as_recorded(
        replayed,
        now,
        readings[now],
        jobs,
        partition,
        msu_ceiling,
        records.period.month,
      )
    }
  }
}

// A replay is given only the records, the caps and the runs. Moving a shifted job to the same time
// is a plan that fits too, and it changes no job's run.
pub proof fn shifting_is_moving(
  shifted: Plan,
  moved: Plan,
  records: Records,
  number: Size,
  start: Time,
) {
  require shifted.fits(records), records.has_distinct_entries(), number < records.jobs.size

  spec name = records.jobs[number].0
  spec job = records.jobs[number].1

  require shifted.shift_target(name, job, records) == records.period.position(start)
  require can_start_at(records, job, records.period.position(start))
  require identical(moved, Plan { ..shifted, moves: moved.moves })
  require every each: Text {
    moved.moves.get(each) == if each == name { some(start) } else { shifted.moves.get(each) }
  }

  claim moved.fits(records)
  claim every (each, other) in records.jobs {
    every run: Run {
      shifted.gives_run(run, each, other, records) == moved.gives_run(run, each, other, records)
    }
  }
}
