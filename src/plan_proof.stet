// Why plan's claims follow from those of a replay.
part of plan

spec fn Plan.gives_runs(self, runs: [Run], records: Records) -> Bool {
  runs.size == records.jobs.size and every number, (name, job) in records.jobs {
    @gives_run(runs[number], name, job, records.period)
      and are_predecessors(runs[number].after, records, job)
  }
}

spec fn Plan.has_valid_moves(self, records: Records) -> Bool {
  every name, start in @moves { is_valid_move(records, name, start) }
}

proof fn runs_are_as_recorded(
  plan: Plan,
  runs: [Run],
  records: Records,
  partition: Text,
  at: Int,
  count: Int,
) {
  require plan.gives_runs(runs, records), 0 <= count <= runs.size
  claim schedule.recorded_use_at(runs[..count], partition, at) == records.jobs[..count].sum(
    ((_, job)) => use_by(job, records.period.position(job.start), partition, at)
  )

  if count > 0 {
    runs_are_as_recorded(plan, runs, records, partition, at, count - 1)
  }
}

proof fn job_runs_as_allowed(plan: Plan, jobs: [Progress], records: Records, number: Int) {
  require plan.is_followed_by(jobs, records), plan.has_valid_moves(records), 0 <= number < jobs.size
  require records.has_distinct_names()
  claim runs_as_allowed(records.jobs[number].1, jobs[number], jobs, records)

  (name, job) = records.jobs[number]
  prove chains.starts_when_ready(jobs[number], jobs, records.period.size)
  prove are_predecessors(jobs[number].run.after, records, job)
  prove if job.not_before is some(ready) {
    ready.interval <= records.period.interval_at(plan.start_of(name, job, records.period))
  }

  prove every at in 0..records.period.size {
    jobs[number].ran_in(at) <= jobs[number].run.max_msu
      and (jobs[number].ran_in(at) == 0 or jobs[number].start <= at)
  } by {
    progress.follows_its_schedule(jobs[number], at)
  }
}

proof fn due_as_recorded(
  plan: Plan,
  jobs: [Progress],
  records: Records,
  partition: Text,
  at: Int,
  count: Int,
) {
  require plan.is_followed_by(jobs, records), 0 <= count <= jobs.size
  require every job in jobs {
    job.run.partition != partition or job.due_in(at) == job.run.recorded_use_at(at)
  }

  claim chains.due_in(jobs[..count], partition, at) == records.jobs[..count].sum(
    ((_, job)) => use_by(job, records.period.position(job.start), partition, at)
  )

  if count > 0 {
    due_as_recorded(plan, jobs, records, partition, at, count - 1)
  }
}

// A job from the month before is never moved or held, and the others stay out of that month.
proof fn starts_as_recorded_or_in_month(
  plan: Plan,
  jobs: [Progress],
  records: Records,
  number: Int,
) {
  require plan.is_followed_by(jobs, records), plan.has_valid_moves(records), 0 <= number < jobs.size
  claim jobs[number].start == jobs[number].run.recorded_start
    or min(jobs[number].start, jobs[number].run.recorded_start) >= records.period.month.start

  (name, job) = records.jobs[number]
  prove plan.gives_run(jobs[number].run, name, job, records.period)
  prove are_predecessors(jobs[number].run.after, records, job)
  prove chains.starts_when_ready(jobs[number], jobs, records.period.size)
  if jobs[number].run.recorded_start < records.period.month.start {
    prove chains.are_done_by(jobs, jobs[number].run.after, jobs[number].run.recorded_start)
  }
}

proof fn rest_is_left_alone(
  plan: Plan,
  replayed: Replay,
  jobs: [Progress],
  records: Records,
  partition: Text,
  readings: [Msu?],
  end: Int,
) {
  require 0 <= end <= readings.size
  require plan.has_valid_moves(records),
    plan.is_followed_by(jobs, records),
    plan.is_replayed_by(replayed, jobs, records, partition, readings)
  claim plan.leaves_the_rest_alone(replayed, jobs, records, partition, readings[..end])

  if end > 0 {
    at = end - 1
    rest_is_left_alone(plan, replayed, jobs, records, partition, readings, at)
    if at < records.period.month.start or not plan.touches(jobs, partition) {
      prove every number, job in jobs {
        job.run.partition != partition or job.due_in(at) == job.run.recorded_use_at(at)
      } by {
        starts_as_recorded_or_in_month(plan, jobs, records, number)
      }

      due_as_recorded(plan, jobs, records, partition, at, jobs.size)
      prove at == 0 or replayed.is_as_recorded_at(at - 1, readings[at - 1])
      cap = plan.caps.get(partition) else max_msu
      replay.fits_as_recorded(
        replayed,
        at,
        readings[at],
        jobs,
        partition,
        cap,
        records.period.month,
      )
    }
  }
}

// With no caps and no moves, no job is held before `end`, and no work waits.
proof fn empty_plan_changes_nothing(plan: Plan, replays: Replays, records: Records, end: Int) {
  require plan.caps.size == 0,
    plan.moves.size == 0,
    plan.fits(records),
    0 <= end <= records.period.size
  require plan.is_followed_by(replays.jobs, records)
  require every partition, readings in records.readings {
    readings.size == records.period.size
      and replays.partitions.get(partition) is some(replayed)
      and plan.is_replayed_by(replayed, replays.jobs, records, partition, readings)
  }

  claim every job in replays.jobs {
    job.run.recorded_start >= end or job.start == job.run.recorded_start
  }

  claim every partition, readings in records.readings {
    every at in 0..end {
      replays.partitions[partition].is_as_recorded_at(at, readings[at])
    }
  }

  if end > 0 {
    (jobs, now) = (replays.jobs, end - 1)
    empty_plan_changes_nothing(plan, replays, records, now)
    prove every number, job in jobs { job.run.planned_start == job.run.recorded_start } by {
      prove plan.gives_run(job.run, records.jobs[number].0, records.jobs[number].1, records.period)
    }

    prove every number, job in jobs { job.waiting_after(now - 1) == 0 } by {
      partition = job.run.partition
      prove partition == records.jobs[number].1.partition
      chains.follow_their_schedules(jobs, partition, now - 1)
      if now > 0 {
        prove replays.partitions[partition].is_as_recorded_at(
          now - 1,
          records.readings[partition][now - 1],
        )
        prove chains.waiting_after(jobs, partition, now - 1) == 0
      }
    }

    prove every number, job in jobs { job.run.recorded_start != now or job.start == now } by {
      if job.run.recorded_start == now { starts_as_recorded(plan, jobs, records, number) }
    }

    prove every job in jobs { job.due_in(now) == job.run.recorded_use_at(now) }
    prove every partition, readings in records.readings {
      replays.partitions[partition].is_as_recorded_at(now, readings[now])
    } by {
      replayed = replays.partitions[partition]
      due_as_recorded(plan, jobs, records, partition, now, jobs.size)
      prove now == 0 or replayed.is_as_recorded_at(now - 1, readings[now - 1])
      replay.fits_as_recorded(
        replayed,
        now,
        readings[now],
        jobs,
        partition,
        max_msu,
        records.period.month,
      )
    }
  }
}

// Its predecessors had ended as recorded, and none of their work is still waiting.
proof fn starts_as_recorded(plan: Plan, jobs: [Progress], records: Records, number: Int) {
  require plan.is_followed_by(jobs, records), 0 <= number < jobs.size
  require has_valid_predecessors(records, records.jobs[number].1)
  require jobs[number].run.planned_start == jobs[number].run.recorded_start
  require jobs[number].run.recorded_start < records.period.size
  require every job in jobs {
    job.waiting_after(jobs[number].run.recorded_start - 1) == 0
      and (job.run.recorded_start >= jobs[number].run.recorded_start
        or job.start == job.run.recorded_start)
  }

  claim jobs[number].start == jobs[number].run.recorded_start

  (name, job) = records.jobs[number]
  run = jobs[number].run
  prove plan.gives_run(run, name, job, records.period) and are_predecessors(run.after, records, job)
  prove every at, earlier in run.after {
    earlier < jobs.size and jobs[earlier].is_done_by(run.recorded_start)
  } by {
    prove records.job_number(records.predecessors_of(job)[at]) == earlier
    prove plan.gives_run(
      jobs[earlier].run,
      records.jobs[earlier].0,
      records.jobs[earlier].1,
      records.period,
    )
    prove jobs[earlier].run.recorded_start + jobs[earlier].run.intervals <= run.recorded_start
  }

  prove chains.are_done_by(jobs, run.after, run.recorded_start)
  prove chains.starts_when_ready(jobs[number], jobs, records.period.size)
}
