// The terms of plan's claims. They call none of the code that they check.
part of plan

pub spec fn Plan.fits(self, records: Records) -> Bool {
  (every (_, job) in records.jobs { has_valid_predecessors(records, job) })
    and (every partition, _ in @caps { records.readings.has(partition) })
    and (every partition, _ in @max_wait_minutes { records.readings.has(partition) })
    and (every name, start in @moves { is_valid_move(records, name, start) })
    and (every prefix, _ in @shifts { matches_a_job(records, prefix) })
    and (every partition, readings in records.readings {
      covers_jobs(readings, records, partition)
    })
}

// Each exists, and as recorded it had ended when this one started.
spec fn has_valid_predecessors(records: Records, job: Job) -> Bool {
  every entry in records.predecessors_of(job) {
    match records.job_number(entry) {
      some(number) => records.jobs.get(number) is some((_, earlier))
        and earlier.start.interval + earlier.minutes / 5 <= job.start.interval
      none => records.finished.has(entry)
    }
  }
}

spec fn covers_jobs(readings: [Msu?], records: Records, partition: Text) -> Bool {
  every at in 0..readings.size {
    recorded_job_use(records, partition, at) <= (readings[at] else 0)
  }
}

spec fn matches_a_job(records: Records, prefix: Text) -> Bool {
  any (name, job) in records.jobs { records.starts_in_month(job) and name.starts_with(prefix) }
}

// It's one of the month's own jobs, and can start then.
spec fn is_valid_move(records: Records, name: Text, new_start: Time) -> Bool {
  number = records.job_number(entries.plain(name)) else return false
  (_, job) = records.jobs.get(number) else return false
  can_start_at(records, job, records.period.position(new_start))
}

// That's in the month, the job's input is ready by then, and all of it lands on readings.
spec fn can_start_at(records: Records, job: Job, start: Int) -> Bool {
  period = records.period
  readings = records.readings.get(job.partition) else return false
  period.month.has(start)
    and (if job.not_before is some(ready) { ready.interval <= period.interval_at(start) })
    and every at in start..start + job.minutes / 5 { readings.get(at) is some(some(_)) }
}

// All of the partition's work is accounted for, and it stays within the cap that the plan gives it.
pub spec fn Plan.is_obeyed_by(
  self,
  replayed: Replay,
  partition: Text,
  readings: [Msu?],
  period: Period,
) -> Bool {
  replayed.used.sum() + replayed.unfinished == readings.sum(reading => reading else 0)
    and period.month.end <= replayed.used.size
    and if @caps.get(partition) is some(cap) {
      every at in period.month.start..period.month.end { replayed.used[at] <= cap }
    }
}

// There's one for each of the records' jobs, and it starts when the plan and its predecessors let
// it.
pub spec fn Plan.is_followed_by(self, jobs: [Progress], records: Records) -> Bool {
  jobs.size == records.jobs.size and every number, (name, job) in records.jobs {
    @gives_run(jobs[number].run, name, job, records)
      and records.readings.has(job.partition)
      and are_predecessors(jobs[number].run.after, records, job)
      and chains.starts_when_ready(jobs[number], jobs, records.period.size)
  }
}

pub spec fn are_predecessors(numbers: [Size], records: Records, job: Job) -> Bool {
  after = records.predecessors_of(job)
  (every number in numbers {
    any entry in after { records.job_number(entry) == number }
  })
    and every entry in after {
      if records.job_number(entry) is some(number) { numbers.has(number) }
    }
}

// None of the job's work runs before its predecessors have finished, or before its input is ready,
// or faster than it can.
spec fn runs_as_allowed(job: Job, progress: Progress, jobs: [Progress], records: Records) -> Bool {
  every at in 0..records.period.size {
    if progress.ran_in(at) != 0 {
      (every entry in records.predecessors_of(job) {
        match records.job_number(entry) {
          some(number) => number < jobs.size and jobs[number].is_done_by(at)
          none => records.finished.has(entry) and records.period.month.start <= at
        }
      })
        and (if job.not_before is some(ready) { ready.interval <= records.period.interval_at(at) })
        and (if job.max_msu is some(most) { progress.ran_in(at) <= most })
    }
  }
}

pub spec fn Plan.gives_run(self, run: Run, name: Text, job: Job, records: Records) -> Bool {
  records.is_entry_for(run.entry, name, job)
    and run.partition == job.partition
    and run.recorded_start == records.period.position(job.start)
    and run.planned_start == @start_of(name, job, records)
    and run.intervals == job.minutes / 5
    and run.msu == job.msu
    and run.max_msu == (job.max_msu else 100_000)
}

// Every interval follows the rules, for the plan's cap and for these jobs.
pub spec fn Plan.is_replayed_by(
  self,
  replayed: Replay,
  jobs: [Progress],
  records: Records,
  partition: Text,
  readings: [Msu?],
) -> Bool {
  replayed.used.size == readings.size and every at in 0..readings.size {
    replayed.follows_rules_at(
      at,
      readings[at],
      recorded_job_use(records, partition, at),
      jobs,
      partition,
      @caps.get(partition) else msu_ceiling,
      records.period.month,
    )
  }
}

// What a partition's jobs used in an interval.
pub spec fn recorded_job_use(records: Records, partition: Text, at: Int) -> Int {
  records.jobs.sum(((_, job)) => use_by(job, records.period.position(job.start), partition, at))
}

spec fn use_by(job: Job, start: Int, partition: Text, at: Int) -> Int {
  if job.partition == partition and start <= at < start + job.minutes / 5 { job.msu } else { 0 }
}

// Where in the period a job is planned to start. Keep this apart from `planned_start`, which it
// checks.
pub spec fn Plan.start_of(self, name: Text, job: Job, records: Records) -> Int {
  period = records.period
  recorded = period.position(job.start)
  if records.starts_in_month(job) and @moves.get(name) is some(moved) {
    period.position(moved)
  } else if @shift_target(name, job, records) is some(start) and can_start_at(records, job, start) {
    start
  } else {
    recorded
  }
}

// Where its longest prefix would start one of the month's own jobs that has no move.
spec fn Plan.shift_target(self, name: Text, job: Job, records: Records) -> Int? {
  recorded = records.period.position(job.start)
  if not records.starts_in_month(job) or @moves.has(name) { return none }
  shift = try @shifts.entry_list().first_where(entry => @is_longest_prefix(entry.key, name))
  recorded + shift.value / 5
}

spec fn Plan.is_longest_prefix(self, prefix: Text, name: Text) -> Bool {
  name.starts_with(prefix) and every other, _ in @shifts {
    if name.starts_with(other) { other.size <= prefix.size }
  }
}

// The list is sorted, and has just the jobs that can't start where their shift would put them.
pub spec fn Plan.lists_not_shifted(self, listed: [Text], records: Records) -> Bool {
  (every at in 1..listed.size { listed[at - 1] <= listed[at] }) and every each: Text {
    listed.has(each) == any (name, job) in records.jobs {
      name == each
        and @shift_target(name, job, records) is some(start)
        and not can_start_at(records, job, start)
    }
  }
}

pub spec fn Plan.leaves_the_rest_alone(
  self,
  replayed: Replay,
  jobs: [Progress],
  records: Records,
  partition: Text,
  readings: [Msu?],
) -> Bool {
  every at in 0..readings.size {
    if at < records.period.month.start or not @touches(jobs, partition) {
      replayed.is_as_recorded_at(at, readings[at])
    }
  }
}

// Whether the plan caps the partition, or one of its jobs is moved, shifted or held.
pub spec fn Plan.touches(self, jobs: [Progress], partition: Text) -> Bool {
  @caps.has(partition) or any job in jobs {
    job.run.partition == partition
      and (job.run.planned_start != job.run.recorded_start or job.start != job.run.planned_start)
  }
}

pub spec fn Plan.touches_any(self, jobs: [Progress], partitions: [Text]) -> Bool {
  any partition in partitions { @touches(jobs, partition) }
}
