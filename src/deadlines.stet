// Which of a month's jobs would finish late in a trial.
import json { Json }
import ./calendar { Time }
import ./outcome { Outcome }
import ./replay { Replay }
import ./state { Job }

// `finish` is none if the job never finishes.
pub data LateJob {
  job: Text,
  partition: Text,
  start: Time,
  deadline: Time,
  finish: Time?,
  was_already_late: Bool,
}

pub LateJob is Json { writes_null = true }

pub fn find_late_jobs(outcome: Outcome) -> List<LateJob> {
  claim lists_late_jobs(result, outcome)

  outcome.records.jobs.filter_map(((name, job)) => check_job(outcome, name, job))
}

// Returns none if the job is on time.
fn check_job(outcome: Outcome, name: Text, job: Job) -> LateJob? {
  claim (result is none) == is_done_by(outcome, name, job, job.deadline)
  claim if result is some(late) { late.describes(outcome, name, job) }

  period = outcome.records.period
  finish = finish_time(outcome, name, job)
  if finish is some(time) and time <= job.deadline { return none }

  LateJob {
    job: name,
    partition: job.partition,
    start: period.time_at(outcome.plan.run_of(name, job, period).planned_start),
    deadline: job.deadline,
    finish,
    was_already_late: job.end() > job.deadline,
  }
}

fn finish_time(outcome: Outcome, name: Text, job: Job) -> Time? {
  claim is_finish(result, outcome, name, job)

  period = outcome.records.period
  replayed = outcome.replays.get(job.partition) else panic("a job's partition exists")
  run = outcome.plan.run_of(name, job, period)
  finish = replayed.finish_of(run)
  prove every time: Time {
    is_done_by(outcome, name, job, time) == replayed.jobs.has_cleared(
      run.planned_end(),
      min(period.position(time), replayed.jobs.ran.size),
    )
  } by {
    planned_work_came_due(outcome, job.partition, replayed, run.planned_end())
  }

  finish.map(position => period.time_at(position))
}

// By `time`, the job's planned end has come, and its partition has run as much job work as the plan
// makes due before that end.
pub spec fn is_done_by(outcome: Outcome, name: Text, job: Job, time: Time) -> Bool {
  period = outcome.records.period
  replayed = outcome.replays.get(job.partition) else return false
  planned_end = outcome.plan.start_of(name, job, period) + job.minutes / 5
  now = min(period.position(time), replayed.jobs.ran.size)
  1 <= planned_end <= now
    and replayed.jobs.ran[..now].sum() >= job_work_before(outcome, job.partition, planned_end)
}

spec fn job_work_before(outcome: Outcome, partition: Text, end: Int) -> Int {
  range_list(0, end).sum(at => outcome.plan.job_use(outcome.records, partition, at))
}

// `finish` is the first time by which the job is done, or none if there's no such time.
spec fn is_finish(finish: Time?, outcome: Outcome, name: Text, job: Job) -> Bool {
  every time: Time {
    is_done_by(outcome, name, job, time) == (finish is some(end) and end.interval <= time.interval)
  }
}

// The list has each job that isn't done by its deadline, and no other.
pub spec fn lists_late_jobs(listed: [LateJob], outcome: Outcome) -> Bool {
  late =
    outcome.records.jobs.filter(((name, job)) => not is_done_by(outcome, name, job, job.deadline))
  listed.size == late.size
    and every at, (name, job) in late { listed[at].describes(outcome, name, job) }
}

spec fn LateJob.describes(self, outcome: Outcome, name: Text, job: Job) -> Bool {
  period = outcome.records.period
  @job == name
    and @partition == job.partition
    and period.position(@start) == outcome.plan.start_of(name, job, period)
    and @deadline == job.deadline
    and is_finish(@finish, outcome, name, job)
    and @was_already_late == (job.start.interval + job.minutes / 5 > job.deadline.interval)
}

proof fn planned_work_came_due(outcome: Outcome, partition: Text, replayed: Replay, end: Int) {
  require outcome.replays.get(partition) is some(found) and identical(found, replayed)
  require 0 <= end <= replayed.used.size
  claim range_list(0, end).sum(at => replayed.jobs.came_due(at))
    == job_work_before(outcome, partition, end)

  if end > 0 { planned_work_came_due(outcome, partition, replayed, end - 1) }
}
