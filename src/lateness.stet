// Which of a month's jobs would finish late in a trial.
import json { Json }
import ./calendar { Time }
import ./outcome { Outcome }

// `finish` is none if the job never finishes.
pub data LateJob {
  job: Text,
  partition: Text,
  start: Time,
  deadline: Time,
  finish: Time?,
  was_already_late: Bool,
}

pub LateJob is Json { writes_null = true }

pub fn find_late_jobs(outcome: Outcome) -> List<LateJob> {
  claim lists_late_jobs(result, outcome)

  var late = List<LateJob>()
  for number in 0..outcome.jobs.size {
    invariant lists_late_among(late, outcome, number)

    if as_late_job(outcome, number) is some(job) { late.push(job) }
  }

  late
}

// Takes the job's position in the records, and returns none if it's on time.
fn as_late_job(outcome: Outcome, number: Int) -> LateJob? {
  require 0 <= number < outcome.jobs.size
  claim (result is none) == is_on_time(outcome, number)
  claim if result is some(late) { late.describes(outcome, number) }

  (name, job) = outcome.records.jobs[number]
  deadline = outcome.deadlines[number]
  finish = finish_time(outcome, number)
  if finish is some(time) and time <= deadline { return none }

  LateJob {
    job: name,
    partition: job.partition,
    start: outcome.records.period.time_at(outcome.jobs[number].run.planned_start),
    deadline,
    finish,
    was_already_late: job.end() > deadline,
  }
}

pub fn finish_time(outcome: Outcome, number: Int) -> Time? {
  require 0 <= number < outcome.jobs.size
  claim is_finish(result, outcome, number)

  outcome.jobs[number].finish().map(position => outcome.records.period.time_at(position))
}

// By `time`, all of the job's own work has run.
spec fn is_done_by(outcome: Outcome, number: Int, time: Time) -> Bool {
  outcome.jobs.get(number) is some(job) and job.is_done_by(outcome.records.period.position(time))
}

pub spec fn is_on_time(outcome: Outcome, number: Int) -> Bool {
  outcome.deadlines.get(number) is some(deadline) and is_done_by(outcome, number, deadline)
}

// `finish` is the first time by which the job is done, or none if there's no such time.
pub spec fn is_finish(finish: Time?, outcome: Outcome, number: Int) -> Bool {
  every time: Time {
    is_done_by(outcome, number, time) == (finish is some(end) and end.interval <= time.interval)
  }
}

// The list has each job that isn't done by its deadline, and no other.
pub spec fn lists_late_jobs(listed: [LateJob], outcome: Outcome) -> Bool {
  lists_late_among(listed, outcome, outcome.records.jobs.size)
}

spec fn lists_late_among(listed: [LateJob], outcome: Outcome, count: Int) -> Bool {
  late = range_list(0, count).filter(number => not is_on_time(outcome, number))
  listed.size == late.size and every at, number in late { listed[at].describes(outcome, number) }
}

spec fn LateJob.describes(self, outcome: Outcome, number: Int) -> Bool {
  period = outcome.records.period
  (name, job) = outcome.records.jobs.get(number) else return false
  deadline = outcome.deadlines.get(number) else return false
  @job == name
    and @partition == job.partition
    and period.position(@start) == outcome.plan.start_of(name, job, outcome.records)
    and @deadline == deadline
    and is_finish(@finish, outcome, number)
    and @was_already_late == (job.start.interval + job.minutes / 5 > deadline.interval)
}
