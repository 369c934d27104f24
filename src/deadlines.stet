// Which of a month's jobs would finish late in a trial.
import json { Json }
import ./calendar { Time }
import ./entries { Entry }
import ./outcome { Outcome }
import ./records { Records }
import ./state { Job }

// Each job's deadline in the month's trials, in the order of the records' jobs. `next` has the
// records of the month after, whose jobs aren't replayed and so can't be held.
pub fn in_trials(records: Records, next: Records) -> List<Time> {
  claim are_deadlines(result, records, next)

  needed = first_needed(next)
  records.jobs.map(((name, job)) => {
    if not records.is_own(job) { return job.deadline }
    start = needed.get(entries.in_month(next.period.month_before, name)) else return job.deadline
    if start < job.deadline { start } else { job.deadline }
  })
}

// For each entry in the `after` of the month's own jobs, the earliest start of one that has it.
fn first_needed(records: Records) -> Map<Entry, Time> {
  claim every (_, job) in records.jobs {
    every entry in records.predecessors_of(job) {
      result.get(entry) is some(first) and first.interval <= job.start.interval
    }
  }

  claim every entry, first in result {
    any (_, job) in records.jobs {
      job.start == first and any each in records.predecessors_of(job) { each == entry }
    }
  }

  var needed = Map<Entry, Time>()
  for (_, job) in records.jobs {
    if not records.is_own(job) { continue }

    for entry in (job.after else []) {
      edit first = needed.get_or_insert(entry, job.start)
      if job.start < first { first = job.start }
    }
  }

  needed
}

pub spec fn are_deadlines(deadlines: [Time], records: Records, next: Records) -> Bool {
  deadlines.size == records.jobs.size and every number, (name, job) in records.jobs {
    is_deadline(deadlines[number], name, job, records, next)
  }
}

// It's the earliest of the job's own and the starts of the next month's jobs that name it. They
// can't name one from the month before.
spec fn is_deadline(deadline: Time, name: Text, job: Job, records: Records, next: Records) -> Bool {
  if not records.starts_in_month(job) { return deadline == job.deadline }

  deadline.interval <= job.deadline.interval
    and (every (_, later) in next.jobs {
      if next.waits_for_earlier(later, name) { deadline.interval <= later.start.interval }
    })
    and (deadline == job.deadline or any (_, later) in next.jobs {
      next.waits_for_earlier(later, name) and deadline == later.start
    })
}

// `finish` is none if the job never finishes.
pub data LateJob {
  job: Text,
  partition: Text,
  start: Time,
  deadline: Time,
  finish: Time?,
  was_already_late: Bool,
}

pub LateJob is Json { writes_null = true }

pub fn find_late_jobs(outcome: Outcome, deadlines: [Time]) -> List<LateJob> {
  require deadlines.size == outcome.jobs.size
  claim lists_late_jobs(result, outcome, deadlines)

  var late = List<LateJob>()
  for number, deadline in deadlines {
    invariant lists_late_among(late, outcome, deadlines, number)

    if check_job(outcome, number, deadline) is some(job) { late.push(job) }
  }

  late
}

// Takes the job's position in the records, and returns none if it's on time.
fn check_job(outcome: Outcome, number: Int, deadline: Time) -> LateJob? {
  require 0 <= number < outcome.jobs.size
  claim (result is none) == is_done_by(outcome, number, deadline)
  claim if result is some(late) { late.describes(outcome, number, deadline) }

  (name, job) = outcome.records.jobs[number]
  finish = finish_time(outcome, number)
  if finish is some(time) and time <= deadline { return none }

  LateJob {
    job: name,
    partition: job.partition,
    start: outcome.records.period.time_at(outcome.jobs[number].run.planned_start),
    deadline,
    finish,
    was_already_late: job.end() > deadline,
  }
}

pub fn finish_time(outcome: Outcome, number: Int) -> Time? {
  require 0 <= number < outcome.jobs.size
  claim is_finish(result, outcome, number)

  outcome.jobs[number].finish().map(position => outcome.records.period.time_at(position))
}

// By `time`, all of the job's own work has run.
spec fn is_done_by(outcome: Outcome, number: Int, time: Time) -> Bool {
  outcome.jobs.get(number) is some(job) and job.is_done_by(outcome.records.period.position(time))
}

pub spec fn is_on_time(outcome: Outcome, deadlines: [Time], number: Int) -> Bool {
  deadlines.get(number) is some(deadline) and is_done_by(outcome, number, deadline)
}

// `finish` is the first time by which the job is done, or none if there's no such time.
pub spec fn is_finish(finish: Time?, outcome: Outcome, number: Int) -> Bool {
  every time: Time {
    is_done_by(outcome, number, time) == (finish is some(end) and end.interval <= time.interval)
  }
}

// The list has each job that isn't done by its deadline, and no other.
pub spec fn lists_late_jobs(listed: [LateJob], outcome: Outcome, deadlines: [Time]) -> Bool {
  lists_late_among(listed, outcome, deadlines, outcome.records.jobs.size)
}

spec fn lists_late_among(
  listed: [LateJob],
  outcome: Outcome,
  deadlines: [Time],
  count: Int,
) -> Bool {
  late = range_list(0, count).filter(number => not is_on_time(outcome, deadlines, number))
  listed.size == late.size and every at, number in late {
    deadlines.get(number) is some(deadline) and listed[at].describes(outcome, number, deadline)
  }
}

spec fn LateJob.describes(self, outcome: Outcome, number: Int, deadline: Time) -> Bool {
  period = outcome.records.period
  (name, job) = outcome.records.jobs.get(number) else return false
  @job == name
    and @partition == job.partition
    and period.position(@start) == outcome.plan.start_of(name, job, outcome.records)
    and @deadline == deadline
    and is_finish(@finish, outcome, number)
    and @was_already_late == (job.start.interval + job.minutes / 5 > deadline.interval)
}
