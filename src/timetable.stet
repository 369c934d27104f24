// When each of a trial's jobs starts and finishes, and what held it.
import json { Json }
import ./calendar { Time, minutes_per_interval }
import ./entries { Entry }
import ./lateness
import ./outcome { Outcome }
import ./progress { Progress }

pub data JobTimes {
  job: Text,
  partition: Text,
  start: Time?,         // none if it never starts
  finish: Time?,        // none if it never finishes
  slack_minutes: Int?,  // the deadline less the finish
  held_by: Entry?,      // none if it starts as planned
}

pub JobTimes is Json { writes_null = true }

pub fn list_jobs(outcome: Outcome) -> List<JobTimes> {
  claim lists_jobs(result, outcome)

  List.filled_by(outcome.jobs.size, number => times_of(outcome, number))
}

fn times_of(outcome: Outcome, number: Int) -> JobTimes {
  require 0 <= number < outcome.jobs.size
  claim result.describes(outcome, number)

  period = outcome.records.period
  (name, job) = outcome.records.jobs[number]
  progress = outcome.jobs[number]
  deadline = outcome.deadlines[number]
  finish = lateness.finish_time(outcome, number)
  is_held = progress.start > progress.run.planned_start
  JobTimes {
    job: name,
    partition: job.partition,
    start: if progress.start < period.size { period.time_at(progress.start) } else { none },
    finish,
    slack_minutes: finish.map(end => (deadline.interval - end.interval) * minutes_per_interval),
    held_by: if is_held { last_to_finish(outcome.jobs, progress.run.after) } else { none },
  }
}

// Never finishing counts as last, and ties go to the entry that sorts first.
fn last_to_finish(jobs: [Progress], numbers: [Size]) -> Entry {
  require every number in numbers { number < jobs.size }
  claim is_last_to_finish(result, jobs, numbers)

  last = numbers.min_by(number => {
    finish = jobs[number].finish()
    (finish is not none, -(finish else 0), Str(jobs[number].run.entry))
  }) else panic("only a predecessor holds a job")

  jobs[last].run.entry
}

pub spec fn lists_jobs(listed: [JobTimes], outcome: Outcome) -> Bool {
  listed.size == outcome.records.jobs.size
    and every number, times in listed { times.describes(outcome, number) }
}

spec fn JobTimes.describes(self, outcome: Outcome, number: Int) -> Bool {
  period = outcome.records.period
  (name, job) = outcome.records.jobs.get(number) else return false
  progress = outcome.jobs.get(number) else return false
  deadline = outcome.deadlines.get(number) else return false
  @job == name
    and @partition == job.partition
    and match @start {
      some(start) => period.position(start) == progress.start and progress.start < period.size
      none => progress.start >= period.size
    }
    and lateness.is_finish(@finish, outcome, number)
    and match @finish {
      some(end) => @slack_minutes is some(slack) and slack == 5 * (deadline.interval - end.interval)
      none => @slack_minutes is none
    }
    and (@held_by is not none)
      == (progress.start > outcome.plan.start_of(name, job, outcome.records))
    and if @held_by is some(holder) { is_last_to_finish(holder, outcome.jobs, progress.run.after) }
}

spec fn is_last_to_finish(entry: Entry, jobs: [Progress], numbers: [Size]) -> Bool {
  any last in numbers {
    last < jobs.size and jobs[last].run.entry == entry and every other in numbers {
      other < jobs.size and counts_as_last(jobs[last], jobs[other])
    }
  }
}

spec fn counts_as_last(job: Progress, other: Progress) -> Bool {
  if job.finish() == other.finish() { return job.run.entry <= other.run.entry }
  finish = job.finish() else return true
  other.finish() is some(earlier) and earlier < finish
}
