// The deadlines that a trial has to meet. The next month's jobs aren't replayed, and so can't be
// held. Instead, a job that one of them needs is due when that one starts.
part of outcome

fn find_deadlines(records: Records, next: Records) -> List<Time> {
  claim are_deadlines(result, records, next)

  needed = first_needed(next)
  records.jobs.map(((name, job)) => {
    own = job.own_deadline
    if not records.is_own(job) { return own }
    start = needed.get(entries.in_month(next.period.month_before, name)) else return own
    if start < own { start } else { own }
  })
}

// For each entry in the `after` of the month's own jobs, the earliest start of one that has it.
fn first_needed(records: Records) -> Map<Entry, Time> {
  claim every (_, job) in records.jobs {
    every entry in records.predecessors_of(job) {
      result.get(entry) is some(first) and first.interval <= job.start.interval
    }
  }

  claim every entry, first in result {
    any (_, job) in records.jobs {
      job.start == first and any each in records.predecessors_of(job) { each == entry }
    }
  }

  var needed = Map<Entry, Time>()
  for (_, job) in records.jobs {
    if not records.is_own(job) { continue }

    for entry in (job.after else []) {
      edit first = needed.get_or_insert(entry, job.start)
      if job.start < first { first = job.start }
    }
  }

  needed
}

spec fn are_deadlines(deadlines: [Time], records: Records, next: Records) -> Bool {
  deadlines.size == records.jobs.size and every number, (name, job) in records.jobs {
    is_deadline(deadlines[number], name, job, records, next)
  }
}

// It's the earliest of the job's own and the starts of the next month's jobs that name it. They
// can't name one from the month before.
spec fn is_deadline(deadline: Time, name: Text, job: Job, records: Records, next: Records) -> Bool {
  if not records.starts_in_month(job) { return deadline == job.own_deadline }

  deadline.interval <= job.own_deadline.interval
    and (every (_, later) in next.jobs {
      if next.waits_for_earlier(later, name) { deadline.interval <= later.start.interval }
    })
    and (deadline == job.own_deadline or any (_, later) in next.jobs {
      next.waits_for_earlier(later, name) and deadline == later.start
    })
}
