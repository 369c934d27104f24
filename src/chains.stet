// Runs all of a trial's jobs, each after its predecessors, in the room that the partitions' other
// work leaves them.
import ./calendar { intervals_per_day }
import ./progress { Progress }
import ./schedule { Run }

// Each partition's unused room in each interval, by the partition's name.
pub type Rooms = Map<Text, List<Size>>

// Returns each run's progress after `size` intervals, and takes what they use out of `rooms`. Work
// is placed in the order in which it has a call on the room, so none of it has to be moved again.
// A job that never starts is held until `size`.
pub fn run_jobs(runs: [Run], edit rooms: Rooms, size: Size) -> List<Progress> {
  claim every job in result { starts_when_ready(job, result, size) }

  var jobs = runs.map(run => Progress(run))
  var order: List<Size> = List.filled_by(runs.size, number => number)
  order.sort_by(number => (runs[number].recorded_start, runs[number].name[..]))

  var todays = List<Size>()
  for now in 0..size {
    // Going through every job in every interval would take most of a report's time.
    if now % intervals_per_day == 0 {
      todays = order.filter(
        number => jobs[number].next_due() is some(due) and due < now + intervals_per_day
      )
    }

    for number in todays {
      if jobs[number].next_due() != now { continue }

      // A job that's held is looked at again when it may be ready.
      if jobs[number].placed == 0 {
        ready = earliest_finish(jobs, runs[number].after)
        if ready > now {
          jobs[number].hold_until(min(ready, size))
          continue
        }
      }

      edit room = rooms.get(runs[number].partition) else panic("a job's partition exists")
      jobs[number].place_next(edit room)
    }
  }

  jobs
}

// These jobs can't all have finished before this.
fn earliest_finish(jobs: [Progress], numbers: [Size]) -> Size {
  var latest: Size = 0
  for number in numbers { latest = max(latest, jobs[number].earliest_finish()) }

  latest
}

// The job has started just when its planned start has come and all its predecessors have finished.
pub spec fn starts_when_ready(job: Progress, jobs: [Progress], size: Int) -> Bool {
  every at in 0..size {
    (job.start <= at) == (job.run.planned_start <= at and are_done_by(jobs, job.run.after, at))
  }
}

pub spec fn are_done_by(jobs: [Progress], numbers: [Size], end: Int) -> Bool {
  every number in numbers { number < jobs.size and jobs[number].is_done_by(end) }
}

// The work of a partition's jobs that comes due in each of `size` intervals.
pub fn work_due(jobs: [Progress], partition: Text, size: Size) -> List<Size> {
  claim result.size == size
  claim every at in 0..size { result[at] == due_in(jobs, partition, at) }

  var totals: List<Size> = List.filled(size, 0)
  for job in jobs {
    if job.run.partition == partition {
      schedule.add_use(edit totals, job.start, job.placed, job.run.msu)
    }
  }

  totals
}

pub fn unfinished(jobs: [Progress], partition: Text) -> Int {
  jobs.sum(job => if job.run.partition == partition { job.unfinished() } else { 0 })
}

// These add up what `Progress` says of each of a partition's jobs.
pub spec fn due_in(jobs: [Progress], partition: Text, at: Int) -> Int {
  jobs.sum(job => if job.run.partition == partition { job.due_in(at) } else { 0 })
}

pub spec fn ran_in(jobs: [Progress], partition: Text, at: Int) -> Int {
  jobs.sum(job => if job.run.partition == partition { job.ran_in(at) } else { 0 })
}

pub spec fn waiting_after(jobs: [Progress], partition: Text, at: Int) -> Int {
  jobs.sum(job => if job.run.partition == partition { job.waiting_after(at) } else { 0 })
}
