// Runs all of a trial's jobs, each after its predecessors, in the room that the partitions' other
// work leaves them.
part chains_proof

import ./calendar { intervals_per_day }
import ./progress { Progress }
import ./schedule { Run }

// Each partition's unused room in each interval, by the partition's name.
pub type Rooms = Map<Text, List<Size>>

// Returns each run's progress after `size` intervals, and takes what they use out of `rooms`. Work
// is placed in the order in which it has a call on the room, so none of it has to be moved again.
// A job that never starts is held until `size`.
pub fn run_jobs(runs: [Run], edit rooms: Rooms, size: Size) -> List<Progress> {
  require every _, room in rooms { room.size == size }
  require every run in runs { rooms.has(run.partition) and run.planned_start <= size }
  claim result.size == runs.size and every number, run in runs { result[number].run == run }
  claim every job in result { starts_when_ready(job, result, size) }
  claim every partition, room in old rooms {
    rooms.get(partition) is some(unused) and share_out(result, partition, room, unused)
  }

  var jobs = runs.map(run => Progress(run))
  var order: List<Size> = List.filled_by(runs.size, number => number)
  order.sort_by(number => (runs[number].recorded_start, Str(runs[number].entry)))
  proof nothing_has_run(jobs, rooms, size)

  var todays = List<Size>()
  for now in 0..size {
    invariant jobs.size == runs.size and every number, run in runs { jobs[number].run == run }
    invariant are_on_course(jobs, rooms, now, size) and explain_used_room(jobs, old rooms, rooms)
    invariant every number in todays { number < jobs.size }

    // A job that isn't one of today's has nothing to run before the list is next made. At midnight
    // that's now, since the list is still yesterday's.
    invariant every number, job in jobs {
      todays.has(number) or job.is_placed_to(midnight_from(now))
    }

    // Going through every job in every interval would take most of a report's time.
    if now % intervals_per_day == 0 {
      todays = order.filter(
        number => jobs[number].next_due() is some(due) and due < now + intervals_per_day
      )
    }

    spec day_end = midnight_from(now + 1)
    for turn, number in todays {
      invariant are_on_course(jobs, rooms, now, size) and explain_used_room(jobs, old rooms, rooms)
      invariant every each, job in jobs { todays.has(each) or job.is_placed_to(day_end) }
      invariant every earlier in 0..turn { jobs[todays[earlier]].is_placed_to(now + 1) }

      if jobs[number].next_due() == now {
        take_turn(edit jobs, number, edit rooms, now, size, proof_only(old rooms))
      }
    }
  }

  proof all_have_run(jobs, old rooms, rooms, size)
  jobs
}

// Places the job's work that's due now, or else holds the job until it may be ready.
fn take_turn(
  edit jobs: List<Progress>,
  number: Size,
  edit rooms: Rooms,
  now: Size,
  size: Size,
  given: ProofOnly<Rooms>,
) {
  proved require number < jobs.size and now < size and jobs[number].next_due() == now
  proved require are_on_course(jobs, rooms, now, size) and explain_used_room(jobs, given, rooms)
  claim are_on_course(jobs, rooms, now, size) and explain_used_room(jobs, given, rooms)
  claim jobs.size == (old jobs).size and jobs[number].run == (old jobs)[number].run
  claim every each in 0..jobs.size { each == number or identical(jobs[each], (old jobs)[each]) }
  claim jobs[number].is_placed_to(now + 1)

  if jobs[number].placed == 0 {
    ready = earliest_finish(jobs, jobs[number].run.after)
    if ready > now {
      jobs[number].hold_until(min(ready, size))
      return
    }
  }

  edit room = rooms[jobs[number].run.partition]
  jobs[number].place_next(edit room)
  proof placing_keeps_course(old jobs, jobs, number, given, old rooms, rooms, now, size)
}

// These jobs can't all have finished before this.
fn earliest_finish(jobs: [Progress], numbers: [Size]) -> Size {
  claim every number in numbers {
    number < jobs.size and jobs[number].earliest_finish() <= result
  }

  claim result == 0 or any_finishes_from(jobs, numbers, result)

  var latest: Size = 0
  for number in numbers { latest = max(latest, jobs[number].earliest_finish()) }

  latest
}

// The partition's jobs take just what they run out of its room, and none of them waits needlessly.
pub spec fn share_out(jobs: [Progress], partition: Text, room: [Size], unused: [Size]) -> Bool {
  unused.size == room.size
    and (every at in 0..room.size { unused[at] + ran_in(jobs, partition, at) == room[at] })
    and every job in jobs {
      if job.run.partition == partition {
        job.start + job.placed <= room.size
          and job.is_placed_to(room.size)
          and job.done_by(room.size) == job.done
          and every at in 0..room.size { job.does_its_best(at, unused[at]) }
      }
    }
}

// The job has started just when its planned start has come and all its predecessors have finished.
pub spec fn starts_when_ready(job: Progress, jobs: [Progress], size: Int) -> Bool {
  every at in 0..size {
    (job.start <= at) == (job.run.planned_start <= at and are_done_by(jobs, job.run.after, at))
  }
}

pub spec fn are_done_by(jobs: [Progress], numbers: [Size], end: Int) -> Bool {
  every number in numbers { number < jobs.size and jobs[number].is_done_by(end) }
}

// The work of a partition's jobs that comes due in each of `size` intervals.
pub fn work_due(jobs: [Progress], partition: Text, size: Size) -> List<Size> {
  proved require every job in jobs { job.run.partition != partition or job.is_placed_to(size) }
  claim result.size == size
  claim every at in 0..size { result[at] == due_in(jobs, partition, at) }
  claim result.sum() == due_by(jobs, partition, size)

  var totals: List<Size> = List.filled(size, 0)
  for job in jobs {
    if job.run.partition == partition {
      schedule.add_use(edit totals, job.start, job.placed, job.run.msu)
    }
  }

  totals
}

pub fn unfinished(jobs: [Progress], partition: Text) -> Int {
  claim result == undone(jobs, partition)

  jobs.sum(job => if job.run.partition == partition { job.unfinished() } else { 0 })
}

// These add up what `Progress` says of each of a partition's jobs.
pub spec fn due_in(jobs: [Progress], partition: Text, at: Int) -> Int {
  jobs.sum(job => if job.run.partition == partition { job.due_in(at) } else { 0 })
}

pub spec fn ran_in(jobs: [Progress], partition: Text, at: Int) -> Int {
  jobs.sum(job => if job.run.partition == partition { job.ran_in(at) } else { 0 })
}

pub spec fn waiting_after(jobs: [Progress], partition: Text, at: Int) -> Int {
  jobs.sum(job => if job.run.partition == partition { job.waiting_after(at) } else { 0 })
}

pub spec fn due_by(jobs: [Progress], partition: Text, end: Int) -> Int {
  jobs.sum(job => if job.run.partition == partition { job.due_by(end) } else { 0 })
}

pub spec fn undone(jobs: [Progress], partition: Text) -> Int {
  jobs.sum(job => if job.run.partition == partition {
    job.run.msu * job.run.intervals - job.done
  } else {
    0
  })
}
