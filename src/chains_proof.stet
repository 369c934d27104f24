// What's true between the turns of `run_jobs`, and why its claims follow.
part of chains

spec fn are_on_course(jobs: [Progress], rooms: Rooms, now: Int, size: Int) -> Bool {
  every job in jobs {
    job.is_placed_to(now) and fits_in(job, rooms, size) and is_held_fairly(job, jobs)
  }
}

// The first midnight that's no earlier than `position`, given that the replay starts at one.
spec fn midnight_from(position: Int) -> Int {
  (position + intervals_per_day - 1) / intervals_per_day * intervals_per_day
}

spec fn fits_in(job: Progress, rooms: Rooms, size: Int) -> Bool {
  job.start + job.placed <= size
    and rooms.get(job.run.partition) is some(room)
    and room.size == size
    and job.keeps_up(room)
}

// It's held no longer than a predecessor needs, and doesn't start before they're all done.
spec fn is_held_fairly(job: Progress, jobs: [Progress]) -> Bool {
  (job.start == job.run.planned_start or any_finishes_from(jobs, job.run.after, job.start))
    and (job.placed == 0 or are_done_by(jobs, job.run.after, job.start))
}

spec fn any_finishes_from(jobs: [Progress], numbers: [Size], time: Int) -> Bool {
  any number in numbers {
    number < jobs.size and time <= jobs[number].earliest_finish()
  }
}

// What's gone from the room that was given is what the jobs have run.
spec fn explain_used_room(jobs: [Progress], given: Rooms, rooms: Rooms) -> Bool {
  every partition, room in given {
    rooms.get(partition) is some(left) and is_left_of(jobs, partition, room, left)
  }
}

spec fn is_left_of(jobs: [Progress], partition: Text, room: [Size], left: [Size]) -> Bool {
  left.size == room.size
    and every at in 0..room.size { left[at] + ran_in(jobs, partition, at) == room[at] }
}

// One job has got further, and wasn't done before.
spec fn has_advanced(before: [Progress], after: [Progress], number: Int) -> Bool {
  0 <= number < before.size
    and identical(after, before.with_item_at(number, after.get(number) else before[number]))
    and after[number].run == before[number].run
    and after[number].earliest_finish() >= before[number].earliest_finish()
    and before[number].placed < before[number].run.intervals
}

proof fn nothing_has_run(jobs: [Progress], rooms: Rooms, size: Int) {
  require every _, room in rooms { room.size == size }
  require every job in jobs {
    job.placed == 0
      and job.start == job.run.planned_start
      and job.start <= size
      and rooms.has(job.run.partition)
  }

  claim are_on_course(jobs, rooms, 0, size) and explain_used_room(jobs, rooms, rooms)
}

proof fn advancing_keeps_holds(
  before: [Progress],
  after: [Progress],
  number: Int,
  numbers: [Size],
  time: Int,
) {
  require has_advanced(before, after, number)
  claim if any_finishes_from(before, numbers, time) { any_finishes_from(after, numbers, time) }
  claim if are_done_by(before, numbers, time) { are_done_by(after, numbers, time) }
}

proof fn placing_keeps_course(
  before: [Progress],
  after: [Progress],
  number: Int,
  given: Rooms,
  rooms_before: Rooms,
  rooms: Rooms,
  now: Int,
  size: Int,
) {
  require has_advanced(before, after, number)
  require are_on_course(before, rooms_before, now, size),
    explain_used_room(before, given, rooms_before)
  require after[number].start == before[number].start, after[number].is_placed_to(now)
  require are_done_by(before, before[number].run.after, before[number].start)
  require fits_in(after[number], rooms, size)
  require every partition, room in rooms_before {
    rooms.get(partition) is some(left)
      and left.size == room.size
      and if partition == before[number].run.partition {
        every at in 0..room.size {
          left[at] <= room[at]
            and left[at] + after[number].ran_in(at) == room[at] + before[number].ran_in(at)
        }
      } else {
        left == room
      }
  }

  claim are_on_course(after, rooms, now, size) and explain_used_room(after, given, rooms)

  prove every each, job in after { is_held_fairly(job, after) } by {
    prove is_held_fairly(before[each], before)
    advancing_keeps_holds(before, after, number, job.run.after, job.start)
  }

  prove every each, job in after { fits_in(job, rooms, size) } by {
    prove fits_in(before[each], rooms_before, size)
  }
}

proof fn all_have_run(jobs: [Progress], given: Rooms, rooms: Rooms, size: Int) {
  require are_on_course(jobs, rooms, size, size), explain_used_room(jobs, given, rooms)
  claim every job in jobs { starts_when_ready(job, jobs, size) }
  claim every partition, room in given {
    rooms.get(partition) is some(unused) and share_out(jobs, partition, room, unused)
  }

  prove every job in jobs { starts_when_ready(job, jobs, size) } by {
    prove is_held_fairly(job, jobs) and job.is_placed_to(size)
  }
}

// What `Progress` says of one job's interval holds for all of a partition's jobs together.
pub proof fn follow_their_schedules(jobs: [Progress], partition: Text, at: Int) {
  claim waiting_after(jobs, partition, at) >= 0 and ran_in(jobs, partition, at) >= 0
  claim waiting_after(jobs, partition, at)
    == waiting_after(jobs, partition, at - 1)
      + due_in(jobs, partition, at)
      - ran_in(jobs, partition, at)
  claim if at < 0 { waiting_after(jobs, partition, at) == 0 }
  claim (waiting_after(jobs, partition, at) == 0)
    == every job in jobs { job.run.partition != partition or job.waiting_after(at) == 0 }

  if jobs.last() is some(job) {
    follow_their_schedules(jobs[..jobs.size - 1], partition, at)
    progress.follows_its_schedule(job, at)
  }
}

pub proof fn undone_was_waiting_or_not_due(jobs: [Progress], partition: Text, size: Int) {
  require every job in jobs {
    job.run.partition != partition or job.done_by(size) == job.done
  }

  claim undone(jobs, partition) >= 0
  claim undone(jobs, partition)
    == waiting_after(jobs, partition, size - 1)
      + work_of(jobs, partition)
      - due_by(jobs, partition, size)

  if jobs.size > 0 {
    undone_was_waiting_or_not_due(jobs[..jobs.size - 1], partition, size)
  }
}

pub spec fn work_of(jobs: [Progress], partition: Text) -> Int {
  jobs.sum(job => if job.run.partition == partition { job.run.msu * job.run.intervals } else { 0 })
}
