// What each stage of a replay gives the next, and why its claims follow.
part of replay

spec fn OtherWork.is_for(
  self,
  partition: Text,
  readings: [Msu?],
  runs: [Run],
  cap: Int,
  month: Span,
) -> Bool {
  size = readings.size
  @room_left.size == size
    and @carried.ran.size == size
    and @carried.waiting.size == size
    and @carried.ran.sum() + @carried.waiting_after(size - 1) + schedule.total_work(runs, partition)
      == readings.sum(reading => reading else 0)
    and every at in 0..size {
      due = (readings[at] else 0) - schedule.recorded_use_at(runs, partition, at)
      due >= 0
        and @carried.came_due(at) == due
        and @carried.ran[at] + @room_left[at] == room_at(readings[at], due, cap, month, at)
        and (@carried.waiting[at] == 0 or @room_left[at] == 0)
    }
}

// The replay has that other work, and the sum of the partition's jobs.
spec fn Replay.adds_up(self, partition: Text, other: OtherWork, jobs: [Progress]) -> Bool {
  size = other.room_left.size
  @used.size == size
    and @other_share == other.carried
    and @unfinished == @other_share.waiting_after(size - 1) + chains.undone(jobs, partition)
    and @unfinished >= 0
    and @used.sum() + chains.undone(jobs, partition)
      == @other_share.ran.sum() + chains.work_of(jobs, partition)
    and every at in 0..size {
      @job_share.came_due(at) == chains.due_in(jobs, partition, at)
        and is_sum_of(@job_share, jobs, partition, at)
    }
}

spec fn is_sum_of(carried: Carried, jobs: [Progress], partition: Text, at: Int) -> Bool {
  (carried.ran.get(at) else 0) == chains.ran_in(jobs, partition, at)
    and carried.waiting_after(at) == chains.waiting_after(jobs, partition, at)
}

// No job takes room for work that isn't due.
proof fn all_that_was_taken_ran(carried: Carried, jobs: [Progress], partition: Text, end: Int) {
  require 0 <= end <= carried.ran.size, carried.waiting.size == carried.ran.size
  require every at in 0..carried.ran.size {
    taken = chains.ran_in(jobs, partition, at)
    carried.came_due(at) == chains.due_in(jobs, partition, at)
      and carried.ran[at] <= taken
      and (carried.waiting[at] == 0 or carried.ran[at] == taken)
  }

  claim every at in 0..end { is_sum_of(carried, jobs, partition, at) }
  claim carried.waiting_after(end - 1) == chains.waiting_after(jobs, partition, end - 1)

  chains.follow_their_schedules(jobs, partition, end - 1)
  if end > 0 { all_that_was_taken_ran(carried, jobs, partition, end - 1) }
}

proof fn both_follow_rules(
  replayed: Replay,
  other: OtherWork,
  partition: Text,
  readings: [Msu?],
  runs: [Run],
  jobs: [Progress],
  unused: [Size],
  cap: Int,
  month: Span,
) {
  require month.end <= readings.size, cap >= 0
  require jobs.size == runs.size, every number, run in runs { jobs[number].run == run }
  require other.is_for(partition, readings, runs, cap, month)
  require chains.share_out(jobs, partition, other.room_left, unused)
  require replayed.adds_up(partition, other, jobs)
  claim replayed.is_for(partition, readings, runs, jobs, cap, month)

  prove every at in 0..readings.size {
    replayed.follows_rules_at(
      at,
      readings[at],
      schedule.recorded_use_at(runs, partition, at),
      jobs,
      partition,
      cap,
      month,
    )
  }
}

// If nothing was waiting, and just what was recorded comes due with no cap in force, it all fits.
pub proof fn fits_as_recorded(
  replayed: Replay,
  at: Int,
  reading: Msu?,
  jobs: [Progress],
  partition: Text,
  cap: Int,
  month: Span,
) {
  require replayed.follows_rules_at(
    at,
    reading,
    chains.due_in(jobs, partition, at),
    jobs,
    partition,
    cap,
    month,
  )
  require at < month.start or cap == msu_ceiling
  require replayed.other_share.waiting_after(at - 1) == 0,
    replayed.job_share.waiting_after(at - 1) == 0
  claim replayed.is_as_recorded_at(at, reading)

  chains.follow_their_schedules(jobs, partition, at)
  chains.follow_their_schedules(jobs, partition, at - 1)
  if replayed.job_share.waiting[at] != 0 {
    prove every job in jobs { job.run.partition != partition or job.waiting_after(at) == 0 }
  }
}
