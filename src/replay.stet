// Runs each partition's work again, with its jobs moved and under a cap.
part replay_proof

import ./backlog { Carried, carry_forward }
import ./chains { Rooms }
import ./names { Name }
import ./progress { Progress }
import ./schedule { Run }
import ./usage { Msu, Span, msu_ceiling }

pub data Replays {
  partitions: Map<Text, Replay>,  // each one's replay, by its name
  jobs: List<Progress>,           // each one's progress, in the order of their runs
}

// One partition's replay. Work is counted in MSU-intervals.
pub type Replay {
  pub readonly used: List<Msu>,                  // in each interval, by all work
  pub readonly job_share: ProofOnly<Carried>,    // the jobs' share of that
  pub readonly other_share: ProofOnly<Carried>,  // and the rest
  pub readonly largest_backlog: Int,
  pub readonly last_backlog: Int?,  // the last interval that ends with one
  pub readonly unfinished: Int,

  // The other work's, in intervals. It's none if some of that work never runs.
  pub readonly longest_wait: Size?,
}
  claim @job_share.ran.size == @used.size and @job_share.waiting.size == @used.size
  claim @other_share.ran.size == @used.size and @other_share.waiting.size == @used.size
  claim every at in 0..@used.size { @used[at] == @other_share.ran[at] + @job_share.ran[at] }
  claim every at in 0..@used.size {
    @other_share.waiting[at] + @job_share.waiting[at] <= @largest_backlog
  }
  claim any at in 0..@used.size {
    @other_share.waiting[at] + @job_share.waiting[at] == @largest_backlog
  }
  claim if @last_backlog is some(last) {
    0 <= last < @used.size and @other_share.waiting[last] + @job_share.waiting[last] > 0
  }
  claim every at in 0..@used.size {
    if @other_share.waiting[at] + @job_share.waiting[at] > 0 {
      @last_backlog is some(last) and at <= last
    }
  }
  claim every wait: Int {
    if wait >= 0 {
      @other_share.runs_within(wait) == (@longest_wait is some(longest) and longest <= wait)
    }
  }

// The recorded jobs use more than the partition's reading for this interval, or it has none.
pub data JobsExceedReading { partition: Text, position: Size }

// Work that isn't a job has the first call on a partition, and the jobs get what it leaves.
pub fn replay(
  readings: Map<Text, List<Msu?>>,
  runs: [Run],
  caps: Map<Name, Msu>,
  month: Span,
  size: Size,
) -> Replays {
  require month.end <= size, every _, series in readings { series.size == size }
  require every run in runs { readings.has(run.partition) }
  claim fails == any partition, series in readings {
    any at in 0..size {
      schedule.recorded_use_at(runs, partition, at) > (series[at] else 0)
    }
  }

  claim if succeeds {
    result.jobs.size == runs.size and every number, run in runs { result.jobs[number].run == run }
  }

  claim if succeeds {
    every job in result.jobs { chains.starts_when_ready(job, result.jobs, size) }
  }

  claim if succeeds {
    every partition, _ in result.partitions { readings.has(partition) }
  }

  claim if succeeds {
    every partition, series in readings {
      result.partitions.get(partition) is some(replayed)
        and replayed.is_for(
          partition,
          series,
          runs,
          result.jobs,
          caps.get(partition) else msu_ceiling,
          month,
        )
    }
  }

  var others = Map<Text, OtherWork>(), rooms = Rooms()
  for partition, series in readings {
    invariant every name, _ in others { readings.has(name) }
    invariant every name, _ in rooms { others.has(name) }
    invariant every name, each in readings {
      _rest.has(name)
        or (others.get(name) is some(other)
          and rooms.get(name) == other.room_left
          and other.is_for(name, each, runs, caps.get(name) else msu_ceiling, month))
    }

    other = run_other_work(partition, series, runs, caps.get(partition) else msu_ceiling, month)
    rooms[partition] = other.room_left
    others[partition] = other
  }

  jobs = chains.run_jobs(runs, edit rooms, size)
  spec all_others = others

  var partitions = Map<Text, Replay>()
  for number, (partition, other) in others.into_list() {
    invariant every name, _ in partitions { all_others.has(name) }
    invariant every entry in all_others.entry_list()[..number] {
      partitions.get(entry.key) is some(replayed)
        and replayed.is_for(
          entry.key,
          readings[entry.key],
          runs,
          jobs,
          caps.get(entry.key) else msu_ceiling,
          month,
        )
    }

    prove all_others.get(partition) == other
    replayed = add_jobs(partition, other, jobs, rooms[partition])
    proof both_follow_rules(
      replayed,
      other,
      partition,
      readings[partition],
      runs,
      jobs,
      rooms[partition],
      caps.get(partition) else msu_ceiling,
      month,
    )
    partitions[partition] = replayed
  }

  Replays { partitions, jobs }
}

// A partition's work other than jobs, and the room that it leaves in each interval.
data OtherWork { carried: Carried, room_left: List<Size> }

fn run_other_work(
  partition: Text,
  readings: [Msu?],
  runs: [Run],
  cap: Msu,
  month: Span,
) -> OtherWork {
  claim fails == any at in 0..readings.size {
    schedule.recorded_use_at(runs, partition, at) > (readings[at] else 0)
  }

  claim if succeeds { result.is_for(partition, readings, runs, cap, month) }

  size = readings.size
  due = without_jobs(partition, readings, schedule.recorded_use(runs, partition, size))
  limits = List.filled_by(size, at => limit(readings[at], due[at], cap, month, at))
  carried = carry_forward(due, limits)
  OtherWork { room_left: List.filled_by(size, at => limits[at] - carried.ran[at]), carried }
}

// `unused` is what the jobs left of the room that they were given.
fn add_jobs(partition: Text, other: OtherWork, jobs: [Progress], unused: [Size]) -> Replay {
  proved require chains.share_out(jobs, partition, other.room_left, unused)
  claim result.adds_up(partition, other, jobs)

  size = unused.size
  taken: List<Size> = List.filled_by(size, at => other.room_left[at] - unused[at])
  carried = carry_forward(chains.work_due(jobs, partition, size), taken)
  proof all_that_was_taken_ran(carried, jobs, partition, size)
  proof chains.undone_was_waiting_or_not_due(jobs, partition, size)

  backlogs = List.filled_by(size, at => other.carried.waiting[at] + carried.waiting[at])
  Replay {
    used: add_up(other.carried.ran, carried.ran),
    largest_backlog: backlogs.max() else panic("a month isn't empty"),
    last_backlog: backlogs.find_last_where(waiting => waiting > 0),
    unfinished: other.carried.waiting[size - 1] + chains.unfinished(jobs, partition),
    longest_wait: other.carried.longest_wait(),
    job_share: proof_only(carried),
    other_share: proof_only(other.carried),
  }
}

// No work is destroyed or invented, the cap holds, and every interval follows the rules.
pub spec fn Replay.is_for(
  self,
  partition: Text,
  readings: [Msu?],
  runs: [Run],
  jobs: [Progress],
  cap: Int,
  month: Span,
) -> Bool {
  @used.size == readings.size
    and month.end <= readings.size
    and @used.sum() + @unfinished == readings.sum(reading => reading else 0)
    and @unfinished
      == @other_share.waiting_after(readings.size - 1) + chains.undone(jobs, partition)
    and @unfinished >= 0
    and (every at in month.start..month.end { @used[at] <= cap })
    and every at in 0..readings.size {
      @follows_rules_at(
        at,
        readings[at],
        schedule.recorded_use_at(runs, partition, at),
        jobs,
        partition,
        cap,
        month,
      )
    }
}

// A replay's rules for one interval, given what the partition's jobs were recorded as using in it.
pub spec fn Replay.follows_rules_at(
  self,
  at: Int,
  reading: Msu?,
  recorded_jobs: Int,
  jobs: [Progress],
  partition: Text,
  cap: Int,
  month: Span,
) -> Bool {
  other_due = (reading else 0) - recorded_jobs
  room = room_at(reading, other_due, cap, month, at)
  0 <= at < @used.size
    and other_due >= 0
    and @other_share.came_due(at) == other_due
    and @job_share.came_due(at) == chains.due_in(jobs, partition, at)
    and @job_share.ran[at] == chains.ran_in(jobs, partition, at)
    and @job_share.waiting[at] == chains.waiting_after(jobs, partition, at)
    and @used[at] <= room
    and (@other_share.waiting[at] == 0 or @other_share.ran[at] == room)
    and every job in jobs {
      if job.run.partition == partition and job.waiting_after(at) != 0 {
        @used[at] == room or job.ran_in(at) == job.run.max_msu
      }
    }
}

// Keep this apart from `limit`, which it checks.
spec fn room_at(reading: Msu?, other_due: Int, cap: Int, month: Span, at: Int) -> Int {
  if reading is none {
    0
  } else if month.start <= at < month.end {
    cap
  } else if at >= month.end {
    max(cap, other_due)
  } else {
    msu_ceiling
  }
}

pub spec fn Replay.backlog_after(self, at: Int) -> Int {
  @other_share.waiting_after(at) + @job_share.waiting_after(at)
}

pub spec fn Replay.is_as_recorded_at(self, at: Int, reading: Msu?) -> Bool {
  @used.get(at) == (reading else 0)
    and @other_share.waiting_after(at) == 0
    and @job_share.waiting_after(at) == 0
}

// The most that the partition may use in the interval `at`.
fn limit(reading: Msu?, other_due: Size, cap: Msu, month: Span, at: Int) -> Size {
  // Without a reading, nobody knows that there was room.
  if reading is none { return 0 }
  if at < month.start { return msu_ceiling }

  // The next month's own work isn't on trial. What's left of this month's gets any room that it
  // leaves under the cap.
  if at < month.end { cap } else { max(cap, other_due) }
}

fn without_jobs(partition: Text, readings: [Msu?], job_use: [Size]) -> List<Size> {
  require readings.size == job_use.size
  claim fails == any at in 0..readings.size { job_use[at] > (readings[at] else 0) }
  claim if succeeds {
    result.size == readings.size
      and every at in 0..readings.size { result[at] + job_use[at] == (readings[at] else 0) }
  }

  claim if succeeds {
    result.sum() + job_use.sum() == readings.sum(reading => reading else 0)
  }

  var rest = List<Size>()
  for at, reading in readings {
    rest.push(Size.of((reading else 0) - job_use[at])
      else fail JobsExceedReading { partition, position: at })
  }

  rest
}

fn add_up(first: [Size], second: [Size]) -> List<Msu> {
  require first.size == second.size
  claim result.size == first.size
    and every at in 0..first.size { result[at] == first[at] + second[at] }
  claim result.sum() == first.sum() + second.sum()

  var sums = List<Msu>()
  for at in 0..first.size { sums.push(first[at] + second[at]) }

  sums
}
