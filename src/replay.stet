// Runs one partition's work again, with its jobs moved and under a cap.
import ./backlog { Carried, carry_forward }
import ./schedule { Run }
import ./usage { Msu, Span, max_msu }

// Work is counted in MSU-intervals.
pub type Replay {
  pub readonly used: List<Msu>,            // in each interval, by all work
  pub readonly jobs: Carried,              // the jobs' share of that
  pub readonly other: ProofOnly<Carried>,  // and the rest
  pub readonly largest_backlog: Int,
  pub readonly unfinished: Int,

  // The other work's, in intervals. It's none if some of that work never runs.
  pub readonly longest_wait: Size?,
}
  claim @jobs.ran.size == @used.size and @jobs.waiting.size == @used.size
  claim @other.ran.size == @used.size and @other.waiting.size == @used.size
  claim every at in 0..@used.size { @used[at] == @other.ran[at] + @jobs.ran[at] }
  claim @unfinished == @other.waiting_after(@used.size - 1) + @jobs.waiting_after(@used.size - 1)
  claim every at in 0..@used.size { @other.waiting[at] + @jobs.waiting[at] <= @largest_backlog }
  claim any at in 0..@used.size { @other.waiting[at] + @jobs.waiting[at] == @largest_backlog }
  claim every wait: Int {
    if wait >= 0 {
      @other.runs_within(wait) == (@longest_wait is some(longest) and longest <= wait)
    }
  }

// The recorded jobs use more than the partition's reading for this interval, or it has none.
pub data JobsExceedReading { position: Size }

// Work that isn't a job has the first call on the partition, and the jobs get what it leaves.
// For a partition with no cap, pass `max_msu`.
pub fn replay(readings: [Msu?], runs: [Run], cap: Msu, month: Span) -> Replay {
  require month.end <= readings.size
  claim fails == any at in 0..readings.size {
    schedule.demand_at(runs, :recorded, at) > (readings[at] else 0)
  }

  claim if succeeds { result.used.size == readings.size }

  // No work is destroyed or invented.
  claim if succeeds {
    result.used.sum() + result.unfinished == readings.sum(reading => reading else 0)
      and result.unfinished >= 0
  }

  claim if succeeds {
    every at in month.start..month.end { result.used[at] <= cap }
  }

  // The jobs' work is part of that use, and never runs before it's due. During the month, it only
  // waits if the partition is at its cap or has no reading.
  claim if succeeds {
    result.jobs.ran.size == readings.size and result.jobs.waiting.size == readings.size
  }

  claim if succeeds {
    every at in 0..readings.size {
      result.jobs.ran[at] <= result.used[at]
        and result.jobs.ran[..at + 1].sum() + result.jobs.waiting[at]
          == schedule.demand(runs, :planned, readings.size)[..at + 1].sum()
    }
  }

  claim if succeeds {
    every at in month.start..month.end {
      result.jobs.waiting[at] == 0 or result.used[at] == cap or readings[at] is none
    }
  }

  // Every interval follows the rules, for the other work as well as the jobs'.
  claim if succeeds {
    every at in 0..readings.size {
      result.follows_rules_at(
        at,
        readings[at],
        schedule.demand_at(runs, :recorded, at),
        schedule.demand_at(runs, :planned, at),
        cap,
        month,
      )
    }
  }

  size = readings.size
  other_due = without_jobs(readings, schedule.demand(runs, :recorded, size))
  limits = List.filled_by(size, at => limit(readings[at], other_due[at], cap, month, at))
  other = carry_forward(other_due, limits)

  room_left: List<Size> = List.filled_by(size, at => limits[at] - other.ran[at])
  jobs = carry_forward(schedule.demand(runs, :planned, size), room_left)

  backlogs = List.filled_by(size, at => other.waiting[at] + jobs.waiting[at])
  Replay {
    used: add_up(other.ran, jobs.ran),
    largest_backlog: backlogs.max() else panic("a month isn't empty"),
    unfinished: backlogs[size - 1],
    longest_wait: other.longest_wait(),
    jobs,
    other: proof_only(other),
  }
}

// NOTES.md's rules for one interval, given what the jobs used in it and what they're planned to.
// Keep `room` apart from `limit`, which it checks.
pub spec fn Replay.follows_rules_at(
  self,
  at: Int,
  reading: Msu?,
  recorded_jobs: Int,
  planned_jobs: Int,
  cap: Int,
  month: Span,
) -> Bool {
  other_due = (reading else 0) - recorded_jobs
  room = if reading is none {
    0
  } else if month.start <= at < month.end {
    cap
  } else if at >= month.end {
    max(cap, other_due)
  } else {
    max_msu
  }

  0 <= at < @used.size
    and other_due >= 0
    and @other.came_due(at) == other_due
    and @jobs.came_due(at) == planned_jobs
    and @used[at] <= room
    and (@other.waiting[at] == 0 or @other.ran[at] == room)
    and (@jobs.waiting[at] == 0 or @used[at] == room)
}

pub spec fn Replay.is_as_recorded_at(self, at: Int, reading: Msu?) -> Bool {
  @used.get(at) == (reading else 0)
    and @other.waiting_after(at) == 0
    and @jobs.waiting_after(at) == 0
}

// The most that the partition may use in the interval `at`.
fn limit(reading: Msu?, other_due: Size, cap: Msu, month: Span, at: Int) -> Size {
  // Without a reading, nobody knows that there was room.
  if reading is none { return 0 }
  if at < month.start { return max_msu }

  // The next month's own work isn't on trial. What's left of this month's gets any room that it
  // leaves under the cap.
  if at < month.end { cap } else { max(cap, other_due) }
}

fn without_jobs(readings: [Msu?], job_use: [Size]) -> List<Size> {
  require readings.size == job_use.size
  claim fails == any at in 0..readings.size { job_use[at] > (readings[at] else 0) }
  claim if succeeds {
    result.size == readings.size
      and every at in 0..readings.size { result[at] + job_use[at] == (readings[at] else 0) }
  }

  claim if succeeds {
    result.sum() + job_use.sum() == readings.sum(reading => reading else 0)
  }

  var rest = List<Size>()
  for at, reading in readings {
    rest.push(Size.of((reading else 0) - job_use[at]) else fail JobsExceedReading { position: at })
  }

  rest
}

fn add_up(first: [Size], second: [Size]) -> List<Msu> {
  require first.size == second.size
  claim result.size == first.size
    and every at in 0..first.size { result[at] == first[at] + second[at] }
  claim result.sum() == first.sum() + second.sum()

  var sums = List<Msu>()
  for at in 0..first.size { sums.push(first[at] + second[at]) }

  sums
}

// Returns when the job's last work has run, or none if it never does. Jobs whose work comes due in
// the same interval share the room, so this waits for all of theirs.
pub fn Replay.finish_of(self, run: Run) -> Size? {
  // It's the first time by which the job is done, and none only if there's no such time.
  claim if result is some(finish) { run.planned_end() <= finish <= @jobs.ran.size }
  claim every end in 0..=@jobs.ran.size {
    (result is some(finish) and finish <= end) == @jobs.has_cleared(run.planned_end(), end)
  }

  finish = @jobs.cleared_at(run.planned_end())
  proof backlog.nothing_runs_early(@jobs, run.planned_end())
  finish
}
