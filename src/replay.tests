import ./entries

fn job(recorded_start: Size, planned_start: Size, intervals: Size, msu: Msu) -> Run {
  Run { entry: "job", partition: "prod", recorded_start, planned_start, intervals, msu }
}

// Replays a machine that has only prod, and returns that with each job's finish.
fn replay_prod(readings: [Msu?], runs: [Run], cap: Msu, month: Span) -> (Replay, List<Size?>) {
  caps: Map<Name, Msu> = Map.of_pairs([("prod", cap)])
  replays = replay(Map.of_pairs([("prod", copy readings)]), runs, caps, month, readings.size)
  (replays.partitions["prod"], replays.jobs.map(job => job.finish()))
}

const six_intervals = Span { start: 0, end: 6 }

test "a moved job takes its use with it" {
  run = job(0, 3, 2, 7)
  (replayed, finishes) = replay_prod([9, 8, 1, 1, 1, 1], [run], msu_ceiling, six_intervals)
  expect replayed.used == [2, 1, 1, 8, 8, 1] and finishes == [some(5)]
}

test "under a cap, a job waits for the other work, even what came after it" {
  run = job(0, 0, 1, 8)
  (replayed, finishes) = replay_prod([10, 6, 6, 0, 0, 0], [run], 6, six_intervals)
  expect replayed.used == [6, 6, 6, 4, 0, 0] and finishes == [some(4)]
  expect replayed.largest_backlog == 4 and replayed.unfinished == 0
}

test "waiting work doesn't run where there's no reading" {
  run = job(0, 0, 1, 10)
  (replayed, finishes) = replay_prod([10, none, 0, none, none, none], [run], 4, six_intervals)
  expect replayed.used == [4, 0, 4, 0, 0, 0]
  expect replayed.unfinished == 2 and finishes == [none]
}

test "the cap doesn't hold back the neighboring months' work" {
  (replayed, _) = replay_prod([9, 9, 9, 9, 3, 0], [], 5, Span { start: 1, end: 3 })
  expect replayed.used == [9, 5, 5, 9, 5, 5] and replayed.unfinished == 1
}

test "the longest wait is the other work's, and includes time with no reading" {
  expect replay_prod([10, 0, 0, 0, 0, 0], [job(0, 0, 1, 8)], 2, six_intervals).0.longest_wait == 0
  expect replay_prod([10, 0, 0, 0, 0, 0], [], 4, six_intervals).0.longest_wait == 2
  expect replay_prod([10, none, none, 0, 0, 0], [], 4, six_intervals).0.longest_wait == 4
  expect replay_prod([10, none, none, none, none, 0], [], 4, six_intervals).0.longest_wait is none
}

test "waits are counted oldest first after the month too" {
  expect replay_prod([6, 9, 9, 9, 9, 0], [], 5, Span { start: 0, end: 1 }).0.longest_wait == 1
}

test "jobs can't have used more than their partition did" {
  runs = [job(1, 1, 2, 3), job(2, 2, 1, 3)]
  expect replay_prod([5, 5, 5, 5, 5, 5], runs, 9, six_intervals) fails JobsExceedReading {
    partition: "prod",
    position: 2,
  }

  expect replay_prod([9, none, 9, 9, 9, 9], runs, 9, six_intervals) fails JobsExceedReading {
    partition: "prod",
    position: 1,
  }
}

test "work that's due together goes by recorded start, and then by name" {
  (a, b) = (Run { ..job(1, 2, 1, 3), entry: "a" }, Run { ..job(1, 2, 1, 3), entry: "b" })
  runs = [b, a, Run { ..job(0, 2, 1, 3), entry: "c" }]
  expect replay_prod([3, 6, 0, 0, 0, 0], runs, 3, six_intervals).1 == [some(5), some(4), some(3)]
}

test "a held job's work isn't backlog until it's due, and is unfinished if it never is" {
  runs = [job(0, 3, 2, 4), Run { ..job(2, 2, 3, 5), after: [0] }]
  (replayed, finishes) = replay_prod([4, 4, 5, 5, 5, 0], runs, msu_ceiling, six_intervals)
  expect replayed.used == [0, 0, 0, 4, 4, 5] and finishes == [some(5), none]
  expect replayed.largest_backlog == 0 and replayed.unfinished == 10
}

test "a job that's held into missing readings waits for room" {
  runs = [job(0, 2, 1, 4), Run { ..job(1, 1, 2, 5), after: [0] }]
  (replayed, finishes) = replay_prod([4, 5, 5, none, none, 0], runs, msu_ceiling, six_intervals)
  expect replayed.used == [0, 0, 4, 0, 0, 10] and finishes == [some(3), some(6)]
  expect replayed.largest_backlog == 10 and replayed.unfinished == 0
}

type Few = Int where 0 <= it <= 6
type Start = Int where 0 <= it <= 17
type Position = Int where 0 <= it < 24
type PartitionName = prod | dw

// `after` says which of the jobs before this one in the list it waits for.
data SmallJob {
  partition: PartitionName,
  recorded_start: Start,
  planned_start: Start,
  extra_intervals: Few,
  msu: Few,
  extra_speed: Few?,
  after: [Bool; 3],
}

data SmallPartition { other_work: [Few; 24], half_cap: Few?, gaps: [Position?; 6] }

// `background` is the work that isn't a job's, or none where there's no reading.
data QueuedPartition {
  background: List<Msu?>,
  cap: Msu?,
  other_units: Deque<Int> = Deque(),  // the interval in which each came due
  job_units: List<Int> = [],          // the number of each one's job
  used: List<Msu> = [],
  largest_backlog: Int = 0,
  last_backlog: Int? = none,
  longest_wait: Int = 0,
}

data QueuedJob { units_left: Int, start: Int? = none, finish: Size? = none }

// The model goes through the intervals in turn, and follows each unit of work through its
// partition's two queues.
fn queue_every_unit(
  edit partitions: Map<Text, QueuedPartition>,
  runs: [Run],
  month: Span,
) -> List<QueuedJob> {
  var jobs = runs.map(run => QueuedJob { units_left: run.msu * run.intervals })
  turns = List
    .filled_by(runs.size, number => number)
    .sorted_by(number => Str(runs[number].entry))
    .sorted_by(number => runs[number].recorded_start)
  for now in 0..24 {
    for number in turns {
      run = runs[number]
      is_ready = now >= run.planned_start and run.after.all(each => jobs[each].finish is not none)
      if is_ready and jobs[number].start is none { jobs[number].start = now }
      if jobs[number].start is some(start) and now < start + run.intervals {
        for _ in 0..run.msu { partitions[run.partition].job_units.push(number) }
      }
    }

    for name in PartitionName.all {
      for number in partitions[name.name].run_interval(now, runs, month) {
        jobs[number].units_left -= 1
        if jobs[number].units_left == 0 { jobs[number].finish = now + 1 }
      }
    }
  }

  jobs
}

// Returns the jobs' units that ran.
fn QueuedPartition.run_interval(edit self, now: Int, runs: [Run], month: Span) -> List<Int> {
  for _ in 0..(@background[now] else 0) { @other_units.push_back(now) }

  @used.push(0)
  var ran = List<Int>()
  while @background[now] is some(own_units) {
    is_exempt = now < month.start or (now >= month.end and @used[now] < own_units)
    if not is_exempt and @cap is some(most) and @used[now] >= most { break }
    if @other_units.pop_front() is some(due) {
      @longest_wait = max(@longest_wait, now - due)
    } else {
      first = @job_units.find_where(
        number => ran.count(each => each == number) < runs[number].max_msu
      ) else break
      ran.push(@job_units.remove(first))
    }

    @used[now] += 1
  }

  @largest_backlog = max(@largest_backlog, @other_units.size + @job_units.size)
  if @other_units.size + @job_units.size > 0 { @last_backlog = now }
  ran
}

fn SmallJob.run(self, number: Int) -> Run {
  Run {
    ..job(@recorded_start, @planned_start, @extra_intervals + 1, @msu + 1),
    entry: entries.in_same_month(["b", "d", "a", "c"][number]),
    partition: @partition.name,
    max_msu: if @extra_speed is some(extra) { @msu + 1 + extra } else { msu_ceiling },
    after: List.filled_by(number, each => Size(each)).filter(each => @after[each]),
  }
}

test "a replay agrees with queuing every unit" (
  small_partitions: [SmallPartition; 2],
  small_jobs: [SmallJob; 4],
  are_plain: Bool,
  before_month: Few,
  after_month: Few,
) {
  var partitions = Map<Text, QueuedPartition>(), readings = Map<Text, List<Msu?>>()
  var caps = Map<Name, Msu>()
  for number, small in small_partitions {
    name = Name(PartitionName.all[number].name)
    var background: List<Msu?> = small.other_work.map(msu => some(msu))
    for gap in small.gaps {
      if gap is some(at) { background[at] = none }
    }

    if small.half_cap is some(half) { caps[name] = 2 * half }
    readings[name] = background
    partitions[name] = QueuedPartition { background, cap: caps.get(name) }
  }

  // Four jobs with no predecessors and no max_msu would seldom be drawn otherwise.
  runs = List.filled_by(small_jobs.size, number => {
    run = small_jobs[number].run(number)
    if are_plain { Run { ..run, after: [], max_msu: msu_ceiling } } else { run }
  })

  // Where a job ran, there's a reading after all.
  for run in runs {
    edit background = partitions[run.partition].background
    for at in run.recorded_start..run.recorded_start + run.intervals {
      background[at] = background[at] else 0
      readings[run.partition][at] = (readings[run.partition][at] else 0) + run.msu
    }
  }

  month = Span { start: before_month, end: 24 - after_month }
  jobs = queue_every_unit(edit partitions, runs, month)
  replays = replay(readings, runs, caps, month, 24)
  for number, job in jobs {
    expect replays.jobs[number].start == (job.start else 24)
    expect replays.jobs[number].finish() == job.finish
  }

  for name, model in partitions {
    replayed = replays.partitions[name]
    numbers =
      List.filled_by(runs.size, number => number).filter(each => runs[each].partition == name)
    expect replayed.used == model.used and replayed.largest_backlog == model.largest_backlog
    expect replayed.last_backlog == model.last_backlog
    expect replayed.unfinished
      == model.other_units.size + numbers.sum(each => jobs[each].units_left)
    expect replayed.longest_wait.map(wait => Int(wait))
      == if model.other_units.is_empty() { model.longest_wait } else { none }
  }
}
