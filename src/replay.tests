fn job(recorded_start: Size, planned_start: Size, intervals: Size, msu: Msu) -> Run {
  Run { name: "job", partition: "prod", recorded_start, planned_start, intervals, msu }
}

// Replays a machine that has only prod, and returns that with each job's finish.
fn replay_prod(readings: [Msu?], runs: [Run], cap: Msu, month: Span) -> (Replay, List<Size?>) {
  caps: Map<Name, Msu> = Map.of_pairs([("prod", cap)])
  replays = replay(Map.of_pairs([("prod", copy readings)]), runs, caps, month, readings.size)
  (replays.partitions["prod"], replays.jobs.map(job => job.finish()))
}

const six_intervals = Span { start: 0, end: 6 }

test "a moved job takes its use with it" {
  run = job(0, 3, 2, 7)
  (replayed, finishes) = replay_prod([9, 8, 1, 1, 1, 1], [run], max_msu, six_intervals)
  expect replayed.used == [2, 1, 1, 8, 8, 1] and finishes == [some(5)]
}

test "under a cap, a job waits for the other work, even what came after it" {
  run = job(0, 0, 1, 8)
  (replayed, finishes) = replay_prod([10, 6, 6, 0, 0, 0], [run], 6, six_intervals)
  expect replayed.used == [6, 6, 6, 4, 0, 0] and finishes == [some(4)]
  expect replayed.largest_backlog == 4 and replayed.unfinished == 0
}

test "waiting work doesn't run where there's no reading" {
  run = job(0, 0, 1, 10)
  (replayed, finishes) = replay_prod([10, none, 0, none, none, none], [run], 4, six_intervals)
  expect replayed.used == [4, 0, 4, 0, 0, 0]
  expect replayed.unfinished == 2 and finishes == [none]
}

test "the cap doesn't hold back the neighboring months' work" {
  (replayed, _) = replay_prod([9, 9, 9, 9, 3, 0], [], 5, Span { start: 1, end: 3 })
  expect replayed.used == [9, 5, 5, 9, 5, 5] and replayed.unfinished == 1
}

test "the longest wait is the other work's, and includes time with no reading" {
  expect replay_prod([10, 0, 0, 0, 0, 0], [job(0, 0, 1, 8)], 2, six_intervals).0.longest_wait == 0
  expect replay_prod([10, 0, 0, 0, 0, 0], [], 4, six_intervals).0.longest_wait == 2
  expect replay_prod([10, none, none, 0, 0, 0], [], 4, six_intervals).0.longest_wait == 4
  expect replay_prod([10, none, none, none, none, 0], [], 4, six_intervals).0.longest_wait is none
}

test "waits are counted oldest first after the month too" {
  expect replay_prod([6, 9, 9, 9, 9, 0], [], 5, Span { start: 0, end: 1 }).0.longest_wait == 1
}

test "jobs can't have used more than their partition did" {
  runs = [job(1, 1, 2, 3), job(2, 2, 1, 3)]
  expect replay_prod([5, 5, 5, 5, 5, 5], runs, 9, six_intervals) fails JobsExceedReading {
    partition: "prod",
    position: 2,
  }

  expect replay_prod([9, none, 9, 9, 9, 9], runs, 9, six_intervals) fails JobsExceedReading {
    partition: "prod",
    position: 1,
  }
}

test "work that's due together goes by recorded start, and then by name" {
  (a, b) = (Run { ..job(1, 2, 1, 3), name: "a" }, Run { ..job(1, 2, 1, 3), name: "b" })
  runs = [b, a, Run { ..job(0, 2, 1, 3), name: "c" }]
  expect replay_prod([3, 6, 0, 0, 0, 0], runs, 3, six_intervals).1 == [some(5), some(4), some(3)]
}

type Few = Int where 0 <= it <= 6
type Start = Int where 0 <= it <= 17
type Position = Int where 0 <= it < 24

data SmallJob {
  recorded_start: Start,
  planned_start: Start,
  extra_intervals: Few,
  msu: Few,
  extra_speed: Few?,
}

data Queued {
  used: List<Msu>,
  finishes: List<Size?>,
  largest_backlog: Int,
  unfinished: Int,
  longest_wait: Int?,
}

// The model follows each unit of work through two queues, with no sums or running totals.
// `background` is the work that isn't a job's, or none where there's no reading.
fn queue_every_unit(background: [Msu?], runs: [Run], cap: Msu?, month: Span) -> Queued {
  // A unit of other work is the interval in which it came due, and a job's is the job's number.
  var other_units = Deque<Int>(), job_units = List<Int>()
  var used = List<Msu>(), largest_backlog = 0, longest_wait = 0
  var finishes: List<Size?> = runs.map(_ => none)
  turns = List
    .filled_by(runs.size, number => number)
    .sorted_by(number => runs[number].name[..])
    .sorted_by(number => runs[number].recorded_start)
  for now, own in background {
    for _ in 0..(own else 0) { other_units.push_back(now) }
    for number in turns {
      run = runs[number]
      if run.planned_start <= now < run.planned_start + run.intervals {
        for _ in 0..run.msu { job_units.push(number) }
      }
    }

    used.push(0)
    var ran_now = List<Int>()
    while own is some(own_units) {
      is_exempt = now < month.start or (now >= month.end and used[now] < own_units)
      if not is_exempt and cap is some(most) and used[now] >= most { break }
      if other_units.pop_front() is some(due) {
        longest_wait = max(longest_wait, now - due)
      } else {
        first = job_units.find_where(
          number => ran_now.count(each => each == number) < runs[number].max_msu
        ) else break
        ran_now.push(job_units.remove(first))
      }

      used[now] += 1
    }

    largest_backlog = max(largest_backlog, other_units.size + job_units.size)
    for number in ran_now {
      last = runs[number].planned_start + runs[number].intervals - 1
      if now >= last and not job_units.has(number) { finishes[number] = now + 1 }
    }
  }

  Queued {
    used,
    finishes,
    largest_backlog,
    unfinished: other_units.size + job_units.size,
    longest_wait: if other_units.is_empty() { longest_wait } else { none },
  }
}

test "a replay agrees with queuing every unit" (
  other_work: [Few; 24],
  small_jobs: [SmallJob; 3],
  half_cap: Few?,
  gaps: [Position?; 6],
  before_month: Few,
  after_month: Few,
) {
  runs = List.filled_by(small_jobs.size, number => {
    small = small_jobs[number]
    Run {
      ..job(small.recorded_start, small.planned_start, small.extra_intervals + 1, small.msu + 1),
      name: ["b", "c", "a"][number],
      max_msu: if small.extra_speed is some(extra) { small.msu + 1 + extra } else { max_msu },
    }
  })

  var background: List<Msu?> = other_work.map(msu => some(msu))
  for gap in gaps {
    if gap is some(at) { background[at] = none }
  }

  // Where a job ran, there's a reading after all.
  var readings = copy background
  for run in runs {
    for at in run.recorded_start..run.recorded_start + run.intervals {
      background[at] = background[at] else 0
      readings[at] = (readings[at] else 0) + run.msu
    }
  }

  cap = half_cap.map(half => Msu(2 * half))
  month = Span { start: before_month, end: 24 - after_month }
  model = queue_every_unit(background, runs, cap, month)
  (replayed, finishes) = replay_prod(readings, runs, cap else max_msu, month)
  expect replayed.used == model.used and replayed.unfinished == model.unfinished
  expect replayed.largest_backlog == model.largest_backlog
  expect replayed.longest_wait.map(wait => Int(wait)) == model.longest_wait
  expect finishes == model.finishes
}
