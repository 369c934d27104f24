// When a partition's jobs run, as recorded and as a trial plans them.
import ./usage { Msu }

pub type Schedule = recorded | planned

// A job's place in a `Period`. A move changes only its start, so it's the same work on both
// schedules.
pub data Run {
  recorded_start: Size,
  planned_start: Size,
  intervals: Size,
  msu: Msu,
  max_msu: Msu = usage.max_msu,
} where intervals >= 1, msu <= max_msu

pub fn Run.start(self, schedule: Schedule) -> Size {
  match schedule {
    :recorded => @recorded_start
    :planned => @planned_start
  }
}

pub fn Run.planned_end(self) -> Size { @planned_start + @intervals }

// What the jobs would use in each of `size` intervals, if nothing held them back.
pub fn demand(runs: [Run], schedule: Schedule, size: Size) -> List<Size> {
  require every run in runs { run.start(schedule) + run.intervals <= size }
  claim result.size == size
  claim every at in 0..size { result[at] == demand_at(runs, schedule, at) }
  claim result.sum() == runs.sum(run => run.msu * run.intervals)

  var totals: List<Size> = List.filled(size, 0)
  for run in runs {
    add_run(edit totals, run.start(schedule), run.intervals, run.msu)
  }

  totals
}

pub spec fn demand_at(runs: [Run], schedule: Schedule, at: Int) -> Int {
  runs.sum(run => if run.start(schedule) <= at < run.start(schedule) + run.intervals {
    run.msu
  } else {
    0
  })
}

fn add_run(edit totals: List<Size>, start: Size, intervals: Size, msu: Msu) {
  require start + intervals <= totals.size
  claim totals.size == (old totals).size
  claim every at in 0..totals.size {
    totals[at] == (old totals)[at] + if start <= at < start + intervals { msu } else { 0 }
  }

  claim totals.sum() == (old totals).sum() + msu * intervals

  for at in start..start + intervals { totals[at] += msu }
}

test "overlapping jobs add up, on either schedule" {
  runs = [
    Run { recorded_start: 0, planned_start: 3, intervals: 2, msu: 5 },
    Run { recorded_start: 1, planned_start: 1, intervals: 2, msu: 1 },
  ]

  expect demand(runs, :recorded, 5) == [5, 6, 1, 0, 0]
  expect demand(runs, :planned, 5) == [0, 1, 1, 5, 5]
}
