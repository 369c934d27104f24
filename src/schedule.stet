// When the jobs run, as recorded and as a trial plans them.
import ./entries { Entry }
import ./usage { PositiveMsu }

// A job's place in a `Period`. A move changes only its start, so it's the same work at either time.
pub data Run {
  entry: Entry,
  partition: Text,
  recorded_start: Size,
  planned_start: Size,
  intervals: Size,
  msu: PositiveMsu,
  max_msu: PositiveMsu = usage.msu_ceiling,
  after: List<Size> = [],  // its predecessors' positions in the list of runs
} where intervals >= 1, msu <= max_msu

// What a partition's jobs used in each of `size` intervals.
pub fn recorded_use(runs: [Run], partition: Text, size: Size) -> List<Size> {
  claim result.size == size
  claim every at in 0..size { result[at] == recorded_use_at(runs, partition, at) }
  claim result.sum() == total_work(runs, partition)

  var totals: List<Size> = List.filled(size, 0)
  for run in runs {
    if run.partition == partition {
      add_use(edit totals, run.recorded_start, run.intervals, run.msu)
    }
  }

  totals
}

pub spec fn recorded_use_at(runs: [Run], partition: Text, at: Int) -> Int {
  runs.sum(run => if run.partition == partition { run.recorded_use_at(at) } else { 0 })
}

pub spec fn Run.recorded_use_at(self, at: Int) -> Int {
  if @recorded_start <= at < @recorded_start + @intervals { @msu } else { 0 }
}

pub spec fn total_work(runs: [Run], partition: Text) -> Int {
  runs.sum(run => if run.partition == partition { run.msu * run.intervals } else { 0 })
}

pub fn add_use(edit totals: List<Size>, start: Size, intervals: Size, msu: PositiveMsu) {
  require start + intervals <= totals.size
  claim totals.size == (old totals).size
  claim every at in 0..totals.size {
    totals[at] == (old totals)[at] + if start <= at < start + intervals { msu } else { 0 }
  }

  claim totals.sum() == (old totals).sum() + msu * intervals

  for at in start..start + intervals { totals[at] += msu }
}

test "a partition's overlapping jobs add up" {
  post = Run {
    entry: "post",
    partition: "prod",
    recorded_start: 0,
    planned_start: 3,
    intervals: 2,
    msu: 5,
  }

  runs = [post, Run { ..post, recorded_start: 1, msu: 1 }, Run { ..post, partition: "dev" }]
  expect recorded_use(runs, "prod", 5) == [5, 6, 1, 0, 0]
}
