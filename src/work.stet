// A report's account of each partition's work.
import json { Json }
import ./calendar { Time, minutes_per_interval }
import ./outcome { Outcome }
import ./period { Period }
import ./replay { Replay }
import ./usage { Msu }

// Where a partition's work for the month went, in MSU-minutes. `recorded` is the sum of the next
// three.
pub data Work {
  partition: Text,
  recorded: Int,
  ran_in_month: Int,
  ran_after_month: Int,  // negative if a job's work there was moved earlier, or never ran
  unfinished: Int,
  largest_backlog: Int,
  longest_wait_minutes: Int?,  // of the work other than jobs. It's none if some of that never runs
  cap_until: Time?,            // none if it has no cap
}

pub Work is Json { writes_null = true }

pub fn figures_for(outcome: Outcome, partition: Text) -> Work {
  claim result.describes(outcome, partition)
  claim result.adds_up()

  readings = outcome.records.readings.get(partition) else panic("the partition exists")
  replayed = outcome.partitions.get(partition) else panic("every partition is replayed")
  (start, end) = (outcome.records.period.month.start, outcome.records.period.month.end)

  // The whole period's work adds up, and the day before the month cancels out.
  prove every at in 0..start { replayed.is_as_recorded_at(at, readings[at]) }
  prove replayed.used[..start].sum() == readings[..start].sum(reading => reading else 0)

  Work {
    partition,
    recorded: recorded_msu_minutes(readings[start..end]),
    ran_in_month: msu_minutes(replayed.used[start..end]),
    ran_after_month: msu_minutes(replayed.used[end..]) - recorded_msu_minutes(readings[end..]),
    unfinished: replayed.unfinished * minutes_per_interval,
    largest_backlog: replayed.largest_backlog * minutes_per_interval,
    longest_wait_minutes: replayed.longest_wait.map(wait => wait * minutes_per_interval),
    cap_until: if outcome.plan.caps.has(partition) {
      cap_until(replayed, outcome.records.period)
    } else {
      none
    },
  }
}

// The figures assume that the cap holds back the month's work until this time.
fn cap_until(replayed: Replay, period: Period) -> Time {
  last = replayed.last_backlog else return period.time_at(period.month.end)

  // The backlog clears in the next interval, if the replay has one.
  cleared = min(last + 2, replayed.used.size)
  period.time_at(max(cleared, period.month.end))
}

pub fn has_long_wait(outcome: Outcome) -> Bool {
  claim result == not keeps_wait_limits(outcome)

  outcome.partitions.any((partition, replayed) => match replayed.longest_wait {
    some(wait) => wait * minutes_per_interval > outcome.plan.wait_limit(partition)
    none => true
  })
}

// All the work other than jobs runs, and none of it later than its partition's limit allows.
pub spec fn keeps_wait_limits(outcome: Outcome) -> Bool {
  every partition, replayed in outcome.partitions {
    replayed.other_share.runs_within((outcome.plan.max_wait_minutes.get(partition) else 15) / 5)
  }
}

fn msu_minutes(series: [Msu]) -> Int {
  claim result == 5 * series.sum()

  series.sum(msu => Int(msu)) * minutes_per_interval
}

fn recorded_msu_minutes(readings: [Msu?]) -> Int {
  claim result == 5 * readings.sum(reading => reading else 0)

  readings.sum(reading => Int(reading else 0)) * minutes_per_interval
}

pub spec fn Work.adds_up(self) -> Bool {
  @recorded == @ran_in_month + @ran_after_month + @unfinished
}

// This leaves out `ran_after_month`, which `adds_up` then settles.
pub spec fn Work.describes(self, outcome: Outcome, partition: Text) -> Bool {
  month = outcome.records.period.month
  readings = outcome.records.readings.get(partition) else return false
  replayed = outcome.partitions.get(partition) else return false
  month.end <= min(readings.size, replayed.used.size)
    and @partition == partition
    and @recorded == 5 * readings[month.start..month.end].sum(reading => reading else 0)
    and @ran_in_month == 5 * replayed.used[month.start..month.end].sum()
    and @unfinished == 5 * replayed.unfinished
    and @largest_backlog == 5 * replayed.largest_backlog
    and match replayed.longest_wait {
      some(wait) => @longest_wait_minutes is some(minutes) and minutes == 5 * wait
      none => @longest_wait_minutes is none
    }
    and (@cap_until is not none) == outcome.plan.caps.has(partition)
    and if @cap_until is some(until) {
      is_cap_end(outcome.records.period.position(until), replayed, month.end)
    }
}

// It's the first time from the month's end on when there's no backlog then or later, or else the
// replay's end.
spec fn is_cap_end(end: Int, replayed: Replay, month_end: Int) -> Bool {
  month_end <= end <= replayed.used.size
    and (end == replayed.used.size or stays_clear_from(end, replayed))
    and (end == month_end or not stays_clear_from(end - 1, replayed))
}

spec fn stays_clear_from(time: Int, replayed: Replay) -> Bool {
  every at in time - 1..replayed.used.size { replayed.backlog_after(at) == 0 }
}
