// A plan's replays and the deadlines that they have to meet, kept together with the plan and the
// records that they came from.
part outcome_deadlines

import ./calendar { Time }
import ./entries { Entry }
import ./plan { Plan }
import ./progress { Progress }
import ./records { Records }
import ./replay { Replay, Replays }
import ./state { Job }
import ./usage { Msu, Usage }

pub type Outcome {
  pub readonly records: read Records,
  pub readonly next: read Records,  // the month after's
  pub readonly plan: read Plan,
  pub readonly partitions: Map<Text, Replay>,  // each one's replay, by its name
  pub readonly jobs: List<Progress>,           // each one's progress, in the records' order
  pub readonly deadlines: List<Time>,          // in the same order
}
  claim are_deadlines(@deadlines, @records, @next)
  claim @plan.is_followed_by(@jobs, @records)
  claim every partition, _ in @records.readings { @partitions.has(partition) }
  claim every partition, replayed in @partitions {
    @records.readings.get(partition) is some(readings)
      and @plan.is_obeyed_by(replayed, partition, readings, @records.period)
      and @plan.is_replayed_by(replayed, @jobs, @records, partition, readings)
      and @plan.leaves_the_rest_alone(replayed, @jobs, @records, partition, readings)
  }

pub fn Outcome.new(records: Records, next: Records, plan: Plan) -> Outcome {
  require next.period.follows(records.period)
  claim succeeds == plan.fits(records)
  claim if succeeds {
    identical(result.records, records)
      and identical(result.next, next)
      and identical(result.plan, plan)
  }

  Replays { partitions, jobs } = plan.try_on(records)
  Outcome { records, next, plan, partitions, jobs, deadlines: find_deadlines(records, next) }
}

pub fn Outcome.usage(self) -> Usage {
  claim every partition, _ in result { @partitions.has(partition) }
  claim every partition, replayed in @partitions { result.get(partition) == replayed.used }

  var usage = Usage()
  for partition, replayed in @partitions { usage[partition] = replayed.used }

  usage
}

// A partition's replayed use in an interval, which is counted as a `Time`'s is. It's none outside
// the period.
pub spec fn Outcome.use_at(self, partition: Text, interval: Int) -> Msu? {
  replayed = @partitions.get(partition) else return none
  replayed.used.get(interval - @records.period.interval_at(0))
}

pub spec fn Outcome.runs_more_at(self, partition: Text, at: Int) -> Bool {
  replayed = @partitions.get(partition) else return false
  readings = @records.readings.get(partition) else return false
  0 <= at < min(readings.size, replayed.used.size) and replayed.used[at] > (readings[at] else 0)
}

pub proof fn untouched_use_is_as_recorded(outcome: Outcome, partition: Text) {
  require not outcome.plan.touches(outcome.jobs, partition)
  claim outcome.records.usage().get(partition) == outcome.usage().get(partition)
}

pub proof fn nothing_runs_in_gaps(outcome: Outcome) {
  claim every partition: Text {
    every at: Int {
      not (outcome.runs_more_at(partition, at) and outcome.records.is_unread_at(partition, at))
    }
  }
}
