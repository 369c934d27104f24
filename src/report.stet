// What a trial would save, what it would cost in late or unfinished work, and whether to recommend
// it.
import json { Json }
import ./billing { Bill, Gaps }
import ./calendar { Time, minutes_per_interval }
import ./deadlines { LateJob }
import ./outcome { Outcome }
import ./period { Period }
import ./plan { Plan }
import ./pricing { Brl }
import ./records { Records }
import ./replay { Replay }
import ./usage { Msu }

pub data Report is Json {
  recommended: Bool,
  objections: List<Objection>,
  savings: Brl,  // negative if the trial costs more
  late_jobs: List<LateJob>,
  recorded: Bill,
  trial: Bill,
  work: List<Work>,
  gaps: List<Gaps>,
}

pub type Objection = late_jobs | unfinished_work | no_savings

// Where a partition's work for the month went, in MSU-minutes. `recorded` is the sum of the next
// three.
pub data Work is Json {
  partition: Text,
  recorded: Int,
  ran_in_month: Int,
  ran_after_month: Int,  // negative if a move brings work from the next month into this one
  unfinished: Int,
  largest_backlog: Int,
}

pub fn report(records: Records, plan: Plan) -> Report {
  spec tried = Outcome(records, plan)
  claim succeeds == plan.fits(records)

  // It's recommended just if it saves money, misses no deadline and leaves no work unfinished.
  claim if succeeds {
    result.recommended
      == (result.savings > 0
        and (every (name, job) in records.jobs {
          deadlines.is_done_by(tried, name, job, job.deadline)
        })
        and every _, replayed in tried.replays { replayed.unfinished == 0 })
  }

  claim if succeeds { deadlines.lists_late_jobs(result.late_jobs, tried) }

  claim if succeeds {
    result.objections.has(:late_jobs) == not result.late_jobs.is_empty()
      and result.objections.has(:unfinished_work)
        == (any _, replayed in tried.replays { replayed.unfinished != 0 })
      and result.objections.has(:no_savings) == (result.savings <= 0)
      and result.recommended == result.objections.is_empty()
  }

  // The savings are what the recorded use costs, less what the replayed use does.
  claim if succeeds {
    result.recorded.is_for(records.products, records.usage(), records.period)
      and result.trial.is_for(records.products, tried.usage(), records.period)
      and result.savings == result.recorded.total - result.trial.total
  }

  outcome = Outcome(records, plan)
  replays = outcome.replays
  period = records.period
  recorded_usage = records.usage()
  recorded = billing.bill(records.products, recorded_usage, period)
  trial = billing.bill(records.products, outcome.usage(), period)
  savings = recorded.total - trial.total
  late_jobs = deadlines.find_late_jobs(outcome)

  var objections = List<Objection>()
  if not late_jobs.is_empty() { objections.push(:late_jobs) }
  if replays.any((_, replayed) => replayed.unfinished != 0) { objections.push(:unfinished_work) }
  if savings <= 0 { objections.push(:no_savings) }

  work = replays.map((partition, replayed) => {
    account_for(
      partition,
      recorded_usage.get(partition) else panic("it was replayed"),
      replayed,
      period,
    )
  })

  Report {
    recommended: objections.is_empty(),
    objections,
    savings,
    late_jobs,
    recorded,
    trial,
    work,
    gaps: billing.gaps(records),
  }
}

fn account_for(partition: Str, recorded: [Msu], replayed: Replay, period: Period) -> Work {
  (start, end) = (period.month.start, period.month.end)
  Work {
    partition,
    recorded: msu_minutes(recorded[start..end]),
    ran_in_month: msu_minutes(replayed.used[start..end]),
    ran_after_month: msu_minutes(replayed.used[end..]) - msu_minutes(recorded[end..]),
    unfinished: replayed.unfinished * minutes_per_interval,
    largest_backlog: replayed.largest_backlog * minutes_per_interval,
  }
}

fn msu_minutes(series: [Msu]) -> Int { series.sum(msu => Int(msu)) * minutes_per_interval }
