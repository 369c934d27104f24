// What a trial would save, what it would cost in late or unfinished work, and whether to recommend
// it.
import json { Json }
import ./billing { Bill, Gaps }
import ./calendar { Time, minutes_per_interval }
import ./period { Period }
import ./plan { Plan }
import ./pricing { Brl }
import ./records { Records }
import ./replay { Replay }
import ./usage { Msu, Usage }

pub data Report is Json {
  recommended: Bool,
  objections: List<Objection>,
  savings: Brl,  // negative if the trial costs more
  late_jobs: List<LateJob>,
  recorded: Bill,
  trial: Bill,
  work: List<Work>,
  gaps: List<Gaps>,
}

pub type Objection = late_jobs | unfinished_work | no_savings

// `finish` is none if the job never finishes.
pub data LateJob {
  job: Text,
  partition: Text,
  start: Time,
  deadline: Time,
  finish: Time?,
  was_already_late: Bool,
}

pub LateJob is Json { writes_null = true }

// Where a partition's work for the month went, in MSU-minutes. `recorded` is the sum of the next
// three.
pub data Work is Json {
  partition: Text,
  recorded: Int,
  ran_in_month: Int,
  ran_after_month: Int,  // negative if a move brings work from the next month into this one
  unfinished: Int,
  largest_backlog: Int,
}

pub fn report(records: Records, plan: Plan) -> Report {
  assess(records, plan, plan.try_on(records))
}

fn assess(records: Records, plan: Plan, replays: Map<Text, Replay>) -> Report {
  claim if result.recommended {
    every (name, job) in records.jobs {
      replays.get(job.partition) is some(replayed)
        and replayed.finish_of(plan.run_of(name, job, records.period)) is some(finish)
        and records.period.time_at(finish).interval <= job.deadline.interval
    }
  }

  claim if result.recommended {
    every _, replayed in replays { replayed.unfinished == 0 }
  }

  claim result.savings == result.recorded.total - result.trial.total
  claim result.recommended
    == (result.late_jobs.is_empty()
      and result.savings > 0
      and every _, replayed in replays { replayed.unfinished == 0 })

  period = records.period
  recorded_usage = records.usage()
  recorded = billing.bill(records.products, recorded_usage, period)
  trial = billing.bill(records.products, usage_in(replays), period)
  savings = recorded.total - trial.total
  late_jobs = find_late_jobs(records, plan, replays)

  var objections = List<Objection>()
  if not late_jobs.is_empty() { objections.push(:late_jobs) }
  if replays.any((_, replayed) => replayed.unfinished != 0) { objections.push(:unfinished_work) }
  if savings <= 0 { objections.push(:no_savings) }

  work = replays.map((partition, replayed) => {
    account_for(
      partition,
      recorded_usage.get(partition) else panic("it was replayed"),
      replayed,
      period,
    )
  })

  Report {
    recommended: objections.is_empty(),
    objections,
    savings,
    late_jobs,
    recorded,
    trial,
    work,
    gaps: billing.gaps(records),
  }
}

fn usage_in(replays: Map<Text, Replay>) -> Usage {
  var usage = Usage()
  for partition, replayed in replays { usage[partition] = replayed.used }

  usage
}

fn find_late_jobs(records: Records, plan: Plan, replays: Map<Text, Replay>) -> List<LateJob> {
  period = records.period
  var late_jobs = List<LateJob>()
  for (name, job) in records.jobs {
    replayed = replays.get(job.partition) else panic("a job's partition exists")
    run = plan.run_of(name, job, period)
    finish = replayed.finish_of(run).map(position => period.time_at(position))
    if finish is some(time) and time <= job.deadline { continue }

    late_jobs.push(LateJob {
      job: name,
      partition: job.partition,
      start: period.time_at(run.planned_start),
      deadline: job.deadline,
      finish,
      was_already_late: job.end() > job.deadline,
    })
  }

  late_jobs
}

fn account_for(partition: Str, recorded: [Msu], replayed: Replay, period: Period) -> Work {
  (start, end) = (period.month.start, period.month.end)
  Work {
    partition,
    recorded: msu_minutes(recorded[start..end]),
    ran_in_month: msu_minutes(replayed.used[start..end]),
    ran_after_month: msu_minutes(replayed.used[end..]) - msu_minutes(recorded[end..]),
    unfinished: replayed.unfinished * minutes_per_interval,
    largest_backlog: replayed.largest_backlog * minutes_per_interval,
  }
}

fn msu_minutes(series: [Msu]) -> Int { series.sum(msu => Int(msu)) * minutes_per_interval }
