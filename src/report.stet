// What a trial would save, what it would cost in late or unfinished work, and whether to recommend
// it.
part report_proof

import json { Json }
import ./billing { Bill, Gaps }
import ./lateness { LateJob }
import ./missing_readings
import ./next_month
import ./outcome { Outcome, nothing_runs_in_gaps, untouched_use_is_as_recorded }
import ./plan { Plan }
import ./pricing { Brl }
import ./records { Records }
import ./timetable { JobTimes }
import ./work { Work, figures_for, has_long_wait, keeps_wait_limits }

pub data Report is Json {
  recommended: Bool,
  objections: List<Objection>,
  savings: Brl,  // negative if the trial costs more
  next_month_cost: Brl,
  late_jobs: List<LateJob>,
  not_shifted: List<Text>,
  jobs: List<JobTimes>,
  recorded: Bill,
  trial: Bill,
  work: List<Work>,
  gaps: List<Gaps>,
  next_month_gaps: List<Gaps>,
}

pub type Objection = late_jobs | unfinished_work | no_savings | missing_readings | long_wait

// `next` has the records of the month after.
pub fn report(records: Records, next: Records, plan: Plan) -> Report {
  require next.period.follows(records.period)
  spec outcome = Outcome(records, next, plan)
  claim succeeds == plan.fits(records)

  // It's recommended just if it saves money, misses no deadline, leaves no work unfinished, relies
  // on no missing reading and keeps no online work waiting too long.
  claim if succeeds {
    result.recommended
      == (result.savings > 0
        and (every number in 0..records.jobs.size { lateness.is_on_time(outcome, number) })
        and (every _, replayed in outcome.partitions { replayed.unfinished == 0 })
        and not missing_readings.relies_on_gap(outcome)
        and keeps_wait_limits(outcome))
  }

  // A recommended trial keeps none of the next month's jobs waiting.
  claim if succeeds and result.recommended {
    every number, (name, job) in records.jobs {
      every (_, later) in next.jobs {
        if records.starts_in_month(job) and next.waits_for_earlier(later, name) {
          outcome.jobs[number].is_done_by(records.period.position(later.start))
        }
      }
    }
  }

  // Wherever a recommended trial adds to a product's use, all of that product's use is known.
  claim if succeeds and result.recommended {
    every (_, product) in records.products {
      every at in records.period.month.start..records.period.size {
        if any name in product.partitions { outcome.runs_more_at(name, at) } {
          every name in product.partitions { not records.is_unread_at(name, at) }
        }
      }
    }
  } by {
    nothing_runs_in_gaps(outcome)
  }

  claim if succeeds { lateness.lists_late_jobs(result.late_jobs, outcome) }

  claim if succeeds { plan.lists_not_shifted(result.not_shifted, records) }
  claim if succeeds { timetable.lists_jobs(result.jobs, outcome) }

  claim if succeeds {
    result.objections.has(:late_jobs) == not result.late_jobs.is_empty()
      and result.objections.has(:unfinished_work)
        == (any _, replayed in outcome.partitions { replayed.unfinished != 0 })
      and result.objections.has(:no_savings) == (result.savings <= 0)
      and result.objections.has(:missing_readings) == missing_readings.relies_on_gap(outcome)
      and result.objections.has(:long_wait) == not keeps_wait_limits(outcome)
      and result.recommended == result.objections.is_empty()
  }

  // The savings are what the recorded use costs, less what the replayed use does, and less any rise
  // in the next month's estimate.
  claim if succeeds {
    result.recorded.is_for(records.products, records.usage(), records.period)
      and result.trial.is_for(records.products, outcome.usage(), records.period)
      and result.savings == result.recorded.total - result.trial.total - result.next_month_cost
  }

  spec next_recorded = billing.bill(next.products, next.usage(), next.period)
  spec next_trial = billing.bill(next.products, next_month.usage_after(outcome), next.period)
  claim if succeeds {
    result.next_month_cost == max(next_trial.total - next_recorded.total, 0)
  }

  // Over the two months together, the bank keeps at least what's reported as saved.
  claim if succeeds {
    result.trial.total + next_trial.total + result.savings
      <= result.recorded.total + next_recorded.total
  }

  // No saving is made up: a product costs the same if the plan touches none of its partitions.
  claim if succeeds {
    every at, (_, product) in records.products {
      if not plan.touches_any(outcome.jobs, product.partitions) {
        result.trial.charges[at].amount == result.recorded.charges[at].amount
      }
    }
  } by {
    untouched_products_cost_the_same(outcome, result.recorded, result.trial)
  }

  // Each partition's work is accounted for, in figures that add up.
  claim if succeeds {
    result.work.size == outcome.partitions.size
      and every at, entry in outcome.partitions.entry_list() {
        result.work[at].describes(outcome, entry.key)
      }
  }

  claim if succeeds {
    every figures in result.work { figures.adds_up() }
  }

  claim if succeeds { billing.lists_gaps(result.gaps, records) }
  claim if succeeds { billing.lists_gaps(result.next_month_gaps, next) }

  judge(Outcome(records, next, plan))
}

fn judge(outcome: Outcome) -> Report {
  records = outcome.records
  recorded = billing.bill(records.products, records.usage(), records.period)
  trial = billing.bill(records.products, outcome.usage(), records.period)
  next_month_cost = next_month.added_cost(outcome)
  savings = recorded.total - trial.total - next_month_cost
  late_jobs = lateness.find_late_jobs(outcome)
  objections = objections_to(outcome, late_jobs, savings)

  Report {
    recommended: objections.is_empty(),
    objections,
    savings,
    next_month_cost,
    late_jobs,
    not_shifted: outcome.plan.not_shifted(records),
    jobs: timetable.list_jobs(outcome),
    recorded,
    trial,
    work: outcome.partitions.map((partition, _) => figures_for(outcome, partition)),
    gaps: billing.gaps(records),
    next_month_gaps: billing.gaps(outcome.next),
  }
}

// Users see them in this order.
fn objections_to(outcome: Outcome, late_jobs: [LateJob], savings: Brl) -> List<Objection> {
  var objections = List<Objection>()
  if not late_jobs.is_empty() { objections.push(:late_jobs) }
  if outcome.partitions.any((_, replayed) => replayed.unfinished != 0) {
    objections.push(:unfinished_work)
  }

  if savings <= 0 { objections.push(:no_savings) }
  if missing_readings.adds_use_beside_gap(outcome) { objections.push(:missing_readings) }
  if has_long_wait(outcome) { objections.push(:long_wait) }

  objections
}
