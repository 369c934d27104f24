// What a trial adds to the next month's estimate. That month's first windows reach back over
// midnight, and work that's moved or held back can run in its first two days.
import ./billing
import ./outcome { Outcome }
import ./pricing { Brl }
import ./usage { Msu, Usage }

// A trial that lowers the next month's estimate gets no credit for that.
pub fn added_cost(outcome: Outcome) -> Brl {
  next = outcome.next
  recorded = billing.bill(next.products, next.usage(), next.period)
  trial = billing.bill(next.products, usage_after(outcome), next.period)
  max(trial.total - recorded.total, 0)
}

// The next month's use, with the replayed use in place of its readings wherever there is any.
pub fn usage_after(outcome: Outcome) -> Usage {
  claim every name, _ in result { outcome.next.readings.has(name) }
  claim every name, readings in outcome.next.readings {
    result.get(name) is some(series)
      and series.size == readings.size
      and every at in 0..readings.size {
        series[at]
          == (outcome.use_at(name, outcome.next.period.interval_at(at)) else (readings[at] else 0))
      }
  }

  skipped = outcome.records.period.position_of(outcome.next.period.time_at(0))
  var usage = Usage()
  for name, readings in outcome.next.readings {
    replayed = outcome.partitions.get(name) else panic("both months have the same partitions")
    usage[name] = List.filled_by(
      readings.size,
      at => replayed.used.get(skipped + at) else (readings[at] else 0),
    )
  }

  usage
}
