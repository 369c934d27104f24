// Whether a trial relies on a missing reading. One counts as no use, so work that lands beside it
// looks cheaper than it may be.
import ./outcome { Outcome }
import ./records { Records }

pub fn adds_use_beside_gap(outcome: Outcome) -> Bool {
  claim result == relies_on_gap(outcome)

  outcome.partitions.any((partition, _) => {
    raised = raised_intervals(outcome, partition)
    outcome.records.readings.any((other, readings) => {
      raised.any(at => readings[at] is none) and share_a_product(outcome.records, partition, other)
    })
  })
}

// In or after the month, a partition runs more than was recorded while another of one of its
// products' partitions has no reading.
pub spec fn relies_on_gap(outcome: Outcome) -> Bool {
  records = outcome.records
  any (_, product) in records.products {
    any at in records.period.month.start..records.period.size {
      any name in product.partitions {
        any other in product.partitions {
          other != name and outcome.runs_more_at(name, at) and records.is_unread_at(other, at)
        }
      }
    }
  }
}

// The intervals in or after the month in which the partition runs more than was recorded.
fn raised_intervals(outcome: Outcome, partition: Text) -> List<Int> {
  spec period = outcome.records.period
  claim every at: Int {
    result.has(at)
      == (period.month.start <= at < period.size and outcome.runs_more_at(partition, at))
  }

  readings = outcome.records.readings.get(partition) else panic("the partition exists")
  replayed = outcome.partitions.get(partition) else panic("every partition is replayed")
  var raised = List<Int>()
  for at in outcome.records.period.month.start..outcome.records.period.size {
    if replayed.used[at] > (readings[at] else 0) { raised.push(at) }
  }

  raised
}

fn share_a_product(records: Records, first: Text, second: Text) -> Bool {
  records.products.any(((_, product)) => {
    product.partitions.any(name => name == first) and product.partitions.any(name => name == second)
  })
}
