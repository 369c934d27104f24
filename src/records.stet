// Everything that's stored about one month, copied out of the store so that it can be worked on.
import ./calendar { Month }
import ./period { Period }
import ./state { Day, Job, Product, State }
import ./usage { Msu, Usage }

pub data Records {
  period: Period,
  products: List<(Text, Product)>,
  readings: Map<Text, List<Msu?>>,  // for every partition, over the whole period
  jobs: List<(Text, Job)>,  // those that ran in the month, even if they began the night before
}

pub fn Records.new(state: State, month: Month) -> Records {
  period = Period(month)
  readings = Map.of(state.partitions.all().keys(), name => (name, readings_in(state, name, period)))
  Records {
    period,
    products: state.products.all().to_list(),
    readings,
    jobs: jobs_in(state, month),
  }
}

fn jobs_in(state: State, month: Month) -> List<(Text, Job)> {
  start = calendar.midnight(month.first_day())
  earlier = state.jobs_of(start.plus(-1).date().year_month())
  earlier.filter(((_, job)) => job.end() > start) + state.jobs_of(month)
}

fn readings_in(state: State, partition: Str, period: Period) -> List<Msu?> {
  period.dates().flat_map(date => (state.readings.get((partition, date)) else Day.unread()).msu)
}

// An interval with no reading counts as no use. Replies list those as gaps.
pub fn Records.usage(self) -> Usage {
  claim every name, _ in result { @readings.has(name) }
  claim every name, readings in @readings {
    result.get(name) is some(series)
      and series.size == readings.size
      and every at in 0..readings.size { series[at] == (readings[at] else 0) }
  }

  var usage = Usage()
  for name, readings in @readings { usage[name] = readings.map(reading => reading else 0) }

  usage
}
