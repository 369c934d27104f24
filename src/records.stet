// Everything that's stored about one month, copied out of the store so that it can be worked on.
import ./calendar { Month }
import ./period { Period }
import ./state { Day, Product, State }
import ./usage { Msu, Usage }

pub data Records {
  period: Period,
  products: List<(Text, Product)>,
  readings: Map<Text, List<Msu?>>,  // for every partition, over the whole period
}

pub fn Records.new(state: State, month: Month) -> Records {
  period = Period(month)
  readings = Map.of(state.partitions.all().keys(), name => (name, readings_in(state, name, period)))
  Records { period, products: state.products.all().to_list(), readings }
}

fn readings_in(state: State, partition: Str, period: Period) -> List<Msu?> {
  period.dates().flat_map(date => (state.readings.get((partition, date)) else Day.unread()).msu)
}

// An interval with no reading counts as no use. Replies list those as gaps.
pub fn Records.usage(self) -> Usage {
  var usage = Usage()
  for name, readings in @readings { usage[name] = readings.map(reading => reading else 0) }

  usage
}
