// What a month's use costs.
import json { Json }
import ./calendar { Time, minutes_per_interval }
import ./peaks
import ./period { Period }
import ./pricing { Brl }
import ./records { Records }
import ./state { Product }
import ./usage { Usage }

pub data Charge is Json {
  product: Text,
  peak_msu: Int,
  peak_from: Time,
  peak_to: Time,
  amount: Brl,
}

pub data Bill is Json { charges: List<Charge>, total: Brl }

pub fn bill(products: [(Text, Product)], usage: Usage, period: Period) -> Bill {
  claim result.is_for(products, usage, period)

  charges = products.map(((name, product)) => charge_for(name, product, usage, period))
  Bill { total: charges.sum(charge => charge.amount), charges }
}

fn charge_for(name: Str, product: Product, usage: Usage, period: Period) -> Charge {
  claim result.is_for(name, product, usage, period)

  peak = peaks.peak(usage, product.partitions, period.month)
  Charge {
    product: name,
    peak_msu: peak.msu,
    peak_from: period.time_at(peak.end - peaks.window),
    peak_to: period.time_at(peak.end),
    amount: pricing.charge(product.tiers, peak.msu),
  }
}

pub spec fn Bill.is_for(self, products: [(Text, Product)], usage: Usage, period: Period) -> Bool {
  @charges.size == products.size
    and (every at, (name, product) in products {
      @charges[at].is_for(name, product, usage, period)
    })
    and @total.units == @charges.sum(charge => charge.amount.units)
}

// The product pays its tiers' prices for the peak of its own partitions.
pub spec fn Charge.is_for(self, name: Str, product: Product, usage: Usage, period: Period) -> Bool {
  @product == name
    and peaks.is_peak(@peak_msu, period.position(@peak_to), usage, product.partitions, period.month)
    and @peak_from.interval == @peak_to.interval - 48
    and @amount.units == pricing.centavos_for(product.tiers, @peak_msu)
}

// A product's charge doesn't depend on the other partitions.
pub proof fn same_use_costs_the_same(
  a: Charge,
  b: Charge,
  product: Product,
  usage_a: Usage,
  usage_b: Usage,
  period: Period,
) {
  require a.is_for(a.product, product, usage_a, period),
    b.is_for(b.product, product, usage_b, period)
  require every name in product.partitions { usage_a.get(name) == usage_b.get(name) }
  claim a.amount == b.amount

  peaks.same_use_in_window(usage_a, usage_b, product.partitions, period.position(a.peak_to))
  peaks.same_use_in_window(usage_a, usage_b, product.partitions, period.position(b.peak_to))
}

// A partition's missing readings, which could hide a higher peak.
pub data Gaps is Json { partition: Text, missing_minutes: Int, first_missing: Time }

// This covers every interval of the month's windows, so it starts just before the month does.
pub fn gaps(records: Records) -> List<Gaps> {
  claim lists_gaps(result, records)

  start = records.period.month.start + 1 - peaks.window
  records.readings.filter_map((partition, all_readings) => {
    readings = all_readings[start..records.period.month.end]
    first = try readings.find_where(reading => reading is none)
    Gaps {
      partition,
      missing_minutes: readings.count(reading => reading is none) * minutes_per_interval,
      first_missing: records.period.time_at(start + first),
    }
  })
}

// The list names just the partitions that lack a reading in one of the month's windows.
pub spec fn lists_gaps(listed: [Gaps], records: Records) -> Bool {
  every partition: Text {
    (any each in listed { each.partition == partition })
      == (records.readings.get(partition) is some(readings)
        and any at in records.period.month.start - 47..records.period.month.end {
          readings.get(at) is not some(some(_))
        })
  }
}
