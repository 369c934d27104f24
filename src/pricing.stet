// Graduated price tiers, and what they charge for a month's peak.
import json { Json }

pub type Brl = Decimal(2)
pub type Price = Brl where 0 <= it <= 1_000_000

// Its price applies to each MSU from number `from_msu` on, until the next tier begins.
pub data Tier is Json { from_msu: Int, price_per_msu: Price }

pub type Tiers = List<Tier>
  where 1 <= it.size <= 100 and it[0].from_msu == 1 and is_rising(it),
    "must be 1 to 100 tiers, whose from_msu starts at 1 and rises"

fn is_rising(tiers: [Tier]) -> Bool {
  every i in 1..tiers.size { tiers[i - 1].from_msu < tiers[i].from_msu }
}

pub fn charge(tiers: Tiers, peak_msu: Size) -> Brl {
  claim result.units == centavos_for(tiers, peak_msu)

  var total: Brl = 0, unpriced: Int = peak_msu
  for at, tier in reverse tiers {
    // This prices the top tier first, and what's left is the cost of a smaller peak.
    invariant total.units + centavos_for(tiers, unpriced) == centavos_for(tiers, peak_msu)

    if unpriced < tier.from_msu { continue }
    proof cost_within_tier(tiers, at, unpriced)
    total += tier.price_per_msu * (unpriced - tier.from_msu + 1)
    unpriced = tier.from_msu - 1
  }

  total
}

// The contract's meaning: go through the MSUs one by one, and pay for each.
pub spec fn centavos_for(tiers: [Tier], msu: Int) -> Int {
  if msu <= 0 { 0 } else { centavos_for(tiers, msu - 1) + price_of(tiers, msu) }
}

// The price of MSU number `msu` is that of the last tier that has begun by then.
spec fn price_of(tiers: [Tier], msu: Int) -> Int {
  claim result >= 0

  last = tiers.last() else return 0
  if last.from_msu <= msu {
    last.price_per_msu.units
  } else {
    price_of(tiers[..tiers.size - 1], msu)
  }
}

pub proof fn lower_peak_never_costs_more(tiers: Tiers, lower: Size, higher: Size) {
  require lower <= higher
  claim 0 <= charge(tiers, lower) <= charge(tiers, higher)
}

// The MSUs from the start of a tier up to `msu` all have its price, if no later tier has begun.
proof fn cost_within_tier(tiers: [Tier], at: Int, msu: Int) {
  require 0 <= at < tiers.size, 0 <= tiers[at].from_msu - 1 <= msu
  require every later in at + 1..tiers.size { msu < tiers[later].from_msu }
  claim centavos_for(tiers, msu)
    == centavos_for(tiers, tiers[at].from_msu - 1)
      + tiers[at].price_per_msu.units * (msu - tiers[at].from_msu + 1)

  if msu >= tiers[at].from_msu { cost_within_tier(tiers, at, msu - 1) }
}
