const example: Tiers = [
  Tier { from_msu: 1, price_per_msu: 100 },
  Tier { from_msu: 46, price_per_msu: 50.25 },
  Tier { from_msu: 176, price_per_msu: 0.01 },
]

expect charge(example, 0) == 0
expect charge(example, 45) == 4_500
expect charge(example, 46) == 4_550.25
expect charge(example, 175) == 11_032.50
expect charge(example, 200) == 11_032.75

// This is 100 partitions at their largest reading, at the highest price.
expect charge([Tier { from_msu: 1, price_per_msu: 1_000_000 }], 10_000_000) == 10_000_000_000_000

test "a product has at most 100 tiers" {
  count = each(100, 101)
  rising = List.filled_by(count, at => Tier { from_msu: at + 1, price_per_msu: 1 })
  expect (json.try_decode<Tiers>(json.encode(rising)) is not none) == (count == 100)
}
