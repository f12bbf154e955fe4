import ./samples { TierStep, rising_tariff, three_tiers }

test "each liter is priced by the tier that it falls in" {
  expect three_tiers().cost(0) == 0
  expect three_tiers().cost(10_000) == 1000
  expect three_tiers().cost(10_010) == 1002
  expect three_tiers().cost(25_000) == 5500
}

test "half a coin rounds up" {
  expect three_tiers().cost(4) == 0
  expect three_tiers().cost(5) == 1
}

test "the largest volume at the highest price doesn't overflow" {
  most = Int.max_value()
  tariff = Tariff { tiers: [Tier { above_liters: 0, price: Price.units(most) }] }
  expect tariff.cost(most) == 8_507_059_173_023_461_584_739_690_778_423
}

test "the cost is that of pricing one liter at a time" (
  first_price: u32,
  steps: List<TierStep>,
  liters: u8,
) {
  tariff = rising_tariff(first_price, steps)
  var parts: i128 = 0
  for liter in 0..Int(liters) * 3 {
    tier = tariff.tiers.last_where(tier => tier.above_liters <= liter) else panic("one starts at 0")
    parts += tier.price.units
  }

  expect tariff.cost(Int(liters) * 3) == (parts + 5_000_000) / 10_000_000
}
