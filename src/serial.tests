import ./samples { TierStep, rising_tariff, three_tiers }

test "each layer is shared by those who reached it" {
  // 3 × 2 m³ cost 600, the next 2 × 4 m³ cost 1,200, and the last 10 m³ cost 3,200.
  expect charges(three_tiers(), 0, [2000, 6000, 16_000]) == [200, 800, 4000]
}

test "the layers start above the base" {
  expect charges(three_tiers(), 10_000, [2000, 6000]) == [400, 1200]
}

test "an odd coin goes to the last of equal users" {
  expect charges(three_tiers(), 0, [5, 5, 5]) == [0, 1, 1]
}

test "no water costs nothing" {
  expect charges(three_tiers(), 500, []) == []
  expect charges(three_tiers(), 500, [0, 0, 1000]) == [0, 0, 100]
}

test "a leak that costs under a coin is left to the heaviest user, if the bill shows it at all" {
  // The leak costs half a coin, so whether it adds to the rounded bill is up to the heavy user.
  expect leak_charges(three_tiers(), 0, 5, [0, 10]) == [0, 1]
  expect leak_charges(three_tiers(), 0, 5, [0, 15]) == [0, 0]
}

test "the rounding of the bill can't move a coin of a leak onto a lighter user" {
  // The leak costs a coin and a half, which the bill rounds either way.
  expect leak_charges(three_tiers(), 0, 15, [0, 10]) == [0, 2]
  expect leak_charges(three_tiers(), 0, 15, [0, 15]) == [0, 1]
}

test "a charge is close to the exact sum of its layers' shares" (
  first_price: u32,
  steps: List<TierStep>,
  base: u8,
  drawn: List<u8>,
) {
  tariff = rising_tariff(first_price, steps)
  volumes = drawn.map(volume => Liters(Int(volume))).sorted()
  cost_up_to = List.filled_by(256, level => {
    F64(Int(tariff.cost(Int(base) + volumes.sum(volume => min(volume, level)))))
  })

  sharers = List.filled_by(256, level => volumes.count(volume => volume >= level))

  // Each rounding passes on less than a coin, which the heavier users share.
  var passed_on = 0.0
  for rank, charge in charges(tariff, base, volumes) {
    var exact = 0.0
    for level in 1..=volumes[rank] {
      exact += (cost_up_to[level] - cost_up_to[level - 1]) / F64(sharers[level])
    }

    if rank > 0 { passed_on += 1.0 / F64(volumes.size - rank) }
    expect exact - 1.001 < F64(charge) < exact + passed_on + 0.001
  }
}
