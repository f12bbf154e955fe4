import ./building { Household }
import ./samples { june, metered, three_tiers, tower, unread }
import ./tariff { Price, Tariff, Tier }

fn Statement.totals(self) -> List<Int> { @shares.map(share => Int(share.total)) }

test "a bill is itemized, in the building's order" {
  households: List<Household> = [metered("a", 16_000, 3), metered("b", 2000), metered("c", 6000)]
  statement = divide(Building {
    ..tower(29_000, households),
    tariff: Tariff { ..three_tiers(), standing_charge: 900 },
    common: :metered(3500),
  })

  // Above the first 5 m³, the layers cost 700 among three, 1,600 between two, and 4,700 alone.
  expect statement.bill == 8400
  expect statement.shares.map(share => share.name) == ["a", "b", "c"]
  expect statement.shares.map(share => share.charges) == [
    Charges { consumption: 5734, common: 210, leak: 50, standing: 300 },
    Charges { consumption: 233, common: 70, leak: 50, standing: 300 },
    Charges { consumption: 1033, common: 70, leak: 50, standing: 300 },
  ]
  expect statement.totals() == [6294, 653, 1453]
}

test "a vacant apartment pays for leaks, but not for common use" {
  empty = Household { ..unread("a", 2), vacant: [june(1, 30)] }
  statement = divide(Building { ..tower(3000, [empty, metered("b", 0)]), common: :metered(2000) })
  expect statement.totals() == [50, 250]
}

test "an empty building shares its common use equally" {
  building = tower(2000, [unread("a", 0), unread("b", 0)])
  expect divide(Building { ..building, common: :metered(2000) }).totals() == [100, 100]
}

test "no odd coin falls on the lighter of two equal households" {
  tariff = Tariff { ..three_tiers(), standing_charge: 1 }
  for households in [[metered("a", 1), metered("b", 0)], [metered("b", 0), metered("a", 1)]] {
    statement = divide(Building { ..tower(21, households), tariff, common: :metered(10) })
    for share in statement.shares {
      expect share.total == if share.name == "a" { 3 } else { 0 }
    }
  }
}

test "a household that's listed twice is refused" {
  expect divide(tower(9, [unread("1a"), unread("1A ")])) fails Refusal.repeated_name("1A ")
}

test "the largest bill is divided, and one coin more is refused" {
  most = Int.max_value()
  tariff = Tariff { tiers: [Tier { above_liters: 0, price: Price(1000) }] }
  building = Building { ..tower(most, [metered("a", most - 2), metered("b", 2)]), tariff }
  expect divide(building).totals() == [most - 2, 2]
  expect divide(Building {
    ..building,
    tariff: Tariff { ..tariff, standing_charge: 1 },
  }) fails Refusal.bill_too_large
}

test "any building is divided or refused, without a panic" (building: Building) {
  statement = divide(building) catch Refusal(_) { return }
  expect statement.totals().sum() == statement.bill
}
