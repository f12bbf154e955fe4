import ./building { History }
import ./samples { june, metered, tower, unread }

fn Balance.liters(self) -> List<Int> { @usages.map(usage => Int(usage.liters)) }

test "what no meter explains is a leak" {
  second = Household { ..unread("b"), opening: 70_000, closing: 73_000 }
  water = balance(Building { ..tower(10_000, [metered("a", 4000), second]), common: :metered(500) })
  expect water.liters() == [4000, 3000]
  expect (water.common_liters, water.leaked_liters) == (500, 2500)
}

test "a missing reading is estimated from history, or else from the standard" {
  known = Household { ..unread("a", 2), history: History { liters: 1000, person_days: 9 } }
  half_read = Household { ..unread("b", 3), opening: 5 }
  water = balance(tower(30_000, [known, half_read, Household { ..unread("c"), closing: 5 }]))
  expect water.liters() == [6667, 13_500, 4500]
  expect water.usages.map(usage => usage.source) == [:history, :standard, :standard]
  expect not water.estimates_were_cut
}

test "vacant days lower an estimate, but not a reading" {
  households: List<Household> = [
    Household { ..unread("a", 2), vacant: [june(11, 30)] },
    Household { ..unread("b", 2), vacant: [june(1, 30)] },
    Household { ..metered("c", 700), vacant: [june(1, 30)] },
  ]

  expect balance(tower(9000, households)).liters() == [3000, 0, 700]
}

test "estimates are cut to the water that's unexplained" {
  building = tower(6000, [metered("a", 1000), unread("b"), unread("c", 2)])
  water = balance(Building { ..building, common: :estimated(1500) })
  expect water.liters() == [1000, 1500, 3000]
  expect (water.common_liters, water.leaked_liters, water.estimates_were_cut) == (500, 0, true)
}

test "readings that can't be right are refused" {
  backward = Household { ..unread("a"), opening: 9, closing: 8 }
  expect balance(tower(10, [backward])) fails Refusal.meter_ran_backward("a")
  expect balance(Building {
    ..tower(10, [metered("a", 8)]),
    common: :metered(3),
  }) fails Refusal.meters_exceed_main(11, 10)
}

fn tolerant(main_liters: Liters, common: CommonUse, take households: List<Household>) -> Building {
  Building { ..tower(main_liters, households), common, tolerance_percent: 2 }
}

test "an excess is trimmed up to the tolerance, which is rounded down" {
  households: List<Household> = [metered("a", 300), metered("b", 669)]
  water = balance(tolerant(1049, :metered(100), households))
  expect (water.liters(), water.excess_liters) == ([290, 659], 20)
  expect (water.common_liters, water.leaked_liters, water.estimates_were_cut) == (100, 0, false)
  expect balance(tolerant(1049, :metered(101), households)) fails Refusal.meters_exceed_main(
    1070,
    1049,
  )
}

test "an excess leaves nothing for an estimate of common use" {
  estimate = each(0, 500)
  water = balance(tolerant(1000, :estimated(estimate), [metered("a", 1001)]))
  expect (water.liters(), water.common_liters, water.leaked_liters) == ([1000], 0, 0)
  expect water.estimates_were_cut == (estimate > 0)
}

test "an excess leaves nothing for a household that lacks either reading" {
  home = unread("b", each(0, 1))
  other = each(home, Household { ..home, opening: 5 }, Household { ..home, closing: 5 })
  water = balance(tolerant(1000, :metered(0), [metered("a", 1001), other]))
  expect (water.liters(), water.excess_liters, water.leaked_liters) == ([1000, 0], 1, 0)
  expect water.estimates_were_cut == (home.residents > 0)
  expect balance(tolerant(1000, :metered(0), [
    metered("a", 1021),
    other,
  ])) fails Refusal.meters_exceed_main(1021, 1000)
}

test "an excess is refused if the households don't have that many liters" {
  households: List<Household> = [metered("a", 2), metered("b", 7)]
  expect balance(tolerant(1000, :metered(1000), households)).liters() == [0, 0]
  expect balance(tolerant(1000, :metered(1001), households)) fails Refusal.meters_exceed_main(
    1010,
    1000,
  )
}

test "the largest main meter has a tolerance too" {
  most = Int.max_value()
  water = balance(tolerant(most, :metered(most / 50), [metered("a", most)]))
  expect (water.liters(), water.excess_liters) == ([most - most / 50], most / 50)
}

test "huge numbers are refused or counted, and never overflow" {
  most = Int.max_value()
  expect balance(tower(most, [
    metered("a", most),
    metered("b", most),
  ])) fails Refusal.meters_exceed_main(i128(most) * 2, most)
  expect balance(Building {
    ..tower(10, [unread("a")]),
    standard_daily_liters: most,
  }) fails Refusal.estimate_too_large("a")

  crowd = tower(most, [unread("a", 30), unread("b", 30)])
  expect balance(Building { ..crowd, standard_daily_liters: most / 900 }).liters()
    == [most / 2, most / 2]
}

test "any building is balanced or refused, without a panic" (building: Building) {
  water = balance(building) catch Refusal(_) { return }
  expect water.usages.size == building.households.size
}
