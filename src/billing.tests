import ./building { Household, Pump }
import ./samples { june, metered, three_tiers, tower, unread }
import ./tariff { Price, Tariff, Tier }

fn Statement.totals(self) -> List<Int> { @shares.map(share => Int(share.total)) }

test "a bill is itemized, in the building's order" {
  households: List<Household> = [metered("a", 16_000, 3), metered("b", 2000), metered("c", 6000)]
  statement = divide(Building {
    ..tower(29_000, households),
    tariff: Tariff { ..three_tiers(), standing_charge: 900 },
    common: :metered(3500),
  })

  // Above the first 3.5 m³, the layers cost 600 among three, 1,550 between two, and 4,250 alone.
  // The leak's own 1.5 m³ cost 150, and it makes those layers dearer by 100, 50 and 450.
  expect statement.bill == 8400
  expect statement.shares.map(share => share.name) == ["a", "b", "c"]
  expect statement.shares.map(share => share.charges) == [
    Charges { consumption: 5225, common: 210, leak: 559, standing: 300, pumping: 0 },
    Charges { consumption: 200, common: 70, leak: 83, standing: 300, pumping: 0 },
    Charges { consumption: 975, common: 70, leak: 108, standing: 300, pumping: 0 },
  ]
  expect statement.totals() == [6294, 653, 1453]
}

test "a vacant apartment pays for leaks, but not for common use" {
  empty = Household { ..unread("a", 2), vacant: [june(1, 30)] }
  statement = divide(Building { ..tower(3000, [empty, metered("b", 0)]), common: :metered(2000) })
  expect statement.totals() == [50, 250]
}

test "an empty building shares its common use equally" {
  building = tower(2000, [unread("a", 0), unread("b", 0)])
  expect divide(Building { ..building, common: :metered(2000) }).totals() == [100, 100]
}

test "no odd coin falls on the lighter of two equal households" {
  tariff = Tariff { ..three_tiers(), standing_charge: 1 }
  for households in [[metered("a", 1), metered("b", 0)], [metered("b", 0), metered("a", 1)]] {
    statement = divide(Building { ..tower(21, households), tariff, common: :metered(10) })
    for share in statement.shares {
      expect share.total == if share.name == "a" { 3 } else { 0 }
    }
  }
}

test "a household that's listed twice is refused" {
  expect divide(tower(9, [unread("1a"), unread("1A ")])) fails Refusal.repeated_name("1A ")
  expect divide(tower(9, [unread("É"), unread("é")])) fails Refusal.repeated_name("é")
  expect divide(tower(9, [unread("e"), unread("é"), unread("1 a"), unread("1a")])) succeeds
}

test "the largest bill is divided, and one coin more is refused" {
  most = Int.max_value()
  tariff = Tariff { tiers: [Tier { above_liters: 0, price: Price(1000) }] }
  building = Building { ..tower(most, [metered("a", most - 2), metered("b", 2)]), tariff }
  expect divide(building).totals() == [most - 2, 2]
  expect divide(Building {
    ..building,
    tariff: Tariff { ..tariff, standing_charge: 1 },
  }) fails Refusal.bill_too_large
}

test "a leak can take nearly all of the largest bill" {
  most = Int.max_value()
  tariff = Tariff { tiers: [Tier { above_liters: 0, price: Price(1000) }] }
  building = Building { ..tower(most, [metered("a", 3), metered("b", 2)]), tariff }
  expect divide(building).shares.map(share => share.charges.leak) == [most / 2 - 2, most / 2 - 2]
}

// Nearly every generated building has a mistake, so each one that's named is taken out in turn.
test "any building is divided, without a panic, once its mistakes are mended" (drawn: Building) {
  var building = copy drawn
  loop {
    statement = divide(building) catch refusal {
      before = copy building
      mend(edit building, refusal)
      expect building != before
      continue
    }

    expect statement.totals().sum() == statement.bill
    return
  }
}

fn mend(edit building: Building, refusal: Refusal) {
  match refusal {
    :repeated_name(_) => for at, edit household in building.households { household.name = "{at}" }
    :pump_serves_nobody(at) => _ = building.pumps.remove(at)
    :meter_ran_backward(name) => for edit household in building.households {
      if household.name == name { swap(edit household.opening, edit household.closing) }
    }
    :estimate_too_large(name) => for edit household in building.households {
      if household.name == name { household.residents /= 2 }
    }
    :meters_exceed_main(_, _) => {
      building.common = :metered(0)
      if edit building.households.first_where(household => household.opening != household.closing)
          is some(household) {
        household.closing = household.opening
      }
    }
    :bill_too_large => {
      building.main_liters /= 2
      building.tariff.standing_charge /= 2
      for edit pump in building.pumps { pump.cost /= 2 }
    }
  }
}

test "each pump is paid for by the floors that it serves, by their use" {
  building = tower(6000, [
    metered("ground", 2000, floor: 0),
    metered("middle", 3000, floor: 5),
    metered("top", 1000, floor: 9),
  ])

  statement = divide(Building { ..building, pumps: [pump(5, 9, 400), pump(6, 12, 70)] })
  expect statement.shares.map(share => share.charges.pumping) == [0, 300, 170]
  expect (statement.bill, statement.totals()) == (1070, [200, 600, 270])
}

test "floors that used no water share their pump equally" {
  building = tower(10, [metered("a", 10), metered("b", 0, floor: 2), metered("c", 0, floor: 3)])
  expect divide(Building { ..building, pumps: [pump(2, 3, 9)] }).totals() == [1, 4, 5]
}

test "a pump that serves nobody is refused" {
  building = Building { ..tower(10, [metered("a", 10)]), pumps: [pump(1, 1, 9), pump(2, 3, 9)] }
  expect divide(building) fails Refusal.pump_serves_nobody(1)
}

fn pump(lowest_floor: Int, highest_floor: Int, cost: Coins) -> Pump {
  Pump { lowest_floor, highest_floor, cost }
}
