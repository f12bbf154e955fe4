// Inputs that the tests of several modules share.
import time
import ./building { Building, Household }
import ./period { Period }
import ./tariff { Price, Tariff, Tier }
import ./units { Liters }

// A cubic meter costs 100 coins for the first ten, 200 for the next ten, and then 500.
pub fn three_tiers() -> Tariff {
  Tariff {
    tiers: [
      Tier { above_liters: 0, price: 100 },
      Tier { above_liters: 10_000, price: 200 },
      Tier { above_liters: 20_000, price: 500 },
    ],
  }
}

// A tier's width in liters, and how much dearer the next one is.
pub data TierStep { width: u8, rise: u32 }

// Makes a valid tariff from any generated values.
pub fn rising_tariff(first_price: u32, steps: [TierStep]) -> Tariff {
  var above_liters = 0, price = Int(first_price)
  var tiers: List<Tier> = [Tier { above_liters, price: Price.units(price * 7) }]
  for step in steps {
    above_liters += Int(step.width) + 1
    price += Int(step.rise) * 1001
    tiers.push(Tier { above_liters, price: Price.units(price * 7) })
  }

  Tariff { tiers }
}

pub fn june(first: Int, last: Int) -> Period {
  Period {
    first: time.Date.of(2026, 6, first) else panic("June has that day"),
    last: time.Date.of(2026, 6, last) else panic("June has that day"),
  }
}

pub fn unread(name: Str, residents: u32 = 1) -> Household {
  Household { name, floor: 1, residents }
}

pub fn metered(name: Str, liters: Liters, residents: u32 = 1, floor: Int = 1) -> Household {
  Household { name, floor, residents, opening: 0, closing: liters }
}

// A building that's billed for June's 30 days, by `three_tiers`.
pub fn tower(main_liters: Liters, take households: List<Household>) -> Building {
  Building { period: june(1, 30), tariff: three_tiers(), main_liters, households }
}

// A household of one, with just the readings that were taken.
pub fn read_at(name: Str, opening: Liters? = none, closing: Liters? = none) -> Household {
  Household { ..unread(name), opening, closing }
}

// The bill at `at` in a list of ten-day bills, which starts on June 1.
pub fn nth_bill(at: Int, main_liters: Liters, take households: List<Household>) -> Building {
  first = time.Date { year: 2026, month: 6, day: 1 }.plus_days(10 * at) else panic("it's near")
  last = first.plus_days(9) else panic("it's near")
  Building { ..tower(main_liters, households), period: Period { first, last } }
}
