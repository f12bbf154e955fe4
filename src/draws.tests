// Draws whole buildings from a seed, for the tests that compare them with a plain model. Most
// numbers are small, so that ties, odd coins and cut estimates are common.
import random { Rng }
import time
import ./building { Building, CommonUse, History, Household, Pump }
import ./period { Period }
import ./tariff { Price, Tariff, Tier }

// Returns a building that has no mistake in it.
pub fn sound_building(seed: u64) -> Building {
  var rng = random.new(seed)

  // The largest scale makes products of liters and coins that don't fit in an Int.
  scale = [3, 40, 20_000, 1_000_000_000_000][rng.below(4)]
  var households = List<Household>()
  for at in 0..=rng.below(8) { households.push(household(edit rng, "flat {at}", scale)) }

  var pumps = List<Pump>()
  for _ in 0..rng.below(4) {
    floor = households[rng.below(households.size)].floor
    pumps.push(Pump {
      lowest_floor: floor - rng.below(3),
      highest_floor: floor + rng.below(3),
      cost: rng.below(scale * 3),
    })
  }

  common = rng.below(scale)
  is_common_metered = rng.below(2) == 0
  metered = households.sum(household => metered_liters(household) else 0)
    + if is_common_metered { common } else { 0 }
  Building {
    period: period(edit rng),
    tariff: tariff(edit rng, scale),
    main_liters: metered + if rng.below(8) == 0 { 0 } else { rng.below(scale * 4) },
    common: if is_common_metered { CommonUse.metered(common) } else { :estimated(common) },
    households,
    pumps,
    standard_daily_liters: rng.below(scale / 30 + 2),
  }
}

// Returns a building whose meters were all read, and come to as much as the main one or more, but
// within its tolerance. Some count so little that they're trimmed to nothing.
pub fn building_with_excess(seed: u64) -> Building {
  var building = sound_building(seed), rng = random.new(~seed), used = 0
  scale = [12, 200, 20_000, 1_000_000_000_000][rng.below(4)]
  for edit household in building.households {
    liters = rng.below([4, scale, scale][rng.below(3)])
    opening = household.opening else 0
    household.opening = opening
    household.closing = opening + liters
    used += liters
  }

  percent = 1 + rng.below(10)
  metered = used + if building.common is :metered(liters) { liters } else { 0 }
  most = min(metered * percent / (100 + percent), used)
  main_liters = metered - if rng.below(4) == 0 { most } else { rng.below(most + 1) }
  Building { ..building, main_liters, tolerance_percent: percent }
}

// Adds up to three households that lack a reading, anywhere in the list.
pub fn with_unread(take building: Building, seed: u64) -> Building {
  var rng = random.new(seed)
  for number in 0..=rng.below(3) {
    var unread = household(edit rng, "unread {number}", 40)
    if rng.below(2) == 0 { unread.opening = none } else { unread.closing = none }
    building.households.insert(rng.below(building.households.size + 1), unread)
  }

  building
}

pub fn metered_liters(household: Household) -> Int? {
  (try household.closing) - (try household.opening)
}

fn household(edit rng: Rng, name: Str, scale: Int) -> Household {
  var drawn = Household { name, floor: rng.below(5) - 1, residents: u32(rng.below(4)) }
  opening = rng.below(scale)
  if rng.below(5) > 0 { drawn.opening = opening }
  if rng.below(5) > 0 { drawn.closing = opening + rng.below(scale) }
  for _ in 0..rng.below(3) { drawn.vacant.push(period(edit rng)) }
  if rng.below(2) == 0 {
    drawn.history = History { liters: rng.below(scale), person_days: 1 + rng.below(40) }
  }

  drawn
}

// These reach across a leap day.
fn period(edit rng: Rng) -> Period {
  first =
    time.Date { year: 2028, month: 2, day: 1 }.plus_days(rng.below(40)) else panic("it's near")
  Period { first, last: first.plus_days(rng.below(30)) else panic("it's near") }
}

// Each tier costs up to three coins a liter more than the one before.
fn tariff(edit rng: Rng, scale: Int) -> Tariff {
  var tiers = List<Tier>(), above_liters = 0, units = 0
  for _ in 0..=rng.below(4) {
    units += if rng.below(2) == 0 { rng.below(30_000_000) } else { rng.below(6) * 5_000_000 }
    tiers.push(Tier { above_liters, price: Price.units(units) })
    above_liters += 1 + rng.below(scale * 2)
  }

  Tariff { tiers, standing_charge: rng.below(scale * 3) }
}

// Returns up to eight bills in a row, whose households come in any order. Many readings are
// missing, and now and then a meter is replaced, runs backward or counts more than the main one.
pub fn run_of_bills(seed: u64) -> List<Building> {
  var rng = random.new(seed)
  scale = [3, 40, 20_000, 1_000_000_000_000][rng.below(4)]
  var dials = List.filled(1 + rng.below(5), scale), bills = List<Building>()
  var first = time.Date { year: 2028, month: 2, day: 1 }
  for at in 0..=rng.below(8) {
    var households = List<Household>(), main_liters = 0
    for number, edit dial in dials {
      name = ["flat {number}", " FLAT\u{200b} {number}"][rng.below(2)]
      var drawn = Household { ..household(edit rng, name, scale), opening: none, closing: none }
      if (at == 0) == (rng.below(8) > 0) {
        dial = scale + rng.below(scale)
        drawn.opening = dial
      }

      used = rng.below(scale)
      dial += used
      if rng.below(2) == 0 {
        drawn.closing = if rng.below(60) == 0 { scale } else { dial }
      }

      main_liters += if drawn.closing is none and rng.below(3) == 0 { 0 } else { used }
      households.push(drawn)
    }

    rng.shuffle(edit households)
    common = rng.below(scale)
    floor = households[0].floor
    last = first.plus_days(rng.below(12)) else panic("it's near")
    bills.push(Building {
      period: Period { first, last },
      tariff: tariff(edit rng, scale),
      main_liters: main_liters + common + rng.below(2) * rng.below(scale),
      common: if rng.below(2) == 0 { CommonUse.metered(common) } else { :estimated(common) },
      households,
      pumps: [Pump { lowest_floor: floor, highest_floor: floor + 1, cost: rng.below(scale * 3) }],
      standard_daily_liters: rng.below(scale / 10 + 2),
    })

    first = last.plus_days(1) else panic("it's near")
  }

  bills
}

// The same bills, each with a tolerance, and with a main meter that often counts too little.
pub fn run_with_tolerances(seed: u64) -> List<Building> {
  var bills = run_of_bills(seed), rng = random.new(~seed)
  for edit bill in bills {
    bill.tolerance_percent = rng.below(11)
    bill.main_liters -= bill.main_liters * rng.below(bill.tolerance_percent + 2) / 100
    if rng.below(4) > 0 and bill.common is :estimated(liters) { bill.common = :metered(liters) }
  }

  bills
}

// Runs `check`, which returns the cases that it came across, on each of the first `seeds` seeds.
// Each of `wanted` has to come up at least ten times, and no other case at all.
pub fn expect_to_reach<Case: Key + Copy>(wanted: [Case], seeds: Int, check: fn(u64) -> List<Case>) {
  var reached = List<Case>()
  for seed in 0..seeds { reached.append(check(u64(seed))) }

  too_rare = wanted.filter(case => reached.count(each => each == case) < 10)
  unexpected = Set.of(reached).keys().filter(case => not wanted.has(case))
  expect too_rare == []
  expect unexpected == []
}
