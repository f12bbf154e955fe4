// Tries the spec's promises on whole generated buildings. The numbers are small, so that ties, odd
// coins and cut estimates are common.
import ./billing { Share, Statement, divide }
import ./building { Building, CommonUse, History, Household, Pump }
import ./draws { building_with_excess, metered_liters, sound_building, with_unread }
import ./samples { TierStep, june, metered, rising_tariff, three_tiers, tower }
import ./tariff { Price, Tariff, Tier }

type Few = Int where 0 <= it <= 2
type Meter = read(u8) | lost(history: u8?)
data Flat { meter: Meter, floor: Few, residents: Few, was_away: Bool }

// The buildings of draws.tests come from a seed, and can have 10^12 liters. A Draw's volumes are
// bytes, so that the exact shares below can price each liter in turn, and a Draw that fails is
// shrunk to a small building, which a seed can't be.
data Draw {
  first_price: u32,
  steps: List<TierStep>,
  standing_charge: u8,
  first: Flat,
  others: List<Flat>,
  common: u8,
  is_common_metered: Bool,
  unexplained: u8,
  pumps: List<(Few, u8)>,
}

fn Flat.household(self, name: Str) -> Household {
  var household = Household { name, floor: @floor, residents: u32(@residents) }
  if @was_away { household.vacant = [june(1, 10)] }
  match @meter {
    :read(liters) => household = Household { ..household, opening: 7, closing: 7 + Int(liters) }
    :lost(some(liters)) => household.history = History { liters, person_days: 40 }
    :lost(none) => {}
  }

  household
}

fn Draw.building(self) -> Building {
  var flats: List<Flat> = [@first]
  flats.extend(@others)
  metered = flats.sum(flat => if flat.meter is :read(liters) { Int(liters) } else { 0 })
  Building {
    period: june(1, 30),
    tariff: Tariff { ..rising_tariff(@first_price, @steps), standing_charge: @standing_charge },
    main_liters: metered + @common + @unexplained,
    common: if @is_common_metered { CommonUse.metered(@common) } else { :estimated(@common) },
    households: List.filled_by(flats.size, at => flats[at].household("flat {at}")),
    pumps: @pumps.map(((reach, cost)) => {
      Pump { lowest_floor: @first.floor, highest_floor: @first.floor + reach, cost }
    }),
    standard_daily_liters: 1,
  }
}

// The same building, after one household has run `extra` more liters through its meter and the
// main.
fn with_more_use(building: Building, at: Size, extra: u8) -> Building? {
  var changed = copy building
  changed.households[at].closing = (try building.households[at].closing) + extra
  changed.main_liters += extra
  changed
}

test "the shares add up to the bill, and the water to the main meter" (draw: Draw) {
  building = draw.building()
  statement = divide(building)
  pumps = draw.pumps.sum(((_, cost)) => Int(cost))
  expect statement.bill == building.tariff.cost(building.main_liters) + draw.standing_charge + pumps
  expect statement.shares.sum(share => share.total) == statement.bill
  expect statement.shares.sum(share => share.usage.liters)
      + statement.common_liters
      + statement.leaked_liters
    == building.main_liters
}

// They may be on different floors, which the proof doesn't cover.
fn are_alike(a: Share, b: Share, pumps: [Pump]) -> Bool {
  a.usage.person_days == b.usage.person_days
    and pumps.all(pump => pump.serves(a.usage.floor) == pump.serves(b.usage.floor))
}

test "among otherwise equal households, using less never costs more" (draw: Draw) {
  building = draw.building()
  shares = divide(building).shares
  for a in shares {
    for b in shares {
      if a.usage.liters >= b.usage.liters { continue }
      if are_alike(a, b, building.pumps) { expect a.total <= b.total }
    }
  }
}

test "taking more leaves lighter users' Water and Leaks alone, and never lowers one's own" (
  draw: Draw,
  pick: u8,
  extra: u8,
) {
  building = draw.building()
  heavy = Int(pick) % building.households.size
  changed = with_more_use(building, heavy, extra) else return
  before = divide(building).shares
  after = divide(changed).shares
  expect after[heavy].charges.consumption >= before[heavy].charges.consumption
  for at, share in before {
    if share.usage.liters >= before[heavy].usage.liters { continue }
    expect after[at].charges
      == billing.Charges { ..share.charges, pumping: after[at].charges.pumping }
  }
}

test "unless estimates were cut, more water on the main meter alone changes only Leaks" (
  draw: Draw,
  extra: u8,
) {
  building = draw.building()
  before = divide(building)
  if before.estimates_were_cut { return }
  after = divide(Building { ..building, main_liters: building.main_liters + extra }).shares
  for at, share in before.shares {
    expect after[at].charges == billing.Charges { ..share.charges, leak: after[at].charges.leak }
  }
}

// The same building with no leak, and with every estimate as a reading, so that none is cut.
fn repaired(building: Building, statement: Statement) -> Building {
  var changed = copy building
  changed.main_liters -= statement.leaked_liters
  changed.common = :metered(statement.common_liters)
  for at, share in statement.shares {
    changed.households[at].opening = 0
    changed.households[at].closing = share.usage.liters
  }

  changed
}

test "a repair would save just what Leaks shows, and change no other item" (draw: Draw) {
  building = draw.building()
  leaking = divide(building)
  dry = divide(repaired(building, leaking))
  expect leaking.shares.sum(share => share.charges.leak) == leaking.bill - dry.bill
  for at, share in leaking.shares {
    expect dry.shares[at].charges == billing.Charges { ..share.charges, leak: 0 }
  }
}

// A household's share of its own layers, if they start above `base` liters. It isn't rounded.
fn layers_above(base: Int, liters: Int, tariff: Tariff, shares: [Share]) -> F64 {
  var amount = 0.0, top = base
  for level in 1..=liters {
    sharers = shares.count(share => share.usage.liters >= level)
    amount += price_between(top, top + sharers, tariff) / F64(sharers)
    top += sharers
  }

  amount
}

// The coins for the liters from `low` up to `high`, priced one at a time and not rounded.
fn price_between(low: Int, high: Int, tariff: Tariff) -> F64 {
  var parts = 0
  for liter in low..high {
    tier = tariff.tiers.last_where(tier => tier.above_liters <= liter) else panic("one starts at 0")
    parts += tier.price.units
  }

  F64(parts) / 10_000_000.0
}

// Each share's `charge` is what `exact` gives for its liters, but for rounding. Each rounding
// passes on less than a coin, which the heavier users share. The cost that's being divided is
// itself within a coin.
fn expect_within_rounding(shares: [Share], charge: fn(Share) -> Int, exact: fn(Int) -> F64) {
  var passed_on = 0.0
  for rank, share in shares.sorted_by(share => (share.usage.liters, share.usage.position)) {
    if rank > 0 { passed_on += 1.0 / F64(shares.size - rank) }
    amount = exact(share.usage.liters)
    expect amount - 1.001 < F64(charge(share)) < amount + passed_on + 1.001
  }
}

test "Leaks is an equal share of the leaked liters, and what they add to one's own layers" (
  draw: Draw,
) {
  building = draw.building()
  tariff = building.tariff
  statement = divide(building)
  shares = statement.shares
  common = statement.common_liters
  above_leak = common + statement.leaked_liters
  equal_part = price_between(common, above_leak, tariff) / F64(shares.size)
  expect_within_rounding(
    shares,
    share => share.charges.leak,
    liters => {
      equal_part
        + layers_above(above_leak, liters, tariff, shares)
        - layers_above(common, liters, tariff, shares)
    },
  )
}

test "Water is the exact share of one's own layers, but for rounding" (draw: Draw) {
  building = draw.building()
  statement = divide(building)
  shares = statement.shares
  expect_within_rounding(
    shares,
    share => share.charges.consumption,
    liters => {
      layers_above(statement.common_liters, liters, building.tariff, shares)
    },
  )
}

test "nobody pays for the layers above their own use" (draw: Draw) {
  building = draw.building()
  statement = divide(building)
  base = statement.common_liters
  for share in statement.shares {
    liters = share.usage.liters
    capped = statement.shares.sum(other => min(other.usage.liters, liters))
    lighter = statement.shares.filter(other => other.usage.liters < liters)
    left = building.tariff.cost(base + capped)
      - building.tariff.cost(base)
      - lighter.sum(other => other.charges.consumption)
    sharers = statement.shares.size - lighter.size
    expect (share.charges.consumption - 1) * sharers <= left
  }
}

test "without the pumps that don't serve a floor, its households' shares are the same" (seed: u64) {
  building = sound_building(seed)
  for at, share in divide(building).shares {
    floor = building.households[at].floor
    pumps = building.pumps.filter(pump => pump.lowest_floor <= floor <= pump.highest_floor)
    expect divide(Building { ..building, pumps }).shares[at] == share
  }
}

test "a dear tier that only heavier users took the building into changes nothing in a share" (
  seed: u64,
) {
  building = sound_building(seed)
  statement = divide(building)
  for at, share in statement.shares {
    top = statement.common_liters
      + statement.shares.sum(other => min(other.usage.liters, share.usage.liters))
      + statement.leaked_liters
    var tiers = building.tariff.tiers.filter(tier => tier.above_liters < top)
    tiers.push(Tier { above_liters: top, price: Price(99_000) })
    dearer = Building { ..building, tariff: Tariff { ..building.tariff, tiers } }
    expect divide(dearer).shares[at] == share
  }
}

test "of two households that are trimmed to nothing, the lighter doesn't get the odd coin" {
  statement = divide(Building {
    ..tower(1000, [metered("a", 9), metered("b", 2), metered("c", 1050)]),
    tariff: Tariff { ..three_tiers(), standing_charge: 902 },
    tolerance_percent: 10,
  })

  expect statement.shares.map(share => (share.usage.liters, share.total))
    == [(0, 301), (0, 300), (1000, 401)]
}

fn counted_by_meters(building: Building) -> List<Int> {
  building.households.map(household => metered_liters(household) else panic("all were read"))
}

test "in a trimmed bill, a meter that counted less never costs more" (seed: u64) {
  building = building_with_excess(seed)
  counted = counted_by_meters(building)
  shares = divide(building).shares
  for i, a in shares {
    for j, b in shares {
      if counted[i] < counted[j] and are_alike(a, b, building.pumps) { expect a.total <= b.total }
    }
  }
}

test "in a trimmed bill, taking more leaves the Water and Leaks of lighter meters alone" (
  seed: u64,
  extra: u8,
) {
  building = building_with_excess(seed)
  counted = counted_by_meters(building)
  before = divide(building).shares
  for heavy in 0..before.size {
    after = divide(with_more_use(building, heavy, extra) else panic("all were read")).shares
    for at, share in before {
      if counted[at] >= counted[heavy] { continue }
      expect after[at].charges
        == billing.Charges { ..share.charges, pumping: after[at].charges.pumping }
    }
  }
}

test "households that weren't read neither get an excess refused nor change its trimming" (
  seed: u64,
) {
  building = building_with_excess(seed)
  statement = divide(with_unread(building, seed))
  for alone in divide(building).shares {
    share = statement.share_of(alone.name) else panic("it's still listed")
    expect share.usage.liters == alone.usage.liters
  }
}

test "a building that's accepted with no tolerance is divided the same with any" (seed: u64) {
  building = sound_building(seed)
  for tolerance_percent in 0..=10 {
    expect divide(Building { ..building, tolerance_percent }) == divide(building)
  }
}
