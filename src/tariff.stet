// What the utility charges for the whole building's water.

pub module

import ./units { Coins, Liters }

// Coins for a cubic meter, which is 1,000 liters. Utilities often quote fractions of a coin.
pub type Price = Decimal(4) where it >= 0

// Liters times a Price's units counts in these parts of a coin.
const parts_per_coin = 1000 * 10_000

// The price of each liter beyond `above_liters`, until the next tier starts.
pub data Tier { above_liters: Liters, price: Price }

pub data Tariff { tiers: List<Tier>, standing_charge: Coins = 0 }
  where tiers.size > 0 and tiers[0].above_liters == 0, "the first tier must start at 0 liters",
    is_rising(tiers), "each tier must start above the one before, and cost no less"

fn is_rising(tiers: [Tier]) -> Bool {
  every at in 1..tiers.size {
    tiers[at - 1].above_liters < tiers[at].above_liters and tiers[at - 1].price <= tiers[at].price
  }
}

// The cost of `liters` in the first `count` tiers, in parts of a coin.
spec fn parts_in_tiers(tiers: [Tier], count: Int, liters: Int) -> Int {
  claim result >= 0

  if count <= 0 or count > tiers.size { return 0 }
  tier = tiers[count - 1]
  top = if count < tiers.size { min(liters, tiers[count].above_liters) } else { liters }
  parts_in_tiers(tiers, count - 1, liters) + max(top - tier.above_liters, 0) * tier.price.units
}

// Each tier's price for the liters that fall in it, rounded once to the nearest coin.
pub spec fn cost_of(tariff: Tariff, liters: Int) -> Int {
  opaque

  claim result >= 0

  (parts_in_tiers(tariff.tiers, tariff.tiers.size, liters) + 5_000_000) / 10_000_000
}

// Returns the coins that this much water costs, without the standing charge. Half a coin rounds up.
// The result may be too large for Coins.
pub fn Tariff.cost(self, liters: Liters) -> i128 {
  claim never panics
  claim result == cost_of(self, liters)
  claim result <= 1 << 103

  (@parts(liters) + parts_per_coin / 2) / parts_per_coin
}

// The whole coins in the exact price of `extra` liters that come on top of `liters`.
pub spec fn least_cost_of(tariff: Tariff, liters: Int, extra: Int) -> Int {
  opaque

  count = tariff.tiers.size
  (
    parts_in_tiers(tariff.tiers, count, liters + extra)
      - parts_in_tiers(tariff.tiers, count, liters)
  ) / 10_000_000
}

// Returns coins that `extra` liters are sure to add to the cost of `liters`, or of any larger
// volume. A difference of two rounded costs wouldn't do, since it can fall by a coin as the volume
// grows.
pub fn Tariff.least_cost(self, liters: Liters, extra: Liters) -> i128 {
  require extra <= Int.max_value() - liters
  claim never panics
  claim result == least_cost_of(self, liters, extra)

  (@parts(liters + extra) - @parts(liters)) / parts_per_coin
}

fn Tariff.parts(self, liters: Liters) -> i128 {
  claim never panics
  claim result == parts_in_tiers(@tiers, @tiers.size, liters)
  claim result <= liters * Int.max_value()

  var parts: i128 = 0
  for at, tier in @tiers {
    invariant parts == parts_in_tiers(@tiers, at, liters)
    invariant parts
      <= (if at < @tiers.size { min(liters, @tiers[at].above_liters) } else { liters })
        * Int.max_value()

    top = if @tiers.get(at + 1) is some(next) { min(liters, next.above_liters) } else { liters }
    if top > tier.above_liters { parts += i128(top - tier.above_liters) * tier.price.units }
  }

  parts
}

pub proof fn more_water_never_costs_less(tariff: Tariff, less: Int, more: Int) {
  require less <= more
  claim cost_of(tariff, less) <= cost_of(tariff, more)
}

pub proof fn no_water_costs_nothing(tariff: Tariff) { claim cost_of(tariff, 0) == 0 }

// Since prices only rise, extra water costs no less on top of a larger volume.
pub proof fn extra_water_never_gets_cheaper(tariff: Tariff, less: Int, more: Int, extra: Int) {
  require less <= more, extra >= 0
  claim 0 <= least_cost_of(tariff, less, extra) <= least_cost_of(tariff, more, extra)
  claim least_cost_of(tariff, more, extra) <= cost_of(tariff, more + extra) - cost_of(tariff, more)

  open_tiers_get_dearer(tariff.tiers, tariff.tiers.size, less, more, extra)
}

// The parts of a coin that `liters` would cost if the tariff had only its first `count` tiers.
spec fn parts_in_open_tiers(tiers: [Tier], count: Int, liters: Int) -> Int {
  require 0 < count <= tiers.size

  last = tiers[count - 1]
  parts_in_tiers(tiers, count - 1, liters) + max(liters - last.above_liters, 0) * last.price.units
}

proof fn open_tiers_get_dearer(tiers: [Tier], count: Int, less: Int, more: Int, extra: Int) {
  require 0 < count <= tiers.size, less <= more, extra >= 0
  require every at in 1..tiers.size {
    tiers[at - 1].above_liters < tiers[at].above_liters and tiers[at - 1].price <= tiers[at].price
  }

  claim 0
    <= parts_in_open_tiers(tiers, count, less + extra) - parts_in_open_tiers(tiers, count, less)
    <= parts_in_open_tiers(tiers, count, more + extra) - parts_in_open_tiers(tiers, count, more)

  if count > 1 {
    open_tiers_get_dearer(tiers, count - 1, less, more, extra)
    tier_adds_its_rise(tiers, count, less)
    tier_adds_its_rise(tiers, count, less + extra)
    tier_adds_its_rise(tiers, count, more)
    tier_adds_its_rise(tiers, count, more + extra)
  }
}

proof fn tier_adds_its_rise(tiers: [Tier], count: Int, liters: Int) {
  require 1 < count <= tiers.size, tiers[count - 2].above_liters < tiers[count - 1].above_liters

  spec rise = tiers[count - 1].price.units - tiers[count - 2].price.units
  claim parts_in_open_tiers(tiers, count, liters)
    == parts_in_open_tiers(tiers, count - 1, liters)
      + max(liters - tiers[count - 1].above_liters, 0) * rise
}

// The two have the same tiers below `limit` liters. From there up they may differ in any way.
pub spec fn agree_up_to(a: Tariff, b: Tariff, limit: Int) -> Bool {
  (every at, tier in a.tiers { tier.above_liters >= limit or b.tiers.get(at) == tier })
    and every at, tier in b.tiers { tier.above_liters >= limit or a.tiers.get(at) == tier }
}

pub proof fn higher_tiers_are_ignored(a: Tariff, b: Tariff, limit: Int, liters: Int, extra: Int) {
  require agree_up_to(a, b, limit), extra >= 0, liters + extra <= limit
  claim cost_of(a, liters) == cost_of(b, liters)
  claim cost_of(a, liters + extra) == cost_of(b, liters + extra)
  claim least_cost_of(a, liters, extra) == least_cost_of(b, liters, extra)

  spec count = max(a.tiers.size, b.tiers.size)
  first_tiers_agree(a, b, limit, count, liters)
}

proof fn first_tiers_agree(a: Tariff, b: Tariff, limit: Int, count: Int, liters: Int) {
  require agree_up_to(a, b, limit), liters <= limit, count >= 0
  claim parts_in_tiers(a.tiers, min(count, a.tiers.size), liters)
    == parts_in_tiers(b.tiers, min(count, b.tiers.size), liters)

  if count > 0 { first_tiers_agree(a, b, limit, count - 1, liters) }
}
