// What the utility charges for the whole building's water.
import ./units { Coins, Liters }

// Coins for a cubic meter, which is 1,000 liters. Utilities often quote fractions of a coin.
pub type Price = Decimal(4) where it >= 0

// Liters times a Price's units counts in these parts of a coin.
const parts_per_coin = 1000 * 10_000

// The price of each liter beyond `above_liters`, until the next tier starts.
pub data Tier { above_liters: Liters, price: Price }

pub data Tariff { tiers: List<Tier>, standing_charge: Coins = 0 }
  where tiers.size > 0 and tiers[0].above_liters == 0, "the first tier must start at 0 liters",
    is_rising(tiers), "each tier must start above the one before, and cost no less"

fn is_rising(tiers: [Tier]) -> Bool {
  every at in 1..tiers.size {
    tiers[at - 1].above_liters < tiers[at].above_liters and tiers[at - 1].price <= tiers[at].price
  }
}

// The cost of `liters` in the first `count` tiers, in parts of a coin.
spec fn parts_in_tiers(tiers: [Tier], count: Int, liters: Int) -> Int {
  claim result >= 0

  if count <= 0 or count > tiers.size { return 0 }
  tier = tiers[count - 1]
  top = if count < tiers.size { min(liters, tiers[count].above_liters) } else { liters }
  parts_in_tiers(tiers, count - 1, liters) + max(top - tier.above_liters, 0) * tier.price.units
}

// Each tier's price for the liters that fall in it, rounded once to the nearest coin.
pub spec fn cost_of(tariff: Tariff, liters: Int) -> Int {
  opaque

  claim result >= 0

  (parts_in_tiers(tariff.tiers, tariff.tiers.size, liters) + 5_000_000) / 10_000_000
}

// Returns the coins that this much water costs, without the standing charge. Half a coin rounds up.
// The result may be too large for Coins.
pub fn Tariff.cost(self, liters: Liters) -> i128 {
  claim result == cost_of(self, liters)

  var parts: i128 = 0
  for at, tier in @tiers {
    invariant parts == parts_in_tiers(@tiers, at, liters)

    top = if @tiers.get(at + 1) is some(next) { min(liters, next.above_liters) } else { liters }
    if top > tier.above_liters { parts += i128(top - tier.above_liters) * tier.price.units }
  }

  (parts + parts_per_coin / 2) / parts_per_coin
}

pub proof fn more_water_never_costs_less(tariff: Tariff, less: Int, more: Int) {
  require less <= more
  claim cost_of(tariff, less) <= cost_of(tariff, more)
}

pub proof fn no_water_costs_nothing(tariff: Tariff) { claim cost_of(tariff, 0) == 0 }
