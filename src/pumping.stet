// Divides the cost of each pump among the floors that it serves.

pub module

import ./apportion { Weight }
import ./building { Pump }
import ./metering { Usage }
import ./units { Coins }

// Returns what each of `usages` pays for all the pumps. Every pump has to serve one of them, and
// their total cost has to fit in Coins.
pub fn charges(pumps: [Pump], usages: [Usage]) -> List<Coins> {
  require pumps.all(pump => usages.any(usage => pump.serves(usage.floor)))
  require pumps.sum(pump => i128(pump.cost)) <= Int.max_value()
  claim never panics
  claim result.size == usages.size and result.sum() == pumps.sum(pump => pump.cost)
  claim every at, usage in usages {
    if pumps.all(pump => not pump.serves(usage.floor)) { result[at] == 0 }
  }

  claim every at, amount in result { amount == owed(pumps, usages, at) }
  claim favors_lighter(result, usages)

  var amounts = List.filled(usages.size, Coins(0))
  for done, pump in pumps {
    invariant amounts.size == usages.size and amounts.sum() == pumps[..done].sum(each => each.cost)
    invariant every at, amount in amounts { amount == owed(pumps[..done], usages, at) }

    amounts = added(amounts, shares_of(pump, usages))
  }

  amounts
}

// A household's shares of the pumps that serve its floor. The others don't come into it.
pub spec fn owed(pumps: [Pump], usages: [Usage], at: Int) -> Int {
  require 0 <= at < usages.size

  serving(pumps, usages[at].floor)
    .sum(pump => { apportion.share_at(pump.cost, weights(pump, usages), at) })
}

pub spec fn serving(pumps: [Pump], floor: Int) -> [Pump] {
  pumps.filter(pump => is_served(floor, pump))
}

pub spec fn is_served(floor: Int, pump: Pump) -> Bool {
  pump.lowest_floor <= floor <= pump.highest_floor
}

// A pump is divided by liters among the floors that it serves, or equally if they used no water.
spec fn weights(pump: Pump, usages: [Usage]) -> [Weight] {
  opaque

  was_used = usages.any(usage => is_served(usage.floor, pump) and usage.liters > 0)
  usages.map(usage => {
    Weight(if not is_served(usage.floor, pump) { 0 } else if was_used { usage.liters } else { 1 })
  })
}

// Of two households on a floor, one that comes first and used no more pays no more.
pub spec fn favors_lighter(amounts: [Coins], usages: [Usage]) -> Bool {
  amounts.size == usages.size and every j in 0..usages.size {
    every i in 0..j {
      if usages[i].floor == usages[j].floor and usages[i].liters <= usages[j].liters {
        amounts[i] <= amounts[j]
      }
    }
  }
}

fn shares_of(pump: Pump, usages: [Usage]) -> List<Coins> {
  proved require any usage in usages { is_served(usage.floor, pump) }
  claim never panics
  claim result.size == usages.size and result.sum() == pump.cost
  claim every at, usage in usages {
    if usage.floor < pump.lowest_floor or usage.floor > pump.highest_floor { result[at] == 0 }
  }

  claim every at, share in result {
    share == apportion.share_at(pump.cost, weights(pump, usages), at)
  }

  claim favors_lighter(result, usages)

  by_use = usages.map(usage => Weight(if pump.serves(usage.floor) { usage.liters } else { 0 }))
  equally = usages.map(usage => Weight(if pump.serves(usage.floor) { 1 } else { 0 }))
  prove apportion.weights_or(by_use, equally) == weights(pump, usages)
  apportion.split(pump.cost, apportion.weights_or(by_use, equally))
}

fn added(a: [Coins], b: [Coins]) -> List<Coins> {
  require a.size == b.size
  proved require a.sum() + b.sum() <= Int.max_value()
  claim never panics
  claim result.size == a.size and result.sum() == a.sum() + b.sum()
  claim every at, amount in result { amount == a[at] + b[at] }

  List.filled_by(a.size, at => Coins(a[at] + b[at]))
}
