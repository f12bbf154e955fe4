// Serial cost sharing (Moulin and Shenker, 1992), in whole coins.
//
// The lightest user's volume is a layer that everybody reached, so everybody shares its cost. The
// next layer goes up to the second lightest user's volume, and is shared by the others, and so on.

pub module

import ./tariff {
  Tariff, agree_up_to, cost_of, extra_water_never_gets_cheaper, higher_tiers_are_ignored,
  least_cost_of, more_water_never_costs_less,
}
import ./units { Coins, Liters }

// What the building would have used if nobody had used more than the household at `rank`.
pub spec fn volume_at(base: Int, volumes: [Liters], rank: Int) -> Int {
  require 0 <= rank < volumes.size

  base + volumes[..rank].sum() + volumes[rank] * (volumes.size - rank)
}

// What the households' water would have cost at each rank's `volume_at`.
pub spec fn water_costs(tariff: Tariff, base: Int, volumes: [Liters]) -> [Int] {
  opaque

  claim result.size == volumes.size

  range_list(0, volumes.size).map(rank => {
    cost_of(tariff, volume_at(base, volumes, rank)) - cost_of(tariff, base)
  })
}

// What `leaked` more liters add to the cost at each rank's `volume_at`. The last is the real
// bill's.
pub spec fn leak_costs(tariff: Tariff, base: Int, leaked: Int, volumes: [Liters]) -> [Int] {
  opaque

  claim result.size == volumes.size

  range_list(0, volumes.size).map(rank => {
    top = volume_at(base, volumes, rank)
    if rank < volumes.size - 1 {
      least_cost_of(tariff, top, leaked)
    } else {
      cost_of(tariff, top + leaked) - cost_of(tariff, top)
    }
  })
}

// What the `count` lightest users pay together, where `costs` has what there would be to pay if
// nobody had used more than each household.
pub spec fn paid_by(costs: [Int], count: Int) -> Int {
  if count <= 0 or count > costs.size { return 0 }
  rank = count - 1
  lighter = paid_by(costs, rank)
  lighter + (costs[rank] - lighter) / (costs.size - rank)
}

pub spec fn charge_at(costs: [Int], rank: Int) -> Int {
  paid_by(costs, rank + 1) - paid_by(costs, rank)
}

// What the lightest users pay depends on how many others there are, but not on what those used.
pub proof fn heavier_users_are_ignored(a: [Int], b: [Int], count: Int) {
  require a.size == b.size, 0 <= count <= a.size, every rank in 0..count { a[rank] == b[rank] }
  claim paid_by(a, count) == paid_by(b, count)

  if count > 0 { heavier_users_are_ignored(a, b, count - 1) }
}

pub proof fn lighter_tops_stay(base: Int, a: [Liters], b: [Liters], count: Int) {
  require a.size == b.size, 0 <= count <= a.size, every rank in 0..count { a[rank] == b[rank] }
  claim every rank in 0..count { volume_at(base, a, rank) == volume_at(base, b, rank) }
}

// A household's charges don't depend on the tiers above its own `volume_at`, and the leak on top.
pub proof fn unreached_tiers_are_ignored(
  a: Tariff,
  b: Tariff,
  base: Int,
  leaked: Int,
  volumes: [Liters],
  rank: Int,
) {
  require 0 <= rank < volumes.size, leaked >= 0
  require every j in 0..volumes.size {
    every i in 0..j { volumes[i] <= volumes[j] }
  }

  require agree_up_to(a, b, volume_at(base, volumes, rank) + leaked)
  claim cost_of(a, base) == cost_of(b, base)
  claim charge_at(water_costs(a, base, volumes), rank)
    == charge_at(water_costs(b, base, volumes), rank)
  claim charge_at(leak_costs(a, base, leaked, volumes), rank)
    == charge_at(leak_costs(b, base, leaked, volumes), rank)

  spec limit = volume_at(base, volumes, rank) + leaked
  higher_tiers_are_ignored(a, b, limit, base, 0)
  prove every i in 0..=rank {
    water_costs(a, base, volumes)[i] == water_costs(b, base, volumes)[i]
      and leak_costs(a, base, leaked, volumes)[i] == leak_costs(b, base, leaked, volumes)[i]
  } by {
    tops_rise(base, volumes, i, rank)
    higher_tiers_are_ignored(a, b, limit, volume_at(base, volumes, i), leaked)
  }

  heavier_users_are_ignored(water_costs(a, base, volumes), water_costs(b, base, volumes), rank)
  heavier_users_are_ignored(
    leak_costs(a, base, leaked, volumes),
    leak_costs(b, base, leaked, volumes),
    rank,
  )
}

proof fn tops_rise(base: Int, volumes: [Liters], low: Int, high: Int) {
  require 0 <= low <= high < volumes.size
  require every j in 0..volumes.size {
    every i in 0..j { volumes[i] <= volumes[j] }
  }

  claim base <= volume_at(base, volumes, low) <= volume_at(base, volumes, high)

  if low < high { tops_rise(base, volumes, low, high - 1) }
}

// Returns a charge for each of `volumes`, which come lightest first. The first `base` liters of the
// tariff are paid for in some other way. The whole volume has to fit in Liters, and its cost in
// Coins.
pub fn charges(tariff: Tariff, base: Liters, volumes: [Liters]) -> List<Coins> {
  require volumes.is_sorted()
  require volumes.sum(volume => i128(volume)) <= Int.max_value() - base
  require tariff.cost(base + volumes.sum()) <= Int.max_value()
  claim never panics
  claim result.size == volumes.size
  claim result.sum() == cost_of(tariff, base + volumes.sum()) - cost_of(tariff, base)
  claim every j in 0..result.size {
    every i in 0..j { result[i] <= result[j] }
  }

  claim every rank in 0..result.size {
    result[rank] == charge_at(water_costs(tariff, base, volumes), rank)
  }

  // If the heavier users had used and paid only as much as this one, the charges wouldn't come to
  // more than the cost of that smaller volume.
  claim every rank in 0..result.size {
    result[..rank].sum() + result[rank] * (result.size - rank)
      <= cost_of(tariff, volume_at(base, volumes, rank)) - cost_of(tariff, base)
  }

  base_cost = tariff.cost(base)
  tops = layer_tops(base, volumes)
  prove every top in tops { base_cost <= cost_of(tariff, top) <= Int.max_value() } by {
    more_water_never_costs_less(tariff, base, top)
    more_water_never_costs_less(tariff, top, base + volumes.sum())
  }

  costs = tops.map(top => Coins(Int(tariff.cost(top) - base_cost)))
  prove every rank in 1..costs.size { costs[rank - 1] <= costs[rank] } by {
    // This is why the costs rise.
    more_water_never_costs_less(tariff, tops[rank - 1], tops[rank])
  }

  prove costs == water_costs(tariff, base, volumes)
  share_layers(costs)
}

// Divides what `leaked` more liters add to the cost of `base` and `volumes`, by the same layers as
// `charges`. That comes to an equal share of the leaked liters, priced directly above `base`, plus
// how much more a household's own layers cost above them. Rounding the two as one keeps a charge
// from going below zero.
pub fn leak_charges(
  tariff: Tariff,
  base: Liters,
  leaked: Liters,
  volumes: [Liters],
) -> List<Coins> {
  require volumes.is_sorted(), volumes.size > 0
  require volumes.sum(volume => i128(volume)) <= Int.max_value() - base - leaked
  require tariff.cost(base + volumes.sum() + leaked) <= Int.max_value()
  claim never panics
  claim result.size == volumes.size
  claim result.sum()
    == cost_of(tariff, base + volumes.sum() + leaked) - cost_of(tariff, base + volumes.sum())
  claim every j in 0..result.size {
    every i in 0..j { result[i] <= result[j] }
  }

  claim every rank in 0..result.size {
    result[rank] == charge_at(leak_costs(tariff, base, leaked, volumes), rank)
  }

  // Nobody pays for the tiers that the leak only reached because of heavier users.
  claim every rank in 0..result.size {
    result[..rank].sum() + result[rank] * (result.size - rank)
      <= cost_of(tariff, volume_at(base, volumes, rank) + leaked)
        - cost_of(tariff, volume_at(base, volumes, rank))
  }

  // The heaviest user settles the bill, whichever way it was rounded. The others pay only toward
  // coins that the leak is sure to add, however much that user took.
  tops = layer_tops(base, volumes)
  prove every top in tops {
    0
      <= least_cost_of(tariff, top, leaked)
      <= cost_of(tariff, top + leaked) - cost_of(tariff, top)
      <= Int.max_value()
  } by {
    extra_water_never_gets_cheaper(tariff, top, top, leaked)
    more_water_never_costs_less(tariff, top + leaked, base + volumes.sum() + leaked)
  }

  costs = List.filled_by(tops.size, rank => {
    top = tops[rank]
    cost = if rank < tops.size - 1 {
      tariff.least_cost(top, leaked)
    } else {
      tariff.cost(top + leaked) - tariff.cost(top)
    }

    Coins(Int(cost))
  })

  prove every rank in 1..costs.size { costs[rank - 1] <= costs[rank] } by {
    extra_water_never_gets_cheaper(tariff, tops[rank - 1], tops[rank], leaked)
  }

  prove costs == leak_costs(tariff, base, leaked, volumes)
  share_layers(costs)
}

// Returns the building's volume at the top of each household's last layer.
fn layer_tops(base: Liters, volumes: [Liters]) -> List<Liters> {
  proved require volumes.is_sorted(), base + volumes.sum() <= Int.max_value()
  claim never panics
  claim every top in result { base <= top <= base + volumes.sum() }
  claim result.size == volumes.size
  claim every rank, top in result { top == volume_at(base, volumes, rank) }
  claim every rank in 1..result.size { result[rank - 1] <= result[rank] }

  var tops = List<Liters>(), used = base
  for rank, volume in volumes {
    invariant tops.size == rank and used == base + volumes[..rank].sum()

    // This is what the loop is for: each top so far is the one that the spec gives.
    invariant every i, top in tops { top == volume_at(base, volumes, i) }
    invariant if rank > 0 {
      tops[rank - 1] == used + volumes[rank - 1] * (volumes.size - rank)
    }

    invariant every i in 1..rank { tops[i - 1] <= tops[i] }

    // Everyone from here on used at least `volume`, so the top is within the whole volume.
    proof sum_bounds(volumes[rank..], each => each, volume, Int.max_value())
    tops.push(used + volume * (volumes.size - rank))
    used += volume
  }

  tops
}

// Divides the last of `costs`. Each is what there would be to pay if nobody had used more than the
// household at that rank.
fn share_layers(costs: [Coins]) -> List<Coins> {
  proved require every rank in 1..costs.size { costs[rank - 1] <= costs[rank] }
  claim never panics
  claim result.size == costs.size and result.sum() == (costs.last() else 0)
  claim every j in 0..result.size {
    every i in 0..j { result[i] <= result[j] }
  }

  claim every rank in 0..result.size { result[rank] == charge_at(costs, rank) }
  claim every rank in 0..result.size {
    result[..rank].sum() + result[rank] * (result.size - rank) <= costs[rank]
  }

  var amounts = List<Coins>(), paid = 0
  for rank, cost in costs {
    invariant amounts.size == rank and paid == amounts.sum() and paid == paid_by(costs, rank)

    // There's enough left for everyone else to pay the last charge, so the charges never fall.
    invariant if rank > 0 {
      paid + amounts[rank - 1] * (costs.size - rank) <= costs[rank - 1]
    }

    invariant every i in 0..rank {
      amounts[..i].sum() + amounts[i] * (costs.size - i) <= costs[i]
    }

    // Rounding down passes the odd coins on to heavier users. Rounding all the charges together, as
    // by largest remainder, would let a heavier user move a coin onto a lighter one's charge.
    charge = (cost - paid) / (costs.size - rank)
    prove if rank > 0 { amounts[rank - 1] <= charge }
    amounts.push(charge)
    paid += charge
  }

  amounts
}
