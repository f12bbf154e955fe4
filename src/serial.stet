// Serial cost sharing (Moulin and Shenker, 1992), in whole coins.
//
// The lightest user's volume is a layer that everybody reached, so everybody shares its cost. The
// next layer goes up to the second lightest user's volume, and is shared by the others, and so on.
import ./tariff { Tariff, cost_of, more_water_never_costs_less }
import ./units { Coins, Liters }

// What the building would have used if nobody had used more than the household at `rank`.
pub spec fn volume_at(base: Int, volumes: [Liters], rank: Int) -> Int {
  require 0 <= rank < volumes.size

  base + volumes[..rank].sum() + volumes[rank] * (volumes.size - rank)
}

// What the `count` lightest users pay together.
pub spec fn paid_by(tariff: Tariff, base: Int, volumes: [Liters], count: Int) -> Int {
  if count <= 0 or count > volumes.size { return 0 }
  rank = count - 1
  lighter = paid_by(tariff, base, volumes, rank)
  unpaid = cost_of(tariff, volume_at(base, volumes, rank)) - cost_of(tariff, base) - lighter
  lighter + unpaid / (volumes.size - rank)
}

pub spec fn charge_at(tariff: Tariff, base: Int, volumes: [Liters], rank: Int) -> Int {
  paid_by(tariff, base, volumes, rank + 1) - paid_by(tariff, base, volumes, rank)
}

// What the lightest users pay depends on how many others there are, but not on what those used.
pub proof fn heavier_users_are_ignored(
  tariff: Tariff,
  base: Int,
  a: [Liters],
  b: [Liters],
  count: Int,
) {
  require a.size == b.size, 0 <= count <= a.size, every rank in 0..count { a[rank] == b[rank] }
  claim paid_by(tariff, base, a, count) == paid_by(tariff, base, b, count)

  if count > 0 { heavier_users_are_ignored(tariff, base, a, b, count - 1) }
}

// Returns a charge for each of `volumes`, which come lightest first. The first `base` liters of the
// tariff are paid for in some other way. The whole volume has to fit in Liters, and its cost in
// Coins.
pub fn charges(tariff: Tariff, base: Liters, volumes: [Liters]) -> List<Coins> {
  require volumes.is_sorted()
  claim result.size == volumes.size
  claim result.sum() == cost_of(tariff, base + volumes.sum()) - cost_of(tariff, base)
  claim every j in 0..result.size {
    every i in 0..j { result[i] <= result[j] }
  }

  claim every rank in 0..result.size { result[rank] == charge_at(tariff, base, volumes, rank) }

  // If the heavier users had used and paid only as much as this one, the charges wouldn't come to
  // more than the cost of that smaller volume.
  claim every rank in 0..result.size {
    result[..rank].sum() + result[rank] * (result.size - rank)
      <= cost_of(tariff, volume_at(base, volumes, rank)) - cost_of(tariff, base)
  }

  var amounts = List<Coins>(), used = base, paid = tariff.cost(base)
  for rank, volume in volumes {
    invariant amounts.size == rank and used == base + volumes[..rank].sum()
    invariant paid == cost_of(tariff, base) + amounts.sum()
    invariant amounts.sum() == paid_by(tariff, base, volumes, rank)
    invariant if rank > 0 {
      paid + amounts[rank - 1] * (volumes.size - rank)
        <= cost_of(tariff, used + volumes[rank - 1] * (volumes.size - rank))
    }

    invariant if rank == volumes.size { paid == cost_of(tariff, used) }
    invariant every j in 0..rank {
      every i in 0..j { amounts[i] <= amounts[j] }
    }

    invariant every i in 0..rank { amounts[i] == charge_at(tariff, base, volumes, i) }

    invariant every i in 0..rank {
      amounts[..i].sum() + amounts[i] * (volumes.size - i)
        <= cost_of(tariff, volume_at(base, volumes, i)) - cost_of(tariff, base)
    }

    sharers = volumes.size - rank
    prove if rank > 0 {
      cost_of(tariff, used + volumes[rank - 1] * sharers)
        <= cost_of(tariff, used + volume * sharers)
    } by {
      more_water_never_costs_less(
        tariff,
        used + volumes[rank - 1] * sharers,
        used + volume * sharers,
      )
    }

    // Rounding down passes the odd coins on to heavier users. Rounding all the charges together, as
    // by largest remainder, would let a heavier user move a coin onto a lighter one's charge.
    charge = (tariff.cost(used + volume * sharers) - paid) / sharers
    prove if rank > 0 { amounts[rank - 1] <= charge }
    amounts.push(Int(charge))
    paid += charge
    used += volume
  }

  amounts
}
