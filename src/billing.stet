// The library's entry point: `divide` turns a Building into a Statement.

pub module

part proofs/billing

import json { Json }
import ./apportion { Weight }
import ./building {
  Building, Pump, Refusal, has_distinct_names, is_listed_twice, is_read, reading_of,
}
import ./margin
import ./metering { Balance, Usage }
import ./names
import ./pumping
import ./serial
import ./tariff { Tariff, agree_up_to, cost_of, more_water_never_costs_less }
import ./units { Coins, Liters }

pub data Charges {
  consumption: Coins,  // The households' own water, by serial cost sharing.
  common: Coins,       // By person-days.
  leak: Coins,         // What the leak added to the bill, by the same layers.
  standing: Coins,     // Equally.
  pumping: Coins,      // By liters, among the floors that each pump serves.
}

pub data Share {
  name: Text,
  usage: Usage,
  charges: Charges,
  total: Coins,

  // Only `settling.settle` gives these. Either may be negative.
  settled: Int? = none,  // How much the household's shares of the earlier bills have changed.
  due: Int? = none,      // The total, plus that.
}

pub data Statement {
  bill: Coins,
  common_liters: Liters,
  leaked_liters: Liters,
  estimates_were_cut: Bool,
  excess_liters: Liters? = none,    // What was trimmed off the households' meters, if anything.
  unbilled_liters: Liters? = none,  // Only `settling.settle` gives this.
  shares: List<Share>,              // In the order of the building's households.
}

pub Share is Json
pub Statement is Json

// Finds a household's share by its name, as `names.key` compares them.
pub fn Statement.share_of(self, name: Str) -> read Share? {
  key = names.key(name)
  @shares.first_where(share => names.key(share.name) == key)
}

// Divides the building's bill among its households.
pub fn divide(building: Building) -> Statement fails Refusal {
  claim succeeds == has_no_mistake(building)
  claim never panics
  claim terminates
  claim if fails refusal { is_justified(refusal, building) }
  claim if succeeds { result.bill == bill_of(building) }
  claim if succeeds { result.shares.sum(share => share.total) == result.bill }
  claim if succeeds {
    every share in result.shares { is_sound(share, building) }
  }

  claim if succeeds {
    every a in result.shares {
      every b in result.shares { less_never_costs_more(a, b) }
    }
  }

  claim if succeeds {
    every share in result.shares {
      pays_for_no_higher_layer(
        share, result.shares, building.tariff, result.common_liters, result.leaked_liters,
      )
    }
  }

  // The meters are no further over the main one than the tolerance.
  claim if succeeds { margin.excess_of(building) <= margin.tolerance_of(building) }

  // The leak charges come to what a repair would have saved.
  claim if succeeds {
    result.shares.sum(share => share.charges.leak)
      == cost_of(building.tariff, building.main_liters)
        - cost_of(building.tariff, building.main_liters - result.leaked_liters)
  }

  // The shares are for the liters that `metering.balance` found, in the building's order.
  claim if succeeds {
    metering.balance(building) returns water
      and result.shares.map(share => share.usage) == water.usages
      and result.common_liters == water.common_liters
      and result.leaked_liters == water.leaked_liters
      and result.estimates_were_cut == water.estimates_were_cut
      and (result.excess_liters else 0) == water.excess_liters
      and result.excess_liters != 0
  }

  claim if succeeds and metering.balance(building) returns water {
    is_serial(result.shares, building.tariff, water, lightest_first(water.usages))
  }

  claim if succeeds and metering.balance(building) returns water {
    is_apportioned(result.shares, building, water, lightest_first(water.usages))
  }

  if building.repeated_name() is some(name) { fail Refusal.repeated_name(name) }
  if building.pumps.find_where(pump => not building.has_use_for(pump)) is some(at) {
    fail Refusal.pump_serves_nobody(at)
  }

  bill = amount_of(building)
  if bill > Int.max_value() { fail Refusal.bill_too_large }

  water = metering.balance(building)
  ranked = lightest_first(water.usages)
  shares = share_out(building, water, ranked)
  spec unsorted = shares
  in_order = shares.sorted_by(share => share.usage.position)
  proof order_is_restored(water.usages, unsorted, in_order)
  proof bounds_ignore_order(
    unsorted, in_order, building.tariff, water.common_liters, water.leaked_liters,
  )
  Statement {
    bill: Int(bill),
    common_liters: water.common_liters,
    leaked_liters: water.leaked_liters,
    estimates_were_cut: water.estimates_were_cut,
    excess_liters: if water.excess_liters > 0 { water.excess_liters } else { none },
    shares: in_order,
  }
}

// What the whole building has to pay, which may be too large for `divide`.
pub fn amount_of(building: Building) -> i128 {
  building.tariff.cost(building.main_liters)
    + building.tariff.standing_charge
    + building.pumps.sum(pump => i128(pump.cost))
}

pub spec fn has_no_mistake(building: Building) -> Bool {
  has_distinct_names(building)
    and metering.can_balance(building)
    and bill_of(building) <= Int.max_value()
    and every pump in building.pumps { serves_somebody(pump, building) }
}

spec fn serves_somebody(pump: Pump, building: Building) -> Bool {
  any household in building.households { pumping.is_served(household.floor, pump) }
}

// The building really has the mistake that the refusal names.
pub spec fn is_justified(refusal: Refusal, building: Building) -> Bool {
  match refusal {
    :repeated_name(name) => is_listed_twice(name, building)
    :pump_serves_nobody(at) =>
      building.pumps.get(at) is some(pump) and not serves_somebody(pump, building)
    :bill_too_large => bill_of(building) > Int.max_value()
    :meter_ran_backward(_) | :estimate_too_large(_) | :meters_exceed_main(_, _) =>
      metering.is_justified(refusal, building)
  }
}

pub spec fn bill_of(building: Building) -> Int {
  cost_of(building.tariff, building.main_liters)
    + building.tariff.standing_charge
    + building.pumps.sum(pump => pump.cost)
}

// A share has its own household's name, settles nothing, is the sum of its items, and has no
// pumping on a floor that no pump serves.
pub spec fn is_sound(share: Share, building: Building) -> Bool {
  items = share.charges
  floor = share.usage.floor
  share.usage.position < building.households.size
    and share.name == building.households[share.usage.position].name
    and share.settled is none
    and share.due is none
    and share.total
      == items.consumption + items.common + items.leak + items.standing + items.pumping
    and (items.pumping == 0
      or any pump in building.pumps { pump.lowest_floor <= floor <= pump.highest_floor })
}

pub spec fn less_never_costs_more(a: Share, b: Share) -> Bool {
  if a.usage.floor == b.usage.floor
      and a.usage.person_days == b.usage.person_days
      and (a.usage.liters < b.usage.liters
        or (a.usage.liters == b.usage.liters and a.usage.trimmed_liters < b.usage.trimmed_liters)) {
    a.total <= b.total
  } else {
    true
  }
}

// What the households would have used if nobody had used more than `limit`.
pub spec fn capped_use(shares: [Share], limit: Int) -> Int {
  shares.sum(share => min(share.usage.liters, limit))
}

// If nobody had used or paid more than this household, the consumption charges wouldn't come to
// more than that smaller volume costs, nor the leak charges to more than the leak would add to it.
pub spec fn pays_for_no_higher_layer(
  share: Share,
  shares: [Share],
  tariff: Tariff,
  common_liters: Int,
  leaked_liters: Int,
) -> Bool {
  top = common_liters + capped_use(shares, share.usage.liters)
  shares.sum(other => min(other.charges.consumption, share.charges.consumption))
      <= cost_of(tariff, top) - cost_of(tariff, common_liters)
    and shares.sum(other => min(other.charges.leak, share.charges.leak))
      <= cost_of(tariff, top + leaked_liters) - cost_of(tariff, top)
}

// Each consumption and leak charge is the one that serial cost sharing gives to its household's
// rank.
pub spec fn is_serial(shares: [Share], tariff: Tariff, water: Balance, ranked: [Usage]) -> Bool {
  volumes = ranked.map(usage => usage.liters)
  water_costs = serial.water_costs(tariff, water.common_liters, volumes)
  leak_costs = serial.leak_costs(tariff, water.common_liters, water.leaked_liters, volumes)
  every share in shares {
    any rank in 0..ranked.size {
      share.usage == ranked[rank]
        and share.charges.consumption == serial.charge_at(water_costs, rank)
        and share.charges.leak == serial.charge_at(leak_costs, rank)
    }
  }
}

// Common use is divided by person-days, the standing charge equally, and each pump among the floors
// that it serves. `ranked` decides who gets an odd coin in a tie.
pub spec fn is_apportioned(
  shares: [Share],
  building: Building,
  water: Balance,
  ranked: [Usage],
) -> Bool {
  common_cost = cost_of(building.tariff, water.common_liters)
  every share in shares {
    any rank in 0..ranked.size {
      share.usage == ranked[rank]
        and share.charges.common == apportion.share_at(common_cost, presence(ranked), rank)
        and share.charges.standing
          == apportion.share_at(building.tariff.standing_charge, ranked.map(_ => Weight(1)), rank)
        and share.charges.pumping == pumping.owed(building.pumps, ranked, rank)
    }
  }
}

// Each household's person-days, or equal weights if nobody was at home.
spec fn presence(usages: [Usage]) -> [Weight] {
  opaque

  was_anyone_home = usages.any(usage => usage.person_days > 0)
  usages.map(usage => Weight(if was_anyone_home { usage.person_days } else { 1 }))
}

// Households that were trimmed to nothing keep the order of their meters.
fn lightest_first(usages: [Usage]) -> List<Usage> {
  claim is_permutation(result, usages)
  claim is_ranked(result)

  usages.sorted_by(usage => (usage.liters, usage.trimmed_liters, usage.position))
}

// Every item is split in the order of `ranked`, lightest first. That way no item's odd coin can
// make a lighter user pay more than an otherwise equal neighbor.
fn share_out(building: Building, water: Balance, ranked: [Usage]) -> List<Share> {
  proved require ranked.size > 0, is_ranked(ranked), bill_of(building) <= Int.max_value()
  proved require every usage in ranked { usage.position < building.households.size }
  proved require every pump in building.pumps {
    any usage in ranked { pumping.is_served(usage.floor, pump) }
  }

  proved require water.common_liters + water.leaked_liters + ranked.sum(usage => usage.liters)
    == building.main_liters
  claim never panics
  claim result.map(share => share.usage) == ranked
  claim result.sum(share => share.total)
    == cost_of(
      building.tariff,
      water.common_liters + water.leaked_liters + ranked.sum(usage => usage.liters),
    )
      + building.tariff.standing_charge
      + building.pumps.sum(pump => pump.cost)
  claim result.sum(share => share.charges.leak)
    == cost_of(
      building.tariff,
      water.common_liters + water.leaked_liters + ranked.sum(usage => usage.liters),
    ) - cost_of(building.tariff, water.common_liters + ranked.sum(usage => usage.liters))
  claim is_serial(result, building.tariff, water, ranked)
  claim is_apportioned(result, building, water, ranked)
  claim every share in result { is_sound(share, building) }
  claim every share in result {
    pays_for_no_higher_layer(
      share, result, building.tariff, water.common_liters, water.leaked_liters,
    )
  }

  claim every a in result {
    every b in result { less_never_costs_more(a, b) }
  }

  tariff = building.tariff

  // Common use takes the tariff's first liters, so that no household's use can raise what the
  // others pay for it. The layers start directly above it, since a leak may be an unread neighbor's
  // use.
  base = water.common_liters
  proof more_water_never_costs_less(tariff, base, building.main_liters)
  proof more_water_never_costs_less(
    tariff,
    building.main_liters - water.leaked_liters,
    building.main_liters,
  )
  common_cost = Int(tariff.cost(base))

  volumes = ranked.map(usage => usage.liters)
  equally = ranked.map(_ => Weight(1))
  by_presence = ranked.map(usage => Weight(usage.person_days))
  consumption = serial.charges(tariff, base, volumes)
  common = apportion.split(common_cost, apportion.weights_or(by_presence, equally))
  leak = serial.leak_charges(tariff, base, water.leaked_liters, volumes)
  standing = apportion.split(tariff.standing_charge, equally)
  pumped = pumping.charges(building.pumps, ranked)
  prove apportion.weights_or(by_presence, equally) == presence(ranked)

  var shares = List<Share>()
  for rank, usage in ranked {
    invariant shares.size == rank
    invariant shares.sum(share => share.total)
      == consumption[..rank].sum()
        + common[..rank].sum()
        + leak[..rank].sum()
        + standing[..rank].sum()
        + pumped[..rank].sum()
    invariant shares.sum(share => share.charges.leak) == leak[..rank].sum()
    invariant every at, share in shares {
      share.usage == ranked[at]
        and is_sound(share, building)
        and share.charges.consumption == consumption[at]
        and share.charges.common == common[at]
        and share.charges.leak == leak[at]
        and share.charges.standing == standing[at]
        and share.charges.pumping == pumped[at]
        and share.total == consumption[at] + common[at] + leak[at] + standing[at] + pumped[at]
    }

    charges = Charges {
      consumption: consumption[rank],
      common: common[rank],
      leak: leak[rank],
      standing: standing[rank],
      pumping: pumped[rank],
    }

    prove consumption[rank] <= consumption.sum()
      and common[rank] <= common.sum()
      and leak[rank] <= leak.sum()
      and standing[rank] <= standing.sum()
      and pumped[rank] <= pumped.sum()
    prove consumption[rank] + common[rank] + leak[rank] + standing[rank] + pumped[rank]
      <= bill_of(building)
    name = building.households[usage.position].name
    shares.push(Share { name, usage, charges, total: charges.total() })
  }

  prove every j in 0..ranked.size {
    every i in 0..j { ranked[i].liters <= ranked[j].liters }
  }

  prove every j in 0..ranked.size {
    every i in 0..j { leak[i] <= leak[j] and standing[i] <= standing[j] }
  }

  prove every j in 0..ranked.size {
    every i in 0..j {
      if ranked[i].person_days == ranked[j].person_days { common[i] <= common[j] }
    }
  }

  prove every j in 0..ranked.size {
    every i in 0..j { less_never_costs_more(shares[i], shares[j]) }
  }

  prove every rank, share in shares {
    pays_for_no_higher_layer(share, shares, tariff, base, water.leaked_liters)
  } by {
    layers_bound_share(shares, rank, tariff, base, water.leaked_liters, volumes, consumption, leak)
  }

  shares
}

pub fn Charges.total(self) -> Coins { @consumption + @common + @leak + @standing + @pumping }
