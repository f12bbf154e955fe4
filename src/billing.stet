// The library's entry point: `divide` turns a Building into a Statement.
import json { Json }
import unicode
import ./apportion { Weight }
import ./building { Building, Refusal }
import ./metering { Balance, Usage }
import ./pumping
import ./serial
import ./units { Coins, Liters }

pub data Charges {
  consumption: Coins,  // The households' own water, by serial cost sharing.
  common: Coins,       // By person-days.
  leak: Coins,         // Equally.
  standing: Coins,     // Equally.
  pumping: Coins,      // By liters, among the floors that each pump serves.
}

pub data Share { name: Text, usage: Usage, charges: Charges, total: Coins }

pub data Statement {
  bill: Coins,
  common_liters: Liters,
  leaked_liters: Liters,
  estimates_were_cut: Bool,
  shares: List<Share>,  // In the order of the building's households.
}

pub Share is Json
pub Statement is Json

// Finds a household's share by its name, ignoring case and spaces around it.
pub fn Statement.share_of(self, name: Str) -> read Share? {
  key = unicode.name_key(name)
  @shares.first_where(share => unicode.name_key(share.name) == key)
}

// Divides the building's bill among its households, or fails with a Refusal.
pub fn divide(building: Building) -> Statement {
  if building.repeated_name() is some(name) { fail Refusal.repeated_name(name) }
  if building.pumps.find_where(pump => not building.has_use_for(pump)) is some(at) {
    fail Refusal.pump_serves_nobody(at)
  }

  bill = building.tariff.cost(building.main_liters)
    + building.tariff.standing_charge
    + building.pumps.sum(pump => i128(pump.cost))
  if bill > Int.max_value() { fail Refusal.bill_too_large }

  water = metering.balance(building)
  shares = share_out(building, water, lightest_first(water.usages))
  Statement {
    bill: Int(bill),
    common_liters: water.common_liters,
    leaked_liters: water.leaked_liters,
    estimates_were_cut: water.estimates_were_cut,
    shares: shares.sorted_by(share => share.usage.position),
  }
}

fn lightest_first(usages: [Usage]) -> List<Usage> {
  usages.sorted_by(usage => (usage.liters, usage.position))
}

// Every item is split in the order of `ranked`, lightest first. That way no item's odd coin can
// make a lighter user pay more than an otherwise equal neighbor.
fn share_out(building: Building, water: Balance, ranked: [Usage]) -> List<Share> {
  tariff = building.tariff

  // Common use and leaks take the tariff's first liters, so that no household's use can raise what
  // the others pay for them.
  base = water.common_liters + water.leaked_liters
  common_cost = Int(tariff.cost(water.common_liters))
  leak_cost = Int(tariff.cost(base)) - common_cost

  equally = ranked.map(_ => Weight(1))
  by_presence = ranked.map(usage => Weight(usage.person_days))
  consumption = serial.charges(tariff, base, ranked.map(usage => usage.liters))
  common = apportion.split(common_cost, apportion.weights_or(by_presence, equally))
  leak = apportion.split(leak_cost, equally)
  standing = apportion.split(tariff.standing_charge, equally)
  pumped = pumping.charges(building.pumps, ranked)

  var shares = List<Share>()
  for rank, usage in ranked {
    charges = Charges {
      consumption: consumption[rank],
      common: common[rank],
      leak: leak[rank],
      standing: standing[rank],
      pumping: pumped[rank],
    }

    name = building.households[usage.position].name
    shares.push(Share { name, usage, charges, total: charges.total() })
  }

  shares
}

pub fn Charges.total(self) -> Coins { @consumption + @common + @leak + @standing + @pumping }
