// Room, excess and tolerance as README.md defines them, for claims to use.
part of margin

// What the building's own meters counted, common use's included.
pub spec fn all_metered(building: Building) -> Int {
  building.households.sum(household => reading_of(household))
    + if building.common is :metered(liters) { liters } else { 0 }
}

pub spec fn room_of(building: Building) -> Int {
  max(building.main_liters - all_metered(building), 0)
}

pub spec fn excess_of(building: Building) -> Int {
  max(all_metered(building) - building.main_liters, 0)
}

pub spec fn tolerance_of(building: Building) -> Int {
  building.main_liters * building.tolerance_percent / 100
}

// There's no excess, or it's within the tolerance and the households' meters have that much.
pub spec fn is_acceptable(building: Building) -> Bool {
  excess = excess_of(building)
  excess == 0
    or (excess <= tolerance_of(building)
      and excess <= building.households.sum(household => reading_of(household)))
}
