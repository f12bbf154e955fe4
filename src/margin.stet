// A bill's room or excess, and how much tolerance it has left.

part proofs/margin

import ./building { Building, Refusal, reading_of }
import ./units { Liters }

// How a bill's own meters stand against its main one. It never has both room and an excess.
pub data Margin {
  room: Liters,            // What the main meter counted beyond the building's own.
  excess: Liters,          // What the building's own meters counted beyond the main one.
  tolerance_left: Liters,  // The bill's tolerance, less the excess.
}

// Refuses an excess that can't be trimmed. The caller has refused any meter that ran backward.
pub fn Margin.new(building: Building) -> Margin fails Refusal {
  claim succeeds == is_acceptable(building)
  claim if fails refusal {
    refusal is :meters_exceed_main(metered, main)
      and metered == all_metered(building)
      and main == building.main_liters
  }

  claim if succeeds {
    result.room == room_of(building) and result.excess == excess_of(building)
  }

  claim if succeeds {
    result.tolerance_left == tolerance_of(building) - excess_of(building)
  }

  metered = building.metered_liters()
  room = max(building.main_liters - metered, 0)
  excess = max(metered - building.main_liters, 0)
  tolerance = building.tolerance()

  // Common use stays as read, so even trimming every household to nothing wouldn't make it fit.
  is_common_over = building.common is :metered(liters) and liters > building.main_liters
  if excess > tolerance or (excess > 0 and is_common_over) {
    fail Refusal.meters_exceed_main(metered, building.main_liters)
  }

  Margin { room: Liters(room), excess: Liters(excess), tolerance_left: Liters(tolerance - excess) }
}

// Counts more liters as read. They take the room first, and the rest are an excess.
pub fn Margin.add_liters(edit self, liters: Liters) {
  require liters - @room <= @tolerance_left

  over = max(liters - @room, 0)
  @room -= liters - over
  @excess += over
  @tolerance_left -= over
}
