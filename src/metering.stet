// Works out where the main meter's water went.

pub module

part proofs/metering, proofs/metering_two_bills

import json { Json }
import ./building { Building, CommonUse, Household, PersonDays, Refusal, is_read, reading_of }
import ./margin { Margin, excess_of, room_of }
import ./period { days_at_home }
import ./trimming
import ./units { Liters }

// Where a number of liters came from. Only `settling.settle` gives `spread`.
pub type Source = meter | history | standard | spread

// One household's water. `position` is its place in the building's list.
pub data Usage {
  position: Size,
  floor: Int,
  person_days: PersonDays,
  liters: Liters,
  source: Source,
  trimmed_liters: Liters = 0,  // What its meter counted beyond `liters`.
}

pub Usage is Json { skip trimmed_liters }

pub data Balance {
  usages: List<Usage>,
  common_liters: Liters,
  leaked_liters: Liters,
  estimates_were_cut: Bool,
  excess_liters: Liters = 0,  // What was trimmed off the households' meters.
}

// Returns each household's use, in the building's order, and calls whatever is left over a leak.
pub fn balance(building: Building) -> Balance fails Refusal {
  claim never panics
  claim succeeds == can_balance(building)
  claim if fails refusal { is_justified(refusal, building) }
  claim if succeeds {
    result.common_liters + result.leaked_liters + result.usages.sum(usage => usage.liters)
      == building.main_liters
  }

  claim if succeeds { result.usages.size == building.households.size }
  claim if succeeds {
    every at, household in building.households {
      is_true_to(result.usages[at], household)
        and result.usages[at].position == at
        and result.usages[at].person_days
          == household.residents * days_at_home(building.period, household.vacant)
    }
  }

  claim if succeeds and building.common is :metered(liters) { result.common_liters == liters }

  // Just the excess is trimmed, as evenly as possible, and it leaves no leak.
  claim if succeeds {
    result.excess_liters == excess_of(building)
      and result.usages.sum(usage => usage.trimmed_liters) == result.excess_liters
      and trimming.is_even(result.usages)
  }

  claim if succeeds and result.excess_liters == 0 { trimming.is_untrimmed(result.usages) }
  claim if succeeds and result.excess_liters > 0 { result.leaked_liters == 0 }

  // An excess leaves nothing for a household that wasn't read, and none of it counts as theirs.
  claim if succeeds and result.excess_liters > 0 {
    every at, household in building.households {
      is_read(household)
        or (result.usages[at].liters == 0 and result.usages[at].trimmed_liters == 0)
    }
  }

  // Estimates count as cut just when the bill has too little room for them.
  claim if succeeds {
    result.estimates_were_cut == (all_estimated(building) > room_of(building))
  }

  // Each estimate is from the household's own history or the standard, and all are cut alike.
  claim if succeeds {
    every at, household in building.households {
      is_read(household)
        or result.usages[at].liters == cut_to_fit(estimate_for(household, building), building)
    }
  }

  claim if succeeds and building.common is :estimated(liters) {
    result.common_liters == cut_to_fit(liters, building)
  }

  uncut = readings(building)
  proof totals_agree(uncut, building)
  Margin { room, excess, .. } = Margin(building)
  water = fit_estimates(uncut, building.common, room)
  prove uncut.sum(usage => usage.liters) == read_in(uncut) + estimated_in(uncut)
  Balance { ..water, usages: trimming.trim(water.usages, excess), excess_liters: excess }
}

// Each household's liters, before any estimate is cut or any meter is trimmed.
fn readings(building: Building) -> List<Usage> {
  claim succeeds == every household in building.households { is_countable(household, building) }
  claim if fails refusal { is_justified(refusal, building) }
  claim if succeeds {
    result.size == building.households.size and trimming.is_untrimmed(result)
  }

  claim if succeeds {
    every at in 0..result.size {
      read_or_estimate(building, at) returns usage and usage == result[at]
    }
  }

  claim if succeeds {
    every at, household in building.households { is_uncut(result[at], household, building) }
  }

  var usages = List<Usage>()
  for position in 0..building.households.size { usages.push(read_or_estimate(building, position)) }

  usages
}

// An estimate never looks at the neighbors' readings. If it did, a heavy user could raise it, and
// with it the charges of lighter users.
fn read_or_estimate(building: Building, position: Size) -> Usage {
  claim succeeds == is_countable(building.households[position], building)
  claim if fails refusal { is_justified(refusal, building) }
  claim if succeeds { is_uncut(result, building.households[position], building) }

  household = building.households[position]
  floor = household.floor
  person_days = household.person_days(building.period)
  if household.opening is some(opening) and household.closing is some(closing) {
    if closing < opening { fail Refusal.meter_ran_backward(household.name) }
    return Usage { position, floor, person_days, liters: closing - opening, source: :meter }
  }

  (estimate, source) = if household.history is some(history) {
    scaled = i128(history.liters) * person_days
    ((2 * scaled + history.person_days) / (2 * i128(history.person_days)), Source.history)
  } else {
    (i128(building.standard_daily_liters) * person_days, Source.standard)
  }

  liters = Liters.of(estimate) else fail Refusal.estimate_too_large(household.name)
  Usage { position, floor, person_days, liters, source }
}

// Estimates that come to more than the room are all cut in proportion, and what they leave of it is
// a leak.
fn fit_estimates(usages: [Usage], common: CommonUse, room: Liters) -> Balance {
  spec read = read_in(usages) + if common is :metered(liters) { liters } else { 0 }
  spec wanted = estimated_in(usages) + if common is :estimated(liters) { liters } else { 0 }

  claim never panics
  claim if trimming.is_untrimmed(usages) { trimming.is_untrimmed(result.usages) }
  claim result.estimates_were_cut == (wanted > room)
  claim result.common_liters + result.leaked_liters + result.usages.sum(usage => usage.liters)
    == read + room
  claim if common is :estimated(liters) {
    result.common_liters == cut_in_proportion(liters, wanted, room)
  }

  claim result.usages.size == usages.size and every at, usage in usages {
    usage.source is :meter
      or result.usages[at].liters == cut_in_proportion(usage.liters, wanted, room)
  }

  (common_metered, common_estimated) = match common {
    :metered(liters) => (liters, 0)
    :estimated(liters) => (0, liters)
  }

  estimated = estimated_liters(usages) + common_estimated
  fitted = usages.map(usage => {
    if usage.source is :meter {
      usage
    } else {
      Usage { ..usage, liters: fit(usage.liters, estimated, room) }
    }
  })

  common_fitted = fit(common_estimated, estimated, room)
  prove common_fitted + estimated_in(fitted) <= room by {
    if estimated > room { cuts_fit(usages, fitted, estimated, room) }
  }

  Balance {
    common_liters: common_metered + common_fitted,
    leaked_liters: Liters(room - common_fitted - estimated_liters(fitted)),
    usages: fitted,
    estimates_were_cut: estimated > room,
  }
}

fn estimated_liters(usages: [Usage]) -> i128 {
  claim result == estimated_in(usages)

  usages.sum(usage => if usage.source is :meter { 0 } else { i128(usage.liters) })
}

// Cuts one of several estimates that add up to `total`, so that together they fit in `room`.
fn fit(estimate: Liters, total: i128, room: Liters) -> Liters {
  if total <= room { estimate } else { Int(i128(estimate) * room / total) }
}
