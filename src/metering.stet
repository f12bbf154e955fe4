// Works out where the main meter's water went.
import ./building { Building, Household, PersonDays, Refusal }
import ./units { Liters }

// Where a number of liters came from.
pub type Source = meter | history | standard

// One household's water. `position` is its place in the building's list.
pub data Usage {
  position: Size,
  floor: Int,
  person_days: PersonDays,
  liters: Liters,
  source: Source,
}

pub data Balance {
  usages: List<Usage>,
  common_liters: Liters,
  leaked_liters: Liters,
  estimates_were_cut: Bool,
}

// Returns each household's use, in the building's order, and calls whatever is left over a leak.
// Estimates that come to more than the meters leave unexplained are all cut in proportion.
pub fn balance(building: Building) -> Balance {
  claim if succeeds {
    result.common_liters + result.leaked_liters + result.usages.sum(usage => usage.liters)
      == building.main_liters
  }

  claim if succeeds { result.usages.size == building.households.size }
  claim if succeeds {
    every at, household in building.households {
      is_true_to(result.usages[at], household) and result.usages[at].position == at
    }
  }

  claim if succeeds and building.common is :metered(liters) { result.common_liters == liters }

  var usages = List<Usage>()
  for position in 0..building.households.size {
    invariant usages.size == position
    invariant every at in 0..position {
      is_true_to(usages[at], building.households[at]) and usages[at].position == at
    }

    usages.push(read_or_estimate(building, position))
  }

  (common_metered, common_estimated) = match building.common {
    :metered(liters) => (liters, 0)
    :estimated(liters) => (0, liters)
  }

  metered = usages.sum(usage => if usage.source is :meter { i128(usage.liters) } else { 0 })
    + common_metered
  estimated = usages.sum(usage => if usage.source is :meter { 0 } else { i128(usage.liters) })
    + common_estimated
  if metered > building.main_liters {
    fail Refusal.meters_exceed_main(metered, building.main_liters)
  }

  unexplained = building.main_liters - Int(metered)
  fitted = usages.map(usage => {
    if usage.source is :meter {
      usage
    } else {
      Usage { ..usage, liters: fit(usage.liters, estimated, unexplained) }
    }
  })

  common_liters = common_metered + fit(common_estimated, estimated, unexplained)
  Balance {
    common_liters,
    leaked_liters: building.main_liters - common_liters - fitted.sum(usage => usage.liters),
    usages: fitted,
    estimates_were_cut: estimated > unexplained,
  }
}

// A meter that was read at both ends of the period is what the household is billed for.
pub spec fn is_true_to(usage: Usage, household: Household) -> Bool {
  usage.floor == household.floor
    and if household.opening is some(opening) and household.closing is some(closing) {
      usage.source is :meter and usage.liters == closing - opening
    } else {
      usage.source is not :meter
    }
}

// An estimate never looks at the neighbors' readings. If it did, a heavy user could raise it, and
// with it the charges of lighter users.
fn read_or_estimate(building: Building, position: Size) -> Usage {
  household = building.households[position]
  floor = household.floor
  person_days = household.person_days(building.period)
  if household.opening is some(opening) and household.closing is some(closing) {
    if closing < opening { fail Refusal.meter_ran_backward(household.name) }
    return Usage { position, floor, person_days, liters: closing - opening, source: :meter }
  }

  (estimate, source) = if household.history is some(history) {
    (history.liters.mul_div(person_days, history.person_days, :half_up), Source.history)
  } else {
    (building.standard_daily_liters.checked_mul(person_days), Source.standard)
  }

  liters = estimate else fail Refusal.estimate_too_large(household.name)
  Usage { position, floor, person_days, liters, source }
}

// Cuts one of several estimates that add up to `total`, so that together they fit in `room`.
fn fit(estimate: Liters, total: i128, room: Liters) -> Liters {
  if total <= room { estimate } else { Int(i128(estimate) * room / total) }
}
