// What `balance` promises of one bill, in the terms that its claims use, and the lemmas that they
// need.
part of metering

// No meter ran backward, every estimate can be counted, and the meters fit in the main one or can
// be trimmed to.
pub spec fn can_balance(building: Building) -> Bool {
  margin.is_acceptable(building)
    and every household in building.households { is_countable(household, building) }
}

// The refusal is about the meters or an estimate, and what it says of them is true.
pub spec fn is_justified(refusal: Refusal, building: Building) -> Bool {
  match refusal {
    :meter_ran_backward(name) => any household in building.households {
      household.name == name and reading_of(household) < 0
    }
    :estimate_too_large(name) => any household in building.households {
      household.name == name and estimate_for(household, building) > Int.max_value()
    }
    :meters_exceed_main(metered, main) => main == building.main_liters
      and metered == margin.all_metered(building)
      and metered > main
      and not margin.is_acceptable(building)
    :repeated_name(_) | :pump_serves_nobody(_) | :bill_too_large => false
  }
}

spec fn is_countable(household: Household, building: Building) -> Bool {
  reading_of(household) >= 0 and estimate_for(household, building) <= Int.max_value()
}

// Person-days at the rate of the household's history, to the nearest liter, or else at the
// standard rate. It's 0 if the meter was read.
pub spec fn estimate_for(household: Household, building: Building) -> Int {
  if is_read(household) { return 0 }
  person_days = household.residents * days_at_home(building.period, household.vacant)
  history = household.history else return person_days * building.standard_daily_liters
  (2 * history.liters * person_days + history.person_days) / (2 * history.person_days)
}

pub spec fn all_estimated(building: Building) -> Int {
  building.households.sum(household => estimate_for(household, building))
    + if building.common is :estimated(liters) { liters } else { 0 }
}

pub spec fn cut_to_fit(estimate: Int, building: Building) -> Int {
  cut_in_proportion(estimate, all_estimated(building), room_of(building))
}

spec fn cut_in_proportion(estimate: Int, total: Int, room: Int) -> Int {
  if 0 <= room < total { estimate * room / total } else { estimate }
}

// A meter that was read at both ends of the period is what the household is billed for, less what's
// trimmed.
pub spec fn is_true_to(usage: Usage, household: Household) -> Bool {
  usage.floor == household.floor
    and if household.opening is some(opening) and household.closing is some(closing) {
      usage.source is :meter and usage.liters + usage.trimmed_liters == closing - opening
    } else {
      usage.source == if household.history is none { Source.standard } else { :history }
    }
}

spec fn is_uncut(usage: Usage, household: Household, building: Building) -> Bool {
  if is_read(household) {
    usage.source is :meter and usage.liters == reading_of(household)
  } else {
    usage.source is not :meter and usage.liters == estimate_for(household, building)
  }
}

spec fn read_in(usages: [Usage]) -> Int {
  usages.sum(usage => if usage.source is :meter { usage.liters } else { 0 })
}

spec fn estimated_in(usages: [Usage]) -> Int {
  usages.sum(usage => if usage.source is :meter { 0 } else { usage.liters })
}

// Each cut is rounded down, so together they take no more than their part of `room`.
proof fn cuts_fit(usages: [Usage], fitted: [Usage], total: Int, room: Int) {
  require fitted.size == usages.size, total > 0, room >= 0
  require every at, usage in usages {
    fitted[at].source == usage.source
      and (usage.source is :meter or fitted[at].liters == usage.liters * room / total)
  }

  claim estimated_in(fitted) * total <= estimated_in(usages) * room

  if usages.size > 0 {
    cuts_fit(usages[..usages.size - 1], fitted[..usages.size - 1], total, room)
  }
}

proof fn totals_agree(usages: [Usage], building: Building) {
  require usages.size == building.households.size
  require every at, household in building.households { is_uncut(usages[at], household, building) }
  claim read_in(usages) == building.households.sum(household => reading_of(household))
  claim estimated_in(usages)
    == building.households.sum(household => estimate_for(household, building))
}
