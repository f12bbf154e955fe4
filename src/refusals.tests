// Compares which buildings are refused, and why, with the list in README.md.
import ./billing { divide }
import ./building { Building, History, Pump, Refusal }
import ./draws { building_with_excess, sound_building }
import ./model

// Every reason that there is to refuse a building whose names' letters are in ASCII.
fn mistakes(building: Building) -> List<Refusal> {
  var found = List<Refusal>()
  names = building.households.map(household => model.compared_name(household.name))
  for at, household in building.households {
    if names[..at].has(names[at]) { found.push(:repeated_name(household.name)) }
    (liters, _) = model.uncut_liters(household, building)
    if liters < 0 { found.push(:meter_ran_backward(household.name)) }
    if liters > Int.max_value() { found.push(:estimate_too_large(household.name)) }
  }

  for at, pump in building.pumps {
    if not building.households.any(household => model.reaches(pump, household.floor)) {
      found.push(:pump_serves_nobody(at))
    }
  }

  if model.is_too_far_over(building) {
    found.push(:meters_exceed_main(model.all_metered(building), building.main_liters))
  }

  if model.bill(building) > Int.max_value() { found.push(:bill_too_large) }
  found
}

// Each takes a building to the edge of one refusal, or just over it.
type Change =
  | rename
  | paste_name
  | add_pump
  | turn_meter_back
  | lower_main
  | raise_history
  | raise_standard
  | raise_bill

fn apply(edit building: Building, change: Change, pick: Int, is_over: Bool) {
  at = pick % building.households.size
  household = building.households[at]
  over = if is_over { 1 } else { 0 }
  present = max(model.person_days(household, building.period), 1)
  most = Int.max_value()
  match change {
    :rename => {
      name = building.households[0].name.upper_ascii()
      building.households[at].name = if is_over { " {name} " } else { "{name}." }
    }
    :paste_name => {
      gap = if is_over { "\u{a0}\u{200f} " } else { "\u{200b}" }
      building.households[at].name = "\u{feff}flat{gap}0"
    }
    :add_pump => {
      floor = household.floor + over
      building.pumps.push(Pump { lowest_floor: floor, highest_floor: floor, cost: pick })
    }
    :turn_meter_back => building.households[at].opening = (household.closing else 0) + over
    :lower_main => building.main_liters = max(Int(model.all_metered(building)) - over, 0)
    :raise_history => {
      // The estimate is the largest Int, or that times `present / (present - 1)`.
      building.households[at].history = History {
        liters: most,
        person_days: max(present - over, 1),
      }
    }
    :raise_standard => building.standard_daily_liters = min(most / present, most - 1) + over
    :raise_bill => {
      rest = model.bill(building) - building.tariff.standing_charge
      if 0 < rest <= most { building.tariff.standing_charge = Int(most - rest + over) }
    }
  }
}

// Returns the refusal, if there is one.
fn check_against_model(building: Building) -> Refusal? {
  found = mistakes(building)
  statement = divide(building) catch refusal {
    expect found.has(refusal)
    return refusal
  }

  expect found == []
  expect statement == model.statement_of(building)
  none
}

test "a building is refused just for a mistake that it has, and else divided as by the model" (
  seed: u64,
  changes: List<(Change, u8, Bool)>,
) {
  var building = sound_building(seed)
  _ = check_against_model(building)
  for (change, pick, is_over) in changes {
    apply(edit building, change, pick, is_over)
    _ = check_against_model(building)
  }
}

test "the changes reach both sides of each refusal's edge, where the model still agrees" {
  for change in Change.all {
    var refused_at_edge = 0, refused_over_it = 0
    for seed in 0..100 {
      for is_over in [false, true] {
        var building = sound_building(u64(seed))
        apply(edit building, change, seed, is_over)
        if check_against_model(building) is none { continue }
        if is_over { refused_over_it += 1 } else { refused_at_edge += 1 }
      }
    }

    expect (change, refused_over_it >= refused_at_edge + 5) == (change, true)
    expect (change, refused_at_edge < 50) == (change, true)
  }
}

test "an excess is refused just as by the model, as the main meter falls or a reading is lost" (
  seed: u64,
  pick: u8,
) {
  building = building_with_excess(seed)
  expect check_against_model(building) is none

  // The least main meter that the tolerance allows, and the least that common use does.
  percent = building.tolerance_percent
  least = Int((model.all_metered(building) * 100 + 99 + percent) / (100 + percent))
  common = if building.common is :metered(liters) { liters } else { 0 }
  for main_liters in [least, least - 1, common, common - 1] {
    if main_liters >= 0 {
      _ = check_against_model(Building { ..building, main_liters })
    }
  }

  var unread = copy building
  unread.households[Int(pick) % building.households.size].closing = none
  _ = check_against_model(unread)
}
