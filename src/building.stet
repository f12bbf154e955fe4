// All that's known about one building for one bill.

pub module

import json { Json }
import ./names
import ./period { Period }
import ./tariff { Tariff }
import ./units { Coins, Liters }

pub data Building {
  period: Period,
  tariff: Tariff,
  main_liters: Liters,  // What the utility's meter counted in the period.
  common: CommonUse = :metered(0),
  households: List<Household>,
  pumps: List<Pump> = [],
  standard_daily_liters: Liters = 150,  // A person's use, for an estimate with no history to go by.
} where households.size > 0, "a building needs a household"

pub Building is Json

// Returns a name that two households have, as `names.key` compares them.
pub fn Building.repeated_name(self) -> Text? {
  claim (result is none) == has_distinct_names(self)
  claim if result is some(name) { is_listed_twice(name, self) }

  var seen = Set<Text>()
  for done, household in @households {
    invariant every key in seen {
      any i in 0..done { names.key(@households[i].name) == key }
    }

    if not seen.add(names.key(household.name)) { return household.name }
  }

  none
}

pub spec fn has_distinct_names(building: Building) -> Bool {
  households = building.households
  every j in 0..households.size {
    every i in 0..j {
      names.key(households[i].name) != names.key(households[j].name)
    }
  }
}

pub spec fn is_listed_twice(name: Str, building: Building) -> Bool {
  households = building.households
  any j in 0..households.size {
    households[j].name == name and any i in 0..j {
      names.key(households[i].name) == names.key(households[j].name)
    }
  }
}

pub fn Building.has_use_for(self, pump: Pump) -> Bool {
  @households.any(household => pump.serves(household.floor))
}

// `cost` is what it took to run the pump for the period.
pub data Pump { lowest_floor: Int, highest_floor: Int, cost: Coins }
  where lowest_floor <= highest_floor, "a pump's lowest floor can't be above its highest"

pub fn Pump.serves(self, floor: Int) -> Bool { @lowest_floor <= floor <= @highest_floor }

// The water for the garden, the laundry and the like.
pub type CommonUse = metered(Liters) | estimated(Liters)

pub data Household {
  name: Text,
  floor: Int,
  residents: u32,
  opening: Liters? = none,  // The private meter's reading at the start of the period.
  closing: Liters? = none,
  vacant: List<Period> = [],
  history: History? = none,
} where not names.is_blank(name), "a household needs a name"

// What a household used in some earlier time when its meter was read.
pub data History { liters: Liters, person_days: Int }
  where person_days > 0, "a history needs at least one person-day"

pub type PersonDays = Int where it >= 0

pub fn Household.person_days(self, period: Period) -> PersonDays {
  Int(@residents) * period.occupied_days(@vacant)
}

// Why a building's bill can't be divided.
pub type Refusal =
  | repeated_name(household: Text)
  | pump_serves_nobody(position: Size)
  | meter_ran_backward(household: Text)
  | meters_exceed_main(metered: i128, main: Liters)
  | estimate_too_large(household: Text)
  | bill_too_large

pub Refusal is Shown {
  fn text(self) -> Text {
    match self {
      :repeated_name(name) => "{name} is listed twice"
      :pump_serves_nobody(at) => "no household is on the floors that pump {at + 1} serves"
      :meter_ran_backward(name) => "{name}'s closing reading is below its opening one"
      :meters_exceed_main(metered, main) =>
        "the building's own meters add up to {metered} liters, but the main meter has only {main}"
      :estimate_too_large(name) => "the estimate for {name} is too large to count"
      :bill_too_large => "the bill is too large to count"
    }
  }
}
