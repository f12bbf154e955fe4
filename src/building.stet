// All that's known about one building for one bill.

pub module

import json { Json }
import ./names
import ./period { Period }
import ./tariff { Tariff }
import ./units { Coins, Liters }

pub data Building {
  period: Period,
  tariff: Tariff,
  main_liters: Liters,  // What the utility's meter counted in the period.
  common: CommonUse = :metered(0),
  households: List<Household>,
  pumps: List<Pump> = [],
  standard_daily_liters: Liters = 150,  // A person's use, for an estimate with no history to go by.
  tolerance_percent: TolerancePercent = 0,
} where households.size > 0, "a building needs a household"

pub Building is Json

pub type TolerancePercent = Int where 0 <= it <= 10

// How far good meters may be over the main one.
pub fn Building.tolerance(self) -> Liters { Int(i128(@main_liters) * @tolerance_percent / 100) }

// What the building's own meters counted, common use's included.
pub fn Building.metered_liters(self) -> i128 {
  @households.sum(household => {
    if household.opening is some(opening) and household.closing is some(closing) {
      i128(closing) - opening
    } else {
      0
    }
  }) + if @common is :metered(liters) { liters } else { 0 }
}

// Returns a name that two households have, as `names.key` compares them.
pub fn Building.repeated_name(self) -> Text? {
  claim (result is none) == has_distinct_names(self)
  claim if result is some(name) { is_listed_twice(name, self) }

  var seen = Set<Text>()
  for done, household in @households {
    invariant every key in seen {
      any i in 0..done { names.key(@households[i].name) == key }
    }

    if not seen.add(names.key(household.name)) { return household.name }
  }

  none
}

pub spec fn has_distinct_names(building: Building) -> Bool {
  households = building.households
  every j in 0..households.size {
    every i in 0..j {
      names.key(households[i].name) != names.key(households[j].name)
    }
  }
}

pub spec fn is_listed_twice(name: Str, building: Building) -> Bool {
  households = building.households
  any j in 0..households.size {
    households[j].name == name and any i in 0..j {
      names.key(households[i].name) == names.key(households[j].name)
    }
  }
}

// The two differ at most in their households' readings and histories.
pub spec fn is_same_bill(a: Building, b: Building) -> Bool {
  a.period == b.period
    and a.tariff == b.tariff
    and a.main_liters == b.main_liters
    and a.common == b.common
    and a.pumps == b.pumps
    and a.standard_daily_liters == b.standard_daily_liters
    and a.tolerance_percent == b.tolerance_percent
    and a.households.size == b.households.size
    and every at, household in a.households { is_same_home(household, b.households[at]) }
}

spec fn is_same_home(a: Household, b: Household) -> Bool {
  a.name == b.name and a.floor == b.floor and a.residents == b.residents and a.vacant == b.vacant
}

// `building` has each of the names that `other` has.
pub spec fn lists_all_of(building: Building, other: Building) -> Bool {
  every theirs in other.households {
    any ours in building.households { names.key(ours.name) == names.key(theirs.name) }
  }
}

pub fn Building.has_use_for(self, pump: Pump) -> Bool {
  @households.any(household => pump.serves(household.floor))
}

// `cost` is what it took to run the pump for the period.
pub data Pump { lowest_floor: Int, highest_floor: Int, cost: Coins }
  where lowest_floor <= highest_floor, "a pump's lowest floor can't be above its highest"

pub fn Pump.serves(self, floor: Int) -> Bool { @lowest_floor <= floor <= @highest_floor }

// The water for the garden, the laundry and the like.
pub type CommonUse = metered(Liters) | estimated(Liters)

pub data Household {
  name: Text,
  floor: Int,
  residents: u32,
  opening: Liters? = none,  // The private meter's reading at the start of the period.
  closing: Liters? = none,
  vacant: List<Period> = [],
  history: History? = none,
} where not names.is_blank(name), "a household needs a name"

pub spec fn is_read(household: Household) -> Bool {
  household.opening is not none and household.closing is not none
}

// What a household's meter counted, or 0 if it wasn't read.
pub spec fn reading_of(household: Household) -> Int {
  if household.opening is some(opening) and household.closing is some(closing) {
    closing - opening
  } else {
    0
  }
}

// What a household used in some earlier time when its meter was read.
pub data History { liters: Liters, person_days: Int }
  where person_days > 0, "a history needs at least one person-day"

pub type PersonDays = Int where it >= 0

pub fn Household.person_days(self, period: Period) -> PersonDays {
  Int(@residents) * period.occupied_days(@vacant)
}

// Why a building's bill can't be divided.
pub type Refusal =
  | repeated_name(household: Text)
  | pump_serves_nobody(position: Size)
  | meter_ran_backward(household: Text)
  | meters_exceed_main(metered: i128, main: Liters)
  | estimate_too_large(household: Text)
  | bill_too_large

pub Refusal is Shown {
  fn text(self) -> Text {
    match self {
      :repeated_name(name) => "{name} is listed twice"
      :pump_serves_nobody(at) => "no household is on the floors that pump {at + 1} serves"
      :meter_ran_backward(name) => "{name}'s closing reading is below its opening one"
      :meters_exceed_main(metered, main) =>
        "the building's own meters add up to {metered} liters, but the main meter has only {main}"
      :estimate_too_large(name) => "the estimate for {name} is too large to count"
      :bill_too_large => "the bill is too large to count"
    }
  }
}
