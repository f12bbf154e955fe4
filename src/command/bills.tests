// Writes the command's input. These records have README.md's fields, and are kept apart from the
// library's so that renaming one of those fails a test. A field that's none is left out.
import json { Json }
import server/scenarios { CommandResult, run_command }

pub data Bill {
  period: Period = june,
  tariff: Tariff = three_tiers,
  main_liters: Int,
  common: CommonUse? = none,
  tolerance_percent: Int? = none,
  standard_daily_liters: Int? = none,
  households: List<Flat>,
  pumps: List<Pump>? = none,
}

pub Bill is Json

pub data Period { first: Text, last: Text }
pub data Tariff { tiers: List<Tier>, standing_charge: Int? = none }
pub data Tier { above_liters: Int, price: Int }
pub type CommonUse = metered(Int) | estimated(Int)
pub data Pump { lowest_floor: Int, highest_floor: Int, cost: Int }
pub data History { liters: Int, person_days: Int }

pub data Flat {
  name: Text,
  floor: Int,
  residents: Int,
  opening: Int?,
  closing: Int?,
  vacant: List<Period>? = none,
  history: History? = none,
}

pub const june = Period { first: "2026-06-01", last: "2026-06-30" }
pub const july = Period { first: "2026-07-01", last: "2026-07-31" }
pub const august = Period { first: "2026-08-01", last: "2026-08-31" }

pub const three_tiers = tariff([(0, 120), (10_000, 240), (20_000, 600)], standing_charge: 900)

// Each tier is given as the liters where it starts, and its price.
pub fn tariff(tiers: [(Int, Int)], standing_charge: Int? = none) -> Tariff {
  Tariff {
    tiers: tiers.map(((above_liters, price)) => Tier { above_liters, price }),
    standing_charge,
  }
}

// It's on the floor that its name starts with, as in "3A", or else on the first.
pub fn flat(name: Str, opening: Int? = none, closing: Int? = none, residents: Int = 1) -> Flat {
  Flat { name, floor: name.first_bytes(1).to_int() else 1, residents, opening, closing }
}

pub fn run_bill(bill: Bill, options: Str = "") -> CommandResult {
  run_command("- {options}", input: json.encode(bill))
}

pub fn run_settle(bills: List<Bill>, options: Str = "") -> CommandResult {
  run_command("- --settle {options}", input: json.encode(bills))
}
