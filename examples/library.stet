// Calls the library directly. Ada pays 200 cents, and Bo, who alone reached the dear tier, 2,800.
import time
import ../src/billing
import ../src/building { Building, Household }
import ../src/period { Period }
import ../src/tariff { Tariff, Tier }

fn main() {
  building = Building {
    period: Period {
      first: time.Date { year: 2026, month: 6, day: 1 },
      last: time.Date { year: 2026, month: 6, day: 30 },
    },
    tariff: Tariff {
      tiers: [Tier { above_liters: 0, price: 100 }, Tier { above_liters: 10_000, price: 500 }],
    },
    main_liters: 14_000,
    households: [
      Household { name: "Ada", floor: 1, residents: 1, opening: 500, closing: 2500 },
      Household { name: "Bo", floor: 2, residents: 1, opening: 0, closing: 12_000 },
    ],
  }

  statement = billing.divide(building)
  for share in statement.shares { Console.print("{share.name} pays {share.total} cents") }
}
