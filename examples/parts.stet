// Uses the library's parts one at a time, on a building where Bo's meter wasn't read.
import json
import ../src/apportion
import ../src/billing
import ../src/building { Building, Refusal }
import ../src/metering
import ../src/ledger { Ledger, Mistake }
import ../src/names
import ../src/pumping
import ../src/report
import ../src/serial
import ../src/settling
import ../src/units { Liters }

const june = """
  \{"period": \{"first": "2026-06-01", "last": "2026-06-30"},
   "tariff": \{"tiers": [\{"above_liters": 0, "price": 100}, \{"above_liters": 10000, "price": 500}]},
   "main_liters": 12000,
   "pumps": [\{"lowest_floor": 2, "highest_floor": 2, "cost": 70}],
   "households": [\{"name": "Ada", "floor": 1, "residents": 1, "opening": 500, "closing": 2500},
                  \{"name": "Bo", "floor": 2, "residents": 2}]}
  """

fn main() {
  building = json.decode_strict<Building>(june)
  water = metering.balance(building)
  volumes: List<Liters> = water.usages.map(usage => usage.liters).sorted()
  Console.print("Liters: {volumes}, and {water.leaked_liters} leaked")

  tariff = building.tariff
  base = water.common_liters
  Console.print("Water: {serial.charges(tariff, base, volumes)}")
  Console.print("Leaks: {serial.leak_charges(tariff, base, water.leaked_liters, volumes)}")
  Console.print("Pumping: {pumping.charges(building.pumps, water.usages)}")
  Console.print("100 coins by residents: {apportion.split(100, [1, 2])}")

  pasted = "\u{200f}Flat\u{a0} 1"
  Console.print("Compared as: {names.key(pasted)}, and blank: {names.is_blank(pasted)}")

  statement = billing.divide(building)
  share = statement.share_of("bo") else panic("Bo lives here")
  Console.print(report.slip(statement, share, 2).lines()[1])

  _ = billing.divide(Building { ..building, main_liters: 1000 }) catch Refusal(refusal) {
    Console.print("Refused: {refusal}")
  }

  Console.print("Due: {settling.settle([building]).shares.filter_map(each => each.due)}")
  _ = Ledger.new().with_bill(building).with_bill(building) catch Mistake(mistake) {
    Console.print("June again: {mistake}")
  }
}
