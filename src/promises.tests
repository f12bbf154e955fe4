// Tries the spec's promises on whole generated buildings. The numbers are small, so that ties, odd
// coins and cut estimates are common.
import ./billing { Share, divide }
import ./building { Building, CommonUse, History, Household, Pump }
import ./samples { TierStep, june, rising_tariff }
import ./tariff { Tariff }

type Few = Int where 0 <= it <= 2
type Meter = read(u8) | lost(history: u8?)
data Flat { meter: Meter, floor: Few, residents: Few, was_away: Bool }

data Draw {
  first_price: u32,
  steps: List<TierStep>,
  standing_charge: u8,
  first: Flat,
  others: List<Flat>,
  common: u8,
  is_common_metered: Bool,
  unexplained: u8,
  pumps: List<(Few, u8)>,
}

fn Flat.household(self, name: Str) -> Household {
  var household = Household { name, floor: @floor, residents: u32(@residents) }
  if @was_away { household.vacant = [june(1, 10)] }
  match @meter {
    :read(liters) => household = Household { ..household, opening: 7, closing: 7 + Int(liters) }
    :lost(some(liters)) => household.history = History { liters, person_days: 40 }
    :lost(none) => {}
  }

  household
}

fn Draw.building(self) -> Building {
  var flats: List<Flat> = [@first]
  flats.extend(@others)
  metered = flats.sum(flat => if flat.meter is :read(liters) { Int(liters) } else { 0 })
  Building {
    period: june(1, 30),
    tariff: Tariff { ..rising_tariff(@first_price, @steps), standing_charge: @standing_charge },
    main_liters: metered + @common + @unexplained,
    common: if @is_common_metered { CommonUse.metered(@common) } else { :estimated(@common) },
    households: List.filled_by(flats.size, at => flats[at].household("flat {at}")),
    pumps: @pumps.map(((reach, cost)) => {
      Pump { lowest_floor: @first.floor, highest_floor: @first.floor + reach, cost }
    }),
    standard_daily_liters: 1,
  }
}

// The same building, after one household has run `extra` more liters through its meter and the
// main.
fn with_more_use(building: Building, at: Size, extra: u8) -> Building? {
  var changed = copy building
  changed.households[at].closing = (try building.households[at].closing) + extra
  changed.main_liters += extra
  changed
}

test "the shares add up to the bill, and the water to the main meter" (draw: Draw) {
  building = draw.building()
  statement = divide(building)
  pumps = draw.pumps.sum(((_, cost)) => Int(cost))
  expect statement.bill == building.tariff.cost(building.main_liters) + draw.standing_charge + pumps
  expect statement.shares.sum(share => share.total) == statement.bill
  expect statement.shares.sum(share => share.usage.liters)
      + statement.common_liters
      + statement.leaked_liters
    == building.main_liters
}

fn are_alike(a: Share, b: Share) -> Bool {
  a.usage.floor == b.usage.floor and a.usage.person_days == b.usage.person_days
}

test "among otherwise equal households, using less never costs more" (draw: Draw) {
  shares = divide(draw.building()).shares
  for a in shares {
    for b in shares {
      if are_alike(a, b) and a.usage.liters < b.usage.liters { expect a.total <= b.total }
    }
  }
}

test "taking more leaves lighter users' water charges alone, and never lowers one's own" (
  draw: Draw,
  pick: u8,
  extra: u8,
) {
  building = draw.building()
  heavy = Int(pick) % building.households.size
  changed = with_more_use(building, heavy, extra) else return
  before = divide(building).shares
  after = divide(changed).shares
  expect after[heavy].charges.consumption >= before[heavy].charges.consumption
  for at, share in before {
    if share.usage.liters >= before[heavy].usage.liters { continue }
    expect after[at].charges
      == billing.Charges { ..share.charges, pumping: after[at].charges.pumping }
  }
}

test "nobody pays for the layers above their own use" (draw: Draw) {
  building = draw.building()
  statement = divide(building)
  base = statement.common_liters + statement.leaked_liters
  for share in statement.shares {
    liters = share.usage.liters
    capped = statement.shares.sum(other => min(other.usage.liters, liters))
    lighter = statement.shares.filter(other => other.usage.liters < liters)
    left = building.tariff.cost(base + capped)
      - building.tariff.cost(base)
      - lighter.sum(other => other.charges.consumption)
    sharers = statement.shares.size - lighter.size
    expect (share.charges.consumption - 1) * sharers <= left
  }
}
