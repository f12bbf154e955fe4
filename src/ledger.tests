import ./building { History, Household, Pump }
import ./samples { nth_bill, read_at }

fn ledger_of(bills: [Building]) -> Ledger {
  var ledger = Ledger.new()
  for bill in bills { ledger = ledger.with_bill(bill) }
  ledger
}

// The household's liters in each bill, as they're now divided.
fn liters_of(name: Str, ledger: Ledger) -> List<Int> {
  ledger.bills.map(bill => {
    statement = billing.divide(bill)
    (statement.share_of(name) else panic("it's in every bill")).usage.liters
  })
}

test "a stretch's liters replace its estimates, within what the other meters leave" {
  ledger = ledger_of([
    Building {
      ..nth_bill(0, 1000, [read_at("A", 0, 500), read_at("B", 0)]),
      common: :metered(400),
    },
    nth_bill(1, 9000, [read_at("B", closing: 800), read_at("A", closing: 600)]),
  ])

  expect liters_of("B", ledger) == [100, 700]
  expect (ledger.spread_positions, ledger.unbilled_liters) == ([0], 0)
}

test "an estimate takes no room, and is cut for spread liters" {
  ledger = ledger_of([
    Building { ..nth_bill(0, 3000, [read_at("A"), read_at("B", 0)]), common: :estimated(1500) },
    nth_bill(1, 9000, [read_at("A"), read_at("B", closing: 4000)]),
  ])

  expect (liters_of("A", ledger), liters_of("B", ledger)) == ([500, 1500], [2000, 2000])
}

test "stretches that end together go fewest liters first, and then as that bill lists them" {
  ledger = ledger_of([
    nth_bill(0, 500, [read_at("A", 0), read_at("B", 0), read_at("C", 0)]),
    nth_bill(1, 500, [
      read_at("C", closing: 700),
      read_at("B", closing: 600),
      read_at("A", closing: 600),
    ]),
  ])

  expect ["A", "B", "C"].map(name => liters_of(name, ledger)) == [[200, 200], [300, 300], [0, 0]]
  expect ledger.unbilled_liters == 900

  later = ledger.with_bill(nth_bill(2, 0, [read_at("A"), read_at("B"), read_at("C")]))
  expect (later.spread_positions, later.unbilled_liters) == ([], 0)
}

test "a stretch is refused just if it exceeds its periods' room before any spreading" {
  ledger = ledger_of([nth_bill(0, 100, [read_at("A", 0), read_at("B", 0)])])
  full = nth_bill(1, 50, [read_at("A", closing: 20), read_at("B", closing: 150)])
  expect ledger.with_bill(full).unbilled_liters == 20
  expect ledger.with_bill(Building { ..full, main_liters: 49 }) fails Mistake.stretch_exceeds_room(
    "B",
    150,
    149,
  )
}

fn tolerant(at: Int, main_liters: Liters, take households: List<Household>) -> Building {
  Building { ..nth_bill(at, main_liters, households), tolerance_percent: 10 }
}

test "a stretch may exceed its room by its periods' tolerances, each rounded down" {
  ledger = ledger_of([tolerant(0, 109, [read_at("A", 0, 9), read_at("B", 0)])])
  full = tolerant(1, 59, [read_at("A", closing: 18), read_at("B", closing: 165)])
  expect ledger.with_bill(full).unbilled_liters == 0

  // B's 110 and 55 liters are trimmed along with A's.
  expect liters_of("A", ledger.with_bill(full)) == [4, 6]
  expect liters_of("B", ledger.with_bill(full)) == [105, 53]

  over = tolerant(1, 59, [read_at("A", closing: 18), read_at("B", closing: 166)])
  expect ledger.with_bill(over) fails Mistake.stretch_exceeds_room("B", 166, 150)
}

test "overlapping stretches share the tolerances, and only the rest is unbilled" {
  ledger = ledger_of([
    tolerant(0, 100, [read_at("A", 0), read_at("B", 0)]),
    tolerant(1, 100, [read_at("A", closing: 205), read_at("B", closing: 220)]),
  ])

  expect ledger.bills.map(bill => bill.households.map(each => each.closing))
    == [[105, 5], [100, 10]]
  expect ledger.unbilled_liters == 205
}

test "a carried opening counts as a reading for an excess, and a stretch may end in one" {
  next = tolerant(1, 100, [read_at("A", closing: 104), read_at("B", closing: 0)])
  all_read = ledger_of([tolerant(0, 100, [read_at("A", 0, 0), read_at("B", 0, 0)]), next])
  expect liters_of("A", all_read) == [0, 100]

  ledger = ledger_of([tolerant(0, 100, [read_at("A", 0, 0), read_at("B", 0)])])
  expect liters_of("A", ledger.with_bill(next)) == [0, 100]
  expect ledger.with_bill(Building { ..next, tolerance_percent: 3 }) fails Mistake.in_building(
    :meters_exceed_main(104, 100)
  )
}

test "a bill that has an excess gives a stretch no room, and that much less tolerance" {
  ledger = ledger_of([tolerant(0, 100, [read_at("A", 0, 104), read_at("B", 0)])])
  full = tolerant(1, 100, [read_at("A", closing: 184), read_at("B", closing: 36)])
  expect ledger.with_bill(full).bills.map(bill => bill.households[1].closing) == [6, 30]

  over = tolerant(1, 100, [read_at("A", closing: 184), read_at("B", closing: 37)])
  expect ledger.with_bill(over) fails Mistake.stretch_exceeds_room("B", 37, 20)
}

test "a bill has to start the day after the previous one, with the same households" {
  both: List<Household> = [read_at("A"), read_at("B")]
  ledger = ledger_of([nth_bill(1, 0, both)])
  expect ledger.with_bill(nth_bill(each(0, 1, 3), 0, both)) fails Mistake.period_out_of_step
  expect ledger.with_bill(nth_bill(2, 0, [read_at("a")])) fails Mistake.household_missing("B")
  expect ledger.with_bill(nth_bill(2, 0, both + [read_at("C")])) fails Mistake.household_added("C")
}

test "a building's own mistakes are found once its readings are carried" {
  ledger = ledger_of([nth_bill(0, 10, [read_at("A", 0, 10)])])
  expect ledger.with_bill(nth_bill(1, 4, [read_at("A", closing: 15)])) fails Mistake.in_building(
    :meters_exceed_main(5, 4)
  )
  expect ledger.with_bill(nth_bill(1, 9, [
    read_at("A", closing: 15),
    read_at("a", closing: 12),
  ])) fails Mistake.in_building(:repeated_name("a"))

  pump = Pump { lowest_floor: 7, highest_floor: 7, cost: 1 }
  expect ledger.with_bill(Building {
    ..nth_bill(1, 0, [read_at("A")]),
    pumps: [pump],
  }) fails Mistake.in_building(:pump_serves_nobody(0))
}

test "a reading that can't follow the last known one is the bill's mistake" {
  ledger = ledger_of([nth_bill(0, 10, [read_at("A", 5)])])
  higher = nth_bill(1, 10, [read_at("A", 6)])
  expect ledger.with_bill(higher) fails Mistake.opening_too_high("A", 5)

  backward = nth_bill(1, 10, [read_at("A", closing: 4)])
  expect ledger.with_bill(backward) fails Mistake.in_building(:meter_ran_backward("A"))
}

test "an estimate that's too large is no mistake in the bill where its stretch ends" {
  ledger = ledger_of([nth_bill(0, 10, [read_at("A", 0)])])
  unread = Household {
    ..read_at("A"),
    history: History { liters: Int.max_value(), person_days: 1 },
  }

  expect ledger.with_bill(nth_bill(1, 10, [unread])) fails Mistake.in_building(
    :estimate_too_large("A")
  )
  expect liters_of("A", ledger.with_bill(nth_bill(1, 10, [Household { ..unread, closing: 8 }])))
    == [4, 4]
}

test "unbilled liters that are too many to count are refused" {
  most = Int.max_value()
  ledger = ledger_of([nth_bill(0, most, [read_at("A", 0), read_at("B", 0), read_at("C", 0)])])
  two: List<Household> = [read_at("A", closing: most), read_at("B", closing: most)]
  expect ledger.with_bill(nth_bill(1, 0, two + [read_at("C")])).unbilled_liters == most
  expect ledger.with_bill(
    nth_bill(1, 0, two + [read_at("C", closing: 1)])
  ) fails Mistake.sum_too_large
}
