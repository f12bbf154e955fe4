// These tests run the real main on a simulated machine.
import server/scenarios { CommandResult, run_command }
import ./command/running { printed, refusal, tower, two_months, with_tool }

// June's bill for a building with 2,000 liters of common use, whose tiers start at 10 and 20 m³.
fn small_building(main_liters: Int, households: [Text], pumps: Str = "") -> Text {
  tiers = `{"above_liters": 0, "price": 120}, {"above_liters": 10000, "price": 240}, `
    + `{"above_liters": 20000, "price": 600}`
  """
    \{"period": \{"first": "2026-06-01", "last": "2026-06-30"},
     "tariff": \{"tiers": [{tiers}], "standing_charge": 900},
     "main_liters": {main_liters}, "common": \{"metered": 2000},
     "households": [{households.join(", ")}], "pumps": [{pumps}]}
    """
}

fn flat(floor: Int, residents: Int, liters: Int? = none) -> Text {
  readings = liters.map(used => ", \"opening\": 1000, \"closing\": {1000 + used}") else ""
  "\{\"name\": \"{floor}A\", \"floor\": {floor}, \"residents\": {residents}{readings}}"
}

// The same building's bill for June, July or August.
fn bill_for(month: Int, main_liters: Int, households: [Text], pumps: Str = "") -> Text {
  small_building(main_liters, households, pumps)
    .replace("06-01", "0{month}-01")
    .replace("06-30", "0{month}-{if month == 6 { 30 } else { 31 }}")
}

// Flat 1A, 2A or 3A, with just the readings that were taken. Two people live in 3A.
fn entry(floor: Int, opening: Int? = none, closing: Int? = none) -> Text {
  json.object()
    .text("name", "{floor}A")
    .int("floor", floor)
    .int("residents", if floor == 3 { 2 } else { 1 })
    .int("opening", opening)
    .int("closing", closing)
    .finish()
}

fn june_without_3a(main_liters: Int) -> Text {
  bill_for(6, main_liters, [entry(1, 1000, 3000), entry(2, 1000, 5000), entry(3, 1000)])
}

fn july_with_3a(main_liters: Int, closing: Int) -> Text {
  bill_for(7, main_liters, [
    entry(1, closing: 5000),
    entry(2, closing: 9000),
    entry(3, closing: closing),
  ])
}

fn run_settle(bills: [Text], options: Str = "") -> CommandResult {
  run_command("- --settle {options}", input: "[{bills.join(", ")}]")
}

// The bill with a `tolerance_percent`, which is given as JSON.
fn with_tolerance(bill: Str, percent: Str) -> Text {
  bill.replace(`"main_liters"`, "\"tolerance_percent\": {percent}, \"main_liters\"")
}

const third_tier = `, {"above_liters": 20000, "price": 600}`

// The flats' meters come to 18,300 liters, and common use's to 2,000.
fn two_tier_june(main_liters: Int, pumps: Str = "") -> Text {
  small_building(main_liters, [flat(1, 1, 2100), flat(2, 1, 4100), flat(3, 2, 12_100)], pumps)
    .replace(third_tier, "")
}

test "meters that are a little over the main one are trimmed to fit" with scenarios {
  expected = """
    Household  Reading  Liters  Water  Common  Leaks  Standing  Pumping  Total
    1A         meter     2,000   2.40    0.60   0.00      3.00     0.00   6.00
    2A         meter     4,000   6.00    0.60   0.00      3.00     4.00  13.60
    3A         meter    12,000  25.20    1.20   0.00      3.00    12.00  41.40
    All                 18,000  33.60    2.40   0.00      9.00    16.00  61.00

    Common use was 2,000 liters, and leaks took 0 liters.
    The meters were 300 liters over the main one, and were trimmed to fit.
    """

  bill = two_tier_june(20_000, `{"lowest_floor": 2, "highest_floor": 3, "cost": 1600}`)
  with_tool(() => {
    expect run_command("-", input: with_tolerance(bill, "2")) == printed(expected)
  })
}

test "a slip says that the meters were trimmed, after the estimate that was cut" with scenarios {
  expected = """
    2A, floor 2, 30 person-days
    Used 4,000 liters, by meter

    Water     4.80
    Common    0.00
    Leaks     0.00
    Standing  3.00
    Pumping   0.00
    Total     7.80

    The building's bill was 40.20.
    Common use was 0 liters, and leaks took 0 liters.
    The estimates were cut to fit the main meter.
    The meters were 300 liters over the main one, and were trimmed to fit.
    """

  input = with_tolerance(two_tier_june(18_000).replace("metered", "estimated"), "2")
  with_tool(() => {
    expect run_command("- --for 2A", input: input) == printed(expected)
  })
}

test "JSON has the excess, and a liter more than the tolerance is refused" with scenarios {
  expected = `{"bill":180588,"common_liters":0,"leaked_liters":0,"estimates_were_cut":false,`
    + `"excess_liters":400,"shares":[{"name":"3A",`
    + `"usage":{"position":0,"floor":3,"person_days":60,"liters":12316,"source":"meter"},`
    + `"charges":{"consumption":127792,"common":0,"leak":0,"standing":0,"pumping":0},`
    + `"total":127792},{"name":"1A",`
    + `"usage":{"position":1,"floor":1,"person_days":30,"liters":3866,"source":"meter"},`
    + `"charges":{"consumption":26392,"common":0,"leak":0,"standing":0,"pumping":0},`
    + `"total":26392},{"name":"2A",`
    + `"usage":{"position":2,"floor":2,"person_days":30,"liters":3867,"source":"meter"},`
    + `"charges":{"consumption":26404,"common":0,"leak":0,"standing":0,"pumping":0},`
    + `"total":26404}]}`
  input = `{"period": {"first": "2026-06-01", "last": "2026-06-30"}, "tariff": {"tiers": `
    + `[{"above_liters": 0, "price": 6000}, {"above_liters": 10000, "price": 12000}]}, `
    + `"main_liters": 20049, "tolerance_percent": 2, `
    + "\"households\": [{entry(3, 0, 12_449)}, {entry(1, 0, 4000)}, {entry(2, 0, 4000)}]}"
  with_tool(() => {
    expect run_command("- --json", input: input) == printed(expected)
    expect run_command("-", input: input.replace("12449", "12450")) == refusal(
      "the building's own meters add up to 20450 liters, but the main meter has only 20049"
    )
  })
}

test "an excess cuts an unread household's estimate to nothing" with scenarios {
  expected = """
    Household  Reading              Liters  Water  Common  Leaks  Standing  Pumping  Total
    1A         estimate (standard)       0   0.00    0.60   0.00      3.00     0.00   3.60
    2A         meter                 6,050   9.72    0.60   0.00      3.00     0.00  13.32
    3A         meter                11,950  23.88    1.20   0.00      3.00     0.00  28.08
    All                             18,000  33.60    2.40   0.00      9.00     0.00  45.00

    Common use was 2,000 liters, and leaks took 0 liters.
    The estimates were cut to fit the main meter.
    The meters were 300 liters over the main one, and were trimmed to fit.
    """

  bill = small_building(20_000, [entry(1, 1000), flat(2, 1, 6200), flat(3, 2, 12_100)])
    .replace(third_tier, "")
  with_tool(() => {
    expect run_command("-", input: with_tolerance(bill, "10")) == printed(expected)
    expect run_command("-", input: with_tolerance(bill, "1")) == refusal(
      "the building's own meters add up to 20300 liters, but the main meter has only 20000"
    )
  })
}

test "a tolerance has to be a whole number from 0 to 10" with scenarios {
  (percent, reason) = each(
    ("11", "must be 0 to 10"),
    ("-1", "must be 0 to 10"),
    ("2.5", "must be a whole number"),
    (`"2"`, "must be a whole number"),
    ("null", "is null"),
  )

  bill = with_tolerance(two_tier_june(21_000), percent)
  with_tool(() => {
    expect run_command("-", input: bill) == refusal("\"tolerance_percent\": {reason}")
    expect run_settle([bill]) == refusal("bill 1: \"tolerance_percent\": {reason}")
  })
}

test "a tolerance changes nothing that's printed of a bill with no excess" with scenarios {
  bill = each(tower.utf8_lossy(), two_tier_june(20_300))
  command = each("-", "- --json", "- --for 2A")
  with_tool(() => {
    expect run_command(command, input: with_tolerance(bill, "10"))
      == CommandResult { stdout: run_command(command, input: bill).stdout }
  })
}

test "openings and histories are carried from readings that weren't trimmed" with scenarios {
  expected = """
    Household  Reading             Liters  Water  Common  Leaks  Standing  Pumping  Total  Settled    Due
    1A         meter                2,000   2.40    0.60   0.12      3.00     0.00   6.12     0.00   6.12
    2A         meter                4,000   6.00    0.60   0.30      3.00     0.00   9.90     0.00   9.90
    3A         estimate (history)  12,100  25.44    1.20   0.30      3.00     0.00  29.94     0.00  29.94
    All                            18,100  33.84    2.40   0.72      9.00     0.00  45.96     0.00  45.96

    Common use was 2,000 liters, and leaks took 300 liters.
    """

  june = with_tolerance(two_tier_june(20_000), "2")
  july = bill_for(7, 20_400, [entry(1, closing: 5100), entry(2, closing: 9100), entry(3)])
    .replace("07-31", "07-30")
    .replace(third_tier, "")
  with_tool(() => {
    expect run_settle([june, with_tolerance(july, "2")]) == printed(expected)
    expect run_settle([june]).stdout.ends_with("over the main one, and were trimmed to fit.\n")
    expect run_settle([june], "--json").stdout
      .contains(`"estimates_were_cut":false,"excess_liters":300,"unbilled_liters":0,`)
  })
}

test "a stretch that's within its periods' tolerances is trimmed with the others" with scenarios {
  expected = """
    Household  Reading         Liters  Water  Common  Leaks  Standing  Pumping  Total  Settled    Due
    1A         meter            1,866   2.24    0.60   0.00      3.00     0.00   5.84    -1.68   4.16
    2A         meter            3,867   5.60    0.60   0.00      3.00     0.00   9.20    -3.00   6.20
    3A         meter (spread)  12,267  25.76    1.20   0.00      3.00     0.00  29.96     4.68  34.64
    All                        18,000  33.60    2.40   0.00      9.00     0.00  45.00     0.00  45.00

    Common use was 2,000 liters, and leaks took 0 liters.
    The meters were 400 liters over the main one, and were trimmed to fit.
    """

  june = with_tolerance(june_without_3a(20_000).replace(third_tier, ""), "1")
  july = with_tolerance(july_with_3a(20_000, 25_600).replace(third_tier, ""), "2")
  with_tool(() => { expect run_settle([june, july]) == printed(expected) })
}

// The same flat, with one resident.
fn lone_entry(floor: Int, opening: Int? = none, closing: Int? = none) -> Text {
  entry(floor, opening, closing).replace(`"residents":2`, `"residents":1`)
}

// A bill with 20,000 liters on the main meter, a tolerance and no common use.
fn tolerant_bill(month: Int, percent: Int, households: [Text]) -> Text {
  with_tolerance(bill_for(month, 20_000, households), "{percent}")
    .replace(`, "common": {"metered": 2000}`, "")
}

test "an empty flat that wasn't read doesn't turn the tolerance off" with scenarios {
  expected = """
    Household  Reading              Liters  Water  Common  Leaks  Standing  Pumping  Total
    1A         estimate (standard)       0   0.00    0.00   0.00      3.00     0.00   3.00
    2A         meter                 8,000  13.20    0.00   0.00      3.00     0.00  16.20
    3A         meter                12,000  22.80    0.00   0.00      3.00     0.00  25.80
    All                             20,000  36.00    0.00   0.00      9.00     0.00  45.00

    Common use was 0 liters, and leaks took 0 liters.
    The meters were 300 liters over the main one, and were trimmed to fit.
    """

  empty = entry(1, 0).replace(`"residents":1`, `"residents":0`)
  bill = tolerant_bill(6, 2, [empty, entry(2, 0, 8150), lone_entry(3, 0, 12_150)])
  with_tool(() => { expect run_command("-", input: bill) == printed(expected) })
}

test "nor does a stretch that ends in the bill" with scenarios {
  bills = [
    tolerant_bill(6, 2, [entry(1, 0), entry(2, 0, 7000), entry(3, 0, 12_000)]),
    tolerant_bill(7, 2, [
      entry(1, closing: 1000),
      entry(2, closing: 15_150),
      entry(3, closing: 24_150),
    ]),
  ]

  with_tool(() => {
    statement = json.decode<billing.Statement>(run_settle(bills, "--json").stdout)
    expect statement.shares.map(share => share.usage.liters) == [0, 8000, 12_000]
    expect (statement.excess_liters, statement.unbilled_liters) == (300, 0)
  })
}

test "an unread household shares an excess with its neighbors, once it's read" with scenarios {
  expected = """
    Household  Reading         Liters  Water  Common  Leaks  Standing  Pumping  Total  Settled    Due
    1A         meter (spread)   2,800   3.36    0.00   0.00      3.00     0.00   6.36     1.44   7.80
    2A         meter            2,600   3.12    0.00   0.00      3.00     0.00   6.12    -0.72   5.40
    3A         meter           14,600  29.52    0.00   0.00      3.00     0.00  32.52    -0.72  31.80
    All                        20,000  36.00    0.00   0.00      9.00     0.00  45.00     0.00  45.00

    Common use was 0 liters, and leaks took 0 liters.
    The meters were 1,200 liters over the main one, and were trimmed to fit.
    """

  bills = [
    tolerant_bill(6, 9, [entry(1, 0), entry(2, 0, 3000), lone_entry(3, 0, 15_000)]),
    tolerant_bill(7, 9, [
      entry(1, closing: 7000),
      entry(2, closing: 6000),
      lone_entry(3, closing: 30_000),
    ]),
  ]

  with_tool(() => { expect run_settle(bills) == printed(expected) })
}

test "a stretch takes the tolerance that excesses have left, and not a liter more" with scenarios {
  expected = `{"bill":4500,"common_liters":0,"leaked_liters":0,"estimates_were_cut":false,`
    + `"excess_liters":600,"unbilled_liters":0,"shares":[{"name":"1A",`
    + `"usage":{"position":0,"floor":1,"person_days":31,"liters":100,"source":"spread"},`
    + `"charges":{"consumption":12,"common":0,"leak":0,"standing":300,"pumping":0},`
    + `"total":312,"settled":12,"due":324},{"name":"2A",`
    + `"usage":{"position":1,"floor":2,"person_days":31,"liters":7950,"source":"meter"},`
    + `"charges":{"consumption":1314,"common":0,"leak":0,"standing":300,"pumping":0},`
    + `"total":1614,"settled":-6,"due":1608},{"name":"3A",`
    + `"usage":{"position":2,"floor":3,"person_days":31,"liters":11950,"source":"meter"},`
    + `"charges":{"consumption":2274,"common":0,"leak":0,"standing":300,"pumping":0},`
    + `"total":2574,"settled":-6,"due":2568}]}`
  june = tolerant_bill(6, 3, [entry(1, 0), entry(2, 0, 8150), lone_entry(3, 0, 12_150)])
  july = tolerant_bill(7, 3, [
    entry(1, closing: 600),
    entry(2, closing: 16_300),
    lone_entry(3, closing: 24_300),
  ])
  with_tool(() => {
    expect run_settle([june, july], "--json") == printed(expected)
    expect run_settle([june, july.replace(":600", ":601")]) == refusal(
      "bill 2: 1A's meter counted 601 liters since it was last read, "
        + "but those periods have room for only 0"
    )
  })
}
