// Meters that are over the main one, first in one bill and then in lists of them.
import json
import server/scenarios { CommandResult, run_command }
import ../billing
import ./bills { Bill, Period, Pump, flat, july, run_bill, run_settle, tariff }
import ./running { changed, printed, refusal, tower, with_tool }

const two_tiers = tariff([(0, 120), (10_000, 240)], standing_charge: 900)

// The flats' meters come to 18,300 liters, so with common use's there's an excess of 300.
const june_with_excess = Bill {
  tariff: two_tiers,
  main_liters: 20_000,
  common: :metered(2000),
  tolerance_percent: 2,
  households: [
    flat("1A", 1000, 3100),
    flat("2A", 1000, 5100),
    flat("3A", 1000, 13_100, residents: 2),
  ],
}

test "meters that are a little over the main one are trimmed to fit" with scenarios {
  expected = """
    Household  Reading  Liters  Water  Common  Leaks  Standing  Pumping  Total
    1A         meter     2,000   2.40    0.60   0.00      3.00     0.00   6.00
    2A         meter     4,000   6.00    0.60   0.00      3.00     4.00  13.60
    3A         meter    12,000  25.20    1.20   0.00      3.00    12.00  41.40
    All                 18,000  33.60    2.40   0.00      9.00    16.00  61.00

    Common use was 2,000 liters, and leaks took 0 liters.
    The meters were 300 liters over the main one, and were trimmed to fit.
    """

  pump = Pump { lowest_floor: 2, highest_floor: 3, cost: 1600 }
  bill = Bill { ..june_with_excess, pumps: [pump] }
  with_tool(() => { expect run_bill(bill) == printed(expected) })
}

test "what a light user's liters can't cover is trimmed off the others" with scenarios {
  expected = """
    Household  Reading  Liters  Water  Common  Leaks  Standing  Pumping  Total
    1A         meter         0   0.00    0.60   0.00      3.00     0.00   3.60
    2A         meter     6,000   9.60    0.60   0.00      3.00     0.00  13.20
    3A         meter    12,000  24.00    1.20   0.00      3.00     0.00  28.20
    All                 18,000  33.60    2.40   0.00      9.00     0.00  45.00

    Common use was 2,000 liters, and leaks took 0 liters.
    The meters were 1,000 liters over the main one, and were trimmed to fit.
    """

  bill = Bill {
    main_liters: 20_000,
    common: :metered(2000),
    tolerance_percent: 5,
    households: [flat("1A", 0, 100), flat("2A", 0, 6450), flat("3A", 0, 12_450, residents: 2)],
  }

  with_tool(() => { expect run_bill(bill) == printed(expected) })
}

test "common use that's over the main meter by itself is refused" with scenarios {
  bill = Bill {
    main_liters: 1000,
    common: :metered(1010),
    tolerance_percent: 2,
    households: [flat("1A", 0, 0)],
  }

  with_tool(() => {
    expect run_bill(bill) == refusal(
      "the building's own meters add up to 1010 liters, but the main meter has only 1000"
    )
  })
}

test "a slip says that the meters were trimmed, after the estimate that was cut" with scenarios {
  expected = """
    2A, floor 2, 30 person-days
    Used 4,000 liters, by meter

    Water     4.80
    Common    0.00
    Leaks     0.00
    Standing  3.00
    Pumping   0.00
    Total     7.80

    The building's bill was 40.20.
    Common use was 0 liters, and leaks took 0 liters.
    The estimates were cut to fit the main meter.
    The meters were 300 liters over the main one, and were trimmed to fit.
    """

  bill = Bill { ..june_with_excess, main_liters: 18_000, common: :estimated(2000) }
  with_tool(() => { expect run_bill(bill, "--for 2A") == printed(expected) })
}

test "JSON has the excess, and a liter more than the tolerance is refused" with scenarios {
  expected = `{"bill":180588,"common_liters":0,"leaked_liters":0,"estimates_were_cut":false,`
    + `"excess_liters":400,"shares":[{"name":"3A",`
    + `"usage":{"position":0,"floor":3,"person_days":60,"liters":12316,"source":"meter"},`
    + `"charges":{"consumption":127792,"common":0,"leak":0,"standing":0,"pumping":0},`
    + `"total":127792},{"name":"1A",`
    + `"usage":{"position":1,"floor":1,"person_days":30,"liters":3866,"source":"meter"},`
    + `"charges":{"consumption":26392,"common":0,"leak":0,"standing":0,"pumping":0},`
    + `"total":26392},{"name":"2A",`
    + `"usage":{"position":2,"floor":2,"person_days":30,"liters":3867,"source":"meter"},`
    + `"charges":{"consumption":26404,"common":0,"leak":0,"standing":0,"pumping":0},`
    + `"total":26404}]}`
  bill = Bill {
    tariff: tariff([(0, 6000), (10_000, 12_000)]),
    main_liters: 20_049,
    tolerance_percent: 2,
    households: [flat("3A", 0, 12_449, residents: 2), flat("1A", 0, 4000), flat("2A", 0, 4000)],
  }

  var over = copy bill
  over.households[0].closing = 12_450
  with_tool(() => {
    expect run_bill(bill, "--json") == printed(expected)
    expect run_bill(over) == refusal(
      "the building's own meters add up to 20450 liters, but the main meter has only 20049"
    )
  })
}

test "an excess cuts an unread household's estimate to nothing" with scenarios {
  expected = """
    Household  Reading              Liters  Water  Common  Leaks  Standing  Pumping  Total
    1A         estimate (standard)       0   0.00    0.60   0.00      3.00     0.00   3.60
    2A         meter                 6,050   9.72    0.60   0.00      3.00     0.00  13.32
    3A         meter                11,950  23.88    1.20   0.00      3.00     0.00  28.08
    All                             18,000  33.60    2.40   0.00      9.00     0.00  45.00

    Common use was 2,000 liters, and leaks took 0 liters.
    The estimates were cut to fit the main meter.
    The meters were 300 liters over the main one, and were trimmed to fit.
    """

  bill = Bill {
    tariff: two_tiers,
    main_liters: 20_000,
    common: :metered(2000),
    tolerance_percent: 10,
    households: [flat("1A", 1000), flat("2A", 1000, 7200), flat("3A", 1000, 13_100, residents: 2)],
  }

  with_tool(() => {
    expect run_bill(bill) == printed(expected)
    expect run_bill(Bill { ..bill, tolerance_percent: 1 }) == refusal(
      "the building's own meters add up to 20300 liters, but the main meter has only 20000"
    )
  })
}

test "an empty flat that wasn't read doesn't turn the tolerance off" with scenarios {
  expected = """
    Household  Reading              Liters  Water  Common  Leaks  Standing  Pumping  Total
    1A         estimate (standard)       0   0.00    0.00   0.00      3.00     0.00   3.00
    2A         meter                 8,000  13.20    0.00   0.00      3.00     0.00  16.20
    3A         meter                12,000  22.80    0.00   0.00      3.00     0.00  25.80
    All                             20,000  36.00    0.00   0.00      9.00     0.00  45.00

    Common use was 0 liters, and leaks took 0 liters.
    The meters were 300 liters over the main one, and were trimmed to fit.
    """

  bill = Bill {
    main_liters: 20_000,
    tolerance_percent: 2,
    households: [flat("1A", 0, residents: 0), flat("2A", 0, 8150), flat("3A", 0, 12_150)],
  }

  with_tool(() => { expect run_bill(bill) == printed(expected) })
}

test "a tolerance has to be a whole number from 0 to 10" with scenarios {
  (percent, reason) = each(
    ("11", "must be 0 to 10"),
    ("-1", "must be 0 to 10"),
    ("2.5", "must be a whole number"),
    (`"2"`, "must be a whole number"),
    ("null", "is null"),
  )

  valid = json.encode(Bill { ..june_with_excess, main_liters: 21_000 })
  input = changed(valid, `"tolerance_percent":2`, "\"tolerance_percent\":{percent}")
  with_tool(() => {
    expect run_command("-", input: input) == refusal("\"tolerance_percent\": {reason}")
    expect run_command("- --settle", input: "[{input}]")
      == refusal("bill 1: \"tolerance_percent\": {reason}")
  })
}

test "a tolerance changes nothing that's printed of a bill with no excess" with scenarios {
  exact = Bill { ..june_with_excess, main_liters: 20_300, tolerance_percent: none }
  strict = each(tower.utf8_lossy(), json.encode(exact))
  tolerant = changed(strict, `"main_liters"`, `"tolerance_percent": 10, "main_liters"`)
  command = each("-", "- --json", "- --for 2A")
  with_tool(() => {
    expect run_command(command, input: tolerant)
      == CommandResult { stdout: run_command(command, input: strict).stdout }
  })
}

test "openings and histories are carried from readings that weren't trimmed" with scenarios {
  expected = """
    Household  Reading             Liters  Water  Common  Leaks  Standing  Pumping  Total  Settled    Due
    1A         meter                2,000   2.40    0.60   0.12      3.00     0.00   6.12     0.00   6.12
    2A         meter                4,000   6.00    0.60   0.30      3.00     0.00   9.90     0.00   9.90
    3A         estimate (history)  12,100  25.44    1.20   0.30      3.00     0.00  29.94     0.00  29.94
    All                            18,100  33.84    2.40   0.72      9.00     0.00  45.96     0.00  45.96

    Common use was 2,000 liters, and leaks took 300 liters.
    """

  next = Bill {
    period: Period { first: "2026-07-01", last: "2026-07-30" },
    tariff: two_tiers,
    main_liters: 20_400,
    common: :metered(2000),
    tolerance_percent: 2,
    households: [flat("1A", closing: 5100), flat("2A", closing: 9100), flat("3A", residents: 2)],
  }

  with_tool(() => {
    expect run_settle([june_with_excess, next]) == printed(expected)
    expect run_settle([june_with_excess]).stdout
      .ends_with("over the main one, and were trimmed to fit.\n")
    expect run_settle([june_with_excess], "--json").stdout
      .contains(`"estimates_were_cut":false,"excess_liters":300,"unbilled_liters":0,`)
  })
}

test "a stretch that's within its periods' tolerances is trimmed with the others" with scenarios {
  expected = """
    Household  Reading         Liters  Water  Common  Leaks  Standing  Pumping  Total  Settled    Due
    1A         meter            1,866   2.24    0.60   0.00      3.00     0.00   5.84    -1.68   4.16
    2A         meter            3,867   5.60    0.60   0.00      3.00     0.00   9.20    -3.00   6.20
    3A         meter (spread)  12,267  25.76    1.20   0.00      3.00     0.00  29.96     4.68  34.64
    All                        18,000  33.60    2.40   0.00      9.00     0.00  45.00     0.00  45.00

    Common use was 2,000 liters, and leaks took 0 liters.
    The meters were 400 liters over the main one, and were trimmed to fit.
    """

  bills: List<Bill> = [
    Bill {
      tariff: two_tiers,
      main_liters: 20_000,
      common: :metered(2000),
      tolerance_percent: 1,
      households: [flat("1A", 1000, 3000), flat("2A", 1000, 5000), flat("3A", 1000, residents: 2)],
    },
    Bill {
      period: july,
      tariff: two_tiers,
      main_liters: 20_000,
      common: :metered(2000),
      tolerance_percent: 2,
      households: [
        flat("1A", closing: 5000),
        flat("2A", closing: 9000),
        flat("3A", closing: 25_600, residents: 2),
      ],
    },
  ]

  with_tool(() => { expect run_settle(bills) == printed(expected) })
}

test "a stretch that ends in a bill doesn't turn its tolerance off" with scenarios {
  bills: List<Bill> = [
    Bill {
      main_liters: 20_000,
      tolerance_percent: 2,
      households: [flat("1A", 0), flat("2A", 0, 7000), flat("3A", 0, 12_000, residents: 2)],
    },
    Bill {
      period: july,
      main_liters: 20_000,
      tolerance_percent: 2,
      households: [
        flat("1A", closing: 1000),
        flat("2A", closing: 15_150),
        flat("3A", closing: 24_150, residents: 2),
      ],
    },
  ]

  with_tool(() => {
    statement = json.decode<billing.Statement>(run_settle(bills, "--json").stdout)
    expect statement.shares.map(share => share.usage.liters) == [0, 8000, 12_000]
    expect (statement.excess_liters, statement.unbilled_liters) == (300, 0)
  })
}

test "an unread household shares an excess with its neighbors, once it's read" with scenarios {
  expected = """
    Household  Reading         Liters  Water  Common  Leaks  Standing  Pumping  Total  Settled    Due
    1A         meter (spread)   2,800   3.36    0.00   0.00      3.00     0.00   6.36     1.44   7.80
    2A         meter            2,600   3.12    0.00   0.00      3.00     0.00   6.12    -0.72   5.40
    3A         meter           14,600  29.52    0.00   0.00      3.00     0.00  32.52    -0.72  31.80
    All                        20,000  36.00    0.00   0.00      9.00     0.00  45.00     0.00  45.00

    Common use was 0 liters, and leaks took 0 liters.
    The meters were 1,200 liters over the main one, and were trimmed to fit.
    """

  bills: List<Bill> = [
    Bill {
      main_liters: 20_000,
      tolerance_percent: 9,
      households: [flat("1A", 0), flat("2A", 0, 3000), flat("3A", 0, 15_000)],
    },
    Bill {
      period: july,
      main_liters: 20_000,
      tolerance_percent: 9,
      households: [
        flat("1A", closing: 7000),
        flat("2A", closing: 6000),
        flat("3A", closing: 30_000),
      ],
    },
  ]

  with_tool(() => { expect run_settle(bills) == printed(expected) })
}

test "a stretch takes the tolerance that excesses have left, and not a liter more" with scenarios {
  expected = `{"bill":4500,"common_liters":0,"leaked_liters":0,"estimates_were_cut":false,`
    + `"excess_liters":600,"unbilled_liters":0,"shares":[{"name":"1A",`
    + `"usage":{"position":0,"floor":1,"person_days":31,"liters":100,"source":"spread"},`
    + `"charges":{"consumption":12,"common":0,"leak":0,"standing":300,"pumping":0},`
    + `"total":312,"settled":12,"due":324},{"name":"2A",`
    + `"usage":{"position":1,"floor":2,"person_days":31,"liters":7950,"source":"meter"},`
    + `"charges":{"consumption":1314,"common":0,"leak":0,"standing":300,"pumping":0},`
    + `"total":1614,"settled":-6,"due":1608},{"name":"3A",`
    + `"usage":{"position":2,"floor":3,"person_days":31,"liters":11950,"source":"meter"},`
    + `"charges":{"consumption":2274,"common":0,"leak":0,"standing":300,"pumping":0},`
    + `"total":2574,"settled":-6,"due":2568}]}`
  bills: List<Bill> = [
    Bill {
      main_liters: 20_000,
      tolerance_percent: 3,
      households: [flat("1A", 0), flat("2A", 0, 8150), flat("3A", 0, 12_150)],
    },
    Bill {
      period: july,
      main_liters: 20_000,
      tolerance_percent: 3,
      households: [
        flat("1A", closing: 600),
        flat("2A", closing: 16_300),
        flat("3A", closing: 24_300),
      ],
    },
  ]

  var over = copy bills
  over[1].households[0].closing = 601
  with_tool(() => {
    expect run_settle(bills, "--json") == printed(expected)
    expect run_settle(over) == refusal(
      "bill 2: 1A's meter counted 601 liters since it was last read, "
        + "but those periods have room for only 0"
    )
  })
}
