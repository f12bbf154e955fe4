// Meters that weren't read, and households that weren't at home, in one bill.
import json
import server/scenarios { run_command, write_file }
import ./bills { Bill, Flat, History, Period, Pump, flat, run_bill, tariff }
import ./running { printed, with_tool }

test "estimates go by the days at home, at a history's rate or the building's standard"
    with scenarios {
  expected = """
    Household  Reading              Liters  Water  Common  Leaks  Standing  Pumping  Total
    1A         meter                 2,000    240       0      0       300        0    540
    2A         estimate (history)    4,000    480       0      0       300        0    780
    3A         estimate (standard)  12,000  2,400       0      0       300        0  2,700
    All                             18,000  3,120       0      0       900        0  4,020

    Common use was 0 liters, and leaks took 0 liters.
    """

  vacant: List<Period> = [
    Period { first: "2026-05-25", last: "2026-06-08" },
    Period { first: "2026-06-05", last: "2026-06-10" },
  ]

  history = History { liters: 6000, person_days: 60 }
  bill = Bill {
    main_liters: 18_000,
    standard_daily_liters: 200,
    households: [
      flat("1A", 500, 2500),
      Flat { ..flat("2A", residents: 2), history, vacant },
      flat("3A", 1000, residents: 2),
    ],
  }

  with_tool(() => {
    write_file("june.json", json.encode(bill))
    expect run_command("june.json --places 0") == printed(expected)
  })
}

test "an estimate of common use is cut with the others, and what rounding loses is a leak"
    with scenarios {
  expected = """
    Household  Reading              Liters     Water  Common  Leaks  Standing  Pumping     Total
    1A         meter                 4,000    480.00   15.00   0.04      0.00     0.00    495.04
    2A         estimate (standard)   1,500    180.00   15.00   0.04      0.00     0.00    195.04
    3A         estimate (standard)   3,000    360.00   30.00   0.04      0.00     0.00    390.04
    All                              8,500  1,020.00   60.00   0.12      0.00     0.00  1,080.12

    Common use was 500 liters, and leaks took 1 liter.
    The estimates were cut to fit the main meter.
    """

  bill = Bill {
    tariff: tariff([(0, 12_000), (10_000, 24_000)]),
    main_liters: 9001,
    common: :estimated(1500),
    households: [flat("1A", 0, 4000), flat("2A"), flat("3A", residents: 2)],
  }

  with_tool(() => { expect run_bill(bill) == printed(expected) })
}

test "with nobody at home, common use and an idle pump are shared equally" with scenarios {
  expected = """
    Household  Reading  Liters  Water  Common  Leaks  Standing  Pumping  Total
    1A         meter         0   0.00    0.33   0.00      0.66     0.00   0.99
    2A         meter         0   0.00    0.33   0.00      0.67     0.04   1.04
    3A         meter         0   0.00    0.34   0.00      0.67     0.05   1.06
    All                      0   0.00    1.00   0.00      2.00     0.09   3.09

    Common use was 1,000 liters, and leaks took 0 liters.
    """

  bill = Bill {
    tariff: tariff([(0, 100)], standing_charge: 200),
    main_liters: 1000,
    common: :metered(1000),
    households: ["1A", "2A", "3A"].map(name => flat(name, 0, 0, residents: 0)),
    pumps: [Pump { lowest_floor: 2, highest_floor: 3, cost: 9 }],
  }

  with_tool(() => { expect run_bill(bill) == printed(expected) })
}
