// Lists of bills with --settle. Those that have tolerances are in tolerances.tests.
import json
import server/scenarios { run_command }
import ./bills { Bill, Flat, Pump, august, flat, july, run_settle, tariff }
import ./running { changed, printed, refusal, two_months, with_tool }

// These two are the bills of examples/two_months.json.
const june_without_3a = Bill {
  main_liters: 23_000,
  common: :metered(2000),
  households: [flat("1A", 1000, 3000), flat("2A", 1000, 5000), flat("3A", 1000, residents: 2)],
}

const july_with_3a = Bill {
  period: july,
  main_liters: 23_500,
  common: :metered(2000),
  households: [
    flat("1A", closing: 5000),
    flat("2A", closing: 9000),
    flat("3A", closing: 31_500, residents: 2),
  ],
}

const august_with_new_meter = Bill {
  period: august,
  main_liters: 26_000,
  common: :metered(2000),
  households: [flat("1A", 0, 3000), flat("2A"), flat("3A", residents: 2)],
}

// The same July, with other readings for 3A.
fn july_where_3a_reads(opening: Int? = none, closing: Int? = none) -> Bill {
  var bill = july_with_3a
  bill.households[2] = flat("3A", opening, closing, residents: 2)
  bill
}

test "once an unread meter is read, its neighbors get back what they paid for it" with scenarios {
  expected = """
    Household  Reading         Liters  Water  Common  Leaks  Standing  Pumping  Total  Settled    Due
    1A         meter            2,000   2.40    0.60   0.00      3.00     0.00   6.00    -4.00   2.00
    2A         meter            4,000   6.00    0.60   0.00      3.00     0.00   9.60    -5.20   4.40
    3A         meter (spread)  15,500  46.20    1.20   0.00      3.00     0.00  50.40     9.20  59.60
    All                        21,500  54.60    2.40   0.00      9.00     0.00  66.00     0.00  66.00

    Common use was 2,000 liters, and leaks took 0 liters.
    """

  with_tool(() => {
    expect run_settle([june_without_3a, july_with_3a]) == printed(expected)
    expect run_command("- --settle", input: two_months.utf8_lossy()) == printed(expected)
  })
}

test "a slip shows what's settled, and a Due that's negative" with scenarios {
  expected = """
    1A, floor 1, 31 person-days
    Used 2,000 liters, by meter

    Water       2.40
    Common      0.60
    Leaks       0.00
    Standing    3.00
    Pumping     0.00
    Total       6.00
    Settled   -56.80
    Due       -50.80

    The building's bill was 252.00.
    Common use was 2,000 liters, and leaks took 0 liters.
    """

  bills: List<Bill> = [
    Bill { ..june_without_3a, main_liters: 53_000 },
    Bill { ..july_where_3a_reads(closing: 92_500), main_liters: 54_500 },
  ]

  with_tool(() => { expect run_settle(bills, "--for 1a") == printed(expected) })
}

test "each period is settled by its own tariff and pumps, whatever the order of names"
    with scenarios {
  expected = `{"bill":3800,"common_liters":2000,"leaked_liters":0,"estimates_were_cut":false,`
    + `"unbilled_liters":0,"shares":[{"name":"3a",`
    + `"usage":{"position":0,"floor":3,"person_days":62,"liters":6000,"source":"spread"},`
    + `"charges":{"consumption":1260,"common":120,"leak":0,"standing":300,"pumping":300},`
    + `"total":1980,"settled":920,"due":2900},{"name":"1A",`
    + `"usage":{"position":1,"floor":1,"person_days":31,"liters":2000,"source":"meter"},`
    + `"charges":{"consumption":240,"common":60,"leak":0,"standing":300,"pumping":0},`
    + `"total":600,"settled":-400,"due":200},{"name":"2A",`
    + `"usage":{"position":2,"floor":2,"person_days":31,"liters":4000,"source":"meter"},`
    + `"charges":{"consumption":660,"common":60,"leak":0,"standing":300,"pumping":200},`
    + `"total":1220,"settled":-520,"due":700}]}`
  bills: List<Bill> = [
    june_without_3a,
    Bill {
      period: july,
      tariff: tariff([(0, 120), (10_000, 300), (20_000, 600)], standing_charge: 900),
      main_liters: 14_000,
      common: :metered(2000),
      households: [
        flat("3a", closing: 22_000, residents: 2),
        flat("1A", closing: 5000),
        flat("2A", closing: 9000),
      ],
      pumps: [Pump { lowest_floor: 2, highest_floor: 3, cost: 500 }],
    },
  ]

  with_tool(() => {
    expect run_settle(bills, "--json") == printed(expected)
    expect run_settle(bills, "--json --for 1A").stdout.ends_with(`"settled":-400,"due":200}` + "\n")
  })
}

test "a history is carried from a period that was read, but not from a stretch" with scenarios {
  expected = """
    Household  Reading              Liters  Water  Common  Leaks  Standing  Pumping  Total  Settled    Due
    1A         meter                 3,000   4.00    0.60   6.16      3.00     0.00  13.76     0.00  13.76
    2A         estimate (history)    4,000   6.40    0.60   7.42      3.00     0.00  17.42     0.00  17.42
    3A         estimate (standard)   9,300  19.12    1.20  26.50      3.00     0.00  49.82     0.00  49.82
    All                             16,300  29.52    2.40  40.08      9.00     0.00  81.00     0.00  81.00

    Common use was 2,000 liters, and leaks took 7,700 liters.
    """

  bills: List<Bill> = [june_without_3a, july_with_3a, august_with_new_meter]
  with_tool(() => { expect run_settle(bills) == printed(expected) })
}

test "overlapping stretches can leave liters unbilled" with scenarios {
  expected = """
    Household  Reading         Liters  Water  Common  Leaks  Standing  Pumping  Total  Settled    Due
    1A         meter            2,000   2.40    0.60   0.00      3.00     0.00   6.00     0.00   6.00
    2A         meter (spread)   4,000   6.00    0.60   0.00      3.00     0.00   9.60     0.00   9.60
    3A         meter            9,000  18.00    1.20   0.00      3.00     0.00  22.20     0.00  22.20
    All                        15,000  26.40    2.40   0.00      9.00     0.00  37.80     0.00  37.80

    Common use was 2,000 liters, and leaks took 0 liters.
    Settling left 2,000 liters unbilled.
    """

  bills: List<Bill> = [
    june_without_3a,
    Bill {
      period: july,
      main_liters: 18_400,
      common: :metered(2000),
      households: [
        flat("1A", closing: 5000),
        flat("2A"),
        flat("3A", closing: 25_400, residents: 2),
      ],
    },
    Bill {
      period: august,
      main_liters: 17_000,
      common: :metered(2000),
      households: [
        flat("1A", closing: 7000),
        flat("2A", closing: 13_000),
        flat("3A", closing: 34_400, residents: 2),
      ],
    },
  ]

  with_tool(() => { expect run_settle(bills) == printed(expected) })
}

test "a bill that was settled once is settled again from where it then stood" with scenarios {
  expected = """
    Household  Reading         Liters  Water  Common  Leaks  Standing  Pumping  Total  Settled    Due
    1A         meter            2,000   2.40    0.60   1.60      3.00     0.00   7.60     4.40  12.00
    2A         meter            4,000   6.00    0.60   2.80      3.00     0.00  12.40     5.00  17.40
    3A         meter (spread)   3,100   3.84    1.20   2.80      3.00     0.00  10.84    -9.40   1.44
    All                         9,100  12.24    2.40   7.20      9.00     0.00  30.84     0.00  30.84

    Common use was 2,000 liters, and leaks took 3,000 liters.
    """

  bills: List<Bill> = [
    Bill {
      main_liters: 20_000,
      common: :metered(2000),
      households: [flat("1A", 1000, 3000), flat("2A", 1000), flat("3A", 1000, residents: 2)],
    },
    Bill {
      period: july,
      main_liters: 13_200,
      common: :metered(2000),
      households: [
        flat("1A", closing: 5000),
        flat("2A", closing: 13_200),
        Flat { ..flat("3A", residents: 2), vacant: [july] },
      ],
    },
    Bill {
      period: august,
      main_liters: 14_100,
      common: :metered(2000),
      households: [
        flat("1A", closing: 7000),
        flat("2A", closing: 17_200),
        flat("3A", closing: 7100, residents: 2),
      ],
    },
  ]

  with_tool(() => { expect run_settle(bills) == printed(expected) })
}

test "an opening that repeats the last known reading still settles the estimate" with scenarios {
  expected = """
    Household  Reading         Liters  Water  Common  Leaks  Standing  Pumping  Total  Settled    Due
    1A         meter            2,000   2.40    0.80   8.72      3.00     0.00  14.92     1.20  16.12
    2A         meter            4,000   6.00    0.80  16.94      3.00     0.00  26.74     3.90  30.64
    3A         meter (spread)   3,100   3.84    0.80  13.70      3.00     0.00  21.34    -5.10  16.24
    All                         9,100  12.24    2.40  39.36      9.00     0.00  63.00     0.00  63.00

    Common use was 2,000 liters, and leaks took 11,900 liters.
    """

  bills: List<Bill> = [
    Bill {
      main_liters: 23_000,
      common: :metered(2000),
      households: [flat("1A", 1000, 3000), flat("2A", 1000, 5000), flat("3A", 1000)],
    },
    Bill {
      period: july,
      main_liters: 23_000,
      common: :metered(2000),
      households: [flat("1A", closing: 5000), flat("2A", closing: 9000), flat("3A", 1000, 7100)],
    },
  ]

  with_tool(() => { expect run_settle(bills) == printed(expected) })
}

test "a lower opening after a missed reading is a new meter, and settles nothing" with scenarios {
  expected = """
    Household  Reading  Liters  Water  Common  Leaks  Standing  Pumping  Total  Settled    Due
    1A         meter     2,000   2.40    0.60   0.00      3.00     0.00   6.00     0.00   6.00
    2A         meter     4,000   6.00    0.60   0.00      3.00     0.00   9.60     0.00   9.60
    3A         meter     9,000  18.00    1.20   0.00      3.00     0.00  22.20     0.00  22.20
    All                 15,000  26.40    2.40   0.00      9.00     0.00  37.80     0.00  37.80

    Common use was 2,000 liters, and leaks took 0 liters.
    """

  next = Bill { ..july_where_3a_reads(999, 9999), main_liters: 17_000 }
  with_tool(() => {
    expect run_settle([june_without_3a, next]) == printed(expected)
  })
}

test "a higher opening after a missed reading is refused, with what to do" with scenarios {
  with_tool(() => {
    expect run_settle([june_without_3a, july_where_3a_reads(16_000, 31_500)]) == refusal(
      "bill 2: 3A has no closing in the previous bill, and its opening is above its last known "
        + "reading of 1000, so leave the opening out, and the estimates will get settled"
    )
  })
}

test "a mistake in a list of bills is explained, with the bill's number" with scenarios {
  var renamed = july_with_3a
  renamed.households[1].name = "2B"
  without_2a = Bill { ..july_with_3a, households: [flat("1A"), flat("3A", residents: 2)] }
  overfull = july_where_3a_reads(closing: 31_501)
  with_tool(() => {
    expect run_settle([]) == refusal("the list has no bills")
    expect run_settle([june_without_3a, Bill { ..july_with_3a, period: august }])
      == refusal("bill 2: its period doesn't start the day after the previous one ends")
    expect run_settle([june_without_3a, renamed])
      == refusal("bill 2: 2B isn't in the previous bill")
    expect run_settle([june_without_3a, without_2a])
      == refusal("bill 2: 2A is in the previous bill, but not in this one")
    expect run_settle([june_without_3a, july_where_3a_reads(closing: 999)])
      == refusal("bill 2: 3A's closing reading is below its opening one")
    expect run_settle([june_without_3a, overfull, august_with_new_meter]) == refusal(
      "bill 2: 3A's meter counted 30501 liters since it was last read, "
        + "but those periods have room for only 30500"
    )
  })
}

test "a mistake in a bill's JSON is explained, with the bill's number" with scenarios {
  one_bill = json.encode(june_without_3a)
  with_tool(() => {
    expect run_settle([june_without_3a, Bill { ..july_with_3a, main_liters: -9 }])
      == refusal(`bill 2: "main_liters": must be at least 0`)
    expect run_command("- --settle", input: changed(two_months, "closing", "closng")) == refusal(
      `bill 1: "households[0]": line 15: closng isn't allowed here. Did you mean closing?`
    )
    expect run_command("- --settle", input: "[{one_bill}, {one_bill}, 7]")
      == refusal("bill 3: must be an object")
  })
}
