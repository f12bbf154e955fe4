// How names are compared, in the list and in --for, and how they're printed.
import server/scenarios
import ./bills { Bill, flat, run_bill, tariff }
import ./running { printed, refusal, with_tool }

const steep_tariff = tariff([(0, 100), (6000, 300)], standing_charge: 600)

test "a copy of a name with an invisible character or other spaces is listed twice" with scenarios {
  invisible = Bill {
    tariff: steep_tariff,
    main_liters: 15_000,
    households: [flat("1A", 0, 2000), flat("1B", 0, 6000), flat("1A\u{200b}", 0, 7000)],
  }

  spaced = Bill {
    tariff: steep_tariff,
    main_liters: 8000,
    households: [flat("Flat 1", 0, 2000), flat("flat\u{a0} 1", 0, 6000)],
  }

  with_tool(() => {
    expect run_bill(invisible) == refusal("1A\u{200b} is listed twice")
    expect run_bill(spaced) == refusal("flat\u{a0} 1 is listed twice")
  })
}

test "a name that's copied from the table finds its slip" with scenarios {
  expected = """
    דירה 12, floor 1, 30 person-days
    Used 2,000 liters, by meter

    Water     2.00
    Common    0.00
    Leaks     0.00
    Standing  3.00
    Pumping   0.00
    Total     5.00

    The building's bill was 18.00.
    Common use was 0 liters, and leaks took 0 liters.
    """

  bill = Bill {
    tariff: steep_tariff,
    main_liters: 8000,
    households: [flat("דירה \u{200f}12", 0, 2000), flat("דירה 13", 0, 6000)],
  }

  with_tool(() => {
    expect run_bill(bill, "--for 'דירה 12'") == printed(expected)
  })
}

test "a name that's pasted with an invisible character finds its slip" with scenarios {
  expected = """
    Flat 2, floor 1, 30 person-days
    Used 6,000 liters, by meter

    Water     10.00
    Common     0.00
    Leaks      0.00
    Standing   3.00
    Pumping    0.00
    Total     13.00

    The building's bill was 18.00.
    Common use was 0 liters, and leaks took 0 liters.
    """

  bill = Bill {
    tariff: steep_tariff,
    main_liters: 8000,
    households: [flat("Flat 1", 0, 2000), flat("Flat 2", 0, 6000)],
  }

  with_tool(() => {
    expect run_bill(bill, "--for 'Flat\u{202f}2 \u{200e}'") == printed(expected)
  })
}

test "JSON gives a name just as it was entered" with scenarios {
  expected = "\{\"name\":\"\u{feff} 1B\","
    + `"usage":{"position":1,"floor":1,"person_days":30,"liters":6000,"source":"meter"},`
    + `"charges":{"consumption":1000,"common":0,"leak":0,"standing":300,"pumping":0},"total":1300}`
  bill = Bill {
    tariff: steep_tariff,
    main_liters: 8000,
    households: [flat("1A", 0, 2000), flat("\u{feff} 1B", 0, 6000)],
  }

  with_tool(() => {
    expect run_bill(bill, "--for 1b --json") == printed(expected)
  })
}

test "a space inside a name, or a letter of another alphabet, makes it another's" with scenarios {
  expected = """
    Household  Reading  Liters  Water  Common  Leaks  Standing  Pumping  Total
    1A         meter     2,000   2.00    0.00   0.00      2.00     0.00   4.00
    1 A        meter     6,000  14.00    0.00   0.00      2.00     0.00  16.00
    1\u{410}         meter     7,000  17.00    0.00   0.00      2.00     0.00  19.00
    All                 15,000  33.00    0.00   0.00      6.00     0.00  39.00

    Common use was 0 liters, and leaks took 0 liters.
    """

  bill = Bill {
    tariff: steep_tariff,
    main_liters: 15_000,
    households: [flat("1A", 0, 2000), flat("1 A", 0, 6000), flat("1\u{410}", 0, 7000)],
  }

  with_tool(() => { expect run_bill(bill) == printed(expected) })
}

test "a name that's only a direction mark is refused as a blank one is" with scenarios {
  bill = Bill {
    tariff: steep_tariff,
    main_liters: 8000,
    households: [flat("1A", 0, 2000), flat("\u{200f}", 0, 6000)],
  }

  with_tool(() => {
    expect run_bill(bill) == refusal(`"households[1]": a household needs a name`)
  })
}
