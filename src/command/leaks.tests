// How a leak shows in the shares.
import json
import server/scenarios { run_command }
import ../billing
import ../building { Building }
import ./bills { Bill, Flat, Pump, flat, june, run_bill }
import ./running { changed, printed, tower, with_tool }

test "an unread neighbor who takes more doesn't raise the example's Water" with scenarios {
  with_tool(() => {
    for main_liters in ["92000", "112000"] {
      input = changed(tower, "92000", main_liters)
      share = json.decode<billing.Share>(run_command("- --for 1A --json", input: input).stdout)
      expect share.charges.consumption == 384
    }
  })
}

test "the example's Leaks come to what its leak added to the bill" {
  building = json.decode<Building>(tower)
  statement = billing.divide(building)
  repaired = billing.divide(Building { ..building, main_liters: 92_000 - 3100 })
  expect statement.bill - repaired.bill == 1891
  expect statement.shares.sum(share => share.charges.leak) == 1891
}

test "a leak shows under Leaks, and leaves Water as it was" with scenarios {
  without_leak = """
    Household  Reading              Liters  Water  Common  Leaks  Standing  Pumping  Total
    1A         meter                 2,000   2.40    0.60   0.00      3.00     0.00   6.00
    2A         meter                 4,000   6.00    0.60   0.00      3.00     0.00   9.60
    3A         estimate (standard)   9,000  18.00    1.20   0.00      3.00     0.00  22.20
    All                             15,000  26.40    2.40   0.00      9.00     0.00  37.80

    Common use was 2,000 liters, and leaks took 0 liters.
    """

  with_leak = """
    Household  Reading              Liters  Water  Common  Leaks  Standing  Pumping  Total
    1A         meter                 2,000   2.40    0.60   4.00      3.00     0.00  10.00
    2A         meter                 4,000   6.00    0.60   5.20      3.00     0.00  14.80
    3A         estimate (standard)   9,000  18.00    1.20  16.00      3.00     0.00  38.20
    All                             15,000  26.40    2.40  25.20      9.00     0.00  63.00

    Common use was 2,000 liters, and leaks took 6,000 liters.
    """

  slip = """
    1A, floor 1, 30 person-days
    Used 2,000 liters, by meter

    Water      2.40
    Common     0.60
    Leaks      4.00
    Standing   3.00
    Pumping    0.00
    Total     10.00

    The building's bill was 63.00.
    Common use was 2,000 liters, and leaks took 6,000 liters.
    """

  leaking = Bill {
    main_liters: 23_000,
    common: :metered(2000),
    households: [flat("1A", 1000, 3000), flat("2A", 1000, 5000), flat("3A", residents: 2)],
  }

  with_tool(() => {
    expect run_bill(Bill { ..leaking, main_liters: 17_000 }) == printed(without_leak)
    expect run_bill(leaking) == printed(with_leak)
    expect run_bill(leaking, "--for 1A") == printed(slip)
  })
}

test "a heavy user whose meter was read pays for making the leak dearer" with scenarios {
  expected = """
    Household  Reading  Liters   Water  Common  Leaks  Standing  Pumping   Total
    1A         meter     2,000    2.40    0.60   4.00      3.00     0.00   10.00
    2A         meter     4,000    6.00    0.60   5.20      3.00     0.00   14.80
    3A         meter    29,000  127.20    1.20  26.80      3.00     0.00  158.20
    All                 35,000  135.60    2.40  36.00      9.00     0.00  183.00

    Common use was 2,000 liters, and leaks took 6,000 liters.
    """

  bill = Bill {
    main_liters: 43_000,
    common: :metered(2000),
    households: [
      flat("1A", 1000, 3000),
      flat("2A", 1000, 5000),
      flat("3A", 1000, 30_000, residents: 2),
    ],
  }

  with_tool(() => { expect run_bill(bill) == printed(expected) })
}

test "a leak that reaches no dearer tier is shared equally" with scenarios {
  expected = """
    Household  Reading  Liters  Water  Common  Leaks  Standing  Pumping  Total
    1A         meter       500   0.60    0.60   1.20      3.00     0.00   5.40
    2A         meter     1,000   1.20    0.60   1.20      3.00     0.00   6.00
    3A         meter     1,500   1.80    1.20   1.20      3.00     0.00   7.20
    All                  3,000   3.60    2.40   3.60      9.00     0.00  18.60

    Common use was 2,000 liters, and leaks took 3,000 liters.
    """

  bill = Bill {
    main_liters: 8000,
    common: :metered(2000),
    households: [
      flat("1A", 1000, 1500),
      flat("2A", 1000, 2000),
      flat("3A", 1000, 2500, residents: 2),
    ],
  }

  with_tool(() => { expect run_bill(bill) == printed(expected) })
}

test "a vacant apartment pays only its equal part of a leak" with scenarios {
  expected = `{"bill":8600,"common_liters":2000,"leaked_liters":12000,"estimates_were_cut":false,`
    + `"shares":[{"name":"3A",`
    + `"usage":{"position":0,"floor":3,"person_days":30,"liters":6000,"source":"meter"},`
    + `"charges":{"consumption":960,"common":120,"leak":2200,"standing":300,"pumping":250},"total":3830},`
    + `{"name":"1A",`
    + `"usage":{"position":1,"floor":1,"person_days":0,"liters":0,"source":"standard"},`
    + `"charges":{"consumption":0,"common":0,"leak":640,"standing":300,"pumping":0},"total":940},`
    + `{"name":"2A",`
    + `"usage":{"position":2,"floor":2,"person_days":30,"liters":6000,"source":"meter"},`
    + `"charges":{"consumption":960,"common":120,"leak":2200,"standing":300,"pumping":250},"total":3830}]}`
  bill = Bill {
    main_liters: 26_000,
    common: :metered(2000),
    households: [
      flat("3A", 1000, 7000),
      Flat { ..flat("1A", residents: 2), vacant: [june] },
      flat("2A", 1000, 7000),
    ],
    pumps: [Pump { lowest_floor: 2, highest_floor: 3, cost: 500 }],
  }

  with_tool(() => { expect run_bill(bill, "--json") == printed(expected) })
}
