// The table, a slip and the JSON, for examples/tower.json.
import json
import server/scenarios { CommandResult, run_command }
import ../billing
import ../building { Building }
import ./running { printed, refusal, run_changed_tower, tower, with_tool }

test "the example's shares are printed as a table" with scenarios {
  expected = """
    Household  Reading              Liters   Water  Common  Leaks  Standing  Pumping   Total
    1A         meter                 3,200    3.84    0.46   0.62      4.16     0.00    9.08
    1B         meter                14,500   26.84    1.85   1.59      4.17     0.00   34.45
    2A         estimate (history)    7,800   10.39    0.92   1.59      4.17     2.12   19.19
    2B         meter                 3,900    4.68    0.46   0.62      4.16     1.06   10.98
    3A         estimate (standard)  13,500   24.39    1.39   1.59      4.17     5.40   36.94
    3B         meter                41,000  160.80    0.92  12.90      4.17    16.42  195.21
    All                             83,900  230.94    6.00  18.91     25.00    25.00  305.85

    Common use was 5,000 liters, and leaks took 3,100 liters.
    """

  with_tool(() => {
    expect run_command("tower.json") == printed(expected)
    expect run_command("tower.json --places 0").stdout.contains(" 30,585\n")
    expect run_changed_tower("92000", "80000").stdout.ends_with("were cut to fit the main meter.\n")
  })
}

test "a resident's slip has only their own share" with scenarios {
  expected = """
    2A, floor 2, 60 person-days
    Used 7,800 liters, by estimate (history)

    Water     10.39
    Common     0.92
    Leaks      1.59
    Standing   4.17
    Pumping    2.12
    Total     19.19

    The building's bill was 305.85.
    Common use was 5,000 liters, and leaks took 3,100 liters.
    """

  with_tool(() => {
    expect run_command("tower.json --for 2a") == printed(expected)
    share = json.decode_strict<billing.Share>(run_command("tower.json --for 2A --json").stdout)
    expect (share.name, share.total) == ("2A", 1919)
    expect run_command("tower.json --for 9Z") == refusal("no household is named 9Z")
  })
}

test "the JSON output is the library's statement" with scenarios {
  with_tool(() => {
    expect json.decode_strict<billing.Statement>(run_command("tower.json --json").stdout)
      == billing.divide(json.decode<Building>(tower))
  })
}
