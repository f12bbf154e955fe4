// These tests run the real main on a simulated machine.
import server/scenarios { CommandResult, run_command }

const tower: [u8] = embed "../examples/tower.json"

fn with_tool(scene: fn()) {
  scenarios.run(main, autostart: false, files: [("tower.json", tower.utf8_lossy())], scene)
}

fn run_changed(from: Str, to: Str) -> CommandResult {
  run_command("-", input: tower.utf8_lossy().replace(from, to))
}

fn refusal(message: Str) -> CommandResult {
  CommandResult { exit_code: 1, stderr: "one-meter: {message}\n" }
}

test "the example's shares are printed as a table" with scenarios {
  expected = """
    Household  Reading              Liters   Water  Common  Leaks  Standing  Pumping   Total
    1A         meter                 3,200    3.84    0.46   0.62      4.16     0.00    9.08
    1B         meter                14,500   26.84    1.85   1.59      4.17     0.00   34.45
    2A         estimate (history)    7,800   10.39    0.92   1.59      4.17     2.12   19.19
    2B         meter                 3,900    4.68    0.46   0.62      4.16     1.06   10.98
    3A         estimate (standard)  13,500   24.39    1.39   1.59      4.17     5.40   36.94
    3B         meter                41,000  160.80    0.92  12.90      4.17    16.42  195.21
    All                             83,900  230.94    6.00  18.91     25.00    25.00  305.85

    Common use was 5,000 liters, and leaks took 3,100 liters.
    """

  with_tool(() => {
    expect run_command("tower.json") == CommandResult { stdout: "{expected}\n" }
    expect run_command("tower.json --places 0").stdout.contains(" 30,585\n")
    expect run_changed("92000", "80000").stdout.ends_with("were cut to fit the main meter.\n")
  })
}

test "a resident's slip has only their own share" with scenarios {
  expected = """
    2A, floor 2, 60 person-days
    Used 7,800 liters, by estimate (history)

    Water     10.39
    Common     0.92
    Leaks      1.59
    Standing   4.17
    Pumping    2.12
    Total     19.19

    The building's bill was 305.85.
    Common use was 5,000 liters, and leaks took 3,100 liters.
    """

  with_tool(() => {
    expect run_command("tower.json --for 2a") == CommandResult { stdout: "{expected}\n" }
    share = json.decode_strict<billing.Share>(run_command("tower.json --for 2A --json").stdout)
    expect (share.name, share.total) == ("2A", 1919)
    expect run_command("tower.json --for 9Z") == refusal("no household is named 9Z")
  })
}

test "the JSON output is the library's statement" with scenarios {
  with_tool(() => {
    expect json.decode_strict<billing.Statement>(run_command("tower.json --json").stdout)
      == billing.divide(json.decode<Building>(tower))
  })
}

test "a mistake in the building is explained" with scenarios {
  with_tool(() => {
    unordered = `"tariff": each tier must start above the one before, and cost no less`
    expect run_changed("610", "6") == refusal(unordered)
    expect run_changed("70000", "40000") == refusal(unordered)
    expect run_changed(`"above_liters": 0`, `"above_liters": 1`)
      == refusal(`"tariff": the first tier must start at 0 liters`)
    expect run_changed("92000", "-9") == refusal(`"main_liters": must be at least 0`)
    expect run_changed("06-30", "05-30") == refusal(`"period": a period can't end before it starts`)
    expect run_changed("1B", " ") == refusal(`"households[1]": a household needs a name`)
    expect run_changed("1B", "1a") == refusal("1a is listed twice")
    expect run_changed("213600", "5") == refusal("1A's closing reading is below its opening one")
    expect run_changed(`"floor": 3`, `"floor": 4`)
      == refusal("no household is on the floors that pump 2 serves")
    expect run_changed("92000", "9")
      == refusal("the building's own meters add up to 67600 liters, but the main meter has only 9")

    most = Int.max_value()
    expect run_changed(`8060, "person_days": 62`, "{most}, \"person_days\": 1")
      == refusal("the estimate for 2A is too large to count")
    expect run_changed("2500", "{most}") == refusal("the bill is too large to count")
    expect run_changed(`"lowest_floor": 2`, `"lowest_floor": 4`)
      == refusal(`"pumps[0]": a pump's lowest floor can't be above its highest`)
    expect run_changed(`"person_days": 62`, `"person_days": 0`)
      == refusal(`"households[2].history": a history needs at least one person-day`)
  })
}

test "a misspelled field isn't taken for a missing reading" with scenarios {
  with_tool(() => {
    expect run_changed("closing", "closng")
      == refusal(`"households[0]": line 18: closng isn't allowed here. Did you mean closing?`)
  })
}

test "a file that can't be read exits with 2" with scenarios {
  with_tool(() => {
    expect run_command("x")
      == CommandResult { exit_code: 2, stderr: "one-meter: \"x\": no such file or folder\n" }
  })
}

test "a wrong option exits with 2, and prints no shares" with scenarios {
  with_tool(() => {
    for arguments in ["", "tower.json --fro 2A", "tower.json --places many"] {
      answer = run_command(arguments)
      expect (answer.exit_code, answer.stdout) == (2, "")
    }
  })
}

test "damaged input is divided or refused, without a panic" (position: u16, new_byte: u8?) {
  var input = copy tower
  index = Int(position) % input.size
  if new_byte is some(byte) { input[index] = byte } else { input.truncate(index) }
  building = json.decode_strict<Building>(input) catch _ { return }
  statement = billing.divide(building) catch _ { return }
  expect report.overview(statement, 2).starts_with("Household")
}

// June's bill for a building with 2,000 liters of common use, whose tiers start at 10 and 20 m³.
fn small_building(main_liters: Int, households: [Text], pumps: Str = "") -> Text {
  tiers = `{"above_liters": 0, "price": 120}, {"above_liters": 10000, "price": 240}, `
    + `{"above_liters": 20000, "price": 600}`
  """
    \{"period": \{"first": "2026-06-01", "last": "2026-06-30"},
     "tariff": \{"tiers": [{tiers}], "standing_charge": 900},
     "main_liters": {main_liters}, "common": \{"metered": 2000},
     "households": [{households.join(", ")}], "pumps": [{pumps}]}
    """
}

fn flat(floor: Int, residents: Int, liters: Int? = none) -> Text {
  readings = liters.map(used => ", \"opening\": 1000, \"closing\": {1000 + used}") else ""
  "\{\"name\": \"{floor}A\", \"floor\": {floor}, \"residents\": {residents}{readings}}"
}

fn printed(lines: Str) -> CommandResult { CommandResult { stdout: "{lines}\n" } }

test "an unread neighbor who takes more doesn't raise the example's Water" with scenarios {
  with_tool(() => {
    for main_liters in ["92000", "112000"] {
      input = tower.utf8_lossy().replace("92000", main_liters)
      share = json.decode<billing.Share>(run_command("- --for 1A --json", input: input).stdout)
      expect share.charges.consumption == 384
    }
  })
}

test "the example's Leaks come to what its leak added to the bill" {
  building = json.decode<Building>(tower)
  statement = billing.divide(building)
  repaired = billing.divide(Building { ..building, main_liters: 92_000 - 3100 })
  expect statement.bill - repaired.bill == 1891
  expect statement.shares.sum(share => share.charges.leak) == 1891
}

test "a leak shows under Leaks, and leaves Water as it was" with scenarios {
  without_leak = """
    Household  Reading              Liters  Water  Common  Leaks  Standing  Pumping  Total
    1A         meter                 2,000   2.40    0.60   0.00      3.00     0.00   6.00
    2A         meter                 4,000   6.00    0.60   0.00      3.00     0.00   9.60
    3A         estimate (standard)   9,000  18.00    1.20   0.00      3.00     0.00  22.20
    All                             15,000  26.40    2.40   0.00      9.00     0.00  37.80

    Common use was 2,000 liters, and leaks took 0 liters.
    """

  with_leak = """
    Household  Reading              Liters  Water  Common  Leaks  Standing  Pumping  Total
    1A         meter                 2,000   2.40    0.60   4.00      3.00     0.00  10.00
    2A         meter                 4,000   6.00    0.60   5.20      3.00     0.00  14.80
    3A         estimate (standard)   9,000  18.00    1.20  16.00      3.00     0.00  38.20
    All                             15,000  26.40    2.40  25.20      9.00     0.00  63.00

    Common use was 2,000 liters, and leaks took 6,000 liters.
    """

  slip = """
    1A, floor 1, 30 person-days
    Used 2,000 liters, by meter

    Water      2.40
    Common     0.60
    Leaks      4.00
    Standing   3.00
    Pumping    0.00
    Total     10.00

    The building's bill was 63.00.
    Common use was 2,000 liters, and leaks took 6,000 liters.
    """

  flats = [flat(1, 1, 2000), flat(2, 1, 4000), flat(3, 2)]
  with_tool(() => {
    expect run_command("-", input: small_building(17_000, flats)) == printed(without_leak)
    expect run_command("-", input: small_building(23_000, flats)) == printed(with_leak)
    expect run_command("- --for 1A", input: small_building(23_000, flats)) == printed(slip)
  })
}

test "a heavy user whose meter was read pays for making the leak dearer" with scenarios {
  expected = """
    Household  Reading  Liters   Water  Common  Leaks  Standing  Pumping   Total
    1A         meter     2,000    2.40    0.60   4.00      3.00     0.00   10.00
    2A         meter     4,000    6.00    0.60   5.20      3.00     0.00   14.80
    3A         meter    29,000  127.20    1.20  26.80      3.00     0.00  158.20
    All                 35,000  135.60    2.40  36.00      9.00     0.00  183.00

    Common use was 2,000 liters, and leaks took 6,000 liters.
    """

  input = small_building(43_000, [flat(1, 1, 2000), flat(2, 1, 4000), flat(3, 2, 29_000)])
  with_tool(() => { expect run_command("-", input: input) == printed(expected) })
}

test "a leak that reaches no dearer tier is shared equally" with scenarios {
  expected = """
    Household  Reading  Liters  Water  Common  Leaks  Standing  Pumping  Total
    1A         meter       500   0.60    0.60   1.20      3.00     0.00   5.40
    2A         meter     1,000   1.20    0.60   1.20      3.00     0.00   6.00
    3A         meter     1,500   1.80    1.20   1.20      3.00     0.00   7.20
    All                  3,000   3.60    2.40   3.60      9.00     0.00  18.60

    Common use was 2,000 liters, and leaks took 3,000 liters.
    """

  input = small_building(8000, [flat(1, 1, 500), flat(2, 1, 1000), flat(3, 2, 1500)])
  with_tool(() => { expect run_command("-", input: input) == printed(expected) })
}

test "a vacant apartment pays only its equal part of a leak" with scenarios {
  expected = `{"bill":8600,"common_liters":2000,"leaked_liters":12000,"estimates_were_cut":false,`
    + `"shares":[{"name":"3A",`
    + `"usage":{"position":0,"floor":3,"person_days":30,"liters":6000,"source":"meter"},`
    + `"charges":{"consumption":960,"common":120,"leak":2200,"standing":300,"pumping":250},"total":3830},`
    + `{"name":"1A",`
    + `"usage":{"position":1,"floor":1,"person_days":0,"liters":0,"source":"standard"},`
    + `"charges":{"consumption":0,"common":0,"leak":640,"standing":300,"pumping":0},"total":940},`
    + `{"name":"2A",`
    + `"usage":{"position":2,"floor":2,"person_days":30,"liters":6000,"source":"meter"},`
    + `"charges":{"consumption":960,"common":120,"leak":2200,"standing":300,"pumping":250},"total":3830}]}`
  vacant = `{"name": "1A", "floor": 1, "residents": 2, `
    + `"vacant": [{"first": "2026-06-01", "last": "2026-06-30"}]}`
  pump = `{"lowest_floor": 2, "highest_floor": 3, "cost": 500}`
  input = small_building(26_000, [flat(3, 1, 6000), vacant, flat(2, 1, 6000)], pump)
  with_tool(() => {
    expect run_command("- --json", input: input) == printed(expected)
  })
}

// June's bill for up to three households with these names, which used 2, 6 and 7 m³.
fn building_named(names: [Str]) -> Text {
  liters = [2000, 6000, 7000]
  households = List.filled_by(names.size, at => {
    "\{\"name\": \"{names[at]}\", \"floor\": 1, \"residents\": 1, "
      + "\"opening\": 0, \"closing\": {liters[at]}}"
  })

  tiers = `{"above_liters": 0, "price": 100}, {"above_liters": 6000, "price": 300}`
  """
    \{"period": \{"first": "2026-06-01", "last": "2026-06-30"},
     "tariff": \{"tiers": [{tiers}], "standing_charge": 600},
     "main_liters": {liters[..names.size].sum()}, "households": [{households.join(", ")}]}
    """
}

test "a copy of a name with an invisible character or other spaces is listed twice" with scenarios {
  with_tool(() => {
    expect run_command("-", input: building_named(["1A", "1B", "1A\u{200b}"]))
      == refusal("1A\u{200b} is listed twice")
    expect run_command("-", input: building_named(["Flat 1", "flat\u{a0} 1"]))
      == refusal("flat\u{a0} 1 is listed twice")
  })
}

test "a name that's copied from the table finds its slip" with scenarios {
  expected = """
    דירה 12, floor 1, 30 person-days
    Used 2,000 liters, by meter

    Water     2.00
    Common    0.00
    Leaks     0.00
    Standing  3.00
    Pumping   0.00
    Total     5.00

    The building's bill was 18.00.
    Common use was 0 liters, and leaks took 0 liters.
    """

  input = building_named(["דירה \u{200f}12", "דירה 13"])
  with_tool(() => {
    expect run_command("- --for 'דירה 12'", input: input) == printed(expected)
  })
}

test "a name that's pasted with an invisible character finds its slip" with scenarios {
  expected = """
    Flat 2, floor 1, 30 person-days
    Used 6,000 liters, by meter

    Water     10.00
    Common     0.00
    Leaks      0.00
    Standing   3.00
    Pumping    0.00
    Total     13.00

    The building's bill was 18.00.
    Common use was 0 liters, and leaks took 0 liters.
    """

  input = building_named(["Flat 1", "Flat 2"])
  with_tool(() => {
    expect run_command("- --for 'Flat\u{202f}2 \u{200e}'", input: input) == printed(expected)
  })
}

test "JSON gives a name just as it was entered" with scenarios {
  expected = "\{\"name\":\"\u{feff} 1B\","
    + `"usage":{"position":1,"floor":1,"person_days":30,"liters":6000,"source":"meter"},`
    + `"charges":{"consumption":1000,"common":0,"leak":0,"standing":300,"pumping":0},"total":1300}`
  input = building_named(["1A", "\u{feff} 1B"])
  with_tool(() => {
    expect run_command("- --for 1b --json", input: input) == printed(expected)
  })
}

test "a space inside a name, or a letter of another alphabet, makes it another's" with scenarios {
  expected = """
    Household  Reading  Liters  Water  Common  Leaks  Standing  Pumping  Total
    1A         meter     2,000   2.00    0.00   0.00      2.00     0.00   4.00
    1 A        meter     6,000  14.00    0.00   0.00      2.00     0.00  16.00
    1\u{410}         meter     7,000  17.00    0.00   0.00      2.00     0.00  19.00
    All                 15,000  33.00    0.00   0.00      6.00     0.00  39.00

    Common use was 0 liters, and leaks took 0 liters.
    """

  input = building_named(["1A", "1 A", "1\u{410}"])
  with_tool(() => { expect run_command("-", input: input) == printed(expected) })
}

test "a name that's only a direction mark is refused as a blank one is" with scenarios {
  with_tool(() => {
    expect run_command("-", input: building_named(["1A", "\u{200f}"]))
      == refusal(`"households[1]": a household needs a name`)
  })
}
