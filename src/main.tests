// These tests run the real main on a simulated machine.
import server/scenarios { CommandResult, run_command }

const tower: [u8] = embed "../examples/tower.json"

fn with_tool(scene: fn()) {
  scenarios.run(main, autostart: false, files: [("tower.json", tower.utf8_lossy())], scene)
}

fn run_changed(from: Str, to: Str) -> CommandResult {
  run_command("-", input: tower.utf8_lossy().replace(from, to))
}

fn refusal(message: Str) -> CommandResult {
  CommandResult { exit_code: 1, stderr: "one-meter: {message}\n" }
}

test "the example's shares are printed as a table" with scenarios {
  expected = """
    Household  Reading              Liters   Water  Common  Leaks  Standing  Pumping   Total
    1A         meter                 3,200    3.84    0.46   0.62      4.16     0.00    9.08
    1B         meter                14,500   27.82    1.85   0.62      4.17     0.00   34.46
    2A         estimate (history)    7,800   11.36    0.92   0.62      4.17     2.12   19.19
    2B         meter                 3,900    4.68    0.46   0.62      4.16     1.06   10.98
    3A         estimate (standard)  13,500   25.36    1.39   0.62      4.17     5.40   36.94
    3B         meter                41,000  173.07    0.92   0.62      4.17    16.42  195.20
    All                             83,900  246.13    6.00   3.72     25.00    25.00  305.85

    Common use was 5,000 liters, and leaks took 3,100 liters.
    """

  with_tool(() => {
    expect run_command("tower.json") == CommandResult { stdout: "{expected}\n" }
    expect run_command("tower.json --places 0").stdout.contains(" 30,585\n")
    expect run_changed("92000", "80000").stdout.ends_with("were cut to fit the main meter.\n")
  })
}

test "a resident's slip has only their own share" with scenarios {
  expected = """
    2A, floor 2, 60 person-days
    Used 7,800 liters, by estimate (history)

    Water     11.36
    Common     0.92
    Leaks      0.62
    Standing   4.17
    Pumping    2.12
    Total     19.19

    The building's bill was 305.85.
    Common use was 5,000 liters, and leaks took 3,100 liters.
    """

  with_tool(() => {
    expect run_command("tower.json --for 2a") == CommandResult { stdout: "{expected}\n" }
    share = json.decode_strict<billing.Share>(run_command("tower.json --for 2A --json").stdout)
    expect (share.name, share.total) == ("2A", 1919)
    expect run_command("tower.json --for 9Z") == refusal("no household is named 9Z")
  })
}

test "the JSON output is the library's statement" with scenarios {
  with_tool(() => {
    expect json.decode_strict<billing.Statement>(run_command("tower.json --json").stdout)
      == billing.divide(json.decode<Building>(tower))
  })
}

test "a mistake in the building is explained" with scenarios {
  with_tool(() => {
    unordered = `"tariff": each tier must start above the one before, and cost no less`
    expect run_changed("610", "6") == refusal(unordered)
    expect run_changed("70000", "40000") == refusal(unordered)
    expect run_changed(`"above_liters": 0`, `"above_liters": 1`)
      == refusal(`"tariff": the first tier must start at 0 liters`)
    expect run_changed("92000", "-9") == refusal(`"main_liters": must be at least 0`)
    expect run_changed("06-30", "05-30") == refusal(`"period": a period can't end before it starts`)
    expect run_changed("1B", " ") == refusal(`"households[1]": a household needs a name`)
    expect run_changed("1B", "1a") == refusal("1a is listed twice")
    expect run_changed("213600", "5") == refusal("1A's closing reading is below its opening one")
    expect run_changed(`"floor": 3`, `"floor": 4`)
      == refusal("no household is on the floors that pump 2 serves")
    expect run_changed("92000", "9")
      == refusal("the building's own meters add up to 67600 liters, but the main meter has only 9")
  })
}

test "a misspelled field isn't taken for a missing reading" with scenarios {
  with_tool(() => {
    expect run_changed("closing", "closng")
      == refusal(`"households[0]": line 18: closng isn't allowed here. Did you mean closing?`)
  })
}

test "a file that can't be read exits with 2" with scenarios {
  with_tool(() => {
    expect run_command("x")
      == CommandResult { exit_code: 2, stderr: "one-meter: \"x\": no such file or folder\n" }
  })
}

test "damaged input is divided or refused, without a panic" (position: u16, new_byte: u8?) {
  var input = copy tower
  index = Int(position) % input.size
  if new_byte is some(byte) { input[index] = byte } else { input.truncate(index) }
  building = json.decode_strict<Building>(input) catch _ { return }
  statement = billing.divide(building) catch _ { return }
  expect report.overview(statement, 2).starts_with("Household")
}
