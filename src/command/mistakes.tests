// What the command says of a mistake in one bill.
import json
import server/scenarios
import ../billing
import ../building { Building }
import ../report
import ./running { refusal, run_changed_tower, tower, with_tool }

test "a mistake in the building is explained" with scenarios {
  with_tool(() => {
    unordered = `"tariff": each tier must start above the one before, and cost no less`
    expect run_changed_tower("610", "6") == refusal(unordered)
    expect run_changed_tower("70000", "40000") == refusal(unordered)
    expect run_changed_tower(`"above_liters": 0`, `"above_liters": 1`)
      == refusal(`"tariff": the first tier must start at 0 liters`)
    expect run_changed_tower("92000", "-9") == refusal(`"main_liters": must be at least 0`)
    expect run_changed_tower("06-30", "05-30")
      == refusal(`"period": a period can't end before it starts`)
    expect run_changed_tower("1B", " ") == refusal(`"households[1]": a household needs a name`)
    expect run_changed_tower("1B", "1a") == refusal("1a is listed twice")
    expect run_changed_tower("213600", "5")
      == refusal("1A's closing reading is below its opening one")
    expect run_changed_tower(`"floor": 3`, `"floor": 4`)
      == refusal("no household is on the floors that pump 2 serves")
    expect run_changed_tower("92000", "9")
      == refusal("the building's own meters add up to 67600 liters, but the main meter has only 9")

    most = Int.max_value()
    expect run_changed_tower(`8060, "person_days": 62`, "{most}, \"person_days\": 1")
      == refusal("the estimate for 2A is too large to count")
    expect run_changed_tower("2500", "{most}") == refusal("the bill is too large to count")
    expect run_changed_tower(`"lowest_floor": 2`, `"lowest_floor": 4`)
      == refusal(`"pumps[0]": a pump's lowest floor can't be above its highest`)
    expect run_changed_tower(`"person_days": 62`, `"person_days": 0`)
      == refusal(`"households[2].history": a history needs at least one person-day`)
  })
}

test "a misspelled field isn't taken for a missing reading" with scenarios {
  with_tool(() => {
    expect run_changed_tower("closing", "closng")
      == refusal(`"households[0]": line 18: closng isn't allowed here. Did you mean closing?`)
  })
}

test "damaged input is divided or refused, without a panic" (position: u16, new_byte: u8?) {
  var input = copy tower
  index = Int(position) % input.size
  if new_byte is some(byte) { input[index] = byte } else { input.truncate(index) }
  building = json.decode_strict<Building>(input) catch _ { return }
  statement = billing.divide(building) catch _ { return }
  expect report.overview(statement, 2).starts_with("Household")
}
