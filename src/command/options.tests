// The command's options, and its exit codes when they're wrong.
import json
import server/scenarios { CommandResult, run_command }
import ./bills { Bill, flat, run_bill }
import ./running { refusal, two_months, with_tool }

test "a file that can't be read exits with 2" with scenarios {
  with_tool(() => {
    expect run_command("x")
      == CommandResult { exit_code: 2, stderr: "one-meter: \"x\": no such file or folder\n" }
  })
}

test "a wrong option exits with 2, and prints no shares" with scenarios {
  with_tool(() => {
    for arguments in ["", "tower.json --fro 2A", "tower.json --places many"] {
      answer = run_command(arguments)
      expect (answer.exit_code, answer.stdout) == (2, "")
    }
  })
}

test "a repeated --for or --places is refused by name, and prints no slip" with scenarios {
  (arguments, option) = each(
    ("--for 1A --for 2A", "--for"),
    ("--for=1A --json --for 1A", "--for"),
    ("--places 0 --for 1A --places 2", "--places"),
  )

  with_tool(() => {
    answer = run_command("tower.json {arguments}")
    expect (answer.exit_code, answer.stdout) == (2, "")
    expect answer.stderr.contains("{option} was given twice")
  })
}

test "a flag may be repeated, since that can't change what it means" with scenarios {
  input = two_months.utf8_lossy()
  with_tool(() => {
    expect run_command("- --settle --json --settle --json", input: input)
      == CommandResult { stdout: run_command("- --settle --json", input: input).stdout }
  })
}

const one_bill = Bill {
  main_liters: 23_000,
  common: :metered(2000),
  households: [flat("1A", 1000, 3000), flat("2A", 1000, 5000), flat("3A", 1000, residents: 2)],
}

test "--for a name that no household has exits with 1" with scenarios {
  with_tool(() => {
    expect run_bill(one_bill, "--for 9Z") == refusal("no household is named 9Z")
  })
}

const needs_settle = "the input is a list of bills, and not one bill, so add --settle"
const needs_no_settle = "the input is one bill, and not a list of bills, so leave out --settle"

test "forgetting --settle, or giving it for one bill, is explained" with scenarios {
  with_tool(() => {
    expect run_command("-", input: two_months.utf8_lossy()) == refusal(needs_settle)
    expect run_command("tower.json --settle") == refusal(needs_no_settle)
    expect run_bill(one_bill, "--settle") == refusal(needs_no_settle)
  })
}

test "--settle is advised just for a list, and advised against just for an object" (
  sample: json.Sample,
) with scenarios {
  value = json.encode(sample.tree())
  with_tool(() => {
    for input in [value, " \n[{value}]", "\u{feff}\{\"period\": {value}}"] {
      opener = input.trim_prefix("\u{feff}").trim()[0]
      alone = run_command("-", input: input)
      settled = run_command("- --settle", input: input)
      expect (alone == refusal(needs_settle)) == (opener == '[')
      expect (settled == refusal(needs_no_settle)) == (opener == '{')
      expect alone != refusal(needs_no_settle) and settled != refusal(needs_settle)
    }
  })
}

test "input that isn't JSON is said to be that, with or without --settle" with scenarios {
  with_tool(() => {
    expect run_command(each("-", "- --settle"), input: each("[", "\{"))
      == refusal("must be JSON, but ends too soon")
  })
}
