// README.md's examples run as they're shown.
import json
import server/scenarios { run_command, write_file }
import ./running { printed, tower, two_months, with_tool }

const readme: [u8] = embed "../../README.md"
const one_month: [u8] = embed "../../examples/one_month.json"

test "each command in README.md prints the lines that are shown below it" with scenarios {
  runs = readme.utf8_lossy().split_text("\n    $ tmp/main ").list()
  expect runs.size > 1
  with_tool(() => {
    write_file("examples/one_month.json", one_month)
    write_file("examples/two_months.json", two_months)
    write_file("examples/tower.json", tower)
    for run in runs[1..] {
      lines = run.lines()
      end = lines[1..].find_where(line => line != "" and not line.starts_with("    "))
        else panic("some text follows each example")
      shown = lines[1..end + 1].map(line => line.trim_prefix("    ")).join("\n")
      expect run_command(lines[0]) == printed(shown.trim_end())
    }
  })
}

test "the bills that README.md quotes are those in the example files" {
  quoted = readme.utf8_lossy().split_text("```json\n").map(part => "{part.cut_text("```").0}")
  [_, first_list, next_bill] = quoted else panic("it quotes a list, and a bill to add")
  expect json.equals(first_list, one_month)
  expect json.equals("{first_list.trim().trim_suffix("]")}, {next_bill}]", two_months)
}
