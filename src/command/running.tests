// The tests in this folder run the real main on a simulated machine, and each file has one subject.
// This one has the helpers that they share.
import server/scenarios { CommandResult, run_command }
import ../main

pub const tower: [u8] = embed "../../examples/tower.json"
pub const two_months: [u8] = embed "../../examples/two_months.json"

pub fn with_tool(scene: fn()) {
  scenarios.run(main.main, autostart: false, files: [("tower.json", tower.utf8_lossy())], scene)
}

// The input with some of its text replaced. The test fails if that text isn't there.
pub fn changed(input: [u8], from: Str, to: Str) -> Text {
  expect input.contains(from)
  input.utf8_lossy().replace(from, to)
}

pub fn run_changed_tower(from: Str, to: Str) -> CommandResult {
  run_command("-", input: changed(tower, from, to))
}

pub fn printed(lines: Str) -> CommandResult { CommandResult { stdout: "{lines}\n" } }

pub fn refusal(message: Str) -> CommandResult {
  CommandResult { exit_code: 1, stderr: "one-meter: {message}\n" }
}
