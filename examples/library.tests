import server/scenarios { CommandResult, run_command }

const readme: [u8] = embed "../README.md"
const source: [u8] = embed "library.stet"

test "the library's example prints what its comment says" with scenarios {
  scenarios.run(main, autostart: false, () => {
    expect run_command("") == CommandResult { stdout: "Ada pays 200 cents\nBo pays 2800 cents\n" }
  })
}

test "the lines that README.md quotes are the example's" {
  (_, rest) = readme.utf8_lossy().cut_text("```stet\n")
  (quoted, _) = (rest else panic("README.md quotes some code")).cut_text("```")
  expect not quoted.is_blank()
  for line in quoted.lines() { expect source.contains("  {line}\n") }
}
