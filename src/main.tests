// These tests run the real main on a simulated machine.
import server/scenarios { CommandResult, run_command }

const week: [u8] = embed "../examples/week.json"

fn with_tool(scene: fn()) {
  scenarios.run(main, autostart: false, files: [("week.json", week.utf8_lossy())], scene)
}

test "an academy is read from a file or from standard input" with scenarios {
  with_tool(() => {
    expected = run_command("week.json")
    expect expected.exit_code == 0 and expected.stdout.starts_with("Old plan: assignments\n")
    expect run_command("", input: week.utf8_lossy()) == expected
  })
}

test "input that's missing or wrong is refused" with scenarios {
  with_tool(() => {
    expect run_command("x")
      == CommandResult { exit_code: 2, stderr: "stagger: \"x\": no such file or folder\n" }
    expect run_command("", input: `{}`)
      == CommandResult { exit_code: 2, stderr: "stagger: \"hangar\": is needed\n" }
  })
}
