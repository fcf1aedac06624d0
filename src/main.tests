// These tests run the real main on a simulated machine.
import server/scenarios { CommandResult, run_command, write_file }

fn with_tool(scene: fn()) {
  scenarios.run(main, autostart: false, () => {
    write_file("rules", "ul: li+; li: #text?;")
    write_file("bad.rules", "ul: il+;")
    scene()
  })
}

test "input that can't be checked exits with 2" with scenarios {
  with_tool(() => {
    expect run_command("rules") == CommandResult {}
    expect run_command("x")
      == CommandResult { exit_code: 2, stderr: "nestcheck: \"x\": no such file or folder\n" }
    expect run_command("bad.rules")
      == CommandResult { exit_code: 2, stderr: "nestcheck: bad.rules:1:5: <il> has no rule\n" }
  })
}
