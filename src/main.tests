// These tests run the real main on a simulated machine.
import server/scenarios { CommandResult, run_command, write_file }

fn with_tool(scene: fn()) {
  scenarios.run(main, autostart: false, () => {
    write_file("rules", "ul: li+; li: #text?;")
    write_file("bad.rules", "ul: il+;")
    write_file("list", "\u{feff}<component name=List><ul><slot/></ul></component>")
    write_file("good", "<page name=Home><List><li/></List></page>")
    write_file("bad", "<page name=Home>\n<List>\n\{#each x\u{1b}}<li/>\{/each}</List></page>")
    scene()
  })
}

test "components that fit are summarized, and exit with 0" with scenarios {
  stdout = """
    component List (list:1:1)
      emits: ul
      can contain: ul
      slot default:
        in <ul>, must match: li+

    page Home (good:1:1)
      emits: ul
      can contain: li ul

    no problems

    """
  with_tool(() => {
    expect run_command("rules list good") == CommandResult { stdout }
  })
}

test "a problem is printed with its trace and its rule, and exits with 1" with scenarios {
  stdout = """
    bad:2:1: <ul> can end without a required <li>
      bad:2:1    Home  <List>
      list:1:22  List    <ul>  <-- its rule is broken
      list:1:26  List      <slot>
      bad:3:1    Home        \{#each x\u{fffd}} is empty
      the rule at rules:1:1 is `ul: li+`

    1 problem

    """
  with_tool(() => {
    expect run_command("--quiet rules list bad") == CommandResult { exit_code: 1, stdout }
  })
}

test "input that can't be checked exits with 2" with scenarios {
  with_tool(() => {
    expect run_command("rules x")
      == CommandResult { exit_code: 2, stderr: "nestcheck: \"x\": no such file or folder\n" }
    expect run_command("bad.rules list")
      == CommandResult { exit_code: 2, stderr: "bad.rules:1:5: <il> has no rule\n" }
    expect run_command("rules good")
      == CommandResult { exit_code: 2, stderr: "good:1:17: there's no component List\n" }
    expect run_command("rules").exit_code == 2
  })
}
