// The command's arguments and exit codes. end_to_end/ has its other tests, by subject.
import server/scenarios { CommandResult }
import ./end_to_end/harness { common_rules, expect_refusal, expect_run }

const list_files: List<(Str, Str)> = [
  ("rules", common_rules),
  ("bad.rules", "ul: il+;"),
  ("list", "\u{feff}<component name=List><ul><slot/></ul></component>"),
  ("good", "<page name=Home><List><li/></List></page>"),
  ("bad", "<page name=Home>\n<List>\n\{#each x\u{1b}}<li/>\{/each}</List></page>"),
]

test "components that fit are summarized, and exit with 0" with scenarios {
  stdout = """
    component List (list:1:1)
      emits: ul
      can contain: ul
      slot default:
        in <ul>, must match: li+

    page Home (good:1:1)
      emits: ul
      can contain: li ul

    no problems

    """
  expect_run("rules list good", list_files, CommandResult { stdout })
}

test "a problem is printed with its trace and its rule, and exits with 1" with scenarios {
  stdout = """
    bad:2:1: <ul> can end without a required <li>
      bad:2:1    Home  <List>
      list:1:22  List    <ul>  <-- its rule is broken
      list:1:26  List      <slot>
      bad:3:1    Home        \{#each x\u{fffd}} is empty
      the rule at rules:4:1 is `ul: li+`

    1 problem

    """
  expect_run("--quiet rules list bad", list_files, CommandResult { exit_code: 1, stdout })
}

test "input that can't be checked exits with 2" with scenarios {
  (arguments, reason) = each(
    ("rules x", `nestcheck: "x": no such file or folder`),
    ("bad.rules list", "bad.rules:1:5: <il> has no rule"),
    ("rules good", "good:1:17: there's no component List"),
    ("rules", "nestcheck: too few arguments for RULES FILE...: expected at least 2 (see --help)"),
  )
  expect_run(arguments, list_files, CommandResult { exit_code: 2, stderr: "{reason}\n" })
}

test "a run with nothing to check is refused" with scenarios {
  reason = "nestcheck: nothing to check, since the files define no component and no page"
  expect_refusal(each("<!-- to do -->\n", "", "\u{feff}<!doctype html> "), reason)
}
