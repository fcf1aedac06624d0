// Runs the real main on a simulated machine, for main.tests and the tests in this folder.
import server/scenarios { CommandResult, run_command, write_file }
import ../main

// Reports cite these by their lines, so add new ones at the end.
pub const common_rules = """
  a: transparent, never a;
  p h1 h2 h3 h4 button dt dd td: (#text | a)*;
  li div: (#text | a | p | ul | h2 | h3 | h4)*;
  ul: li+;
  tr: td+;
  dl: (dt+ dd+)+;
  title textarea: #text?;
  hr input: empty;
  """

// Here a transparent element has a list.
pub const figure_rules = """
  a: transparent #text img figure, never a;
  figure: (a | img)* figcaption?;
  figcaption title textarea: #text?;
  img: empty;
  """

// Each file is a name and its text.
pub fn expect_run(arguments: Str, files: [(Str, Str)], expected: CommandResult) {
  scenarios.run(main.main, autostart: false, () => {
    for (name, text) in files { write_file(name, text) }
    expect run_command(arguments) == expected
  })
}

// The empty file mustn't make any difference.
fn expect_result(options: Str, rules: Str, site: Str, expected: CommandResult) {
  files = [("rules", rules), ("site.html", site), ("empty.html", "")]
  expect_run("{options} rules site.html empty.html".trim(), files, expected)
}

pub fn expect_summaries(site: Str, stdout: Str, rules: Str = common_rules) {
  expect_result("", rules, site, CommandResult { stdout })
}

pub fn expect_no_problems(site: Str, rules: Str = common_rules) {
  expect_result("--quiet", rules, site, CommandResult { stdout: "no problems\n" })
}

pub fn expect_problems(site: Str, stdout: Str, rules: Str = common_rules) {
  expect_result("--quiet", rules, site, CommandResult { exit_code: 1, stdout })
}

pub fn expect_refusal(site: Str, reason: Str, rules: Str = common_rules) {
  expect_result("--quiet", rules, site, CommandResult { exit_code: 2, stderr: "{reason}\n" })
}

// The body is on line 2.
pub fn page_with(body: Str) -> Text { "<page name=\"P\">\n{body}\n</page>\n" }
