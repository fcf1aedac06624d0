// Small projects for tests.
import ./checker
import ./project { File, Project }
import ./report
import ./tracing { Line }

const rules_text = """
  @inline = #text a b button;
  @flow = @inline div p ul figure h1 h2 h3 h4;
  div li: @flow*;
  p b h1 h2 h3 h4: @inline*;
  ul: li+;
  figure: img figcaption?;
  figcaption: #text;
  img: empty;
  a: transparent, never a button;
  button: @inline*, only #text b;
  svg: anything;
  """

pub fn load(markup: Str, rules: Str = rules_text) -> Project {
  project.load(File { name: "rules", text: rules }, [File { name: "f", text: markup }])
}

pub fn component(name: Str, body: Str) -> Text { "<component name={name}>{body}</component>\n" }
pub fn page(body: Str) -> Text { "<page name=Page>{body}</page>\n" }

// Returns each problem as the component that's blamed, and what's wrong.
pub fn complaints(markup: Str, rules: Str = rules_text) -> List<Text> {
  found = checker.find_problems(load(markup, rules))
  found.map(problem => "{problem.component}: {report.describe(problem.fault)}")
}

// Returns the source lines by which a trace leads down to its line at `last`.
pub fn way_to(trace: [Line], last: Int) -> List<Int> {
  var route = List<Int>(), depth = trace[last].depth
  for line in reverse trace[..last + 1] {
    if line.depth != depth { continue }
    route.push(line.at.line)
    depth -= 1
  }

  route.reversed()
}
