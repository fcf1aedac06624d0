// Puts problems into words.
import ./pattern { show_tag }
import ./problems { Fault, Problem }
import ./rules { Rules }
import ./tracing { Line }

// Deeper lines of a trace are still shown, but are indented no further.
const max_indent = 30

// Returns the lines that say what's wrong, how it comes about, and which rule it breaks.
pub fn problem_lines(rules: Rules, problem: Problem) -> List<Text> {
  var lines: List<Text> = ["{problem.at}: {describe(problem.fault)}"]
  places = padded(problem.trace.map(line => "{line.at}"))
  components = padded(problem.trace.map(line => copy line.component))
  for row, line in problem.trace {
    lines.push("  {places[row]}  {components[row]}  {outline(line)}")
  }

  if problem.fault.ruling_element() is some(tag) {
    rule = rules.elements[tag]
    lines.push("  the rule at {rule.at} is `{tag}: {rule.text}`")
  }

  lines
}

fn padded(column: [Text]) -> List<Text> {
  width = column.map(cell => cell.char_count()).max() else return []
  column.map(cell => cell.pad_end(width))
}

pub fn describe(fault: Fault) -> Text {
  match fault {
    :not_permitted(child, parent) => "{show_tag(child)} isn't permitted in <{parent}>"
    :out_of_order(child, parent) => "{show_tag(child)} can't come at this point in <{parent}>"
    :forbidden(descendant, ancestor) =>
      "{show_tag(descendant)} can't be anywhere inside <{ancestor}>"
    :missing(needed, parent) =>
      "<{parent}> can end without a required {needed.map(tag => show_tag(tag)).join(" or ")}"
    :skipped_level(level, 0) => "<h{level}> can be the page's first heading, which skips <h1>"
    :skipped_level(level, previous) =>
      "<h{level}> can follow <h{previous}>, which skips <h{previous + 1}>"
  }
}

pub fn outline(line: Line) -> Text {
  note = line.note.map(words => "  <-- {words}") else ""
  "{"  ".repeat(min(line.depth, max_indent))}{line.text}{note}"
}
