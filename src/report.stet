// Puts problems into words.
import ./pattern { show_tag }
import ./problems { Fault, Problem }
import ./tracing { Line }

// Deeper lines of a trace are still shown, but are indented no further.
const max_indent = 30

pub fn headline(problem: Problem) -> Text { "{problem.at}: {describe(problem.fault)}" }

pub fn describe(fault: Fault) -> Text {
  match fault {
    :not_permitted(child, parent) => "{show_tag(child)} isn't permitted in <{parent}>"
    :out_of_order(child, parent) => "{show_tag(child)} can't come at this point in <{parent}>"
    :forbidden(descendant, ancestor) =>
      "{show_tag(descendant)} can't be anywhere inside <{ancestor}>"
    :missing(needed, parent) =>
      "<{parent}> can end without a required {needed.map(tag => show_tag(tag)).join(" or ")}"
    :skipped_level(level, 0) => "<h{level}> can be the page's first heading, which skips <h1>"
    :skipped_level(level, previous) =>
      "<h{level}> can follow <h{previous}>, which skips <h{previous + 1}>"
  }
}

pub fn outline(line: Line) -> Text {
  note = line.note.map(words => "  <-- {words}") else ""
  "{"  ".repeat(min(line.depth, max_indent))}{line.text}{note}"
}
