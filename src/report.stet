// Puts problems into words.
import ./pattern { Tag, text_tag }
import ./problems { Fault, Problem }

pub fn headline(problem: Problem) -> Text { "{problem.at}: {describe(problem.fault)}" }

pub fn describe(fault: Fault) -> Text {
  match fault {
    :not_permitted(child, parent) => "{show_tag(child)} isn't permitted in <{parent}>"
    :out_of_order(child, parent) => "{show_tag(child)} can't come at this point in <{parent}>"
    :forbidden(descendant, ancestor) =>
      "{show_tag(descendant)} can't be anywhere inside <{ancestor}>"
    :missing(needed, parent) =>
      "<{parent}> can end without a required {needed.map(tag => show_tag(tag)).join(" or ")}"
    :skipped_level(level, 0) => "<h{level}> can be the page's first heading, which skips <h1>"
    :skipped_level(level, previous) =>
      "<h{level}> can follow <h{previous}>, which skips <h{previous + 1}>"
  }
}

fn show_tag(tag: Tag) -> Text {
  if tag == text_tag { "text" } else { "<{tag}>" }
}
