// A browser reads some elements' content as text, up to their first closing tag. We read it as
// markup, so that slots and conditions work there. If we skipped that closing tag, as part of a
// comment, a script or an attribute, we'd also skip markup after it that the browser renders.
import ./tokens { Token, starts_with_tag_name }

const elements: List<Text> = [
  "textarea", "title", "iframe", "noembed", "noframes", "noscript", "xmp",
]

// How many of each such element are open.
pub type RawText { depths: Map<Text, Int> }

pub fn RawText.new() -> RawText { RawText { depths: Map() } }

pub fn RawText.follow(edit self, token: Token) {
  match token {
    :open(tag) if not tag.is_self_closing => @count(tag.name, 1)
    :close(name) => @count(name, -1)
    else => {}
  }
}

fn RawText.count(edit self, name: Str, change: Int) {
  // A browser ignores case, but <Title> is a component.
  if name.get(0) is some('A'..='Z') { return }
  element = elements.first_where(each => each.equals_no_case_ascii(name)) else return
  @depths.get_or_insert(element, 0) += change
}

// Says why this token or comment, as it's written, can't come next.
pub fn RawText.refusal(self, source: Str) -> Text? {
  inside = try source.strip_prefix("<")
  for element, depth in @depths {
    if depth <= 0 { continue }
    if inside.starts_with("!") and element is "textarea" | "title" {
      return "<! inside <{element}> can't be checked"
    }

    if inside.split_text("</").list()[1..].any(rest => starts_with_tag_name(rest, element)) {
      return "a browser ends <{element}> inside this, so it can't be checked"
    }
  }

  none
}
