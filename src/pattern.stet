// Patterns over a sequence of children, as content rules state them.

// An element's name, or `text_tag`.
pub type Tag = Text

pub const text_tag = "#text"

pub fn show_tag(tag: Tag) -> Text {
  if tag == text_tag { "text" } else { "<{tag}>" }
}

pub type Pattern =
  | empty
  | one_of(List<Tag>)
  | then(Pattern, Pattern)
  | either(Pattern, Pattern)
  | repeated(Pattern)  // once or more

pub fn optional(take pattern: Pattern) -> Pattern { :either(pattern, :empty) }

pub fn Pattern.allows_empty(self) -> Bool {
  match self {
    :empty => true
    :one_of(_) => false
    :then(first, second) => first.allows_empty() and second.allows_empty()
    :either(left, right) => left.allows_empty() or right.allows_empty()
    :repeated(item) => item.allows_empty()
  }
}

// Returns what may follow a first child `tag`: the other children have to match one of these
// patterns. They're Antimirov's partial derivatives, so repeating this finds only finitely many.
pub fn Pattern.after(self, tag: Tag) -> List<Pattern> {
  match self {
    :empty => []
    :one_of(tags) => if tags.has(tag) { [:empty] } else { [] }
    :then(first, second) => {
      within_first = each_followed_by(first.after(tag), second)
      if first.allows_empty() { within_first + second.after(tag) } else { within_first }
    }
    :either(left, right) => left.after(tag) + right.after(tag)
    :repeated(item) => each_followed_by(item.after(tag), optional(self))
  }
}

fn each_followed_by(patterns: [Pattern], next: Pattern) -> List<Pattern> {
  patterns.map(pattern => Pattern.then(pattern, next))
}

// Returns the tags that the pattern mentions, in the order that they're written.
pub fn Pattern.tags(self) -> Set<Tag> {
  match self {
    :empty => Set()
    :one_of(tags) => Set.of(tags)
    :then(left, right) | :either(left, right) => left.tags().union(right.tags())
    :repeated(item) => item.tags()
  }
}
