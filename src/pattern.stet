// Patterns over a sequence of children, as content rules state them.

// An element's name, or `text_tag`.
pub type Tag = Text

pub const text_tag = "#text"

pub fn show_tag(tag: Tag) -> Text {
  if tag == text_tag { "text" } else { "<{tag}>" }
}

pub type Pattern =
  | empty
  | one_of(List<Tag>)
  | then(Pattern, Pattern)
  | either(Pattern, Pattern)
  | repeated(Pattern)  // once or more

// What a pattern means.
pub spec fn matches(pattern: Pattern, children: [Tag]) -> Bool {
  decreases (children.size, node_count(pattern))

  match pattern {
    :empty => children.size == 0
    :one_of(tags) => children.size == 1 and tags.has(children[0])
    :then(first, second) => any at in 0..=children.size {
      matches(first, children[..at]) and matches(second, children[at..])
    }
    :either(left, right) => matches(left, children) or matches(right, children)
    :repeated(item) => matches(item, children) or any at in 1..=children.size {
      matches(item, children[..at]) and matches(pattern, children[at..])
    }
  }
}

// The children once adjacent pieces of text count as one.
pub spec fn joined(children: [Tag], follows_text: Bool) -> [Tag] {
  claim result.size <= children.size

  first = children.first() else return []
  rest = joined(children[1..], first == text_tag)
  if follows_text and first == text_tag { rest } else { [first] + rest }
}

pub proof fn joining_loses_no_tag(children: [Tag], follows_text: Bool, tag: Tag) {
  require children.has(tag), not (follows_text and tag == text_tag)
  claim joined(children, follows_text).has(tag)

  if children[0] != tag {
    joining_loses_no_tag(children[1..], children[0] == text_tag, tag)
  }
}

spec fn node_count(pattern: Pattern) -> Int {
  claim result >= 1

  match pattern {
    :empty | :one_of(_) => 1
    :then(left, right) | :either(left, right) => 1 + node_count(left) + node_count(right)
    :repeated(item) => 1 + node_count(item)
  }
}

pub fn optional(take pattern: Pattern) -> Pattern { :either(pattern, :empty) }

pub fn Pattern.allows_empty(self) -> Bool {
  claim result == matches(self, [])

  match self {
    :empty => true
    :one_of(_) => false
    :then(first, second) => first.allows_empty() and second.allows_empty()
    :either(left, right) => left.allows_empty() or right.allows_empty()
    :repeated(item) => item.allows_empty()
  }
}

// Returns what may follow a first child `tag`: the other children have to match one of these
// patterns. They're Antimirov's partial derivatives, so repeating this finds only finitely many.
pub fn Pattern.after(self, tag: Tag) -> List<Pattern> {
  claim every others: [Tag] { matches_any(result, others) == matches(self, [tag] + others) }

  match self {
    :empty => []
    :one_of(tags) => if tags.has(tag) { [:empty] } else { [] }
    :then(first, second) => {
      rests = first.after(tag)
      within_first = each_followed_by(rests, second)
      prove every others: [Tag] {
        matches(self, [tag] + others)
          == (matches_any(within_first, others)
            or (matches(first, []) and matches(second, [tag] + others)))
      } by {
        split_after_tag(first, rests, second, tag, others)
      }

      if first.allows_empty() { within_first + second.after(tag) } else { within_first }
    }
    :either(left, right) => left.after(tag) + right.after(tag)
    :repeated(item) => {
      rests = item.after(tag)
      more = optional(self)
      within_first = each_followed_by(rests, more)
      prove every others: [Tag] {
        matches(self, [tag] + others) == matches_any(within_first, others)
      } by {
        split_after_tag(item, rests, more, tag, others)
        unroll(self, item, more, [tag] + others)
      }

      within_first
    }
  }
}

pub fn after_any(patterns: [Pattern], tag: Tag) -> List<Pattern> {
  claim every others: [Tag] {
    matches_any(result, others) == matches_any(patterns, [tag] + others)
  }

  patterns.flat_map(pattern => pattern.after(tag))
}

fn each_followed_by(patterns: [Pattern], next: Pattern) -> List<Pattern> {
  claim every children: [Tag] {
    matches_any(result, children) == matches_any_then(patterns, next, children)
  }

  patterns.map(pattern => Pattern.then(pattern, next))
}

pub spec fn matches_any(patterns: [Pattern], children: [Tag]) -> Bool {
  any pattern in patterns { matches(pattern, children) }
}

spec fn matches_any_then(patterns: [Pattern], next: Pattern, children: [Tag]) -> Bool {
  any at in 0..=children.size {
    matches_any(patterns, children[..at]) and matches(next, children[at..])
  }
}

// Whether `first` matches one or more of the children, and `second` the rest.
spec fn matches_split(first: Pattern, second: Pattern, children: [Tag]) -> Bool {
  any at in 1..=children.size {
    matches(first, children[..at]) and matches(second, children[at..])
  }
}

// A split of `others` is a split of `[tag] + others`, one position later.
proof fn split_after_tag(
  first: Pattern,
  rests: [Pattern],
  second: Pattern,
  tag: Tag,
  others: [Tag],
) {
  require every children: [Tag] {
    matches_any(rests, children) == matches(first, [tag] + children)
  }

  claim matches_any_then(rests, second, others) == matches_split(first, second, [tag] + others)

  all = [tag] + others
  prove every at in 0..=others.size {
    all[..at + 1] == [tag] + others[..at] and all[at + 1..] == others[at..]
  }
}

// A repetition is one item, and then optionally the repetition again.
proof fn unroll(pattern: Pattern, item: Pattern, more: Pattern, children: [Tag]) {
  require pattern == :repeated(item), more == :either(pattern, :empty), children.size > 0
  claim matches(pattern, children) == matches_split(item, more, children)
}

pub spec fn mentions(pattern: Pattern, tag: Tag) -> Bool {
  match pattern {
    :empty => false
    :one_of(tags) => tags.has(tag)
    :then(left, right) | :either(left, right) => mentions(left, tag) or mentions(right, tag)
    :repeated(item) => mentions(item, tag)
  }
}

pub proof fn matched_is_mentioned(pattern: Pattern, children: [Tag], index: Int) {
  require 0 <= index < children.size
  decreases (children.size, node_count(pattern))
  claim if matches(pattern, children) { mentions(pattern, children[index]) }

  if pattern is :either(left, right) {
    matched_is_mentioned(left, children, index)
    matched_is_mentioned(right, children, index)
  }

  if pattern is :then(first, second) {
    prove every at in 0..=children.size {
      if matches(first, children[..at]) and matches(second, children[at..]) {
        mentions(pattern, children[index])
      }
    } by {
      if index < at {
        matched_is_mentioned(first, children[..at], index)
      } else {
        matched_is_mentioned(second, children[at..], index - at)
      }
    }
  }

  if pattern is :repeated(item) {
    matched_is_mentioned(item, children, index)
    prove every at in 1..=children.size {
      if matches(item, children[..at]) and matches(pattern, children[at..]) {
        mentions(pattern, children[index])
      }
    } by {
      if index < at {
        matched_is_mentioned(item, children[..at], index)
      } else {
        matched_is_mentioned(pattern, children[at..], index - at)
      }
    }
  }
}

// Returns the tags that the pattern mentions, in the order that they're written.
pub fn Pattern.tags(self) -> Set<Tag> {
  claim every tag: Tag { result.has(tag) == mentions(self, tag) }

  match self {
    :empty => Set()
    :one_of(tags) => Set.of(tags)
    :then(left, right) | :either(left, right) => left.tags().union(right.tags())
    :repeated(item) => item.tags()
  }
}
