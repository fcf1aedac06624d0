// Makes up rules for random sites, and says what they mean. It uses none of the checker's code.
import random { Rng }

const elements: List<Text> = ["p", "ul", "q", "a", "li", "h1", "h2", "h3"]
pub const all_tags: List<Text> = elements + ["#text"]

pub type Order =
  | empty
  | one_of(List<Text>)
  | then(Order, Order)
  | either(Order, Order)
  | counted(Order, Count)

pub table Count | sign: Str | may_skip: Bool | may_repeat: Bool {
  optional      | "?"       | true           | false
  any_number    | "*"       | true           | true
  at_least_one  | "+"       | false          | true
}

pub type Content = ordered(Order) | transparent(list: List<Text>?) | anything
pub data ModelRule { content: Content, banned: List<Text> = [], only: List<Text>? = none }
pub type ModelRules = Map<Text, ModelRule>

// A few rules like HTML's.
pub fn fixed() -> ModelRules {
  inline = Order.counted(:one_of(["#text", "a", "h1", "h2", "h3"]), :any_number)
  (item, text) = (Order.one_of(["li"]), Order.one_of(["#text"]))
  quote = Order.either(text, :then(item, :then(:counted(text, :optional), item)))
  Map.of_pairs([
    ("p", ModelRule { content: :ordered(inline) }),
    ("ul", ModelRule { content: :ordered(:counted(item, :at_least_one)) }),
    ("q", ModelRule { content: :ordered(quote) }),
    ("a", ModelRule { content: :transparent(none), banned: ["a"] }),
    ("li", ModelRule { content: :anything }),
    ("h1", ModelRule { content: :anything }),
    ("h2", ModelRule { content: :anything }),
    ("h3", ModelRule { content: :anything, only: ["#text", "a", "li"] }),
  ])
}

pub fn drawn(seed: Int) -> ModelRules {
  var rng = random.stream(seed, 2), rules = Map<Text, ModelRule>()
  for tag in elements {
    var rule = ModelRule { content: draw_content(edit rng) }
    if rng.chance(0.3) { rule.banned = rng.sample(all_tags, rng.between(1, 3)) }
    if rng.chance(0.2) { rule.only = rng.sample(all_tags, rng.between(4, 8)) }
    rules[tag] = rule
  }

  rules
}

// Random rules in which many elements are transparent, so that they nest, and most have a list.
pub fn drawn_with_lists(seed: Int) -> ModelRules {
  var rng = random.stream(seed, 3), rules = drawn(seed)
  for tag in rng.sample(elements, rng.between(1, 5)) {
    list = rng.sample(all_tags, rng.between(1, 8))
    rules[tag].content = :transparent(if rng.chance(0.8) { list } else { none })
  }

  rules
}

fn draw_content(edit rng: Rng) -> Content {
  if rng.chance(0.4) {
    return if rng.chance(0.5) { :transparent(none) } else { :anything }
  }

  loop {
    // A rule that nothing can match is refused.
    order = draw_order(edit rng, rng.between(1, 3))
    if order.can_begin_with([]) { return :ordered(order) }
  }
}

fn draw_order(edit rng: Rng, depth: Int) -> Order {
  match if depth == 0 { rng.below(2) } else { rng.below(12) } {
    0 => :one_of(rng.sample(all_tags, rng.between(1, 3)))
    1 => :one_of(rng.sample(all_tags, rng.between(5, 9)))
    2 => :empty
    3 | 4 => :either(draw_order(edit rng, depth - 1), draw_order(edit rng, depth - 1))
    5..=7 => :then(draw_order(edit rng, depth - 1), draw_order(edit rng, depth - 1))
    else => :counted(draw_order(edit rng, depth - 1), Count.all[rng.below(3)])
  }
}

// Writes a rules file.
pub fn written(rules: ModelRules) -> Text {
  rules.map((tag, rule) => "{tag}: {rule.written()};").join("\n")
}

fn ModelRule.written(self) -> Text {
  var text: Text = match @content {
    :ordered(order) => order.written()
    :transparent(none) => "transparent"
    :transparent(some(list)) => "transparent {list.join(" ")}"
    :anything => "anything"
  }

  if not @banned.is_empty() { text.add(", never {@banned.join(" ")}") }
  if @only is some(tags) { text.add(", only {tags.join(" ")}") }
  text
}

fn Order.written(self) -> Text {
  match self {
    :empty => "empty"
    :one_of(tags) => "({tags.join(" | ")})"
    :then(first, second) => "{first.written()} {second.written()}"
    :either(left, right) => "({left.written()} | {right.written()})"
    :counted(item, count) => "({item.written()}){count.sign}"
  }
}

pub fn ModelRule.forbids(self, descendant: Str) -> Bool {
  @banned.has(descendant) or (@only is some(tags) and not tags.has(descendant))
}

pub fn Order.mentions(self, tag: Str) -> Bool {
  match self {
    :empty => false
    :one_of(tags) => tags.has(tag)
    :then(left, right) | :either(left, right) => left.mentions(tag) or right.mentions(tag)
    :counted(item, _) => item.mentions(tag)
  }
}

// In these two, adjacent text has already been joined.
pub fn Order.matches(self, children: [Text]) -> Bool {
  @ends(children, Set.of([Place.within(0)])).has(:within(children.size))
}

pub fn Order.can_begin_with(self, children: [Text]) -> Bool {
  @ends(children, Set.of([Place.within(0)]))
    .any(end => end == :within(children.size) or end is :beyond(_))
}

// How far a match has read. Beyond the given children, it makes up any that it needs.
type Place = within(Int) | beyond(follows_text: Bool)

fn Order.ends(self, children: [Text], starts: Set<Place>) -> Set<Place> {
  match self {
    :empty => starts
    :one_of(tags) =>
      Set.of(tags.flat_map(tag => starts.filter_map(start => start.after(tag, children))))
    :then(first, second) => second.ends(children, first.ends(children, starts))
    :either(left, right) => left.ends(children, starts).union(right.ends(children, starts))
    :counted(item, count) => {
      var found = item.ends(children, starts), known = 0
      while count.may_repeat and found.size > known {
        known = found.size
        found.add_all(item.ends(children, found))
      }

      if count.may_skip { found.union(starts) } else { found }
    }
  }
}

fn Place.after(self, tag: Str, children: [Text]) -> Place? {
  if self is :within(at) and children.get(at) is some(child) {
    return if child == tag { :within(at + 1) } else { none }
  }

  follows_text = if self is :beyond(is_text) { is_text } else { children.last() == "#text" }
  if follows_text and tag == "#text" { none } else { :beyond(tag == "#text") }
}
