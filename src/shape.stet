// Sequences of elements, for people to read. Unlike a Pattern, a Shape is simplified as it's built,
// so make one with the functions here. Adjacent text counts as one #text, as it does in a rule.
import ./automaton { Automaton }
import ./pattern { Tag, text_tag }

pub type Shape =
  | names(List<Text>)  // any one of these, which are sorted
  | sequence(List<Shape>)
  | choice(List<Shape>)
  | optional(Shape)
  | repeated(Shape)

pub type Groups = Map<Text, Set<Tag>>

pub fn empty() -> Shape { :sequence([]) }
pub fn named(name: Str) -> Shape { :names([name]) }

pub fn optional(take item: Shape) -> Shape {
  if item.allows_empty() { item } else { with_optional_lead(item) else :optional(item) }
}

// Writes `((legend | p) p*)?` as `legend? p*`.
fn with_optional_lead(item: Shape) -> Shape? {
  :sequence([:names(first), tail]) = item else return none
  :optional(:repeated(:names(rest))) = tail else return none
  lead = first.filter(name => not rest.has(name))
  if lead.is_empty() or not rest.all(name => first.has(name)) { return none }
  :sequence([:optional(:names(lead)), tail])
}

pub fn repeated(item: Shape) -> Shape {
  match item {
    :optional(inner) => optional(repeated(inner))
    :repeated(_) => item
    else => if item == empty() or item == named(text_tag) { item } else { :repeated(item) }
  }
}

pub fn sequence(shapes: [Shape]) -> Shape {
  var parts = List<Shape>()
  for part in shapes.flat_map(each => each.parts()) {
    if parts.last() is some(last) and merged(last, part) is some(both) {
      parts[parts.size - 1] = both
    } else {
      parts.push(part)
    }
  }

  if parts is [only] { only } else { :sequence(parts) }
}

// Joins neighbors such as `li li*` into `li+`.
fn merged(first: Shape, second: Shape) -> Shape? {
  many = repeated(first.required())
  if many != repeated(second.required()) { return none }
  if first.required() != many and second.required() != many { return none }
  match (first is :optional(_), second is :optional(_)) {
    (true, true) => optional(many)
    (false, false) if many != named(text_tag) => none
    else => many
  }
}

pub fn either(left: Shape, right: Shape) -> Shape {
  // What both begin or end with is written once.
  (a, b) = (left.parts(), right.parts())
  shorter = min(a.size, b.size)
  var start = 0, end = 0
  while start < shorter and a[start] == b[start] { start += 1 }
  while start + end < shorter and a[a.size - 1 - end] == b[b.size - 1 - end] { end += 1 }
  middle = choice(sequence(a[start..a.size - end]), sequence(b[start..b.size - end]))
  sequence(a[..start] + [middle] + a[a.size - end..])
}

fn choice(left: Shape, right: Shape) -> Shape {
  var names = Set<Text>(), options = List<Shape>()
  for option in left.options() + right.options() {
    if option is :names(each) { names.extend(each) } else { options.push_unique(option) }
  }

  if not names.is_empty() { options.insert(0, :names(names.keys().sorted())) }
  chosen: Shape = match options {
    [] => empty()
    [only] => only
    else => :choice(options)
  }

  if left.allows_empty() or right.allows_empty() { optional(chosen) } else { chosen }
}

fn Shape.required(self) -> Shape {
  if self is :optional(inner) { inner } else { self }
}

fn Shape.parts(self) -> List<Shape> {
  if self is :sequence(parts) { parts } else { [self] }
}

// Returns the alternatives, apart from the empty one.
fn Shape.options(self) -> List<Shape> {
  match self {
    :choice(options) => options
    :optional(inner) => inner.options()
    else => if self == empty() { [] } else { [self] }
  }
}

fn Shape.allows_empty(self) -> Bool {
  match self {
    :names(_) => false
    :sequence(parts) => parts.all(part => part.allows_empty())
    :choice(options) => options.any(option => option.allows_empty())
    :optional(_) => true
    :repeated(item) => item.allows_empty()
  }
}

// Writes the shape as a rule would.
pub fn Shape.show(self, groups: Groups) -> Text {
  match self {
    :names(names) => abbreviated(names, groups).join(" | ")
    :choice(options) => options.map(option => option.show(groups)).join(" | ")
    :sequence([]) => "empty"
    :sequence(parts) => parts.map(part => part.show_as_part(groups)).join(" ")
    :optional(:repeated(item)) => "{item.show_as_part(groups)}*"
    :optional(item) => "{item.show_as_part(groups)}?"
    :repeated(item) => "{item.show_as_part(groups)}+"
  }
}

fn Shape.show_as_part(self, groups: Groups) -> Text {
  needs_parentheses = match self {
    :names(names) => abbreviated(names, groups).size > 1
    :choice(_) | :sequence(_) => true
    :optional(_) | :repeated(_) => false
  }

  if needs_parentheses { "({@show(groups)})" } else { @show(groups) }
}

// Replaces names by the groups that they make up, trying the largest first.
pub fn abbreviated(names: [Text], groups: Groups) -> List<Text> {
  all = Set.of(names)
  whole = groups.filter((_, members) => members.size > 1 and all.has_all(members))
  var left = copy all, used = List<Text>()
  for name in whole.keys().sorted_by(name => -whole[name].size) {
    if left.has_any(whole[name]) { used.push(name) }
    left.remove_all(whole[name])
  }

  used + left.keys().sorted()
}

// An automaton's shape can be exponentially larger than the automaton, and is then of no use.
const max_readable_size = 1000

pub data TooLong {}

// Describes what an automaton accepts, or returns none if that's nothing. It removes one state at a
// time, and replaces each path through that state by a shape.
pub fn of_automaton(automaton: Automaton) -> Shape? {
  (start, end) = (automaton.states.size, automaton.states.size + 1)
  var edges = List.filled(start + 1, Map<Int, Shape>())
  edges[start][0] = empty()
  for number, state in automaton.states {
    for tag, target in state.next { add_edge(edit edges[number], target, named(tag)) }
    if state.is_final { edges[number][end] = empty() }
  }

  for removed in 0..start {
    var onward = replace(edit edges[removed], Map())
    turns = optional(repeated(onward.swap_remove(removed) else empty()))
    for source in removed + 1..=start {
      inward = edges[source].swap_remove(removed) else continue
      for target, outward in onward {
        add_edge(edit edges[source], target, sequence([copy inward, copy turns, outward]))
      }
    }
  }

  edges[start].get(end)
}

fn add_edge(edit edges: Map<Int, Shape>, target: Int, label: Shape) {
  edges[target] = if edges.get(target) is some(other) { either(other, label) } else { label }
  if edges[target].node_count() > max_readable_size { fail TooLong {} }
}

fn Shape.node_count(self) -> Int {
  match self {
    :names(_) => 1
    :sequence(inner) | :choice(inner) => 1 + inner.sum(each => each.node_count())
    :optional(item) | :repeated(item) => 1 + item.node_count()
  }
}
