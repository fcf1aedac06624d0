fn refusal(text: Str) -> Text {
  _ = parse("r", text) catch error { return "{error}" }
  "accepted"
}

// Whether an element with this content may have these children, which are separated by spaces.
fn permits(content: Str, children: Str) -> Bool {
  parsed = parse("r", "@cell = td th; x: {content}; a b td th: empty;")
  :ordered(order) = parsed.elements["x"].content else panic("the content is a pattern")
  var state = 0
  for child in children.words() {
    state = order.automaton.states[state].next.get(child) else return false
  }

  order.automaton.states[state].is_final
}

test "counts bind tighter than sequences, and sequences than choices" {
  expect permits("a b+ | td", each("a b", "a b b", "td"))
  expect not permits("a b+ | td", each("", "a", "a td", "a b a b"))
}

test "parentheses, groups and empty" {
  expect permits("(a b?)* @cell", each("td", "a a b th"))
  expect permits("empty", "") and not permits("empty", "#text")
}

test "descendants can be forbidden, or limited to a list" {
  parsed = parse("r", "a b: transparent, never a; // links\ni: anything, only #text a b, never b;")
  expect parsed.elements["b"].content is :transparent(none)
  expect parsed.elements["b"].forbids("a") and not parsed.elements["b"].forbids("b")
  expect ["#text", "a", "b", "i"].filter(tag => parsed.elements["i"].forbids(tag)) == ["b", "i"]
}

test "transparent can be followed by a list" {
  rule = copy parse("r", "@g = b; a b i: transparent @g #text i, never a;").elements["a"]
  expect rule.content is :transparent(some(list)) and list.keys() == ["b", "#text", "i"]
  expect rule.forbids("a")
  expect refusal("a: transparent il;") == "r:1:16: <il> has no rule"
  expect refusal("a: transparent a*;").starts_with("r:1:17: expected")
}

test "a rule remembers its place and its words" {
  rule = copy parse("r", "li: empty;\nul: li+, // one or more\n  never ul;").elements["ul"]
  expect "{rule.at} {rule.text}" == "r:2:1 li+, never ul"
}

test "mistakes are refused" {
  expect refusal("ul: il+;") == "r:1:5: <il> has no rule"
  expect refusal("p: @flow*;") == "r:1:4: @flow isn't defined above"
  expect refusal("@a = #text; @a = #text;") == "r:1:13: @a is defined twice"
  expect refusal("p: empty;\np: empty;") == "r:2:1: <p> already has a rule"
  expect refusal("Card: empty;") == "r:1:1: expected an element's name"
  expect refusal("p: ;") == "r:1:4: expected an element, a @group or #text"
  expect refusal("p: p transparent;") == "r:1:6: expected an element, a @group or #text"
  expect refusal("p: empty, not p;") == "r:1:11: expected `never`, or one `only`"
  expect refusal("p: #text #text;").starts_with("r:1:4: nothing can match this")
  expect refusal("p: empty").starts_with("r:1:9: expected")
}

test "a pattern that would overflow the stack is refused" {
  expect refusal("p: {each("(", "p ", "p|").repeat(50_000)}") == "r:1:4: this pattern is too large"
}
