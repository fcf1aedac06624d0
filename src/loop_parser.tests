fn list_and_names(code: Str) -> (Text?, List<Text>) {
  header = parse(code)
  (header.list(), header.bound_names())
}

test "a loop is over the name before its `as`" {
  list = each("a.tags", "a?.tags", "a\n  .tags", "((a ?. tags))", "/* all */ a.tags")
  rest = each("", ", i", " as tag", "\u{a0}as tag, i (tag.id)", ` as{ id }`, " as Tag[] as tag")
  expect parse(list + rest).list() == "a.tags"
  expect list_and_names("as as as") == ("as", ["as"])
}

test "a loop over anything else has no list" {
  items = each("tags.filter(f)", "tags[0]", "tags?.[0]", "[...tags]", "x && tags", "tags, more")
  expect list_and_names("{items} as tag") == (none, ["tag"])
  expect list_and_names("") == (none, [])
}

test "a loop binds its item and its index, but no key, default or property" {
  pattern = each(
    "a, b",
    "a, b (x.id + f(y, z))",
    "[a, , ...b]",
    "[[a = x]], b",
    `{ a, ... b }`,
    `{ x: a, y: { z: [b] } }`,
    `{ [x]: a, b = x ? y : z } (x)`,
  )
  expect parse("xs as {pattern}").bound_names() == ["a", "b"]
  expect parse("xs, i").bound_names() == ["i"]
}

test "a loop whose terms are in doubt may bind any of its words" {
  expect list_and_names("xs as a (typeof /b/)") == (none, ["xs", "as", "a", "typeof", "b"])
}
