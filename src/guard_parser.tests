test "a length that's truthy or above 0 guards its list where the condition is true" {
  check = each("a.tags.length", "a.tags.length > 0", "a?.tags?.length>0", "((a.tags.length))")
  code = each(
    "{check}",
    "{check} && x",
    "!x && ({check}) && (y || z)",
    "(x && (y === 1 && {check}))",
    `f(x, y ? 1 : 2) && "||" && ` + check,
  )
  expect parse_condition(code) == Guards { if_true: ["a.tags"] }
}

test "a chain can guard several lists" {
  expect parse_condition("a.length && (length.length > 0) && größen.length")
    == Guards { if_true: ["a", "length", "größen"] }
}

test "a length that's falsy or 0 guards its list where the condition is false" {
  check = each("!a.tags.length", "!a?.tags?.length", "a.tags.length===0")
  expect parse_condition(each("{check}", "(({check}))")) == Guards { if_false: ["a.tags"] }
}

test "white space and comments make no difference" {
  gap = each("", " ", "\r\n\t", "\u{c}", "\u{a0}", " /* || */ ", " // or\n", " // or\u{2028}")
  expect parse_condition(" ( a ?. tags . length > 0 ) && x ".replace(" ", gap))
    == Guards { if_true: ["a.tags"] }
  expect parse_condition(each(" ! tags ?. length ", "tags . length === 0").replace(" ", gap))
    == Guards { if_false: ["tags"] }
}

test "no other comparison is a guard" {
  rest = each("> 1", ">= 1", ">= 0", "> -1", "!== 0", "!= 0", "== 0", "< 1", "> 0 - 1", ">> 0")
  expect parse_condition("tags.length {rest}") == Guards {}
}

test "a missing list has no length to be 0" {
  expect parse_condition(each("tags?.length === 0", "(a?.tags.length === 0)")) == Guards {}
}

test "a check is no guard inside anything but a chain of &&" {
  check = each("tags.length", "tags.length > 0", "!tags.length", "tags.length === 0")
  around = each(
    "_ || x",
    "x || y && _",
    "_ && x || y",
    "x && (y || _)",
    "_ && x ? y : z",
    "x ? y : z && _",
    "_ && x, y",
    "x ?? _",
    "x => y && _",
    "!(_)",
    "!(x && _)",
    "!!_",
    "f(_)",
    "[_]",
    "1 + _",
    "typeof _",
    "_ === x",
    "'_'",
  )
  expect parse_condition(around.replace("_", check)) == Guards {}
}

test "a check for an empty list has to be the whole condition" {
  check = each("!tags.length", "tags.length === 0")
  expect parse_condition(each("{check} && x", "x && {check}", "x && ({check})")) == Guards {}
}

test "only a name is a list" {
  length = each("length", ".length", "a.lengths", "a.length.b", "a[0].length", "f(a).length")
  expect parse_condition(each("", "!") + length) == Guards {}
  expect parse_condition(each("'a'.length", "1.length", "a b.length", "...a.length")) == Guards {}
}

test "long and deep conditions don't overflow the stack" {
  expect parse_condition("a.length && ".repeat(50_000) + "x").if_true.size == 50_000
  expect parse_condition("x && (".repeat(2000) + "a.length" + ")".repeat(2000)).if_true == ["a"]
  expect parse_condition("(".repeat(50_000) + "a.length" + ")".repeat(50_000)) == Guards {}
}
