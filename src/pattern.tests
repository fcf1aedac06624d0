fn one(tag: Str) -> Pattern { :one_of([tag]) }

test "a repetition needs one item, unless the item is optional" {
  expect not Pattern.repeated(one("li")).allows_empty()
  expect Pattern.repeated(optional(one("li"))).allows_empty()
}

test "a child can skip an optional part, but not a required one" {
  expect Pattern.then(optional(one("caption")), one("tr")).after("tr") == [:empty]
  expect Pattern.then(one("caption"), one("tr")).after("tr").is_empty()
}

expect Pattern.then(:one_of(["dt", "dd"]), one("dt")).tags().keys() == ["dt", "dd"]
