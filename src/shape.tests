fn shown(each: Shape) -> Text {
  each.show(Map.of_pairs([("@cell", Set.of<Text>(["td", "th"]))]))
}

fn run(words: Str) -> Shape { sequence(words.words().map(word => named(word))) }
fn star(words: Str) -> Shape { optional(repeated(run(words))) }

test "neighbors are merged only if that changes nothing" {
  expect shown(sequence([run("li"), star("li"), optional(run("li"))])) == "li+"
  expect shown(sequence([star("li"), star("li")])) == "li*"
  expect shown(sequence([run("li"), repeated(run("li"))])) == "li li+"
  expect shown(sequence([run("li"), optional(run("li"))])) == "li li?"
  expect shown(run("#text #text b")) == "#text b"
}

test "alternatives share their ends" {
  expect shown(either(run("h2 img p"), run("h2 p"))) == "h2 img? p"
  expect shown(either(run("h2 ul"), run("h2 ol"))) == "h2 (ol | ul)"
  expect shown(either(run("p"), star("dt dd"))) == "(p | (dt dd)+)?"
  expect shown(either(empty(), empty())) == "empty"
}

expect shown(repeated(either(run("td"), run("th")))) == "@cell+"
