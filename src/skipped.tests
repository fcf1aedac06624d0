// Makes up things whose insides aren't markup, and checks that the tags around them are all seen.
import random { Rng }
import ./tokens { tokenize }

// Pieces that could be mistaken for the start or the end of something.
const lookalikes: List<Text> = [
  "x",
  " ",
  "\{",
  "}",
  "'",
  "\"",
  "`",
  "/",
  "<",
  ">",
  "<i>",
  "</i>",
  `{/if}`,
  "<!--",
  "- ",
]

fn one_of(edit rng: Rng, options: [Text]) -> Text { options[rng.below(options.size)] }

fn noise(edit rng: Rng, pieces: [Text]) -> Text {
  var text = ""
  for _ in 0..rng.below(5) { text += one_of(edit rng, pieces) }
  text
}

// Each of these ends where HTML says that it does.

fn comment(edit rng: Rng) -> Text {
  words = noise(edit rng, lookalikes + ["\n", "--"]).replace("-->", "-- >")
  "<!-- {words}{one_of(edit rng, ["-->", "--!>"])}"
}

fn code_element(edit rng: Rng) -> Text {
  name = one_of(edit rng, ["script", "style"])
  code = noise(edit rng, lookalikes + ["\n", "</{name}s>", "</{name}-x>"])
  closing = one_of(edit rng, [copy name, name.upper_ascii()])
  "<{name}>{code}</{closing}{noise(edit rng, [" ", "\t", "\r\n"])}>"
}

fn tags_in(text: Str) -> List<Text> {
  found = tokenize("f", text) catch error { return ["{error}"] }
  found.filter_map(((_, token)) => match token {
    :open(tag) if tag.name is not ("script" | "style") => copy tag.name
    :close(name) => "/{name}"
    else => none
  })
}

fn expect_no_tag_is_lost(seed: Int, skipped: fn(edit Rng) -> Text) {
  var rng = random.new(seed)
  text = "{skipped(edit rng)}<a>{skipped(edit rng)}<b/>{skipped(edit rng)}</a>"
  expect (text, tags_in(text)) == (text, ["a", "b", "/a"])
}

test "a script or a style hides its own content, and nothing else" {
  for seed in 0..2000 { expect_no_tag_is_lost(seed, code_element) }
}

test "a comment hides its own content, and nothing else" {
  for seed in 0..2000 { expect_no_tag_is_lost(seed, comment) }
}
