// Makes up things whose insides aren't markup, and checks that the tags around them are all seen.
import random { Rng }
import ./tokens { tokenize }

// Pieces that could be mistaken for the start or the end of something.
const lookalikes: List<Text> = [
  "x",
  " ",
  "\{",
  "}",
  "'",
  "\"",
  "`",
  "/",
  "<",
  ">",
  "<i>",
  "</i>",
  "<hr>",
  `\(`,
  "]",
  `{/if}`,
  "<!--",
  "- ",
]

fn one_of(edit rng: Rng, options: [Text]) -> Text { options[rng.below(options.size)] }

fn noise(edit rng: Rng, pieces: [Text]) -> Text {
  var text = ""
  for _ in 0..rng.below(5) { text += one_of(edit rng, pieces) }
  text
}

// Each of these ends where HTML says that it does.

fn comment(edit rng: Rng) -> Text {
  words = noise(edit rng, lookalikes + ["\n", "--"]).replace("-->", "-- >")
  "<!-- {words}{one_of(edit rng, ["-->", "--!>"])}"
}

fn code_element(edit rng: Rng) -> Text {
  name = one_of(edit rng, ["script", "style"])
  code = noise(edit rng, lookalikes + ["\n", "</{name}s>", "</{name}-x>"])
  closing = one_of(edit rng, [copy name, name.upper_ascii()])
  "<{name}>{code}</{closing}{noise(edit rng, [" ", "\t", "\r\n"])}>"
}

// Each of these is valid JavaScript, once `unmarked` has put back its divisions and the closing
// braces in its strings.

const division = "÷"
const quoted_brace = "»"

fn unmarked(code: Str) -> Text { code.replace(division, "/").replace(quoted_brace, "}") }

fn literal(edit rng: Rng, delimiter: Str) -> Text {
  pieces = lookalikes.map(piece => piece.replace(delimiter, "\\{delimiter}")) + ["\\\\"]
  text = "{delimiter}x{noise(edit rng, pieces)}{delimiter}"
  if delimiter == "/" { text } else { text.replace("}", quoted_brace) }
}

fn gap(edit rng: Rng) -> Text {
  match rng.below(8) {
    0 => " // {noise(edit rng, lookalikes)}\n"
    1 => " /* {noise(edit rng, lookalikes + ["\n"])} */"
    2..=4 => " "
    else => ""
  }
}

const plain_values: List<Text> = [
  "x",
  "1.5",
  "i++",
  "a.case",
  "größe",
  "$x",
  `/[/'"]/g`,
  `/a{2}}/`,
  "xs[0]",
  "f()",
]

// The spaces keep a division apart from a regular expression after it.
const operators: List<Text> = ["+", "{division} ", "< ", "<= ", "<< ", ">", "&&", "!=", ",", "&&!"]

// `hole` is one of the expression's values, and the others are drawn.
fn expression_around(edit rng: Rng, hole: Str) -> Text {
  var code: Text = hole
  for _ in 0..rng.below(4) {
    other = if rng.chance(0.5) {
      one_of(edit rng, plain_values)
    } else {
      literal(edit rng, one_of(edit rng, ["'", "\"", "`", "/"]))
    }

    operator = "{gap(edit rng)}{one_of(edit rng, operators)}{gap(edit rng)}"
    code = match rng.below(6) {
      0 => "f({code})"
      1 => "`{noise(edit rng, ["'", "\"", quoted_brace, "\n"])}$\{{code}}`"
      2 => "(() => \{{gap(edit rng)}return ({other}) ? {code} : \{}; })"
      3 => "(() => \{ return {code} })"
      4 => "{other}{operator}{code}"
      else => "{code}{operator}{other}"
    }
  }

  "({code}){gap(edit rng)}"
}

// Puts the code in braces, in one of the places that can have them.
fn placed(edit rng: Rng, code: Str) -> Text {
  one_of(edit rng, [
    "\{{code}}",
    "\{#if {code}}\{/if}",
    "<style media=\{{code}}/>",
    "<style media=\"\{#if x}\{{code}}\{/if}\"/>",
    "<style \{...{code}}/>",
  ])
}

fn expression(edit rng: Rng) -> Text {
  code = expression_around(edit rng, "x")
  placed(edit rng, code)
}

fn tags_in(text: Str) -> List<Text> {
  found = tokenize("f", text) catch error { return ["{error}"] }
  found.filter_map(((_, token)) => match token {
    :open(tag) if tag.name is not ("script" | "style") => copy tag.name
    :close(name) => "/{name}"
    else => none
  })
}

fn expect_no_tag_is_lost(seed: Int, skipped: fn(edit Rng) -> Text) {
  var rng = random.new(seed)
  parts = List.filled_by(3, _ => skipped(edit rng))
  text = unmarked("{parts[0]}<a>{parts[1]}<b/>{parts[2]}</a>")
  if parts.any(part => part.cut_text(division).1?.contains(quoted_brace) == true) {
    expect (text, tags_in(text).join(" ").ends_with("holds } can't be checked")) == (text, true)
  } else {
    expect (text, tags_in(text)) == (text, ["a", "b", "/a"])
  }
}

test "a script or a style hides its own content, and nothing else" {
  for seed in 0..2000 { expect_no_tag_is_lost(seed, code_element) }
}

test "a comment hides its own content, and nothing else" {
  for seed in 0..2000 { expect_no_tag_is_lost(seed, comment) }
}

test "an expression hides its own content, and nothing else" {
  for seed in 0..5000 { expect_no_tag_is_lost(seed, expression) }
}

test "markup is refused wherever it is in an expression" {
  for seed in 0..5000 {
    var rng = random.new(seed)
    markup = one_of(edit rng, ["<a>it's</a>", "<br>", "<Card/>", "<>x</>"])
    code = expression_around(edit rng, markup)
    text = unmarked(placed(edit rng, code))
    expect (text, tags_in(text).join(" ").ends_with("can't be checked")) == (text, true)
  }
}

const html_voids = "area base br col embed hr img input link meta source track wbr"

// Quotes and slashes are left out, since README.md says that those can still hide a tag.
const prose: List<Text> = ["word", " in ", "2", " ", "\n", ".", ", ", "!", "<", "(", ")", "[", "]"]

test "a tag in prose between stray braces is refused" {
  names = html_voids.words().map(name => "{name}")
  for seed in 0..5000 {
    var rng = random.new(seed)
    form =
      one_of(edit rng, ["<_>", "<_/>", "<_\n>", "<_\u{c}>", "<_ title='x'>", "<b>x</b>", "<B/>"])
    tag = form.replace("_", one_of(edit rng, names))
    text = "\{{noise(edit rng, prose)}{tag}{noise(edit rng, prose)}}"
    expect (text, tags_in(text).join(" ").ends_with("can't be checked")) == (text, true)
  }
}

fn pairs_up(brackets: Str) -> Bool {
  shorter = brackets.replace("()", "").replace("[]", "").replace(`{}`, "")
  brackets.is_empty() or (shorter != brackets and pairs_up(shorter))
}

test "an expression is accepted just when its brackets pair up" {
  for seed in 0..5000 {
    var rng = random.new(seed)
    parts = List.filled_by(3, _ => noise(edit rng, ["(", ")", "[", "]", "()", "[]"]))
    (opening, closing) = [("", ""), (`{`, `}`), ("`$\{", "}`")][rng.below(3)]
    text = placed(edit rng, "x{parts[0]}{opening}{parts[1]}{closing}{parts[2]}")
    brackets = "{parts[0]}{opening.last_bytes(1)}{parts[1]}{closing.first_bytes(1)}{parts[2]}"
    expect (text, tags_in(text).is_empty()) == (text, pairs_up(brackets))
  }
}

// In each of these, a regular expression in place of RE is taken for a division.
const misleading: List<Text> = [
  `{(() => { if (x) RE.test(s) })()}`,
  `{() => { while (f(x)) !RE.test(s) }}`,
  `{async () => { for await (x of xs) /* so */ RE.test(s) }}`,
  `{() => { if (x) {} RE.test(s) }}`,
  "\{() => \{\n f()\n !RE.test(s) && g()\n}}",
  "\{`$\{typeof RE}`}",
  `{void RE.test(s)}`,
  `{[...RE.exec(s)]}`,
  `{#each RE.exec(s) as x}`,
  `<style media={() => { for (x of RE.exec(s)) f() }}/>`,
]

fn misread_expression(edit rng: Rng) -> Text {
  body = noise(edit rng, ["x", "x*", " ", "'", "\"", "`", `{`, `}`, `${`, `\/`, "[/*]", "[*/]"])
  one_of(edit rng, misleading).replace("RE", "/^{body}/")
}

test "markup between misread regular expressions is seen or refused" {
  for seed in 0..50_000 {
    var rng = random.new(seed)
    markup = one_of(edit rng, ["<img>", "<img/>", `{:else}`])
    words = noise(edit rng, ["x", " ", "/", "'", "\n"])
    text = "{misread_expression(edit rng)}{words}{markup}{words}{misread_expression(edit rng)}"
    found = tokenize("f", text) catch _ { continue }
    is_seen = found.any(
      ((_, token)) => token is :directive(":else", _) or (token is :open(tag) and tag.name == "img")
    )
    expect (text, is_seen) == (text, true)
  }
}

test "a bracket or a tag in a misread regular expression doesn't count" {
  code = each(misleading).replace("RE", each(`/\(x/g`, "/x[)]/g", "/x<br>x/g"))
  expect tags_in("{code}<a/>") == ["a"]
}

// A browser ends these at their first closing tag, whatever seems to be open there.
const raw_text_elements: List<Text> = [
  "textarea", "title", "textArea", "iframe", "noembed", "noframes", "noscript", "xmp",
]

test "nothing that begins in a raw text element hides the markup after it" {
  name = each(raw_text_elements)
  before = each(
    "",
    "<Title></Title>",
    `x{#if x}<slot>`,
    "<{name}></{name}>",
    "<title></title>",
    "<{name}/>",
  )
  (opening, closing) = each(
    ("<!--", "-->"),
    ("<!x ", ">"),
    ("<![CDATA[", "]]>"),
    ("<script>", "</script>"),
    ("<style>", "</style>"),
    ("<b title='", "'/>"),
  )
  end = each("</{name}>", "</{name.upper_ascii()}\n>")
  start = "<{name}>{before}"
  found = tags_in("{start}{opening}{end}<a/><{name}>{closing}</{name}>").join(" ")
  expect found.starts_with("f:1:{start.size + 1}: ") and found.ends_with("can't be checked")
}

test "a textarea or a title can't hold even a whole comment" {
  name = each("textarea", "title")
  expect tags_in("<{name}>\n{each("<!-- x -->", "<!doctype html>")}</{name}>")
    == ["f:2:1: <! inside <{name}> can't be checked"]
}

test "what can hide nothing is accepted, in and around a raw text element" {
  text = each(
    "<textarea/><!-- </textarea> -->",
    "<title></title><!-- </title> -->",
    "<Title><!-- x --></Title>",
    `<textarea title="<!-- </textarea>">{"<!-- </textarea>"}</textarea>`,
    "<noscript><!-- </noscripts> --><style>b</style></noscript>",
  )
  expect tags_in("{text}<a/>").last() == "a"
}
