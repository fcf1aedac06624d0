fn outline(text: Str) -> Text {
  found = tokenize("f", text) catch error { return "{error}" }
  found
    .map(((_, token)) => match token {
      :open(tag) => if tag.is_self_closing { "{tag.name}/" } else { "{tag.name}" }
      :close(name) => "/{name}"
      :text => "text"
      :directive(keyword, argument) => "{keyword}({argument})"
      :end => "end"
    })
    .join(" ")
}

test "blank text and comments are dropped" {
  expect outline("<!doctype html>\n<p> <!-- <b> --> </p >") == "p /p end"
  expect outline(`Hello, {name}`) == "text text end"
}

test "a directive has a keyword and an argument" {
  expect outline(`{#each+  a  as b}{ :else if x }{/each}`)
    == "#each+(a  as b) :else(if x) /each() end"
}

test "markup inside an attribute, an expression or a script isn't markup" {
  expect outline(`<a title="<b> {x ? "/>" : '}'}" on:click={() => { go() }} {...rest} b=c/>`)
    == "a/ end"
  expect outline(`{a < b ? "\"}<i>" : ""}`) == "text end"
  expect outline(`<script>if (a<b) { "<p>" }</script><br>`) == "script/ br end"
}

test "attributes keep their values" {
  [(_, :open(tag)), ..] = tokenize("f", `<slot a="x y" b = 'z' c=w d>`) else panic("it's a tag")
  expect ["a", "b", "c", "d"].filter_map(name => tag.attribute(name)) == ["x y", "z", "w", ""]
  expect tag.attributes.size == 4
}

test "columns count characters" {
  expect tokenize("f", "é<p>\r\n  <b>").map(((at, _)) => "{at}")
    == ["f:1:1", "f:1:2", "f:2:3", "f:2:6"]
}

test "what never ends is refused" {
  expect outline("<!-- x") == "f:1:1: expected --> after this"
  expect outline(`a {b`) == `f:1:3: this { is never closed`
  expect outline("\{'a}\n\{'}") == "f:1:2: this string doesn't end on its line"
  expect outline("\{x = /a}\n/}") == "f:1:6: this regular expression doesn't end on its line"
  expect outline("\{`a}") == "f:1:2: this string never ends"
  expect outline(`{a /* b}`) == `f:1:1: this { is never closed`
  expect outline("\{".repeat(50_000)) == "f:1:1: this is nested too deeply"
  expect outline(`<a b="c>`) == "f:1:7: this attribute's value never ends"
  expect outline("<a <b>") == "f:1:4: expected an attribute or >"
  expect outline("a < b") == "f:1:4: expected a tag's name"
}

test "a script ends at its closing tag, however that's spaced or capitalized" {
  closing = each("</script\n>", "</script >", "</SCRIPT>")
  expect outline("<script>a{closing}<a><a/></a><script>b</script>") == "script/ a a/ /a script/ end"
}

test "a quote in a regular expression, a comment or an inner template opens no string" {
  code = each(`{title.replace(/"/g, "")}`, "\{() => \{ // don't wait\n}}", "\{`$\{`it's`}`}")
  expect outline("{code}<a><a/></a>{code}") == "text a a/ /a text end"
}

test "an apostrophe in a condition doesn't hide the markup after it" {
  expect outline(`{#if it's new}<a><a/></a>{/if}{#if it's old}{/if}`)
    == "f:1:8: a string can't begin in the middle of a word"
}

test "markup between braces is refused" {
  expect outline(`{url && <a href={url}>more</a>}`) == `f:1:9: markup inside {…} can't be checked`
  expect outline(`{await <Card/>}`) == `f:1:13: markup inside {…} can't be checked`
  expect outline(`if (x) { go</code><div/><code>}`) == `f:1:12: markup inside {…} can't be checked`
}

test "a comparison with a void element's name is refused only where it reads as a tag" {
  code = each("i < col && x", "i<input.length", "i<col", "i<cols ", "i<col2 ", "i<Link ", "i<=col ")
  expect outline("\{{code}}") == "text end"
  expect outline(each(`{i<col && x}`, `{i<col/2}`)) == `f:1:3: markup inside {…} can't be checked`
}

test "a literal brace can be written as a string or an entity" {
  (opening, closing) = each((`{"{"}`, `{"}"}`), ("&#123;", "&#125;"))
  expect outline("{opening}<hr>{closing}") == "text hr text end"
  expect outline("<input pattern=\"[^{opening}]*\"><a/><input pattern=\"[^{closing}]*\">")
    == "input a/ input end"
}

test "a tag keeps its whole name, whatever is in it" (rest: Text) {
  name = "A" + rest.split_in(ascii_set(" \t\r\n/>")).list().join("")
  expect outline("<{name} x></{name}><{name}/>") == "{name} /{name} {name}/ end"
}

const opening_braces: List<Text> = [`{`, `{ `, `{{`, `{{{`, "\{\n\t\{ ", "\{\u{a0}"]

fn in_braces(opening: Str, inside: Str) -> Text {
  "{opening}{inside}{"}".repeat(opening.count("\{"))}"
}

test "any other directive is refused at its first brace, whether or not the rest is JavaScript" {
  start = each("%", "#", "/", ":", "@", ">", "^", "if", "else", "elif", "elseif", "for")
  rest = each("", " x", "(x)", "\nx %", ".x", " it's", " <b>", " a/'", ` {`)
  found = outline("<p>{in_braces(each(opening_braces), "{start}{rest}")}</p>")
  expect found.starts_with("f:1:4: ") and found.ends_with("can't be checked")
}

test "what's nearly one of our directives is refused too" {
  directive = each(`{{#if x}}`, `{{/if}}`, `{#ifEquals a b}`, `{:elseif x}`, `{/if x}`, `{/ if}`)
  expect outline("<p>{directive}</p>").starts_with("f:1:4: ")
}

test "an expression that only resembles a directive is text" {
  code =
    each("title", "end", "elsewhere", "format(day)", "if_x", "if2", "for$", "forêt", "If", "a % b")
  expect outline(in_braces(each(opening_braces), code)) == "text end"
}

test "an attribute may hold any directive" {
  expect outline(`<p class="{{#if x}}a{else}b{% endif %}" {@attach x} b={{for: x}}>`) == "p end"
}

test "after a division at any depth, no string may hold a closing brace" {
  division = each("a / b", `f({ w: a / b })`, "`$\{a / b}`")
  string = each(`"}"`, `'\}'`, "`}`", "`\\}`", "`$\{x}}`", "`$\{'}'}`", `{ k: "}" }`)
  expect outline("\{{division} + {string}}").ends_with("a string that holds } can't be checked")
  expect outline("\{{string} + {division}}\{{string}}") == "text text end"
}

test "a division leaves other braces alone" {
  rest = "`<b>$\{x}</b>$\{y}` + /(?<y>a\{4})(?<m>b\{2})/.test(s) /* } <b> */ + f(\{}, \{}) < 1"
  start =
    each("a", "f(a)", "#if (a + b)", ":else if (a)", "#each f(a)", "i++", `(() => { if (a) b })()`)
  expect outline("\{{start} / 2 + {rest}}<a/>").ends_with(" a/ end")
}

test "a misread regular expression with no quote hides no tag, and parentheses mend it" {
  around = `{() => { if (x) RE.test(s) }}<img>{() => { if (x) /a/.test(s) }}`
  expect outline(around.replace("RE", "/a*/"))
    == "f:1:1: a / leaves this expression's end in doubt, so it can't be checked"
  expect outline(around.replace("RE", each("(/a*/)", "/a/", `/a{1}b{2}/`))) == "text img text end"
}

test "a real division is in no doubt, though a later / could end a regular expression" {
  start = each(
    "a",
    "f(a)",
    "#if (a + b)",
    ":else if (a)",
    "#each f(a)",
    "i++",
    "a!",
    "each",
    "of",
    "a.in",
  )
  expect outline("\{{start} / 2}\{/if}").ends_with(" /if() end")
  expect outline(`<p>{{} / 2}</p>`) == "p text /p end"
}
