import ./random_sites { Features, Site }

fn outline_of(parsed: Markup, block: BlockId) -> Text {
  var parts = List<Text>()
  for node in parsed.blocks[block] {
    part: Text = match node.kind {
      :element(tag, children) => "{tag}({outline_of(parsed, children)})"
      :choice(branches) => "[{branches.map(each => outline_of(parsed, each.body)).join("|")}]"
      :repeat(_, body) => "({outline_of(parsed, body)})+"
      :slot(name, fallback) => "slot:{name}({outline_of(parsed, fallback)})"
      :call(name, fills, _) =>
        "{name}({fills.map((slot, fill) => "{slot}={outline_of(parsed, fill)}").join(",")})"
    }

    parts.push(part)
  }

  parts.join(" ")
}

// The body begins on line 2.
fn outline(body: Str) -> Text {
  parsed = parse("f", "<component name=A>\n{body}</component>") catch error { return "{error}" }
  outline_of(parsed, parsed.components["A"].body)
}

fn refusal(text: Str) -> Text {
  _ = parse("f", text) catch error { return "{error}" }
  "accepted"
}

expect outline("<p>Hi<br><b/></p>") == "p(#text() br() b())"

test "a condition always has a last branch, which may be empty" {
  expect outline(`{#if x}<a/>{/if}`) == "[a()|]"
  expect outline(`{#if x}<a/>{:else if y}<b/>{:else}<i/>{/if}`) == "[a()|b()|i()]"
}

test "a loop may be empty unless it has a plus" {
  expect outline(`{#each xs}<a/>{/each}`) == "[(a())+|]"
  expect outline(`{#each xs}<a/>{:else}<b/>{/each}`) == "[(a())+|b()]"
  expect outline(`{#each+ xs}<a/>{/each}`) == "(a())+"
}

// Puts a loop over `a.tags` at each _, and says which of them have to run.
fn must_run(body: Str) -> List<Bool> {
  parts =
    outline(body.replace("_", `{#each a.tags as tag}<li/>{:else}<p/>{/each}`)).split_text("(li())+")
  parts[1..].map(rest => not rest.starts_with("|p()"))
}

test "a guarded loop has to run, and has no else" {
  expect outline(`{#if xs.length}{#each xs}<a/>{:else}<b/>{/each}{/if}`) == "[(a())+|]"
}

test "a guard covers its own branch, or else every later one" {
  expect must_run(`_{#if x}_{:else if a.tags.length}_{:else if y}_{:else}_{/if}_`)
    == [false, false, true, false, false, false]
  expect must_run(`_{#if x}_{:else if !a.tags.length}_{:else if y}_{:else}_{/if}_`)
    == [false, false, false, true, true, false]
}

test "a guard covers whatever is written inside its branch" {
  inner = each(
    "<div><ul>_</ul></div>",
    "<B>_</B>",
    "<B><fill slot=x>_</fill></B>",
    "<slot>_</slot>",
    `{#if a.tags.length}{:else}_{/if}`,
    `{#if !b.length}_{/if}`,
    `{#each+ xs as tags}_{/each}`,
    `{#each a.tags as { a: b, c = a }, i (a.id)}_{/each}`,
  )
  expect must_run("\{#if a.tags.length}{inner}_\{/if}") == [true, true]
}

test "a loop that binds the list's name hides its guard, in its body alone" {
  opening =
    "\{{each("#each", "#each+")} {each("xs", "a.tags")} as {each("a", "x, a", `{ x: [a] }`)}}"
  expect must_run("\{#if a.tags.length}{opening}_\{#if a.tags.length}_\{/if}\{/each}_\{/if}")
    == [false, true, true]
  expect must_run(`{#if a.tags.length}{#each xs as a}{:else}_{/each}{/if}`) == [true]
  expect outline(`{#if a.length}{#each a as a}<b/>{/each}{/if}`) == "[(b())+|]"
}

test "on random sites, a loop is guarded just when its list can't be empty" {
  set_time_limit(120s)
  for seed in 0..1000 {
    features = Features { has_props: seed % 2 == 0, has_guards: true, is_wrapped: seed % 3 == 0 }
    site = Site(seed, features)
    var plain_loops = Set<Int>(), choices = Set<Int>()
    for block in parse("f", site.text).blocks {
      for node in block {
        match node.kind {
          :repeat(label, _) if label.starts_with(`{#each `) => plain_loops.add(node.at.line)
          :choice(_) => choices.add(node.at.line)
          else => {}
        }
      }
    }

    expect (seed, plain_loops.difference(choices).keys().sorted()) == (seed, site.guarded_lines)
  }
}

test "content outside a fill goes to the default slot" {
  expect outline("<B><a/><fill slot=x><slot name=y><i/></slot></fill><slot/></B>")
    == "B(x=slot:y(i()),default=a() slot:default())"
  expect outline("<B> </B>") == "B()"
}

test "mistakes in a body are refused" {
  expect outline("<p><b></p>") == "f:2:7: expected </b>, for the one on line 2"
  expect outline(`{#if x}{/each}`) == `f:2:8: expected {/if}, for the one on line 2`
  expect outline(`{#each+ x}{:else}{/each}`) == `f:2:11: expected {/each}, for the one on line 2`
  expect outline(`{@html x}`) == `f:2:1: {@html} can't be checked`
  expect outline(`<slot name={x}/>`) == "f:2:1: `name` has to be a fixed name"
  expect outline("<B><p slot=x/></B>") == "f:2:4: to fill a slot, write <fill slot=\"…\">"
  expect outline("<fill slot=x/>").starts_with("f:2:1: <fill> has to be directly inside")
  expect outline("<B><fill slot=x/><fill slot=x/></B>") == "f:2:18: the slot x is filled twice"
  expect outline("<B>a<fill slot=default/></B>") == "f:2:4: the slot default is filled twice"
}

test "mistakes in a definition are refused" {
  expect refusal(each("<p/>", "text", "</page>")) == "f:1:1: expected <component> or <page>"
  expect refusal("<page/>") == "f:1:1: <page> needs a name"
  expect refusal("<page name=a/>") == "f:1:1: a has to begin with a capital letter"
  expect refusal("<page name=A/>\n<page name=A/>") == "f:2:1: A is already defined at f:1:1"
  expect refusal("<page name=A><slot/></page>") == "f:1:1: a page can't have slots"
}

test "a prop has to come first in a component" {
  misplaced = "<prop> has to come first in a component"
  expect outline("<prop name=a/><prop name=b/><p/>") == "p()"
  expect outline(each("<p/>", "text", "<p> ", "<B> ") + "<prop name=a/>") == "f:2:5: {misplaced}"
  expect outline(`{#if x}<prop name=a/>{/if}`) == "f:2:8: {misplaced}"
  expect refusal("<page name=A><prop name=a/></page>") == "f:1:14: {misplaced}"
  expect refusal("<component name=A/><prop name=a/>") == "f:1:20: expected <component> or <page>"
}

test "mistakes in a prop are refused" {
  expect outline("<prop/>") == "f:2:1: <prop> needs a name"
  expect outline("<prop name=a><p/></prop>") == "f:2:14: expected </prop>, for the one on line 2"
  expect outline("<prop name=a/><prop name=a values=1/>") == "f:2:15: the prop a is declared twice"
  expect outline("<prop name=a {each("values", `values=""`, `values=" "`)}/>")
    == "f:2:1: the prop a has an empty list"
  expect outline(`<prop name=a values={xs}/>`) == "f:2:1: `values` has to be a fixed list"
  expect outline("<prop name=a values=-9007199254740991/>") == ""
  expect outline("<prop name=a values={each("9007199254740992", "-99999999999999999999")}/>")
    .ends_with("exactly, so it can't be checked")
}

test "what only resembles a mistaken prop is accepted" {
  rest = each(`values="True falsehood a-b"`, `default=true {/* so */}`, "default=1 values='1\n2'")
  expect outline("<prop {rest} name=a/>") == ""
}

test "a default has to be one of the values" {
  rest = each("default=yes", "default", `default={true}`, "values=2 default=3", "values=b default")
  expect outline("<prop name=a {rest}/>") == "f:2:1: the default of a isn't one of its values"
}

test "a component can have 256 combinations, and no more" {
  flags = List.filled_by(7, n => "<prop name=f{n}/>").join("")
  expect outline(flags + `<prop name=a values="1 2"/><prop name=b values="1 1"/>`) == ""
  expect outline(flags + each(`<prop name=a values="1 2 3"/>`, "<prop name=a/><prop name=b/>"))
    == "f:1:1: A has more than 256 combinations of props"
}

fn loop_outline(items: Str) -> Text {
  outline("<prop name=level/><prop name=as/>\n\{{each("#each", "#each+")} {items}}\{/each}")
}

test "a loop can't hide a prop" {
  rest =
    each("level", "x, level", `{ a: [...level] }`, "x (level.id)", "// it\nlevel", "\u{a0}level")
  expect loop_outline("xs as {rest}")
    == "f:3:1: level is a prop, so it can't be named after this loop's `as`"
  expect loop_outline(each("xs as as", "as as as")).starts_with("f:3:1: as is a prop")
}

test "a prop can't be the index of a loop with no `as`" {
  name = each("level", "as")
  expect loop_outline(each("xs, {name}", "(xs as T), {name} (x)"))
    == "f:3:1: {name} is a prop, so it can't be this loop's index"
}

test "a loop with no `as` can't have `of` or `in`, even where it hides nothing" {
  word = each("of", "in")
  items = each("x _ xs", "x\u{a0}_\u{a0}xs", "f([x _ xs])", "_", "_.xs", "x _ typeof /x/")
  expect outline("\{{each("#each", "#each+")} {items.replace("_", word)}}\{/each}")
    == "f:2:1: a loop with `{word}` and no `as` can't be checked: write `list as item`"
}

test "a loop can use a prop before its `as`, and other names after it" {
  items = each(
    "",
    "level as x",
    "as[level] as x",
    "(xs as T).at(as, level) as x",
    "xs as levels, _level (x.level + x?.as + 'level')",
  )
  expect loop_outline(items).contains("()+")
}

test "a key may name a prop only if the loop has no `as`" {
  expect loop_outline("xs, i (level.id)").contains("()+")
  expect loop_outline("xs as x, i (level.id)").starts_with("f:3:1: level is a prop")
}

test "a prop can't be named after an `as` that isn't the loop's keyword either" {
  expect loop_outline(each("xs, as (level)", "xs || as || level as x", "a. as[level]"))
    == "f:3:1: level is a prop, so it can't be named after this loop's `as`"
}

test "a loop whose terms are in doubt can't have a prop's name, even inside a word" {
  expect loop_outline(each("levels(typeof /x/)", "levels\u{a0}as x"))
    == "f:3:1: level is a prop, so it can't be named after this loop's `as`"
  expect loop_outline("story.in(typeof /x/)").contains("()+")
}

test "a label has its directive on one line" {
  body = "\{#if a\n  && b}\{:else if\nc}\{/if}\{#each xs\n as  x}\{/each}"
  parsed = parse("f", "<page name=A>{body}</page>")
  labels = parsed.blocks[parsed.components["A"].body].flat_map(node => {
    :choice(branches) = node.kind else panic("both are choices")
    branches.filter_map(branch => copy branch.label)
  })

  expect labels == [
    `{#if a && b} is true`,
    `{:else if c} is true`,
    `{:else if c} is false`,
    `{#each xs as x} is empty`,
  ]
}

test "nesting that would overflow the stack is refused" {
  expect refusal("<page name=A>{"<p>".repeat(1999)}{"</p>".repeat(1999)}</page>") == "accepted"
  expect refusal("<page name=A>{"<p>".repeat(50_000)}") == "f:1:6014: this is nested too deeply"
}
