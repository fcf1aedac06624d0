fn outline_of(parsed: Markup, block: BlockId) -> Text {
  var parts = List<Text>()
  for node in parsed.blocks[block] {
    part: Text = match node.kind {
      :element(tag, children) => "{tag}({outline_of(parsed, children)})"
      :choice(branches) => "[{branches.map(each => outline_of(parsed, each.body)).join("|")}]"
      :repeat(_, body) => "({outline_of(parsed, body)})+"
      :slot(name, fallback) => "slot:{name}({outline_of(parsed, fallback)})"
      :call(name, fills) =>
        "{name}({fills.map((slot, fill) => "{slot}={outline_of(parsed, fill)}").join(",")})"
    }

    parts.push(part)
  }

  parts.join(" ")
}

// The body begins on line 2.
fn outline(body: Str) -> Text {
  parsed = parse("f", "<component name=A>\n{body}</component>") catch error { return "{error}" }
  outline_of(parsed, parsed.components["A"].body)
}

fn refusal(text: Str) -> Text {
  _ = parse("f", text) catch error { return "{error}" }
  "accepted"
}

expect outline("<p>Hi<br><b/></p>") == "p(#text() br() b())"

test "a condition always has a last branch, which may be empty" {
  expect outline(`{#if x}<a/>{/if}`) == "[a()|]"
  expect outline(`{#if x}<a/>{:else if y}<b/>{:else}<i/>{/if}`) == "[a()|b()|i()]"
}

test "a loop may be empty unless it has a plus" {
  expect outline(`{#each xs}<a/>{/each}`) == "[(a())+|]"
  expect outline(`{#each xs}<a/>{:else}<b/>{/each}`) == "[(a())+|b()]"
  expect outline(`{#each+ xs}<a/>{/each}`) == "(a())+"
}

test "content outside a fill goes to the default slot" {
  expect outline("<B><a/><fill slot=x><slot name=y><i/></slot></fill><slot/></B>")
    == "B(x=slot:y(i()),default=a() slot:default())"
  expect outline("<B> </B>") == "B()"
}

test "mistakes in a body are refused" {
  expect outline("<p><b></p>") == "f:2:7: expected </b>, for the one on line 2"
  expect outline(`{#if x}{/each}`) == `f:2:8: expected {/if}, for the one on line 2`
  expect outline(`{#each+ x}{:else}{/each}`) == `f:2:11: expected {/each}, for the one on line 2`
  expect outline(`{@html x}`) == `f:2:1: {@html} can't be checked`
  expect outline(`<slot name={x}/>`) == "f:2:1: `name` has to be a fixed name"
  expect outline("<B><p slot=x/></B>") == "f:2:4: to fill a slot, write <fill slot=\"…\">"
  expect outline("<fill slot=x/>").starts_with("f:2:1: <fill> has to be directly inside")
  expect outline("<B><fill slot=x/><fill slot=x/></B>") == "f:2:18: the slot x is filled twice"
  expect outline("<B>a<fill slot=default/></B>") == "f:2:4: the slot default is filled twice"
}

test "mistakes in a definition are refused" {
  expect refusal(each("<p/>", "text", "</page>")) == "f:1:1: expected <component> or <page>"
  expect refusal("<page/>") == "f:1:1: <page> needs a name"
  expect refusal("<page name=a/>") == "f:1:1: a has to begin with a capital letter"
  expect refusal("<page name=A/>\n<page name=A/>") == "f:2:1: A is already defined at f:1:1"
  expect refusal("<page name=A><slot/></page>") == "f:1:1: a page can't have slots"
}

test "nesting that would overflow the stack is refused" {
  expect refusal("<page name=A>{"<p>".repeat(1999)}{"</p>".repeat(1999)}</page>") == "accepted"
  expect refusal("<page name=A>{"<p>".repeat(50_000)}") == "f:1:6014: this is nested too deeply"
}
