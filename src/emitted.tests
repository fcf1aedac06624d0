import ./fixtures { component }

fn emits(body: Str, others: Str = "") -> Text {
  loaded = fixtures.load(component("A", body) + others)
  sequences(loaded.markup, loaded.markup.components["A"]).show(Map())
}

test "conditions and loops become options and counts" {
  expect emits(`<h2><b/></h2>{#if x}<img>{/if}{#each xs}<p/>{/each}`) == "h2 img? p*"
  expect emits(`{#each+ xs}<li/>{/each}`) == "li+"
  expect emits(`{#each xs}<li/>{:else}<p/>{/each}`) == "p | li+"
  expect emits("") == "empty"
}

test "slots are followed through other components" {
  twice = component("Twice", "<slot name=title><h2/></slot><slot/><slot/>")
  expect emits("<Twice><p/><slot/></Twice>", twice) == "h2 p [default] p [default]"
  expect emits("<Twice><fill slot=title/><Twice/></Twice>", twice) == "h2 h2"
  expect emits("<slot name=title><h2/></slot>") == "[title] | h2"
}

test "a recursive use is left as its name" {
  expect emits(`<li/>{#if more}<A/>{/if}`) == "li A?"
  expect emits(`{#if x}<A><p/><slot/></A>{:else}<slot/>{/if}`)
    == "A(default: p [default]) | [default]"
  expect emits(`<Box>{#if x}<A/>{/if}</Box>`, component("Box", "<div><slot/></div>")) == "div"
}

test "so is a use that's too large to write out" {
  var layers = component("L0", "<p/>")
  for n in 0..40 { layers.add(component("L{n + 1}", "<L{n}/><L{n}/>")) }
  expect emits("<L40/><L1/>", layers) == "L40 p p"
}
