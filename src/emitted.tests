import ./emits_reader { as_markup, possible }
import ./fixtures { component }
import ./pattern { Tag, text_tag }
import ./random_renderings { render_use }
import ./random_rules
import ./random_sites { Features, Site, page_number }

fn emits(body: Str, others: Str = "") -> Text {
  loaded = fixtures.load(component("A", body) + others)
  sequences(loaded.markup, loaded.markup.components["A"]).show(Map())
}

test "conditions and loops become options and counts" {
  expect emits(`<h2><b/></h2>{#if x}<img>{/if}{#each xs}<p/>{/each}`) == "h2 img? p*"
  expect emits(`{#each+ xs}<li/>{/each}`) == "li+"
  expect emits(`{#each xs}<li/>{:else}<p/>{/each}`) == "p | li+"
  expect emits("") == "empty"
}

test "slots are followed through other components" {
  twice = component("Twice", "<slot name=title><h2/></slot><slot/><slot/>")
  expect emits("<Twice><p/><slot/></Twice>", twice) == "h2 p [default] p [default]"
  expect emits("<Twice><fill slot=title/><Twice/></Twice>", twice) == "h2 h2"
  expect emits("<slot name=title><h2/></slot>") == "[title] | h2"
}

test "a recursive use is left as its name" {
  expect emits(`<li/>{#if more}<A/>{/if}`) == "li A?"
  expect emits(`{#if x}<A><p/><slot/></A>{:else}<slot/>{/if}`)
    == "A(default: p [default]) | [default]"
  expect emits(`<Box>{#if x}<A/>{/if}</Box>`, component("Box", "<div><slot/></div>")) == "div"
}

test "so is a use that's too large to write out" {
  var layers = component("L0", "<p/>")
  for n in 0..40 { layers.add(component("L{n + 1}", "<L{n}/><L{n}/>")) }
  expect emits("<L40/><L1/>", layers) == "L40 p p"
}

test "conditions on a prop agree, in every combination" {
  expect emits(`<prop name=x/>{#if x}<h2/>{/if}{#if x}<p/>{/if}`) == "(h2 p)?"
  expect emits(`<prop name=x/>{#if x}<h2/>{/if}<b/>{#if !x}<p/>{/if}`) == "h2 b | b p"
  expect emits(`<prop name=n values="1 2"/>{#if n > 2}<p/>{:else}<b/>{/if}`) == "b"
}

test "a use emits just what its values allow" {
  heading = component(
    "H",
    `<prop name=n values="2 3 4" default=2/>`
      + `{#if n === 2}<h2/>{:else if n === 3}<h3/>{:else}<h4/>{/if}<slot/>`,
  )
  expect emits(`<H/><H n={4}/><H n={x}/>`, heading) == "h2 h4 (h2 | h3 | h4)"
  expect emits(`<prop name=n values="2 3"/><H n={n + 1}>{#if n === 3}<p/>{/if}</H>`, heading)
    == "h3 | h4 p"
}

test "independent flags stay short, even in a use that gives every combination" {
  tags = ["a", "b", "p", "div", "h1", "h2", "h3", "h4"]
  body = tags.map(tag => "<prop name={tag}/>").join("")
    + tags.map(tag => "\{#if {tag}}<{tag}/>\{/if}").join("")
  others = component("Flags", body) + component("Outer", `<Flags {...x}/>`)
  expect emits(each(body, "<Outer/>"), others) == "a? b? p? div? h1? h2? h3? h4?"
}

test "a use is too large if its combinations multiply" {
  flags = List.filled_by(8, n => "<prop name=f{n}/>").join("")
  others = component("B", flags + `<C {...x}/>`) + component("C", flags + "<p/><p/>")
  expect emits(`<B {...x}/><B/>`, others) == "B p p"
}

fn joined(tags: [Tag]) -> List<Tag> {
  var kept = List<Tag>()
  for tag in tags {
    if tag != text_tag or kept.last() != text_tag { kept.push(tag) }
  }

  kept
}

// Returns the sequence with each of its elements left out, and with each doubled.
fn near_misses(tags: [Tag]) -> List<List<Tag>> {
  List.filled_by(tags.size, at => joined(tags[..at] + tags[at + 1..]))
    + List.filled_by(tags.size, at => joined(tags[..=at] + tags[at..]))
}

test "what's printed covers every rendering, and for a definition with no slots, no more" {
  set_time_limit(120s)
  for seed in 0..2000 {
    has_props = seed >= 1000
    site = Site(seed, Features { has_props })
    loaded = fixtures.load(site.text, random_rules.written(random_rules.fixed()))
    for number in 0..=page_number {
      definition = loaded.markup.components["C{number}"]
      filled = definition.slots.keys().first_items(seed % 3)
      described = as_markup(sequences(loaded.markup, definition).show(Map()), filled)
      rendered = Set.of(List.filled_by(10, sample => {
        joined(render_use(site, number, filled, sample).map(element => copy element.tag))
      }))

      expect (seed, possible(site.text, described, rendered)) == (seed, rendered)
      if not definition.slots.is_empty() { continue }

      // A use that's left as its name doesn't say which values it gives.
      if has_props and described.has('C') { continue }
      others = Set.of(rendered.keys().flat_map(tags => near_misses(tags.first_items(6))))
      expect (seed, possible(site.text, described, others))
        == (seed, possible(site.text, "<C{number} \{...x}/>", others))
    }
  }
}
