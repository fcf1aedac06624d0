import ./explore
import ./fixtures { component, page }
import ./headings { Headings }

// Whether every rendering of the page has a heading, or passes over one.
fn is_marked(body: Str) -> Bool {
  loaded = fixtures.load(
    page(body)
      + component("Box", "<div><slot/></div>")
      + component("Titled", "<slot><h1/></slot>")
      + component("Maybe", `<prop name=on/>{#if on}<Box><slot/></Box>{/if}`)
      + component("Either", "<slot name=first><slot/></slot>")
      + component("Tree", `{#each xs}<Tree><slot/></Tree>{:else}<slot/>{/each}`)
  )
  explored = explore.explore(loaded.rules, loaded.markup, :unknown, Headings.at_start_of)
  found = Clues(explored.chart)
  explored.chart.root_ends()["Page"].all(end => found.last_up_to(end, []) is not none)
}

test "a step is marked by what its own use puts in the slot" {
  around = each(
    "_",
    "<Box>_</Box>",
    "<Maybe>_</Maybe>",
    `{#if x}<Tree><Box>_</Box></Tree>{/if}`,
    `{#if x}<Titled>_</Titled>{/if}`,
    "<Either><fill slot=first/>_</Either>",
  )
  expect is_marked(around.replace("_", each("<h1/>", "<Titled/>")))
  expect not is_marked(around.replace("_", "<p/>"))
}

test "a fallback's heading is passed over by the slot that's filled" {
  expect is_marked("<Box><Titled><p/></Titled></Box>")
}

test "a branch has no heading from a fill that it would never render" {
  expect not is_marked(`{#if x}<Either><fill slot=first/><h1/></Either>{/if}`)
}
