import ./checker
import ./fixtures { component, page, way_to }
import ./lead_ups { LeadUp }
import ./problems { Problem }
import ./random_renderings { draw_choices }
import ./random_sites { Features, Site }
import ./report

// Returns the only problem's trace, without its locations.
fn traced(markup: Str) -> Text {
  [problem] = checker.find_problems(fixtures.load(markup)) else panic("expected one problem")
  problem.trace.map(line => "{line.component.pad_end(5)}{report.outline(line)}").join("\n")
}

test "a forbidden descendant is traced into a slot and out again" {
  markup = component("Card", "<a><h1/><slot/></a>")
    + component("By", `{#if url}<a/>{/if}`)
    + page(`{#each stories}<Card><By/></Card>{/each}`)
  expect traced(markup) == """
    Page \{#each stories}
    Page   <Card>
    Card     <a>  <-- its rule is broken
    Card       <slot>
    Page         <By>
    By             \{#if url} is true
    By               <a>  <-- here
    """
}

test "a missing child is traced to everything that rendered nothing" {
  markup = component("List", "<ul><slot/><slot name=more/></ul>")
    + page(`<List>{#each xs}<li/>{/each}</List>`)
  expect traced(markup) == """
    Page <List>
    List   <ul>  <-- its rule is broken
    List     <slot>
    Page       \{#each xs} is empty
    List     <slot name="more"> isn't filled
    """
}

test "a misplaced child is shown with its earlier siblings" {
  expect traced(page(`<p/><figure><img>{#each+ xs}<figcaption>a</figcaption>{/each}</figure>`))
    == """
      Page <figure>  <-- its rule is broken
      Page   <img>
      Page   \{#each+ xs}
      Page     <figcaption>
      Page   \{#each+ xs}
      Page     <figcaption>  <-- here
      """
}

test "a skipped level is traced to both headings" {
  markup = component("Box", "<div><slot/><p/></div>")
    + page("<Box><h1/></Box><Box><p/></Box><Box><h3/></Box>")
  expect traced(markup) == """
    Page <Box>
    Box    <div>
    Box      <slot>
    Page       <h1>  <-- the heading before it
    Page <Box>
    Box    <div>
    Box      <slot>
    Page       <h3>  <-- here
    """
}

// L40 puts its content inside 2^40 uses of L0.
fn doubling(innermost: Str = "<slot/>") -> Text {
  var layers = component("L0", innermost)
  for n in 0..40 {
    layers.add(component("L{n + 1}", "<L{n}><L{n}><slot/></L{n}></L{n}>"))
  }

  layers
}

test "a rendering with 2^40 nodes has a short trace" {
  shown = traced(doubling() + page(each("<a><L40><a/></L40></a>", "<h1/><L40><p/></L40><h3/>")))

  // Each layer has two calls, and each of those is traced once, in three lines.
  expect shown.lines().size <= 6 * 40 + 2 and shown.ends_with("<-- here")
}

test "a slot inside its own fallback isn't filled" {
  expect traced(component("A", "<slot><ul><slot/></ul></slot>")) == """
    A    <slot> isn't filled
    A      <ul>  <-- its rule is broken
    A        <slot> isn't filled
    """
}

test "a heading that's passed over may come through a use or a slot, or be ruled out by a prop" {
  markup = component("Title", `<prop name=on/>{#if on}<h2/>{/if}`)
    + component("Card", `<slot name=top><h2/></slot>{#if open}<slot/>{/if}`)
    + page(
      `{#if early}<h1/>{/if}<h1/>{#if x}<Title/>{/if}<Title/>{#if ad}<p/>{/if}`
        + "<Card><fill slot=top/><p/></Card><Card><fill slot=top/><h2/></Card><h3/>"
    )
  expect traced(markup) == """
    Page <h1>  <-- the heading before it
    Page \{#if x} is false
    Page <Title>
    Title  \{#if on} is false
    Page <Card>
    Card   <slot name="top">
    Page <Card>
    Card   <slot name="top">
    Card   \{#if open} is false
    Page <h3>  <-- here
    """
}

test "a true condition, and a loop that runs, pass over the heading in their else" {
  expect traced(page(`{#if x}<p/>{:else}<h1/>{/if}{#each xs}<p/>{:else}<h1/>{/each}<h2/>`)) == """
    Page \{#if x} is true
    Page \{#each xs}
    Page <h2>  <-- here
    """
}

test "the slot of a component that's on its own may hold a heading" {
  expect traced(component("A", `<h1/>{#if x}<slot/>{/if}<h3/>`)) == """
    A    <h1>  <-- the heading before it
    A    \{#if x} is false
    A    <h3>  <-- here
    """
}

test "a way into a slot is shown again just where it has a cause" {
  parts = component("Box", `{#if x}<slot name=top/>{/if}<slot/>`)
    + component("Part", "<Box><fill slot=top><slot name=top/></fill><slot/></Box>")
  body = "<Part><fill slot=top>_</fill><Part><fill slot=top><p/></fill><h2/></Part></Part>"
  expect traced(parts + page(body.replace("_", "<h1/>"))) == """
    Page <Part>
    Part   <Box>
    Box      \{#if x} is false
    Box      <slot>
    Part       <slot>
    Page         <Part>
    Part           <Box>
    Box              <slot>
    Part               <slot>
    Page                 <h2>  <-- here
    """
  expect traced(parts + page(body.replace("_", "<p/>"))) == """
    Page <Part>
    Part   <Box>
    Part     <slot>
    Page       <Part>
    Part         <Box>
    Box            <slot>
    Part             <slot>
    Page               <h2>  <-- here
    """
}

test "a long run of causes is cut short, and keeps both headings" {
  count = each(20, 21, 1000)
  shown = traced(page("<h1/>{`{#if x}<h2/>{/if}`.repeat(count)}<h3/>"))
  expect shown
    == "Page <h1>  <-- the heading before it\n"
      + (if count > 20 { "Page …\n" } else { "" })
      + "Page \{#if x} is false\n".repeat(20)
      + "Page <h3>  <-- here"
}

test "a cause is found however much lies between it and the fault" {
  between = each("<p/>".repeat(6000), "<L40><p/></L40>")
  expect traced(doubling() + page("{between}<h2/>")) == "Page <h2>  <-- here"
  expect traced(doubling() + page("\{#if x}<h1/>\{/if}{between}<h2/>"))
    == "Page \{#if x} is false\nPage <h2>  <-- here"

  // The heading before is too far back to be shown.
  expect traced(doubling() + page("\{#if y}<h1/>\{/if}<h1/>\{#if x}<h2/>\{/if}{between}<h3/>"))
    == "Page \{#if x} is false\nPage …\nPage <h3>  <-- here"
}

test "2^40 causes, or a way of that length into one, are cut short" {
  optional = `{#if x}<h1/>{/if}`
  expect traced(doubling() + page("<L40>{optional}</L40><h2/>")) == "Page …\nPage <h2>  <-- here"
  shown = traced(doubling("{optional}<slot/>") + page("<L40><h2/></L40>"))
  expect (shown.count("is false"), shown.count("…")) == (20, 1)
}

fn matches_a_rendering(site: Site, problem: Problem) -> Bool {
  number = problem.component[1..].to_int() else panic("a definition is named by its number")
  lines = problem.trace.map(line => line.at.line)
  shown = LeadUp { own_line: lines[lines.size - 1], lines: Set.of(lines) }
  for attempt in 0..50_000 {
    choices = draw_choices(site, number, attempt, way_to(problem.trace, attempt % lines.size))
    if lead_ups.of(site, number, choices).has(shown) { return true }
  }

  false
}

// The seeds are fixed, since sampling could miss a rare rendering of some other site.
test "on random sites, a skipped heading's trace has just what passed over a heading" {
  set_time_limit(120s)
  for seed in 0..3000 {
    site = Site(seed, Features { has_props: seed % 2 == 0, has_guards: seed % 5 == 0 })
    loaded = fixtures.load(site.text, "p ul q a li h1 h2 h3: anything;")
    for problem in checker.find_problems(loaded) {
      expect (seed, matches_a_rendering(site, problem)) == (seed, true)
    }
  }
}
