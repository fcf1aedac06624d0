import ./checker
import ./fixtures { component, page, way_to }
import ./problems { Problem }
import ./random_sites { Element, Site }
import ./report

// Returns the only problem's trace, without its locations.
fn traced(markup: Str) -> Text {
  [problem] = checker.find_problems(fixtures.load(markup)) else panic("expected one problem")
  problem.trace.map(line => "{line.component.pad_end(5)}{report.outline(line)}").join("\n")
}

test "a forbidden descendant is traced into a slot and out again" {
  markup = component("Card", "<a><h1/><slot/></a>")
    + component("By", `{#if url}<a/>{/if}`)
    + page(`{#each stories}<Card><By/></Card>{/each}`)
  expect traced(markup) == """
    Page \{#each stories}
    Page   <Card>
    Card     <a>  <-- its rule is broken
    Card       <slot>
    Page         <By>
    By             \{#if url} is true
    By               <a>  <-- here
    """
}

test "a missing child is traced to everything that rendered nothing" {
  markup = component("List", "<ul><slot/><slot name=more/></ul>")
    + page(`<List>{#each xs}<li/>{/each}</List>`)
  expect traced(markup) == """
    Page <List>
    List   <ul>  <-- its rule is broken
    List     <slot>
    Page       \{#each xs} is empty
    List     <slot name="more"> isn't filled
    """
}

test "a misplaced child is shown with its earlier siblings" {
  expect traced(page(`<p/><figure><img>{#each+ xs}<figcaption>a</figcaption>{/each}</figure>`))
    == """
      Page <figure>  <-- its rule is broken
      Page   <img>
      Page   \{#each+ xs}
      Page     <figcaption>
      Page   \{#each+ xs}
      Page     <figcaption>  <-- here
      """
}

test "a skipped level is traced to both headings" {
  markup = component("Box", "<div><slot/><p/></div>")
    + page("<Box><h1/></Box><Box><p/></Box><Box><h3/></Box>")
  expect traced(markup) == """
    Page <Box>
    Box    <div>
    Box      <slot>
    Page       <h1>  <-- the heading before it
    Page <Box>
    Box    <div>
    Box      <slot>
    Page       <h3>  <-- here
    """
}

test "a rendering with 2^40 nodes has a short trace" {
  var layers = component("L0", "<slot/>")
  for n in 0..40 {
    layers.add(component("L{n + 1}", "<L{n}><L{n}><slot/></L{n}></L{n}>"))
  }

  shown = traced(layers + page(each("<a><L40><a/></L40></a>", "<h1/><L40><p/></L40><h3/>")))

  // Each layer has two calls, and each of those is traced once, in three lines.
  expect shown.lines().size <= 6 * 40 + 2 and shown.ends_with("<-- here")
}

test "a slot inside its own fallback isn't filled" {
  expect traced(component("A", "<slot><ul><slot/></ul></slot>")) == """
    A    <slot> isn't filled
    A      <ul>  <-- its rule is broken
    A        <slot> isn't filled
    """
}

// Whether some heading is reached by just these lines, together with its lead-up.
fn has_heading_by(elements: [Element], own_line: Int, lines: Set<Int>) -> Bool {
  elements.any(element => {
    (element.path.last() == own_line and Set.of(element.lead_up + element.path) == lines)
      or has_heading_by(element.children, own_line, lines)
  })
}

fn matches_a_rendering(site: Site, problem: Problem) -> Bool {
  number = problem.component[1..].to_int() else panic("a definition is named by its number")
  lines = problem.trace.map(line => line.at.line)
  for attempt in 0..50_000 {
    rendered =
      site.render_with_lead_ups(number, attempt, way_to(problem.trace, attempt % lines.size))
    if has_heading_by(rendered, lines[lines.size - 1], Set.of(lines)) { return true }
  }

  false
}

// The seeds are fixed, since sampling could miss a rare rendering of some other site.
test "on random sites, a skipped heading's trace has just what passed over a heading" {
  set_time_limit(120s)
  for seed in 0..3000 {
    site = Site(seed, has_props: seed % 2 == 0, has_guards: seed % 5 == 0)
    loaded = fixtures.load(site.text, "p ul q a li h1 h2 h3: anything;")
    for problem in checker.find_problems(loaded) {
      expect (seed, matches_a_rendering(site, problem)) == (seed, true)
    }
  }
}
