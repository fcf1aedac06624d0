import ./fixtures { complaints, component, page }

const skipped_h2 = "Page: <h3> can follow <h1>, which skips <h2>"

test "a heading may go one level down, and any number up" {
  expect complaints(page("<h1/><div><h2/></div><h3/><h3/><h1/><h2/>")).is_empty()
  expect complaints(page("<h1/><h2/><h1/><h3/><h4/>")) == [skipped_h2]
}

test "a page starts at h1, and a component at any level" {
  section = component("Section", "<h3/>")
  expect complaints(section + page("<h1/><h2/><Section/>")).is_empty()
  expect complaints(section + page("<h1/><Section/>")) == [skipped_h2]
  expect complaints(page("<h2/>"))
    == ["Page: <h2> can be the page's first heading, which skips <h1>"]
}

test "a heading that may not render doesn't bridge a gap" {
  expect complaints(page(`<h1/>{#if x}<h2/>{/if}<h3/>`)) == [skipped_h2]
  expect complaints(page(`<h1/>{#each xs}<h2/>{/each}<h3/>`)) == [skipped_h2]
  expect complaints(page(`<h1/>{#each+ xs}<h2/>{/each}<h3/>`)).is_empty()
}

test "the end of a loop's body comes before its start" {
  expect complaints(page(`<h1/><h2/>{#each xs}<h3/><h1/>{/each}`)) == [skipped_h2]
}

test "a slot's content can bridge a gap" {
  frame = component("Frame", "<h1/><slot/><h3/>")
  expect complaints(frame + page("<Frame><h2/></Frame>")).is_empty()
  expect complaints(frame + page("<Frame/>")) == [skipped_h2]
}

test "all six levels are headings" {
  (first, second) = (each(1..=6), each(1..=6))
  found = complaints(component("A", "<h{first}/><h{second}/>"), "h1 h2 h3 h4 h5 h6: empty;")
  expect found.is_empty() == (second - first < 2)
}
