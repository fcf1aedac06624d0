import ./fixtures { complaints, component, page }
import ./project { Unusable }
import ./summary

const tags_loop = `{#each tags as tag}<li/>{/each}`
const lacks_item = "<ul> can end without a required <li>"

fn guarded(body: Str) -> Text { "\{#if tags.length}{body}\{/if}" }

test "a guard doesn't reach into a component that's used inside it" {
  expect complaints(page(guarded("<Tags/>")) + component("Tags", "<ul>{tags_loop}</ul>"))
    == ["Tags: {lacks_item}"]
}

test "a fill is guarded where it's written, and not where its slot is" {
  list = component("List", guarded("<ul>\{#each+ groups as tags}<slot/>\{/each}</ul>"))
  expect complaints(list + page(guarded("<List>{tags_loop}</List>"))) == []
  around_slot = component("List", guarded("<ul><slot/></ul>"))
  expect complaints(around_slot + page("<List>{tags_loop}</List>")) == ["Page: {lacks_item}"]
}

test "a guard's own condition is unknown, and chosen afresh" {
  expect complaints(page("<ul>{guarded(tags_loop)}</ul>")) == ["Page: {lacks_item}"]
  expect complaints(page("<ul>{guarded("<li/>")}\{#if !tags.length}<li/>\{/if}</ul>"))
    == ["Page: {lacks_item}"]
}

test "a list that's a prop can be guarded" {
  expect complaints(component("Tags", "<prop name=tags/>" + guarded("<ul>{tags_loop}</ul>"))) == []
}

test "a slot in a guarded loop's else can be filled, and has no demands" {
  tags = component("Tags", guarded(`<ul>{#each tags}<li/>{:else}<h4/><slot/>{/each}</ul>`))
  expect complaints(tags + page("<Tags><p/></Tags>")) == []
  expect summary.lines(fixtures.load(tags))[1..]
    == ["  emits: ul?", "  can contain: li ul", "  slot default: no demands", ""]
}

test "an unknown name in a guarded loop's else is still refused" {
  expect fixtures.load(page(guarded(`{#each tags}{:else}<Typo/>{/each}`))) fails Unusable {
    errors: ["f:1:53: there's no component Typo"],
  }
}
