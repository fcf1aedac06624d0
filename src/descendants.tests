import ./fixtures { complaints, component, page }

const card = component("Card", "<a><slot/></a>")
const byline = component("Byline", `<b>{#if url}<a>{name}</a>{/if}</b>`)
const nested_link = "Page: <a> can't be anywhere inside <a>"

test "a linked card can't wrap a byline that has a link" {
  expect complaints(card + byline + page("<Card>Read</Card><Byline/>")).is_empty()
  expect complaints(card + byline + page("<Card><Byline/></Card>")) == [nested_link]
}

test "the component that brings the two together is blamed, and not its users" {
  teaser = component("Teaser", "<Card><Byline/></Card>")
  expect complaints(card + byline + teaser + page("<Teaser/><Teaser/>"))
    == ["Teaser: <a> can't be anywhere inside <a>"]
}

test "a forbidden descendant is caught through any number of slots" {
  depth = each(1, 2, 300)
  var layers = card + component("Layer0", "<Card><slot/></Card>")
  for n in 0..depth {
    layers.add(component("Layer{n + 1}", "<Layer{n}><div><slot/></div></Layer{n}>"))
  }

  expect complaints(layers + page("<Layer{depth}><b/></Layer{depth}>")).is_empty()
  expect complaints(layers + page("<Layer{depth}><a/></Layer{depth}>")) == [nested_link]
}

test "only the slots inside the ancestor are limited" {
  split = component("Split", "<a><slot/></a><slot name=footer/>")
  expect complaints(split + page("<Split>x<fill slot=footer><a/></fill></Split>")).is_empty()
}

test "every ancestor's rule applies" {
  expect complaints(page("<button><b><a><a/></a></b></button>")).sorted() == [
    nested_link,
    "Page: <a> can't be anywhere inside <button>",
    "Page: <a> can't be anywhere inside <button>",
  ]
}

test "it's caught when the slot is passed around a mutual recursion" {
  even = component("Even", `{#if done}<slot/>{:else}<Odd><slot/></Odd>{/if}`)
  odd = component("Odd", "<button><Even><slot/></Even></button>")
  expect complaints(even + odd + page("<Even><a/></Even>")) == [
    "Odd: <button> can't be anywhere inside <button>",
    "Page: <a> can't be anywhere inside <button>",
  ]
}
