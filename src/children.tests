import ./fixtures { complaints, component, page }

const no_items = "Page: <ul> can end without a required <li>"

test "a child can be illegal, misplaced or missing" {
  expect complaints(page("<figure><img><figcaption>a</figcaption></figure>")).is_empty()
  expect complaints(page("<p><div/></p>")) == ["Page: <div> isn't permitted in <p>"]
  expect complaints(page("<ul>a</ul>")) == ["Page: text isn't permitted in <ul>"]
  expect complaints(page("<figure><img><img></figure>"))
    == ["Page: <img> can't come at this point in <figure>"]
  expect complaints(page("<figure/>")) == ["Page: <figure> can end without a required <img>"]
}

test "a loop may be empty unless it's declared otherwise" {
  expect complaints(page(`<ul>{#each xs}<li/>{/each}</ul>`)) == [no_items]
  expect complaints(page(`<ul>{#each+ xs}<li/>{/each}</ul>`)).is_empty()
  expect complaints(page(`<ul>{#each xs}<li/>{:else}<li/>{/each}</ul>`)).is_empty()
  expect complaints(page(`<ul>{#each+ xs}{#if x}<li/>{/if}{/each}</ul>`)) == [no_items]
}

test "a loop may run twice" {
  expect complaints(page(`<figure>{#each+ xs}<img>{/each}</figure>`))
    == ["Page: <img> can't come at this point in <figure>"]
}

test "a transparent element permits what its parent does" {
  link = component("Link", "<a><div/></a>")
  expect complaints(link + page("<div><Link/></div><svg><Link/></svg>")).is_empty()
  expect complaints(link + page("<p><Link/></p>")) == ["Page: <div> isn't permitted in <p>"]
}

const list_rules = """
  a: transparent #text b ins figure;
  ins: transparent;
  figure: b (a | b | figcaption)*;
  b i figcaption: empty;
  svg: anything;
  """

test "a child that's off a transparent element's list is reported once, whatever is above" {
  parts = component("Link", "<a><slot/></a>") + component("Wrap", "<slot/>")
  link = each("<a><i/></a>", "<Link><b/><Wrap><i/></Wrap></Link>")
  body = each("LINK", "<svg>LINK</svg>", "<figure><b/>LINK</figure>").replace("LINK", link)
  expect complaints(parts + page(body), list_rules) == ["Page: <i> isn't permitted in <a>"]
}

test "a child that's on the list has to suit the parent too, but is no part of its order" {
  expect complaints(page("<figure><b/><a>x</a></figure>"), list_rules)
    == ["Page: text isn't permitted in <figure>"]
  expect complaints(page("<p><a><b/></a></p>"), list_rules + "p: a? b;")
    == ["Page: <p> can end without a required <b>"]
}

test "a list limits only the element's own children" {
  body = each("<a><figure><b/><figcaption/></figure></a>", "<a><ins><figcaption/></ins></a>")
  expect complaints(page(body), list_rules).is_empty()
}

test "a slot's content is the caller's problem" {
  list = component("List", "<ul><slot/></ul>")
  expect complaints(list + page("<List><li/></List>")).is_empty()
  expect complaints(list + page("<List/><List/>")) == [no_items, no_items]
  expect complaints(list + page("<List><p/></List>")) == ["Page: <p> isn't permitted in <ul>"]
}

test "a component's own mistake is reported once, whether or not it's used" {
  list = component("List", each("<ul><slot/><p/></ul>", "<ul><slot><p/></slot></ul>"))
  expect complaints(list + page(each("", "<List/><div><List><li/></List></div>")))
    == ["List: <p> isn't permitted in <ul>"]
}

test "a recursion is checked at every depth" {
  tree = component("Tree", `<li>{#if x}<ul>{#each+ xs}<Tree/>{/each}</ul>{/if}</li>`)
  expect complaints(tree + page("<ul><Tree/></ul>")).is_empty()
  expect complaints(component("Quote", `<p>{#if x}<Quote/>{/if}</p>`) + page("<Quote/>"))
    == ["Quote: <p> isn't permitted in <p>"]
}

test "text that a wrapper splits is still one text" {
  wrap = component("Wrap", "<slot/>")
  expect complaints(wrap + page("<figcaption>by <Wrap>Ann</Wrap></figcaption>")).is_empty()
}

test "a list doesn't multiply the work in a recursion that passes a slot down" {
  tags: List<Text> = ["b", "i", "p", "q", "s", "u", "em", "div"]
  block = `{#each xs}<Block><slot/></Block>{/each}`
  var branches = "", markup = ""
  for tag in tags + ["a"] {
    branches += "\{:else if x}<K{tag}>{block}<fill slot=side>{block}</fill></K{tag}>"
    markup += component("K{tag}", "<{tag}><slot/><div><slot name=side/></div></{tag}>")
  }

  markup += component("Block", "\{#if x}<slot/>{branches}\{/if}")
  [plain, listed] = ["", "@all"].map(list => {
    rules = "@all = a {tags.join(" ")}; {tags.join(" ")}: @all*; a: transparent {list};"
    loaded = fixtures.load(markup, rules)
    found = explore.explore(loaded.rules, loaded.markup, :unknown, _ => Children.unconstrained)
    found.chart.points.size
  }) else panic("there are two")

  expect listed <= 2 * plain
}

test "problems at one place keep their order, which a list anywhere in the rules changes" {
  site = component("Part", `<b><slot/><slot/></b>{#each xs}<i><slot/></i><i/>{/each}`)
    + page("<Part><Part><fill slot=default/></Part></Part>")
  (list, expected) = each(
    ("", "<b> in <b>, <i> in <b>, <i> in <b>, <b> in <i>, <i> in <i>, <i> in <i>"),
    ("a", "<b> in <b>, <i> in <b>, <b> in <i>, <i> in <b>, <i> in <i>, <i> in <i>"),
  )
  found = complaints(site, "b i: a*; a: transparent {list};").join(", ")
  expect found.replace("Page: ", "").replace(" isn't permitted", "") == expected
}
