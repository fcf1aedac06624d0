import ./fixtures { complaints, component, page }
import ./random_rules { all_tags }
import ./random_sites { Site }
import ./shape
import ./shape_matcher { is_described }

const table_rules = """
  table: caption? thead? (tbody+ | tr+) tfoot?;
  caption thead tbody tr tfoot: empty;
  q: (#text | tr tfoot?) tr* #text?;
  div: (tr | tbody)*;
  a: transparent;
  ins: transparent a tr tfoot;
  """

fn accepted_by(markup: Str) -> shape.Shape? {
  shape.of_automaton(infer(fixtures.load(markup, table_rules))["A"]["default"].accepted)
}

fn demanded(body: Str, others: Str = "") -> Text {
  accepted_by(component("A", body) + others)?.show(Map()) else "nothing"
}

test "a slot accepts what its siblings leave room for" {
  expect demanded("<table><slot/></table>") == "caption? thead? (tbody+ | tr+) tfoot?"
  expect demanded("<table><thead/><slot/><tfoot/></table>") == "tbody+ | tr+"
  expect demanded(`<table>{#if x}<caption/>{/if}<slot/><tr/></table>`) == "thead? tr*"
  expect demanded("<table><tr/><slot/><tbody/></table>") == "nothing"
}

test "a demand passes through components and transparent elements" {
  rows = component("Rows", "<table><thead/><slot/></table>")
  expect demanded("<Rows><tr/><slot/></Rows>", rows) == "tr* tfoot?"
  expect demanded("<div><a><slot/></a></div>") == "(tbody | tr)*"
}

test "a transparent element's list limits just the slots among its own children" {
  expect demanded("<ins><slot/></ins>") == "(a | tfoot | tr)*"
  expect demanded("<div><ins><slot name=other/><slot/></ins></div>") == "tr*"
  expect demanded("<tr><ins><slot/></ins></tr>") == "empty"
  expect demanded("<div><ins><a><slot/></a></ins></div>") == "(tbody | tr)*"
}

test "a slot that's rendered in two parents has to suit both" {
  expect demanded("<table><slot/></table><div><slot/></div>") == "tbody+ | tr+"
}

test "a later fallback rules nothing out, since its slot may be filled" {
  definition = component("A", "<table><slot/><slot name=more><tbody/></slot></table>")
  expect complaints(definition + page("<A><tr/><fill slot=more/></A>"), table_rules).is_empty()
  expect accepted_by(definition) is some(accepted) and is_described(accepted, ["tr"])
}

test "the check accepts just the content that's demanded" {
  before = each("", "<tr/>", `{x}`, `{#if x}<tr/>{/if}`, `{#each+ xs}<tr/>{/each}`)
  after = each("", "<tfoot/>", `{x}`, `{#if x}<tr/>{/if}`, `{#if x}<tfoot/>{:else}{x}{/if}`)
  definition = component("A", "<q>{before}<slot/>{after}</q>")
  accepted = accepted_by(definition)
  tags: List<Tag> = ["#text", "tr", "tfoot"]
  for size in 0..=4 {
    for digits in 0..Int(3).pow(size) {
      content = List.filled_by(size, place => copy tags[digits / Int(3).pow(place) % 3])
      fill = content.map(tag => if tag == "#text" { "\{x}" } else { "<{tag}/>" }).join("")
      passes = complaints(definition + page("<A>{fill}</A>"), table_rules).is_empty()
      expect passes == (accepted is some(each) and is_described(each, content))
    }
  }
}

test "where order doesn't matter, finding demands is no more work than the check" {
  tags = all_tags.filter(tag => tag != "#text").join(" ")
  for seed in 0..500 {
    loaded = fixtures.load(Site(seed).text, "@all = #text {tags}; {tags}: @all*;")
    (rules, markup) = (loaded.rules, loaded.markup)
    checked = explore.explore(rules, markup, :unknown, _ => Children.unconstrained)
    probed = explore.explore(rules, markup, :unknown, _ => Probe { children: :unconstrained })
    expect probed.chart.points.size <= checked.chart.points.size
  }
}
