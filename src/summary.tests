import ./fixtures { component }
import ./random_renderings { Element, render, unknown_tag }
import ./random_rules
import ./random_sites { Features, Site, page_number }

const site_rules: Text = random_rules.written(random_rules.fixed())

// Returns the first component's summary.
fn summarized(markup: Str) -> Text {
  lines(fixtures.load(markup)).join("\n").cut_text("\n\n").0.trim()
}

test "a slot inherits the demands of the components that it's passed to" {
  teaser = component("Teaser", `<li><Card><slot/></Card></li>{#if x}<Teaser/>{/if}<slot name=end/>`)
  expect summarized(teaser + component("Card", "<a><h2/><slot/><h4/></a>")) == """
    component Teaser (f:1:1)
      emits: li Teaser? [end]
      can contain: a h2 h4 li
      first heading: h2
      slot default:
        in <li>, must match: @flow*
        inside <a>, must never contain: a button
        after <h2>, its first heading can't be deeper than <h3>
        before <h4>, the last heading by its end must be <h3> or deeper
      slot end:
        after <h4>, its first heading can't be deeper than <h5>
    """
}

test "each prop gets a line, in the order declared" {
  declared = `<prop name="level" values=" 4  2 -3 04" default="2"/><prop name=as values="li div"/>`
    + `<prop name="href"/><!-- a comment --><prop name="linked" default="true"></prop>`
  expect summarized(component("A", declared)) == """
    component A (f:1:1)
      prop level: 4 | 2 | -3, default 2
      prop as: li | div
      prop href: true | false, default false
      prop linked: true | false, default true
      emits: empty
    """
}

test "one summary covers every combination, and follows the values that are passed on" {
  box = `<prop name=linked/>{#if linked}<a><h4/><slot/></a>{:else}<ul><slot/></ul>{/if}`
  body = `<prop name=n values="2 3"/>{#if n === 2}<h2/><Box><slot/></Box>{:else}<h3/>{/if}`
  expect summarized(component("A", body) + component("Box", box)) == """
    component A (f:1:1)
      prop n: 2 | 3
      emits: h3 | h2 ul
      can contain: h2 h3 ul
      first heading: h2 | h3
      last heading: h3
      slot default:
        in <ul>, must match: li+
        after <h2>, its first heading can't be deeper than <h3>
    """
}

test "a wrapper demands nothing" {
  expect summarized(component("Wrap", "<slot/>")) == """
    component Wrap (f:1:1)
      emits: [default]
      slot default: no demands
    """
}

test "a slot's own fallback demands nothing of its content" {
  body = each("<slot><a><h1/><ul><slot/></ul></a></slot>", `{#each xs}<slot><h3/></slot>{/each}`)
  expect summarized(component("A", body)).ends_with("slot default: no demands")
}

test "headings of every level make demands" {
  (before, after) = (each(1..=6), each(1..=6))
  markup = component("A", "<h{before}/><slot/><h{after}/>")
  text = lines(fixtures.load(markup, "h1 h2 h3 h4 h5 h6: empty;")).join("\n")
  expect text.contains("can't be deeper than <h{before + 1}>") == (before <= 4)
  expect text.contains("must be <h{after - 1}> or deeper") == (after >= 2)
}

test "headings can depend on a condition, and descendants can be limited to a list" {
  expect summarized(component("A", `<button><slot/></button><h1/>{#if x}<h2/>{/if}`)) == """
    component A (f:1:1)
      emits: button h1 h2?
      can contain: button h1 h2
      last heading: h1 | h2
      slot default:
        in <button>, must match: @inline*
        inside <button>, may only contain: #text b
    """
}

test "a demand that's exponentially long isn't written out" {
  rules = "a b: empty; p: (a|b)* a (a|b) (a|b) (a|b) (a|b) (a|b);"
  expect lines(fixtures.load(component("A", "<p><slot/></p>"), rules))
    .has("    in <p>, must match a pattern that's too long to write out")
}

fn tags_in_order(elements: [Element]) -> List<Tag> {
  var tags = List<Tag>()
  for element in elements {
    tags.push(element.tag)
    tags += tags_in_order(element.children)
  }

  tags
}

test "a summary covers the elements and the outer headings that are rendered" {
  set_time_limit(120s)
  for seed in 0..2000 {
    site = Site(seed, Features { has_props: seed >= 1000 })
    loaded = fixtures.load(site.text, site_rules)
    (nestings, outlines) = (descendants.infer(loaded), outline.infer(loaded))
    for number in 0..=page_number {
      order = outlines["C{number}"]
      for sample in 0..10 {
        tags = tags_in_order(render(site, number, sample))
        expect tags.all(tag => tag == unknown_tag or nestings["C{number}"].contains.has(tag))
        landmarks = tags.filter(tag => tag == unknown_tag or tag.starts_with("h"))
        levels = landmarks.map(tag => tag[1..].to_int() else 0)
        if levels.first() is some(level) and level > 0 {
          expect order.levels_after(:start).any(each => each == level)
        }

        if levels.last() is some(level) and level > 0 {
          expect order.levels_before(:end).any(each => each == level)
        }
      }
    }
  }
}

test "wrapping content changes no slot's demands" (seed: u32) {
  has_props = each(false, true)
  [plain, wrapped] = [false, true].map(is_wrapped => {
    all = lines(fixtures.load(Site(seed, Features { has_props, is_wrapped }).text, site_rules))
    own = all[..all.find_where(line => line.starts_with("page")) else panic("a site has a page")]
    own.filter(line => line.starts_with("    "))
  }) else panic("there are two")

  expect wrapped == plain
}
