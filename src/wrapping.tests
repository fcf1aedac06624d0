// Shows that the proof's idea of wrapping fits sites that are really parsed.
import ./fixtures { component, page }

fn is_compared(a: Project, b: Project, are_alike: Bool) -> Bool {
  tested claim differ_by_wrappers(a.markup, b.markup, 20) == are_alike

  are_alike
}

const plain: Text =
  component("List", "<ul><slot/></ul>") + page(`<List>{#each xs}<li>a<b/></li>{/each}</List>`)

test "the proof covers a wrapper that has a prop of the same name" {
  content = `{#if on}<List on={!on}/>{/if}`
  wrapper = component("Wrap", "<prop name=on/><slot/>")
  bare = fixtures.load(component("List", "<prop name=on/>{content}"))
  for inside in [
    content,
    content.replace("!on", "!on && x"),
    content.replace("if on", "if on && x"),
  ] {
    list = component("List", "<prop name=on/><Wrap on=\{!on}>{inside}</Wrap>")
    expect is_compared(bare, fixtures.load(list + wrapper), inside == content)
      == (inside == content)
  }
}

test "the proof covers nested wrappers, but not one that may drop its content" {
  body = each("<slot/>", `{#if x}<slot/>{/if}`, "<b><slot/></b>")
  wrapped = component("Wrap", body)
    + component("List", "<Wrap><ul><Wrap><slot/></Wrap></ul></Wrap>")
    + page(`<List><Wrap><Wrap>{#each ys}<li><Wrap>a</Wrap><b/></li>{/each}</Wrap></Wrap></List>`)
  expect is_compared(fixtures.load(plain), fixtures.load(wrapped), body == "<slot/>")
    == (body == "<slot/>")
}
