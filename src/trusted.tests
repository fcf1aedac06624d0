// The check leaves a branch out on the word of a prop or a guard. These tests write sites that
// really render that branch, in many ways, and none of those may pass.
import ./fixtures { complaints, component, page }

type Verdict = passed | reported | refused

fn verdict(site: Str) -> Verdict {
  found = complaints(site) catch _ { return :refused }
  if found.is_empty() { :passed } else { :reported }
}

// Opens a loop that binds this name, as our template language or another would.
fn each_loop_binding(name: Str) -> Text {
  form = each(
    "LIST as NAME",
    "LIST as x , NAME",
    `LIST as { a: [ NAME ] } (x)`,
    "LIST,NAME",
    "LIST , NAME (x)",
    "NAME of LIST",
    "NAME in LIST",
    "const NAME of LIST",
    "(let NAME of LIST)",
    "[ x, NAME ]of LIST",
    `{ NAME } of LIST`,
    "NAME, i in LIST",
    "(x, NAME) in LIST",
    "NAME of LIST; track x",
  )
  list =
    each("xs", "as", "as[0]", "a. as", "f(a, b)", "(xs as T)", "'a as b'.split(c)", "f(typeof /x/)")
  gap = each(" ", "\r\n\t", "\u{a0}", " /* as */ ")
  items = form.replace(" ", gap).replace("LIST", list).replace("NAME", name)
  "\{{each("#each", "#each+")} {items}}"
}

test "a prop decides nothing inside a loop that binds its name" {
  name = each("n", "as")
  body = "{each_loop_binding(name)}\{#if {name}}<a/>\{/if}\{/each}"
  site = component("A", "<prop name={name}/>{body}") + page("<a><A/></a>")
  expect (site, verdict(site)) != (site, :passed)
}

test "a guard says nothing inside a loop that binds its name" {
  name = each("n", "as")
  body = "{each_loop_binding(name)}<ul>\{#each {name}}<li/>\{/each}</ul>\{/each}"
  site = page("\{#if {name}.length}{body}\{/if}")
  expect (site, verdict(site)) != (site, :passed)
}

test "props and guards still hold inside a loop that binds other names" {
  items = each(
    "tags",
    "tags, i",
    "n, i (n)",
    "f(x, n), nth",
    "story.in",
    "story?.of.tags, i",
    "story .in",
    "story. /* so */ in",
    "Array.of(n)",
    "index, often",
    `f("a of b", 'in', / in /)`,
    "f(`a of b`)",
    "tags /* in order */",
    "xs.filter(x => 'a' in x) as x",
    "of as x",
    "('a' in b ? xs : ys) as x",
  )
  body = `{#if n}<a/>{/if}<ul>{#each tags}<li/>{/each}</ul>`
  site = component("A", "<prop name=n/>\{#if tags.length}\{#each {items}}{body}\{/each}\{/if}")
  expect verdict(site + page("<a><A/></a>")) == :passed
}
