// The check leaves a branch out on the word of a prop or a guard. These tests write sites that
// really render that branch, in many ways, and none of those may pass.
import ./fixtures { complaints, component, page }

type Verdict = passed | reported | refused

fn verdict(site: Str) -> Verdict {
  found = complaints(site) catch _ { return :refused }
  if found.is_empty() { :passed } else { :reported }
}

// Opens a loop that binds this name, as our template language or another would.
fn each_loop_binding(name: Str) -> Text {
  form = each(
    "LIST as NAME",
    "LIST as x , NAME",
    `LIST as { a: [ NAME ] } (x)`,
    "LIST,NAME",
    "LIST , NAME (x)",
    "NAME of LIST",
    "NAME in LIST",
    "const NAME of LIST",
    "(let NAME of LIST)",
    "[ x, NAME ]of LIST",
    `{ NAME } of LIST`,
    "NAME, i in LIST",
    "(x, NAME) in LIST",
    "NAME of LIST; track x",
  )
  list =
    each("xs", "as", "as[0]", "a. as", "f(a, b)", "(xs as T)", "'a as b'.split(c)", "f(typeof /x/)")
  gap = each(" ", "\r\n\t", "\u{a0}", " /* as */ ")
  items = form.replace(" ", gap).replace("LIST", list).replace("NAME", name)
  "\{{each("#each", "#each+")} {items}}"
}

test "a prop decides nothing inside a loop that binds its name" {
  name = each("n", "as")
  body = "{each_loop_binding(name)}\{#if {name}}<a/>\{/if}\{/each}"
  site = component("A", "<prop name={name}/>{body}") + page("<a><A/></a>")
  expect (site, verdict(site)) != (site, :passed)
}

test "a guard says nothing inside a loop that binds its name" {
  name = each("n", "as")
  body = "{each_loop_binding(name)}<ul>\{#each {name}}<li/>\{/each}</ul>\{/each}"
  site = page("\{#if {name}.length}{body}\{/if}")
  expect (site, verdict(site)) != (site, :passed)
}

test "props and guards still hold inside a loop that binds other names" {
  items = each(
    "tags",
    "tags, i",
    "n, i (n)",
    "f(x, n), nth",
    "story.in",
    "story?.of.tags, i",
    "story .in",
    "story. /* so */ in",
    "Array.of(n)",
    "index, often",
    `f("a of b", 'in', / in /)`,
    "f(`a of b`)",
    "tags /* in order */",
    "xs.filter(x => 'a' in x) as x",
    "of as x",
    "('a' in b ? xs : ys) as x",
  )
  body = `{#if n}<a/>{/if}<ul>{#each tags}<li/>{/each}</ul>`
  site = component("A", "<prop name=n/>\{#if tags.length}\{#each {items}}{body}\{/each}\{/if}")
  expect verdict(site + page("<a><A/></a>")) == :passed
}

// Drops, doubles or capitalizes one letter, or swaps it with the next.
fn each_misspelling(word: Str) -> Text {
  at = each(0..word.size)
  (before, letter, after) = (word[..at], word[at..=at], word[at + 1..])
  each(
    "{before}{after}",
    "{before}{letter}{letter}{after}",
    "{before}{letter.upper_ascii()}{after}",
    "{before}{after.first_bytes(1)}{letter}{after.trim_prefix(after.first_bytes(1))}",
  )
}

// Writes the attribute with a slip, or as another language would.
fn each_mistaken(name: Str, value: Str) -> Text {
  if each(true, false) { return "{each_misspelling(name)}='{value}'" }
  each(
    ":{name}='{value}'",
    "{name}:{value}",
    "{name} {value}",
    "{name}={value}",
    "\{{name}}",
    "\{...\{ {name}: '{value}' }}",
    "{name}='{value.replace(" ", each(",", ", ", " ,"))}'",
  )
}

fn expect_link_is_not_missed(declaration: Str, condition: Str, given: Str) {
  body = "<prop name=n {declaration}/>\{#if {condition}}<a/>\{/if}"
  site = component("A", body) + page("<a><A {given}/></a>")
  expect (site, verdict(site)) != (site, :passed)
}

test "a declaration with a slip in its default is understood or refused" {
  expect_link_is_not_missed(each_mistaken("default", "true"), "n", "")
}

test "a declaration with a slip in its list is understood or refused" {
  condition = "n === '{each("a", "b", "span")}'"
  expect_link_is_not_missed(each_mistaken("values", "a b span"), condition, `n={x}`)
}

test "a declaration that lists true or false is understood or refused" {
  value = each("true", "false")
  list = each("{value}", "true false", "auto {value}", "{value} 1")
  expect_link_is_not_missed("values='{list}'", "n === {value}", `n={x}`)
}
