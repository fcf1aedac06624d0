fn errors_in(first: Str, second: Str) -> List<Text> {
  files = [File { name: "a", text: first }, File { name: "b", text: second }]
  _ = load(File { name: "rules", text: "p: #text?;" }, files) catch unusable {
    return unusable.errors.map(error => "{error}")
  }

  []
}

test "a component can be defined in a later file" {
  expect errors_in("<page name=A><B>x</B></page>", "<component name=B><p><slot/></p></component>")
    .is_empty()
}

test "every unresolved name is reported, in order" {
  page = "<page name=A>\n<q>\n<C/></q>\n<A/>\n<B>x</B></page>"
  expect errors_in(page, "<component name=B/>") == [
    "a:2:1: <q> has no rule",
    "a:3:1: there's no component C",
    "a:4:1: A is a page, and not a component",
    "a:5:1: B has no slot named default",
  ]
}

expect errors_in("", "<p/>") == ["b:1:1: expected <component> or <page>"]

test "a recursion needs a way out, which may be in another component" {
  recursive = "<component name=A><B><A/></B></component>"
  expect errors_in(recursive, `<component name=B>{#if x}<slot/>{/if}</component>`).is_empty()
  expect errors_in(recursive, "<component name=B><slot/></component>")
    == ["a:1:1: A can't finish rendering, since it reaches a recursion with no way out"]
}

test "a use is of the component with its whole name" {
  name = each("Menü", "Men:u")
  expect errors_in("<page name=A><{name}/></page>", "<component name=Men/>")
    == ["a:1:14: there's no component {name}"]

  defined = "<component name={name}><slot/></component>"
  expect errors_in("<page name=A><{name}>x</{name}></page>", defined).is_empty()
}

test "a recursion needs a way out for every combination" {
  menu = `<component name=A><prop name=n values="1 2"/><prop name=open/>BODY</component>`
  expect errors_in(menu.replace("BODY", `{#if open}<A {n}/>{/if}`), "").is_empty()
  expect errors_in(menu.replace("BODY", `{#if !open}<A {n}/>{/if}`), "") == [
    "a:1:1: A can't finish rendering when n is 1 and open is false, since it reaches a recursion "
      + "with no way out",
  ]
}

const listed = """
  <component name=H><prop name=level values="2 3 4"/></component>
  <component name=Box><prop name=show/>\{#if show}<slot/>\{/if}</component>
  """

// The body is on line 2.
fn errors_in_use(body: Str) -> List<Text> {
  own = `<prop name=level values="2 3 4"/><prop name=as values="li"/><prop name=on/>`
  errors_in("<component name=A>{own}\n{body}</component>", listed)
}

test "a use has to give a listed prop that has no default" {
  expect errors_in_use(each("<H/>", `<H other={2} {on}/>`))
    == ["a:2:1: H needs the prop level, which has no default"]
  expect errors_in_use(each(`<H {...x}/>`, `<H level={x}/>`, `<H {level}/>`, "<Box/>")).is_empty()
}

test "a use can't give a value that's off the list" {
  (attribute, value) = each(
    (`level={5}`, "5"),
    (`{...x} level={-2}`, "-2"),
    (`level={level + 1}`, "5"),
    (`level={level - 2}`, "0"),
    (`level="3"`, `the string "3"`),
    (`level=3`, `the string "3"`),
    (`level={as}`, `the string "li"`),
    (`level`, "true"),
    (`level={on}`, "true"),
    (`level={2.5}`, "something else"),
    (`level={null}`, "something else"),
    (`level={9007199254740993}`, "something else"),
    (`level={as + 1}`, "something else"),
  )
  expect errors_in_use("<H {attribute}/>")
    == ["a:2:1: H's level can be {value}, which is off its list: 2 | 3 | 4"]
}

test "conditions on props can keep a value on the list" {
  (before, after, is_kept) = each(
    (`{#if level < 4}`, `{/if}`, true),
    (`{#if level === 4 || x}{:else}<slot><Box show>`, `</Box></slot>{/if}`, true),
    (`<Box show={level !== 4}>`, `</Box>`, true),
    (`{#if level <= 4}`, `{/if}`, false),
    (`{#if level < 4 || x}`, `{/if}`, false),
    (`{#if level === 4 && x}{:else}`, `{/if}`, false),
    (`<slot>{#each xs}<Box show={x}>`, `</Box>{/each}</slot>`, false),
  )
  expect errors_in_use("{before}<H level=\{level + 1}/>{after}").is_empty() == is_kept
}

test "one value that's off a list doesn't hide the next" {
  expect errors_in_use("<H level=\{1}/>\n<H level=\{5}/>").map(error => error.first_bytes(5))
    == ["a:2:1", "a:3:1"]
}
