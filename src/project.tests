fn errors_in(first: Str, second: Str) -> List<Text> {
  files = [File { name: "a", text: first }, File { name: "b", text: second }]
  _ = load(File { name: "rules", text: "p: #text?;" }, files) catch unusable {
    return unusable.errors.map(error => "{error}")
  }

  []
}

test "a component can be defined in a later file" {
  expect errors_in("<page name=A><B>x</B></page>", "<component name=B><p><slot/></p></component>")
    .is_empty()
}

test "every unresolved name is reported, in order" {
  page = "<page name=A>\n<q>\n<C/></q>\n<A/>\n<B>x</B></page>"
  expect errors_in(page, "<component name=B/>") == [
    "a:2:1: <q> has no rule",
    "a:3:1: there's no component C",
    "a:4:1: A is a page, and not a component",
    "a:5:1: B has no slot named default",
  ]
}

expect errors_in("", "<p/>") == ["b:1:1: expected <component> or <page>"]

test "a recursion needs a way out, which may be in another component" {
  recursive = "<component name=A><B><A/></B></component>"
  expect errors_in(recursive, `<component name=B>{#if x}<slot/>{/if}</component>`).is_empty()
  expect errors_in(recursive, "<component name=B><slot/></component>")
    == ["a:1:1: A can't finish rendering, since it reaches a recursion with no way out"]
}

test "a use is of the component with its whole name" {
  name = each("Menü", "Men:u")
  expect errors_in("<page name=A><{name}/></page>", "<component name=Men/>")
    == ["a:1:14: there's no component {name}"]

  defined = "<component name={name}><slot/></component>"
  expect errors_in("<page name=A><{name}>x</{name}></page>", defined).is_empty()
}

test "a recursion needs a way out for every combination" {
  menu = `<component name=A><prop name=n values="1 2"/><prop name=open/>BODY</component>`
  expect errors_in(menu.replace("BODY", `{#if open}<A {n}/>{/if}`), "").is_empty()
  expect errors_in(menu.replace("BODY", `{#if !open}<A {n}/>{/if}`), "") == [
    "a:1:1: A can't finish rendering when n is 1 and open is false, since it reaches a recursion "
      + "with no way out",
  ]
}
