import ./props { Combination, Value }
import ./tokens

const flag = Prop { name: "it", values: [:flag(true), :flag(false)], default: :flag(false) }

const listed = Prop {
  name: "it",
  values: [:whole(2), :whole(3), :string("li")],
  default: :whole(2),
}

// Returns the values that a use can give, where `on` is true, `it` is 3 and `as` is "li".
fn given(attributes: Str, declared: [Prop]) -> Text {
  own = [Prop { ..flag, name: "on" }, listed, Prop { ..listed, name: "as" }]
  [(_, :open(tag)), ..] = tokens.tokenize("f", "<A {attributes}/>") else panic("it's a tag")
  values: List<Value> = [:flag(true), :whole(3), :string("li")]
  combinations = parse(tag.attributes, own).combinations(Combination { values }, declared)
  combinations.map(each => each.values.map(value => value.show()).join(",")).join(" ")
}

test "a listed prop takes a literal, or a prop that may have a whole number added" {
  expect given(each(`it={3}`, `it = { (3) }`, `it={it}`, `{it}`, `{ it /* so */ }`), [listed])
    == "3"
  expect given(each(`it="li"`, "it='li'", "it=li", `it={"li"}`, `it={as}`), [listed]) == "li"
  expect given(each(`it={it - 1}`, `it={it-1}`, `it={(it + -1)}`), [listed]) == "2"
  expect given(`it={it + 0}`, [listed]) == "3"
}

test "anything else gives a listed prop any of its values" {
  value =
    each(`{x}`, `"{3}"`, `"l{x}"`, `{3}{3}`, `{3}px`, `{it * 1}`, `{it + x}`, `{on && it}`, `{}`)
  expect given("it={value}", [listed]) == "2 3 li"
}

test "a flag takes whatever is truthy or falsy" {
  expect given(each("it", `it="false"`, `it="0"`, `it={0.5}`, `{it}`, `it={on || x}`), [flag])
    == "true"
  expect given(each(`it=""`, `it={false}`, `it={0}`, `it={""}`, `it={null}`), [flag]) == "false"
  expect given(each(`it={!on}`, `it={it - 3}`, `it={x && as !== "li"}`), [flag]) == "false"
  expect given(each(`it={x}`, `it="/{x}"`, `it={on && x}`, `it={as - 1}`, `it={undefined}`), [flag])
    == "true false"
}

test "a default applies only where the attribute is absent" {
  expect given(each("", `other={3} It={3} {on} {/* it */}`), [listed]) == "2"
  expect given(`{other}`, [Prop { ..listed, name: "other" }]) == "2 3 li"
}

test "a spread makes unknown each prop that isn't given after it" {
  spread = each(`{...x}`, `{ ... x }`, `{...it}`, `{...f(x)}`, `{/* all */...x}`, `{#if x}{/if}`)
  expect given(each("{spread}", "it=li {spread}", "{spread} it=li {spread}"), [listed]) == "2 3 li"
  expect given("it=\{3} {spread} it=li other", [listed]) == "li"
}

test "unknown props are chosen independently" {
  declared = [Prop { ..flag, name: "a" }, listed, Prop { ..flag, name: "b" }]
  expect given(`a={x} b={x} {it}`, declared)
    == "true,3,true true,3,false false,3,true false,3,false"
}

const any_value = "2 3 li"

// Each attribute, with the values that it leaves `it` with. That's none if it can't set `it`.
const effects: List<(Text, Text?)> = [
  (`it={3}`, "3"),
  ("it=li", "li"),
  (`{it}`, "3"),
  (`it={x}`, any_value),
  (`bind:it={3}`, any_value),
  (`:it="li"`, any_value),
  (`v-bind:it=9`, any_value),
  ("a:b:it", any_value),
  (`{...x}`, any_value),
  (`{x.attrs}`, any_value),
  (`{it.x}`, any_value),
  (`{x?.attrs}`, any_value),
  (`{"it"}`, any_value),
  ("\{`$\{x}`}", any_value),
  (`{(x)}`, any_value),
  (`{/x/}`, any_value),
  (`{3}`, any_value),
  (`{null}`, any_value),
  (`{*}`, any_value),
  (`{ }`, any_value),
  (`{größe}`, none),
  (`{ $x /* it */ }`, none),
  (`{/* x.it */}`, none),
  (`bind:unit={x}`, none),
  (`it:x={3}`, none),
  ("bind:It", none),
  ("data-it", none),
]

test "a prop has its default only if no attribute can set it, and otherwise the last one counts" {
  drawn = [each(effects), each(effects)]
  expected = drawn.filter_map(((_, values)) => copy values).last() else "2"
  expect given(drawn.map(((attribute, _)) => copy attribute).join(" "), [listed]) == expected
}
