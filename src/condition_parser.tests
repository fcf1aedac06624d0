import random
import ./markup_parser
import ./props { Combination }
import ./random_props

// `on` is true, `off` is false, `level` is 3, `zero` is 0 and `as` is "li".
fn decided(code: Str) -> Bool? {
  flag = Prop { name: "on", values: [:flag(true), :flag(false)], default: none }
  listed = Prop { name: "level", values: [:whole(0), :whole(3), :string("li")], default: none }
  own = [
    copy flag,
    Prop { ..flag, name: "off" },
    copy listed,
    Prop { ..listed, name: "zero" },
    Prop { ..listed, name: "as" },
    Prop { ..flag, name: "a.b" },
    Prop { ..flag, name: "true" },
  ]
  values: List<Value> = [
    :flag(true),
    :flag(false),
    :whole(3),
    :whole(0),
    :string("li"),
    :flag(false),
    :flag(false),
  ]
  parse(code, own).decide(Combination { values })
}

test "a prop alone is as truthy as its value" {
  expect decided(each("on", "level", "as", "!off", "!zero", "!!on", "! ( (off) )")) == true
  expect decided(each("off", "zero", "!on", "!as", "!!!level")) == false
}

test "a listed prop is compared with a literal, on either side" {
  expect decided(each("level===3", "3 === (level)", "level === 3.0", "zero === -0")) == true
  expect decided(each(`as === "li"`, "'li' === as", "as === `li`", "as !== null")) == true
  expect decided(each("level > -4", "level>=3", "level <= 3", "2 < level", "4 >= level")) == true
  expect decided(each(`level === "3"`, "level === 3.5", "zero === false", "level !== 3")) == false
  expect decided(each("level < 3", "level > 3", "level <= 2", "3 > level", "4 <= level")) == false
}

test "a known part can settle a condition that has an unknown one" {
  unknown =
    each("a.url", "f(x, y ? 1 : 2)", "x?.y", "(x ? on : on)", `"||"`, "/ || /.test(x)", "x[a, b]")
  expect decided(each("{unknown} && off", "off && {unknown}", "!({unknown} || on)")) == false
  expect decided(each("{unknown} || on", "on || {unknown} && off")) == true
  expect decided(each("{unknown} && on", "off || {unknown}", "off && on || {unknown}")) is none
}

test "any other part is unknown" {
  expect decided(each("", "!", "true", "false", "0", "a.b", "x.off", "off.x", "off()", "offer"))
    is none
  expect decided(each("level == 3", "level != 3", "on === true", "level === zero")) is none
  expect decided(each("as < 3", `as < "m"`, `level < "4"`, "level < 3.5", "level === 03")) is none
  expect decided(each("!level === 3", "level === 3 === x", "1 + level > 3", "level < 3 + x"))
    is none
  expect decided(each(`as === "l\x69"`, "as === `$\{x}`", "(off).x", "!on + x", "-zero")) is none
}

test "an operator that binds less tightly than || hides the parts around it" {
  operator = each("? x :", "?.5:", ",", "=", "+=", "&&=", "||=", ">>=", ">>>=", "<<=", "=>", "??")
  expect decided(each("off && x {operator} y", "x {operator} y || on")) is none
}

test "a comment hides nothing but itself" {
  expect decided("off /* || on */ // || on\r\n") == false
  expect decided("off // why\n || on") == true
  expect decided("off // why{each("\r", "\u{2028}")} || on") is none
}

test "a condition is unknown if its tokens are in doubt" {
  expect decided(each("off && (x", "off && x)", "off && (x]", "off && typeof /x/")) is none
}

test "long and deep conditions don't overflow the stack" {
  expect decided("on && ".repeat(50_000) + "!".repeat(50_001) + "on") == false
  expect decided("x || on && (".repeat(2000) + "on" + ")".repeat(2000)) == true
  expect decided("(".repeat(50_000) + "on" + ")".repeat(50_000)) is none
}

test "a random condition is decided just when its unknown parts can't change it" (seed: u32) {
  var rng = random.new(seed)
  declared = random_props.draw_props(edit rng, least: 1)
  drawn = random_props.draw_test(edit rng, declared, 4)
  text = "<component name=A>{random_props.declarations(declared)}</component>"
  parsed = markup_parser.parse("f", text)
  own = parsed.components["A"].props
  values = random_props.draw_values(edit rng, declared)
  combination = Combination {
    values: List.filled_by(own.size, at => {
      copy own[at].values[
        declared[at].values.find(values[declared[at].name]) else panic("it's one")
      ]
    }),
  }

  outcomes = drawn.outcomes(values).keys()
  expected: Bool? = if outcomes is [only] { only } else { none }
  expect (drawn.written(), parse(drawn.written(), own).decide(combination))
    == (drawn.written(), expected)
}
