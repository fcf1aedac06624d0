// Makes up props and conditions, and says what they mean. It uses none of the checker's code.
import random { Rng }

// A value is the JavaScript that gives it.
pub data ModelProp { name: Text, values: List<Text>, default: Text? = none }
pub type ModelValues = Map<Text, Text>

// Components share these names, so that one's prop can be mistaken for another's.
const candidates: List<ModelProp> = [
  ModelProp { name: "f", values: ["true", "false"] },
  ModelProp { name: "g", values: ["true", "false"] },
  ModelProp { name: "n", values: ["0", "1", "2"] },
  ModelProp { name: "s", values: [`"u"`, "1"] },
]

const literals: List<Text> = ["0", "1", "2", `"u"`, `"1"`]
const signs: List<Text> = ["===", "!==", "<", "<=", ">", ">="]
const spreads: List<Text> = [`{...x}`, `{x.attrs}`, `{"f"}`]

pub fn draw_props(edit rng: Rng, least: Int = 0) -> List<ModelProp> {
  var drawn = rng.sample(candidates, rng.between(least, 2))
  for edit prop in drawn {
    if rng.chance(0.6) { prop.default = prop.values[rng.below(prop.values.size)] }
  }

  drawn
}

pub fn draw_values(edit rng: Rng, own: [ModelProp]) -> ModelValues {
  Map.of(own, prop => (copy prop.name, copy prop.values[rng.below(prop.values.size)]))
}

pub fn ModelProp.is_flag(self) -> Bool { @values.has("true") }

pub fn declarations(own: [ModelProp]) -> Text {
  tags = own.map(prop => {
    list = if prop.is_flag() { "" } else { " values='{prop.values.join(" ")}'" }
    default = prop.default.map(value => " default='{value}'") else ""
    "<prop name={prop.name}{list}{default}/>".replace("\"", "")
  })

  tags.join("")
}

pub type Test =
  | unknown
  | alone(name: Text)
  | compare(left: Text, sign: Text, right: Text)  // a prop and a literal, in either order
  | negated(Test)
  | both(Test, Test)
  | either(Test, Test)
  | ternary(Test, Test)  // which the checker doesn't work out

pub fn draw_test(edit rng: Rng, own: [ModelProp], depth: Int) -> Test {
  if own.is_empty() { return :unknown }
  prop = own[rng.below(own.size)]
  match rng.below(if depth == 0 { 6 } else { 13 }) {
    0 => :unknown
    1..=4 if not prop.is_flag() => {
      (sign, literal) = (signs[rng.below(signs.size)], literals[rng.below(literals.size)])
      if rng.chance(0.7) {
        :compare(prop.name, sign, literal)
      } else {
        :compare(literal, sign, prop.name)
      }
    }
    1..=5 => :alone(prop.name)
    6 | 7 => :negated(draw_test(edit rng, own, depth - 1))
    8 | 9 => :both(draw_test(edit rng, own, depth - 1), draw_test(edit rng, own, depth - 1))
    10 | 11 => :either(draw_test(edit rng, own, depth - 1), draw_test(edit rng, own, depth - 1))
    else => :ternary(draw_test(edit rng, own, depth - 1), draw_test(edit rng, own, depth - 1))
  }
}

// It has only the parentheses that JavaScript needs, inside an operator that binds this tightly.
pub fn Test.written(self, binding: Int = 0) -> Text {
  (own_binding, text): (Int, Text) = match self {
    :ternary(yes, no) => (0, "x ? {yes.written()} : {no.written()}")
    :either(left, right) => (1, "{left.written(1)} || {right.written(1)}")
    :both(left, right) => (2, "{left.written(2)} && {right.written(2)}")
    :compare(left, sign, right) => (3, "{left} {sign} {right}")
    :negated(inner) => (4, "!{inner.written(4)}")
    :alone(name) => (4, name)
    :unknown => (4, "x.f")
  }

  if own_binding < binding { "({text})" } else { text }
}

pub fn is_truthy(value: Str) -> Bool { value is not ("false" | "0" | `""`) }

// Tries every choice of the unknown parts.
pub fn Test.outcomes(self, values: ModelValues) -> Set<Bool> {
  match self {
    :unknown | :ternary(_, _) => Set.of([true, false])
    :alone(name) => Set.of([is_truthy(values[name])])
    :compare(left, sign, right) =>
      Set.of(compared(values.get(left) else left, sign, values.get(right) else right))
    :negated(inner) => Set.of(inner.outcomes(values).map(each => not each))
    :both(left, right) | :either(left, right) => {
      var found = Set<Bool>()
      for a in left.outcomes(values) {
        for b in right.outcomes(values) {
          found.add(if self is :both(_, _) { a and b } else { a or b })
        }
      }

      found
    }
  }
}

fn compared(left: Str, sign: Str, right: Str) -> List<Bool> {
  if sign is "===" | "!==" { return [(left == right) == (sign == "===")] }
  (some(a), some(b)) = (left.to_int(), right.to_int()) else return [true, false]
  [(sign.has('<') and a < b) or (sign.has('>') and a > b) or (sign.has('=') and a == b)]
}

// What a use gives one prop.
pub type Given =
  | literal(Text)
  | passed(name: Text)
  | next(name: Text)  // one more than that prop
  | test(Test)
  | anything

// A prop that isn't in `given` has its default.
pub data Attributes { text: Text = "", given: Map<Text, Given> = Map() }

// `may_count` says that a condition keeps `n + 1` on the list.
pub fn draw_attributes(
  edit rng: Rng,
  own: [ModelProp],
  theirs: [ModelProp],
  may_count: Bool,
) -> Attributes {
  var drawn = Attributes {}
  has_spread = rng.chance(0.2)
  if has_spread {
    for prop in theirs {
      drawn.text += " {prop.name}=\{{prop.values[0]}}"
      drawn.given[prop.name] = :anything
    }

    drawn.text += " " + spreads[rng.below(spreads.size)]
  }

  for prop in theirs {
    if (has_spread or prop.default is not none) and rng.chance(0.4) { continue }
    given: Given = match rng.below(7) {
      _ if may_count and prop.name == "n" => :next("n")
      0 => :anything
      1..=3 if own.any(each => each.name == prop.name) => :passed(prop.name)
      1..=4 if prop.is_flag() => :test(draw_test(edit rng, own, 1))
      else => :literal(prop.values[rng.below(prop.values.size)])
    }

    attribute = if given is :anything and rng.chance(0.5) {
      "bind:{prop.name}=\{{prop.values[0]}}"
    } else {
      given.written(prop.name, is_short: rng.chance(0.5))
    }

    drawn.text += " {attribute}"
    drawn.given[prop.name] = given
  }

  drawn
}

fn Given.written(self, prop: Str, is_short: Bool) -> Text {
  match self {
    :literal("true") if is_short => prop
    :literal(`"u"`) if is_short => "{prop}=\"u\""
    :passed(name) if is_short => "\{{name}}"
    :anything if is_short => "{prop}=\"\{x}\""
    :literal(code) | :passed(code) => "{prop}=\{{code}}"
    :next(name) => "{prop}=\{{name} + 1}"
    :test(test) => "{prop}=\{{test.written()}}"
    :anything => "{prop}=\{x}"
  }
}

// Chooses the values for one rendering of a use.
pub fn Attributes.draw_values(
  self,
  edit rng: Rng,
  own: ModelValues,
  theirs: [ModelProp],
) -> ModelValues {
  Map.of(theirs, prop => {
    options: List<Text> = match @given.get(prop.name) {
      none => [prop.default else panic("only a prop with a default is left out")]
      some(:literal(code)) => [code]
      some(:passed(name)) => [own[name]]
      some(:next(name)) => ["{(own[name].to_int() else panic("it's a number")) + 1}"]
      some(:test(test)) => test.outcomes(own).map(outcome => "{outcome}")
      some(:anything) => prop.values
    }

    (copy prop.name, copy options[rng.below(options.size)])
  })
}

// Returns the branches that can be taken. There's one more branch than there are tests.
pub fn possible_branches(tests: [Test], values: ModelValues) -> List<Int> {
  if tests.is_empty() { return [0] }
  outcomes = tests[0].outcomes(values)
  var possible: List<Int> = if outcomes.has(true) { [0] } else { [] }
  if outcomes.has(false) {
    possible += possible_branches(tests[1..], values).map(at => at + 1)
  }

  possible
}
