// Reads the attributes of a use. Its component may not have been read yet, so all of them are kept.
import ./arguments { Argument, Arguments, Given, unknown }
import ./condition_parser { literal, lone_name, prop_named }
import ./expressions { Term }
import ./props { Prop }
import ./tokens { Attribute }

pub fn parse(attributes: [Attribute], own: [Prop]) -> Arguments {
  var parsed = Arguments {}
  for attribute in attributes {
    if attribute.is_comment() { continue }
    match given_by(attribute, own) {
      some(given) => parsed.given.push(given)
      none => parsed = Arguments { has_spread: true }
    }
  }

  parsed
}

// Returns none for a spread, which may set any prop.
fn given_by(written: Attribute, own: [Prop]) -> Given? {
  (attribute, value): (Text, Argument) = match written {
    :bare(name) => (name, :literal(:flag(true)))
    :quoted(name, text) | :unquoted(name, text) if not text.has('{') =>
      (name, :literal(:string(text)))
    :quoted(name, _) => (name, unknown)
    :unquoted(name, code) => match expressions.terms(code) {
      some([:group("\{", terms)]) => (name, argument(terms, own))
      else => (name, unknown)
    }
    :braced(code) => {
      terms = try expressions.terms(code)
      (try lone_name(terms), argument(terms, own))
    }
  }

  Given { attribute, argument: value }
}

fn argument(terms: [Term], own: [Prop]) -> Argument {
  if terms is [:group("(", inside)] { return argument(inside, own) }
  if literal(terms) is some(value) { return :literal(value) }
  if prop_named(terms, own) is some(prop) { return :prop(prop) }
  sum(terms, own) else :condition(condition_parser.condition(terms, own))
}

fn sum(terms: [Term], own: [Prop]) -> Argument? {
  [_, :token(sign), ..] = terms else return none
  if sign is not ("+" | "-") { return none }
  some(:whole(step)) = literal(terms[2..]) else return none
  :sum(try prop_named(terms[..1], own), if sign == "+" { step } else { -step })
}
