// Reads the attributes of a use. Its component may not have been read yet, so all of them are kept.
import ./arguments { Argument, Arguments }
import ./condition_parser { literal, prop_named }
import ./expressions { Term }
import ./props { Prop }
import ./tokens { Attribute }

const unknown: Argument = :condition(:unknown)

pub fn parse(attributes: [Attribute], own: [Prop]) -> Arguments {
  var parsed = Arguments {}
  for attribute in attributes {
    match attribute {
      :bare(name) => parsed.given[name] = :literal(:flag(true))
      :quoted(name, text) | :unquoted(name, text) if not text.has('{') =>
        parsed.given[name] = :literal(:string(text))
      :quoted(name, _) => parsed.given[name] = unknown
      :unquoted(name, code) => parsed.given[name] = match expressions.terms(code) {
        some([:group("\{", terms)]) => argument(terms, own)
        else => unknown
      }
      :braced(code) => match expressions.terms(code) {
        some([]) => {}
        some([:token(name)]) if not name.starts_with("...") =>
          parsed.given[name] = argument([:token(name)], own)
        // Whatever else it is, it may set any prop.
        else => parsed = Arguments { has_spread: true }
      }
    }
  }

  parsed
}

fn argument(terms: [Term], own: [Prop]) -> Argument {
  if terms is [:group("(", inside)] { return argument(inside, own) }
  if literal(terms) is some(value) { return :literal(value) }
  if prop_named(terms, own) is some(prop) { return :prop(prop) }
  sum(terms, own) else :condition(condition_parser.condition(terms, own))
}

fn sum(terms: [Term], own: [Prop]) -> Argument? {
  [_, :token(sign), ..] = terms else return none
  if sign is not ("+" | "-") { return none }
  some(:whole(step)) = literal(terms[2..]) else return none
  :sum(try prop_named(terms[..1], own), if sign == "+" { step } else { -step })
}
