// Reads as much of a JavaScript expression as props can decide. Every other part is unknown.
import ./conditions { Comparison, Condition }
import ./expressions { Term, is_in_name }
import ./props { Prop, Value, max_whole }

// These bind less tightly than `||`, so `a && b ? c : d` isn't a conjunction.
const loose_tokens: List<Text> = [":", "=", ",", ";", "??", "yield"]

// The second comparison is for when the prop is on the right.
table comparisons(sign: Str) -> (Comparison, Comparison)? {
  "===" => (:equal, :equal)
  "!==" => (:unequal, :unequal)
  "<"   => (:less, :greater)
  "<="  => (:at_most, :at_least)
  ">"   => (:greater, :less)
  ">="  => (:at_least, :at_most)
  else  => none
}

pub fn parse(code: Str, own: [Prop]) -> Condition {
  if own.is_empty() { return :unknown }
  terms = expressions.terms(code) else return :unknown
  condition(terms, own)
}

pub fn condition(terms: [Term], own: [Prop]) -> Condition {
  if terms.any(term => is_loose(term)) { return :unknown }
  options = terms.split_where(term => is_token(term, "||"))
  if options.size > 1 {
    return :disjunction(options.map(option => condition(option, own)))
  }

  parts = terms.split_where(term => is_token(term, "&&"))
  if parts.size > 1 { return :conjunction(parts.map(part => condition(part, own))) }
  comparison(terms, own) else operand(terms, own)
}

pub fn is_loose(term: Term) -> Bool { term is :token(token) and loose_tokens.has(token) }
pub fn is_token(term: Term, text: Str) -> Bool { term is :token(token) and token == text }

fn comparison(terms: [Term], own: [Prop]) -> Condition? {
  at = try terms.find_where(term => comparisons_of(term) is not none)
  (forward, backward) = try comparisons_of(terms[at])
  (left, right) = (terms[..at], terms[at + 1..])
  compared(left, forward, right, own) else compared(right, backward, left, own)
}

fn comparisons_of(term: Term) -> (Comparison, Comparison)? {
  if term is :token(sign) { comparisons(sign) } else { none }
}

fn compared(name: [Term], how: Comparison, other: [Term], own: [Prop]) -> Condition? {
  prop = try prop_named(name, own)
  if own[prop].is_flag() { none } else { :compared(prop, how, try literal(other)) }
}

// A `!` takes just the next term, so `!a === b` isn't a negation.
fn operand(terms: [Term], own: [Prop]) -> Condition {
  negations = terms.find_where(term => not is_token(term, "!")) else return :unknown
  inner: Condition = match terms[negations..] {
    [:group("(", inside)] => condition(inside, own)
    else => :truthy(prop_named(terms[negations..], own) else return :unknown)
  }

  if negations % 2 == 1 { :negation(inner) } else { inner }
}

// Returns the position of the prop that these terms name.
pub fn prop_named(terms: [Term], own: [Prop]) -> Int? {
  if terms is [:group("(", inside)] { return prop_named(inside, own) }
  name = try lone_name(terms)
  own.find_where(prop => prop.name == name)
}

// Reads one name, with no dot.
pub fn lone_name(terms: [Term]) -> Str? {
  [:token(word)] = terms else return none
  is_name = word.chars.all(is_in_name) and not word[0].is_digit() and literal(terms) is none
  if is_name { word } else { none }
}

pub fn literal(terms: [Term]) -> Value? {
  match terms {
    [:group("(", inside)] => literal(inside)
    [:token("true")] => :flag(true)
    [:token("false")] => :flag(false)
    [:token("null")] => :other(false)
    [:token("-"), :token(word)] => number(word, -1)
    [:token(word)] => string(word) else number(word, 1)
    else => none
  }
}

fn string(token: Str) -> Value? {
  if token[0] is not ('"' | '\'' | '`') or token.has('\\') { return none }
  if token[0] == '`' and token.contains("$\{") { none } else { :string(token[1..token.size - 1]) }
}

// Reads plain decimals only. A leading zero may mean octal.
fn number(word: Str, sign: Int) -> Value? {
  digits = word.cut('.').0
  if digits.size > 1 and digits[0] == '0' { return none }
  if not word.bytes.all(byte => byte.is_digit() or byte == '.') { return none }
  size = try word.to_float()
  if size == size.floor() and size.to_int(0, max_whole) is some(whole) {
    :whole(sign * whole)
  } else {
    :other(true)
  }
}
