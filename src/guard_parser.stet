// Reads the length checks that guard a list, and the loops that they may guard. A list's name has
// plain dots and no white space.
import ./condition_parser { is_loose, is_token }
import ./expressions { Term, is_in_name }

// The lists that can't be empty, for each outcome of a condition.
pub data Guards { if_true: List<Text> = [], if_false: List<Text> = [] }

// `list` is none if the loop is over anything but a name. `bound` is the names that it declares.
pub data Loop { list: Text?, bound: List<Text> }

// A loop with no `as`. Other languages bind a name by `of` or `in`, which is its `foreign_word`.
pub data BareLoop { indexes: List<Text>, foreign_word: Text? }

const joining_signs = ascii_set(".,|&?:")

pub fn parse_condition(code: Str) -> Guards {
  // Most conditions needn't be split into terms at all.
  if not code.contains("length") { return Guards {} }
  terms = terms_of(code) else return Guards {}
  if tested_for_none(terms) is some(list) { return Guards { if_false: [list] } }
  Guards { if_true: tested_for_some(terms) }
}

pub fn parse_loop(code: Str) -> Loop {
  terms = terms_of(code) else return Loop { list: none, bound: words_in(code) }
  loop_of(terms)
}

// Returns none if the loop has an `as`.
pub fn parse_bare_loop(code: Str) -> BareLoop? {
  // If the terms are in doubt, every word counts, apart from one that has a dot.
  terms = terms_of(code) else words_in(code.replace(".", "_")).map(word => Term.token(word))
  if find_as(terms) is not none { return none }
  BareLoop { indexes: loop_of(terms).bound, foreign_word: foreign_word_in(terms) }
}

fn loop_of(terms: [Term]) -> Loop {
  at = find_as(terms) else terms.find(:token(","))
  some(end) = at else return Loop { list: looped_list(terms), bound: [] }
  Loop { list: looped_list(terms[..end]), bound: bound_by(terms[end + 1..]) }
}

// Only an `as` that follows a value is the keyword. A list or an index may itself be named `as`.
fn find_as(terms: [Term]) -> Int? {
  for at in 1..terms.size {
    if is_token(terms[at], "as") and follows_value(terms, at) { return at }
  }

  none
}

fn follows_value(terms: [Term], at: Int) -> Bool {
  match terms[at - 1] {
    :token("const" | "let" | "var") => follows(terms, at - 1, ".")
    :token("of" | "in") => at == 1 or follows(terms, at - 1, joining_signs)
    else => not follows(terms, at, joining_signs)
  }
}

fn foreign_word_in(terms: [Term]) -> Text? {
  for at, term in terms {
    match term {
      :group(_, inside) => if foreign_word_in(inside) is some(word) { return word }
      :token(token) => {
        word = token.cut('.').0
        if word is "of" | "in" and not follows(terms, at, ".") { return word }
      }
    }
  }

  none
}

fn follows(terms: [Term], at: Int, signs: AsciiSet) -> Bool {
  terms.get(at - 1) is some(:token(before)) and signs.has(before[before.size - 1])
}

// Makes all white space plain first, since the unusual kinds would leave the terms in doubt.
fn terms_of(code: Str) -> List<Term>? {
  var plain = ""
  for character in code.chars {
    plain.push_char(match character {
      '\n' | '\r' | '\u{2028}' | '\u{2029}' => '\n'
      _ if character.is_space() or character == '\u{feff}' => ' '
      else => character
    })
  }

  expressions.terms(plain)
}

// Finds each `tags.length` and `tags.length > 0` in a chain of `&&`.
fn tested_for_some(terms: [Term]) -> List<Text> {
  var lists = List<Text>()
  if terms.any(term => is_loose(term) or is_token(term, "||")) { return lists }
  for part in terms.split_where(term => is_token(term, "&&")) {
    if part is [:group("(", inside)] {
      lists += tested_for_some(inside)
    } else if measured_list(compared_with_zero(part, ">") else part) is some(list) {
      lists.push(list)
    }
  }

  lists
}

// Reads `!tags.length` or `tags.length === 0`.
fn tested_for_none(terms: [Term]) -> Text? {
  match terms {
    [:group("(", inside)] => tested_for_none(inside)
    [:token("!"), ..] => measured_list(terms[1..])
    // If there's no list, `tags?.length` is undefined, which isn't 0.
    _ if terms.any(term => is_token(term, "?")) => none
    else => measured_list(try compared_with_zero(terms, "==="))
  }
}

// Returns the left side.
fn compared_with_zero(terms: [Term], sign: Str) -> [Term]? {
  [:token(found), :token("0")] = terms.last_items(2) else return none
  if found == sign { terms[..terms.size - 2] } else { none }
}

fn measured_list(terms: [Term]) -> Text? { (try dotted_name(terms)).strip_suffix(".length") }

fn looped_list(terms: [Term]) -> Text? {
  if terms is [:group("(", inside)] { looped_list(inside) } else { dotted_name(terms) }
}

// Reads patterns that have commas between them.
fn bound_by(terms: [Term], is_object: Bool = false) -> List<Text> {
  var names = List<Text>()
  for entry in terms.split_where(term => is_token(term, ",")) {
    end = entry.find(:token("=")) else entry.size
    start = if is_object and entry[..end].find(:token(":")) is some(colon) { colon + 1 } else { 0 }
    for at, term in entry[start..end] {
      match term {
        :token(token) => names += words_in(token)
        :group("(", _) if at > 0 => {}  // the loop's key
        :group(bracket, inside) => names += bound_by(inside, is_object: bracket == "\{")
      }
    }
  }

  names
}

fn words_in(code: Str) -> List<Text> {
  var spaced = ""
  for character in code.chars {
    spaced.push_char(if is_in_name(character) { character } else { ' ' })
  }

  spaced.words().map(word => "{word}")
}

fn dotted_name(terms: [Term]) -> Text? {
  var tokens = List<Str>()
  for term in terms {
    :token(token) = term else return none
    tokens.push(token)
  }

  name = tokens.join(" ").replace(" ? .", ".").replace(" .", ".").replace(". ", ".")
  if name.split('.').all(word => is_name(word)) { name } else { none }
}

fn is_name(word: Str) -> Bool {
  word.get(0) is some(first) and not first.is_digit() and word.chars.all(is_in_name)
}
