// Splits an expression into its tokens, by the same reading that found its end.
part of expressions

// A token is as it's written. A string is one token, and so is a word with dots, such as `a.b`.
pub type Term = token(Text) | group(bracket: Text, List<Term>)

// Where one of these begins another, the longer comes first.
const long_operators: List<Text> = [
  "===", "!==", "==", "!=", ">>>", ">>", "<=", ">=", "&&", "||", "??",
]

// Leaves out comments. Returns none if it isn't sure how JavaScript would split the code.
pub fn terms(code: Str) -> List<Term>? {
  var input = scan.new(code), reading = Reading { guess: :division }, next = Next.value
  var found = List<Term>(), outer = List<(Text, List<Term>)>()
  while input.skip_to_token() is not none {
    start = input.offset()
    next = skip_term(edit input, edit reading, next) catch _ { return none }
    token = input.text_since(start)
    if reading.has_guessed or hides_a_break(token) or outer.size > max_nesting { return none }
    match token {
      "(" | "[" | "\{" => outer.push((token, replace(edit found, [])))
      ")" | "]" | "}" => {
        (bracket, before) = try outer.pop()
        if "{bracket}{token}" is not ("()" | "[]" | "\{}") { return none }
        inside = replace(edit found, before)
        found.push(:group(bracket, inside))
      }
      _ if token.starts_with("//") or token.starts_with("/*") => {}
      else => found.push(:token(token))
    }
  }

  if outer.is_empty() { found } else { none }
}

// Makes all white space plain first, since the unusual kinds would leave the terms in doubt.
pub fn respaced_terms(code: Str) -> List<Term>? {
  var plain = ""
  for character in code.chars {
    plain.push_char(match character {
      '\n' | '\r' | '\u{2028}' | '\u{2029}' => '\n'
      _ if character.is_space() or character == '\u{feff}' => ' '
      else => character
    })
  }

  terms(plain)
}

fn skip_term(edit input: scan.Scanner, edit reading: Reading, next: Next) -> Next {
  if input.eat("}") { return :either }
  if input.eat("\{") or long_operators.any(operator => input.eat(operator)) { return :value }
  skip_token(edit input, edit reading, next)
}

// Whether JavaScript may end this word or comment early, at white space that we don't look for.
fn hides_a_break(token: Str) -> Bool {
  if token.get(0) is some('"' | '\'' | '`') { return false }
  token.chars.any(each => Int(each) > 127 and each.is_space())
    or (token.starts_with("//") and token.trim().has('\r'))
}

// Whether a word, at any depth, begins with this name. So `a.b` and `...a` have `a`, but not `b`.
pub fn Term.has_name(self, name: Str) -> Bool {
  match self {
    :token(token) => token.trim_prefix("...").cut('.').0 == name
    :group(_, inside) => inside.any(term => term.has_name(name))
  }
}

// Reads a name such as `story?.tags`, and returns it with plain dots and no white space.
pub fn dotted_name(terms: [Term]) -> Text? {
  var tokens = List<Str>()
  for term in terms {
    :token(token) = term else return none
    tokens.push(token)
  }

  name = tokens.join(" ").replace(" ? .", ".").replace(" .", ".").replace(". ", ".")
  if name.split('.').all(word => is_name(word)) { name } else { none }
}

fn is_name(word: Str) -> Bool {
  word.get(0) is some(first) and not first.is_digit() and word.chars.all(is_in_name)
}
