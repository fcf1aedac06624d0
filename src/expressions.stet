// Finds the } that ends an expression. That takes some of JavaScript's syntax, since a brace or a
// quote means nothing in a string, a regular expression or a comment. An end that was found too
// late would hide the markup before it, so whatever doesn't fit that syntax is refused.
import scan
import ./source { max_nesting }

const letters = ascii_set_where(c => c is 'a'..='z')
const spaces = ascii_set(" \t\r\n")

// A value follows these words, where an operator follows any other.
const keywords: List<Text> = ["if", "else", "case", "return"]

// What has been read so far of one whole expression.
type Seen { has_division: Bool = false }

// Consumes {…}, and returns what's inside.
pub fn braced(edit input: scan.Scanner) -> Text {
  start = input.offset()
  var seen = Seen {}
  skip_braces(edit input, edit seen) catch TooDeep(_) {
    fail input.error_at(start, "this is nested too deeply")
  }

  input.text[start + 1..input.offset() - 1].trim()
}

fn skip_braces(edit input: scan.Scanner, edit seen: Seen) {
  max_depth max_nesting

  start = input.offset()
  input.expect_token("\{")
  input.skip_while(spaces)
  if is_closing_directive(input.rest) { _ = input.eat("/") }
  var wants_value = true
  while not input.eat_token("}") {
    if input.is_at_end() { fail input.error_at(start, "this \{ is never closed") }
    wants_value = skip_token(edit input, edit seen, wants_value)
  }
}

fn is_closing_directive(inside: Str) -> Bool {
  name = inside.strip_prefix("/") else return false
  size = name.skip(0, letters)
  size > 0 and name[size..].trim_start().starts_with("}")
}

// Returns whether a value comes next. That tells a regular expression from a division, and a tag
// from a comparison.
fn skip_token(edit input: scan.Scanner, edit seen: Seen, wants_value: Bool) -> Bool {
  if skip_comment(edit input) { return wants_value }

  // These may come before a value or after one.
  if input.eat("++") or input.eat("--") or input.eat("!") { return wants_value }
  if input.eat("<<") { return true }
  if is_markup(input.rest, wants_value) { fail input.error("markup inside \{…} can't be checked") }
  match input.peek() else panic("the caller has found a token") {
    '/' if wants_value => skip_literal(edit input, "regular expression")
    '/' => {
      seen.has_division = true
      return input.eat("/")
    }
    '"' | '\'' => skip_string(edit input, seen)
    '`' => skip_template(edit input, edit seen)
    '{' => skip_braces(edit input, edit seen)
    first if is_in_word(first) => return skip_word(edit input)
    else => return input.next() is not some(')' | ']')
  }

  false
}

fn is_markup(rest: Str, wants_value: Bool) -> Bool {
  if wants_value { rest.starts_with("<") } else { rest.starts_with("</") or rest.starts_with("/>") }
}

fn skip_comment(edit input: scan.Scanner) -> Bool {
  if input.eat("//") {
    _ = input.eat_until('\n')
    return true
  }

  if not input.eat("/*") { return false }
  _ = input.eat_until_text("*/")
  _ = input.eat("*/")
  true
}

fn is_in_word(character: Char) -> Bool {
  character is 'a'..='z' | 'A'..='Z' | '0'..='9' | '_' | '$' | '.' or Int(character) > 127
}

pub fn is_in_name(character: Char) -> Bool {
  is_in_word(character) and character != '.' and not character.is_space()
}

// Returns whether it's a keyword.
fn skip_word(edit input: scan.Scanner) -> Bool {
  if keywords.has(input.eat_chars_while(is_in_word)) { return true }
  if input.peek() is some('"' | '\'') {
    fail input.error("a string can't begin in the middle of a word")
  }

  false
}

// Skips a string or a regular expression, which has to end on its own line.
fn skip_literal(edit input: scan.Scanner, kind: Str) {
  start = input.offset()
  delimiter = input.next()
  var is_in_class = false
  while input.next() is some(character) and character != '\n' {
    match character {
      '\\' => if not input.eat("\r\n") { _ = input.next() }
      '[' | ']' if delimiter == '/' => is_in_class = character == '['
      else => if delimiter == character and not is_in_class { return }
    }
  }

  fail input.error_at(start, "this {kind} doesn't end on its line")
}

fn skip_string(edit input: scan.Scanner, seen: Seen) {
  start = input.offset()
  skip_literal(edit input, "string")
  if seen.has_division and input.text_since(start).has('}') { fail brace_in_string(input, start) }
}

// If a division really began a regular expression, a quote in that may have begun this string. Then
// its } may be the expression's real end.
fn brace_in_string(input: scan.Scanner, start: Size) -> scan.ParseError {
  input.error_at(start, "after a division, a string that holds } can't be checked")
}

fn skip_template(edit input: scan.Scanner, edit seen: Seen) {
  start = input.offset()
  input.expect_token("`")
  while input.next() is some(character) {
    match character {
      '`' => return
      '\\' if input.peek() != '}' => _ = input.next()
      '}' if seen.has_division => fail brace_in_string(input, start)
      '$' if input.peek() == '{' => skip_braces(edit input, edit seen)
      else => {}
    }
  }

  fail input.error_at(start, "this string never ends")
}
