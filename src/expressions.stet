// Finds the } that ends an expression. That takes some of JavaScript's syntax, since a brace or a
// quote means nothing in a string, a regular expression or a comment. An end that was found too
// late would hide the markup before it, so whatever doesn't fit that syntax is refused.
import scan
import ./source { max_nesting }

const letters = ascii_set_where(c => c is 'a'..='z')
const spaces = ascii_set(" \t\r\n")

// A value follows these words, where an operator follows any other.
const keywords: List<Text> = ["if", "else", "case", "return"]

// Consumes {…}, and returns what's inside.
pub fn braced(edit input: scan.Scanner) -> Text {
  start = input.offset()
  skip_braces(edit input) catch TooDeep(_) {
    fail input.error_at(start, "this is nested too deeply")
  }

  input.text[start + 1..input.offset() - 1].trim()
}

fn skip_braces(edit input: scan.Scanner) {
  max_depth max_nesting

  start = input.offset()
  input.expect_token("\{")
  input.skip_while(spaces)
  if is_closing_directive(input.rest) { _ = input.eat("/") }
  var wants_value = true
  while not input.eat_token("}") {
    if input.is_at_end() { fail input.error_at(start, "this \{ is never closed") }
    wants_value = skip_token(edit input, wants_value)
  }
}

fn is_closing_directive(inside: Str) -> Bool {
  name = inside.strip_prefix("/") else return false
  size = name.skip(0, letters)
  size > 0 and name[size..].trim_start().starts_with("}")
}

// Returns whether a value comes next. That tells a regular expression from a division, and a tag
// from a comparison.
fn skip_token(edit input: scan.Scanner, wants_value: Bool) -> Bool {
  if skip_comment(edit input) { return wants_value }

  // These may come before a value or after one.
  if input.eat("++") or input.eat("--") or input.eat("!") { return wants_value }
  if input.eat("<<") { return true }
  if is_markup(input.rest, wants_value) { fail input.error("markup inside \{…} can't be checked") }
  match input.peek() else panic("the caller has found a token") {
    '/' if wants_value => skip_literal(edit input, "regular expression")
    '"' | '\'' => skip_literal(edit input, "string")
    '`' => skip_template(edit input)
    '{' => skip_braces(edit input)
    first if is_in_word(first) => return skip_word(edit input)
    else => return input.next() is not some(')' | ']')
  }

  false
}

fn is_markup(rest: Str, wants_value: Bool) -> Bool {
  if wants_value { rest.starts_with("<") } else { rest.starts_with("</") or rest.starts_with("/>") }
}

fn skip_comment(edit input: scan.Scanner) -> Bool {
  if input.eat("//") {
    _ = input.eat_until('\n')
    return true
  }

  if not input.eat("/*") { return false }
  _ = input.eat_until_text("*/")
  _ = input.eat("*/")
  true
}

fn is_in_word(character: Char) -> Bool {
  character is 'a'..='z' | 'A'..='Z' | '0'..='9' | '_' | '$' | '.' or Int(character) > 127
}

pub fn is_in_name(character: Char) -> Bool {
  is_in_word(character) and character != '.' and not character.is_space()
}

// Returns whether it's a keyword.
fn skip_word(edit input: scan.Scanner) -> Bool {
  if keywords.has(input.eat_chars_while(is_in_word)) { return true }
  if input.peek() is some('"' | '\'') {
    fail input.error("a string can't begin in the middle of a word")
  }

  false
}

// Skips a string or a regular expression, which has to end on its own line.
fn skip_literal(edit input: scan.Scanner, kind: Str) {
  start = input.offset()
  delimiter = input.next()
  var is_in_class = false
  while input.next() is some(character) and character != '\n' {
    match character {
      '\\' => if not input.eat("\r\n") { _ = input.next() }
      '[' | ']' if delimiter == '/' => is_in_class = character == '['
      else => if delimiter == character and not is_in_class { return }
    }
  }

  fail input.error_at(start, "this {kind} doesn't end on its line")
}

fn skip_template(edit input: scan.Scanner) {
  start = input.offset()
  input.expect_token("`")
  while input.next() is some(character) {
    match character {
      '`' => return
      '\\' => _ = input.next()
      '$' if input.peek() == '{' => skip_braces(edit input)
      else => {}
    }
  }

  fail input.error_at(start, "this string never ends")
}
