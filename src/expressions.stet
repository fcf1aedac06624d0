// Finds the } that ends an expression. That takes some of JavaScript's syntax, since a brace or a
// quote means nothing in a string, a regular expression or a comment. An end that was found too
// late would hide the markup before it, so whatever doesn't fit that syntax is refused.
part terms

import scan
import ./markup { void_elements }
import ./source { max_nesting }

const letters = ascii_set_where(c => c is 'a'..='z')
const spaces = ascii_set(" \t\r\n")

// A value follows these words, where an operator follows any other.
const keywords: List<Text> = ["if", "else", "case", "return"]

// In JavaScript, a value may follow these too.
const doubtful_words: List<Text> = [
  "await", "break", "continue", "debugger", "delete", "do", "extends", "in", "instanceof", "new",
  "throw", "typeof", "void", "yield",
]

// A statement follows the parentheses after these.
const statement_words: List<Text> = ["for", "if", "while", "with"]

const markup_refusal = "markup inside \{…} can't be checked"

// What comes next. That tells a regular expression from a division, and a tag from a comparison.
type Next = value | operator | either

// One pass over a whole expression.
type Reading {
  // What a / is taken for, where it may be either.
  guess: Slash,
  has_guessed: Bool = false,
  has_division: Bool = false,
  // What will follow each pair of parentheses that's open, and the next pair to open.
  after_open_pairs: List<Next> = [],
  after_next_pair: Next = :operator,
  // The brackets inside the innermost braces that have no partner so far.
  unpaired: List<Char> = [],
  flaw: Flaw? = none,
}

// A sign that the braces are stray. It doesn't end the reading, since it may be in a regular
// expression that was taken for a division.
data Flaw { offset: Size, message: Text }

type Slash = division | regular_expression

// Consumes {…}, and returns what's inside.
pub fn braced(edit input: scan.Scanner) -> Text {
  start = input.offset()
  var reading = Reading { guess: :division }
  skip_braces(edit input, edit reading) catch TooDeep(_) {
    fail input.error_at(start, "this is nested too deeply")
  }

  if reading.has_guessed and by_other_guess(input.text[start..]) is some((size, other)) {
    if start + size != input.offset() {
      message = "a / leaves this expression's end in doubt, so it can't be checked"
      fail input.error_at(start, message)
    }

    if other.flaw is none { reading.flaw = none }
  }

  if reading.flaw is some(flaw) { fail input.error_at(flaw.offset, flaw.message) }
  input.text[start + 1..input.offset() - 1].trim()
}

// Returns the size of the expression that begins the text, if it has one when it's read that way.
fn by_other_guess(text: Str) -> (Size, Reading)? {
  var input = scan.new(text), reading = Reading { guess: :regular_expression }
  skip_braces(edit input, edit reading) catch _ { return none }
  (input.offset(), reading)
}

fn skip_braces(edit input: scan.Scanner, edit reading: Reading) {
  max_depth max_nesting

  start = input.offset()
  input.expect_token("\{")
  skip_directive(edit input)
  outer = replace(edit reading.unpaired, [])
  var next = Next.value
  while not input.eat_token("}") {
    if input.is_at_end() { fail input.error_at(start, "this \{ is never closed") }
    next = skip_token(edit input, edit reading, next)
    if is_in_void_tag(input) { reading.note_flaw(input.offset() - 1, markup_refusal) }
  }

  if not replace(edit reading.unpaired, outer).is_empty() {
    reading.note_flaw(start, "a \{…} whose brackets don't pair up can't be checked")
  }
}

fn Reading.note_flaw(edit self, offset: Size, message: Str) {
  if @flaw is none { @flaw = Flaw { offset, message } }
}

// Skips what would be mistaken for a regular expression or an `if` statement.
fn skip_directive(edit input: scan.Scanner) {
  input.skip_while(spaces)
  if is_closing_directive(input.rest) { _ = input.eat("/") }
  if input.eat("#") or input.eat(":else") { _ = input.eat_token("if") }
}

fn is_closing_directive(inside: Str) -> Bool {
  name = inside.strip_prefix("/") else return false
  size = name.skip(0, letters)
  size > 0 and name[size..].trim_start().starts_with("}")
}

fn skip_token(edit input: scan.Scanner, edit reading: Reading, next: Next) -> Next {
  if skip_comment(edit input) { return next }

  // Where semicolons are left out, a ! after white space may begin a statement.
  if next is :operator and follows(input, spaces) and input.eat("!") { return :either }

  // These may come before a value or after one.
  if input.eat("++") or input.eat("--") or input.eat("!") { return next }
  if input.eat("<<") { return :value }
  if is_markup(input.rest, next) { fail input.error(markup_refusal) }
  match input.peek() else panic("the caller has found a token") {
    '/' if reading.slash(next) is :regular_expression =>
      skip_literal(edit input, "regular expression")
    '"' | '\'' => skip_string(edit input, reading)
    '`' => skip_template(edit input, edit reading)
    '{' => {
      skip_braces(edit input, edit reading)
      return :either
    }
    first if is_in_word(first) => return skip_word(edit input, edit reading)
    else => return skip_punctuation(edit input, edit reading)
  }

  :operator
}

fn Reading.slash(edit self, next: Next) -> Slash {
  if next is :either { @has_guessed = true }
  match next {
    :value => :regular_expression
    :operator => :division
    :either => @guess
  }
}

fn skip_punctuation(edit input: scan.Scanner, edit reading: Reading) -> Next {
  sign = input.next() else panic("the caller has found a token")
  reading.pair_up(sign)
  match sign {
    '/' => reading.has_division = true
    '(' => reading.after_open_pairs.push(replace(edit reading.after_next_pair, :operator))
    ')' => return reading.after_open_pairs.pop() else :operator
    ']' => return :operator
    else => {}
  }

  :value
}

fn Reading.pair_up(edit self, sign: Char) {
  match (@unpaired.last(), sign) {
    (some('('), ')') | (some('['), ']') => _ = @unpaired.pop()
    (_, '(' | ')' | '[' | ']') => @unpaired.push(sign)
    else => {}
  }
}

fn follows(input: scan.Scanner, bytes: AsciiSet) -> Bool {
  input.text.get(input.offset() - 1) is some(byte) and bytes.has(byte)
}

fn is_markup(rest: Str, next: Next) -> Bool {
  if next is :value { return rest.starts_with("<") }
  rest.starts_with("</") or rest.starts_with("/>")
}

// After a value, any other element gives itself away by its `</` or `/>`.
fn is_in_void_tag(input: scan.Scanner) -> Bool {
  if not follows(input, "<") { return false }
  var ahead = scan.new(input.rest)
  void_elements.has(ahead.eat_while(letters))
    and ahead.peek() is some(after)
    and (after is '/' | '>' or after.is_space())
}

fn skip_comment(edit input: scan.Scanner) -> Bool {
  if input.eat("//") {
    _ = input.eat_until('\n')
    return true
  }

  if not input.eat("/*") { return false }
  _ = input.eat_until_text("*/")
  _ = input.eat("*/")
  true
}

fn is_in_word(character: Char) -> Bool {
  character is 'a'..='z' | 'A'..='Z' | '0'..='9' | '_' | '$' | '.' or Int(character) > 127
}

pub fn is_in_name(character: Char) -> Bool {
  is_in_word(character) and character != '.' and not character.is_space()
}

fn skip_word(edit input: scan.Scanner, edit reading: Reading) -> Next {
  follows_sign = follows(input, "#")
  word: Text = input.eat_chars_while(is_in_word)
  if statement_words.has(word) { reading.after_next_pair = :either }
  if keywords.has(word) { return :value }
  if input.peek() is some('"' | '\'') {
    fail input.error("a string can't begin in the middle of a word")
  }

  is_doubtful = match word {
    "..." => true
    "each" => follows_sign
    "of" => reading.after_open_pairs.last() is some(:either)
    else => doubtful_words.has(word.trim_prefix("..."))
  }

  if is_doubtful { :either } else { :operator }
}

// Skips a string or a regular expression, which has to end on its own line.
fn skip_literal(edit input: scan.Scanner, kind: Str) {
  start = input.offset()
  delimiter = input.next()
  var is_in_class = false
  while input.next() is some(character) and character != '\n' {
    match character {
      '\\' => if not input.eat("\r\n") { _ = input.next() }
      '[' | ']' if delimiter == '/' => is_in_class = character == '['
      else => if delimiter == character and not is_in_class { return }
    }
  }

  fail input.error_at(start, "this {kind} doesn't end on its line")
}

fn skip_string(edit input: scan.Scanner, reading: Reading) {
  start = input.offset()
  skip_literal(edit input, "string")
  if reading.has_division and input.text_since(start).has('}') {
    fail brace_in_string(input, start)
  }
}

// If a division really began a regular expression, a quote in that may have begun this string. Then
// its } may be the expression's real end.
fn brace_in_string(input: scan.Scanner, start: Size) -> scan.ParseError {
  input.error_at(start, "after a division, a string that holds } can't be checked")
}

fn skip_template(edit input: scan.Scanner, edit reading: Reading) {
  start = input.offset()
  input.expect_token("`")
  while input.next() is some(character) {
    match character {
      '`' => return
      '\\' if input.peek() != '}' => _ = input.next()
      '}' if reading.has_division => fail brace_in_string(input, start)
      '$' if input.peek() == '{' => skip_braces(edit input, edit reading)
      else => {}
    }
  }

  fail input.error_at(start, "this string never ends")
}
