// Splits markup into tags, text and directives such as {#if …}. Comments and blank text are
// dropped.
import scan
import ./expressions { braced, is_in_name }
import ./raw_text { RawText }
import ./source { InputError, Location }

pub data OpenTag { name: Text, attributes: List<Attribute>, is_self_closing: Bool }

pub type Attribute =
  | bare(name: Text)
  | quoted(name: Text, value: Text)
  | unquoted(name: Text, value: Text)
  | braced(code: Text)  // such as {...rest}

pub fn Attribute.is_comment(self) -> Bool {
  self is :braced(code) and code.starts_with("/") and expressions.terms(code) is some([])
}

// Returns the value that's last written for this name, which is empty if the attribute is bare.
pub fn OpenTag.attribute(self, wanted: Str) -> Text? {
  for attribute in reverse @attributes {
    match attribute {
      :bare(name) if name == wanted => return ""
      :quoted(name, value) | :unquoted(name, value) if name == wanted => return value
      else => {}
    }
  }

  none
}

pub type Token =
  | open(OpenTag)
  | close(name: Text)
  | text
  // The keyword includes its sign, as "#if" does. The argument keeps its lines, since one may end a
  // comment.
  | directive(keyword: Text, argument: Text)
  | end

// A directive begins with one of these, in our template language or in another.
const directive_signs = ascii_set("%#/:@>^")
const directive_words: List<Text> = ["if", "else", "elif", "elseif", "for"]

const our_keywords: List<Text> = ["#if", "#each", "#each+", ":else", "/if", "/each"]
const keyword_chars = ascii_set_where(c => c is 'a'..='z' | '#' | ':' | '/' | '@' | '+')
const spaces = ascii_set(" \t\r\n")
const tag_name_ends = ascii_set(" \t\r\n/>")
const text_ends = ascii_set("<\{")
const attribute_name_ends = ascii_set(" \t\r\n=/<>\{\"'")

// Returns a file's tokens, of which the last is :end.
pub fn tokenize(file: Str, text: Str) -> List<(Location, Token)> {
  var input = scan.new(text), at = Location { file, line: 1, column: 1 }
  var tokens = List<(Location, Token)>(), raw = RawText()
  while not input.is_at_end() {
    start = input.offset()
    found = next_token(edit input) catch error { fail InputError.of(file, error) }
    written = input.text_since(start)
    if raw.refusal(written) is some(message) { fail InputError { at, message } }
    if found is some(token) {
      raw.follow(token)
      tokens.push((at, token))
    }

    for character in written.chars {
      if character == '\n' {
        at.line += 1
        at.column = 1
      } else {
        at.column += 1
      }
    }
  }

  tokens.push((at, :end))
  tokens
}

fn next_token(edit input: scan.Scanner) -> Token? {
  if not input.eat_while(spaces).is_empty() { return none }
  if input.rest.starts_with("<!") {
    if input.rest.starts_with("<!--") {
      skip_comment(edit input)
    } else {
      skip_past(edit input, ">")
    }

    return none
  }

  if input.eat("</") {
    name = tag_name(edit input)
    input.expect_token(">")
    return :close(name)
  }

  if input.eat("<") { return :open(open_tag(edit input)) }
  if input.peek_byte() == '{' { return braced_token(edit input) }
  _ = input.eat_until_one_of(text_ends)
  :text
}

fn skip_past(edit input: scan.Scanner, end: Str) {
  start = input.offset()
  _ = input.eat_until_text(end)
  if not input.eat(end) { fail input.error_at(start, "expected {end} after this") }
}

fn skip_comment(edit input: scan.Scanner) {
  start = input.offset()
  while not (input.eat("-->") or input.eat("--!>")) {
    if input.next() is none { fail input.error_at(start, "expected --> after this") }
  }
}

// Skips the content of a <script> or a <style>, and its closing tag.
fn skip_code(edit input: scan.Scanner, name: Str) {
  start = input.offset()
  loop {
    _ = input.eat_until_text("</")
    if not input.eat("</") { fail input.error_at(start, "expected </{name}> after this") }
    if starts_with_tag_name(input.rest, name) { return skip_past(edit input, ">") }
  }
}

pub fn starts_with_tag_name(text: Str, name: Str) -> Bool {
  text.first_bytes(name.size).equals_no_case_ascii(name)
    and text.get(name.size) is some(byte)
    and tag_name_ends.has(byte)
}

fn tag_name(edit input: scan.Scanner) -> Text {
  name: Text = input.eat_until_one_of(tag_name_ends)
  if name.is_empty() { fail input.error("expected a tag's name") }
  name
}

fn open_tag(edit input: scan.Scanner) -> OpenTag {
  name = tag_name(edit input)
  var attributes = List<Attribute>()
  while not input.eat_token(">") {
    if input.eat("/>") { return OpenTag { name, attributes, is_self_closing: true } }
    if input.peek_byte() == '{' {
      attributes.push(:braced(braced(edit input)))
      continue
    }

    attribute: Text = input.eat_until_one_of(attribute_name_ends)
    if attribute.is_empty() { fail input.error("expected an attribute or >") }
    attributes.push(
      if input.eat_token("=") { with_value(edit input, attribute) } else { :bare(attribute) }
    )
  }

  // These hold code and not markup, so they count as having no children.
  holds_code = name is "script" | "style"
  if holds_code { skip_code(edit input, name) }
  OpenTag { name, attributes, is_self_closing: holds_code }
}

fn with_value(edit input: scan.Scanner, name: Text) -> Attribute {
  quote = if input.eat_token("\"") { "\"" } else if input.eat("'") { "'" } else { "" }
  start = input.offset()
  while not is_at_value_end(input.rest, quote) {
    if input.peek_byte() == '{' {
      _ = braced(edit input)
    } else if input.next() is none {
      fail input.error_at(start, "this attribute's value never ends")
    }
  }

  value: Text = input.text_since(start)
  _ = input.eat(quote)
  if quote.is_empty() { :unquoted(name, value) } else { :quoted(name, value) }
}

fn is_at_value_end(rest: Str, quote: Str) -> Bool {
  if not quote.is_empty() { return rest.starts_with(quote) }
  rest.starts_with("/>") or (rest.get(0) is some(byte) and (byte == '>' or spaces.has(byte)))
}

fn braced_token(edit input: scan.Scanner) -> Token {
  // This comes first, since the rest of a foreign directive needn't be JavaScript.
  found = directive_keyword(input)
  inside = braced(edit input)
  keyword = found else return :text
  :directive(keyword, inside[keyword.size..].trim())
}

// Returns none if the {…} that comes next is an expression. It fails for any directive but ours.
fn directive_keyword(input: scan.Scanner) -> Text? {
  var ahead = scan.new(input.rest)
  braces = ahead.eat_chars_while(c => c == '{' or c.is_space())
  sign = ahead.eat_while(directive_signs)
  word = ahead.eat_chars_while(is_in_name)
  if sign.is_empty() and not directive_words.has(word) { return none }

  keyword = "{sign}{word}{ahead.eat_while(keyword_chars)}"
  if braces.trim() != "\{" or not our_keywords.has(keyword) {
    depth = braces.count("\{")
    fail input.error("{"\{".repeat(depth)}{keyword}{"}".repeat(depth)} can't be checked")
  }

  if sign == "/" and not ahead.eat_token("}") { fail input.error("expected } after \{{keyword}") }
  keyword
}
