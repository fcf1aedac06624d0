// Reads a rules file. README.md describes the format.
import scan
import ./pattern { Pattern, Tag, optional, text_tag }
import ./rules { Order, Rule, Rules }
import ./source { InputError, Location, max_nesting }

const name_chars =
  ascii_set_where(c => c is 'a'..='z' | 'A'..='Z' | '0'..='9' | '-' | '_' | '.' | '#' | '@')

const keywords: List<Text> = ["empty", "transparent", "anything"]

type Parser {
  file: Str,
  input: scan.Scanner,
  lines: scan.LineIndex,
  elements: Map<Tag, Rule> = Map(),
  groups: Map<Text, Set<Tag>> = Map(),
  // The offset at which each element is first mentioned. Its own rule may come later.
  mentions: Map<Tag, Size> = Map(),
}

pub fn parse(file: Str, text: Str) -> Rules {
  input = scan.new(text, scan.Comments { line: "//" })
  var parser = Parser { file, input, lines: scan.LineIndex.new(text) }
  parser.statements() catch scan.ParseError(error) { fail InputError.of(file, error) }
  Rules(take parser.elements, take parser.groups)
}

fn Parser.statements(edit self) {
  while @input.skip_to_token() is some(first) {
    if first == '@' { @group() } else { @rule() }
    @input.expect_token(";")
  }

  for tag, offset in @mentions {
    if not @elements.has(tag) { fail @input.error_at(offset, "<{tag}> has no rule") }
  }
}

fn Parser.next_offset(edit self) -> Size {
  _ = @input.skip_to_token()
  @input.offset()
}

fn Parser.is_at_name(edit self) -> Bool {
  @input.skip_to_token() is some(byte) and name_chars.has(byte)
}

fn is_element_name(name: Str) -> Bool {
  name.get(0) is some('a'..='z')
    and not name.has('#')
    and not name.has('@')
    and not keywords.has(name)
}

fn Parser.group(edit self) {
  start = @next_offset()
  name: Text = @input.eat_word(name_chars)
  if @groups.has(name) { fail @input.error_at(start, "{name} is defined twice") }
  @input.expect_token("=")
  members = @tag_set()
  @groups[name] = members
}

fn Parser.rule(edit self) {
  start = @next_offset()
  var tags = List<Tag>()
  loop {
    offset = @next_offset()
    tag: Tag = @input.eat_word(name_chars)
    if not is_element_name(tag) { fail @input.error_at(offset, "expected an element's name") }
    if @elements.has(tag) { fail @input.error_at(offset, "<{tag}> already has a rule") }
    tags.push(tag)
    if not @is_at_name() { break }
  }

  @input.expect_token(":")
  text_start = @next_offset()
  position = @lines.position(start)
  at = Location { file: @file, line: position.line, column: position.column }
  var rule = Rule { content: :anything, at, text: "" }
  @content(edit rule)
  while @input.eat_token(",") { @descendants(edit rule) }

  lines = @input.text_since(text_start).lines()
  rule.text = lines.flat_map(line => line.cut_text("//").0.words().list()).join(" ")
  for tag in tags { @elements[tag] = rule }
}

fn Parser.content(edit self, edit rule: Rule) {
  start = @next_offset()
  if @input.eat_keyword("anything", name_chars) {
    rule.content = :anything
  } else if @input.eat_keyword("transparent", name_chars) {
    rule.content = :transparent(if @is_at_name() { @tag_set() } else { none })
  } else {
    children = @choice() catch TooDeep(_) {
      fail @input.error_at(start, "this pattern is too large")
    }

    order = Order.of(children)
    if not order.automaton.states.any(state => state.is_final) {
      fail @input.error_at(start, "nothing can match this, since adjacent text counts as one #text")
    }

    rule.content = :ordered(order)
  }
}

fn Parser.descendants(edit self, edit rule: Rule) {
  if @input.eat_keyword("never", name_chars) {
    rule.forbidden_descendants.add_all(@tag_set())
  } else if rule.only_descendants is none and @input.eat_keyword("only", name_chars) {
    rule.only_descendants = @tag_set()
  } else {
    fail @input.error("expected `never`, or one `only`")
  }
}

fn Parser.choice(edit self) -> Pattern {
  max_depth max_nesting

  first = @sequence()
  if @input.eat_token("|") { :either(first, @choice()) } else { first }
}

fn Parser.sequence(edit self) -> Pattern {
  max_depth max_nesting

  first = @counted()
  if @is_at_name() or @input.peek_byte() == '(' { :then(first, @sequence()) } else { first }
}

fn Parser.counted(edit self) -> Pattern {
  item = @item()
  if @input.eat_token("?") { return optional(item) }
  if @input.eat_token("+") { return :repeated(item) }
  if @input.eat_token("*") { return optional(:repeated(item)) }
  item
}

fn Parser.item(edit self) -> Pattern {
  if @input.eat_keyword("empty", name_chars) { return :empty }
  if not @input.eat_token("(") { return :one_of(@named_tags()) }
  inner = @choice()
  @input.expect_token(")")
  inner
}

fn Parser.tag_set(edit self) -> Set<Tag> {
  var tags = Set.of(@named_tags())
  while @is_at_name() { tags.extend(@named_tags()) }
  tags
}

// Reads an element, a group or #text, and returns the tags that it stands for.
fn Parser.named_tags(edit self) -> List<Tag> {
  start = @next_offset()
  name: Text = @input.eat_word(name_chars)
  if name == text_tag { return [name] }
  if name.starts_with("@") {
    group = @groups.get(name) else fail @input.error_at(start, "{name} isn't defined above")
    return group.keys()
  }

  if not is_element_name(name) {
    fail @input.error_at(start, "expected an element, a @group or #text")
  }

  if not @mentions.has(name) { @mentions[name] = start }
  [name]
}
