// Reads files of components. README.md describes the format.
import ./argument_parser
import ./condition_parser
import ./guard_parser
import ./guards { Fact }
import ./loop_parser { Loop }
import ./markup {
  BlockId, Branch, Component, Kind, Markup, Node, default_slot, show_unfilled_slot, void_elements,
}
import ./pattern { text_tag }
import ./prop_parser
import ./props { Prop, max_combinations }
import ./source { InputError, Location, max_nesting }
import ./tokens { OpenTag, Token, tokenize }

type Parser {
  tokens: List<(Location, Token)>,
  position: Int = 0,
  parsed: Markup,
  props: List<Prop> = [],           // of the component that's being read
  slots: Set<Text> = Set(),         // likewise
  open_fallbacks: List<Text> = [],  // the slots whose fallbacks are being read
  facts: List<Fact> = [],           // from the conditions and loops that are open
}

// Returns `earlier` with this file's components added.
pub fn parse(file: Str, text: Str, take earlier: Markup = Markup {}) -> Markup {
  var parser = Parser { tokens: tokenize(file, text), parsed: earlier }
  while parser.peek() is not :end {
    parser.definition() catch TooDeep(_) { fail parser.error("this is nested too deeply") }
  }

  parser.parsed
}

fn Parser.peek(self) -> read Token { @tokens[@position].1 }
fn Parser.here(self) -> Location { @tokens[@position].0 }
fn Parser.error(self, message: Str) -> InputError { InputError { at: @here(), message } }

fn Parser.eat(edit self, token: Token) -> Bool {
  if @peek() != token { return false }
  @position += 1
  true
}

// It only reads on, and only adds blocks.
spec fn Parser.continues(self, earlier: Parser) -> Bool {
  identical(@tokens, earlier.tokens)
    and @position >= earlier.position
    and @parsed.blocks.size >= earlier.parsed.blocks.size
    and every at, block in earlier.parsed.blocks { identical(@parsed.blocks[at], block) }
}

spec fn Parser.is_at(self, keyword: Str) -> Bool {
  @tokens.get(@position) is some((_, :directive(found, _))) and found == keyword
}

// Whether this is a choice between running a loop and not. Then it renders nothing, unless an
// {:else} has been read since `start`.
spec fn Parser.may_be_empty(self, kind: Kind, start: Int) -> Bool {
  :choice([runs, is_empty]) = kind else return false
  has_else = any at in start..@position { @tokens.get(at) is some((_, :directive(":else", _))) }
  @parsed.nodes(runs.body) is [only]
    and only.kind is :repeat(_, _)
    and runs.condition is :unknown
    and is_empty.condition is :unknown
    and (@parsed.nodes(is_empty.body).size == 0 or has_else)
}

fn is_component_name(name: Str) -> Bool { name.get(0) is some('A'..='Z') }

fn Parser.definition(edit self) {
  at = @here()
  expected = "expected <component> or <page>"
  :open(tag) = copy @peek() else fail @error(expected)
  if tag.name is not ("component" | "page") { fail @error(expected) }
  name = @name_in(tag, "name") else fail @error("<{tag.name}> needs a name")
  if not is_component_name(name) { fail @error("{name} has to begin with a capital letter") }
  if @parsed.components.get(name) is some(first) {
    fail @error("{name} is already defined at {first.at}")
  }

  is_page = tag.name == "page"
  @position += 1
  if not is_page and not tag.is_self_closing { @declarations(name, at) }
  body = @content(tag, at)
  slots = replace(edit @slots, Set())
  declared = replace(edit @props, [])
  if is_page and not slots.is_empty() { fail InputError { at, message: "a page can't have slots" } }
  @parsed.components[name] = Component { name, is_page, at, props: declared, body, slots }
}

// Reads the <prop> tags that begin the component at `defined_at`.
fn Parser.declarations(edit self, component: Str, defined_at: Location) {
  var combinations = 1
  while copy @peek() is :open(tag) and tag.name == "prop" {
    at = @here()
    name = @name_in(tag, "name") else fail @error("<prop> needs a name")
    if @props.any(each => each.name == name) { fail @error("the prop {name} is declared twice") }
    prop = prop_parser.parse(tag, name, at)
    combinations *= prop.values.size
    if combinations > max_combinations {
      message = "{component} has more than {max_combinations} combinations of props"
      fail InputError { at: defined_at, message }
    }

    @props.push(prop)
    @position += 1
    if not tag.is_self_closing { @expect_close(tag, at) }
  }
}

// Reads an attribute that names a component, a prop or a slot.
fn Parser.name_in(self, tag: OpenTag, attribute: Str) -> Text? {
  name = try tag.attribute(attribute)
  if name.is_empty() or name.has('{') { fail @error("`{attribute}` has to be a fixed name") }
  name
}

// Reads from `tag`, which is the next token, to its closing tag.
fn Parser.children(edit self, tag: OpenTag) -> BlockId {
  claim @continues(old self)
  claim if succeeds { @facts == old @facts }

  opened_at = @here()
  @position += 1
  @content(tag, opened_at)
}

// Reads the rest of what `tag` holds, and its closing tag.
fn Parser.content(edit self, tag: OpenTag, opened_at: Location) -> BlockId {
  claim @continues(old self)
  claim if succeeds { @facts == old @facts }

  if tag.is_self_closing or void_elements.has(tag.name) { return @parsed.add_block([]) }
  body = @block()
  @expect_close(tag, opened_at)
  body
}

fn Parser.expect_close(edit self, tag: OpenTag, opened_at: Location) {
  if not @eat(:close(tag.name)) {
    fail @error("expected </{tag.name}>, for the one on line {opened_at.line}")
  }
}

fn Parser.expect_end_of(edit self, keyword: Str, opened_at: Location) {
  if not @eat(:directive("/{keyword}", "")) {
    fail @error("expected \{/{keyword}}, for the one on line {opened_at.line}")
  }
}

fn Parser.block(edit self) -> BlockId {
  claim @continues(old self)
  claim if succeeds { @facts == old @facts }

  var nodes = List<Node>()
  while @node() is some(node) { nodes.push(node) }
  @parsed.add_block(nodes)
}

// Returns none at a token that ends a block.
fn Parser.node(edit self) -> Node? {
  max_depth max_nesting
  claim @continues(old self)

  // No guard outlasts its {#if}, and none is lost before that ends.
  claim if succeeds { @facts == old @facts }

  // A loop may be empty, unless it's declared otherwise, by a guard or by a plus.
  claim if succeeds and (old self).peek() is :directive("#each", code) {
    result is some(node)
      and if is_guarded(old @facts, loop_parser.parse(code)) {
        node.kind is :repeat(_, _)
      } else {
        @may_be_empty(node.kind, old @position)
      }
  }

  claim if succeeds and not (old self).is_at("#each") {
    (result?.kind is some(:repeat(_, _))) == (old self).is_at("#each+")
  }

  // With no length check around it, a loop is never trusted to run.
  claim if succeeds
      and (old self).is_at("#each")
      and every fact in old @facts { fact is :rebound(_) } {
    result is some(node) and @may_be_empty(node.kind, old @position)
  }

  at = @here()
  kind: Kind = match copy @peek() {
    :close(_) | :end => return none
    :open(tag) => @tagged(tag)
    :text => {
      @position += 1
      :element(text_tag, @parsed.add_block([]))
    }
    :directive("#if", condition) => @condition(condition)
    :directive("#each", code) => {
      header = loop_parser.parse(code)
      if is_guarded(@facts, header) { @guarded_loop(header) } else { @possibly_empty_loop(header) }
    }
    :directive("#each+", code) => @nonempty_loop(loop_parser.parse(code))
    :directive(_, _) => return none
  }

  Node { at, kind }
}

fn Parser.tagged(edit self, tag: OpenTag) -> Kind {
  claim @continues(old self)
  claim if succeeds { @facts == old @facts }
  claim if succeeds { result is not :repeat(_, _) }

  match tag.name {
    "component" | "page" => fail @error("<{tag.name}> can't be inside another definition")
    "fill" => fail @error("<fill> has to be directly inside the use of a component")
    "prop" => fail @error("<prop> has to come first in a component")
    // Elsewhere this attribute picks a slot, so ignoring it would check the wrong page.
    _ if tag.attribute("slot") is not none => fail @error("to fill a slot, write <fill slot=\"…\">")
    "slot" => @slot(tag)
    _ if is_component_name(tag.name) =>
      :call(tag.name, @fills(tag), Frozen.of(argument_parser.parse(tag.attributes, @props)))
    else => :element(tag.name, @children(tag))
  }
}

fn Parser.slot(edit self, tag: OpenTag) -> Kind {
  claim @continues(old self)
  claim if succeeds { @facts == old @facts }

  name = @name_in(tag, "name") else default_slot
  @slots.add(name)

  // Inside its own fallback, a slot is known to be unfilled.
  if @open_fallbacks.has(name) {
    return :choice([Branch { label: show_unfilled_slot(name), body: @children(tag) }])
  }

  @open_fallbacks.push(name)
  fallback = @children(tag)
  _ = @open_fallbacks.pop()
  :slot(name, fallback)
}

fn Parser.fills(edit self, call: OpenTag) -> Map<Text, BlockId> {
  claim @continues(old self)
  claim if succeeds { @facts == old @facts }

  opened_at = @here()
  @position += 1
  var fills = Map<Text, BlockId>(), loose = List<Node>()
  if call.is_self_closing { return fills }
  loop {
    if copy @peek() is :open(tag) and tag.name == "fill" {
      slot = @name_in(tag, "slot") else fail @error("<fill> needs a slot")
      if fills.has(slot) { fail @error("the slot {slot} is filled twice") }
      fills[slot] = @children(tag)
    } else {
      node = @node() else break
      loose.push(node)
    }
  }

  if loose.first() is some(first) {
    if fills.has(default_slot) {
      fail InputError { at: first.at, message: "the slot {default_slot} is filled twice" }
    }

    fills[default_slot] = @parsed.add_block(loose)
  }

  @expect_close(call, opened_at)
  fills
}

fn Parser.condition(edit self, condition: Str) -> Kind {
  claim @continues(old self)
  claim if succeeds { @facts == old @facts }
  claim if succeeds { result is :choice(_) }

  opened_at = @here()
  outer_facts = @facts.size
  @position += 1
  var last_test = "\{#if {one_line(condition)}}"
  var branches: List<Branch> = [@branch(last_test, condition)]
  while copy @peek() is :directive(":else", rest) and one_line(rest).starts_with("if ") {
    @position += 1
    last_test = "\{:else {one_line(rest)}}"
    branches.push(@branch(last_test, rest.trim_prefix("if")))
  }

  branches.push(Branch { label: "{last_test} is false", body: @else_block() })
  @facts.truncate(outer_facts)
  @expect_end_of("if", opened_at)
  :choice(branches)
}

// It leaves the facts that hold in every later branch.
fn Parser.branch(edit self, directive: Str, code: Str) -> Branch {
  claim @continues(old self)
  claim if succeeds { @facts.first_items((old @facts).size) == old @facts }

  guarded = guard_parser.parse_condition(code)
  body = @block_with(guarded.if_true.map(list => Fact.nonempty(list)))
  @facts += guarded.if_false.map(list => Fact.nonempty(list))
  Branch { label: "{directive} is true", condition: condition_parser.parse(code, @props), body }
}

fn Parser.block_with(edit self, take inner: List<Fact>) -> BlockId {
  claim @continues(old self)
  claim if succeeds { @facts == old @facts }

  outer_facts = @facts.size
  @facts += inner
  body = @block()
  @facts.truncate(outer_facts)
  body
}

fn Parser.else_block(edit self) -> BlockId {
  if @eat(:directive(":else", "")) { @block() } else { @parsed.add_block([]) }
}

fn Parser.possibly_empty_loop(edit self, header: Loop) -> Kind {
  claim @continues(old self)
  claim if succeeds { @facts == old @facts }
  claim if succeeds { @may_be_empty(result, old @position) }

  at = @here()
  repeat = Node { at, kind: :repeat("\{#each {one_line(header.code)}}", @loop_body(header)) }
  runs = Branch { label: none, body: @parsed.add_block([repeat]) }
  is_empty = Branch { label: "\{#each {one_line(header.code)}} is empty", body: @else_block() }
  @expect_end_of("each", at)
  :choice([runs, is_empty])
}

fn Parser.nonempty_loop(edit self, header: Loop) -> Kind {
  claim @continues(old self)
  claim if succeeds { @facts == old @facts }
  claim if succeeds { result is :repeat(_, _) }

  opened_at = @here()
  body = @loop_body(header)
  @expect_end_of("each", opened_at)
  :repeat("\{#each+ {one_line(header.code)}}", body)
}

fn Parser.guarded_loop(edit self, header: Loop) -> Kind {
  claim @continues(old self)
  claim if succeeds { @facts == old @facts }
  claim if succeeds { result is :repeat(_, _) }

  opened_at = @here()
  body = @loop_body(header)
  _ = @else_block()  // It never renders.
  @expect_end_of("each", opened_at)
  :repeat("\{#each {one_line(header.code)}}", body)
}

fn is_guarded(facts: [Fact], header: Loop) -> Bool {
  claim result == (header.list() is some(list) and guards.has_guard(facts, list))

  not facts.is_empty() and header.list() is some(list) and guards.is_guarded(facts, list)
}

// Reads from a loop's directive, which is the next token, to its {:else} or its end.
fn Parser.loop_body(edit self, header: Loop) -> BlockId {
  claim @continues(old self)
  claim if succeeds { @facts == old @facts }

  if header.refusal(@props) is some(message) { fail @error(message) }
  @position += 1

  // Its names only matter if they can hide a guard.
  if @facts.is_empty() { return @block() }
  @block_with(header.bound_names().map(name => Fact.rebound(name)))
}

fn one_line(code: Str) -> Text { code.words().list().join(" ") }
