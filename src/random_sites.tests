// Makes up small sites, both as markup and as templates. It uses none of the checker's code.
import random { Rng }
import ./random_guards { Lists }
import ./random_props { Attributes, ModelProp, ModelValues, Test }

const tags: List<Text> = ["p", "ul", "ul", "q", "q", "a", "a", "li", "li", "li", "h1", "h2", "h3"]
const slot_names: List<Text> = ["default", "extra"]

// Components that add no elements, and the tags that go around their content.
const wrappers = """
  <component name=Wrap><slot/></component>
  <component name=Named><Wrap><Wrap><slot name=inner/></Wrap></Wrap></component>
  <component name=Again>\{#if x}<Again><slot/></Again>\{:else}<slot/>\{/if}</component>
  """

// The same, with props that have the names of other components' props.
const wrappers_with_props = """
  <component name=Wrap><prop name=f default=true/><prop name=g/><slot/></component>
  <component name=Named><prop name=f/><Wrap f=\{!f}><Wrap \{...x}><slot name=inner/></Wrap></Wrap></component>
  <component name=Again><prop name=n values="0 1 2" default=2/>
  \{#if n > 0}<Again n=\{n - 1}><slot/></Again>\{:else}<slot/>\{/if}</component>
  """

const wrapper_tags: List<(Text, Text)> = [
  ("<Wrap>", "</Wrap>"),
  ("<Named><fill slot=inner>", "</fill></Named>"),
  ("<Again>", "</Again>"),
]

// Each template is on a line of its own, which identifies it.
pub data Template { line: Int, form: Form }

pub type Form =
  | element(Text, List<Template>)
  | condition(tests: List<Test>, branches: List<List<Template>>)
  | turns(List<Template>, if_empty: List<Template>?)  // none if the loop can't be empty
  | slot(Text, List<Template>)
  | call(Int, Map<Text, List<Template>>, Attributes)

// The definitions are named C0, C1 and so on. The last is the page.
pub const page_number = 3

pub type Site {
  pub readonly text: Text = "",
  pub readonly guarded_lines: List<Int> = [],  // those of the loops that a guard makes run
  pub readonly bodies: List<List<Template>> = [],
  slots: List<Set<Text>> = [],
  // The slots that were filled before their component was written, and that it then has to have.
  promised_slots: Set<(Int, Text)> = Set(),
  rng: Rng,
  wrapping: Rng?,
  pub readonly props: List<List<ModelProp>>,
  // Props have their own stream, which leaves the sites that have none as they were.
  prop_rng: Rng,
  lists: Lists?,  // none if the site has no guards
}

pub data Features {
  has_props: Bool = false,
  has_guards: Bool = false,
  // A wrapped site is the same site with wrappers added, and has the same line numbers.
  is_wrapped: Bool = false,
}

pub fn Site.new(seed: Int, features: Features = Features {}) -> Site {
  Features { has_props, has_guards, is_wrapped } = features
  wrapping: Rng? = if is_wrapped { random.stream(seed, 1) } else { none }
  var prop_rng = random.stream(seed, 4), props = List.filled(page_number + 1, List<ModelProp>())
  if has_props {
    for number in 0..page_number {
      props[number] = random_props.draw_props(edit prop_rng, least: 1)
    }
  }

  lists: Lists? = if has_guards { Lists {} } else { none }
  var site = Site { rng: random.new(seed), wrapping, props, prop_rng, lists }
  for number in 0..=page_number { site.add_definition(number) }
  if is_wrapped {
    site.text.add(if has_props { wrappers_with_props } else { wrappers })
  }

  site
}

fn Site.add_definition(edit self, number: Int) {
  keyword = if number == page_number { "page" } else { "component" }
  @slots.push(Set())
  @text.add("<{keyword} name=C{number}>{random_props.declarations(@props[number])}")
  var body: List<Template> = if @lists is none {
    @add_block(3, least: 1)
  } else {
    [Template { line: @add_line(), form: @add_condition(3) }]
  }

  for name in slot_names {
    if @promised_slots.has((number, name)) and not @slots[number].has(name) {
      body.push(Template { line: @add_line(), form: @add_slot(name, 0) })
    }
  }

  @bodies.push(body)
  @text.add("</{keyword}>")
}

fn Site.add_line(edit self) -> Int {
  @text.add("\n")
  @text.count("\n") + 1
}

// May open a wrapper. Returns the text that closes it.
fn Site.open_wrapper(edit self) -> Text {
  choice = if edit @wrapping is some(rng) { rng.below(6) } else { wrapper_tags.size }
  (opening, closing) = wrapper_tags.get(choice) else return ""
  @text.add(opening)
  closing
}

fn Site.add_block(edit self, depth: Int, least: Int = 0) -> List<Template> {
  if depth == 0 { return [] }
  after_block = @open_wrapper()
  var block = List<Template>()
  for _ in 0..@rng.between(least, 2) {
    after_template = @open_wrapper()
    block.push(Template { line: @add_line(), form: @add_form(depth - 1) })
    @text.add(after_template)
  }

  @text.add(after_block)
  block
}

fn Site.add_between(edit self, opening: Str, closing: Str, depth: Int) -> List<Template> {
  @text.add(opening)
  block = @add_block(depth)
  @text.add(closing)
  block
}

fn Site.add_form(edit self, depth: Int) -> Form {
  number = @bodies.size
  if @lists is not none and @rng.chance(0.2) { return @add_list_loop(depth) }
  match @rng.below(14) {
    0 => :element("#text", @add_between(`{words}`, "", 0))
    1 => @add_condition(depth)
    10 | 11 if not @props[number].is_empty() => @add_condition(depth)
    2 if @lists is not none => @add_list_loop(depth)
    2 => :turns(@add_between(`{#each xs}`, "", depth), @add_else(`{/each}`, depth))
    3 => :turns(@add_between(`{#each+ xs}`, `{/each}`, depth), none)
    4..=6 if number != page_number => @add_slot(slot_names[@rng.below(2)], depth)
    4..=8 if number > 0 => @add_call(@rng.below(number), depth)
    // A use of this component or a later one may be recursive, so it needs a way out.
    9 if number != page_number => {
      may_count = @props[number].any(prop => prop.name == "n")
      test = Test.both(:unknown, if may_count { :compare("n", "<", "2") } else { @draw_test() })
      @text.add("\{#if {test.written()}}")
      line = @text.count("\n") + 1
      callee = @rng.between(number, page_number - 1)
      recursion = Template { line, form: @add_call(callee, depth, may_count) }
      @text.add(`{/if}`)
      :condition([test], [[recursion], []])
    }
    else => {
      tag = tags[@rng.below(tags.size)]
      :element(tag, @add_between("<{tag}>", "</{tag}>", depth))
    }
  }
}

fn Site.draw_test(edit self) -> Test {
  depth = @prop_rng.below(3)
  random_props.draw_test(edit @prop_rng, @props[@bodies.size], depth)
}

fn Site.add_condition(edit self, depth: Int) -> Form {
  var tests = List<Test>(), branches = List<List<Template>>()
  outer = copy @lists
  while tests.is_empty() or @rng.chance(0.3) {
    keyword = if tests.is_empty() { "#if" } else { ":else if" }
    test = @draw_test()
    check = random_guards.draw_check(edit @rng, @lists, test)
    @lists = check.if_true
    branches.push(@add_between("\{{keyword} {check.text}}", "", depth))
    tests.push(check.test)
    @lists = check.if_false
  }

  branches.push(@add_else(`{/if}`, depth))
  @lists = outer
  :condition(tests, branches)
}

fn Site.add_list_loop(edit self, depth: Int) -> Form {
  outer = copy @lists else panic("only a site with guards has these")
  drawn = outer.draw_loop(edit @rng)
  if not drawn.may_be_empty { @guarded_lines.push(@text.count("\n") + 1) }
  @lists = drawn.inside
  body = @add_between("\{#each {drawn.text}}", "", depth)
  @lists = outer
  if_empty = @add_else(`{/each}`, depth)
  :turns(body, if drawn.may_be_empty { if_empty } else { none })
}

fn Site.add_else(edit self, closing: Str, depth: Int) -> List<Template> {
  if @rng.chance(0.6) { return @add_between(`{:else}`, closing, depth) }
  @text.add(closing)
  []
}

fn Site.add_slot(edit self, name: Str, depth: Int) -> Form {
  @slots[@bodies.size].add(name)
  opening: Text = if name == "default" and @rng.chance(0.5) {
    "<slot>"
  } else {
    "<slot name={name}>"
  }

  :slot(name, @add_between(opening, "</slot>", depth))
}

fn Site.add_call(edit self, callee: Int, depth: Int, may_count: Bool = false) -> Form {
  attributes =
    random_props.draw_attributes(edit @prop_rng, @props[@bodies.size], @props[callee], may_count)
  @text.add("<C{callee}{attributes.text}>")
  offered = @slots.get(callee)?.keys() else slot_names
  filled = offered.filter(_ => @rng.chance(0.8))
  for name in filled { @promised_slots.put((callee, name)) }

  // Without a <fill>, the default slot's content may lie on both sides of another slot's.
  is_loose = filled.has("default") and depth > 0 and @rng.chance(0.7)
  var fills = Map<Text, List<Template>>()
  if is_loose { fills["default"] = @add_block(depth, least: 1) }
  for name in filled {
    if not fills.has(name) {
      fills[name] = @add_between("<fill slot={name}>", "</fill>", depth)
    }
  }

  if is_loose and @rng.chance(0.3) { fills["default"] += @add_block(depth, least: 1) }
  @text.add("</C{callee}>")
  :call(callee, fills, attributes)
}
