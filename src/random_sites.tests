// Makes up small sites, and renders them with random choices. It uses none of the checker's code.
import random { Rng }

pub const site_rules = """
  p: (#text | a | h1 | h2 | h3)*;
  ul: li+;
  q: #text | li #text? li;
  a: transparent, never a;
  li h1 h2: anything;
  h3: anything, only #text a li;
  """

const tags: List<Text> = ["p", "ul", "ul", "q", "q", "a", "a", "li", "li", "li", "h1", "h2", "h3"]
const slot_names: List<Text> = ["default", "extra"]

// Components that add no elements, and the tags that go around their content.
const wrappers = """
  <component name=Wrap><slot/></component>
  <component name=Named><Wrap><Wrap><slot name=inner/></Wrap></Wrap></component>
  <component name=Again>\{#if x}<Again><slot/></Again>\{:else}<slot/>\{/if}</component>
  """

const wrapper_tags: List<(Text, Text)> = [
  ("<Wrap>", "</Wrap>"),
  ("<Named><fill slot=inner>", "</fill></Named>"),
  ("<Again>", "</Again>"),
]

// Each template is on a line of its own, which identifies it.
data Template { line: Int, form: Form }

type Form =
  | element(Text, List<Template>)
  | condition(List<Template>, List<Template>)
  | turns(least: Int, List<Template>)
  | slot(Text, List<Template>)
  | call(Int, Map<Text, List<Template>>)

// The definitions are named C0, C1 and so on. The last is the page.
pub const page_number = 3

pub type Site {
  pub readonly text: Text = "",
  bodies: List<List<Template>> = [],
  slots: List<Set<Text>> = [],
  rng: Rng,
  wrapping: Rng?,
}

// A wrapped site is the plain one with wrappers added, and has the same line numbers.
pub fn Site.new(seed: Int, is_wrapped: Bool = false) -> Site {
  wrapping: Rng? = if is_wrapped { random.stream(seed, 1) } else { none }
  var site = Site { rng: random.new(seed), wrapping }
  for number in 0..=page_number {
    keyword = if number == page_number { "page" } else { "component" }
    site.slots.push(Set())
    site.text.add("<{keyword} name=C{number}>")
    body = site.add_block(3, least: 1)
    site.bodies.push(body)
    site.text.add("</{keyword}>")
  }

  if is_wrapped { site.text.add(wrappers) }
  site
}

fn Site.add_block(edit self, depth: Int, least: Int = 0) -> List<Template> {
  if depth == 0 { return [] }
  choice = if edit @wrapping is some(rng) { rng.below(6) } else { wrapper_tags.size }
  (opening, closing) = wrapper_tags.get(choice) else ("", "")
  @text.add(opening)
  var block = List<Template>()
  for _ in 0..@rng.between(least, 2) {
    @text.add("\n")
    line = @text.count("\n") + 1
    block.push(Template { line, form: @add_form(depth - 1) })
  }

  @text.add(closing)
  block
}

fn Site.add_between(edit self, opening: Str, closing: Str, depth: Int) -> List<Template> {
  @text.add(opening)
  block = @add_block(depth)
  @text.add(closing)
  block
}

fn Site.add_form(edit self, depth: Int) -> Form {
  number = @bodies.size
  match @rng.below(14) {
    0 => :element("#text", @add_between(`{words}`, "", 0))
    1 => :condition(@add_between(`{#if x}`, "", depth), @add_between(`{:else}`, `{/if}`, depth))
    2 => :turns(0, @add_between(`{#each xs}`, `{/each}`, depth))
    3 => :turns(1, @add_between(`{#each+ xs}`, `{/each}`, depth))
    4..=6 if number != page_number => {
      name = slot_names[@rng.below(2)]
      @slots[number].add(name)
      :slot(name, @add_between("<slot name={name}>", "</slot>", min(depth, 1)))
    }
    4..=8 if number > 0 => @add_call(@rng.below(number), depth)
    9 if number != page_number => {
      @text.add(`{#if x}`)
      line = @text.count("\n") + 1
      recursion = Template { line, form: @add_call(number, depth) }
      @text.add(`{/if}`)
      :condition([recursion], [])
    }
    else => {
      tag = tags[@rng.below(tags.size)]
      :element(tag, @add_between("<{tag}>", "</{tag}>", depth))
    }
  }
}

fn Site.add_call(edit self, callee: Int, depth: Int) -> Form {
  @text.add("<C{callee}>")
  var fills = Map<Text, List<Template>>()
  for name in @slots[callee].keys() {
    if @rng.chance(0.8) {
      fills[name] = @add_between("<fill slot={name}>", "</fill>", depth)
    }
  }

  @text.add("</C{callee}>")
  :call(callee, fills)
}

// Stands in the output for the content of a slot that isn't known.
pub const unknown_tag = "?"

// `path` is the lines of the templates that led to the element, ending with its own.
pub data Element { tag: Text, path: List<Int>, children: List<Element> = [] }

data Frame { fills: Map<Text, List<Template>>, caller: Int? }
type Renderer { site: read Site, rng: Rng, frames: List<Frame> = [] }

// Renders a definition on its own.
pub fn Site.render(self, number: Int, seed: Int) -> List<Element> {
  var renderer = Renderer { site: self, rng: random.new(seed) }
  renderer.block(@bodies[number], none, [])
}

fn Renderer.block(edit self, block: [Template], frame: Int?, path: [Int]) -> List<Element> {
  var output = List<Element>()
  for template in block {
    output += @form(template.form, frame, path + [template.line])
  }

  output
}

fn Renderer.form(edit self, form: Form, frame: Int?, path: [Int]) -> List<Element> {
  may_grow = @frames.size < 20
  match form {
    :element(tag, children) => [Element { tag, path, children: @block(children, frame, path) }]
    :condition(yes, no) => @block(if may_grow and @rng.chance(0.5) { yes } else { no }, frame, path)
    :turns(least, body) => {
      var output = List<Element>()
      turns = if may_grow { @rng.between(least, 3) } else { least }
      for _ in 0..turns { output += @block(body, frame, path) }
      output
    }
    :slot(name, fallback) => {
      index = frame else return @block(fallback, frame, path) + [Element { tag: unknown_tag, path }]
      fill = copy @frames[index].fills.get(name) else return @block(fallback, frame, path)
      @block(fill, @frames[index].caller, path)
    }
    :call(callee, fills) => {
      @frames.push(Frame { fills, caller: frame })
      @block(@site.bodies[callee], @frames.size - 1, path)
    }
  }
}
