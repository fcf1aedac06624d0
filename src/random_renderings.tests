// Renders a random site with random choices. It uses none of the checker's code.
import random { Rng }
import ./random_props { Attributes, ModelValues }
import ./random_sites { Form, Site, Template }

// Stands in the output for the content of a slot that isn't known.
pub const unknown_tag = "?"

// `path` is the lines of the templates that led to the element, ending with its own.
pub data Element { tag: Text, path: List<Int>, children: List<Element> = [] }

// What a rendering did at each condition and loop, in the order that it came to them: the position
// of the branch that it took, or the number of turns.
pub type Choices = List<Int>

data Frame { fills: Map<Text, List<Template>>, caller: Int?, values: ModelValues }

type Renderer {
  site: read Site,
  rng: Rng,
  route: List<Int>,
  // These chances vary, since one fault needs a bare page before it, and another needs a loop to
  // leave the route in an earlier turn.
  liveliness: F64,
  obedience: F64,
  frames: List<Frame> = [],
  root_values: ModelValues = Map(),
  // The unknown slots whose fallbacks are being rendered.
  unfilled: List<Text> = [],
  choices: Choices = [],
}

// Renders a definition on its own. It favors the branches that lead along `route`,
// since chance alone seldom finds a path that goes deep into a recursion.
pub fn render(site: Site, number: Int, seed: Int, route: [Int] = []) -> List<Element> {
  var renderer = Renderer(site, seed, route)
  renderer.definition(number)
}

// Returns the choices that `render` makes.
pub fn draw_choices(site: Site, number: Int, seed: Int, route: [Int]) -> Choices {
  var renderer = Renderer(site, seed, route)
  _ = renderer.definition(number)
  renderer.choices
}

// Renders a use of a definition. Each filled slot holds an element that has the slot's name.
pub fn render_use(site: Site, number: Int, filled: [Text], seed: Int) -> List<Element> {
  var fills = Map<Text, List<Template>>()
  for slot in filled {
    fills[slot] = [Template { line: 0, form: :element(slot, []) }]
  }

  var renderer = Renderer(site, seed, [])
  given = Map.of(site.props[number], prop => (copy prop.name, random_props.Given.anything))
  renderer.form(:call(number, fills, Attributes { given }), none, [])
}

fn Renderer.new(site: Site, seed: Int, take route: List<Int>) -> Renderer {
  (liveliness, obedience) = ([1.0, 1.0, 0.3][seed % 3], [1.0, 0.7][seed % 2])
  Renderer { site, rng: random.new(seed), route, liveliness, obedience }
}

fn Renderer.definition(edit self, number: Int) -> List<Element> {
  @root_values = random_props.draw_values(edit @rng, @site.props[number])
  @block(@site.bodies[number], none, [])
}

fn Renderer.block(edit self, block: [Template], frame: Int?, path: [Int]) -> List<Element> {
  var output = List<Element>()
  for template in block {
    output += @form(template.form, frame, path + [template.line])
  }

  output
}

// A route can have gaps, since a trace shows each way into a slot only once.
fn Renderer.is_on_route(self, block: [Template], path: [Int]) -> Bool {
  var passed = 0
  for line in path {
    if @route.get(passed) == line { passed += 1 }
  }

  block.any(each => @route.get(passed) == each.line)
}

fn Renderer.values_in(self, frame: Int?) -> ModelValues {
  if frame is some(index) { @frames[index].values } else { @root_values }
}

fn Renderer.form(edit self, form: Form, frame: Int?, path: [Int]) -> List<Element> {
  may_grow = @frames.size < 20 and @rng.chance(@liveliness)
  is_steered = @rng.chance(@obedience)
  match form {
    :element(tag, children) => [Element { tag, path, children: @block(children, frame, path) }]
    :condition(tests, branches) => {
      possible = random_props.possible_branches(tests, @values_in(frame))
      drawn = possible[if may_grow { @rng.below(possible.size) } else { possible.size - 1 }]
      taken = possible.first_where(at => is_steered and @is_on_route(branches[at], path)) else drawn
      @choices.push(taken)
      @block(branches[taken], frame, path)
    }
    :turns(body, if_empty) => {
      runs = (is_steered and @is_on_route(body, path)) or (may_grow and @rng.chance(0.75))
      turns_at = @choices.size
      @choices.push(0)
      if not runs and if_empty is some(block) { return @block(block, frame, path) }
      var output = List<Element>()
      while @choices[turns_at] == 0 or (may_grow and @rng.chance(0.5)) {
        @choices[turns_at] += 1
        output += @block(body, frame, path)
      }

      output
    }
    :slot(name, fallback) => {
      index = frame else return @unknown_slot(name, fallback, path)
      fill = copy @frames[index].fills.get(name) else return @block(fallback, frame, path)
      @block(fill, @frames[index].caller, path)
    }
    :call(callee, fills, attributes) => {
      values = attributes.draw_values(edit @rng, @values_in(frame), @site.props[callee])
      @frames.push(Frame { fills, caller: frame, values })
      @block(@site.bodies[callee], @frames.size - 1, path)
    }
  }
}

fn Renderer.unknown_slot(edit self, name: Str, fallback: [Template], path: [Int]) -> List<Element> {
  if @unfilled.has(name) { return @block(fallback, none, path) }
  @unfilled.push(name)
  output = @block(fallback, none, path)
  _ = @unfilled.pop()
  output + [Element { tag: unknown_tag, path }]
}
