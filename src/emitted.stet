// Infers the sequences of top-level elements that a component can emit. `[name]` stands for the
// content of one of its slots. A use of another component is left as its name if it's recursive, or
// too large to write out, so the result is exact, apart from the props that such a use gives.
import ./arguments { Arguments }
import ./markup { BlockId, Component, Markup, Node, open_branches }
import ./props { Combination }
import ./shape { Shape }

// How many nodes one use of a component may expand to, for one choice of props and for all of them.
const max_expansion = 300
const max_total_expansion = 4000

data TooLarge {}

// A use of a component that's being expanded. `caller` is the frame that its fills belong to.
data Frame {
  component: Text,
  fills: Map<Text, BlockId>,
  caller: Int?,
  props: Combination = Combination {},
}

type Expander {
  markup: read Markup,
  root: Str,
  root_props: Combination,
  frames: List<Frame> = [],
  expanded: Int = 0,
  total_expanded: Int = 0,
}

pub fn sequences(markup: Markup, component: Component) -> Shape {
  any_of(props.combinations(component.props).map(own => {
    var expander = Expander { markup, root: component.name, root_props: own }
    emitted = expander.block(component.body, none) catch _ {
      panic("the outermost use catches TooLarge")
    }

    Case { props: own, emitted }
  }))
}

data Case { props: Combination, emitted: Shape }

// Joins cases one prop at a time, from the last. So two flags can give `a? b?`, and not a list of
// every sequence. The cases are in the order that `props.product` gives.
fn any_of(take all: List<Case>) -> Shape {
  var cases = all
  for prop in reverse 0..cases[0].props.values.size {
    cases = cases.chunks_by(case => case.props.values[..prop]).map(run => {
      Case { props: run[0].props, emitted: either_of(run.map(case => copy case.emitted)) }
    })
  }

  cases[0].emitted
}

fn either_of(shapes: [Shape]) -> Shape {
  last = shapes.size - 1
  if last == 0 { shapes[0] } else { shape.either(either_of(shapes[..last]), shapes[last]) }
}

fn Expander.props_in(self, frame: Int?) -> read Combination {
  if frame is some(index) { @frames[index].props } else { @root_props }
}

fn Expander.block(edit self, block: BlockId, frame: Int?) -> Shape {
  var parts = List<Shape>()
  for position in 0..@markup.blocks[block].size {
    parts.push(@node(@markup.blocks[block][position], frame))
  }

  shape.sequence(parts)
}

fn Expander.node(edit self, node: Node, frame: Int?) -> Shape {
  if not @frames.is_empty() {
    @expanded += 1
    @total_expanded += 1
  }

  if @expanded > max_expansion or @total_expanded > max_total_expansion { fail TooLarge {} }
  match node.kind {
    :element(tag, _) => shape.named(tag)
    :choice(branches) => {
      open = open_branches(branches, @props_in(frame))
      var chosen = @block(branches[open[0]].body, frame)
      for at in open[1..] {
        chosen = shape.either(chosen, @block(branches[at].body, frame))
      }

      chosen
    }
    :repeat(_, body) => shape.repeated(@block(body, frame))
    :slot(name, fallback) => @slot(name, fallback, frame)
    :call(component, fills, arguments) =>
      @call(Frame { component, fills, caller: frame }, arguments)
  }
}

fn Expander.slot(edit self, name: Text, fallback: BlockId, frame: Int?) -> Shape {
  index = frame else {
    content = shape.named("[{name}]")
    otherwise = @block(fallback, frame)
    return if otherwise == shape.empty() { content } else { shape.either(content, otherwise) }
  }

  fill = @frames[index].fills.get(name) else return @block(fallback, frame)
  @block(fill, @frames[index].caller)
}

fn Expander.call(edit self, call: Frame, arguments: Arguments) -> Shape {
  if @is_recursive(call) { return @by_name(call) }
  if not @frames.is_empty() { return @expand(call, arguments) }

  expansion: Shape? = @expand(call, arguments) catch _ { none }
  @frames.clear()
  @expanded = 0
  @total_expanded = 0
  expansion else @by_name(call)
}

// Only the largest combination counts towards the size, since most of them emit much the same.
fn Expander.expand(edit self, call: Frame, arguments: Arguments) -> Shape {
  callee = @markup.components[call.component]
  before = @expanded
  var cases = List<Case>(), largest = before
  for given in arguments.combinations(@props_in(call.caller), callee.props) {
    @expanded = before
    @frames.push(Frame { ..call, props: given })
    cases.push(Case { props: given, emitted: @block(callee.body, @frames.size - 1) })
    largest = max(largest, @expanded)
  }

  @expanded = largest
  any_of(cases)
}

fn Expander.is_recursive(self, call: Frame) -> Bool {
  var caller = call.caller
  while caller is some(index) {
    if @frames[index].component == call.component { return true }
    caller = @frames[index].caller
  }

  call.component == @root
}

fn Expander.by_name(edit self, call: Frame) -> Shape {
  if call.fills.is_empty() { return shape.named(call.component) }
  fills = call.fills.map((slot, fill) => "{slot}: {@block(fill, call.caller).show(Map())}")
  shape.named("{call.component}({fills.join(", ")})")
}
