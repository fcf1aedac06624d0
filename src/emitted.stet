// Infers the sequences of top-level elements that a component can emit. `[name]` stands for the
// content of one of its slots. A use of another component is left as its name if it's recursive, or
// too large to write out, so the result is always exact.
import ./markup { BlockId, Component, Markup, Node }
import ./shape { Shape }

// How many nodes one use of a component may expand to.
const max_expansion = 300

data TooLarge {}

// A use of a component that's being expanded. `caller` is the frame that its fills belong to.
data Frame { component: Text, fills: Map<Text, BlockId>, caller: Int? }

type Expander { markup: read Markup, root: Str, frames: List<Frame> = [], expanded: Int = 0 }

pub fn sequences(markup: Markup, component: Component) -> Shape {
  var expander = Expander { markup, root: component.name }
  expander.block(component.body, none) catch _ { panic("the outermost use catches TooLarge") }
}

fn Expander.block(edit self, block: BlockId, frame: Int?) -> Shape {
  var parts = List<Shape>()
  for position in 0..@markup.blocks[block].size {
    parts.push(@node(@markup.blocks[block][position], frame))
  }

  shape.sequence(parts)
}

fn Expander.node(edit self, node: Node, frame: Int?) -> Shape {
  if not @frames.is_empty() { @expanded += 1 }
  if @expanded > max_expansion { fail TooLarge {} }
  match node.kind {
    :element(tag, _) => shape.named(tag)
    :choice(branches) => {
      var chosen = @block(branches[0].body, frame)
      for branch in branches[1..] { chosen = shape.either(chosen, @block(branch.body, frame)) }
      chosen
    }
    :repeat(_, body) => shape.repeated(@block(body, frame))
    :slot(name, fallback) => @slot(name, fallback, frame)
    :call(component, fills, _) => @call(Frame { component, fills, caller: frame })
  }
}

fn Expander.slot(edit self, name: Text, fallback: BlockId, frame: Int?) -> Shape {
  index = frame else {
    content = shape.named("[{name}]")
    otherwise = @block(fallback, frame)
    return if otherwise == shape.empty() { content } else { shape.either(content, otherwise) }
  }

  fill = @frames[index].fills.get(name) else return @block(fallback, frame)
  @block(fill, @frames[index].caller)
}

fn Expander.call(edit self, call: Frame) -> Shape {
  if @is_recursive(call) { return @by_name(call) }
  body = @markup.components[call.component].body
  @frames.push(call)
  if @frames.size > 1 { return @block(body, @frames.size - 1) }

  expansion: Shape? = @block(body, 0) catch _ { none }
  @frames.clear()
  @expanded = 0
  expansion else @by_name(call)
}

fn Expander.is_recursive(self, call: Frame) -> Bool {
  var caller = call.caller
  while caller is some(index) {
    if @frames[index].component == call.component { return true }
    caller = @frames[index].caller
  }

  call.component == @root
}

fn Expander.by_name(edit self, call: Frame) -> Shape {
  if call.fills.is_empty() { return shape.named(call.component) }
  fills = call.fills.map((slot, fill) => "{slot}: {@block(fill, call.caller).show(Map())}")
  shape.named("{call.component}({fills.join(", ")})")
}
