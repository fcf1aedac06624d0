// Reads one rendering that has a fault back out of the chart.
import ./chart { Chart, PointId }
import ./headings { level_of }
import ./markup { show_slot, show_unfilled_slot }
import ./pattern { Tag, show_tag }
import ./problems { Fault }
import ./source { Location }

// The way down to a fault is always shown. What comes before it can be exponentially long, so that
// is cut short with an ellipsis.
const max_earlier_lines = 20
const max_earlier_steps = 5000

pub data Line { at: Location, component: Text, depth: Int, text: Text, note: Text? }

// What has to be shown of the content before the fault.
type Earlier = nothing | siblings | last_heading

// An earlier node that's being looked into.
data Entered {
  before: PointId,
  inner_end: PointId,
  depth: Int,
  lines_before: Int,
  is_sibling: Bool,
  filled_by: PointId?,  // the call that was left, to look into its fill
}

// Works backward from the fault, so `lines` is in reverse.
type Tracer {
  chart: read Chart,
  calls: List<PointId>,  // those that lead to the current context, outermost first
  wanted: Earlier,
  lines: List<Line> = [],
  steps_taken: Int = 0,
  slots_shown: Set<(PointId, PointId)> = Set(),
}

// `route` is the calls that lead from a component to the fault, and then the fault's point.
pub fn lines(chart: Chart, route: [PointId], fault: Fault) -> List<Line> {
  wanted: Earlier = match fault {
    :not_permitted(_, _) | :forbidden(_, _) | :skipped_level(_, 0) => :nothing
    :out_of_order(_, _) | :missing(_, _) => :siblings
    :skipped_level(_, _) => :last_heading
  }

  var tracer = Tracer { chart, calls: route[..route.size - 1], wanted }
  tracer.climb(route[route.size - 1], fault.ruling_element())
  outermost = tracer.lines.map(line => line.depth).min() else panic("a fault is at an element")
  tracer.lines.reversed().map(line => Line { ..line, depth: line.depth - outermost })
}

fn Tracer.climb(edit self, fault_point: PointId, take ruling_element: Tag?) {
  if @chart.next_node(fault_point) is not none { @show(fault_point, fault_point, 0, "here") }
  var point = fault_point, depth = 0
  loop {
    @show_earlier(point, depth)
    outer = @step_out(point) else return
    tag = @chart.opening_tag(outer)
    var note = @last_heading_note(tag)
    if tag is not none and tag == ruling_element {
      note = "its rule is broken"
      ruling_element = none
      @wanted = :nothing
    }

    if @label(outer, point) is not none { depth -= 1 }
    @show(outer, point, depth, note)
    point = outer
  }
}

// Returns the point before the node that renders this point's block.
fn Tracer.step_out(edit self, id: PointId) -> PointId? {
  visit_id = @chart.point(id).visit
  visit = @chart.visit(visit_id)
  if visit.block == @chart.context(visit.context).body { return @calls.pop() }
  match @chart.visit_links(visit_id).entrances[0] {
    :within(outer) => outer
    :fill(call, slot) => {
      // Each way from a call to its slot is shown once, since repeats can multiply at every layer.
      if not @slots_shown.put((call, slot)) { return call }
      @calls.push(call)
      slot
    }
  }
}

// Shows what's wanted of the nodes that were rendered before `end` in its block.
fn Tracer.show_earlier(edit self, end: PointId, depth: Int) {
  if @wanted is :nothing { return }
  step = @chart.step_to(end) else return
  lines_before = @lines.size
  @look_back(end, depth)
  if @steps_taken > max_earlier_steps {
    @lines.truncate(lines_before)
    @add_line(step.previous, depth, "…", none)
  }
}

// It keeps its own stack, since there's no limit on depth across components.
fn Tracer.look_back(edit self, end: PointId, outer_depth: Int) {
  var point = end, depth = outer_depth, entered = List<Entered>()
  loop {
    if @next_step(point, depth) is some(after) {
      node = @enter(after, depth)
      if @label(node.before, node.inner_end) is not none { depth += 1 }
      point = node.inner_end
      is_sibling_element = node.is_sibling and @chart.opening_tag(node.before) is not none
      entered.push(node)
      if not is_sibling_element { continue }
    }

    node = entered.pop() else break
    point = node.before
    depth = node.depth
    @leave(node)
  }
}

// Returns the point after the next node to look into, at or before this one in its block.
fn Tracer.next_step(edit self, point: PointId, depth: Int) -> PointId? {
  if @wanted is :nothing { return none }
  step = try @chart.step_to(point)
  @steps_taken += 1
  has_enough = @wanted is :siblings and @lines.size >= max_earlier_lines
  if not has_enough and @steps_taken <= max_earlier_steps { return point }
  @add_line(step.previous, depth, "…", none)
  @wanted = :nothing
  none
}

fn Tracer.enter(edit self, after: PointId, depth: Int) -> Entered {
  step = @chart.step_to(after) else panic("the point is after a node")
  before = step.previous
  inner_end = step.inner_end else @end_of_fill(before, after)
  if @chart.node_at(before).kind is :call(_, _, _) { @calls.push(before) }
  filled_by = if step.inner_end is none { @calls.pop() } else { none }
  is_sibling = @wanted is :siblings
  Entered { before, inner_end, depth, lines_before: @lines.size, is_sibling, filled_by }
}

fn Tracer.leave(edit self, node: Entered) {
  if @chart.node_at(node.before).kind is :call(_, _, _) { _ = @calls.pop() }
  if node.filled_by is some(call) { @calls.push(call) }
  note = @last_heading_note(@chart.opening_tag(node.before))
  if node.is_sibling or note is not none or @lines.size > node.lines_before {
    @show(node.before, node.inner_end, node.depth, note)
  }
}

// Finds where the caller's fill ended, given the points before and after its slot.
fn Tracer.end_of_fill(self, before: PointId, after: PointId) -> PointId {
  call = @calls.last() else panic("no fault depends on what comes before an unknown slot")
  @chart.calls[call].passages[@chart.passage(before, after)]
}

// If this is the heading that's being looked for, ends the search and returns a note for it.
fn Tracer.last_heading_note(edit self, tag: Tag?) -> Text? {
  if @wanted is not :last_heading or level_of(try tag) is none { return none }
  @wanted = :nothing
  "the heading before it"
}

// Describes the node at `outer`, in a rendering that passes through `inner`.
fn Tracer.label(self, outer: PointId, inner: PointId) -> Text? {
  block = @chart.block_at(inner)
  match @chart.node_at(outer).kind {
    :element(tag, _) => show_tag(tag)
    :choice(branches) => branches.first_where(branch => branch.body == block)?.label
    :repeat(label, _) => label
    :call(name, _, _) => "<{name}>"
    :slot(name, fallback) => if block == fallback {
      show_unfilled_slot(name)
    } else {
      show_slot(name)
    }
  }
}

fn Tracer.show(edit self, outer: PointId, inner: PointId, depth: Int, note: Text?) {
  if @label(outer, inner) is some(text) { @add_line(outer, depth, text, note) }
}

fn Tracer.add_line(edit self, id: PointId, depth: Int, text: Str, note: Text?) {
  component = @chart.context(@chart.context_at(id)).component
  @lines.push(Line { at: @chart.node_at(id).at, component, depth, text, note })
}
