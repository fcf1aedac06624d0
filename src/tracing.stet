// Reads one rendering that has a fault back out of the chart.
import ./chart { Chart, PointId }
import ./clues { Clue, Clues, Leads }
import ./headings { level_of }
import ./markup { show_slot, show_unfilled_slot }
import ./pattern { Tag, show_tag }
import ./problems { Fault }
import ./source { Location }

// The way down to a fault is always shown. What comes before it can be exponentially long, so that
// is cut short with an ellipsis.
const max_earlier_lines = 20
const max_earlier_steps = 5000
const max_causes = 20

pub data Line { at: Location, component: Text, depth: Int, text: Text, note: Text? }

// What has to be shown of the content before the fault.
type Earlier = nothing | siblings | last_heading

data Frame { call: PointId, leads: Leads, detour: Detour? = none }

// A way into a slot that's followed again, only for the causes that this use may have on it. It
// has what's needed to take the way back out if there are none.
data Detour { slot: PointId, wanted: Earlier, depth: Int, lines_before: Int, causes_before: Int }

// An earlier node that's being looked into.
data Entered {
  before: PointId,
  after: PointId,
  inner_end: PointId,
  depth: Int,
  lines_before: Int,
  is_sibling: Bool,
  filled_by: Frame?,  // the call that was left, to look into its fill
}

// Works backward from the fault, so `lines` is in reverse. A cause is a node that passed over a
// heading, between a skipped level and the heading before it.
type Tracer {
  chart: read Chart,
  clues: read Clues?,       // for as long as causes are wanted
  calls: List<Frame> = [],  // those that lead to the current context, outermost first
  wanted: Earlier,
  lines: List<Line> = [],
  steps_taken: Int = 0,
  slots_shown: Set<(PointId, PointId)> = Set(),
  causes: Int = 0,
  ways_without_causes: Set<(PointId, PointId, Leads)> = Set(),
}

// `route` is the calls that lead from a component to the fault, and then the fault's point. Only a
// skipped level has `clues`.
pub fn lines(chart: Chart, clues: read Clues?, route: [PointId], fault: Fault) -> List<Line> {
  wanted: Earlier = match fault {
    :not_permitted(_, _) | :forbidden(_, _) | :skipped_level(_, 0) => :nothing
    :out_of_order(_, _) | :missing(_, _) => :siblings
    :skipped_level(_, _) => :last_heading
  }

  var tracer = Tracer { chart, clues, wanted }
  for call in route[..route.size - 1] { tracer.calls.push(tracer.frame_for(call)) }
  tracer.climb(route[route.size - 1], fault.ruling_element())
  outermost = tracer.lines.map(line => line.depth).min() else panic("a fault is at an element")
  tracer.lines.reversed().map(line => Line { ..line, depth: line.depth - outermost })
}

fn Tracer.climb(edit self, fault_point: PointId, take ruling_element: Tag?) {
  if @chart.next_node(fault_point) is not none { @show(fault_point, fault_point, 0, "here") }
  var point = fault_point, depth = 0
  loop {
    @show_earlier(point, depth)
    outer = @step_out(point, edit depth) else return
    tag = @chart.opening_tag(outer)
    var note = @last_heading_note(tag)
    if tag is not none and tag == ruling_element {
      note = "its rule is broken"
      ruling_element = none
      @wanted = :nothing
    }

    if @label(outer, point) is not none { depth -= 1 }
    @show(outer, point, depth, note)
    point = outer
  }
}

// Returns the point before the node that renders this point's block.
fn Tracer.step_out(edit self, id: PointId, edit depth: Int) -> PointId? {
  visit_id = @chart.point(id).visit
  visit = @chart.visit(visit_id)
  if visit.block == @chart.context(visit.context).body { return @step_out_of_body(edit depth) }
  match @chart.visit_links(visit_id).entrances[0] {
    :within(outer) => outer
    :fill(call, slot) => @step_out_of_fill(call, slot, depth)
  }
}

fn Tracer.step_out_of_fill(edit self, call: PointId, slot: PointId, depth: Int) -> PointId {
  var frame = @frame_for(call)

  // Each way from a call to its slot is shown once, since repeats can multiply at every layer.
  if not @slots_shown.put((call, slot)) {
    if @clues is none or @ways_without_causes.has((call, slot, frame.leads)) { return call }
    wanted = replace(edit @wanted, :nothing)
    frame.detour = Detour { slot, wanted, depth, lines_before: @lines.size, causes_before: @causes }
  }

  @calls.push(frame)
  slot
}

fn Tracer.step_out_of_body(edit self, edit depth: Int) -> PointId? {
  frame = try @calls.pop()
  detour = frame.detour else return frame.call
  @wanted = detour.wanted
  if @causes == detour.causes_before {
    @lines.truncate(detour.lines_before)
    depth = detour.depth
    @ways_without_causes.add((frame.call, detour.slot, frame.leads))
  }

  frame.call
}

fn Tracer.frame_for(self, call: PointId) -> Frame {
  Frame { call, leads: @clues?.leads_in(call, @leads()) else [] }
}

fn Tracer.leads(self) -> [Clue] {
  if @calls.last() is some(frame) { frame.leads } else { [] }
}

// Shows what's wanted of the nodes that were rendered before `end` in its block.
fn Tracer.show_earlier(edit self, end: PointId, depth: Int) {
  if @wanted is :nothing { return @look_back(end, depth) }
  step = @chart.step_to(end) else return
  (lines_before, causes_before, clues) = (@lines.size, @causes, @clues)
  @look_back(end, depth)
  if @steps_taken <= max_earlier_steps { return }
  @lines.truncate(lines_before)
  @cut_short(step.previous, depth)

  // Causes can be found at any distance.
  @causes = causes_before
  @clues = clues
  @look_back(end, depth)
}

// It keeps its own stack, since there's no limit on depth across components.
fn Tracer.look_back(edit self, end: PointId, outer_depth: Int) {
  var point = end, depth = outer_depth, entered = List<Entered>(), is_too_deep = false
  loop {
    // A way that's longer than the chart repeats itself, and may do so exponentially often.
    if entered.size > max(max_earlier_steps, @chart.points.size) {
      is_too_deep = true
      @clues = none
    }

    if @next_step(point, depth) is some(after) {
      node = @enter(after, depth)
      if @label(node.before, node.inner_end) is not none { depth += 1 }
      point = node.inner_end
      is_sibling_element = node.is_sibling and @chart.opening_tag(node.before) is not none
      entered.push(node)
      if not is_sibling_element { continue }
    }

    node = entered.pop() else break
    point = node.before
    depth = node.depth
    @leave(node)
  }

  if is_too_deep { @cut_short(point, depth) }
}

// Returns the point after the next node to look into, at or before this one in its block.
fn Tracer.next_step(edit self, point: PointId, depth: Int) -> PointId? {
  if @wanted is :nothing { return (try @clues).last_up_to(point, @leads()) }
  step = try @chart.step_to(point)
  @steps_taken += 1
  has_enough = @wanted is :siblings and @lines.size >= max_earlier_lines
  if not has_enough and @steps_taken <= max_earlier_steps { return point }
  @cut_short(step.previous, depth)
  @wanted = :nothing
  @clues = none
  none
}

fn Tracer.enter(edit self, after: PointId, depth: Int) -> Entered {
  step = @chart.step_to(after) else panic("the point is after a node")
  before = step.previous
  inner_end = step.inner_end else @end_of_fill(before, after)
  if @chart.node_at(before).kind is :call(_, _, _) {
    // Leads are slow to work out, and most uses have nothing to do with headings.
    needs_leads = @clues is some(clues) and clues.involves_heading(after, @leads())
    @calls.push(if needs_leads { @frame_for(before) } else { Frame { call: before, leads: [] } })
  }

  filled_by = if step.inner_end is none { @calls.pop() } else { none }
  is_sibling = @wanted is :siblings
  Entered { before, after, inner_end, depth, lines_before: @lines.size, is_sibling, filled_by }
}

fn Tracer.leave(edit self, node: Entered) {
  if @chart.node_at(node.before).kind is :call(_, _, _) { _ = @calls.pop() }
  if node.filled_by is some(call) { @calls.push(call) }
  note = @last_heading_note(@chart.opening_tag(node.before))
  if node.is_sibling or note is not none or @lines.size > node.lines_before {
    @show(node.before, node.inner_end, node.depth, note)
  } else if @clues is some(clues) and clues.passes_over_heading(node.after, @leads()) {
    @show_cause(node)
  }
}

fn Tracer.show_cause(edit self, node: Entered) {
  @causes += 1
  if @causes > max_causes {
    @cut_short(node.before, node.depth)
    @clues = none
  } else if @label(node.before, node.inner_end) is some(text) {
    @add_line(node.before, node.depth, text, none)
  } else {
    turn = @chart.step_to(node.inner_end) else panic("only a loop that runs has no label")
    @show(turn.previous, node.inner_end, node.depth, none)
  }
}

// Finds where the caller's fill ended, given the points before and after its slot.
fn Tracer.end_of_fill(self, before: PointId, after: PointId) -> PointId {
  frame = @calls.last() else panic("no fault depends on what comes before an unknown slot")
  @chart.calls[frame.call].passages[@chart.passage(before, after)]
}

// A heading ends every search but that for siblings. Returns a note if it was being looked for.
fn Tracer.last_heading_note(edit self, tag: Tag?) -> Text? {
  if level_of(try tag) is none { return none }
  @clues = none
  if @wanted is not :last_heading { return none }
  @wanted = :nothing
  "the heading before it"
}

// Describes the node at `outer`, in a rendering that passes through `inner`.
fn Tracer.label(self, outer: PointId, inner: PointId) -> Text? {
  block = @chart.block_at(inner)
  match @chart.node_at(outer).kind {
    :element(tag, _) => show_tag(tag)
    :choice(branches) => branches.first_where(branch => branch.body == block)?.label
    :repeat(label, _) => label
    :call(name, _, _) => "<{name}>"
    :slot(name, fallback) => if block == fallback {
      show_unfilled_slot(name)
    } else {
      show_slot(name)
    }
  }
}

fn Tracer.show(edit self, outer: PointId, inner: PointId, depth: Int, note: Text?) {
  if @label(outer, inner) is some(text) { @add_line(outer, depth, text, note) }
}

fn Tracer.cut_short(edit self, id: PointId, depth: Int) {
  if @lines.last()?.text != "…" { @add_line(id, depth, "…", none) }
}

fn Tracer.add_line(edit self, id: PointId, depth: Int, text: Str, note: Text?) {
  component = @chart.context(@chart.context_at(id)).component
  @lines.push(Line { at: @chart.node_at(id).at, component, depth, text, note })
}
