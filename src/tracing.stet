// Reads one rendering that has a fault back out of the chart. clues.stet says what causes, clues
// and leads are.
import ./chart { Chart, PointId, Step }
import ./clues { Clue, Clues, Leads }
import ./headings { level_of }
import ./markup { show_slot, show_unfilled_slot }
import ./pattern { Tag, show_tag }
import ./problems { Fault }
import ./source { Location }

// The way down to a fault is always shown. What comes before it can be exponentially long, so that
// is cut short with an ellipsis.
const max_earlier_lines = 20
const max_earlier_steps = 5000
const max_causes = 20

// How deep a way into a cause is followed, once it's known to repeat itself.
const max_repeating_depth = 5000

pub data Line { at: Location, component: Text, depth: Int, text: Text, note: Text? }

// What's still being looked for, in the content before the fault.
data Wanted { siblings: Bool = false, last_heading: Bool = false, causes: Bool = false }

// Clues go straight to causes. Anything else takes a look at each node in turn.
fn Wanted.needs_every_step(self) -> Bool { @siblings or @last_heading }
fn Wanted.only_causes(self) -> Wanted { Wanted { causes: @causes } }

// A state that the Tracer can rewind to, if what it showed next isn't worth keeping.
data Checkpoint { wanted: Wanted, depth: Int, line_count: Int, cause_count: Int }

data Frame { call: PointId, leads: Leads, detour: Detour? = none }

// A way into a slot that's followed again, only for the causes that this use may have on it.
data Detour { slot: PointId, start: Checkpoint }

// An earlier node that's being looked into.
data Entered {
  before: PointId,
  after: PointId,
  inner_end: PointId,
  depth: Int,
  lines_before: Int,
  is_sibling: Bool,
  filled_by: Frame?,  // the call that was left, to look into its fill
}

// Works backward from the fault, so `lines` is in reverse.
type Tracer {
  chart: read Chart,
  heading_clues: read Clues?,
  calls: List<Frame> = [],  // those that lead to the current context, outermost first
  wanted: Wanted,
  depth: Int = 0,  // of the next line, where the fault's is 0
  lines: List<Line> = [],
  cause_count: Int = 0,
  steps_taken: Int = 0,
  slots_shown: Set<(PointId, PointId)> = Set(),
  ways_without_causes: Set<(PointId, PointId, Leads)> = Set(),
}

// `route` is the calls that lead from a component to the fault, and then the fault's point. Only a
// skipped level has `clues`.
pub fn lines(chart: Chart, clues: read Clues?, route: [PointId], fault: Fault) -> List<Line> {
  wanted = match fault {
    :not_permitted(_, _) | :forbidden(_, _) => Wanted {}
    :out_of_order(_, _) | :missing(_, _) => Wanted { siblings: true }
    :skipped_level(_, 0) => Wanted { causes: true }
    :skipped_level(_, _) => Wanted { last_heading: true, causes: true }
  }

  var tracer = Tracer { chart, heading_clues: clues, wanted }
  for call in route[..route.size - 1] { tracer.calls.push(tracer.frame_for(call)) }
  tracer.climb(route[route.size - 1], fault.ruling_element())
  outermost = tracer.lines.map(line => line.depth).min() else panic("a fault is at an element")
  tracer.lines.reversed().map(line => Line { ..line, depth: line.depth - outermost })
}

fn Tracer.clues(self) -> read Clues { @heading_clues else panic("only a skipped level has causes") }

fn Tracer.checkpoint(self) -> Checkpoint {
  Checkpoint { wanted: @wanted, depth: @depth, line_count: @lines.size, cause_count: @cause_count }
}

fn Tracer.rewind(edit self, earlier: Checkpoint) {
  @wanted = earlier.wanted
  @depth = earlier.depth
  @lines.truncate(earlier.line_count)
  @cause_count = earlier.cause_count
}

fn Tracer.climb(edit self, fault_point: PointId, take ruling_element: Tag?) {
  if @chart.next_node(fault_point) is not none { @show(fault_point, fault_point, "here") }
  var point = fault_point
  loop {
    @show_earlier(point)
    outer = @step_out(point) else return
    tag = @chart.opening_tag(outer)
    var note = @last_heading_note(tag)
    if tag is not none and tag == ruling_element {
      note = "its rule is broken"
      ruling_element = none
      @wanted.siblings = false
    }

    if @label(outer, point) is not none { @depth -= 1 }
    @show(outer, point, note)
    point = outer
  }
}

// Returns the point before the node that renders this point's block.
fn Tracer.step_out(edit self, id: PointId) -> PointId? {
  visit_id = @chart.point(id).visit
  visit = @chart.visit(visit_id)
  if visit.block == @chart.context(visit.context).body { return @step_out_of_body() }
  match @chart.visit_links(visit_id).entrances[0] {
    :within(outer) => outer
    :fill(call, slot) => @step_out_of_fill(call, slot)
  }
}

fn Tracer.step_out_of_fill(edit self, call: PointId, slot: PointId) -> PointId {
  var frame = @frame_for(call)

  // Each way from a call to its slot is shown once, since repeats can multiply at every layer.
  if not @slots_shown.put((call, slot)) {
    if not @wanted.causes or @ways_without_causes.has((call, slot, frame.leads)) { return call }
    frame.detour = Detour { slot, start: @checkpoint() }
    @wanted = @wanted.only_causes()
  }

  @calls.push(frame)
  slot
}

fn Tracer.step_out_of_body(edit self) -> PointId? {
  frame = try @calls.pop()
  detour = frame.detour else return frame.call

  // What the detour put aside is wanted again, but a search for causes that ended on it stays
  // ended.
  still_wanted = Wanted { ..detour.start.wanted, causes: @wanted.causes }
  if @cause_count == detour.start.cause_count {
    @rewind(detour.start)
    @ways_without_causes.add((frame.call, detour.slot, frame.leads))
  }

  @wanted = still_wanted
  frame.call
}

fn Tracer.frame_for(self, call: PointId) -> Frame {
  Frame { call, leads: if @wanted.causes { @clues().leads_in(call, @leads()) } else { [] } }
}

fn Tracer.leads(self) -> [Clue] {
  if @calls.last() is some(frame) { frame.leads } else { [] }
}

// Shows what's wanted of the nodes that were rendered before `end` in its block.
fn Tracer.show_earlier(edit self, end: PointId) {
  start = @checkpoint()
  @look_back(end)
  ran_out_of_steps = start.wanted.needs_every_step() and @steps_taken > max_earlier_steps
  if not ran_out_of_steps { return }

  // One ellipsis stands for all of those nodes, apart from the causes, which cost no steps.
  @rewind(start)
  @cut_short(@step_to(end).previous)
  @wanted = @wanted.only_causes()
  @look_back(end)
}

// It keeps its own stack, since there's no limit on depth across components.
fn Tracer.look_back(edit self, end: PointId) {
  var point = end, entered = List<Entered>(), is_too_deep = false
  loop {
    // A way that's longer than the chart repeats itself, and may do so exponentially often.
    if entered.size > max(max_repeating_depth, @chart.points.size) {
      is_too_deep = true
      @wanted.causes = false
    }

    if @next_step(point) is some(after) {
      node = @enter(after)
      point = node.inner_end
      is_sibling_element = node.is_sibling and @chart.opening_tag(node.before) is not none
      entered.push(node)
      if not is_sibling_element { continue }
    }

    node = entered.pop() else break
    point = node.before
    @leave(node)
  }

  if is_too_deep { @cut_short(point) }
}

// Returns the point after the next node to look into, at or before this one in its block.
fn Tracer.next_step(edit self, point: PointId) -> PointId? {
  if not @wanted.needs_every_step() {
    return if @wanted.causes { @clues().last_up_to(point, @leads()) } else { none }
  }

  step = try @chart.step_to(point)
  @steps_taken += 1
  has_enough = @wanted.siblings and @lines.size >= max_earlier_lines
  if not has_enough and @steps_taken <= max_earlier_steps { return point }
  @cut_short(step.previous)
  @wanted = Wanted {}
  none
}

fn Tracer.step_to(self, after: PointId) -> Step {
  @chart.step_to(after) else panic("the point is after a node")
}

fn Tracer.enter(edit self, after: PointId) -> Entered {
  step = @step_to(after)
  before = step.previous
  inner_end = step.inner_end else @end_of_fill(before, after)
  if @chart.node_at(before).kind is :call(_, _, _) {
    // Leads are slow to work out, and most uses have nothing to do with headings.
    needs_leads = @wanted.causes and @clues().involves_heading(after, @leads())
    @calls.push(if needs_leads { @frame_for(before) } else { Frame { call: before, leads: [] } })
  }

  filled_by = if step.inner_end is none { @calls.pop() } else { none }
  (depth, is_sibling) = (@depth, @wanted.siblings)
  if @label(before, inner_end) is not none { @depth += 1 }
  Entered { before, after, inner_end, depth, lines_before: @lines.size, is_sibling, filled_by }
}

fn Tracer.leave(edit self, node: Entered) {
  @depth = node.depth
  if @chart.node_at(node.before).kind is :call(_, _, _) { _ = @calls.pop() }
  if node.filled_by is some(call) { @calls.push(call) }
  note = @last_heading_note(@chart.opening_tag(node.before))
  if node.is_sibling or note is not none or @lines.size > node.lines_before {
    @show(node.before, node.inner_end, note)
  } else if @wanted.causes and @clues().passes_over_heading(node.after, @leads()) {
    @show_cause(node)
  }
}

fn Tracer.show_cause(edit self, node: Entered) {
  @cause_count += 1
  if @cause_count > max_causes {
    @cut_short(node.before)
    @wanted.causes = false
  } else if @label(node.before, node.inner_end) is some(text) {
    @add_line(node.before, text, none)
  } else {
    // Only a loop that runs has no label. That's on the turn inside it.
    @show(@step_to(node.inner_end).previous, node.inner_end, none)
  }
}

// Finds where the caller's fill ended, given the points before and after its slot.
fn Tracer.end_of_fill(self, before: PointId, after: PointId) -> PointId {
  frame = @calls.last() else panic("no fault depends on what comes before an unknown slot")
  @chart.calls[frame.call].passages[@chart.passage(before, after)]
}

// A heading ends every search but that for siblings. Returns a note if it was being looked for.
fn Tracer.last_heading_note(edit self, tag: Tag?) -> Text? {
  if level_of(try tag) is none { return none }
  @wanted.causes = false
  if not @wanted.last_heading { return none }
  @wanted.last_heading = false
  "the heading before it"
}

// Describes the node at `outer`, in a rendering that passes through `inner`.
fn Tracer.label(self, outer: PointId, inner: PointId) -> Text? {
  block = @chart.block_at(inner)
  match @chart.node_at(outer).kind {
    :element(tag, _) => show_tag(tag)
    :choice(branches) => branches.first_where(branch => branch.body == block)?.label
    :repeat(label, _) => label
    :call(name, _, _) => "<{name}>"
    :slot(name, fallback) => if block == fallback {
      show_unfilled_slot(name)
    } else {
      show_slot(name)
    }
  }
}

fn Tracer.show(edit self, outer: PointId, inner: PointId, note: Text?) {
  if @label(outer, inner) is some(text) { @add_line(outer, text, note) }
}

fn Tracer.cut_short(edit self, id: PointId) {
  if @lines.last()?.text != "…" { @add_line(id, "…", none) }
}

fn Tracer.add_line(edit self, id: PointId, text: Str, note: Text?) {
  component = @chart.context(@chart.context_at(id)).component
  @lines.push(Line { at: @chart.node_at(id).at, component, depth: @depth, text, note })
}
