// Reads one rendering that has a fault back out of the chart.
import ./chart { Chart, Passage, PointId, Step }
import ./headings { level_of }
import ./markup { show_slot, show_unfilled_slot }
import ./pattern { Tag, show_tag }
import ./problems { Fault }
import ./source { Location }

// The way down to a fault is always shown. What comes before it can be exponentially long, so that
// is cut short with an ellipsis.
const max_earlier_lines = 20
const max_earlier_steps = 5000

pub data Line { at: Location, component: Text, depth: Int, text: Text, note: Text? }

// What has to be shown of the content before the fault.
type Earlier = nothing | siblings | last_heading

// Works backward from the fault, so `lines` is in reverse.
type Tracer {
  chart: read Chart,
  calls: List<PointId>,  // those that lead to the current context, outermost first
  wanted: Earlier,
  lines: List<Line> = [],
  steps_taken: Int = 0,
  slots_shown: Set<(PointId, PointId)> = Set(),
}

// `route` is the calls that lead from a component to the fault, and then the fault's point.
pub fn lines(chart: Chart, route: [PointId], fault: Fault) -> List<Line> {
  wanted: Earlier = match fault {
    :not_permitted(_, _) | :forbidden(_, _) | :skipped_level(_, 0) => :nothing
    :out_of_order(_, _) | :missing(_, _) => :siblings
    :skipped_level(_, _) => :last_heading
  }

  var tracer = Tracer { chart, calls: route[..route.size - 1], wanted }
  tracer.climb(route[route.size - 1], fault.ruling_element())
  outermost = tracer.lines.map(line => line.depth).min() else panic("a fault is at an element")
  tracer.lines.reversed().map(line => Line { ..line, depth: line.depth - outermost })
}

fn Tracer.climb(edit self, fault_point: PointId, take ruling_element: Tag?) {
  if @chart.next_node(fault_point) is not none { @show(fault_point, fault_point, 0, "here") }
  var point = fault_point, depth = 0
  loop {
    @show_earlier(point, depth)
    outer = @step_out(point) else return
    tag = @chart.opening_tag(outer)
    var note = @last_heading_note(tag)
    if tag is not none and tag == ruling_element {
      note = "its rule is broken"
      ruling_element = none
      @wanted = :nothing
    }

    if @label(outer, point) is not none { depth -= 1 }
    @show(outer, point, depth, note)
    point = outer
  }
}

// Returns the point before the node that renders this point's block.
fn Tracer.step_out(edit self, id: PointId) -> PointId? {
  visit_id = @chart.point(id).visit
  visit = @chart.visit(visit_id)
  if visit.block == @chart.context(visit.context).body { return @calls.pop() }
  match @chart.visit_links(visit_id).entrances[0] {
    :within(outer) => outer
    :fill(call, slot) => {
      // Each way from a call to its slot is shown once, since repeats can multiply at every layer.
      if not @slots_shown.put((call, slot)) { return call }
      @calls.push(call)
      slot
    }
  }
}

// Shows what's wanted of the nodes that were rendered before `end` in its block.
fn Tracer.show_earlier(edit self, end: PointId, depth: Int) {
  if @wanted is :nothing { return }
  step = @chart.step_to(end) else return
  lines_before = @lines.size
  @look_back(end, depth)
  if @steps_taken > max_earlier_steps {
    @lines.truncate(lines_before)
    @add_line(step.previous, depth, "…", none)
  }
}

fn Tracer.look_back(edit self, end: PointId, depth: Int) {
  var point = end
  while @wanted is not :nothing and @chart.step_to(point) is some(step) {
    @steps_taken += 1
    has_enough = @wanted is :siblings and @lines.size >= max_earlier_lines
    if has_enough or @steps_taken > max_earlier_steps {
      @add_line(step.previous, depth, "…", none)
      @wanted = :nothing
      return
    }

    @look_into(step, point, depth)
    point = step.previous
  }
}

fn Tracer.look_into(edit self, step: Step, after: PointId, depth: Int) {
  node = step.previous
  tag = @chart.opening_tag(node)
  is_sibling = @wanted is :siblings
  lines_before = @lines.size

  inner_end = step.inner_end else @end_of_fill(node, after)
  inner_depth = if @label(node, inner_end) is none { depth } else { depth + 1 }
  if @chart.node_at(node).kind is :call(_, _, _) {
    @calls.push(node)
    @look_back(inner_end, inner_depth)
    _ = @calls.pop()
  } else if step.inner_end is none {
    call = @calls.pop() else panic("a filled slot has a caller")
    @look_back(inner_end, inner_depth)
    @calls.push(call)
  } else if tag is none or not is_sibling {
    @look_back(inner_end, inner_depth)
  }

  note = @last_heading_note(tag)
  if is_sibling or note is not none or @lines.size > lines_before {
    @show(node, inner_end, depth, note)
  }
}

// Finds where the caller's fill ended, given the points before and after its slot.
fn Tracer.end_of_fill(self, before: PointId, after: PointId) -> PointId {
  :slot(slot, _) = @chart.node_at(before).kind else panic("other steps record their inner end")
  call = @calls.last() else panic("no fault depends on what comes before an unknown slot")
  passage = Passage { slot, entry: @chart.point(before).state, exit: @chart.point(after).state }
  @chart.calls[call].passages[passage]
}

// If this is the heading that's being looked for, ends the search and returns a note for it.
fn Tracer.last_heading_note(edit self, tag: Tag?) -> Text? {
  if @wanted is not :last_heading or level_of(try tag) is none { return none }
  @wanted = :nothing
  "the heading before it"
}

// Describes the node at `outer`, in a rendering that passes through `inner`.
fn Tracer.label(self, outer: PointId, inner: PointId) -> Text? {
  block = @chart.visit(@chart.point(inner).visit).block
  match @chart.node_at(outer).kind {
    :element(tag, _) => show_tag(tag)
    :choice(branches) => branches.first_where(branch => branch.body == block)?.label
    :repeat(label, _) => label
    :call(name, _, _) => "<{name}>"
    :slot(name, fallback) => if block == fallback {
      show_unfilled_slot(name)
    } else {
      show_slot(name)
    }
  }
}

fn Tracer.show(edit self, outer: PointId, inner: PointId, depth: Int, note: Text?) {
  if @label(outer, inner) is some(text) { @add_line(outer, depth, text, note) }
}

fn Tracer.add_line(edit self, id: PointId, depth: Int, text: Str, note: Text?) {
  component = @chart.context(@chart.context_at(id)).component
  @lines.push(Line { at: @chart.node_at(id).at, component, depth, text, note })
}
