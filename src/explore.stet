// Follows a watcher through every way to render each component. The result is exact: a state is
// recorded at a point if, and only if, some choice of branches and loop counts leads to it.
//
// A call first enters its component with nothing known about its fills. When the body reaches a
// slot, the caller renders that fill from that state, and then enters the component again with the
// passages that it found. All of this runs from queues, so depth costs no stack.
import ./chart {
  Call, Chart, Context, ContextId, ContextLinks, Entrance, Passage, Point, PointId, StateId, Step,
  Visit, VisitId, VisitLinks,
}
import ./interning { intern }
import ./markup { BlockId, Component, Markup }
import ./pattern { Tag }
import ./rules { Rules }

// A state machine that reads the rendered elements in document order. It sees no components, so it
// can't tell whether content was wrapped in one. It must have finitely many states.
pub trait Watcher {
  // The states at the start of an element's children.
  inside(self, rules: Rules, tag: Tag) -> List<Self>

  // The state after an element that opened in this state, and whose children ended in `inner`.
  after(self, rules: Rules, tag: Tag, inner: Self) -> Self

  // The states after a slot whose content isn't known.
  after_unknown(self, rules: Rules, slot: Text) -> List<Self>

  // The state in which such a slot's fallback is explored.
  before_unknown_fallback(take self, _slot: Text) -> Self { self }
}

pub type Exploration<W: Watcher + Key + Copy + Owned> {
  pub readonly chart: Chart,
  rules: read Rules,
  states: Set<W> = Set(),
  calls_with_new_passages: Set<PointId> = Set(),
}

// What's in the slots of the component that a rendering starts from.
pub type RootSlots = unknown | unfilled

pub fn explore<W: Watcher + Key + Copy + Owned>(
  rules: Rules,
  markup: Markup,
  root_slots: RootSlots,
  start: fn(Component) -> W,
) -> Exploration<W> {
  var exploration = Exploration<W> { chart: Chart { markup }, rules }
  for name, component in markup.components {
    entry = exploration.number(start(component))
    filled_slots: List<Text>? = if root_slots is :unknown { none } else { [] }
    body = component.body
    context = exploration.add_context(Context { component: name, body, entry, filled_slots })
    root = exploration.add_visit(Visit { context, block: body, entry })
    exploration.chart.roots[name] = root
  }

  exploration.run()
  exploration
}

pub fn Exploration.state_at(self, id: PointId) -> read W {
  @states.key_at(Int(@chart.point(id).state))
}

fn Exploration.number(edit self, state: W) -> StateId { StateId(intern(edit @states, state)) }

fn Exploration.add_context(edit self, context: Context) -> ContextId {
  ContextId(@chart.contexts.position_or_insert(context, ContextLinks {}))
}

fn Exploration.add_visit(edit self, visit: Visit) -> VisitId {
  id = VisitId(@chart.visits.position_or_insert(visit, VisitLinks {}))
  _ = @chart.points.position_or_insert(Point { visit: id, position: 0, state: visit.entry }, none)
  id
}

// The chart's points are their own queue. Calls wait until it's empty, so that passages that are
// found together make only one new context.
fn Exploration.run(edit self) {
  var done = 0
  while done < @chart.points.size or not @calls_with_new_passages.is_empty() {
    if done < @chart.points.size {
      @continue_from(PointId(done))
      done += 1
    } else {
      for call in replace(edit @calls_with_new_passages, Set()) { @enter_component(call) }
    }
  }
}

fn Exploration.continue_from(edit self, id: PointId) {
  node = copy @chart.next_node(id) else return @end_visit(id)
  state = @chart.point(id).state
  match node.kind {
    :element(tag, children) => for inner in @state_at(id).inside(@rules, tag) {
      @enter_block(id, children, @number(inner))
    }
    :choice(branches) => for branch in branches { @enter_block(id, branch.body, state) }
    :repeat(_, body) => @enter_block(id, body, state)
    :slot(name, fallback) => @enter_slot(id, name, fallback)
    :call(_, _) => @enter_component(id)
  }
}

fn Exploration.enter_block(edit self, id: PointId, block: BlockId, entry: StateId) {
  @enter(Visit { context: @chart.context_at(id), block, entry }, :within(id))
}

fn Exploration.enter(edit self, visit: Visit, entrance: Entrance) {
  id = @add_visit(visit)
  @chart.visit_links(id).entrances.push(entrance)
  for end in copy @chart.visit_links(id).ends { @leave(entrance, end) }
}

fn Exploration.end_visit(edit self, end: PointId) {
  id = @chart.point(end).visit
  @chart.visit_links(id).ends.push(end)
  for entrance in copy @chart.visit_links(id).entrances { @leave(entrance, end) }
}

fn Exploration.enter_component(edit self, call: PointId) {
  :call(name, fills) = copy @chart.node_at(call).kind else panic("the point is at a call")
  body = @chart.markup.components[name].body
  entry = @chart.point(call).state
  passages = @chart.calls.get(call).map(known => known.passages.keys().sorted()) else []
  filled_slots = fills.keys().sorted()
  context = @add_context(Context { component: name, body, entry, filled_slots, passages })

  @chart.context_links(context).callers.push(call)
  @enter(Visit { context, block: body, entry }, :within(call))
  for (slot, _), slot_point in copy @chart.context_links(context).slot_points {
    @enter_fill(call, slot, slot_point)
  }
}

fn Exploration.enter_slot(edit self, id: PointId, slot: Text, fallback: BlockId) {
  state = @chart.point(id).state
  context_id = @chart.context_at(id)
  context = @chart.context(context_id)
  filled_slots = context.filled_slots else {
    for next in @state_at(id).after_unknown(@rules, slot) {
      @advance(Step { previous: id }, @number(next))
    }

    return @enter_block(id, fallback, @number(@state_at(id).before_unknown_fallback(slot)))
  }

  if not filled_slots.has(slot) { return @enter_block(id, fallback, state) }
  for passage in context.passages.filter(each => each.entry == state and each.slot == slot) {
    @advance(Step { previous: id }, passage.exit)
  }

  edit links = @chart.context_links(context_id)
  if links.slot_points.has((slot, state)) { return }
  links.slot_points[(slot, state)] = id
  for call in copy links.callers { @enter_fill(call, slot, id) }
}

fn Exploration.enter_fill(edit self, call: PointId, slot: Text, slot_point: PointId) {
  entry = @chart.point(slot_point).state
  if not @chart.calls.get_or_insert(call, Call {}).rendered_slots.put((slot, entry)) { return }
  :call(_, fills) = @chart.node_at(call).kind else panic("the point is at a call")
  visit = Visit { context: @chart.context_at(call), block: fills[slot], entry }
  @enter(visit, :fill(call, slot_point))
}

fn Exploration.leave(edit self, entrance: Entrance, end: PointId) {
  match entrance {
    :within(id) => @leave_node(id, end)
    :fill(call, slot_point) => {
      :slot(slot, _) = @chart.node_at(slot_point).kind else panic("the point is at a slot")
      entry = @chart.point(slot_point).state
      passage = Passage { slot, entry, exit: @chart.point(end).state }
      @chart.calls[call].passages[passage] = end
      @calls_with_new_passages.add(call)
    }
  }
}

fn Exploration.leave_node(edit self, id: PointId, end: PointId) {
  step = Step { previous: id, inner_end: end }
  exit = @chart.point(end).state
  match @chart.node_at(id).kind {
    :element(tag, _) => {
      next = @state_at(id).after(@rules, tag, @state_at(end))
      @advance(step, @number(next))
    }
    :repeat(_, _) => {
      @advance(step, exit)
      _ = @chart.points.position_or_insert(Point { ..@chart.point(id), state: exit }, step)
    }
    // An unknown slot's fallback is checked, but what follows can't count on it.
    :slot(_, _) if @chart.unknown_slot(id) is not none => {}
    :slot(_, _) | :choice(_) | :call(_, _) => @advance(step, exit)
  }
}

fn Exploration.advance(edit self, step: Step, state: StateId) {
  previous = @chart.point(step.previous)
  next = Point { visit: previous.visit, position: previous.position + 1, state }
  _ = @chart.points.position_or_insert(next, step)
}
