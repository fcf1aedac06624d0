// Follows a watcher through every way to render each component. The result is exact: a state is
// recorded at a point if, and only if, some choice of props, branches and loop counts leads to it.
//
// A call first enters its component with nothing known about its fills. When the body reaches a
// slot, the caller renders that fill from that state, and then enters the component again with the
// passages that it found. All of this runs from queues, so depth costs no stack.
part proofs/explore, proofs/nothing_missed, proofs/reasons, proofs/nothing_invented

import ./chart {
  Call, Chart, Context, ContextId, ContextLinks, Entrance, Passage, Point, PointId, StateId, Step,
  Visit, VisitId, VisitLinks,
}
import ./interning { intern }
import ./markup { BlockId, Component, Markup, Node, may_take, open_branches }
import ./pattern { Tag }
import ./props { Combination, is_combination }
import ./rendering { Piece, Use, can_render, goes_on, renders, renders_one }
import ./rules { Rules }
import ./sights {
  Scene, Sight, can_see, can_see_in, sees, sees_in, state_after, state_before_fallback,
  states_after_unknown, states_inside,
}

// A state machine that reads the rendered elements in document order. It sees no components, so it
// can't tell whether content was wrapped in one. It must have finitely many states.
pub trait Watcher: Key + Copy + Owned {
  // The states at the start of an element's children.
  inside(self, rules: Rules, tag: Tag) -> List<Self>
    claim result.size > 0

  // The state after an element that opened in this state, and whose children ended in `inner`.
  after(self, rules: Rules, tag: Tag, inner: Self) -> Self

  // The states after a slot whose content isn't known.
  after_unknown(self, rules: Rules, slot: Text) -> List<Self>

  // The state in which such a slot's fallback is explored.
  before_unknown_fallback(take self, _slot: Text) -> Self { self }
}

pub type Exploration<W: Watcher> {
  pub readonly chart: Chart,
  pub readonly rules: read Rules,
  states: Set<W> = Set(),
  calls_with_new_passages: Set<PointId> = Set(),
  pub readonly starts: ProofOnly<List<Visit>> = proof_only([]),
}

// What's in the slots of the component that a rendering starts from.
pub type RootSlots = unknown | unfilled

pub fn explore<W: Watcher>(
  rules: Rules,
  markup: Markup,
  root_slots: RootSlots,
  start: fn(Component) -> W,
) -> Exploration<W> {
  claim identical(result.chart.markup, markup) and identical(result.rules, rules)
  claim result.is_finished() and result.has_reasons()
  claim if root_slots is :unknown {
    every _, component in markup.components { result.has_started_all(component, start(component)) }
  }

  claim if root_slots is :unknown { result.starts_on_their_own() }
  claim every visit in result.starts {
    any _, each in markup.components { result.starts_with(visit, each, start(each)) }
  }

  var exploration = Exploration<W> { chart: Chart { markup }, rules }
  for name, component in markup.components {
    // Adding roots leaves no work undone, and each definition so far has all of its roots.
    invariant identical(exploration.chart.markup, markup) and identical(exploration.rules, rules)
    invariant exploration.owes_nothing() and exploration.has_reasons()
    invariant if root_slots is :unknown {
      every key, each in markup.components {
        _rest.has(key) or exploration.has_started_all(each, start(each))
      }
    }

    exploration.add_roots(name, component, root_slots, start(component))
  }

  exploration.run()
  exploration
}

fn Exploration.add_roots(edit self, name: Str, component: Component, slots: RootSlots, state: W) {
  proved require @has_reasons()
  claim @builds_on(old self)
  claim if slots is :unknown { @has_started_all(component, state) }
  claim if slots is :unknown and (old self).starts_on_their_own() { @starts_on_their_own() }
  claim every visit in @starts {
    (old @starts).has(visit) or @starts_with(visit, component, state)
  }

  combinations = props.combinations(component.props)
  for done, own in combinations {
    invariant if slots is :unknown {
      every earlier in 0..done { @has_started(component.body, combinations[earlier], state) }
    }

    @add_root(name, component, own, slots, state)
  }
}

fn Exploration.add_root(
  edit self,
  name: Str,
  component: Component,
  own: Combination,
  slots: RootSlots,
  state: W,
) {
  proved require @has_reasons(), is_combination(component.props, own)
  claim @builds_on(old self)
  claim if slots is :unknown { @has_started(component.body, own, state) }
  claim if slots is :unknown and (old self).starts_on_their_own() { @starts_on_their_own() }
  claim every visit in @starts {
    (old @starts).has(visit) or @starts_with(visit, component, state)
  }

  body = component.body
  entry = @number(state)
  filled_slots: List<Text>? = if slots is :unknown { none } else { [] }
  context = @add_context(Context { component: name, body, props: own, entry, filled_slots })
  visit = Visit { context, block: body, entry }
  spec before = self
  @starts = proof_only(@starts + [visit])
  prove @includes(before)
  prove @builds_on(before)
  root = @add_visit(visit)
  spec rooted = self
  @chart.roots.push(root)
  prove @includes(rooted)
}

pub fn Exploration.state_at(self, id: PointId) -> read W {
  @states.key_at(Int(@chart.point(id).state))
}

fn Exploration.number(edit self, state: W) -> StateId {
  proved require @has_reasons()
  claim @builds_on(old self)
  claim @find_state(result) == state

  StateId(intern(edit @states, state))
}

fn Exploration.add_context(edit self, context: Context) -> ContextId {
  proved require @has_reasons()
  claim @builds_on(old self)
  claim @chart.find_context(result) == context

  ContextId(@chart.contexts.position_or_insert(context, ContextLinks {}))
}

fn Exploration.add_visit(edit self, visit: Visit) -> VisitId {
  proved require @has_reasons(), @may_visit(visit, @chart.points.size)
  claim @builds_on(old self)
  claim @chart.find_visit(result) == visit
  claim @chart.points.has(Point { visit: result, position: 0, state: visit.entry })

  id = VisitId(@chart.visits.position_or_insert(visit, VisitLinks {}))
  prove @includes(old self)
  @add_point(Point { visit: id, position: 0, state: visit.entry }, none)
  id
}

fn Exploration.add_point(edit self, point: Point, step: Step?) {
  proved require @has_reasons(), @has_reason(point, @chart.points.size)
  claim @builds_on(old self)
  claim @chart.points.has(point)

  _ = @chart.points.position_or_insert(point, step)
}

// The chart's points are their own queue. Calls wait until it's empty, so that passages that are
// found together make only one new context.
fn Exploration.run(edit self) {
  proved require @owes_nothing() and @has_reasons()
  claim @includes(old self) and @is_finished()

  var done = 0
  while done < @chart.points.size or not @calls_with_new_passages.is_empty() {
    invariant @includes(old self) and @owes_nothing() and @has_reasons()
    invariant every id: PointId {
      if 0 <= Int(id) < done { @has_handled(id) }
    }

    if done < @chart.points.size {
      @continue_from(PointId(done))
      done += 1
    } else {
      @enter_waiting_calls()
    }
  }
}

fn Exploration.enter_waiting_calls(edit self) {
  proved require @owes_nothing() and @has_reasons()
  claim @includes(old self) and @owes_nothing() and @has_reasons()
  claim every id: PointId {
    if (old self).has_handled(id) { @has_handled(id) }
  }

  waiting = replace(edit @calls_with_new_passages, Set())
  spec emptied = self
  prove @includes(old self) and @owes_nothing() and @has_reasons()
  for call in waiting {
    invariant @builds_on(emptied)
    invariant every each in waiting { _rest.has(each) or @keeps_up_with(each) }

    @enter_call(call)
  }
}

fn Exploration.continue_from(edit self, id: PointId) {
  proved require @has_reasons()
  claim @builds_on(old self)
  claim @has_handled(id)

  node = copy @chart.next_node(id) else return @end_visit(id)
  state = @chart.point(id).state
  match node.kind {
    :element(tag, children) => @enter_element(id, tag, children)
    :choice(branches) => {
      open = open_branches(branches, @chart.props_at(id))
      for done, at in open {
        invariant @builds_on(old self)
        invariant every earlier in 0..done {
          @chart.has_entered_block(id, branches[open[earlier]].body, state)
        }

        @enter_block(id, branches[at].body, state)
      }
    }
    :repeat(_, body) => @enter_block(id, body, state)
    :slot(name, fallback) => @enter_slot(id, name, fallback)
    :call(_, _, _) => @enter_call(id)
  }
}

fn Exploration.enter_element(edit self, id: PointId, tag: Tag, children: BlockId) {
  proved require @has_reasons(), @chart.place(id)?.next == :element(tag, children)
  claim @builds_on(old self)
  claim if (old self).chart.place(id) is not none { @has_opened(id, tag, children) }

  inners = @state_at(id).inside(@rules, tag)
  for done, inner in inners {
    invariant @builds_on(old self)
    invariant every earlier in 0..done { @has_entered_in(id, children, inners[earlier]) }

    @enter_block(id, children, @number(inner))
  }
}

fn Exploration.enter_block(edit self, id: PointId, block: BlockId, entry: StateId) {
  proved require @has_reasons(),
    @chart.place(id) is some(at)
      and @leads_into(:within(id), Visit { context: at.context, block, entry }, @chart.points.size)
  claim @builds_on(old self)
  claim @chart.has_entered_block(id, block, entry)

  @enter(Visit { context: @chart.context_at(id), block, entry }, :within(id))
}

fn Exploration.enter(edit self, visit: Visit, entrance: Entrance) {
  proved require @has_reasons(), @leads_into(entrance, visit, @chart.points.size)
  claim @builds_on(old self)
  claim @chart.has_entered(visit, entrance)

  id = @add_visit(visit)
  spec visited = self
  @chart.visit_links(id).entrances.push(entrance)
  prove @includes(visited)
  prove @includes(old self)
  prove @explains(:entrance(id, entrance))
  prove @has_reasons()
  spec linked = self
  ends = copy @chart.visit_links(id).ends
  for done, end in ends {
    invariant @builds_on(linked)
    invariant every earlier in 0..done { @has_left(entrance, ends[earlier]) }

    prove linked.explains(:end(id, end))
    @leave(entrance, end)
  }
}

fn Exploration.end_visit(edit self, end: PointId) {
  proved require @has_reasons(), @chart.visit_ended_by(end) is not none
  claim @builds_on(old self)
  claim @chart.find_point(end) is some(point) and @chart.has_end(point.visit, end)

  id = @chart.point(end).visit
  @chart.visit_links(id).ends.push(end)
  spec linked = self
  prove @includes(old self)
  entrances = copy @chart.visit_links(id).entrances
  for done, entrance in entrances {
    invariant @builds_on(linked)
    invariant every earlier in 0..done { @has_left(entrances[earlier], end) }

    prove @explains(:entrance(id, entrance))
    @leave(entrance, end)
  }
}

// Each combination has a context of its own, so a prop has one value throughout a use.
fn Exploration.enter_call(edit self, call: PointId) {
  proved require @has_reasons()
  claim @builds_on(old self)
  claim @keeps_up_with(call)

  :call(name, _, given) = @chart.node_at(call).kind else panic("the point is at a call")
  combinations = given.combinations(@chart.props_at(call), @chart.markup.components[name].props)
  for done, combination in combinations {
    invariant @builds_on(old self)
    invariant every earlier in 0..done { @keeps_up_for(call, combinations[earlier]) }

    @enter_component(call, combination)
  }
}

fn Exploration.enter_component(edit self, call: PointId, given: Combination) {
  proved require @has_reasons(), @chart.may_call_with(call, given)
  claim @builds_on(old self)
  claim @keeps_up_for(call, given)

  :call(name, fills, _) = copy @chart.node_at(call).kind else panic("the point is at a call")
  body = @chart.markup.components[name].body
  entry = @chart.point(call).state
  passages = @chart.calls.get(call).map(known => known.passages.keys().sorted()) else []
  filled_slots = fills.keys().sorted()
  context =
    @add_context(Context { component: name, body, props: given, entry, filled_slots, passages })

  prove every passage in @chart.context(context).passages {
    (old self).explains(:passage(call, passage))
  }

  prove @chart.is_use(call, context, @chart.points.size)
  spec before = self
  @chart.context_links(context).callers.push(call)
  prove @includes(before)
  spec linked = self
  prove @includes(old self)
  prove @chart.knows_passages(context, call)
  @enter(Visit { context, block: body, entry }, :within(call))
  prove @chart.has_called(call, context)
  spec entered = self
  slot_points = copy @chart.context_links(context).slot_points
  prove every reached, slot_point in slot_points {
    @explains(:slot_point(context, reached, slot_point))
  }

  for (slot, _), slot_point in slot_points {
    invariant @builds_on(entered)
    invariant every reached, _ in slot_points {
      _rest.has(reached) or @chart.has_rendered(call, reached)
    }

    @enter_fill(call, slot, slot_point)
  }

  prove @chart.has_called(call, context) and @builds_on(linked)
}

fn Exploration.enter_slot(edit self, id: PointId, slot: Text, fallback: BlockId) {
  proved require @has_reasons()
  proved require @chart.place(id)?.next == :slot(slot, fallback)
  claim @builds_on(old self)
  claim @has_continued(id)

  point = @chart.point(id)
  state = point.state
  context_id = @chart.context_at(id)
  context = @chart.context(context_id)
  filled_slots = context.filled_slots else return @pass_unknown_slot(id, slot, fallback)
  if not filled_slots.has(slot) { return @enter_block(id, fallback, state) }
  passages = context.passages.filter(each => each.entry == state and each.slot == slot)
  for done, passage in passages {
    invariant @builds_on(old self)
    invariant every earlier in 0..done { @chart.has_advanced(point, passages[earlier].exit) }

    @advance(Step { previous: id }, passage.exit)
  }

  @tell_callers(id, slot)
}

fn Exploration.pass_unknown_slot(edit self, id: PointId, slot: Text, fallback: BlockId) {
  proved require @has_reasons(),
    @chart.place(id) is some(at)
      and at.next == :slot(slot, fallback)
      and @chart.is_on_its_own(at.context)
  claim @builds_on(old self)
  claim @has_passed_unknown(id, slot, fallback)

  nexts = @state_at(id).after_unknown(@rules, slot)
  for done, next in nexts {
    invariant @builds_on(old self)
    invariant every earlier in 0..done {
      @chart.find_point(id) is some(from) and @has_advanced_to(from, nexts[earlier])
    }

    @advance(Step { previous: id }, @number(next))
  }

  @enter_block(id, fallback, @number(@state_at(id).before_unknown_fallback(slot)))
}

// Has each caller render its fill for this slot, unless it was reached in the same state before.
fn Exploration.tell_callers(edit self, id: PointId, slot: Text) {
  proved require @has_reasons()
  proved require @chart.place(id)?.next is some(:slot(name, _)) and name == slot
  claim @builds_on(old self)
  claim @chart.place(id) is some(at)
    and @chart.slot_point(at.context, (slot, at.point.state)) is not none

  state = @chart.point(id).state
  edit links = @chart.context_links(@chart.context_at(id))
  if links.slot_points.has((slot, state)) { return }
  links.slot_points[(slot, state)] = id
  callers = copy links.callers
  spec linked = self
  prove @includes(old self)
  prove @chart.is_at_slot(id, (slot, state))
  for done, call in callers {
    invariant @builds_on(linked)
    invariant every earlier in 0..done { @chart.has_rendered(callers[earlier], (slot, state)) }

    prove linked.chart.place(id) is some(at) and @explains(:caller(at.context, call))
    @enter_fill(call, slot, id)
  }
}

fn Exploration.enter_fill(edit self, call: PointId, slot: Text, slot_point: PointId) {
  proved require @has_reasons(),
    @chart.place(slot_point) is some(at) and @chart.is_use(call, at.context, @chart.points.size)
  proved require @chart.place(slot_point)?.next is some(:slot(name, _)) and name == slot
  claim @builds_on(old self)
  claim @chart.find_point(slot_point) is some(point)
    and @chart.has_rendered(call, (slot, point.state))

  entry = @chart.point(slot_point).state
  if not @chart.calls.get_or_insert(call, Call {}).rendered_slots.put((slot, entry)) { return }
  :call(_, fills, _) = @chart.node_at(call).kind else panic("the point is at a call")
  visit = Visit { context: @chart.context_at(call), block: fills[slot], entry }
  prove @includes(old self)
  prove @has_reasons()
  @enter(visit, :fill(call, slot_point))
}

fn Exploration.leave(edit self, entrance: Entrance, end: PointId) {
  proved require @has_reasons(), @returns_to(entrance, end, @chart.points.size)
  claim @builds_on(old self)
  claim @has_left(entrance, end)

  match entrance {
    :within(id) => @leave_node(id, end)
    :fill(call, slot_point) => {
      :slot(slot, _) = @chart.node_at(slot_point).kind else panic("the point is at a slot")
      entry = @chart.point(slot_point).state
      passage = Passage { slot, entry, exit: @chart.point(end).state }
      @chart.calls[call].passages[passage] = end
      @calls_with_new_passages.add(call)
    }
  }
}

fn Exploration.leave_node(edit self, id: PointId, end: PointId) {
  proved require @has_reasons(), @returns_to(:within(id), end, @chart.points.size)
  claim @builds_on(old self)
  claim @has_left(:within(id), end)

  step = Step { previous: id, inner_end: end }
  exit = @chart.point(end).state
  match @chart.node_at(id).kind {
    :element(tag, _) => {
      next = @state_at(id).after(@rules, tag, @state_at(end))
      @advance(step, @number(next))
    }
    :repeat(_, _) => {
      prove @may_pass(id, exit, @chart.points.size)
      @advance(step, exit)
      again = Point { ..@chart.point(id), state: exit }
      prove @steps_to(id, again, @chart.points.size)
      @add_point(again, step)
    }
    // An unknown slot's fallback is checked, but what follows can't count on it.
    :slot(_, _) if @chart.unknown_slot(id) is not none => {}
    :slot(_, _) | :choice(_) | :call(_, _, _) => @advance(step, exit)
  }
}

fn Exploration.advance(edit self, step: Step, state: StateId) {
  proved require @has_reasons(), @may_pass(step.previous, state, @chart.points.size)
  claim @builds_on(old self)
  claim @chart.find_point(step.previous) is some(from) and @chart.has_advanced(from, state)

  previous = @chart.point(step.previous)
  next = Point { visit: previous.visit, position: previous.position + 1, state }
  @add_point(next, step)
}
